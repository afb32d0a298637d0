# Reviews

## 2027-01-08, at ea746a4

**No bug found.**

### What was tried, on the built server
- Scripted teams of six played 32 seeds to the end, most of them through repeated kills and restarts. Every
  inscription was true, each building's picture matched its count, the real place was always among the
  sites, no site came back, and all 19 relics came home.
- The README's walkthrough, begun in each hour of the first minute.
- Twenty players racing for one name, one room's walls, one relic and one fence's spot, and one explorer
  spending paces on ten connections.
- Odd names, keys, numbers and bytes, half a line with news in between, and a client that never reads.
- Games saved by three older builds, including the ticket's case 6. Each older build then refused the
  newer save, and did it no harm.
- Saved files cut short, damaged or removed, the folder replaced while in use or reached by a link, and a
  second server on it. The server had the game whole, or refused and said why. The exception was a journal
  that was cut short after a kill: it opened at the last whole change, and logged what it had removed.
- 10,000 explorers with fences over most of the desert: each command that was timed took under 10 ms.
  Memory stayed flat over 589 days of the game, and over 500,000 lines that weren't commands.

Not tried: what a reply's timing gives away, and working out a random seed from the dunes.

### For the owner to decide
The cases are on seed 1.

1. **Should the last foot count for every building?** This is the open question in NOTES.md. In the first
   hour, send `join ann`, `enter`, `copy`, `go 51 13` and `fence`. At 02:00, twelve of the Necropolis's
   sites are in sight under 1 foot, and it still has all 28. So for nine buildings, a dig that ends an hour
   too soon still counts for nothing. But the ticket's rule would cross off their real places, which
   SPEC.md forbids.
2. **Should "under 1 foot of sand" mean two things?** Send `join ann`, `go 45 20` and `fence`, then `pull`
   at 08:00, and `fence` and `go 44 21` at 09:00. At 11:00, `look` says "The courtyard of the Dyeworks at
   44,21 is under 1 foot of sand.", and `enter` is refused. Yet by README.md and NOTES.md, 1 foot doesn't
   hide the Dyeworks. The sentence counts only the feet that have to go before it opens, and the ground has
   2. It looks deliberate, but no page says so, and `look` draws a letter over the real depth.
3. **Should one player be able to keep the game from ending?** Ann took the Dyeworks relic, and then only
   sent `leave` every 70 hours, which is about six minutes at the usual speed. She still had it 280 hours
   later, and nobody else could take it. NOTES.md has the rule, but README.md's warning about strangers
   doesn't mention this.
4. **Is a warning enough for `--seed`?** Trying seeds in turn matched `--seed 427` to its first `look` in
   9 seconds, which gives the whole city away. README.md warns of this.

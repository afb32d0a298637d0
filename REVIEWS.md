# Reviews

## 2027-01-08, at ea746a4

**No bug found.**

### What was tried, on the built server
- Scripted teams of six played 32 seeds to the end, most of them through repeated kills and restarts. Every
  inscription was true, each building's picture matched its count, the real place was always among the
  sites, no site came back, and all 19 relics came home.
- The README's walkthrough, begun in each hour of the first minute.
- Twenty players racing for one name, one room's walls, one relic and one fence's spot, and one explorer
  spending paces on ten connections.
- Odd names, keys, numbers and bytes, half a line with news in between, and a client that never reads.
- Games saved by three older builds, including the ticket's case 6. Each older build then refused the
  newer save, and did it no harm.
- Saved files cut short, damaged or removed, the folder replaced while in use or reached by a link, and a
  second server on it. The server had the game whole, or refused and said why. The exception was a journal
  that was cut short after a kill: it opened at the last whole change, and logged what it had removed.
- 10,000 explorers with fences over most of the desert: each command that was timed took under 10 ms.
  Memory stayed flat over 589 days of the game, and over 500,000 lines that weren't commands.

Not tried: what a reply's timing gives away, and working out a random seed from the dunes.

### For the owner to decide
The cases are on seed 1.

1. **Should the last foot count for every building?** This is the open question in NOTES.md. In the first
   hour, send `join ann`, `enter`, `copy`, `go 51 13` and `fence`. At 02:00, twelve of the Necropolis's
   sites are in sight under 1 foot, and it still has all 28. So for nine buildings, a dig that ends an hour
   too soon still counts for nothing. But the ticket's rule would cross off their real places, which
   SPEC.md forbids.
2. **Should "under 1 foot of sand" mean two things?** Send `join ann`, `go 45 20` and `fence`, then `pull`
   at 08:00, and `fence` and `go 44 21` at 09:00. At 11:00, `look` says "The courtyard of the Dyeworks at
   44,21 is under 1 foot of sand.", and `enter` is refused. Yet by README.md and NOTES.md, 1 foot doesn't
   hide the Dyeworks. The sentence counts only the feet that have to go before it opens, and the ground has
   2. It looks deliberate, but no page says so, and `look` draws a letter over the real depth.
3. **Should one player be able to keep the game from ending?** Ann took the Dyeworks relic, and then only
   sent `leave` every 70 hours, which is about six minutes at the usual speed. She still had it 280 hours
   later, and nobody else could take it. NOTES.md has the rule, but README.md's warning about strangers
   doesn't mention this.
4. **Is a warning enough for `--seed`?** Trying seeds in turn matched `--seed 427` to its first `look` in
   9 seconds, which gives the whole city away. README.md warns of this.

## 2027-01-08, a second review, at 6025b45

**No bug found.** This one looked where the first didn't.

### What was tried, on the built server
- Five explorers played 500 hours on each of 15 seeds, in step with a model of NOTES.md's rules. About 29,000
  actions and refusals matched it, as did the pictures of `look` and `map`, the paces, `relics`, the leads'
  counts, the credit for finds, and who heard which news. That included idle haulers and closing rooms.
- 5,000 forecasts from those games, in every wind and across the map's edges: both pictures, the feet moved,
  and the sites uncovered and buried. The model's wind and sand were copied from the code, so they check
  what players are told, and not how the sand should move.
- 5,000 players connected at once. Each heard a piece of news just once. When they all walked at once, the
  last reply took 18 seconds. At a stop in the middle of 20,000 walks, each was told goodbye, and each walker
  who had been answered came back where their last reply had put them.
- 200 explorers from one address, flooding it with forecasts, or with walks and fences. The hours kept time,
  and another player waited under a quarter of a second.
- A disk that refused writes and then recovered, a suspended server, and 100 copies of the folder taken during
  play, which all opened. The folder stayed near 4 MB or less over 7,000 hours.
- Clients that pipe their lines in and close, odd options, and a `--data` folder that holds other files.
- The times of `enter`, `look` and `forecast` on a buried, unfound entrance were those of the spots beside it,
  within the noise.

Outside the server, 100,000 seeds each made a city. In 400 of them, every entrance was on a street, and a
trail of whole inscriptions led to it.

Not tried: the timing of walks, and working out a random seed from the dunes.

### For the owner to decide
The first review's four questions still stand. These two are small.

5. **Should a found building's entrance be a site for another building?** On seed 16, in the first hour, send
   `join ann`, `enter`, `copy`, `go 52 12` and `fence`. At 05:00 the School is found at 53,12, and `atlas` says
   to try 53,12 for both the Lighthouse and the Mint. `atlas lighthouse` draws an `X` over the School's `S`.
   No two buildings share a spot, so that lead is wasted until the ground is bare, here an hour later. It
   follows the ticket, which only counts the last foot where no entrance shows.
6. **Should `news` keep the order within an hour?** On seed 1, send `join ann`, `go 45 20` and `fence`. At 08:00,
   on hearing that the fence has swept its ground bare, send `go dyeworks`, `enter` and `copy`. `news` then lists
   the copy before the sweeping. Within an hour it puts public news before an explorer's own, and no page says so.

## The owner's answers to both reviews
All six questions are settled. 2, 5 and 6 were faults, and are fixed. For 1, 3 and 4 the game stays as it is:
NOTES.md has the rule for the nine buildings, and README.md warns of a hauler who keeps a relic, and of `--seed`.

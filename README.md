# City Under the Dunes

This is a cooperative game, played over TCP with any line-by-line client. Twenty buildings lie under
migrating dunes, and there is far too much sand to dig. You plant fences so that the wind digs for you.
In the rooms that it opens, you copy inscriptions that say where other buildings lie, and a shared atlas
turns those into likely sites. The goal is to find every building, and haul the city's 19 relics home.

## Starting a game

    stet build
    tmp/main --listen 127.0.0.1:4000

Players connect with `nc 127.0.0.1 4000`, or with telnet. The game is saved in `data/`, or in the folder
that `--data` names. An hour of the game takes 5 seconds, unless you give another length, as in `--hour 2s`.

**Open the port only to people you trust.** Anyone who can reach it may join, and nothing is encrypted.
Explorers don't expire, so strangers could fill the game's 10,000 places for good. A hauler who keeps
acting may also keep a relic for good, so that it never comes home.

**Leave `--seed` out of a real game.** It chooses the city of a new game, which is otherwise random. A
player can try small seeds until the dunes match, and then knows the whole city.

## Your first relic

Start a slow practice game, and connect to it. To start over later, stop it and delete `tmp/practice`.

    tmp/main --listen 127.0.0.1:4000 --seed 1 --hour 10s --data tmp/practice

The wind won't wait, so send these lines within two minutes of starting the server:

    join ann
    enter
    copy
    atlas dyeworks
    go 45 20
    forecast
    fence
    go 51 20
    fence
    go 48 20
    fence

You start on the Watchtower, whose walls say that the Dyeworks lies 4 to 9 paces west. The wind is blowing
south, so the first fence goes north of the likely site, and `forecast` shows what it will do. The other
two clear a dune from your way home. In about a minute, you hear:

    * ann has found the Dyeworks! Its courtyard is at 44,21.

Wait until you have heard that each of the three fences "has swept its ground bare". You then have about
four minutes to send these lines, before the sand returns:

    go dyeworks
    enter
    copy
    take
    s 2
    e 7
    enter
    drop

The last reply begins "The Dyeworks relic is home." You hauled it along two streets for 9 paces, where
`go watchtower` would have cut across for 23. Type `atlas` to see your next lead.

## How to play

`help` lists every command. A reply ends with an empty line, a refusal begins with `!`, and news comes
between replies and begins with `*`. Keep the `resume KEY` line that `join` gives you, since it's the only
way to sign in again. If you lose it, join under another name.

### Finding buildings

The desert wraps around at its edges, and an inscription's paces go the shortest way round. "East" means
more than twice as far east as north or south, and so on. Anything in between is a diagonal.

You see 6 spots to each side. You find a building by seeing its entrance open, and you chart a whole street
by seeing one of its stones bare. Where `look`, `atlas` or `forecast` says that an entrance is under sand,
it gives the depth of that spot, and then the feet that have to go before it opens: "under 6 feet of sand
(1 to clear)".

### Crossing off sites

A site is a spot where an unfound building's entrance could be. The atlas crosses one off for good in just
these four cases:

- It would make a copied inscription false.
- It's a found building's entrance, whether open or buried, since no two buildings share a spot. The spots
  beside it stay possible.
- An explorer has seen it bare. This is the only ground that the atlas marks with `.`.
- An explorer has seen it under just 1 foot of sand, with no entrance showing. This doesn't count for the
  Archive, Cistern, Forge, Hospice, Jail, Mint, Necropolis, Palace or Temple, since 1 foot is enough to
  hide their entrances.

Ground only counts when an explorer sees it, so `map` and `forecast` cross off nothing.

### Hauling relics

Every building but the Watchtower holds one relic. `take` it inside its room, haul it to the Watchtower,
and `drop` it inside, where it's home for good. `relics` says where each found building's relic is.

You haul one relic at a time. A step costs 1 pace onto a charted street, and 3 onto any other spot. `go`
takes the same route as it does for anyone else, and doesn't look for streets. A hauler stops before any
spot with more than 3 feet of sand, even an open entrance. Go round, or plant a fence just upwind to cut a
pass through the dune.

Outside, `drop` sets a relic down, and `look` and `map` mark it with `$`. Anyone can `take` it there,
except while more than 3 feet of sand buries it. A hauler who does nothing but read for more than 72
hours of the game drops theirs too.

## Games saved by older versions

An older game still opens, but once this version has saved it, older versions may not be able to. If it's
from before there were relics, each relic is in its room. If it's from before 1 foot of sand could cross
off a site, such ground counts when it's next seen.

## What's proved

Stet's compiler proves these rules for every city. The two sections after this say where the proofs stop.

**The sand and the forecast**

- Sand is only moved. No change that the server saves alters its total.
- Nobody can take down somebody else's fence.
- The sand that a forecast works out is what eight hours bring, unless somebody plants or pulls a fence.
- A forecast counts just the sites that its own fence would uncover and bury, if it's planted now and no
  other is planted or pulled. It ends with both counts for each unfound building that a copied inscription
  places, unless both are 0.

**The atlas**

- Every inscription is true.
- An unfound building's site is crossed off in just the four cases above, and never comes back.
- A building's real place is always among its possible sites. The site to try is just a guess.
- No building, street or inscription ever leaves the atlas.

**The secret**

- No reply, refusal or news depends on where the unfound buildings and streets lie, or on what the uncopied
  walls say. The number and order of a found room's inscriptions aren't secret.
- A join, a walk or an hour reveals only the open entrances, and the streets with a bare stone, within 6
  spots of an explorer. `copy` reveals only that room's walls.

**Rooms and relics**

- Nobody is ever inside a building whose entrance is buried, or put out of one that's still open. Whoever
  leaves or is put out stands above the entrance.
- `leave` and `go` get an explorer out even with no paces left, except for `go` to an unfound building.
- Each relic is in its room, in one explorer's hands, on one spot, or home, where it stays. An explorer
  hauls one at most, and no relic leaves an unfound building.
- A relic only changes spots when its hauler walks, and that walk never ends on more than 3 feet of sand.
- A relic only changes hands by an explorer's own `take` or `drop`, or because its hauler has been idle for
  more than 72 hours, which always drops it where they stand.

Before every save, the server also checks that the sand's total is the same, that nothing has left the
atlas, and that no relic has left home.

## What's proved in part

The code that applies each of these rules is proved. That the game uses that code whenever it should, and
on the right things, is only tested.

- The atlas records just the bare and 1-foot ground within 6 spots of an explorer. That this happens on
  joining, at each pace and at each hour is only tested. The `look` command records nothing.
- A hauler takes the usual route, steps on nothing deeper than 3 feet, pays 1 pace on a charted street and
  3 elsewhere, and only stops short when they have to.
- Empty hands can take a relic from its room, or from their own spot unless it's buried. A hauler can set
  one down outside, or bring it home inside the Watchtower. Any other `take` or `drop` is refused.

## What's only tested

- **What players read is only tested.** That includes the wording of inscriptions, all pictures, the number
  of possible sites, the depth that's given for an entrance, the rest of a forecast, what's said about
  relics, and what the news says, when, and in what order.
- **The proofs run from a command that has been read to the text of its reply.** Reading lines, signing in,
  and sending replies and news are only tested, and so is that they keep the secret. Even `leave` can be
  refused for coming too fast, or fail to be saved.
- **The proofs trust Stet's store.** Tests check that the game is as it was after a restart, and that what
  was confirmed survives a crash, a power failure or a bad disk.
- **Only tests show that the game can be won.** In them, fences bare the ground and the sand returns,
  following the atlas finds the whole city, and fences let every relic be brought home.
- **Only tests show that commands work when they should:** that `forecast`, `fence`, `pull`, `enter` and
  `copy` aren't refused without cause, that no command panics, and that players can act at the same time.
- **Some smaller rules are only tested:** that each action restarts a hauler's 72 hours and reading doesn't,
  who gets the credit for a find, which of several relics on a spot is taken, and the limits and timeouts.

Nothing checks whether the city is given away by how long a reply takes, or by the dunes and winds, which
come from the same seed.

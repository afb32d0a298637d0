# City Under the Dunes

A cooperative game, played over TCP with any line-by-line client. Twenty buildings lie under
migrating dunes. Plant fences so that the wind digs for you, copy the inscriptions in the rooms that
it opens, and piece the street plan together in a shared atlas before the sand returns. Then haul the
city's 19 relics home across the dunes.

## Running it

    stet build
    tmp/main --listen 127.0.0.1:4000 --seed 1

The game is saved in `data/`, or in the folder that `--data` names. `--seed` chooses the city of a
new game, which is otherwise random. An hour of the game takes 5 seconds, or as in `--hour 2s`.

Seed 1 is for the walkthrough below. Leave `--seed` out of a real game, since a player can try small
seeds until the dunes match, and then knows the city.

Open the port only to people you trust. Anyone who can reach it may join, and nothing is encrypted.
Explorers don't expire, so strangers could fill the game's 10,000 places for good.

## Playing

Connect with `nc 127.0.0.1 4000`, or with telnet. In the first minute of seed 1, try these lines:

    join ann
    enter
    copy
    atlas dyeworks
    go 45 20
    forecast
    fence

The Watchtower's walls say that the Dyeworks lies 4 to 9 paces west. The wind is blowing south, so
the fence goes north of the likely site. Within a minute, you hear:

    * ann has found the Dyeworks! Its courtyard is at 44,21.

Then `go dyeworks`, `enter`, `copy`, and see the `atlas` for your next lead. `help` lists every
command. Keep the `resume KEY` line that `join` gives you, since it's the only way to sign in again.
If you lose it, join under another name.

A reply ends with an empty line. A refusal begins with `!`, and news, which comes between replies,
with `*`.

## Crossing off sites

The atlas crosses off a site for good once an explorer sees it bare, or under just 1 foot of sand with
no entrance showing. Its pictures only mark bare ground with `.`, and it takes a bare stone to chart a
street.

The last foot doesn't count for the Archive, Cistern, Forge, Hospice, Jail, Mint, Necropolis, Palace or
Temple. One foot is enough to hide their entrances, so their sites stay possible until they're seen bare.

A game that was saved before the last foot counted opens with the sites that it had. Its ground under
1 foot counts when it's next seen. Once this version has saved it, an older one can't open it.

## Relics

Every building but the Watchtower holds one relic. `take` it inside its room, haul it to the Watchtower,
and `drop` it inside, where it's home for good. In the walkthrough above, a dune lies across the way
home. So, still in the first minute, plant your other fences at 51,20 and then 48,20. Once all three
have swept their ground bare, try these:

    go dyeworks
    enter
    take
    s 2
    e 7
    enter
    drop

You haul one relic at a time. A step costs 1 pace onto a charted street, and 3 onto any other spot. `go`
doesn't look for streets, so this haul costs 9 paces, where `go watchtower` would cut across for 23.

A hauler stops before any spot with more than 3 feet of sand, even an open entrance. Go round, or plant
a fence just upwind: it cuts a pass through the dune.

Outside, `drop` sets a relic down, and `look` and `map` mark it with `$`. Anyone can `take` it there,
except while more than 3 feet of sand buries it. A hauler who does nothing but read for more than 72
hours of the game drops theirs too. `relics` says where each found building's relic is.

A game that was saved before there were relics has each one in its room.

## What's proved

- **Sand is only moved.** No change that the server saves alters its total.
- **No building, street, inscription or crossed-off ground ever leaves the atlas.** This rule and the one
  above are also checked before every save.
- **Every inscription is true,** in every city. Its bearing follows the "more than twice as far" rule,
  and its paces go the shortest way round. src/truth.stet says what that means, apart from the code
  that carves it. Putting it into words is only tested.
- **A building's real place is always among the atlas's possible sites.** Until it's found, a spot is
  ruled out just when it would make a copied inscription false, has been seen bare, or, for a building
  that's open under 1 foot, has been seen under 1 foot with no entrance showing. A look around records
  just such ground within 6 spots. That explorers look around when and where they should, and how the
  sites are drawn, are only tested. The site that it says to try is just a guess.
- **A site that has been ruled out never comes back.** That it stays out after a restart is only tested.
- **Nobody is trapped.** Nobody is ever inside a building whose entrance is buried, or turned out of one
  that's still open. `leave` and `go` get an explorer out, even with no paces left, unless it's `go` to
  a building that hasn't been found. Whoever leaves or is put out stands above the entrance.
- **The game keeps its secret.** No reply, refusal or news depends on where the unfound buildings and
  streets lie, or on what the uncopied walls say. A join, a walk or an hour reveals only the open doors
  and the streets with a bare stone in an explorer's sight, and `copy` only the walls of that room. The
  number and order of a found room's inscriptions aren't secret.
- **The sand that a forecast works out is what eight hours bring,** and no command but `fence` and
  `pull` changes that.
- **The sites that a forecast says a fence would uncover and bury are just the difference that planting
  it now makes,** eight hours later, if no other fence is planted or pulled. A forecast ends with both
  counts for each unfound building that a copied inscription places, unless both are 0. Its pictures,
  its other sentences and the number of possible sites that it gives are only tested.
- Planting or pulling a fence never takes down somebody else's.
- **No relic is lost or doubled.** Each is in its room, in the hands of an explorer who has joined and
  hauls no other, on one spot, or home. One that's home stays home, which is also checked before every
  save. No relic leaves a building that hasn't been found.
- **A relic only changes spots when its hauler walks, and never ends a move on more than 3 feet of
  sand.** No join, hour or other command moves it. It only changes hands by an explorer's own `take` or
  `drop`, or because its hauler has been idle for more than 72 hours, which always drops it at their spot.
- The code that walks a hauler takes the usual route one spot at a time, steps on nothing deeper than
  3 feet, charges 1 or 3 paces a step, and only stops short when it has to. The code behind `take` and
  `drop` allows just what's described above. That the commands hand it the right atlas and paces, which
  of several relics is taken, and what's said about relics are only tested.

The proofs about commands start once a line has been read as one, and end with the reply's text. So a
`leave` can still be refused for coming too fast, or fail to be saved. Reading lines, signing in with a
key, and sending replies and news are only tested, which includes that they keep the secret. So is that
no command panics. The proofs trust Stet's store. Nothing checks what a reply's timing gives away, or
the dunes and winds, which come from the same seed as the city.

The rest is only tested. That includes that fences bare the ground and the sand returns, that no
explorer overlooks what's in sight, who gets the credit, that following the atlas finds the whole city,
that fences let every relic be brought home, what the news says and when, the limits and timeouts, that
players can act at the same time, and that what was confirmed survives a crash, a power failure or a
bad disk.

# City Under the Dunes

A cooperative game, played over TCP with any line-by-line client. Twenty buildings lie under
migrating dunes. Plant fences so that the wind digs for you, copy the inscriptions in the rooms that
it opens, and piece the street plan together in a shared atlas before the sand returns. Then haul the
city's 19 relics home across the dunes.

## Running it

    stet build
    tmp/main --listen 127.0.0.1:4000 --seed 1

The game is saved in `data/`, or in the folder that `--data` names. `--seed` chooses the city of a
new game, which is otherwise random. An hour of the game takes 5 seconds, or as in `--hour 2s`.

Seed 1 is for the walkthrough below. Leave `--seed` out of a real game, since a player can try small
seeds until the dunes match, and then knows the city.

Open the port only to people you trust. Anyone who can reach it may join, and nothing is encrypted.
Explorers don't expire, so strangers could fill the game's 10,000 places for good. And a hauler who keeps
acting may keep a relic for good, so that it never comes home.

## Playing

Connect with `nc 127.0.0.1 4000`, or with telnet. In the first minute of seed 1, try these lines:

    join ann
    enter
    copy
    atlas dyeworks
    go 45 20
    forecast
    fence

The Watchtower's walls say that the Dyeworks lies 4 to 9 paces west. The wind is blowing south, so
the fence goes north of the likely site. Within a minute, you hear:

    * ann has found the Dyeworks! Its courtyard is at 44,21.

Then `go dyeworks`, `enter`, `copy`, and see the `atlas` for your next lead. `help` lists every
command. Keep the `resume KEY` line that `join` gives you, since it's the only way to sign in again.
If you lose it, join under another name.

Where `look`, `atlas` or `forecast` says that an entrance is under sand, it gives the depth of that spot,
and then the feet that have to go before it opens: "under 6 feet of sand (1 to clear)".

A reply ends with an empty line. A refusal begins with `!`, and news, which comes between replies,
with `*`.

## Crossing off sites

The atlas crosses off a site for good once an explorer sees it bare, or under just 1 foot of sand with
no entrance showing. Its pictures only mark bare ground with `.`, and it takes a bare stone to chart a
street.

The last foot doesn't count for the Archive, Cistern, Forge, Hospice, Jail, Mint, Necropolis, Palace or
Temple. One foot is enough to hide their entrances, so their sites stay possible until they're seen bare.

No two buildings share a spot, so a found building's entrance is crossed off for all the others, whether
it's open or buried. The spots beside it aren't.

In a game that was saved before the last foot counted, ground under 1 foot counts when it's next seen.
Once this version has saved a game, an older one can't open it.

## Relics

Every building but the Watchtower holds one relic. `take` it inside its room, haul it to the Watchtower,
and `drop` it inside, where it's home for good. In the walkthrough above, a dune lies across the way
home. So, still in the first minute, plant your other fences at 51,20 and then 48,20. Once all three
have swept their ground bare, try these:

    go dyeworks
    enter
    take
    s 2
    e 7
    enter
    drop

You haul one relic at a time. A step costs 1 pace onto a charted street, and 3 onto any other spot. `go`
doesn't look for streets, so this haul costs 9 paces, where `go watchtower` would cut across for 23.

A hauler stops before any spot with more than 3 feet of sand, even an open entrance. Go round, or plant
a fence just upwind: it cuts a pass through the dune.

Outside, `drop` sets a relic down, and `look` and `map` mark it with `$`. Anyone can `take` it there,
except while more than 3 feet of sand buries it. A hauler who does nothing but read for more than 72
hours of the game drops theirs too. `relics` says where each found building's relic is.

A game that was saved before there were relics has each one in its room.

## What's proved

The sand and the forecast:

- **Sand is only moved.** No change that the server saves alters its total.
- **The sand that a forecast works out is what eight hours bring,** unless somebody plants or pulls a
  fence in the meantime.
- **A forecast counts just the sites that its own fence would uncover and bury,** if it's planted now and
  no other fence is planted or pulled. It ends with both counts for each unfound building that a copied
  inscription places, unless both are 0.
- **Nobody can take down somebody else's fence.**

The atlas:

- **Every inscription is true,** in every city. Its paces go the shortest way round, and "east" means
  more than twice as far east as north or south.
- **A building's real place is always among its possible sites.** The site to try is just a guess.
- **A site is crossed off just when there's evidence against it.** Until its building is found, that
  means that it would make a copied inscription false, is a found building's entrance, or was seen bare.
  For a building that's open under 1 foot, it also means that it was seen under 1 foot with no entrance
  showing.
- **A found building's entrance is never a possible site for another.**
- **Nothing ever leaves the atlas:** no building, street or inscription. A site that has been crossed off
  never comes back.
- **The game keeps its secret.** No reply, refusal or news depends on where the unfound buildings and
  streets lie, or on what the uncopied walls say. A join, a walk or an hour reveals only the open
  entrances, and the streets with a bare stone, within 6 spots of an explorer. `copy` reveals only that
  room's walls. The number and order of a found room's inscriptions aren't secret.

Rooms and relics:

- **Nobody is trapped.** Nobody is ever inside a building whose entrance is buried, or put out of one
  that's still open. `leave` and `go` get an explorer out, even with no paces left, unless it's `go` to
  a building that hasn't been found. Whoever leaves or is put out stands above the entrance.
- **No relic is lost or doubled.** Each is in its room, in one explorer's hands, on one spot, or home,
  where it stays. An explorer hauls one at most, and no relic leaves an unfound building.
- **A relic only changes spots when its hauler walks,** and that walk never ends on more than 3 feet of
  sand.
- **A relic only changes hands by an explorer's own `take` or `drop`,** or because its hauler has been
  idle for more than 72 hours, which always drops it where they stand.

The server also checks before every save that the sand's total is the same, that nothing has left the
atlas, and that no relic has left home.

### Proved in part

For these rules, the code that applies the rule is proved. That the game uses that code whenever it
should, and on the right things, is only tested.

- **Seeing.** The atlas records just the bare and 1-foot ground within 6 spots of an explorer. That this
  happens on joining, at each pace and at each hour is only tested. The `look` command records nothing.
- **Hauling.** A hauler takes the same route as anyone else, steps on nothing deeper than 3 feet, pays 1
  pace on a charted street and 3 elsewhere, and only stops short when they have to.
- **`take` and `drop`.** Empty hands can take a relic from its room, or from their own spot unless it's
  buried. A hauler can set one down outside, or bring it home inside the Watchtower. Any other is refused.

### Only tested

- What players read: the wording of inscriptions, all pictures, the number of possible sites that's
  shown, the depth that's given for an entrance, the rest of a forecast, what's said about relics, and
  what the news says, when, and in what order.
- What counts as idle: that each action restarts a hauler's 72 hours, and that reading doesn't.
- That `forecast`, `fence`, `pull`, `enter` and `copy` aren't refused without cause, and that no command
  panics.
- Reading lines, signing in, and sending replies and news, including that these keep the secret. The
  proofs start once a line has been read as a command, and end with the reply's text. So even `leave` can
  be refused for coming too fast, or fail to be saved.
- That the game is as it was after a restart, and that what was confirmed survives a crash, a power
  failure or a bad disk. The proofs trust Stet's store.
- That fences bare the ground and the sand returns, that following the atlas finds the whole city, and
  that fences let every relic be brought home.
- Who gets the credit for a find, which of several relics on one spot is taken, the limits and timeouts,
  and that players can act at the same time.

Nothing checks whether the city is given away by how long a reply takes, or by the dunes and winds, which
come from the same seed.

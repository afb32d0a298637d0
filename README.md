# City Under the Dunes

A cooperative game, played over TCP with any line-by-line client. Twenty buildings lie under
migrating dunes. Plant fences so that the wind digs for you, copy the inscriptions in the rooms that
it opens, and piece the street plan together in a shared atlas before the sand returns.

## Running it

    stet build
    tmp/main --listen 127.0.0.1:4000 --seed 1

The game is saved in `data/`, or in the folder that `--data` names. `--seed` chooses the city of a
new game, which is otherwise random. An hour of the game takes 5 seconds, or as in `--hour 2s`.

## Playing

Connect with `nc 127.0.0.1 4000`, or with telnet. In the first minute of seed 1, try these lines:

    join ann
    enter
    copy
    atlas dyeworks
    go 45 20
    forecast
    fence

The Watchtower's walls say that the Dyeworks lies 4 to 9 paces west. The wind is blowing south, so
the fence goes north of the likely site. Within a minute, you hear:

    * ann has found the Dyeworks! Its courtyard is at 44,21.

Then `go dyeworks`, `enter`, `copy`, and see the `atlas` for your next lead. `help` lists every
command. Keep the `resume KEY` line that `join` gives you, since it's the only way to sign in again.

A reply ends with an empty line. A refusal begins with `!`, and news, which comes between replies,
with `*`.

## What's proved

- **Sand is only moved.** Nothing that can be done to the world changes its total.
- **Every inscription is true,** in every city: its bearing and its range of paces fit where the two
  buildings really are. Putting that into words is only tested.
- **A building's real place is always among the atlas's possible sites.** That clues do narrow the
  sites, and how they're drawn, is only tested. The site that it says to try is just a guess.
- **No building, street, inscription or searched ground ever leaves the atlas.**
- **Nobody is ever inside a building whose entrance is buried,** nobody is turned out of one that's
  still open, and the world never refuses to let them leave. The commands that ask it are only tested.
- Pulling a fence never takes down somebody else's.

The total of sand and the atlas's discoveries are also checked before every save.

The rest is only tested. That includes that forecasts come true, that fences bare the ground and the
sand returns, that following the atlas finds the whole city, that players can act at the same time,
and that what was confirmed survives a crash, a power failure or a bad disk.

# Notes

## Rules that must always hold
1. Sand is only moved. The desert's total never changes.
2. Every inscription is true.
3. The atlas crosses off a site in just the four cases that README.md lists, and never a building's real
   place.
4. Nothing that the atlas has learned is lost, to the sand or to a restart. No discovery is erased, and no
   site that was crossed off comes back.
5. Nobody is trapped underground, and whoever comes out stands above the entrance.
6. A forecast comes true, unless somebody plants or pulls a fence in the meantime. The sites that it
   counts as uncovered and buried are just the difference that planting its fence now makes eight
   hours later.
7. No forecast or other reply, refusal or news gives away where an unfound building or street lies,
   or what an uncopied wall says. The number and order of a found room's inscriptions aren't secret.
8. Each relic is in exactly one place: its room, one explorer's hands, one spot, or home. None is lost
   or doubled, and one that's home stays home. An explorer hauls one at most.
9. A relic only changes spots with its hauler's steps, and never onto more than 3 feet of sand.
10. A depth that a player is told is the depth of that spot, now or as forecast.
11. News is told in the order that it happened, whether it's public or an explorer's own, and is in the same
    order in `news` as for a connected player.

## Other rules

### The desert and fences
- The desert is 64 by 32 spots. If both ways round are as long, distances and bearings go west or north.
  A spot has no bearing from itself.
- The wind only turns at midnight, and blows east on five days in ten.
- Time passes while nobody is connected, but not while the server is stopped or can't save. It goes on
  after the last discovery, with the same city. A new city takes a new data folder.
- A fence is three spots wide, and stands across the wind that it was planted in. It works backward in
  the opposite wind, and does nothing in one that blows along it.
- Two fences can't have the same middle. Planting on your own renews it, and turns it to the wind.
- Where one fence's drift meets the ground that another scours, the scouring wins.
- A forecast draws a strip along today's wind. It gives the rest of the sand by its bearing from the fence.
- A forecast counts a site as uncovered if its building would be open there only with the fence, and as
  buried if only without it. "With it" includes losing any fence whose place it would take.

### The city and the atlas
- Each kind of building is open under its own depth of sand: 0 to 2 feet, or 5 for the Watchtower.
- Explorers start at the Watchtower, the only building that's known at first. It can be buried too.
- An explorer sees even from inside a room, or while their player is away. If several see something in
  the same hour, whoever acted last gets the credit.
- An inscription places a building from the room that it's in. It may lack its bearing or its
  distance, but a trail of whole ones leads from the Watchtower to every building.
- Every entrance is on a street, so the site to try is on a charted street if any site is.

### Explorers
- `go n`, `go s`, `go e` and `go w`, in either case, do just what `n`, `s`, `e` and `w` do, whatever has
  been found. Any other start of a building's name means the building, as those letters do after `atlas`.
- An explorer can save up 40 paces. Leaving a room costs none, and any walk that isn't refused leaves it
  first.
- When an entrance closes, those inside are put out, whether connected or not. A hauler keeps the relic.
- An explorer who hasn't acted for more than 72 hours of the game is left off other people's maps. In that
  hour, any relic of theirs is dropped on the surface, and if they're inside a room, even the Watchtower,
  they stay there without it. Looking and reading aren't acting, and nor is a request that's refused. A
  walk of no steps is.

### Relics
- `take` inside a room only reaches that room's own relic. Outside, it takes the first alphabetically of
  those that were dropped on that spot.
- A street is cheap for a hauler whether it's bare or not, but only if it was charted when the walk began.
- A hauler's walk stops before the first step that's too deep or can't be paid for, and isn't refused.
  They keep their unspent paces. If that step is both, they're told of the sand.
- The depth of the spot that a hauler already stands on doesn't matter. They can walk off it, or enter an
  open Watchtower that has 4 or 5 feet of sand.
- On `look` and `map`, a fence, a building or an explorer hides a `$`, and a `$` hides a bare street.
  `look` explains `$` only when it shows one. Forecasts and the atlas don't mark relics.

### News
- Everyone hears when a found room is buried or opens again, but only while it has something to copy,
  or its relic hasn't been taken. A relic in a hauler's hands isn't in its room, even if the hauler is.
- Everyone hears once that every building has been found, after the other finds of that join, walk or hour.
- Everyone hears of each relic that an idle hauler drops, and of each that comes home. After the
  nineteenth, they hear once that all are home.
- The latest 100 items of public news are kept, and 20 for each explorer. `news` shows the last 20.
- Items that were saved before the order within an hour was kept have that hour's public ones first.

### Connections
- Before signing in, a line that isn't `join`, `resume`, `help` or blank ends the connection. So do
  five minutes of silence, or an hour once signed in, and any line of over 256 bytes.
- An address may try to join 200 times a day, and an explorer may make 20 requests a second, in bursts of
  200. `quit` and lines that aren't commands don't count, and a restart resets both counts.

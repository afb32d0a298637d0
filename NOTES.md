# Notes

## Rules that must always hold
1. Sand is only moved. The desert's total never changes.
2. Every inscription is true.
3. The atlas never rules out the place where a building really is.
4. A discovery is never erased, by the sand or by a restart.
5. Nobody is trapped underground, and whoever comes out stands above the entrance.
6. A forecast comes true, unless somebody plants or pulls a fence in the meantime. The sites that it
   counts as uncovered and buried are just the difference that planting its fence now makes eight
   hours later.
7. No forecast or other reply, refusal or news gives away where an unfound building or street lies,
   or what an uncopied wall says. The number and order of a found room's inscriptions aren't secret.
8. Each relic is in exactly one place: its room, one explorer's hands, one spot, or home. None is lost
   or doubled, and one that's home stays home. An explorer hauls one at most.
9. A relic only changes spots with its hauler's steps, and never onto more than 3 feet of sand.
10. A site that has been ruled out never comes back, whether the sand returns or the server restarts.
11. The depth of its sand only rules out ground that an explorer has seen. `map` and `forecast` rule out
    nothing.
12. No two buildings share a spot, so a found entrance, open or buried, is never a site for another building.
13. A depth that a player is told is the depth of that spot, now or as forecast.
14. News is told in the order that it happened, whether it's public or an explorer's own, and is in the same
    order in `news` as for a connected player.

## Other rules
- The desert is 64 by 32 spots. Distances and bearings go the shortest way round, and on a tie that's
  west or north.
- "East" means more than twice as far east as north or south, and so on. The rest are diagonals.
  A spot has no bearing from itself.
- The wind only turns at midnight, and blows east on five days in ten.
- Time passes while nobody is connected, but not while the server is stopped or can't save.
- A fence is three spots wide, and stands across the wind that it was planted in. It works backward in
  the opposite wind, and does nothing in one that blows along it.
- Two fences can't have the same middle. Planting on your own renews it, and turns it to the wind.
- Where one fence's drift meets the ground that another scours, the scouring wins.
- A forecast draws a strip along today's wind. It gives the rest of the sand by its bearing from the
  fence.
- For each unfound building that a copied inscription places, a forecast counts the possible sites
  where it would be open only with the fence (uncovered), and only without it (buried). "With it"
  includes losing any fence whose place it would take. It gives both numbers, or no line if both are 0.
- Each kind of building is open under its own depth of sand: 0 to 2 feet, or 5 for the Watchtower.
- Explorers start at the Watchtower, the only building that's known at first. It can be buried too.
- An explorer sees 6 spots to each side on joining, at each pace and each hour, even from inside a room
  or while their player is away. So a newcomer finds what shows from the camp.
- If several see something in the same hour, whoever acted last gets the credit.
- An open entrance in sight is found. One bare paving stone in sight charts its whole street.
- An inscription places a building from the room that it's in. It may lack its bearing or its
  distance, but a trail of whole ones leads from the Watchtower to every building.
- The atlas rules out ground that was seen bare. Ground that was seen under 1 foot, with no open entrance
  on it, is ruled out for just the buildings that would be open under 1 foot. Only bare ground gets a `.`.
- The Archive, Cistern, Forge, Hospice, Jail, Mint, Necropolis, Palace and Temple only show when they're bare,
  so they keep their sites that were seen under 1 foot.
- In a game that was saved before the last foot counted, that foot only counts once somebody sees it again.
- Every entrance is on a street, so the atlas favors sites on charted streets, but keeps the others.
- `go n`, `go s`, `go e` and `go w`, in either case, do just what `n`, `s`, `e` and `w` do, whatever has
  been found. Any other start of a building's name means the building, as those letters do after `atlas`.
- An explorer can save up 40 paces. Leaving a room costs none, and walking leaves it first, even
  with none left. A walk that's refused doesn't.
- When an entrance closes, those inside are put on the surface above it, whether connected or not.
- An explorer who hasn't acted for 72 hours of the game is left off other people's maps. Looking
  and reading aren't acting, and nor is a request that's refused. A walk of no steps is.
- An idle hauler's relic is dropped on the surface in the first hour that they're left off the maps, and
  everyone hears. If they're inside a room, even the Watchtower, they stay there without it.
- Everyone hears when a found room is buried or opens again, but only while it has something to copy,
  or its relic hasn't been taken. A relic in a hauler's hands isn't in its room, even if the hauler is.
- Everyone hears once that every building has been found, after the other finds of that join, walk or
  hour. They hear of each relic that comes home, and after the nineteenth, once, that all are home.
- A game that was saved before there were relics has each one in its room.
- `take` inside a room only reaches that room's own relic. Outside, it only reaches those that were
  dropped on that spot, by anyone, and takes the first alphabetically.
- A hauler walks the same route as anyone else. A street is cheap whether it's bare or not, but only if
  it was charted when the walk began. The depth of the spot that they leave doesn't matter.
- A hauler's walk stops before the first step that's too deep or can't be paid for, and isn't refused.
  They keep their unspent paces. If that step is both, they're told of the sand.
- A hauler can't step onto an open Watchtower that has 4 or 5 feet of sand, but can enter it if they
  already stand there. One who is put out of a closing room keeps the relic.
- On `look` and `map`, a fence, a building or an explorer hides a `$`, and a `$` hides a bare street.
  `look` explains `$` only when it shows one. Forecasts and the atlas don't mark relics.
- After the last discovery, the city stays as it is, and the dunes go on. A new city takes a new data
  folder.
- The latest 100 items of public news are kept, and 20 for each explorer. `news` shows the last 20.
- Items that were saved before the order within an hour was kept have that hour's public ones first.
- Anyone who can reach the port may join, and nothing is encrypted. Explorers don't expire, and whoever
  loses a key joins under another name.
- Before signing in, a line that isn't `join`, `resume`, `help` or blank ends the connection. So do
  five minutes of silence, or an hour once signed in, and any line of over 256 bytes.
- There's room for 10,000 explorers. An address may try to join 200 times a day, and an explorer may
  make 20 requests a second, in bursts of 200. `quit` and lines that aren't commands don't count, and a
  restart resets both counts.

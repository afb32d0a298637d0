# Notes

## Open questions
None.

## Rules that must always hold
1. Sand is only moved. The desert's total never changes.
2. Every inscription is true.
3. The atlas never rules out the place where a building really is.
4. A discovery is never erased, by the sand or by a restart.
5. Nobody is trapped underground, and whoever comes out stands above the entrance.
6. A forecast comes true, unless somebody plants or pulls a fence in the meantime. The sites that it
   counts as uncovered and buried are just the difference that planting its fence now makes eight
   hours later.
7. No forecast or other reply, refusal or news gives away where an unfound building or street lies,
   or what an uncopied wall says. The number and order of a found room's inscriptions aren't secret.

## Other rules
- The desert is 64 by 32 spots. Distances and bearings go the shortest way round, and on a tie that's
  west or north.
- "East" means more than twice as far east as north or south, and so on. The rest are diagonals.
  A spot has no bearing from itself.
- The wind only turns at midnight, and blows east on five days in ten.
- Time passes while nobody is connected, but not while the server is stopped or can't save.
- A fence is three spots wide, and stands across the wind that it was planted in. It works backward in
  the opposite wind, and does nothing in one that blows along it.
- Two fences can't have the same middle. Planting on your own renews it, and turns it to the wind.
- Where one fence's drift meets the ground that another scours, the scouring wins.
- A forecast draws a strip along today's wind. It gives the rest of the sand by its bearing from the
  fence.
- For each unfound building that a copied inscription places, a forecast counts the possible sites
  where it would be open only with the fence (uncovered), and only without it (buried). "With it"
  includes losing any fence whose place it would take. It gives both numbers, or no line if both are 0.
- Each kind of building is open under its own depth of sand: 0 to 2 feet, or 5 for the Watchtower.
- Explorers start at the Watchtower, the only building that's known at first. It can be buried too.
- An explorer sees 6 spots to each side on joining, at each pace and each hour, even from inside a room
  or while their player is away. So a newcomer finds what shows from the camp.
- If several see something in the same hour, whoever acted last gets the credit.
- An open entrance in sight is found. One bare paving stone in sight charts its whole street.
- An inscription places a building from the room that it's in. It may lack its bearing or its
  distance, but a trail of whole ones leads from the Watchtower to every building.
- The atlas rules out ground that was seen bare. Every entrance is on a street, so it favors sites on
  charted streets, but keeps the others.
- `go n`, `go s`, `go e` and `go w`, in either case, do just what `n`, `s`, `e` and `w` do, whatever has
  been found. Any other start of a building's name means the building, as those letters do after `atlas`.
- An explorer can save up 40 paces. Leaving a room costs none, and walking leaves it first, even
  with none left. A walk that's refused doesn't.
- When an entrance closes, those inside are put on the surface above it, whether connected or not.
- An explorer who hasn't acted for 72 hours of the game is left off other people's maps. Looking
  and reading aren't acting.
- Everyone hears when a found room is buried or opens again, but only while it has something to copy.
  They hear once that every building has been found, after the other finds of that join, walk or hour.
- After the last discovery, the city stays as it is, and the dunes go on. A new city takes a new data
  folder.
- The latest 100 items of public news are kept, and 20 for each explorer. `news` shows the last 20.
- Anyone who can reach the port may join, and nothing is encrypted. Explorers don't expire, and whoever
  loses a key joins under another name.
- Before signing in, a line that isn't `join`, `resume`, `help` or blank ends the connection. So do
  five minutes of silence, or an hour once signed in, and any line of over 256 bytes.
- There's room for 10,000 explorers. An address may try to join 200 times a day, and an explorer may
  make 20 requests a second, in bursts of 200. `quit` and lines that aren't commands don't count, and a
  restart resets both counts.

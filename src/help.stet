// The reply to `help`.
import ./desert { forecast_hours }
import ./explorers
import ./fences
import ./hauling
import ./relics

pub const page = """
  Find the city's buildings, together. Start by copying the Watchtower's walls.
  The atlas turns inscriptions into likely sites. Plant a fence just upwind of
  one, stay in sight while the wind digs, and get in before the sand returns.
  Paces are never diagonal: 3 east and 2 south make 5.
  Every building but the Watchtower holds a relic. Haul them home to it, one at
  a time. A hauler's step costs {hauling.paces_on_street} pace onto a charted street, and {hauling.paces_off_street} elsewhere.
  More than {relics.max_depth} feet of sand stops a hauler, and buries a dropped relic ($), but a
  fence can cut a pass through a dune. A hauler who stays idle drops the relic.
  look              the ground around you (an empty line does the same)
  map               the dunes of the whole desert, which wraps around at its edges
  go X Y, go NAME   walk to a spot, or to a building that has been found
  n, s, e, w [N]    walk N paces. You regain {explorers.paces_per_hour} paces an hour.
  forecast [X Y]    where a fence would send the sand in the next {forecast_hours} hours
  fence             plant one where you stand. It scours {fences.wake_length} paces downwind, and
                    stands for {fences.lifetime_hours} hours. You have {fences.max_per_explorer}, and then reuse your oldest.
  pull [X Y]        take down one of your fences
  enter, leave      go into the open building that you stand on, or come out
  copy              copy a room's inscriptions into the atlas
  take              take up the relic of the room that you're in, or one dropped here
  drop              set your relic down, or bring it home inside the Watchtower
  relics            where each found building's relic is
  atlas [NAME]      the shared street plan and its leads, or one building's sites
  news              what has happened lately
  quit
  """

// A fence stands across the wind. Sand drifts up against it, and the eddies behind it scour the
// ground bare.
import ./explorers { Name }
import ./grid { Direction, Spot }

pub const max_per_explorer = 3
pub const lifetime_hours = 36
pub const wake_length = 5
const drift_length = 3

// `spot` is the middle of its three posts, and `facing` is the wind that it was planted in.
pub data Fence { owner: Name, spot: Spot, facing: Direction, falls_at: Size }

pub fn Fence.posts(self) -> List<Spot> { @strip(@facing, 0, 0) }

// Where the fence scours the ground in this wind.
pub fn Fence.wake(self, wind: Direction) -> List<Spot> {
  if @catches(wind) { @strip(wind, 1, wake_length) } else { [] }
}

// Where the fence traps sand in this wind.
pub fn Fence.drift(self, wind: Direction) -> List<Spot> {
  if @catches(wind) { @strip(wind, 1 - drift_length, 0) } else { [] }
}

// A wind that blows along a fence passes it by.
pub fn Fence.catches(self, wind: Direction) -> Bool {
  (@facing.east_step == 0) == (wind.east_step == 0)
}

// The ground from `first` to `last` paces downwind of the posts.
fn Fence.strip(self, wind: Direction, first: Int, last: Int) -> List<Spot> {
  along: Direction = if wind.east_step == 0 { :east } else { :south }
  var spots = List<Spot>()
  for paces in first..=last {
    for side in -1..=1 { spots.push(@spot.moved(wind, paces).moved(along, side)) }
  }

  spots
}

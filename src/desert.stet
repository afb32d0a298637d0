// The wind, and what it does to the sand each hour. Nothing here knows about the city.
import random
import server/store
import ./dunes { Dune }
import ./explorers { Name }
import ./fences { Fence }
import ./grid { Direction, Spot }
import ./refusal { Refusal }
import ./sand { Sand }

pub const hours_per_day = 24
pub const forecast_hours = 8

// How far the wind can carry sand in an hour.
const max_flight = 10
const hours_between_gusts = 10

// How much more sand can rest against a fence than in the open.
const drift_height = 4

pub type Desert {
  pub readonly hour: Size = 0,
  pub readonly sand: Sand,
  pub readonly fences: List<Fence> = [],  // oldest first
  dunes: List<Dune>,
  weather_seed: u64,
}
  // **Sand is only moved.**
  claim every method { @sand.total() == old @sand.total() }

pub Desert is store.Row

pub fn Desert.new(edit rng: random.Rng) -> Desert {
  scattered = dunes.scatter(edit rng)
  Desert { sand: Sand(dunes.resting_depths(scattered)), dunes: scattered, weather_seed: rng.next() }
}

pub fn Desert.day(self) -> Size { @hour / hours_per_day }

// The way that the wind blows on a day, which is where it takes the sand.
pub fn Desert.wind_on(self, day: Size) -> Direction {
  var rng = random.stream(@weather_seed, day)
  match rng.below(10) {
    0 => :west
    1..=2 => :north
    3..=4 => :south
    else => :east
  }
}

pub fn Desert.wind(self) -> Direction { @wind_on(@day()) }

// ## Fences

// Returns the fence that the owner had to take down for this one, if there was one.
pub fn Desert.plant(edit self, owner: Name, spot: Spot) -> Fence? {
  // Nobody can plant over someone else's fence.
  claim every fence in old @fences { fence.owner == owner or @fences.has(fence) }

  if @fences.any(fence => fence.spot == spot and fence.owner != owner) { fail Refusal.spot_fenced }

  own = @fences.filter(fence => fence.owner == owner)
  spare: Fence? = if own.size >= fences.max_per_explorer { own[0] } else { none }
  reused: Fence? = own.first_where(fence => fence.spot == spot) else spare
  @fences.retain(fence => reused != fence)
  @fences.push(Fence { owner, spot, facing: @wind(), falls_at: @hour + fences.lifetime_hours })
  reused
}

// For claims, which can't call a method that edits.
pub fn Desert.with_fence(self, owner: Name, spot: Spot) -> Desert {
  var planted = copy self
  _ = planted.plant(owner, spot)
  planted
}

pub fn Desert.pull(edit self, owner: Name, spot: Spot) {
  // Nobody can pull up someone else's fence.
  claim every fence in old @fences { fence.owner == owner or @fences.has(fence) }

  index = @fences.find_where(fence => fence.spot == spot and fence.owner == owner)
    else fail Refusal.no_fence
  _ = @fences.remove(index)
}

// ## The passing of time

// The desert a few hours from now, if nobody touches a fence.
pub fn Desert.forecast(self) -> Desert {
  var future = copy self
  for _ in 0..forecast_hours { future.pass_hour() }
  future
}

// For claims, which can't call a method that edits.
pub fn Desert.an_hour_on(self) -> Desert {
  var later = copy self
  later.pass_hour()
  later
}

pub fn Desert.pass_hour(edit self) {
  claim @hour == old @hour + 1

  wind = @wind()
  for edit dune in @dunes { dune.creep(wind, @hour) }
  resting = resting_depths(@dunes, @fences, wind)
  blow(edit @sand, resting, wind)
  gust(edit @sand, resting, wind, @hour)
  @hour += 1
  now = @hour
  @fences.retain(fence => fence.falls_at > now)
}

// A wake wins over a drift, so that one player's fence can't shelter what another's is clearing.
fn resting_depths(creeping: [Dune], standing: [Fence], wind: Direction) -> List<Size> {
  var depths = dunes.resting_depths(creeping)
  sheltered = Set.of(standing.flat_map(fence => fence.drift(wind)))
  for spot in sheltered { depths[spot.index()] += drift_height }

  for fence in standing {
    for spot in fence.wake(wind) { depths[spot.index()] = 0 }
  }

  depths
}

// Each spot that has more sand than rests there loses a foot of it. Those spots are chosen first,
// so that the order of the loop can't hurry sand along in one direction more than in another.
fn blow(edit sand: Sand, resting: [Size], wind: Direction) {
  claim sand.total() == old sand.total()

  exposed = grid.all_spots().filter(spot => sand.depth(spot) > resting[spot.index()])
  for spot in exposed {
    sand.move_foot(spot, landing_place(sand, resting, spot, wind))
  }
}

// Gusts take a little of the resting sand too, if there's a hollow downwind. Without them, ground
// that was cleared would stay clear until a dune happened to cross it.
fn gust(edit sand: Sand, resting: [Size], wind: Direction, hour: Size) {
  claim sand.total() == old sand.total()

  for spot in grid.all_spots() {
    if (spot.x + 3 * spot.y + hour) % hours_between_gusts != 0 { continue }
    if sand.depth(spot) < max(resting[spot.index()], 1) { continue }
    hollow = landing_place(sand, resting, spot, wind)
    if resting[hollow.index()] - sand.depth(hollow) >= 2 { sand.move_foot(spot, hollow) }
  }
}

// Flying sand comes down where there's most room for it, and as soon as it can. It only lands in a
// wake if there's nowhere else within reach.
fn landing_place(sand: Sand, resting: [Size], from: Spot, wind: Direction) -> Spot {
  flight = List.filled_by(max_flight, step => from.moved(wind, step + 1))
  flight.min_by(spot => (resting[spot.index()] == 0, sand.depth(spot) - resting[spot.index()]))
    else panic("a flight isn't empty")
}

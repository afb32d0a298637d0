// The wind, and what it does to the sand each hour. Nothing here knows about the city.
import random
import ./dunes { Dune }
import ./grid { Direction, Spot }
import ./sand { Sand }

pub const hours_per_day = 24

// How far the wind can carry sand in an hour.
const max_flight = 10

pub type Desert {
  pub readonly hour: Size = 0,
  pub readonly sand: Sand,
  dunes: List<Dune>,
  weather_seed: u64,
}

pub fn Desert.new(edit rng: random.Rng) -> Desert {
  scattered = dunes.scatter(edit rng)
  Desert { sand: Sand(dunes.resting_depths(scattered)), dunes: scattered, weather_seed: rng.next() }
}

pub fn Desert.day(self) -> Size { @hour / hours_per_day }

// The way that the wind blows on a day, which is where it takes the sand.
pub fn Desert.wind_on(self, day: Size) -> Direction {
  var rng = random.stream(@weather_seed, day)
  match rng.below(10) {
    0 => :west
    1..=2 => :north
    3..=4 => :south
    else => :east
  }
}

pub fn Desert.wind(self) -> Direction { @wind_on(@day()) }

pub fn Desert.pass_hour(edit self) {
  // **Sand is only moved.**
  claim @sand.total() == old @sand.total()
  claim @hour == old @hour + 1

  wind = @wind()
  for edit dune in @dunes { dune.creep(wind, @hour) }
  blow(edit @sand, dunes.resting_depths(@dunes), wind)
  @hour += 1
}

// Each spot that has more sand than rests there loses a foot of it. Those spots are chosen first,
// so that the order of the loop can't hurry sand along in one direction more than in another.
fn blow(edit sand: Sand, resting: [Size], wind: Direction) {
  claim sand.total() == old sand.total()

  exposed = grid.all_spots().filter(spot => sand.depth(spot) > resting[spot.index()])
  for spot in exposed {
    sand.move_foot(spot, landing_place(sand, resting, spot, wind))
  }
}

// Flying sand comes down where there's most room for it, and as soon as it can.
fn landing_place(sand: Sand, resting: [Size], from: Spot, wind: Direction) -> Spot {
  flight = List.filled_by(max_flight, step => from.moved(wind, step + 1))
  flight.min_by(spot => sand.depth(spot) - resting[spot.index()]) else panic("a flight isn't empty")
}

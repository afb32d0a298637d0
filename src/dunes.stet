// A dune is a crescent of slack air that creeps downwind. It holds no sand of its own. It only says
// how much sand the wind would leave alone there, and the real sand has to blow in to fill it.
//
// Dunes that form by themselves, from sand that shelters other sand, merge into one on a desert as
// small as this.
import random
import ./grid { Direction, Spot }

// The depth that the wind leaves between dunes. It takes a fence to bare the ground.
pub const plain_depth = 3

const spacing = 16
const half_span = 6

pub type Height = Int where 4 <= it <= 6

pub data Dune { crest: Spot, height: Height }

pub fn scatter(edit rng: random.Rng) -> List<Dune> {
  var dunes = List<Dune>()
  for row in 0..3 {
    for x in 0..grid.width by spacing {
      crest = grid.wrapped(x + row * 7 + rng.below(5), row * grid.height / 3 + rng.below(5))
      dunes.push(Dune { crest, height: rng.between(4, 6) })
    }
  }

  dunes
}

// Low dunes are quicker, so they overtake the high ones.
pub fn Dune.creep(edit self, toward: Direction, hour: Size) {
  if hour % @height == 0 { @crest = @crest.moved(toward, 1) }
}

// The depth that the wind leaves alone at each spot, if there are no fences.
pub fn resting_depths(dunes: [Dune]) -> List<Size> {
  var depths = List<Size>.filled(grid.area, plain_depth)
  for dune in dunes {
    for south in -half_span..=half_span {
      // The horns are lower than the middle, and point east, as the wind mostly does.
      ridge_x = dune.crest.x + south * south / 7
      ridge_height = dune.height - dune.height * south * south / 42
      for east in -2 * ridge_height..ridge_height {
        drop = if east > 0 { 3 * east } else { -east * 3 / 4 }
        depths[grid.wrapped(ridge_x + east, dune.crest.y + south).index()] += max(
          ridge_height - drop,
          0,
        )
      }
    }
  }

  depths
}

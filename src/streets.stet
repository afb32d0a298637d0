// The street plan, which is made by cutting the city into smaller and smaller blocks.
import random
import ./grid { Spot }

const names: List<Text> = [
  "the Processional", "Harbor Road", "Caravan Road", "Salt Street", "Queen's Street",
  "Well Street", "Copper Street", "Fig Lane", "Lamp Lane", "Goat Lane", "Weavers' Row",
  "Rope Walk", "Saffron Alley", "Thieves' Alley", "Sweepers' Alley",
]

pub const count = names.size

// A street is straight, and runs east or south from `start`, without crossing the map's edge.
pub data Street { name: Text, start: Spot, end: Spot }

pub fn Street.has(self, spot: Spot) -> Bool {
  @start.x <= spot.x <= @end.x and @start.y <= spot.y <= @end.y
}

pub fn Street.runs_east(self) -> Bool { @start.y == @end.y }

data Block { west: Int, east: Int, north: Int, south: Int }

pub fn lay_out(edit rng: random.Rng) -> List<Street> {
  var blocks: List<Block> = [
    Block { west: 3, east: grid.width - 4, north: 1, south: grid.height - 2 },
  ]
  var streets = List<Street>()
  for name in names {
    block = blocks.remove(0)
    if block.east - block.west > block.south - block.north + 8 {
      x = near_middle(edit rng, block.west, block.east)
      streets.push(Street {
        name,
        start: grid.wrapped(x, block.north),
        end: grid.wrapped(x, block.south),
      })

      blocks.extend([Block { ..block, east: x }, Block { ..block, west: x }])
    } else {
      y = near_middle(edit rng, block.north, block.south)
      streets.push(Street {
        name,
        start: grid.wrapped(block.west, y),
        end: grid.wrapped(block.east, y),
      })

      blocks.extend([Block { ..block, south: y }, Block { ..block, north: y }])
    }
  }

  streets
}

fn near_middle(edit rng: random.Rng, low: Int, high: Int) -> Int {
  margin = (high - low) * 3 / 8
  rng.between(low + margin, high - margin)
}

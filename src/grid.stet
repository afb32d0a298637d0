// Places and directions in a desert that wraps around on all four sides.

pub const width = 64
pub const height = 32
pub const area = width * height

pub type Column = Int where 0 <= it < width
pub type Row = Int where 0 <= it < height

// x grows to the east, and y to the south.
pub data Spot { x: Column, y: Row }

pub table Direction | east_step: Int | south_step: Int {
  north             | 0              | -1
  east              | 1              | 0
  south             | 0              | 1
  west              | -1             | 0
}

pub data Offset { east: Int, south: Int }

pub fn wrapped(x: Int, y: Int) -> Spot { Spot { x: x.floor_mod(width), y: y.floor_mod(height) } }

// Spots are numbered row by row.
pub fn Spot.index(self) -> Size { @y * width + @x }

pub fn all_spots() -> List<Spot> {
  claim result.size == area
  claim every spot: Spot { result[spot.index()] == spot }

  List.filled_by(area, index => wrapped(index, index / width))
}

pub fn Spot.label(self) -> Text { "{@x},{@y}" }

pub fn Spot.moved(self, direction: Direction, paces: Int) -> Spot {
  wrapped(@x + direction.east_step * paces, @y + direction.south_step * paces)
}

// The square of spots around this one, row by row.
pub fn Spot.within(self, radius: u8) -> List<Spot> {
  side = 2 * Int(radius) + 1
  List.filled_by(side * side, i => wrapped(@x - radius + i % side, @y - radius + i / side))
}

// The shortest way to another spot. When both ways round are as long, it's west or north.
pub fn Spot.offset_to(self, other: Spot) -> Offset {
  claim wrapped(@x + result.east, @y + result.south) == other
  claim -width / 2 <= result.east < width / 2 and -height / 2 <= result.south < height / 2

  Offset {
    east: (other.x - @x + width / 2).floor_mod(width) - width / 2,
    south: (other.y - @y + height / 2).floor_mod(height) - height / 2,
  }
}

// Nobody walks diagonally.
pub fn Spot.paces_to(self, other: Spot) -> Size {
  // The distance is the shorter way round from side to side, plus the shorter from top to bottom.
  spec across = (other.x - @x).abs()
  spec down = (other.y - @y).abs()
  claim result == min(across, 64 - across) + min(down, 32 - down)

  offset = @offset_to(other)
  offset.east.abs() + offset.south.abs()
}

// The next spot on the route that everyone takes to a goal.
pub fn Spot.next_toward(self, goal: Spot) -> Spot {
  claim if self != goal {
    @paces_to(result) == 1 and result.paces_to(goal) == @paces_to(goal) - 1
  }

  way = @offset_to(goal)
  if way.east.abs() > way.south.abs() {
    @moved(:east, way.east.sign())
  } else {
    @moved(:south, way.south.sign())
  }
}

expect Spot { x: 0, y: 0 }.moved(:west, 1) == Spot { x: 63, y: 0 }
expect Spot { x: 5, y: 31 }.moved(:south, 2) == Spot { x: 5, y: 1 }
expect Spot { x: 62, y: 1 }.offset_to(Spot { x: 1, y: 30 }) == Offset { east: 3, south: -3 }
expect Spot { x: 0, y: 0 }.paces_to(Spot { x: 32, y: 16 }) == 48

// What an inscription says, and what it takes for that to be true.
import random
import ./buildings { Building }
import ./grid { Spot }
import ./truth

pub table Bearing | words: Str   | east_sign: Int | south_sign: Int {
  north           | "north"      | 0              | -1
  north_east      | "north-east" | 1              | -1
  east            | "east"       | 1              | 0
  south_east      | "south-east" | 1              | 1
  south           | "south"      | 0              | 1
  south_west      | "south-west" | -1             | 1
  west            | "west"       | -1             | 0
  north_west      | "north-west" | -1             | -1
}

// A spot has no bearing from itself.
pub fn bearing(from: Spot, to: Spot) -> Bearing? {
  // It's the one bearing that the place truly lies in.
  claim every named: Bearing { (result == named) == truth.lies(to, named, from) }
  claim (result is none) == (from == to)

  // A bearing never points away from the place.
  spec way = from.offset_to(to)
  claim if result is some(named) and named.east_sign != 0 { named.east_sign * way.east > 0 }
  claim if result is some(named) and named.south_sign != 0 { named.south_sign * way.south > 0 }

  if from == to { return none }
  grid.Offset { east, south } = from.offset_to(to)
  if east.abs() > 2 * south.abs() {
    return if east > 0 { :east } else { :west }
  }

  if south.abs() > 2 * east.abs() {
    return if south > 0 { :south } else { :north }
  }

  if south > 0 {
    return if east > 0 { :south_east } else { :south_west }
  }

  if east > 0 { :north_east } else { :north_west }
}

pub data Paces { least: Int, most: Int }

// An inscription in `anchor` that says where `subject` lies. A part that has worn away is none.
pub data Clue { anchor: Building, subject: Building, bearing: Bearing?, paces: Paces? }

// Whether the clue would be true if its two buildings were at these spots.
pub fn Clue.holds(self, anchor: Spot, subject: Spot) -> Bool {
  claim result == truth.is_true(self, anchor, subject)

  if @bearing is some(stated) and stated != bearing(anchor, subject) { return false }
  range = @paces else return true
  range.least <= anchor.paces_to(subject) <= range.most
}

pub fn Clue.words(self) -> Text {
  distance = if @paces is some(range) { "{range.least} to {range.most} paces " } else { "" }
  direction = if @bearing is some(stated) { "{stated.words} of" } else { "from" }
  "The {@subject.title()} lies {distance}{direction} the {@anchor.title()}."
}

pub type Wear = whole | bearing_lost | distance_lost

pub data Place { building: Building, spot: Spot }

pub fn carve(edit rng: random.Rng, anchor: Place, subject: Place, wear: Wear) -> Clue {
  claim result.anchor == anchor.building and result.subject == subject.building
  claim result.holds(anchor.spot, subject.spot)

  spread = if wear is :whole { 5 } else { 2 }
  paces = anchor.spot.paces_to(subject.spot)
  least = rng.between(max(paces - spread, paces / 2), paces)
  Clue {
    anchor: anchor.building,
    subject: subject.building,
    bearing: if wear is :bearing_lost { none } else { bearing(anchor.spot, subject.spot) },
    paces: if wear is :distance_lost { none } else { Paces { least, most: least + spread } },
  }
}

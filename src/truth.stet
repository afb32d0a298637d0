// What bearings, distances and sight mean to a player, as README.md and NOTES.md have them. The
// claims judge the code by this, so it mustn't call that code, or share its constants.
import ./buildings { Building }
import ./city { City }
import ./clues { Bearing, Clue, Place }
import ./grid { Spot }
import ./sand { Sand }
import ./streets { Street }

// The shorter way round. On a tie it's the negative one, which is west or north.
spec fn shorter_way(from: Int, to: Int, around: Int) -> Int {
  forward = if to >= from { to - from } else { to - from + around }
  backward = around - forward
  if forward < backward { forward } else { -backward }
}

spec fn length(way: Int) -> Int { max(way, -way) }

pub spec fn lies(place: Spot, bearing: Bearing, from: Spot) -> Bool {
  east = shorter_way(from.x, place.x, 64)
  south = shorter_way(from.y, place.y, 32)
  (west, north) = (-east, -south)
  is_diagonal = length(east) <= 2 * length(south) and length(south) <= 2 * length(east)
  match bearing {
    :north => north > 2 * length(east)
    :south => south > 2 * length(east)
    :east => east > 2 * length(south)
    :west => west > 2 * length(south)
    :north_east => is_diagonal and north > 0 and east > 0
    :north_west => is_diagonal and north > 0 and west > 0
    :south_east => is_diagonal and south > 0 and east > 0
    :south_west => is_diagonal and south > 0 and west > 0
  }
}

// Whether a clue is true of buildings at these two spots.
pub spec fn is_true(clue: Clue, anchor: Spot, subject: Spot) -> Bool {
  if clue.bearing is some(stated) and not lies(subject, stated, anchor) { return false }
  range = clue.paces else return true
  paces =
    length(shorter_way(anchor.x, subject.x, 64)) + length(shorter_way(anchor.y, subject.y, 32))
  range.least <= paces <= range.most
}

pub spec fn is_in_sight(place: Spot, from: Spot) -> Bool {
  -6 <= shorter_way(from.x, place.x, 64) <= 6 and -6 <= shorter_way(from.y, place.y, 32) <= 6
}

pub spec fn shows_ground(sand: Sand, spot: Spot, from: Spot) -> Bool {
  is_in_sight(spot, from) and sand.depth(spot) == 0
}

pub spec fn shows_door(city: City, sand: Sand, building: Building, from: Spot) -> Bool {
  door = city.door(building)
  is_in_sight(door, from) and sand.depth(door) <= building.clearance
}

// The last foot of sand, with no entrance showing through it.
pub spec fn shows_thin_sand(city: City, sand: Sand, spot: Spot, from: Spot) -> Bool {
  is_in_sight(spot, from) and sand.depth(spot) == 1 and every building: Building {
    if shows_door(city, sand, building, from) { city.door(building) != spot }
  }
}

// One paving stone is enough to chart a whole street.
pub spec fn shows_street(sand: Sand, street: Street, from: Spot) -> Bool {
  any spot: Spot { street.has(spot) and shows_ground(sand, spot, from) }
}

pub spec fn doors_shown(city: City, sand: Sand, from: Spot) -> [Place] {
  shown = Building.all.filter(building => shows_door(city, sand, building, from))
  shown.map(building => Place { building, spot: city.door(building) })
}

pub spec fn streets_shown(city: City, sand: Sand, from: Spot) -> [Street] {
  city.streets.filter(street => shows_street(sand, street, from))
}

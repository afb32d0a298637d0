// When players can't tell two worlds apart. secrecy.stet's claims are in these terms.
part of world

// The two cities may differ in anything that the atlas lacks, except for how many inscriptions are
// left in a building that has been found, which the atlas shows.
pub spec fn look_alike(one: World, other: World) -> Bool {
  opaque
  identical(one.desert, other.desert)
    and identical(one.atlas, other.atlas)
    and identical(one.underground, other.underground)
    and identical(one.relics, other.relics)
    and every room: Building {
      if one.atlas.finds.has(room) { one.walls_left(room).size == other.walls_left(room).size }
    }
}

// The same doors are open in sight of the spot, and the same streets have a bare stone there.
pub spec fn show_the_same(one: World, other: World, from: Spot) -> Bool {
  sand = one.desert.sand
  doors = truth.doors_shown(one.city, sand, from)
  truth.streets_shown(one.city, sand, from) == truth.streets_shown(other.city, sand, from)
    and doors == truth.doors_shown(other.city, sand, from)
    and every door in doors {
      one.walls_left(door.building).size == other.walls_left(door.building).size
    }
}

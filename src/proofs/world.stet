// Lemmas that have to see inside a World.
part of world

proof fn recording_stays_faithful(earlier: Atlas, later: Atlas, sightings: [Sighting], real: City) {
  require is_faithful(earlier, real)
  require later.keeps(earlier) and later.adds_just(earlier, sightings)
  require every seen in sightings { cannot_mislead(seen, real) }
  claim is_faithful(later, real)
}

// ## For secrecy.stet

proof fn sightings_agree(one: World, other: World, lookout: Lookout) {
  require identical(one.desert, other.desert) and show_the_same(one, other, lookout.spot)
  require one.sighting(lookout) returns _ and other.sighting(lookout) returns _
  claim identical(one.sighting(lookout), other.sighting(lookout))
}

fn all_sightings_agree(one: World, other: World, lookouts: [Lookout]) {
  proved require identical(one.desert, other.desert)
  proved require every lookout in lookouts { show_the_same(one, other, lookout.spot) }
  claim identical(one.sightings(lookouts), other.sightings(lookouts))

  seen = one.sightings(lookouts)
  other_seen = other.sightings(lookouts)
  prove every i, lookout in lookouts { identical(seen[i], other_seen[i]) } by {
    sightings_agree(one, other, lookout)
  }
}

pub fn surveys_agree(edit one: World, edit other: World, lookouts: [Lookout]) -> Bool {
  proved require look_alike(one, other)
  proved require every lookout in lookouts { show_the_same(one, other, lookout.spot) }
  claim result and look_alike(one, other)

  all_sightings_agree(one, other, lookouts)
  prove every lookout in lookouts {
    every room: Building {
      if truth.shows_door(one.city, one.desert.sand, room, lookout.spot) {
        one.walls_left(room).size == other.walls_left(room).size
      }
    }
  }

  found = one.survey(lookouts)
  other_found = other.survey(lookouts)
  prove identical(one.atlas, other.atlas)
  found == other_found
}

// What explorers see of the city, and how that gets into the atlas.
part of world

// An explorer sees this far to each side.
pub const sight = 6

pub data Lookout { name: Name, spot: Spot }

// Puts all that the lookouts can see in the atlas, and returns what's new. The first to see
// something gets the credit.
pub fn World.survey(edit self, lookouts: [Lookout]) -> List<Discovery> {
  claim identical(@underground, old @underground)

  // A building is found, or a street charted, just when it shows to one of them.
  claim every building: Building {
    @atlas.finds.has(building)
      == ((old @atlas).finds.has(building) or any lookout in lookouts {
        truth.shows_door(@city, @desert.sand, building, lookout.spot)
      })
  }

  claim every street in @city.streets {
    @atlas.streets.has(street)
      == ((old @atlas).streets.has(street)
        or any lookout in lookouts { truth.shows_street(@desert.sand, street, lookout.spot) })
  }

  // Ground counts as searched just when one of them sees it bare.
  claim every spot: Spot {
    @atlas.searched.has(spot)
      == ((old @atlas).searched.has(spot)
        or any lookout in lookouts { truth.shows_ground(@desert.sand, spot, lookout.spot) })
  }

  // Its last foot counts just when one of them sees that, with no entrance showing.
  claim every spot: Spot {
    @atlas.seen_thin.has(spot)
      == ((old @atlas).seen_thin.has(spot) or any lookout in lookouts {
        truth.shows_thin_sand(@city, @desert.sand, spot, lookout.spot)
      })
  }

  sightings = @sightings(lookouts)
  discoveries = @atlas.record(sightings)

  // The World's claims need the atlas to be as true to the city as it was.
  proof recording_stays_faithful(old @atlas, @atlas, sightings, @city)
  discoveries
}

fn World.sightings(self, lookouts: [Lookout]) -> List<Sighting> {
  // Each has just the doors and streets that show to its lookout.
  claim every i, seen in result {
    every building: Building {
      seen.doors.has(Place { building, spot: @city.door(building) })
        == truth.shows_door(@city, @desert.sand, building, lookouts[i].spot)
    }
  }

  claim every i, seen in result {
    every street in @city.streets {
      seen.streets.has(street) == truth.shows_street(@desert.sand, street, lookouts[i].spot)
    }
  }

  claim every seen in result { cannot_mislead(seen, @city) }

  lookouts.map(lookout => @sighting(lookout))
}

// Each door is where it really is, and ground that would cross off a door's spot comes with the
// door.
spec fn cannot_mislead(seen: Sighting, real: City) -> Bool {
  every door in seen.doors { door.spot == real.door(door.building) } and every building: Building {
    spot = real.door(building)
    if seen.searched.has(spot) or (seen.seen_thin.has(spot) and building.clearance >= 1) {
      seen.doors.has(Place { building, spot })
    }
  }
}

fn World.sighting(self, lookout: Lookout) -> Sighting {
  // No open door is overlooked, or the atlas would take its spot for empty ground. Nothing is seen
  // that's buried or out of sight.
  claim every door: Place {
    result.doors.has(door)
      == (door.spot == @city.door(door.building)
        and truth.shows_door(@city, @desert.sand, door.building, lookout.spot))
  }

  claim result.doors == truth.doors_shown(@city, @desert.sand, lookout.spot)
    and result.surveyor == lookout.name
  claim every spot: Spot {
    result.searched.has(spot) == truth.shows_ground(@desert.sand, spot, lookout.spot)
  }

  claim every spot: Spot {
    result.seen_thin.has(spot) == truth.shows_thin_sand(@city, @desert.sand, spot, lookout.spot)
  }

  claim result.streets == truth.streets_shown(@city, @desert.sand, lookout.spot)

  in_sight = spots_in_sight(lookout.spot)
  bare = in_sight.filter(spot => @desert.sand.depth(spot) == 0)
  prove every spot: Spot {
    bare.has(spot) == truth.shows_ground(@desert.sand, spot, lookout.spot)
  }

  prove every street in @city.streets {
    bare.any(spot => street.has(spot)) == truth.shows_street(@desert.sand, street, lookout.spot)
  }

  visible =
    Building.all.filter(building => @is_open(building) and in_sight.has(@city.door(building)))
  doors = visible.map(building => Place { building, spot: @city.door(building) })
  Sighting {
    surveyor: lookout.name,
    doors,
    streets: @city.streets.filter(street => bare.any(spot => street.has(spot))),
    searched: bare,
    seen_thin: in_sight.filter(
      spot => @desert.sand.depth(spot) == 1 and doors.all(door => door.spot != spot)
    ),
  }
}

fn spots_in_sight(from: Spot) -> List<Spot> {
  claim every spot: Spot { result.has(spot) == truth.is_in_sight(spot, from) }

  spots = from.within(sight)
  prove every spot: Spot {
    if truth.is_in_sight(spot, from) { spots.has(spot) }
  } by {
    way = from.offset_to(spot)
    prove spots[(way.south + 6) * 13 + way.east + 6] == spot
  }

  spots
}

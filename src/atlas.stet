// All that the explorers know about the city, and what follows from it. It never sees the city.
import server/store
import ./buildings { Building }
import ./clues { Clue, Place }
import ./explorers { Name }
import ./grid { Spot }
import ./streets { Street }
import ./truth

// Nobody had to find the landmark.
pub data Find { door: Spot, finder: Name? }

pub type Atlas {
  pub readonly finds: Map<Building, Find> = Map(),
  pub readonly clues: List<Clue> = [],
  pub readonly streets: List<Street> = [],
  pub readonly searched: Set<Spot> = Set(),   // ground that somebody has seen bare
  pub readonly seen_thin: Set<Spot> = Set(),  // or under 1 foot, with no entrance showing
}
  // **A discovery is never erased.**
  claim every method { @keeps(old self) }

pub Atlas is store.Row

pub fn Atlas.new() -> Atlas { Atlas {} }

pub fn Atlas.keeps(self, earlier: Atlas) -> Bool {
  earlier.finds.all((building, find) => @finds.get(building) == find)
    and earlier.clues.all(clue => @clues.has(clue))
    and earlier.streets.all(street => @streets.has(street))
    and @searched.has_all(earlier.searched)
    and @seen_thin.has_all(earlier.seen_thin)
}

// ## Adding to it. Those that return a Bool say whether the discovery is new.

pub fn Atlas.add_find(edit self, building: Building, find: Find) -> Bool {
  if @finds.has(building) { return false }
  @finds[building] = find
  true
}

fn Atlas.add_clue(edit self, clue: Clue) { @clues.push_unique(clue) }

pub fn Atlas.add_clues(edit self, copied: [Clue]) {
  claim every clue: Clue {
    @clues.has(clue) == ((old @clues).has(clue) or copied.has(clue))
  }

  for clue in copied { @add_clue(clue) }
}

fn Atlas.add_street(edit self, street: Street) -> Bool {
  if @streets.has(street) { return false }
  @streets.push(street)
  true
}

fn Atlas.add_searched(edit self, spots: [Spot]) { @searched.extend(spots) }

fn Atlas.add_seen_thin(edit self, spots: [Spot]) { @seen_thin.extend(spots) }

// What one explorer sees from one spot. `searched` and `seen_thin` mean what they do in an Atlas.
pub data Sighting {
  surveyor: Name,
  doors: List<Place>,
  streets: List<Street>,
  searched: List<Spot>,
  seen_thin: List<Spot>,
}

pub type Discovery = building(Name, Place) | street(Name, Street)

// Returns what's new, and who saw it first.
pub fn Atlas.record(edit self, sightings: [Sighting]) -> List<Discovery> {
  claim @adds_just(old self, sightings)

  var discoveries = List<Discovery>()
  for done, seen in sightings {
    invariant @keeps(old self) and @adds_just(old self, sightings[..done])

    discoveries += @record_doors(seen.surveyor, seen.doors)
    @add_searched(seen.searched)
    @add_seen_thin(seen.seen_thin)
    discoveries += @record_streets(seen.surveyor, seen.streets)
  }

  discoveries
}

// The atlas has all that was seen, and has gained nothing else.
pub spec fn Atlas.adds_just(self, earlier: Atlas, sightings: [Sighting]) -> Bool {
  @clues == earlier.clues
    and every seen in sightings {
      every door in seen.doors { @finds.has(door.building) }
    }
    and every building, find in @finds {
      earlier.finds.get(building) == find
        or any seen in sightings { seen.doors.has(Place { building, spot: find.door }) }
    }
    and every street: Street {
      @streets.has(street)
        == (earlier.streets.has(street) or any seen in sightings { seen.streets.has(street) })
    }
    and every spot: Spot {
      @searched.has(spot)
        == (earlier.searched.has(spot) or any seen in sightings { seen.searched.has(spot) })
    }
    and every spot: Spot {
      @seen_thin.has(spot)
        == (earlier.seen_thin.has(spot) or any seen in sightings { seen.seen_thin.has(spot) })
    }
}

fn Atlas.record_doors(edit self, finder: Name, doors: [Place]) -> List<Discovery> {
  claim every door in doors { @finds.has(door.building) }
  claim every building, find in @finds {
    (old @finds).get(building) == find or doors.has(Place { building, spot: find.door })
  }

  var discoveries = List<Discovery>()
  for door in doors {
    if @add_find(door.building, Find { door: door.spot, finder }) {
      discoveries.push(:building(finder, door))
    }
  }

  discoveries
}

fn Atlas.record_streets(edit self, finder: Name, seen: [Street]) -> List<Discovery> {
  claim every street: Street {
    @streets.has(street) == ((old @streets).has(street) or seen.has(street))
  }

  var discoveries = List<Discovery>()
  for street in seen {
    if @add_street(street) { discoveries.push(:street(finder, street)) }
  }

  discoveries
}

// ## Drawing conclusions

pub fn Atlas.is_complete(self) -> Bool { @finds.size == Building.all.size }

pub fn Atlas.clues_about(self, building: Building) -> List<Clue> {
  @clues.filter(clue => clue.subject == building)
}

pub fn Atlas.allows(self, building: Building, spot: Spot) -> Bool {
  // Until a building is found, a spot is ruled out just when it's been seen under so little sand
  // that the entrance would have shown, counting 1 foot at most, or is a found building's entrance,
  // or would make a copied inscription false.
  spec would_have_shown = @searched.has(spot) or (@seen_thin.has(spot) and building.clearance >= 1)
  spec is_taken = any _, find in @finds { find.door == spot }
  claim if not @finds.has(building) {
    result
      == (not would_have_shown and not is_taken and every clue in @clues {
        if clue.subject == building and @finds.get(clue.anchor) is some(anchor) {
          truth.is_true(clue, anchor.door, spot)
        }
      })
  }

  if @finds.get(building) is some(find) { return find.door == spot }
  not @was_seen_without(building, spot)
    and @clues.all(clue => clue.subject != building or @fits(clue, spot))
    and @finds.all((_, find) => find.door != spot)
}

// The last foot of sand still hides some entrances, so it says nothing about those buildings.
pub fn Atlas.was_seen_without(self, building: Building, spot: Spot) -> Bool {
  @searched.has(spot) or (building.is_open_under(1) and @seen_thin.has(spot))
}

// A clue whose anchor is unfound has no spot to be measured from, so it rules nothing out. The game
// only copies clues in found rooms, but this way the real site stays possible in any atlas.
fn Atlas.fits(self, clue: Clue, spot: Spot) -> Bool {
  anchor = @finds.get(clue.anchor) else return true
  clue.holds(anchor.door, spot)
}

// Every spot where the building's door could be.
pub fn Atlas.sites(self, building: Building) -> List<Spot> {
  claim every spot: Spot { result.has(spot) == @allows(building, spot) }

  grid.all_spots().filter(spot => @allows(building, spot))
}

// Doors open onto streets, so a site on one that's charted is a good bet. The other sites stay
// possible, since they may be on a street that isn't.
pub fn Atlas.is_on_street(self, spot: Spot) -> Bool { @streets.any(street => street.has(spot)) }

// The site in the thick of the others, and on a charted street if any of them is.
pub fn Atlas.likeliest(self, sites: [Spot]) -> Spot? {
  possible = Set.of(sites)
  sites.max_by(site => (@is_on_street(site), site.within(2).count(near => possible.has(near))))
}

// The sand, the city under it and what's known of that. The city is private to this module, and
// secrecy.stet proves that players learn no more of it than they have discovered. The files in
// world/ are parts of this module, and not modules of their own, so that the city stays private.
part world/likeness, world/relics, world/rooms, world/sight, proofs/world

import random
import server/store
import ./atlas { Atlas, Discovery, Find, Sighting }
import ./buildings { Building }
import ./city { City }
import ./clues { Clue, Place }
import ./desert { Desert }
import ./explorers { Name }
import ./fences { Fence }
import ./grid { Spot }
import ./refusal { Refusal }
import ./relics { IdleHauler, Relic, Relics }
import ./truth
import ./view { View }

pub type World {
  pub readonly desert: Desert,
  pub readonly atlas: Atlas,
  pub readonly underground: Map<Name, Building> = Map(),
  pub readonly relics: Relics = Relics(),
  city: City,
}
  claim is_faithful(@atlas, @city)
  claim @atlas.finds.has(buildings.landmark)
  claim every _, building in @underground { @atlas.finds.has(building) }
  // **Nobody is trapped underground:** whoever is in a building has an open door behind them.
  claim every _, building in @underground {
    @desert.sand.depth(@city.door(building)) <= building.clearance
  }
  // No relic has left a building that's still to be found.
  claim every relic in relics.all {
    @atlas.finds.has(relic) or @relics.whereabouts(relic) is :in_room
  }
  // **Sand is only moved.**
  claim every method { @desert.sand.total() == old @desert.sand.total() }
  // **A discovery is never erased,** and the city never changes under it.
  claim every method { @atlas.keeps(old @atlas) and @city == old @city }
  // **A relic that's home stays home.**
  claim every method { @relics.keeps_home(old @relics) }

pub World is store.Row

fn is_faithful(known: Atlas, real: City) -> Bool {
  known.finds.all((building, find) => find.door == real.door(building))
    and known.clues.all(clue => real.inscriptions.has(clue))
    and Building.all.all(
      building => known.finds.has(building)
        or not known.was_seen_without(building, real.door(building))
    )
}

// For other modules' claims. Their code can't call this.
pub spec fn World.real_city(self) -> City { @city }

pub proof fn real_site_stays_possible(world: World, building: Building) {
  // **The atlas never rules out the place where a building really is.**
  claim world.atlas.sites(building).has(world.city.door(building))
}

pub proof fn found_entrance_is_no_other_site(world: World, found: Building, other: Building) {
  // **The atlas never sends anyone to dig for one building where it has found another.**
  claim if world.atlas.finds.has(found) and other != found {
    not world.atlas.sites(other).has(world.city.door(found))
  }
}

pub proof fn ruled_out_site_stays_out(
  earlier: World,
  later: World,
  building: Building,
  spot: Spot,
) {
  // Every method of a World claims this.
  require later.atlas.keeps(earlier.atlas) and later.city == earlier.city

  // **A site that has been ruled out never comes back.**
  claim if not earlier.atlas.sites(building).has(spot) { not later.atlas.sites(building).has(spot) }

  real_site_stays_possible(earlier, building)
  prove if later.atlas.allows(building, spot) { earlier.atlas.allows(building, spot) } by {
    cases later.atlas.finds.has(building)
  }
}

pub fn World.new(seed: u64) -> World {
  // A new game's atlas has the Watchtower, and nothing else.
  claim every building, _ in result.atlas.finds { building is :watchtower }
  claim result.atlas.clues.is_empty() and result.atlas.streets.is_empty()
  claim result.atlas.searched.is_empty() and result.atlas.seen_thin.is_empty()

  var rng = random.new(seed)
  buried = City(edit rng)
  var known = Atlas()
  _ = known.add_find(buildings.landmark, Find {
    door: buried.door(buildings.landmark),
    finder: none,
  })

  World { desert: Desert(edit rng), atlas: known, city: buried }
}

pub fn World.view(self) -> View {
  View {
    desert: @desert,
    atlas: @atlas,
    underground: @underground,
    relics: @relics,
    uncopied: @count_uncopied(),
  }
}

// Where new explorers start.
pub fn World.camp(self) -> Spot { @city.door(buildings.landmark) }

fn World.is_open(self, building: Building) -> Bool {
  building.is_open_at(@city.door(building), @desert)
}

pub fn World.plant(edit self, owner: Name, spot: Spot) -> Fence? { @desert.plant(owner, spot) }

pub fn World.pull(edit self, owner: Name, spot: Spot) { @desert.pull(owner, spot) }

// Anyone whose way out is closing scrambles to the surface.
pub fn World.pass_hour(edit self) {
  // Nobody is turned out of a building that's still open.
  claim every name, building in old @underground {
    if @is_open(building) { @underground.get(name) == building }
  }

  @desert.pass_hour()
  empty_closed_rooms(edit @underground, @atlas, @desert)
}

pub fn World.an_hour_on(self) -> World {
  claim identical(result.relics, @relics)

  var later = copy self
  later.pass_hour()
  later
}

fn empty_closed_rooms(edit underground: Map<Name, Building>, known: Atlas, now: Desert) {
  underground.retain((_, room) => room.is_open_at(known.finds[room].door, now))
}

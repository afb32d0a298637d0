// The sand, the city under it and what's known of that. The city is private to this module, and
// secrecy.stet proves that players learn no more of it than they have discovered.
part proofs/world

import random
import server/store
import ./atlas { Atlas, Discovery, Find, Sighting }
import ./buildings { Building }
import ./city { City }
import ./clues { Clue, Place }
import ./desert { Desert }
import ./explorers { Name }
import ./fences { Fence }
import ./grid { Spot }
import ./refusal { Refusal }
import ./relics { IdleHauler, Relic, Relics }
import ./truth
import ./view { View }

// An explorer sees this far to each side.
pub const sight = 6

pub type World {
  pub readonly desert: Desert,
  pub readonly atlas: Atlas,
  pub readonly underground: Map<Name, Building> = Map(),
  pub readonly relics: Relics = Relics(),
  city: City,
}
  claim is_faithful(@atlas, @city)
  claim @atlas.finds.has(buildings.landmark)
  claim every _, building in @underground { @atlas.finds.has(building) }
  // **Nobody is trapped underground:** whoever is in a building has an open door behind them.
  claim every _, building in @underground {
    @desert.sand.depth(@city.door(building)) <= building.clearance
  }
  // No relic has left a building that's still to be found.
  claim every relic in relics.all {
    @atlas.finds.has(relic) or @relics.whereabouts(relic) is :in_room
  }
  // **Sand is only moved.**
  claim every method { @desert.sand.total() == old @desert.sand.total() }
  // **A discovery is never erased,** and the city never changes under it.
  claim every method { @atlas.keeps(old @atlas) and @city == old @city }
  // **A relic that's home stays home.**
  claim every method { @relics.keeps_home(old @relics) }

pub World is store.Row

fn is_faithful(known: Atlas, real: City) -> Bool {
  known.finds.all((building, find) => find.door == real.door(building))
    and known.clues.all(clue => real.inscriptions.has(clue))
    and Building.all.all(
      building => known.finds.has(building)
        or not known.was_seen_without(building, real.door(building))
    )
}

// For other modules' claims. Their code can't call this.
pub spec fn World.real_city(self) -> City { @city }

pub proof fn real_site_stays_possible(world: World, building: Building) {
  // **The atlas never rules out the place where a building really is.**
  claim world.atlas.sites(building).has(world.city.door(building))
}

pub proof fn found_entrance_is_no_other_site(world: World, found: Building, other: Building) {
  // **The atlas never sends anyone to dig for one building where it has found another.**
  claim if world.atlas.finds.has(found) and other != found {
    not world.atlas.sites(other).has(world.city.door(found))
  }
}

pub proof fn ruled_out_site_stays_out(
  earlier: World,
  later: World,
  building: Building,
  spot: Spot,
) {
  // Every method of a World claims this.
  require later.atlas.keeps(earlier.atlas) and later.city == earlier.city

  // **A site that has been ruled out never comes back.**
  claim if not earlier.atlas.sites(building).has(spot) { not later.atlas.sites(building).has(spot) }

  real_site_stays_possible(earlier, building)
  prove if later.atlas.allows(building, spot) { earlier.atlas.allows(building, spot) } by {
    cases later.atlas.finds.has(building)
  }
}

pub fn World.new(seed: u64) -> World {
  // A new game's atlas has the Watchtower, and nothing else.
  claim every building, _ in result.atlas.finds { building is :watchtower }
  claim result.atlas.clues.is_empty() and result.atlas.streets.is_empty()
  claim result.atlas.searched.is_empty() and result.atlas.seen_thin.is_empty()

  var rng = random.new(seed)
  buried = City(edit rng)
  var known = Atlas()
  _ = known.add_find(buildings.landmark, Find {
    door: buried.door(buildings.landmark),
    finder: none,
  })

  World { desert: Desert(edit rng), atlas: known, city: buried }
}

pub fn World.view(self) -> View {
  View {
    desert: @desert,
    atlas: @atlas,
    underground: @underground,
    relics: @relics,
    uncopied: @count_uncopied(),
  }
}

// Where new explorers start.
pub fn World.camp(self) -> Spot { @city.door(buildings.landmark) }

pub fn World.plant(edit self, owner: Name, spot: Spot) -> Fence? { @desert.plant(owner, spot) }

pub fn World.pull(edit self, owner: Name, spot: Spot) { @desert.pull(owner, spot) }

// Anyone whose way out is closing scrambles to the surface.
pub fn World.pass_hour(edit self) {
  // Nobody is turned out of a building that's still open.
  claim every name, building in old @underground {
    if @is_open(building) { @underground.get(name) == building }
  }

  @desert.pass_hour()
  empty_closed_rooms(edit @underground, @atlas, @desert)
}

pub fn World.an_hour_on(self) -> World {
  claim identical(result.relics, @relics)

  var later = copy self
  later.pass_hour()
  later
}

fn empty_closed_rooms(edit underground: Map<Name, Building>, known: Atlas, now: Desert) {
  underground.retain((_, room) => room.is_open_at(known.finds[room].door, now))
}

// ## Rooms

// This asks the atlas and not the city, so that trying every spot can't reveal a buried door.
pub fn World.enter(edit self, name: Name, spot: Spot) -> Building {
  // The only way in is from the entrance, and nobody else is moved.
  claim if succeeds {
    @underground.get(name) == result and @city.door(result) == spot
  }

  claim every other: Name {
    other == name or @underground.get(other) == old @underground.get(other)
  }

  building: Building =
    Building.all.first_where(each => @atlas.finds.get(each)?.door == spot) else fail Refusal.no_door
  if not @is_open(building) { fail Refusal.door_buried }
  @underground[name] = building
  building
}

pub fn World.leave(edit self, name: Name) {
  // Leaving always works.
  claim succeeds and not @underground.has(name)
  claim never panics
  claim every other: Name {
    other == name or @underground.get(other) == old @underground.get(other)
  }

  _ = @underground.swap_remove(name)
}

// Copies the walls of the room that the explorer is in. Returns the inscriptions that are new.
pub fn World.copy_inscriptions(edit self, name: Name) -> List<Clue> {
  claim identical(@underground, old @underground)

  // Walls are only read from inside their room.
  claim succeeds == @underground.has(name)
  claim every each: Building {
    @walls_left(each)
      == if @underground.get(name) == each { [] } else { (old self).walls_left(each) }
  }

  room = @underground.get(name) else fail Refusal.not_inside
  fresh = @uncopied_in(room)
  @atlas.add_clues(fresh)
  fresh
}

fn World.count_uncopied(self) -> List<Size> {
  claim result.size == Building.all.size
  claim every i, room in Building.all {
    result[i] == if @atlas.finds.has(room) { @walls_left(room).size } else { 0 }
  }

  Building.all.map(room => if @atlas.finds.has(room) { @uncopied_in(room).size } else { 0 })
}

pub spec fn World.walls_left(self, room: Building) -> [Clue] {
  @city.inscriptions.filter(clue => clue.anchor == room and not @atlas.clues.has(clue))
}

fn World.uncopied_in(self, room: Building) -> List<Clue> {
  claim result == @walls_left(room)

  @city.inscriptions.filter(clue => clue.anchor == room and not @atlas.clues.has(clue))
}

// ## Relics

pub fn World.take_relic(edit self, name: Name, spot: Spot) -> Relic {
  // Empty hands can always take a relic that's in reach, and no other.
  claim succeeds
    == (every relic: Relic { (old @relics).whereabouts(relic) != :hauled(name) }
      and any relic: Relic { (old self).is_in_reach(relic, name, spot) })
  claim if succeeds {
    (old self).is_in_reach(result, name, spot)
      and @relics.moved_just(old @relics, result, (old @relics).whereabouts(result), :hauled(name))
  }

  if @underground.get(name) is some(room) { return @relics.take_from_room(name, room) }
  @relics.take_from_ground(name, spot, @desert.sand)
}

spec fn World.is_in_reach(self, relic: Relic, name: Name, spot: Spot) -> Bool {
  if @underground.get(name) is some(room) {
    relic == room and @relics.whereabouts(relic) is :in_room
  } else {
    @relics.whereabouts(relic) == :dropped(spot) and @desert.sand.depth(spot) <= 3
  }
}

pub fn World.drop_relic(edit self, name: Name, spot: Spot) -> Relic {
  // A hauler can always set their relic down outside, or bring it home inside the Watchtower.
  spec is_outside = not (old @underground).has(name)
  claim succeeds
    == (any relic: Relic { (old @relics).whereabouts(relic) == :hauled(name) }
      and (is_outside or @underground.get(name) == :watchtower))
  claim if succeeds {
    @relics.moved_just(
      old @relics,
      result,
      :hauled(name),
      if is_outside { :dropped(spot) } else { :home(name) },
    )
  }

  if @underground.get(name) is some(room) { return @relics.bring_home(name, room) }
  @relics.set_down(name, spot)
}

pub fn World.abandon_relics(edit self, idlers: [IdleHauler]) {
  claim @relics.dropped_just(old @relics, idlers)
  claim identical(@underground, old @underground)

  @relics.abandon(idlers)
}

// ## Looking around

pub data Lookout { name: Name, spot: Spot }

// Puts all that the lookouts can see in the atlas, and returns what's new. The first to see
// something gets the credit.
pub fn World.survey(edit self, lookouts: [Lookout]) -> List<Discovery> {
  claim identical(@underground, old @underground)

  // A building is found, or a street charted, just when it shows to one of them.
  claim every building: Building {
    @atlas.finds.has(building)
      == ((old @atlas).finds.has(building) or any lookout in lookouts {
        truth.shows_door(@city, @desert.sand, building, lookout.spot)
      })
  }

  claim every street in @city.streets {
    @atlas.streets.has(street)
      == ((old @atlas).streets.has(street)
        or any lookout in lookouts { truth.shows_street(@desert.sand, street, lookout.spot) })
  }

  // Ground counts as searched just when one of them sees it bare.
  claim every spot: Spot {
    @atlas.searched.has(spot)
      == ((old @atlas).searched.has(spot)
        or any lookout in lookouts { truth.shows_ground(@desert.sand, spot, lookout.spot) })
  }

  // Its last foot counts just when one of them sees that, with no entrance showing.
  claim every spot: Spot {
    @atlas.seen_thin.has(spot)
      == ((old @atlas).seen_thin.has(spot) or any lookout in lookouts {
        truth.shows_thin_sand(@city, @desert.sand, spot, lookout.spot)
      })
  }

  sightings = @sightings(lookouts)

  prove every i, seen in sightings {
    every building: Building {
      seen.doors.has(Place { building, spot: @city.door(building) })
        == truth.shows_door(@city, @desert.sand, building, lookouts[i].spot)
    }
  }

  prove every i, seen in sightings {
    every street in @city.streets {
      seen.streets.has(street) == truth.shows_street(@desert.sand, street, lookouts[i].spot)
    }
  }

  prove every seen in sightings {
    every building: Building {
      if seen.searched.has(@city.door(building)) {
        seen.doors.has(Place { building, spot: @city.door(building) })
      }
    }
  }

  discoveries = @atlas.record(sightings)
  prove every building, find in @atlas.finds { find.door == @city.door(building) }
  prove every building in Building.all {
    @atlas.finds.has(building) or not (old @atlas).searched.has(@city.door(building))
  }

  prove every building in Building.all {
    every seen in sightings {
      @atlas.finds.has(building) or not seen.searched.has(@city.door(building))
    }
  }

  prove every building in Building.all {
    @atlas.finds.has(building) or not @atlas.searched.has(@city.door(building))
  }

  discoveries
}

fn World.sightings(self, lookouts: [Lookout]) -> List<Sighting> {
  lookouts.map(lookout => @sighting(lookout))
}

fn World.sighting(self, lookout: Lookout) -> Sighting {
  // No open door is overlooked, or the atlas would take its spot for empty ground. Nothing is seen
  // that's buried or out of sight.
  claim every door: Place {
    result.doors.has(door)
      == (door.spot == @city.door(door.building)
        and truth.shows_door(@city, @desert.sand, door.building, lookout.spot))
  }

  claim result.doors == truth.doors_shown(@city, @desert.sand, lookout.spot)
    and result.surveyor == lookout.name
  claim every spot: Spot {
    result.searched.has(spot) == truth.shows_ground(@desert.sand, spot, lookout.spot)
  }

  claim every spot: Spot {
    result.seen_thin.has(spot) == truth.shows_thin_sand(@city, @desert.sand, spot, lookout.spot)
  }

  claim result.streets == truth.streets_shown(@city, @desert.sand, lookout.spot)

  in_sight = spots_in_sight(lookout.spot)
  bare = in_sight.filter(spot => @desert.sand.depth(spot) == 0)
  prove every spot: Spot {
    bare.has(spot) == truth.shows_ground(@desert.sand, spot, lookout.spot)
  }

  prove every street in @city.streets {
    bare.any(spot => street.has(spot)) == truth.shows_street(@desert.sand, street, lookout.spot)
  }

  visible =
    Building.all.filter(building => @is_open(building) and in_sight.has(@city.door(building)))
  doors = visible.map(building => Place { building, spot: @city.door(building) })
  Sighting {
    surveyor: lookout.name,
    doors,
    streets: @city.streets.filter(street => bare.any(spot => street.has(spot))),
    searched: bare,
    seen_thin: in_sight.filter(
      spot => @desert.sand.depth(spot) == 1 and doors.all(door => door.spot != spot)
    ),
  }
}

fn spots_in_sight(from: Spot) -> List<Spot> {
  claim every spot: Spot { result.has(spot) == truth.is_in_sight(spot, from) }

  spots = from.within(sight)
  prove every spot: Spot {
    if truth.is_in_sight(spot, from) { spots.has(spot) }
  } by {
    way = from.offset_to(spot)
    prove spots[(way.south + 6) * 13 + way.east + 6] == spot
  }

  spots
}

fn World.is_open(self, building: Building) -> Bool {
  building.is_open_at(@city.door(building), @desert)
}

// ## When players can't tell two worlds apart

// The two cities may differ in anything that the atlas lacks, except for how many inscriptions are
// left in a building that has been found, which the atlas shows.
pub spec fn look_alike(one: World, other: World) -> Bool {
  opaque
  identical(one.desert, other.desert)
    and identical(one.atlas, other.atlas)
    and identical(one.underground, other.underground)
    and identical(one.relics, other.relics)
    and every room: Building {
      if one.atlas.finds.has(room) { one.walls_left(room).size == other.walls_left(room).size }
    }
}

// The same doors are open in sight of the spot, and the same streets have a bare stone there.
pub spec fn show_the_same(one: World, other: World, from: Spot) -> Bool {
  sand = one.desert.sand
  doors = truth.doors_shown(one.city, sand, from)
  truth.streets_shown(one.city, sand, from) == truth.streets_shown(other.city, sand, from)
    and doors == truth.doors_shown(other.city, sand, from)
    and every door in doors {
      one.walls_left(door.building).size == other.walls_left(door.building).size
    }
}

// The sand, the city under it and what's known of that. The city is private to this module, and
// secrecy.stet proves that players learn no more of it than they have discovered.
import random
import server/store
import ./atlas { Atlas, Find }
import ./buildings { Building }
import ./city { City }
import ./clues { Clue }
import ./desert { Desert }
import ./explorers { Name }
import ./fences { Fence }
import ./grid { Spot }
import ./refusal { Refusal }
import ./streets { Street }
import ./view { View }

// An explorer sees this far to each side.
pub const sight = 6

pub type World {
  pub readonly desert: Desert,
  pub readonly atlas: Atlas,
  pub readonly underground: Map<Name, Building> = Map(),
  city: City,
}
  claim is_faithful(@atlas, @city)
  // **Nobody is trapped underground:** whoever is in a building has an open door behind them.
  claim every _, building in @underground {
    @desert.sand.depth(@city.door(building)) <= building.clearance
  }
  // **Sand is only moved.**
  claim every method { @desert.sand.total() == old @desert.sand.total() }
  // **A discovery is never erased,** and the city never changes under it.
  claim every method { @atlas.keeps(old @atlas) and @city == old @city }

pub World is store.Row

fn is_faithful(known: Atlas, real: City) -> Bool {
  known.finds.all((building, find) => find.door == real.door(building))
    and known.clues.all(clue => real.inscriptions.has(clue))
    and Building.all.all(
      building => known.finds.has(building) or not known.searched.has(real.door(building))
    )
}

// For other modules' claims. Their code can't call this.
pub spec fn World.real_city(self) -> City { @city }

pub proof fn real_site_stays_possible(world: World, building: Building) {
  // **The atlas never rules out the place where a building really is.**
  claim world.atlas.sites(building).has(world.city.door(building))
}

pub fn World.new(seed: u64) -> World {
  var rng = random.new(seed)
  buried = City(edit rng)
  var known = Atlas()
  _ = known.add_find(buildings.landmark, Find {
    door: buried.door(buildings.landmark),
    finder: none,
  })

  World { desert: Desert(edit rng), atlas: known, city: buried }
}

pub fn World.view(self) -> View {
  View { desert: @desert, atlas: @atlas, underground: @underground, uncopied: @count_uncopied() }
}

// Where new explorers start.
pub fn World.camp(self) -> Spot { @city.door(buildings.landmark) }

pub fn World.plant(edit self, owner: Name, spot: Spot) -> Fence? { @desert.plant(owner, spot) }

pub fn World.pull(edit self, owner: Name, spot: Spot) { @desert.pull(owner, spot) }

// Anyone whose way out is closing scrambles to the surface.
pub fn World.pass_hour(edit self) {
  // Nobody is turned out of a building that's still open.
  claim every name, building in old @underground {
    if @is_open(building) { @underground.get(name) == building }
  }

  @desert.pass_hour()
  @underground.retain(
    (_, building) => building.is_open_under(@desert.sand.depth(@city.door(building)))
  )
}

// ## Rooms

// This asks the atlas and not the city, so that trying every spot can't reveal a buried door.
pub fn World.enter(edit self, name: Name, spot: Spot) -> Building {
  // The only way in is from the entrance, and nobody else is moved.
  claim if succeeds {
    @underground.get(name) == result and @city.door(result) == spot
  }

  claim every other: Name {
    other == name or @underground.get(other) == old @underground.get(other)
  }

  building: Building =
    Building.all.first_where(each => @atlas.finds.get(each)?.door == spot) else fail Refusal.no_door
  if not @is_open(building) { fail Refusal.door_buried }
  @underground[name] = building
  building
}

pub fn World.leave(edit self, name: Name) {
  // Leaving always works.
  claim succeeds and not @underground.has(name)
  claim never panics
  claim every other: Name {
    other == name or @underground.get(other) == old @underground.get(other)
  }

  _ = @underground.swap_remove(name)
}

// Copies the walls of the room that the explorer is in. Returns the inscriptions that are new.
pub fn World.copy_inscriptions(edit self, name: Name) -> List<Clue> {
  claim identical(@underground, old @underground)

  room = @underground.get(name) else fail Refusal.not_inside
  fresh = @uncopied_in(room)
  for clue in fresh { @atlas.add_clue(clue) }
  fresh
}

fn World.count_uncopied(self) -> List<Size> {
  claim result.size == Building.all.size
  claim every i, room in Building.all {
    result[i] == if @atlas.finds.has(room) { @walls_left(room).size } else { 0 }
  }

  Building.all.map(room => if @atlas.finds.has(room) { @uncopied_in(room).size } else { 0 })
}

pub spec fn World.walls_left(self, room: Building) -> [Clue] {
  @city.inscriptions.filter(clue => clue.anchor == room and not @atlas.clues.has(clue))
}

fn World.uncopied_in(self, room: Building) -> List<Clue> {
  claim result == @walls_left(room)

  @city.inscriptions.filter(clue => clue.anchor == room and not @atlas.clues.has(clue))
}

// ## Looking around

pub type Discovery = building(Building, Spot) | street(Street)

// Puts all that can be seen from a spot in the atlas, and returns what's new.
pub fn World.survey(edit self, surveyor: Name, from: Spot) -> List<Discovery> {
  claim identical(@underground, old @underground)

  in_sight = from.within(sight)
  discoveries = @find_doors(surveyor, in_sight)
  bare = in_sight.filter(spot => @desert.sand.depth(spot) == 0)
  @atlas.add_searched(bare)
  discoveries + @chart_streets(bare)
}

fn World.is_open(self, building: Building) -> Bool {
  building.is_open_under(@desert.sand.depth(@city.door(building)))
}

fn World.find_doors(edit self, finder: Name, in_sight: [Spot]) -> List<Discovery> {
  // No open door is overlooked, or the atlas would take its spot for empty ground.
  claim every building in Building.all {
    if @is_open(building) and in_sight.has(@city.door(building)) { @atlas.finds.has(building) }
  }

  visible =
    Building.all.filter(building => @is_open(building) and in_sight.has(@city.door(building)))
  var discoveries = List<Discovery>()
  for done, building in visible {
    invariant is_faithful(@atlas, @city)
    invariant every earlier in visible[..done] { @atlas.finds.has(earlier) }

    door = @city.door(building)
    if @atlas.add_find(building, Find { door, finder }) {
      discoveries.push(:building(building, door))
    }
  }

  discoveries
}

// One paving stone is enough to chart a whole street.
fn World.chart_streets(edit self, bare: [Spot]) -> List<Discovery> {
  var discoveries = List<Discovery>()
  for street in @city.streets {
    if bare.any(spot => street.has(spot)) and @atlas.add_street(street) {
      discoveries.push(:street(street))
    }
  }

  discoveries
}

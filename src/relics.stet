// Where each of the city's relics is. Nothing here knows where an unfound building lies.
import server/store
import ./buildings { Building }
import ./explorers { Name }
import ./grid { Spot }
import ./refusal { Refusal }
import ./sand { Sand }

// A relic can't be hauled onto more sand than this, or taken from under it.
pub const max_depth = 3

// A relic goes by the name of the building that it comes from.
pub type Relic = Building where it != buildings.landmark

// In alphabetical order.
pub const all: List<Relic> = Building.all.filter_map(building => Relic.of(building))

// `home` has the name of whoever brought it.
pub type Whereabouts = in_room | hauled(Name) | dropped(Spot) | home(Name)

// A relic that has never been moved is in its room.
pub type Relics { moved: Map<Relic, Whereabouts> = Map() }
  // An explorer hauls one relic at most.
  // allow(slow-guard): there are only 19 relics
  claim every relic, place in @moved {
    every other, other_place in @moved {
      if place is :hauled(_) and place == other_place { relic == other }
    }
  }
  // **A relic that's home stays home.**
  claim every method { @keeps_home(old self) }

pub Relics is store.Row

pub fn Relics.new() -> Relics { Relics {} }

pub fn Relics.whereabouts(self, relic: Relic) -> Whereabouts { @moved.get(relic) else :in_room }

pub fn Relics.hauled_by(self, name: Name) -> Relic? { @first_at(:hauled(name)) }

pub fn Relics.is_hauling(self, name: Name) -> Bool { @hauled_by(name) is not none }

fn Relics.first_at(self, place: Whereabouts) -> Relic? {
  all.first_where(relic => @whereabouts(relic) == place)
}

pub fn Relics.count_home(self) -> Size { all.count(relic => @whereabouts(relic) is :home(_)) }

pub fn Relics.are_all_home(self) -> Bool { @count_home() == all.size }

pub fn Relics.keeps_home(self, earlier: Relics) -> Bool {
  claim result == every relic: Relic {
    if earlier.whereabouts(relic) is :home(_) { @whereabouts(relic) == earlier.whereabouts(relic) }
  }

  earlier.moved.all((relic, place) => place is not :home(_) or @whereabouts(relic) == place)
}

// One relic went from one place to another, and no other moved.
pub spec fn Relics.moved_just(
  self,
  earlier: Relics,
  relic: Relic,
  from: Whereabouts,
  to: Whereabouts,
) -> Bool {
  earlier.whereabouts(relic) == from and every other: Relic {
    @whereabouts(other) == if other == relic { to } else { earlier.whereabouts(other) }
  }
}

// The room's own relic, if it's still there.
pub fn Relics.left_in(self, room: Building) -> Relic? {
  relic = try Relic.of(room)
  if @whereabouts(relic) is :in_room { relic } else { none }
}

pub fn is_too_deep(sand: Sand, spot: Spot) -> Bool { sand.depth(spot) > max_depth }

// ## Moving them

pub fn Relics.take_from_room(edit self, name: Name, room: Building) -> Relic {
  if @is_hauling(name) { fail Refusal.hands_full }
  relic = @left_in(room)
    else fail if room == buildings.landmark { Refusal.home_for_good } else { Refusal.relic_gone }
  @moved[relic] = :hauled(name)
  relic
}

pub fn Relics.take_from_ground(edit self, name: Name, spot: Spot, sand: Sand) -> Relic {
  if @is_hauling(name) { fail Refusal.hands_full }
  relic = @first_at(:dropped(spot)) else fail Refusal.no_relic_here
  if is_too_deep(sand, spot) { fail Refusal.relic_buried }
  @moved[relic] = :hauled(name)
  relic
}

pub fn Relics.set_down(edit self, name: Name, spot: Spot) -> Relic {
  relic = @hauled_by(name) else fail Refusal.not_hauling
  @moved[relic] = :dropped(spot)
  relic
}

pub fn Relics.bring_home(edit self, name: Name, room: Building) -> Relic {
  relic = @hauled_by(name) else fail Refusal.not_hauling
  if room != buildings.landmark { fail Refusal.not_home }
  @moved[relic] = :home(name)
  relic
}

// A hauler who has done nothing for too long, and where they stand.
pub data IdleHauler { name: Name, relic: Relic, spot: Spot }

pub fn Relics.abandon(edit self, idlers: [IdleHauler]) {
  require idlers.all(idler => @whereabouts(idler.relic) == :hauled(idler.name))
  claim @dropped_just(old self, idlers)

  for idler in idlers { @moved[idler.relic] = :dropped(idler.spot) }
}

// Their relics lie where they were left, and no other moved.
pub spec fn Relics.dropped_just(self, earlier: Relics, idlers: [IdleHauler]) -> Bool {
  opaque
  every relic: Relic {
    if any idler in idlers { idler.relic == relic } {
      any idler in idlers {
        idler.relic == relic and @whereabouts(relic) == :dropped(idler.spot)
      }
    } else {
      @whereabouts(relic) == earlier.whereabouts(relic)
    }
  }
}

expect all.size == 19 and all.map(relic => relic.title()).is_sorted()

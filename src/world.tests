import ./games { upwind_of }

fn World.pass_hours(edit self, hours: Int) {
  for _ in 0..hours { @pass_hour() }
}

fn World.look_from(edit self, name: Name, spot: Spot) -> List<Discovery> {
  @survey([Lookout { name, spot }])
}

// Plants a fence upwind of a door, and waits for it to do its work.
fn World.uncover(edit self, building: Building) -> Spot {
  door = @city.door(building)
  _ = @plant("ann", upwind_of(door, self))
  @pass_hours(20)
  door
}

test "a door is found only once it's open and in sight, and stays found under the sand" {
  var world = World(each(1, 2, 3))
  expect world.look_from("ann", world.city.door(:mint))
    .all(found => found is not :building(_, Place { building: :mint, .. }))

  door = world.uncover(:mint)
  _ = world.look_from("ann", door.moved(:north, 7))
  expect not world.atlas.finds.has(:mint)
  expect world.look_from("bo", door.moved(:north, 6))
    .has(:building("bo", Place { building: :mint, spot: door }))
  expect world.atlas.is_on_street(door)

  world.pass_hours(72)
  expect world.desert.sand.depth(door) > 0
  _ = world.look_from("ann", door)
  expect world.atlas.finds.get(:mint) == Find { door, finder: "bo" }
  expect world.atlas.is_on_street(door) and world.atlas.searched.has(door)
}

type Step = uncover(Building) | visit(Building) | fence(Spot) | survey(Spot) | wait

test "the rules hold throughout any game" (seed: u64, steps: [Step; 8]) {
  var world = World(seed)
  total = world.desert.sand.depths.sum()
  for step in steps {
    earlier = copy world.atlas
    match step {
      :uncover(building) => world.visit(world.uncover(building))
      :visit(building) => world.visit(world.city.door(building))
      :fence(spot) => { _ = world.plant("ann", spot) }
      :survey(spot) => { _ = world.look_from("bo", spot) }
      :wait => world.pass_hours(12)
    }

    expect world.desert.sand.depths.sum() == total and world.atlas.keeps(earlier)
    for building in Building.all {
      expect world.atlas.allows(building, world.city.door(building))
      expect world.atlas.sites(building).all(site => earlier.allows(building, site))
    }

    for _, room in world.underground { expect world.is_open(room) }
  }
}

fn World.visit(edit self, door: Spot) {
  _ = @look_from("ann", door)
  _ = @enter("ann", door) catch _ { return }
  _ = @copy_inscriptions("ann")
}

test "trying to enter doesn't give a buried door away" {
  var world = World(1)
  expect world.enter("ann", world.city.door(:mint)) fails :no_door
}

// Wears the sand at a door down to its last foot, unseen.
fn World.leave_one_foot_on(edit self, door: Spot) {
  for _ in 0..72 {
    if @desert.sand.depth(door) == 1 { return }
    _ = @plant("ann", upwind_of(door, self))
    @pass_hour()
  }

  panic("the door was never under just 1 foot")
}

test "a building that's seen under 1 foot is either found, or still possible there" {
  var world = World(each(1, 2))
  building = each(Building.all)
  door = world.city.door(building)
  world.leave_one_foot_on(door)
  _ = world.look_from("ann", door)
  expect world.atlas.finds.has(building) == (building.clearance > 0)
  expect world.atlas.allows(building, door)

  // A hidden entrance looks like any other ground, and one that shows is no other's site.
  for other in Building.all.filter(each => not world.atlas.finds.has(each)) {
    expect world.atlas.allows(other, door) == (building.clearance == 0 and other.clearance == 0)
  }
}

// A fence that's pulled after a few hours leaves ground at every depth.
type DigHours = Int where 1 <= it <= 10
data Dig { near: Building, hours: DigHours, watched_from: grid.Direction, paces: u8 }

test "after any digs, a site is gone just if it's a found entrance, or was seen empty under 1 foot or none" (
  seed: u64,
  digs: [Dig; 4],
) {
  var world = World(seed), gone = Set<(Building, Spot)>()
  for dig in digs {
    fence = upwind_of(world.city.door(dig.near), world)
    post = fence.moved(dig.watched_from, dig.paces % 10)
    _ = world.plant("ann", fence)
    for _ in 0..dig.hours {
      world.pass_hour()
      _ = world.look_from("ann", post)
      for spot in post.within(6) {
        depth = world.desert.sand.depth(spot)
        would_show = Building.all.filter(building => depth <= building.clearance)
        is_empty = would_show.all(building => world.city.door(building) != spot)
        if depth == 0 or (depth == 1 and is_empty) {
          gone.extend(would_show.map(building => (building, spot)))
        }
      }
    }

    world.pull("ann", fence)
  }

  taken = world.atlas.finds.keys().map(found => world.city.door(found))
  for building in Building.all.filter(each => not world.atlas.finds.has(each)) {
    sites = world.atlas.sites(building)
    expect sites
      == grid.all_spots().filter(spot => not gone.has((building, spot)) and not taken.has(spot))
    expect sites.has(world.city.door(building))
  }
}

fn World.pass_hours(edit self, hours: Int) {
  for _ in 0..hours { @pass_hour() }
}

// Plants a fence upwind of a door, and waits for it to do its work.
fn World.uncover(edit self, building: Building) -> Spot {
  door = @city.door(building)
  _ = @plant("ann", door.moved(@desert.wind(), -2))
  @pass_hours(20)
  door
}

test "a door is found only once it's open and in sight, and stays found under the sand" {
  var world = World(each(1, 2, 3))
  expect world.survey("ann", world.city.door(:mint)).all(found => found is not :building(:mint, _))

  door = world.uncover(:mint)
  _ = world.survey("ann", door.moved(:north, 7))
  expect not world.atlas.finds.has(:mint)
  expect world.survey("bo", door.moved(:north, 6)).has(:building(:mint, door))
  expect world.atlas.is_on_street(door)

  world.pass_hours(72)
  expect world.desert.sand.depth(door) > 0
  _ = world.survey("ann", door)
  expect world.atlas.finds.get(:mint) == Find { door, finder: "bo" }
  expect world.atlas.is_on_street(door) and world.atlas.searched.has(door)
}

fn new_desert(seed: Int) -> Desert {
  var rng = random.new(seed)
  Desert(edit rng)
}

fn Desert.pass_hours(edit self, hours: Int) {
  for _ in 0..hours { @pass_hour() }
}

test "after two months there's as much sand as ever, and the dunes still stand and move" {
  var desert = new_desert(each(1, 2))
  total = desert.sand.depths.sum()
  desert.pass_hours(60 * hours_per_day)
  expect desert.sand.depths.sum() == total
  expect desert.sand.depths.count(depth => depth >= 7) > grid.area / 10
  expect desert.sand.depths.count(depth => depth == 3) > grid.area / 5
  expect desert.sand.depths.min() == 2

  yesterday = copy desert.sand
  desert.pass_hours(hours_per_day)
  expect grid.all_spots().count(spot => desert.sand.depth(spot) != yesterday.depth(spot))
    > grid.area / 3
}

test "in ten days, the wind blows east on about five, north and south on two each, and west on one" {
  desert = new_desert(1)
  winds = List.filled_by(10_000, day => desert.wind_on(day))
  shares = Direction.all.map(way => "{way.name} {(winds.count(wind => wind == way) + 500) / 1000}")
  expect shares.join(", ") == "north 2, east 5, south 2, west 1"
}

test "sand that blows off one edge comes in at the other" {
  var resting = List<Size>.filled(grid.area, 3)
  var sand = Sand(resting)
  resting[Spot { x: 63, y: 0 }.index()] = 2
  resting[Spot { x: 2, y: 0 }.index()] = 4
  blow(edit sand, resting, :east)
  expect sand.depths == resting
}

test "a fence bares any spot within a day, and the sand returns after it falls" {
  var desert = new_desert(each(0..6))
  spot = each(Spot { x: 62, y: 31 }, Spot { x: 20, y: 12 }, Spot { x: 41, y: 3 })
  _ = desert.plant("ann", spot)
  wake = desert.fences[0].wake(desert.wind())
  expect wake.size == 15 and wake.has(spot.moved(desert.wind(), 5))

  desert.pass_hours(hours_per_day)
  expect wake.all(each_spot => desert.sand.depth(each_spot) == 0)

  desert.pass_hours(11)
  expect desert.fences.size == 1
  desert.pass_hour()
  expect desert.fences.is_empty()

  desert.pass_hours(2 * hours_per_day)
  expect wake.all(each_spot => desert.sand.depth(each_spot) >= 2)
}

test "a fence does nothing in a wind that blows along it, and works backward in the opposite one" {
  fence = Fence { owner: "ann", spot: Spot { x: 9, y: 9 }, facing: :east, falls_at: 1 }
  expect resting_depths([], [fence], :north) == resting_depths([], [], :north)
  expect resting_depths([], [fence], :west)[9 * 64 + 3..9 * 64 + 13]
    == [3, 0, 0, 0, 0, 0, 7, 7, 7, 3]
}

test "a fourth fence reuses its owner's oldest, and leaves other people's alone" {
  var desert = new_desert(1)
  _ = desert.plant("bo", Spot { x: 9, y: 0 })
  for x in 0..3 { expect desert.plant("ann", Spot { x, y: 0 }) is none }
  expect desert.plant("ann", Spot { x: 3, y: 0 })?.spot == Spot { x: 0, y: 0 }
  expect desert.plant("ann", Spot { x: 2, y: 0 })?.spot == Spot { x: 2, y: 0 }
  expect desert.plant("ann", Spot { x: 9, y: 0 }) fails :spot_fenced
  expect desert.pull("ann", Spot { x: 9, y: 0 }) fails :no_fence
  desert.pull("ann", Spot { x: 1, y: 0 })
  expect desert.fences.map(fence => Int(fence.spot.x)) == [9, 3, 2]
}

test "fences on every spot lose no sand" {
  var desert = new_desert(1)
  total = desert.sand.depths.sum()
  desert.fences =
    grid.all_spots().map(spot => Fence { owner: "ann", spot, facing: desert.wind(), falls_at: 9 })
  desert.pass_hours(12)
  expect desert.sand.depths.sum() == total
}

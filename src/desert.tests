fn new_desert(seed: Int) -> Desert {
  var rng = random.new(seed)
  Desert(edit rng)
}

fn Desert.pass_hours(edit self, hours: Int) {
  for _ in 0..hours { @pass_hour() }
}

test "after two months there's as much sand as ever, and the dunes still stand and move" {
  var desert = new_desert(each(1, 2))
  total = desert.sand.depths.sum()
  desert.pass_hours(60 * hours_per_day)
  expect desert.sand.depths.sum() == total
  expect desert.sand.depths.count(depth => depth >= 7) > grid.area / 10
  expect desert.sand.depths.count(depth => depth == 3) > grid.area / 5
  expect desert.sand.depths.min() == 3

  yesterday = copy desert.sand
  desert.pass_hours(hours_per_day)
  expect grid.all_spots().count(spot => desert.sand.depth(spot) != yesterday.depth(spot))
    > grid.area / 3
}

test "sand that blows off one edge comes in at the other" {
  var resting = List<Size>.filled(grid.area, 3)
  var sand = Sand(resting)
  resting[Spot { x: 63, y: 0 }.index()] = 2
  resting[Spot { x: 2, y: 0 }.index()] = 4
  blow(edit sand, resting, :east)
  expect sand.depths == resting
}

import ./games { new_game }

// Reads the picture under a caption, as each spot's three characters without their spaces.
fn read_picture(reply: Str, caption: Str) -> Map<Spot, Text> {
  lines = reply.lines()
  top = lines.find_where(line => line.contains(caption)) else panic("no such picture")
  left = lines[top].find_bytes(caption) else panic("no such picture")
  (columns, rows) = if lines[top].count(":") == 2 { (7, 23) } else { (23, 7) }
  cells = lines[top + 1..top + 2 + rows].map(line => {
    List<Text>.filled_by(columns + 1, i => line.pad_end(80)[left + 3 * i..left + 3 * i + 3].trim())
  })

  var picture = Map<Spot, Text>()
  for row in cells[1..] {
    y = row[0].trim_suffix("|").to_int() else panic("no row number")
    for i in 1..=columns {
      x = cells[0][i].to_int() else panic("no column number")
      picture[Spot { x, y }] = row[i]
    }
  }

  picture
}

test "a forecast comes true, in any wind, across a change of wind, and when a fence is reused" {
  var game = new_game(each(1, 2, 3, 4, 5, 6))
  game.pass_hours(each(0, 20, 50))
  for _ in 0..each(0, 3) {
    for line in ["fence", "e 2", "s"] { _ = game.play("ann", line) }
  }

  forecast = game.play("ann", "forecast")
  var untouched = copy game
  _ = game.play("ann", "fence")
  game.pass_hours(forecast_hours)
  untouched.pass_hours(forecast_hours)
  sand = game.world().desert.sand
  other_sand = untouched.world().desert.sand

  var compared = 0
  for spot, cell in read_picture(forecast, "Feet of sand") {
    depth = cell.replace(".", "0").to_int() else continue
    expect sand.depth(spot) == depth
    compared += 1
  }

  expect compared > 150
  for spot, cell in read_picture(forecast, "The difference") {
    expect sand.depth(spot) - other_sand.depth(spot) == (if cell == "" { 0 } else { cell.to_int() })
  }
}

import ./clues
import ./games { count_of, Game, game_with_fences_at, new_game, real_status, solo_game, upwind_of }

// Reads the picture under a caption, as each spot's three characters without their spaces.
fn read_picture(reply: Str, caption: Str) -> Map<Spot, Text> {
  lines = reply.lines()
  top = lines.find_where(line => line.contains(caption)) else panic("no such picture")
  left = lines[top].find_bytes(caption) else panic("no such picture")
  (columns, rows) = if lines[top].count(":") == 2 { (7, 23) } else { (23, 7) }
  cells = lines[top + 1..top + 2 + rows].map(line => {
    List<Text>.filled_by(columns + 1, i => line.pad_end(80)[left + 3 * i..left + 3 * i + 3].trim())
  })

  var picture = Map<Spot, Text>()
  for row in cells[1..] {
    y = row[0].trim_suffix("|").to_int() else panic("no row number")
    for i in 1..=columns {
      x = cells[0][i].to_int() else panic("no column number")
      picture[Spot { x, y }] = row[i]
    }
  }

  picture
}

test "a forecast comes true, in any wind, across a change of wind, and when a fence is reused" {
  var game = new_game(each(1, 2, 3, 4, 5, 6))
  game.pass_hours(each(0, 20, 50))
  for _ in 0..each(0, 3) { game.play_all("ann", ["fence", "e 2", "s"]) }

  forecast = game.play("ann", "forecast")
  var untouched = copy game
  _ = game.play("ann", "fence")
  game.pass_hours(forecast_hours)
  untouched.pass_hours(forecast_hours)
  sand = game.world().desert.sand
  other_sand = untouched.world().desert.sand

  var compared = 0
  for spot, cell in read_picture(forecast, "Feet of sand") {
    depth = cell.replace(".", "0").to_int() else continue
    expect sand.depth(spot) == depth
    compared += 1
  }

  expect compared > 150
  for spot, cell in read_picture(forecast, "The difference") {
    expect sand.depth(spot) - other_sand.depth(spot) == (if cell == "" { 0 } else { cell.to_int() })
  }
}

fn predictions(forecast: Str) -> List<Text> {
  forecast.lines().filter(line => line.contains("would")).map(line => "{line}")
}

// Has ann plant a fence, lets eight hours pass with it and without it, and words what happened as
// the forecast should have.
fn hindsight(game: Game) -> List<Text> {
  var fenced = copy game, untouched = copy game, sentences = List<Text>()
  _ = fenced.play("ann", "fence")
  for fence in game.world().desert.fences {
    // A fence that's renewed in the hour that it was planted looks just as it did.
    is_renewed = fence.spot == game.state.explorer("ann").spot
    if is_renewed or not fenced.world().desert.fences.has(fence) {
      sentences.push("It would take the place of your fence at {fence.spot.label()}.")
    }
  }

  fenced.pass_hours(8)
  untouched.pass_hours(8)
  sand = fenced.world().desert.sand
  other_sand = untouched.world().desert.sand
  lost = grid.all_spots().sum(spot => max(other_sand.depth(spot) - sand.depth(spot), 0))
  sentences.push("It would move {count_of(lost, "foot", "feet")} of sand.")

  known = game.world().atlas
  for building in Building.all {
    if known.finds.has(building) {
      with_it = real_status(building, sand.depth(game.city.door(building)))
      without = real_status(building, other_sand.depth(game.city.door(building)))
      if with_it == without { continue }
      sentences.push("The {building.title()} would be {with_it}, instead of {without}.")
    } else if known.clues.any(clue => clue.subject == building) {
      sites = known.sites(building)
      with_it = Set.of(sites.filter(site => sand.depth(site) <= building.clearance))
      without = Set.of(sites.filter(site => other_sand.depth(site) <= building.clearance))
      if with_it == without { continue }
      uncovered = with_it.difference(without).size
      buried = without.difference(with_it).size
      possible =
        "{sites.size.with_commas()} possible {if sites.size == 1 { "site" } else { "sites" }}"
      sentences.push(
        "Of the {possible} for the {building.title()}, it would uncover {uncovered} and bury {buried}."
      )
    }
  }

  sentences
}

// On ann's latest fence, and on and upwind of the doors of two found buildings and of one lead.
fn telling_spots(game: Game) -> List<Spot> {
  now = game.world()
  var doors = copy now.atlas.finds.keys().first_items(2)
  doors += now.atlas.clues
    .map(clue => clue.subject)
    .filter(lead => not now.atlas.finds.has(lead))
    .first_items(1)
  var spots = now.desert.fences.last_items(1).map(fence => fence.spot)
  for building in doors {
    spots.extend([game.city.door(building), upwind_of(game.city.door(building), now, paces: 3)])
  }

  spots
}

fn walk_ann_to(edit game: Game, spot: Spot) {
  while not game.go("ann", spot.label()) { game.pass_hours(1) }
}

test "every sentence of a forecast comes true, and none is left out" {
  var told = List<Text>()
  for seed in 1..=2 {
    var game = new_game(u64(seed))
    for _ in 0..5 {
      for _ in 0..2 { game.follow_the_atlas("ann") }
      for spot in telling_spots(game) {
        var trial = copy game
        walk_ann_to(edit trial, spot)
        sentences = predictions(trial.play("ann", "forecast"))
        expect sentences == hindsight(trial)
        told += sentences
      }
    }
  }

  for kind in [
    "take the place", "would move", "would be open", "instead of open", "would uncover",
  ] {
    expect told.any(sentence => sentence.contains(kind))
  }
}

test "a forecast from afar is the one that's given on the spot, and plants nothing" {
  var game = new_game(1)
  game.play_all("ann", ["enter", "copy", "go 45 20"])
  forecast = game.play("bo", "forecast 45 20")
  expect forecast == game.play("ann", "forecast")
  expect forecast.contains("A fence at 45,20, 8 hours from now:")
  expect game.world().desert.fences.is_empty()
}

test "the wind turns when a forecast says that it will" {
  var game = new_game(each(1, 2, 3)), outlooks = List<Text>(), winds = List<Text>()
  for _ in 0..=72 {
    outlooks.push(game.play("ann", "forecast").cut('\n').0)
    winds.push(game.world().desert.wind().name)
    game.pass_hours(1)
  }

  for hour in 0..72 {
    midnight = hour / 24 * 24 + 24
    expect winds[hour..midnight].all(wind => wind == winds[hour])
    turn = "turns {winds[midnight]} in {count_of(midnight - hour, "hour", "hours")}"
    outlook = if winds[midnight] == winds[hour] { "will tomorrow too" } else { turn }
    expect outlooks[hour].ends_with("The wind drives the sand {winds[hour]}, and {outlook}.")
  }
}

test "a forecast says where the sand goes when the wind is about to carry it out of the picture" {
  var game = new_game(1)
  game.pass_hours(47)
  forecast = game.play("ann", "forecast 30 15")
  expect forecast.contains("The wind drives the sand west, and turns east in 1 hour.")
  expect forecast.contains("It would move 71 feet of sand.")
  expect forecast.contains("feet to the east")
}

// Reads the feet of sand that are said to land outside the picture, by the words of their bearing.
fn read_overflow(reply: Str) -> Map<Text, Int> {
  rest = reply.cut_text("outside the picture: ").1 else return Map()
  var amounts = Map<Text, Int>()
  for phrase in rest.cut('.').0.split_text(", ") {
    [count, _, "to", "the", bearing] = phrase.words().list() else panic("no bearing")
    amounts[bearing] = count.to_int() else panic("no amount")
  }

  amounts
}

test "every foot that a fence sends anywhere is in the forecast's picture, or has its bearing told" (
  seed: u64,
  hour: u8,
  spot: Spot,
) {
  var untouched = copy new_game(seed).world().desert
  for _ in 0..hour % 48 { untouched.pass_hour() }
  forecast = describe(untouched, Atlas(), "ann", spot)
  picture = read_picture(forecast, "The difference")

  var fenced = copy untouched
  _ = fenced.plant("ann", spot)
  for _ in 0..8 {
    fenced.pass_hour()
    untouched.pass_hour()
  }

  var outside = Map<Text, Int>()
  for place in grid.all_spots() {
    landed = fenced.sand.depth(place) - untouched.sand.depth(place)
    if landed <= 0 { continue }
    if picture.get(place) is some(cell) {
      expect cell == "+{landed}"
    } else {
      bearing = clues.bearing(spot, place) else panic("the fence isn't in the picture")
      outside.get_or_insert(bearing.words, 0) += landed
    }
  }

  expect read_overflow(forecast) == outside
}

fn lines_about_sites(reply: Str) -> List<Text> {
  reply.lines().filter(line => line.contains("site")).map(line => "{line}")
}

test "a forecast counts the sites that its fence would uncover" {
  var game = game_with_fences_at([])
  expect lines_about_sites(game.play("ann", "forecast 45 20"))
    == ["Of the 24 possible sites for the Dyeworks, it would uncover 15 and bury 0."]
}

test "a forecast takes no credit for the sites that another fence uncovers" {
  var game = game_with_fences_at(["45,20"])
  (line, moved) = each(("forecast 10 5", 70), ("forecast", 0))
  forecast = game.play("ann", line)
  expect lines_about_sites(forecast) == []
  expect forecast.contains("It would move {moved} feet of sand.")
}

test "a forecast counts what its fence adds to another, whoever owns that one" {
  var game = game_with_fences_at(["45,20"])
  game.join("bo")
  ending = """
    Of the 24 possible sites for the Dyeworks, it would uncover 3 and bury 0.
    Of the 191 possible sites for the School, it would uncover 1 and bury 0.
    """
  for name in ["ann", "bo"] { expect game.play(name, "forecast 46 20").ends_with(ending) }
}

test "a forecast on a fence that was just planted says that it would take its place" {
  var game = game_with_fences_at(["45,20"])
  sentences = predictions(game.play("ann", "forecast"))
  expect sentences.has("It would take the place of your fence at 45,20.")
  expect sentences == hindsight(game)
}

test "a forecast counts the sites that are lost with the fence whose place it would take" {
  var game = game_with_fences_at(["45,20", "35,20", "30,20"])
  forecast = game.play("ann", "forecast 10 5")
  expect forecast.contains("It would take the place of your fence at 45,20.")
  expect forecast.ends_with(
    "Of the 24 possible sites for the Dyeworks, it would uncover 0 and bury 15."
  )
}

test "a forecast doesn't set the buried sites off against the uncovered ones" {
  var game = game_with_fences_at(["46,20", "35,20", "30,20"])
  ending = """
    Of the 24 possible sites for the Dyeworks, it would uncover 8 and bury 8.
    Of the 191 possible sites for the School, it would uncover 0 and bury 1.
    """
  expect game.play("ann", "forecast 44 20").ends_with(ending)
}

test "a forecast speaks of a building's last possible site in the singular" {
  start = game_with_fences_at([]).world()
  var known = copy start.atlas
  searched = known.sites(:dyeworks).filter(site => site.label() != "44,21")
  _ = known.record([
    atlas.Sighting { surveyor: "ann", doors: [], streets: [], searched, seen_thin: [] },
  ])
  expect lines_about_sites(describe(start.desert, known, "ann", Spot { x: 45, y: 20 }))
    == ["Of the 1 possible site for the Dyeworks, it would uncover 1 and bury 0."]
}

test "a forecast gives a found entrance's depths, and doesn't count it among another's sites" {
  var game = solo_game(16, ["enter", "copy", "go 52 12", "fence"])
  game.pass_hours(5)
  _ = game.play("ann", "pull")
  forecast = game.play("ann", "forecast 52 12")
  ending = """
    Of the 143 possible sites for the Archive, it would uncover 3 and bury 0.
    Of the 153 possible sites for the Lighthouse, it would uncover 4 and bury 0.
    Of the 155 possible sites for the Mint, it would uncover 6 and bury 0.
    The School would be open, instead of under 3 feet of sand (2 to clear).
    The Watchtower would be under 7 feet of sand (2 to clear), instead of under 6 feet of sand (1 to clear).
    """
  expect forecast.ends_with(ending) and lines_about_sites(forecast).size == 3
}

// Fences that are this near to one spot get in each other's way.
type Nudge = Int where -4 <= it <= 4
data Planting { is_anns: Bool, east: Nudge, south: Nudge, hours_after: u8 }
type Plantings = List<Planting> where it.size <= 8

test "among anyone's fences, a forecast tells what its own goes on to do to sites and entrances" (
  seed: u64,
  earlier: Plantings,
  east: Nudge,
  south: Nudge,
) {
  var game = new_game(seed)
  game.wait_at_camp("ann", "Watchtower at {game.world().camp().label()} is open")
  game.play_all("ann", ["enter", "copy"])
  lead = game.world().atlas.clues.last()?.subject else panic("the Watchtower's walls are blank")
  door = game.city.door(lead)

  for planting in earlier {
    var changed = game.world()
    spot = grid.wrapped(door.x + planting.east, door.y + planting.south)
    _ = changed.plant(if planting.is_anns { "ann" } else { "bo" }, spot) catch :spot_fenced {
      continue
    }

    game.state.save_world(changed)
    game.pass_hours(planting.hours_after % 12)
  }

  proposed = grid.wrapped(door.x + east, door.y + south)
  if game.world().desert.fences.any(fence => fence.spot == proposed and fence.owner == "bo") {
    expect game.play("ann", "forecast {proposed.label()}") fails :spot_fenced
    return
  }

  walk_ann_to(edit game, proposed)
  expect predictions(game.play("ann", "forecast")) == hindsight(game)
}

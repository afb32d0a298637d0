import sha256
import ./desert { forecast_hours }

fn new_game(seed: u64) -> State {
  var state = State()
  state.begin(seed)
  for name in ["ann", "bo"] { state.join(name, sha256.sha256(name)) }
  state
}

// As in the store, a refusal leaves the State as it was.
fn State.play(edit self, name: Name, line: Str) -> Text {
  match protocol.parse(line) {
    :query(query) => queries.run(self, name, query)
    :action(action) => {
      var draft = copy self
      reply = run(edit draft, name, action)
      self = draft
      reply
    }
    :quit => ""
  }
}

fn State.pass_hours(edit self, hours: Int) {
  for _ in 0..hours { @pass_hour() }
}

test "walking uses up paces, and time gives them back" {
  var state = new_game(1)
  far = state.world().camp().moved(:west, 30).moved(:north, 15)
  expect state.play("ann", "go {far.label()}").starts_with("You stop for breath, 5 paces short")
  expect state.play("ann", "go {far.label()}").starts_with("You stop for breath, 5 paces short")
  state.pass_hours(1)
  expect state.play("ann", "go {far.label()}").contains("You are at {far.label()}, with 3 paces")
  state.pass_hours(9)
  expect state.play("ann", "look").contains("with 40 paces")
}

test "nobody can walk to a building that hasn't been found" {
  var state = new_game(1)
  expect state.play("ann", "go mint") fails :not_found_yet
  _ = state.play("ann", "n 15")
  expect not state.play("bo", "look").contains("Nearby")
  expect state.play("ann", "go watchtower")
    .ends_with("Nearby: bo at {state.world().camp().label()}.")
}

// Reads the picture under a caption, as each spot's three characters without their spaces.
fn read_picture(reply: Str, caption: Str) -> Map<Spot, Text> {
  lines = reply.lines()
  top = lines.find_where(line => line.contains(caption)) else panic("no such picture")
  left = lines[top].find_bytes(caption) else panic("no such picture")
  (columns, rows) = if lines[top].count(":") == 2 { (7, 23) } else { (23, 7) }
  cells = lines[top + 1..top + 2 + rows].map(line => {
    List<Text>.filled_by(columns + 1, i => line.pad_end(80)[left + 3 * i..left + 3 * i + 3].trim())
  })

  var picture = Map<Spot, Text>()
  for row in cells[1..] {
    y = row[0].trim_suffix("|").to_int() else panic("no row number")
    for i in 1..=columns {
      x = cells[0][i].to_int() else panic("no column number")
      picture[Spot { x, y }] = row[i]
    }
  }

  picture
}

test "a forecast comes true, in any wind, across a change of wind, and when a fence is reused" {
  var state = new_game(each(1, 2, 3, 4, 5, 6))
  state.pass_hours(each(0, 20, 50))
  for _ in 0..each(0, 3) {
    for line in ["fence", "e 2", "s"] { _ = state.play("ann", line) }
  }

  forecast = state.play("ann", "forecast")
  var untouched = copy state
  _ = state.play("ann", "fence")
  state.pass_hours(forecast_hours)
  untouched.pass_hours(forecast_hours)
  sand = state.world().desert.sand
  other_sand = untouched.world().desert.sand

  var compared = 0
  for spot, cell in read_picture(forecast, "Feet of sand") {
    depth = cell.replace(".", "0").to_int() else continue
    expect sand.depth(spot) == depth
    compared += 1
  }

  expect compared > 150
  for spot, cell in read_picture(forecast, "The difference") {
    expect sand.depth(spot) - other_sand.depth(spot) == (if cell == "" { 0 } else { cell.to_int() })
  }
}

test "a fence can be pulled from afar, but only by its owner" {
  var state = new_game(1)
  camp = state.world().camp().label()
  expect state.play("ann", "fence").contains("at {camp} has bared 0 of 15 spots, and falls in 36")
  expect state.play("bo", "forecast") fails :spot_fenced
  expect state.play("bo", "pull") fails :no_fence
  _ = state.play("ann", "n 10")
  expect not state.play("ann", "pull {camp}").contains("Your fence at")
}

test "only an open room can be entered, and only from inside can it be copied" {
  var state = new_game(1)
  expect state.play("ann", "copy") fails :not_inside
  _ = state.play("ann", "n")
  expect state.play("ann", "enter") fails :no_door

  state.wait_at_camp("ann", "is under")
  expect state.play("ann", "enter") fails :door_buried
  state.wait_at_camp("ann", "is open")
  expect state.play("ann", "enter").contains("You are inside the Watchtower.")
  expect state.play("ann", "fence") fails :inside
  expect state.play("ann", "copy").contains("of the Watchtower.")
  expect state.play("bo", "enter").contains("nothing left to copy")

  expect state.play("ann", "leave").contains("You are at")
  expect state.play("bo", "e").contains("You are at")
}

fn State.wait_at_camp(edit self, name: Name, sign: Str) {
  while not @play(name, "go watchtower").contains(sign) { @pass_hour() }
}

test "when the sand closes a room, those inside get out, and what they copied is kept" {
  var state = new_game(1)
  state.wait_at_camp("ann", "is open")
  for line in ["enter", "copy"] { _ = state.play("ann", line) }
  copied = copy state.world().atlas.clues

  while state.play("bo", "look").contains("is open") {
    expect state.play("ann", "look").contains("You are inside")
    state.pass_hour()
  }

  expect state.play("ann", "look").contains("You are at {state.world().camp().label()}")
  expect copied.size > 0 and state.world().atlas.clues == copied
}

test "`leave` and every way of walking get an explorer out, even with no paces left" {
  var state = new_game(1)
  camp = state.world().camp().label()
  for line in ["e 10", "w 10", "e 10", "w 10", "enter"] { _ = state.play("ann", line) }
  expect state.play("ann", "look").starts_with("You are inside")

  line = each("leave", "n", "west 15", "go south", "go 0 0", "go {camp}", "go watchtower")
  expect state.play("ann", line).contains("You are at {camp}, with 0 paces")
  expect state.play("ann", "copy") fails :not_inside
}

test "a walk that's refused leaves an explorer inside, and one who leaves takes nobody along" {
  var state = new_game(1)
  for name in ["ann", "bo"] { _ = state.play(name, "enter") }
  expect state.play("ann", "go mint") fails :not_found_yet
  expect state.play("bo", "leave").starts_with("You are out in the wind.")
  expect state.play("ann", "look").starts_with("You are inside")
}

fn spot_after(line: Str, prefix: Str) -> Spot? {
  (x, y) = (try line.cut_text(prefix).1).cut(',')
  Spot { x: try x.to_int(), y: try (try y).cut(' ').0.cut(',').0.to_int() }
}

// Plays one turn as a simple player would, who knows only what the replies say.
fn State.follow_the_atlas(edit self, name: Name) {
  page = @play(name, "atlas")
  lines = page.lines()
  if lines.first_where(line => line.contains(", open, ")) is some(room) {
    if @play(name, "go {room.cut(':').0}").starts_with("You walk") {
      for line in ["enter", "copy"] { _ = @play(name, line) }
    }
  } else {
    lead: Str =
      lines.first_where(line => line.contains("to copy") or line.contains(", try ")) else return
    site = spot_after(lead, ": at ") else spot_after(lead, ", try ") else panic("no spot")
    upwind = site.moved(@world().desert.wind(), -3)
    if @play(name, "go {upwind.label()}").starts_with("You walk") { _ = @play(name, "fence") }
  }

  @pass_hours(4)
}

test "a player who follows the atlas uncovers the whole city" {
  var state = new_game(each(1, 2, 3, 4, 5, 6, 7, 8))
  total = state.world().desert.sand.depths.sum()
  while not state.world().atlas.is_complete() {
    state.follow_the_atlas("ann")
    expect state.world().desert.day() < 30
  }

  expect state.world().desert.sand.depths.sum() == total
  expect state.play("bo", "atlas").starts_with("The atlas has 20 of the 20 buildings")
}

test "a building's page marks each of its possible sites" {
  var state = new_game(1)
  expect state.play("bo", "atlas mint") == "Nobody has copied anything about the Mint yet."
  for _ in 0..20 { state.follow_the_atlas("ann") }

  known = state.world().atlas
  leads = known.clues.map(clue => clue.subject).filter(building => not known.finds.has(building))
  expect leads.size > 0
  for building in leads {
    picture = state.play("bo", "atlas {building.name}").cut_text("? possible").0
    expect picture.count("?") + picture.count("X") == known.sites(building).size
  }
}

import ./games {
  Game, game_at_the_dyeworks, game_with_a_hauler, heard_by, new_game, read_map, solo_game,
}

test "a relic is taken from inside its room, once, and for no paces" {
  var game = game_at_the_dyeworks()
  expect game.play("ann", "relics")
    == "0 of the 19 relics are home.\nDyeworks: in its room at 44,21"
  expect game.play("ann", "take") fails :no_relic_here
  expect game.play("ann", "drop") fails :not_hauling
  expect game.play("ann", "enter").contains("Its relic is here: a copper cauldron")

  taken = game.play("ann", "take")
  expect taken.starts_with("You take up the Dyeworks relic.\n")
  expect taken.ends_with("Its relic has been taken.\nYou are hauling the Dyeworks relic.")
  expect game.play("ann", "take") fails :hands_full
  expect game.play("ann", "drop") fails :not_home
  expect game.play("ann", "relics").ends_with("\nDyeworks: hauled by ann, at 44,21")
  expect game.play("ann", "leave")
    .contains("with 40 paces in your legs.\nYou are hauling the Dyeworks relic.")

  game.join("bo")
  for line in ["go dyeworks", "enter"] { expect not game.play("bo", line).contains("hauling") }
  expect game.play("bo", "take") fails :relic_gone
}

test "the Watchtower has no relic, and an unfound building's isn't listed" {
  var game = new_game(1)
  expect game.play("ann", "relics") == "0 of the 19 relics are home."
  expect not game.play("ann", "enter").contains("relic")
  expect game.play("ann", "take") fails :home_for_good
}

test "a relic that's dropped inside the Watchtower is home for good" {
  var game = game_with_a_hauler()
  game.play_all("ann", ["s 2", "e 7", "enter"])
  expect game.play("ann", "drop").starts_with("The Dyeworks relic is home.\n")
  page = game.play("ann", "news")
  brought = ": ann has brought the Dyeworks relic home."
  expect page.ends_with(brought) and page.count(brought) == 1
  expect game.play("ann", "drop") fails :not_hauling
  expect game.play("ann", "take") fails :home_for_good
  expect not game.play("ann", "leave").contains("relic")
  expect game.play("ann", "take") fails :no_relic_here
  expect game.play("ann", "relics")
    == "1 of the 19 relics are home.\nDyeworks: home, brought by ann"
}

test "a relic that's dropped on top of the Watchtower isn't home, and can't be reached from inside" {
  var game = game_with_a_hauler()
  _ = game.play("ann", "go watchtower")
  expect game.play("ann", "drop").starts_with("You set down the Dyeworks relic.\n")
  expect game.play("ann", "relics") == "0 of the 19 relics are home.\nDyeworks: lying at 51,23"
  _ = game.play("ann", "enter")
  expect game.play("ann", "take") fails :home_for_good
}

// What ann's `look` and `map` both show at a spot in her sight.
fn mark_at(edit game: Game, x: Int, y: Int) -> u8 {
  here = game.state.explorer("ann").spot
  near = game.play("ann", "look").lines()[8 + y - here.y][23 + 3 * (x - here.x)]
  expect game.play("ann", "map").lines()[2 + y][3 + x] == near
  near
}

test "a dropped relic is marked on the maps, until anyone takes it" {
  var game = game_with_a_hauler()
  game.play_all("ann", ["e 2", "drop", "n 2"])
  expect mark_at(edit game, 46, 21) == '$'
  expect game.play("ann", "look").contains("\n$ a dropped relic\n")
  for line in ["forecast", "atlas"] { expect not game.play("ann", line).contains("$") }

  game.join("bo")
  _ = game.play("bo", "go 46 21")
  expect mark_at(edit game, 46, 21) == '&'
  taken = game.play("bo", "take")
  expect taken.starts_with("You take up the Dyeworks relic.") and taken.contains("with 33 paces")
  expect game.play("ann", "relics").ends_with("\nDyeworks: hauled by bo, at 46,21")

  _ = game.play("ann", "go 46 21")
  expect game.play("ann", "take") fails :no_relic_here
  game.play_all("ann", ["go dyeworks", "enter"])
  expect game.play("ann", "take") fails :relic_gone
  expect not game.play("bo", "e").contains("$")
}

test "`look` only explains a relic's mark while its picture has one" {
  var game = game_with_a_hauler()
  game.play_all("ann", ["e 2", "drop"])
  (line, is_shown) =
    each(("look", false), ("e 6", true), ("e 7", false), ("n 6", true), ("n 7", false))
  reply = game.play("ann", line)
  expect read_map(reply).values().has("$") == is_shown
  expect reply.contains("\n$ a dropped relic\n") == is_shown
}

test "a building or a fence hides a dropped relic's mark, and a bare street doesn't" {
  var game = game_with_a_hauler()
  game.play_all("ann", ["leave", "drop", "s"])
  expect mark_at(edit game, 44, 21) == 'D'
  game.play_all("ann", ["n", "take"])
  expect mark_at(edit game, 44, 23) == '#'
  game.play_all("ann", ["s 2", "drop", "e"])
  expect mark_at(edit game, 44, 23) == '$'
  _ = game.play("ann", "fence")
  expect mark_at(edit game, 44, 23) == '-'
}

test "of two relics on one spot, the first alphabetically is taken, whichever was dropped first" {
  var game = game_with_a_hauler()
  game.join("bo")
  game.play_all("ann", ["s 2", "e 7"])
  game.play_all("bo", ["go 57 20", "fence", "go 54 20", "fence", "go 51 20", "fence"])
  game.pass_hours(12)
  game.play_all("bo", ["go kiln", "enter", "take", "go watchtower"])

  names = each(["ann", "bo"], ["bo", "ann"])
  _ = game.play(names[0], "drop")
  expect game.play(names[1], "take") fails :hands_full
  _ = game.play(names[1], "drop")
  expect game.play("ann", "relics").ends_with("\nDyeworks: lying at 51,23\nKiln: lying at 51,23")
  expect game.play("bo", "take").starts_with("You take up the Dyeworks relic.")
  expect game.play("ann", "take").starts_with("You take up the Kiln relic.")
}

// Returns what ann hears in the last of those hours.
fn wait_until(edit game: Game, day: Int, hour: Int) -> List<Text> {
  game.pass_hours((day - 1) * 24 + hour - 1 - game.world().desert.hour)
  heard_by(edit game, "ann", (edit now) => now.pass_hours(1))
}

test "a hauler who is put out keeps the relic, until the hour that they're left off the maps" {
  var game = game_with_a_hauler()
  expect wait_until(edit game, 3, 1)
    .has("Sand pours into the Dyeworks. You scramble out just in time.")
  _ = wait_until(edit game, 4, 8)
  expect game.play("ann", "relics").ends_with("\nDyeworks: hauled by ann, at 44,21")

  expect wait_until(edit game, 4, 9).has("ann has left the Dyeworks relic at 44,21.")
  expect game.play("ann", "relics").ends_with("\nDyeworks: buried at 44,21")
  expect game.play("ann", "take") fails :relic_buried

  game.join("bo")
  game.pass_hours(2)
  expect game.play("bo", "news").count("ann has left the Dyeworks relic") == 1
}

test "an idle hauler's relic can be taken up again, where the sand is shallow" {
  var game = game_with_a_hauler()
  _ = game.play("ann", "e 2")
  _ = wait_until(edit game, 4, 9)
  expect game.play("ann", "relics").ends_with("\nDyeworks: lying at 46,21")
  expect game.play("ann", "take").starts_with("You take up the Dyeworks relic.")

  // Taking it counts as acting, and so does dropping it.
  game.pass_hours(72)
  expect game.play("ann", "drop").starts_with("You set down the Dyeworks relic.")
  game.pass_hours(72)
  game.join("bo")
  expect game.play("bo", "look").ends_with("Nearby: ann at 46,21.")
}

test "a relic that's left inside the Watchtower lies on the surface, and isn't home" {
  var game = game_with_a_hauler()
  game.play_all("ann", ["go watchtower", "enter"])
  game.join("bo")
  for _ in 0..73 {
    expect game.fence_upwind_of("bo", game.world().camp(), paces: 3)
    game.pass_hours(1)
  }

  expect game.play("ann", "look").starts_with("You are inside the Watchtower.")
  page = game.play("ann", "relics")
  expect page.starts_with("0 of the 19") and page.lines().has("Dyeworks: lying at 51,23")
  expect game.play("ann", "drop") fails :not_hauling
}

// Bo plants a fence upwind of the spot, if he can get there, and some hours pass.
fn dig(edit game: Game, spot: Spot) {
  _ = game.fence_upwind_of("bo", spot)
  game.pass_hours(3)
  expect game.world().desert.day() < 200
}

fn travel_and_enter(edit game: Game, building: Building) {
  door = game.city.door(building)
  while not game.go("ann", building.name) {
    dig(edit game, game.state.explorer("ann").spot.next_toward(door))
  }

  while game.world().desert.sand.depth(door) > building.clearance { dig(edit game, door) }
  _ = game.play("ann", "enter")
}

test "with fences, all 19 relics can be brought home, and everyone hears that once" {
  set_time_limit(120s)
  var game = new_game(each(1, 2))
  while not game.world().atlas.is_complete() { game.follow_the_atlas("bo") }

  for count, relic in all {
    expect game.play("bo", "relics").starts_with("{count} of the 19 relics are home.\n")
    travel_and_enter(edit game, relic)
    expect game.play("ann", "look").contains("Its relic is here: ")
    _ = game.play("ann", "take")
    travel_and_enter(edit game, :watchtower)

    var expected: List<Text> = ["ann has brought the {relic.title()} relic home."]
    if count == 18 { expected.push("Every relic is home.") }
    expect heard_by(edit game, "bo", (edit now) => now.play_all("ann", ["drop"])) == expected
  }

  expect game.play("ann", "drop") fails :not_hauling
  later = heard_by(edit game, "bo", (edit now) => {
    now.play_all("ann", ["leave", "e"])
    now.join("cy")
    now.pass_hours(80)
  })

  expect later.all(item => not item.contains("relic"))
  page = game.play("bo", "relics")
  expect page.starts_with("19 of the 19 relics are home.\nArchive: home, brought by ann\n")
  expect page.count(": home, brought by ann") == 19 and page.lines()[1..].is_sorted()
}

// In the README's practice game, the first two minutes are the hours 0 to 11.
test "the README's walkthrough brings the Dyeworks relic home for 9 paces" {
  (first_fence, last_fence) = each((0, 0), (6, 6), (11, 11), (0, 11))
  var game = solo_game(1, [])
  game.pass_hours(first_fence)
  _ = game.play("ann", "enter")
  expect game.play("ann", "copy").contains("The Dyeworks lies 4 to 9 paces west of the Watchtower.")
  game.play_all("ann", ["atlas dyeworks", "go 45 20", "forecast", "fence"])
  game.pass_hours(last_fence - first_fence)
  game.play_all("ann", ["go 51 20", "fence", "go 48 20", "fence"])

  while game.play("ann", "news").count("has swept") < 3 { game.pass_hours(1) }
  expect game.play("ann", "news").contains("ann has found the Dyeworks! Its courtyard is at 44,21.")
  game.pass_hours(each(0, 24))

  expect game.play("ann", "go dyeworks").contains("with 35 paces")
  game.play_all("ann", ["enter", "copy", "take", "s 2"])
  expect game.play("ann", "e 7").contains("You are at 51,23, with 26 paces")
  _ = game.play("ann", "enter")
  expect game.play("ann", "drop").starts_with("The Dyeworks relic is home.")
}

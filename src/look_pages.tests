import ./games { Game, new_game, read_map, real_status, solo_game }

test "`look` and `map` show the sand where it lies, across the edges of the desert" {
  var game = new_game(1)
  _ = game.play("ann", "go 63 31")
  game.pass_hours(each(0, 30))
  sand = game.world().desert.sand

  near = game.play("ann", "look")
  rows = near.lines()
  expect rows[1] == "    57 58 59 60 61 62 63  0  1  2  3  4  5"
  for south in 0..13 {
    y = (25 + south) % 32
    depths = List.filled_by(13, east => {
      if east == 6 and south == 6 { return "  @" }
      "{sand.depths[y * 64 + (57 + east) % 64]}".pad_start(3)
    })

    expect rows[2 + south] == "{y}|".pad_start(3) + depths.join("")
  }

  whole = game.play("ann", "map")
  for y, row in whole.lines()[2..34] {
    var shades = List.filled_by(64, x => ".   ::~~^"[min(sand.depths[y * 64 + x], 8)])
    if y == 31 { shades[63] = '@' }
    camp = game.world().camp()
    if y == camp.y {
      shades[camp.x] = if sand.depth(camp) <= 5 { 'W' } else { 'w' }
    }

    expect row[3..67].bytes == shades
  }
}

test "`look`, the atlas and a forecast give a buried entrance's depth, and the feet to clear" {
  var game = solo_game(2, [])
  status = "under 6 feet of sand (1 to clear)"
  expect game.play("ann", "look").contains("The parapet of the Watchtower at 21,11 is {status}.")
  expect game.play("ann", "enter") fails :door_buried
  for line in ["atlas watchtower", "atlas"] {
    expect game.play("ann", line).ends_with("Watchtower: at 21,11, {status}, 6 to copy")
  }

  expect game.play("ann", "forecast")
    .ends_with("The Watchtower would be under 10 feet of sand (5 to clear), instead of open.")
}

test "the feet to clear count down to the hour that an entrance opens" {
  var game = solo_game(1, ["go 45 20", "fence"])
  game.pass_hours(8)
  _ = game.play("ann", "pull")
  game.pass_hours(1)
  _ = game.play("ann", "fence")
  dyeworks = "The courtyard of the Dyeworks at 44,21 is"
  expect game.play("ann", "go 44 21").contains("{dyeworks} under 4 feet of sand (3 to clear).")
  game.pass_hours(2)
  expect game.play("ann", "look").contains("{dyeworks} under 2 feet of sand (1 to clear).")
  game.pass_hours(1)
  expect game.play("ann", "look").contains("{dyeworks} open.")
}

// Any line of the reply that calls something open or under sand has to be about a found entrance,
// and true of it. Returns the buildings that were spoken of.
fn check_depths(edit game: Game, request: Str) -> List<Building> {
  reply = game.play("ann", request)
  sand = game.world().desert.sand
  reply.lines().filter_map(line => {
    if not ["under ", "is open", ", open"].any(words => line.contains(words)) { return none }
    building: Building = Building.all.first_where(each => {
      door = game.city.door(each).label()
      line.contains("{each.title()} at {door} ") or line.starts_with("{each.title()}: at {door}")
    }) else panic("that depth isn't an entrance's")

    expect line.contains(real_status(building, sand.depth(game.city.door(building))))
    building
  })
}

test "every depth that's told is the real one, while any building is dug out and buried again" (
  seed: u64,
  target: Building,
) {
  var game = solo_game(seed, [])
  while not game.fence_upwind_of("ann", game.city.door(target)) { game.pass_hours(1) }
  game.pass_hours(20)

  // A fence on the entrance itself makes the sand drift over it.
  game.play_all("ann", ["pull", "go {target.name}", "fence"])
  for _ in 0..24 {
    for line in ["look", "leave", "atlas", "atlas {target.name}"] {
      expect check_depths(edit game, line).has(target)
    }

    for line in ["map", "relics"] { _ = check_depths(edit game, line) }
    game.pass_hours(1)
  }
}

test "a fence is drawn across the wind that it was planted in, until it's replanted" {
  var game = solo_game(1, ["go 45 20"])
  planted = read_map(game.play("ann", "fence"))
  for x in [44, 46] { expect planted.get(Spot { x, y: 20 }) == "-" }

  game.pass_hours(24)
  expect game.play("ann", "look")
    .contains("\nYour fence at 45,20 lies along the wind, and falls in 12 hours.\n")
  reply = game.play("ann", "fence")
  expect reply.starts_with(
    "You replant your fence from 45,20. The wind starts to scour west to 40,20.\n"
  )
  for y in [19, 21] { expect read_map(reply).get(Spot { x: 45, y }) == "|" }
}

test "`look` names the eight nearby explorers who acted last, and says if there are more" {
  var game = solo_game(1, [])
  for name in ["bb", "cc", "dd", "ee", "ff", "gg", "hh", "ii"] { game.join(name) }
  expect game.play("ann", "look").lines().last()
    == "Nearby: ii at 51,23, hh at 51,23, gg at 51,23, ff at 51,23, ee at 51,23, dd at 51,23, cc at 51,23, bb at 51,23."
  game.join("jj")
  expect game.play("ann", "look").lines().last()
    == "Nearby: jj at 51,23, ii at 51,23, hh at 51,23, gg at 51,23, ff at 51,23, ee at 51,23, dd at 51,23, cc at 51,23 and more."
}

test "entering a room describes it, and counts what's left to copy" {
  var game = solo_game(1, [])
  reply = """
    You climb in by the parapet.
    You are inside the Watchtower.
    Notches climb the stair, where the watch kept count of the sand.
    The walls have 5 inscriptions that the atlas lacks. Type: copy
    """
  expect game.play("ann", "enter") == reply
}

test "an explorer is left off other people's maps after 72 hours without acting" {
  var game = new_game(1)
  _ = game.play("bo", "e")
  game.pass_hours(72)
  expect game.play("ann", "look").contains("Nearby: bo") and game.play("ann", "map").contains("&")
  game.pass_hours(1)
  expect not game.play("ann", "look").contains("Nearby")
    and not game.play("ann", "map").contains("&")
}

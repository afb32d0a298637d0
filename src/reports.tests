import ./buildings { Building }
import ./explorers { Name }
import ./games { Game, game_at_the_dyeworks, heard_by, new_game, solo_game }
import ./grid
import ./phrases
import ./protocol

fn is_tower_open(game: Game) -> Bool {
  game.world().desert.sand.depth(game.city.door(:watchtower)) <= 5
}

test "everyone hears in the hour that a room is buried or opens again, until it has been copied" {
  var game = new_game(1), changes = 0
  is_copied = each(false, true)
  if is_copied { game.play_all("ann", ["enter", "copy", "leave"]) }

  for _ in 0..240 {
    was_open = is_tower_open(game)
    heard = heard_by(edit game, "bo", (edit now) => now.pass_hours(1))
    var expected = List<Text>()
    if is_tower_open(game) != was_open {
      changes += 1
      status = if was_open { "buried" } else { "open" }
      if not is_copied {
        expected.push("The parapet of the Watchtower is {status} again.")
      }
    }

    expect heard.filter(item => item.contains("Watchtower")) == expected
  }

  expect changes >= 2
}

test "everyone hears once that a room is buried or open, while it has its relic or walls to copy" {
  var game = game_at_the_dyeworks()
  (is_copied, is_taken) = (each(false, true), each(false, true))
  _ = game.play("ann", "enter")
  if is_copied { _ = game.play("ann", "copy") }
  if is_taken { _ = game.play("ann", "take") }

  game.join("bo")
  heard = heard_by(edit game, "bo", (edit now) => {
    now.pass_hours(42)
    expect now.fence_upwind_of("bo", now.city.door(:dyeworks))
    now.pass_hours(8)
  })

  changes = heard.filter_map(item => item.strip_prefix("The courtyard of the Dyeworks is "))
  expect changes.join(" ") == if is_copied and is_taken { "" } else { "buried again. open again." }
}

test "each find is told once, at its real door, and the last is followed once by the end" {
  var game = new_game(each(1, 2)), heard = List<Text>()
  finale = "Every building has been found. Let the sand come: the atlas keeps the city."
  while game.world().atlas.finds.size < 20 {
    expect not heard.has(finale) and game.world().desert.day() < 30
    heard += heard_by(edit game, "bo", (edit now) => now.follow_the_atlas("ann"))
  }

  expect heard.has(finale)
  for _ in 0..6 {
    heard += heard_by(edit game, "bo", (edit now) => now.follow_the_atlas("ann"))
  }

  finds = heard.filter(item => item.contains("found"))
  expect finds.size == 20 and finds[19] == finale

  for building in Building.all.filter(each => each is not :watchtower) {
    door = game.city.door(building)
    item = " has found the {building.title()}! Its {building.entrance} is at {door.x},{door.y}."
    expect finds.any(find => find.ends_with(item))
  }
}

test "of two who see a door open in the same hour, whoever acted last gets the credit" {
  var game = new_game(1)
  game.play_all("ann", ["go 45 20", "fence"])
  _ = game.play("bo", each("go 45 20", "go 46 20"))
  game.pass_hours(1)
  last: Name = each("ann", "bo")
  _ = game.play(last, "leave")

  heard = heard_by(edit game, "ann", (edit now) => now.pass_hours(20))
  expect heard.has("{last} has found the Dyeworks! Its courtyard is at 44,21.")
}

test "whoever acted last gets the credit, even if a bystander acted in the same hour" {
  var game = new_game(1)
  _ = game.play("bo", "go 46 20")
  game.play_all("ann", ["go 45 20", "fence"])
  game.pass_hours(8)
  expect game.play("bo", "atlas dyeworks").contains("found by ann")
}

test "the credit follows the order of joins and actions, whatever the names and hours" (
  turns: [(u8, Bool); 4],
) {
  var game = new_game(1)
  game.play_all("ann", ["go 57 20", "fence"])

  // Everyone is in sight of the Kiln when the fence uncovers it.
  names: List<Name> = ["al", "ann", "bo", "zed"]
  var last: Name = "ann"
  for (who, waits) in turns {
    if game.world().atlas.finds.has(:kiln) { break }
    last = names[who % names.size]
    if game.state.explorers.has(last) { _ = game.play(last, "leave") } else { game.join(last) }

    if waits { game.pass_hours(1) }
  }

  game.pass_hours(12)
  expect game.world().atlas.finds.get(:kiln)?.finder == last
}

test "a door that opened with nobody in sight is found by whoever walks past" {
  var game = new_game(1)
  _ = game.play("bo", "go 20 10")
  game.play_all("ann", ["go 45 20", "fence", "go 51 20"])
  game.pass_hours(20)
  expect game.play("ann", "go dyeworks") fails :not_found_yet

  heard = heard_by(edit game, "bo", (edit now) => { _ = now.play("ann", "go 37 20") })
  expect heard.has("ann has found the Dyeworks! Its courtyard is at 44,21.")
}

test "`news` shows the last 20 items, oldest first, each with its time" {
  var game = new_game(1)
  expect game.play("ann", "news") == "Nothing has happened yet."
  for hour in 0..30 { game.state.news.announce(hour, "item {hour}") }

  page = game.play("ann", "news")
  expect page.starts_with("Day 1, 10:00: item 10\n") and page.ends_with("\nDay 2, 05:00: item 29")
}

// "wait" stands for an hour.
table Errand | lines: Str {
  wait       | "wait"
  copy_tower | "go watchtower,enter,copy"
  copy_room  | "go dyeworks,enter,copy"
  haul       | "go dyeworks,enter,take,go watchtower,enter,drop"
  dig        | "n 4,fence"
}

test "`news` lists just what a player heard as it happened, in the same order" (
  errands: [(Bool, Errand); 12],
) {
  // After the first seven hours, ann's fences are about to sweep their ground bare.
  var game = solo_game(1, ["go 45 20", "fence", "go 48 20", "fence"])
  game.join("bo")
  names: List<Name> = ["ann", "bo"]
  var lines = List<(Bool, Text)>.filled(7, (true, "wait"))
  for (is_anns, errand) in errands {
    lines += errand.lines.split(',').map(line => (is_anns, "{line}"))
  }

  var heard = names.map(_ => List<Text>())
  for (is_anns, line) in lines {
    bookmarks = names.map(name => game.state.news.end_for(name))
    if line == "wait" {
      game.pass_hours(1)
    } else {
      _ = game.play(if is_anns { "ann" } else { "bo" }, line) catch _ { continue }
    }

    now = phrases.clock(game.world().desert.hour)
    for i, name in names {
      heard[i] += game.state.news.since(name, bookmarks[i]).map(item => "{now}: {item.text}")
    }
  }

  for i, name in names {
    expect game.play(name, "news") == heard[i].last_items(20).join("\n")
  }
}

type Step = join | walk(grid.Direction, protocol.Stride) | act(protocol.Action) | wait

// The Kiln's door and its street lie bare in sight of the camp, where nobody is left to see them.
fn game_with_an_unseen_door() -> Game {
  var game = new_game(1)
  _ = game.play("bo", "go 57 10")
  game.play_all("ann", ["go 57 20", "fence", "go 0 20"])
  game.pass_hours(12)
  game
}

fn expect_nothing_overlooked(game: Game, name: Name) {
  now = game.world()
  in_sight = game.state.explorer(name).spot.within(6)
  for building in Building.all {
    door = game.city.door(building)
    if in_sight.has(door) and now.desert.sand.depth(door) <= building.clearance {
      expect now.atlas.finds.has(building)
    }
  }

  for spot in in_sight.filter(each => now.desert.sand.depth(each) == 0) {
    expect now.atlas.searched.has(spot)
    expect game.city.streets.all(street => not street.has(spot) or now.atlas.streets.has(street))
  }

  for spot in in_sight.filter(each => now.desert.sand.depth(each) == 1) {
    expect now.atlas.seen_thin.has(spot)
      or Building.all.any(building => game.city.door(building) == spot and building.clearance > 0)
  }
}

test "whatever happens, all that shows to any explorer is in the atlas" (steps: [(u8, Step); 12]) {
  var game = game_with_an_unseen_door(), names: List<Name> = ["ann", "bo"]
  expect not game.world().atlas.finds.has(:kiln)

  for (who, step) in steps {
    name = names[who % names.size]
    match step {
      :join => {
        newcomer: Name = "z".repeat(names.size)
        game.join(newcomer)
        names.push(newcomer)
      }
      :walk(direction, paces) => { _ = game.play(name, "{direction.name} {paces}") }
      :act(action) => {
        _ = game.act(name, action) catch _ {}
      }
      :wait => game.pass_hours(1)
    }

    for each_name in names { expect_nothing_overlooked(game, each_name) }
  }
}

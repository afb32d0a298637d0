import ./buildings { Building }
import ./explorers { Name }
import ./games { Game, game_at_the_dyeworks, heard_by, new_game, solo_game }
import ./phrases

fn is_tower_open(game: Game) -> Bool {
  game.world().desert.sand.depth(game.city.door(:watchtower)) <= 5
}

test "everyone hears in the hour that a room is buried or opens again, until it has been copied" {
  var game = new_game(1), changes = 0
  is_copied = each(false, true)
  if is_copied { game.play_all("ann", ["enter", "copy", "leave"]) }

  for _ in 0..240 {
    was_open = is_tower_open(game)
    heard = heard_by(edit game, "bo", (edit now) => now.pass_hours(1))
    var expected = List<Text>()
    if is_tower_open(game) != was_open {
      changes += 1
      status = if was_open { "buried" } else { "open" }
      if not is_copied {
        expected.push("The parapet of the Watchtower is {status} again.")
      }
    }

    expect heard.filter(item => item.contains("Watchtower")) == expected
  }

  expect changes >= 2
}

test "everyone hears once that a room is buried or open, while it has its relic or walls to copy" {
  var game = game_at_the_dyeworks()
  (is_copied, is_taken) = (each(false, true), each(false, true))
  _ = game.play("ann", "enter")
  if is_copied { _ = game.play("ann", "copy") }
  if is_taken { _ = game.play("ann", "take") }

  game.join("bo")
  heard = heard_by(edit game, "bo", (edit now) => {
    now.pass_hours(42)
    expect now.fence_upwind_of("bo", now.city.door(:dyeworks))
    now.pass_hours(8)
  })

  changes = heard.filter_map(item => item.strip_prefix("The courtyard of the Dyeworks is "))
  expect changes.join(" ") == if is_copied and is_taken { "" } else { "buried again. open again." }
}

test "each find is told once, at its real door, and the last is followed once by the end" {
  var game = new_game(each(1, 2)), heard = List<Text>()
  finale = "Every building has been found. Let the sand come: the atlas keeps the city."
  while game.world().atlas.finds.size < 20 {
    expect not heard.has(finale) and game.world().desert.day() < 30
    heard += heard_by(edit game, "bo", (edit now) => now.follow_the_atlas("ann"))
  }

  expect heard.has(finale)
  for _ in 0..6 {
    heard += heard_by(edit game, "bo", (edit now) => now.follow_the_atlas("ann"))
  }

  finds = heard.filter(item => item.contains("found"))
  expect finds.size == 20 and finds[19] == finale

  for building in Building.all.filter(each => each is not :watchtower) {
    door = game.city.door(building)
    item = " has found the {building.title()}! Its {building.entrance} is at {door.x},{door.y}."
    expect finds.any(find => find.ends_with(item))
  }
}

test "`news` shows the last 20 items, oldest first, each with its time" {
  var game = new_game(1)
  expect game.play("ann", "news") == "Nothing has happened yet."
  for hour in 0..30 { game.state.news.announce(hour, "item {hour}") }

  page = game.play("ann", "news")
  expect page.starts_with("Day 1, 10:00: item 10\n") and page.ends_with("\nDay 2, 05:00: item 29")
}

// "wait" stands for an hour.
table Errand | lines: Str {
  wait       | "wait"
  copy_tower | "go watchtower,enter,copy"
  copy_room  | "go dyeworks,enter,copy"
  haul       | "go dyeworks,enter,take,go watchtower,enter,drop"
  dig        | "n 4,fence"
}

test "`news` lists just what a player heard as it happened, in the same order" (
  errands: [(Bool, Errand); 12],
) {
  // After the first seven hours, ann's fences are about to sweep their ground bare.
  var game = solo_game(1, ["go 45 20", "fence", "go 48 20", "fence"])
  game.join("bo")
  names: List<Name> = ["ann", "bo"]
  var lines = List<(Bool, Text)>.filled(7, (true, "wait"))
  for (is_anns, errand) in errands {
    lines += errand.lines.split(',').map(line => (is_anns, "{line}"))
  }

  var heard = names.map(_ => List<Text>())
  for (is_anns, line) in lines {
    bookmarks = names.map(name => game.state.news.end_for(name))
    if line == "wait" {
      game.pass_hours(1)
    } else {
      _ = game.play(if is_anns { "ann" } else { "bo" }, line) catch _ { continue }
    }

    now = phrases.clock(game.world().desert.hour)
    for i, name in names {
      heard[i] += game.state.news.since(name, bookmarks[i]).map(item => "{now}: {item.text}")
    }
  }

  for i, name in names {
    expect game.play(name, "news") == heard[i].last_items(20).join("\n")
  }
}

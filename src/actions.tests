import ./games { new_game, solo_game }

test "walking uses up paces, and time gives them back" {
  var game = new_game(1)
  far = game.world().camp().moved(:west, 30).moved(:north, 15)
  expect game.play("ann", "go {far.label()}").starts_with("You stop for breath, 5 paces short")
  expect game.play("ann", "go {far.label()}").starts_with("You stop for breath, 5 paces short")
  game.pass_hours(1)
  expect game.play("ann", "go {far.label()}").contains("You are at {far.label()}, with 3 paces")
  game.pass_hours(9)
  expect game.play("ann", "look").contains("with 40 paces")
}

test "nobody can walk to a building that hasn't been found" {
  var game = new_game(1)
  expect game.play("ann", "go mint") fails :not_found_yet
  _ = game.play("ann", "n 15")
  expect not game.play("bo", "look").contains("Nearby")
  expect game.play("ann", "go watchtower").ends_with("Nearby: bo at {game.world().camp().label()}.")
}

test "`go` and a direction's letter walks one pace that way" {
  var game = new_game(1)
  game.play_all("ann", ["enter", "copy"])
  expect game.play("ann", "go w").contains("You are at 50,23,")
  expect game.play("ann", "go n").contains("You are at 50,22,")
  expect game.play("ann", "GO E").contains("You are at 51,22,")
  expect game.play("ann", "go s").contains("You are at 51,23, with 36 paces")
}

test "any other start of a name means the building, and so does `atlas w`" {
  var game = new_game(1)
  game.play_all("ann", ["enter", "copy", "w 3"])
  expect game.play("ann", "go wa").starts_with("You walk to 51,23.")
  for line in ["go d", "go ne"] { expect game.play("ann", line) fails :not_found_yet }
  expect game.play("ann", "atlas w").starts_with("Watchtower: at 51,23")
}

test "a reply says where a fence scours, which one it replaces, and when one comes down" {
  var game = solo_game(1, ["go 45 20"])
  expect game.play("ann", "fence")
    .starts_with("You plant a fence. The wind starts to scour south to 45,25.\n")
  game.play_all("ann", ["go 48 20", "fence", "go 51 20", "fence", "go 54 20"])
  expect game.play("ann", "fence")
    .starts_with("You replant your fence from 45,20. The wind starts to scour south to 54,25.\n")
  expect game.play("ann", "pull").starts_with("Your fence comes down.\n")
}

test "a fence can be pulled from afar, but only by its owner" {
  var game = new_game(1)
  camp = game.world().camp().label()
  expect game.play("ann", "fence").contains("at {camp} has bared 0 of 15 spots, and falls in 36")
  expect game.play("bo", "forecast") fails :spot_fenced
  expect game.play("bo", "pull") fails :no_fence
  _ = game.play("ann", "n 10")
  expect not game.play("ann", "pull {camp}").contains("Your fence at")
}

test "only an open room can be entered, and only from inside can it be copied" {
  var game = new_game(1)
  expect game.play("ann", "copy") fails :not_inside
  _ = game.play("ann", "n")
  expect game.play("ann", "enter") fails :no_door

  game.wait_at_camp("ann", "is under")
  expect game.play("ann", "enter") fails :door_buried
  game.wait_at_camp("ann", "is open")
  expect game.play("ann", "enter").contains("You are inside the Watchtower.")
  expect game.play("ann", "fence") fails :inside
  expect game.play("ann", "copy").contains("of the Watchtower.")
  expect game.play("bo", "enter").contains("nothing left to copy")

  expect game.play("ann", "leave").contains("You are at")
  expect game.play("bo", "e").contains("You are at")
}

test "when the sand closes a room, those inside get out, and what they copied is kept" {
  var game = new_game(1)
  game.wait_at_camp("ann", "is open")
  game.play_all("ann", ["enter", "copy"])
  copied = copy game.world().atlas.clues

  while game.play("bo", "look").contains("is open") {
    expect game.play("ann", "look").contains("You are inside")
    game.pass_hours(1)
  }

  expect game.play("ann", "look").contains("You are at {game.world().camp().label()}")
  expect copied.size > 0 and game.world().atlas.clues == copied
}

test "`leave` and every way of walking get an explorer out, even with no paces left" {
  var game = new_game(1)
  camp = game.world().camp().label()
  game.play_all("ann", ["e 10", "w 10", "e 10", "w 10", "enter"])
  expect game.play("ann", "look").starts_with("You are inside")

  line = each("leave", "n", "west 15", "go south", "go 0 0", "go {camp}", "go watchtower")
  expect game.play("ann", line).contains("You are at {camp}, with 0 paces")
  expect game.play("ann", "copy") fails :not_inside
}

test "a walk that's refused leaves an explorer inside, and one who leaves takes nobody along" {
  var game = new_game(1)
  for name in ["ann", "bo"] { _ = game.play(name, "enter") }
  expect game.play("ann", "go mint") fails :not_found_yet
  expect game.play("bo", "leave").starts_with("You are out in the wind.")
  expect game.play("ann", "look").starts_with("You are inside")
}

test "a player who follows the atlas uncovers the whole city" {
  var game = new_game(each(1, 2, 3, 4, 5, 6, 7, 8))
  total = game.world().desert.sand.depths.sum()
  while not game.world().atlas.is_complete() {
    game.follow_the_atlas("ann")
    expect game.world().desert.day() < 30
  }

  expect game.world().desert.sand.depths.sum() == total
  expect game.play("bo", "atlas").starts_with("The atlas has 20 of the 20 buildings")
}

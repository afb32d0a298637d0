import ./games { Game, game_with_a_hauler }

fn expect_walk(edit game: Game, line: Str, outcome: Str, position: Str) {
  reply = game.play("ann", line)
  expect reply.starts_with("{outcome}\n")
  expect reply.contains("\nYou are at {position} in your legs.")
}

test "a hauler pays 1 pace for a step onto a charted street" {
  var game = game_with_a_hauler()
  expect_walk(edit game, "s 2", "You walk to 44,23.", "44,23, with 38 paces")
  expect_walk(edit game, "e 7", "You walk to 51,23.", "51,23, with 31 paces")
}

test "a hauler who cuts across takes the usual route, at 3 paces a step" {
  var game = game_with_a_hauler()
  expect_walk(edit game, "go watchtower", "You walk to 51,23.", "51,23, with 17 paces")
}

test "whoever sets a relic down walks as before, even over a dune" {
  var game = game_with_a_hauler()
  game.play_all("ann", ["e 2", "drop"])
  expect_walk(edit game, "n 2", "You walk to 46,19.", "46,19, with 32 paces")
  expect_walk(edit game, "go 50 21", "You walk to 50,21.", "50,21, with 26 paces")
}

test "deep sand stops a hauler, who still gets out of the room and keeps their unspent paces" {
  var game = game_with_a_hauler()
  expect_walk(
    edit game,
    "w",
    "The sand at 43,21 is too deep for the relic.",
    "44,21, with 40 paces",
  )
  expect_walk(
    edit game,
    "e 7",
    "The sand at 50,21 is too deep for the relic.",
    "49,21, with 25 paces",
  )
}

test "a hauler who can't pay for a step stops for breath, unless it's also too deep" {
  var game = game_with_a_hauler()
  game.play_all("ann", ["e 5", "w 4"])
  stuck = "49,21, with 1 pace"
  expect_walk(edit game, "e 4", "You walk to 49,21.", stuck)
  expect_walk(edit game, "s 2", "You stop for breath, 2 paces short of 49,23.", stuck)
  expect_walk(edit game, "e", "The sand at 50,21 is too deep for the relic.", stuck)
}

test "a fence cuts a pass through a dune" {
  var game = game_with_a_hauler()
  game.join("bob")
  has_pass = each(false, true)
  if has_pass { game.play_all("bob", ["go 42 20", "fence"]) }

  game.pass_hours(6)
  outcome = if has_pass { "You walk to 41,21." } else { "The sand at 43,21 is too deep" }
  expect game.play("ann", "w 3").starts_with(outcome)
}

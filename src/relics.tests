import ./games { game_at_the_dyeworks, new_game }

test "a relic is taken from inside its room, once, and for no paces" {
  var game = game_at_the_dyeworks()
  expect game.play("ann", "relics")
    == "0 of the 19 relics are home.\nDyeworks: in its room at 44,21"
  expect game.play("ann", "take") fails :no_relic_here
  expect game.play("ann", "enter").contains("Its relic is here: a copper cauldron")

  taken = game.play("ann", "take")
  expect taken.starts_with("You take up the Dyeworks relic.\n")
  expect taken.ends_with("Its relic has been taken.\nYou are hauling the Dyeworks relic.")
  expect game.play("ann", "take") fails :hands_full
  expect game.play("ann", "relics").ends_with("\nDyeworks: hauled by ann, at 44,21")
  expect game.play("ann", "leave")
    .contains("with 40 paces in your legs.\nYou are hauling the Dyeworks relic.")

  game.join("bob")
  for line in ["go dyeworks", "enter"] { expect not game.play("bob", line).contains("hauling") }
  expect game.play("bob", "take") fails :relic_gone
}

test "the Watchtower has no relic, and an unfound building's isn't listed" {
  var game = new_game(1)
  expect game.play("ann", "relics") == "0 of the 19 relics are home."
  expect not game.play("ann", "enter").contains("relic")
  expect game.play("ann", "take") fails :home_for_good
}

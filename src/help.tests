import ./games { new_game }

test "`help` explains relics, in one reply" {
  var game = new_game(1)
  page = game.play("ann", "help")
  for command in ["take", "drop", "relics"] { expect page.contains("\n{command} ") }
  expect page.contains("costs 1 pace onto a charted street, and 3 elsewhere.\nMore than 3 feet")
  expect page.contains("fence can cut a pass through a dune") and not page.contains("\n\n")
}

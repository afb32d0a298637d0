import ./games { new_game }

test "a building's page marks each of its possible sites" {
  var game = new_game(1)
  expect game.play("bo", "atlas mint") == "Nobody has copied anything about the Mint yet."
  for _ in 0..20 { game.follow_the_atlas("ann") }

  known = game.world().atlas
  leads = known.clues.map(clue => clue.subject).filter(building => not known.finds.has(building))
  expect leads.size > 0
  for building in leads {
    picture = game.play("bo", "atlas {building.name}").cut_text("? possible").0
    expect picture.count("?") + picture.count("X") == known.sites(building).size
  }
}

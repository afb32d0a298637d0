import ./clues { Paces }

fn atlas_with_two_finds() -> Atlas {
  var atlas = Atlas()
  _ = atlas.add_find(:temple, Find { door: Spot { x: 62, y: 5 }, finder: "ann" })
  _ = atlas.add_find(:inn, Find { door: Spot { x: 1, y: 10 }, finder: "ann" })
  atlas
}

fn Atlas.mint_sites(self) -> Text { @sites(:mint).map(spot => spot.label()).join(" ") }

test "clues and bare ground narrow a search, across the edge of the map" {
  var atlas = atlas_with_two_finds()
  expect atlas.sites(:mint).size == grid.area - 2

  atlas.add_clue(Clue {
    anchor: :temple,
    subject: :mint,
    bearing: :east,
    paces: Paces { least: 3, most: 4 },
  })

  expect atlas.mint_sites() == "1,4 1,5 2,5 1,6"
  expect atlas.sites(:jail).size == grid.area - 2

  atlas.add_clue(Clue {
    anchor: :inn,
    subject: :mint,
    bearing: none,
    paces: Paces { least: 5, most: 7 },
  })

  expect atlas.mint_sites() == "1,4 1,5 2,5"

  atlas.add_searched([Spot { x: 1, y: 5 }])
  expect atlas.mint_sites() == "1,4 2,5"

  _ = atlas.add_street(Street {
    name: "Fig Lane",
    start: Spot { x: 2, y: 0 },
    end: Spot { x: 2, y: 9 },
  })

  expect atlas.mint_sites() == "1,4 2,5"
  expect atlas.likeliest(atlas.sites(:mint)) == Spot { x: 2, y: 5 }

  _ = atlas.add_find(:mint, Find { door: Spot { x: 1, y: 4 }, finder: "bo" })
  expect atlas.mint_sites() == "1,4"
}

test "the first finder keeps the credit" {
  var atlas = atlas_with_two_finds()
  expect not atlas.add_find(:inn, Find { door: Spot { x: 1, y: 10 }, finder: "bo" })
  expect atlas.finds.get(:inn)?.finder == "ann"
}

test "a building that lies in some direction from another can't be at that one's own door" {
  var atlas = atlas_with_two_finds()
  atlas.add_clue(Clue {
    anchor: :inn,
    subject: :mint,
    bearing: each(clues.Bearing.all),
    paces: none,
  })

  expect not atlas.fits(atlas.clues[0], Spot { x: 1, y: 10 })
  expect not atlas.sites(:mint).has(Spot { x: 1, y: 10 })
}

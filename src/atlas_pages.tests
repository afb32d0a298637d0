import ./atlas { without_thin_sand }
import ./games { Game, game_with_fences_at, new_game, read_map, solo_game, whole_ruler }
import ./world { with_atlas }

test "a building's page says so if nothing has been copied about it" {
  var game = new_game(1)
  expect game.play("bo", "atlas mint") == "Nobody has copied anything about the Mint yet."
}

fn spots_marked(marks: Map<Spot, Text>, signs: Str) -> Set<Spot> {
  Set.of(marks.keys().filter(spot => signs.contains(marks[spot])))
}

test "a building's page marks just its possible sites, with the real door among them" {
  var close_ups = 0, across_an_edge = 0, whole_maps = 0
  for seed in 1..=3 {
    var game = new_game(u64(seed))
    for _ in 0..12 {
      for _ in 0..3 { game.follow_the_atlas("ann") }
      known = game.world().atlas
      for building in Set.of(known.clues.map(clue => clue.subject)) {
        if known.finds.has(building) { continue }
        page = game.play("bo", "atlas {building.name}")
        marks = read_map(page)
        sites = spots_marked(marks, "?X")
        expect sites.has(game.city.door(building))
        expect sites == Set.of(known.sites(building))
        expect sites.all(
          site => (marks[site] == "X") == known.streets.any(street => street.has(site))
        )
        expect page.contains("{building.title()}: {sites.size} possible site")
        expect sites.any(site => page.ends_with(", try {site.x},{site.y}"))

        if page.contains(whole_ruler) {
          whole_maps += 1
        } else {
          close_ups += 1
          if page.contains("\n31|") and page.contains("\n 0|") { across_an_edge += 1 }
        }
      }
    }
  }

  expect close_ups > 0 and across_an_edge > 0 and whole_maps > 0
}

test "the atlas's own map has each find, street and searched spot where it really is" {
  var game = new_game(each(1, 2))
  for _ in 0..20 { game.follow_the_atlas("ann") }
  known = game.world().atlas
  page = game.play("bo", "atlas")
  marks = read_map(page)
  expect known.finds.size > 2 and known.streets.size > 2

  for building in Building.all {
    door = game.city.door(building)
    is_found = known.finds.has(building)
    expect spots_marked(marks, building.letter()).keys() == if is_found { [door] } else { [] }
    expect page.contains("{building.title()}: at {door.x},{door.y}") == is_found
    for guess in spots_marked(marks, building.letter().lower_ascii()) {
      expect known.allows(building, guess) and page.contains(", try {guess.x},{guess.y}")
    }
  }

  for spot in grid.all_spots() {
    mark = marks.get(spot) else " "
    if mark[0].is_letter() { continue }
    if known.streets.any(street => street.has(spot)) {
      expect "-|+".contains(mark)
    } else {
      expect mark == if known.searched.has(spot) { "." } else { " " }
    }
  }
}

test "the atlas draws a crossing of streets, and lists the finds and then the leads, best first" {
  var game = game_with_fences_at(["45,20"])
  game.pass_hours(8)
  page = game.play("ann", "atlas")
  marks = read_map(page)
  for (x, y, mark) in [(44, 22, "|"), (44, 23, "+"), (45, 23, "-")] {
    expect marks.get(Spot { x, y }) == mark
  }

  ending = """
    Watchtower: at 51,23 on Sweepers' Alley, open
    Dyeworks: at 44,21 on Copper Street, found by ann, open, 3 to copy
    Kiln: 24 possible sites, try 57,23
    Necropolis: 28 possible sites, try 51,16
    Mint: 128 possible sites, try 48,9
    School: 191 possible sites, try 44,30
    """
  expect page.ends_with("\n{ending}")
}

// ## Found entrances

fn expect_leads(edit game: Game, leads: [(Str, Int)]) {
  page = game.play("ann", "atlas")
  for (title, count) in leads {
    expect page.contains("\n{title}: {count} possible sites, try ")
  }
}

test "once a building is found, no lead points to its entrance" {
  var game = solo_game(16, ["enter", "copy", "go 52 12", "fence"])
  game.pass_hours(4)
  expect_leads(edit game, [("Archive", 144), ("Lighthouse", 156), ("Mint", 156)])

  game.pass_hours(1)
  page = game.play("ann", "atlas")
  expect page.contains("\nSchool: at 53,12") and not page.contains("try 53,12")
  expect_leads(edit game, [("Archive", 143), ("Lighthouse", 153), ("Mint", 155)])
  marks = read_map(game.play("ann", "atlas lighthouse"))
  expect marks.get(Spot { x: 53, y: 12 }) == "S" and marks.get(Spot { x: 54, y: 12 }) == "X"
}

test "the Watchtower's entrance is no site, but the spots beside it are" {
  var game = solo_game(26, ["enter", "copy", "go 41 20", "fence"])
  game.pass_hours(8)
  game.play_all("ann", ["go dyeworks", "enter", "copy"])
  page = game.play("ann", "atlas rookery")
  expect page.contains("\nRookery: 95 possible sites, try ")
  marks = read_map(page)
  for (x, mark) in [(36, "X"), (37, "W"), (38, "X")] { expect marks.get(Spot { x, y: 20 }) == mark }
}

// ## The last foot of sand

fn Game.depth(self, spot: Spot) -> Size { @world().desert.sand.depth(spot) }

fn Game.has_dyeworks_sites(edit self, count: Int) -> Bool {
  @play("ann", "atlas dyeworks").contains("\nDyeworks: {count} possible sites, try ")
}

test "a site is crossed off under 1 foot of sand, and not under 2" {
  var game = game_with_fences_at(["46,20"])
  strip = List.filled_by(5, i => Spot { x: 45, y: 21 + i })
  game.pass_hours(5)
  expect strip.all(spot => game.depth(spot) == 2)
  expect game.play("ann", "atlas dyeworks").ends_with("Dyeworks: 24 possible sites, try 45,23")

  game.pass_hours(1)
  expect game.has_dyeworks_sites(19)
  marks = read_map(game.play("ann", "atlas dyeworks"))
  expect strip.all(spot => game.depth(spot) == 1 and not marks.has(spot))
  middle = Spot { x: 46, y: 23 }
  expect game.depth(middle) == 2 and marks.get(middle) == "?"
}

test "ground under 1 foot isn't marked as searched, and charts no street" {
  var game = game_with_fences_at(["46,20"])
  game.pass_hours(6)
  page = game.play("ann", "atlas")
  expect page.starts_with("The atlas has 1 of the 20 buildings, and 0 of the 15 streets.")
  expect spots_marked(read_map(page), ".").is_empty()
  expect game.play("ann", "news") == "Day 1, 00:00: ann has copied the walls of the Watchtower."

  game.pass_hours(1)
  expect game.play("ann", "news").contains("Day 1, 07:00: ann has charted Sweepers' Alley")
}

test "the leads and the forecasts leave out the sites that were seen under 1 foot" {
  var game = game_with_fences_at(["46,20"])
  game.pass_hours(7)
  page = game.play("ann", "atlas")
  expect page.contains("\nDyeworks: 11 possible sites, try 44,23\n")
  expect page.contains("\nSchool: 190 possible sites")
  expect game.play("ann", "forecast 43 20")
    .ends_with("Of the 11 possible sites for the Dyeworks, it would uncover 9 and bury 0.")
}

test "a site that was never bare stays crossed off when the sand returns" {
  var game = game_with_fences_at(["46,20"])
  middle = Spot { x: 46, y: 23 }
  for hour in 1..=11 {
    game.pass_hours(1)
    expect game.depth(middle) > 0
    if hour == 7 { _ = game.play("ann", "pull") }
  }

  expect game.depth(middle) == 7
  expect game.play("ann", "atlas dyeworks").ends_with("Dyeworks: 11 possible sites, try 44,23")
}

test "the last foot only counts once it's in an explorer's sight" {
  var game = game_with_fences_at(["46,20"])
  _ = game.play("ann", "go 46 10")
  game.pass_hours(7)
  game.play_all("ann", ["map", "forecast 43 20"])
  expect game.has_dyeworks_sites(24)
  _ = game.play("ann", "s 5")
  expect game.has_dyeworks_sites(22)
  game.join("bo")
  expect game.has_dyeworks_sites(11)
}

test "an older game keeps its sites until somebody next sees them" {
  var game = game_with_fences_at(["46,20"])
  game.pass_hours(7)
  game.state.save_world(with_atlas(game.world(), without_thin_sand(game.world().atlas)))
  game.state.begin(1)
  _ = game.play("ann", "look")
  expect game.has_dyeworks_sites(19)
  _ = game.play("ann", "n")
  expect game.has_dyeworks_sites(11)
}

// The proofs start from a parsed request, and from two games that are supposed to exist. This makes
// such pairs, and types the same lines into both.
import random
import ./buildings { Building }
import ./city { disguised }
import ./games { Game, game_at_the_dyeworks, new_game, upwind_of }
import ./news { Bookmark }
import ./world { with_city }

// All that anyone is told. The line "wait" stands for an hour.
fn take_turn(edit game: Game, line: Str) -> List<Text> {
  var told = List<Text>()
  if line == "wait" {
    game.pass_hours(1)
  } else {
    told.push(game.play("ann", line) catch refusal { "! {refusal.message}" })
  }

  for name in ["ann", "bo"] {
    told += game.state.news.since(name, Bookmark {}).map(item => item.text)
  }

  told
}

// Takes the turn in this game, and in one whose city differs in all that's still secret after it.
fn check_turn(edit game: Game, line: Str, edit rng: random.Rng) {
  var twin = copy game
  told = take_turn(edit game, line)

  after = game.world()
  hiding_places = grid.all_spots()
    .filter(spot => after.desert.sand.depth(spot) > 2 and not after.atlas.searched.has(spot))
  other_city = disguised(game.city, after.atlas, hiding_places, edit rng)
  twin.state.save_world(with_city(twin.world(), other_city))

  expect take_turn(edit twin, line) == told
  expect twin.world().atlas == after.atlas and twin.world() != after
}

fn check_every_command(edit game: Game, target: Building, edit rng: random.Rng) {
  door = game.city.door(target).label()
  lines: List<Text> = [
    "go {target.name}",
    "go {door}",
    "look",
    "map",
    "help",
    "news",
    "forecast",
    "forecast {door}",
    "fence",
    "pull",
    "pull {door}",
    "copy",
    "take",
    "enter",
    "look",
    "relics",
    "drop",
    "atlas",
    "atlas {target.name}",
    "wait",
    "copy",
    "leave",
    "n 7",
    "e 7",
  ]
  for line in lines { check_turn(edit game, line, edit rng) }
}

test "nobody can tell a city from its twin, while a building is buried, dug out, read and lost" (
  seed: u64,
  target: Building,
) {
  set_time_limit(120s)
  var game = new_game(seed), rng = random.new(seed)
  check_every_command(edit game, :watchtower, edit rng)
  for _ in 0..seed % 8 { game.follow_the_atlas("ann") }
  game.pass_hours(5)
  check_every_command(edit game, target, edit rng)
  for building in Building.all { check_turn(edit game, "atlas {building.name}", edit rng) }

  // Ann walks out of sight, so the door opens with nobody there to see it.
  game.pass_hours(24 - game.world().desert.hour % 24)
  upwind = upwind_of(game.city.door(target), game.world())
  lines: List<Text> = ["go {upwind.label()}", "forecast", "fence", "e 15"]
  for line in lines { check_turn(edit game, line, edit rng) }
  for _ in 0..16 { check_turn(edit game, "wait", edit rng) }
  for line in ["map", "atlas", "atlas {target.name}"] { check_turn(edit game, line, edit rng) }
  check_every_command(edit game, target, edit rng)

  game.pass_hours(48)
  check_every_command(edit game, target, edit rng)
}

test "a hauler can't tell a city from its twin, even by the cost of a step on an uncharted street" {
  var game = game_at_the_dyeworks(), rng = random.new(0)
  for line in ["enter", "take", "relics", "drop"] { check_turn(edit game, line, edit rng) }

  way = each(["s 2", "e 15"], ["n 15", "e 15"], ["s 15", "w 15"], ["go 51 23", "n 15"])
  for line in way { check_turn(edit game, line, edit rng) }
  for line in ["drop", "n", "map", "relics", "s", "take"] { check_turn(edit game, line, edit rng) }

  game.pass_hours(72)
  for line in ["wait", "relics", "take"] { check_turn(edit game, line, edit rng) }
}

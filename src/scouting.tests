import ./buildings { Building }
import ./games { Game, heard_by, new_game }
import ./protocol

test "of two who see a door open in the same hour, whoever acted last gets the credit" {
  var game = new_game(1)
  game.play_all("ann", ["go 45 20", "fence"])
  _ = game.play("bo", each("go 45 20", "go 46 20"))
  game.pass_hours(1)
  last: Name = each("ann", "bo")
  _ = game.play(last, "leave")

  heard = heard_by(edit game, "ann", (edit now) => now.pass_hours(20))
  expect heard.has("{last} has found the Dyeworks! Its courtyard is at 44,21.")
}

test "whoever acted last gets the credit, even if a bystander acted in the same hour" {
  var game = new_game(1)
  _ = game.play("bo", "go 46 20")
  game.play_all("ann", ["go 45 20", "fence"])
  game.pass_hours(8)
  expect game.play("bo", "atlas dyeworks").contains("found by ann")
}

test "the credit follows the order of joins and actions, whatever the names and hours" (
  turns: [(u8, Bool); 4],
) {
  var game = new_game(1)
  game.play_all("ann", ["go 57 20", "fence"])

  // Everyone is in sight of the Kiln when the fence uncovers it.
  names: List<Name> = ["al", "ann", "bo", "zed"]
  var last: Name = "ann"
  for (who, waits) in turns {
    if game.world().atlas.finds.has(:kiln) { break }
    last = names[who % names.size]
    if game.state.explorers.has(last) { _ = game.play(last, "leave") } else { game.join(last) }

    if waits { game.pass_hours(1) }
  }

  game.pass_hours(12)
  expect game.world().atlas.finds.get(:kiln)?.finder == last
}

test "a door that opened with nobody in sight is found by whoever walks past" {
  var game = new_game(1)
  _ = game.play("bo", "go 20 10")
  game.play_all("ann", ["go 45 20", "fence", "go 51 20"])
  game.pass_hours(20)
  expect game.play("ann", "go dyeworks") fails :not_found_yet

  heard = heard_by(edit game, "bo", (edit now) => { _ = now.play("ann", "go 37 20") })
  expect heard.has("ann has found the Dyeworks! Its courtyard is at 44,21.")
}

type Step = join | walk(grid.Direction, protocol.Stride) | act(protocol.Action) | wait

// The Kiln's door and its street lie bare in sight of the camp, where nobody is left to see them.
fn game_with_an_unseen_door() -> Game {
  var game = new_game(1)
  _ = game.play("bo", "go 57 10")
  game.play_all("ann", ["go 57 20", "fence", "go 0 20"])
  game.pass_hours(12)
  game
}

fn expect_nothing_overlooked(game: Game, name: Name) {
  now = game.world()
  in_sight = game.state.explorer(name).spot.within(6)
  for building in Building.all {
    door = game.city.door(building)
    if in_sight.has(door) and now.desert.sand.depth(door) <= building.clearance {
      expect now.atlas.finds.has(building)
    }
  }

  for spot in in_sight.filter(each => now.desert.sand.depth(each) == 0) {
    expect now.atlas.searched.has(spot)
    expect game.city.streets.all(street => not street.has(spot) or now.atlas.streets.has(street))
  }

  for spot in in_sight.filter(each => now.desert.sand.depth(each) == 1) {
    expect now.atlas.seen_thin.has(spot)
      or Building.all.any(building => game.city.door(building) == spot and building.clearance > 0)
  }
}

test "whatever happens, all that shows to any explorer is in the atlas" (steps: [(u8, Step); 12]) {
  var game = game_with_an_unseen_door(), names: List<Name> = ["ann", "bo"]
  expect not game.world().atlas.finds.has(:kiln)

  for (who, step) in steps {
    name = names[who % names.size]
    match step {
      :join => {
        newcomer: Name = "z".repeat(names.size)
        game.join(newcomer)
        names.push(newcomer)
      }
      :walk(direction, paces) => { _ = game.play(name, "{direction.name} {paces}") }
      :act(action) => {
        _ = game.act(name, action) catch _ {}
      }
      :wait => game.pass_hours(1)
    }

    for each_name in names { expect_nothing_overlooked(game, each_name) }
  }
}

// These tests break the rules in `State.rules` on purpose, which the game never does.

import sha256
import ./games { game_with_a_hauler }
import ./hourly
import ./idleness

fn broken_rule(before: State, make_edit: fn(edit State)) -> Text? {
  var after = copy before, tx = saved_state.fake_tx("", Moment.epoch())
  tx.skip_proof()
  make_edit(edit after)
  saved_state.run_rules(before, after, edit tx)
  tx.broken_rule.map(rule => "{rule}")
}

test "a world can't be swapped for another, or for itself before a discovery" {
  var state = State()
  state.begin(1)
  var explored = state.world()
  for spot in grid.all_spots() {
    if spot.x % 8 == 0 and spot.y % 8 == 0 {
      _ = explored.plant("ann", spot)
      for _ in 0..2 { explored.pass_hour() }
      _ = explored.survey([Lookout { name: "ann", spot: spot.moved(:west, 8) }])
    }
  }

  expect broken_rule(state, draft => draft.save_world(explored)) is none
  state.save_world(explored)
  expect broken_rule(state, draft => draft.save_world(World(1))) == "a discovery is never erased"
  expect broken_rule(state, draft => draft.save_world(World(2)))
    == "the total of sand never changes"
  expect broken_rule(state, draft => draft.worlds.clear()) is not none
}

test "a world can't be swapped for itself before a relic came home" {
  var game = game_with_a_hauler()
  game.play_all("ann", ["go watchtower", "enter"])
  earlier = game.world()
  _ = game.play("ann", "drop")
  expect broken_rule(game.state, draft => draft.save_world(earlier))
    == "a relic that's home stays home"
}

test "a second start keeps the first one's city, whatever its seed" {
  var state = State()
  for seed in 1..=2 { state.begin(u64(seed)) }
  expect state.world() == World(1)
}

test "a full expedition turns newcomers away, and its hours still pass" {
  var state = State()
  state.begin(1)
  for number in 0..max_explorers {
    name: Name = number.zero_pad(4).bytes.map(digit => "{Char(digit - '0' + 'a')}").join("")
    spot = grid.wrapped(number, number / grid.width)
    state.explorers.insert(name, Explorer { key_hash: sha256.sha256(name), spot, acted_at: 0 })
  }

  expect state.join("late", sha256.sha256("late")) fails :camp_full
  hourly.pass_hour(edit state)
  expect idleness.active_explorers(state.explorers, 1).size == max_explorers
}

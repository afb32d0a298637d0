import sha256

fn new_game(seed: u64) -> State {
  var state = State()
  state.begin(seed)
  for name in ["ann", "bo"] { state.join(name, sha256.sha256(name)) }
  state
}

// As in the store, a refusal leaves the State as it was.
fn State.play(edit self, name: Name, line: Str) -> Text {
  match protocol.parse(line) {
    :query(query) => queries.run(self, name, query)
    :action(action) => {
      var draft = copy self
      reply = run(edit draft, name, action)
      self = draft
      reply
    }
    :quit => ""
  }
}

fn State.pass_hours(edit self, hours: Int) {
  for _ in 0..hours { @pass_hour() }
}

test "walking uses up paces, and time gives them back" {
  var state = new_game(1)
  far = state.world().camp().moved(:west, 30).moved(:north, 15)
  expect state.play("ann", "go {far.label()}").starts_with("You stop for breath, 5 paces short")
  expect state.play("ann", "go {far.label()}").starts_with("You stop for breath, 5 paces short")
  state.pass_hours(1)
  expect state.play("ann", "go {far.label()}").contains("You are at {far.label()}, with 3 paces")
  state.pass_hours(9)
  expect state.play("ann", "look").contains("with 40 paces")
}

test "nobody can walk to a building that hasn't been found" {
  var state = new_game(1)
  expect state.play("ann", "go mint") fails :not_found_yet
  _ = state.play("ann", "n 15")
  expect not state.play("bo", "look").contains("Nearby")
  expect state.play("ann", "go watchtower")
    .ends_with("Nearby: bo at {state.world().camp().label()}.")
}

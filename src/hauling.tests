import ./buildings { Building }
import ./explorers { Name }
import ./games { Game, game_at_the_dyeworks, game_with_a_hauler, heard_by }
import ./grid { Direction }
import ./protocol { Stride }
import ./world { World }

fn expect_walk(edit game: Game, line: Str, outcome: Str, position: Str) {
  reply = game.play("ann", line)
  expect reply.starts_with("{outcome}\n")
  expect reply.contains("\nYou are at {position} in your legs.")
}

test "a hauler pays 1 pace for a step onto a charted street" {
  var game = game_with_a_hauler()
  expect_walk(edit game, "s 2", "You walk to 44,23.", "44,23, with 38 paces")
  expect_walk(edit game, "e 7", "You walk to 51,23.", "51,23, with 31 paces")
}

test "a hauler who cuts across takes the usual route, at 3 paces a step" {
  var game = game_with_a_hauler()
  expect_walk(edit game, "go watchtower", "You walk to 51,23.", "51,23, with 17 paces")
}

test "whoever sets a relic down walks as before, even over a dune" {
  var game = game_with_a_hauler()
  game.play_all("ann", ["e 2", "drop"])
  expect_walk(edit game, "n 2", "You walk to 46,19.", "46,19, with 32 paces")
  expect_walk(edit game, "go 50 21", "You walk to 50,21.", "50,21, with 26 paces")
}

test "deep sand stops a hauler, who still gets out of the room and keeps their unspent paces" {
  var game = game_with_a_hauler()
  expect_walk(
    edit game,
    "w",
    "The sand at 43,21 is too deep for the relic.",
    "44,21, with 40 paces",
  )
  expect_walk(
    edit game,
    "e 7",
    "The sand at 50,21 is too deep for the relic.",
    "49,21, with 25 paces",
  )
}

test "a hauler who can't pay for a step stops for breath, unless it's also too deep" {
  var game = game_with_a_hauler()
  game.play_all("ann", ["e 5", "w 4"])
  stuck = "49,21, with 1 pace"
  expect_walk(edit game, "e 4", "You walk to 49,21.", stuck)
  expect_walk(edit game, "s 2", "You stop for breath, 2 paces short of 49,23.", stuck)
  expect_walk(edit game, "e", "The sand at 50,21 is too deep for the relic.", stuck)
}

test "a fence cuts a pass through a dune" {
  var game = game_with_a_hauler()
  game.join("bo")
  has_pass = each(false, true)
  if has_pass { game.play_all("bo", ["go 42 20", "fence"]) }

  game.pass_hours(6)
  outcome = if has_pass { "You walk to 41,21." } else { "The sand at 43,21 is too deep" }
  expect game.play("ann", "w 3").starts_with(outcome)
}

// ## A plain model of the relics' rules, which takes the sand, atlas and rooms from the game

data Walker { spot: Spot, paces: Int = 40, idle_hours: Int = 0, load: Building? }

data Model {
  walkers: Map<Name, Walker> = Map(),
  emptied: Set<Building> = Set(),
  dropped: Map<Building, Spot> = Map(),
  home: Map<Building, Name> = Map(),
}

// Returns the reply's first line.
fn Walker.walk(edit self, goal: Spot, now: World) -> Text {
  while @spot != goal {
    (east, south) = ((goal.x - @spot.x + 96) % 64 - 32, (goal.y - @spot.y + 48) % 32 - 16)
    next = if east.abs() > south.abs() {
      grid.wrapped(@spot.x + east.sign(), @spot.y)
    } else {
      grid.wrapped(@spot.x, @spot.y + south.sign())
    }

    if @load is not none and now.desert.sand.depth(next) > 3 {
      return "The sand at {next.label()} is too deep for the relic."
    }

    cost = if @load is none or now.atlas.streets.any(street => street.has(next)) { 1 } else { 3 }
    if cost > @paces {
      left = (east.abs() + south.abs()).with_noun("pace", "paces")
      return "You stop for breath, {left} short of {goal.label()}."
    }

    @spot = next
    @paces -= cost
  }

  "You walk to {goal.label()}."
}

// These two return none for a refusal.
fn Model.take_up(edit self, name: Name, now: World) -> Text? {
  edit walker = @walkers[name]
  if walker.load is not none { return none }
  if now.underground.get(name) is some(room) {
    if room is :watchtower or not @emptied.add(room) { return none }
    walker.load = room
  } else if now.desert.sand.depth(walker.spot) <= 3 {
    here = @dropped.keys().filter(relic => @dropped[relic] == walker.spot)
    walker.load = here.min_by(relic => relic.title())
  }

  taken = try walker.load
  _ = @dropped.swap_remove(taken)
  "You take up the {taken.title()} relic."
}

fn Model.drop(edit self, name: Name, now: World) -> Text? {
  room = now.underground.get(name)
  if room is not none and room != :watchtower { return none }
  relic = try @walkers[name].load.take()
  if room is none {
    @dropped[relic] = @walkers[name].spot
    return "You set down the {relic.title()} relic."
  }

  @home[relic] = name
  "The {relic.title()} relic is home."
}

// Returns the news of relics.
fn Model.pass_hour(edit self) -> List<Text> {
  var told = List<Text>()
  for name, edit walker in @walkers {
    walker.paces = min(walker.paces + 8, 40)
    walker.idle_hours += 1
    if walker.idle_hours == 73 and walker.load.take() is some(relic) {
      @dropped[relic] = walker.spot
      told.push("{name} has left the {relic.title()} relic at {walker.spot.label()}.")
    }
  }

  told
}

fn Model.page(self, now: World) -> Text {
  var lines = List<Text>()
  for room, find in now.atlas.finds {
    if room is :watchtower or @emptied.has(room) { continue }
    lines.push("{room.title()}: in its room at {find.door.label()}")
  }

  for name, walker in @walkers {
    relic = walker.load else continue
    lines.push("{relic.title()}: hauled by {name}, at {walker.spot.label()}")
  }

  for relic, spot in @dropped {
    status = if now.desert.sand.depth(spot) > 3 { "buried" } else { "lying" }
    lines.push("{relic.title()}: {status} at {spot.label()}")
  }

  for relic, name in @home { lines.push("{relic.title()}: home, brought by {name}") }
  lines.sort()
  lines.insert(0, "{@home.size} of the 19 relics are home.")
  lines.join("\n")
}

// Does the same in the game and the model, and compares them.
fn Model.check(edit self, edit game: Game, name: Name, action: protocol.Action) {
  before = game.world()
  reply: Text? = game.act(name, action) catch _ { none }
  told: Text? = reply.map(text => "{text.cut('\n').0}")
  match action {
    :go(:spot(goal)) => expect told == @walkers[name].walk(goal, before)
    :take_relic => expect told == @take_up(name, before)
    :drop_relic => expect told == @drop(name, before)
    else => {}
  }

  if told is not none { @walkers[name].idle_hours = 0 }
  explorer = game.state.explorer(name)
  expect explorer.spot == @walkers[name].spot
  expect explorer.paces_at(before.desert.hour) == @walkers[name].paces
  expect game.play(name, "relics") == @page(game.world())
}

fn Model.check_hour(edit self, edit game: Game) {
  heard = heard_by(edit game, "ann", (edit now) => now.pass_hours(1))
  expect heard.filter(item => item.contains("relic")).sorted() == @pass_hour().sorted()
  expect game.play("ann", "relics") == @page(game.world())
}

type Player = ann | bo | cy
type Door = Building where it is :dyeworks | :kiln | :watchtower

type Step =
  | stride(Direction, Stride)
  | visit(Door)
  | follow(Player)
  | take_up
  | drop
  | fence
  | rest
  | sleep

test "hauling agrees with a plain model" (steps: [(Player, Step); 24]) {
  set_time_limit(120s)
  var game = game_at_the_dyeworks(), model = Model {}
  for name in ["bo", "cy"] { game.join(name) }
  game.play_all("bo", ["go 57 20", "fence", "go 54 20", "fence", "go 57 23"])
  game.pass_hours(12)
  for player in Player.all {
    model.walkers[player.name] = Walker { spot: game.state.explorer(player.name).spot, load: none }
    for action in [protocol.Action.leave, :enter, :take_relic] {
      model.check(edit game, player.name, action)
    }
  }

  for (player, step) in steps {
    name: Name = player.name
    match step {
      :stride(direction, paces) =>
        model.check(edit game, name, :go(:spot(model.walkers[name].spot.moved(direction, paces))))
      :visit(building) => {
        model.check(edit game, name, :go(:spot(game.city.door(building))))
        model.check(edit game, name, :enter)
      }
      :follow(other) => {
        model.check(edit game, name, :go(:spot(model.walkers[other.name].spot)))
        model.check(edit game, name, :take_relic)
      }
      :take_up => model.check(edit game, name, :take_relic)
      :drop => model.check(edit game, name, :drop_relic)
      :fence => model.check(edit game, name, :fence)
      :rest => model.check_hour(edit game)
      :sleep => for _ in 0..36 { model.check_hour(edit game) }
    }
  }
}

// These tests run the real main on a simulated network, disk and clock.
import random
import tasks
import server/scenarios { checkpoint, power_loss, send_sigterm, start, wait, write_bytes }
import ./city { disguised }
import ./games { new_game }
import ./grid
import ./world { with_city, World }

with scenarios

fn with_server(scenario: fn()) {
  scenarios.run(main, settings: ["--listen", "127.0.0.1:8090", "--seed", "1"], scenario)
}

// Sends a line on the named connection, which stays open, and returns what comes back.
fn send(connection: Str, line: Str) -> Text {
  write_bytes(connection, "{line}\n", 2s).bytes().utf8_lossy()
}

fn receive(connection: Str) -> Text { write_bytes(connection, "", 200ms).bytes().utf8_lossy() }

// Joins on a connection of the same name, and returns the line that signs in again.
fn join(name: Str) -> Text {
  reply = send(name, "join {name}")
  rest = reply.cut_text("keep this line: ").1 else panic("couldn't join")
  rest.cut('\n').0
}

test "an explorer's key still works after a power failure, and no other does" {
  with_server(() => {
    resume = join("ann")
    power_loss()
    start([])
    expect send("later", "resume {"0".repeat(32)}").contains("! No explorer has that key.")
    expect send("later", "join ANN").contains("! That name is taken.")
    expect send("later", resume).starts_with("Welcome back, ann.")
  })
}

test "a name is only letters" {
  with_server(() => {
    for name in ["", "a", "two words", "a\u{1b}b", "abcdefghijklmnopq"] {
      expect send("new", "join {name}").contains("! A name is")
    }
  })
}

test "of those who ask for a name at once, one gets it" {
  with_server(() => {
    replies = simulate(only: [], () => tasks.map_index(3, i => send("client-{i}", "join ann")))
    expect replies.count(reply => reply.contains("Welcome, ann.")) == 1
    expect replies.count(reply => reply.contains("! That name is taken.")) == 2
  })
}

test "a stranger's line closes the connection, and the lines after it aren't run" {
  with_server(() => {
    expect write_bytes("stranger", "EHLO there\njoin ann\n", 1s).is_closed()
    expect send("ann", "join ann").contains("Welcome, ann.")
  })
}

test "a shutdown says goodbye, and doesn't wait for an idle player" {
  with_server(() => {
    _ = send("ann", "help")
    since = checkpoint()
    send_sigterm()
    expect since.exit_codes() == [0]
    expect checkpoint().at - since.at < 1000
    expect receive("ann") == "! The server is stopping. Goodbye.\n\n"
  })
}

test "hours pass by themselves, and a restart loses neither them nor a walk" {
  with_server(() => {
    resume = join("ann")
    expect send("ann", "dig").starts_with("! That isn't a command.")
    wait(16s)
    walked = send("ann", "e 3")
    expect walked.contains("Day 1, 03:00.")

    power_loss()
    start([])
    _ = send("later", resume)
    expect send("later", "look") == walked.cut('\n').1
    expect write_bytes("later", "quit\r\n", 1s).is_closed()
  })
}

test "of those who fence one spot at once, one succeeds" {
  with_server(() => {
    names = ["ann", "bo", "cy"]
    for name in names { _ = join(name) }
    replies = simulate(only: [], () => tasks.map(names, name => send(name, "fence")))
    expect replies.count(reply => reply.starts_with("You plant a fence.")) == 1
    expect replies.count(reply => reply.starts_with("! Somebody else's fence")) == 2
  })
}

test "whatever fails, a fence that was confirmed still stands" {
  with_server(() => {
    resume = join("ann")
    reply = simulate(() => send("ann", "fence"))
    later = send("later", resume)
    expect later.contains("Welcome back")
    if reply.contains("You plant a fence.") { expect later.contains("Your fence at") }
    if reply.contains("it didn't happen") { expect not later.contains("Your fence at") }
  })
}

// Waits an hour at a time, and returns all the news up to and including the line that's wanted.
fn await_news(connection: Str, wanted: Str) -> Text {
  var heard = ""
  for _ in 0..72 {
    wait(5s)
    heard += receive(connection)
    if heard.contains(wanted) { return heard }
  }

  panic("the news never came")
}

test "a discovery is told to everyone, and an escape only to whoever made it" {
  with_server(() => {
    resume = join("ann")
    _ = join("bo")
    while not send("ann", "enter").contains("You are inside") { wait(5s) }
    _ = send("ann", "copy")
    expect receive("bo").ends_with("* ann has copied the walls of the Watchtower.\n")

    // A fence on the tower makes the sand drift over it. The other has a street in its wake.
    for line in ["fence", "go 45 20", "fence"] { _ = send("bo", line) }
    heard_by_bo = await_news("bo", "has blown down")
    heard_by_ann = receive("ann")
    for heard in [heard_by_ann, heard_by_bo] { expect heard.contains("* bo has charted") }

    expect heard_by_ann.contains(
      "* Sand pours into the Watchtower. You scramble out just in time.\n"
    )
    expect heard_by_bo.count("has swept its ground bare") == 2
    expect not heard_by_ann.contains("Your fence") and not heard_by_bo.contains("You scramble")

    power_loss()
    start([])
    _ = send("later", resume)
    expect send("later", "news").contains("You scramble out")
  })
}

test "when two copy a room at once, its inscriptions go into the atlas once" {
  with_server(() => {
    names = ["ann", "bo"]
    for name in names {
      _ = join(name)
      while not send(name, "enter").contains("You are inside") { wait(5s) }
    }

    replies = simulate(only: [], () => tasks.map(names, name => send(name, "copy")))
    expect replies.count(reply => reply.contains("You copy into the atlas")) == 1
    expect replies.count(reply => reply.contains("nothing on these walls")) == 1
  })
}

test "whatever fails, a copy that anyone heard of stays in the atlas" {
  with_server(() => {
    resume = join("ann")
    _ = join("bo")
    while not send("ann", "enter").contains("You are inside") { wait(5s) }
    heard = simulate(() => send("ann", "copy") + receive("bo"))

    _ = send("later", resume)
    page = send("later", "atlas")
    expect page.contains("The atlas has")
    if heard.contains("You copy") or heard.contains("has copied") {
      expect page.contains("possible site")
    }
  })
}

// All that a server with this world sends in the README's walkthrough, and to a stranger.
fn transcript(buried: World) -> Text {
  var heard = ""
  scenarios.run(
    () => serve_world(buried) catch _ { 1 },
    settings: ["--listen", "127.0.0.1:8090"],
    () => {
      welcome = send("ann", "join ann")
      resume = (welcome.cut_text("keep this line: ").1 else panic("couldn't join")).cut('\n').0
      heard += welcome.replace(resume, "resume KEY")
      for line in ["help", "join ann", "resume 0", "dig"] { heard += send("stranger", line) }
      for line in ["go mint", "copy", "dig", "enter", "copy", "go 45 20", "enter", "fence"] {
        heard += send("ann", line)
      }

      heard += await_news("ann", "has found the Dyeworks")
      for line in [resume, "news", "quit"] { heard += send("later", line) }
    },
  )

  heard
}

fn serve_world(buried: World) -> u8 {
  with saved_state.Store = database.open_in("data", saved_state.Options {}) {
    database.change(rules.no_caller(), (state, _) => state.save_world(buried))
    database.upkeep().run(() => serve(cli.read<Options>("dunes").listen, 5s))
  }

  0
}

test "a server sends the same bytes, wherever the undiscovered part of its city lies" {
  var game = new_game(1), rng = random.new(0)
  real = game.world()
  for line in ["enter", "copy", "go 45 20", "fence"] { _ = game.play("ann", line) }
  var deep = grid.all_spots()
  for _ in 0..24 {
    sand = game.world().desert.sand
    deep.retain(spot => sand.depth(spot) > 2)
    game.pass_hours(1)
  }

  twin = with_city(real, disguised(game.city, game.world().atlas, deep, edit rng))
  expect twin != real and transcript(twin) == transcript(real)
}

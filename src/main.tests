// These tests run the real main on a simulated network, disk and clock.
import random
import tasks
import server/scenarios {
  checkpoint, count_writes_containing, power_loss, send_sigterm, set_disk_fault, start, wait,
  write_bytes, write_bytes_until,
}
import ./city { disguised }
import ./games { new_game }
import ./grid
import ./world { with_city, World }

with scenarios

// With an hour this long the game stands still, so that long waits are cheap.
const endless_hour = "100h"

// Without `hour`, an hour takes as long as it does by default.
fn with_server(seed: Str = "1", hour: Str? = none, scenario: fn()) {
  var settings: List<Str> = ["--listen", "127.0.0.1:8090", "--seed", seed]
  if hour is some(length) { settings.extend(["--hour", length]) }
  scenarios.run(main, settings: settings, scenario)
}

// Sends a line on the named connection, which stays open, and returns what comes back.
fn send(connection: Str, line: Str) -> Text {
  write_bytes(connection, "{line}\n", 2s).bytes().utf8_lossy()
}

fn receive(connection: Str) -> Text { write_bytes(connection, "", 200ms).bytes().utf8_lossy() }

// Joins on a connection of the same name, and returns the line that signs in again.
fn join(name: Str) -> Text { resume_line_in(send(name, "join {name}")) }

fn resume_line_in(welcome: Str) -> Text {
  rest = welcome.cut_text("keep this line: ").1 else panic("couldn't join")
  rest.cut('\n').0
}

fn wait_until(connection: Str, time: Str) {
  while not send(connection, "look").contains(time) { wait(1s) }
}

fn enter_once_open(connection: Str) {
  while not send(connection, "enter").contains("You are inside") { wait(5s) }
}

// The power fails, the server starts again, and the player signs in on the connection "later".
fn resume_after_power_loss(resume: Str) {
  power_loss()
  start([])
  expect send("later", resume).contains("Welcome back")
}

test "an explorer's key still works after a power failure, and no other does" {
  with_server(() => {
    resume = join("ann")
    power_loss()
    start([])
    expect send("later", "resume {"0".repeat(32)}").contains("! No explorer has that key.")
    expect send("later", "join ANN").contains("! That name is taken.")
    expect send("later", resume).starts_with("Welcome back, ann.")
  })
}

test "a name is only letters" {
  with_server(() => {
    for name in ["", "a", "two words", "a\u{1b}b", "abcdefghijklmnopq"] {
      expect send("new", "join {name}").contains("! A name is")
    }
  })
}

test "of those who ask for a name at once, one gets it" {
  with_server(() => {
    replies = simulate(only: [], () => tasks.map_index(3, i => send("client-{i}", "join ann")))
    expect replies.count(reply => reply.contains("Welcome, ann.")) == 1
    expect replies.count(reply => reply.contains("! That name is taken.")) == 2
  })
}

test "a stranger's line closes the connection, and the lines after it aren't run" {
  with_server(() => {
    expect write_bytes("stranger", "EHLO there\njoin ann\n", 1s).is_closed()
    expect send("ann", "join ann").contains("Welcome, ann.")
  })
}

test "`?` is short for `help`, and `l` and an empty line for `look`" {
  with_server(hour: endless_hour, () => {
    _ = join("ann")
    for (short, command) in [("?", "help"), ("l", "look"), ("", "look")] {
      reply = send("ann", short)
      expect reply == send("ann", command) and not reply.starts_with("!")
    }
  })
}

test "a fence at another spot is refused, and so is a walk of 0 or 16 paces" {
  with_server(hour: endless_hour, () => {
    _ = join("ann")
    expect send("ann", "fence 45 20")
      == "! A fence goes where you stand. Walk there, and type: fence\n\n"
    expect not send("ann", "look").contains("Your fence")
    for line in ["n 0", "n 16"] {
      expect send("ann", line) == "! Walk 1 to 15 paces that way, or type: go X Y\n\n"
    }
  })
}

test "a shutdown says goodbye, and doesn't wait for an idle player" {
  with_server(() => {
    _ = send("ann", "help")
    since = checkpoint()
    send_sigterm()
    expect since.exit_codes() == [0]
    expect checkpoint().at - since.at < 1000
    expect receive("ann") == "! The server is stopping. Goodbye.\n\n"
  })
}

test "hours pass by themselves, and a restart loses neither them nor a walk" {
  with_server(() => {
    resume = join("ann")
    expect send("ann", "dig").starts_with("! That isn't a command.")
    wait(16s)
    walked = send("ann", "e 3")
    expect walked.contains("Day 1, 03:00.")

    resume_after_power_loss(resume)
    expect send("later", "look") == walked.cut('\n').1
    expect write_bytes("later", "quit\r\n", 1s).is_closed()
  })
}

test "of those who fence one spot at once, one succeeds" {
  with_server(() => {
    names = ["ann", "bo", "cy"]
    for name in names { _ = join(name) }
    replies = simulate(only: [], () => tasks.map(names, name => send(name, "fence")))
    expect replies.count(reply => reply.starts_with("You plant a fence.")) == 1
    expect replies.count(reply => reply.starts_with("! Somebody else's fence")) == 2
  })
}

test "whatever fails, a fence that was confirmed still stands" {
  with_server(() => {
    resume = join("ann")
    reply = simulate(() => send("ann", "fence"))
    later = send("later", resume)
    expect later.contains("Welcome back")
    if reply.contains("You plant a fence.") { expect later.contains("Your fence at") }
    if reply.contains("it didn't happen") { expect not later.contains("Your fence at") }
  })
}

// Waits an hour at a time, and returns all the news up to and including the line that's wanted.
fn await_news(connection: Str, wanted: Str) -> Text {
  var heard = ""
  for _ in 0..72 {
    wait(5s)
    heard += receive(connection)
    if heard.contains(wanted) { return heard }
  }

  panic("the news never came")
}

test "a discovery is told to everyone, and an escape only to whoever made it" {
  with_server(() => {
    resume = join("ann")
    _ = join("bo")
    enter_once_open("ann")
    _ = send("ann", "copy")
    expect receive("bo").ends_with("* ann has copied the walls of the Watchtower.\n")

    // A fence on the tower makes the sand drift over it. The other has a street in its wake.
    for line in ["fence", "go 45 20", "fence"] { _ = send("bo", line) }
    heard_by_bo = await_news("bo", "has blown down")
    heard_by_ann = receive("ann")
    for heard in [heard_by_ann, heard_by_bo] { expect heard.contains("* bo has charted") }

    expect heard_by_ann.contains(
      "* Sand pours into the Watchtower. You scramble out just in time.\n"
    )
    expect heard_by_bo.count("has swept its ground bare") == 2
    expect not heard_by_ann.contains("Your fence") and not heard_by_bo.contains("You scramble")

    resume_after_power_loss(resume)
    expect send("later", "news").contains("You scramble out")
  })
}

test "`news` has an explorer's own item before a later public one, also after a power failure" {
  with_server(() => {
    resume = join("ann")
    _ = send("ann", "go 45 20\nfence")
    wait_until("ann", "Day 1, 08:00")
    _ = send("ann", "go dyeworks\nenter\ncopy")
    swept = "Day 1, 08:00: Your fence at 45,20 has swept its ground bare.\n"
    copied = "Day 1, 08:00: ann has copied the walls of the Dyeworks.\n"
    expect send("ann", "news").ends_with("{swept}{copied}\n")

    resume_after_power_loss(resume)
    expect send("later", "news").ends_with("{swept}{copied}\n")
    _ = join("bo")
    page = send("bo", "news")
    expect page.contains(copied) and not page.contains(swept)
  })
}

test "a newcomer finds the open door in sight of the camp, and hears of it as everyone does" {
  with_server(() => {
    _ = join("ann")
    for line in ["go 57 20", "fence", "go 57 5"] { _ = send("ann", line) }
    _ = await_news("ann", "has swept its ground bare")

    welcome = send("bo", "join bo")
    expect welcome.contains("The flue of the Kiln at 57,23 is open.")
    for heard in [welcome, receive("ann")] { expect heard.count("* bo has found the Kiln!") == 1 }
  })
}

test "when two copy a room at once, its inscriptions go into the atlas once" {
  with_server(() => {
    names = ["ann", "bo"]
    for name in names {
      _ = join(name)
      enter_once_open(name)
    }

    replies = simulate(only: [], () => tasks.map(names, name => send(name, "copy")))
    expect replies.count(reply => reply.contains("You copy into the atlas")) == 1
    expect replies.count(reply => reply.contains("nothing on these walls")) == 1
  })
}

test "whatever fails, a copy that anyone heard of stays in the atlas" {
  with_server(() => {
    resume = join("ann")
    _ = join("bo")
    enter_once_open("ann")
    heard = simulate(() => send("ann", "copy") + receive("bo"))

    _ = send("later", resume)
    page = send("later", "atlas")
    expect page.contains("The atlas has")
    if heard.contains("You copy") or heard.contains("has copied") {
      expect page.contains("possible site")
    }
  })
}

// All that a server with this world sends in the README's walkthrough, and to a stranger.
fn transcript(buried: World) -> Text {
  var heard = ""
  scenarios.run(
    () => serve_world(buried) catch _ { 1 },
    settings: ["--listen", "127.0.0.1:8090"],
    () => {
      welcome = send("ann", "join ann")
      resume = resume_line_in(welcome)
      heard += welcome.replace(resume, "resume KEY")
      for line in ["help", "join ann", "resume 0", "dig"] { heard += send("stranger", line) }
      for line in ["go mint", "copy", "dig", "enter", "copy", "go 45 20", "enter", "fence"] {
        heard += send("ann", line)
      }

      heard += await_news("ann", "has found the Dyeworks")
      for line in [resume, "news", "quit"] { heard += send("later", line) }
    },
  )

  heard
}

fn serve_world(buried: World) -> u8 {
  with saved_state.Store = database.open_in("data", saved_state.Options {}) {
    database.change(rules.no_caller(), (state, _) => state.save_world(buried))
    database.upkeep().run(() => serve(cli.read<Options>("dunes").listen, 5s))
  }

  0
}

test "a server sends the same bytes, wherever the undiscovered part of its city lies" {
  var game = new_game(1), rng = random.new(0)
  real = game.world()
  game.play_all("ann", ["enter", "copy", "go 45 20", "fence"])
  var deep = grid.all_spots()
  for _ in 0..24 {
    sand = game.world().desert.sand
    deep.retain(spot => sand.depth(spot) > 2)
    game.pass_hours(1)
  }

  twin = with_city(real, disguised(game.city, game.world().atlas, deep, edit rng))
  expect twin != real and transcript(twin) == transcript(real)
}

// Sends the same line many times at once, and returns how many weren't refused as too fast.
fn flood(connection: Str, line: Str, times: Size) -> Int {
  replies = write_bytes_until(
    connection,
    "{line}\n".repeat(times),
    5s,
    reply => reply.bytes().utf8_lossy().count("\n\n") == times,
  )
    .bytes()
    .utf8_lossy()
  expect replies.count("\n\n") == times
  times - replies.count("! Not so fast. Try again in a second.\n")
}

test "an explorer may make 200 requests at once, and then 20 a second, over all their connections" {
  with_server(() => {
    resume = join("ann")
    _ = join("bo")
    _ = send("ann again", resume)

    since = checkpoint()
    expect flood("ann", "news", 250) == 200
    expect flood("bo", "news", 250) == 200
    wait(Duration.from_ms(2025 - (checkpoint().at - since.at)))
    expect flood("ann again", "news", 250) == 40
  })
}

test "a request that's too fast does nothing, and stops nobody from leaving or quitting for long" {
  with_server(() => {
    resume = join("ann")
    expect send("ann", "enter").contains("You are inside")
    replies = send("ann", "{"news\n".repeat(200)}leave\nquit")
    expect replies.ends_with("! Not so fast. Try again in a second.\n\nGoodbye.\n\n")

    expect send("later", resume).contains("You are inside")
    expect send("later", "leave").starts_with("You are out in the wind.")
  })
}

// A scene's clients all have one address, so test/addresses.py tries a second.
test "an address may try to join 200 times in a day, and can still sign in after that" {
  with_server(hour: endless_hour, () => {
    resume = join("ann")
    tries = send("new", "{"join ann\n".repeat(198)}join bo")
    expect tries.count("! That name is taken.") == 198 and tries.contains("Welcome, bo.")
    expect send("cy", "join cy").contains("! Too many explorers have joined from your address.")
    expect send("cy", resume).starts_with("Welcome back, ann.")

    wait(23h + 59m)
    expect send("too soon", "join cy").contains("! Too many explorers")
    wait(2m)
    expect send("next day", "join cy").contains("Welcome, cy.")
  })
}

fn expect_to_be_dropped_after(connection: Str, silence: Duration) {
  wait(silence - 2s)
  expect not write_bytes(connection, "", 200ms).is_closed()
  wait(2s)
  farewell = write_bytes(connection, "", 200ms)
  expect farewell.bytes().ends_with("! You have been quiet for a long time. Goodbye.\n\n")
  expect farewell.is_closed()
}

test "a stranger is dropped after five minutes of silence, and a player after an hour" {
  with_server(hour: endless_hour, () => {
    _ = join("ann")
    _ = receive("stranger")
    expect_to_be_dropped_after("stranger", 5m)
    expect send("ann", "look").contains("You are at")
    expect_to_be_dropped_after("ann", 1h)
  })
}

test "hearing news doesn't keep a silent player connected" {
  with_server(hour: endless_hour, () => {
    _ = join("ann")
    wait(30m - 500ms)
    _ = send("bo", "join bo\nenter\ncopy")
    expect receive("ann").contains("* bo has copied")
    expect_to_be_dropped_after("ann", 30m)
  })
}

test "a line may have 256 bytes and no more, before signing in and after" {
  with_server(hour: endless_hour, () => {
    if each(false, true) { _ = join("ann") }
    expect not write_bytes("ann", "{"help".pad_end(256)}\n", 1s).is_closed()
    farewell = write_bytes("ann", "{"help".pad_end(257)}\n", 1s)
    expect farewell.bytes() == "! That line is too long. Goodbye.\n\n".bytes
      and farewell.is_closed()
  })
}

test "no hour passes while the server is stopped, or can't save" {
  with_server(() => {
    resume = join("ann")
    send_sigterm()
    wait(1m)
    start([])
    expect send("later", resume).contains("Day 1, 00:00.")

    set_disk_fault(:full)
    wait(21s)
    expect send("later", "look").contains("Day 1, 00:00.")
    set_disk_fault(:ok)
    wait(5s)
    expect send("later", "look").contains("Day 1, 01:00.")
  })
}

test "a key is never saved or logged" {
  with_server(() => {
    since = checkpoint()
    resume = join("ann")
    expect send("later", resume).contains("Welcome back")
    key = resume.trim_prefix("resume ")
    expect key.size == 32 and count_writes_containing(key) == 0 and not since.was_logged(key)
  })
}

test "sites that were seen under 1 foot stay crossed off through new sand and a power failure" {
  with_server(() => {
    resume = join("ann")
    _ = send("ann", "enter\ncopy\ngo 46 20\nfence")
    wait_until("ann", "Day 1, 07:00")
    expect send("ann", "pull").contains("Day 1, 07:00")
    wait_until("ann", "Day 1, 11:00")

    resume_after_power_loss(resume)
    expect send("later", "atlas dyeworks").ends_with("Dyeworks: 11 possible sites, try 44,23\n\n")
  })
}

test "a found entrance is still no other building's site after a power failure" {
  with_server(seed: "16", () => {
    resume = join("ann")
    _ = send("ann", "enter\ncopy\ngo 52 12\nfence")
    wait_until("ann", "Day 1, 05:00")
    pages = send("ann", "atlas\natlas lighthouse")
    expect pages.contains("\nLighthouse: 153 possible sites") and not pages.contains("try 53,12")

    resume_after_power_loss(resume)
    expect send("later", "atlas\natlas lighthouse") == pages
  })
}

// Leaves ann inside the Dyeworks on Day 1 at 08:00, and returns the line that signs her in again.
fn enter_the_dyeworks() -> Text {
  resume = join("ann")
  _ = send("ann", "go 45 20\nfence\ngo 48 20\nfence\ngo 44 21")
  wait_until("ann", "Day 1, 08:00")
  _ = send("ann", "enter")
  resume
}

test "a relic stays where it was after a power failure" {
  with_server(() => {
    resume = enter_the_dyeworks()
    _ = join("bo")
    (by_ann, by_bo, count, place) = each(
      ("take\ns 2\ne 7\nenter\ndrop", "look", 1, "home, brought by ann"),
      ("take\ne 2\ndrop\nn 2", "go 46 21\ntake", 0, "hauled by bo, at 46,21"),
      ("take\ne 2\ndrop", "look", 0, "lying at 46,21"),
    )
    _ = send("ann", by_ann)
    heard = send("bo", by_bo)
    expect heard.count("* ann has brought the Dyeworks relic home.\n") == count

    resume_after_power_loss(resume)
    expect send("later", "relics") == "{count} of the 19 relics are home.\nDyeworks: {place}\n\n"
  })
}

test "of those who take one relic at once, from its room or the ground, one gets it" {
  with_server(() => {
    _ = enter_the_dyeworks()
    is_dropped = each(false, true)
    if is_dropped { _ = send("ann", "take\nleave\ndrop") }
    names = ["ann", "bo", "cy"]
    for name in names[1..] {
      _ = join(name)
      _ = send(name, if is_dropped { "go dyeworks" } else { "go dyeworks\nenter" })
    }

    replies = simulate(only: [], () => tasks.map(names, name => send(name, "take")))
    expect replies.count(reply => reply.starts_with("! ")) == 2
    winner = replies.find_where(reply => reply.starts_with("You take up the Dyeworks relic."))
      else panic("nobody got it")
    expect send("ann", "relics").contains("Dyeworks: hauled by {names[winner]}, at 44,21\n")
  })
}

test "whatever fails, a relic is either home and in the news, or still hauled and in no news" {
  with_server(() => {
    resume = enter_the_dyeworks()
    _ = join("bo")
    _ = send("ann", "take\ngo watchtower\nenter")
    heard = simulate(() => send("ann", "drop") + receive("bo"))

    _ = send("later", resume)
    is_home = send("later", "news").contains("ann has brought the Dyeworks relic home.")
    place = if is_home { "home, brought by ann" } else { "hauled by ann, at 51,23" }
    expect send("later", "relics").contains("Dyeworks: {place}\n")
    if heard.contains("relic is home") or heard.contains("has brought") { expect is_home }
    if heard.contains("it didn't happen") { expect not is_home }
  })
}

// These tests run the real main on a simulated network, disk and clock.
import tasks
import server/scenarios { checkpoint, power_loss, send_sigterm, start, wait, write_bytes }

with scenarios

fn with_server(scenario: fn()) {
  scenarios.run(main, settings: ["--listen", "127.0.0.1:8090", "--seed", "1"], scenario)
}

// Sends a line on the named connection, which stays open, and returns what comes back.
fn send(connection: Str, line: Str) -> Text {
  write_bytes(connection, "{line}\n", 2s).bytes().utf8_lossy()
}

fn receive(connection: Str) -> Text { write_bytes(connection, "", 200ms).bytes().utf8_lossy() }

// Joins on a connection of the same name, and returns the line that signs in again.
fn join(name: Str) -> Text {
  reply = send(name, "join {name}")
  rest = reply.cut_text("keep this line: ").1 else panic("couldn't join")
  rest.cut('\n').0
}

test "an explorer's key still works after a power failure, and no other does" {
  with_server(() => {
    resume = join("ann")
    power_loss()
    start([])
    expect send("later", "resume {"0".repeat(32)}").contains("! No explorer has that key.")
    expect send("later", "join ANN").contains("! That name is taken.")
    expect send("later", resume).starts_with("Welcome back, ann.")
  })
}

test "a name is only letters" {
  with_server(() => {
    for name in ["", "a", "two words", "a\u{1b}b", "abcdefghijklmnopq"] {
      expect send("new", "join {name}").contains("! A name is")
    }
  })
}

test "of those who ask for a name at once, one gets it" {
  with_server(() => {
    replies = simulate(only: [], () => tasks.map_index(3, i => send("client-{i}", "join ann")))
    expect replies.count(reply => reply.contains("Welcome, ann.")) == 1
    expect replies.count(reply => reply.contains("! That name is taken.")) == 2
  })
}

test "a stranger's line closes the connection, and the lines after it aren't run" {
  with_server(() => {
    expect write_bytes("stranger", "EHLO there\njoin ann\n", 1s).is_closed()
    expect send("ann", "join ann").contains("Welcome, ann.")
  })
}

test "a shutdown says goodbye, and doesn't wait for an idle player" {
  with_server(() => {
    _ = send("ann", "help")
    since = checkpoint()
    send_sigterm()
    expect since.exit_codes() == [0]
    expect checkpoint().at - since.at < 1000
    expect receive("ann") == "! The server is stopping. Goodbye.\n\n"
  })
}

test "hours pass by themselves, and a restart loses neither them nor a walk" {
  with_server(() => {
    resume = join("ann")
    expect send("ann", "dig").starts_with("! That isn't a command.")
    wait(16s)
    walked = send("ann", "e 3")
    expect walked.contains("Day 1, 03:00.")

    power_loss()
    start([])
    _ = send("later", resume)
    expect send("later", "look") == walked.cut('\n').1
    expect write_bytes("later", "quit\r\n", 1s).is_closed()
  })
}

test "of those who fence one spot at once, one succeeds" {
  with_server(() => {
    names = ["ann", "bo", "cy"]
    for name in names { _ = join(name) }
    replies = simulate(only: [], () => tasks.map(names, name => send(name, "fence")))
    expect replies.count(reply => reply.starts_with("You plant a fence.")) == 1
    expect replies.count(reply => reply.starts_with("! Somebody else's fence")) == 2
  })
}

test "whatever fails, a fence that was confirmed still stands" {
  with_server(() => {
    resume = join("ann")
    reply = simulate(() => send("ann", "fence"))
    later = send("later", resume)
    expect later.contains("Welcome back")
    if reply.contains("You plant a fence.") { expect later.contains("Your fence at") }
    if reply.contains("it didn't happen") { expect not later.contains("Your fence at") }
  })
}

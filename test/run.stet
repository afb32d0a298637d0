// Tries the built server on real sockets: a crowd of players who use every command, a line that's
// too long, and a kill. It's given the program's path in PROGRAM, and a free port in PORT.
import exec
import net
import settings

const crowd = 150

const commands: List<Text> = [
  "forecast", "fence", "look", "map", "atlas", "atlas watchtower", "news", "help", "leave", "n 2",
]

fn check(is_true: Bool, reply: Str) {
  if is_true { return }
  Console.print(reply)
  panic("that reply is wrong")
}

type Player { socket: net.Conn, unread: Text = "" }

fn Player.new(port: net.Port) -> Player {
  var player = Player { socket: net.connect("127.0.0.1", port) }
  greeting = player.reply()
  check(greeting.starts_with("CITY UNDER THE DUNES"), greeting)
  player
}

fn Player.send(self, line: Str) { @socket.add("{line}\r\n".bytes) }

// The next reply, without the news before it.
fn Player.reply(edit self) -> Text {
  while not @unread.contains("\n\n") {
    @unread += (@socket.next() else panic("the server hung up")).utf8_lossy()
  }

  received = replace(edit @unread, "")
  (reply, rest) = received.cut_text("\n\n")
  @unread = rest else ""
  reply.lines().filter(line => not line.starts_with("* ")).join("\n")
}

fn Player.ask(edit self, line: Str, wanted: Str) -> Text {
  @send(line)
  reply = @reply()
  check(reply.contains(wanted), reply)
  reply
}

fn play_in_a_crowd(port: net.Port) {
  var players = List<Player>()
  for number in 0..crowd {
    var player = Player(port)
    name = number.zero_pad(3).bytes.map(digit => "{Char(digit - '0' + 'a')}").join("")
    _ = player.ask("join {name}", "Welcome")
    _ = player.ask("go {33 + number % 15 * 2} {12 + number / 15 * 2}", "You walk to")
    players.push(player)
  }

  for command in commands {
    for player in players { player.send(command) }
    for edit player in players {
      reply = player.reply()
      check(not reply.starts_with("!"), reply)
    }
  }
}

fn start_server(port: net.Port) -> exec.Child {
  program = Env.get("PROGRAM") else panic("PROGRAM isn't set")
  command =
    exec.any_program(program, ["--listen", "127.0.0.1:{port}", "--seed", "1", "--hour", "500ms"])
  :started(server) = exec.start(command, exec.Start { output: :pipe, error: :inherit })
    else panic("the server didn't start")
  if Exec.stream(server, :output)?.next() is none { panic("the server didn't start") }
  server
}

fn main() {
  port = settings.port("PORT") else panic("PORT isn't set")
  first = start_server(port)
  var ann = Player(port)
  welcome = ann.ask("join ann", "Welcome")
  resume = (welcome.cut_text("this line: ").1 else panic("there's no key")).cut('\n').0
  _ = ann.ask("enter", "You are inside the Watchtower.")
  _ = ann.ask("copy", "The Mint lies north of the Watchtower.")
  play_in_a_crowd(port)
  _ = ann.ask("x".repeat(256), "! That isn't a command.")
  _ = ann.ask("x".repeat(257), "! That line is too long.")
  _ = exec.stop(first, :kill, 10s)

  second = start_server(port)
  ann = Player(port)
  _ = ann.ask(resume, "Welcome back, ann.")
  _ = ann.ask("atlas", "Mint: ")
  if exec.stop(second, :term, 10s) is not :exited(0) { panic("the server didn't stop cleanly") }
}

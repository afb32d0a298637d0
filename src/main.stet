// City Under the Dunes: a game server for plain line-by-line clients. README.md says how to play.
import cli
import net
import system
import tasks
import server/listener
import server/rules
import server/saved_state
import ./hourly
import ./secrecy  // so that its claims are proved
import ./state { database }
import ./talk

type HourLength = Duration where it >= 10ms, "has to be 10ms or more"

data Options is cli.Cli {
  listen: net.Address,    // where players connect
  data: cli.File?,        // the folder that holds the game (data by default)
  seed: u64?,             // which city a new game gets (a random one by default)
  hour: HourLength = 5s,  // how long an hour of the game takes
}

// An hour that can't be saved doesn't pass, and nor does time while the server is stopped.
fn keep_time(hour: Duration) {
  while tasks.sleep(hour) is :woke {
    database.change(rules.no_caller(), (state, _) => hourly.pass_hour(edit state)) catch e {
      if not tasks.is_canceled() { Log.line("can't save an hour: {e}") }
    }
  }
}

fn serve(address: net.Address, hour: Duration) {
  has_listened = listener.serve(
    address.host,
    address.port,
    talk.options,
    port => Console.line("listening on {address.line_with_port(port)}"),
    connection => talk.handle_connection(edit connection),
    talk.send_goodbye,
    background: () => keep_time(hour),
  )
  if not has_listened { tasks.quit(1) }
}

fn main() {
  system.private_file_modes()
  options = cli.read<Options>("dunes")
  folder: Path = options.data?.path() else "data"
  with saved_state.Store = database.open_in(folder, saved_state.Options {}) {
    seed = options.seed else Random.bytes(8).load_le64(0)
    database.change(rules.no_caller(), (state, _) => state.begin(seed))
    database.upkeep().run(() => serve(options.listen, options.hour))
  }
}

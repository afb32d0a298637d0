// Handles one connection. A reply ends with an empty line, and is sent once its change is on disk.
import error
import net
import server/listener
import server/rate
import server/rules
import ./actions
import ./explorers { Name }
import ./look_pages
import ./news { Bookmark }
import ./protocol
import ./queries
import ./refusal { Refusal }
import ./sign_in
import ./state { database }

const max_line_size = 256
const signed_in_idle_timeout = 1h
const requests = rate.Rate { name: "requests", n: 20, burst: 200 }

pub const options: listener.Options = listener.Options {
  idle_timeout: 5m,
  shutdown_timeout: 4s,
  files_per_connection: 0,
  memory_per_connection: 256 << 10,
}

const greeting = """
  CITY UNDER THE DUNES
  A city lies under this sand, and there is far too much of it to dig.
  Type: join NAME    or, if you have been here before: resume KEY
  """

pub fn handle_connection(edit connection: listener.Connection) {
  reply(edit connection, greeting)
  (name, bookmark) = admit(edit connection) else return
  connection.idle_timeout = signed_in_idle_timeout
  reply(
    edit connection,
    "{look_pages.look(database.state(), name)}\nType help to learn how to play.",
  )
  play(edit connection, name, bookmark)
}

fn play(edit connection: listener.Connection, name: Name, start: Bookmark) {
  var bookmark = start
  loop {
    line = read_line_and_send_news(edit connection, name, edit bookmark)
    answer = respond(name, line.utf8_lossy()) catch e {
      match e {
        Refusal(refusal) => "! {refusal.message}"
        error.Error(failure) => report_unsaved(failure)
      }
    }

    reply(edit connection, answer else return reply(edit connection, "Goodbye."))
  }
}

// News only goes out between replies.
fn read_line_and_send_news(
  edit connection: listener.Connection,
  name: Name,
  edit bookmark: Bookmark,
) -> List<u8> {
  loop {
    connection.send(take_news(name, edit bookmark))
    more = database.watch(state => state.news.end_for(name) != bookmark) catch e {
      Log.line("can't watch for news: {e}")
      fail listener.EndReason.aborted
    }

    connection.mark_idle()
    return connection.read_line_or(max_line_size, more.key, () => more.is_due()) else continue
  }
}

fn take_news(name: Name, edit bookmark: Bookmark) -> Text {
  saved = database.state()
  unread = saved.news.since(name, bookmark)
  bookmark = saved.news.end_for(name)
  unread.map(item => "* {item.text}\n").join("")
}

// Returns none if the player is leaving.
fn respond(name: Name, line: Str) -> Text? {
  request = protocol.parse(line)
  if request is not :quit and not rate.spend(requests, name, 1) { fail Refusal.too_fast }
  match request {
    :query(query) => queries.run(database.state(), name, query)
    :action(action) =>
      database.change(rules.no_caller(), (state, _) => actions.run(edit state, name, action))
    :quit => none
  }
}

// Returns who the player is and where their news starts, or none if the connection should end.
fn admit(edit connection: listener.Connection) -> (Name, Bookmark)? {
  loop {
    connection.mark_idle()
    line = connection.read_line(max_line_size).utf8_lossy().lower_ascii()
    {
      match line.words().list() {
        [] => {}
        ["join", word] => {
          name = Name.of(word) else fail Refusal.bad_name
          bookmark = database.state().news.end_for(name)  // Joining can itself make news.
          key = sign_in.join(name, connection.source())
          connection.send("Welcome, {name}. To come back, keep this line: resume {key}\n")
          return (name, bookmark)
        }
        ["resume", key] => {
          name = sign_in.resume(key, connection.socket)
          connection.send("Welcome back, {name}.\n")
          return (name, database.state().news.end_for(name))
        }
        ["join", ..] => fail Refusal.bad_name
        ["resume", ..] => fail Refusal.wrong_key
        ["help"] => reply(edit connection, greeting)
        // The client may be speaking another protocol, so its later lines mustn't be run.
        else => {
          reply(edit connection, "! Begin with join NAME or resume KEY. Goodbye.")
          return none
        }
      }
    } catch e {
      match e {
        Refusal(refusal) => reply(edit connection, "! {refusal.message}")
        error.Error(failure) => reply(edit connection, report_unsaved(failure))
        listener.EndReason(reason) => fail reason
      }
    }
  }
}

fn reply(edit connection: listener.Connection, text: Str) { connection.send("{text}\n\n") }

fn report_unsaved(failure: error.Error) -> Text {
  Log.line("can't save a change: {failure}")
  if failure.had_no_effect() {
    return "! That couldn't be saved, so it didn't happen. Try again later."
  }

  "! That may not have been saved. Check before you try again."
}

pub fn send_goodbye(socket: net.Conn, reason: listener.EndReason) {
  farewell = match reason {
    :full => "The server is full."
    :draining => "The server is stopping."
    :idle => "You have been quiet for a long time."
    :too_long => "That line is too long."
    :stopped(_) | :closed | :aborted => return
  }

  _ = Net.write(socket, "! {farewell} Goodbye.\n\n")
}

// Handles one console's connection. A command gets its reply, and consoles are shown its change,
// only once the store has saved it. The exception is the speed, which is only kept in memory.
import error
import net
import tasks
import server/listener
import server/rules
import ./commands
import ./mirror { Mirror }
import ./protocol
import ./refusal { Refusal }
import ./team { Member, Team }
import ./timeline { database }

const max_line_size = 512
const time_to_sign_in = 60s

pub const options: listener.Options = listener.Options {
  idle_timeout: time_to_sign_in,
  request_read_timeout: time_to_sign_in,  // This is for every line, so it includes the first.
  shutdown_timeout: 4s,
  files_per_connection: 0,
  memory_per_connection: 2 << 20,  // Each has a mirror of the timeline, which may be full.
}

pub fn handle_connection(edit connection: listener.Connection, members: Team) {
  member = sign_in(edit connection, members) else return
  connection.idle_timeout = forever  // A console may only watch. TCP keepalive drops a dead one.
  var mirror = Mirror.new()
  loop {
    update = mirror.catch_up(database.state())
    connection.send(update)
    connection.flush()  // If more commands are queued, output would otherwise wait for their saves.
    news = database.watch(state => mirror.is_behind(state)) catch e {
      Log.line("can't watch the timeline: {e}")
      fail listener.EndReason.aborted
    }

    connection.mark_idle()  // A shutdown doesn't wait for a connection that is between requests.
    line = connection.read_line_or(max_line_size, news.key, () => news.is_due()) else continue
    if not line.trim().is_empty() { connection.send("{reply_to(member, line)}\n") }
  }
}

// A stranger gets one line, since they may be guessing tokens or speaking some other protocol.
fn sign_in(edit connection: listener.Connection, members: Team) -> Member? {
  connection.mark_idle()

  // The listener's own limits start again at the line's first byte.
  line = tasks.limit_waits(time_to_sign_in, () => connection.read_line(max_line_size))
  token = protocol.parse_login(line) else {
    connection.send("BYE begin with LOGIN and your token\n")
    return none
  }

  match members.identify(connection.socket, token) {
    :valid(member) => {
      connection.send("OK {member.name} {member.role.name}\n")
      return member
    }
    :invalid => connection.send("BYE wrong token\n")
    :try_later => connection.send("BYE too many wrong tokens, so try later\n")
  }

  none
}

fn reply_to(member: Member, line: [u8]) -> Text {
  command = protocol.parse_command(line) else return "ERR syntax the commands are {protocol.usage}"
  database.change(
    rules.no_caller(),
    (state, _) => commands.run(edit state, member, command),
  ) catch e {
    match e {
      Refusal(reason) => "ERR {reason.explain()}"
      error.Error(failure) => reply_to_failed_save(failure)
    }
  }
}

fn reply_to_failed_save(failure: error.Error) -> Text {
  Log.line("can't save a command: {failure}")
  if failure.had_no_effect() {
    "ERR unsaved the server couldn't save that, and nothing has changed"
  } else {
    "ERR unsure the server may or may not have saved that"
  }
}

pub fn send_goodbye(socket: net.Conn, reason: listener.EndReason) {
  goodbye = match reason {
    :full => "BYE the server is full\n"
    :draining => "BYE the server is stopping\n"
    :idle => "BYE timed out\n"
    :too_long => "BYE that line is too long\n"
    :stopped(_) | :closed | :aborted => return
  }

  _ = Net.write(socket, goodbye)
}

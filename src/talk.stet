// Handles one console's connection. A command gets its reply only once it's safely on disk.
import error
import net
import server/listener
import server/rules
import ./protocol { Command }
import ./refusal { Refusal }
import ./timeline { database }

const max_line_size = 512

pub const options: listener.Options = listener.Options {
  request_read_timeout: 30s,
  shutdown_timeout: 4s,
  files_per_connection: 0,
}

pub fn handle_connection(edit connection: listener.Connection) {
  loop {
    connection.mark_idle()  // A shutdown doesn't wait for a connection that is between requests.
    line = connection.read_line(max_line_size)

    // A bad line closes the connection, since the client may be speaking some other protocol.
    command = protocol.parse_command(line) else return connection.send("ERR syntax\n")
    connection.send("{reply_to(command)}\n")
  }
}

fn reply_to(command: Command) -> Text {
  :add(at, action) = command
  database.change(rules.no_caller(), (state, _) => "OK {state.add_step(at, action)}") catch e {
    match e {
      Refusal(reason) => "ERR {reason.explain()}"
      error.Error(failure) => reply_to_failed_save(failure)
    }
  }
}

fn reply_to_failed_save(failure: error.Error) -> Text {
  Log.line("can't save a command: {failure}")
  if failure.had_no_effect() {
    "ERR unsaved the server couldn't save that, and nothing has changed"
  } else {
    "ERR unsure the server may or may not have saved that"
  }
}

pub fn send_goodbye(socket: net.Conn, reason: listener.EndReason) {
  goodbye = match reason {
    :full => "BYE the server is full\n"
    :draining => "BYE the server is stopping\n"
    :idle => "BYE timed out\n"
    :too_long => "BYE that line is too long\n"
    :stopped(_) | :closed | :aborted => return
  }

  _ = Net.write(socket, goodbye)
}

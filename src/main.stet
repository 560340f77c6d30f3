// TOKENS=NAME:TOKEN,... timeline --listen HOST:PORT --instructor NAME [--data DIR]
//
// Keeps the shared plan for a rehearsal with a distant spacecraft. README.md has the protocol.
import cli
import net
import system
import tasks
import server/listener
import server/saved_state
import ./secrecy
import ./talk
import ./team { Team }
import ./ticker
import ./timeline { database }

// The timeline only changes by a member's command, or by a tick of the clock.
claim never uses saved_state.Database.change except [talk.reply_to, ticker.pass]

data Options {
  listen: net.Address,     // where consoles connect
  instructor: List<Text>,  // who in TOKENS is an instructor
  data: cli.File?,         // the folder that holds this rehearsal (data by default)
}

Options is cli.Cli { instructor as "--instructor" }

fn serve(address: net.Address, members: Team) {
  has_listened = listener.serve(
    address.host,
    address.port,
    talk.options,
    port => Console.line("listening on {address.line_with_port(port)}"),
    connection => talk.handle_connection(edit connection, members),
    talk.send_goodbye,
    background: ticker.run,
  )
  if not has_listened { tasks.quit(1) }
}

fn main() {
  system.private_file_modes()  // so that this machine's other users can't read what it saves
  options = cli.read<Options>("timeline")
  members = team.from_env(options.instructor)
  folder: Path = options.data?.path() else "data"
  with saved_state.Store = database.open_in(folder) {
    database.upkeep().run(() => serve(options.listen, members))
  }
}

// replay --listen HOST:PORT [--data DIR]
//
// Replays stored request traces to test drivers. README.md describes the protocol.
import cli
import net
import system
import tasks
import server/listener
import server/saved_state
import ./causes
import ./driving { DriverIds, IdCounter }
import ./state { database }
import ./talk
import ./timer

// Every change is made by one of these, each of which proves that it does no more than it was told.
claim never uses saved_state.Database.change except [
  causes.act_on,
  state.change,
  state.change_even_if_full,
]

// A cause comes only from a client's connection.
claim never uses causes.act_on except [talk.respond]

data Options is cli.Cli {
  listen: net.Address,  // where engineers and drivers connect
  data: cli.File?,      // the folder that holds the traces and runs (data by default)
}

fn serve(options: Options) {
  address = options.listen
  has_listened = listener.serve(
    address.host,
    address.port,
    talk.options,
    port => Console.line("listening on {address.line_with_port(port)}"),
    connection => talk.handle_connection(edit connection),
    talk.send_goodbye,
    background: timer.keep_time,
  )
  if not has_listened { tasks.quit(1) }
}

// The exit code is 2 for a bad option, 3 if the data is in use, 4 if it's damaged, and 1 for any
// other failure.
fn main() {
  system.private_file_modes()
  options = cli.read<Options>("replay")
  data: Path = options.data?.path() else "data"
  with saved_state.Store = database.open_in(data), DriverIds = IdCounter {} {
    database.upkeep().run(() => serve(options))
  }
}

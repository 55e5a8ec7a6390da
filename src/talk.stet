// Handles one connection. A write gets its reply only once it's on disk, and a read sees only
// what's on disk.
import error
import net
import server/listener
import server/rules
import ./commands
import ./protocol { Command }
import ./queries
import ./state { database }
import ./terms { Rejection }
import ./wire

pub const options: listener.Options = listener.Options {
  request_read_timeout: 60s,
  shutdown_timeout: 4s,
}

pub fn handle_connection(edit connection: listener.Connection) {
  loop {
    connection.mark_idle()
    line = connection.read_line(wire.max_line_size)
    reply = respond(edit connection, protocol.parse_command(line)) catch e {
      match e {
        // The client may be speaking another protocol, so its later lines mustn't run as commands.
        Rejection(:unknown) => return connection.send("ERR unknown\n")
        Rejection(reason) => "ERR {reason.name}"
        error.Error(failure) => {
          Log.line("can't save a change: {failure}")
          return connection.send("ERR down\n")
        }
      }
    }

    connection.send("{reply}\n")
  }
}

fn respond(edit connection: listener.Connection, take command: Command) -> Text {
  match take command {
    :add(first) => {
      batch = wire.take_batch(edit connection, first, protocol.parse_addition)
      database.change(rules.no_caller(), (state, _) => commands.add_all(edit state, batch))
    }
    :change(change) =>
      database.change(rules.no_caller(), (state, _) => commands.apply(edit state, change))
    :query(query) => queries.answer(database.state(), query)
  }
}

pub fn send_goodbye(socket: net.Conn, reason: listener.EndReason) {
  match reason {
    :full => _ = Net.write(socket, "ERR full\n")
    :too_long => _ = Net.write(socket, "ERR long\n")
    :draining | :idle | :stopped(_) | :closed | :aborted => {}
  }
}

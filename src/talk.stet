// Handles one connection. A write gets its reply only once it's on disk, and a read sees only
// what's on disk.
import error
import net
import server/listener
import server/rules
import ./protocol { Command }
import ./state { database, State }
import ./terms { Rejection }

const max_line_size = 4_096

pub const options: listener.Options = listener.Options {
  request_read_timeout: 60s,
  shutdown_timeout: 4s,
}

pub fn handle_connection(edit connection: listener.Connection) {
  loop {
    connection.mark_idle()
    line = connection.read_line(max_line_size)
    reply = respond(protocol.parse_command(line)) catch e {
      match e {
        // The client may be speaking another protocol, so its later lines mustn't run as commands.
        Rejection(:unknown) => return connection.send("ERR unknown\n")
        Rejection(reason) => "ERR {reason.name}"
        error.Error(failure) => {
          Log.line("can't save a change: {failure}")
          return connection.send("ERR down\n")
        }
      }
    }

    connection.send("{reply}\n")
  }
}

fn respond(command: Command) -> Text {
  match command {
    :create_trace(name) => {
      database.change(rules.no_caller(), (state, _) => state.traces.create(name))
      "OK"
    }
    :list_traces => list_traces(database.state())
  }
}

fn list_traces(state: State) -> Text {
  traces = state.traces.traces.all().to_list()
  listing(traces.map(((name, trace)) => "{name} {trace.stage.name} {trace.size}"))
}

fn listing(lines: List<Text>) -> Text { (["OK {lines.size}"] + lines).join("\n") }

pub fn send_goodbye(socket: net.Conn, reason: listener.EndReason) {
  match reason {
    :full => _ = Net.write(socket, "ERR full\n")
    :too_long => _ = Net.write(socket, "ERR long\n")
    :draining | :idle | :stopped(_) | :closed | :aborted => {}
  }
}

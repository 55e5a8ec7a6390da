// Handles one connection. A write gets its reply only once it's on disk, and a read sees only
// what's on disk.
import error
import net
import server/listener
import ./causes
import ./commands
import ./driving
import ./dropping
import ./protocol { Command }
import ./queries
import ./room
import ./spreading
import ./state { change, database }
import ./terms { Rejection }
import ./wire

pub const options: listener.Options = listener.Options {
  idle_timeout: wire.timeout,
  request_read_timeout: wire.timeout,
  shutdown_timeout: 4s,
}

pub fn handle_connection(edit connection: listener.Connection) {
  loop {
    connection.mark_idle()
    line = connection.read_line(wire.max_line_size)
    reply = respond(edit connection, protocol.parse_command(line)) catch e {
      match e {
        // The client may be speaking another protocol, so its later lines mustn't run as commands.
        Rejection(:unknown) => return connection.send("ERR unknown\n")
        Rejection(reason) => reason.reply()
        error.Error(failure) => return report_failure(edit connection, failure)
        listener.EndReason(reason) => fail reason
      }
    }

    connection.send("{reply else return}\n")
  }
}

// Returns none if the connection has nothing more to do.
fn respond(edit connection: listener.Connection, take command: Command) -> Text? {
  // It acts on what the client said, and on nothing else.
  claim before causes.act_on(cause) {
    match cause {
      :command(asked) => command == :change(asked)
      :drop(target) => command == :drop(target)
      :steps(run, _, _, _) => command == :drive(run)
    }
  }

  has_room = match command {
    :add(_) => room.allows_upload(database.state())
    :change(:create_run(run, _, _)) => room.allows_run(database.state(), run)
    else => true
  }

  if not has_room {
    connection.send("ERR no_room\n")
    return none
  }

  match take command {
    :add(first) => {
      batch = wire.take_batch(edit connection, first, protocol.parse_addition)
      change(state => commands.add_all(edit state, batch))
    }
    :change(asked) => {
      if asked is :spread(run) { spreading.prepare(run) }
      causes.act_on(:command(asked))
    }
    :query(query) => queries.answer(database.state(), query)
    :drop(target) => {
      dropping.drop(target)
      "OK"
    }
    :drive(run) => {
      driving.serve(edit connection, run)
      none
    }
  }
}

fn report_failure(edit connection: listener.Connection, failure: error.Error) {
  Log.line("can't save a change: {failure}")
  is_out_of_room = failure.status == 507 and failure.had_no_effect()
  connection.send(if is_out_of_room { "ERR no_room\n" } else { "ERR down\n" })
}

pub fn send_goodbye(socket: net.Conn, reason: listener.EndReason) {
  match reason {
    :full => _ = Net.write(socket, "ERR full\n")
    :too_long => _ = Net.write(socket, "ERR long\n")
    :draining | :idle | :stopped(_) | :closed | :aborted => {}
  }
}

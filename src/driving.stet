// A driver's connection, from its DRIVE command on. It sends only what the store has confirmed, so
// no driver sees a request whose release a crash could undo.
import net
import tasks
import server/listener
import ./causes { Cause }
import ./crew { DriverId }
import ./inbox { Inbox }
import ./outbox { Backlog, Outbox }
import ./replay
import ./runs { Overlaps }
import ./state { change_even_if_full, database, State }
import ./terms { Name, Number }
import ./wire

const max_write_size = 64 << 10  // A write ends with the line that takes it past this.
const max_write_lines = 1_000

// The server takes up to this many of a driver's lines for each that it has just written, before it
// writes more. If a request led to more than that, they would pile up until neither side could
// send.
const answers_per_line = 4

const moves_per_sweep = 5_000
const max_sent_moves = 500  // Once this many MOVED lines have been sent, they're forgotten.

pub shared port DriverIds = IdCounter { next }
pub data IdCounter { last: DriverId = 0 }

fn IdCounter.next(edit self) -> DriverId {
  @last += 1
  @last
}

// However the connection ends, even in a panic, this is dropped and the driver leaves its run.
unique type Seat { run: Name, id: DriverId } cleanup leave(run, id)

// Nobody else can have the driver's sessions until this works, so only a shutdown ends its tries.
fn leave(run: Name, id: DriverId) {
  loop {
    has_more = change_even_if_full((state, now) => {
      replay.leave(edit state, run, id, now)
      state.crew.forget_finisher(id)
      state.crew.forget_moves(id, moves_per_sweep)
    }) catch e {
      Log.line("can't remove a driver yet: {e}")
      tasks.sleep(1s) is :woke
    }

    if not has_more { return }
  }
}

// What has been written to one driver.
type Sent {
  overlaps: Overlaps,
  last_turn: Int = 0,
  last_finish: Int = 0,
  moves: Int = 0,  // how many MOVED lines, apart from those that have been forgotten
}

// Returns when the connection should be closed.
pub fn serve(edit connection: listener.Connection, run: Name) {
  connection.flush()
  socket = connection.socket
  with Outbox = Backlog() {
    tasks.cancel_when(
      () => drive(edit connection, run) catch e {
        outbox.flush()  // Any word of the failure has to come after what was already sent.
        fail e
      },
      () => outbox.keep_writing(socket),
    )
  }
}

fn drive(edit connection: listener.Connection, run: Name) {
  seat = Seat { run, id: DriverIds.next() }
  (id, socket) = (seat.id, connection.socket)
  overlaps = change_even_if_full((state, now) => {
    replay.join(edit state, run, id, now)
    state.runs.run(run).settings.overlaps
  })

  outbox.send(socket, if overlaps is :hold { "OK hold\n" } else { "OK\n" })

  var sent = Sent { overlaps }, inbox = Inbox(overlaps)
  while database.state().crew.driver(run, id) is not none {
    count = if Outbox.is_empty() { sent.send_new_lines(socket, seat, edit inbox) } else { 0 }
    if inbox.is_empty() or Outbox.is_full() {
      wait_for_work(edit connection, seat, sent, edit inbox)
    }

    answer(edit connection, seat, sent, edit inbox, answers_per_line * count)
    if sent.moves >= max_sent_moves {
      forget_sent_moves(edit connection, id, edit sent, edit inbox)
    }
  }

  connection.mark_idle()
  outbox.close_after(socket, () => send_ending(socket, seat, edit sent, edit inbox))
}

// Waits for a line from the driver, one that can be sent to it, or the end of its run.
fn wait_for_work(edit connection: listener.Connection, seat: Seat, sent: Sent, edit inbox: Inbox) {
  if inbox.is_empty() and inbox.end is some(reason) { fail reason }

  is_behind = not Outbox.is_empty()
  turns = (sent.last_turn, sent.last_finish)
  news = database.watch(state => match state.crew.driver(seat.run, seat.id) {
    some(driver) => not is_behind and (driver.turns, driver.finishes) != turns
    none => true
  })

  if is_behind { Outbox.wake_once_empty(news.key) }
  connection.mark_idle()
  inbox.read_or(edit connection, news.key, () => news.is_due() or (is_behind and Outbox.is_empty()))
}

fn forget_sent_moves(
  edit connection: listener.Connection,
  id: DriverId,
  edit sent: Sent,
  edit inbox: Inbox,
) {
  count = replace(edit sent.moves, 0)
  _ = inbox.read_during(
    edit connection,
    () => change_even_if_full((state, _) => state.crew.forget_moves(id, count)),
  )
}

fn send_ending(socket: net.ConnId, seat: Seat, edit sent: Sent, edit inbox: Inbox) {
  if not database.state().crew.has_finished(seat.id) { return outbox.send(socket, "DROPPED\n") }

  // The other drivers can finish the run while this one is still owed MOVED lines.
  while sent.next_move(database.state(), seat) is not none {
    _ = tasks.yield_now()
    outbox.flush()
    _ = sent.send_new_lines(socket, seat, edit inbox)
  }

  outbox.send(socket, "DONE\n")
}

// Returns how many it sent.
fn Sent.send_new_lines(edit self, socket: net.ConnId, seat: Seat, edit inbox: Inbox) -> Int {
  state = database.state()
  var lines = List<u8>(), count = 0
  while count < max_write_lines
      and lines.size < max_write_size
      and @add_line(state, seat, edit inbox, edit lines) {
    count += 1
  }

  outbox.send(socket, lines)
  count
}

// Adds the driver's next line, if it has one, and counts that as sent. Nothing is freed while a
// request is still to be sent, so any FINISH is older than those and goes first.
fn Sent.add_line(
  edit self,
  state: State,
  seat: Seat,
  edit inbox: Inbox,
  edit lines: List<u8>,
) -> Bool {
  if @take_finish(state, seat) is some(number) {
    lines.extend("FINISH {number}\n")
    return true
  }

  if @next_move(state, seat) is some(session) {
    lines.extend("MOVED {session}\n")
    @last_turn += 1
    @moves += 1
    return true
  }

  (number, delivery) = replay.next_to_send(state, seat.run, seat.id, @last_turn) else return false
  run = state.runs.run(seat.run)
  request = state.traces.request(run.trace, number)
  word = if delivery.is_repeat { "REPEAT" } else { "REQUEST" }
  lines.extend("{word} {number} {request.session} ")
  lines.append(state.traces.payload(run.trace, number))
  lines.push('\n')

  @last_turn = delivery.turn
  inbox.note_sent(number, request.duration() + run.settings.tolerance)
  true
}

// No turn is ever skipped, since a request can't be acknowledged before it's sent.
fn Sent.next_move(self, state: State, seat: Seat) -> Name? {
  state.crew.move_at(seat.id, @last_turn + 1)
}

fn Sent.take_finish(edit self, state: State, seat: Seat) -> Number? {
  if @overlaps is :free { return none }

  driver = try state.crew.driver(seat.run, seat.id)
  if @last_finish == driver.finishes { return none }

  (number, turn) = state.crew.finish_after(seat.run, seat.id, @last_finish) else {
    @last_finish = driver.finishes  // The rest were acknowledged first.
    return none
  }

  @last_finish = turn
  number
}

// Answers a batch of the driver's lines, and then any more batches that fit in `quota` lines.
fn answer(
  edit connection: listener.Connection,
  seat: Seat,
  sent: Sent,
  edit inbox: Inbox,
  quota: Int,
) {
  // It begins and acknowledges only what this driver's lines called for.
  claim before causes.act_on(cause) {
    cause is :steps(run, id, asked, _)
      and run == seat.run
      and id == seat.id
      and any Inbox.take_batch(_) returned batch { asked == batch }
  }

  var count = 0
  while not inbox.is_empty() and not Outbox.is_full() {
    steps = inbox.take_batch()
    count += steps.size
    replies = if steps.any(step => step.has_effect()) {
      cause: Cause = :steps(seat.run, seat.id, steps, sent.last_finish)
      inbox.read_during(edit connection, () => causes.act_on(cause))
    } else {
      inbox.read_now(edit connection)
      steps.map(step => step.answer()).join("\n")
    }

    outbox.send(connection.socket, "{replies}\n")
    if count + wire.max_batch_size > quota { return }
  }
}

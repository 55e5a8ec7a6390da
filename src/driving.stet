// A driver's connection, from its DRIVE command on. It sends only what the store has confirmed, so
// no driver sees a request whose release a crash could undo.
import net
import tasks
import server/listener
import ./causes { Cause }
import ./crew { DriverId }
import ./feed { Feed }
import ./inbox { Inbox }
import ./outbox { Backlog, Outbox }
import ./reading
import ./replay
import ./state { change_even_if_full, database }
import ./terms { Name }
import ./wire

// The server takes up to this many of a driver's lines for each that it has just written, before it
// writes more. If a request led to more than that, they would pile up until neither side could
// send.
const answers_per_line = 4

const moves_per_sweep = 5_000
const max_sent_moves = 500  // Once this many MOVED lines have been sent, they're forgotten.

pub shared port DriverIds = IdCounter { next }
pub data IdCounter { last: DriverId = 0 }

fn IdCounter.next(edit self) -> DriverId {
  @last += 1
  @last
}

// However the connection ends, even in a panic, this is dropped and the driver leaves its run.
unique type Seat { run: Name, id: DriverId } cleanup leave(run, id)

// Nobody else can have the driver's sessions until this works, so only a shutdown ends its tries.
fn leave(run: Name, id: DriverId) {
  loop {
    has_more = change_even_if_full((state, now) => {
      replay.leave(edit state, run, id, now)
      state.crew.forget_owed_done(id)
      state.crew.forget_moves(id, moves_per_sweep)
    }) catch e {
      Log.line("can't remove a driver yet: {e}")
      tasks.sleep(1s) is :woke
    }

    if not has_more { return }
  }
}

// Returns when the connection should be closed.
pub fn serve(edit connection: listener.Connection, run: Name) {
  connection.flush()
  socket = connection.socket
  with Outbox = Backlog() {
    tasks.cancel_when(
      () => drive(edit connection, run) catch e {
        outbox.flush()  // Any word of the failure has to come after what was already sent.
        fail e
      },
      () => outbox.keep_writing(socket),
    )
  }
}

fn drive(edit connection: listener.Connection, run: Name) {
  seat = Seat { run, id: DriverIds.next() }
  (id, socket) = (seat.id, connection.socket)
  overlaps = change_even_if_full((state, now) => {
    replay.join(edit state, run, id, now)
    state.runs.run(run).settings.overlaps
  })

  outbox.send(socket, if overlaps is :hold { "OK hold\n" } else { "OK\n" })

  var feed = Feed(run, id, overlaps), inbox = Inbox(overlaps)
  while database.state().crew.driver(run, id) is not none {
    count = if Outbox.is_empty() { send_new_lines(socket, edit feed, edit inbox) } else { 0 }
    if inbox.is_empty() or Outbox.is_full() {
      wait_for_work(edit connection, seat, feed, edit inbox)
    }

    answer(edit connection, seat, feed, edit inbox, answers_per_line * count)
    if feed.sent_moves >= max_sent_moves {
      forget_sent_moves(edit connection, id, edit feed, edit inbox)
    }
  }

  connection.mark_idle()
  outbox.close_after(socket, () => send_ending(socket, seat, edit feed, edit inbox))
}

// Waits for a line from the driver, one that can be sent to it, or the end of its run.
fn wait_for_work(edit connection: listener.Connection, seat: Seat, feed: Feed, edit inbox: Inbox) {
  if inbox.is_empty() and inbox.end is some(reason) { fail reason }

  is_behind = not Outbox.is_empty()
  turns = (feed.last_turn, feed.last_finish)
  news = database.watch(state => match state.crew.driver(seat.run, seat.id) {
    some(driver) => not is_behind and (driver.turns, driver.finish_turns) != turns
    none => true
  })

  if is_behind { Outbox.wake_once_empty(news.key) }
  connection.mark_idle()
  reading.read_or(
    edit connection,
    edit inbox,
    news.key,
    () => news.is_due() or (is_behind and Outbox.is_empty()),
  )
}

fn forget_sent_moves(
  edit connection: listener.Connection,
  id: DriverId,
  edit feed: Feed,
  edit inbox: Inbox,
) {
  count = feed.take_sent_moves()
  _ = reading.read_during(
    edit connection,
    edit inbox,
    () => change_even_if_full((state, _) => state.crew.forget_moves(id, count)),
  )
}

fn send_ending(socket: net.ConnId, seat: Seat, edit feed: Feed, edit inbox: Inbox) {
  if not database.state().crew.is_owed_done(seat.id) { return outbox.send(socket, "DROPPED\n") }

  // The other drivers can finish the run while this one is still owed MOVED lines.
  while feed.next_move(database.state()) is not none {
    _ = tasks.yield_now()
    outbox.flush()
    _ = send_new_lines(socket, edit feed, edit inbox)
  }

  outbox.send(socket, "DONE\n")
}

// Returns how many it sent.
fn send_new_lines(socket: net.ConnId, edit feed: Feed, edit inbox: Inbox) -> Int {
  (lines, count) = feed.take_lines(database.state(), edit inbox)
  outbox.send(socket, lines)
  count
}

// Answers a batch of the driver's lines, and then any more batches that fit in `quota` lines.
fn answer(
  edit connection: listener.Connection,
  seat: Seat,
  feed: Feed,
  edit inbox: Inbox,
  quota: Int,
) {
  // It begins and acknowledges only what this driver's lines called for.
  claim before causes.act_on(cause) {
    cause is :steps(run, id, asked, _)
      and run == seat.run
      and id == seat.id
      and any Inbox.next_steps(_) returned batch { asked == batch }
  }

  var count = 0
  while not inbox.is_empty() and not Outbox.is_full() {
    steps = inbox.next_steps()
    count += steps.size
    replies = if steps.any(step => step.has_effect()) {
      cause: Cause = :steps(seat.run, seat.id, steps, feed.last_finish)
      reading.read_during(edit connection, edit inbox, () => causes.act_on(cause))
    } else {
      reading.read_now(edit connection, edit inbox)
      steps.map(step => step.answer()).join("\n")
    }

    outbox.send(connection.socket, "{replies}\n")
    if count + wire.max_batch_size > quota { return }
  }
}

// A driver's connection, from its DRIVE command on. It sends only what the store has confirmed, so
// no driver sees a request whose release a crash could undo.
import net
import tasks
import server/listener
import ./causes { Cause }
import ./crew { DriverId }
import ./inbox { Arrival, Beginning, Entry, Inbox }
import ./outbox { Backlog, Outbox }
import ./protocol { Acknowledgment }
import ./replay
import ./report { Observation }
import ./runs { Overlaps }
import ./state { change_even_if_full, database, State }
import ./terms { Micros, Name, Number }
import ./wire

const max_write_size = 64 << 10  // A write ends with the line that takes it past this.

// The server takes a batch of a driver's lines after each write. If a write called for more answers
// than that, they would pile up until neither side could send.
const max_write_lines = wire.max_batch_size

const moves_per_sweep = 5_000

pub shared port DriverIds = IdCounter { next }
pub data IdCounter { last: DriverId = 0 }

fn IdCounter.next(edit self) -> DriverId {
  @last += 1
  @last
}

// However the connection ends, even in a panic, this is dropped and the driver leaves its run.
unique type Seat { run: Name, id: DriverId } cleanup leave(run, id)

// Nobody else can have the driver's sessions until this works, so only a shutdown ends its tries.
fn leave(run: Name, id: DriverId) {
  loop {
    has_more = change_even_if_full((state, now) => {
      replay.leave(edit state, run, id, now)
      state.crew.forget_finisher(id)
      state.crew.forget_moves(id, moves_per_sweep)
    }) catch e {
      Log.line("can't remove a driver yet: {e}")
      tasks.sleep(1s) is :woke
    }

    if not has_more { return }
  }
}

// What has been written to one driver, and when.
type Sent {
  overlaps: Overlaps,
  last_turn: Int = 0,
  last_finish: Int = 0,
  unacknowledged: Map<Number, MonotonicTime> = Map(),
}

// Returns when the connection should be closed.
pub fn serve(edit connection: listener.Connection, run: Name) {
  connection.flush()
  socket = connection.socket
  with Outbox = Backlog() {
    tasks.cancel_when(
      () => drive(edit connection, run) catch e {
        outbox.flush()  // Any word of the failure has to come after what was already sent.
        fail e
      },
      () => outbox.keep_writing(socket),
    )
  }
}

fn drive(edit connection: listener.Connection, run: Name) {
  seat = Seat { run, id: DriverIds.next() }
  (id, socket) = (seat.id, connection.socket)
  overlaps = change_even_if_full((state, now) => {
    replay.join(edit state, run, id, now)
    state.runs.run(run).settings.overlaps
  })

  outbox.send(socket, if overlaps is :hold { "OK hold\n" } else { "OK\n" })

  var sent = Sent { overlaps }, inbox = Inbox(overlaps)
  while database.state().crew.driver(run, id) is not none {
    if Outbox.is_empty() {
      outbox.send(socket, sent.take_new_lines(database.state(), seat))
    }

    if inbox.is_empty() or Outbox.is_full() {
      wait_for_work(edit connection, seat, sent, edit inbox)
    }

    if Outbox.is_full() { continue }

    entry = inbox.take_next() else continue
    outbox.send(socket, "{respond(edit connection, seat, edit sent, edit inbox, entry)}\n")
  }

  connection.mark_idle()
  outbox.close_after(socket, () => send_ending(socket, seat, edit sent))
}

// Waits for a line from the driver, one that can be sent to it, or the end of its run.
fn wait_for_work(edit connection: listener.Connection, seat: Seat, sent: Sent, edit inbox: Inbox) {
  is_behind = not Outbox.is_empty()
  turns = (sent.last_turn, sent.last_finish)
  news = database.watch(state => match state.crew.driver(seat.run, seat.id) {
    some(driver) => not is_behind and (driver.turns, driver.finishes) != turns
    none => true
  })

  if is_behind { Outbox.wake_once_empty(news.key) }
  connection.mark_idle()
  inbox.read_or(edit connection, news.key, () => news.is_due() or (is_behind and Outbox.is_empty()))
}

fn send_ending(socket: net.ConnId, seat: Seat, edit sent: Sent) {
  if not database.state().crew.has_finished(seat.id) { return outbox.send(socket, "DROPPED\n") }

  // The other drivers can finish the run while this one is still owed MOVED lines.
  while sent.next_move(database.state(), seat) is not none {
    outbox.flush()
    outbox.send(socket, sent.take_new_lines(database.state(), seat))
  }

  outbox.send(socket, "DONE\n")
}

// Returns the driver's next lines, and counts them as sent. Nothing is freed while a request is
// still to be sent, so any FINISH is older than those and goes first.
fn Sent.take_new_lines(edit self, state: State, seat: Seat) -> List<u8> {
  var lines = List<u8>()
  for _ in 0..max_write_lines {
    if lines.size >= max_write_size { break }
    if @take_finish(state, seat) is some(number) {
      lines.extend("FINISH {number}\n")
      continue
    }

    if @next_move(state, seat) is some(session) {
      lines.extend("MOVED {session}\n")
      @last_turn += 1
      continue
    }

    (number, delivery) = replay.next_to_send(state, seat.run, seat.id, @last_turn) else break
    trace = state.runs.run(seat.run).trace
    session = state.traces.request(trace, number).session
    lines.extend("{if delivery.is_repeat { "REPEAT" } else { "REQUEST" }} {number} {session} ")
    lines.append(state.traces.payload(trace, number))
    lines.push('\n')

    @last_turn = delivery.turn
    @unacknowledged[number] = Clock.monotonic()
  }

  lines
}

// No turn is ever skipped, since a request can't be acknowledged before it's sent.
fn Sent.next_move(self, state: State, seat: Seat) -> Name? {
  state.crew.move_at(seat.id, @last_turn + 1)
}

fn Sent.take_finish(edit self, state: State, seat: Seat) -> Number? {
  if @overlaps is :free { return none }

  driver = try state.crew.driver(seat.run, seat.id)
  if @last_finish == driver.finishes { return none }

  (number, turn) = state.crew.finish_after(seat.run, seat.id, @last_finish) else {
    @last_finish = driver.finishes  // The rest were acknowledged first.
    return none
  }

  @last_finish = turn
  number
}

// Returns how long a request had been out when a line about it arrived. It's none if the request
// hadn't been sent by then, or has been acknowledged.
fn Sent.time_since(self, number: Number, arrival: MonotonicTime) -> Duration? {
  elapsed = arrival - try @unacknowledged.get(number)
  if elapsed < 0s { none } else { elapsed }
}

// Returns the request that each BEGUN named, or none if that one wasn't out.
fn Sent.observe_beginnings(self, batch: [Beginning]) -> List<Number?> {
  claim result.size == batch.size and are_named_by(result, batch)

  batch.map(said => @time_since(said.number, said.at).map(_ => said.number))
}

spec fn are_named_by(numbers: [Number?], batch: [Beginning]) -> Bool {
  every index, named in numbers { named is none or batch.get(index)?.number == named }
}

// What came of a request that was sent and is unacknowledged. It's none for any other ACK.
pub type Observed = (Number, Observation)?

// If the driver didn't time the request, it took from when it was sent until its ACK arrived. In a
// holding run that would include the time that it was held, so there it stays unknown.
fn Sent.observe(edit self, arrival: Arrival) -> Observed {
  Acknowledgment { number, outcome, took } = arrival.acknowledgment
  elapsed = try @time_since(number, arrival.at)
  _ = @unacknowledged.swap_remove(number)
  measured: Micros? = if @overlaps is :hold { none } else { Micros(elapsed.micros()) }
  (number, Observation { outcome, took: took else measured })
}

fn Sent.observe_all(edit self, batch: [Arrival]) -> List<Observed> {
  claim result.size == batch.size and are_from(result, batch)

  batch.map(arrival => @observe(arrival))
}

spec fn are_from(observations: [Observed], batch: [Arrival]) -> Bool {
  every index, observed in observations {
    if observed is some((number, seen)) {
      batch.get(index)?.acknowledgment is some(said)
        and said.number == number
        and said.outcome == seen.outcome
        and (said.took is none or said.took == seen.took)
    }
  }
}

fn respond(
  edit connection: listener.Connection,
  seat: Seat,
  edit sent: Sent,
  edit inbox: Inbox,
  take entry: Entry,
) -> Text {
  // It begins and acknowledges only the requests that this driver's lines named.
  claim before causes.act_on(cause) {
    match cause {
      :beginnings(run, id, numbers) => run == seat.run
        and id == seat.id
        and any Inbox.take_beginnings(_, _) returned batch { are_named_by(numbers, batch) }
      :acknowledgments(run, id, observations, _) => run == seat.run
        and id == seat.id
        and any Inbox.take_batch(_, _) returned batch { are_from(observations, batch) }
      :command(_) | :drop(_) => false
    }
  }

  match take entry {
    :begin(first) => {
      numbers = sent.observe_beginnings(inbox.take_beginnings(first))
      inbox.read_during(
        edit connection,
        () => causes.act_on(:beginnings(seat.run, seat.id, numbers)),
      )
    }
    :acknowledge(first) => {
      observations = sent.observe_all(inbox.take_batch(first))
      cause: Cause = :acknowledgments(seat.run, seat.id, observations, sent.last_finish)
      inbox.read_during(edit connection, () => causes.act_on(cause))
    }
    :ping => "PONG"
    :rejected(reason) => "ERR {reason.name}"
    :end(reason) => fail reason
  }
}

// Returns a line for each, since some may be rejected and others not. It saves nothing, and so
// works on a full disk.
pub fn take_beginnings(
  edit state: State,
  run: Name,
  id: DriverId,
  numbers: List<Number?>,
  now: MonotonicTime,
) -> Text {
  claim if succeeds {
    causes.justifies(:beginnings(run, id, numbers), old state, state)
  }

  replies = begin_all(edit state, run, id, numbers)

  // The run may have been dropped since the driver was last looked for.
  if state.crew.driver(run, id) is not none { replay.free_held(edit state, run, now) }
  replies.join("\n")
}

fn begin_all(edit state: State, run: Name, id: DriverId, numbers: [Number?]) -> List<Text> {
  claim if (old state).is_valid() { only_begun(old state, state, run, id, numbers) }

  var replies = List<Text>()
  for named in numbers {
    invariant if (old state).is_valid() { only_begun(old state, state, run, id, numbers) }

    replies.push(begin(edit state, run, id, named))
  }

  replies
}

spec fn only_begun(
  before: State,
  after: State,
  run: Name,
  id: DriverId,
  numbers: [Number?],
) -> Bool {
  after.goes_on_from(before)
    and identical(after, State { ..before, crew: after.crew })
    and every name: Name, number: Number {
      if after.crew.stage_of(name, number) != before.crew.stage_of(name, number) {
        name == run
          and after.crew.delivery(name, number) is some(delivery)
          and delivery.driver == id
          and delivery.stage is :held(_)
          and any named in numbers { named == number }
      }
    }
}

fn begin(edit state: State, run: Name, id: DriverId, named: Number?) -> Text {
  number = named else return "ERR unsent"
  replay.begin(edit state, run, id, number) catch e { return "ERR {e.name}" }
  "OK {number}"
}

// Returns a line for each, since some may be rejected and others not.
pub fn take_acknowledgments(
  edit state: State,
  run: Name,
  id: DriverId,
  observations: List<Observed>,
  last_finish: Int,
  now: MonotonicTime,
) -> Text {
  claim if succeeds {
    causes.justifies(:acknowledgments(run, id, observations, last_finish), old state, state)
  }

  replies = acknowledge_all(edit state, run, id, observations, last_finish)

  // The run may have been dropped since the driver was last looked for.
  if state.crew.driver(run, id) is not none { replay.advance(edit state, run, now) }
  replies.join("\n")
}

fn acknowledge_all(
  edit state: State,
  run: Name,
  id: DriverId,
  observations: [Observed],
  last_finish: Int,
) -> List<Text> {
  claim if (old state).is_valid() { only_acknowledged(old state, state, run, id, observations) }

  var replies = List<Text>()
  for observed in observations {
    invariant if (old state).is_valid() {
      only_acknowledged(old state, state, run, id, observations)
    }

    replies.push(acknowledge(edit state, run, id, observed, last_finish))
  }

  replies
}

spec fn only_acknowledged(
  before: State,
  after: State,
  run: Name,
  id: DriverId,
  observations: [Observed],
) -> Bool {
  after.goes_on_from(before)
    and identical(after.traces, before.traces)
    and (every name: Name, number: Number {
      if after.crew.delivery(name, number) is some(kept) {
        before.crew.delivery(name, number) == kept
      }
    })
    and after.runs.only_acknowledged_since(before.runs)
    and after.runs.reports_nothing_but(before.runs, run, observations)
    and every name: Name, number: Number {
      if after.runs.is_acknowledged(name, number)
          and not before.runs.is_acknowledged(name, number) {
        name == run
          and before.crew.delivery(name, number)?.driver == id
          and any observed in observations {
            observed is some((named, seen))
              and named == number
              and after.runs.reports(after.traces, name, number, seen)
          }
      }
    }
}

fn acknowledge(
  edit state: State,
  run: Name,
  id: DriverId,
  observed: Observed,
  last_finish: Int,
) -> Text {
  (number, seen) = observed else return "ERR unsent"
  replay.acknowledge(edit state, run, id, number, seen, last_finish) catch e {
    return "ERR {e.name}"
  }

  "OK {number}"
}

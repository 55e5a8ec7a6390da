// What a driver has sent and hasn't yet been answered. Its lines are read even while the server
// waits for the disk, so that saving one acknowledgment doesn't make the next look late.
import error
import tasks
import server/listener
import ./protocol { Acknowledgment, DriverMessage }
import ./report { Observation }
import ./runs { Overlaps }
import ./terms { Micros, Number, Rejection }
import ./wire

const max_unanswered = 10_000  // Any more lines are left in the connection for now.

// What one of a driver's lines calls for. A BEGUN or an ACK has none if its request wasn't out.
pub type Step = begin(Number?) | acknowledge(Observed) | reply(Text)
pub type Observed = (Number, Observation)?

pub fn Step.has_effect(self) -> Bool { self is :begin(some(_)) | :acknowledge(some(_)) }

fn Step.is_like(self, other: Step) -> Bool {
  (self is :begin(_) and other is :begin(_))
    or (self is :acknowledge(_) and other is :acknowledge(_))
}

pub type Inbox {
  overlaps: Overlaps,
  unacknowledged: Map<Number, MonotonicTime> = Map(),  // when each request was sent
  steps: Deque<Step> = Deque(),
  // Why there will be no more lines. Those that came before still count.
  pub readonly end: listener.EndReason? = none,
}

pub fn Inbox.new(overlaps: Overlaps) -> Inbox { Inbox { overlaps } }

pub fn Inbox.is_empty(self) -> Bool { @steps.is_empty() }

pub fn Inbox.note_sent(edit self, number: Number) { @unacknowledged[number] = Clock.monotonic() }

// Takes the lines to answer next, which can all be saved in one change. One that has no effect only
// waits for that change if it's among those that do. Otherwise it's answered before the change, or
// after what that frees has been sent.
pub fn Inbox.take_batch(edit self) -> List<Step> {
  limit = min(@steps.size, wire.max_batch_size)
  var size = 0
  while size < limit and not @steps[size].has_effect() { size += 1 }

  if size == 0 {
    for at in 0..limit {
      if @steps[at].has_effect() or (at == size and @steps[at].is_like(@steps[at - 1])) {
        size = at + 1
      }
    }
  }

  List.filled_by(size, _ => @steps.pop_front() else panic("it has that many"))
}

// Waits for a line, unless `test` is true first, and also reads those that came with it.
pub fn Inbox.read_or(
  edit self,
  edit connection: listener.Connection,
  key: tasks.Notify,
  test: concurrent nonblocking fn() -> Bool,
) {
  if @end is not none or @steps.size >= max_unanswered {
    if not key.wait_until(forever, test) { fail listener.EndReason.aborted }
    return
  }

  first = (connection.read_line_or(wire.max_line_size, key, test) catch reason {
    @end = reason
    return
  }) else return

  now = Clock.monotonic()
  steps = wire.take_batch(edit connection, @parse(first, now), line => @parse(line, now))
  for step in take steps { @steps.push_back(step) }
}

fn Inbox.parse(edit self, line: [u8], arrival: MonotonicTime) -> Step {
  message = protocol.parse_driver_message(line, @overlaps) catch reason {
    return :reply("ERR {reason.name}")
  }

  @step_for(message, arrival)
}

fn Inbox.step_for(edit self, message: DriverMessage, arrival: MonotonicTime) -> Step {
  // It begins or acknowledges only the request that the line named, and in the way that it said.
  claim match result {
    :begin(some(number)) => message == :begin(number)
    :acknowledge(some((number, seen))) => message is :acknowledge(said)
      and said.number == number
      and said.outcome == seen.outcome
      and (said.took is none or said.took == seen.took)
    else => true
  }

  match message {
    :begin(number) => :begin(@time_since(number, arrival).map(_ => number))
    :acknowledge(acknowledgment) => :acknowledge(@observe(acknowledgment, arrival))
    :ping => :reply("PONG")
  }
}

// Returns how long a request had been out when a line about it arrived. It's none if the request
// hadn't been sent by then, or has been acknowledged.
fn Inbox.time_since(self, number: Number, arrival: MonotonicTime) -> Duration? {
  elapsed = arrival - try @unacknowledged.get(number)
  if elapsed < 0s { none } else { elapsed }
}

// If the driver didn't time the request, it took from when it was sent until its ACK arrived. In a
// holding run that would include the time that it was held, so there it stays unknown.
fn Inbox.observe(edit self, acknowledgment: Acknowledgment, arrival: MonotonicTime) -> Observed {
  Acknowledgment { number, outcome, took } = acknowledgment
  elapsed = try @time_since(number, arrival)
  _ = @unacknowledged.swap_remove(number)
  measured: Micros? = if @overlaps is :hold { none } else { Micros(elapsed.micros()) }
  (number, Observation { outcome, took: took else measured })
}

shared port Saving = Progress { finish, is_finished }
data Progress { has_ended: Bool = false }

fn Progress.finish(edit self) { @has_ended = true }
fn Progress.is_finished(self) -> Bool { @has_ended }

// Returns the reply from `save`, and goes on reading until that's ready.
pub fn Inbox.read_during(
  edit self,
  edit connection: listener.Connection,
  save: concurrent fn() -> Text fails Rejection | error.Error,
) -> Text {
  saved = tasks.Notify.new()
  with Saving = Progress {} {
    (_, reply) = tasks.all(
      () => @read_until_saved(edit connection, saved),
      () => {
        text = save()
        Saving.finish()
        saved.wake_all()
        text
      },
    )

    reply
  }
}

fn Inbox.read_until_saved(edit self, edit connection: listener.Connection, saved: tasks.Notify) {
  while not Saving.is_finished() { @read_or(edit connection, saved, () => Saving.is_finished()) }
}

// What a driver has sent and hasn't yet been answered. Its lines are read whenever the server
// waits, and parsed only when their turn comes, so that the work for one doesn't make the next look
// late.
import error
import tasks
import server/listener
import ./protocol { Acknowledgment, DriverMessage }
import ./report { Observation, Observed }
import ./runs { Overlaps }
import ./steps { batch_size, Step }
import ./stopwatch { Arrival, Stopwatch }
import ./terms { Number, Rejection }
import ./wire

const max_unparsed_size = 4 << 20  // Any more is left in the connection for now.
const piece_overhead = 64          // about what a Piece takes beside its lines

// Whole lines that were read together, of which the first `parsed` bytes have been dealt with.
data Piece { lines: List<u8>, arrival: Arrival, parsed: Size = 0 }

pub type Inbox {
  overlaps: Overlaps,
  stopwatch: Stopwatch = Stopwatch(),
  steps: List<Step> = [],  // These come before the pieces.
  pieces: Deque<Piece> = Deque(),
  unparsed_size: Int = 0,
  // Why there will be no more lines. Those that came before still count.
  pub readonly end: listener.EndReason? = none,
}

pub fn Inbox.new(overlaps: Overlaps) -> Inbox { Inbox { overlaps } }

pub fn Inbox.is_empty(self) -> Bool { @steps.is_empty() and @pieces.is_empty() }

// The request is late after `allowed` microseconds. A holding run's time would include how long it
// was held, so there it isn't timed.
pub fn Inbox.note_sent(edit self, number: Number, allowed: Int) {
  @stopwatch.start(number, if @overlaps is :hold { none } else { allowed }, Clock.monotonic())
}

// ## Parsing

// Takes the batch of steps to answer next.
pub fn Inbox.next_steps(edit self) -> List<Step> {
  while @steps.size < wire.max_batch_size and not @pieces.is_empty() { @parse_next() }

  later = @steps.split_off(batch_size(@steps))
  replace(edit @steps, later)
}

fn Inbox.parse_next(edit self) {
  var piece = @pieces.pop_front() else panic("there's a line to parse")
  (raw, _) = piece.lines[piece.parsed..].cut('\n')
  line = raw.strip_suffix("\r") else raw
  if line.size > wire.max_line_size {
    @end = :too_long
    return @pieces.clear()
  }

  step = @parse(line, piece.arrival)
  @steps.push(step)
  piece.parsed += raw.size + 1
  if piece.parsed < piece.lines.size { return @pieces.push_front(piece) }
  @unparsed_size -= piece.lines.size + piece_overhead
}

fn Inbox.parse(edit self, line: [u8], arrival: Arrival) -> Step {
  message = protocol.parse_driver_message(line, @overlaps) catch reason {
    return :reply(reason.reply())
  }

  @step_for(message, arrival)
}

fn Inbox.step_for(edit self, message: DriverMessage, arrival: Arrival) -> Step {
  // It begins or acknowledges only the request that the line named, and in the way that it said.
  claim match result {
    :begin(some(number)) => message == :begin(number)
    :acknowledge(some((number, seen))) => message is :acknowledge(said)
      and said.number == number
      and said.outcome == seen.outcome
      and (said.took is none or said.took == seen.took)
    else => true
  }

  match message {
    :begin(number) => :begin(if @stopwatch.was_out(number, arrival) { number } else { none })
    :acknowledge(acknowledgment) => :acknowledge(@observe(acknowledgment, arrival))
    :ping => :reply("PONG")
  }
}

// If the driver didn't time the request, it took from when it was sent until its ACK arrived.
fn Inbox.observe(edit self, acknowledgment: Acknowledgment, arrival: Arrival) -> Observed {
  Acknowledgment { number, outcome, took } = acknowledgment
  if not @stopwatch.was_out(number, arrival) { return none }
  measured = @stopwatch.stop(number, arrival)
  (number, Observation { outcome, took: took else measured })
}

// ## Reading

// Waits for a line, unless `test` is true first, and reads all that have come. It may return early.
pub fn Inbox.read_or(
  edit self,
  edit connection: listener.Connection,
  key: tasks.Notify,
  test: concurrent nonblocking fn() -> Bool,
) {
  if @end is not none or @unparsed_size >= max_unparsed_size {
    if not key.wait_until(forever, test) { fail listener.EndReason.aborted }
    return
  }

  {
    look = @stopwatch.next_look()
    if read_line_by(edit connection, look, key, test) is some(line) { @add(concat([line, "\r\n"])) }
    @read_the_rest(edit connection)
  } catch reason {
    @end = reason
  }
}

// Lets other tasks have a turn, and then reads the lines that have come.
pub fn Inbox.read_now(edit self, edit connection: listener.Connection) {
  _ = tasks.yield_now()
  @read_or(edit connection, tasks.Notify.new(), () => true)
}

// The same as `read_line_or`, but it also returns none at that time.
fn read_line_by(
  edit connection: listener.Connection,
  time: MonotonicTime?,
  key: tasks.Notify,
  test: concurrent nonblocking fn() -> Bool,
) -> List<u8>? {
  at = time else return connection.read_line_or(wire.max_line_size, key, test)
  tasks.cancel_when(
    () => connection.read_line_or(wire.max_line_size, key, () => test() or Clock.monotonic() >= at),
    () => {
      while tasks.sleep(max(at - Clock.monotonic(), 1ms)) is :woke { key.wake_all() }
    },
  )
}

// It doesn't wait for the driver.
fn Inbox.read_the_rest(edit self, edit connection: listener.Connection) {
  loop {
    if connection.buffered().find_last('\n') is some(end) {
      @add(connection.buffered()[..end + 1])
      connection.skip(end + 1)
    }

    now = Clock.monotonic()
    if Net.peek(connection.socket) is :quiet { return @stopwatch.note_quiet(now) }
    if @unparsed_size >= max_unparsed_size or connection.buffered_size() > wire.max_line_size {
      return
    }

    connection.fill_buffer()
  }
}

fn Inbox.add(edit self, take lines: List<u8>) {
  arrival = @stopwatch.note_input(lines.size, Clock.monotonic())
  @unparsed_size += lines.size + piece_overhead
  @pieces.push_back(Piece { lines, arrival })
}

shared port Saving = Progress { finish, is_finished }
data Progress { has_ended: Bool = false }

fn Progress.finish(edit self) { @has_ended = true }
fn Progress.is_finished(self) -> Bool { @has_ended }

// Returns the outcome of `save`, and goes on reading until that's ready.
pub fn Inbox.read_during<T: Copy + Owned>(
  edit self,
  edit connection: listener.Connection,
  save: concurrent fn() -> T fails Rejection | error.Error,
) -> T {
  saved = tasks.Notify.new()
  with Saving = Progress {} {
    (_, outcome) = tasks.all(
      () => @read_until_saved(edit connection, saved),
      () => {
        value = save()
        Saving.finish()
        saved.wake_all()
        value
      },
    )

    outcome
  }
}

fn Inbox.read_until_saved(edit self, edit connection: listener.Connection, saved: tasks.Notify) {
  while not Saving.is_finished() { @read_or(edit connection, saved, () => Saving.is_finished()) }
}

// What a driver has sent and hasn't yet been answered. Its lines are added as soon as they're read
// (see src/reading.stet), and parsed only when their turn comes, so that the work for one doesn't
// make the next look late. Nothing here waits.
import server/listener
import ./protocol { Acknowledgment, DriverMessage }
import ./report { Observation, Observed }
import ./runs { Overlaps }
import ./steps { batch_size, Step }
import ./stopwatch { Arrival, Stopwatch }
import ./terms { Number }
import ./wire

const max_unparsed_size = 4 << 20  // Any more is left in the connection for now.
const piece_overhead = 64          // about what a Piece takes beside its lines

// Whole lines that were read together, of which the first `parsed` bytes have been dealt with.
data Piece { lines: List<u8>, arrival: Arrival, parsed: Size = 0 }

pub type Inbox {
  overlaps: Overlaps,
  stopwatch: Stopwatch = Stopwatch(),
  steps: List<Step> = [],  // These come before the pieces.
  pieces: Deque<Piece> = Deque(),
  unparsed_size: Int = 0,
  // Why there will be no more lines. Those that came before still count.
  pub readonly end: listener.EndReason? = none,
}

pub fn Inbox.new(overlaps: Overlaps) -> Inbox { Inbox { overlaps } }

pub fn Inbox.is_empty(self) -> Bool { @steps.is_empty() and @pieces.is_empty() }

// The request is late after `allowed` microseconds. A holding run's time would include how long it
// was held, so there it isn't timed.
pub fn Inbox.note_sent(edit self, number: Number, allowed: Int) {
  @stopwatch.start(number, if @overlaps is :hold { none } else { allowed }, Clock.monotonic())
}

// ## Filling

pub fn Inbox.is_full(self) -> Bool { @unparsed_size >= max_unparsed_size }

// Adds whole lines that have just been read, with their endings.
pub fn Inbox.add_lines(edit self, take lines: List<u8>) {
  arrival = @stopwatch.note_input(lines.size, Clock.monotonic())
  @unparsed_size += lines.size + piece_overhead
  @pieces.push_back(Piece { lines, arrival })
}

// Adds a line whose ending has been removed. Parsing removes an LF and one CR, so both are put
// back. With LF alone, a line that was sent with two CRs would lose them both.
pub fn Inbox.add_bare_line(edit self, line: [u8]) { @add_lines(concat([line, "\r\n"])) }

// Notes that every line that had arrived by `time` has been added.
pub fn Inbox.note_quiet(edit self, time: MonotonicTime) { @stopwatch.note_quiet(time) }

pub fn Inbox.note_end(edit self, reason: listener.EndReason) { @end = reason }

// Returns when the connection next has to be looked at, even if nothing comes.
pub fn Inbox.next_look(edit self) -> MonotonicTime? { @stopwatch.next_look() }

// ## Parsing

// Takes the batch of steps to answer next.
pub fn Inbox.next_steps(edit self) -> List<Step> {
  while @steps.size < wire.max_batch_size and not @pieces.is_empty() { @parse_next() }

  later = @steps.split_off(batch_size(@steps))
  replace(edit @steps, later)
}

fn Inbox.parse_next(edit self) {
  var piece = @pieces.pop_front() else panic("there's a line to parse")
  (raw, _) = piece.lines[piece.parsed..].cut('\n')
  line = raw.strip_suffix("\r") else raw
  if line.size > wire.max_line_size {
    @end = :too_long
    return @pieces.clear()
  }

  step = @parse(line, piece.arrival)
  @steps.push(step)
  piece.parsed += raw.size + 1
  if piece.parsed < piece.lines.size { return @pieces.push_front(piece) }
  @unparsed_size -= piece.lines.size + piece_overhead
}

fn Inbox.parse(edit self, line: [u8], arrival: Arrival) -> Step {
  message = protocol.parse_driver_message(line, @overlaps) catch reason {
    return :reply(reason.reply())
  }

  @step_for(message, arrival)
}

fn Inbox.step_for(edit self, message: DriverMessage, arrival: Arrival) -> Step {
  // It begins or acknowledges only the request that the line named, and in the way that it said.
  claim match result {
    :begin(some(number)) => message == :begin(number)
    :acknowledge(some((number, seen))) => message is :acknowledge(said)
      and said.number == number
      and said.outcome == seen.outcome
      and (said.took is none or said.took == seen.took)
    else => true
  }

  match message {
    :begin(number) => :begin(if @stopwatch.was_out(number, arrival) { number } else { none })
    :acknowledge(acknowledgment) => :acknowledge(@observe(acknowledgment, arrival))
    :ping => :reply("PONG")
  }
}

// If the driver didn't time the request, it took from when it was sent until its ACK arrived.
fn Inbox.observe(edit self, acknowledgment: Acknowledgment, arrival: Arrival) -> Observed {
  Acknowledgment { number, outcome, took } = acknowledgment
  if not @stopwatch.was_out(number, arrival) { return none }
  measured = @stopwatch.stop(number, arrival)
  (number, Observation { outcome, took: took else measured })
}

// Times the requests that one driver has been sent. Nothing here waits.
//
// The server can't see when a line arrived, since it may have been busy then. It only knows that
// this was between its last finding the connection quiet and its reading the line. So it looks at
// the connection as each request becomes late, and an ACK counts as late only if it wasn't there.
import ./terms { Micros, Number }

// This much input at once may have filled the connection, and left more waiting at the driver's
// end. So quiet means nothing until that has had time to come.
const burst_size = 32 << 10
const time_to_settle = 50ms

pub data Arrival { earliest: MonotonicTime, latest: MonotonicTime }

// A request is late if it takes more microseconds than it's allowed. That's none if it isn't timed.
data Start { at: MonotonicTime, allowed: Int? }

data Deadline { at: MonotonicTime, number: Number }

fn is_sooner(a: Deadline, b: Deadline) -> Bool { a.at < b.at }

pub type Stopwatch {
  starts: Map<Number, Start> = Map(),
  deadlines: Heap<Deadline> = Heap(),
  quiet_at: MonotonicTime = MonotonicTime.distant_past(),
  settled_at: MonotonicTime = MonotonicTime.distant_past(),
  input_since_quiet: Int = 0,  // in bytes
}

pub fn Stopwatch.new() -> Stopwatch { Stopwatch {} }

// ## Requests

pub fn Stopwatch.start(edit self, number: Number, allowed: Int?, now: MonotonicTime) {
  @starts[number] = Start { at: now, allowed }
  micros = allowed else return
  @deadlines.push(Deadline { at: now + (micros + 1) * 1us, number }, is_sooner)

  // A fast run can be over long before its deadlines come.
  if @deadlines.size > 2 * @starts.size {
    @deadlines.retain(it => @starts.has(it.number), is_sooner)
  }
}

// Whether the request had been sent when a line about it arrived, and is still unacknowledged.
pub fn Stopwatch.was_out(self, number: Number, arrival: Arrival) -> Bool {
  @starts.get(number) is some(start) and start.at <= arrival.latest
}

// Returns how long a request that was out took, if that's known.
pub fn Stopwatch.stop(edit self, number: Number, arrival: Arrival) -> Micros? {
  start = @starts.swap_remove(number) else panic("it was out")
  shortest = (arrival.earliest - start.at).micros()
  time_to_report(shortest, Micros((arrival.latest - start.at).micros()), try start.allowed)
}

fn time_to_report(shortest: Int, longest: Micros, allowed: Int) -> Micros? {
  // Whatever the request really took, a time that departs is reported only if that departed too.
  claim every real: Int, traced: Micros, tolerance: Micros {
    if shortest <= real <= longest
        and allowed == traced + tolerance
        and result is some(reported)
        and (reported - traced).abs() > tolerance {
      (real - traced).abs() > tolerance
    }
  }

  // It's withheld only if the request may or may not have been late.
  claim result == longest or shortest <= allowed < longest

  if shortest <= allowed < longest { none } else { longest }
}

// ## The connection

// Returns when the input that has just been read arrived.
pub fn Stopwatch.note_input(edit self, size: Size, now: MonotonicTime) -> Arrival {
  @input_since_quiet += size
  Arrival { earliest: @quiet_at, latest: now }
}

// Notes that every line that had arrived by `time` has been read.
pub fn Stopwatch.note_quiet(edit self, time: MonotonicTime) {
  if replace(edit @input_since_quiet, 0) >= burst_size { @settled_at = time + time_to_settle }
  if time >= @settled_at { @quiet_at = time }
}

// Returns when the connection next has to be looked at, even if nothing comes.
pub fn Stopwatch.next_look(edit self) -> MonotonicTime? {
  loop {
    Deadline { at, number } = try @deadlines.peek()
    if at > @quiet_at and @starts.has(number) { return max(at, @settled_at) }
    @deadlines.pop(is_sooner)
  }
}

// The plain values that every module shares.

// The name of a trace, a run, a session or an outcome.
pub type Name = Text where 1 <= it.size <= 255
pub const max_name_size = 255

// A request's place in its trace, counting from 1.
pub type Number = Int where 1 <= it <= max_count
pub type Count = Int where 0 <= it <= max_count
pub const max_count = 1 << 40  // far more requests than fit in memory

// A time in a trace, or a length of time, in microseconds. It has room for Unix times.
pub type Micros = Int where 0 <= it <= max_micros
pub const max_micros = 1 << 53

// Why a client's line was rejected.
pub type Rejection =
  | unknown   // There's no such command.
  | bad       // An argument is missing, extra, malformed or out of range.
  | exists    // That name is taken.
  | missing   // There's no such trace, run, request or breakpoint.
  | full      // There's no room for more.
  | sealed    // The trace can't be added to any more.
  | count     // The number doesn't agree with how many requests the trace has.
  | order     // The request starts earlier than the one before it.
  | backward  // The request finishes before it starts.
  | unsealed  // The trace has to be sealed first.
  | unsent    // That request isn't waiting for this driver's acknowledgment.
  | passed    // That request has already gone out, so it's too late to stop before it.
  | running   // The run isn't stopped at that breakpoint.
  | in_use    // The trace has a run, which has to be dropped first.

pub fn Rejection.reply(self) -> Text { "ERR {@name}" }

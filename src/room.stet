// Keeps enough of the memory free that a run with few requests open can get to its end. The amounts
// were measured, and test/memory.py checks them.
import runtime
import server/config
import ./owners
import ./state { State }
import ./terms { max_name_size, Name }
import ./wire

const program_size = 8 << 20

// A run needs room for its open requests, its connections and the change that's being made. That
// goes by the length of its name, which the store makes thousands of copies of.
const room_per_name_byte = 48 << 10
const short_name_size = 64

pub fn allows_upload(state: State) -> Bool {
  if not config.has_memory_for_growth(3 * wire.max_line_size) { return false }

  // The runs' names only matter near the limit.
  fits_run(state, max_name_size)
    or fits_run(state, state.runs.runs.all().keys().map(name => name.size).max() else 0)
}

// Uploads have left room for a run with a short name.
pub fn allows_run(state: State, name: Name) -> Bool {
  name.size <= short_name_size or fits_run(state, name.size)
}

fn fits_run(state: State, name_size: Int) -> Bool {
  for_sessions = owners.bytes_per_request * state.traces.requests.size()
  has_spare(for_sessions + room_per_name_byte * max(name_size, short_name_size))
}

// The store stops growing at three quarters of the limit. The program counts toward that, as far as
// it's over an eighth of the limit.
fn has_spare(bytes: Int) -> Bool {
  limit = runtime.read(:memory_limit) else return true
  used = runtime.read(:memory_long_lived) else return true
  used + max(program_size - limit / 8, 0) + bytes <= limit / 4 * 3
}

// The limits of a connection, and taking the lines that have arrived on one in a batch.
import server/listener
import ./traces

// The largest payload, with room for the words before it.
pub const max_line_size = traces.max_payload_size + 1_024

pub const max_batch_size = 1_000

// How long a client may send nothing, or read nothing. A driver that hangs loses its sessions then.
pub const timeout = 60s

// Takes the lines that have already arrived, for as long as `parse` accepts them. It never waits.
// Saving those in one change spares a client that sends ahead a wait for the disk at each line.
pub fn take_batch<T: Owned>(
  edit connection: listener.Connection,
  take first: T,
  parse: fn([u8]) -> T?,
) -> List<T> {
  var batch: List<T> = [first]
  while batch.size < max_batch_size {
    end = connection.buffered().find('\n') else break
    line = connection.buffered()[..end]
    batch.push(parse(line.strip_suffix("\r") else line) else break)
    connection.skip(end + 1)
  }

  batch
}

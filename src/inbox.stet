// What a driver has sent and hasn't yet been answered. Its lines are read even while the server
// waits for the disk, so that saving one acknowledgment doesn't make the next look late.
import error
import tasks
import server/listener
import ./protocol { Acknowledgment }
import ./runs { Overlaps }
import ./terms { Number, Rejection }
import ./wire

const max_unanswered = 10_000  // Any more lines are left in the connection for now.

pub data Arrival { acknowledgment: Acknowledgment, at: MonotonicTime }
pub data Beginning { number: Number, at: MonotonicTime }

pub type Entry =
  | begin(Beginning)
  | acknowledge(Arrival)
  | ping
  | rejected(Rejection)
  | end(listener.EndReason)  // It's kept in line, so that what came before it still counts.

pub type Inbox { overlaps: Overlaps, entries: Deque<Entry> = Deque() }

pub fn Inbox.new(overlaps: Overlaps) -> Inbox { Inbox { overlaps } }

pub fn Inbox.is_empty(self) -> Bool { @entries.is_empty() }

pub fn Inbox.take_next(edit self) -> Entry? { @entries.pop_front() }

// Takes the acknowledgments that come next, so that they can be saved in one change with `first`.
pub fn Inbox.take_batch(edit self, take first: Arrival) -> List<Arrival> {
  var batch: List<Arrival> = [first]
  while batch.size < wire.max_batch_size and @entries.first() is some(:acknowledge(next)) {
    batch.push(next)
    _ = @entries.pop_front()
  }

  batch
}

// The same, for BEGUN lines.
pub fn Inbox.take_beginnings(edit self, first: Beginning) -> List<Beginning> {
  var batch: List<Beginning> = [first]
  while batch.size < wire.max_batch_size and @entries.first() is some(:begin(next)) {
    batch.push(next)
    _ = @entries.pop_front()
  }

  batch
}

// Waits for a line, unless `test` is true first, and also reads those that came with it.
pub fn Inbox.read_or(
  edit self,
  edit connection: listener.Connection,
  key: tasks.Notify,
  test: concurrent nonblocking fn() -> Bool,
) {
  if @entries.size >= max_unanswered {
    if not key.wait_until(forever, test) { fail listener.EndReason.aborted }
    return
  }

  first = connection.read_line_or(wire.max_line_size, key, test) else return
  now = Clock.monotonic()
  entries = wire.take_batch(edit connection, @parse(first, now), line => @parse(line, now))
  for entry in take entries { @entries.push_back(entry) }
}

fn Inbox.parse(self, line: [u8], now: MonotonicTime) -> Entry {
  match protocol.parse_driver_message(line, @overlaps) catch reason { return :rejected(reason) } {
    :begin(number) => :begin(Beginning { number, at: now })
    :acknowledge(acknowledgment) => :acknowledge(Arrival { acknowledgment, at: now })
    :ping => :ping
  }
}

shared port Saving = Progress { finish, is_finished }
data Progress { has_ended: Bool = false }

fn Progress.finish(edit self) { @has_ended = true }
fn Progress.is_finished(self) -> Bool { @has_ended }

// Returns the reply from `save`, and goes on reading until that's ready.
pub fn Inbox.read_during(
  edit self,
  edit connection: listener.Connection,
  save: concurrent fn() -> Text fails Rejection | error.Error,
) -> Text {
  saved = tasks.Notify.new()
  with Saving = Progress {} {
    (_, reply) = tasks.all(
      () => @read_until_saved(edit connection, saved),
      () => {
        text = save()
        Saving.finish()
        saved.wake_all()
        text
      },
    )

    reply
  }
}

fn Inbox.read_until_saved(edit self, edit connection: listener.Connection, saved: tasks.Notify) {
  while @entries.size < max_unanswered and not Saving.is_finished() {
    @read_or(edit connection, saved, () => Saving.is_finished()) catch reason {
      return @entries.push_back(:end(reason))
    }
  }
}

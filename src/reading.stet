// Reads a driver's lines into its inbox. The server does that whenever it waits, even for the disk,
// since it times a request by when its ACK was read.
import error
import tasks
import server/listener
import ./inbox { Inbox }
import ./terms { Rejection }
import ./wire

// Waits for a line, unless `test` is true first, and reads all that have come. It may return early.
pub fn read_or(
  edit connection: listener.Connection,
  edit inbox: Inbox,
  key: tasks.Notify,
  test: concurrent nonblocking fn() -> Bool,
) {
  if inbox.end is not none or inbox.is_full() {
    if not key.wait_until(forever, test) { fail listener.EndReason.aborted }
    return
  }

  {
    look = inbox.next_look()
    if read_line_by(edit connection, look, key, test) is some(line) { inbox.add_bare_line(line) }
    read_the_rest(edit connection, edit inbox)
  } catch reason {
    inbox.note_end(reason)
  }
}

// Lets other tasks have a turn, and then reads the lines that have come.
pub fn read_now(edit connection: listener.Connection, edit inbox: Inbox) {
  _ = tasks.yield_now()
  read_or(edit connection, edit inbox, tasks.Notify.new(), () => true)
}

// The same as `read_line_or`, but it also returns none at that time.
fn read_line_by(
  edit connection: listener.Connection,
  time: MonotonicTime?,
  key: tasks.Notify,
  test: concurrent nonblocking fn() -> Bool,
) -> List<u8>? {
  at = time else return connection.read_line_or(wire.max_line_size, key, test)
  tasks.cancel_when(
    () => connection.read_line_or(wire.max_line_size, key, () => test() or Clock.monotonic() >= at),
    () => {
      while tasks.sleep(max(at - Clock.monotonic(), 1ms)) is :woke { key.wake_all() }
    },
  )
}

// It doesn't wait for the driver.
fn read_the_rest(edit connection: listener.Connection, edit inbox: Inbox) {
  loop {
    if connection.buffered().find_last('\n') is some(end) {
      inbox.add_lines(connection.buffered()[..end + 1])
      connection.skip(end + 1)
    }

    now = Clock.monotonic()
    if Net.peek(connection.socket) is :quiet { return inbox.note_quiet(now) }
    if inbox.is_full() or connection.buffered_size() > wire.max_line_size { return }

    connection.fill_buffer()
  }
}

// ## Reading during a save

// This is how the task that saves tells the one that reads to stop. Canceling that one instead
// would fail its read, which counts as the end of the connection.
shared port Saving = Progress { note_saved, is_saved }
data Progress { has_ended: Bool = false }

fn Progress.note_saved(edit self) { @has_ended = true }
fn Progress.is_saved(self) -> Bool { @has_ended }

// Returns the outcome of `save`, and goes on reading until that's ready.
pub fn read_during<T: Copy + Owned>(
  edit connection: listener.Connection,
  edit inbox: Inbox,
  save: concurrent fn() -> T fails Rejection | error.Error,
) -> T {
  saved = tasks.Notify.new()
  with Saving = Progress {} {
    (_, outcome) = tasks.all(
      () => read_until_saved(edit connection, edit inbox, saved),
      () => {
        value = save()
        Saving.note_saved()
        saved.wake_all()
        value
      },
    )

    outcome
  }
}

fn read_until_saved(edit connection: listener.Connection, edit inbox: Inbox, saved: tasks.Notify) {
  while not Saving.is_saved() {
    read_or(edit connection, edit inbox, saved, () => Saving.is_saved())
  }
}

// What has been sent to a driver, but doesn't fit in its connection yet. A task of its own writes
// that, so the server goes on reading and answering a driver that's behind.
import net
import serving
import tasks
import server/listener
import ./terms { Rejection }
import ./wire

const max_size = 4 << 20
const max_piece_size = 256 << 10

pub shared port Outbox = Backlog {
  add,
  changed,
  first_piece,
  is_empty,
  is_full,
  is_patient,
  remove,
  set_patient,
  wake_once_empty,
}

pub type Backlog {
  change: tasks.Notify,
  bytes: List<u8> = [],
  watcher: tasks.Notify? = none,
  has_patience: Bool = false,
}

pub fn Backlog.new() -> Backlog { Backlog { change: tasks.Notify.new() } }

fn Backlog.changed(self) -> tasks.Notify { @change }
fn Backlog.is_empty(self) -> Bool { @bytes.is_empty() }
fn Backlog.is_full(self) -> Bool { @bytes.size >= max_size }
fn Backlog.first_piece(self) -> List<u8> { @bytes.first_items(max_piece_size) }
fn Backlog.is_patient(self) -> Bool { @has_patience }
fn Backlog.set_patient(edit self, has_patience: Bool) { @has_patience = has_patience }

// For a task that's waiting on another key.
fn Backlog.wake_once_empty(edit self, key: tasks.Notify) { @watcher = key }

fn Backlog.add(edit self, bytes: [u8]) {
  @bytes.extend(bytes)
  @change.wake_all()
}

fn Backlog.remove(edit self, size: Size) {
  @bytes = @bytes.split_off(size)
  if not @is_empty() { return }
  @change.wake_all()
  if @watcher.take() is some(key) { key.wake_all() }
}

// It never waits, so it's up to the caller to stop when the outbox is full.
pub fn send(socket: net.ConnId, bytes: [u8]) {
  if bytes.is_empty() { return }
  if not Outbox.is_empty() { return Outbox.add(bytes) }

  :sent(size) = Net.write_some(socket, bytes) else fail listener.EndReason.aborted
  if size < bytes.size { Outbox.add(bytes[size..]) }
}

// Waits until all that was sent has been written.
pub fn flush() {
  if not Outbox.changed().wait_until(forever, () => Outbox.is_empty()) {
    fail listener.EndReason.aborted
  }
}

// Returns if the connection breaks, or the driver has stopped reading. While it's patient, a driver
// may take as long as it likes to read (see `wait_patiently`).
pub fn keep_writing(socket: net.ConnId) {
  while Outbox.changed().wait_until(forever, () => not Outbox.is_empty()) {
    (outcome, size) = net.write_counted(socket, Outbox.first_piece(), wire.timeout)
    if not (outcome is :sent or (outcome is :timed_out and Outbox.is_patient())) { return }
    Outbox.remove(size)
  }
}

// Ends the connection after the lines from `send_last`. If it were closed as soon as those were
// written, anything that the driver sent before it had read them would reset it, and lose them.
pub fn close_after(socket: net.ConnId, send_last: fn() fails Rejection | listener.EndReason) {
  _ = tasks.all(
    () => {
      send_last()
      flush()
      Net.shutdown(socket)
    },
    () => wait_patiently(socket),
  )
}

// Waits for a driver whose run is over to go. No write times out meanwhile.
fn wait_patiently(socket: net.ConnId) {
  // Until now, a driver that didn't read was stalling its run, and had to lose its sessions. Now it
  // stalls nobody, and is owed its last lines however slowly it reads.
  Outbox.set_patient(true)
  serving.limit_idle_waits(forever, () => discard_input(socket))  // A shutdown ends it.

  // Its input no longer shows that it's there. So a write has to time out again, or a driver that
  // never reads would keep its connection for ever.
  Outbox.set_patient(false)
}

// Returns when the driver closes its side, or has stopped both sending and reading.
fn discard_input(socket: net.ConnId) {
  var input = List<u8>()
  while net.read_or_idle(socket, edit input, max_piece_size, wire.timeout) is :ok(_) {
    input.clear()
  }
}

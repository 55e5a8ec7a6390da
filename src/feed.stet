// Chooses the REQUEST, REPEAT, MOVED and FINISH lines to write to a driver next, by keeping its
// place in that driver's queues. Nothing here waits.
import ./crew { DriverId }
import ./inbox { Inbox }
import ./replay
import ./runs { Overlaps }
import ./state { State }
import ./terms { Name, Number }

const max_write_size = 64 << 10  // A write ends with the line that takes it past this.
const max_write_lines = 1_000

pub type Feed {
  run: Name,
  id: DriverId,
  overlaps: Overlaps,
  pub readonly last_turn: Int = 0,    // the turn of the last request or MOVED that was sent
  pub readonly last_finish: Int = 0,  // the turn of the last FINISH
  pub readonly sent_moves: Int = 0,   // how many MOVED lines have been sent, but not forgotten
}

pub fn Feed.new(run: Name, id: DriverId, overlaps: Overlaps) -> Feed { Feed { run, id, overlaps } }

// Returns the lines for one write, and how many there are. They now count as sent.
pub fn Feed.take_lines(edit self, state: State, edit inbox: Inbox) -> (List<u8>, Int) {
  var lines = List<u8>(), count = 0
  while count < max_write_lines
      and lines.size < max_write_size
      and @add_line(state, edit inbox, edit lines) {
    count += 1
  }

  (lines, count)
}

// Returns how many MOVED lines the caller may forget.
pub fn Feed.take_sent_moves(edit self) -> Int { replace(edit @sent_moves, 0) }

// Adds the driver's next line, if it has one, and counts that as sent. Nothing is freed while a
// request is still to be sent, so any FINISH is older than those and goes first.
fn Feed.add_line(edit self, state: State, edit inbox: Inbox, edit lines: List<u8>) -> Bool {
  if @take_finish(state) is some(number) {
    lines.extend("FINISH {number}\n")
    return true
  }

  if @next_move(state) is some(session) {
    lines.extend("MOVED {session}\n")
    @last_turn += 1
    @sent_moves += 1
    return true
  }

  (number, delivery) = replay.next_to_send(state, @run, @id, @last_turn) else return false
  run = state.runs.run(@run)
  request = state.traces.request(run.trace, number)
  word = if delivery.is_repeat { "REPEAT" } else { "REQUEST" }
  lines.extend("{word} {number} {request.session} ")
  lines.append(state.traces.payload(run.trace, number))
  lines.push('\n')

  @last_turn = delivery.turn
  inbox.note_sent(number, request.duration() + run.settings.tolerance)
  true
}

// No turn is ever skipped, since a request can't be acknowledged before it's sent.
pub fn Feed.next_move(self, state: State) -> Name? { state.crew.move_at(@id, @last_turn + 1) }

fn Feed.take_finish(edit self, state: State) -> Number? {
  if @overlaps is :free { return none }

  driver = try state.crew.driver(@run, @id)
  if @last_finish == driver.finish_turns { return none }

  (number, turn) = state.crew.finish_after(@run, @id, @last_finish) else {
    @last_finish = driver.finish_turns  // The rest were acknowledged first.
    return none
  }

  @last_finish = turn
  number
}

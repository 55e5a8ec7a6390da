// Plays generated traces and events against the real server, and checks all that the drivers and
// the engineer get against a slow model. The model is written from the spec, and calls none of the
// server's code.
import random
import server/scenarios { checkpoint, close, power_loss, start, wait }
import ./scenes { create_run, receive, send, with_server }

// Small ranges make ties and overlaps common.
type Small = Int where 0 <= it <= 2
type Pick = Int where 0 <= it <= 7

const unit = 10_000_000  // of a trace's times, in microseconds
const tolerance = 500

// How much longer a request takes in the replay than it did in the trace.
table Drift | micros: Int {
  exact     | 0
  just_slow | 500
  too_slow  | 501
  just_fast | -500
  too_fast  | -501
}

// Even the fastest of these leaves seconds between two starts, unless they're the same.
table Speed | word: Str | percent: Int? {
  normal    | "100%"    | 100
  slow      | "50%"     | 50
  fast      | "230%"    | 230
  max       | "max"     | none
}

data Shape { gap: Small, length: Pick, session: Small, departs: Bool, drift: Drift }
type Shapes = List<Shape> where it.size <= 7

type Event =
  | toggle_driver(Small)
  | begin(Pick)
  | begin_wrongly(Small, Pick)
  | acknowledge(Pick)
  | acknowledge_wrongly(Small, Pick)
  | obey
  | set_breakpoint(Pick)
  | clear_breakpoint(Pick)
  | pause
  | resume
  | set_speed(Speed)
  | spread
  | wait(Pick)
  | crash

type Events = List<Event> where it.size <= 30

data Entry {
  number: Int,
  start: Int,
  finish: Int,
  session: Int,
  outcome: Text,  // This and `took` are what its driver will say.
  took: Int,
  has_breakpoint: Bool = false,
  allowed_at_release: Int = 0,
  was_sent: Bool = false,
  bound_for: Int? = none,  // the driver that should get it, until that has read it
  sent_to: Int? = none,
  is_running: Bool = false,  // That driver has said BEGUN.
  is_told: Bool = false,     // That driver should have had its FINISH.
  is_acknowledged: Bool = false,
  missed: Int? = none,  // the first overlap that it lost
}

data Model {
  entries: List<Entry>,
  needed_drivers: Int,
  speed: Speed,
  holds: Bool,
  now: Int = 0,  // in milliseconds
  // How much of the trace's time has to pass before the next request. It's none until the run has
  // had its drivers since the server started.
  gap_left: Int? = none,
  allowed: Int = 0,  // How much of the trace's time the chosen speeds have allowed in all.
  released: Int = 0,
  drivers: Set<Int> = Set(),
  counts: Map<Int, Int> = Map(),  // of the sessions dealt to each driver, in the order they joined
  owners: Map<Int, Int> = Map(),
  to_deal: Set<Int> = Set(),     // the sessions that a SPREAD has yet to deal
  moved: List<(Int, Int)> = [],  // the driver and session of each MOVED that's still to be read
  freed: List<Int> = [],         // The requests whose FINISH is still to be read, in order.
}

fn Model.new(shapes: [Shape], needed_drivers: Int, speed: Speed, holds: Bool) -> Model {
  var entries = List<Entry>(), start = 0
  for index, Shape { gap, length, session, departs, drift } in shapes {
    start += gap * unit
    entries.push(Entry {
      number: index + 1,
      start,
      finish: start + length * unit,
      session,
      outcome: if departs { "failed-{index + 1}" } else { "ok" },
      took: max(length * unit + drift.micros, 0),
    })
  }

  entries[0].has_breakpoint = true
  Model { entries, needed_drivers, speed, holds }
}

// ## What should happen

fn Model.has_its_drivers(self) -> Bool { @drivers.size >= @needed_drivers }
fn Model.is_done(self) -> Bool { @entries.all(entry => entry.is_acknowledged) }
fn Model.is_paused(self) -> Bool { @entries.get(@released)?.has_breakpoint == true }

fn Model.may_go_out(self, index: Int) -> Bool {
  not @entries[..index + 1].any(entry => entry.has_breakpoint)
    and @entries[..index].all(
      entry => entry.is_acknowledged or entry.finish > @entries[index].start
    )
}

fn overlap(a: Entry, b: Entry) -> Bool {
  (a.number < b.number and b.start < a.finish) or (b.number < a.number and a.start < b.finish)
}

fn Model.has_begun(self, entry: Entry) -> Bool {
  if @holds { entry.is_running or entry.is_acknowledged } else { entry.number <= @released }
}

fn Model.waits_for(self, entry: Entry) -> Int? {
  @entries.first_where(other => overlap(entry, other) and not @has_begun(other))?.number
}

fn Model.next_gap(self) -> Int {
  if @released == 0 or @released == @entries.size { return 0 }
  @entries[@released].start - @entries[@released - 1].start
}

// Time that passes while the gap is used up is lost.
fn Model.pass(edit self, ms: Int) {
  passed = if @speed.percent is some(percent) { ms * 10 * percent } else { 100 * unit }
  @now += ms
  @allowed += passed
  @gap_left = @gap_left.map(left => max(left - passed, 0))
}

// Works out which driver gets a request that's going out.
fn Model.send_out(edit self, index: Int) {
  session = @entries[index].session
  was = @owners.get(session)
  is_out = @entries.any(it => it.session == session and (it.sent_to else it.bound_for) is not none)
  if was is none or (@to_deal.has(session) and not is_out) {
    driver = @counts.entry_list().min_by(it => it.value)?.key else panic("it has its drivers")
    @counts.increment(driver)
    @owners[session] = driver
    @to_deal.swap_remove(session)
    if was is some(other) and other != driver { @moved.push((other, session)) }
  }

  @entries[index].bound_for = @owners.get(session)
}

// Nothing that may go out by now is kept back.
fn Model.release(edit self) {
  if not @has_its_drivers() { return }
  for index in 0..@released {
    Entry { sent_to, bound_for, is_acknowledged, .. } = @entries[index]
    if not is_acknowledged and sent_to is none and bound_for is none { @send_out(index) }
  }

  @gap_left = @gap_left else @next_gap()
  @pass(0)
  while @gap_left == 0 and @released < @entries.size and @may_go_out(@released) {
    // No two requests go out closer together than the speeds in between allowed.
    expect @entries[..@released].all(earlier => {
      @entries[@released].start - earlier.start <= @allowed - earlier.allowed_at_release
    })

    @entries[@released].allowed_at_release = @allowed
    @send_out(@released)
    @released += 1
    @gap_left = @next_gap()
    @pass(0)
  }
}

fn Model.free(edit self) {
  ready = @entries.filter(it => {
    it.is_running and not it.is_told and not it.is_acknowledged and @waits_for(it) is none
  })

  for entry in ready.sorted_by(it => (it.finish, it.number)) {
    @entries[entry.number - 1].is_told = true
    @freed.push(entry.number)
  }
}

fn Model.status(self) -> Text {
  phase = if @is_done() {
    "done"
  } else if @is_paused() {
    "paused"
  } else if @has_its_drivers() {
    "running"
  } else {
    "waiting"
  }

  acknowledged = @entries.count(entry => entry.is_acknowledged)
  oldest = number_or_dash(@entries[..@released].find_where(entry => not entry.is_acknowledged))
  stop = number_or_dash(@entries.find_where(entry => entry.has_breakpoint))
  counts = "size={@entries.size} released={@released} acknowledged={acknowledged}"
  drivers = if @is_done() { 0 } else { @drivers.size }
  "OK {phase} {counts} oldest={oldest} break={stop} drivers={drivers}"
}

fn number_or_dash(index: Int?) -> Text {
  if index is some(at) { "{at + 1}" } else { "-" }
}

fn Model.report(self) -> Text {
  settled = @entries.find_where(entry => not entry.is_acknowledged) else @entries.size
  acknowledged = @entries.filter(entry => entry.is_acknowledged)
  outcomes =
    describe(acknowledged.filter(it => it.outcome != "ok"), it => "traced=ok replayed={it.outcome}")
  timings = describe(
    acknowledged.filter(it => (it.start + it.took - it.finish).abs() > tolerance),
    it => "traced={it.finish - it.start} replayed={it.took}",
  )
  lost =
    describe(acknowledged.filter(it => it.missed is not none), it => "missed={it.missed else 0}")
  "OK 4\nsettled {settled} of {@entries.size}\noutcomes {outcomes}\ntimings {timings}\noverlaps {lost}"
}

fn describe(departed: [Entry], compare: fn(Entry) -> Text) -> Text {
  first = departed.first() else return "departed=0"
  place = "first={first.number} session=s{first.session} start={first.start}"
  "departed={departed.size} {place} {compare(first)}"
}

fn Model.pending(self) -> Text {
  lines = @entries[..@released]
    .filter(entry => not entry.is_acknowledged)
    .map(entry => "{entry.number} s{entry.session} {@standing(entry)}")
  (["OK {lines.size}"] + lines).join("\n")
}

fn Model.standing(self, entry: Entry) -> Text {
  if entry.sent_to is none { return "unassigned" }
  if entry.is_told { return "finishing" }
  if not entry.is_running { return "sent" }
  "held waits={@waits_for(entry) else panic("it would have been told")}"
}

// ## What does happen

// Checks the lines that a driver got.
fn Model.deliver(edit self, driver: Int, lines: [Str]) {
  for line in lines {
    if line == "DONE" {
      expect @is_done()
      @disconnect(driver)
      continue
    }

    if @freed.find_where(number => @entries[number - 1].sent_to == driver) is some(at) {
      expect line == "FINISH {@freed.remove(at)}"
      continue
    }

    if line.strip_prefix("MOVED s")?.to_int() is some(session) {
      _ = @moved.remove(@moved.find((driver, session)) else panic("{line} isn't due"))
      continue
    }

    index = (line.words().get(1)?.to_int() else panic("no number in {line}")) - 1
    entry = copy @entries[index]
    expect line
      == "{if entry.was_sent { "REPEAT" } else { "REQUEST" }} {index + 1} s{entry.session} p"
    expect @has_its_drivers() and index < @released
    expect @may_go_out(index) and not entry.is_acknowledged and entry.sent_to is none
    expect entry.bound_for == driver and @owners.get(entry.session) == driver
    expect not @moved.has((driver, entry.session))
    expect @entries[..index].all(earlier => {
      earlier.session != entry.session or earlier.is_acknowledged or earlier.sent_to == driver
    })

    @entries[index] = Entry { ..entry, was_sent: true, bound_for: none, sent_to: driver }
  }
}

fn Model.disconnect(edit self, driver: Int) {
  close("driver {driver}")
  @drivers.swap_remove(driver)
  @counts.retain((other, _) => other != driver)
  @owners.retain((_, owner) => owner != driver)
  for edit entry in @entries {
    if entry.sent_to == driver {
      entry = Entry { ..entry, sent_to: none, is_running: false, is_told: false }
    }
  }
}

// Sends a driver's line, and checks its reply and whatever follows that.
fn Model.ask(edit self, driver: Int, line: Str, expected: Str) {
  @release()
  @free()
  reply = send("driver {driver}", line)
  lines = reply.lines()
  expect lines.first() == expected
  @deliver(driver, lines[1..])
}

// Checks what the engineer is shown, and what has come to each driver unasked.
fn Model.look(edit self) {
  @release()
  @free()
  shown = send("engineer", "STATUS r\nREPORT r\nPENDING r")
  expected = "{@status()}\n{@report()}"
  for driver in @drivers.keys() {
    if @is_done() {
      @deliver(driver, receive("driver {driver}").lines())
      continue
    }

    // It mustn't take the PING to wake the connection.
    unasked = send("driver {driver}", "PING").strip_suffix("PONG") else panic("PONG isn't last")
    @deliver(driver, unasked.lines())
  }

  // The drivers have only now read their new requests.
  expect shown == "{expected}\n{@pending()}"
  expect @freed == [] and @moved == []
  if @is_done() { expect @drivers.is_empty() }
  if @has_its_drivers() {
    expect @entries[..@released].all(entry => entry.is_acknowledged or entry.sent_to is not none)
  }
}

fn Model.catch_up(edit self) { @pass(checkpoint().at - @now) }

// Lets at least that many milliseconds pass, and checks that each request goes out within a tenth
// of a second of its time. An event takes up to a second of the scene's time, so this goes on until
// no request will fall due during one, even if that raises the speed.
fn Model.wait(edit self, ms: Int) {
  @catch_up()
  end = @now + ms
  while @gap_left is some(left) and left > 0 and @speed.percent is some(percent) {
    if left - max(end - @now, 0) * 10 * percent > unit / 3 { break }
    due = @now + left.ceil_div(10 * percent)
    wait(Duration.from_ms(due - 50 - @now))
    expect send("engineer", "STATUS r") == @status()

    @pass(due - @now)
    @look()
    @catch_up()
  }

  wait(Duration.from_ms(max(end - @now, 0)))
  @catch_up()
}

// Sends an engineer's line, which is either carried out or refused for that reason.
fn try_command(line: Str, is_allowed: Bool, refusal: Str) {
  expect send("engineer", line) == if is_allowed { "OK" } else { "ERR {refusal}" }
}

fn Model.begin(edit self, number: Int) {
  driver = @entries[number - 1].sent_to else panic("it's out")
  @entries[number - 1].is_running = @holds
  @ask(driver, "BEGUN {number}", if @holds { "OK {number}" } else { "ERR unknown" })
}

fn Model.acknowledge(edit self, number: Int) {
  entry = copy @entries[number - 1]
  missed = if entry.is_told { none } else { @waits_for(entry) }
  @entries[number - 1] = Entry { ..entry, sent_to: none, is_acknowledged: true, missed }
  driver = entry.sent_to else panic("it's out")
  @ask(driver, "ACK {number} {entry.outcome} {entry.took}", "OK {number}")
}

// Plays drivers that begin all that they're sent, and acknowledge only when they're told to.
fn Model.obey(edit self) {
  while @entries.first_where(it => it.sent_to is not none and not it.is_running)?.number
      is some(number) {
    @wait(0)
    @begin(number)
    @look()
  }

  number = @entries.last_where(it => it.sent_to is not none and it.is_told)?.number else return
  @wait(0)
  @acknowledge(number)
  @look()
}

fn Model.play(edit self, event: Event) {
  @wait(0)
  match event {
    :toggle_driver(driver) if @drivers.has(driver) => {
      @disconnect(driver)
      wait(50ms)
    }
    :toggle_driver(driver) => {
      @drivers.add(driver)
      @counts[driver] = 0
      @ask(driver, "DRIVE r", if @holds { "OK hold" } else { "OK" })
    }
    :begin(pick) => {
      out = @entries.filter(entry => entry.sent_to is not none)
      if out.is_empty() { return }
      @begin(out[pick % out.size].number)
    }
    :obey => {
      if @holds { @obey() }
      return
    }
    :begin_wrongly(driver, pick) => {
      if not @drivers.has(driver) or @entries.get(pick)?.sent_to == driver { return }
      @ask(driver, "BEGUN {pick + 1}", if @holds { "ERR unsent" } else { "ERR unknown" })
    }
    :acknowledge(pick) => {
      out = @entries.filter(entry => entry.sent_to is not none)
      if out.is_empty() { return }
      @acknowledge(out[pick % out.size].number)
    }
    :acknowledge_wrongly(driver, pick) => {
      if not @drivers.has(driver) or @entries.get(pick)?.sent_to == driver { return }
      @ask(driver, "ACK {pick + 1} wrong", "ERR unsent")
    }
    :set_breakpoint(pick) => {
      index = pick % @entries.size
      try_command("BREAK r {index + 1}", index >= @released, "passed")
      if index >= @released { @entries[index].has_breakpoint = true }
    }
    :clear_breakpoint(pick) => {
      // Most picks find a breakpoint, if there is one.
      index = @entries[pick % @entries.size..]
          .first_where(it => it.has_breakpoint)
          .map(it => it.number - 1)
        else pick % @entries.size
      try_command("CLEAR r {index + 1}", @entries[index].has_breakpoint, "missing")
      @entries[index].has_breakpoint = false
    }
    :pause if @released == @entries.size => try_command("PAUSE r", false, "passed")
    :pause => {
      expect send("engineer", "PAUSE r") == "OK {@released + 1}"
      @entries[@released].has_breakpoint = true
    }
    :resume => {
      index = @entries.find_where(entry => entry.has_breakpoint) else return
      try_command("CONTINUE r {index + 1}", index == @released, "running")
      if index == @released { @entries[index].has_breakpoint = false }
    }
    :set_speed(speed) => {
      expect send("engineer", "SPEED r {speed.word}") == "OK"
      @speed = speed
    }
    :spread => {
      expect send("engineer", "SPREAD r") == "OK"
      for driver in @drivers.keys() { @counts[driver] = 0 }

      @to_deal = Set.of(@owners.keys())
    }
    :wait(pick) => @wait((pick + 1) * 2_000)
    :crash => {
      @gap_left = none
      power_loss()
      close("engineer")
      for driver in @drivers.keys() { @disconnect(driver) }
      start([])
      expect send("engineer", "TRACES") == "OK 1\nt sealed {@entries.size}"
    }
  }

  @look()
}

fn check(shapes: [Shape], needed_drivers: Int, speed: Speed, events: [Event], holds: Bool = false) {
  with_server(() => {
    var model = Model(shapes, needed_drivers, speed, holds)
    create_run(
      model.entries.map(it => "s{it.session} {it.start} {it.finish} ok p"),
      "speed={speed.word} tolerance={tolerance} drivers={needed_drivers}{if holds { " overlaps=hold" } else { "" }}",
    )
    for driver in 0..max(needed_drivers, 2) { model.play(:toggle_driver(driver)) }

    for event in [Event.resume] + events { model.play(event) }

    // Whatever happened, the run can be finished.
    for driver in 0..needed_drivers {
      if not model.drivers.has(driver) { model.play(:toggle_driver(driver)) }
    }

    // A holding run may take one round to release a request, and another to acknowledge one.
    for _ in 0..model.entries.size * if holds { 2 } else { 1 } {
      if model.is_done() { break }
      while (model.gap_left else 0) > 0 { model.play(:wait(7)) }

      model.play(:resume)
      model.play(if holds { :obey } else { :acknowledge(7) })
    }

    expect model.is_done() and send("engineer", "RUNS") == "OK 1\nr done t"
  })
}

test "the server agrees with the model" (
  first: Shape,
  rest: Shapes,
  extra_drivers: Small,
  speed: Speed,
  events: Events,
) with scenarios {
  check([first] + rest, 1 + extra_drivers, speed, events)
}

test "the server agrees with the model in a holding run" (
  first: Shape,
  rest: Shapes,
  extra_drivers: Small,
  speed: Speed,
  events: Events,
) with scenarios {
  set_time_limit(120s)
  check([first] + rest, 1 + extra_drivers, speed, events, holds: true)
}

// Generated lists are mostly short, and rule 6 takes several gaps and several events to break.
test "the server keeps to the model's pace through a long run" (seed: u64) with scenarios {
  set_time_limit(120s)
  var rng = random.new(seed)
  shapes = draw_shapes(edit rng)
  check(shapes, 1 + rng.below(2), :normal, List.filled_by(60, _ => draw_event(edit rng)))
}

test "the server holds as the model does through a long run" (seed: u64) with scenarios {
  set_time_limit(120s)
  var rng = random.new(seed)
  shapes = draw_shapes(edit rng)
  events = List.filled_by(60, _ => match rng.below(6) {
    0..=1 => Event.begin(rng.below(8))
    2 => :obey
    else => draw_event(edit rng)
  })

  check(shapes, 1 + rng.below(2), :max, events, holds: true)
}

test "the server spreads as the model does through a long run" (seed: u64, holds: Bool)
    with scenarios {
  set_time_limit(120s)
  var rng = random.new(seed)
  shapes = draw_shapes(edit rng) + draw_shapes(edit rng)
  events = List.filled_by(60, _ => match rng.below(10) {
    0..=1 => Event.spread
    2..=6 => :acknowledge(rng.below(8))
    7 => :toggle_driver(rng.below(3))
    8 => :obey
    else => draw_event(edit rng)
  })

  check(shapes, 1 + rng.below(2), :max, events, holds)
}

fn draw_shapes(edit rng: random.Rng) -> List<Shape> {
  List.filled_by(12, _ => Shape {
    gap: rng.below(3),
    length: rng.below(8),
    session: rng.below(3),
    departs: rng.below(4) == 0,
    drift: Drift.all[rng.below(Drift.all.size)],
  })
}

fn draw_event(edit rng: random.Rng) -> Event {
  pick: Pick = rng.below(8)
  match rng.below(20) {
    0..=4 => :wait(pick)
    5..=8 => :acknowledge(pick)
    9..=12 => :toggle_driver(pick % 2)
    13..=14 => :set_speed(Speed.all[pick % Speed.all.size])
    15 => :pause
    16 => :clear_breakpoint(pick)
    17..=18 => :resume
    else => :crash
  }
}

test "a run that has lost its drivers doesn't hurry once they're back" with scenarios {
  shape = Shape { gap: 1, length: 7, session: 0, departs: false, drift: :exact }
  check([shape; 3], 2, :normal, [:toggle_driver(1), :wait(7), :toggle_driver(1), :wait(7)])
}

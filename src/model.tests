// Plays generated traces and events against the real server, and checks all that the drivers and
// the engineer get against a slow model. The model is written from the spec, and calls none of the
// server's code.
import server/scenarios { close, power_loss, start, wait }
import ./scenes { create_run, receive, send, with_server }

// Small ranges make ties and overlaps common.
type Small = Int where 0 <= it <= 2
type Pick = Int where 0 <= it <= 7

const unit = 10_000_000  // of a trace's times, in microseconds
const tolerance = 500

// How much longer a request takes in the replay than it did in the trace.
table Drift | micros: Int {
  exact     | 0
  just_slow | 500
  too_slow  | 501
  just_fast | -500
  too_fast  | -501
}

data Shape { gap: Small, length: Pick, session: Small, departs: Bool, drift: Drift }
type Shapes = List<Shape> where it.size <= 7

type Event =
  | toggle_driver(Small)
  | acknowledge(Pick)
  | acknowledge_wrongly(Small, Pick)
  | set_breakpoint(Pick)
  | clear_breakpoint(Pick)
  | pause
  | resume
  | crash

type Events = List<Event> where it.size <= 30

data Entry {
  number: Int,
  start: Int,
  finish: Int,
  session: Int,
  outcome: Text,  // This and `took` are what its driver will say.
  took: Int,
  has_breakpoint: Bool = false,
  was_sent: Bool = false,
  holder: Int? = none,
  is_acknowledged: Bool = false,
}

data Model {
  entries: List<Entry>,
  needed_drivers: Int,
  released: Int = 0,
  drivers: Set<Int> = Set(),
  owners: Map<Int, Int> = Map(),
}

fn Model.new(shapes: [Shape], needed_drivers: Int) -> Model {
  var entries = List<Entry>(), start = 0
  for index, Shape { gap, length, session, departs, drift } in shapes {
    start += gap * unit
    entries.push(Entry {
      number: index + 1,
      start,
      finish: start + length * unit,
      session,
      outcome: if departs { "failed-{index + 1}" } else { "ok" },
      took: max(length * unit + drift.micros, 0),
    })
  }

  entries[0].has_breakpoint = true
  Model { entries, needed_drivers }
}

// ## What should happen

fn Model.has_its_drivers(self) -> Bool { @drivers.size >= @needed_drivers }
fn Model.is_done(self) -> Bool { @entries.all(entry => entry.is_acknowledged) }
fn Model.is_paused(self) -> Bool { @entries.get(@released)?.has_breakpoint == true }

fn Model.may_go_out(self, index: Int) -> Bool {
  not @entries[..index + 1].any(entry => entry.has_breakpoint)
    and @entries[..index].all(
      entry => entry.is_acknowledged or entry.finish > @entries[index].start
    )
}

// Nothing that may go out is kept back.
fn Model.release(edit self) {
  if not @has_its_drivers() { return }
  @released = @entries.count(entry => @may_go_out(entry.number - 1))
}

fn Model.status(self) -> Text {
  phase = if @is_done() {
    "done"
  } else if @is_paused() {
    "paused"
  } else if @has_its_drivers() {
    "running"
  } else {
    "waiting"
  }

  acknowledged = @entries.count(entry => entry.is_acknowledged)
  oldest = number_or_dash(@entries[..@released].find_where(entry => not entry.is_acknowledged))
  stop = number_or_dash(@entries.find_where(entry => entry.has_breakpoint))
  counts = "size={@entries.size} released={@released} acknowledged={acknowledged}"
  drivers = if @is_done() { 0 } else { @drivers.size }
  "OK {phase} {counts} oldest={oldest} break={stop} drivers={drivers}"
}

fn number_or_dash(index: Int?) -> Text {
  if index is some(at) { "{at + 1}" } else { "-" }
}

fn Model.report(self) -> Text {
  settled = @entries.find_where(entry => not entry.is_acknowledged) else @entries.size
  acknowledged = @entries.filter(entry => entry.is_acknowledged)
  outcomes =
    describe(acknowledged.filter(it => it.outcome != "ok"), it => "traced=ok replayed={it.outcome}")
  timings = describe(
    acknowledged.filter(it => (it.start + it.took - it.finish).abs() > tolerance),
    it => "traced={it.finish - it.start} replayed={it.took}",
  )
  "OK 3\nsettled {settled} of {@entries.size}\noutcomes {outcomes}\ntimings {timings}"
}

fn describe(departed: [Entry], compare: fn(Entry) -> Text) -> Text {
  first = departed.first() else return "departed=0"
  place = "first={first.number} session=s{first.session} start={first.start}"
  "departed={departed.size} {place} {compare(first)}"
}

// ## What does happen

// Checks the lines that a driver got.
fn Model.deliver(edit self, driver: Int, lines: [Str]) {
  for line in lines {
    if line == "DONE" {
      expect @is_done()
      @disconnect(driver)
      continue
    }

    index = (line.words().get(1)?.to_int() else panic("no number in {line}")) - 1
    entry = copy @entries[index]
    expect line
      == "{if entry.was_sent { "REPEAT" } else { "REQUEST" }} {index + 1} s{entry.session} p"
    expect @has_its_drivers() and index < @released
    expect @may_go_out(index) and not entry.is_acknowledged and entry.holder is none
    expect @owners.get_or_insert(entry.session, driver) == driver
    expect @entries[..index].all(earlier => {
      earlier.session != entry.session or earlier.is_acknowledged or earlier.holder == driver
    })

    @entries[index] = Entry { ..entry, was_sent: true, holder: driver }
  }
}

fn Model.disconnect(edit self, driver: Int) {
  close("driver {driver}")
  @drivers.swap_remove(driver)
  @owners.retain((_, owner) => owner != driver)
  for edit entry in @entries {
    if entry.holder == driver { entry.holder = none }
  }
}

// Sends a driver's line, and checks its reply and whatever follows that.
fn Model.ask(edit self, driver: Int, line: Str, expected: Str) {
  @release()
  reply = send("driver {driver}", line)
  lines = reply.lines()
  expect lines.first() == expected
  @deliver(driver, lines[1..])
}

// Checks what the engineer is shown, and what has come to each driver unasked.
fn Model.look(edit self) {
  @release()
  expect send("engineer", "STATUS r\nREPORT r") == "{@status()}\n{@report()}"
  for driver in @drivers.keys() {
    if @is_done() {
      @deliver(driver, receive("driver {driver}").lines())
      continue
    }

    // It mustn't take the PING to wake the connection.
    unasked = send("driver {driver}", "PING").strip_suffix("PONG") else panic("PONG isn't last")
    @deliver(driver, unasked.lines())
  }

  if @is_done() { expect @drivers.is_empty() }
  if @has_its_drivers() {
    expect @entries[..@released].all(entry => entry.is_acknowledged or entry.holder is not none)
  }
}

// Sends an engineer's line, which is either carried out or refused for that reason.
fn command(line: Str, is_allowed: Bool, refusal: Str) {
  expect send("engineer", line) == if is_allowed { "OK" } else { "ERR {refusal}" }
}

fn Model.play(edit self, event: Event) {
  match event {
    :toggle_driver(driver) if @drivers.has(driver) => {
      @disconnect(driver)
      wait(50ms)
    }
    :toggle_driver(driver) => {
      @drivers.add(driver)
      @ask(driver, "DRIVE r", "OK")
    }
    :acknowledge(pick) => {
      held = @entries.filter(entry => entry.holder is not none)
      if held.is_empty() { return }
      Entry { number, outcome, took, .. } = held[pick % held.size]
      driver = @entries[number - 1].holder.take() else panic("it's held")
      @entries[number - 1].is_acknowledged = true
      @ask(driver, "ACK {number} {outcome} {took}", "OK {number}")
    }
    :acknowledge_wrongly(driver, pick) => {
      if not @drivers.has(driver) or @entries.get(pick)?.holder == driver { return }
      @ask(driver, "ACK {pick + 1} wrong", "ERR unsent")
    }
    :set_breakpoint(pick) => {
      index = pick % @entries.size
      command("BREAK r {index + 1}", index >= @released, "passed")
      if index >= @released { @entries[index].has_breakpoint = true }
    }
    :clear_breakpoint(pick) => {
      // Most picks find a breakpoint, if there is one.
      index = @entries[pick % @entries.size..]
          .first_where(it => it.has_breakpoint)
          .map(it => it.number - 1)
        else pick % @entries.size
      command("CLEAR r {index + 1}", @entries[index].has_breakpoint, "missing")
      @entries[index].has_breakpoint = false
    }
    :pause if @released == @entries.size => command("PAUSE r", false, "passed")
    :pause => {
      expect send("engineer", "PAUSE r") == "OK {@released + 1}"
      @entries[@released].has_breakpoint = true
    }
    :resume => {
      index = @entries.find_where(entry => entry.has_breakpoint) else return
      command("CONTINUE r {index + 1}", index == @released, "running")
      if index == @released { @entries[index].has_breakpoint = false }
    }
    :crash => {
      power_loss()
      close("engineer")
      for driver in @drivers.keys() { @disconnect(driver) }
      start([])
      expect send("engineer", "TRACES") == "OK 1\nt sealed {@entries.size}"
    }
  }

  @look()
}

fn check(shapes: [Shape], needed_drivers: Int, events: [Event]) {
  with_server(() => {
    var model = Model(shapes, needed_drivers)
    create_run(
      model.entries.map(it => "s{it.session} {it.start} {it.finish} ok p"),
      "speed=max tolerance={tolerance} drivers={needed_drivers}",
    )
    for driver in 0..max(needed_drivers, 2) { model.play(:toggle_driver(driver)) }

    for event in [Event.resume] + events { model.play(event) }

    // Whatever happened, the run can be finished.
    for driver in 0..needed_drivers {
      if not model.drivers.has(driver) { model.play(:toggle_driver(driver)) }
    }

    for _ in 0..model.entries.size {
      model.play(:resume)
      model.play(:acknowledge(7))
    }

    expect model.is_done() and send("engineer", "RUNS") == "OK 1\nr done t"
  })
}

test "the server agrees with the model" (
  first: Shape,
  rest: Shapes,
  extra_drivers: Small,
  events: Events,
) with scenarios {
  check([first] + rest, 1 + extra_drivers, events)
}

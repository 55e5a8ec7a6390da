// Plays generated traces and events against the real server, and checks all that the drivers get
// against a slow model. The model is written from the spec, and calls none of the server's code.
import server/scenarios { close, power_loss, start, wait }
import ./scenes { create_run, receive, send, with_server }

// Small ranges make ties and overlaps common.
type Small = Int where 0 <= it <= 2
type Pick = Int where 0 <= it <= 7
data Shape { gap: Small, length: Pick, session: Small, departs: Bool }
type Shapes = List<Shape> where it.size <= 7

type Event = toggle_driver(Small) | acknowledge(Pick) | set_breakpoint(Pick) | resume | crash
type Events = List<Event> where it.size <= 20

data Entry {
  start: Int,
  finish: Int,
  session: Int,
  departs: Bool,
  has_breakpoint: Bool = false,
  was_sent: Bool = false,
  holder: Int? = none,
  is_acknowledged: Bool = false,
}

data Model { entries: List<Entry>, drivers: Set<Int> = Set(), owners: Map<Int, Int> = Map() }

fn Model.new(shapes: [Shape]) -> Model {
  var entries = List<Entry>(), start = 0
  for Shape { gap, length, session, departs } in shapes {
    start += gap
    entries.push(Entry { start, finish: start + length, session, departs })
  }

  entries[0].has_breakpoint = true
  Model { entries }
}

fn Model.may_go_out(self, index: Int) -> Bool {
  not @entries[..index + 1].any(entry => entry.has_breakpoint)
    and @entries[..index].all(
      entry => entry.is_acknowledged or entry.finish > @entries[index].start
    )
}

// Checks the lines that a driver got.
fn Model.deliver(edit self, driver: Int, lines: [Str]) {
  for line in lines {
    if line == "DONE" {
      expect @entries.all(entry => entry.is_acknowledged)
      @disconnect(driver)
      continue
    }

    index = (line.words().get(1)?.to_int() else panic("no number in {line}")) - 1
    entry = copy @entries[index]
    expect line
      == "{if entry.was_sent { "REPEAT" } else { "REQUEST" }} {index + 1} s{entry.session} p"
    expect @may_go_out(index) and not entry.is_acknowledged and entry.holder is none
    expect @owners.get_or_insert(entry.session, driver) == driver
    expect @entries[..index].all(earlier => {
      earlier.session != entry.session or earlier.is_acknowledged or earlier.holder == driver
    })

    @entries[index] = Entry { ..entry, was_sent: true, holder: driver }
  }
}

fn Model.disconnect(edit self, driver: Int) {
  close("driver {driver}")
  @drivers.swap_remove(driver)
  @owners.retain((_, owner) => owner != driver)
  for edit entry in @entries {
    if entry.holder == driver { entry.holder = none }
  }
}

// Sends a driver's line, and checks its reply and whatever follows that.
fn Model.ask(edit self, driver: Int, line: Str, expected: Str) {
  reply = send("driver {driver}", line)
  lines = reply.lines()
  expect lines.first() == expected
  @deliver(driver, lines[1..])
}

fn Model.play(edit self, event: Event) {
  match event {
    :toggle_driver(driver) if @drivers.has(driver) => @disconnect(driver)
    :toggle_driver(driver) => {
      @drivers.add(driver)
      @ask(driver, "DRIVE r", "OK")
    }
    :acknowledge(pick) => {
      held = List.filled_by(@entries.size, i => i).filter(i => @entries[i].holder is not none)
      if held.is_empty() { return }
      index = held[pick % held.size]
      driver = @entries[index].holder.take() else panic("it's held")
      @entries[index].is_acknowledged = true
      outcome = if @entries[index].departs { "failed" } else { "ok" }
      @ask(driver, "ACK {index + 1} {outcome}", "OK {index + 1}")
    }
    :set_breakpoint(pick) => {
      index = pick % @entries.size
      is_too_late = @entries[index].was_sent
      expect send("engineer", "BREAK r {index + 1}")
        == if is_too_late { "ERR passed" } else { "OK" }
      if not is_too_late { @entries[index].has_breakpoint = true }
    }
    :resume => {
      index = @entries.find_where(entry => entry.has_breakpoint) else return
      has_arrived = @entries[..index].all(entry => entry.was_sent)
      expect send("engineer", "CONTINUE r {index + 1}")
        == if has_arrived { "OK" } else { "ERR running" }
      if has_arrived { @entries[index].has_breakpoint = false }
    }
    :crash => {
      power_loss()
      close("engineer")
      for driver in @drivers.keys() { @disconnect(driver) }
      start([])
      expect send("engineer", "TRACES") == "OK 1\nt sealed {@entries.size}"
    }
  }

  wait(50ms)
  for driver in @drivers.keys() { @deliver(driver, receive("driver {driver}", 100ms).lines()) }

  // Nothing that may go out is kept back.
  for index, entry in @entries {
    if @drivers.is_empty() or not @may_go_out(index) { continue }
    expect entry.is_acknowledged or entry.holder is not none
  }
}

test "the server agrees with the model" (first: Shape, rest: Shapes, events: Events)
    with scenarios {
  with_server(() => {
    var model = Model([first] + rest)
    create_run(model.entries.map(it => "s{it.session} {it.start} {it.finish} ok p"), "speed=max")
    for event in [Event.toggle_driver(0), :toggle_driver(1), :resume] + events { model.play(event) }

    // Whatever happened, the run can be finished.
    if model.drivers.is_empty() { model.play(:toggle_driver(0)) }
    for _ in 0..model.entries.size {
      model.play(:resume)
      model.play(:acknowledge(7))
    }

    expect model.drivers.is_empty() and send("engineer", "RUNS") == "OK 1\nr done t"
    summary = match model.entries.find_where(entry => entry.departs) {
      some(index) => "{model.entries.count(entry => entry.departs)} first={index + 1} "
      none => "0\n"
    }

    expect send("engineer", "REPORT r").contains("outcomes departed={summary}")
  })
}

// How far each replay has got, and which request may go out next.
//
// A run releases its trace's requests strictly by number. That delays nothing needlessly, since a
// request that one has to wait for also finished before all the later ones started. So a run's
// progress is just how many it has released, and which of those are *open*, or not yet
// acknowledged.
import server/store
import ./pace { Speed }
import ./report { Observation, Observed, Report }
import ./terms { Count, Micros, Name, Number, Rejection }
import ./traces { Request, Traces }

const max_runs = 10_000

pub type DriverCount = Int where 1 <= it

// Whether drivers keep each request open until they're told to finish it.
pub type Overlaps = free | hold

// What the engineer chose for a run.
pub data Settings {
  speed: Speed = :percent(100),
  tolerance: Micros = 10_000,  // how much faster or slower a request may be than in the trace
  drivers: DriverCount = 1,    // Nothing is handed out while fewer are connected.
  overlaps: Overlaps = :free,
}

pub data Run {
  trace: Name,
  size: Count,
  settings: Settings,
  released: Count = 0,
  report: Report = Report {},
  is_dropping: Bool = false,
} where released <= size

data Open { finish: Micros }
data OpenIndexes { finish: store.Index<(Name, Micros)> }

OpenIndexes is store.Indexes<(Name, Number), Open> {
  fn add_keys(edit self, key: (Name, Number), open: Open) { @finish.add((key.0, open.finish)) }
}

// It blocks the request that it's keyed by, and so all the later ones.
data Breakpoint {}

pub type Runs {
  pub readonly runs: store.Table<Name, Run> = store.Table(),
  open: store.Table<(Name, Number), Open, store.InMemory, OpenIndexes> = store.Table(),
  breakpoints: store.Table<(Name, Number), Breakpoint> = store.Table(),
}

pub Runs is store.Tables

pub fn Runs.new() -> Runs { Runs {} }

pub fn Runs.run(self, name: Name) -> Run {
  run = @runs.get(name) else fail Rejection.missing
  if run.is_dropping { fail Rejection.missing }
  run
}

// ## What's always true

pub spec fn Runs.is_valid(self, traces: Traces) -> Bool {
  traces.is_valid()
    and @agrees_with(traces)
    and @keeps_order(traces)
    and @respects_breakpoints()
    and @reports_only_departures(traces)
}

// **Order.** If a request has gone out, every one that finished before it has been acknowledged.
// So has one that finished at the very instant that it started, if that one is earlier in the
// trace.
spec fn Runs.keeps_order(self, traces: Traces) -> Bool {
  every name: Name, sent: Number, other: Number {
    if @runs.row(name) is some(run)
        and sent <= run.released
        and traces.requests.row((run.trace, sent)) is some(later)
        and traces.requests.row((run.trace, other)) is some(earlier)
        and (earlier.finish < later.start or (earlier.finish == later.start and other < sent)) {
      @is_acknowledged(name, other)
    }
  }
}

// **Breakpoints.** No request at or past a breakpoint has gone out.
spec fn Runs.respects_breakpoints(self) -> Bool {
  every name: Name, number: Number {
    if @breakpoints.row((name, number)) is not none {
      @runs.row(name) is some(run) and run.released < number
    }
  }
}

// **Report.** A first departure is of an acknowledged request, which did depart from the trace.
spec fn Runs.reports_only_departures(self, traces: Traces) -> Bool {
  every name: Name {
    if @runs.row(name) is some(run) {
      (if run.report.outcomes.first is some((number, seen)) {
        @is_acknowledged(name, number)
          and traces.requests.row((run.trace, number)) is some(request)
          and seen.outcome != request.outcome
      })
        and if run.report.timings.first is some((number, seen)) {
          @is_acknowledged(name, number)
            and traces.requests.row((run.trace, number)) is some(request)
            and seen.took is some(took)
            and (took - (request.finish - request.start)).abs() > run.settings.tolerance
        }
    }
  }
}

// Whether the run's report takes account of what was seen of that request.
pub spec fn Runs.reports(
  self,
  traces: Traces,
  name: Name,
  number: Number,
  seen: Observation,
) -> Bool {
  @runs.row(name) is some(run)
    and traces.requests.row((run.trace, number)) is some(request)
    and run.report.covers(number, request, seen, run.settings.tolerance)
}

// Each run is of the whole of a sealed trace, and each open request has been released and has its
// trace's finish.
spec fn Runs.agrees_with(self, traces: Traces) -> Bool {
  (every name: Name {
    if @runs.row(name) is some(run) {
      traces.is_sealed(run.trace) and traces.traces.row(run.trace)?.size == run.size
    }
  })
    and every name: Name, number: Number {
      if @open.row((name, number)) is some(open) {
        @runs.row(name) is some(run)
          and number <= run.released
          and traces.requests.row((run.trace, number)) is some(request)
          and request.finish == open.finish
      }
    }
}

pub spec fn Runs.is_acknowledged(self, name: Name, number: Number) -> Bool {
  @runs.row(name) is some(run) and number <= run.released and @open.row((name, number)) is none
}

pub spec fn Runs.is_open(self, name: Name, number: Number) -> Bool {
  @open.row((name, number)) is not none
}

pub spec fn Runs.has_breakpoint(self, name: Name, number: Number) -> Bool {
  @breakpoints.row((name, number)) is not none
}

// A run is live until it's marked to be dropped.
pub spec fn Runs.is_live(self, name: Name) -> Bool {
  @runs.row(name) is some(run) and not run.is_dropping
}

// ## What no change does

// **Progress.** A live run stays on its trace, and takes back no release and no acknowledgment. Its
// first departures only give way to earlier ones. One that's being dropped never comes back.
pub spec fn Runs.keeps_progress(self, before: Runs) -> Bool {
  (every name: Name {
    if before.runs.row(name) is some(was) {
      if was.is_dropping {
        not @is_live(name)
      } else {
        @runs.row(name) is some(run) and run.follows(was)
      }
    }
  })
    and every name: Name, number: Number {
      if before.is_live(name) and before.is_acknowledged(name, number) {
        @is_acknowledged(name, number)
      }
    }
}

spec fn Run.follows(self, before: Run) -> Bool {
  @trace == before.trace
    and @settings.tolerance == before.settings.tolerance
    and @released >= before.released
    and @report.follows(before.report)
}

// ## What the steps of a change keep

// Whether the runs have gone on from `before` with their breakpoints, acknowledgments and reports
// unchanged.
pub spec fn Runs.only_released_since(self, before: Runs) -> Bool {
  identical(@breakpoints, before.breakpoints)
    and @has_same_runs_as(before)
    and @has_same_reports_as(before)
    and every name: Name, number: Number {
      @is_acknowledged(name, number) == before.is_acknowledged(name, number)
    }
}

// The same, but there may be more acknowledgments.
pub spec fn Runs.only_acknowledged_since(self, before: Runs) -> Bool {
  identical(@breakpoints, before.breakpoints)
    and @has_same_runs_as(before)
    and every name: Name, number: Number {
      if before.is_acknowledged(name, number) { @is_acknowledged(name, number) }
    }
}

// Whether it has the same runs and settings as `before`, and none of them has gone backward.
spec fn Runs.has_same_runs_as(self, before: Runs) -> Bool {
  every name: Name {
    match before.runs.row(name) {
      none => @runs.row(name) is none
      some(was) => @runs.row(name) is some(run)
        and run.follows(was)
        and run.is_dropping == was.is_dropping
        and run.settings == was.settings
    }
  }
}

// Whether each run has the report that it had in `before`, or an empty one if it's new.
pub spec fn Runs.has_same_reports_as(self, before: Runs) -> Bool {
  every name: Name {
    if @runs.row(name) is some(run) { run.report == (before.runs.row(name)?.report else Report()) }
  }
}

// Whether only that run's report has changed, and names nothing new that wasn't observed.
pub spec fn Runs.reports_nothing_but(
  self,
  before: Runs,
  name: Name,
  observations: [Observed],
) -> Bool {
  every any_run: Name {
    if @runs.row(any_run) is some(run) {
      before.runs.row(any_run) is some(was)
        and (run.report == was.report
          or (any_run == name and run.report.comes_from(was.report, observations)))
    }
  }
}

// ## Settings

// A run begins at a breakpoint, so that the engineer can set more and bring in drivers.
pub fn Runs.create(edit self, traces: Traces, name: Name, trace_name: Name, settings: Settings) {
  claim if (old self).is_valid(traces) { @is_valid(traces) }

  if @runs.has(name) { fail Rejection.exists }
  trace = traces.trace(trace_name)
  if trace.stage is not :sealed { fail Rejection.unsealed }
  if @runs.size() >= max_runs { fail Rejection.full }
  @runs.insert(name, Run { trace: trace_name, size: trace.size, settings, report: Report() })
  if trace.size > 0 { @breakpoints.put((name, 1), Breakpoint {}) }
}

pub fn Runs.set_speed(edit self, name: Name, speed: Speed) {
  var run = @run(name)
  run.settings.speed = speed
  @runs.put(name, run)
}

// ## Releasing and acknowledging

pub fn Runs.next_start(self, traces: Traces, name: Name) -> Micros? {
  run = @run(name)
  if run.released == run.size { return none }
  traces.request(run.trace, run.released + 1).start
}

// A request is *blocked* by a breakpoint, or by an open request that finished before it.
pub type Release = released(Number, Request) | blocked | early | none_left

// Releases the run's next request, unless it's blocked or it starts after `time`.
pub fn Runs.release_next(edit self, traces: Traces, name: Name, time: Micros) -> Release {
  claim if (old self).is_valid(traces) { @is_valid(traces) }

  // Requests go out by number, with none skipped or repeated, and none before its time.
  claim if succeeds and result is :released(number, request) {
    (old self).runs.row(name) is some(before)
      and number == before.released + 1
      and @runs.row(name)?.released == number
      and traces.requests.row((before.trace, number)) == request
      and request.start <= time
  }

  claim if fails or result is not :released(_, _) { identical(self, old self) }

  // That's the only one that it opens.
  claim every any_run: Name, other: Number {
    is_target = succeeds and any_run == name and result is :released(number, _) and other == number
    @is_open(any_run, other) == (is_target or (old self).is_open(any_run, other))
  }

  // Releasing a request doesn't acknowledge one, or remove a breakpoint.
  claim @only_released_since(old self)

  // Nothing else blocks it.
  claim if succeeds and (old self).is_valid(traces) {
    match result {
      :released(_, _) => true
      :blocked | :none_left => @has_to_wait(traces, name)
      :early => @runs.row(name) is some(run)
        and traces.requests.row((run.trace, run.released + 1)) is some(next)
        and next.start > time
    }
  }

  run = @run(name)
  if run.released == run.size { return :none_left }

  number: Number = run.released + 1
  request = traces.request(run.trace, number)
  if @breakpoints.has((name, number)) or @has_open_finished_by(name, request.start) {
    return :blocked
  }

  if request.start > time { return :early }

  @open.insert((name, number), Open { finish: request.finish })
  @runs.put(name, Run { ..run, released: number })
  :released(number, request)
}

// **Overlaps.** A run waits only at its end, at a breakpoint, or for an open request that the next
// one didn't overlap.
pub spec fn Runs.has_to_wait(self, traces: Traces, name: Name) -> Bool {
  @runs.row(name) is some(run)
    and (run.released == run.size
      or @has_breakpoint(name, run.released + 1)
      or (traces.requests.row((run.trace, run.released + 1)) is some(next) and any other: Number {
        @is_open(name, other)
          and other <= run.released
          and traces.requests.row((run.trace, other)) is some(earlier)
          and earlier.finish <= next.start
      }))
}

fn Runs.has_open_finished_by(self, name: Name, time: Micros) -> Bool {
  claim result == any n: Number { @open.row((name, n)) is some(open) and open.finish <= time }

  found = @open.all_by(it => it.finish).under(name).through((name, time)).limit(1).keys()
  prove if found.size > 0 {
    found[0].0 == name and @open.row((name, found[0].1)) is some(open) and open.finish <= time
  }

  not found.is_empty()
}

pub fn Runs.acknowledge(edit self, traces: Traces, name: Name, number: Number, seen: Observation) {
  claim if (old self).is_valid(traces) { @is_valid(traces) }

  claim @only_acknowledged_since(old self)
  claim if succeeds { @reports(traces, name, number, seen) }
  claim @reports_nothing_but(old self, name, [(number, seen)])
  claim @runs.row(name)?.report.overlaps == (old self).runs.row(name)?.report.overlaps

  // It acknowledges that request, and no other.
  claim every any_run: Name, other: Number {
    is_target = succeeds and any_run == name and other == number
    @is_open(any_run, other) == (not is_target and (old self).is_open(any_run, other))
  }

  claim if (old self).is_valid(traces) {
    every any_run: Name, other: Number {
      is_target = succeeds and any_run == name and other == number
      @is_acknowledged(any_run, other) == (is_target or (old self).is_acknowledged(any_run, other))
    }
  }

  if not @open.has((name, number)) { fail Rejection.unsent }
  var run = @run(name)
  run.report.record(number, traces.request(run.trace, number), seen, run.settings.tolerance)
  @runs.put(name, run)
  @open.remove((name, number))
}

pub fn Runs.record_lost_overlap(edit self, name: Name, number: Number, missed: Number) {
  claim identical(@open, old @open) and identical(@breakpoints, old @breakpoints)
  claim @runs.differs_only_at(old @runs, name)
  claim match (old self).runs.row(name) {
    some(was) => @runs.row(name) is some(run)
      and run == Run { ..was, report: Report { ..was.report, overlaps: run.report.overlaps } }
      and run.report.adds_lost_overlap_to(was.report, number, missed)
      and run.report.follows(was.report)
    none => @runs.row(name) is none
  }

  _ = @runs.update(name, run => run.report.record_lost_overlap(number, missed))
}

pub fn Runs.open_count(self, name: Name) -> Int { @open.count_under(name) }

pub fn Runs.lowest_open(self, name: Name, limit: Int) -> List<Number> {
  @open.all().under(name).limit(limit).keys().map(((_, number)) => number)
}

// Returns the lowest-numbered open request that comes after the first `skipped` of the trace.
pub fn Runs.first_open(self, name: Name, skipped: Count = 0) -> Number? {
  claim if result is some(first) { first > skipped and @is_open(name, first) }
  claim every other: Number {
    if other > skipped and @is_open(name, other) { result is some(first) and first <= other }
  }

  number = try Number.of(skipped + 1)
  (_, found) = try @open.all().under(name).from((name, number)).limit(1).keys().first()
  found
}

pub fn Runs.is_done(self, name: Name) -> Bool {
  // A run is never done while it has skipped a request.
  claim if result {
    @runs.row(name) is some(run)
      and every number: Number { number > run.size or @is_acknowledged(name, number) }
  }

  claim if @is_live(name) and @runs.row(name) is some(run) and run.released == run.size {
    result or any number: Number { @is_open(name, number) }
  }

  run = @run(name) catch _ { return false }
  run.released == run.size and @first_open(name) is none
}

// ## Breakpoints

pub fn Runs.set_breakpoint(edit self, name: Name, number: Number) {
  run = @run(name)
  if number > run.size { fail Rejection.missing }
  if number <= run.released { fail Rejection.passed }
  @breakpoints.put((name, number), Breakpoint {})
}

// Sets a breakpoint at the next request, and returns its number.
pub fn Runs.pause(edit self, name: Name) -> Number {
  run = @run(name)
  if run.released == run.size { fail Rejection.passed }
  @set_breakpoint(name, run.released + 1)
  run.released + 1
}

pub fn Runs.clear_breakpoint(edit self, name: Name, number: Number) {
  if @is_dropping(name) or not @breakpoints.has((name, number)) { fail Rejection.missing }
  @breakpoints.remove((name, number))
}

// The caller names the breakpoint, so that a repeated command can't lift the next one as well.
pub fn Runs.continue_from(edit self, name: Name, number: Number) {
  if number != @run(name).released + 1 or not @is_paused(name) { fail Rejection.running }
  @clear_breakpoint(name, number)
}

pub fn Runs.next_breakpoint(self, name: Name) -> Number? {
  (_, number) = try @breakpoints.all().under(name).limit(1).keys().first()
  number
}

pub fn Runs.is_paused(self, name: Name) -> Bool {
  @runs.get(name) is some(run)
    and run.released < run.size
    and @breakpoints.has((name, run.released + 1))
}

// ## Dropping

pub fn Runs.has_run_of(self, trace: Name) -> Bool {
  claim if not result {
    every name: Name { @runs.row(name)?.trace != trace }
  }

  @runs.all().values().any(run => run.trace == trace)
}

pub fn Runs.is_dropping(self, name: Name) -> Bool { @runs.get(name)?.is_dropping == true }

pub fn Runs.mark_dropping(edit self, name: Name) {
  if not @runs.update(name, run => { run.is_dropping = true }) { fail Rejection.missing }
}

// Removes part of a run that's being dropped, and returns whether there may be more.
pub fn Runs.sweep(edit self, name: Name, limit: Int) -> Bool {
  proved require @is_dropping(name)

  if @open.remove_range(:under(name), limit).size >= limit { return true }
  if @breakpoints.remove_range(:under(name), limit).size >= limit { return true }

  @runs.remove(name)
  false
}

// A breakpoint is lifted, a request is begun or acknowledged, a speed is changed, sessions are
// spread or something is dropped only because a client said so. `act_on` makes those changes, and
// is proved to do no more than it was told. Every other change is proved to do none of those things
// (see src/state.stet).
import server/rules
import ./commands
import ./crew { DriverId }
import ./dropping { Target }
import ./holding
import ./protocol { Change }
import ./runs { Settings }
import ./sessions
import ./state { database, State }
import ./steps { observations, take_steps, Step }
import ./terms { Name, Number }

pub type Cause =
  | command(Change)
  | drop(Target)
  | steps(run: Name, driver: DriverId, steps: List<Step>, last_finish: Int)

// Returns the client's reply. These changes add little or nothing, so may use the store's reserve.
pub fn act_on(cause: Cause) -> Text {
  database.change(rules.no_caller(), (state, tx) => {
    tx.allow_when_full()
    apply(edit state, cause, Clock.monotonic())
  })
}

fn apply(edit state: State, cause: Cause, now: MonotonicTime) -> Text {
  claim if succeeds { justifies(cause, old state, state) }

  match cause {
    :command(change) => commands.apply(edit state, change, now)
    :drop(target) => {
      dropping.mark(edit state, target)
      "OK"
    }
    :steps(run, id, steps, last_finish) => take_steps(edit state, run, id, steps, last_finish, now)
  }
}

// All that a change has to prove.
pub spec fn justifies(cause: Cause?, before: State, after: State) -> Bool {
  if before.is_valid() {
    after.is_valid()
      and after.keeps_progress(before)
      and sessions.stay(before, after)
      and holding.frees_none_early(before, after)
      and explains_breakpoints(cause, before, after)
      and explains_beginnings(cause, before, after)
      and explains_acknowledgments(cause, before, after)
      and explains_departures(cause, before, after)
      and explains_settings(cause, before, after)
      and explains_spreading(cause, before, after)
      and explains_drops(cause, before, after)
  }
}

// **Breakpoints.** One goes only by a CONTINUE or a CLEAR that names it, or with its dropped run.
spec fn explains_breakpoints(cause: Cause?, before: State, after: State) -> Bool {
  every name: Name, number: Number {
    if before.runs.is_live(name)
        and before.runs.has_breakpoint(name, number)
        and not after.runs.has_breakpoint(name, number) {
      cause is some(:command(:steer(run, :continue_from(named) | :clear_breakpoint(named))))
        and run == name
        and named == number
    }
  }
}

// **Beginnings.** A request counts as running only by a BEGUN that names it, from the driver that
// has it.
spec fn explains_beginnings(cause: Cause?, before: State, after: State) -> Bool {
  every name: Name, number: Number {
    if after.crew.is_running(name, number) and not before.crew.is_running(name, number) {
      cause is some(:steps(run, driver, steps, _))
        and run == name
        and after.crew.delivery(name, number)?.driver == driver
        and any step in steps { step is :begin(named) and named == number }
    }
  }
}

// **Acknowledgments.** A request counts as acknowledged only by an ACK that names it, from the
// driver that had it. If that says it departed, the first departure is no later than it.
spec fn explains_acknowledgments(cause: Cause?, before: State, after: State) -> Bool {
  every name: Name, number: Number {
    if after.runs.is_live(name)
        and after.runs.is_acknowledged(name, number)
        and not before.runs.is_acknowledged(name, number) {
      cause is some(:steps(run, driver, steps, _))
        and run == name
        and before.crew.delivery(name, number)?.driver == driver
        and any observed in observations(steps) {
          observed is some((named, seen))
            and named == number
            and after.runs.reports(after.traces, name, number, seen)
        }
    }
  }
}

// **Report.** It changes only by that run's ACKs, and a new first departure is what one said.
spec fn explains_departures(cause: Cause?, before: State, after: State) -> Bool {
  match cause {
    some(:steps(run, _, steps, _)) =>
      after.runs.reports_nothing_but(before.runs, run, observations(steps))
    else => after.runs.has_same_reports_as(before.runs)
  }
}

// **Speed.** A run's settings change only by a SPEED that names it, and then only to that speed.
spec fn explains_settings(cause: Cause?, before: State, after: State) -> Bool {
  every name: Name {
    if before.runs.runs.row(name) is some(was)
        and after.runs.runs.row(name) is some(run)
        and run.settings != was.settings {
      cause is some(:command(:steer(named, :set_speed(speed))))
        and named == name
        and run.settings == Settings { ..was.settings, speed }
    }
  }
}

// **Spreading.** A session falls due to be dealt again only by a SPREAD that names its run.
spec fn explains_spreading(cause: Cause?, before: State, after: State) -> Bool {
  every name: Name, id: DriverId, session: Name {
    if after.crew.is_due(name, id, session) and not before.crew.is_due(name, id, session) {
      cause is some(:command(:spread(named))) and named == name
    }
  }
}

// **Drops.** A run or a trace is dropped only by a DROP that names it.
spec fn explains_drops(cause: Cause?, before: State, after: State) -> Bool {
  (every name: Name {
    if before.runs.is_live(name) and not after.runs.is_live(name) {
      cause is some(:drop(:run(named))) and named == name
    }
  })
    and every name: Name {
      if before.traces.is_live(name) and not after.traces.is_live(name) {
        cause is some(:drop(:trace(named))) and named == name
      }
    }
}

pub proof fn advancing_needs_no_cause(change: Change, before: State, changed: State, after: State) {
  require justifies(:command(change), before, changed), identical(changed.crew, before.crew)
  require after.only_released_since(changed)
  require if changed.is_valid() {
    after.goes_on_from(changed) and holding.only_frees(changed, after)
  }

  claim justifies(:command(change), before, after)
}

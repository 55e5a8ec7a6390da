// What's proved about holding requests, and about the overlaps that are lost. None of this runs.
import ./sessions
import ./state { State }
import ./terms { Count, Name, Number }

// ## The terms

pub spec fn overlap(state: State, name: Name, one: Number, other: Number) -> Bool {
  state.runs.runs.row(name) is some(run)
    and state.traces.requests.row((run.trace, one)) is some(a)
    and state.traces.requests.row((run.trace, other)) is some(b)
    and ((one < other and b.start < a.finish) or (other < one and a.start < b.finish))
}

pub spec fn holds(state: State, name: Name) -> Bool {
  state.runs.runs.row(name) is some(run) and run.settings.overlaps is :hold
}

pub spec fn has_begun(state: State, name: Name, number: Number) -> Bool {
  state.runs.is_acknowledged(name, number)
    or if holds(state, name) {
      state.crew.is_running(name, number)
    } else {
      state.runs.is_open(name, number)
    }
}

// Whether a request overlaps the other, which hasn't begun.
pub spec fn misses(state: State, name: Name, number: Number, other: Number) -> Bool {
  overlap(state, name, number, other) and not has_begun(state, name, other)
}

// Whether that's the lowest-numbered request that this one misses, or none if it misses none.
pub spec fn first_misses(state: State, name: Name, number: Number, first: Number?) -> Bool {
  (if first is some(missed) { misses(state, name, number, missed) }) and every other: Number {
    if misses(state, name, number, other) { first is some(missed) and missed <= other }
  }
}

// Whether that many requests come before the first that hasn't begun.
pub spec fn is_begun_count(state: State, name: Name, count: Count) -> Bool {
  state.runs.runs.row(name) is some(run)
    and count <= run.released
    and (count == run.released
      or (state.runs.is_open(name, count + 1) and not has_begun(state, name, count + 1)))
    and every number: Number {
      if number <= count { has_begun(state, name, number) }
    }
}

// ## What's always true

pub spec fn is_valid(state: State) -> Bool {
  (every name: Name {
    if state.playbacks.row(name) is some(playback) { have_begun(state, name, playback.begun) }
  })
    and every name: Name, number: Number {
      if state.crew.stage_of(name, number) is :held(finish) {
        state.runs.runs.row(name) is some(run)
          and state.traces.requests.row((run.trace, number))?.finish == finish
      }
    }
}

pub spec fn have_begun(state: State, name: Name, count: Count) -> Bool {
  state.runs.runs.row(name) is some(run)
    and not run.is_dropping
    and count <= run.released
    and every number: Number {
      if number <= count and state.runs.is_open(name, number) {
        state.crew.is_running(name, number)
      }
    }
}

// ## What no change does

// **Holding.** No request is told to finish until it and all that overlap it have begun.
pub spec fn frees_none_early(before: State, after: State) -> Bool {
  every name: Name, number: Number {
    if after.crew.is_told(name, number) and not before.crew.is_told(name, number) {
      holds(after, name) and every other: Number { not misses(after, name, number, other) }
    }
  }
}

// ## What the steps of a change keep

// Whether the same requests are running, and any more that are told to finish are free to.
pub spec fn only_frees(before: State, after: State) -> Bool {
  frees_none_early(before, after) and every name: Name, number: Number {
    after.crew.is_running(name, number) == before.crew.is_running(name, number)
  }
}

// ## Lost overlaps

// Open requests all overlap each other, since none waits for another.
pub spec fn overlaps_all_open(state: State, name: Name, number: Number) -> Bool {
  every other: Number {
    if other != number and state.runs.is_open(name, other) { overlap(state, name, number, other) }
  }
}

// **Report.** Acknowledging a request counts it exactly if it misses one and wasn't sent its
// FINISH.
pub spec fn counts_loss(
  before: State,
  after: State,
  name: Name,
  number: Number,
  last_finish: Int,
) -> Bool {
  was_sent_finish = before.crew.stage_of(name, number) is :finishing(turn) and turn <= last_finish
  before.runs.runs.row(name) is some(was)
    and after.runs.runs.row(name) is some(run)
    and every first: Number? {
      if first_misses(before, name, number, first) {
        if not was_sent_finish and first is some(missed) {
          run.report.adds_lost_overlap_to(was.report, number, missed)
        } else {
          run.report.overlaps == was.report.overlaps
        }
      }
    }
}

// ## Going on

// Whether every request that's held has one to wait for.
pub spec fn holds_none_needlessly(state: State, name: Name) -> Bool {
  every number: Number {
    if holds(state, name) and state.crew.stage_of(name, number) is :held(_) {
      any other: Number { misses(state, name, number, other) }
    }
  }
}

pub spec fn is_freed(state: State, name: Name, now: MonotonicTime) -> Bool {
  state.alarms.row(name) == now or holds_none_needlessly(state, name)
}

// **No wedge.** If the server has nothing left to do, and the run hasn't reached a breakpoint or
// its end, then a driver has a request to begin, or one that it has been told to finish.
pub proof fn a_driver_can_go_on(state: State, name: Name) {
  require state.is_valid(), holds(state, name), holds_none_needlessly(state, name)
  require state.runs.has_to_wait(state.traces, name), sessions.all_have_drivers(state, name)

  claim state.runs.runs.row(name) is some(run)
    and ((run.released < run.size and state.runs.has_breakpoint(name, run.released + 1))
      or (every number: Number {
        number > run.size or state.runs.is_acknowledged(name, number)
      })
      or any number: Number {
        state.crew.delivery(name, number) is some(delivery) and delivery.stage is not :held(_)
      })
}

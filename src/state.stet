// Everything that the server knows.
import server/rules
import server/saved_state
import server/store
import ./causes
import ./crew { Crew }
import ./holding
import ./pace { TraceClock }
import ./runs { Runs }
import ./sessions
import ./terms { Count, Name, Number, Rejection }
import ./traces { Traces }

// What a run keeps only while the server is up. The defaults are what it needs after a restart.
pub data Playback {
  // The open requests after this many may have no driver. It's none if they all have one.
  resending_after: Count? = 0,
  clock: TraceClock? = none,  // It starts once the run has its drivers.
  // Whether the next request was last waiting for something other than time.
  is_blocked: Bool = false,
  // The first release that isn't yet known to be on disk, and so may not have gone out.
  saving: Number? = none,
  // This many of a holding run's first requests are known to have begun.
  begun: Count = 0,
}

pub type State {
  pub traces: Traces = Traces(),
  pub runs: Runs = Runs(),
  pub crew: Crew = Crew(),
  pub playbacks: store.Table<Name, Playback, store.Unsaved> = store.Table(),
  // When each run next has to be advanced, if nothing else happens to it first.
  pub alarms: store.Table<Name, MonotonicTime, store.Unsaved> = store.Table(),
}

pub State is store.Tables

pub const database = saved_state.Database<State>.new()

pub State is saved_state.Stored {
  fn rules(before: State, after: State, edit _tx: saved_state.Tx) {
    // No change that the server can make breaks the order of a run or of a session, splits a
    // session between drivers, or passes a breakpoint.
    proved require if before.is_valid() { after.is_valid() }

    // Nor does one undo an upload, a release or an acknowledgment, until that's being dropped.
    proved require if before.is_valid() { after.keeps_progress(before) }

    // Nor does one take a session or a request from a driver that's still connected, except for a
    // session that a SPREAD has yet to deal.
    proved require if before.is_valid() { sessions.stay(before, after) }

    // Nor does one tell a request to finish before all that overlap it have begun.
    proved require if before.is_valid() { holding.frees_none_early(before, after) }
  }
}

pub spec fn State.is_valid(self) -> Bool {
  @runs.is_valid(@traces) and sessions.are_valid(self) and holding.is_valid(self)
}

pub spec fn State.keeps_progress(self, before: State) -> Bool {
  @traces.keeps_uploads(before.traces) and @runs.keeps_progress(before.runs)
}

// What a step within a change has to keep, if it starts from a valid state, no driver joins and
// no run is spread.
pub spec fn State.goes_on_from(self, before: State) -> Bool {
  @is_valid() and sessions.stay_and_none_join(before, self)
}

// Whether the traces are as they were in `before`, and so are the runs' settings, breakpoints and
// acknowledgments.
pub spec fn State.only_released_since(self, before: State) -> Bool {
  identical(@traces, before.traces) and @runs.only_released_since(before.runs)
}

pub proof fn new_state_is_valid() { claim State {}.is_valid() }

// A restart keeps the traces and the runs, and loses the rest.
pub proof fn restarted_state_is_valid(before: State) {
  require before.is_valid()
  claim State { traces: before.traces, runs: before.runs }.is_valid()
}

// Makes a change that may add much, and so is refused while there's little room. Like the next
// function, it can't make one that needs a cause (see src/causes.stet).
pub fn change<T: Copy + Owned>(apply: pure fn(edit State) -> T uses nothing) -> T {
  database.change(rules.no_caller(), (state, _) => {
    before = snapshot(state)
    outcome = apply(edit state)
    must_need_no_cause(before, state)
    outcome
  })
}

// Makes a change that adds little or nothing, and so may use the store's reserve. It's given the
// time at which it runs.
pub fn change_even_if_full<T: Copy + Owned>(
  apply: pure fn(edit State, MonotonicTime) -> T fails Rejection uses nothing,
) -> T {
  database.change(rules.no_caller(), (state, tx) => {
    tx.allow_when_full()
    before = snapshot(state)
    outcome = apply(edit state, Clock.monotonic())
    must_need_no_cause(before, state)
    outcome
  })
}

// These two are only for the proof, and do nothing as the server runs.
fn snapshot(state: State) -> ProofOnly<State> { proof_only(state) }

fn must_need_no_cause(before: ProofOnly<State>, after: State) {
  proved require causes.justifies(none, before, after)
}

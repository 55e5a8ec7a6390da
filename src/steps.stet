// Carries out a driver's BEGUN and ACK lines, and words their replies. Nothing here waits.
//
// The inbox turns each line into a step. A batch of those is one change, which `causes.act_on`
// makes by calling `take_steps`.
import ./causes
import ./crew { DriverId }
import ./holding
import ./replay
import ./report { Observed }
import ./state { State }
import ./terms { Name, Number, Rejection }

// What one of a driver's lines calls for. A BEGUN or an ACK has none if its request wasn't out.
pub type Step = begin(Number?) | acknowledge(Observed) | reply(Text)

pub fn Step.has_effect(self) -> Bool { self is :begin(some(_)) | :acknowledge(some(_)) }

// Returns what the driver is told, unless the step has an effect and that's rejected.
pub fn Step.answer(self) -> Text {
  match self {
    :begin(some(number)) | :acknowledge(some((number, _))) => "OK {number}"
    :begin(none) | :acknowledge(none) => Rejection.unsent.reply()
    :reply(text) => text
  }
}

// ## Batches

// Returns how many of the first steps are answered together. Those share one change, and whatever
// that frees is sent after their replies.
pub fn batch_size(steps: [Step]) -> Size {
  // Steps that come before any with an effect needn't wait for the disk.
  first = steps.find_where(step => step.has_effect()) else return steps.size
  if first > 0 { return first }

  // Otherwise the batch has every step with an effect, and all that are between them.
  last = steps.find_last_where(step => step.has_effect()) else panic("the first has one")

  // It doesn't end partway through a series of ACKs, or of BEGUNs, even if the rest are unsent.
  var size: Size = last + 1
  while size < steps.size and steps[size].has_same_verb_as(steps[last]) { size += 1 }

  size
}

fn Step.has_same_verb_as(self, other: Step) -> Bool {
  (self is :begin(_) and other is :begin(_))
    or (self is :acknowledge(_) and other is :acknowledge(_))
}

// ## Taking a batch

// Returns a line for each, since some may be rejected and others not. Without an ACK it saves
// nothing, and so works on a full disk.
pub fn take_steps(
  edit state: State,
  run: Name,
  id: DriverId,
  steps: List<Step>,
  last_finish: Int,
  now: MonotonicTime,
) -> Text {
  claim if succeeds {
    causes.justifies(:steps(run, id, steps, last_finish), old state, state)
  }

  replies = take_each(edit state, run, id, steps, last_finish)
  spec taken = state

  // The run may have been dropped since the driver was last looked for.
  if state.crew.driver(run, id) is not none {
    if steps.any(step => step is :acknowledge(some(_))) {
      replay.advance(edit state, run, now)
    } else {
      replay.free_held(edit state, run, now)
    }
  }

  prove if (old state).is_valid() {
    causes.justifies(:steps(run, id, steps, last_finish), old state, state)
  } by {
    freeing_needs_no_cause(old state, taken, state, run, id, steps, last_finish)
  }

  replies.join("\n")
}

fn take_each(
  edit state: State,
  run: Name,
  id: DriverId,
  steps: [Step],
  last_finish: Int,
) -> List<Text> {
  claim if (old state).is_valid() { only_follows(old state, state, run, id, steps) }

  var replies = List<Text>()
  for at, step in steps {
    invariant if (old state).is_valid() { only_follows(old state, state, run, id, steps) }

    spec earlier = state
    replies.push(take_step(edit state, run, id, step, last_finish))
    prove if (old state).is_valid() { only_follows(old state, state, run, id, steps) } by {
      steps_add_up(old state, earlier, state, run, id, steps, at)
    }
  }

  replies
}

fn take_step(edit state: State, run: Name, id: DriverId, step: Step, last_finish: Int) -> Text {
  claim if (old state).is_valid() { only_follows(old state, state, run, id, [step]) }

  {
    match step {
      :begin(some(number)) => replay.begin(edit state, run, id, number)
      :acknowledge(some((number, seen))) =>
        replay.acknowledge(edit state, run, id, number, seen, last_finish)
      :begin(none) | :acknowledge(none) | :reply(_) => {}
    }
  } catch reason {
    return reason.reply()
  }

  step.answer()
}

// ## What steps may do

pub spec fn observations(steps: [Step]) -> [Observed] {
  steps.map(step => if step is :acknowledge(observed) { observed } else { none })
}

spec fn only_follows(before: State, after: State, run: Name, id: DriverId, steps: [Step]) -> Bool {
  after.goes_on_from(before)
    and identical(after.traces, before.traces)
    and only_begun(before, after, run, id, steps)
    and only_acknowledged(before, after, run, id, steps)
}

spec fn only_begun(before: State, after: State, run: Name, id: DriverId, steps: [Step]) -> Bool {
  every name: Name, number: Number {
    if after.crew.delivery(name, number) is some(kept) {
      before.crew.delivery(name, number) is some(was)
        and kept.driver == was.driver
        and if kept.stage != was.stage {
          name == run
            and kept.driver == id
            and kept.stage is :held(_)
            and any step in steps { step is :begin(named) and named == number }
        }
    }
  }
}

spec fn only_acknowledged(
  before: State,
  after: State,
  run: Name,
  id: DriverId,
  steps: [Step],
) -> Bool {
  after.runs.only_acknowledged_since(before.runs)
    and after.runs.reports_nothing_but(before.runs, run, observations(steps))
    and every name: Name, number: Number {
      if after.runs.is_acknowledged(name, number)
          and not before.runs.is_acknowledged(name, number) {
        name == run
          and before.crew.delivery(name, number)?.driver == id
          and any observed in observations(steps) {
            observed is some((named, seen))
              and named == number
              and after.runs.reports(after.traces, name, number, seen)
          }
      }
    }
}

// ## Lemmas

proof fn freeing_needs_no_cause(
  before: State,
  taken: State,
  after: State,
  run: Name,
  id: DriverId,
  steps: List<Step>,
  last_finish: Int,
) {
  require before.is_valid(), only_follows(before, taken, run, id, steps)
  require after.goes_on_from(taken),
    after.only_released_since(taken),
    holding.only_frees(taken, after)
  require after.crew.keeps_drivers_together(taken.crew)
  claim causes.justifies(:steps(run, id, steps, last_finish), before, after)

  prove after.goes_on_from(before)
  prove after.keeps_progress(before)
  prove holding.frees_none_early(before, after)
  prove every name: Name, number: Number {
    if after.crew.is_running(name, number) {
      taken.crew.delivery(name, number) is some(was) and after.crew.is_connected(name, was.driver)
    }
  }

  prove every name: Name, number: Number {
    if after.crew.is_running(name, number) {
      taken.crew.delivery(name, number) is some(was)
        and after.crew.delivery(name, number)?.driver == was.driver
    }
  }
}

proof fn steps_add_up(
  before: State,
  earlier: State,
  after: State,
  run: Name,
  id: DriverId,
  steps: [Step],
  at: Int,
) {
  require before.is_valid(), only_follows(before, earlier, run, id, steps)
  require 0 <= at < steps.size, only_follows(earlier, after, run, id, [steps[at]])
  claim only_follows(before, after, run, id, steps)

  prove observations([steps[at]]) == [observations(steps)[at]]
  prove after.goes_on_from(before)
  prove only_begun(before, after, run, id, steps)
  prove after.runs.reports_nothing_but(before.runs, run, observations(steps))
}

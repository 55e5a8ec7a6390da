// Compares what drivers saw with what the trace says.
import ./terms { Count, Micros, Name, Number }
import ./traces { Request }

// What came of a request in a replay. `took` is none if nobody timed it.
pub data Observation { outcome: Name, took: Micros? }

// The request that a driver's line acknowledged, and what came of it. It's none for any other line.
pub type Observed = (Number, Observation)?

// The requests that departed from the trace in one way. `first` goes by the trace's order, and not
// by when the acknowledgments came. It has a T that says how that request departed.
pub data Departures<T: Copy + Equal> { count: Count = 0, first: (Number, T)? = none }

pub data Report {
  outcomes: Departures<Observation> = Departures {},
  timings: Departures<Observation> = Departures {},
  // Each is with the lowest-numbered request that it missed. This is none in a run that was saved
  // before lost overlaps were counted.
  overlaps: Departures<Number>? = none,
}

pub fn Report.new() -> Report { Report { overlaps: Departures {} } }

pub fn Report.record(
  edit self,
  number: Number,
  request: Request,
  seen: Observation,
  tolerance: Micros,
) {
  spec traced = request.finish - request.start
  claim if seen.outcome == request.outcome {
    @outcomes == old @outcomes
  } else {
    @outcomes.adds_to(old @outcomes, number, seen)
  }

  claim if seen.took is some(took) and not (traced - tolerance <= took <= traced + tolerance) {
    @timings.adds_to(old @timings, number, seen)
  } else {
    @timings == old @timings
  }

  claim @follows(old self) and @overlaps == old @overlaps

  if seen.outcome != request.outcome { @outcomes.add(number, seen) }
  if seen.took is some(took) and (took - request.duration()).abs() > tolerance {
    @timings.add(number, seen)
  }
}

pub fn Report.record_lost_overlap(edit self, number: Number, missed: Number) {
  claim @adds_lost_overlap_to(old self, number, missed) and @follows(old self)
  claim @outcomes == old @outcomes and @timings == old @timings

  if edit @overlaps is some(lost) { lost.add(number, missed) }
}

pub spec fn Report.adds_lost_overlap_to(
  self,
  before: Report,
  number: Number,
  missed: Number,
) -> Bool {
  match before.overlaps {
    some(was) => @overlaps is some(lost) and lost.adds_to(was, number, missed)
    none => @overlaps is none
  }
}

// **First departure.** It counts one more, and names whichever of the two is earlier in the trace.
spec fn Departures.adds_to(self, before: Departures<T>, number: Number, seen: T) -> Bool {
  @count == before.count + 1
    and @first is some((first, _))
    and first <= number
    and (if before.first is some((previous, _)) { first <= previous })
    and (@first == before.first or @first == (number, seen))
}

// Whether the request is no earlier than the first departure, in each way that it departed.
pub spec fn Report.covers(
  self,
  number: Number,
  request: Request,
  seen: Observation,
  tolerance: Micros,
) -> Bool {
  (seen.outcome == request.outcome or @outcomes.begin_by(number))
    and if seen.took is some(took) {
      (took - (request.finish - request.start)).abs() <= tolerance or @timings.begin_by(number)
    }
}

spec fn Departures.begin_by(self, number: Number) -> Bool {
  @first is some((first, _)) and first <= number
}

// Whether each first departure is as it was, or has given way to an earlier one.
pub spec fn Report.follows(self, before: Report) -> Bool {
  @outcomes.follow(before.outcomes) and @timings.follow(before.timings) and match before.overlaps {
    some(was) => @overlaps is some(lost) and lost.follow(was)
    none => @overlaps is none
  }
}

spec fn Departures.follow(self, before: Departures<T>) -> Bool {
  if before.first is some((previous, _)) {
    @first == before.first or (@first is some((first, _)) and first < previous)
  }
}

// Whether the first outcome and timing that departed are as they were, or are among those observed.
pub spec fn Report.comes_from(self, before: Report, observations: [Observed]) -> Bool {
  is_old_or_observed(@outcomes.first, before.outcomes.first, observations)
    and is_old_or_observed(@timings.first, before.timings.first, observations)
}

spec fn is_old_or_observed(first: Observed, before: Observed, observations: [Observed]) -> Bool {
  first == before or any observed in observations { observed == first }
}

fn Departures.add(edit self, number: Number, take seen: T) {
  @count += 1
  if @first is some((earliest, _)) and earliest <= number { return }
  @first = (number, seen)
}

// Compares what drivers saw with what the trace says.
import ./terms { Count, Micros, Name, Number }
import ./traces { Request }

// What came of a request in a replay.
pub data Observation { outcome: Name, took: Micros }

// The requests that departed from the trace in one way. `first` goes by the trace's order, and not
// by when the acknowledgments came.
pub data Departures { count: Count = 0, first: (Number, Observation)? = none }

pub data Report { outcomes: Departures = Departures {}, timings: Departures = Departures {} }

pub fn Report.record(
  edit self,
  number: Number,
  request: Request,
  seen: Observation,
  tolerance: Micros,
) {
  if seen.outcome != request.outcome { @outcomes.add(number, seen) }
  if (seen.took - request.duration()).abs() > tolerance { @timings.add(number, seen) }
}

fn Departures.add(edit self, number: Number, seen: Observation) {
  @count += 1
  if @first is some((earliest, _)) and earliest <= number { return }
  @first = (number, seen)
}

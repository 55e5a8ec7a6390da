// The traces that engineers have uploaded.
import server/store
import ./terms { Name, Rejection }

const max_traces = 10_000

pub type Stage = uploading | sealed
pub data Trace { stage: Stage = :uploading, size: Size = 0 }

pub type Traces { pub readonly traces: store.Table<Name, Trace> = store.Table() }
pub Traces is store.Tables

pub fn Traces.new() -> Traces { Traces {} }

pub fn Traces.create(edit self, name: Name) {
  if @traces.has(name) { fail Rejection.exists }
  if @traces.size() >= max_traces { fail Rejection.full }
  @traces.insert(name, Trace {})
}

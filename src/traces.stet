// The traces that engineers have uploaded. A trace's requests are numbered from 1, in the order
// that they started.
import server/store
import ./terms { Count, Micros, Name, Number, Rejection }

const max_traces = 10_000

pub const max_payload_size = 1 << 20
pub type Payload = List<u8> where it.size <= max_payload_size

pub data Request { session: Name, start: Micros, finish: Micros, outcome: Name }
  where start <= finish

pub fn Request.duration(self) -> Micros { @finish - @start }

pub type Stage = uploading | sealed | dropping
pub data Trace { stage: Stage = :uploading, size: Count = 0 }

pub type Traces {
  pub readonly traces: store.Table<Name, Trace> = store.Table(),
  pub readonly requests: store.Table<(Name, Number), Request> = store.Table(),
  // These are kept apart, so that scheduling a request doesn't copy its payload.
  payloads: store.Table<(Name, Number), Payload> = store.Table(),
}

pub Traces is store.Tables

// Every request belongs to a trace, and a higher number never starts earlier.
pub spec fn Traces.is_valid(self) -> Bool {
  (every name: Name, number: Number {
    if @requests.row((name, number)) is not none {
      @traces.row(name) is some(trace) and number <= trace.size
    }
  })
    and every name: Name, low: Number, high: Number {
      if @requests.row((name, low)) is some(a) and @requests.row((name, high)) is some(b) {
        high <= low or a.start <= b.start
      }
    }
}

// Whether every trace that was sealed in `before` is still sealed, and has the same requests.
pub spec fn Traces.keeps_sealed(self, before: Traces) -> Bool {
  (every name: Name {
    if before.is_sealed(name) { @traces.row(name) == before.traces.row(name) }
  })
    and every name: Name, number: Number {
      if before.is_sealed(name) {
        @requests.row((name, number)) == before.requests.row((name, number))
      }
    }
}

// Whether every trace that wasn't being dropped in `before` still has the requests that it had, and
// none that was has come back.
pub spec fn Traces.keeps_uploads(self, before: Traces) -> Bool {
  (every name: Name {
    if before.traces.row(name) is some(was) {
      if was.stage is :dropping {
        not @is_live(name)
      } else {
        @traces.row(name) is some(trace) and trace.size >= was.size
      }
    }
  })
    and every name: Name, number: Number {
      if before.traces.row(name) is some(was)
          and was.stage is not :dropping
          and number <= was.size {
        @requests.row((name, number)) == before.requests.row((name, number))
          and @payloads.row((name, number)) == before.payloads.row((name, number))
      }
    }
}

pub spec fn Traces.is_sealed(self, name: Name) -> Bool {
  @traces.row(name) is some(trace) and trace.stage is :sealed
}

// A trace is live until it's marked to be dropped.
pub spec fn Traces.is_live(self, name: Name) -> Bool {
  @traces.row(name) is some(trace) and trace.stage is not :dropping
}

pub fn Traces.new() -> Traces { Traces {} }

pub fn Traces.trace(self, name: Name) -> Trace {
  trace = @traces.get(name) else fail Rejection.missing
  if trace.stage is :dropping { fail Rejection.missing }
  trace
}

pub fn Traces.request(self, name: Name, number: Number) -> Request {
  @requests.get((name, number)) else panic("a trace has every request up to its size")
}

pub fn Traces.payload(self, name: Name, number: Number) -> Payload {
  @payloads.get((name, number)) else panic("every request has a payload")
}

// One trace, for code that looks up its requests' sessions.
pub data TraceView { traces: read Traces, name: read Name }

pub fn TraceView.size(self) -> Count {
  @traces.traces.get(@name)?.size else panic("a run has its trace")
}

pub fn TraceView.is_of_session(self, number: Number, session: Name) -> Bool {
  @traces.requests.get((@name, number))?.session == session
}

pub fn Traces.create(edit self, name: Name) {
  if @traces.has(name) { fail Rejection.exists }
  if @traces.size() >= max_traces { fail Rejection.full }
  @traces.insert(name, Trace {})
}

// The caller gives the number, so that a repeated or a lost line can't go unnoticed.
pub fn Traces.add(edit self, name: Name, number: Number, request: Request, payload: Payload) {
  // Several of these share one change, so a rejected one mustn't leave anything behind.
  claim if fails { identical(self, old self) }
  claim if (old self).is_valid() { @is_valid() }
  claim @keeps_sealed(old self) and @keeps_uploads(old self)
  claim every any_name: Name { @is_live(any_name) == (old self).is_live(any_name) }

  trace = @trace(name)
  if trace.stage is not :uploading { fail Rejection.sealed }
  if number != trace.size + 1 { fail Rejection.count }
  if number > 1 and request.start < @request(name, number - 1).start { fail Rejection.order }

  @requests.insert((name, number), request)
  @payloads.insert((name, number), payload)
  @traces.put(name, Trace { ..trace, size: number })
}

// Ends the upload. It's safe to repeat.
pub fn Traces.seal(edit self, name: Name, size: Count) {
  trace = @trace(name)
  if size != trace.size { fail Rejection.count }
  @traces.put(name, Trace { ..trace, stage: :sealed })
}

pub fn Traces.mark_dropping(edit self, name: Name) {
  if not @traces.update(name, trace => { trace.stage = :dropping }) { fail Rejection.missing }
}

// Removes part of a trace that's being dropped, and returns whether there may be more.
pub fn Traces.sweep(edit self, name: Name, limit: Int) -> Bool {
  claim if (old self).is_valid() { @is_valid() }
  claim @keeps_sealed(old self) and @keeps_uploads(old self)
  claim every any_name: Name { @is_live(any_name) == (old self).is_live(any_name) }

  if @traces.get(name)?.stage != :dropping { return false }
  _ = @payloads.remove_range(:under(name), limit)
  if @requests.remove_range(:under(name), limit).size >= limit { return true }

  @traces.remove(name)
  false
}

// Deals a run's sessions to its drivers, and deals them again after a SPREAD.
part of crew

// ## What the claims are about

pub spec fn Crew.has_session(self, run: Name, id: DriverId, session: Name) -> Bool {
  @is_connected(run, id) and @owners.row((run, session))?.driver == id
}

// Whether the driver has the session, and a SPREAD has yet to deal it again.
pub spec fn Crew.is_due(self, run: Name, id: DriverId, session: Name) -> Bool {
  @drivers.row((run, id)) is some(driver)
    and @owners.row((run, session)) is some(owner)
    and owner.driver == id
    and owner.spreads < driver.spreads
}

pub spec fn Crew.has_no_more_due_than(self, before: Crew) -> Bool {
  every run: Name, id: DriverId, session: Name {
    if @is_due(run, id, session) { before.is_due(run, id, session) }
  }
}

// The index has the requests that it should, which is all of them once a run has been spread.
pub spec fn Crew.is_indexed(self) -> Bool {
  (every run: Name { @has_indexed(run, @indexed.row(run) else 0) })
    and every run: Name, id: DriverId {
      if @drivers.row((run, id)) is some(driver) and driver.spreads > 0 {
        @indexed.row(run) == max_count
      }
    }
}

pub spec fn Crew.has_indexed(self, run: Name, count: Count) -> Bool {
  every number: Number {
    if @delivery(run, number) is some(delivery) and number <= count { delivery.session is not none }
  }
}

// ## Choosing a driver

// Returns the driver for the session's next request. One that's due to be dealt stays while it has
// a request open, or it would be with two drivers.
fn Crew.driver_for(
  edit self,
  run: Name,
  number: Number,
  session: Name,
  trace: TraceView,
) -> DriverId {
  current = @current_driver(run, session, trace)
  if current is some((id, is_due)) and (not is_due or @has_open(id, session)) { return id }

  dealt = @deal(run, number, session, trace)
  if current is some((id, _)) and id != dealt { @queue_move(run, id, session) }
  dealt
}

// Returns the connected driver that has the session, and whether that's due to be dealt again.
fn Crew.current_driver(self, run: Name, session: Name, trace: TraceView) -> (DriverId, Bool)? {
  owner = try @owners.get(run, session, trace)
  driver = try @driver(run, owner.driver)
  (owner.driver, owner.spreads < driver.spreads)
}

fn Crew.has_open(self, id: DriverId, session: Name) -> Bool {
  claim every run: Name, number: Number {
    if @deliveries.row((run, number)) is some(open)
        and open.driver == id
        and open.session == session {
      result
    }
  }

  not @deliveries.all_with_key(it => it.session, (id, session)).limit(1).keys().is_empty()
}

// Gives the session to the driver with the fewest, or the one of those that joined first.
fn Crew.deal(edit self, run: Name, number: Number, session: Name, trace: TraceView) -> DriverId {
  (_, id) = @drivers.all_by(it => it.sessions).under(run).limit(1).keys().first()
    else panic("a run without drivers hands nothing out")
  driver = @driver(run, id) else panic("an owner is connected")
  @drivers.put((run, id), Driver { ..driver, sessions: driver.sessions + 1 })
  @owners.put(run, session, Owner { request: number, driver: id, spreads: driver.spreads }, trace)
  id
}

// ## Spreading

pub fn Crew.indexed_count(self, run: Name) -> Count { @indexed.get(run) else 0 }

pub fn Crew.note_indexed(edit self, run: Name, count: Count) { @indexed.put(run, count) }

pub fn Crew.index(edit self, run: Name, number: Number, session: Name) {
  _ = @deliveries.update((run, number), delivery => { delivery.session = session })
}

// Has each of the run's sessions dealt once more, as its requests go out. The whole run has to be
// indexed by now.
pub fn Crew.spread(edit self, run: Name) {
  // It starts the count of each of that run's drivers afresh, and changes nothing else.
  claim identical(self, Crew { ..old self, drivers: @drivers })
  claim every key: (Name, DriverId) { @is_spread_if(key.0 == run, old self, key) }

  keys = @drivers.keys_in(:under(run))
  for at, key in keys {
    invariant identical(self, Crew { ..old self, drivers: @drivers })
    invariant every other: (Name, DriverId) {
      @is_spread_if(keys[..at].has(other), old self, other)
    }

    _ = @drivers.update(key, driver => {
      driver.sessions = 0
      driver.spreads += 1
    })
  }
}

spec fn Crew.is_spread_if(self, is_spread: Bool, before: Crew, key: (Name, DriverId)) -> Bool {
  if is_spread and before.drivers.row(key) is some(was) {
    @drivers.row(key) is some(driver)
      and driver.sessions == 0
      and driver.spreads == was.spreads + 1
      and driver.turns == was.turns
      and driver.finish_turns == was.finish_turns
  } else {
    @drivers.row(key) == before.drivers.row(key)
  }
}

// Each driver's queue of requests and MOVED lines.
part of crew

// ## What the claims are about

// Each of a connected driver's requests has its own place in that driver's queue.
pub spec fn Crew.is_valid(self) -> Bool {
  (every run: Name, number: Number {
    if @delivery(run, number) is some(delivery) { delivery.turn <= @turns(run, delivery.driver) }
  })
    and every run: Name, one: Number, other: Number {
      if @delivery(run, one) is some(a) and @delivery(run, other) is some(b) and one != other {
        a.driver != b.driver or a.turn != b.turn
      }
    }
}

pub spec fn Crew.turns(self, run: Name, id: DriverId) -> Int {
  @drivers.row((run, id))?.turns else 0
}

// The request's place in a connected driver's queue.
pub spec fn Crew.delivery(self, run: Name, number: Number) -> Delivery? {
  delivery = try @deliveries.row((run, number))
  if @is_connected(run, delivery.driver) { delivery } else { none }
}

// Whether each driver has the same queue, however that's indexed.
pub spec fn Crew.has_same_queues_as(self, before: Crew) -> Bool {
  identical(@moves, before.moves)
    and (every run: Name, id: DriverId {
      @is_connected(run, id) == before.is_connected(run, id)
        and @turns(run, id) == before.turns(run, id)
    })
    and every run: Name, number: Number {
      match before.delivery(run, number) {
        some(was) =>
          @delivery(run, number) is some(kept) and kept.follows(was) and kept.stage == was.stage
        none => @delivery(run, number) is none
      }
    }
}

// Whether it has the same place in the same driver's queue, and has gone back no stage.
pub spec fn Delivery.follows(self, before: Delivery) -> Bool {
  @driver == before.driver
    and @turn == before.turn
    and @is_repeat == before.is_repeat
    and (@stage == before.stage
      or before.stage is :sent
      or (before.stage is :held(_) and @stage is :finishing(_)))
}

// ## Requests

// Queues a request for its session's driver. The run has to have a driver.
pub fn Crew.assign(
  edit self,
  run: Name,
  number: Number,
  session: Name,
  trace: TraceView,
  is_repeat: Bool,
) {
  spec can_find = (old @owners).is_valid() and (old @owners).agree_with(run, trace)

  // **Sessions.** The request goes to its session's driver, and takes that driver's next turn.
  claim @delivery(run, number) is some(added)
    and (if can_find { @has_session(run, added.driver, session) })
    and added.is_repeat == is_repeat
    and added.stage is :sent
    and (added.session is none or added.session == session)
    and added.turn == (old self).turns(run, added.driver) + 1
    and added.turn == @turns(run, added.driver)

  // A connected driver can lose only this session, and only if that's due and has nothing open.
  claim every any_run: Name, id: DriverId, any_session: Name {
    if can_find
        and (old self).has_session(any_run, id, any_session)
        and not @has_session(any_run, id, any_session) {
      any_run == run
        and any_session == session
        and (old self).is_due(run, id, session)
        and every other: Number {
          if (old self).delivery(run, other) is some(open) and open.driver == id {
            open.session != session
          }
        }
    }
  }

  claim @has_no_more_due_than(old self)

  // **Moving.** That driver is given a MOVED at the back of its queue, and no other is given one.
  claim not can_find
    or if (old self).owners.row((run, session))?.driver is some(id)
        and (old self).is_connected(run, id)
        and not @has_session(run, id, session) {
          turn = @turns(run, id)
          turn == (old self).turns(run, id) + 1
            and @moves.row((id, turn)) == session
            and @moves.differs_only_at(old @moves, (id, turn))
        } else {
          identical(@moves, old @moves)
        }

  // Every other request stays where it was.
  claim @deliveries.differs_only_at(old @deliveries, (run, number))
  claim every any_run: Name, id: DriverId {
    @is_connected(any_run, id) == (old self).is_connected(any_run, id)
      and @turns(any_run, id) >= (old self).turns(any_run, id)
  }

  claim if (old self).is_valid() { @is_valid() }
  claim if (old self).is_indexed() { @is_indexed() }
  claim if can_find { @owners.is_valid() }
  claim every key: (Name, Name) {
    @owners.row(key) == (old self).owners.row(key)
      or (key == (run, session) and @owners.row(key)?.request == number)
  }

  id = @driver_for(run, number, session, trace)
  turn = @take_turn(run, id)
  indexed: Name? = if number <= @indexed_count(run) { session } else { none }
  @deliveries.put((run, number), Delivery { driver: id, turn, is_repeat, session: indexed })
}

// Returns a new place at the back of the driver's queue.
fn Crew.take_turn(edit self, run: Name, id: DriverId) -> Int {
  driver = @driver(run, id) else panic("an owner is connected")
  turn = driver.turns + 1
  @drivers.put((run, id), Driver { ..driver, turns: turn })
  turn
}

// Returns none if no connected driver has the request.
pub fn Crew.find(self, run: Name, number: Number) -> Delivery? {
  delivery = try @deliveries.get((run, number))
  if @drivers.has((run, delivery.driver)) { delivery } else { none }
}

pub fn Crew.driver_of(self, run: Name, number: Number) -> DriverId? { @find(run, number)?.driver }

pub fn Crew.forget_delivery(edit self, run: Name, number: Number) {
  @deliveries.remove((run, number))
}

// Returns the driver's first open request after that turn, if it's still connected.
pub fn Crew.delivery_after(self, run: Name, id: DriverId, turn: Int) -> (Number, Delivery)? {
  claim if result is some((number, first)) {
    @delivery(run, number) == first and first.driver == id and first.turn > turn
  }

  claim every other: Number {
    if @delivery(run, other) is some(waiting) and waiting.driver == id and waiting.turn > turn {
      result is some((_, first)) and first.turn <= waiting.turn
    }
  }

  if not @drivers.has((run, id)) { return none }
  later = @deliveries.all_by(it => it.turn).after((id, turn)).limit(1).to_list()
  ((its_run, number), delivery) = try later.first()
  if delivery.driver != id { return none }
  if its_run != run { panic("a driver has just one run") }
  (number, delivery)
}

// ## MOVED lines

fn Crew.queue_move(edit self, run: Name, id: DriverId, session: Name) {
  turn = @take_turn(run, id)
  @moves.put((id, turn), session)
}

// Returns the session that has left the driver, if that turn is a MOVED line's.
pub fn Crew.move_at(self, id: DriverId, turn: Int) -> Name? { @moves.get((id, turn)) }

// Removes the driver's oldest MOVED lines, and returns whether there may be more.
pub fn Crew.forget_moves(edit self, id: DriverId, limit: Int) -> Bool {
  @moves.remove_range(:under(id), limit).size >= limit
}

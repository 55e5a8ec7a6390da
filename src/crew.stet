// The connected drivers, and the sessions and requests that each one has. None of this is saved,
// because a restart ends every connection.
import server/store
import ./owners { Owner, Owners }
import ./terms { max_count, Count, Micros, Name, Number }
import ./traces { TraceView }

// It stands for one connection, and is never used again. So a row that names a driver who has left
// means nothing, and leaving doesn't have to remove any at once.
pub type DriverId = Int

// A driver has two *queues* of lines to be sent, one of requests and MOVED lines and one of FINISH
// lines. A *turn* is a place in one of those, counting from 1.
pub data Driver {
  sessions: Int = 0,      // how many it has been dealt since the last SPREAD
  turns: Int = 0,         // how many requests and MOVED lines it has been given
  finish_turns: Int = 0,  // how many FINISH lines it has been given
  spreads: Size = 0,      // how many SPREADs there have been since it joined
}

// An open request, which has that turn in its driver's queue.
pub data Delivery {
  driver: DriverId,
  turn: Int,
  is_repeat: Bool,
  stage: Stage = :sent,
  session: Name? = none,  // It's none until the request is indexed (see src/spreading.stet).
}

// Only a holding run's requests get past the first of these.
pub type Stage =
  | sent
  | held(finish: Micros)  // It has begun, and is kept open. That's its finish in the trace.
  | finishing(turn: Int)  // Its FINISH has that turn.

data OwedDone {}

data DriverIndexes { sessions: store.Index<(Name, Int)> }

data DeliveryIndexes {
  turn: store.Index<(DriverId, Int)>,
  session: store.Index<(DriverId, Name)>,
  held: store.Index<(Name, Micros)>,
  finishing: store.Index<(DriverId, Int)>,
}

DriverIndexes is store.Indexes<(Name, DriverId), Driver> {
  fn add_keys(edit self, key: (Name, DriverId), driver: Driver) {
    @sessions.add((key.0, driver.sessions))
  }
}

DeliveryIndexes is store.Indexes<(Name, Number), Delivery> {
  fn add_keys(edit self, key: (Name, Number), delivery: Delivery) {
    @turn.add((delivery.driver, delivery.turn))
    if delivery.session is some(session) { @session.add((delivery.driver, session)) }
    if delivery.stage is :held(finish) { @held.add((key.0, finish)) }
    if delivery.stage is :finishing(turn) { @finishing.add((delivery.driver, turn)) }
  }
}

// Each key begins with the name of a run, except in `moves` and `owed_done`.
pub type Crew {
  drivers: store.Table<(Name, DriverId), Driver, store.Unsaved, DriverIndexes> = store.Table(),
  pub readonly owners: Owners = Owners(),
  deliveries: store.Table<(Name, Number), Delivery, store.Unsaved, DeliveryIndexes> = store.Table(),
  // This many of each run's first requests are indexed by session whenever a driver has them.
  indexed: store.Table<Name, Count, store.Unsaved> = store.Table(),
  // The session of the MOVED line that has each turn. A run can end before its driver has been sent
  // those, so they're kept until it has, or its connection ends.
  moves: store.Table<(DriverId, Int), Name, store.Unsaved> = store.Table(),
  // The drivers that were in a run when it finished. By the time that one is told, the run may have
  // been dropped and its name used again, so these are kept until the connection ends.
  owed_done: store.Table<DriverId, OwedDone, store.Unsaved> = store.Table(),
}

pub Crew is store.Tables

pub fn Crew.new() -> Crew { Crew {} }

// ## What's always true

// Each of a connected driver's requests has its own place in that driver's queue.
pub spec fn Crew.is_valid(self) -> Bool {
  (every run: Name, number: Number {
    if @delivery(run, number) is some(delivery) { delivery.turn <= @turns(run, delivery.driver) }
  })
    and every run: Name, one: Number, other: Number {
      if @delivery(run, one) is some(a) and @delivery(run, other) is some(b) and one != other {
        a.driver != b.driver or a.turn != b.turn
      }
    }
}

// The index has the requests that it should, which is all of them once a run has been spread.
pub spec fn Crew.is_indexed(self) -> Bool {
  (every run: Name { @has_indexed(run, @indexed.row(run) else 0) })
    and every run: Name, id: DriverId {
      if @drivers.row((run, id)) is some(driver) and driver.spreads > 0 {
        @indexed.row(run) == max_count
      }
    }
}

pub spec fn Crew.has_indexed(self, run: Name, count: Count) -> Bool {
  every number: Number {
    if @delivery(run, number) is some(delivery) and number <= count { delivery.session is not none }
  }
}

pub spec fn Crew.is_connected(self, run: Name, id: DriverId) -> Bool {
  @drivers.row((run, id)) is not none
}

pub spec fn Crew.has_no_drivers(self, run: Name) -> Bool {
  every id: DriverId { not @is_connected(run, id) }
}

pub spec fn Crew.has_same_drivers_as(self, before: Crew) -> Bool {
  every run: Name, id: DriverId { @is_connected(run, id) == before.is_connected(run, id) }
}

// Whether no driver has gone, except with all the others of its run.
pub spec fn Crew.keeps_drivers_together(self, before: Crew) -> Bool {
  every run: Name, id: DriverId {
    if before.is_connected(run, id) { @is_connected(run, id) or @has_no_drivers(run) }
  }
}

pub spec fn Crew.connected_count(self, run: Name) -> Int { @drivers.count_in(:under(run)) }

pub spec fn Crew.turns(self, run: Name, id: DriverId) -> Int {
  @drivers.row((run, id))?.turns else 0
}

pub spec fn Crew.has_session(self, run: Name, id: DriverId, session: Name) -> Bool {
  @is_connected(run, id) and @owners.row((run, session))?.driver == id
}

// Whether the driver has the session, and a SPREAD has yet to deal it again.
pub spec fn Crew.is_due(self, run: Name, id: DriverId, session: Name) -> Bool {
  @drivers.row((run, id)) is some(driver)
    and @owners.row((run, session)) is some(owner)
    and owner.driver == id
    and owner.spreads < driver.spreads
}

pub spec fn Crew.has_no_more_due_than(self, before: Crew) -> Bool {
  every run: Name, id: DriverId, session: Name {
    if @is_due(run, id, session) { before.is_due(run, id, session) }
  }
}

// The request's place in a connected driver's queue.
pub spec fn Crew.delivery(self, run: Name, number: Number) -> Delivery? {
  delivery = try @deliveries.row((run, number))
  if @is_connected(run, delivery.driver) { delivery } else { none }
}

// A request that no connected driver has is as far from beginning as one that was only sent.
pub spec fn Crew.stage_of(self, run: Name, number: Number) -> Stage {
  @delivery(run, number)?.stage else :sent
}

pub spec fn Crew.is_running(self, run: Name, number: Number) -> Bool {
  @stage_of(run, number) is not :sent
}

pub spec fn Crew.is_told(self, run: Name, number: Number) -> Bool {
  @stage_of(run, number) is :finishing(_)
}

pub spec fn Crew.has_same_stages_as(self, before: Crew) -> Bool {
  every run: Name, number: Number { @stage_of(run, number) == before.stage_of(run, number) }
}

// Whether each driver has the same queue, however that's indexed.
pub spec fn Crew.has_same_queues_as(self, before: Crew) -> Bool {
  identical(@moves, before.moves)
    and (every run: Name, id: DriverId {
      @is_connected(run, id) == before.is_connected(run, id)
        and @turns(run, id) == before.turns(run, id)
    })
    and every run: Name, number: Number {
      match before.delivery(run, number) {
        some(was) =>
          @delivery(run, number) is some(kept) and kept.follows(was) and kept.stage == was.stage
        none => @delivery(run, number) is none
      }
    }
}

// Whether it has the same place in the same driver's queue, and has gone back no stage.
pub spec fn Delivery.follows(self, before: Delivery) -> Bool {
  @driver == before.driver
    and @turn == before.turn
    and @is_repeat == before.is_repeat
    and (@stage == before.stage
      or before.stage is :sent
      or (before.stage is :held(_) and @stage is :finishing(_)))
}

// Whether nothing at all is kept under the run's name.
pub spec fn Crew.has_forgotten(self, run: Name) -> Bool {
  (every id: DriverId { @drivers.row((run, id)) is none })
    and @owners.has_forgotten(run)
    and (every number: Number { @deliveries.row((run, number)) is none })
    and @indexed.row(run) is none
}

// ## Drivers

pub fn Crew.join(edit self, run: Name, id: DriverId) {
  // It joins with no requests.
  claim every any_run: Name, number: Number {
    @delivery(any_run, number) == (old self).delivery(any_run, number)
  }

  claim @drivers.differs_only_at(old @drivers, (run, id)) and not (old self).is_connected(run, id)
  claim identical(@owners, old @owners) and identical(@indexed, old @indexed)
  claim @drivers.row((run, id)) == Driver {}

  left_behind = @deliveries.all_by(it => it.turn).under(id).limit(1).keys()
  if not left_behind.is_empty() { panic("a driver's id is never used again") }
  @drivers.insert((run, id), Driver {})
}

pub fn Crew.leave(edit self, run: Name, id: DriverId) { @drivers.remove((run, id)) }

pub fn Crew.dismiss_all(edit self, run: Name) {
  claim identical(self, Crew { ..old self, drivers: @drivers, indexed: @indexed })
  claim @indexed.differs_only_at(old @indexed, run) and @indexed.row(run) is none
  claim every any_run: Name, id: DriverId {
    @drivers.row((any_run, id))
      == if any_run == run { none } else { (old @drivers).row((any_run, id)) }
  }

  _ = @drivers.remove_range(:under(run))
  @indexed.remove(run)
}

// Notes that the run's drivers are owed a DONE.
pub fn Crew.owe_done(edit self, run: Name) {
  claim identical(self, Crew { ..old self, owed_done: @owed_done })
  claim every id: DriverId {
    @is_owed_done(id) == ((old self).is_owed_done(id) or @is_connected(run, id))
  }

  keys = @drivers.keys_in(:under(run))
  for at, key in keys {
    invariant every id: DriverId {
      @is_owed_done(id) == ((old self).is_owed_done(id) or keys[..at].has((run, id)))
    }

    @owed_done.put(key.1, OwedDone {})
  }
}

pub fn Crew.is_owed_done(self, id: DriverId) -> Bool { @owed_done.has(id) }

pub fn Crew.forget_owed_done(edit self, id: DriverId) { @owed_done.remove(id) }

pub fn Crew.driver(self, run: Name, id: DriverId) -> Driver? { @drivers.get((run, id)) }

pub fn Crew.size(self, run: Name) -> Int { @drivers.count_under(run) }

// Returns a new place at the back of the driver's queue.
fn Crew.take_turn(edit self, run: Name, id: DriverId) -> Int {
  driver = @driver(run, id) else panic("an owner is connected")
  turn = driver.turns + 1
  @drivers.put((run, id), Driver { ..driver, turns: turn })
  turn
}

// ## Sessions

pub fn Crew.indexed_count(self, run: Name) -> Count { @indexed.get(run) else 0 }

pub fn Crew.note_indexed(edit self, run: Name, count: Count) { @indexed.put(run, count) }

pub fn Crew.index(edit self, run: Name, number: Number, session: Name) {
  _ = @deliveries.update((run, number), delivery => { delivery.session = session })
}

// Has each of the run's sessions dealt once more, as its requests go out. The whole run has to be
// indexed by now.
pub fn Crew.spread(edit self, run: Name) {
  // It starts the count of each of that run's drivers afresh, and changes nothing else.
  claim identical(self, Crew { ..old self, drivers: @drivers })
  claim every key: (Name, DriverId) { @is_spread_if(key.0 == run, old self, key) }

  keys = @drivers.keys_in(:under(run))
  for at, key in keys {
    invariant identical(self, Crew { ..old self, drivers: @drivers })
    invariant every other: (Name, DriverId) {
      @is_spread_if(keys[..at].has(other), old self, other)
    }

    _ = @drivers.update(key, driver => {
      driver.sessions = 0
      driver.spreads += 1
    })
  }
}

spec fn Crew.is_spread_if(self, is_spread: Bool, before: Crew, key: (Name, DriverId)) -> Bool {
  if is_spread and before.drivers.row(key) is some(was) {
    @drivers.row(key) is some(driver)
      and driver.sessions == 0
      and driver.spreads == was.spreads + 1
      and driver.turns == was.turns
      and driver.finish_turns == was.finish_turns
  } else {
    @drivers.row(key) == before.drivers.row(key)
  }
}

// Returns the driver for the session's next request. One that's due to be dealt stays while it has
// a request open, or it would be with two drivers.
fn Crew.driver_for(
  edit self,
  run: Name,
  number: Number,
  session: Name,
  trace: TraceView,
) -> DriverId {
  current = @current_driver(run, session, trace)
  if current is some((id, is_due)) and (not is_due or @has_open(id, session)) { return id }

  dealt = @deal(run, number, session, trace)
  if current is some((id, _)) and id != dealt { @queue_move(run, id, session) }
  dealt
}

// Returns the connected driver that has the session, and whether that's due to be dealt again.
fn Crew.current_driver(self, run: Name, session: Name, trace: TraceView) -> (DriverId, Bool)? {
  owner = try @owners.get(run, session, trace)
  driver = try @driver(run, owner.driver)
  (owner.driver, owner.spreads < driver.spreads)
}

fn Crew.has_open(self, id: DriverId, session: Name) -> Bool {
  claim every run: Name, number: Number {
    if @deliveries.row((run, number)) is some(open)
        and open.driver == id
        and open.session == session {
      result
    }
  }

  not @deliveries.all_with_key(it => it.session, (id, session)).limit(1).keys().is_empty()
}

// Gives the session to the driver with the fewest, or the one of those that joined first.
fn Crew.deal(edit self, run: Name, number: Number, session: Name, trace: TraceView) -> DriverId {
  (_, id) = @drivers.all_by(it => it.sessions).under(run).limit(1).keys().first()
    else panic("a run without drivers hands nothing out")
  driver = @driver(run, id) else panic("an owner is connected")
  @drivers.put((run, id), Driver { ..driver, sessions: driver.sessions + 1 })
  @owners.put(run, session, Owner { request: number, driver: id, spreads: driver.spreads }, trace)
  id
}

fn Crew.queue_move(edit self, run: Name, id: DriverId, session: Name) {
  turn = @take_turn(run, id)
  @moves.put((id, turn), session)
}

// Returns the session that has left the driver, if that turn is a MOVED line's.
pub fn Crew.move_at(self, id: DriverId, turn: Int) -> Name? { @moves.get((id, turn)) }

// Removes the driver's oldest MOVED lines, and returns whether there may be more.
pub fn Crew.forget_moves(edit self, id: DriverId, limit: Int) -> Bool {
  @moves.remove_range(:under(id), limit).size >= limit
}

// ## Requests

// Queues a request for its session's driver. The run has to have a driver.
pub fn Crew.assign(
  edit self,
  run: Name,
  number: Number,
  session: Name,
  trace: TraceView,
  is_repeat: Bool,
) {
  spec can_find = (old @owners).is_valid() and (old @owners).agree_with(run, trace)

  // **Sessions.** The request goes to its session's driver, and takes that driver's next turn.
  claim @delivery(run, number) is some(added)
    and (if can_find { @has_session(run, added.driver, session) })
    and added.is_repeat == is_repeat
    and added.stage is :sent
    and (added.session is none or added.session == session)
    and added.turn == (old self).turns(run, added.driver) + 1
    and added.turn == @turns(run, added.driver)

  // A connected driver can lose only this session, and only if that's due and has nothing open.
  claim every any_run: Name, id: DriverId, any_session: Name {
    if can_find
        and (old self).has_session(any_run, id, any_session)
        and not @has_session(any_run, id, any_session) {
      any_run == run
        and any_session == session
        and (old self).is_due(run, id, session)
        and every other: Number {
          if (old self).delivery(run, other) is some(open) and open.driver == id {
            open.session != session
          }
        }
    }
  }

  claim @has_no_more_due_than(old self)

  // **Moving.** That driver is given a MOVED at the back of its queue, and no other is given one.
  claim not can_find
    or if (old self).owners.row((run, session))?.driver is some(id)
        and (old self).is_connected(run, id)
        and not @has_session(run, id, session) {
          turn = @turns(run, id)
          turn == (old self).turns(run, id) + 1
            and @moves.row((id, turn)) == session
            and @moves.differs_only_at(old @moves, (id, turn))
        } else {
          identical(@moves, old @moves)
        }

  // Every other request stays where it was.
  claim @deliveries.differs_only_at(old @deliveries, (run, number))
  claim every any_run: Name, id: DriverId {
    @is_connected(any_run, id) == (old self).is_connected(any_run, id)
      and @turns(any_run, id) >= (old self).turns(any_run, id)
  }

  claim if (old self).is_valid() { @is_valid() }
  claim if (old self).is_indexed() { @is_indexed() }
  claim if can_find { @owners.is_valid() }
  claim every key: (Name, Name) {
    @owners.row(key) == (old self).owners.row(key)
      or (key == (run, session) and @owners.row(key)?.request == number)
  }

  id = @driver_for(run, number, session, trace)
  turn = @take_turn(run, id)
  indexed: Name? = if number <= @indexed_count(run) { session } else { none }
  @deliveries.put((run, number), Delivery { driver: id, turn, is_repeat, session: indexed })
}

// Returns none if no connected driver has the request.
pub fn Crew.find(self, run: Name, number: Number) -> Delivery? {
  delivery = try @deliveries.get((run, number))
  if @drivers.has((run, delivery.driver)) { delivery } else { none }
}

pub fn Crew.driver_of(self, run: Name, number: Number) -> DriverId? { @find(run, number)?.driver }

pub fn Crew.forget_delivery(edit self, run: Name, number: Number) {
  @deliveries.remove((run, number))
}

// Returns the driver's first open request after that turn, if it's still connected.
pub fn Crew.delivery_after(self, run: Name, id: DriverId, turn: Int) -> (Number, Delivery)? {
  claim if result is some((number, first)) {
    @delivery(run, number) == first and first.driver == id and first.turn > turn
  }

  claim every other: Number {
    if @delivery(run, other) is some(waiting) and waiting.driver == id and waiting.turn > turn {
      result is some((_, first)) and first.turn <= waiting.turn
    }
  }

  if not @drivers.has((run, id)) { return none }
  later = @deliveries.all_by(it => it.turn).after((id, turn)).limit(1).to_list()
  ((its_run, number), delivery) = try later.first()
  if delivery.driver != id { return none }
  if its_run != run { panic("a driver has just one run") }
  (number, delivery)
}

// Removes some of what a run's dismissed drivers left, and returns whether there may be more.
pub fn Crew.sweep(edit self, run: Name, limit: Int) -> Bool {
  claim identical(self, Crew { ..old self, owners: @owners, deliveries: @deliveries })
  claim if (old @owners).is_valid() { @owners.is_valid() }
  claim every any_run: Name, session: Name {
    @owners.row((any_run, session))
      == if any_run == run { none } else { (old @owners).row((any_run, session)) }
  }

  claim every any_run: Name, number: Number {
    @deliveries.row((any_run, number)) == (old @deliveries).row((any_run, number))
      or (any_run == run and @deliveries.row((any_run, number)) is none)
  }

  claim result
    or (@owners.has_forgotten(run)
      and every number: Number { @deliveries.row((run, number)) is none })

  @owners.sweep(run, limit) or @deliveries.remove_range(:under(run), limit).size >= limit
}

// ## Holding

// It's safe to repeat.
pub fn Crew.begin(edit self, run: Name, number: Number, finish: Micros) {
  _ = @deliveries.update((run, number), delivery => {
    if delivery.stage is :sent { delivery.stage = :held(finish) }
  })
}

// Of the held requests that finish by `time`, returns the one that finishes first, or the
// lowest-numbered of those that tie.
pub fn Crew.first_held(self, run: Name, time: Micros) -> Number? {
  claim if result is some(number) {
    @deliveries.row((run, number))?.stage is some(:held(finish)) and finish <= time
  }

  claim every number: Number {
    if @stage_of(run, number) is :held(finish) and finish <= time { result is not none }
  }

  found = @deliveries.all_by(it => it.held).under(run).through((run, time)).limit(1).keys()
  prove if found.size > 0 {
    found[0].0 == run
      and @deliveries.row((run, found[0].1))?.stage is some(:held(finish))
      and finish <= time
  }

  (_, number) = try found.first()
  number
}

// Queues a held request's FINISH for its driver.
pub fn Crew.tell_to_finish(edit self, run: Name, number: Number) {
  delivery = @deliveries.get((run, number)) else panic("a held request was delivered")
  driver = @driver(run, delivery.driver) else panic("a held request has its driver")
  turn = driver.finish_turns + 1
  @drivers.put((run, delivery.driver), Driver { ..driver, finish_turns: turn })
  @deliveries.put((run, number), Delivery { ..delivery, stage: :finishing(turn) })
}

// Returns the request and the turn of the driver's first FINISH after that turn. One whose request
// has been acknowledged is no longer queued.
pub fn Crew.finish_after(self, run: Name, id: DriverId, turn: Int) -> (Number, Int)? {
  claim if @is_connected(run, id) and result is some((number, its_turn)) {
    @delivery(run, number)?.driver == id
      and @stage_of(run, number) == :finishing(its_turn)
      and its_turn > turn
  }

  claim every other: Number {
    if @delivery(run, other)?.driver == id
        and @stage_of(run, other) is :finishing(waiting)
        and waiting > turn {
      result is some((_, its_turn)) and its_turn <= waiting
    }
  }

  later = @deliveries.all_by(it => it.finishing).after((id, turn)).limit(1).to_list()
  ((its_run, number), delivery) = try later.first()
  if delivery.driver != id { return none }
  if its_run != run { panic("a driver has just one run") }
  :finishing(its_turn) = delivery.stage else panic("that index has no others")
  (number, its_turn)
}

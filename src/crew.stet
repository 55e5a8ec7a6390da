// The connected drivers, and the sessions and requests that each one has. None of this is saved,
// because a restart ends every connection.
//
// This file has the tables, and drivers joining and leaving. Each part in crew/ has one other job.
part crew/dealing, crew/queues, crew/stages, crew/endings

import server/store
import ./owners { Owner, Owners }
import ./terms { max_count, Count, Micros, Name, Number }
import ./traces { TraceView }

// It stands for one connection, and is never used again. So a row that names a driver who has left
// means nothing, and leaving doesn't have to remove any at once.
pub type DriverId = Int

// A driver has two *queues* of lines to be sent, one of requests and MOVED lines and one of FINISH
// lines. A *turn* is a place in one of those, counting from 1.
pub data Driver {
  sessions: Int = 0,      // how many it has been dealt since the last SPREAD
  turns: Int = 0,         // how many requests and MOVED lines it has been given
  finish_turns: Int = 0,  // how many FINISH lines it has been given
  spreads: Size = 0,      // how many SPREADs there have been since it joined
}

// An open request, which has that turn in its driver's queue.
pub data Delivery {
  driver: DriverId,
  turn: Int,
  is_repeat: Bool,
  stage: Stage = :sent,
  session: Name? = none,  // It's none until the request is indexed (see src/spreading.stet).
}

// Only a holding run's requests get past the first of these.
pub type Stage =
  | sent
  | held(finish: Micros)  // It has begun, and is kept open. That's its finish in the trace.
  | finishing(turn: Int)  // Its FINISH has that turn.

data OwedDone {}

data DriverIndexes { sessions: store.Index<(Name, Int)> }

data DeliveryIndexes {
  turn: store.Index<(DriverId, Int)>,
  session: store.Index<(DriverId, Name)>,
  held: store.Index<(Name, Micros)>,
  finishing: store.Index<(DriverId, Int)>,
}

DriverIndexes is store.Indexes<(Name, DriverId), Driver> {
  fn add_keys(edit self, key: (Name, DriverId), driver: Driver) {
    @sessions.add((key.0, driver.sessions))
  }
}

DeliveryIndexes is store.Indexes<(Name, Number), Delivery> {
  fn add_keys(edit self, key: (Name, Number), delivery: Delivery) {
    @turn.add((delivery.driver, delivery.turn))
    if delivery.session is some(session) { @session.add((delivery.driver, session)) }
    if delivery.stage is :held(finish) { @held.add((key.0, finish)) }
    if delivery.stage is :finishing(turn) { @finishing.add((delivery.driver, turn)) }
  }
}

// Each key begins with the name of a run, except in `moves` and `owed_done`.
pub type Crew {
  drivers: store.Table<(Name, DriverId), Driver, store.Unsaved, DriverIndexes> = store.Table(),
  pub readonly owners: Owners = Owners(),
  deliveries: store.Table<(Name, Number), Delivery, store.Unsaved, DeliveryIndexes> = store.Table(),
  // This many of each run's first requests are indexed by session whenever a driver has them.
  indexed: store.Table<Name, Count, store.Unsaved> = store.Table(),
  // The session of the MOVED line that has each turn. A run can end before its driver has been sent
  // those, so they're kept until it has, or its connection ends.
  moves: store.Table<(DriverId, Int), Name, store.Unsaved> = store.Table(),
  // The drivers that were in a run when it finished. By the time that one is told, the run may have
  // been dropped and its name used again, so these are kept until the connection ends.
  owed_done: store.Table<DriverId, OwedDone, store.Unsaved> = store.Table(),
}

pub Crew is store.Tables

pub fn Crew.new() -> Crew { Crew {} }

// ## What the claims are about

pub spec fn Crew.is_connected(self, run: Name, id: DriverId) -> Bool {
  @drivers.row((run, id)) is not none
}

pub spec fn Crew.has_no_drivers(self, run: Name) -> Bool {
  every id: DriverId { not @is_connected(run, id) }
}

pub spec fn Crew.has_same_drivers_as(self, before: Crew) -> Bool {
  every run: Name, id: DriverId { @is_connected(run, id) == before.is_connected(run, id) }
}

// Whether no driver has gone, except with all the others of its run.
pub spec fn Crew.keeps_drivers_together(self, before: Crew) -> Bool {
  every run: Name, id: DriverId {
    if before.is_connected(run, id) { @is_connected(run, id) or @has_no_drivers(run) }
  }
}

pub spec fn Crew.connected_count(self, run: Name) -> Int { @drivers.count_in(:under(run)) }

// ## Drivers

pub fn Crew.join(edit self, run: Name, id: DriverId) {
  // It joins with no requests.
  claim every any_run: Name, number: Number {
    @delivery(any_run, number) == (old self).delivery(any_run, number)
  }

  claim @drivers.differs_only_at(old @drivers, (run, id)) and not (old self).is_connected(run, id)
  claim identical(@owners, old @owners) and identical(@indexed, old @indexed)
  claim @drivers.row((run, id)) == Driver {}

  left_behind = @deliveries.all_by(it => it.turn).under(id).limit(1).keys()
  if not left_behind.is_empty() { panic("a driver's id is never used again") }
  @drivers.insert((run, id), Driver {})
}

pub fn Crew.leave(edit self, run: Name, id: DriverId) { @drivers.remove((run, id)) }

pub fn Crew.driver(self, run: Name, id: DriverId) -> Driver? { @drivers.get((run, id)) }

pub fn Crew.size(self, run: Name) -> Int { @drivers.count_under(run) }

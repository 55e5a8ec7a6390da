// What becomes of a run's drivers once it's done or dropped.
part of crew

// ## DONE lines

// Notes that the run's drivers are owed a DONE.
pub fn Crew.owe_done(edit self, run: Name) {
  claim identical(self, Crew { ..old self, owed_done: @owed_done })
  claim every id: DriverId {
    @is_owed_done(id) == ((old self).is_owed_done(id) or @is_connected(run, id))
  }

  keys = @drivers.keys_in(:under(run))
  for at, key in keys {
    invariant every id: DriverId {
      @is_owed_done(id) == ((old self).is_owed_done(id) or keys[..at].has((run, id)))
    }

    @owed_done.put(key.1, OwedDone {})
  }
}

pub fn Crew.is_owed_done(self, id: DriverId) -> Bool { @owed_done.has(id) }

pub fn Crew.forget_owed_done(edit self, id: DriverId) { @owed_done.remove(id) }

// ## Clearing a run away

pub fn Crew.dismiss_all(edit self, run: Name) {
  claim identical(self, Crew { ..old self, drivers: @drivers, indexed: @indexed })
  claim @indexed.differs_only_at(old @indexed, run) and @indexed.row(run) is none
  claim every any_run: Name, id: DriverId {
    @drivers.row((any_run, id))
      == if any_run == run { none } else { (old @drivers).row((any_run, id)) }
  }

  _ = @drivers.remove_range(:under(run))
  @indexed.remove(run)
}

// Removes some of what a run's dismissed drivers left, and returns whether there may be more.
pub fn Crew.sweep(edit self, run: Name, limit: Int) -> Bool {
  claim identical(self, Crew { ..old self, owners: @owners, deliveries: @deliveries })
  claim if (old @owners).is_valid() { @owners.is_valid() }
  claim every any_run: Name, session: Name {
    @owners.row((any_run, session))
      == if any_run == run { none } else { (old @owners).row((any_run, session)) }
  }

  claim every any_run: Name, number: Number {
    @deliveries.row((any_run, number)) == (old @deliveries).row((any_run, number))
      or (any_run == run and @deliveries.row((any_run, number)) is none)
  }

  claim result
    or (@owners.has_forgotten(run)
      and every number: Number { @deliveries.row((run, number)) is none })

  @owners.sweep(run, limit) or @deliveries.remove_range(:under(run), limit).size >= limit
}

// Whether nothing at all is kept under the run's name.
pub spec fn Crew.has_forgotten(self, run: Name) -> Bool {
  (every id: DriverId { @drivers.row((run, id)) is none })
    and @owners.has_forgotten(run)
    and (every number: Number { @deliveries.row((run, number)) is none })
    and @indexed.row(run) is none
}

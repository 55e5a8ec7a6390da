// Takes a holding run's requests from sent to held to finishing, and queues their FINISH lines.
part of crew

// ## What the claims are about

// A request that no connected driver has is as far from beginning as one that was only sent.
pub spec fn Crew.stage_of(self, run: Name, number: Number) -> Stage {
  @delivery(run, number)?.stage else :sent
}

pub spec fn Crew.is_running(self, run: Name, number: Number) -> Bool {
  @stage_of(run, number) is not :sent
}

pub spec fn Crew.is_told(self, run: Name, number: Number) -> Bool {
  @stage_of(run, number) is :finishing(_)
}

pub spec fn Crew.has_same_stages_as(self, before: Crew) -> Bool {
  every run: Name, number: Number { @stage_of(run, number) == before.stage_of(run, number) }
}

// ## Holding

// It's safe to repeat.
pub fn Crew.begin(edit self, run: Name, number: Number, finish: Micros) {
  _ = @deliveries.update((run, number), delivery => {
    if delivery.stage is :sent { delivery.stage = :held(finish) }
  })
}

// Of the held requests that finish by `time`, returns the one that finishes first, or the
// lowest-numbered of those that tie.
pub fn Crew.first_held(self, run: Name, time: Micros) -> Number? {
  claim if result is some(number) {
    @deliveries.row((run, number))?.stage is some(:held(finish)) and finish <= time
  }

  claim every number: Number {
    if @stage_of(run, number) is :held(finish) and finish <= time { result is not none }
  }

  found = @deliveries.all_by(it => it.held).under(run).through((run, time)).limit(1).keys()
  prove if found.size > 0 {
    found[0].0 == run
      and @deliveries.row((run, found[0].1))?.stage is some(:held(finish))
      and finish <= time
  }

  (_, number) = try found.first()
  number
}

// Queues a held request's FINISH for its driver.
pub fn Crew.tell_to_finish(edit self, run: Name, number: Number) {
  delivery = @deliveries.get((run, number)) else panic("a held request was delivered")
  driver = @driver(run, delivery.driver) else panic("a held request has its driver")
  turn = driver.finish_turns + 1
  @drivers.put((run, delivery.driver), Driver { ..driver, finish_turns: turn })
  @deliveries.put((run, number), Delivery { ..delivery, stage: :finishing(turn) })
}

// Returns the request and the turn of the driver's first FINISH after that turn. One whose request
// has been acknowledged is no longer queued.
pub fn Crew.finish_after(self, run: Name, id: DriverId, turn: Int) -> (Number, Int)? {
  claim if @is_connected(run, id) and result is some((number, its_turn)) {
    @delivery(run, number)?.driver == id
      and @stage_of(run, number) == :finishing(its_turn)
      and its_turn > turn
  }

  claim every other: Number {
    if @delivery(run, other)?.driver == id
        and @stage_of(run, other) is :finishing(waiting)
        and waiting > turn {
      result is some((_, its_turn)) and its_turn <= waiting
    }
  }

  later = @deliveries.all_by(it => it.finishing).after((id, turn)).limit(1).to_list()
  ((its_run, number), delivery) = try later.first()
  if delivery.driver != id { return none }
  if its_run != run { panic("a driver has just one run") }
  :finishing(its_turn) = delivery.stage else panic("that index has no others")
  (number, its_turn)
}

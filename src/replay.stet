// Moves a run forward, by handing its requests to its drivers. Nothing here waits.
import ./crew { Delivery, DriverId }
import ./holding
import ./overlaps
import ./pace { Speed, TraceClock }
import ./report { Observation }
import ./runs { Release }
import ./sessions
import ./state { Playback, State }
import ./terms { max_micros, Count, Micros, Name, Number, Rejection }
import ./traces { TraceView }

// Other writers wait for a change, so a larger burst is left for the timer to finish.
const max_steps_per_change = 1_000

pub fn join(edit state: State, name: Name, id: DriverId, now: MonotonicTime) {
  claim if succeeds and (old state).is_valid() {
    state.is_valid() and sessions.stay(old state, state) and holding.only_frees(old state, state)
  }

  claim if succeeds and (old state).is_valid() { state.crew.has_no_more_due_than(old state.crew) }
  claim state.only_released_since(old state)

  _ = state.runs.run(name)
  state.crew.join(name, id)
  prove if (old state).is_valid() {
    state.is_valid() and state.crew.has_no_more_due_than(old state.crew)
  }

  advance(edit state, name, now)
}

// It's safe to repeat, and to call for a driver that never joined. It leaves the rest to the timer,
// so that it saves nothing and works on a full disk.
pub fn leave(edit state: State, name: Name, id: DriverId, now: MonotonicTime) {
  claim if (old state).is_valid() { state.goes_on_from(old state) }
  claim state.only_released_since(old state)

  if state.crew.driver(name, id) is none { return }
  state.crew.leave(name, id)
  _ = state.playbacks.update(name, playback => {
    playback.resending_after = 0
    playback.begun = 0
  })

  state.alarms.put(name, now)
}

// Returns what to send a driver next, if it has been sent all its requests up to that turn.
pub fn next_to_send(state: State, name: Name, id: DriverId, turn: Int) -> (Number, Delivery)? {
  claim if state.is_valid() and result is some((number, _)) {
    is_safe_to_send(state, name, id, turn, number)
  }

  // It skips none of the driver's requests.
  claim every other: Number {
    if state.is_valid()
        and state.crew.delivery(name, other) is some(waiting)
        and waiting.driver == id
        and waiting.turn > turn {
      result is some((number, next)) and (number == other or next.turn < waiting.turn)
    }
  }

  state.crew.delivery_after(name, id, turn)
}

// The spec's three rules, as they look to a driver that's about to be sent this request.
spec fn is_safe_to_send(state: State, name: Name, id: DriverId, turn: Int, number: Number) -> Bool {
  state.runs.runs.row(name) is some(run)
    and state.traces.requests.row((run.trace, number)) is some(request)
    and not state.runs.is_acknowledged(name, number)
    and state.crew.has_session(name, id, request.session)
    and (every stop: Number {
      if state.runs.has_breakpoint(name, stop) { number < stop }
    })
    // Any that's still to be acknowledged overlapped it or comes later. And if that one is earlier
    // in the same session, this driver has been sent it.
    and every other: Number {
      if state.traces.requests.row((run.trace, other)) is some(pending)
          and not state.runs.is_acknowledged(name, other) {
        pending.finish >= request.start
          and if other < number {
            pending.finish > request.start
              and if pending.session == request.session {
                state.crew.delivery(name, other) is some(sent)
                  and sent.driver == id
                  and sent.turn <= turn
              }
          }
      }
    }
}

// The caller frees what it can afterward, once for a whole batch.
pub fn begin(edit state: State, name: Name, id: DriverId, number: Number) {
  claim if (old state).is_valid() { state.goes_on_from(old state) }
  claim identical(state, State { ..old state, crew: state.crew })

  if state.crew.driver_of(name, number) != id { fail Rejection.unsent }
  state.crew.begin(name, number, state.traces.request(state.runs.run(name).trace, number).finish)
}

// Tells each held request to finish, if all that overlap it have begun.
pub fn free_held(edit state: State, name: Name, now: MonotonicTime) {
  claim if succeeds and (old state).is_valid() {
    state.goes_on_from(old state) and holding.only_frees(old state, state)
  }

  claim if succeeds and (old state).is_valid() { holding.is_freed(state, name, now) }

  claim state.crew.has_same_drivers_as(old state.crew)

  // It changes no clock, and can only bring the alarm forward.
  claim identical(state.traces, old state.traces) and identical(state.runs, old state.runs)
  claim state.playbacks.row(name)?.clock == (old state).playbacks.row(name)?.clock
  claim state.alarms.row(name) == now or identical(state.alarms, old state.alarms)
  claim if sessions.all_have_drivers(old state, name) { sessions.all_have_drivers(state, name) }

  run = state.runs.run(name)
  if run.settings.overlaps is :free or overlaps.note_begun(edit state, name) < run.released {
    return
  }

  start = state.runs.next_start(state.traces, name) else max_micros
  for _ in 0..max_steps_per_change {
    invariant if (old state).is_valid() {
      state.goes_on_from(old state) and holding.only_frees(old state, state)
    }

    invariant if sessions.all_have_drivers(old state, name) {
      sessions.all_have_drivers(state, name)
    }

    invariant state.crew.has_same_drivers_as(old state.crew)

    number = state.crew.first_held(name, start) else return
    state.crew.tell_to_finish(name, number)
  }

  state.alarms.put(name, now)
}

// The caller advances the run afterward, once for a whole batch. The driver has been sent its
// FINISH lines up to the turn `last_finish`.
pub fn acknowledge(
  edit state: State,
  name: Name,
  id: DriverId,
  number: Number,
  seen: Observation,
  last_finish: Int = 0,
) {
  claim if (old state).is_valid() { state.goes_on_from(old state) }
  claim if succeeds and (old state).is_valid() {
    holding.counts_loss(old state, state, name, number, last_finish)
  }

  delivery = state.crew.find(name, number) else fail Rejection.unsent
  if delivery.driver != id { fail Rejection.unsent }
  prove if state.is_valid() { holding.overlaps_all_open(state, name, number) }
  was_told = delivery.stage is :finishing(turn) and turn <= last_finish
  state.runs.acknowledge(state.traces, name, number, seen)
  state.crew.forget_delivery(name, number)
  prove if (old state).is_valid() { state.goes_on_from(old state) }
  prove if (old state).is_valid() {
    holding.overlaps_all_open(state, name, number) and every other: Number {
      holding.misses(state, name, number, other) == holding.misses(old state, name, number, other)
    }
  }

  if not was_told { report_if_lost(edit state, name, number) }
}

// Counts a request that has only just been acknowledged, if one that overlaps it hasn't begun.
fn report_if_lost(edit state: State, name: Name, number: Number) {
  claim if (old state).is_valid() { state.goes_on_from(old state) }
  claim if succeeds
      and (old state).is_valid()
      and (old state).runs.is_acknowledged(name, number)
      and holding.overlaps_all_open(old state, name, number) {
    holding.counts_loss(old state, state, name, number, 0)
  }

  begun = overlaps.note_begun(edit state, name)
  if overlaps.waits_for(state, name, number, begun) is some(missed) {
    state.runs.record_lost_overlap(name, number, missed)
  }
}

// The new speed applies from now on, and not to the time that has already passed.
pub fn set_speed(edit state: State, name: Name, speed: Speed, now: MonotonicTime) {
  claim if (old state).is_valid() { state.goes_on_from(old state) }

  // The clock mustn't be set back later, or it would go over old ground at the new speed.
  run = state.runs.run(name)
  note_saved(edit state, name, run.released, now)

  state.runs.set_speed(name, speed)
  start = state.runs.next_start(state.traces, name) else return
  _ = state.playbacks.update(name, playback => {
    playback.clock = playback.clock.map(clock => clock.restarted(run.settings.speed, start, now))
  })
}

// Notes that the run's first `saved` releases are on disk by now.
pub fn note_saved(edit state: State, name: Name, saved: Count, now: MonotonicTime) {
  claim if (old state).is_valid() { state.goes_on_from(old state) }
  claim identical(state, State { ..old state, playbacks: state.playbacks })

  var playback = state.playbacks.get(name) else return
  playback.clock = clock_allowing_for_disk(state, name, playback, now)
  if playback.saving is some(first) and first <= saved {
    playback.saving = release_after(state, name, saved)
  }

  state.playbacks.put(name, playback)
}

// A request goes out only once its release is saved, so a slow disk delays the clock with it.
fn clock_allowing_for_disk(
  state: State,
  name: Name,
  playback: Playback,
  now: MonotonicTime,
) -> TraceClock? {
  claim if succeeds and playback.clock is some(was) { is_no_faster(state, name, was, result) }

  run = state.runs.run(name)
  clock = try playback.clock
  first = playback.saving else return clock
  clock.kept_near(run.settings.speed, state.traces.request(run.trace, first).start, now)
}

fn release_after(state: State, name: Name, count: Count) -> Number? {
  if count < state.runs.run(name).released { count + 1 } else { none }
}

// Hands out what may go out by now, and sets the run's alarm if more will without anyone's help.
// Call it after anything that could free a request, or block or unblock one.
pub fn advance(edit state: State, name: Name, now: MonotonicTime) {
  claim if succeeds and (old state).is_valid() { state.goes_on_from(old state) }
  claim if succeeds and (old state).is_valid() { holding.only_frees(old state, state) }
  claim state.only_released_since(old state)
  claim state.crew.keeps_drivers_together(old state.crew)

  // With its drivers or without, it tells all that it can to finish, or goes on with that at once.
  claim if succeeds and (old state).is_valid() { holding.is_freed(state, name, now) }

  // Given its drivers, a run is never left stuck. Handing over is finished, or goes on at once.
  claim if succeeds and (old state).is_valid() and has_its_drivers(old state, name) {
    is_left_until(state, name, state.alarms.row(name), now)
  }

  claim if (old state).runs.is_done(name) { is_tidied(state, name, now) }

  // It keeps to the run's speed.
  claim if succeeds and (old state).playbacks.row(name)?.clock is some(was) {
    keeps_pace(old state, state, name, was, now)
      and if state.playbacks.row(name) is some(playback) {
        is_no_faster(old state, name, was, playback.clock)
      }
  }

  if state.runs.is_done(name) { return tidy_up(edit state, name, now) }

  var playback = state.playbacks.get(name) else Playback {}
  playback.clock = clock_allowing_for_disk(state, name, playback, now)
  released = state.runs.run(name).released
  next_time = hand_out(edit state, name, edit playback, now)
  playback.saving = playback.saving else release_after(state, name, released)

  // The timer sees this alarm only once it's saved, and so learns how long that took.
  match if playback.saving is none { next_time } else { now } {
    some(time) => state.alarms.put(name, time)
    none => state.alarms.remove(name)
  }

  state.playbacks.put(name, playback)
  prove if (old state).is_valid() {
    state.goes_on_from(old state) and state.crew.has_same_stages_as(old state.crew)
  }

  free_held(edit state, name, now)
}

// **Speed.** Nothing was released that the run's clock couldn't have reached by now.
spec fn keeps_pace(
  before: State,
  after: State,
  name: Name,
  clock: TraceClock,
  now: MonotonicTime,
) -> Bool {
  every number: Number {
    if before.runs.runs.row(name) is some(was)
        and after.runs.runs.row(name) is some(run)
        and was.released < number <= run.released {
      before.traces.requests.row((was.trace, number)) is some(request)
        and clock.reaches(was.settings.speed, request.start, now)
    }
  }
}

// Nor has that clock been set ahead, or thrown away.
spec fn is_no_faster(before: State, name: Name, was: TraceClock, clock: TraceClock?) -> Bool {
  before.runs.runs.row(name) is some(run)
    and clock is some(kept)
    and kept.never_beats(was, run.settings.speed)
}

spec fn has_its_drivers(state: State, name: Name) -> Bool {
  state.runs.runs.row(name) is some(run)
    and state.crew.connected_count(name) >= run.settings.drivers
}

spec fn is_left_until(state: State, name: Name, alarm: MonotonicTime?, now: MonotonicTime) -> Bool {
  (alarm == now or sessions.all_have_drivers(state, name))
    and (alarm is not none or state.runs.has_to_wait(state.traces, name))
}

// The run keeps only what's saved of it. The rest is gone, or is swept again at once.
spec fn is_tidied(state: State, name: Name, now: MonotonicTime) -> Bool {
  state.playbacks.row(name) is none
    and (state.alarms.row(name) == now
      or (state.alarms.row(name) is none and state.crew.has_forgotten(name)))
}

pub fn stop(edit state: State, name: Name) {
  claim if (old state).is_valid() { state.goes_on_from(old state) }
  claim state.crew.has_no_drivers(name)
  claim every run: Name, number: Number {
    state.crew.delivery(run, number)
      == if run == name { none } else { (old state).crew.delivery(run, number) }
  }

  state.crew.dismiss_all(name)
  state.playbacks.remove(name)
  state.alarms.remove(name)
}

// Frees what a finished run had in memory. That can be a row for each session of a large trace.
fn tidy_up(edit state: State, name: Name, now: MonotonicTime) {
  claim if (old state).is_valid() { state.goes_on_from(old state) }
  claim identical(state.traces, old state.traces) and identical(state.runs, old state.runs)
  claim is_tidied(state, name, now)
  claim if (old state).is_valid() and (old state).runs.is_done(name) {
    state.crew.has_same_stages_as(old state.crew)
  }

  state.crew.owe_done(name)
  prove if (old state).is_valid() { state.goes_on_from(old state) }
  stop(edit state, name)
  prove if (old state).is_valid() { state.goes_on_from(old state) }
  if sweep(edit state, name, max_steps_per_change) { state.alarms.put(name, now) }
}

// Removes some of what a stopped run's drivers left, and returns whether there may be more.
pub fn sweep(edit state: State, name: Name, limit: Int) -> Bool {
  claim if (old state).is_valid() and (old state).crew.has_no_drivers(name) {
    state.goes_on_from(old state) and state.crew.has_same_stages_as(old state.crew)
  }

  claim identical(state, State { ..old state, crew: state.crew })
  claim every session: Name { state.crew.owners.row((name, session)) is none }

  has_more = state.crew.sweep(name, limit)
  prove if (old state).crew.has_no_drivers(name) {
    every run: Name, number: Number {
      state.crew.delivery(run, number) == (old state).crew.delivery(run, number)
    }
  }

  has_more
}

// Returns when to go on, or none if that's up to a driver or the engineer.
fn hand_out(
  edit state: State,
  name: Name,
  edit playback: Playback,
  now: MonotonicTime,
) -> MonotonicTime? {
  claim if succeeds
      and (old state).is_valid()
      and sessions.has_resent(old state, name, old playback.resending_after) {
    state.goes_on_from(old state)
      and state.crew.has_same_stages_as(old state.crew)
      and sessions.has_resent(state, name, playback.resending_after)
      and if has_its_drivers(old state, name) { is_left_until(state, name, result, now) }
  }

  claim state.only_released_since(old state)
  claim state.crew.has_same_drivers_as(old state.crew)
  claim identical(state.playbacks, old state.playbacks) and playback.begun == old playback.begun

  claim if succeeds and (old playback).clock is some(was) {
    keeps_pace(old state, state, name, was, now)
      and is_no_faster(old state, name, was, playback.clock)
  }

  settings = state.runs.run(name).settings
  if state.crew.size(name) < settings.drivers {
    playback.is_blocked = true
    return none
  }

  for _ in 0..max_steps_per_change {
    invariant if (old state).is_valid()
        and sessions.has_resent(old state, name, old playback.resending_after) {
      state.goes_on_from(old state) and sessions.has_resent(state, name, playback.resending_after)
    }

    invariant state.only_released_since(old state)
    invariant state.crew.has_same_drivers_as(old state.crew)
    invariant if (old state).is_valid()
        and sessions.has_resent(old state, name, old playback.resending_after) {
      state.crew.has_same_stages_as(old state.crew)
    }

    // The clock may be stopped at each step, but never gets ahead of the one that it began with.
    invariant if (old playback).clock is some(was) {
      keeps_pace(old state, state, name, was, now)
        and is_no_faster(old state, name, was, playback.clock)
    }

    // Repeats come first, or a session's new driver would get its requests out of order.
    if playback.resending_after is some(skipped) {
      playback.resending_after = state.runs.first_open(name, skipped)
      if playback.resending_after is some(number) { resend_if_orphaned(edit state, name, number) }
      continue
    }

    start = try state.runs.next_start(state.traces, name)
    var clock = playback.clock else start_clock(state, name, now)
    if playback.is_blocked { clock = clock.stopped_at(settings.speed, start, now) }
    clock = clock.kept_near(settings.speed, start, now)
    playback.clock = clock

    release = release_next(edit state, name, clock.read(settings.speed, now))
    playback.is_blocked = release is :blocked
    match release {
      :released(_, _) => {}
      :early => return clock.due(settings.speed, start)
      :blocked | :none_left => return none
    }
  }

  now
}

// Releases the next request, if it may go out by that time in the trace, and gives it to a driver.
fn release_next(edit state: State, name: Name, time: Micros) -> Release {
  claim if (old state).is_valid() and sessions.all_have_drivers(old state, name) {
    state.goes_on_from(old state)
      and sessions.all_have_drivers(state, name)
      and state.crew.has_same_stages_as(old state.crew)
  }

  claim state.only_released_since(old state)
  claim if succeeds and (old state).is_valid() and result is :blocked | :none_left {
    state.runs.has_to_wait(state.traces, name)
  }

  claim every number: Number {
    if (old state).runs.runs.row(name) is some(was)
        and state.runs.runs.row(name) is some(run)
        and was.released < number <= run.released {
      state.traces.requests.row((was.trace, number)) is some(request) and request.start <= time
    }
  }

  release = state.runs.release_next(state.traces, name, time)
  if release is :released(number, request) {
    run = state.runs.run(name)
    trace = TraceView { traces: state.traces, name: run.trace }
    state.crew.assign(name, number, request.session, trace, is_repeat: false)
  }

  release
}

// Nobody knows how much of a gap had passed before a restart, so all of it is waited out again.
fn start_clock(state: State, name: Name, now: MonotonicTime) -> TraceClock {
  run = state.runs.run(name)
  TraceClock { reading: state.traces.request(run.trace, max(run.released, 1)).start, since: now }
}

fn resend_if_orphaned(edit state: State, name: Name, number: Number) {
  claim if (old state).is_valid() and sessions.is_next_to_resend(old state, name, number) {
    state.goes_on_from(old state) and if succeeds { sessions.has_resent(state, name, number) }
  }

  claim identical(state, State { ..old state, crew: state.crew })
  claim state.crew.has_same_stages_as(old state.crew)

  if state.crew.driver_of(name, number) is not none { return }
  run = state.runs.run(name)
  trace = TraceView { traces: state.traces, name: run.trace }
  request = state.traces.request(run.trace, number)
  state.crew.assign(name, number, request.session, trace, is_repeat: true)
}

// Converts between a trace's time and real time.
import ./terms { max_micros, Micros }

pub type Percent = Int where 1 <= it <= 100_000_000
pub type Speed = percent(Percent) | max

// How much lateness of its own the server makes up for. It's far more than a timer or a write to
// the disk usually adds, so that those don't slow a run down.
const max_catch_up = 250ms

// A run's place in its trace's time, which was `reading` at the real time `since`.
pub data TraceClock { reading: Micros, since: MonotonicTime }

// Returns the latest start whose time has come.
pub fn TraceClock.read(self, speed: Speed, now: MonotonicTime) -> Micros {
  require @since <= now

  // **Speed.** The clock never gains more than the chosen share of the real time that has passed.
  claim if speed is :percent(percent) {
    (result - @reading) * 100 <= (now - @since).micros() * percent
  }

  claim every start: Micros {
    if start <= result { @reaches(speed, start, now) }
  }

  // Nor is it ever a whole microsecond slow, until it has passed every possible start.
  claim result == max_micros
    or (speed is :percent(percent)
      and (result + 1 - @reading) * 100 > (now - @since).micros() * percent)

  :percent(percent) = speed else return max_micros
  gained = i128((now - @since).micros()) * percent / 100
  Micros(min(gained + @reading, max_micros))
}

// Whether the clock could have got to this reading by that time, going no faster than the speed.
pub spec fn TraceClock.reaches(self, speed: Speed, reading: Micros, time: MonotonicTime) -> Bool {
  opaque
  @since <= time
    and if speed is :percent(percent) {
      (reading - @reading) * 100 <= (time - @since).micros() * percent
    }
}

// Whether it never reaches anything sooner than the other clock would have.
pub spec fn TraceClock.never_beats(self, other: TraceClock, speed: Speed) -> Bool {
  every reading: Micros, time: MonotonicTime {
    if @reaches(speed, reading, time) { other.reaches(speed, reading, time) }
  }
}

// Returns when the clock reaches `start`.
pub fn TraceClock.due(self, speed: Speed, start: Micros) -> MonotonicTime {
  :percent(percent) = speed else return @since
  @since + ((start - @reading) * 100).ceil_div(percent) * 1us
}

// The clock doesn't run on past a request that's blocked. If it did, all that fell due in the
// meantime would go out in one burst, which the trace never had.
pub fn TraceClock.stopped_at(self, speed: Speed, start: Micros, now: MonotonicTime) -> TraceClock {
  claim result.never_beats(self, speed)
  claim if speed is :percent(_) { result.read(speed, now) <= start }

  if @read(speed, now) > start { TraceClock { reading: start, since: now } } else { self }
}

// The server itself can delay a request too, as when its disk is full. The clock then stays
// just ahead of that request's start, so that the rest of the delay shifts the run.
pub fn TraceClock.kept_near(self, speed: Speed, start: Micros, now: MonotonicTime) -> TraceClock {
  claim result.never_beats(self, speed)

  if now - @since <= max_catch_up { self } else { @stopped_at(speed, start, now - max_catch_up) }
}

// Returns a clock that can go on from `now` at any speed. `start` is the next request's.
pub fn TraceClock.restarted(self, speed: Speed, start: Micros, now: MonotonicTime) -> TraceClock {
  claim @reaches(speed, result.reading, now) and result.since == now and result.reading <= start

  TraceClock { reading: min(@read(speed, now), start), since: now }
}

test "quiet just after a burst doesn't show that an ACK is late, but quiet that lasts does" {
  zero = Clock.monotonic()
  var stopwatch = Stopwatch()
  stopwatch.start(1, 1_000, zero)
  _ = stopwatch.note_input(burst_size, zero + 1s)
  stopwatch.note_quiet(zero + 1s)
  expect stopwatch.next_look() == zero + 1s + time_to_settle

  lasts = each(true, false)
  if lasts { stopwatch.note_quiet(zero + 1s + time_to_settle) }
  arrival = stopwatch.note_input(9, zero + 2s)
  expect stopwatch.stop(1, arrival) == if lasts { some(2_000_000) } else { none }
}

test "the deadlines of acknowledged requests don't pile up" {
  now = Clock.monotonic()
  var stopwatch = Stopwatch()
  stopwatch.start(1, 1_000, now)
  for number in 2..1_000 {
    stopwatch.start(number, 2_000, now)
    _ = stopwatch.stop(number, Arrival { earliest: now, latest: now })
  }

  expect stopwatch.deadlines.size <= 4 and stopwatch.next_look() == now + 1_001us
}

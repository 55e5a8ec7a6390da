test "a clock runs at its speed" {
  now = Clock.monotonic()
  clock = TraceClock { reading: 1_000, since: now }
  expect clock.read(:percent(100), now + 1ms) == 2_000
  expect clock.read(:percent(250), now + 1ms) == 3_500
  expect clock.read(:percent(1), now + 1ms) == 1_010
  expect clock.read(:max, now) == max_micros
  expect clock.read(:percent(100_000_000), now + 100_000h) == max_micros
  expect clock.due(:percent(1), max_micros) > now + 100_000h
}

test "a request is due at the first moment that the clock has reached its start" (
  reading: u32,
  gap: u32,
  percent: Percent,
) {
  clock = TraceClock { reading, since: Clock.monotonic() }
  start: Micros = Int(reading) + gap + 1
  due = clock.due(:percent(percent), start)
  expect clock.read(:percent(percent), due) >= start
  expect clock.read(:percent(percent), due - 1us) < start
}

test "a quarter of a second of lateness is made up for, and no more" {
  since = Clock.monotonic()
  clock = TraceClock { reading: 0, since }
  for (late, reading) in [
    (0s, 2_000_000),
    (250ms, 2_500_000),
    (251ms, 2_500_000),
    (1h, 2_500_000),
  ] {
    now = since + 1s + late
    expect clock.kept_near(:percent(200), 2_000_000, now).read(:percent(200), now) == reading
  }
}

const traced = Request { session: "a", start: 1_000, finish: 1_500, outcome: "ok" }

test "a request may be faster or slower by the tolerance, and no more" {
  for (took, departs) in [(399, true), (400, false), (500, false), (600, false), (601, true)] {
    var report = Report {}
    report.record(1, traced, Observation { outcome: "ok", took }, tolerance: 100)
    expect (report.timings.count == 1) == departs
    expect report.outcomes == Departures {}
  }
}

test "the first departure is the earliest in the trace, whenever it's acknowledged" {
  var report = Report {}
  for number in each([4, 7, 9], [9, 7, 4], [7, 4, 9]) {
    report.record(
      number,
      traced,
      Observation { outcome: "error-{number}", took: 500 },
      tolerance: 0,
    )
  }

  expect report.outcomes.count == 3
  expect report.outcomes.first == (4, Observation { outcome: "error-4", took: 500 })
  expect report.timings == Departures {}
}

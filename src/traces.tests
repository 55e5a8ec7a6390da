fn request_at(start: Micros) -> Request {
  Request { session: "a", start, finish: 99, outcome: "ok" }
}

test "requests are added one after another, in the order that they started" {
  var traces = Traces()
  expect traces.add("shop", 1, request_at(5), []) fails :missing

  traces.create("shop")
  traces.add("shop", 1, request_at(5), [])
  expect traces.add("shop", 1, request_at(5), []) fails :count
  expect traces.add("shop", 3, request_at(5), []) fails :count
  expect traces.add("shop", 2, request_at(4), []) fails :order
  traces.add("shop", 2, request_at(5), [0, 255])

  expect traces.trace("shop").size == 2
  expect traces.payload("shop", 2) == [0, 255]
}

test "a trace is sealed only at its real size, and then can't grow" {
  var traces = Traces()
  traces.create("shop")
  traces.add("shop", 1, request_at(5), [])
  expect traces.seal("shop", 2) fails :count

  traces.seal("shop", 1)
  traces.seal("shop", 1)
  expect traces.add("shop", 2, request_at(6), []) fails :sealed
}

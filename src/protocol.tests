test "a payload is the rest of the line, byte for byte" {
  payload: List<u8> = [' ', 0, 255, ' ', ' ', 'x', ' ']
  expect parse_addition(concat(["ADD shop 1 ann 3 7 ok ", payload])) == Addition {
    trace: "shop",
    number: 1,
    request: Request { session: "ann", start: 3, finish: 7, outcome: "ok" },
    payload,
  }
}

test "a malformed line is told why" {
  for (line, reason) in [
    ("", Rejection.unknown),
    ("trace shop", :unknown),
    ("TRACE", :bad),
    ("TRACE ", :bad),
    ("TRACE a b", :bad),
    ("TRACE a\rb", :bad),
    ("SEAL shop -1", :bad),
    ("REPLAY r t drivers=0", :bad),
    ("REPLAY r t drivers", :bad),
    ("REPLAY r t color=red", :bad),
    ("REPLAY r t speed=2", :bad),
    ("REPLAY r t overlaps=yes", :bad),
    ("REPLAY r t overlaps=", :bad),
    ("SPEED r 0%", :bad),
    ("ADD shop 0 ann 3 7 ok", :bad),
    ("ADD shop 1 ann 3 7", :bad),
    ("ADD shop 1 ann 3 9007199254740993 ok", :bad),
    ("ADD shop 1 ann 3 99999999999999999999 ok", :bad),
    ("ADD shop 1 ann 7 3 ok", :backward),
  ] {
    expect parse_command(line) fails e and e == reason
  }
}

test "a name and a payload each have a largest size" {
  expect parse_command("TRACE {"n".repeat(255)}") succeeds
  expect parse_command("TRACE {"n".repeat(256)}") fails :bad

  largest = "ADD shop 1 ann 3 7 ok {"p".repeat(1 << 20)}"
  expect parse_command(largest) succeeds
  expect parse_command("{largest}p") fails :bad
}

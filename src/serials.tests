fn text(value: Str, ttl: records.Seconds = 60) -> Record {
  Record { name: Name("x"), ttl, data: :txt(value) }
}

fn after(serial: u32, contents: [Record]) -> u32 {
  previous = Snapshot { origin: Name("x"), serial, records: [text("a"), text("b")] }
  choose_serial(contents, previous)
}

test "a new zone starts at 1" { expect choose_serial([text("a")], none) == 1 }

test "order and repeats aren't changes" {
  expect after(7, [text("b"), text("a"), text("b")]) == 7
  expect after(0, [text("a"), text("b")]) == 0
}

test "adding, removing or editing a record is a change" {
  expect after(7, [text("a"), text("b"), text("c")]) == 8
  expect after(7, [text("a")]) == 8
  expect after(7, [text("a"), text("B")]) == 8
  expect after(7, [text("a"), text("b", ttl: 61)]) == 8
}

test "the serial wraps around past zero" {
  expect after(0xffff_fffe, []) == 0xffff_ffff
  expect after(0xffff_ffff, []) == 1
}

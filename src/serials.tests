fn text(value: Str, ttl: records.Seconds = 60) -> Record {
  Record { name: Name("x"), ttl, data: :txt(value) }
}

fn after(serial: u32, contents: [Record], today: SerialDate? = none) -> u32 {
  previous = Snapshot { origin: Name("x"), serial, records: [text("a"), text("b")] }
  choose_serial(contents, previous, today)
}

test "a new zone starts at 1" { expect choose_serial([text("a")], none, none) == 1 }

test "order and repeats aren't changes" {
  expect after(7, [text("b"), text("a"), text("b")]) == 7
  expect after(0, [text("a"), text("b")]) == 0
}

test "adding, removing or editing a record is a change" {
  expect after(7, [text("a"), text("b"), text("c")]) == 8
  expect after(7, [text("a")]) == 8
  expect after(7, [text("a"), text("B")]) == 8
  expect after(7, [text("a"), text("b", ttl: 61)]) == 8
}

test "the serial wraps around past zero" {
  expect after(0xffff_fffe, []) == 0xffff_ffff
  expect after(0xffff_ffff, []) == 1
}

test "a date alone isn't a change" {
  serial: u32 = each(0, 41, 2026123107, 2027010905, 0xffff_ffff)
  expect after(serial, [text("a"), text("b")], SerialDate("2027-01-09")) == serial
}

test "an older serial moves to the date" {
  serial: u32 = each(0, 1, 2027010800, 2027010899)
  expect after(serial, [], SerialDate("2027-01-09")) == 2027010900
}

test "a serial that has reached the date counts on, even past 99" {
  serial: u32 = each(2027010900, 2027010998, 2027010999, 2027011000, 2027013199, 3000000000)
  expect after(serial, [], SerialDate("2027-01-09")) == serial + 1
}

test "a serial wraps around to the date only if secondary servers would follow" {
  today = SerialDate("2027-01-09")
  opposite: u32 = 2027010900 + 0x8000_0000
  expect after(opposite - 1, [], today) == opposite
  expect after(opposite, [], today) == opposite + 1
  expect after(opposite + 1, [], today) == 2027010900
  expect after(0xffff_ffff, [], today) == 2027010900
}

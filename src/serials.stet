// What was published for a zone, and when its serial number advances.

import json { Json }
import ./dates { SerialDate }
import ./names { Name }
import ./records { Record }

// All that a zone's file says. The next build needs it, to tell whether the zone has changed.
pub data Snapshot { origin: Name, serial: u32, records: List<Record> }

Snapshot is Json { is_saved = true }

// Returns the serial number for a zone that's about to publish `contents`.
pub fn choose_serial(contents: [Record], previous: read Snapshot?, today: SerialDate?) -> u32 {
  claim is_right_serial(result, contents, previous, today)

  dated = today.map(first_serial_on)
  last = previous else return dated else 1
  if Set.of(contents) == Set.of(last.records) { return last.serial }

  // Secondary servers only follow a step forward of under 2^31, which may wrap around. A zone that
  // has already reached the date's serial counts on from where it is.
  if dated is some(serial) and 0 < serial -% last.serial < 0x8000_0000 { return serial }

  // Serial numbers wrap around. Zero is skipped, since some servers give it a meaning of their own.
  if last.serial == u32.max_value() { 1 } else { last.serial + 1 }
}

// Returns YYYYMMDD00.
fn first_serial_on(today: SerialDate) -> u32 {
  u32(today.date.year * 1_000_000 + today.date.month * 10_000 + today.date.day * 100)
}

// A new zone starts at the date's first serial, or else at 1. After that, the serial stays while
// the records do, and otherwise advances.
pub spec fn is_right_serial(
  serial: Int,
  contents: [Record],
  previous: Snapshot?,
  today: SerialDate?,
) -> Bool {
  last = previous
    else return if today is some(day) { is_first_on(day, serial) } else { serial == 1 }
  is_unchanged = (every record in contents { last.records.has(record) })
    and every record in last.records { contents.has(record) }
  if is_unchanged { return serial == last.serial }

  // Whatever the numbering, no secondary server may be left with the old records.
  is_newer(serial, last.serial) and is_next(serial, last.serial, today)
}

// A changed zone moves to the date's first serial if that's newer, and otherwise counts up.
spec fn is_next(serial: Int, last: Int, today: SerialDate?) -> Bool {
  if today is some(day) and any first: u32 { is_first_on(day, first) and is_newer(first, last) } {
    is_first_on(day, serial)
  } else {
    serial == last % 0xffff_ffff + 1
  }
}

// Whether the serial's digits, as YYYYMMDDnn, are this date and the count 00.
spec fn is_first_on(day: SerialDate, serial: Int) -> Bool {
  serial / 1_000_000 == day.date.year
    and serial / 10_000 % 100 == day.date.month
    and serial / 100 % 100 == day.date.day
    and serial % 100 == 0
}

// How a secondary server decides to fetch a zone again (RFC 1982, section 3.2).
spec fn is_newer(serial: Int, held: Int) -> Bool {
  (held < serial and serial - held < 1 << 31) or (held > serial and held - serial > 1 << 31)
}

// What was published for a zone, and when its serial number advances.

import json { Json }
import ./names { Name }
import ./records { Record }

// All that a zone's file says. The next build needs it, to tell whether the zone has changed.
pub data Snapshot { origin: Name, serial: u32, records: List<Record> }

Snapshot is Json { is_saved = true }

// Returns the serial number for a zone that's about to publish `contents`.
pub fn choose_serial(contents: [Record], previous: read Snapshot?) -> u32 {
  claim is_right_serial(result, contents, previous)

  last = previous else return 1
  if Set.of(contents) == Set.of(last.records) { return last.serial }

  // Serial numbers wrap around. Zero is skipped, since some servers give it a meaning of their own.
  if last.serial == u32.max_value() { 1 } else { last.serial + 1 }
}

// A new zone starts at 1. After that, the serial stays while the records do, and otherwise
// advances.
pub spec fn is_right_serial(serial: Int, contents: [Record], previous: Snapshot?) -> Bool {
  last = previous else return serial == 1
  is_unchanged = (every record in contents { last.records.has(record) })
    and every record in last.records { contents.has(record) }
  if is_unchanged { serial == last.serial } else { is_newer(serial, last.serial) }
}

// How a secondary server decides to fetch a zone again (RFC 1982, section 3.2).
spec fn is_newer(serial: Int, held: Int) -> Bool {
  (held < serial and serial - held < 1 << 31) or (held > serial and held - serial > 1 << 31)
}

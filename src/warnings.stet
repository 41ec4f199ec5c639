// Finds published records that can't work. It only reads finished files, so it can't change one.

import ./names { Name }
import ./records { Kind }
import ./serials { Snapshot }
import ./wire
import ./zone_files { ZoneFile }

pub table Reason | advice: Str {
  too_large      | "they need over 65,535 bytes, which no DNS message can hold"
}

// `zone` publishes a record of this name and type that can't work. `target` is that record's own,
// and is none if the warning is about the whole set of records.
pub data Warning { zone: Name, name: Name, kind: Kind, target: Name?, reason: Reason }

pub Warning is Shown {
  fn text(self) -> Text {
    "the {@kind.mnemonic} records of {@name} in {@zone} can't be served: {@reason.advice}"
  }
}

pub fn find(files: [ZoneFile]) -> List<Warning> {
  files.flat_map(file => size_warnings(file.snapshot))
}

fn size_warnings(zone: Snapshot) -> List<Warning> {
  wire.oversized_sets(zone.records).map(((name, kind)) => Warning {
    zone: zone.origin,
    name,
    kind,
    target: none,
    reason: :too_large,
  })
}

// What a caller is told about published records that can't work.

import ./names { Name }
import ./records { Kind, RecordType }

pub table Reason         | advice: Str {
  circle                 | "leads into a circle of aliases"
  dead_end               | "leads to a name with no records"
  target_is_alias        | "is an alias"
  target_without_address | "has no address"
  too_large              | "need over 65,535 bytes, which no DNS message can hold"
  target_not_full_name   | "looks like an address or a short name, where a full name is needed"
  illegal_host_name      | "have a name that no host may have, with _ or /, or a label that begins or ends with -"
}

// `zone` publishes a record of this name and type that can't work. `target` is that record's own,
// and is none if the warning is about the whole set of records. `type_number` is none unless the
// kind is `other`.
pub data Warning {
  zone: Name,
  name: Name,
  kind: Kind,
  target: Name?,
  reason: Reason,
  type_number: u16? = none,
}

pub fn Warning.record_type(self) -> RecordType { RecordType { kind: @kind, number: @type_number } }

pub Warning is Shown {
  fn text(self) -> Text {
    place = "{@name} in {@zone}"
    target = @target else return "the {@record_type()} records of {place} {@reason.advice}"
    "the {@record_type()} record of {place} has the target {target}, which {@reason.advice}"
  }
}

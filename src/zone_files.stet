// A finished zone. Only this module can make one, so its claims hold for every file that's
// returned.

import ./boundaries { delegated_names }
import ./dates { SerialDate }
import ./names { Name }
import ./problems { Problem }
import ./records { Record }
import ./rules { is_delegation_at }
import ./serials { Snapshot }
import ./writer

// `is_changed` is true if the zone is new or its serial has advanced.
pub type ZoneFile { pub readonly snapshot: Snapshot, pub readonly is_changed: Bool }
  claim aliases_stand_alone(@snapshot.records)
  claim has_soa(@snapshot.origin, @snapshot.records)
  claim ds_records_are_delegated(@snapshot.origin, @snapshot.records)

ZoneFile is Equal

// This mustn't be a method such as `ZoneFile.new`, since callers can use all of the type's `pub`
// ones.
pub fn finish(
  origin: Name,
  take contents: List<Record>,
  previous: read Snapshot?,
  today: SerialDate?,
) -> ZoneFile fails Problem {
  proved require has_soa(origin, contents)
  claim succeeds
    == (aliases_stand_alone(old contents) and ds_records_are_delegated(origin, old contents))
  claim if fails problem {
    match problem {
      :alias_conflict(name) => has_conflict_at(name, old contents)
      :ds_without_delegation(name) => has_lone_ds_at(name, origin, old contents)
      else => false
    }
  }

  claim if succeeds {
    result.snapshot.origin == origin
      and result.snapshot.records == old contents
      and serials.is_right_serial(result.snapshot.serial, result.snapshot.records, previous, today)
      and result.is_changed == (previous?.serial != result.snapshot.serial)
  }

  if find_alias_conflict(contents) is some(name) { fail :alias_conflict(name) }
  if find_lone_ds(origin, contents) is some(name) { fail :ds_without_delegation(name) }
  serial = serials.choose_serial(contents, previous, today)
  ZoneFile {
    snapshot: Snapshot { origin, serial, records: contents },
    is_changed: previous?.serial != serial,
  }
}

pub fn ZoneFile.text(self) -> Text { writer.zone_text(@snapshot) }

// Returns a name such as example.com.zone, which no other zone has and which never has a slash.
pub fn ZoneFile.file_name(self) -> Text { @snapshot.origin.zone_file_name() }

pub spec fn has_soa(origin: Name, contents: [Record]) -> Bool {
  any record in contents { record.name == origin and record.data is :soa(_) }
}

pub spec fn aliases_stand_alone(contents: [Record]) -> Bool {
  every alias in contents {
    every other in contents {
      if alias.data is :cname(_) and other.name == alias.name { other == alias }
    }
  }
}

pub spec fn has_conflict_at(name: Name, contents: [Record]) -> Bool {
  any alias in contents {
    alias.name == name
      and alias.data is :cname(_)
      and any other in contents { other.name == name and other != alias }
  }
}

fn find_alias_conflict(contents: [Record]) -> Name? {
  claim (result is none) == aliases_stand_alone(contents)
  claim if result is some(name) { has_conflict_at(name, contents) }

  aliases =
    Map.of(contents.filter(record => record.data is :cname(_)), alias => (alias.name, alias))
  contents.first_where(record => aliases.get(record.name) is some(alias) and alias != record)?.name
}

// Whether each DS record is beside a delegation's NS records, and so not at the zone's own name.
pub spec fn ds_records_are_delegated(origin: Name, contents: [Record]) -> Bool {
  every ds in contents {
    if ds.data is :ds(_) { is_delegation_at(ds.name, origin, contents) }
  }
}

pub spec fn has_lone_ds_at(name: Name, origin: Name, contents: [Record]) -> Bool {
  (any ds in contents { ds.name == name and ds.data is :ds(_) })
    and not is_delegation_at(name, origin, contents)
}

fn find_lone_ds(origin: Name, contents: [Record]) -> Name? {
  claim (result is none) == ds_records_are_delegated(origin, contents)
  claim if result is some(name) { has_lone_ds_at(name, origin, contents) }

  delegated = delegated_names(origin, contents)
  contents.first_where(record => record.data is :ds(_) and not delegated.has(record.name))?.name
}

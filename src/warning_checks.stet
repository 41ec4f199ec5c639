// Finds published records that can't work. It only reads finished files, so it can't change one.

import ./judges { Judge }
import ./lookups { are_distinct }
import ./serials { Snapshot }
import ./spellings { is_host_name }
import ./warning_rules
import ./warnings { Warning }
import ./wire
import ./zone_files { ZoneFile }

pub fn find(files: [ZoneFile]) -> List<Warning> {
  claim if are_distinct(files) {
    every warning: Warning { result.has(warning) == warning_rules.is_true(warning, files) }
  }

  judge = Judge(files)
  files.flat_map(file => {
    zone = file.snapshot
    judge.target_warnings(zone) + size_warnings(zone) + host_name_warnings(zone)
  })
}

fn size_warnings(zone: Snapshot) -> List<Warning> {
  claim every warning: Warning {
    result.has(warning) == warning_rules.is_about_size(warning, zone)
  }

  wire.oversized_sets(zone.records).map(((name, record_type)) => Warning {
    zone: zone.origin,
    name,
    kind: record_type.kind,
    target: none,
    reason: :too_large,
    type_number: record_type.number,
  })
}

fn host_name_warnings(zone: Snapshot) -> List<Warning> {
  claim every warning: Warning {
    result.has(warning) == warning_rules.is_about_host_name(warning, zone)
  }

  illegal =
    zone.records.filter(record => record.data is :address(_) and not is_host_name(record.name))
  Set.of(illegal.map(record => (record.name, record.data.kind()))).map(((name, kind)) => Warning {
    zone: zone.origin,
    name,
    kind,
    target: none,
    reason: :illegal_host_name,
  })
}

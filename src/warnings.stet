// Finds published records that can't work. It only reads finished files, so it can't change one.

import ./names { Name }
import ./records { Data, Kind }
import ./resolver { Answer, Resolver }
import ./serials { Snapshot }
import ./wire
import ./zone_files { ZoneFile }

pub table Reason         | advice: Str {
  target_is_alias        | "is an alias"
  target_without_address | "has no address"
  too_large              | "need over 65,535 bytes, which no DNS message can hold"
}

// `zone` publishes a record of this name and type that can't work. `target` is that record's own,
// and is none if the warning is about the whole set of records.
pub data Warning { zone: Name, name: Name, kind: Kind, target: Name?, reason: Reason }

pub Warning is Shown {
  fn text(self) -> Text {
    place = "{@name} in {@zone}"
    target = @target else return "the {@kind.mnemonic} records of {place} {@reason.advice}"
    "the {@kind.mnemonic} record of {place} has the target {target}, which {@reason.advice}"
  }
}

pub fn find(files: [ZoneFile]) -> List<Warning> {
  resolver = Resolver(files)
  files.flat_map(file => target_warnings(file.snapshot, resolver) + size_warnings(file.snapshot))
}

fn target_warnings(zone: Snapshot, resolver: Resolver) -> List<Warning> {
  zone.records.filter_map(record => {
    target = try judged_target(record.data)
    reason = try server_fault(resolver.look_up(target))
    Warning { zone: zone.origin, name: record.name, kind: record.data.kind(), target, reason }
  })
}

fn judged_target(data: Data) -> Name? {
  match data {
    :ns(server) => server
    :mx(mx) => mx.server
    :srv(srv) => srv.target
    :soa(_) | :address(_) | :cname(_) | :txt(_) | :ptr(_) => none
  }
}

fn server_fault(answer: Answer) -> Reason? {
  match answer {
    :alias(_) => :target_is_alias
    :other_records | :no_records => :target_without_address
    :address | :unknown => none
  }
}

fn size_warnings(zone: Snapshot) -> List<Warning> {
  wire.oversized_sets(zone.records).map(((name, kind)) => Warning {
    zone: zone.origin,
    name,
    kind,
    target: none,
    reason: :too_large,
  })
}

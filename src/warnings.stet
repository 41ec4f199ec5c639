// Finds published records that can't work. It only reads finished files, so it can't change one.

import ./chains { chain_ends, destination }
import ./names { Name }
import ./records { Data, Kind, Record }
import ./resolver { Answer, Resolver }
import ./serials { Snapshot }
import ./wire
import ./zone_files { ZoneFile }

pub table Reason         | advice: Str {
  circle                 | "leads into a circle of aliases"
  dead_end               | "leads to a name with no records"
  target_is_alias        | "is an alias"
  target_without_address | "has no address"
  too_large              | "need over 65,535 bytes, which no DNS message can hold"
}

// `zone` publishes a record of this name and type that can't work. `target` is that record's own,
// and is none if the warning is about the whole set of records.
pub data Warning { zone: Name, name: Name, kind: Kind, target: Name?, reason: Reason }

pub Warning is Shown {
  fn text(self) -> Text {
    place = "{@name} in {@zone}"
    target = @target else return "the {@kind.mnemonic} records of {place} {@reason.advice}"
    "the {@kind.mnemonic} record of {place} has the target {target}, which {@reason.advice}"
  }
}

pub fn find(files: [ZoneFile]) -> List<Warning> {
  judge = Judge(files)
  files.flat_map(file => judge.target_warnings(file.snapshot) + size_warnings(file.snapshot))
}

// `next` has each alias's target that's an alias in turn, if only by a wildcard, with its own
// target.
type Judge { resolver: Resolver, next: Map<Name, Name>, ends: Map<Name, Name> }

fn Judge.new(files: [ZoneFile]) -> Judge {
  resolver = Resolver(files)
  var next = Map<Name, Name>()
  for file in files {
    for record in file.snapshot.records {
      if record.data is :cname(target) and resolver.look_up(target) is :alias(onward) {
        next[target] = onward
      }
    }
  }

  ends = chain_ends(next)
  Judge { resolver, next, ends }
}

fn Judge.target_warnings(self, zone: Snapshot) -> List<Warning> {
  zone.records.filter_map(record => {
    target = try judged_target(record.data)
    kind = record.data.kind()
    fault = if kind == :cname { @alias_fault(record.name, target) } else { @server_fault(target) }
    Warning { zone: zone.origin, name: record.name, kind, target, reason: try fault }
  })
}

fn judged_target(data: Data) -> Name? {
  match data {
    :ns(target) | :cname(target) => target
    :mx(mx) => mx.server
    :srv(srv) => srv.target
    :soa(_) | :address(_) | :txt(_) | :ptr(_) => none
  }
}

fn Judge.alias_fault(self, name: Name, target: Name) -> Reason? {
  end = destination(target, @next, @ends) else return :circle

  // A classless delegation has an alias for every address, whether or not it's in use.
  is_reverse = name.absolute == "arpa." or name.absolute.ends_with(".arpa.")
  if not is_reverse and @resolver.look_up(end) is :no_records { :dead_end } else { none }
}

fn Judge.server_fault(self, target: Name) -> Reason? {
  match @resolver.look_up(target) {
    :alias(_) => :target_is_alias
    :other_records | :no_records => :target_without_address
    :address | :unknown => none
  }
}

fn size_warnings(zone: Snapshot) -> List<Warning> {
  wire.oversized_sets(zone.records).map(((name, kind)) => Warning {
    zone: zone.origin,
    name,
    kind,
    target: none,
    reason: :too_large,
  })
}

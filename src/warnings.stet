// Finds published records that can't work. It only reads finished files, so it can't change one.

part proofs/judging

import ./chains { chain_ends, destination }
import ./lookups { are_distinct, finds }
import ./names { Name }
import ./records { Data, Kind, Record, RecordType }
import ./resolver { Answer, Resolver }
import ./serials { Snapshot }
import ./warning_rules
import ./wire
import ./zone_files { ZoneFile }

pub table Reason         | advice: Str {
  circle                 | "leads into a circle of aliases"
  dead_end               | "leads to a name with no records"
  target_is_alias        | "is an alias"
  target_without_address | "has no address"
  too_large              | "need over 65,535 bytes, which no DNS message can hold"
  target_not_full_name   | "looks like an address or a short name, where a full name is needed"
  illegal_host_name      | "have a name that no host may have, with _ or /, or a label that begins or ends with -"
}

// `zone` publishes a record of this name and type that can't work. `target` is that record's own,
// and is none if the warning is about the whole set of records. `type_number` is none unless the
// kind is `other`.
pub data Warning {
  zone: Name,
  name: Name,
  kind: Kind,
  target: Name?,
  reason: Reason,
  type_number: u16? = none,
}

pub fn Warning.record_type(self) -> RecordType { RecordType { kind: @kind, number: @type_number } }

pub Warning is Shown {
  fn text(self) -> Text {
    place = "{@name} in {@zone}"
    target = @target else return "the {@record_type()} records of {place} {@reason.advice}"
    "the {@record_type()} record of {place} has the target {target}, which {@reason.advice}"
  }
}

pub fn find(files: [ZoneFile]) -> List<Warning> {
  claim if are_distinct(files) {
    every warning: Warning { result.has(warning) == warning_rules.is_true(warning, files) }
  }

  judge = Judge(files)
  files.flat_map(file => {
    zone = file.snapshot
    judge.target_warnings(zone) + size_warnings(zone) + host_name_warnings(zone)
  })
}

// `next` has each alias's target that's an alias in turn, if only by a wildcard, with its own
// target.
type Judge { resolver: Resolver, next: Map<Name, Name>, ends: Map<Name, Name> }
  claim are_ends(@ends, @next)
  claim if are_distinct(@resolver.files) { are_links(@next, @resolver.files) }

fn Judge.new(files: [ZoneFile]) -> Judge {
  claim result.resolver.files == files

  resolver = Resolver(files)
  var next = Map<Name, Name>()
  for done, file in files {
    invariant if are_distinct(files) { are_found(next, files) }
    invariant if are_distinct(files) {
      every earlier in files[..done] { has_links(next, earlier.snapshot.records, files) }
    }

    for at, record in file.snapshot.records {
      invariant if are_distinct(files) { are_found(next, files) }
      invariant if are_distinct(files) {
        every earlier in files[..done] { has_links(next, earlier.snapshot.records, files) }
      }

      invariant if are_distinct(files) { has_links(next, file.snapshot.records[..at], files) }

      if record.data is :cname(target) and resolver.look_up(target) is :alias(onward) {
        next[target] = onward
      }
    }
  }

  ends = chain_ends(next)
  Judge { resolver, next, ends }
}

fn Judge.target_warnings(self, zone: Snapshot) -> List<Warning> {
  spec files = @resolver.files
  claim if are_distinct(files) and any file in files { file.snapshot == zone } {
    every warning: Warning {
      result.has(warning) == warning_rules.is_about_target(warning, zone, files)
    }
  }

  zone.records.filter_map(record => {
    target = try judged_target(record.data)
    kind = record.data.kind()
    reason = if kind == :cname {
      @alias_reason(record.name, target)
    } else {
      @server_reason(target)
    }

    Warning { zone: zone.origin, name: record.name, kind, target, reason: try reason }
  })
}

fn judged_target(data: Data) -> Name? {
  match data {
    :ns(target) | :cname(target) => target
    :mx(mx) => mx.server
    :srv(srv) => srv.target
    :soa(_)
      | :address(_)
      | :txt(_)
      | :ptr(_)
      | :ds(_)
      | :sshfp(_)
      | :tlsa(_)
      | :caa(_)
      | :other(_) => none
  }
}

fn Judge.alias_reason(self, name: Name, target: Name) -> Reason? {
  spec files = @resolver.files
  claim if are_distinct(files) and is_target(target, files) {
    every reason: Reason {
      (result == reason) == warning_rules.is_reason_for_alias(reason, name, target, files)
    }
  }

  proof if are_distinct(files) and is_target(target, files) { ends_agree(self, target) }
  if @is_not_full_name(target) { return :target_not_full_name }
  end = destination(target, @next, @ends) else return :circle

  // A classless delegation has an alias for every address, whether or not it's in use.
  is_reverse = name.absolute == "arpa." or name.absolute.ends_with(".arpa.")
  if not is_reverse and @resolver.look_up(end) is :no_records { :dead_end } else { none }
}

fn Judge.server_reason(self, target: Name) -> Reason? {
  claim if are_distinct(@resolver.files) {
    every reason: Reason {
      (result == reason) == warning_rules.is_reason_for_server(reason, target, @resolver.files)
    }
  }

  if @is_not_full_name(target) { return :target_not_full_name }
  match @resolver.look_up(target) {
    :alias(_) => :target_is_alias
    :other_records | :no_records => :target_without_address
    :address | :unknown => none
  }
}

fn Judge.is_not_full_name(self, target: Name) -> Bool {
  claim result == warning_rules.is_not_full_name(target, @resolver.files)

  is_short_or_numeric(target) and not @resolver.holds(target)
}

// No top-level domain has only digits, so such a name was most likely meant as an address.
fn is_short_or_numeric(name: Name) -> Bool {
  claim result == warning_rules.is_short_or_numeric(name)

  if name.is_root() { return false }
  labels = name.absolute.bytes[..name.absolute.size - 1]
  dot = labels.find_last('.') else return true
  labels[dot + 1..].all(byte => byte.is_digit())
}

fn size_warnings(zone: Snapshot) -> List<Warning> {
  claim every warning: Warning {
    result.has(warning) == warning_rules.is_about_size(warning, zone)
  }

  wire.oversized_sets(zone.records).map(((name, record_type)) => Warning {
    zone: zone.origin,
    name,
    kind: record_type.kind,
    target: none,
    reason: :too_large,
    type_number: record_type.number,
  })
}

fn host_name_warnings(zone: Snapshot) -> List<Warning> {
  claim every warning: Warning {
    result.has(warning) == warning_rules.is_about_host_name(warning, zone)
  }

  illegal =
    zone.records.filter(record => record.data is :address(_) and not is_host_name(record.name))
  Set.of(illegal.map(record => (record.name, record.data.kind()))).map(((name, kind)) => Warning {
    zone: zone.origin,
    name,
    kind,
    target: none,
    reason: :illegal_host_name,
  })
}

// RFC 1123, section 2.1. A Name can't have any other byte that a host's mustn't, and a wildcard's *
// is allowed.
fn is_host_name(name: Name) -> Bool {
  claim result == warning_rules.is_host_name(name)

  text = name.absolute
  prove every at in 0..text.size - 1 {
    appears_at(text, ".-", at) == (text[at] == '.' and text[at + 1] == '-')
      and appears_at(text, "-.", at) == (text[at] == '-' and text[at + 1] == '.')
  }

  not (text.has('_')
    or text.has('/')
    or text.starts_with("-")
    or text.contains(".-")
    or text.contains("-."))
}

// Judges the targets of NS, MX, SRV and alias records.

part proofs/judging

import ./chains { chain_ends, destination }
import ./lookups { are_distinct, finds }
import ./names { Name }
import ./records { Data, Kind, Record }
import ./resolver { Resolver }
import ./serials { Snapshot }
import ./spellings { is_short_or_numeric }
import ./warning_rules
import ./warnings { Reason, Warning }
import ./zone_files { ZoneFile }

// A judge says why a record's target can't work, going by all of a build's files. It follows every
// chain of aliases once, as it's made, so that judging a record never walks along one.
pub type Judge {
  pub readonly resolver: Resolver,
  // Each alias's target that's an alias in turn, if only by a wildcard, with its own target.
  next: Map<Name, Name>,
  // Where the chain from each name in `next` ends. One that leads into a circle is left out.
  ends: Map<Name, Name>,
}
  claim are_ends(@ends, @next)
  claim if are_distinct(@resolver.files) { are_links(@next, @resolver.files) }

pub fn Judge.new(files: [ZoneFile]) -> Judge {
  claim result.resolver.files == files

  resolver = Resolver(files)
  var next = Map<Name, Name>()
  for done, file in files {
    invariant if are_distinct(files) { are_found(next, files) }
    invariant if are_distinct(files) {
      every earlier in files[..done] { has_links(next, earlier.snapshot.records, files) }
    }

    for at, record in file.snapshot.records {
      invariant if are_distinct(files) { are_found(next, files) }
      invariant if are_distinct(files) {
        every earlier in files[..done] { has_links(next, earlier.snapshot.records, files) }
      }

      invariant if are_distinct(files) { has_links(next, file.snapshot.records[..at], files) }

      if record.data is :cname(target) and resolver.look_up(target) is :alias(onward) {
        next[target] = onward
      }
    }
  }

  ends = chain_ends(next)
  Judge { resolver, next, ends }
}

pub fn Judge.target_warnings(self, zone: Snapshot) -> List<Warning> {
  spec files = @resolver.files
  claim if are_distinct(files) and any file in files { file.snapshot == zone } {
    every warning: Warning {
      result.has(warning) == warning_rules.is_about_target(warning, zone, files)
    }
  }

  zone.records.filter_map(record => {
    target = try judged_target(record.data)
    kind = record.data.kind()
    reason = try @reason_for(record.name, kind, target)
    Warning { zone: zone.origin, name: record.name, kind, target, reason }
  })
}

fn judged_target(data: Data) -> Name? {
  match data {
    :ns(target) | :cname(target) => target
    :mx(mx) => mx.server
    :srv(srv) => srv.target
    :soa(_)
      | :address(_)
      | :txt(_)
      | :ptr(_)
      | :ds(_)
      | :sshfp(_)
      | :tlsa(_)
      | :caa(_)
      | :other(_) => none
  }
}

fn Judge.reason_for(self, name: Name, kind: Kind, target: Name) -> Reason? {
  spec files = @resolver.files
  claim if are_distinct(files) and kind == :cname and is_target(target, files) {
    every reason: Reason {
      (result == reason) == warning_rules.is_reason_for_alias(reason, name, target, files)
    }
  }

  claim if are_distinct(files) and kind != :cname {
    every reason: Reason {
      (result == reason) == warning_rules.is_reason_for_server(reason, target, files)
    }
  }

  proof if are_distinct(files) and is_target(target, files) { ends_agree(self, target) }
  if @is_not_full_name(target) { return :target_not_full_name }
  if kind == :cname { @alias_reason(name, target) } else { @server_reason(target) }
}

fn Judge.is_not_full_name(self, target: Name) -> Bool {
  claim result == warning_rules.is_not_full_name(target, @resolver.files)

  is_short_or_numeric(target) and not @resolver.holds(target)
}

fn Judge.alias_reason(self, name: Name, target: Name) -> Reason? {
  end = destination(target, @next, @ends) else return :circle

  // A classless delegation has an alias for every address, whether or not it's in use.
  is_reverse = name.absolute == "arpa." or name.absolute.ends_with(".arpa.")
  if not is_reverse and @resolver.look_up(end) is :no_records { :dead_end } else { none }
}

fn Judge.server_reason(self, target: Name) -> Reason? {
  match @resolver.look_up(target) {
    :alias(_) => :target_is_alias
    :other_records | :no_records => :target_without_address
    :address | :unknown => none
  }
}

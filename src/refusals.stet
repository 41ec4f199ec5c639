// What has to be true of a plan for it to be refused with each problem. None of this is compiled.

import ./hex
import ./names { Name }
import ./plan { AddressRange, CaaEntry, DsEntry, OtherEntry, Plan, SshfpEntry, TlsaEntry, Zone }
import ./problems { BadRecord, Defect, Problem }
import ./records { Data, Kind, Record }
import ./rules { belongs_in, describes, encloses, has_home }
import ./serials { Snapshot }

pub spec fn is_justified(problem: Problem, plan: Plan, previous: [Snapshot]) -> Bool {
  match problem {
    :duplicate_snapshot(name) => previous.count(snapshot => snapshot.origin == name) > 1
    else => is_problem_of(problem, plan)
  }
}

pub spec fn is_problem_of(problem: Problem, plan: Plan) -> Bool {
  match problem {
    :duplicate_snapshot(_) => false
    :duplicate_zone(name) => plan.zones.count(zone => zone.origin == name) > 1
    :wildcard_zone(name) => name.is_wildcard()
      and ((any zone in plan.zones { zone.origin == name })
        or any it in plan.delegations { it.name == name })
    :no_servers(name) => (any zone in plan.zones { zone.origin == name and zone.servers.size == 0 })
      or any it in plan.delegations { it.name == name and it.servers.size == 0 }
    :no_addresses(name) => any host in plan.hosts { host.name == name and host.addresses.size == 0 }
    :outside_every_zone(name) => (any data: Data { describes(plan, name, data) })
      and every zone in plan.zones { not name.is_within(zone.origin) }
    :no_parent_zone(name) => (any it in plan.delegations { it.name == name })
      and every zone in plan.zones { zone.origin == name or not name.is_within(zone.origin) }
    :mismatched_servers(name) => (any it in plan.delegations { it.name == name })
      and any zone in plan.zones {
        zone.origin == name and not is_delegated_to_own_servers(zone, plan)
      }
    :server_without_address(server) => lacks_address(server, plan)
    :alias_conflict(name) => is_shared_with_alias(name, plan)
    :range_not_ipv4(_)
      | :backward_range(_)
      | :range_too_wide(_)
      | :range_name_too_long(_)
      | :overlapping_ranges(_, _) => is_range_problem(problem, plan.zones)
    :bad_record(bad) => is_bad_record(bad, plan)
    :ds_without_parent(name) => (any it in plan.ds_records { it.name == name })
      and every zone in plan.zones { zone.origin == name or not name.is_within(zone.origin) }
    :ds_without_delegation(name) => lacks_delegation(name, plan)
  }
}

// Whether none of the plan's records of this kind has a defect.
pub spec fn are_well_formed(kind: Kind, plan: Plan) -> Bool {
  every bad: BadRecord { bad.record_type.kind != kind or not is_bad_record(bad, plan) }
}

pub spec fn is_bad_record(bad: BadRecord, plan: Plan) -> Bool {
  BadRecord { name, record_type, index, defect } = bad
  match (record_type.kind, record_type.number) {
    (:caa, none) =>
      plan.caa_records.get(index) is some(it) and it.name == name and is_caa_defect(defect, it)
    (:sshfp, none) =>
      plan.sshfp_records.get(index) is some(it) and it.name == name and is_sshfp_defect(defect, it)
    (:tlsa, none) =>
      plan.tlsa_records.get(index) is some(it) and it.name == name and is_tlsa_defect(defect, it)
    (:ds, none) =>
      plan.ds_records.get(index) is some(it) and it.name == name and is_ds_defect(defect, it)
    (:other, some(number)) => plan.other_records.get(index) is some(it)
      and it.name == name
      and it.number == number
      and is_other_defect(defect, it)
    else => false
  }
}

pub spec fn is_caa_defect(defect: Defect, entry: CaaEntry) -> Bool {
  match defect {
    :bad_tag => not (1 <= entry.tag.size <= 15
      and every c in entry.tag.bytes { c is 'a'..='z' | 'A'..='Z' | '0'..='9' })
    :too_long => 2 + entry.tag.size + entry.value.size > 65_535
    else => false
  }
}

pub spec fn is_sshfp_defect(defect: Defect, entry: SshfpEntry) -> Bool {
  size: Int? = match entry.fingerprint_type {
    1 => 20
    2 => 32
    else => none
  }

  is_digest_defect(defect, entry.fingerprint, size, 2)
}

pub spec fn is_tlsa_defect(defect: Defect, entry: TlsaEntry) -> Bool {
  size: Int? = match entry.matching_type {
    1 => 32
    2 => 64
    else => none
  }

  is_digest_defect(defect, entry.data, size, 3)
}

pub spec fn is_ds_defect(defect: Defect, entry: DsEntry) -> Bool {
  size: Int? = match entry.digest_type {
    1 => 20
    2 => 32
    4 => 48
    else => none
  }

  is_digest_defect(defect, entry.digest, size, 4)
}

pub spec fn is_other_defect(defect: Defect, entry: OtherEntry) -> Bool {
  match defect {
    :reserved_type => entry.number is 0 | 39 | 41 | 46 | 47 | 50 | 128..=255 | 65_535
    :has_own_form(kind) => kind.number == entry.number
    :bad_hex => hex.read(entry.data) is none
    :too_long => hex.read(entry.data) is some(bytes) and bytes.size > 65_535
    else => false
  }
}

// `header_size` is how many bytes of the record's data come before the digest.
pub spec fn is_digest_defect(defect: Defect, text: Text, size: Int?, header_size: Int) -> Bool {
  bytes = hex.read(text) else return defect is :bad_hex
  match defect {
    :wrong_size(given, needed) => given == bytes.size and size == needed and given != needed
    :empty_digest => bytes.size == 0
    :too_long => header_size + bytes.size > 65_535
    else => false
  }
}

pub spec fn is_range_problem(problem: Problem, zones: [Zone]) -> Bool {
  if problem is :overlapping_ranges(name, other) {
    any i, a in zones {
      any j, b in zones {
        i != j and a.origin == name and b.origin == other and overlap(a, b)
      }
    }
  } else {
    any zone in zones {
      zone.range is some(range) and is_malformed(problem, zone.origin, range)
    }
  }
}

pub spec fn is_malformed(problem: Problem, origin: Name, range: AddressRange) -> Bool {
  (:v4(first), :v4(last)) = (range.first, range.last) else return problem == :range_not_ipv4(origin)
  digits = if last % 256 < 10 { 1 } else if last % 256 < 100 { 2 } else { 3 }
  match problem {
    :backward_range(name) => name == origin and last < first
    :range_too_wide(name) => name == origin and first - first % 256 != last - last % 256
    :range_name_too_long(name) => name == origin and digits + origin.absolute.size > 253
    else => false
  }
}

pub spec fn overlap(a: Zone, b: Zone) -> Bool {
  any address: u32 { holds(a, address) and holds(b, address) }
}

pub spec fn holds(zone: Zone, address: u32) -> Bool {
  zone.range is some(AddressRange { first: :v4(first), last: :v4(last) })
    and first <= address <= last
}

pub spec fn is_delegated_to_own_servers(zone: Zone, plan: Plan) -> Bool {
  every server: Name {
    zone.servers.has(server)
      == any it in plan.delegations { it.name == zone.origin and it.servers.has(server) }
  }
}

// Whether no host has an address for the server, though a zone that holds its name has to publish
// an NS record for it.
pub spec fn lacks_address(server: Name, plan: Plan) -> Bool {
  (every host in plan.hosts { host.name != server or host.addresses.size == 0 })
    and any zone in plan.zones {
      server.is_within(zone.origin) and any record: Record {
        record.data is :ns(target) and target == server and is_visible(record, zone, plan)
      }
    }
}

// Whether a DS record that isn't hidden has this name, and its zone has no delegation there.
pub spec fn lacks_delegation(name: Name, plan: Plan) -> Bool {
  any zone in plan.zones {
    (any ds: Record {
      ds.name == name and ds.data is :ds(_) and is_visible(ds, zone, plan)
    })
      and every ns: Record {
        if ns.name == name and ns.data is :ns(_) { not belongs_in(zone, plan, name, ns.data) }
      }
  }
}

// Whether an alias that isn't hidden has a rival for this name.
pub spec fn is_shared_with_alias(name: Name, plan: Plan) -> Bool {
  any alias: Record {
    alias.name == name
      and alias.data is :cname(_)
      and (any zone in plan.zones { is_visible(alias, zone, plan) })
      and has_rival(alias, plan)
  }
}

// Whether a zone, or a different record of the plan, has this record's name.
pub spec fn has_rival(record: Record, plan: Plan) -> Bool {
  (any zone in plan.zones { zone.origin == record.name })
    or any data: Data { data != record.data and describes(plan, record.name, data) }
}

// Whether the record belongs in the zone, and isn't beneath one of the zone's delegations.
pub spec fn is_visible(record: Record, zone: Zone, plan: Plan) -> Bool {
  belongs_in(zone, plan, record.name, record.data) and every ns: Record {
    if ns.data is :ns(_) and ns.name != zone.origin and belongs_in(zone, plan, ns.name, ns.data) {
      not encloses(ns.name, record.name, record.data)
    }
  }
}

// The terms in which `build`'s claims are stated. They speak only of the plan and of what's
// returned, and leave TTLs out. None of this is compiled.

import ./delegations { Hidden }
import ./hex
import ./names { Name }
import ./plan { Alias, Plan, Zone }
import ./records { Data, Record, is_listed }

// Whether the caller asked for this record in so many words.
pub spec fn describes(plan: Plan, name: Name, data: Data) -> Bool {
  match data {
    :soa(_) => false
    :ns(server) => any it in plan.delegations { it.name == name and it.servers.has(server) }
    :address(address) => any it in plan.hosts { it.name == name and it.addresses.has(address) }
    :cname(target) => any it in plan.aliases { it.name == name and it.target == target }
    :mx(mx) => any it in plan.mail_servers {
      it.domain == name and it.preference == mx.preference and it.server == mx.server
    }
    :srv(srv) => any it in plan.services {
      it.name == name
        and it.target == srv.target
        and it.port == srv.port
        and it.priority == srv.priority
        and it.weight == srv.weight
    }
    :txt(value) => any it in plan.texts { it.name == name and it.value == value }
    :ptr(target) => any it in plan.pointers { it.name == name and it.target == target }
    :ds(ds) => any it in plan.ds_records {
      it.name == name
        and it.key_tag == ds.key_tag
        and it.algorithm == ds.algorithm
        and it.digest_type == ds.digest_type
        and hex.read(it.digest) == ds.digest
    }
    :sshfp(sshfp) => any it in plan.sshfp_records {
      it.name == name
        and it.algorithm == sshfp.algorithm
        and it.fingerprint_type == sshfp.fingerprint_type
        and hex.read(it.fingerprint) == sshfp.fingerprint
    }
    :tlsa(tlsa) => any it in plan.tlsa_records {
      it.name == name
        and it.usage == tlsa.usage
        and it.selector == tlsa.selector
        and it.matching_type == tlsa.matching_type
        and hex.read(it.data) == tlsa.data
    }
    :caa(caa) => any it in plan.caa_records {
      it.name == name
        and it.flags == caa.flags
        and it.tag.lower_ascii() == caa.tag
        and it.value == caa.value
    }
    :other(other) => any it in plan.other_records {
      it.name == name and it.number == other.number and hex.read(it.data) == other.data
    }
  }
}

// Whether this is the zone's SOA record, or one of its own NS records.
pub spec fn is_own(zone: Zone, name: Name, data: Data) -> Bool {
  name == zone.origin and match data {
    :ns(server) => zone.servers.has(server)
    :soa(soa) => soa.primary == (zone.primary else zone.servers.first())
      and soa.contact == zone.contact
      and soa.timers == zone.timers
    else => false
  }
}

// Whether this record hands one of the plan's zones to one of its servers.
pub spec fn delegates_zone(plan: Plan, name: Name, data: Data) -> Bool {
  data is :ns(server)
    and any zone in plan.zones { zone.origin == name and zone.servers.has(server) }
}

// Whether a record is on the far side of a zone's boundary. The NS records that make a boundary are
// on its near side, and so are its DS records.
pub spec fn encloses(boundary: Name, name: Name, data: Data) -> Bool {
  name.is_within(boundary) and not (data is :ns(_) | :ds(_) and name == boundary)
}

// Whether no zone is closer to the record than `origin`.
pub spec fn is_home(origin: Name, zones: [Zone], name: Name, data: Data) -> Bool {
  encloses(origin, name, data) and every zone in zones {
    if encloses(zone.origin, name, data) { zone.origin.absolute.size <= origin.absolute.size }
  }
}

// Whether the zone has to publish or report this record.
pub spec fn belongs_in(zone: Zone, plan: Plan, name: Name, data: Data) -> Bool {
  is_own(zone, name, data)
    or ((describes(plan, name, data) or delegates_zone(plan, name, data))
      and is_home(zone.origin, plan.zones, name, data))
}

// Whether this could be a derived pointer. All that it says of the name is that it isn't an alias,
// unless its aliases disagree.
pub spec fn points_to_host(plan: Plan, name: Name, data: Data) -> Bool {
  data is :ptr(target)
    and (any host in plan.hosts { host.name == target and host.has_reverse })
    and every alias in plan.aliases { alias.name != name or is_disputed(alias, plan.aliases) }
}

pub spec fn is_disputed(alias: Alias, aliases: [Alias]) -> Bool {
  any other in aliases { other.name == alias.name and other.target != alias.target }
}

// Whether the zone may publish or report this record, other than as glue.
pub spec fn may_be_in(zone: Zone, plan: Plan, name: Name, data: Data) -> Bool {
  belongs_in(zone, plan, name, data)
    or (points_to_host(plan, name, data) and is_home(zone.origin, plan.zones, name, data))
}

pub spec fn has_home(zones: [Zone], name: Name, data: Data) -> Bool {
  any zone in zones { is_home(zone.origin, zones, name, data) }
}

pub spec fn is_outside(zones: [Zone], name: Name, data: Data) -> Bool {
  every zone in zones { not encloses(zone.origin, name, data) }
}

// Whether each record that the plan describes belongs in one of its zones.
pub spec fn has_homes(plan: Plan) -> Bool {
  every record: Record {
    if describes(plan, record.name, record.data) { has_home(plan.zones, record.name, record.data) }
  }
}

// Whether all that belongs in the zone is either published or reported.
pub spec fn loses_nothing(zone: Zone, plan: Plan, published: [Record], hidden: [Hidden]) -> Bool {
  every record: Record {
    if belongs_in(zone, plan, record.name, record.data) {
      is_listed(record, published) or is_reported(record, zone.origin, hidden)
    }
  }
}

pub spec fn is_reported(record: Record, origin: Name, hidden: [Hidden]) -> Bool {
  any report in hidden {
    report.zone == origin
      and report.record.name == record.name
      and report.record.data == record.data
  }
}

// Whether the report's record is beneath the delegation that it names, and that's published.
pub spec fn is_delegated_away(report: Hidden, published: [Record]) -> Bool {
  report.delegation != report.zone
    and encloses(report.delegation, report.record.name, report.record.data)
    and any record in published { record.data is :ns(_) and record.name == report.delegation }
}

// Whether the report is about a record of this zone that a delegation really hides.
pub spec fn is_true_report(report: Hidden, zone: Zone, plan: Plan, published: [Record]) -> Bool {
  report.zone == zone.origin
    and may_be_in(zone, plan, report.record.name, report.record.data)
    and is_delegated_away(report, published)
}

pub spec fn names_server(contents: [Record], server: Name) -> Bool {
  any record in contents { record.data is :ns(target) and target == server }
}

pub spec fn is_delegation_at(name: Name, origin: Name, contents: [Record]) -> Bool {
  name != origin and any ns in contents { ns.name == name and ns.data is :ns(_) }
}

// A delegation covers everything at or beneath its name, apart from its own NS and DS records.
pub spec fn is_covered(record: Record, origin: Name, contents: [Record]) -> Bool {
  any ns in contents {
    ns.data is :ns(_)
      and ns.name != origin
      and record.name.is_within(ns.name)
      and not (record.data is :ns(_) | :ds(_) and record.name == ns.name)
  }
}

// Whether this is an address that the plan gives for a server within the zone.
pub spec fn is_glue(record: Record, origin: Name, plan: Plan, contents: [Record]) -> Bool {
  record.data is :address(_)
    and record.name.is_within(origin)
    and describes(plan, record.name, record.data)
    and names_server(contents, record.name)
}

// Whether each server within the zone has an address there, and all those that the plan gives it.
pub spec fn has_all_glue(origin: Name, plan: Plan, published: [Record]) -> Bool {
  (every record: Record {
    if is_glue(record, origin, plan, published) { is_listed(record, published) }
  })
    and every record in published {
      if record.data is :ns(server) and server.is_within(origin) {
        any other in published { other.name == server and other.data is :address(_) }
      }
    }
}

// Whether each record is glue, or else comes from the plan and isn't beneath a delegation.
pub spec fn has_nothing_else(zone: Zone, plan: Plan, published: [Record]) -> Bool {
  every record in published {
    is_glue(record, zone.origin, plan, published)
      or (may_be_in(zone, plan, record.name, record.data)
        and not is_covered(record, zone.origin, published))
  }
}

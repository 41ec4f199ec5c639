// Assigns each of a plan's records to its zone.

import ./boundaries { closest_enclosing }
import ./delegations { needed_server }
import ./entries {
  Entry, address_entries, check_servers, delegation_entries, is_entered, plain_entries,
}
import ./names { Domains, Name }
import ./plan { Host, Plan, Zone }
import ./pointers { derived_pointers }
import ./problems { Problem }
import ./ranges { Ranges }
import ./record_checks { checked_entries }
import ./records { Data, Kind, Record, Seconds, Soa, is_listed }
import ./refusals
import ./rules

// A zone's records, before they're checked and sorted. `server_addresses` are those of the servers
// within the zone that its NS records name, which it may need as glue.
pub data Draft {
  default_ttl: Seconds,
  records: List<Record> = [],
  server_addresses: List<Record> = [],
}

// Returns a draft for each zone, by its origin.
pub fn assign(plan: Plan) -> Map<Name, Draft> fails Problem {
  spec planned = plan.zones.map(zone => zone.origin)

  claim if fails problem { refusals.is_problem_of(problem, plan) }
  claim if succeeds { result.keys() == planned }
  claim if succeeds {
    every zone in plan.zones { is_draft_of(zone, plan, result[zone.origin].records) }
  }

  claim if succeeds {
    every zone in plan.zones { has_server_addresses(result[zone.origin], zone.origin, plan) }
  }

  claim if succeeds { rules.has_homes(plan) }
  claim if succeeds {
    every kind: Kind { refusals.are_well_formed(kind, plan) }
  }

  claim if succeeds {
    every zone in plan.zones { zone.servers.size > 0 }
  }

  var drafts = start_drafts(plan)
  if place(edit drafts, plan.zones, described_entries(plan)) is some(name) {
    fail :outside_every_zone(name)
  }

  // Few callers hold the reverse zone for every address that they use, so the rest get no pointer.
  _ = place(edit drafts, plan.zones, derived_pointers(plan, Ranges(plan.zones)))
  if place(edit drafts, plan.zones, delegation_entries(plan)) is some(name) {
    fail :no_parent_zone(name)
  }

  // DS records are placed apart from the other checked kinds, since they need a refusal of their
  // own. One at a zone's origin may have no zone above it, though its name isn't outside them all.
  if place(edit drafts, plan.zones, checked_entries(:ds, plan)) is some(name) {
    fail :ds_without_parent(name)
  }

  hosts = plan.hosts.group_by(host => host.name)
  for at, zone in plan.zones {
    invariant drafts.keys() == planned
    invariant every done in plan.zones[..at] {
      has_server_addresses(drafts[done.origin], done.origin, plan)
    }

    invariant every other in plan.zones { is_draft_of(other, plan, drafts[other.origin].records) }

    drafts[zone.origin].find_server_addresses(zone.origin, hosts, proof_only(plan))
  }

  drafts
}

// Whether `contents` has all that belongs in the zone, and nothing else but derived pointers.
pub spec fn is_draft_of(zone: Zone, plan: Plan, contents: [Record]) -> Bool {
  (every record: Record {
    if rules.belongs_in(zone, plan, record.name, record.data) { is_listed(record, contents) }
  }) and every record in contents { rules.may_be_in(zone, plan, record.name, record.data) }
}

// Whether the draft has just the addresses that the plan gives for its servers within `origin`.
pub spec fn has_server_addresses(draft: Draft, origin: Name, plan: Plan) -> Bool {
  (every record: Record {
    if rules.is_glue(record, origin, plan, draft.records) {
      is_listed(record, draft.server_addresses)
    }
  })
    and every record in draft.server_addresses {
      rules.is_glue(record, origin, plan, draft.records)
    }
}

fn start_drafts(plan: Plan) -> Map<Name, Draft> fails Problem {
  spec planned = plan.zones.map(zone => zone.origin)

  claim if fails problem { refusals.is_problem_of(problem, plan) }
  claim if succeeds { result.keys() == planned }
  claim if succeeds {
    every zone in plan.zones {
      result.has(zone.origin) and is_start_of(zone, result[zone.origin].records)
    }
  }

  claim if succeeds {
    every zone in plan.zones { zone.servers.size > 0 }
  }

  var drafts = Map<Name, Draft>()
  for at, zone in plan.zones {
    invariant drafts.keys() == planned[..at]
    invariant every done in plan.zones[..at] {
      drafts.has(done.origin) and is_start_of(done, drafts[done.origin].records)
    }

    if drafts.has(zone.origin) { fail :duplicate_zone(zone.origin) }
    drafts[zone.origin] = start_draft(zone)
  }

  drafts
}

fn start_draft(zone: Zone) -> Draft fails Problem {
  claim if succeeds { is_start_of(zone, result.records) }

  check_servers(zone.origin, zone.servers)
  primary = zone.primary else zone.servers[0]
  soa = Soa { primary, contact: zone.contact, timers: zone.timers }
  own: List<Data> = zone.servers.map(server => Data.ns(server)) + [:soa(soa)]
  Draft {
    default_ttl: zone.ttl,
    records: own.map(data => Record { name: zone.origin, ttl: zone.ttl, data }),
  }
}

spec fn is_start_of(zone: Zone, contents: [Record]) -> Bool {
  every record: Record {
    is_listed(record, contents) == rules.is_own(zone, record.name, record.data)
  }
}

// Returns all that the plan describes, apart from its zones, delegations and DS records.
fn described_entries(plan: Plan) -> List<Entry> fails Problem {
  claim if fails problem { refusals.is_problem_of(problem, plan) }
  claim if succeeds {
    every entry in result {
      entry.data is not :ns(_) | :ds(_) and rules.describes(plan, entry.name, entry.data)
    }
  }

  claim if succeeds {
    every record: Record {
      if record.data is not :ns(_) | :ds(_) and rules.describes(plan, record.name, record.data) {
        is_entered(record.name, record.data, result)
      }
    }
  }

  claim if succeeds {
    every kind: Kind { kind is :ds or refusals.are_well_formed(kind, plan) }
  }

  plain_entries(plan)
    + checked_entries(:caa, plan)
    + checked_entries(:sshfp, plan)
    + checked_entries(:tlsa, plan)
    + checked_entries(:other, plan)
}

// Adds each entry to its zone's draft, and returns the name of the first that has no zone.
fn place(edit drafts: Map<Name, Draft>, zones: [Zone], take entries: List<Entry>) -> Name? {
  spec given = old entries

  proved require every zone in zones { drafts.has(zone.origin) }
  claim drafts.keys() == (old drafts).keys()
  claim every zone in zones {
    is_placed(
      given,
      zone.origin,
      zones,
      (old drafts)[zone.origin].records,
      drafts[zone.origin].records,
    )
  }

  claim if result is none {
    every entry in given { rules.has_home(zones, entry.name, entry.data) }
  }

  claim if result is some(name) {
    any entry in given {
      entry.name == name and rules.is_outside(zones, name, entry.data)
    }
  }

  origins = Domains(zones.map(zone => zone.origin))
  var stray: Name? = none
  for at, entry in take entries {
    invariant drafts.keys() == (old drafts).keys()
    invariant every zone in zones {
      is_placed(
        given[..at],
        zone.origin,
        zones,
        (old drafts)[zone.origin].records,
        drafts[zone.origin].records,
      )
    }

    invariant if stray is none {
      every done in given[..at] { rules.has_home(zones, done.name, done.data) }
    }

    invariant if stray is some(name) {
      any done in given {
        done.name == name and rules.is_outside(zones, name, done.data)
      }
    }

    if home_of(entry, origins, proof_only(zones)) is some(origin) {
      drafts[origin].add(entry)
    } else if stray is none {
      stray = entry.name
    }
  }

  stray
}

// Whether `after` is `before` with just the entries whose home is `origin`.
spec fn is_placed(
  entries: [Entry],
  origin: Name,
  zones: [Zone],
  before: [Record],
  after: [Record],
) -> Bool {
  every record: Record {
    is_listed(record, after)
      == (is_listed(record, before)
        or (is_entered(record.name, record.data, entries)
          and rules.is_home(origin, zones, record.name, record.data)))
  }
}

fn home_of(entry: Entry, origins: Domains, zones: ProofOnly<List<Zone>>) -> Name? {
  proved require every name: Name {
    origins.has(name) == any zone in zones { zone.origin == name }
  }

  claim if result is some(origin) { origins.has(origin) }
  claim every zone in zones {
    (result == zone.origin) == rules.is_home(zone.origin, zones, entry.name, entry.data)
  }

  claim (result is not none) == rules.has_home(zones, entry.name, entry.data)
  claim (result is none) == rules.is_outside(zones, entry.name, entry.data)

  closest_enclosing(origins, entry.name, entry.data)
}

fn Draft.add(edit self, take entry: Entry) { @records.push(entry.to_record(@default_ttl)) }

fn Draft.find_server_addresses(
  edit self,
  origin: Name,
  hosts: Map<Name, List<Host>>,
  plan: ProofOnly<Plan>,
) {
  proved require is_index_of(plan.hosts, hosts)
  claim @records == old @records
  claim has_server_addresses(self, origin, plan)

  found = address_entries(named_servers(origin, @records, hosts, proof_only(plan.hosts)))
  @server_addresses = found.map(entry => (copy entry).to_record(@default_ttl))
}

// Returns the hosts within `origin` that the NS records in `contents` name. Any number of zones may
// share a server, but it's within only a few of them, so no host is copied many times.
fn named_servers(
  origin: Name,
  contents: [Record],
  by_name: Map<Name, List<Host>>,
  hosts: ProofOnly<List<Host>>,
) -> List<Host> {
  proved require is_index_of(hosts, by_name)
  claim every host in hosts {
    if host.name.is_within(origin) and rules.names_server(contents, host.name) { result.has(host) }
  }

  claim every host in result {
    hosts.has(host) and host.name.is_within(origin) and rules.names_server(contents, host.name)
  }

  servers = Set.of(contents.filter_map(record => needed_server(record, origin)))
  servers.keys().flat_map(server => copy by_name.get(server) else [])
}

spec fn is_index_of(hosts: [Host], by_name: Map<Name, List<Host>>) -> Bool {
  (every host in hosts { by_name.get(host.name) is some(group) and group.has(host) })
    and every name, group in by_name {
      every host in group { host.name == name and hosts.has(host) }
    }
}

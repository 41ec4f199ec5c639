// Turns a plan into records, and assigns each to its zone.

import ./names { Domains, Name }
import ./plan { Alias, Delegation, Host, MailServer, Plan, Service, Zone }
import ./problems { Problem }
import ./records { Data, Mx, Record, Seconds, Soa, Srv, is_listed }
import ./rules

// A zone's records, before they're checked and sorted. `server_addresses` are those of the servers
// that its NS records name, which it may need as glue.
pub data Draft {
  default_ttl: Seconds,
  records: List<Record> = [],
  server_addresses: List<Record> = [],
}

// A record that has no zone yet, and so may have no TTL.
pub data Entry { name: Name, ttl: Seconds?, data: Data }

// Returns a draft for each zone, by its origin.
pub fn assign(plan: Plan) -> Map<Name, Draft> fails Problem {
  spec planned = plan.zones.map(zone => zone.origin)

  claim if succeeds { result.keys() == planned }
  claim if succeeds {
    every zone in plan.zones { is_draft_of(zone, plan, result[zone.origin].records) }
  }

  claim if succeeds { rules.has_homes(plan) }

  var drafts = start_drafts(plan.zones)
  if place(edit drafts, plan.zones, described_entries(plan)) is some(name) {
    fail :outside_every_zone(name)
  }

  // Few callers hold the reverse zone for every address that they use, so the rest get no pointer.
  _ = place(edit drafts, plan.zones, derived_pointers(plan))
  if place(edit drafts, plan.zones, delegation_entries(plan)) is some(name) {
    fail :no_parent_zone(name)
  }

  hosts = plan.hosts.group_by(host => host.name)
  for zone in plan.zones {
    invariant drafts.keys() == planned
    invariant every other in plan.zones { is_draft_of(other, plan, drafts[other.origin].records) }

    drafts[zone.origin].find_server_addresses(hosts)
  }

  drafts
}

// Whether `contents` has all that belongs in the zone, and nothing else but derived pointers.
pub spec fn is_draft_of(zone: Zone, plan: Plan, contents: [Record]) -> Bool {
  (every record: Record {
    if rules.belongs_in(zone, plan, record.name, record.data) { is_listed(record, contents) }
  }) and every record in contents { rules.may_be_in(zone, plan, record.name, record.data) }
}

spec fn is_entered(name: Name, data: Data, entries: [Entry]) -> Bool {
  any entry in entries { entry.name == name and entry.data == data }
}

fn Entry.to_record(take self, default_ttl: Seconds) -> Record {
  Entry { name, ttl, data } = take self
  Record { name, ttl: ttl else default_ttl, data }
}

fn Draft.add(edit self, take entry: Entry) { @records.push(entry.to_record(@default_ttl)) }

// Adds each entry to its zone's draft, and returns the name of the first that has no zone.
fn place(edit drafts: Map<Name, Draft>, zones: [Zone], take entries: List<Entry>) -> Name? {
  spec given = old entries

  proved require every zone in zones { drafts.has(zone.origin) }
  claim drafts.keys() == (old drafts).keys()
  claim every zone in zones {
    is_placed(
      given,
      zone.origin,
      zones,
      (old drafts)[zone.origin].records,
      drafts[zone.origin].records,
    )
  }

  claim if result is none {
    every entry in given { rules.has_home(zones, entry.name, entry.data) }
  }

  claim if result is some(name) {
    any entry in given {
      entry.name == name and not rules.has_home(zones, name, entry.data)
    }
  }

  origins = Domains(zones.map(zone => zone.origin))
  var stray: Name? = none
  for at, entry in take entries {
    invariant drafts.keys() == (old drafts).keys()
    invariant every zone in zones {
      is_placed(
        given[..at],
        zone.origin,
        zones,
        (old drafts)[zone.origin].records,
        drafts[zone.origin].records,
      )
    }

    invariant if stray is none {
      every done in given[..at] { rules.has_home(zones, done.name, done.data) }
    }

    invariant if stray is some(name) {
      any done in given {
        done.name == name and not rules.has_home(zones, name, done.data)
      }
    }

    if home_of(entry, origins, proof_only(zones)) is some(origin) {
      drafts[origin].add(entry)
    } else if stray is none {
      stray = entry.name
    }
  }

  stray
}

// Whether `after` is `before` with just the entries whose home is `origin`.
spec fn is_placed(
  entries: [Entry],
  origin: Name,
  zones: [Zone],
  before: [Record],
  after: [Record],
) -> Bool {
  every record: Record {
    is_listed(record, after)
      == (is_listed(record, before)
        or (is_entered(record.name, record.data, entries)
          and rules.is_home(origin, zones, record.name, record.data)))
  }
}

fn home_of(entry: Entry, origins: Domains, zones: ProofOnly<List<Zone>>) -> Name? {
  proved require every name: Name {
    origins.has(name) == any zone in zones { zone.origin == name }
  }

  claim if result is some(origin) { origins.has(origin) }
  claim every zone in zones {
    (result == zone.origin) == rules.is_home(zone.origin, zones, entry.name, entry.data)
  }

  claim (result is not none) == rules.has_home(zones, entry.name, entry.data)

  if entry.data is :ns(_) { origins.closest_above(entry.name) } else { origins.closest(entry.name) }
}

fn Draft.find_server_addresses(edit self, hosts: Map<Name, List<Host>>) fails Problem {
  servers = @records.filter_map(record => if record.data is :ns(server) { server } else { none })
  for server in Set.of(servers) {
    for host in hosts.get(server) else continue {
      for entry in take address_entries(host) {
        @server_addresses.push(entry.to_record(@default_ttl))
      }
    }
  }
}

fn start_drafts(zones: [Zone]) -> Map<Name, Draft> fails Problem {
  spec planned = zones.map(zone => zone.origin)

  claim if succeeds { result.keys() == planned }
  claim if succeeds {
    every zone in zones {
      result.has(zone.origin) and is_start_of(zone, result[zone.origin].records)
    }
  }

  var drafts = Map<Name, Draft>()
  for at, zone in zones {
    invariant drafts.keys() == planned[..at]
    invariant every done in zones[..at] {
      drafts.has(done.origin) and is_start_of(done, drafts[done.origin].records)
    }

    if drafts.has(zone.origin) { fail :duplicate_zone(zone.origin) }
    drafts[zone.origin] = start_draft(zone)
  }

  drafts
}

spec fn is_start_of(zone: Zone, contents: [Record]) -> Bool {
  every record: Record {
    is_listed(record, contents) == rules.is_own(zone, record.name, record.data)
  }
}

fn start_draft(zone: Zone) -> Draft fails Problem {
  claim if succeeds { is_start_of(zone, result.records) }

  check_servers(zone.origin, zone.servers)
  primary = zone.primary else zone.servers[0]
  soa = Soa { primary, contact: zone.contact, timers: zone.timers }
  own: List<Data> = zone.servers.map(server => Data.ns(server)) + [:soa(soa)]
  Draft {
    default_ttl: zone.ttl,
    records: own.map(data => Record { name: zone.origin, ttl: zone.ttl, data }),
  }
}

fn server_entries(delegation: Delegation) -> List<Entry> fails Problem {
  Delegation { name, servers, ttl } = delegation
  check_servers(name, servers)
  servers.map(server => Entry { name, ttl, data: :ns(server) })
}

fn check_servers(name: Name, servers: [Name]) fails Problem {
  if name.is_wildcard() { fail :wildcard_zone(name) }
  if servers.is_empty() { fail :no_servers(name) }
}

fn delegation_entries(plan: Plan) -> List<Entry> fails Problem {
  claim if succeeds {
    every record: Record {
      if record.data is :ns(_) and is_delegation(plan, record.name, record.data) {
        is_entered(record.name, record.data, result)
      }
    }
  }

  claim if succeeds {
    every entry in result {
      entry.data is :ns(_) and is_delegation(plan, entry.name, entry.data)
    }
  }

  delegations = plan.delegations + derived_delegations(plan)
  entries = delegations.flat_map(delegation => server_entries(delegation))
  prove every it in delegations {
    every server in it.servers { is_entered(it.name, :ns(server), entries) }
  }

  prove every it in delegations {
    every server in it.servers { is_delegation(plan, it.name, :ns(server)) }
  }

  prove every entry in entries {
    entry.data is :ns(server)
      and any it in delegations { it.name == entry.name and it.servers.has(server) }
  }

  prove every record: Record {
    if record.data is :ns(server) and is_delegation(plan, record.name, record.data) {
      any it in delegations { it.name == record.name and it.servers.has(server) }
    }
  }

  entries
}

spec fn is_delegation(plan: Plan, name: Name, data: Data) -> Bool {
  rules.describes(plan, name, data)
    or (rules.delegates_zone(plan, name, data)
      and any zone in plan.zones { rules.encloses(zone.origin, name, data) })
}

// Returns a delegation for each zone that's beneath another, unless the plan already has one.
fn derived_delegations(plan: Plan) -> List<Delegation> fails Problem {
  claim if succeeds {
    every it in result {
      any zone in plan.zones {
        it.name == zone.origin and it.servers == zone.servers and has_parent(zone, plan.zones)
      }
    }
  }

  claim if succeeds {
    every zone in plan.zones {
      if has_parent(zone, plan.zones) {
        every server in zone.servers {
          rules.describes(plan, zone.origin, :ns(server))
            or any it in result { it.name == zone.origin and it.servers == zone.servers }
        }
      }
    }
  }

  origins = Domains(plan.zones.map(zone => zone.origin))
  delegated_to = servers_by_name(plan.delegations)
  var derived = List<Delegation>()
  for zone in plan.zones {
    if delegated_to.get(zone.origin) is some(servers) {
      // Resolvers would be sent to servers that don't have the zone's records.
      if servers != Set.of(zone.servers) { fail :mismatched_servers(zone.origin) }
    } else if origins.closest_above(zone.origin) is not none {
      derived.push(Delegation { name: zone.origin, servers: zone.servers })
    }
  }

  derived
}

spec fn has_parent(zone: Zone, zones: [Zone]) -> Bool {
  any other in zones {
    zone.origin.is_within(other.origin) and zone.origin != other.origin
  }
}

fn servers_by_name(delegations: [Delegation]) -> Map<Name, Set<Name>> {
  claim every name: Name {
    result.has(name) == any it in delegations { it.name == name }
  }

  claim every name, servers in result {
    every server: Name {
      servers.has(server) == any it in delegations { it.name == name and it.servers.has(server) }
    }
  }

  var found = Map<Name, Set<Name>>()
  for at, delegation in delegations {
    invariant every name: Name {
      found.has(name) == any it in delegations[..at] { it.name == name }
    }

    invariant every name, servers in found {
      every server: Name {
        servers.has(server)
          == any it in delegations[..at] { it.name == name and it.servers.has(server) }
      }
    }

    found.get_or_insert(delegation.name, Set()).extend(delegation.servers)
  }

  found
}

fn described_entries(plan: Plan) -> List<Entry> fails Problem {
  claim if succeeds {
    every entry in result {
      entry.data is not :ns(_) and rules.describes(plan, entry.name, entry.data)
    }
  }

  claim if succeeds {
    every record: Record {
      if record.data is not :ns(_) and rules.describes(plan, record.name, record.data) {
        is_entered(record.name, record.data, result)
      }
    }
  }

  var entries = plan.hosts.flat_map(host => address_entries(host))
  entries += plan.aliases.map(it => Entry { name: it.name, ttl: it.ttl, data: :cname(it.target) })
  entries += plan.mail_servers.map(mail_entry)
  entries += plan.services.map(service_entry)
  entries += plan.texts.map(it => Entry { name: it.name, ttl: it.ttl, data: :txt(it.value) })
  entries += plan.pointers.map(it => Entry { name: it.name, ttl: it.ttl, data: :ptr(it.target) })
  prove every host in plan.hosts {
    every address in host.addresses { is_entered(host.name, :address(address), entries) }
  }

  prove every it in plan.aliases { is_entered(it.name, :cname(it.target), entries) }
  prove every it in plan.mail_servers { is_entered(it.domain, mail_entry(it).data, entries) }
  prove every it in plan.services { is_entered(it.name, service_entry(it).data, entries) }
  prove every it in plan.texts { is_entered(it.name, :txt(it.value), entries) }
  prove every it in plan.pointers { is_entered(it.name, :ptr(it.target), entries) }
  entries
}

fn mail_entry(mail: MailServer) -> Entry {
  mx = Mx { preference: mail.preference, server: mail.server }
  Entry { name: mail.domain, ttl: mail.ttl, data: :mx(mx) }
}

fn service_entry(service: Service) -> Entry {
  Service { name, target, port, priority, weight, ttl } = service
  Entry { name, ttl, data: :srv(Srv { priority, weight, port, target }) }
}

fn derived_pointers(plan: Plan) -> List<Entry> {
  claim every entry in result { rules.points_to_host(plan, entry.data) }

  alias_targets = agreed_targets(plan.aliases)
  overridden = Set.of(plan.pointers.map(pointer => pointer.name))
  var entries = List<Entry>()
  for host in plan.hosts {
    if not host.has_reverse or host.name.is_wildcard() { continue }

    for address in host.addresses {
      name = follow_aliases(Name.reverse_of(address), alias_targets) else continue
      if overridden.has(name) { continue }
      entries.push(Entry { name, ttl: host.ttl, data: :ptr(host.name) })
    }
  }

  entries
}

// Leaves out a name whose aliases disagree, since following one would make the files depend on the
// plan's order. Such a plan is refused unless they're hidden, and then the pointer is reported too.
fn agreed_targets(aliases: [Alias]) -> Map<Name, Name> {
  var targets = Map.of(aliases, alias => (alias.name, alias.target))
  for alias in aliases {
    if targets.get(alias.name) != alias.target { _ = targets.swap_remove(alias.name) }
  }

  targets
}

// In a classless delegation (RFC 2317) a reverse name is an alias, and its pointer belongs where
// that leads. Returns none if the aliases go round in a circle.
fn follow_aliases(take name: Name, alias_targets: Map<Name, Name>) -> Name? {
  var found = name
  for _ in 0..=alias_targets.size { found = alias_targets.get(found) else return found }
  none
}

fn address_entries(host: Host) -> List<Entry> fails Problem {
  if host.addresses.is_empty() { fail :no_addresses(host.name) }
  host.addresses.map(address => Entry { name: host.name, ttl: host.ttl, data: :address(address) })
}

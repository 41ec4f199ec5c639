// Turns a plan into records, and assigns each to its zone.

import ./names { Domains, Name }
import ./plan { Alias, Delegation, Host, Plan, Service, Zone }
import ./problems { Problem }
import ./records { Data, Mx, Record, Seconds, Soa, Srv }

// A zone's records, before they're checked and sorted. `server_addresses` are those of the servers
// that its NS records name, which it may need as glue.
pub data Draft {
  default_ttl: Seconds,
  records: List<Record> = [],
  server_addresses: List<Record> = [],
}

// A record that has no zone yet, and so may have no TTL.
pub data Entry { name: Name, ttl: Seconds?, data: Data }

// Returns a draft for each zone, by its origin.
pub fn assign(plan: Plan) -> Map<Name, Draft> fails Problem {
  spec planned = plan.zones.map(zone => zone.origin)

  claim if succeeds { result.keys() == planned }

  var drafts = Map<Name, Draft>()
  for at, zone in plan.zones {
    invariant drafts.keys() == planned[..at]

    if drafts.has(zone.origin) { fail :duplicate_zone(zone.origin) }
    drafts[zone.origin] = start_draft(zone)
  }

  origins = Domains(drafts.keys())
  for entry in described_entries(plan) {
    invariant drafts.keys() == planned

    origin = origins.closest(entry.name) else fail :outside_every_zone(entry.name)
    drafts[origin].add(entry)
  }

  // Few callers hold the reverse zone for every address that they use, so the rest get no pointer.
  for entry in derived_pointers(plan) {
    invariant drafts.keys() == planned

    if origins.closest(entry.name) is some(origin) { drafts[origin].add(entry) }
  }

  for delegation in plan.delegations + derived_delegations(plan, origins) {
    invariant drafts.keys() == planned

    parent = origins.closest_above(delegation.name) else fail :no_parent_zone(delegation.name)
    drafts[parent].add_servers(delegation.name, delegation.servers, delegation.ttl)
  }

  hosts = plan.hosts.group_by(host => host.name)
  for zone in plan.zones {
    invariant drafts.keys() == planned

    drafts[zone.origin].find_server_addresses(hosts)
  }

  drafts
}

fn Entry.to_record(take self, default_ttl: Seconds) -> Record {
  Entry { name, ttl, data } = take self
  Record { name, ttl: ttl else default_ttl, data }
}

fn Draft.add(edit self, take entry: Entry) { @records.push(entry.to_record(@default_ttl)) }

fn Draft.add_servers(edit self, name: Name, servers: [Name], ttl: Seconds?) fails Problem {
  if name.is_wildcard() { fail :wildcard_zone(name) }
  if servers.is_empty() { fail :no_servers(name) }
  for server in servers { @add(Entry { name, ttl, data: :ns(server) }) }
}

fn Draft.find_server_addresses(edit self, hosts: Map<Name, List<Host>>) fails Problem {
  servers = @records.filter_map(record => if record.data is :ns(server) { server } else { none })
  for server in Set.of(servers) {
    for host in hosts.get(server) else continue {
      for entry in take address_entries(host) {
        @server_addresses.push(entry.to_record(@default_ttl))
      }
    }
  }
}

fn start_draft(zone: Zone) -> Draft fails Problem {
  var draft = Draft { default_ttl: zone.ttl }
  draft.add_servers(zone.origin, zone.servers, ttl: none)
  primary = zone.primary else zone.servers[0]
  soa = Soa { primary, contact: zone.contact, timers: zone.timers }
  draft.add(Entry { name: zone.origin, ttl: none, data: :soa(soa) })
  draft
}

// Returns a delegation for each zone that's beneath another, unless the plan already has one.
fn derived_delegations(plan: Plan, origins: Domains) -> List<Delegation> fails Problem {
  var delegated_to = Map<Name, Set<Name>>()
  for delegation in plan.delegations {
    delegated_to.get_or_insert(delegation.name, Set()).extend(delegation.servers)
  }

  var derived = List<Delegation>()
  for zone in plan.zones {
    if delegated_to.get(zone.origin) is some(servers) {
      // Resolvers would be sent to servers that don't have the zone's records.
      if servers != Set.of(zone.servers) { fail :mismatched_servers(zone.origin) }
    } else if origins.closest_above(zone.origin) is not none {
      derived.push(Delegation { name: zone.origin, servers: zone.servers })
    }
  }

  derived
}

fn described_entries(plan: Plan) -> List<Entry> fails Problem {
  var entries = plan.hosts.flat_map(host => address_entries(host))
  for alias in plan.aliases {
    entries.push(Entry { name: alias.name, ttl: alias.ttl, data: :cname(alias.target) })
  }

  for mail in plan.mail_servers {
    mx = Mx { preference: mail.preference, server: mail.server }
    entries.push(Entry { name: mail.domain, ttl: mail.ttl, data: :mx(mx) })
  }

  for service in plan.services {
    Service { name, target, port, priority, weight, ttl } = service
    entries.push(Entry { name, ttl, data: :srv(Srv { priority, weight, port, target }) })
  }

  for text in plan.texts {
    entries.push(Entry { name: text.name, ttl: text.ttl, data: :txt(text.value) })
  }

  for pointer in plan.pointers {
    entries.push(Entry { name: pointer.name, ttl: pointer.ttl, data: :ptr(pointer.target) })
  }

  entries
}

fn derived_pointers(plan: Plan) -> List<Entry> {
  alias_targets = agreed_targets(plan.aliases)
  overridden = Set.of(plan.pointers.map(pointer => pointer.name))
  var entries = List<Entry>()
  for host in plan.hosts {
    if not host.has_reverse or host.name.is_wildcard() { continue }

    for address in host.addresses {
      name = follow_aliases(Name.reverse_of(address), alias_targets) else continue
      if overridden.has(name) { continue }
      entries.push(Entry { name, ttl: host.ttl, data: :ptr(host.name) })
    }
  }

  entries
}

// Leaves out a name whose aliases disagree, since following one would make the files depend on the
// plan's order. Such a plan is refused unless they're hidden, and then the pointer is reported too.
fn agreed_targets(aliases: [Alias]) -> Map<Name, Name> {
  var targets = Map.of(aliases, alias => (alias.name, alias.target))
  for alias in aliases {
    if targets.get(alias.name) != alias.target { _ = targets.swap_remove(alias.name) }
  }

  targets
}

// In a classless delegation (RFC 2317) a reverse name is an alias, and its pointer belongs where
// that leads. Returns none if the aliases go round in a circle.
fn follow_aliases(take name: Name, alias_targets: Map<Name, Name>) -> Name? {
  var found = name
  for _ in 0..=alias_targets.size { found = alias_targets.get(found) else return found }
  none
}

fn address_entries(host: Host) -> List<Entry> fails Problem {
  if host.addresses.is_empty() { fail :no_addresses(host.name) }
  host.addresses.map(address => Entry { name: host.name, ttl: host.ttl, data: :address(address) })
}

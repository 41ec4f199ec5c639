// Turns what a plan describes into records that have no zone yet.

import ./names { Domains, Name }
import ./plan { Delegation, Host, MailServer, Plan, Service, Zone }
import ./problems { Problem }
import ./records { Data, Kind, Mx, Record, Seconds, Srv }
import ./refusals
import ./rules

// A record that has no zone yet, and so may have no TTL.
pub data Entry { name: Name, ttl: Seconds?, data: Data }

pub fn Entry.to_record(take self, default_ttl: Seconds) -> Record {
  Entry { name, ttl, data } = take self
  Record { name, ttl: ttl else default_ttl, data }
}

pub spec fn is_entered(name: Name, data: Data, entries: [Entry]) -> Bool {
  any entry in entries { entry.name == name and entry.data == data }
}

// Whether `entries` has all that the plan describes of these kinds, and nothing else.
pub spec fn are_entries_of(kinds: [Kind], plan: Plan, entries: [Entry]) -> Bool {
  (every entry in entries {
    kinds.has(entry.data.kind()) and rules.describes(plan, entry.name, entry.data)
  })
    and every record: Record {
      if kinds.has(record.data.kind()) and rules.describes(plan, record.name, record.data) {
        is_entered(record.name, record.data, entries)
      }
    }
}

// Returns the entries whose fields have types that leave nothing to check.
pub fn plain_entries(plan: Plan) -> List<Entry> fails Problem {
  claim if fails problem { refusals.is_problem_of(problem, plan) }
  claim if succeeds {
    are_entries_of([:a, :aaaa, :cname, :mx, :srv, :txt, :ptr], plan, result)
  }

  if plan.hosts.first_where(host => host.addresses.is_empty()) is some(host) {
    fail :no_addresses(host.name)
  }

  var entries = address_entries(plan.hosts)
  entries += plan.aliases.map(it => Entry { name: it.name, ttl: it.ttl, data: :cname(it.target) })
  entries += plan.mail_servers.map(mail_entry)
  entries += plan.services.map(service_entry)
  entries += plan.texts.map(it => Entry { name: it.name, ttl: it.ttl, data: :txt(it.value) })
  entries += plan.pointers.map(it => Entry { name: it.name, ttl: it.ttl, data: :ptr(it.target) })
  entries
}

pub fn address_entries(hosts: [Host]) -> List<Entry> {
  claim every host in hosts {
    every address in host.addresses { is_entered(host.name, :address(address), result) }
  }

  claim every entry in result {
    entry.data is :address(address)
      and any host in hosts { host.name == entry.name and host.addresses.has(address) }
  }

  hosts.flat_map(host => host.addresses.map(address => Entry {
    name: host.name,
    ttl: host.ttl,
    data: :address(address),
  }))
}

fn mail_entry(mail: MailServer) -> Entry {
  mx = Mx { preference: mail.preference, server: mail.server }
  Entry { name: mail.domain, ttl: mail.ttl, data: :mx(mx) }
}

fn service_entry(service: Service) -> Entry {
  Service { name, target, port, priority, weight, ttl } = service
  Entry { name, ttl, data: :srv(Srv { priority, weight, port, target }) }
}

// Returns the NS records of the plan's delegations, and of its zones that are beneath another.
pub fn delegation_entries(plan: Plan) -> List<Entry> fails Problem {
  claim if fails problem { refusals.is_problem_of(problem, plan) }
  claim if succeeds {
    every record: Record {
      if record.data is :ns(_) and is_delegation(plan, record.name, record.data) {
        is_entered(record.name, record.data, result)
      }
    }
  }

  claim if succeeds {
    every entry in result {
      entry.data is :ns(_) and is_delegation(plan, entry.name, entry.data)
    }
  }

  delegations = plan.delegations + derived_delegations(plan)
  entries = delegations.flat_map(delegation => server_entries(delegation))
  prove every it in delegations {
    every server in it.servers { is_entered(it.name, :ns(server), entries) }
  }

  prove every record: Record {
    if record.data is :ns(server) and is_delegation(plan, record.name, record.data) {
      any it in delegations { it.name == record.name and it.servers.has(server) }
    }
  }

  entries
}

pub spec fn is_delegation(plan: Plan, name: Name, data: Data) -> Bool {
  rules.describes(plan, name, data)
    or (rules.delegates_zone(plan, name, data)
      and any zone in plan.zones { rules.encloses(zone.origin, name, data) })
}

fn server_entries(delegation: Delegation) -> List<Entry> fails Problem {
  Delegation { name, servers, ttl } = delegation
  check_servers(name, servers)
  servers.map(server => Entry { name, ttl, data: :ns(server) })
}

pub fn check_servers(name: Name, servers: [Name]) fails Problem {
  if name.is_wildcard() { fail :wildcard_zone(name) }
  if servers.is_empty() { fail :no_servers(name) }
}

// Returns a delegation for each zone that's beneath another, unless the plan already has one.
fn derived_delegations(plan: Plan) -> List<Delegation> fails Problem {
  claim if fails problem { refusals.is_problem_of(problem, plan) }
  claim if succeeds {
    every it in result {
      any zone in plan.zones {
        it.name == zone.origin and it.servers == zone.servers and has_parent(zone, plan.zones)
      }
    }
  }

  claim if succeeds {
    every zone in plan.zones {
      if has_parent(zone, plan.zones) {
        every server in zone.servers {
          rules.describes(plan, zone.origin, :ns(server))
            or any it in result { it.name == zone.origin and it.servers == zone.servers }
        }
      }
    }
  }

  origins = Domains(plan.zones.map(zone => zone.origin))
  delegated_to = servers_by_name(plan.delegations)
  var derived = List<Delegation>()
  for zone in plan.zones {
    if delegated_to.get(zone.origin) is some(servers) {
      // Resolvers would be sent to servers that don't have the zone's records.
      if servers != Set.of(zone.servers) { fail :mismatched_servers(zone.origin) }
    } else if origins.closest_above(zone.origin) is not none {
      derived.push(Delegation { name: zone.origin, servers: zone.servers })
    }
  }

  derived
}

spec fn has_parent(zone: Zone, zones: [Zone]) -> Bool {
  any other in zones {
    zone.origin.is_within(other.origin) and zone.origin != other.origin
  }
}

fn servers_by_name(delegations: [Delegation]) -> Map<Name, Set<Name>> {
  claim every name: Name {
    result.has(name) == any it in delegations { it.name == name }
  }

  claim every name, servers in result {
    every server: Name {
      servers.has(server) == any it in delegations { it.name == name and it.servers.has(server) }
    }
  }

  var found = Map<Name, Set<Name>>()
  for at, delegation in delegations {
    invariant every name: Name {
      found.has(name) == any it in delegations[..at] { it.name == name }
    }

    invariant every name, servers in found {
      every server: Name {
        servers.has(server)
          == any it in delegations[..at] { it.name == name and it.servers.has(server) }
      }
    }

    found.get_or_insert(delegation.name, Set()).extend(delegation.servers)
  }

  found
}

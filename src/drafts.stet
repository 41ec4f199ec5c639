// Turns a plan into records, and assigns each to its zone.

import ./names { Domains, Name }
import ./plan { Host, Plan, Service, Zone }
import ./problems { Problem }
import ./records { Data, Mx, Record, Seconds, Soa, Srv }

// A zone's records, before they're checked and sorted.
pub data Draft { default_ttl: Seconds, records: List<Record> }

// A record that has no zone yet, and so may have no TTL.
pub data Entry { name: Name, ttl: Seconds?, data: Data }

// Returns a draft for each zone, by its origin.
pub fn assign(plan: Plan) -> Map<Name, Draft> fails Problem {
  var drafts = Map<Name, Draft>()
  for zone in plan.zones {
    if drafts.has(zone.origin) { fail :duplicate_zone(zone.origin) }
    drafts[zone.origin] = start_draft(zone)
  }

  origins = Domains(drafts.keys())
  for entry in described_entries(plan) {
    origin = origins.closest(entry.name) else fail :outside_every_zone(entry.name)
    drafts[origin].add(entry)
  }

  drafts
}

fn Draft.add(edit self, take entry: Entry) {
  Entry { name, ttl, data } = take entry
  @records.push(Record { name, ttl: ttl else @default_ttl, data })
}

fn start_draft(zone: Zone) -> Draft fails Problem {
  if zone.origin.is_wildcard() { fail :wildcard_zone(zone.origin) }
  first_server = zone.servers.first() else fail :no_servers(zone.origin)
  soa = Soa { primary: zone.primary else first_server, contact: zone.contact, timers: zone.timers }

  var draft = Draft { default_ttl: zone.ttl, records: [] }
  draft.add(Entry { name: zone.origin, ttl: none, data: :soa(soa) })
  for server in zone.servers {
    draft.add(Entry { name: zone.origin, ttl: none, data: :ns(server) })
  }

  draft
}

fn described_entries(plan: Plan) -> List<Entry> fails Problem {
  var entries = plan.hosts.flat_map(host => address_entries(host))
  for alias in plan.aliases {
    entries.push(Entry { name: alias.name, ttl: alias.ttl, data: :cname(alias.target) })
  }

  for mail in plan.mail_servers {
    mx = Mx { preference: mail.preference, server: mail.server }
    entries.push(Entry { name: mail.domain, ttl: mail.ttl, data: :mx(mx) })
  }

  for service in plan.services {
    Service { name, target, port, priority, weight, ttl } = service
    entries.push(Entry { name, ttl, data: :srv(Srv { priority, weight, port, target }) })
  }

  for text in plan.texts {
    entries.push(Entry { name: text.name, ttl: text.ttl, data: :txt(text.value) })
  }

  entries
}

fn address_entries(host: Host) -> List<Entry> fails Problem {
  if host.addresses.is_empty() { fail :no_addresses(host.name) }
  host.addresses.map(address => Entry { name: host.name, ttl: host.ttl, data: :address(address) })
}

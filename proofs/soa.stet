// Shows that no delegation can hide a zone's SOA record.

part of zonefile

proof fn soa_is_published(plan: Plan, zone: Zone, contents: [Record], published: [Record]) {
  require zone.servers.size > 0, drafts.is_draft_of(zone, plan, contents)
  require every record in contents {
    if not rules.is_covered(record, zone.origin, contents) { records.is_listed(record, published) }
  }

  claim zone_files.has_soa(zone.origin, published)

  primary = zone.primary else zone.servers[0]
  soa = Soa { primary, contact: zone.contact, timers: zone.timers }
  prove records.is_listed(Record { name: zone.origin, ttl: 0, data: :soa(soa) }, contents)
}

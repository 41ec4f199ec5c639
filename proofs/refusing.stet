// Shows that what stops a zone's draft from being published is a problem that the plan really has.

part of zonefile

proof fn missing_glue_is_a_problem(plan: Plan, zone: Zone, draft: drafts.Draft) {
  require plan.zones.has(zone),
    drafts.is_draft_of(zone, plan, draft.records),
    drafts.has_server_addresses(draft, zone.origin, plan)
  claim every server: Name {
    if delegations.is_needed(server, zone.origin, draft.records)
        and not draft.server_addresses.any(address => address.name == server) {
      refusals.lacks_address(server, plan)
    }
  }

  uncovered_is_visible(plan, zone, draft.records)
  prove every host in plan.hosts {
    if host.name.is_within(zone.origin)
        and rules.names_server(draft.records, host.name)
        and host.addresses.size > 0 {
      draft.server_addresses.any(address => address.name == host.name)
    }
  } by {
    spec first = Record { name: host.name, ttl: 0, data: :address(host.addresses[0]) }
    prove rules.is_glue(first, zone.origin, plan, draft.records)
  }
}

proof fn conflict_is_a_problem(plan: Plan, zone: Zone, draft: drafts.Draft, published: [Record]) {
  require plan.zones.has(zone), drafts.is_draft_of(zone, plan, draft.records)
  require records.has_one_ttl_each(published), rules.has_nothing_else(zone, plan, published)
  require every record in published {
    record.data is :address(_)
      or (records.is_listed(record, draft.records)
        and not rules.is_covered(record, zone.origin, draft.records))
  }

  claim every name: Name {
    if zone_files.has_conflict_at(name, published) { refusals.is_shared_with_alias(name, plan) }
  }

  prove every alias in published {
    if alias.data is :cname(_)
        and any other in published { other.name == alias.name and other != alias } {
      refusals.has_rival(alias, plan)
    }
  } by {
    if published.first_where(other => other.name == alias.name and other != alias) is some(other) {
      neighbor_is_a_rival(plan, zone, alias, other.data)
    }
  }
}

proof fn lone_ds_is_a_problem(plan: Plan, zone: Zone, contents: [Record], published: [Record]) {
  require plan.zones.has(zone), drafts.is_draft_of(zone, plan, contents)
  require every record in published {
    record.data is :address(_)
      or (records.is_listed(record, contents)
        and not rules.is_covered(record, zone.origin, contents))
  }

  require every record in contents {
    if not rules.is_covered(record, zone.origin, contents) { records.is_listed(record, published) }
  }

  claim every name: Name {
    if zone_files.has_lone_ds_at(name, zone.origin, published) {
      refusals.lacks_delegation(name, plan)
    }
  }

  uncovered_is_visible(plan, zone, contents)
}

// A derived pointer is no rival, but it only has an alias's name if there's a second alias.
proof fn neighbor_is_a_rival(plan: Plan, zone: Zone, alias: Record, data: Data) {
  require plan.zones.has(zone),
    alias.data is :cname(_),
    rules.describes(plan, alias.name, alias.data),
    data != alias.data
  require rules.describes(plan, alias.name, data) or rules.may_be_in(zone, plan, alias.name, data)
  claim refusals.has_rival(alias, plan)

  prove every other in plan.aliases { rules.describes(plan, other.name, :cname(other.target)) }
}

proof fn uncovered_is_visible(plan: Plan, zone: Zone, contents: [Record]) {
  require drafts.is_draft_of(zone, plan, contents)
  claim every record in contents {
    if record.data is not :ptr(_) and not rules.is_covered(record, zone.origin, contents) {
      refusals.is_visible(record, zone, plan)
    }
  }
}

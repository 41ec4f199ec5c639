// Decides which of a zone's records are hidden beneath a delegation, and adds the addresses that
// its delegations depend on, which DNS calls glue.

import ./boundaries { closest_enclosing, delegated_names }
import ./names { Domains, Name }
import ./problems { Problem }
import ./records { Record, is_listed }
import ./rules { is_covered }

// A record that was left out of `zone`, since questions about its name go to the servers of
// `delegation`. It has no effect unless they publish it.
pub data Hidden { zone: Name, delegation: Name, record: Record }

pub Hidden is Shown {
  fn text(self) -> Text {
    "the {@record.data.record_type()} record of {@record.name} is left out of {@zone}, "
      + "since {@delegation} is delegated"
  }
}

pub data Outcome { published: List<Record>, hidden: List<Hidden> }

// `addresses` has what the plan knows of the name servers within `origin`, even in a zone beneath
// it.
pub fn apply(origin: Name, contents: [Record], addresses: [Record]) -> Outcome fails Problem {
  // It fails just when a server that's named within the zone has no address.
  claim fails == any record in contents {
    record.data is :ns(server)
      and server.is_within(origin)
      and not is_covered(record, origin, contents)
      and not addresses.any(address => address.name == server)
  }

  claim if fails problem {
    problem is :server_without_address(server)
      and is_needed(server, origin, contents)
      and not addresses.any(address => address.name == server)
  }

  claim if succeeds { records.has_one_ttl_each(result.published) }

  // Nothing that a delegation covers is published, apart from glue, and nothing is made up.
  claim if succeeds {
    every record in result.published {
      (is_listed(record, contents) and not is_covered(record, origin, contents))
        or (is_listed(record, addresses) and is_needed(record.name, origin, contents))
    }
  }

  claim if succeeds {
    every record in contents {
      if not is_covered(record, origin, contents) { is_listed(record, result.published) }
    }
  }

  // All of the glue is there.
  claim if succeeds {
    every address in addresses {
      if is_needed(address.name, origin, contents) { is_listed(address, result.published) }
    }
  }

  // Each record is published or reported, and only a covered one is reported.
  claim if succeeds {
    every record in contents {
      is_listed(record, result.published) or rules.is_reported(record, origin, result.hidden)
    }
  }

  claim if succeeds {
    every report in result.hidden { is_covered(report.record, origin, contents) }
  }

  claim if succeeds {
    every report in result.hidden {
      report.zone == origin
        and is_listed(report.record, contents)
        and rules.is_delegated_away(report, result.published)
    }
  }

  delegated = delegated_names(origin, contents)
  prove every record in contents {
    is_beneath(record, delegated) == is_covered(record, origin, contents)
  }

  visible = contents.filter(record => not is_beneath(record, delegated))
  prove every server: Name {
    (server.is_within(origin) and rules.names_server(visible, server))
      == is_needed(server, origin, contents)
  }

  glue = find_glue(origin, visible, addresses)
  is_glue = Set.of(glue)
  left_out = contents.filter(record => is_beneath(record, delegated) and not is_glue.has(record))
  published = records.tidy(visible + glue)
  prove every record in contents {
    if not is_covered(record, origin, contents) { is_listed(record, published) }
  }

  prove every boundary: Name {
    if is_outermost(boundary, delegated) {
      boundary != origin
        and any record in published { record.data is :ns(_) and record.name == boundary }
    }
  }

  reported = records.tidy(left_out)
  prove every record in reported {
    is_listed(record, contents)
      and is_covered(record, origin, contents)
      and is_beneath(record, delegated)
  }

  Outcome { published, hidden: report_all(origin, reported, delegated) }
}

fn report_all(origin: Name, left_out: [Record], delegated: Domains) -> List<Hidden> {
  claim every record in left_out { rules.is_reported(record, origin, result) }
  claim every report in result {
    report.zone == origin
      and left_out.has(report.record)
      and if is_beneath(report.record, delegated) {
        is_outermost(report.delegation, delegated)
          and rules.encloses(report.delegation, report.record.name, report.record.data)
      }
  }

  left_out.map(record => Hidden {
    zone: origin,
    delegation: outermost_delegation(record.name, delegated),
    record,
  })
}

spec fn is_outermost(boundary: Name, delegated: Domains) -> Bool {
  delegated.has(boundary) and every other: Name {
    if delegated.has(other) and boundary.is_within(other) { other == boundary }
  }
}

// A resolver can't look up a server's address in a zone that it needs that server to reach. So a
// zone gives the address of every server that's named within it. That includes one beneath a
// sibling delegation, since two delegations may each be served from inside the other (RFC 9471).
fn find_glue(origin: Name, visible: [Record], addresses: [Record]) -> List<Record> fails Problem {
  claim fails == any record in visible {
    record.data is :ns(server)
      and server.is_within(origin)
      and not addresses.any(address => address.name == server)
  }

  claim if fails problem {
    problem is :server_without_address(server)
      and server.is_within(origin)
      and rules.names_server(visible, server)
      and not addresses.any(address => address.name == server)
  }

  claim if succeeds {
    every glue in result {
      addresses.has(glue) and glue.name.is_within(origin) and rules.names_server(visible, glue.name)
    }
  }

  claim if succeeds {
    every address in addresses {
      if address.name.is_within(origin) and rules.names_server(visible, address.name) {
        result.has(address)
      }
    }
  }

  servers = visible.filter_map(record => needed_server(record, origin))
  known = Set.of(addresses.map(address => address.name))
  if servers.first_where(server => not known.has(server)) is some(server) {
    fail :server_without_address(server)
  }

  needed = Set.of(servers)
  addresses.filter(address => needed.has(address.name))
}

// Returns the server that an NS record names, if it's within the zone and so needs glue.
pub fn needed_server(record: Record, origin: Name) -> Name? {
  if record.data is :ns(server) and server.is_within(origin) { server } else { none }
}

// Whether `server` is named within the zone, and by an NS record that's in effect.
pub spec fn is_needed(server: Name, origin: Name, contents: [Record]) -> Bool {
  server.is_within(origin) and any record in contents {
    record.data is :ns(target) and target == server and not is_covered(record, origin, contents)
  }
}

fn is_beneath(record: Record, delegated: Domains) -> Bool {
  closest_enclosing(delegated, record.name, record.data) is not none
}

// A delegation beneath another is hidden too, so only the outermost one has any effect.
fn outermost_delegation(name: Name, delegated: Domains) -> Name {
  claim name.is_within(result) and (result == name or delegated.has(result))
  claim every boundary: Name {
    if delegated.has(boundary) and result.is_within(boundary) { boundary == result }
  }

  var found = name
  while delegated.closest_above(found) is some(above) {
    decreases found.absolute.size

    found = above
  }

  found
}

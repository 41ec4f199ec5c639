// Derives the PTR records that lead from addresses back to their hosts.

import ./chains { chain_ends, destination }
import ./entries { Entry }
import ./names { Name }
import ./plan { Alias, Plan }
import ./ranges { Ranges }
import ./rules

pub fn derived_pointers(plan: Plan, ranges: Ranges) -> List<Entry> {
  claim every entry in result { rules.points_to_host(plan, entry.name, entry.data) }

  alias_targets = agreed_targets(plan.aliases)
  ends = chain_ends(alias_targets)
  overridden = Set.of(plan.pointers.map(pointer => pointer.name))
  var entries = List<Entry>()
  for host in plan.hosts {
    if not host.has_reverse or host.name.is_wildcard() { continue }

    for address in host.addresses {
      // In a classless delegation (RFC 2317) a reverse name is an alias, and its pointer belongs
      // where that leads.
      name = destination(ranges.reverse_name(address), alias_targets, ends) else continue
      if overridden.has(name) { continue }
      entries.push(Entry { name, ttl: host.ttl, data: :ptr(host.name) })
    }
  }

  entries
}

// Leaves out a name whose aliases disagree, since following one would make the files depend on the
// plan's order. Such a plan is refused unless they're hidden, and then the pointer is reported too.
fn agreed_targets(aliases: [Alias]) -> Map<Name, Name> {
  claim every alias in aliases { result.has(alias.name) or rules.is_disputed(alias, aliases) }

  var targets = Map.of(aliases, alias => (alias.name, alias.target))
  for alias in aliases {
    invariant every name, target in targets {
      any it in aliases { it.name == name and it.target == target }
    }

    if targets.get(alias.name) != alias.target { _ = targets.swap_remove(alias.name) }
  }

  targets
}

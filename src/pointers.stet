// Derives the PTR records that lead from addresses back to their hosts.

import ./entries { Entry }
import ./names { Name }
import ./plan { Alias, Plan }
import ./ranges { Ranges }
import ./rules

pub fn derived_pointers(plan: Plan, ranges: Ranges) -> List<Entry> {
  claim every entry in result { rules.points_to_host(plan, entry.name, entry.data) }

  alias_targets = agreed_targets(plan.aliases)
  ends = chain_ends(alias_targets)
  overridden = Set.of(plan.pointers.map(pointer => pointer.name))
  var entries = List<Entry>()
  for host in plan.hosts {
    if not host.has_reverse or host.name.is_wildcard() { continue }

    for address in host.addresses {
      name = destination(ranges.reverse_name(address), alias_targets, ends) else continue
      if overridden.has(name) { continue }
      entries.push(Entry { name, ttl: host.ttl, data: :ptr(host.name) })
    }
  }

  entries
}

// Leaves out a name whose aliases disagree, since following one would make the files depend on the
// plan's order. Such a plan is refused unless they're hidden, and then the pointer is reported too.
fn agreed_targets(aliases: [Alias]) -> Map<Name, Name> {
  claim every alias in aliases { result.has(alias.name) or rules.is_disputed(alias, aliases) }

  var targets = Map.of(aliases, alias => (alias.name, alias.target))
  for alias in aliases {
    invariant every name, target in targets {
      any it in aliases { it.name == name and it.target == target }
    }

    if targets.get(alias.name) != alias.target { _ = targets.swap_remove(alias.name) }
  }

  targets
}

// In a classless delegation (RFC 2317) a reverse name is an alias, and its pointer belongs where
// that leads. Returns none if the name is an alias that has no end in `ends`.
fn destination(take name: Name, targets: Map<Name, Name>, ends: Map<Name, Name>) -> Name? {
  if targets.has(name) { ends.get(name) } else { name }
}

// Returns where each alias's chain ends, and leaves out those that lead into a circle. It follows
// each alias just once, however many chains run through it.
fn chain_ends(targets: Map<Name, Name>) -> Map<Name, Name> {
  claim every _, end in result { not targets.has(end) }

  // An alias ends where its target does.
  claim every name, target in targets {
    result.get(name) == if targets.has(target) { result.get(target) } else { target }
  }

  var unfollowed = copy targets, ends = Map<Name, Name>()
  for start, _ in targets {
    invariant every name, target in unfollowed {
      targets.get(name) == target and not ends.has(name) and _rest.has(name)
    }

    invariant every name, target in targets {
      unfollowed.has(name)
        or (not unfollowed.has(target)
          and ends.get(name) == if targets.has(target) { ends.get(target) } else { target })
    }

    spec before = unfollowed
    var chain = List<Name>(), name = copy start
    while unfollowed.swap_remove(name) is some(target) {
      decreases unfollowed.size
      invariant every link: Name {
        unfollowed.get(link) == if chain.has(link) { none } else { before.get(link) }
      }

      invariant every link in chain {
        before.get(link) is some(next) and (next == name or chain.has(next))
      }

      invariant name == start or chain.has(start)

      chain.push(name)
      name = target
    }

    // If it stopped at an alias, that's either in an earlier chain, or in this one and so a circle.
    end = destination(name, targets, ends) else continue
    spec earlier = ends
    for at, link in chain {
      invariant every other: Name {
        ends.get(other) == if chain[..at].has(other) { end } else { earlier.get(other) }
      }

      ends[link] = end
    }
  }

  ends
}

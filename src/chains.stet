// Follows chains of aliases to their ends.

import ./names { Name }

// Returns where a name leads, which is none if it's an alias that has no end in `ends`.
pub fn destination(take name: Name, targets: Map<Name, Name>, ends: Map<Name, Name>) -> Name? {
  if targets.has(name) { ends.get(name) } else { name }
}

// Returns where each alias's chain ends, and leaves out those that lead into a circle. It follows
// each alias just once, however many chains run through it.
pub fn chain_ends(targets: Map<Name, Name>) -> Map<Name, Name> {
  claim every _, end in result { not targets.has(end) }

  claim every name, end in result { leads_to(name, end, targets) }

  // An alias ends where its target does.
  claim every name, target in targets {
    result.get(name) == if targets.has(target) { result.get(target) } else { target }
  }

  var unfollowed = copy targets, ends = Map<Name, Name>()
  for start, _ in targets {
    invariant every name, target in unfollowed {
      targets.get(name) == target and not ends.has(name) and _rest.has(name)
    }

    invariant every name, target in targets {
      unfollowed.has(name)
        or (not unfollowed.has(target)
          and ends.get(name) == if targets.has(target) { ends.get(target) } else { target })
    }

    invariant every name, end in ends { leads_to(name, end, targets) }

    spec before = unfollowed
    var chain = List<Name>(), name = copy start
    while unfollowed.swap_remove(name) is some(target) {
      decreases unfollowed.size
      invariant every link: Name {
        unfollowed.get(link) == if chain.has(link) { none } else { before.get(link) }
      }

      invariant every link in chain {
        before.get(link) is some(next) and (next == name or chain.has(next))
      }

      invariant name == start or chain.has(start)
      invariant every link in chain {
        every end: Name {
          if leads_to(name, end, targets) { leads_to(link, end, targets) }
        }
      }

      proof one_step_more(name, target, targets)
      chain.push(name)
      name = target
    }

    prove targets.has(name) or leads_within(0, name, name, targets)

    // If it stopped at an alias, that's either in an earlier chain, or in this one and so a circle.
    end = destination(name, targets, ends) else continue
    spec earlier = ends
    for at, link in chain {
      invariant every other: Name {
        ends.get(other) == if chain[..at].has(other) { end } else { earlier.get(other) }
      }

      ends[link] = end
    }
  }

  ends
}

// A number of steps along a chain. Unlike an Int, it has no limit.
pub spec data Steps { count: Int }

// Whether following the aliases from `name` comes to a stop at `end`.
pub spec fn leads_to(name: Name, end: Name, targets: Map<Name, Name>) -> Bool {
  any steps: Steps { leads_within(steps.count, name, end, targets) }
}

pub spec fn leads_within(steps: Int, name: Name, end: Name, targets: Map<Name, Name>) -> Bool {
  decreases max(steps, 0)

  target = targets.get(name) else return name == end
  steps > 0 and leads_within(steps - 1, target, end, targets)
}

proof fn one_step_more(name: Name, target: Name, targets: Map<Name, Name>) {
  require targets.get(name) == target
  claim every end: Name {
    if leads_to(target, end, targets) { leads_to(name, end, targets) }
  }

  prove every end: Name {
    every steps: Steps {
      if leads_within(steps.count, target, end, targets) { leads_to(name, end, targets) }
    }
  } by {
    more = Steps { count: max(steps.count, 0) + 1 }
    prove if leads_within(steps.count, target, end, targets) {
      leads_within(more.count, name, end, targets)
    }
  }
}

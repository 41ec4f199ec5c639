// Follows chains of aliases to their ends.

import ./names { Name }

// Returns where a name leads, which is none if it's an alias that has no end in `ends`.
pub fn destination(take name: Name, targets: Map<Name, Name>, ends: Map<Name, Name>) -> Name? {
  if targets.has(name) { ends.get(name) } else { name }
}

// Returns where each alias's chain ends, and leaves out those that lead into a circle. It follows
// each alias just once, however many chains run through it.
pub fn chain_ends(targets: Map<Name, Name>) -> Map<Name, Name> {
  claim every _, end in result { not targets.has(end) }

  // An alias ends where its target does.
  claim every name, target in targets {
    result.get(name) == if targets.has(target) { result.get(target) } else { target }
  }

  var unfollowed = copy targets, ends = Map<Name, Name>()
  for start, _ in targets {
    invariant every name, target in unfollowed {
      targets.get(name) == target and not ends.has(name) and _rest.has(name)
    }

    invariant every name, target in targets {
      unfollowed.has(name)
        or (not unfollowed.has(target)
          and ends.get(name) == if targets.has(target) { ends.get(target) } else { target })
    }

    spec before = unfollowed
    var chain = List<Name>(), name = copy start
    while unfollowed.swap_remove(name) is some(target) {
      decreases unfollowed.size
      invariant every link: Name {
        unfollowed.get(link) == if chain.has(link) { none } else { before.get(link) }
      }

      invariant every link in chain {
        before.get(link) is some(next) and (next == name or chain.has(next))
      }

      invariant name == start or chain.has(start)

      chain.push(name)
      name = target
    }

    // If it stopped at an alias, that's either in an earlier chain, or in this one and so a circle.
    end = destination(name, targets, ends) else continue
    spec earlier = ends
    for at, link in chain {
      invariant every other: Name {
        ends.get(other) == if chain[..at].has(other) { end } else { earlier.get(other) }
      }

      ends[link] = end
    }
  }

  ends
}

// Where one zone ends and another begins. A boundary is a name: a zone's own origin, or one that it
// delegates by having NS records there. The RFCs call it a zone cut.

import ./names { Domains, Name }
import ./records { Data, Record }
import ./rules

// Returns the names that the zone `origin` delegates, even those beneath another of them.
pub fn delegated_names(origin: Name, contents: [Record]) -> Domains {
  claim every name: Name {
    result.has(name) == rules.is_delegation_at(name, origin, contents)
  }

  Domains(contents.filter_map(record => {
    if record.data is :ns(_) and record.name != origin { record.name } else { none }
  }))
}

// Returns the closest of the boundaries that has this record on its far side. The NS and DS records
// at a boundary's own name are on its near side, since they belong to the zone above.
pub fn closest_enclosing(boundaries: Domains, name: Name, data: Data) -> Name? {
  if data is :ns(_) | :ds(_) { boundaries.closest_above(name) } else { boundaries.closest(name) }
}

// Decides which of a zone's records are published, and which are hidden beneath a delegation.

import ./names { Domains, Name }
import ./records { Record }

// A record that was left out of `zone`, since questions about its name go to the servers of
// `delegation`. It has no effect unless they publish it.
pub data Hidden { zone: Name, delegation: Name, record: Record }

pub Hidden is Shown {
  fn text(self) -> Text {
    "the {@record.data.kind().mnemonic} record of {@record.name} is left out of {@zone}, "
      + "since {@delegation} is delegated"
  }
}

pub data Outcome { published: List<Record>, hidden: List<Hidden> }

pub fn apply(origin: Name, contents: [Record]) -> Outcome {
  claim result.published == contents.filter(record => not is_covered(record, origin, contents))
  claim result.hidden.map(report => report.record)
    == contents.filter(record => is_covered(record, origin, contents))

  cuts = Domains(contents.filter(record => delegates(record, origin)).map(record => record.name))
  var outcome = Outcome { published: [], hidden: [] }
  for at, record in contents {
    invariant outcome.published
      == contents[..at].filter(done => not is_covered(done, origin, contents))
    invariant outcome.hidden.map(report => report.record)
      == contents[..at].filter(done => is_covered(done, origin, contents))

    covering = covering_cut(record, cuts)
    prove (covering is not none) == is_covered(record, origin, contents)
    if covering is some(cut) {
      outcome.hidden.push(Hidden { zone: origin, delegation: outermost(cut, cuts), record })
    } else {
      outcome.published.push(record)
    }
  }

  outcome
}

// A delegation covers everything at or beneath its name, apart from its own NS records.
pub spec fn is_covered(record: Record, origin: Name, contents: [Record]) -> Bool {
  any cut in contents {
    cut.data is :ns(_)
      and cut.name != origin
      and record.name.is_within(cut.name)
      and not (record.data is :ns(_) and record.name == cut.name)
  }
}

fn delegates(record: Record, origin: Name) -> Bool {
  record.data is :ns(_) and record.name != origin
}

fn covering_cut(record: Record, cuts: Domains) -> Name? {
  if record.data is :ns(_) { cuts.closest_above(record.name) } else { cuts.closest(record.name) }
}

// A delegation beneath another is hidden too, so only the outermost one has any effect.
fn outermost(cut: Name, cuts: Domains) -> Name {
  var found = cut
  while cuts.closest_above(found) is some(above) {
    decreases found.absolute.size

    found = above
  }

  found
}

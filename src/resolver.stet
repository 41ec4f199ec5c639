// Looks names up in a build's files, as a resolver would (RFC 1034, section 4.3.2, and RFC 4592).

import ./delegations { delegates }
import ./names { Domains, Name }
import ./serials { Snapshot }
import ./zone_files { ZoneFile }

// What a name has, or what a wildcard gives it. It's `unknown` if the files don't answer for it.
pub type Answer = unknown | alias(Name) | address | other_records | no_records

pub type Resolver { origins: Domains, zones: Map<Name, Index> }

pub fn Resolver.new(files: [ZoneFile]) -> Resolver {
  Resolver {
    origins: Domains(files.map(file => file.snapshot.origin)),
    zones: Map.of(files, file => (file.snapshot.origin, Index(file.snapshot))),
  }
}

pub fn Resolver.look_up(self, name: Name) -> Answer {
  // As a target, the root means that there's no such service (RFC 2782 and RFC 7505).
  if name.is_root() { return :unknown }

  origin = @origins.closest(name) else return :unknown
  @zones[origin].look_up(name)
}

// One zone's names, by their text. A name is `existing` if it has records or names beneath it.
type Index { cuts: Domains, existing: Set<Str>, answers: Map<Str, Answer> }

fn Index.new(zone: Snapshot) -> Index {
  cuts = zone.records.filter(record => delegates(record, zone.origin))
  var existing = Set<Str>(), answers = Map<Str, Answer>()
  for record in zone.records {
    existing.extend(record.name.enclosing_domains())
    edit answer = answers.get_or_insert(record.name.absolute, :other_records)
    if record.data is :cname(target) { answer = :alias(target) }
    if record.data is :address(_) { answer = :address }
  }

  Index { cuts: Domains(cuts.map(record => record.name)), existing, answers }
}

fn Index.look_up(self, name: Name) -> Answer {
  if @cuts.closest(name) is not none { return :unknown }

  // A name that doesn't exist is answered by the wildcard of the closest one above it that does.
  var encloser = name
  while not @existing.has(encloser.absolute) { encloser = encloser.parent() else break }

  source = if encloser == name { name.absolute } else { encloser.wildcard_text() }
  @answers.get(source) else :no_records
}

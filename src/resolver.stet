// Looks names up in a build's files, as a resolver would (RFC 1034, section 4.3.2, and RFC 4592).

import ./boundaries { delegated_names }
import ./lookups { exists, finds, is_delegated, zone_gives }
import ./names { Domains, Name }
import ./records { Data, Record }
import ./rules
import ./serials { Snapshot }
import ./zone_files { ZoneFile }

// What a name has, or what a wildcard gives it. It's `unknown` if the files don't answer for it.
pub type Answer = unknown | alias(Name) | address | other_records | no_records

pub spec fn is_answer(answer: Answer, name: Name, files: [ZoneFile]) -> Bool {
  (answer is :unknown) == not lookups.is_judged(name, files)
    and (every data: Data {
      if finds(data, name, files) { allows(answer, data) }
    })
    and (answer is :unknown | :no_records
      or any data: Data { finds(data, name, files) and shows(answer, data) })
}

// Whether a name with this answer may have this data.
pub spec fn allows(answer: Answer, data: Data) -> Bool {
  match data {
    :cname(target) => answer == :alias(target)
    :address(_) => answer is :address
    else => answer is :address | :other_records
  }
}

// Whether this data is grounds for the answer.
pub spec fn shows(answer: Answer, data: Data) -> Bool {
  match answer {
    :alias(target) => data == :cname(target)
    :address => data is :address(_)
    :other_records => true
    :unknown | :no_records => false
  }
}

pub type Resolver {
  origins: Domains,
  zones: Map<Name, Index>,
  pub readonly files: ProofOnly<List<ZoneFile>>,
}
  claim every name: Name {
    @origins.has(name) == any file in @files { file.snapshot.origin == name }
  }
  claim if lookups.are_distinct(@files) {
    every file in @files {
      @zones.get(file.snapshot.origin) is some(index) and index.zone == file.snapshot
    }
  }

pub fn Resolver.new(files: [ZoneFile]) -> Resolver {
  claim result.files == files

  Resolver {
    origins: Domains(files.map(file => file.snapshot.origin)),
    zones: Map.of(files, file => (file.snapshot.origin, Index(file))),
    files: proof_only(files),
  }
}

pub fn Resolver.look_up(self, name: Name) -> Answer {
  claim if lookups.are_distinct(@files) { is_answer(result, name, @files) }

  // As a target, the root means that there's no such service (RFC 2782 and RFC 7505).
  if name.is_root() { return :unknown }

  origin = @origins.closest(name) else return :unknown
  index = @zones.get(origin) else panic("each origin has an index")
  index.look_up(name)
}

// Whether any of the zones holds the name, even beneath a delegation.
pub fn Resolver.holds(self, name: Name) -> Bool {
  claim result == any file in @files { name.is_within(file.snapshot.origin) }

  @origins.closest(name) is not none
}

// One zone's names, by their text. A name is `existing` if it has records or names beneath it.
type Index {
  delegated: Domains,
  existing: Set<Str>,
  answers: Map<Str, Answer>,
  zone: ProofOnly<Snapshot>,
}
  claim every name: Name {
    @delegated.has(name) == rules.is_delegation_at(name, @zone.origin, @zone.records)
  }
  claim every name: Name { @existing.has(name.absolute) == exists(name, @zone) }
  claim are_answers(@answers, @zone.records)

spec fn are_answers(answers: Map<Str, Answer>, contents: [Record]) -> Bool {
  (every record in contents {
    answers.get(record.name.absolute) is some(answer) and allows(answer, record.data)
  })
    and every text, answer in answers {
      any record in contents { record.name.absolute == text and shows(answer, record.data) }
    }
}

fn Index.new(file: ZoneFile) -> Index {
  claim result.zone == file.snapshot

  zone = file.snapshot
  var existing = Set<Str>(), answers = Map<Str, Answer>()
  for at, record in zone.records {
    invariant every name: Name {
      existing.has(name.absolute) == any done in zone.records[..at] { done.name.is_within(name) }
    }

    invariant are_answers(answers, zone.records[..at])

    existing.extend(record.name.enclosing_domains())
    edit answer = answers.get_or_insert(record.name.absolute, :other_records)
    if record.data is :cname(target) { answer = :alias(target) }
    if record.data is :address(_) { answer = :address }
  }

  Index {
    delegated: delegated_names(zone.origin, zone.records),
    existing,
    answers,
    zone: proof_only(zone),
  }
}

fn Index.look_up(self, name: Name) -> Answer {
  claim (result is :unknown) == is_delegated(name, @zone)
  claim if result is not :unknown {
    every data: Data {
      if zone_gives(data, name, @zone) { allows(result, data) }
    }
  }

  claim result is :unknown | :no_records
    or any data: Data { zone_gives(data, name, @zone) and shows(result, data) }

  if @delegated.closest(name) is not none { return :unknown }

  source = @source_of(name)
  @answers.get(source) else :no_records
}

// A name that doesn't exist is answered by the wildcard of the closest one above it that does.
fn Index.source_of(self, name: Name) -> Text {
  claim every record in @zone.records {
    (record.name.absolute == result) == lookups.matches(record.name, name, @zone)
  }

  if @existing.has(name.absolute) { return name.absolute }

  var encloser = name
  while not @existing.has(encloser.absolute) {
    decreases encloser.absolute.size
    invariant name.is_within(encloser)
    invariant every other: Name {
      if name.is_within(other) and exists(other, @zone) { encloser.is_within(other) }
    }

    encloser = encloser.parent() else break
  }

  encloser.wildcard_text()
}

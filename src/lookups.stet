// What a resolver finds for a name in a build's files. None of this is compiled.

import ./names { Name }
import ./records { Data, Record }
import ./serials { Snapshot }
import ./zone_files { ZoneFile }

// A build returns just one file for each zone.
pub spec fn are_distinct(files: [ZoneFile]) -> Bool {
  every i, a in files {
    every j, b in files {
      if a.snapshot.origin == b.snapshot.origin { i == j }
    }
  }
}

// Whether this is the closest zone that holds the name, and it doesn't delegate it.
pub spec fn answers_for(zone: Snapshot, name: Name, files: [ZoneFile]) -> Bool {
  name.absolute != "."
    and name.is_within(zone.origin)
    and not is_delegated(name, zone)
    and every file in files {
      if name.is_within(file.snapshot.origin) {
        file.snapshot.origin.absolute.size <= zone.origin.absolute.size
      }
    }
}

pub spec fn is_delegated(name: Name, zone: Snapshot) -> Bool {
  any ns in zone.records {
    ns.data is :ns(_) and ns.name != zone.origin and name.is_within(ns.name)
  }
}

// A name exists if it has records, or a name beneath it does (RFC 4592, section 2.2).
pub spec fn exists(name: Name, zone: Snapshot) -> Bool {
  any record in zone.records { record.name.is_within(name) }
}

pub spec fn is_closest_encloser(encloser: Name, name: Name, zone: Snapshot) -> Bool {
  name.is_within(encloser) and exists(encloser, zone) and every other: Name {
    if name.is_within(other) and exists(other, zone) {
      other.absolute.size <= encloser.absolute.size
    }
  }
}

// Whether the records of `owner` are the zone's answer for the name (RFC 4592, section 3.3.1).
pub spec fn matches(owner: Name, name: Name, zone: Snapshot) -> Bool {
  if exists(name, zone) { return owner == name }

  any encloser: Name {
    is_closest_encloser(encloser, name, zone)
      and owner.absolute == if encloser.absolute == "." { "*." } else { "*." + encloser.absolute }
  }
}

pub spec fn is_judged(name: Name, files: [ZoneFile]) -> Bool {
  any file in files { answers_for(file.snapshot, name, files) }
}

pub spec fn zone_gives(data: Data, name: Name, zone: Snapshot) -> Bool {
  any record in zone.records { record.data == data and matches(record.name, name, zone) }
}

// Whether a resolver that asks for the name is given this data.
pub spec fn finds(data: Data, name: Name, files: [ZoneFile]) -> Bool {
  any file in files {
    answers_for(file.snapshot, name, files) and zone_gives(data, name, file.snapshot)
  }
}

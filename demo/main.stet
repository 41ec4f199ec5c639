// Publishes a plan as zone files: demo PLAN.json FOLDER [YYYY-MM-DD]
//
// Each zone's snapshot is kept in the folder, beside its file. So a second run with the same plan
// changes no serial, and a zone that leaves the plan and comes back carries on from its last one.

import io
import json
import system
import zonefile { Name, Plan, SerialDate, Snapshot, ZoneFile }
import ./snapshot_files { max_zone_name_size }
import ./soa

// A plan or a snapshot that can't be decoded. A json.Error doesn't say which file it's about.
data DamagedFile { path: Path, cause: json.Error }

DamagedFile is Shown {
  fn text(self) -> LogLine { "{@path}: {@cause}" }
}

data LongZoneName { origin: Name }

LongZoneName is Shown {
  fn text(self) -> Text {
    "the zone {@origin} has a name of over {max_zone_name_size} bytes, which is too long for its files"
  }
}

// A zone file that the demo didn't write, or whose snapshot has been lost.
data NoSnapshot { origin: Name, first_serial: u32 }

NoSnapshot is Shown {
  fn text(self) -> Text {
    "{@origin.zone_file_name()} has no snapshot, "
      + "so its serial would start again at {@first_serial}. To replace it, "
      + "put its origin and serial in {snapshot_files.name_for(@origin)}, with \"records\": []"
  }
}

// The snapshot file of the plan's zone `origin`, which holds a snapshot of `found` instead.
data WrongOrigin { file_name: Text, origin: Name, found: Name }

WrongOrigin is Shown {
  fn text(self) -> Text {
    "{@file_name} has the origin {@found}, but is the snapshot file of {@origin} "
      + "To go on, correct its origin or move it away"
  }
}

// A zone file whose serial would go back, as when its snapshot has been restored from a backup.
data StaleSnapshot { origin: Name, served: u32, saved: u32, next: u32 }

StaleSnapshot is Shown {
  fn text(self) -> Text {
    step = if is_behind(@saved, @served) { "" } else { " and would become {@next}" }
    "{@origin.zone_file_name()} has the serial {@served}, and its snapshot's is {@saved}{step}, "
      + "which secondary servers wouldn't see as newer. To go on, "
      + "put the serial {@served} in {snapshot_files.name_for(@origin)}, with \"records\": []"
  }
}

fn main() -> u8 {
  args = Env.args()
  if args.size is not 2 | 3 {
    return io.report(2, "usage: demo PLAN.json FOLDER [YYYY-MM-DD]")
  }

  today: SerialDate? = if args.get(2) is some(date) { SerialDate("{date}") } else { none }
  publish(read_plan("{args[0]}"), "{args[1]}", today)
  0
}

fn read_plan(path: Path) -> Plan {
  source = io.read(path)
  json.decode_strict<Plan>(source) catch cause { fail DamagedFile { path, cause } }
}

fn read_snapshot(path: Path) -> Snapshot {
  source = io.read(path)
  json.decode_saved<Snapshot>(source) catch cause { fail DamagedFile { path, cause } }
}

fn publish(plan: Plan, folder: Path, today: SerialDate? = none) {
  check_name_sizes(plan)
  io.make_folders(folder)
  _lock = io.lock("{folder}/")  // Two runs at once could give one serial to different contents.
  names = io.list_names(folder)
  previous = read_snapshots(plan, folder, names)
  (files, hidden) = zonefile.build(plan, previous, today)
  check_serials(files, previous, folder, Set.of(names))
  for report in hidden { io.print_error("warning: {report}") }
  for warning in zonefile.find_warnings(files) { io.print_error("warning: {warning}") }

  for file in files {
    // The snapshot is saved first, so that a crash can't forget a serial that has been served. The
    // zone file is always written, in case the last run stopped between the two.
    if file.is_changed {
      snapshot_name = snapshot_files.name_for(file.snapshot.origin)
      io.save("{folder}/{snapshot_name}", json.encode(file.snapshot))
    }

    io.save("{folder}/{file.file_name()}", file.text())
    state = if file.is_changed { "changed" } else { "unchanged" }
    Console.print("{file.file_name()}: serial {file.snapshot.serial}, {state}")
  }
}

fn check_name_sizes(plan: Plan) {
  for zone in plan.zones {
    if zone.origin.absolute.trim_suffix(".").size > max_zone_name_size {
      fail LongZoneName { origin: zone.origin }
    }
  }
}

// Refuses a snapshot that's in the file of another of the plan's zones, which would overwrite it.
fn read_snapshots(plan: Plan, folder: Path, existing_names: [Text]) -> List<Snapshot> {
  owners = Map.of(plan.zones, zone => (snapshot_files.name_for(zone.origin), zone.origin))
  existing_names.filter(snapshot_files.is_snapshot).map(file_name => {
    snapshot = read_snapshot("{folder}/{file_name}")
    if owners.get(file_name) is some(origin) and origin != snapshot.origin {
      fail WrongOrigin { file_name, origin, found: snapshot.origin }
    }

    snapshot
  })
}

// Refuses to replace a zone file if that could take its serial back.
fn check_serials(files: [ZoneFile], previous: [Snapshot], folder: Path, existing_names: Set<Text>) {
  saved_serials = Map.of(previous, snapshot => (snapshot.origin, snapshot.serial))
  for file in files {
    file_name = file.file_name()
    if not existing_names.has(file_name) { continue }

    origin = file.snapshot.origin
    next = file.snapshot.serial
    saved = saved_serials.get(origin) else fail NoSnapshot { origin, first_serial: next }
    served = soa.find_serial(io.read("{folder}/{file_name}")) else continue

    // Serials wrap around, so a step on from a newer one can land on an older one.
    if is_behind(saved, served) or is_behind(next, served) {
      fail StaleSnapshot { origin, served, saved, next }
    }
  }
}

// Whether a secondary server that holds `held` sees `serial` as neither that nor newer (RFC 1982).
fn is_behind(serial: u32, held: u32) -> Bool { serial -% held >= 0x8000_0000 }

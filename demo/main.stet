// Publishes a plan as zone files: demo PLAN.json FOLDER
//
// Each zone's snapshot is kept in the folder, beside its file. So a second run with the same plan
// changes no serial, and a zone that leaves the plan and comes back carries on from its last one.

import io
import json
import system
import zonefile { Plan, Snapshot }

fn main() -> u8 {
  [plan_file, folder] = Env.args() else return io.report(2, "usage: demo PLAN.json FOLDER")
  publish(json.decode_strict<Plan>(io.read("{plan_file}")), "{folder}")
  0
}

fn publish(plan: Plan, folder: Path) {
  io.make_folders(folder)
  _lock = io.lock("{folder}/")  // Two runs at once could give one serial to different contents.
  previous = io.list_names(folder)
    .filter(name => name.ends_with(".zone.json"))
    .map(name => json.decode_saved<Snapshot>(io.read("{folder}/{name}")))

  (files, hidden) = zonefile.build(plan, previous)
  for report in hidden { io.print_error("warning: {report}") }

  for file in files {
    // The snapshot is saved first, so that a crash can't forget a serial that has been served. The
    // zone file is always written, in case the last run stopped between the two.
    if file.is_changed {
      io.save("{folder}/{file.file_name()}.json", json.encode(file.snapshot))
    }

    io.save("{folder}/{file.file_name()}", file.text())
    state = if file.is_changed { "changed" } else { "unchanged" }
    Console.print("{file.file_name()}: serial {file.snapshot.serial}, {state}")
  }
}

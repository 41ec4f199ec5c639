import sim
import system { FakeDisk, FakeEnv }
import tasks
import unix { Stderr }
import zonefile { Alias, Host, Name, Zone }
import ./helpers {
  changing_nothing, edit_serial, empty_snapshot, folder_contents, is_same_or_newer, last_logged,
  name_of_size, plan_of_zones, plan_path, plan_saying, printed, served_serial, snapshot_path,
  web_plan, zone_file_names, zone_path,
}

with Fs, Disk, FileInfo, FileControl = FakeDisk.new()
with Env = FakeEnv { arguments: ["plan.json", "zones"], trusts_arguments: true }

// Ways to run the demo.

fn publish_plan_file() {
  io.save(
    plan_path,
    `{"zones": [{"origin": "example.com", "servers": ["ns.example.net"], "contact": "a@b.net"}]}`,
  )
  expect main() == 0
}

// Returns the message with which the demo refuses a plan, if it does.
fn refusal(plan: Plan, today: SerialDate? = none) -> Text? {
  io.make_folders("zones")
  publish(plan, "zones", today) catch failure { return "{failure}" }
  none
}

// Expects the demo to refuse the plan without changing any file, and returns its message.
fn clean_refusal(plan: Plan, today: SerialDate? = none) -> Text {
  changing_nothing(() => refusal(plan, today)) else panic("it was published")
}

// Puts `contents` in a file, and expects the demo to name that file and change nothing. Returns the
// reason that it gives.
fn reason_for(path: Path, contents: [u8]) -> Text {
  io.save(path, contents)
  expect changing_nothing(main) == 1
  message = last_logged()
  expect message.starts_with("error: \"{path}\": ")
  message.trim_prefix("error: \"{path}\": ")
}

// Runs the demo, which has to publish just if there's a snapshot, and neither that nor its
// successor is behind the zone file.
fn expect_no_step_back(plan: Plan, today: SerialDate?) {
  if not io.exists(snapshot_path) {
    expect clean_refusal(plan, today).starts_with("example.com.zone has no snapshot,")
    return
  }

  served = served_serial() else panic("nothing is served")
  saved = json.decode<Snapshot>(io.read(snapshot_path))
  next = zonefile.build(plan, [saved], today).0[0].snapshot.serial
  if is_same_or_newer(saved.serial, served) and is_same_or_newer(next, served) {
    publish(plan, "zones", today)
    expect served_serial() == next
  } else {
    message = clean_refusal(plan, today)
    expect ["example.com.zone ", " {served}", " {saved.serial}"].all(it => message.contains(it))
  }
}

// Publishes the zone once. Then for each run it lets the mishap happen, and has `try_run` run the
// demo.
fn play<E>(runs: [Run], try_run: fn(Run, Plan) fails E) {
  publish(plan_saying("a"), "zones")
  var backup = folder_contents()
  for run in runs {
    match run.mishap {
      none => {}
      some(:backup) => for name, contents in folder_contents() { backup[name] = contents }
      some(:restore_snapshot) => io.save(snapshot_path, backup["example.com.zone.json"])
      some(:restore_file) => io.save(zone_path, backup["example.com.zone"])
      some(:edit_file(serial)) => edit_serial(serial)
      some(:edit_snapshot(serial)) => io.save(snapshot_path, empty_snapshot(serial))
      some(:lose_snapshot) => if io.exists(snapshot_path) { io.remove(snapshot_path) }
    }

    try_run(run, match run.edition {
      :says_a => plan_saying("a")
      :says_b => plan_saying("b")
      :has_no_zone => Plan { zones: [] }
    })
  }
}

// What the tests choose among.

type Mishap =
  | backup
  | restore_snapshot
  | restore_file
  | edit_file(u32)
  | edit_snapshot(u32)
  | lose_snapshot

type Edition = says_a | says_b | has_no_zone

// One run of the demo, and what happens to its folder just before.
type Run { mishap: Mishap?, edition: Edition, is_dated: Bool }

type UneditedRun = Run where it.mishap is none | some(:lose_snapshot)

fn Run.today(self) -> SerialDate? {
  if @is_dated { SerialDate("2027-01-09") } else { none }
}

// Where a zone file that has no snapshot came from. Each has a serial of its own.
table Orphan | serial: Int {
  by_hand    | 2027010900
  undated    | 1
  dated      | 2027010901
}

// These are in the order of their files, since the demo names the first one that's wrong.
table Owner | origin: Str      | snapshot_name: Str {
  classless | "0/26.192.arpa." | "0+26.192.arpa.zone.json"
  root      | "."              | "@.zone.json"
  plain     | "example.com."   | "example.com.zone.json"
}

type Damage = cut | bad_byte | stray_bracket

// Ordinary runs.

test "the serial carries over from one run to the next" {
  publish(plan_saying("a"), "zones")
  publish(plan_saying("a"), "zones")
  expect served_serial() == 1
  publish(Plan { zones: [] }, "zones")
  publish(plan_saying("b"), "zones")
  expect served_serial() == 2
}

test "a zone that leaves the plan keeps its file and its snapshot" {
  publish(plan_of_zones([Name("example.com"), Name("example.org")]), "zones")
  changing_nothing(() => publish(plan_of_zones([Name("example.org")]), "zones"))
  expect served_serial() == 1
}

test "a warning is printed on every run, and the zone is still published" {
  var plan = plan_saying("a")
  plan.aliases = [Alias { name: Name("www.example.com"), target: Name("wbe.example.com") }]
  publish(plan, "zones")
  publish(plan, "zones")
  warning = "warning: the CNAME record of www.example.com. in example.com. has the target "
    + "wbe.example.com., which leads to a name with no records\n"
  expect Stderr.write.calls.flat_map(call => call.args.bytes) == warning.repeat(2).bytes
  expect served_serial() == 1
}

test "a zone whose name is too long for a file is refused before any is written" {
  long = name_of_size(246)
  message = refusal(plan_of_zones([Name("example.com"), long, Name("example.org")]))
  expect zone_file_names() == []
  expect message == "the zone {long} has a name of over 245 bytes, which is too long for its files"

  expect refusal(plan_of_zones([Name("example.com"), name_of_size(245), Name("example.org")]))
    is none
  expect zone_file_names().size == 6
}

test "the demo publishes all of a plan's zones or none, whatever their names" {
  var origins: List<Name> = [Name("example.com"), Name("example.org")]
  origins.insert(
    each(0, 2),
    each(name_of_size(each(1..=253)), Name(each("0/26.x", "-", "zone.json"))),
  )
  is_published = refusal(plan_of_zones(origins)) is none
  expect zone_file_names().size == if is_published { 2 * origins.size } else { 0 }
  expect is_published == origins.all(origin => origin.absolute.trim_suffix(".").size <= 245)
}

// Runs that overlap or crash.

test "runs at the same time each get a serial of their own" {
  _ = tasks.map(["a", "b", "c"], value => publish(plan_saying(value), "zones"))
  expect served_serial() == 3
}

test "runs at the same time each get a count of their own for the day" {
  _ = tasks.map(
    ["a", "b", "c"],
    value => publish(plan_saying(value), "zones", SerialDate("2027-01-09")),
  )
  expect served_serial() == 2027010902
}

test "a serial that may have been served is never used for other contents" {
  simulate(() => sim.with_crashes(() => {
    publish(plan_saying("a"), "zones") catch _ {}
  }))

  served = served_serial() else return
  publish(plan_saying("b"), "zones")
  expect served_serial() == served + 1
}

test "a serial doesn't go back if the disk fails or the demo crashes" {
  publish(plan_saying("a"), "zones")
  edit_serial(50)
  simulate(() => sim.with_crashes(() => {
    publish(plan_saying("b"), "zones") catch _ {}
  }))

  expect served_serial() == 50
}

// Snapshots that are missing, or in the wrong file.

test "a zone file that has no snapshot isn't overwritten, even with a date" {
  day = SerialDate("2027-01-09")
  orphan = each(Orphan.all)
  match orphan {
    :by_hand => {
      io.make_folders("zones")
      io.save(
        zone_path,
        "@ 3600 IN SOA ns.example.net. dns.example.net. 2027010900 7200 900 1209600 300\n",
      )
    }
    :undated => publish(plan_saying("a"), "zones")
    :dated => for value in ["a", "b"] { publish(plan_saying(value), "zones", day) }
  }

  if orphan != :by_hand {
    expect served_serial() == orphan.serial
    io.remove(snapshot_path)
  }

  plan = plan_saying(each("a", "c"))
  (today, first_serial): (SerialDate?, Int) = each((none, 1), (day, 2027010900))
  expect clean_refusal(plan, today)
    == "example.com.zone has no snapshot, so its serial would start again at {first_serial}. "
      + `To replace it, put its origin and serial in example.com.zone.json, with "records": []`

  // This is what the message says to do.
  io.save(snapshot_path, empty_snapshot(orphan.serial))
  publish(plan, "zones")
  expect served_serial() == orphan.serial + 1
}

test "the served serial advances just when its file changes, even if a snapshot is lost" (
  runs: List<UneditedRun>,
) {
  var has_snapshot = true
  play(runs, (run, plan) => {
    text = io.read_text(zone_path)
    serial = served_serial() else panic("nothing is served")
    if run.mishap == :lose_snapshot { has_snapshot = false }
    publish(plan, "zones", run.today()) catch NoSnapshot(_) { expect not has_snapshot }

    next = if run.is_dated { max(serial + 1, 2027010900) } else { serial + 1 }
    expect io.read_text(zone_path) == text or served_serial() == next
  })
}

test "a snapshot counts under any name that ends in .zone.json, and that file is left alone" {
  io.make_folders("zones")
  io.save("zones/backup.zone.json", empty_snapshot(41))
  publish(web_plan(), "zones")
  expect printed() == ["example.com.zone: serial 42, changed"]
  expect io.read_text("zones/backup.zone.json") == empty_snapshot(41)
  expect clean_refusal(web_plan()) == "the zone example.com. has two previous snapshots"
}

test "a snapshot whose origin is mistyped isn't overwritten" {
  mistyped = empty_snapshot(2026123107, "exmaple.com")
  io.make_folders("zones")
  io.save(snapshot_path, mistyped)
  if each(false, true) { io.save("zones/exmaple.com.zone.json", mistyped) }
  expect clean_refusal(plan_saying("a"))
    == "example.com.zone.json has the origin exmaple.com., but is the snapshot file of example.com. "
      + "To go on, correct its origin or move it away"

  io.save(snapshot_path, empty_snapshot(2026123107, "Example.COM."))
  publish(plan_saying("a"), "zones")
  expect served_serial() == 2026123108
}

test "no zone's snapshot is overwritten with another's, whichever files hold them" {
  io.make_folders("zones")
  var holders = Map<Owner, Owner>(), planned = List<Owner>()
  for owner in Owner.all {
    if each(false, true) { planned.push(owner) }
    held = Owner.all.get(each(0..=Owner.all.size)) else continue
    io.save("zones/{owner.snapshot_name}", empty_snapshot(7, held.origin))
    holders[owner] = held
  }

  var plan = plan_of_zones(planned.map(owner => Name(owner.origin)))
  if planned.has(:root) {
    plan.hosts = [Host { name: Name("ns.example.net"), addresses: [:v4(1)] }]
  }

  if planned.first_where(owner => holders.get(owner) is some(held) and held != owner)
      is some(owner) {
    expect clean_refusal(plan).starts_with(
      "{owner.snapshot_name} has the origin {holders[owner].origin}, "
        + "but is the snapshot file of {owner.origin} "
    )
  } else if Set.of(holders.values()).size < holders.size {
    expect clean_refusal(plan).ends_with("has two previous snapshots")
  } else {
    publish(plan, "zones")
  }

  for owner, held in holders {
    expect json.decode<Snapshot>(io.read("zones/{owner.snapshot_name}")).origin == Name(held.origin)
  }
}

// Zone files and snapshots whose serials differ.

test "a snapshot that's restored from a backup can't take a serial back" {
  today = SerialDate("2027-01-09")
  var backups = List<List<u8>>()
  for value in ["a", "b", "c"] {
    publish(plan_saying(value), "zones", today)
    backups.push(io.read(snapshot_path))
  }

  restored = each(0, 1)
  io.save(snapshot_path, backups[restored])
  var plan = plan_saying("d")
  plan.zones.insert(0, Zone { ..plan.zones[0], origin: Name("a.org") })
  expect clean_refusal(plan, SerialDate(each("2027-01-09", "2027-01-10")))
    == "example.com.zone has the serial 2027010902, and its snapshot's is {2027010900 + restored}, "
      + "which secondary servers wouldn't see as newer. "
      + `To go on, put the serial 2027010902 in example.com.zone.json, with "records": []`

  io.save(snapshot_path, empty_snapshot(2027010902))
  publish(plan, "zones", today)
  expect served_serial() == 2027010903
}

test "a serial that's raised by hand doesn't go back" {
  publish(plan_saying("a"), "zones")
  raised = each(50, 2_147_483_649)
  edit_serial(raised)
  expect clean_refusal(plan_saying("a"))
    .contains("has the serial {raised}, and its snapshot's is 1,")

  // Serials wrap around, so this one is older than the snapshot's.
  edit_serial(4_294_967_295)
  publish(plan_saying("a"), "zones")
  expect served_serial() == 1
}

test "a snapshot that's newer than its file can't step on to a serial that isn't" {
  publish(plan_saying("a"), "zones")
  edit_serial(3_000_000_000)
  expect clean_refusal(plan_saying("b"), SerialDate("2027-01-09"))
    .contains("has the serial 3000000000, and its snapshot's is 1 and would become 2027010900,")
  io.save(snapshot_path, empty_snapshot(3_000_000_000))
  publish(plan_saying("b"), "zones", SerialDate("2027-01-09"))
  expect served_serial() == 3_000_000_001
}

test "a zone file that's behind its snapshot catches up" {
  publish(plan_saying("a"), "zones")
  first = io.read(zone_path)
  publish(plan_saying("b"), "zones")
  second = folder_contents()
  io.save(zone_path, first)
  publish(plan_saying("b"), "zones")
  expect folder_contents() == second
}

test "the first serial in a zone file is the one that counts" {
  ahead = "@ IN SOA ns dns 50 1 2 3 4\n"
  behind = "@ IN SOA ns dns 7 1 2 3 4\n"
  io.make_folders("zones")
  io.save(snapshot_path, empty_snapshot(41))
  io.save(zone_path, ahead + behind)
  expect clean_refusal(web_plan()).contains("has the serial 50, and its snapshot's is 41,")

  io.save(zone_path, behind + ahead)
  publish(web_plan(), "zones")
  expect printed() == ["example.com.zone: serial 42, changed"]
}

test "the snapshot is trusted if the SOA record runs over several lines" {
  io.make_folders("zones")
  io.save(
    zone_path,
    "@ 3600 IN SOA ns.example.net. dns.example.net. (\n  41\n  7200 900 1209600 300 )\n",
  )
  serial = each(41, 7)
  io.save(snapshot_path, empty_snapshot(serial))
  publish(plan_saying("a"), "zones")
  expect served_serial() == serial + 1
}

test "a served serial only stays or advances, whatever is restored or edited" (runs: List<Run>) {
  play(runs, (run, plan) => {
    if plan.zones.is_empty() {
      changing_nothing(() => publish(plan, "zones", run.today()))
    } else {
      expect_no_step_back(plan, run.today())
    }
  })
}

// Generated serials seldom fall where "newer" turns into "older".
test "a served serial only stays or advances, however far it is from its snapshot's" {
  saved = each(0, 1, 2_027_010_899, 2_027_010_900, 3_000_000_000, 4_294_967_295)
  lead = each(0, 1 << 30, 1 << 31, 3 << 30) + each(-2..=1)
  publish(plan_saying("a"), "zones")
  snapshot = json.decode<Snapshot>(io.read(snapshot_path))
  io.save(snapshot_path, json.encode(Snapshot { ..snapshot, serial: u32(saved) }))
  edit_serial((saved - lead).floor_mod(1 << 32))
  expect_no_step_back(plan_saying(each("a", "b")), each(none, SerialDate("2027-01-09")))
}

// Files that can't be read.

test "a plan or a snapshot that's cut short is named" {
  publish_plan_file()
  path = each(plan_path, snapshot_path)
  expect reason_for(path, io.read(path)[..40]) == "must be JSON, but ends too soon"
}

test "a snapshot that has a bad serial or isn't UTF-8 is named" {
  publish_plan_file()
  expect reason_for(snapshot_path, empty_snapshot(-1)) == `"serial": must be 0 to 4294967295`
  expect reason_for(snapshot_path, [0xff, 0xfe]) == "must be JSON in UTF-8"
}

test "any file that the demo reads is named, wherever it's damaged" {
  set_time_limit(120s)
  publish_plan_file()
  unplanned: Path = "zones/a.org.zone.json"
  io.save(unplanned, empty_snapshot(1, "a.org"))
  path = each(plan_path, snapshot_path, unplanned)
  whole = io.read(path)
  at = each(0..whole.size)
  damaged = match each(Damage.all) {
    :cut => copy whole[..at]
    :bad_byte => concat([whole[..at], [0xff], whole[at + 1..]])
    :stray_bracket => concat([whole[..at], "]", whole[at..], "]"])
  }

  expect not reason_for(path, damaged).is_blank()
}

test "a file that the disk won't give is named" {
  publish_plan_file()
  path = each(plan_path, snapshot_path, zone_path)
  io.remove(path)
  io.make_folders(path)
  expect main() == 1
  expect last_logged() == "error: \"{path}\": it's a folder"
}

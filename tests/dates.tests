import time
import zonefile { Mailbox, Name, Plan, SerialDate, Snapshot, TextEntry, Zone, ZoneFile, build }
import ./helpers { host, rebuild, txt, zone }

fn sample(web: Str = "192.0.2.10") -> Plan {
  Plan {
    zones: ["example.com", "2.0.192.in-addr.arpa"].map(origin => Zone {
      ..zone(origin),
      contact: Mailbox("dns@example.com"),
    }),
    hosts: [host("web.example.com", web)],
  }
}

fn serials(files: [ZoneFile]) -> List<u32> { files.map(file => file.snapshot.serial) }

test "a new zone's SOA record has the date" {
  (files, _) = build(sample(), [], SerialDate("2027-01-09"))
  expect serials(files) == [2027010900, 2027010900]
  for file in files {
    expect file.text().lines()[1].words().list().join(" ")
      == "@ 3600 IN SOA ns.example.net. dns.example.com. 2027010900 7200 900 1209600 300"
  }
}

test "each zone counts its own changes, and starts again on a later day" {
  today = SerialDate("2027-01-09")
  texts: List<TextEntry> = [txt("example.com")]
  var files = rebuild(sample(), [], today)
  files = rebuild(Plan { ..sample(), texts }, files, today)
  expect serials(files) == [2027010901, 2027010900]
  files = rebuild(Plan { ..sample("192.0.2.11"), texts }, files, today)
  expect serials(files) == [2027010902, 2027010901]
  files = rebuild(Plan { ..sample(), texts }, files, SerialDate("2027-02-01"))
  expect serials(files) == [2027020100, 2027020100]
  files = rebuild(Plan { ..sample("192.0.2.11"), texts }, files, none)
  expect serials(files) == [2027020101, 2027020101]
}

test "a zone that's taken over moves to the date, if there's one" {
  previous = [
    Snapshot { origin: Name("example.com"), serial: 41, records: [] },
    Snapshot { origin: Name("2.0.192.in-addr.arpa"), serial: 2026123107, records: [] },
  ]
  expect serials(build(sample(), previous, SerialDate("2027-01-09")).0) == [2027010900, 2027010900]
  expect serials(build(sample(), previous).0) == [42, 2026123108]
}

test "the first day, a leap day and the last day each have a serial" {
  (date, serial) =
    each(("2000-01-01", 2000010100), ("2028-02-29", 2028022900), ("2099-12-31", 2099123100))
  expect build(sample(), [], SerialDate(date)).0.all(file => file.snapshot.serial == serial)
}

test "a caller can take the date from its own clock" {
  now = time.parse("2027-01-09T23:59:59Z") else panic("not a time")
  expect SerialDate("{time.date(now)}") == SerialDate("2027-01-09")
}

test "a zone that counts from 1 keeps its file until it changes" {
  today = SerialDate("2027-01-09")
  undated = rebuild(sample(), [], none)
  same = rebuild(sample(), undated, today)
  expect same.map(file => (file.text(), file.is_changed))
    == undated.map(file => (file.text(), false))
  expect serials(rebuild(sample("192.0.2.11"), same, today)) == [2027010900, 2027010900]
}

test "a busy day runs into the next, and the date is back once it has caught up" {
  var files = List<ZoneFile>()
  for count in 0..=101 {
    files = rebuild(sample("192.0.2.{count}"), files, SerialDate("2027-01-09"))
    expect files.all(file => file.snapshot.serial == 2027010900 + count)
  }

  files = rebuild(sample(), files, SerialDate("2027-01-10"))
  expect serials(files) == [2027011002, 2027011002]
  files = rebuild(sample("192.0.2.11"), files, SerialDate("2027-01-11"))
  expect serials(files) == [2027011100, 2027011100]
}

test "an earlier date doesn't take a serial back" {
  files = rebuild(sample(), [], SerialDate("2027-01-09"))
  expect serials(rebuild(sample("192.0.2.11"), files, SerialDate("2027-01-08")))
    == [2027010901, 2027010901]
}

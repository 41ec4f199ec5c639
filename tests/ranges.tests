import zonefile { Host, Name, Plan, Pointer, Zone, ZoneFile, build }
import ./helpers { alias, delegation, host, lines, ranged_zone, refusal, zone }

const classless = "0/26.2.0.192.in-addr.arpa"

fn plan_with(take reverse_zone: Zone) -> Plan {
  Plan {
    zones: [zone("example.com"), reverse_zone],
    hosts: [
      Host { ..host("mail.example.com", "192.0.2.25"), ttl: 300 },
      host("edge.example.com", "192.0.2.63"),
      host("far.example.com", "192.0.2.64"),
    ],
  }
}

fn ranged_plan() -> Plan { plan_with(ranged_zone(classless, "192.0.2.0", "192.0.2.63")) }

fn pointers(file: ZoneFile) -> List<Text> { lines(file).filter(line => line.contains(" PTR ")) }

test "a classless zone gets pointers once it gives its range" {
  (before, _) = build(plan_with(zone(classless)), [])
  expect before.flat_map(pointers) == []

  (after, _) = build(ranged_plan(), before.map(file => file.snapshot))
  expect lines(after[1])[1..]
    == ["25 300 IN PTR mail.example.com.", "63 3600 IN PTR edge.example.com."]
  expect after.map(file => file.snapshot.serial) == [1, 2]
}

test "a pointer that's given replaces the one from a range" {
  var plan = ranged_plan()
  plan.pointers = [Pointer { name: Name("25.{classless}"), target: Name("smtp.example.net") }]
  expect pointers(build(plan, []).0[1])
    == ["25 3600 IN PTR smtp.example.net.", "63 3600 IN PTR edge.example.com."]
}

test "a pointer from a range follows an alias, and is reported beneath a delegation" {
  var plan = ranged_plan()
  plan.aliases = [alias("25.{classless}", "end.{classless}")]
  plan.delegations = [delegation("63.{classless}", "a.net")]
  (files, hidden) = build(plan, [])
  expect pointers(files[1]) == ["end 300 IN PTR mail.example.com."]
  expect hidden.map(report => report.record.name) == [Name("63.{classless}")]
}

test "a zone that holds the usual reverse names keeps their pointers" {
  var plan = ranged_plan()
  plan.zones.push(zone("2.0.192.in-addr.arpa"))
  (files, _) = build(plan, [])
  expect pointers(files[1]) == []
  expect lines(files[2])[1..] == [
    "0/26 3600 IN NS ns.example.net.",
    "25 300 IN PTR mail.example.com.",
    "63 3600 IN PTR edge.example.com.",
    "64 3600 IN PTR far.example.com.",
  ]
}

test "a malformed range is refused" {
  (first, last, complaint) = each(
    ("192.0.2.63", "192.0.2.0", "runs backward"),
    ("192.0.2.200", "192.0.3.10", "has ends that differ before the last number"),
    ("192.0.2.0", "193.0.2.63", "has ends that differ before the last number"),
    ("2001:db8::1", "2001:db8::9", "isn't IPv4"),
    ("192.0.2.0", "::ffff:192.0.2.63", "isn't IPv4"),
  )
  expect refusal(plan_with(ranged_zone(classless, first, last)))
    == "the range of the zone {classless}. {complaint}"
}

test "ranges may touch, but not overlap" {
  next = "64-127.2.0.192.in-addr.arpa"
  var plan = ranged_plan()
  plan.zones.push(ranged_zone(next, "192.0.2.63", "192.0.2.127"))
  expect refusal(plan) == "the range of the zone {next}. overlaps that of {classless}."

  plan.zones[2] = ranged_zone(next, "192.0.2.64", "192.0.2.127")
  expect pointers(build(plan, []).0[2]) == ["64 3600 IN PTR far.example.com."]
}

test "a range is refused just when its longest name would be over 253 bytes" {
  last = each(0, 9, 10, 99, 100, 255)
  origin = "{"a".repeat(63)}.".repeat(3) + "a".repeat(each(57..=61))
  plan = Plan {
    zones: [zone("x"), ranged_zone(origin, "192.0.2.0", "192.0.2.{last}")],
    hosts: [host("x", "192.0.2.{last}")],
  }

  if "{last}.{origin}".size <= 253 {
    expect pointers(build(plan, []).0[1]) == ["{last} 3600 IN PTR x."]
  } else {
    expect refusal(plan) == "the range of the zone {origin}. would make a name of over 253 bytes"
  }
}

test "the root may give a range, and a wildcard is still no zone" {
  var plan = plan_with(ranged_zone(".", "192.0.2.25", "192.0.2.25"))
  plan.hosts.push(host("ns.example.net", "::1"))
  expect pointers(build(plan, []).0[1]).has("25.2.0.192.in-addr.arpa. 300 IN PTR mail.example.com.")
  expect refusal(plan_with(ranged_zone("*.x", "192.0.2.0", "192.0.2.63")))
    == "*.x. is a wildcard, so it can't be a zone"
}

import zonefile { DsEntry, Plan, Zone, build }
import ./helpers { alias, caa, delegation, ds, host, lines, rebuild, refusal, sha256, zone }

test "a DS record is published beside its delegation, and all else there is hidden" {
  plan = Plan {
    zones: [zone("example.com")],
    delegations: [delegation("lab.example.com", "ns.example.net")],
    ds_records: [ds("lab.example.com"), ds("x.lab.example.com")],
    caa_records: [caa("lab.example.com")],
    aliases: [alias("lab.example.com", "example.net")],
  }

  (files, hidden) = build(plan, [])
  expect lines(files[0])[1..]
    == ["lab 3600 IN NS ns.example.net.", "lab 3600 IN DS 12345 13 2 {sha256}"]
  reason = "is left out of example.com., since lab.example.com. is delegated"
  expect hidden.map(report => "{report}") == [
    "the CNAME record of lab.example.com. {reason}",
    "the CAA record of lab.example.com. {reason}",
    "the DS record of x.lab.example.com. {reason}",
  ]
}

test "at one of the plan's zones, a DS record changes the parent and a CAA record the child" {
  var plan = Plan { zones: [zone("example.com"), zone("dev.example.com")] }
  first = rebuild(plan, [])

  plan.ds_records = [ds("dev.example.com")]
  second = rebuild(plan, first)
  expect lines(second[0])[1..]
    == ["dev 3600 IN NS ns.example.net.", "dev 3600 IN DS 12345 13 2 {sha256}"]
  expect second[1].text() == first[1].text()
  expect second.map(file => file.snapshot.serial) == [2, 1]

  plan.caa_records = [caa("dev.example.com")]
  third = rebuild(plan, second)
  expect third[0].text() == second[0].text()
  expect lines(third[1])[1..] == [`@ 3600 IN CAA 0 issue "ca.net"`]
  expect third.map(file => file.snapshot.serial) == [2, 2]
}

test "a DS record takes the parent's TTL, and shares none with the NS records" {
  var plan = Plan {
    zones: [zone("x"), Zone { ..zone("a.x"), ttl: 5 }],
    ds_records: [ds("a.x", 9, "01")],
  }

  expect lines(rebuild(plan, [])[0])[2..] == ["a 3600 IN DS 12345 13 9 01"]

  plan.ds_records.push(DsEntry { ..ds("a.x", 9, "02"), key_tag: 255, ttl: 60 })
  expect lines(rebuild(plan, [])[0])[1..]
    == ["a 3600 IN NS ns.example.net.", "a 60 IN DS 255 13 9 02", "a 60 IN DS 12345 13 9 01"]
}

test "a DS record is hidden along with its delegation, if there's one higher up" {
  plan = Plan {
    zones: [zone("x"), zone("b.a.x")],
    delegations: [delegation("a.x", "ns.example.net")],
    ds_records: [ds("b.a.x")],
  }

  (files, hidden) = build(plan, [])
  expect not files.any(file => file.text().contains(" DS "))
  expect hidden.map(report => ("{report.zone} {report.delegation}", report.record.data.kind()))
    == [("x. a.x.", :ns), ("x. a.x.", :ds)]
}

test "a DS record is refused at a name that isn't delegated" {
  name = each("web.example.com", "*.example.com", "b.example.com", "web.dev.example.com")
  plan = Plan {
    zones: [zone("example.com"), zone("dev.example.com")],
    hosts: [host("web.example.com", "192.0.2.10")],
    delegations: [delegation("a.b.example.com", "ns.example.net")],
    ds_records: [ds(name)],
  }

  expect refusal(plan) == "{name}. has a DS record, but isn't delegated"
}

test "a DS record is refused if no zone is above it" {
  name = each("example.com", "example.org", "com")
  expect refusal(Plan { zones: [zone("example.com")], ds_records: [ds(name)] })
    == "none of the plan's zones is above the DS record of {name}."
}

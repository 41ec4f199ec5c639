// The records that are given by their type's number.

import zonefile { Kind, OtherEntry, Plan, build, find_warnings }
import ./helpers {
  alias, caa, delegation, host, lines, other, refusal, too_large, warnings_of, zone,
}

fn plan_with(other_records: [OtherEntry]) -> Plan {
  Plan { zones: [zone("example.com")], other_records }
}

test "each number is a set of its own, in order among the other types" {
  var plan = plan_with([
    other("web.example.com", 65_280),
    OtherEntry { ..other("web.example.com", 65, "00 02 00"), ttl: 600 },
    OtherEntry { ..other("web.example.com", 65, "000100"), ttl: 300 },
  ])
  plan.hosts = [host("web.example.com", "192.0.2.10")]
  plan.caa_records = [caa("web.example.com", "issue", "")]

  (files, _) = build(plan, [])
  expect lines(files[0])[1..] == [
    "web 3600 IN A 192.0.2.10",
    `web 300 IN TYPE65 \# 3 000100`,
    `web 300 IN TYPE65 \# 3 000200`,
    `web 3600 IN CAA 0 issue ""`,
    `web 3600 IN TYPE65280 \# 0`,
  ]
  expect files[0].text().ends_with(`\# 0` + "\n")
}

test "a number is refused if it's reserved, or its type has a form of its own" {
  own_forms = [1, 2, 5, 6, 12, 15, 16, 28, 33, 43, 44, 52, 257]
  number = each(each(0..300), each(65_500..=65_535))
  is_refused = own_forms.has(number) or number is 0 | 39 | 41 | 46 | 47 | 50 | 128..=255 | 65_535
  expect (refusal(plan_with([other("example.com", u16(number))])) != "it was accepted")
    == is_refused
}

test "a refusal says which record it's about, and why" {
  (number, data, defect) = each(
    (39, "", "has a type that can't be published by number"),
    (43, "", "is of the type DS, which has a form of its own"),
    (65, "0", "has hex that isn't pairs of the digits 0 to 9 and A to F"),
  )
  expect refusal(plan_with([other("example.com", 65), other("example.com", u16(number), data)]))
    == "the TYPE{number} record of example.com. (other_records[1]) {defect}"
}

test "a record by number can't share an alias's name" {
  var plan = plan_with([other("www.example.com", 65)])
  plan.aliases = [alias("www.example.com", "example.net")]
  expect refusal(plan) == "the alias www.example.com. shares its name with another record"
}

test "a report names the type's number" {
  var plan = plan_with([other("lab.example.com", 65), other("lab.example.com", 64)])
  plan.delegations = [delegation("lab.example.com", "ns.example.net")]
  reason = "is left out of example.com., since lab.example.com. is delegated"
  expect build(plan, []).1.map(report => "{report}") == [
    "the TYPE64 record of lab.example.com. {reason}",
    "the TYPE65 record of lab.example.com. {reason}",
  ]
}

fn of_size(number: u16, size: Size, byte: Str = "00") -> OtherEntry {
  other("example.com", number, byte.repeat(size))
}

test "data that no message can hold gets a warning, and data that no record can hold is refused" {
  expect warnings_of(plan_with([of_size(65_280, 65_494)])) == []

  size = each(65_495, 65_535)
  (files, _) = build(plan_with([of_size(65_280, size)]), [])
  expect lines(files[0])[1] == "@ 3600 IN TYPE65280 \\# {size} {"00".repeat(size)}"
  warning = too_large("example.com", "example.com", :other, 65_280)
  expect find_warnings(files) == [warning]
  expect "{warning}"
    == "the TYPE65280 records of example.com. in example.com. "
      + "need over 65,535 bytes, which no DNS message can hold"

  expect refusal(plan_with([of_size(65_280, 65_536)]))
    == "the TYPE65280 record of example.com. (other_records[0]) has over 65,535 bytes of data"
}

test "each number's records are counted apart" {
  first = of_size(65_280, 40_000)
  expect warnings_of(plan_with([first, of_size(65_280, 40_000, "01")]))
    == [too_large("example.com", "example.com", :other, 65_280)]
  expect warnings_of(plan_with([first, of_size(65_281, 40_000, "01")])) == []
}

test "callers can still use Kind as a plain table" {
  expect Kind.all[..9].map(kind => kind.mnemonic)
    == ["SOA", "NS", "A", "AAAA", "CNAME", "MX", "SRV", "TXT", "PTR"]
  expect Kind.from_name("mx") == :mx and Int(Kind.ptr) == 8
}

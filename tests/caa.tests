import zonefile { CaaEntry, Name, Plan, build }
import ./helpers { alias, caa, lines, refusal, warnings_of, zone }
import ./reader

fn plan_with(caa_records: [CaaEntry]) -> Plan { Plan { zones: [zone("example.com")], caa_records } }

fn lines_of(caa_records: [CaaEntry]) -> List<Text> { lines(build(plan_with(caa_records), []).0[0]) }

test "CAA records are written in the order of their wire form, with tags in lower case" {
  expect lines_of([
    CaaEntry { ..caa("example.com", "IODEF", "mailto:sec@example.com"), flags: 128 },
    caa("example.com", "issuewild", ";"),
    caa("example.com", "issue", "letsencrypt.org"),
  ])
    == [
      "@ 3600 IN NS ns.example.net.",
      `@ 3600 IN CAA 0 issue "letsencrypt.org"`,
      `@ 3600 IN CAA 0 issuewild ";"`,
      `@ 3600 IN CAA 128 iodef "mailto:sec@example.com"`,
    ]
}

test "a short tag comes before a long one, and a tag's case makes no second record" {
  given = ["aaa", "zz", "ZZ"].map(tag => caa("example.com", tag, ""))
  expect lines_of(given)[1..] == [`@ 3600 IN CAA 0 zz ""`, `@ 3600 IN CAA 0 aaa ""`]
}

test "a long value is one string" {
  letters = "a".repeat(300)
  expect lines_of([caa("example.com", "issue", letters + `"`)])[1]
    == `@ 3600 IN CAA 0 issue "` + letters + `\""`
}

test "any flags and value read back" (flags: u8, piece: Text, repeats: u8) {
  value = piece.first_bytes(200).repeat(repeats)
  (files, _) = build(plan_with([CaaEntry { ..caa("example.com", "issue", value), flags }]), [])
  expect reader.load(files[0].text()).lines[2].value == "{flags} issue {value}"
}

test "a bad tag is refused, with the record's place in the plan" {
  tag = each("is-sue", "", "a".repeat(16), "issue ", "é")
  expect refusal(plan_with([caa("example.com"), caa("example.com", tag)]))
    == "the CAA record of example.com. (caa_records[1]) needs a tag of 1 to 15 ASCII letters or digits"
}

test "a tag may have up to 15 of just the letters and digits" {
  c = u8(each(0..128))
  said = refusal(plan_with([caa("example.com", "{Char(c)}".repeat(each(1, 15)))]))
  expect (said == "it was accepted") == (c is 'a'..='z' | 'A'..='Z' | '0'..='9')
}

test "a CAA record's flags, tag and value count toward both limits on size" {
  size = each(65_494, 65_495, 65_535, 65_536)
  plan = plan_with([caa("example.com", "issue", "é" + "a".repeat(size - 2 - 5 - 2))])
  if size > 65_535 {
    expect refusal(plan)
      == "the CAA record of example.com. (caa_records[0]) has over 65,535 bytes of data"
  } else {
    expect warnings_of(plan).map(it => it.kind) == if size > 65_494 { [:caa] } else { [] }
  }
}

test "a CAA record is refused outside the plan's zones, and beside an alias" {
  expect refusal(plan_with([caa("example.org")])) == "example.org. isn't in any of the plan's zones"

  var plan = plan_with([caa("www.example.com")])
  plan.aliases = [alias("www.example.com", "example.net")]
  expect refusal(plan) == "the alias www.example.com. shares its name with another record"
}

// Which refusal a plan gets if it has several problems, and the order of its warnings. The models
// allow any of a plan's problems and give no warning about size, so they settle neither.

import zonefile { Mailbox, Plan, Zone }
import ./helpers {
  alias, caa, delegation, ds, host, other, refusal, sshfp, tlsa, txt, warnings_of, zone,
}

fn sample() -> Plan {
  Plan {
    zones: [Zone { ..zone("example.com"), contact: Mailbox("dns@example.com") }],
    hosts: [host("web.example.com", "192.0.2.10")],
  }
}

fn sample_with_lab() -> Plan {
  Plan { ..sample(), delegations: [delegation("lab.example.com", "ns.example.net")] }
}

test "malformed records are refused a type at a time, with DS records last" {
  var plan = Plan {
    ..sample_with_lab(),
    caa_records: [caa("web.example.com", "is-sue")],
    sshfp_records: [sshfp("web.example.com", 2, "AB")],
    tlsa_records: [tlsa("web.example.com", 1, "AB")],
    other_records: [other("web.example.com", 39, "zz")],
    ds_records: [ds("lab.example.com", 2, "AB")],
  }

  expect refusal(plan).starts_with("the CAA record of web.example.com. (caa_records[0]) ")
  plan.caa_records = []
  expect refusal(plan).starts_with("the SSHFP record of web.example.com. (sshfp_records[0]) ")
  plan.sshfp_records = []
  expect refusal(plan).starts_with("the TLSA record of web.example.com. (tlsa_records[0]) ")
  plan.tlsa_records = []
  expect refusal(plan)
    == "the TYPE39 record of web.example.com. (other_records[0]) has a type that can't be published by number"
  plan.other_records = []
  expect refusal(plan).starts_with("the DS record of lab.example.com. (ds_records[0]) ")
}

test "of one type's malformed records, the first in the plan is refused" {
  sshfp_records = [("web", "AB"), ("z", ""), ("a", "zz")].map(
    ((name, hex)) => sshfp("{name}.example.com", 9, hex)
  )
  expect refusal(Plan { ..sample(), sshfp_records })
    == "the SSHFP record of z.example.com. (sshfp_records[1]) needs at least one byte of hex"
}

test "a malformed record is refused even where it would be hidden" {
  expect refusal(Plan {
    ..sample_with_lab(),
    sshfp_records: [sshfp("pc.lab.example.com", 2, "AB")],
  })
    == "the SSHFP record of pc.lab.example.com. (sshfp_records[0]) needs 32 bytes of hex, and has 1"
}

test "a zone's warnings are about targets, then sizes, and then host names" {
  var plan = sample()
  plan.hosts.push(host("a_b.example.com", "192.0.2.7"))
  plan.texts = [txt("m.example.com", "a".repeat(65_279))]
  plan.aliases = [alias("z.example.com", "web")]
  expect warnings_of(plan).map(it => "{it.name} {it.reason.name}") == [
    "z.example.com. target_not_full_name",
    "m.example.com. too_large",
    "a_b.example.com. illegal_host_name",
  ]
}

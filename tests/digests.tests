// The records that hold a digest in hex.

import json
import zonefile { Kind, Plan, Snapshot, build }
import ./helpers {
  delegation, ds, host, lines, mail, refusal, sha256, sshfp, tlsa, warnings_of, zone,
}

fn plan_with(kind: Kind, digest_type: u8, hex: Str) -> Plan {
  var plan = Plan { zones: [zone("example.com")] }
  match kind {
    :sshfp => plan.sshfp_records = [sshfp("web.example.com", digest_type, hex)]
    :tlsa => plan.tlsa_records = [tlsa("web.example.com", digest_type, hex)]
    :ds => {
      plan.delegations = [delegation("web.example.com", "ns.example.net")]
      plan.ds_records = [ds("web.example.com", digest_type, hex)]
    }
    else => panic("not a type with a digest")
  }

  plan
}

fn saying(kind: Kind, defect: Str) -> Text {
  "the {kind.mnemonic} record of web.example.com. ({kind.name}_records[0]) {defect}"
}

const kinds = [Kind.sshfp, :tlsa, :ds]

test "hex is written in upper case, and another spelling of it changes nothing" {
  var plan = Plan {
    zones: [zone("example.com")],
    sshfp_records: [sshfp("web.example.com", 2, sha256.lower_ascii())],
    tlsa_records: [tlsa("_443._tcp.web.example.com")],
  }

  first = build(plan, []).0[0]
  expect lines(first)[1..]
    == ["web 3600 IN SSHFP 4 2 {sha256}", "_443._tcp.web 3600 IN TLSA 3 1 1 {sha256}"]

  plan.sshfp_records.push(sshfp("web.example.com", 2, "{sha256[..32]} {sha256[32..]}"))
  second = build(plan, [json.decode_saved<Snapshot>(json.encode(first.snapshot))]).0[0]
  expect second.text() == first.text() and second.snapshot.serial == 1
}

test "a fingerprint that's cut short is refused, unless its type isn't listed" {
  expect refusal(plan_with(:sshfp, 2, sha256[..62]))
    == "the SSHFP record of web.example.com. (sshfp_records[0]) needs 32 bytes of hex, and has 31"
  expect refusal(plan_with(:sshfp, 2, sha256[..63]))
    == saying(:sshfp, "has hex that isn't pairs of the digits 0 to 9 and A to F")
  expect lines(build(plan_with(:sshfp, 9, "AB"), []).0[0])[1..] == ["web 3600 IN SSHFP 4 9 AB"]
}

const listed: List<(Kind, u8, Int)> = [
  (:sshfp, 1, 20),
  (:sshfp, 2, 32),
  (:tlsa, 1, 32),
  (:tlsa, 2, 64),
  (:ds, 1, 20),
  (:ds, 2, 32),
  (:ds, 4, 48),
]

test "a listed type needs just its size, and any other needs at least one byte" {
  kind = each(kinds)
  digest_type = u8(each(0, 1, 2, 3, 4, 5, 255))
  needed = listed.first_where(row => row.0 == kind and row.1 == digest_type)?.2
  for size in 0..=65 {
    expect refusal(plan_with(kind, digest_type, "0f".repeat(size))) == match needed {
      some(other) if other != size => saying(kind, "needs {other} bytes of hex, and has {size}")
      none if size == 0 => saying(kind, "needs at least one byte of hex")
      else => "it was accepted"
    }
  }
}

test "the numbers before a digest count toward both limits on size" {
  (kind, header_size) = each((Kind.sshfp, 2), (:tlsa, 3), (:ds, 4))
  size = each(65_490, 65_491, 65_535, 65_536)
  plan = plan_with(kind, 9, "ab".repeat(size - header_size))
  if size > 65_535 {
    expect refusal(plan) == saying(kind, "has over 65,535 bytes of data")
  } else {
    expect warnings_of(plan).map(it => it.kind) == if size > 65_490 { [kind] } else { [] }
  }
}

test "a TLSA record beneath a name stops a wildcard from answering for it" {
  var plan = Plan {
    zones: [zone("example.com")],
    hosts: [host("*.example.com", "192.0.2.1")],
    mail_servers: [mail("example.com", "mx.example.com")],
  }

  expect warnings_of(plan) == []
  plan.tlsa_records = [tlsa("_25._tcp.mx.example.com")]
  expect warnings_of(plan).map(warning => "{warning}") == [
    "the MX record of example.com. in example.com. has the target mx.example.com., which has no address",
  ]
}

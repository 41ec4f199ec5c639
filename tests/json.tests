import addr { Addr }
import json
import zonefile { CaaEntry, Host, Mailbox, Name, Plan, Snapshot, Zone, build }
import ./helpers { caa, delegation, ds, host, other, ranged_zone, sshfp, tlsa, txt, zone }

const zones = `"zones": [{"origin": "Example.com", "servers": ["ns.example.net"], "contact": "dns@example.net"}]`

test "a plan is read with its defaults" {
  text = "\{{zones}, " + `"hosts": [{"name": "a.example.com", "addresses": ["192.0.2.1"]}]}`
  expect json.decode_strict<Plan>(text)
    == Plan { zones: [zone("example.com")], hosts: [host("a.example.com", "192.0.2.1")] }
}

test "a zone's range is read" {
  text = `{"zones": [{"origin": "x", "servers": ["ns.example.net"], "contact": "dns@example.net",`
    + ` "range": {"first": "192.0.2.0", "last": "192.0.2.63"}}]}`
  expect json.decode_strict<Plan>(text).zones == [ranged_zone("x", "192.0.2.0", "192.0.2.63")]
}

fn plan_with_checked_records() -> Plan {
  Plan {
    zones: [zone("example.com")],
    delegations: [delegation("lab.example.com", "ns.example.net")],
    caa_records: [CaaEntry { ..caa("example.com"), ttl: 60 }],
    sshfp_records: [sshfp("example.com", 9, "ab")],
    tlsa_records: [tlsa("example.com", 0, "ab cd")],
    ds_records: [ds("lab.example.com", 9, "EF")],
    other_records: [other("example.com", 65, "000100")],
  }
}

test "CAA, SSHFP, TLSA, DS and numbered records are read" {
  text = """
    \{{zones},
    "delegations": [\{"name": "lab.example.com", "servers": ["ns.example.net"]}],
    "caa_records": [\{"name": "example.com", "tag": "issue", "value": "ca.net", "ttl": 60}],
    "sshfp_records": [
      \{"name": "example.com", "algorithm": 4, "fingerprint_type": 9, "fingerprint": "ab"}],
    "tlsa_records": [
      \{"name": "example.com", "usage": 3, "selector": 1, "matching_type": 0, "data": "ab cd"}],
    "ds_records": [\{"name": "lab.example.com",
      "key_tag": 12345, "algorithm": 13, "digest_type": 9, "digest": "EF"}],
    "other_records": [\{"name": "example.com", "number": 65, "data": "000100"}]}
    """
  expect json.decode_strict<Plan>(text) == plan_with_checked_records()
}

test "a number that's out of range is refused, with its place in the plan" {
  (list, field, rest) = each(
    ("caa_records", "flags", `256, "tag": "a", "value": ""`),
    ("sshfp_records", "algorithm", `-1, "fingerprint_type": 9, "fingerprint": "ab"`),
    ("tlsa_records", "usage", `256, "selector": 1, "matching_type": 0, "data": "ab"`),
    ("ds_records", "key_tag", `65536, "algorithm": 13, "digest_type": 9, "digest": "ab"`),
    ("other_records", "number", `65536, "data": ""`),
  )
  text = "\{{zones}, \"{list}\": [\{\"name\": \"a\", \"{field}\": {rest}}]}"
  expect json.decode_strict<Plan>(text) fails json.Error { path, .. }
    and path == "{list}[0].{field}"
}

test "a value that a zone file can't hold is refused as it's read" {
  field = each(
    `"hosts": [{"name": "a b", "addresses": ["192.0.2.1"]}]`,
    `"hosts": [{"name": "a", "addresses": ["192.0.2"]}]`,
    `"aliases": [{"name": "a", "target": "b", "ttl": -1}]`,
    `"aliases": [{"name": "a", "target": "b", "ttl": 2147483648}]`,
    `"services": [{"name": "a", "target": "b", "port": 65536}]`,
    `"texts": [{"name": "a", "value": "` + "a".repeat(65_280) + `"}]`,
  )
  expect json.decode_strict<Plan>("\{{zones}, {field}}") fails json.Error { .. }
}

// Callers keep these files, so every later version has to read this one.
test "a saved snapshot is recognized as unchanged" {
  saved = """
    \{"origin": "example.com.", "serial": 2027010900, "records": [
      \{"name": "example.com.", "ttl": 3600, "data": \{"ns": "ns.example.net."}},
      \{"name": "a.example.com.", "ttl": 3600, "data": \{"address": "192.0.2.1"}},
      \{"name": "example.com.", "ttl": 3600, "data": \{"soa": \{
        "primary": "ns.example.net.", "contact": "dns@example.net",
        "timers": \{"refresh": 7200, "retry": 900, "expire": 1209600, "negative_ttl": 300}}}}]}
    """
  plan = Plan { zones: [zone("example.com")], hosts: [host("a.example.com", "192.0.2.1")] }
  (files, _) = build(plan, [json.decode_saved<Snapshot>(saved)])
  expect files[0].snapshot.serial == 2027010900 and not files[0].is_changed
}

test "a saved snapshot with CAA, SSHFP, TLSA, DS and numbered records is recognized as unchanged" {
  saved = """
    \{"origin": "example.com.", "serial": 7, "records": [
      \{"name": "example.com.", "ttl": 3600, "data": \{"soa": \{
        "primary": "ns.example.net.", "contact": "dns@example.net",
        "timers": \{"refresh": 7200, "retry": 900, "expire": 1209600, "negative_ttl": 300}}}},
      \{"name": "example.com.", "ttl": 3600, "data": \{"ns": "ns.example.net."}},
      \{"name": "example.com.", "ttl": 3600, "data": \{"sshfp": \{
        "algorithm": 4, "fingerprint_type": 9, "fingerprint": "qw=="}}},
      \{"name": "example.com.", "ttl": 3600, "data": \{"tlsa": \{
        "usage": 3, "selector": 1, "matching_type": 0, "data": "q80="}}},
      \{"name": "example.com.", "ttl": 3600, "data": \{"other": \{"number": 65, "data": "AAEA"}}},
      \{"name": "example.com.", "ttl": 60, "data": \{"caa": \{
        "flags": 0, "tag": "issue", "value": "ca.net"}}},
      \{"name": "lab.example.com.", "ttl": 3600, "data": \{"ns": "ns.example.net."}},
      \{"name": "lab.example.com.", "ttl": 3600, "data": \{"ds": \{
        "key_tag": 12345, "algorithm": 13, "digest_type": 9, "digest": "7w=="}}}]}
    """
  (files, _) = build(plan_with_checked_records(), [json.decode_saved<Snapshot>(saved)])
  expect files[0].snapshot.serial == 7 and not files[0].is_changed
}

// A value that came back different would advance its zone's serial on every run.
test "any contact, address and text is unchanged after it's saved" (
  user: Text,
  at: Addr,
  text: Text,
) {
  plan = Plan {
    zones: [Zone { ..zone("x"), contact: Mailbox("{user.first_bytes(62)}a@example.net") }],
    hosts: [Host { name: Name("x"), addresses: [at] }],
    texts: [txt("x", text.first_bytes(65_279))],
  }

  (files, _) = build(plan, [])
  saved = json.decode_saved<Snapshot>(json.encode(files[0].snapshot))
  expect not build(plan, [saved]).0[0].is_changed
}

import addr { Addr }
import json
import zonefile { Host, Mailbox, Name, Plan, Snapshot, TextEntry, Zone, build }
import ./helpers { host, ranged_zone, zone }

const zones = `"zones": [{"origin": "Example.com", "servers": ["ns.example.net"], "contact": "dns@example.net"}]`

test "a plan is read with its defaults" {
  text = "\{{zones}, " + `"hosts": [{"name": "a.example.com", "addresses": ["192.0.2.1"]}]}`
  expect json.decode_strict<Plan>(text)
    == Plan { zones: [zone("example.com")], hosts: [host("a.example.com", "192.0.2.1")] }
}

test "a zone's range is read" {
  text = `{"zones": [{"origin": "x", "servers": ["ns.example.net"], "contact": "dns@example.net",`
    + ` "range": {"first": "192.0.2.0", "last": "192.0.2.63"}}]}`
  expect json.decode_strict<Plan>(text).zones == [ranged_zone("x", "192.0.2.0", "192.0.2.63")]
}

test "a value that a zone file can't hold is refused as it's read" {
  field = each(
    `"hosts": [{"name": "a b", "addresses": ["192.0.2.1"]}]`,
    `"hosts": [{"name": "a", "addresses": ["192.0.2"]}]`,
    `"aliases": [{"name": "a", "target": "b", "ttl": -1}]`,
    `"aliases": [{"name": "a", "target": "b", "ttl": 2147483648}]`,
    `"services": [{"name": "a", "target": "b", "port": 65536}]`,
    `"texts": [{"name": "a", "value": "` + "a".repeat(65_280) + `"}]`,
  )
  expect json.decode_strict<Plan>("\{{zones}, {field}}") fails json.Error { .. }
}

// Callers keep these files, so every later version has to read this one.
test "a saved snapshot is recognized as unchanged" {
  saved = """
    \{"origin": "example.com.", "serial": 2027010900, "records": [
      \{"name": "example.com.", "ttl": 3600, "data": \{"ns": "ns.example.net."}},
      \{"name": "a.example.com.", "ttl": 3600, "data": \{"address": "192.0.2.1"}},
      \{"name": "example.com.", "ttl": 3600, "data": \{"soa": \{
        "primary": "ns.example.net.", "contact": "dns@example.net",
        "timers": \{"refresh": 7200, "retry": 900, "expire": 1209600, "negative_ttl": 300}}}}]}
    """
  plan = Plan { zones: [zone("example.com")], hosts: [host("a.example.com", "192.0.2.1")] }
  (files, _) = build(plan, [json.decode_saved<Snapshot>(saved)])
  expect files[0].snapshot.serial == 2027010900 and not files[0].is_changed
}

// A value that came back different would advance its zone's serial on every run.
test "any contact, address and text is unchanged after it's saved" (
  user: Text,
  at: Addr,
  text: Text,
) {
  plan = Plan {
    zones: [Zone { ..zone("x"), contact: Mailbox("{user.first_bytes(62)}a@example.net") }],
    hosts: [Host { name: Name("x"), addresses: [at] }],
    texts: [TextEntry { name: Name("x"), value: text.first_bytes(65_279) }],
  }

  (files, _) = build(plan, [])
  saved = json.decode_saved<Snapshot>(json.encode(files[0].snapshot))
  expect not build(plan, [saved]).0[0].is_changed
}

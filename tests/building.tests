import zonefile {
  Alias, Host, MailServer, Mailbox, Name, Plan, Pointer, Seconds, Service, TextEntry, Timers, Zone,
  build,
}
import ./helpers { alias, host, lines, mail, refusal, txt, zone }
import ./reader

fn sample() -> Plan {
  Plan {
    zones: [zone("example.com"), zone("example.org")],
    hosts: [host("web.example.com", "192.0.2.1"), Host { ..host("example.org", "::1"), ttl: 60 }],
    aliases: [alias("www.example.com", "web.example.com"), alias("*.example.org", "example.com")],
    mail_servers: [mail("example.com", "web.example.com")],
    services: [
      Service { name: Name("_sip._tcp.example.com"), target: Name("example.org"), port: 5060 },
    ],
    texts: [txt("example.com", "v=spf1 mx -all")],
  }
}

test "each record goes to its zone, in order" {
  (files, _) = build(sample(), [])
  expect files.map(lines) == [
    [
      "@ 3600 IN NS ns.example.net.",
      "@ 3600 IN MX 10 web",
      `@ 3600 IN TXT "v=spf1 mx -all"`,
      "_sip._tcp 3600 IN SRV 0 0 5060 example.org.",
      "web 3600 IN A 192.0.2.1",
      "www 3600 IN CNAME web",
    ],
    ["@ 3600 IN NS ns.example.net.", "@ 60 IN AAAA ::1", "* 3600 IN CNAME example.com."],
  ]
}

test "each type of record has the TTL that it's given, or else its zone's" {
  ttl: Seconds? = each(none, 0, 60, 0x7fff_ffff)
  target = Name("net")
  plan = Plan {
    zones: [Zone { ..zone("x"), ttl: 900 }],
    hosts: [Host { ..host("a.x", "192.0.2.1"), ttl }],
    aliases: [Alias { name: Name("b.x"), target, ttl }],
    mail_servers: [MailServer { domain: Name("c.x"), server: target, preference: 5, ttl }],
    services: [Service { name: Name("d.x"), target, priority: 1, weight: 2, port: 3, ttl }],
    texts: [TextEntry { name: Name("e.x"), value: "hello", ttl }],
    pointers: [Pointer { name: Name("f.x"), target, ttl }],
  }

  written = ttl else 900
  expect lines(build(plan, []).0[0]) == [
    "@ 900 IN NS ns.example.net.",
    "a {written} IN A 192.0.2.1",
    "b {written} IN CNAME net.",
    "c {written} IN MX 5 net.",
    "d {written} IN SRV 1 2 3 net.",
    "e {written} IN TXT \"hello\"",
    "f {written} IN PTR net.",
  ]
}

test "a zone's settings go in its SOA record" {
  timers = Timers { refresh: 1, retry: 2, expire: 3, negative_ttl: 4 }
  tuned = Zone { ..zone("example.com"), primary: Name("hidden.example.com"), ttl: 5, timers }
  (files, _) = build(Plan { zones: [tuned] }, [])
  expect files[0].text().lines()[1].words().list().join(" ")
    == "@ 5 IN SOA hidden dns.example.net. 1 1 2 3 4"
}

test "only the zone that changed gets a new serial" {
  var plan = sample()
  (first, _) = build(plan, [])
  plan.hosts.push(host("db.example.org", "192.0.2.2"))
  (second, _) = build(plan, first.map(file => file.snapshot))
  expect first.map(file => (file.snapshot.serial, file.is_changed)) == [(1, true), (1, true)]
  expect second.map(file => (file.snapshot.serial, file.is_changed)) == [(1, false), (2, true)]
  expect second[0].text() == first[0].text()
}

test "a change to any of a zone's settings advances its serial" {
  plain = zone("x")
  changed = each(
    Zone { ..plain, ttl: 1 },
    Zone { ..plain, primary: Name("a.net") },
    Zone { ..plain, servers: plain.servers + [Name("a.net")] },
    Zone { ..plain, contact: Mailbox(each("DNS@example.net", "dns@example.org")) },
    Zone {
      ..plain,
      timers: each(
        Timers { refresh: 1 },
        Timers { retry: 1 },
        Timers { expire: 1 },
        Timers { negative_ttl: 1 },
      ),
    },
  )
  (before, _) = build(Plan { zones: [plain] }, [])
  (after, _) = build(Plan { zones: [changed] }, [before[0].snapshot])
  expect after[0].snapshot.serial == 2
  expect reader.load(after[0].text()).lines != reader.load(before[0].text()).lines
}

test "an alias can't share its name" {
  var plan = sample()
  name = each("example.com", "web.example.com", "www.example.com", "_sip._tcp.example.com")
  plan.aliases.push(alias(name, "example.net"))
  expect refusal(plan) == "the alias {name}. shares its name with another record"
}

test "an alias may be given twice" {
  var plan = sample()
  plan.aliases.extend(sample().aliases)
  expect build(plan, []) == build(sample(), [])
}

test "a record that can't be published is refused" {
  stray = host("badexample.com", "192.0.2.1")
  expect refusal(Plan { ..sample(), hosts: [stray] })
    == "badexample.com. isn't in any of the plan's zones"
  empty = Host { name: Name("example.com"), addresses: [] }
  expect refusal(Plan { ..sample(), hosts: [empty] }) == "the host example.com. has no addresses"
}

test "a zone that can't be served is refused" {
  expect refusal(Plan { zones: [zone("a"), zone("A.")] }) == "the zone a. is in the plan twice"
  expect refusal(Plan { zones: [zone("*.a")] }) == "*.a. is a wildcard, so it can't be a zone"
  expect refusal(Plan { zones: [Zone { ..zone("a"), servers: [] }] }) == "a. has no name servers"
}

test "two snapshots of one zone are refused, even if it has left the plan" {
  snapshot = build(sample(), []).0[0].snapshot
  expect refusal(each(sample(), Plan { zones: [] }), [snapshot, snapshot])
    == "the zone example.com. has two previous snapshots"
}

test "a file's name has no slash" {
  (files, _) = build(Plan { zones: [zone("example.com"), zone("0/26.2.0.192.in-addr.arpa")] }, [])
  expect files.map(file => file.file_name())
    == ["example.com.zone", "0+26.2.0.192.in-addr.arpa.zone"]
  root = Plan { zones: [zone(".")], hosts: [host("ns.example.net", "192.0.2.1")] }
  expect build(root, []).0[0].file_name() == "@.zone"
}

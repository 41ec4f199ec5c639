import zonefile {
  Delegation, Host, Kind, MailServer, Name, Plan, Pointer, Service, build, find_warnings,
}
import ./helpers { delegation, host, lines, too_large, txt, warnings_of, zone }

fn plan_with_texts(origin: Str, sizes: [Size]) -> Plan {
  Plan { zones: [zone(origin)], texts: sizes.map(size => txt(origin, "a".repeat(size))) }
}

test "a text that no message can hold gets a warning" {
  expect warnings_of(plan_with_texts("example.com", [65_238])) == []
  found = warnings_of(plan_with_texts("example.com", [65_239]))
  expect found == [too_large("example.com", "example.com", :txt)]
  expect "{found[0]}"
    == "the TXT records of example.com. in example.com. "
      + "need over 65,535 bytes, which no DNS message can hold"
}

test "each string of a text counts, and a repeat doesn't" {
  (other, bytes) = each((0, 13), (255, 268), (256, 270))
  room = 65_535 - 16 - 3 - bytes - 12
  longest = room - room.ceil_div(256)
  expect warnings_of(plan_with_texts("x", [other, other, longest])) == []
  expect warnings_of(plan_with_texts("x", [other, longest + 1])) == [too_large("x", "x", :txt)]
}

test "the root's name takes one byte" {
  size = each(65_250, 65_251)
  plan = Plan { ..plan_with_texts(".", [size]), hosts: [host("ns.example.net", "::1")] }
  expect warnings_of(plan).size == size - 65_250
}

test "pointers that no message can hold get a warning, and are all published" {
  count = each(1926, 1927)
  plan = Plan {
    zones: [zone("example.com"), zone("2.0.192.in-addr.arpa")],
    hosts: List.filled_by(count, n => host("site{n.zero_pad(4)}.example.com", "192.0.2.80")),
  }

  (files, _) = build(plan, [])
  expect lines(files[1]).count(line => line.contains(" PTR ")) == count
  expect find_warnings(files)
    == if count == 1926 {
      []
    } else {
      [too_large("2.0.192.in-addr.arpa", "80.2.0.192.in-addr.arpa", :ptr)]
    }
}

// Each target takes 10 bytes.
fn add_records(edit plan: Plan, kind: Kind, count: Size) {
  name = Name("a.x")
  for n in 0..count {
    target = Name("{n.zero_pad(4)}.net")
    match kind {
      :ns => plan.delegations.push(Delegation { name, servers: [target] })
      :a => plan.hosts.push(Host { name, addresses: [:v4(u32(n))] })
      :aaaa => plan.hosts.push(Host { name, addresses: [:v6(1, u64(n))] })
      :mx => plan.mail_servers.push(MailServer { domain: name, server: target })
      :srv => plan.services.push(Service { name, target, port: 1 })
      :ptr => plan.pointers.push(Pointer { name, target })
      else => panic("not a type that this adds")
    }
  }
}

test "each type of record counts its own data" {
  (kind, bytes) = each((Kind.ns, 10), (:a, 4), (:aaaa, 16), (:mx, 12), (:srv, 16), (:ptr, 10))
  most = (65_535 - 16 - 5) / (12 + bytes)
  var plan = Plan { zones: [zone("x")] }
  add_records(edit plan, kind, most)
  expect warnings_of(plan) == []
  add_records(edit plan, kind, most + 1)
  expect warnings_of(plan) == [too_large("x", "a.x", kind)]
}

test "A and AAAA records are counted apart" {
  var plan = Plan { zones: [zone("x")] }
  add_records(edit plan, :a, 4000)
  add_records(edit plan, :aaaa, 2000)
  expect warnings_of(plan) == []
}

test "a hidden set isn't judged, unless it's published as glue" {
  var plan = Plan { zones: [zone("x")], delegations: [delegation("a.x", "ns.example.net")] }
  add_records(edit plan, :a, 5000)
  expect warnings_of(plan) == []
  plan.delegations.push(delegation("a.x", "a.x"))
  expect warnings_of(plan) == [too_large("x", "a.x", :a)]
}

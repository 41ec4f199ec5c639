import zonefile { Host, Name, Plan, build }
import ./helpers { address, alias, delegation, host, lines, refusal, txt, zone }

fn lab_plan() -> Plan {
  addresses = [address("192.0.2.1"), address("2001:db8::1")]
  Plan {
    zones: [zone("example.com")],
    hosts: [Host { name: Name("ns.lab.example.com"), addresses }],
    delegations: [delegation("lab.example.com", "ns.lab.example.com")],
  }
}

test "a server inside its delegation has its addresses published, and nothing else" {
  var plan = lab_plan()
  plan.texts.push(txt("ns.lab.example.com", "rack 4"))
  (files, hidden) = build(plan, [])
  expect lines(files[0])[1..]
    == ["lab 3600 IN NS ns.lab", "ns.lab 3600 IN A 192.0.2.1", "ns.lab 3600 IN AAAA 2001:db8::1"]
  expect hidden.map(report => report.record.data) == [:txt("rack 4")]
}

test "a server may have its delegation's own name" {
  plan = Plan {
    zones: [zone("example.com")],
    hosts: [host("lab.example.com", "192.0.2.1")],
    delegations: [delegation("lab.example.com", "lab.example.com")],
  }

  (files, hidden) = build(plan, [])
  expect lines(files[0])[1..] == ["lab 3600 IN NS lab", "lab 3600 IN A 192.0.2.1"]
  expect hidden.is_empty()
}

test "two delegations may be served from inside each other" {
  plan = Plan {
    zones: [zone("x")],
    hosts: [host("ns.a.x", "192.0.2.1"), host("ns.b.x", "192.0.2.2")],
    delegations: [delegation("a.x", "ns.b.x"), delegation("b.x", "ns.a.x")],
  }

  (files, _) = build(plan, [])
  expect lines(files[0])[1..] == [
    "a 3600 IN NS ns.b",
    "ns.a 3600 IN A 192.0.2.1",
    "b 3600 IN NS ns.a",
    "ns.b 3600 IN A 192.0.2.2",
  ]
}

test "glue is copied from a zone of the plan, and a new address changes both zones" {
  var plan = Plan {
    zones: [zone("example.com"), zone("lab.example.com", server: "ns.lab.example.com")],
    hosts: [host("ns.lab.example.com", "192.0.2.1")],
  }

  (before, _) = build(plan, [])
  plan.hosts = [host("ns.lab.example.com", "192.0.2.2")]
  (after, _) = build(plan, before.map(file => file.snapshot))
  expect lines(after[0])[1..] == ["lab 3600 IN NS ns.lab", "ns.lab 3600 IN A 192.0.2.2"]
  expect lines(after[1]) == ["@ 3600 IN NS ns", "ns 3600 IN A 192.0.2.2"]
  expect after.map(file => file.snapshot.serial) == [2, 2]
}

test "a host may be hidden in its own zone, and still be glue in the one above" {
  plan = Plan {
    zones: [zone("x", server: "ns.b.a.x"), zone("a.x")],
    hosts: [host("ns.b.a.x", "192.0.2.1")],
    delegations: [delegation("b.a.x", "a.net")],
  }

  (files, hidden) = build(plan, [])
  expect lines(files[0]).has("ns.b.a 3600 IN A 192.0.2.1")
  expect hidden.map(report => (report.zone, report.record.name))
    == [(Name("a.x"), Name("ns.b.a.x"))]
}

test "a server outside the zone gets no glue" {
  plan = Plan {
    zones: [zone("example.com"), zone("example.org")],
    hosts: [host("ns.example.org", "192.0.2.1")],
    delegations: [delegation("lab.example.com", "ns.example.org")],
  }

  (files, _) = build(plan, [])
  expect lines(files[0])[1..] == ["lab 3600 IN NS ns.example.org."]
}

test "a hidden delegation neither needs nor gets glue" {
  var plan = lab_plan()
  plan.delegations.push(delegation("a.lab.example.com", "ns.a.lab.example.com"))
  if each(true, false) { plan.hosts.push(host("ns.a.lab.example.com", "192.0.2.2")) }
  expect build(plan, []).0 == build(lab_plan(), []).0
}

test "a server that's named within the zone has to be a host" {
  server = each("ns.lab.example.com", "ns.example.com", "www.example.com")
  plan = Plan {
    zones: [zone("example.com")],
    aliases: [alias("www.example.com", "example.net")],
    delegations: [delegation("lab.example.com", server)],
  }

  message = "the name server {server}. needs a host that gives its address"
  expect refusal(plan) == message
  expect refusal(Plan { zones: [zone("example.com", server)] }) == message
}

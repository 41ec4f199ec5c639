import zonefile { Delegation, Name, Plan, build }
import ./helpers { alias, delegation, host, lines, refusal, txt, zone }

test "a delegation is written in the zone above it" {
  lab = Delegation {
    name: Name("lab.example.com"),
    servers: [Name("b.net"), Name("a.net")],
    ttl: 60,
  }

  (files, hidden) = build(Plan { zones: [zone("example.com")], delegations: [lab] }, [])
  expect lines(files[0])[1..] == ["lab 60 IN NS a.net.", "lab 60 IN NS b.net."]
  expect hidden.is_empty()
}

test "a zone of the plan is delegated by the one above it, and keeps its own records" {
  plan = Plan {
    zones: [zone("example.com"), zone("lab.example.com", server: "a.net")],
    hosts: [host("lab.example.com", "192.0.2.1"), host("slab.example.com", "192.0.2.2")],
  }

  (files, hidden) = build(plan, [])
  expect lines(files[0])[1..] == ["lab 3600 IN NS a.net.", "slab 3600 IN A 192.0.2.2"]
  expect lines(files[1]) == ["@ 3600 IN NS a.net.", "@ 3600 IN A 192.0.2.1"]
  expect hidden.is_empty()
}

test "a zone of the plan may also be delegated by hand, but only to its own servers" {
  zones = [zone("example.com"), zone("lab.example.com", server: "a.net")]
  same = Delegation { ..delegation("lab.example.com", "a.net"), ttl: 86_400 }
  (files, _) = build(Plan { zones, delegations: [same] }, [])
  expect lines(files[0])[1..] == ["lab 86400 IN NS a.net."]
  expect refusal(Plan { zones, delegations: [delegation("lab.example.com", "b.net")] })
    == "the zone lab.example.com. is delegated to servers other than its own"
}

test "records at or beneath a delegation are reported, and left out" {
  plan = Plan {
    zones: [zone("example.com")],
    hosts: [
      host("pc.deep.lab.example.com", "192.0.2.1"),
      host("pc.deep.lab.example.com", "192.0.2.1"),
    ],
    aliases: [alias("www.lab.example.com", "example.com")],
    texts: [txt("lab.example.com")],
    delegations: [
      delegation("deep.lab.example.com", "b.net"),
      delegation("lab.example.com", "a.net"),
    ],
  }

  (files, hidden) = build(plan, [])
  expect lines(files[0])[1..] == ["lab 3600 IN NS a.net."]
  reason = "is left out of example.com., since lab.example.com. is delegated"
  expect hidden.map(report => "{report}") == [
    "the TXT record of lab.example.com. {reason}",
    "the NS record of deep.lab.example.com. {reason}",
    "the A record of pc.deep.lab.example.com. {reason}",
    "the CNAME record of www.lab.example.com. {reason}",
  ]
}

test "a zone beneath someone else's is built, and its delegation is reported" {
  plan = Plan {
    zones: [zone("example.com"), zone("ours.lab.example.com")],
    hosts: [host("pc.ours.lab.example.com", "192.0.2.1")],
    delegations: [delegation("lab.example.com", "a.net")],
  }

  (files, hidden) = build(plan, [])
  expect lines(files[1])[1..] == ["pc 3600 IN A 192.0.2.1"]
  expect hidden.map(report => report.record.name) == [Name("ours.lab.example.com")]
}

test "an alias at a delegation's own name is reported, and left out" {
  plan = Plan {
    zones: [zone("example.com")],
    aliases: [alias("lab.example.com", "example.net")],
    delegations: [delegation("lab.example.com", "a.net")],
  }

  (files, hidden) = build(plan, [])
  expect lines(files[0])[1..] == ["lab 3600 IN NS a.net."]
  expect hidden.map(report => report.record.data.kind()) == [:cname]
}

test "a hidden record isn't a change" {
  var plan = Plan {
    zones: [zone("example.com")],
    delegations: [delegation("lab.example.com", "a.net")],
  }

  (before, _) = build(plan, [])
  plan.hosts.push(host("pc.lab.example.com", "192.0.2.1"))
  (after, hidden) = build(plan, [before[0].snapshot])
  expect hidden.size == 1 and not after[0].is_changed
}

test "a delegation that can't be served is refused" {
  zones = [zone("example.com")]
  expect refusal(Plan { zones, delegations: [delegation("*.example.com", "a.net")] })
    == "*.example.com. is a wildcard, so it can't be a zone"
  expect refusal(Plan {
    zones,
    delegations: [Delegation { name: Name("a.example.com"), servers: [] }],
  }) == "a.example.com. has no name servers"

  expect refusal(Plan { zones, delegations: [delegation("example.com", "ns.example.net")] })
    == "none of the plan's zones is above the delegation example.com."
}

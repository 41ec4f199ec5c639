import zonefile { Name, Plan, Pointer, Reason, Service, Zone, build, find_warnings }
import ./helpers { alias, delegation, host, lines, mail, target_warning, txt, warnings_of, zone }

test "a server that's an alias or has no address gets a warning" {
  var plan = Plan {
    zones: [zone("example.com"), zone("example.org", server: "ns1.example.com")],
    hosts: [host("web.example.com", "192.0.2.1")],
    aliases: [alias("mail.example.com", "web.example.com")],
    delegations: [delegation("lab.example.com", "ns.example.net")],
    mail_servers: [
      mail("example.com", "mail.example.com"),
      mail("example.com", "mx.lab.example.com"),
    ],
    services: [Service { name: Name("_sip._tcp.example.com"), target: Name("."), port: 5060 }],
  }

  mx = target_warning("example.com", "example.com", :mx, "mail.example.com", :target_is_alias)
  ns = target_warning("example.org", "example.org", :ns, "ns1.example.com", :target_without_address)
  expect warnings_of(plan) == [mx, ns]
  expect "{mx}"
    == "the MX record of example.com. in example.com. has the target mail.example.com., which is an alias"
  expect "{ns}"
    == "the NS record of example.org. in example.org. has the target ns1.example.com., which has no address"

  plan.hosts.push(host("*.example.com", "192.0.2.2"))
  expect warnings_of(plan) == [mx]
  plan.texts.push(txt("ns1.example.com"))
  expect warnings_of(plan) == [mx, ns]
}

// Returns why a service with this target gets a warning, if it does.
fn judge(take plan: Plan, target: Str) -> Reason? {
  plan.services = [Service { name: plan.zones[0].origin, target: Name(target), port: 1 }]
  warnings_of(plan).first_where(found => found.kind == :srv)?.reason
}

// This follows the example in RFC 4592, section 2.2.1.
test "a wildcard answers only beneath the closest name that exists" {
  plan = Plan {
    zones: [zone("x")],
    hosts: [host("*.x", "::1"), host("host1.x", "192.0.2.1")],
    aliases: [alias("*.aliased.x", "host1.x")],
    texts: [txt("_ssh._tcp.host1.x"), txt("_ssh._tcp.host2.x"), txt("*.texts.x")],
  }

  expect judge(plan, each("host1.x", "host3.x", "foo.bar.x", "*.x", "*.bar.x", "1host2.x")) is none
  expect judge(plan, each("a.aliased.x", "a.b.aliased.x")) == :target_is_alias
  for target in ["x", "host2.x", "a.host1.x", "_telnet._tcp.host1.x", "aliased.x", "a.texts.x"] {
    expect judge(plan, target) == :target_without_address
  }
}

test "a wildcard doesn't answer in a zone beneath its own" {
  plan = Plan { zones: [zone("x"), zone("a.b.x")], hosts: [host("*.x", "::1")] }
  expect judge(plan, each("b.x", "a.b.x", "c.a.b.x")) == :target_without_address
}

test "the root zone's names are judged, but not the root" {
  var plan = Plan { zones: [zone(".")], hosts: [host("ns.example.net", "::1")] }
  expect judge(plan, ".") is none
  expect judge(plan, "a.org") == :target_without_address
  plan.hosts.push(host("*", "::1"))
  expect judge(plan, "a.org") is none
  expect judge(plan, "a.net") == :target_without_address
}

test "a name that's delegated away isn't judged, unless it's in a zone of the plan" {
  plan = Plan {
    zones: [zone("x"), zone("ours.lab.x")],
    aliases: [alias("hidden.lab.x", "x"), alias("*.x", "x")],
    delegations: [delegation("lab.x", "ns.example.net")],
  }

  expect judge(plan, each("lab.x", "a.lab.x", "hidden.lab.x", "a.y")) is none
  expect judge(plan, "y") == :target_not_full_name
  expect judge(plan, "a.ours.lab.x") == :target_without_address
}

test "an NS record is judged in each zone that publishes it" {
  plan = Plan { zones: [zone("x"), zone("a.x", server: "ns.y"), zone("y")] }
  expect warnings_of(plan) == [
    target_warning("x", "a.x", :ns, "ns.y", :target_without_address),
    target_warning("a.x", "a.x", :ns, "ns.y", :target_without_address),
  ]
}

test "hidden records, pointers and primary servers aren't judged" {
  plan = Plan {
    zones: [Zone { ..zone("x"), primary: Name("missing.x") }],
    mail_servers: [mail("lab.x", "missing.x")],
    pointers: [Pointer { name: Name("x"), target: Name("missing.x") }],
    delegations: [delegation("lab.x", "ns.example.net"), delegation("a.lab.x", "missing.x")],
  }

  expect warnings_of(plan) == []
}

test "a target that's an address or a short name gets a warning" {
  plan = Plan {
    zones: [Zone { ..zone("example.com", server: "192.0.2.53"), primary: Name("ns1") }],
    hosts: [host("web.example.com", "192.0.2.10")],
    aliases: [alias("www.example.com", "web"), alias("old.example.com", "www.example.com")],
    mail_servers: ["192.0.2.25", "mail", ".", "mail.example.net", "25.example.net"].map(
      server => mail("example.com", server)
    ),
    services: [Service { name: Name("_sip._tcp.example.com"), target: Name("sip"), port: 5060 }],
    pointers: [Pointer { name: Name("example.com"), target: Name("web") }],
  }

  (files, _) = build(plan, [])
  expect lines(files[0]).has("@ 3600 IN NS 192.0.2.53.")
  expect find_warnings(files).map(found => "{found}")
    == [
      "the NS record of example.com. in example.com. has the target 192.0.2.53.",
      "the MX record of example.com. in example.com. has the target 192.0.2.25.",
      "the MX record of example.com. in example.com. has the target mail.",
      "the SRV record of _sip._tcp.example.com. in example.com. has the target sip.",
      "the CNAME record of www.example.com. in example.com. has the target web.",
    ].map(
      start => "{start}, which looks like an address or a short name, where a full name is needed"
    )
}

test "a short name that's one of the plan's zones is a full name" {
  var plan = Plan {
    zones: [zone("example.com"), zone("lan")],
    aliases: [alias("www.example.com", "lan")],
    mail_servers: [mail("example.com", "lan")],
  }

  expect warnings_of(plan)
    == [target_warning("example.com", "example.com", :mx, "lan", :target_without_address)]
  plan.hosts.push(host("lan", "192.0.2.20"))
  expect warnings_of(plan) == []
}

test "a name that the plan's zones delegate is a full name, whatever it looks like" {
  plan = Plan {
    zones: [zone(each(".", "53"), server: "ns.53")],
    hosts: [host("ns.53", "::1")],
    delegations: [delegation("2.53", "ns.53")],
  }

  expect judge(plan, "192.0.2.53") is none
}

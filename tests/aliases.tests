import zonefile { Plan, build, find_warnings }
import ./helpers { alias, delegation, host, lines, target_warning, txt, warnings_of, zone }

test "an alias that leads into a circle or to nothing is published, with a warning" {
  links = [("a", "b"), ("b", "a"), ("c", "a"), ("www", "wbe"), ("ftp", "web")]
  plan = Plan {
    zones: [zone("example.com")],
    hosts: [host("web.example.com", "192.0.2.1")],
    aliases: links.map(((name, target)) => alias("{name}.example.com", "{target}.example.com"))
      + [alias("cdn.example.com", "cdn.example.net")],
  }

  (files, _) = build(plan, [])
  expect lines(files[0]).count(line => line.contains(" CNAME ")) == 6
  expect find_warnings(files).map(warning => "{warning}".replace(".example.com.", "")) == [
    "the CNAME record of a in example.com. has the target b, which leads into a circle of aliases",
    "the CNAME record of b in example.com. has the target a, which leads into a circle of aliases",
    "the CNAME record of c in example.com. has the target a, which leads into a circle of aliases",
    "the CNAME record of www in example.com. has the target wbe, which leads to a name with no records",
  ]
}

test "a chain may end at any record, but not at a name that only has names beneath it" {
  plan = Plan {
    zones: [zone("x"), zone("y")],
    texts: [txt("text.empty.y", "")],
    aliases: [
      alias("a.x", "a.y"),
      alias("a.y", "empty.y"),
      alias("b.x", each("text.empty.y", "y")),
    ],
  }

  expect warnings_of(plan) == [
    target_warning("x", "a.x", :cname, "a.y", :dead_end),
    target_warning("y", "a.y", :cname, "empty.y", :dead_end),
  ]
}

test "an alias under arpa may end at nothing, but may not go round in a circle" {
  plan = Plan {
    zones: [zone("x"), zone("sharpa"), zone("10.in-addr.arpa")],
    aliases: [
      alias("1.10.in-addr.arpa", each("missing.x", "9.10.in-addr.arpa")),
      alias("2.10.in-addr.arpa", "2.10.in-addr.arpa"),
      alias("a.x", "1.10.in-addr.arpa"),
      alias("a.sharpa", "9.10.in-addr.arpa"),
    ],
  }

  expect warnings_of(plan) == [
    target_warning("x", "a.x", :cname, "1.10.in-addr.arpa", :dead_end),
    target_warning("sharpa", "a.sharpa", :cname, "9.10.in-addr.arpa", :dead_end),
    target_warning("10.in-addr.arpa", "2.10.in-addr.arpa", :cname, "2.10.in-addr.arpa", :circle),
  ]
}

test "a chain runs through wildcards" {
  var plan = Plan { zones: [zone("x")], aliases: [alias("*.x", "web.x"), alias("a.x", "b.c.x")] }
  expect warnings_of(plan) == [
    target_warning("x", "*.x", :cname, "web.x", :circle),
    target_warning("x", "a.x", :cname, "b.c.x", :circle),
  ]
  plan.hosts = [host("db.web.x", "::1")]
  expect warnings_of(plan) == [
    target_warning("x", "*.x", :cname, "web.x", :dead_end),
    target_warning("x", "a.x", :cname, "b.c.x", :dead_end),
  ]
  plan.hosts = [host("web.x", "::1")]
  expect warnings_of(plan) == []
}

test "a chain isn't followed through a hidden alias, or judged at the root" {
  plan = Plan {
    zones: [zone("x")],
    aliases: [
      alias("a.x", "b.lab.x"),
      alias("b.lab.x", each("a.x", "missing.x")),
      alias("c.x", "."),
    ],
    delegations: [delegation("lab.x", "ns.example.net")],
  }

  expect warnings_of(plan) == []
}

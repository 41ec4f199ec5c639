import random
import zonefile { Host, Name, Plan, Pointer, build }
import ./helpers { address, alias, delegation, host, lines, zone }

const reverse_origin = "2.0.192.in-addr.arpa"

fn plan_with(take hosts: List<Host>) -> Plan {
  Plan { zones: [zone(reverse_origin), zone("example.com")], hosts }
}

// Returns what the plan's first zone has after its SOA and NS records.
fn reverse_lines(plan: Plan) -> List<Text> { lines(build(plan, []).0[0])[1..] }

test "an address points back to each of its hosts" {
  plan = plan_with([
    host("b.example.com", "192.0.2.1"),
    host("a.example.com", "192.0.2.1"),
    Host { ..host("c.example.com", "192.0.2.2"), ttl: 60 },
  ])
  expect reverse_lines(plan) == [
    "1 3600 IN PTR a.example.com.",
    "1 3600 IN PTR b.example.com.",
    "2 60 IN PTR c.example.com.",
  ]
}

test "an IPv6 address points back by its hex digits" {
  plan = Plan {
    zones: [zone("8.b.d.0.1.0.0.2.ip6.arpa"), zone("example.com")],
    hosts: [host("a.example.com", "2001:db8::1f")],
  }

  expect reverse_lines(plan) == ["f.1{".0".repeat(22)} 3600 IN PTR a.example.com."]
}

test "there's no pointer for a wildcard, a host that opts out, or someone else's address" {
  plan = plan_with([
    host("*.example.com", "192.0.2.1"),
    Host { ..host("a.example.com", "192.0.2.2"), has_reverse: false },
    host("b.example.com", "198.51.100.1"),
  ])
  expect reverse_lines(plan) == []
}

test "a pointer that's given replaces the derived ones" {
  var plan = plan_with([host("a.example.com", "192.0.2.1")])
  plan.pointers = [
    Pointer { name: Name.reverse_of(address("192.0.2.1")), target: Name("mail.net") },
  ]
  expect reverse_lines(plan) == ["1 3600 IN PTR mail.net."]
}

test "a derived pointer beneath a delegation is reported" {
  plan = Plan {
    zones: [zone("10.in-addr.arpa"), zone("example.com")],
    hosts: [host("a.example.com", "10.1.0.1"), host("b.example.com", "10.2.0.1")],
    delegations: [delegation("2.10.in-addr.arpa", "a.net")],
  }

  expect reverse_lines(plan) == ["1.0.1 3600 IN PTR a.example.com.", "2 3600 IN NS a.net."]
  expect build(plan, []).1.map(report => report.record.name) == [Name("1.0.2.10.in-addr.arpa")]
}

test "a pointer follows the alias of a classless delegation" {
  var plan = plan_with([host("a.example.com", "192.0.2.1")])
  plan.zones.push(zone("0/26.{reverse_origin}"))
  plan.aliases = [alias("1.{reverse_origin}", "1.0/26.{reverse_origin}")]
  expect reverse_lines(plan) == ["0/26 3600 IN NS ns.example.net.", "1 3600 IN CNAME 1.0/26"]
  expect lines(build(plan, []).0[2])[1..] == ["1 3600 IN PTR a.example.com."]
}

test "a pointer follows a chain of aliases to its end" {
  length = each(1, 2, 3, 40)
  var plan = plan_with([host("a.example.com", "192.0.2.1")])
  plan.aliases = [alias("1.{reverse_origin}", "hop1.example.com")]
  for n in 1..length {
    plan.aliases.push(alias("hop{n}.example.com", "hop{n + 1}.example.com"))
  }

  expect lines(build(plan, []).0[1]).filter(line => line.contains("PTR"))
    == ["hop{length} 3600 IN PTR a"]
}

test "a pointer that's given at the end of an alias replaces the derived ones" {
  var plan = plan_with([host("a.example.com", "192.0.2.1")])
  plan.aliases = [alias("1.{reverse_origin}", "end.{reverse_origin}")]
  plan.pointers = [Pointer { name: Name("end.{reverse_origin}"), target: Name("mail.net") }]
  expect reverse_lines(plan) == ["1 3600 IN CNAME end", "end 3600 IN PTR mail.net."]
}

test "hidden aliases lead a pointer only if they agree, whatever their order" {
  var plan = Plan {
    zones: [zone("example.com"), zone("in-addr.arpa")],
    hosts: [host("a.example.com", "192.0.2.1")],
    aliases: [alias("1.{reverse_origin}", "p.example.com")],
    delegations: [delegation(reverse_origin, "a.net")],
  }

  expect lines(build(plan, []).0[0])[1..] == ["a 3600 IN A 192.0.2.1", "p 3600 IN PTR a"]

  plan.aliases.insert(each(0, 1), alias("1.{reverse_origin}", "q.example.com"))
  (files, hidden) = build(plan, [])
  expect lines(files[0])[1..] == ["a 3600 IN A 192.0.2.1"]
  expect hidden.map(report => report.record.data.kind()) == [:cname, :cname, :ptr]
}

test "aliases that lead back to the reverse name get no pointer" {
  var plan = plan_with([host("a.example.com", "192.0.2.1")])
  plan.aliases = [
    alias("1.{reverse_origin}", "x.example.com"),
    alias("x.example.com", "1.{reverse_origin}"),
  ]
  expect reverse_lines(plan) == ["1 3600 IN CNAME x.example.com."]
}

test "chains that join share their end, or their circle, in any order" (seed: u32) {
  var plan = plan_with(List.filled_by(4, n => host("h{n}.example.com", "192.0.2.{n}")))
  plan.aliases = [
    alias("0.{reverse_origin}", "1.{reverse_origin}"),
    alias("1.{reverse_origin}", "hop.example.com"),
    alias("hop.example.com", "end.{reverse_origin}"),
    alias("2.{reverse_origin}", "3.{reverse_origin}"),
    alias("3.{reverse_origin}", "circle.example.com"),
    alias("circle.example.com", "circle.example.com"),
  ]

  var rng = random.new(seed)
  rng.shuffle(edit plan.aliases)
  expect build(plan, []).0.flat_map(lines).filter(line => line.contains("PTR"))
    == ["end 3600 IN PTR h0.example.com.", "end 3600 IN PTR h1.example.com."]
}

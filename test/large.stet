// Builds a large estate twice, to catch any step whose time grows faster than the plan.

import addr { Addr }
import zonefile { Alias, Delegation, Host, Mailbox, Name, Plan, Zone }

const host_count = 100_000
const site_count = 1000
const delegation_count = 10_000

fn zone(origin: Str) -> Zone {
  Zone {
    origin: Name(origin),
    servers: [Name("ns.example.net")],
    contact: Mailbox("dns@example.net"),
  }
}

fn large_plan() -> Plan {
  var plan = Plan {
    zones: [zone("example.com"), zone("10.in-addr.arpa"), zone("8.b.d.0.1.0.0.2.ip6.arpa")],
  }

  for n in 0..site_count { plan.zones.push(zone("site{n}.example.org")) }

  for n in 0..host_count {
    // The first hosts each serve a delegation from inside it.
    domain = if n < delegation_count { "team{n}.example.com" } else { "example.com" }
    name = Name("host{n}.{domain}")
    addresses: List<Addr> = [:v4(0x0a00_0000 + u32(n)), :v6(0x2001_0db8_0000_0000, u64(n))]
    plan.hosts.push(Host { name, addresses })
    plan.aliases.push(Alias {
      name: Name("alias{n}.site{n % site_count}.example.org"),
      target: name,
    })

    if n < delegation_count {
      plan.delegations.push(Delegation { name: Name(domain), servers: [name] })
    }
  }

  plan
}

fn main() -> u8 {
  plan = large_plan()
  started = Clock.monotonic()
  (files, hidden) = zonefile.build(plan, [])
  line_count = files.sum(file => file.text().count("\n"))
  Console.print("{line_count} lines in {files.size} files took {Clock.monotonic() - started}")

  warnings = zonefile.find_warnings(files)
  Console.print("with warnings, it took {Clock.monotonic() - started}")

  (rebuilt, _) = zonefile.build(plan, files.map(file => file.snapshot))
  is_right = line_count == 3 * files.size + 5 * host_count + delegation_count
    and hidden.is_empty()
    and warnings.is_empty()
    and rebuilt.all(file => not file.is_changed)
  if is_right { 0 } else { 1 }
}

// Makes plans from generated items. They have so few names that those often overlap.

import zonefile { Delegation, Host, MailServer, Name, Plan, Service, TextEntry, Zone }
import ./helpers { address, alias, zone }

const reverse_origin = "2.0.192.in-addr.arpa."

pub table Place | text: Str {
  top           | "x."
  a             | "a.x."
  b             | "b.x."
  lookalike     | "ba.x."
  in_a          | "b.a.x."
  in_b          | "a.b.x."
  deep          | "x.b.a.x."
}

pub type Octet = Int where 1 <= it <= 3
pub type Ttl = Int where 1 <= it <= 3

// A server of none is one outside the plan.
pub type Item =
  | child_zone(Place, server: Place?)
  | delegate(Place, server: Place?, ttl: Ttl?)
  | host(Place, Octet, ttl: Ttl?)
  | alias(Place, target: Place)
  | mail(Place, server: Place)
  | service(Place, target: Place)
  | text(Place, Octet)

pub type Items = List<Item> where it.size <= 24

fn server_text(server: Place?) -> Str { server?.text else "ns.example.net." }

pub fn plan_of(items: [Item]) -> Plan {
  var plan = Plan { zones: [zone("x"), zone(reverse_origin)] }
  for item in items {
    match item {
      :child_zone(at, server) =>
        plan.zones.push(Zone { ..zone(at.text, server_text(server)), ttl: 2 })
      :delegate(at, server, ttl) => plan.delegations.push(Delegation {
        name: Name(at.text),
        servers: [Name(server_text(server))],
        ttl,
      })
      :host(at, octet, ttl) =>
        plan.hosts.push(Host { name: Name(at.text), addresses: [address("192.0.2.{octet}")], ttl })
      :alias(at, target) => plan.aliases.push(alias(at.text, target.text))
      :mail(at, server) =>
        plan.mail_servers.push(MailServer { domain: Name(at.text), server: Name(server.text) })
      :service(at, target) =>
        plan.services.push(Service { name: Name(at.text), target: Name(target.text), port: 80 })
      :text(at, octet) => plan.texts.push(TextEntry { name: Name(at.text), value: "v={octet}" })
    }
  }

  plan
}

// Compares whole builds with a slow, plain model, on plans whose few names often overlap. The model
// uses none of the package's code, and the files are read back from their text.

import json
import random
import zonefile {
  Delegation, Host, MailServer, Name, Plan, Service, Snapshot, TextEntry, Zone, build,
}
import ./helpers { address, alias, zone }
import ./reader { Line }

const reverse_origin = "2.0.192.in-addr.arpa."

table Place | text: Str {
  top       | "x."
  a         | "a.x."
  b         | "b.x."
  lookalike | "ba.x."
  in_a      | "b.a.x."
  in_b      | "a.b.x."
  deep      | "x.b.a.x."
}

type Octet = Int where 1 <= it <= 3
type Ttl = Int where 1 <= it <= 3

// A server of none is one outside the plan.
type Item =
  | child_zone(Place, server: Place?)
  | delegate(Place, server: Place?, ttl: Ttl?)
  | host(Place, Octet, ttl: Ttl?)
  | alias(Place, target: Place)
  | mail(Place, server: Place)
  | service(Place, target: Place)
  | text(Place, Octet)

fn server_text(server: Place?) -> Str { server?.text else "ns.example.net." }

fn plan_of(items: [Item]) -> Plan {
  var plan = Plan { zones: [zone("x"), zone(reverse_origin)] }
  for item in items {
    match item {
      :child_zone(at, server) =>
        plan.zones.push(Zone { ..zone(at.text, server_text(server)), ttl: 2 })
      :delegate(at, server, ttl) => plan.delegations.push(Delegation {
        name: Name(at.text),
        servers: [Name(server_text(server))],
        ttl,
      })
      :host(at, octet, ttl) =>
        plan.hosts.push(Host { name: Name(at.text), addresses: [address("192.0.2.{octet}")], ttl })
      :alias(at, target) => plan.aliases.push(alias(at.text, target.text))
      :mail(at, server) =>
        plan.mail_servers.push(MailServer { domain: Name(at.text), server: Name(server.text) })
      :service(at, target) =>
        plan.services.push(Service { name: Name(at.text), target: Name(target.text), port: 80 })
      :text(at, octet) => plan.texts.push(TextEntry { name: Name(at.text), value: "v={octet}" })
    }
  }

  plan
}

// A record that the plan asks for, in whichever zone.
data Wish { name: Text, kind: Text, value: Text, ttl: Int? = none }

data ModelZone { origin: Text, server: Text, ttl: Int }

// `hidden` has the name and the type of each hidden record.
data Expected { origin: Text, lines: Set<Line>, hidden: Set<(Text, Text)> }

fn is_at_or_below(name: Str, domain: Str) -> Bool { ".{name}".ends_with(".{domain}") }

fn model_zones(items: [Item]) -> List<ModelZone> {
  fixed =
    ["x.", reverse_origin].map(origin => ModelZone { origin, server: server_text(none), ttl: 3600 })
  fixed + items.filter_map(item => {
    :child_zone(at, server) = item else return none
    ModelZone { origin: at.text, server: server_text(server), ttl: 2 }
  })
}

fn wishes_of(item: Item) -> List<Wish> {
  match item {
    :child_zone(_, _) => []
    :delegate(at, server, ttl) => [
      Wish { name: at.text, kind: "NS", value: server_text(server), ttl },
    ]
    :host(at, octet, ttl) => [
      Wish { name: at.text, kind: "A", value: "192.0.2.{octet}", ttl },
      Wish { name: "{octet}.{reverse_origin}", kind: "PTR", value: at.text, ttl },
    ]
    :alias(at, target) => [Wish { name: at.text, kind: "CNAME", value: target.text }]
    :mail(at, server) => [Wish { name: at.text, kind: "MX", value: "10 {server.text}" }]
    :service(at, target) => [Wish { name: at.text, kind: "SRV", value: "0 0 80 {target.text}" }]
    :text(at, octet) => [Wish { name: at.text, kind: "TXT", value: "v={octet}" }]
  }
}

fn home_of(wish: Wish, zones: [ModelZone]) -> Text? {
  zones
    .map(each_zone => each_zone.origin)
    .filter(
      origin => is_at_or_below(wish.name, origin)
        and not (wish.kind == "NS" and wish.name == origin)
    )
    .max_by(origin => origin.size)
}

// Returns none if the plan has to be refused.
fn model(items: [Item]) -> List<Expected>? {
  zones = model_zones(items)
  var wishes = items.flat_map(wishes_of)
  if wishes.any(wish => home_of(wish, zones) is none) { return none }

  for each_zone in zones {
    if zones.count(other => other.origin == each_zone.origin) > 1 { return none }
    given = wishes.filter(wish => wish.kind == "NS" and wish.name == each_zone.origin)
    if given.any(wish => wish.value != each_zone.server) { return none }
    if given.is_empty() {
      wishes.push(Wish { name: each_zone.origin, kind: "NS", value: each_zone.server })
    }
  }

  var expected = List<Expected>()
  for each_zone in zones { expected.push(try model_zone(each_zone, zones, wishes)) }
  expected
}

fn model_zone(this: ModelZone, zones: [ModelZone], wishes: [Wish]) -> Expected? {
  own = wishes.filter(wish => home_of(wish, zones) == this.origin)
  soa = "{this.server} dns.example.net. 7200 900 1209600 300"
  var shown = own.filter(wish => not own.any(cut => hides(cut, wish)))
  shown.push(Wish { name: this.origin, kind: "SOA", value: soa })
  shown.push(Wish { name: this.origin, kind: "NS", value: this.server })

  for ns in shown.filter(wish => wish.kind == "NS" and is_at_or_below(wish.value, this.origin)) {
    glue = wishes.filter(wish => wish.kind == "A" and wish.name == ns.value)
    if glue.is_empty() { return none }
    shown.extend(glue)
  }

  var lines = Set<Line>()
  for wish in shown {
    peers = shown.filter(other => other.name == wish.name)
    if wish.kind == "CNAME" and peers.any(other => other != wish) { return none }
    ttl = try peers
      .filter(other => other.kind == wish.kind)
      .map(other => other.ttl else this.ttl)
      .min()
    lines.add(Line { name: wish.name, ttl, kind: wish.kind, value: wish.value })
  }

  hidden = own.filter(wish => not shown.has(wish)).map(wish => (wish.name, wish.kind))
  Expected { origin: this.origin, lines, hidden: Set.of(hidden) }
}

fn hides(cut: Wish, wish: Wish) -> Bool {
  cut.kind == "NS"
    and is_at_or_below(wish.name, cut.name)
    and not (wish.kind == "NS" and wish.name == cut.name)
}

fn actual(items: [Item]) -> List<Expected>? {
  (files, hidden) = build(plan_of(items), []) catch zonefile.Problem(_) { return none }
  files.map(file => {
    loaded = reader.load(file.text())
    expect loaded.lines[0].kind == "SOA" and Set.of(loaded.lines).size == loaded.lines.size
    reports = hidden
      .filter(report => report.zone.absolute == loaded.origin)
      .map(report => (report.record.name.absolute, "{report.record.data.kind().mnemonic}"))
    Expected { origin: loaded.origin, lines: Set.of(loaded.lines), hidden: Set.of(reports) }
  })
}

// Most long lists would be refused, so this keeps just the items that leave a plan acceptable.
fn acceptable(items: [Item]) -> List<Item> {
  var kept = List<Item>()
  for item in items {
    if model(kept + [item]) is not none { kept.push(item) }
  }

  kept
}

type Items = List<Item> where it.size <= 24

test "a plan is built or refused as the model says" (items: Items) {
  var kept = List<Item>()
  for item in items {
    expected = model(kept + [item])
    expect actual(kept + [item]) == expected
    if expected is not none { kept.push(item) }
  }
}

fn texts_by_origin(items: [Item]) -> Map<Name, Text> {
  Map.of(build(plan_of(items), []).0, file => (file.snapshot.origin, file.text()))
}

test "the plan's order doesn't show in the files" (items: Items, seed: u32) {
  kept = acceptable(items)
  var shuffled = copy kept, rng = random.new(seed)
  rng.shuffle(edit shuffled)
  expect texts_by_origin(shuffled) == texts_by_origin(kept)
}

test "a serial advances exactly when the rest of its file changes" (steps: Items) {
  var items = List<Item>(), saved = Map<Name, Text>(), served = Map<Name, Text>()
  for step in steps {
    // A step adds its item, or takes it away if it's already there.
    next = if items.has(step) { items.filter(item => item != step) } else { items + [step] }
    if model(next) is none { continue }
    items = next

    previous = saved.values().map(text => json.decode_saved<Snapshot>(text))
    for file in build(plan_of(items), previous).0 {
      origin = file.snapshot.origin
      if served.get(origin) is some(text) {
        before = reader.load(text)
        after = reader.load(file.text())
        expect file.is_changed == (after.lines != before.lines)
        expect if file.is_changed { after.serial == before.serial + 1 } else { file.text() == text }
      }

      saved[origin] = json.encode(file.snapshot)
      served[origin] = file.text()
    }
  }
}

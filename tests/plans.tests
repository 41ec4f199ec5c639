// Makes plans from generated items. They have so few names that those often overlap.

import addr { Addr }
import zonefile {
  Alias, CaaEntry, Delegation, DsEntry, Host, MailServer, Name, OtherEntry, Plan, Pointer, Service,
  SshfpEntry, TlsaEntry, TextEntry, Timers, Zone,
}
import ./helpers { address, host, ranged_zone, zone }

// Every plan has the zones x, 0.192.in-addr.arpa and ip6.arpa.
pub table Place | text: Str {
  top           | "x"
  a             | "a.x"
  b             | "b.x"
  lookalike     | "a-b.x"
  suffix        | "ba.x"
  in_a          | "b.a.x"
  in_b          | "a.b.x"
  deep          | "x.b.a.x"
  wildcard      | "*.a.x"
  top_wildcard  | "*.x"
  subnet        | "2.0.192.in-addr.arpa"
  nine          | "9.2.0.192.in-addr.arpa"
  ten           | "10.2.0.192.in-addr.arpa"
  classless     | "0/26.2.0.192.in-addr.arpa"
  in_classless  | "9.0/26.2.0.192.in-addr.arpa"
  in_range      | "1.b.x"
  outside       | "y"
  root          | "."
}

// Only the root zone, or a zone with a range, can hold the pointers of the last two.
pub table At | text: Str {
  nine       | "192.0.2.9"
  ten        | "192.0.2.10"
  six        | "2001:db8::1f"
  mapped     | "::ffff:192.0.2.9"
  foreign    | "198.51.100.1"
  far        | "198.51.100.200"
}

pub table Range | first: Str       | last: Str {
  low           | "198.51.100.0"   | "198.51.100.1"
  high          | "198.51.100.2"   | "198.51.100.200"
  overlapping   | "198.51.100.1"   | "198.51.100.199"
  next_block    | "198.51.101.0"   | "198.51.101.255"
  covered       | "192.0.2.9"      | "192.0.2.9"
  backward      | "198.51.100.1"   | "198.51.100.0"
  wide          | "198.51.100.255" | "198.51.101.0"
  mixed         | "198.51.100.0"   | "::ffff:198.51.100.1"
}

// The first two are outside every zone but the root.
pub type Server = first | second | at(Place)

// Sorting these as text, or by their low bytes, would put them in another order.
pub table Number | value: u16 {
  low            | 9
  middle         | 10
  high           | 256
}

// The wire form puts a short tag first, whatever its letters.
pub table Property | flags: u8 | tag: Str | value: Str {
  issue            | 0         | "issue"  | "ca; \"é\""
  respelled        | 0         | "ISSUE"  | "ca; \"é\""
  empty            | 0         | "issue"  | ""
  short            | 0         | "z9"     | "CA"
  critical         | 128       | "a"      | " "
  bad              | 0         | "is-sue" | ""
}

// Hex that's `piece` repeated, and the fingerprint, matching or digest type that it's said to be.
pub table Digest | digest_type: u8 | piece: Str | repeats: Size {
  sha256         | 2               | "ab"       | 32
  respelled      | 2               | "A B"      | 32
  type_one       | 1               | "0f"       | 32
  short          | 9               | "b0"       | 1
  long           | 9               | "0a"       | 2
  empty          | 0               | " "        | 1
  odd            | 9               | "a"        | 3
}

fn Digest.hex(self) -> Text { @piece.repeat(@repeats) }

// The first five fall around the types that have a form of their own.
pub table TypeNumber | value: u16 {
  before_soa         | 3
  before_tlsa        | 45
  https              | 65
  before_caa         | 256
  private            | 65_280
  own_form           | 43
  reserved           | 39
}

pub type Small = u8 where it <= 2
pub type Ttl = Int where 0 <= it <= 3
pub type Few<T> = List<T> where it.size <= 2

pub type Item =
  | child_zone(Place, servers: Few<Server>, primary: Server?, ttl: Ttl)
  | root_zone
  | classless_zone(Place, Range)
  | delegate(Place, servers: Few<Server>, ttl: Ttl?)
  | host(Place, addresses: Few<At>, ttl: Ttl?, has_reverse: Bool)
  | alias(Place, target: Place, ttl: Ttl?)
  | reverse_aliases(At, chain: Few<Place>, ttl: Ttl?)
  | pointer(Place, target: Place, ttl: Ttl?)
  | reverse_pointer(At, target: Place, ttl: Ttl?)
  | mail(Place, servers: Few<(Number, Place)>, ttl: Ttl?)
  | service(Place, targets: Few<(Number, Number, Number, Place)>, ttl: Ttl?)
  | text(Place, Number, ttl: Ttl?)
  | caa(Place, Few<Property>, ttl: Ttl?)
  | sshfp(Place, Few<(Small, Digest)>, ttl: Ttl?)
  | tlsa(Place, Few<(Small, Small, Digest)>, ttl: Ttl?)
  | ds(Place, Few<(Number, Small, Digest)>, ttl: Ttl?)
  | other(Place, Few<(TypeNumber, Digest)>, ttl: Ttl?)

pub type Items = List<Item> where it.size <= 24

fn Place.full_name(self) -> Name { Name(@text) }

fn At.address(self) -> Addr { address(@text) }

fn Server.full_name(self) -> Name {
  match self {
    :first => Name("ns.example.net")
    :second => Name("ns.example.com")
    :at(place) => place.full_name()
  }
}

fn names_of(servers: [Server]) -> List<Name> { servers.map(server => server.full_name()) }

pub fn plan_of(items: [Item]) -> Plan {
  var plan = Plan { zones: [zone("x"), zone("0.192.in-addr.arpa"), zone("ip6.arpa")] }
  for item in items { add(edit plan, item) }
  plan
}

fn add(edit plan: Plan, item: Item) {
  match item {
    :child_zone(at, servers, primary, ttl) => plan.zones.push(Zone {
      ..zone(at.text),
      servers: names_of(servers),
      primary: primary?.full_name(),
      ttl,
      timers: Timers { retry: ttl },
    })
    // The root zone needs the address of every server.
    :root_zone => {
      plan.zones.push(Zone { ..zone("."), servers: names_of([:second, :first]) })
      plan.hosts.extend([host("ns.example.net", "203.0.113.1"), host("ns.example.com", "::1")])
    }
    :classless_zone(at, range) => plan.zones.push(ranged_zone(at.text, range.first, range.last))
    :delegate(at, servers, ttl) =>
      plan.delegations.push(Delegation { name: at.full_name(), servers: names_of(servers), ttl })
    :host(at, addresses, ttl, has_reverse) => plan.hosts.push(Host {
      name: at.full_name(),
      addresses: addresses.map(each_one => each_one.address()),
      ttl,
      has_reverse,
    })
    :alias(at, target, ttl) =>
      plan.aliases.push(Alias { name: at.full_name(), target: target.full_name(), ttl })
    :reverse_aliases(at, chain, ttl) => {
      var name = Name.reverse_of(at.address())
      for link in chain {
        plan.aliases.push(Alias { name, target: link.full_name(), ttl })
        name = link.full_name()
      }
    }
    :pointer(at, target, ttl) =>
      plan.pointers.push(Pointer { name: at.full_name(), target: target.full_name(), ttl })
    :reverse_pointer(at, target, ttl) => plan.pointers.push(Pointer {
      name: Name.reverse_of(at.address()),
      target: target.full_name(),
      ttl,
    })
    :mail(at, servers, ttl) => for (preference, server) in servers {
      plan.mail_servers.push(MailServer {
        domain: at.full_name(),
        server: server.full_name(),
        preference: preference.value,
        ttl,
      })
    }
    :service(at, targets, ttl) => for (priority, weight, port, target) in targets {
      plan.services.push(Service {
        name: at.full_name(),
        target: target.full_name(),
        priority: priority.value,
        weight: weight.value,
        port: port.value,
        ttl,
      })
    }
    :text(at, number, ttl) =>
      plan.texts.push(TextEntry { name: at.full_name(), value: "v={number.value}; \"é\"", ttl })
    :sshfp(at, keys, ttl) => for (algorithm, digest) in keys {
      plan.sshfp_records.push(SshfpEntry {
        name: at.full_name(),
        algorithm,
        fingerprint_type: digest.digest_type,
        fingerprint: digest.hex(),
        ttl,
      })
    }
    :tlsa(at, pins, ttl) => for (usage, selector, digest) in pins {
      plan.tlsa_records.push(TlsaEntry {
        name: at.full_name(),
        usage,
        selector,
        matching_type: digest.digest_type,
        data: digest.hex(),
        ttl,
      })
    }
    :ds(at, keys, ttl) => for (key_tag, algorithm, digest) in keys {
      plan.ds_records.push(DsEntry {
        name: at.full_name(),
        key_tag: key_tag.value,
        algorithm,
        digest_type: digest.digest_type,
        digest: digest.hex(),
        ttl,
      })
    }
    :other(at, records, ttl) => for (number, data) in records {
      plan.other_records.push(OtherEntry {
        name: at.full_name(),
        number: number.value,
        data: data.hex(),
        ttl,
      })
    }
    :caa(at, properties, ttl) => for it in properties {
      plan.caa_records.push(CaaEntry {
        name: at.full_name(),
        flags: it.flags,
        tag: it.tag,
        value: it.value,
        ttl,
      })
    }
  }
}

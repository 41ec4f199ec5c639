// A slow, plain model of `build`, from SPEC.md and NOTES.md. It shares the package's data types,
// but calls none of its code apart from `Name`.

import addr { Addr }
import zonefile {
  BadRecord, Caa, CaaEntry, Data, Defect, Ds, DsEntry, Hidden, Kind, Mx, Name, Other, OtherEntry,
  Plan, Problem, Record, RecordType, Seconds, Soa, Srv, Sshfp, SshfpEntry, Tag, Tlsa, TlsaEntry,
  Zone,
}
import ./reader { Line }

// What a plan comes to. If there are `problems`, it has to be refused with one of them.
pub data Expected {
  files: List<(Text, List<Line>)> = [],
  hidden: List<Hidden> = [],
  problems: List<Problem> = [],
}

// A record that the plan asks for, in whichever zone.
data Wish { name: Name, data: Data, ttl: Seconds? = none }

pub fn model(plan: Plan) -> Expected {
  wishes = described(plan) + derived_delegations(plan) + derived_pointers(plan)
  var expected = Expected { problems: early_problems(plan) }
  for zone in plan.zones {
    if not zone.servers.is_empty() { expected.add_zone(zone, plan, wishes) }
  }

  expected
}

fn described(plan: Plan) -> List<Wish> {
  var wishes = List<Wish>()
  for it in plan.hosts {
    for at in it.addresses {
      wishes.push(Wish { name: it.name, data: :address(at), ttl: it.ttl })
    }
  }

  for it in plan.delegations {
    for to in it.servers {
      wishes.push(Wish { name: it.name, data: :ns(to), ttl: it.ttl })
    }
  }

  for it in plan.mail_servers {
    mx = Mx { preference: it.preference, server: it.server }
    wishes.push(Wish { name: it.domain, data: :mx(mx), ttl: it.ttl })
  }

  for it in plan.services {
    srv = Srv { priority: it.priority, weight: it.weight, port: it.port, target: it.target }
    wishes.push(Wish { name: it.name, data: :srv(srv), ttl: it.ttl })
  }

  wishes
    + plan.aliases.map(it => Wish { name: it.name, data: :cname(it.target), ttl: it.ttl })
    + plan.texts.map(it => Wish { name: it.name, data: :txt(it.value), ttl: it.ttl })
    + plan.pointers.map(it => Wish { name: it.name, data: :ptr(it.target), ttl: it.ttl })
    + readings(plan).flatten().filter_map(reading => reading.wish())
}

// An entry that may be malformed. It stands for `data` if it has no defects.
data Reading {
  name: Name,
  ttl: Seconds?,
  record_type: RecordType,
  data: Data?,
  defects: List<Defect>,
}

// What an entry's fields come to, if they can be read at all, and what's wrong with them.
type Fields = (Data?, List<Defect>)

fn Reading.new(
  name: Name,
  ttl: Seconds?,
  kind: Kind,
  fields: Fields,
  number: u16? = none,
) -> Reading {
  data = fields.0
  var defects = fields.1
  if data is some(given) and wire_form(given).size > 65_535 { defects.push(:too_long) }
  Reading { name, ttl, record_type: RecordType { kind, number }, data, defects }
}

fn Reading.wish(self) -> Wish? {
  if @defects.is_empty() { Wish { name: @name, data: try @data, ttl: @ttl } } else { none }
}

// Each kind has a list of its own, so a reading's index is its entry's index in the plan.
fn readings(plan: Plan) -> List<List<Reading>> {
  [
    plan.caa_records.map(it => Reading(it.name, it.ttl, :caa, read_caa(it))),
    plan.sshfp_records.map(it => Reading(it.name, it.ttl, :sshfp, read_sshfp(it))),
    plan.tlsa_records.map(it => Reading(it.name, it.ttl, :tlsa, read_tlsa(it))),
    plan.ds_records.map(it => Reading(it.name, it.ttl, :ds, read_ds(it))),
    plan.other_records.map(it => Reading(it.name, it.ttl, :other, read_other(it), it.number)),
  ]
}

fn read_caa(it: CaaEntry) -> Fields {
  is_tag = 1 <= it.tag.size <= 15 and it.tag.bytes.all(c => c.is_letter() or c.is_digit())
  data =
    Tag.of(it.tag.lower_ascii()).map(tag => Data.caa(Caa { flags: it.flags, tag, value: it.value }))
  (data, if is_tag { [] } else { [:bad_tag] })
}

fn read_sshfp(it: SshfpEntry) -> Fields {
  SshfpEntry { algorithm, fingerprint_type, .. } = it
  (fingerprint, defects) = digest(it.fingerprint, fingerprint_type, [(1, 20), (2, 32)])
  (Data.sshfp(Sshfp { algorithm, fingerprint_type, fingerprint }), defects)
}

fn read_tlsa(it: TlsaEntry) -> Fields {
  TlsaEntry { usage, selector, matching_type, .. } = it
  (data, defects) = digest(it.data, matching_type, [(1, 32), (2, 64)])
  (Data.tlsa(Tlsa { usage, selector, matching_type, data }), defects)
}

fn read_ds(it: DsEntry) -> Fields {
  DsEntry { key_tag, algorithm, digest_type, .. } = it
  (bytes, defects) = digest(it.digest, digest_type, [(1, 20), (2, 32), (4, 48)])
  (Data.ds(Ds { key_tag, algorithm, digest_type, digest: bytes }), defects)
}

fn read_other(it: OtherEntry) -> Fields {
  defects = number_defects(it.number)
  data = from_hex(it.data) else return (none, defects + [:bad_hex])
  (Data.other(Other { number: it.number, data }), defects)
}

fn number_defects(number: u16) -> List<Defect> {
  if own_forms.first_where(form => form.1 == number) is some((mnemonic, _)) {
    return [:has_own_form(Kind.from_name(mnemonic.lower_ascii()) else panic("not a type"))]
  }

  is_allowed =
    1 <= number <= 65_534 and not (128 <= number <= 255) and number is not 39 | 41 | 46 | 47 | 50
  if is_allowed { [] } else { [:reserved_type] }
}

fn digest(text: Str, digest_type: u8, sizes: [(u8, Int)]) -> (List<u8>, List<Defect>) {
  bytes = from_hex(text) else return ([], [:bad_hex])
  for (listed, size) in sizes {
    if listed == digest_type and bytes.size != size {
      return (bytes, [:wrong_size(bytes.size, size)])
    }
  }

  (bytes, if bytes.is_empty() { [:empty_digest] } else { [] })
}

fn from_hex(text: Str) -> List<u8>? {
  var bytes = List<u8>()
  for pair in text.words().list().join("").bytes.chunks(2) {
    if pair.size != 2 { return none }
    bytes.push(u8(try pair.parse_digits(16)))
  }

  bytes
}

fn to_hex(bytes: [u8]) -> Text { bytes.map(byte => byte.hex(2)).join("").upper_ascii() }

fn wire_form(data: Data) -> List<u8> {
  match data {
    :ds(it) => concat([
      [u8(it.key_tag / 256), u8(it.key_tag % 256), it.algorithm, it.digest_type],
      it.digest,
    ])
    :sshfp(it) => concat([[it.algorithm, it.fingerprint_type], it.fingerprint])
    :tlsa(it) => concat([[it.usage, it.selector, it.matching_type], it.data])
    :caa(caa) => concat([[caa.flags, u8(caa.tag.size)], caa.tag, caa.value])
    :other(it) => it.data
    else => panic("not a type that's sorted by its wire form")
  }
}

fn derived_delegations(plan: Plan) -> List<Wish> {
  plan.zones
    .filter(zone => not plan.delegations.any(it => it.name == zone.origin))
    .flat_map(own_servers)
}

fn own_servers(zone: Zone) -> List<Wish> {
  zone.servers.map(server => Wish { name: zone.origin, data: :ns(server) })
}

fn derived_pointers(plan: Plan) -> List<Wish> {
  var wishes = List<Wish>()
  for host in plan.hosts.filter(host => host.has_reverse and not is_wildcard(host.name)) {
    for at in host.addresses {
      name = end_of_chain([reverse_name(at, plan)], plan) else continue
      if plan.pointers.any(given => given.name == name) { continue }
      wishes.push(Wish { name, data: :ptr(host.name), ttl: host.ttl })
    }
  }

  wishes
}

fn reverse_name(at: Addr, plan: Plan) -> Name {
  usual = usual_reverse_name(at)
  if plan.zones.any(zone => is_at_or_below(usual, zone.origin)) { return usual }
  holder = plan.zones.first_where(zone => held(zone).has(at)) else return usual
  if is_wildcard(holder.origin) { usual } else { Name("{at.bytes()[3]}.{holder.origin}") }
}

// Lists the addresses in a zone's range, if it has a sound one.
fn held(zone: Zone) -> List<Addr> {
  range = zone.range else return []
  (:v4(first), :v4(last)) = (range.first, range.last) else return []
  if range_problems(zone).size > 0 { return [] }
  List.filled_by(last - first + 1, n => Addr.v4(first + u32(n)))
}

fn range_problems(zone: Zone) -> List<Problem> {
  range = zone.range else return []
  first = range.first.bytes()
  last = range.last.bytes()
  if first.size != 4 or last.size != 4 { return [:range_not_ipv4(zone.origin)] }

  var found = List<Problem>()
  if last < first { found.push(:backward_range(zone.origin)) }
  if first[..3] != last[..3] { found.push(:range_too_wide(zone.origin)) }
  if "{last[3]}.{zone.origin}".size > 254 { found.push(:range_name_too_long(zone.origin)) }
  found
}

fn usual_reverse_name(at: Addr) -> Name {
  bytes = at.bytes().reversed()
  if at is :v4(_) {
    return Name(bytes.map(byte => "{byte}.").join("") + "in-addr.arpa")
  }

  Name(bytes.map(byte => "{(byte % 16).hex(1)}.{(byte / 16).hex(1)}.").join("") + "ip6.arpa")
}

fn end_of_chain(chain: [Name], plan: Plan) -> Name? {
  name = try chain.last()
  targets = Set.of(plan.aliases.filter(it => it.name == name).map(it => it.target))
  [target] = targets.keys() else return name
  if chain.has(target) { none } else { end_of_chain(chain + [target], plan) }
}

fn is_wildcard(name: Name) -> Bool { labels(name).last() == "*" }

// The problems that show before any record is in its zone.
fn early_problems(plan: Plan) -> List<Problem> {
  var found = List<Problem>()
  for zone in plan.zones {
    origin = zone.origin
    if plan.zones.count(other => other.origin == origin) > 1 { found.push(:duplicate_zone(origin)) }
    given = plan.delegations.filter(it => it.name == origin)
    if given.size > 0 and Set.of(given.flat_map(it => it.servers)) != Set.of(zone.servers) {
      found.push(:mismatched_servers(origin))
    }
  }

  for at, zone in plan.zones {
    found += range_problems(zone)
    for earlier in plan.zones[..at] {
      if Set.of(held(zone)).has_any(Set.of(held(earlier))) {
        found.push(:overlapping_ranges(zone.origin, earlier.origin))
      }
    }
  }

  served = plan.zones.map(it => (it.origin, it.servers))
    + plan.delegations.map(it => (it.name, it.servers))
  for (name, servers) in served {
    if is_wildcard(name) { found.push(:wildcard_zone(name)) }
    if servers.is_empty() { found.push(:no_servers(name)) }
  }

  for host in plan.hosts {
    if host.addresses.is_empty() { found.push(:no_addresses(host.name)) }
  }

  for list in readings(plan) {
    for index, Reading { name, record_type, defects, .. } in list {
      found += defects.map(defect => :bad_record(BadRecord { name, record_type, index, defect }))
    }
  }

  for it in plan.delegations {
    if home_of(Wish { name: it.name, data: :ns(it.name) }, plan) is none {
      found.push(:no_parent_zone(it.name))
    }
  }

  for wish in described(plan) {
    if wish.data is not :ns(_) and home_of(wish, plan) is none {
      found.push(
        if wish.data is :ds(_) {
          :ds_without_parent(wish.name)
        } else {
          :outside_every_zone(wish.name)
        }
      )
    }
  }

  found
}

fn is_at_or_below(name: Name, domain: Name) -> Bool {
  domain.absolute == "." or ".{name}".ends_with(".{domain}")
}

fn home_of(wish: Wish, plan: Plan) -> Name? {
  plan.zones
    .map(zone => zone.origin)
    .filter(origin => encloses(origin, wish))
    .max_by(origin => origin.absolute.size)
}

// Whether a wish is on the far side of a boundary. The NS records that make one are on its near
// side, and so are its DS records.
fn encloses(boundary: Name, wish: Wish) -> Bool {
  is_at_or_below(wish.name, boundary)
    and not (wish.data is :ns(_) | :ds(_) and wish.name == boundary)
}

fn Expected.add_zone(edit self, zone: Zone, plan: Plan, wishes: [Wish]) {
  own = wishes.filter(wish => home_of(wish, plan) == zone.origin)
  delegated = own.filter(wish => wish.data is :ns(_)).map(wish => wish.name)
  soa = Soa {
    primary: zone.primary else zone.servers[0],
    contact: zone.contact,
    timers: zone.timers,
  }

  var shown =
    own.filter(wish => not delegated.any(boundary => encloses(boundary, wish))) + own_servers(zone)
  shown.push(Wish { name: zone.origin, data: :soa(soa) })

  for ns in copy shown {
    :ns(server) = ns.data else continue
    if not is_at_or_below(server, zone.origin) { continue }
    glue = wishes.filter(wish => wish.data is :address(_) and wish.name == server)
    if glue.is_empty() { @problems.push(:server_without_address(server)) }
    shown.extend(glue)
  }

  for wish in shown {
    if wish.data is :cname(_)
        and shown.any(other => other.name == wish.name and other.data != wish.data) {
      @problems.push(:alias_conflict(wish.name))
    }

    if wish.data is :ds(_) and not delegated.has(wish.name) {
      @problems.push(:ds_without_delegation(wish.name))
    }
  }

  @files.push((zone.origin.absolute, settle(shown, zone).map(line_of)))
  for record in settle(own.filter(wish => not shown.has(wish)), zone) {
    above = delegated.filter(boundary => is_at_or_below(record.name, boundary))
    delegation = above.min_by(boundary => boundary.absolute.size) else panic("nothing hides it")
    @hidden.push(Hidden { zone: zone.origin, delegation, record })
  }
}

// Gives each wish its TTL, drops repeats and sorts the rest.
fn settle(wishes: [Wish], zone: Zone) -> List<Record> {
  var records = List<Record>()
  for wish in wishes {
    peers =
      wishes.filter(peer => peer.name == wish.name and kind_of(peer.data) == kind_of(wish.data))
    ttl = peers.map(peer => peer.ttl else zone.ttl).min() else panic("a wish is its own peer")
    records.push_unique(Record { name: wish.name, ttl, data: wish.data })
  }

  records.sorted_by(
    record => (labels(record.name), type_rank(kind_of(record.data)), rank(record.data))
  )
}

const first_kinds: List<Text> = ["SOA", "NS", "A", "AAAA", "CNAME", "MX", "SRV", "TXT", "PTR"]

const own_forms: List<(Text, Int)> = [
  ("A", 1),
  ("NS", 2),
  ("CNAME", 5),
  ("SOA", 6),
  ("PTR", 12),
  ("MX", 15),
  ("TXT", 16),
  ("AAAA", 28),
  ("SRV", 33),
  ("DS", 43),
  ("SSHFP", 44),
  ("TLSA", 52),
  ("CAA", 257),
]

fn type_rank(kind: Str) -> (Int, Int) {
  if first_kinds.find(kind) is some(at) { return (0, at) }
  if own_forms.first_where(form => form.0 == kind) is some((_, number)) { return (1, number) }
  (1, kind.trim_prefix("TYPE").to_int() else panic("no kind"))
}

fn kind_of(data: Data) -> Text {
  match data {
    :soa(_) => "SOA"
    :ns(_) => "NS"
    :address(at) => if at is :v4(_) { "A" } else { "AAAA" }
    :cname(_) => "CNAME"
    :mx(_) => "MX"
    :srv(_) => "SRV"
    :txt(_) => "TXT"
    :ptr(_) => "PTR"
    :ds(_) => "DS"
    :sshfp(_) => "SSHFP"
    :tlsa(_) => "TLSA"
    :caa(_) => "CAA"
    :other(it) => "TYPE{it.number}"
  }
}

// From right to left, which is how DNS compares them.
fn labels(name: Name) -> List<Text> {
  name.absolute.split('.').filter(label => label != "").map(label => copy label).reversed()
}

// Values are compared by their numbers, and then by their words.
fn rank(data: Data) -> (List<Int>, List<Text>) {
  match data {
    :soa(_) => ([], [])
    :ns(target) | :cname(target) | :ptr(target) => ([], labels(target))
    :address(at) => (at.bytes().map(byte => Int(byte)), [])
    :mx(mx) => ([Int(mx.preference)], labels(mx.server))
    :srv(srv) => ([Int(srv.priority), Int(srv.weight), Int(srv.port)], labels(srv.target))
    :txt(value) => ([], [value])
    else => (wire_form(data).map(byte => Int(byte)), [])
  }
}

// Returns what a name server should read for a record.
pub fn line_of(record: Record) -> Line {
  value = match record.data {
    :soa(Soa { primary, contact, timers }) => "{primary} {contact.user}.{contact.domain} "
      + "{timers.refresh} {timers.retry} {timers.expire} {timers.negative_ttl}"
    :ns(target) | :cname(target) | :ptr(target) => "{target}"
    :address(at) => "{at}"
    :mx(mx) => "{mx.preference} {mx.server}"
    :srv(srv) => "{srv.priority} {srv.weight} {srv.port} {srv.target}"
    :txt(text) => "{text}"
    :ds(it) => "{it.key_tag} {it.algorithm} {it.digest_type} {to_hex(it.digest)}"
    :sshfp(it) => "{it.algorithm} {it.fingerprint_type} {to_hex(it.fingerprint)}"
    :tlsa(it) => "{it.usage} {it.selector} {it.matching_type} {to_hex(it.data)}"
    :caa(caa) => "{caa.flags} {caa.tag} {caa.value}"
    :other(it) => copy "\\# {it.data.size} {to_hex(it.data)}".trim_end()
  }

  Line { name: record.name.absolute, ttl: record.ttl, kind: kind_of(record.data), value }
}

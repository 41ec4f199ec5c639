// DNS records, and the order in which a zone file lists them.

import addr { Addr }
import ./mailboxes { Mailbox }
import ./names { Name }
import ./strings

// A time to live, or one of a zone's timers. RFC 2181 sets the limit.
pub type Seconds = Int where 0 <= it <= 0x7fff_ffff

pub type TextValue = Text where it.size <= strings.max_text_size

// A CAA record's tag, as it's written.
pub type Tag = Text where 1 <= it.size <= 15 and it.bytes.all(c => c is 'a'..='z' | '0'..='9')

// How secondary servers keep up with a zone, and how long a missing name is remembered.
pub data Timers {
  refresh: Seconds = 7200,
  retry: Seconds = 900,
  expire: Seconds = 1_209_600,
  negative_ttl: Seconds = 300,
}

// The serial number is kept out of this, so that comparing two zones' records ignores it.
pub data Soa { primary: Name, contact: Mailbox, timers: Timers }

pub data Mx { preference: u16, server: Name }
pub data Srv { priority: u16, weight: u16, port: u16, target: Name }
pub data Caa { flags: u8, tag: Tag, value: Text }
pub data Sshfp { algorithm: u8, fingerprint_type: u8, fingerprint: List<u8> }
pub data Tlsa { usage: u8, selector: u8, matching_type: u8, data: List<u8> }
pub data Ds { key_tag: u16, algorithm: u8, digest_type: u8, digest: List<u8> }
pub data Other { number: u16, data: List<u8> }

// An `address` is an A or an AAAA record, according to its family.
pub type Data =
  | soa(Soa)
  | ns(Name)
  | address(Addr)
  | cname(Name)
  | mx(Mx)
  | srv(Srv)
  | txt(TextValue)
  | ptr(Name)
  | ds(Ds)
  | sshfp(Sshfp)
  | tlsa(Tlsa)
  | caa(Caa)
  | other(Other)

pub data Record { name: Name, ttl: Seconds, data: Data }

// The types of record that have a form of their own, and `other` for the rest. No case holds a
// value, since callers would lose `Kind.all` and `Kind.from_name`.
pub table Kind | mnemonic: Str | number: u16? {
  soa          | "SOA"         | 6
  ns           | "NS"          | 2
  a            | "A"           | 1
  aaaa         | "AAAA"        | 28
  cname        | "CNAME"       | 5
  mx           | "MX"          | 15
  srv          | "SRV"         | 33
  txt          | "TXT"         | 16
  ptr          | "PTR"         | 12
  ds           | "DS"          | 43
  sshfp        | "SSHFP"       | 44
  tlsa         | "TLSA"        | 52
  caa          | "CAA"         | 257
  other        | "TYPE"        | none
}

// A name's records of one type make a set. `number` tells apart the types of the kind `other`, and
// is none for the rest.
pub data RecordType { kind: Kind, number: u16? = none }

// It prints as it does in a zone file, such as MX or TYPE65.
pub RecordType is Shown {
  fn text(self) -> Text {
    if @number is some(number) { "{@kind.mnemonic}{number}" } else { @kind.mnemonic }
  }
}

pub fn Data.record_type(self) -> RecordType {
  RecordType { kind: @kind(), number: if self is :other(other) { other.number } else { none } }
}

pub fn Data.kind(self) -> Kind {
  match self {
    :soa(_) => :soa
    :ns(_) => :ns
    :address(:v4(_)) => :a
    :address(:v6(_, _)) => :aaaa
    :cname(_) => :cname
    :mx(_) => :mx
    :srv(_) => :srv
    :txt(_) => :txt
    :ptr(_) => :ptr
    :ds(_) => :ds
    :sshfp(_) => :sshfp
    :tlsa(_) => :tlsa
    :caa(_) => :caa
    :other(_) => :other
  }
}

// Returns the records in order and without repeats. Those that share a name and a type all get the
// lowest of their TTLs, since DNS allows them only one (RFC 2181, section 5.2).
pub fn tidy(records: [Record]) -> List<Record> {
  claim every record in records { is_listed(record, result) }
  claim every record in result { is_listed(record, records) }
  claim has_one_ttl_each(result)

  var lowest_ttls = Map<(Name, RecordType), Seconds>()
  for record in records {
    edit lowest = lowest_ttls.get_or_insert((record.name, record.data.record_type()), record.ttl)
    lowest = min(lowest, record.ttl)
  }

  var distinct = Set<Record>()
  for record in records {
    distinct.add(Record { ..record, ttl: lowest_ttls[(record.name, record.data.record_type())] })
  }

  prove every record in distinct {
    lowest_ttls.get((record.name, record.data.record_type())) == record.ttl
  }

  // Each key is made once, which a sort that compared records would do many times.
  var keyed = distinct.map(record => (record.sort_key(), record))
  keyed.sort_with((a, b) => a.0 < b.0)
  keyed.map(pair => pair.1)
}

// Whether `records` has this record, with any TTL.
pub spec fn is_listed(record: Record, records: [Record]) -> Bool {
  any other in records { other.name == record.name and other.data == record.data }
}

// Whether no two records differ only in their TTLs.
pub spec fn has_one_ttl_each(records: [Record]) -> Bool {
  every a in records {
    every b in records {
      if a.name == b.name and a.data == b.data { a == b }
    }
  }
}

// No two records of a tidy zone have the same key, so its order never depends on the plan's.
fn Record.sort_key(self) -> (List<u8>, Int, List<u8>) {
  (@name.sort_key(), @data.record_type().sort_key(), @data.sort_key())
}

// The kinds up to PTR come first, in their table's order. The rest follow by number.
fn RecordType.sort_key(self) -> Int {
  if Int(@kind) <= Int(Kind.ptr) { return Int(@kind) }

  number = @kind.number else @number else panic("an other type has its number")
  Kind.all.size + number
}

fn Data.sort_key(self) -> List<u8> {
  match self {
    :soa(_) => []  // A zone has only one.
    :ns(target) | :cname(target) | :ptr(target) => target.sort_key()
    :address(address) => address.bytes()
    :mx(mx) => concat([mx.preference.be_bytes(), mx.server.sort_key()])
    :srv(srv) => concat([
      srv.priority.be_bytes(),
      srv.weight.be_bytes(),
      srv.port.be_bytes(),
      srv.target.sort_key(),
    ])
    :txt(value) => copy value.bytes
    // The rest are in wire form.
    :ds(ds) => concat([ds.key_tag.be_bytes(), [ds.algorithm, ds.digest_type], ds.digest])
    :sshfp(sshfp) => concat([[sshfp.algorithm, sshfp.fingerprint_type], sshfp.fingerprint])
    :tlsa(tlsa) => concat([[tlsa.usage, tlsa.selector, tlsa.matching_type], tlsa.data])
    :caa(caa) => concat([[caa.flags, u8(caa.tag.size)], caa.tag, caa.value])
    :other(other) => other.data
  }
}

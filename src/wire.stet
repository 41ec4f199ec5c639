// How many bytes records take in a DNS message, without compression (RFC 1035, section 4.1).

import ./names { Name }
import ./records { Data, Record, RecordType }
import ./strings

const max_message_size = 65_535

// A record has two bytes for the length of its data.
pub const max_data_size = 65_535

// The message's header, and the question's type and class.
const message_overhead = 16

// A record's type, class, TTL and length, and two bytes that refer to the question's name.
const record_overhead = 12

// Returns the name and type of each set of records that no message can hold.
pub fn oversized_sets(contents: [Record]) -> List<(Name, RecordType)> {
  claim every name: Name {
    every record_type: RecordType {
      result.has((name, record_type)) == is_oversized(name, record_type, contents)
    }
  }

  var sizes = Map<(Name, RecordType), i128>()
  for at, record in contents {
    invariant every _, size in sizes { 0 <= size <= at << 60 }
    invariant every name: Name {
      every record_type: RecordType {
        (sizes.get((name, record_type)) else (16 + name_size(name)))
            == set_size(name, record_type, contents[..at])
          and sizes.has((name, record_type)) == has_set(name, record_type, contents[..at])
      }
    }

    key = (record.name, record.data.record_type())
    sizes.get_or_insert(key, message_overhead + name_size(record.name)) += record_overhead
      + data_size(record.data)
  }

  sizes.filter_map((key, size) => if size > max_message_size { key } else { none })
}

pub spec fn is_oversized(name: Name, record_type: RecordType, contents: [Record]) -> Bool {
  has_set(name, record_type, contents) and set_size(name, record_type, contents) > 65_535
}

spec fn has_set(name: Name, record_type: RecordType, contents: [Record]) -> Bool {
  any record in contents {
    record.name == name and record.data.record_type() == record_type
  }
}

spec fn set_size(name: Name, record_type: RecordType, contents: [Record]) -> Int {
  16
    + name_size(name)
    + contents.sum(record => if record.name == name and record.data.record_type() == record_type {
      12 + data_size(record.data)
    } else {
      0
    })
}

// Each dot stands for a label's length, and the root's empty label adds one more.
fn name_size(name: Name) -> Int {
  if name.is_root() { 1 } else { name.absolute.size + 1 }
}

pub fn data_size(data: Data) -> Int {
  match data {
    :soa(soa) =>
      name_size(soa.primary) + 1 + soa.contact.user.size + name_size(soa.contact.domain) + 20
    :ns(target) | :cname(target) | :ptr(target) => name_size(target)
    :address(:v4(_)) => 4
    :address(:v6(_, _)) => 16
    :mx(mx) => 2 + name_size(mx.server)
    :srv(srv) => 6 + name_size(srv.target)
    // Each string has a byte for its length, and an empty value still needs one string.
    :txt(value) => value.size + max(value.size.ceil_div(strings.max_string_size), 1)
    :ds(ds) => 4 + ds.digest.size
    :sshfp(sshfp) => 2 + sshfp.fingerprint.size
    :tlsa(tlsa) => 3 + tlsa.data.size
    :caa(caa) => 2 + caa.tag.size + caa.value.size
    :other(other) => other.data.size
  }
}

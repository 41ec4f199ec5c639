// Checks the records that a plan can get wrong, which are the CAA, SSHFP, TLSA, DS and numbered
// ones. Each becomes an entry in its one spelling, and the first that's malformed is refused.

import ./entries { Entry, are_entries_of }
import ./hex
import ./names { Name }
import ./plan { CaaEntry, DsEntry, OtherEntry, Plan, SshfpEntry, TlsaEntry }
import ./problems { BadRecord, Defect, Problem }
import ./records { Caa, Data, Ds, Kind, Other, RecordType, Seconds, Sshfp, Tag, Tlsa }
import ./refusals
import ./wire

pub type CheckedKind = Kind where it is :caa | :sshfp | :tlsa | :ds | :other

// Returns an entry for each of the plan's records of this kind.
pub fn checked_entries(kind: CheckedKind, plan: Plan) -> List<Entry> fails Problem {
  claim if fails problem { refusals.is_problem_of(problem, plan) }
  claim if succeeds {
    are_entries_of([kind], plan, result) and refusals.are_well_formed(kind, plan)
  }

  match kind {
    :caa => check_all(kind, plan.caa_records, caa_data, it => (it.name, it.ttl, none))
    :sshfp => check_all(kind, plan.sshfp_records, sshfp_data, it => (it.name, it.ttl, none))
    :tlsa => check_all(kind, plan.tlsa_records, tlsa_data, it => (it.name, it.ttl, none))
    :ds => check_all(kind, plan.ds_records, ds_data, it => (it.name, it.ttl, none))
    :other => check_all(kind, plan.other_records, other_data, it => (it.name, it.ttl, it.number))
    else => never
  }
}

// `heading` gives a record's name, its TTL, and its type's number if it's given by one.
fn check_all<T>(
  kind: Kind,
  given: [T],
  data_of: fn(T) -> Data fails Defect,
  heading: fn(T) -> (Name, Seconds?, u16?),
) -> List<Entry> fails Problem {
  var found = List<Entry>()
  for index, it in given {
    (name, ttl, number) = heading(it)
    data = fitting(data_of(it)) catch defect {
      fail :bad_record(BadRecord { name, record_type: RecordType { kind, number }, index, defect })
    }

    found.push(Entry { name, ttl, data })
  }

  found
}

fn fitting(take data: Data) -> Data fails Defect {
  if wire.data_size(data) > wire.max_data_size { fail :too_long }
  data
}

fn caa_data(given: CaaEntry) -> Data fails Defect {
  tag = Tag.of(given.tag.lower_ascii()) else fail :bad_tag
  :caa(Caa { flags: given.flags, tag, value: given.value })
}

fn sshfp_data(given: SshfpEntry) -> Data fails Defect {
  SshfpEntry { algorithm, fingerprint_type, .. } = given
  fingerprint = read_digest(given.fingerprint, :sshfp, fingerprint_type)
  :sshfp(Sshfp { algorithm, fingerprint_type, fingerprint })
}

fn tlsa_data(given: TlsaEntry) -> Data fails Defect {
  TlsaEntry { usage, selector, matching_type, .. } = given
  data = read_digest(given.data, :tlsa, matching_type)
  :tlsa(Tlsa { usage, selector, matching_type, data })
}

fn ds_data(given: DsEntry) -> Data fails Defect {
  DsEntry { key_tag, algorithm, digest_type, .. } = given
  digest = read_digest(given.digest, :ds, digest_type)
  :ds(Ds { key_tag, algorithm, digest_type, digest })
}

fn other_data(given: OtherEntry) -> Data fails Defect {
  number = given.number
  if Kind.all.first_where(kind => kind.number == number) is some(kind) { fail :has_own_form(kind) }
  if is_reserved(number) { fail :reserved_type }
  data = hex.read(given.data) else fail :bad_hex
  :other(Other { number, data })
}

table is_reserved(number: u16) -> Bool {
  0 or 65_535     => true
  39              => true  // DNAME would hide the names beneath it.
  46 or 47 or 50  => true  // RRSIG, NSEC and NSEC3 are for a zone's signer to write.
  41 or 128..=255 => true  // These belong in messages, and never in a zone.
  else            => false
}

fn read_digest(text: Str, kind: Kind, digest_type: u8) -> List<u8> fails Defect {
  bytes = hex.read(text) else fail :bad_hex
  if digest_size(kind, digest_type) is some(needed) and bytes.size != needed {
    fail :wrong_size(bytes.size, needed)
  }

  if bytes.is_empty() { fail :empty_digest }
  bytes
}

// How many bytes a fingerprint, matching or digest type needs, if it's one that's known.
table digest_size(kind: Kind, digest_type: u8) -> Int? {
  :sshfp | 1 => 20
  :sshfp | 2 => 32
  :tlsa  | 1 => 32
  :tlsa  | 2 => 64
  :ds    | 1 => 20
  :ds    | 2 => 32
  :ds    | 4 => 48
  _      | _ => none
}

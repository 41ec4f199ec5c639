// Checks the fields of the entries that a plan can get wrong, and gives each its one spelling.

import ./hex
import ./plan { CaaEntry, DsEntry, OtherEntry, SshfpEntry, TlsaEntry }
import ./problems { Defect }
import ./records { Caa, Data, Ds, Kind, Other, Sshfp, Tag, Tlsa }
import ./refusals
import ./wire

pub fn caa_data(entry: CaaEntry) -> Data fails Defect {
  claim if fails defect { refusals.is_caa_defect(defect, entry) }
  claim if succeeds {
    every defect: Defect { not refusals.is_caa_defect(defect, entry) }
  }

  tag = Tag.of(entry.tag.lower_ascii()) else fail :bad_tag
  fitting(:caa(Caa { flags: entry.flags, tag, value: entry.value }))
}

pub fn sshfp_data(entry: SshfpEntry) -> Data fails Defect {
  claim if fails defect { refusals.is_sshfp_defect(defect, entry) }
  claim if succeeds {
    every defect: Defect { not refusals.is_sshfp_defect(defect, entry) }
  }

  SshfpEntry { algorithm, fingerprint_type, .. } = entry
  fingerprint = read_digest(entry.fingerprint, digest_size(:sshfp, fingerprint_type))
  fitting(:sshfp(Sshfp { algorithm, fingerprint_type, fingerprint }))
}

pub fn tlsa_data(entry: TlsaEntry) -> Data fails Defect {
  claim if fails defect { refusals.is_tlsa_defect(defect, entry) }
  claim if succeeds {
    every defect: Defect { not refusals.is_tlsa_defect(defect, entry) }
  }

  TlsaEntry { usage, selector, matching_type, .. } = entry
  data = read_digest(entry.data, digest_size(:tlsa, matching_type))
  fitting(:tlsa(Tlsa { usage, selector, matching_type, data }))
}

pub fn ds_data(entry: DsEntry) -> Data fails Defect {
  claim if fails defect { refusals.is_ds_defect(defect, entry) }
  claim if succeeds {
    every defect: Defect { not refusals.is_ds_defect(defect, entry) }
  }

  DsEntry { key_tag, algorithm, digest_type, .. } = entry
  digest = read_digest(entry.digest, digest_size(:ds, digest_type))
  fitting(:ds(Ds { key_tag, algorithm, digest_type, digest }))
}

pub fn other_data(entry: OtherEntry) -> Data fails Defect {
  claim if fails defect { refusals.is_other_defect(defect, entry) }
  claim if succeeds {
    every defect: Defect { not refusals.is_other_defect(defect, entry) }
  }

  number = entry.number
  if Kind.all.first_where(kind => kind.number == number) is some(kind) { fail :has_own_form(kind) }
  if is_reserved(number) { fail :reserved_type }
  data = hex.read(entry.data) else fail :bad_hex
  fitting(:other(Other { number, data }))
}

table is_reserved(number: u16) -> Bool {
  0 or 65_535     => true
  39              => true  // DNAME would hide the names beneath it.
  46 or 47 or 50  => true  // RRSIG, NSEC and NSEC3 are for a zone's signer to write.
  41 or 128..=255 => true  // These belong in messages, and never in a zone.
  else            => false
}

// How many bytes a fingerprint, matching or digest type needs, if it's one that's known.
table digest_size(kind: Kind, digest_type: u8) -> Int? {
  :sshfp | 1 => 20
  :sshfp | 2 => 32
  :tlsa  | 1 => 32
  :tlsa  | 2 => 64
  :ds    | 1 => 20
  :ds    | 2 => 32
  :ds    | 4 => 48
  _      | _ => none
}

fn read_digest(text: Str, size: Int?) -> List<u8> fails Defect {
  bytes = hex.read(text) else fail :bad_hex
  if size is some(needed) and bytes.size != needed { fail :wrong_size(bytes.size, needed) }
  if bytes.is_empty() { fail :empty_digest }
  bytes
}

fn fitting(take data: Data) -> Data fails Defect {
  if wire.data_size(data) > wire.max_data_size { fail :too_long }
  data
}

// Any numbers and bytes come back from the file as they were given, and survive being saved.

import json
import zonefile {
  CaaEntry, DsEntry, Name, OtherEntry, Plan, Snapshot, SshfpEntry, TlsaEntry, build,
}
import ./helpers { delegation, zone }
import ./reader

// How one hex digit is given.
data Spelling { is_upper: Bool, has_space: Bool }

fn spell(digits: Str, spellings: [Spelling]) -> Text {
  var text = ""
  for at, digit in digits.bytes {
    spelling = spellings.get(at) else Spelling { is_upper: false, has_space: false }
    text.push_char(Char(if spelling.is_upper { digit } else { digit.lower_ascii() }))
    if spelling.has_space { text.push(' ') }
  }

  text
}

// Types 1, 2 and 4 would fix the digest's size.
type FreeType = u8 where it is not 1 | 2 | 4
type HighNumber = u16 where 258 <= it <= 65_534
type Digest = List<u8> where 1 <= it.size <= 65_531
type Value = Text where it.size <= 65_528

test "each record reads back with its type and data, and is unchanged after it's saved" (
  first: u8,
  second: u8,
  digest_type: FreeType,
  key_tag: u16,
  number: HighNumber,
  bytes: Digest,
  spellings: List<Spelling>,
  value: Value,
) {
  digits = bytes.map(byte => byte.hex(2)).join("").upper_ascii()
  hex = spell(digits, spellings)
  name = Name("a.x")
  plan = Plan {
    zones: [zone("x")],
    sshfp_records: [
      SshfpEntry { name, algorithm: first, fingerprint_type: digest_type, fingerprint: hex },
    ],
    tlsa_records: [
      TlsaEntry { name, usage: first, selector: second, matching_type: digest_type, data: hex },
    ],
    caa_records: [CaaEntry { name, flags: first, tag: "Issue", value }],
    other_records: [OtherEntry { name, number, data: hex }],
    delegations: [delegation("b.x", "ns.example.net")],
    ds_records: [
      DsEntry { name: Name("b.x"), key_tag, algorithm: first, digest_type, digest: hex },
    ],
  }

  file = build(plan, []).0[0]
  expect reader.load(file.text()).lines[2..].map(line => "{line.name} {line.kind} {line.value}")
    == [
      "a.x. SSHFP {first} {digest_type} {digits}",
      "a.x. TLSA {first} {second} {digest_type} {digits}",
      "a.x. CAA {first} issue {value}",
      "a.x. TYPE{number} \\# {bytes.size} {digits}",
      "b.x. NS ns.example.net.",
      "b.x. DS {key_tag} {first} {digest_type} {digits}",
    ]

  saved = json.decode_saved<Snapshot>(json.encode(file.snapshot))
  expect not build(plan, [saved]).0[0].is_changed
}

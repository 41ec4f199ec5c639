// Short ways to write a plan, to build it, and to say what should come of it.

import addr { Addr }
import json
import zonefile {
  AddressRange, Alias, CaaEntry, Delegation, DsEntry, Host, Kind, MailServer, Mailbox, Name,
  OtherEntry, Plan, Reason, SerialDate, Snapshot, SshfpEntry, TextEntry, TlsaEntry, Warning, Zone,
  ZoneFile,
}

pub fn address(text: Str) -> Addr { addr.parse(text) else panic("not an address") }

pub fn zone(origin: Str, server: Str = "ns.example.net") -> Zone {
  Zone { origin: Name(origin), servers: [Name(server)], contact: Mailbox("dns@example.net") }
}

pub fn ranged_zone(origin: Str, first: Str, last: Str) -> Zone {
  Zone { ..zone(origin), range: AddressRange { first: address(first), last: address(last) } }
}

pub fn host(name: Str, at: Str) -> Host { Host { name: Name(name), addresses: [address(at)] } }

pub fn alias(name: Str, target: Str) -> Alias { Alias { name: Name(name), target: Name(target) } }

pub fn mail(domain: Str, server: Str) -> MailServer {
  MailServer { domain: Name(domain), server: Name(server) }
}

pub fn txt(name: Str, value: Str = "hello") -> TextEntry { TextEntry { name: Name(name), value } }

pub fn delegation(name: Str, server: Str) -> Delegation {
  Delegation { name: Name(name), servers: [Name(server)] }
}

pub fn caa(name: Str, tag: Str = "issue", value: Str = "ca.net") -> CaaEntry {
  CaaEntry { name: Name(name), tag, value }
}

pub const sha256: Text = "AB".repeat(32)

pub fn sshfp(name: Str, fingerprint_type: u8 = 2, fingerprint: Str = sha256) -> SshfpEntry {
  SshfpEntry { name: Name(name), algorithm: 4, fingerprint_type, fingerprint }
}

pub fn tlsa(name: Str, matching_type: u8 = 1, data: Str = sha256) -> TlsaEntry {
  TlsaEntry { name: Name(name), usage: 3, selector: 1, matching_type, data }
}

pub fn ds(name: Str, digest_type: u8 = 2, digest: Str = sha256) -> DsEntry {
  DsEntry { name: Name(name), key_tag: 12345, algorithm: 13, digest_type, digest }
}

pub fn other(name: Str, number: u16, data: Str = "") -> OtherEntry {
  OtherEntry { name: Name(name), number, data }
}

// Returns the lines after $ORIGIN and the SOA record, with single spaces between their fields.
pub fn lines(file: ZoneFile) -> List<Text> {
  file.text().lines()[2..].map(line => line.words().list().join(" "))
}

// Builds the plan on the snapshots of the last files, which are saved as JSON in between, and
// expects nothing to be hidden.
pub fn rebuild(plan: Plan, last: [ZoneFile], today: SerialDate? = none) -> List<ZoneFile> {
  previous = last.map(file => json.decode_saved<Snapshot>(json.encode(file.snapshot)))
  (files, hidden) = zonefile.build(plan, previous, today)
  expect hidden == []
  files
}

pub fn warnings_of(plan: Plan) -> List<Warning> {
  zonefile.find_warnings(zonefile.build(plan, []).0)
}

// Returns the message with which a plan is refused.
pub fn refusal(plan: Plan, previous: [Snapshot] = []) -> Text {
  _ = zonefile.build(plan, previous) catch problem { return "{problem}" }
  "it was accepted"
}

pub fn target_warning(origin: Str, name: Str, kind: Kind, target: Str, reason: Reason) -> Warning {
  Warning { ..set_warning(origin, name, kind, reason), target: Name(target) }
}

pub fn too_large(origin: Str, name: Str, kind: Kind, type_number: u16? = none) -> Warning {
  Warning { ..set_warning(origin, name, kind, :too_large), type_number }
}

pub fn illegal_host_name(origin: Str, name: Str) -> Warning {
  set_warning(origin, name, :a, :illegal_host_name)
}

fn set_warning(origin: Str, name: Str, kind: Kind, reason: Reason) -> Warning {
  Warning { zone: Name(origin), name: Name(name), kind, target: none, reason }
}

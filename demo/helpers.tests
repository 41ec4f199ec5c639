// The plans that the demo's tests publish, and ways to read and edit the folder that it writes.

import io
import zonefile { Host, Mailbox, Name, Plan, TextEntry, Zone }

pub const plan_path: Path = "plan.json"
pub const zone_path: Path = "zones/example.com.zone"
pub const snapshot_path: Path = "zones/example.com.zone.json"

pub fn plan_saying(value: Str) -> Plan {
  origin = Name("example.com")
  Plan {
    zones: [
      Zone { origin, servers: [Name("ns.example.net")], contact: Mailbox("dns@example.net") },
    ],
    texts: [TextEntry { name: origin, value }],
  }
}

pub fn web_plan() -> Plan {
  Plan {
    zones: [Zone { ..plan_saying("").zones[0], contact: Mailbox("dns@example.com") }],
    hosts: [Host { name: Name("web.example.com"), addresses: [:v4(0xc000_020a)] }],
  }
}

pub fn plan_of_zones(origins: [Name]) -> Plan {
  zone = plan_saying("").zones[0]
  Plan { zones: origins.map(origin => Zone { ..zone, origin }) }
}

// Returns a name of `size` bytes, not counting its final dot.
pub fn name_of_size(size: Size) -> Name {
  require size >= 1

  full_labels = (size - 1) / 64
  rest = size - 64 * full_labels
  Name(
    "{"a".repeat(63)}.".repeat(full_labels)
      + if rest == 64 { "a".repeat(62) + ".a" } else { "a".repeat(rest) }
  )
}

pub fn folder_contents() -> Map<Text, List<u8>> {
  Map.of(io.list_names("zones"), name => (name, io.read("zones/{name}")))
}

// Runs `action`, and expects it to change no file in the folder.
pub fn changing_nothing<T, E>(action: fn() -> T fails E) -> T {
  before = folder_contents()
  outcome = action()
  expect folder_contents() == before
  outcome
}

pub fn zone_file_names() -> List<Text> {
  io.list_names("zones").filter(name => name.contains(".zone"))
}

pub fn served_serial() -> Int? {
  text = io.read_text(zone_path) catch io.Error { reason: :missing, .. } { return none }

  text.lines()[1].words().list()[6].to_int()
}

// Edits the serial in the zone file, as its owner might by hand.
pub fn edit_serial(serial: Int) {
  served = served_serial() else panic("nothing is served")
  io.save(zone_path, io.read_text(zone_path).replace(" {served} 7200 ", " {serial} 7200 "))
}

// This is how README.md says to take over a zone.
pub fn empty_snapshot(serial: Int, origin: Str = "example.com") -> Text {
  "\{\"origin\": \"{origin}\", \"serial\": {serial}, \"records\": []}"
}

pub fn printed() -> List<Text> { Console.print.calls.map(call => call.args.t) }

pub fn last_logged() -> Text {
  "{(Log.line.calls.last() else panic("nothing was said")).args.s}"
}

// How secondary servers compare serials (RFC 1982, section 3.2).
pub fn is_same_or_newer(serial: Int, held: Int) -> Bool {
  (held <= serial and serial - held < 1 << 31) or held - serial > 1 << 31
}

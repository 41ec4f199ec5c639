// A slow, plain model of the warnings about targets and host names, from NOTES.md. It sees only the
// files' text, as the reader loads it.

import zonefile { Kind, Name, Reason, Warning }
import ./reader { Line, Loaded }

const digits = ascii_set("0123456789")

pub fn model_warnings(zones: [Loaded]) -> List<Warning> {
  zones.flat_map(zone => target_warnings(zone, zones) + host_name_warnings(zone))
}

fn Line.warning(self, zone: Loaded, target: Name?, reason: Reason) -> Warning {
  kind = Kind.from_name(@kind.lower_ascii()) else panic("not a type")
  Warning { zone: Name(zone.origin), name: Name(@name), kind, target, reason }
}

fn target_warnings(zone: Loaded, zones: [Loaded]) -> List<Warning> {
  var found = List<Warning>()
  for line in zone.lines {
    target = line.value.words().list().last() else continue
    reason = match line.kind {
      "CNAME" | "NS" | "MX" | "SRV" if needs_full_name(target, zones) => :target_not_full_name
      "CNAME" => chain_reason(line.name, [target], zones)
      "NS" | "MX" | "SRV" => server_reason(target, zones)
      else => none
    }

    if reason is some(given) { found.push(line.warning(zone, Name(target), given)) }
  }

  found
}

fn host_name_warnings(zone: Loaded) -> List<Warning> {
  var found = List<Warning>()
  for line in zone.lines {
    if line.kind is "A" | "AAAA" and not line.name.split('.').all(is_host_label) {
      found.push_unique(line.warning(zone, none, :illegal_host_name))
    }
  }

  found
}

fn is_host_label(label: Str) -> Bool {
  label == "*"
    or (label.trim_chars("-") == label
      and label.bytes.all(byte => byte.is_letter() or byte.is_digit() or byte == '-'))
}

fn needs_full_name(target: Str, zones: [Loaded]) -> Bool {
  labels = target.split('.').filter(label => label != "")
  last = labels.last() else return false
  (labels.size == 1 or last.trim_chars(digits).is_empty())
    and not zones.any(zone => zone.origin == "." or ancestry(target).has(zone.origin))
}

fn chain_reason(alias: Str, chain: [Text], zones: [Loaded]) -> Reason? {
  lines = try resolve(try chain.last(), zones)
  if lines.is_empty() and not ancestry(alias).has("arpa.") { return :dead_end }
  next = try lines.first_where(line => line.kind == "CNAME")?.value
  if chain.has(next) { :circle } else { chain_reason(alias, chain + [next], zones) }
}

fn server_reason(server: Str, zones: [Loaded]) -> Reason? {
  kinds = (try resolve(server, zones)).map(line => line.kind)
  if kinds.has("CNAME") { return :target_is_alias }
  if kinds.has("A") or kinds.has("AAAA") { none } else { :target_without_address }
}

// Returns the name and those above it, from the top down, with the root as "".
fn ancestry(name: Str) -> List<Text> {
  var names: List<Text> = [""]
  for label in reverse name.split('.').filter(label => label != "") {
    names.push("{label}.{names[names.size - 1]}")
  }

  names
}

// Walks down from a zone's origin a label at a time, as in RFC 1034, section 4.3.2. Returns none if
// the name isn't to be judged.
fn resolve(name: Str, zones: [Loaded]) -> List<Line>? {
  if name == "." { return none }

  path = ancestry(name)
  zone = try zones
    .filter(zone => zone.origin == "." or path.has(zone.origin))
    .max_by(zone => zone.origin.size)
  for depth in ancestry(zone.origin).size..path.size {
    if not zone.lines.any(line => ancestry(line.name).has(path[depth])) {
      return zone.lines.filter(line => line.name == "*.{path[depth - 1]}")
    }

    if zone.lines.any(line => line.name == path[depth] and line.kind == "NS") { return none }
  }

  zone.lines.filter(line => line.name == name)
}

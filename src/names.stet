// Domain names, and how a zone file shortens them.

import addr { Addr }

pub const max_label_size = 63

// DNS allows 255 bytes on the wire, which is one more than the text with its final dot.
pub const max_name_size = 254

// The slash is for classless reverse zones (RFC 2317). None of these needs an escape in a zone
// file.
const label_bytes = ascii_set("abcdefghijklmnopqrstuvwxyz0123456789-_/")

// A full domain name. `absolute` is its only spelling: in lower case, and with the final dot.
pub type Name { pub readonly absolute: Text }
  claim is_unambiguous(@absolute)

pub Name is Equal

pub Name is Shown, FromText {
  misfit = "must be a domain name"

  fn text(self) -> Text { @absolute }
  fn read(text: Str) -> Name? {
    Name(text) catch _ { return none }
  }
}

pub table Flaw  | advice: Str {
  empty_label   | "it has an empty label"
  long_label    | "it has a label of over 63 bytes"
  too_long      | "it's over 253 bytes long"
  bad_character | "it may only have ASCII letters, digits, -, _ and /, or * as its first label"
}

pub data BadName { text: Text, flaw: Flaw }

pub BadName is Shown {
  fn text(self) -> Text { "\"{@text}\" isn't a domain name: {@flaw.advice}" }
}

// Reads a full name, in any case, with or without its final dot. "." is the root.
pub fn Name.new(text: Str) -> Name fails BadName {
  if text == "." { return Name { absolute: "." } }

  absolute = text.trim_suffix(".").lower_ascii() + "."
  if find_flaw(absolute) is some(flaw) { fail BadName { text, flaw } }
  Name { absolute }
}

// Returns the name that a reverse lookup of `address` asks for, such as 1.2.0.192.in-addr.arpa.
pub fn Name.reverse_of(address: Addr) -> Name {
  Name(address.reverse_dns_name()) catch _ { panic("a reverse name is always valid") }
}

fn find_flaw(absolute: [u8]) -> Flaw? {
  require absolute.last() == '.'

  claim if result is none { is_unambiguous(absolute) }

  if absolute.size > max_name_size { return :too_long }

  var label_start = 0
  for at, byte in absolute {
    if byte == '.' {
      if at == label_start { return :empty_label }
      if at - label_start > max_label_size { return :long_label }
      label_start = at + 1
    } else if not label_bytes.has(byte) and not (at == 0 and absolute.starts_with("*.")) {
      return :bad_character
    }
  }

  none
}

// What keeps a shortened name from being taken for "@" or for an absolute name.
spec fn is_unambiguous(absolute: [u8]) -> Bool {
  absolute.last() == '.'
    and (every byte in absolute { byte != '@' })
    and every i in 1..absolute.size { absolute[i - 1] != '.' or absolute[i] != '.' }
}

pub fn Name.is_root(self) -> Bool { @absolute == "." }

pub fn Name.is_wildcard(self) -> Bool { @absolute.starts_with("*.") }

// Returns whether this name is `domain` or lies beneath it.
pub fn Name.is_within(self, domain: Name) -> Bool {
  // The dots in front make it a match of whole labels.
  spec dotted = "." + @absolute
  spec suffix = "." + domain.absolute

  claim result
    == (domain.absolute == "."
      or (suffix.size <= dotted.size and dotted[dotted.size - suffix.size..] == suffix))

  start = @absolute.size - domain.absolute.size
  domain.is_root()
    or (@absolute.ends_with(domain.absolute) and (start == 0 or @absolute[start - 1] == '.'))
}

// Returns the name without its first label, or none for the root.
internal fn Name.parent(self) -> Name? {
  claim (result is none) == @is_root()
  claim if result is some(parent) {
    parent.absolute.size < @absolute.size and every domain: Name {
      @is_within(domain) == (domain == self or parent.is_within(domain))
    }
  }

  if @is_root() { return none }

  start = @absolute.find_or_end('.') + 1
  Name { absolute: if start < @absolute.size { @absolute[start..] } else { "." } }
}

// Returns the text of each domain that this name is within. They're borrowed, since an IPv6
// address's reverse name has 35 of them.
internal fn Name.enclosing_domains(self) -> List<Str> {
  claim every domain: Name { result.has(domain.absolute) == @is_within(domain) }

  var domains: List<Str> = [".", @absolute]
  for start in 1..@absolute.size {
    invariant every domain: Name {
      domains.has(domain.absolute)
        == (domain.is_root()
          or (@is_within(domain) and @absolute.size - domain.absolute.size < start))
    }

    if @absolute[start - 1] == '.' { domains.push(@absolute[start..]) }
  }

  domains
}

// Returns the text of the wildcard that's just beneath this name.
internal fn Name.wildcard_text(self) -> Text {
  if @is_root() { "*." } else { "*." + @absolute }
}

// Returns the name as it's written in the file of the zone `origin`.
pub fn Name.relative_to(self, origin: Name) -> Str {
  claim expanded(result, origin.absolute) == @absolute

  if self == origin { return "@" }
  if origin.is_root() or not @is_within(origin) { return @absolute }
  @absolute[..@absolute.size - origin.absolute.size - 1]
}

// How a name server reads a name in a zone file (RFC 1035, section 5.1).
spec fn expanded(written: [u8], origin: [u8]) -> [u8] {
  if written == "@" { return origin }
  if written.last() == '.' { return written }
  if origin == "." { written + "." } else { written + "." + origin }
}

// Returns the `file_name()` of the zone that has this origin, for use before it's built.
pub fn Name.zone_file_name(self) -> Text {
  if @is_root() { "@.zone" } else { @absolute.replace("/", "+") + "zone" }
}

// Returns bytes that sort in DNS's canonical order (RFC 4034, section 6.1), which compares names by
// their labels from right to left. A zero follows each label, so that it sorts before a longer one.
internal fn Name.sort_key(self) -> List<u8> {
  var key = List<u8>()
  for label in reverse @absolute.trim_suffix(".").split('.').list() {
    key.extend(label)
    key.push(0)
  }

  key
}

// A set of domains, such as zones, that finds those which a name is within. A search takes one
// lookup for each of the name's labels, however many domains there are.
pub type Domains { by_text: Map<Text, Name> }
  claim every text, domain in @by_text { text == domain.absolute }

pub fn Domains.new(domains: [Name]) -> Domains {
  claim every name: Name { result.has(name) == domains.has(name) }

  Domains { by_text: Map.of(domains, domain => (domain.absolute, domain)) }
}

pub fn Domains.has(self, name: Name) -> Bool { @by_text.has(name.absolute) }

// Returns the longest domain that `name` is within, which may be the name itself.
pub fn Domains.closest(self, name: Name) -> Name? {
  claim if result is some(found) { @has(found) and name.is_within(found) }
  claim every domain: Name {
    if @has(domain) and name.is_within(domain) {
      result is some(found) and found.absolute.size >= domain.absolute.size
    }
  }

  if @has(name) { name } else { @closest_above(name) }
}

// The same, but never the name itself.
pub fn Domains.closest_above(self, name: Name) -> Name? {
  claim if result is some(found) { @has(found) and name.is_within(found) and found != name }
  claim every domain: Name {
    if @has(domain) and name.is_within(domain) and domain != name {
      result is some(found) and found.absolute.size >= domain.absolute.size
    }
  }

  if name.is_root() { return none }

  text = name.absolute
  for start in 1..text.size {
    if text[start - 1] == '.' and @by_text.get(text[start..]) is some(domain) { return domain }
  }

  @by_text.get(".")
}

// What a name's spelling says about it, whichever zones there are.

import ./names { Name }
import ./warning_rules

// No top-level domain has only digits, so such a name was most likely meant as an address.
pub fn is_short_or_numeric(name: Name) -> Bool {
  claim result == warning_rules.is_short_or_numeric(name)

  if name.is_root() { return false }
  labels = name.absolute.bytes[..name.absolute.size - 1]
  dot = labels.find_last('.') else return true
  labels[dot + 1..].all(byte => byte.is_digit())
}

// RFC 1123, section 2.1. A Name can't have any other byte that a host's mustn't, and a wildcard's *
// is allowed.
pub fn is_host_name(name: Name) -> Bool {
  claim result == warning_rules.is_host_name(name)

  text = name.absolute

  // The spec looks at each hyphen's neighbors, and the code searches for pairs of bytes. This tells
  // the prover that finding a pair is the same as finding its two bytes side by side.
  prove every at in 0..text.size - 1 {
    appears_at(text, ".-", at) == (text[at] == '.' and text[at + 1] == '-')
      and appears_at(text, "-.", at) == (text[at] == '-' and text[at + 1] == '.')
  }

  not (text.has('_')
    or text.has('/')
    or text.starts_with("-")
    or text.contains(".-")
    or text.contains("-."))
}

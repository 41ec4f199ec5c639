test "a name has one spelling" {
  expect Name(each("www.example.com", "www.example.com.", "WWW.Example.COM")).absolute
    == "www.example.com."
}

test "service labels, wildcards, classless zones and the root are names" {
  text = each("_sip._tcp.example.com.", "*.example.com.", "0/26.2.0.192.in-addr.arpa.", ".")
  expect "{Name(text)}" == text
}

test "an empty label is refused" {
  expect Name(each("", "..", ".com", "a..com", "com..")) fails BadName { flaw: :empty_label, .. }
}

test "what a zone file would read as syntax is refused" {
  text = each("@", "a b", "a;b", "$origin", "a\nb", `a\.b`, "(a", "\"a", "é", "a.*.b", "*a.b", "**")
  expect Name(text) fails BadName { flaw: :bad_character, .. }
}

test "no other ASCII character gets into a name" {
  byte = u8(each(0..128))
  text = "a{Char(byte)}b"
  if byte.is_letter() or byte.is_digit() or byte is '-' | '_' | '/' | '.' {
    expect Name(text).absolute == "{text.lower_ascii()}."
  } else {
    expect Name(text) fails BadName { flaw: :bad_character, .. }
  }
}

test "a label has up to 63 bytes, and a name up to 253" {
  label = "a".repeat(63)
  longest = "{label}.{label}.{label}.{"a".repeat(61)}"
  expect Name(longest).absolute == "{longest}."
  expect Name("{longest}a") fails BadName { flaw: :too_long, .. }
  expect Name(each("{label}a.com", "www.{label}a")) fails BadName { flaw: :long_label, .. }
}

test "a refusal says why" {
  expect "{BadName { text: "a..b", flaw: :empty_label }}"
    == `"a..b" isn't a domain name: it has an empty label`
}

test "a name is within a domain only by whole labels" {
  expect Name("www.example.com").is_within(Name(each("www.example.com", "example.com", "com", ".")))
  expect not Name(each("badexample.com", "com", ".")).is_within(Name("example.com"))
}

fn shorten(name: Str, origin: Str) -> Text { Name(name).relative_to(Name(origin)) }

expect shorten("example.com", "example.com") == "@"
expect shorten("a.b.example.com", "example.com") == "a.b"
expect shorten("example.com.example.com", "example.com") == "example.com"
expect shorten("badexample.com", "example.com") == "badexample.com."
expect shorten("com", "example.com") == "com."
expect shorten(".", "example.com") == "."
expect shorten("com", ".") == "com."

test "the closest domain is the longest one that holds the name" {
  domains = Domains(["example.com", "lab.example.com", "com"].map(text => Name(text)))
  expect domains.closest(Name("a.b.lab.example.com")) == Name("lab.example.com")
  expect domains.closest(Name("lab.example.com")) == Name("lab.example.com")
  expect domains.closest_above(Name("lab.example.com")) == Name("example.com")
  expect domains.closest(Name("slab.example.com")) == Name("example.com")
  expect domains.closest(Name(each("example.net", "."))) is none
}

test "the root holds every name, and nothing is above it" {
  domains = Domains([Name(".")])
  expect domains.closest(Name(each(".", "com", "example.com"))) == Name(".")
  expect domains.closest_above(Name(".")) is none
}

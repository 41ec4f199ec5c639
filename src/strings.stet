// Text values, and how a zone file divides and quotes them.

pub const max_string_size = 255

// A record's data has at most 65,535 bytes, and each of these 256 strings spends one on its length.
pub const max_text_size = 65_279

// Writes a text value as one or more quoted strings. It's divided before it's escaped, since the
// limit counts the bytes that are served, and an escape mustn't be cut in two.
pub fn quote_text(value: [u8]) -> Text { divide(value).map(string => quote(string)).join(" ") }

// Writes one quoted string, however long it is.
pub fn quote(string: [u8]) -> Text { "\"{escape(string, plain_in_quotes)}\"" }

// An empty value still needs one string.
fn divide(value: [u8]) -> List<List<u8>> {
  claim result.flat_map(string => string) == value
  claim result.size >= 1 and every string in result { string.size <= 255 }
  claim if value.size <= max_text_size { value.size + result.size <= 65_535 }

  var strings = List<List<u8>>(), start = 0
  while value.size - start > max_string_size {
    decreases value.size - start

    strings.push(value[start..start + max_string_size])
    start += max_string_size
  }

  strings.push(value[start..])
  strings
}

const plain_in_quotes = ascii_set_where(c => c is ' '..='~' and c != '"' and c != '\\')

// Escapes each byte that isn't `plain`, as RFC 1035 says in section 5.1. `plain` has to include the
// digits, since a backslash before one begins a byte's number.
pub fn escape(bytes: [u8], plain: AsciiSet) -> Text {
  var escaped = ""
  for byte in bytes {
    if plain.has(byte) {
      escaped.push_char(Char(byte))
    } else if byte is '!'..='~' {
      escaped.add("\\{Char(byte)}")
    } else {
      escaped.add("\\{byte.zero_pad(3)}")
    }
  }

  escaped
}

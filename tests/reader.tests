// Reads a zone file as a name server would, from RFC 1035 and with none of the package's code.

// A record with every name in full. `value` has no serial, and a TXT record's strings are joined.
pub data Line { name: Text, ttl: Int, kind: Text, value: Text }

pub data Loaded { origin: Text, serial: Int, lines: List<Line> }

pub fn load(text: Str) -> Loaded {
  rows = text.lines()
  origin = rows[0].strip_prefix("$ORIGIN ") else panic("no origin")
  Loaded {
    origin,
    serial: rows[1].words().list()[6].to_int() else panic("no serial"),
    lines: rows[1..].map(row => read_line(row, origin)),
  }
}

fn read_line(row: Str, origin: Str) -> Line {
  [name, ttl, "IN", kind, rest] = row.words_n(5) else panic("not a record")
  var fields: List<Text> = rest.words().map(field => copy field)
  match kind {
    "TXT" => {
      strings = read_strings(rest)
      expect strings.all(string => string.size <= 255)
      fields = [strings.flatten().into_text() else panic("not UTF-8")]
    }
    "SOA" => fields = [expand(fields[0], origin), expand(fields[1], origin)] + fields[3..]
    "A" | "AAAA" | "DS" | "SSHFP" | "TLSA" => {}
    "CAA" => {
      [flags, tag, quoted] = rest.words_n(3) else panic("not a CAA record")
      [value] = read_strings(quoted) else panic("not one string")
      fields = [flags, tag, value.into_text() else panic("not UTF-8")]
    }
    _ if kind.starts_with("TYPE") => {
      expect fields[0] == `\#` and fields[1].to_int() == fields[2..].sum(field => field.size) / 2
    }
    else => fields[fields.size - 1] = expand(fields[fields.size - 1], origin)
  }

  Line {
    name: expand(name, origin),
    ttl: ttl.to_int() else panic("no TTL"),
    kind,
    value: fields.join(" "),
  }
}

fn expand(name: Str, origin: Str) -> Text {
  if name == "@" { origin } else if name.ends_with(".") { name } else { "{name}.{origin}" }
}

fn read_strings(text: [u8]) -> List<List<u8>> {
  var strings = List<List<u8>>(), at = 0
  while at < text.size {
    expect text[at] == '"'
    at += 1
    var string = List<u8>()
    while text[at] != '"' {
      expect text[at] is ' '..='~'
      if text[at] != '\\' {
        string.push(text[at])
        at += 1
      } else if text[at + 1].is_digit() {
        string.push(u8(text[at + 1..at + 4].to_int() else panic("a bad escape")))
        at += 4
      } else {
        string.push(text[at + 1])
        at += 2
      }
    }

    expect text.get(at + 1) is none | some(' ')
    strings.push(string)
    at += 2
  }

  strings
}

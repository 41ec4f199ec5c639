// Reads the serial in a zone file, which its owner may have edited (RFC 1035, section 5.1).

// Returns none unless there's an SOA record whose serial is on the same line as its type.
pub fn find_serial(zone_file: [u8]) -> u32? {
  for line in zone_file.split('\n') {
    if serial_on(without_syntax(line)) is some(serial) { return serial }
  }

  none
}

fn serial_on(line: [u8]) -> u32? {
  // An indented line has no name. The TTL and the class may be left out, or come in either order.
  words = line.words().list()
  fields = if (try line.first()).is_space() { words[..] } else { words[1..] }
  type_at =
    try fields.find_where(field => not field[0].is_digit() and not field.equals_no_case_ascii("IN"))
  [kind, _primary, _contact, serial, ..] = fields[type_at..] else return none
  if kind.equals_no_case_ascii("SOA") { u32.of(try serial.to_u64()) } else { none }
}

// Drops the line's comment and parentheses, and masks each escaped byte, which may look like one.
fn without_syntax(line: [u8]) -> List<u8> {
  var plain = List<u8>(), is_escaped = false
  for byte in line {
    match byte {
      _ if is_escaped => plain.push('_')
      ';' => break
      '(' | ')' => plain.push(' ')
      else => plain.push(byte)
    }

    is_escaped = byte == '\\' and not is_escaped
  }

  plain
}

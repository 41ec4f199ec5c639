// Hex, as a plan gives it and as a zone file holds it.

import codec

// Reads digits in either case. Spaces may be anywhere, as may the tabs and line breaks of a paste.
pub fn read(text: [u8]) -> List<u8>? { codec.from_hex(text.filter(c => not c.is_space())) }

pub fn write(bytes: [u8]) -> Text { codec.hex(bytes).upper_ascii() }

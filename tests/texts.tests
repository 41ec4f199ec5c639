import zonefile { Plan, build }
import ./helpers { txt, zone }
import ./reader

fn read_back(value: Str) -> Text {
  plan = Plan { zones: [zone("x")], texts: [txt("x", value)] }
  [_soa, _ns, text] = reader.load(build(plan, []).0[0].text()).lines else panic("not three records")
  text.value
}

test "a text reads back, wherever it's divided" (padding: u8, piece: Text, repeats: u8) {
  value = "a".repeat(padding) + piece.first_bytes(200).repeat(repeats)
  expect read_back(value) == value
}

test "every ASCII character reads back, on each side of a division" {
  value = "{Char(u8(each(0..128)))}1".repeat(300)
  expect read_back(value) == value
}

test "the longest text reads back" {
  value = each("a", "\"", "\n").repeat(65_279)
  expect read_back(value) == value
}

expect write([0x00, 0xab, 0x1f]) == "00AB1F"
expect read("") == some([])
expect read(" 0 0aB\t1\r\nf ") == some([0x00, 0xab, 0x1f])

test "anything but pairs of digits is refused" {
  expect read(each("a", "ab c", "0xab", "ab:cd", "ag", "+1", "é")) is none
}

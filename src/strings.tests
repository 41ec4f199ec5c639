expect quote_text("") == `""`
expect quote_text("v=spf1 mx; (all) @ $") == `"v=spf1 mx; (all) @ $"`
expect quote_text(`say "hi" \ bye`) == `"say \"hi\" \\ bye"`
expect quote_text("a\n1\té") == `"a\0101\009\195\169"`

test "a value is divided only when it's over 255 bytes" {
  full = "a".repeat(255)
  expect quote_text(full) == "\"{full}\""
  expect quote_text("{full}b") == "\"{full}\" \"b\""
  expect quote_text("{full}{full}") == "\"{full}\" \"{full}\""
}

test "an escape counts as one byte, and is never cut" {
  start = "a".repeat(254)
  expect quote_text(start + `"b`) == `"` + start + `\"" "b"`
  expect quote_text(start + "é") == `"` + start + `\195" "\169"`
}

test "the longest value fills a record exactly" {
  expect divide("a".repeat(max_text_size)).sum(string => 1 + string.size) == 65_535
}

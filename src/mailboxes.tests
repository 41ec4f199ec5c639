expect Mailbox("hostmaster@Example.com").as_name() == "hostmaster.example.com."
expect Mailbox("ada.king+dns@example.com").as_name() == `ada\.king+dns.example.com.`
expect Mailbox("a;b (c)@d@example.com").as_name() == `a\;b\032\(c\)\@d.example.com.`
expect "{Mailbox("Ada.King@example.com.")}" == "Ada.King@example.com"

test "an address needs a user and a domain" {
  text = each("hostmaster.example.com", "@example.com", "a@", "a@.", "a@b c", "a@*.example.com")
  expect Mailbox(text) fails BadMailbox { .. }
}

test "an address has to fit in a name" {
  label = "a".repeat(63)
  longest = "{label}@{label}.{label}.{"a".repeat(61)}"
  expect Mailbox(longest).as_name().size == 254
  expect Mailbox(each("{longest}a", "{label}a@example.com")) fails BadMailbox { .. }
}

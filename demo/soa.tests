import zonefile { Mailbox, Name, Plan, Snapshot, Zone }

test "the serial that the package writes is read back, whatever the names and the contact" (
  serial: u32,
  user: Text,
) {
  origin = Name(each("example.com", "soa"))
  contact = Mailbox("{user}{each(";", `\`, " (", "a")}@example.net") catch _ { return }
  zone = Zone { origin, servers: [Name("ns.example.net")], primary: Name("in.{origin}"), contact }
  last = Snapshot { origin, serial, records: [] }
  file = zonefile.build(Plan { zones: [zone] }, [last]).0[0]
  expect find_serial(file.text()) == file.snapshot.serial
}

test "an SOA record that's on one line is read in its other spellings too" {
  line = each(
    "@ IN SOA ns dns 50 1 2 3 4",
    "soa. soa ns dns 50 1 2 3 4",
    "\tin\t1h\tSOA\tns\tdns\t050\t1\t2\t3\t4\r",
    "@ 3600 IN SOA ns dns (50 1 2 3 4) ; was 49",
    `@ 3600 IN SOA ns a\ b\;c\\ 50 1 2 3 4`,
    "@ 3600 IN SOA ns dns ( 50; serial\n 1 2 3 4 )",
  )
  expect find_serial(concat(["$TTL 1h\n\n; caf", [0xe9], "\n", line])) == 50
}

test "nothing else is taken for a serial" {
  text = each(
    "",
    ";@ 3600 IN SOA ns dns 50 1 2 3 4",
    "; SOA ns dns 50 1 2 3 4",
    `@ 3600 IN TXT "@ 3600 IN SOA ns dns 50 1 2 3 4"`,
    "soa 3600 IN TXT 50 50 50 50",
    "@ 3600 IN SOA ns dns ( ; 50\n 41 1 2 3 4 )",
    "@ 3600 IN SOA ( ns\n dns 41 1 2 3 4 )",
    "@ 3600 IN SOA ns dns 4294967346 1 2 3 4",
  )
  expect find_serial(text) is none
}

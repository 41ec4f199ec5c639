# zonefile

This is a Stet package that writes DNS zone files, for tools that need to publish the names of the
machines and services that they create. You describe hosts, aliases, mail servers, services and
delegations by their full names. The package puts each record in its zone, derives the reverse entries,
adds the addresses that delegations depend on (glue), and advances a zone's serial number only if its
contents have changed. It reads no files and makes no calls, so publishing the result is up to you.

## Building zone files
Add the package to your project with `stet add PATH_TO_THIS_FOLDER dns/zonefile`. Then describe your
zones in a `Plan`, and pass it to `build`, as this program does.

```stet
import addr
import dns/zonefile { Alias, CaaEntry, Host, Mailbox, Name, Plan, Zone }

fn main() {
  web = Name("web.example.com")
  address = addr.parse("192.0.2.10") else panic("not an address")
  servers: List<Name> = [Name("ns.example.net")]
  contact = Mailbox("dns@example.com")
  var plan = Plan {
    zones: [
      Zone { origin: Name("example.com"), servers, contact },
      Zone { origin: Name("2.0.192.in-addr.arpa"), servers, contact },
    ],
    hosts: [Host { name: web, addresses: [address] }],
    aliases: [Alias { name: Name("www.example.com"), target: web }],
    caa_records: [CaaEntry { name: Name("example.com"), tag: "issue", value: "letsencrypt.org" }],
  }

  // Only a first run passes []. Save each file.snapshot, and pass them all next time.
  (files, hidden) = zonefile.build(plan, previous: [])
  for report in hidden { Console.print("warning: {report}") }
  for warning in zonefile.find_warnings(files) { Console.print("warning: {warning}") }
  for file in files { Console.print(file.text()) }

  // The next build starts from the snapshots, so only a zone that has changed gets a new serial.
  plan.aliases.push(Alias { name: Name("shop.example.com"), target: web })
  (next_files, _) = zonefile.build(plan, previous: files.map(file => file.snapshot))
  for file in next_files {
    Console.print("{file.file_name()} has the serial {file.snapshot.serial}")
  }
}
```

It prints the two files, and then their serials after the change.

```text
$ORIGIN example.com.
@                       3600   IN SOA   ns.example.net. dns.example.com. 1 7200 900 1209600 300
@                       3600   IN NS    ns.example.net.
@                       3600   IN CAA   0 issue "letsencrypt.org"
web                     3600   IN A     192.0.2.10
www                     3600   IN CNAME web

$ORIGIN 2.0.192.in-addr.arpa.
@                       3600   IN SOA   ns.example.net. dns.example.com. 1 7200 900 1209600 300
@                       3600   IN NS    ns.example.net.
10                      3600   IN PTR   web.example.com.

example.com.zone has the serial 2
2.0.192.in-addr.arpa.zone has the serial 1
```

`build` returns a `ZoneFile` for each zone, with `text()`, `file_name()`, `is_changed` and `snapshot`.
It also returns the records that it left out because they're `Hidden` beneath a delegation. It fails
with a `Problem` (src/problems.stet) if the plan can't be published, as when an alias shares its name.
Building a plan is the only way to get a `ZoneFile`, but `origin.zone_file_name()` gives its name sooner.

## Publishing them safely
### Keep every snapshot
A zone's `Snapshot` holds its serial and its records, and the next build needs it to tell what has
changed. Save it before you publish the file, and pass every zone's last one to each build. Snapshots
can be saved as JSON.

A zone with no snapshot starts again at serial 1, or at the date's first serial, and secondary servers
that hold a higher one would ignore it. So to take over a zone that's already being served, pass
`Snapshot { origin, serial, records: [] }` with the serial that it has now.

### Publish every file
Publish a file whether or not it `is_changed`, since that only compares it with its snapshot. If a run
saved the snapshot and then failed to publish, the next run calls the zone unchanged.

### Read the warnings
Records that can't work are still published, so pass all of a build's files to `find_warnings`. It
warns of these, and NOTES.md has the exact rules:
- An alias leads into a circle, or to nothing.
- The target of an NS, MX or SRV record is an alias, or has no address.
- A target is a short name or an address, such as `mail` or `192.0.2.53`, where a full name is needed.
- An address is at a name that no host may have, such as `my_db.example.com`.
- A set of records is too large for a DNS message.

A `Warning` has the `zone`, `name`, `kind`, `target` and `reason`, and prints as a sentence. If its kind
is `other`, it has a `type_number` too. Later versions may add reasons, so allow for that in a `match`.

## What a plan can hold
You can write a plan in code or read it from JSON, as in demo/plan.json.

| In a `Plan` (src/plan.stet) | What's written |
|-|-|
| `zones` | SOA and NS records, and a delegation in the plan's zone above it, if there's one |
| `hosts` | A and AAAA records, PTR records in the plan's reverse zones, and glue where it's needed |
| `aliases`, `mail_servers`, `services` | CNAME, MX and SRV records |
| `texts` | TXT records, divided into strings of 255 bytes and escaped |
| `pointers` | PTR records, in place of the derived ones |
| `delegations` | NS records. To give a server's address, list it as a host |
| `caa_records`, `sshfp_records`, `tlsa_records` | CAA, SSHFP and TLSA records |
| `ds_records` | DS records, each beside its delegation in the zone above. One with no delegation is refused |
| `other_records` | Records of any other type, by number, as in `TYPE65 \# 3 000100` (RFC 3597) |

The ranges of TTLs, ports and a record's other numbers, and the limit of 65,279 bytes on a text, are
types. They're checked at run time when a plan is read from JSON. In code, use `Seconds.of`, `u8.of`,
`u16.of` or `TextValue.of` for outside values.

### CAA, SSHFP, TLSA, DS and numbered records
Fingerprints, digests and data are given in hex, in either case and with any spaces. In code, these
entries are a `CaaEntry`, `SshfpEntry`, `TlsaEntry`, `DsEntry` and `OtherEntry`, with the same fields as
in the JSON below. Each may have a `ttl`.

```json
"caa_records": [{"name": "example.com", "flags": 128, "tag": "iodef", "value": "mailto:sec@example.com"}],
"sshfp_records": [{"name": "web.example.com", "algorithm": 4, "fingerprint_type": 2,
  "fingerprint": "ca978112ca1bbdcafac231b39a23dc4da786eff8147c4e72b9807785afee48bb"}],
"tlsa_records": [{"name": "_443._tcp.web.example.com", "usage": 3, "selector": 1, "matching_type": 1,
  "data": "3e23e8160039594a33894f6564e1b1348bbd7a0088d42c4acb73eeaed59c009d"}],
"ds_records": [{"name": "lab.example.com", "key_tag": 12345, "algorithm": 13, "digest_type": 2,
  "digest": "2E7D2C03A9507AE265ECF5B5356885A53393A2029D241394997265A1 A25AEFC6"}],
"other_records": [{"name": "web.example.com", "number": 65, "data": "00 01 00"}]
```

`build` refuses a malformed one, and gives its position in the plan's list, counting from 0: `the SSHFP
record of web.example.com. (sshfp_records[0]) needs 32 bytes of hex, and has 31`.

The data of a record that's given by number only has to be hex, of at most 65,535 bytes. Nothing checks
that it suits its type, and if it doesn't, a name server may refuse the whole zone. A type that has an
entry of its own can't be given by number, and nor can 0, 39, 41, 46, 47, 50, 128 to 255 or 65535.

### Classless reverse zones
A classless reverse zone needs a `range` if the zone above it isn't in the plan. This one has the
pointer of 192.0.2.25 at `25`. In code, write `range: AddressRange { first, last }`.

```json
{"origin": "0/26.2.0.192.in-addr.arpa", "servers": ["ns.example.net"], "contact": "dns@example.com",
 "range": {"first": "192.0.2.0", "last": "192.0.2.63"}}
```

## Serials that show the date
Serials count up from 1, unless you give `build` today's date. They then have the form YYYYMMDDnn. On
2027-01-09, a zone that's new or has changed gets 2027010900, its next change that day gets 2027010901,
and so on. An unchanged zone keeps its serial.

    (files, hidden) = zonefile.build(plan, previous, today: zonefile.SerialDate("2027-01-09"))

The package reads no clock, so you choose the time zone. For the date in UTC, import `time` and write
`zonefile.SerialDate("{time.date(Clock.now())}")`. `SerialDate` fails with a `BadDate`, which shows the
text, unless that's a real date from 2000-01-01 to 2099-12-31, written exactly as YYYY-MM-DD.

A serial never goes back to match the date, since secondary servers would ignore the change. One that's
already ahead just advances by 1, until the date catches up. So the 101st change on 2027-01-09 gets
2027011000, and a date that's wrongly in the future stays in the serial of each zone that it reached.

## The demo
demo/main.stet publishes a JSON plan to a folder, and keeps the snapshots there. Run it twice, and
then edit the plan, to see which serials move. It prints hidden records and warnings to standard
error.

    stet build demo/main.stet
    tmp/main demo/plan.json tmp/zones

For dated serials, add the date as YYYY-MM-DD.

    tmp/main demo/plan.json tmp/dated 2027-01-09

A zone that leaves the plan keeps its file and its snapshot in the folder. A name server that loads the
folder will go on serving that zone until you remove the file.

### When it refuses
The demo fails, says why, and changes no file if `build` refuses the plan, or in any of these cases:
- The date is bad.
- It can't read the plan, a snapshot, or a zone file that it would replace. It names that file.
- It would replace a zone file that has no snapshot.
- The snapshot file of one of the plan's zones holds another origin.
- A zone's name has over 245 bytes (without its final dot), since its snapshot's file name would then
  have over 255.
- It would take a zone file's serial back. The snapshot's serial, and the one that it would publish,
  each have to be the file's or newer, as secondary servers see it.

That last case comes up after you restore an old snapshot, or raise a serial by hand. To go on, give the
snapshot the file's serial and `"records": []`.

The demo only reads a serial that's on the same line as the word `SOA`, as it is in the files that it
writes. Where it finds none from 0 to 4294967295, as in most SOA records that run over several lines, it
trusts the snapshot.

The demo also fails at a zone file that's a symbolic link. It may have published other zones by then, so
replace the link with a plain file and run it again.

## What's proved
These hold for every plan. They're about a file's records and serial, which are in its `snapshot`, and
not about its `text()`. Most are claims on `build`, in the terms of src/rules.stet.

### Records
- No record is lost. If a plan is built, each record that you describe is published in its zone, or is
  reported as hidden there. Its zone is the closest that holds its name, or for a delegation or a DS
  record, the closest above it. The same goes for each zone's SOA and NS records, and for its delegation
  from the zone above. Every `ZoneFile` has its SOA record.
- Nothing is made up. Each record that's published or reported is one of those, or is a pointer to a
  host that has `has_reverse`.
- A record is reported only if it's really hidden. It's beneath the delegation that the report names,
  and the zone publishes that delegation.
- Glue is complete. If a zone publishes an NS record for a server within the zone, it has every address
  that the plan gives for that server, and at least one. It has nothing else beneath a delegation, apart
  from that delegation's own NS and DS records.
- An alias never shares its name with another of its zone's records. A DS record is only published
  beside its delegation's NS records, and never at a zone's own name. `build` checks both rules on every
  call, and refuses a plan that would break one.

### Serials
- `build` returns one file for each zone. Its serial stays the same if it has the same records as the
  snapshot that you pass, in any order. Otherwise it becomes one that secondary servers see as newer
  than that snapshot's, whatever the date. Nothing checks that the snapshot is the one that you last
  published.
- With a date, a new zone gets YYYYMMDD00, and so does a changed one if that's newer than its last
  serial. With no date, a new zone gets 1. Any other change adds 1, or goes from 4294967295 to 1.
- The date never affects a zone's records.
- A `SerialDate` is accepted just when Stet's `time` reads it as a date from 2000 to 2099.

### Refusals and warnings
- The `Problem` that `build` fails with is one that the plan or its snapshots really have
  (src/refusals.stet). So if they have none, the plan isn't refused.
- A malformed record is always refused. That covers a bad tag, bad hex, a digest of the wrong length,
  data of over 65,535 bytes, and a type number that's reserved or has an entry of its own.
- Warnings are true, and none is missing. Given all of a build's files, `find_warnings` gives a warning
  just when a published record has one of the reasons that NOTES.md lists (src/warning_rules.stet). It
  looks targets up as a resolver would (src/lookups.stet).

### Names, texts and crashes
- Shortening a name for a zone gives text that expands back to that name.
- A text value is divided into strings of at most 255 bytes that join up to the same value.
- `build` and `find_warnings` never run forever.
- No index or sum in the package's own code can go out of range.

## What's only tested
### In the package
- The proofs don't cover reading names, contacts and hex from text, or plans and snapshots from JSON.
- They take on trust which type numbers have an entry of their own, and how many bytes each name and
  record takes.
- They would allow a build with no derived pointers. Only tests show that each address gets one, at the
  right name (with or without a range), and when it's left out.
- Only tests show that TTLs are chosen rightly, records are sorted, repeats are dropped, each type
  number is a set of its own, and glue isn't reported as hidden.
- Writing a file's `text()` is only tested. Each line has the right fields, with names shortened for the
  right zone, and texts and contacts escaped. Each CAA, SSHFP, TLSA, DS and numbered record reads back
  with the type and data that it was given (tests/read_back.tests). The date changes nothing but the
  serial in that text, and changes no report or warning.
- Some refusals are proved true, but only tested to happen. They're those of a zone or a snapshot that's
  given twice, a wildcard zone, an empty list of servers or addresses, a delegation to the wrong servers,
  and a bad range. That a name is refused if a zone file can't hold it is only tested too.
- Only tests settle which problem a plan is refused for if it has several, the order and wording of
  warnings, and that there's one warning for each record or set.
- The code calls `panic` in four places, for cases that shouldn't arise, such as an invalid reverse
  name. That no plan reaches them is only tested.
- Tests show that time and memory grow in step with the plan (tests/growth.tests). A plan of 100,000
  hosts and 1,000 zones, which makes half a million lines, takes under two seconds with its warnings.

### Around it
- All of the demo is only tested. That includes that it takes no serial back that it can read, whatever
  has been restored or edited, and never overwrites one zone's snapshot with another's (demo/main.tests).
- A script checks that the program above runs as shown, and that a caller has no other way to get a
  `ZoneFile` (test/callers.sh).

### How it's tested
Generated plans, which use every kind of entry, are compared with a plain model (tests/model.tests),
through a separate zone file reader. That covers each line and its order, each report and each refusal
of a plan. A second model (tests/warning_model.tests) covers the warnings about targets and host names.
No real name server has loaded the files in these tests.

To check it all, run `stet prove --thorough`, and then `stet test --thorough --scripts`.

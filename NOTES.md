# Notes

## Rules that must always hold
1. An alias never shares its name with another record, or with a second alias.
2. No record that I describe is lost silently. It's published in its zone, or it's reported as hidden
   beneath a delegation, or the plan is refused. Its zone is the closest that holds its name, unless
   it's one of a delegation's own records (rule 10).
3. A zone has the addresses that its delegations depend on. It has nothing else at or beneath a
   delegation's name, apart from that delegation's own records.
4. Every shortened name expands to the full name that I meant.
5. A zone's serial number advances exactly when its published contents change. To advance is to become
   one that secondary servers see as newer (RFC 1982), whatever the date.
6. A text value reads back from the file as I gave it, however long it is and whatever it holds. So
   do the type and data of a CAA, SSHFP, TLSA or DS record, or of one that's given by number.
7. A warning never changes a file or a serial, or stops a build.
8. Each warning is true of the published files, and none that's listed under Warnings is missing.
9. Programs that call `build`, their JSON plans and their saved snapshots keep working. Every plan
   that builds keeps its files and serials. But refusals, types of record and reasons for warnings may
   gain cases, and plans and warnings may gain fields that have defaults. A caller that lists every
   case or field has to allow for them.
10. A delegation's own records are its NS and DS records, and their zone is the closest that's strictly
    above its name. A DS record is only ever published there, beside those NS records, and never in the
    child. It's hidden if a delegation higher up covers it. If it can be neither published nor hidden,
    as when no zone is above it, the plan is refused.
11. The date affects nothing in a zone file but its serial.
12. A serial that the demo can read in a zone file only stays or advances.
13. The demo never overwrites one zone's snapshot with another's.

## Other rules
- Names are ASCII, ignore case, and may leave off the final dot. A label has letters, digits, `-`, `_`
  and `/`, or is a leading `*`. An international name has to be given in its `xn--` form.
- A plan is refused for just one of its problems, and then no zone is built.
- A hidden record, even a derived one, is reported and doesn't stop the build.
- A name server that's named within the zone that has its NS record needs an address, even beneath a
  sibling delegation, or the plan is refused.
- A described record that's in none of the plan's zones is refused. An address with no reverse zone in
  the plan just gets no pointer.
- A record with no TTL takes that of the zone where it's written, and so do glue and pointers if their
  host has none. Records of one name and type all get the lowest of their TTLs. Repeats are dropped.
- Records are sorted in DNS's canonical order of names (so `10` is before `2`), then by type, and then
  by value. SOA, NS, A, AAAA, CNAME, MX, SRV, TXT and PTR come first, in that order. The other types
  follow by number, and each is sorted by the bytes of its data in wire form.
- The contact is written in full, and so is every name in the root zone but the root's own.
- An address that several hosts share points to all of them, apart from wildcards and those with
  `has_reverse: false`. A hidden host still gets its pointer, and so can advance another zone's serial.
- A zone may give the first and last IPv4 address that it holds. If an address is in that range, and
  its usual reverse name is in none of the plan's zones (not even beneath a delegation), its reverse
  name is its last number under that zone's origin. The other rules for pointers then apply. No
  aliases are derived. An IPv6 address is in no range, even one such as `::ffff:192.0.2.1`.
- A range is refused if it runs backward, isn't IPv4, has ends that differ before the last number,
  overlaps another zone's, or would make a name too long. That's so even if no host is in it.
- If a reverse name is an alias, even a hidden one, its pointer goes where the chain of aliases ends
  (RFC 2317). The chain stops at a name whose hidden aliases disagree, and the pointer is reported as
  hidden there. A chain that goes round in a circle or ends outside the plan's zones gets no pointer.
- An alias at a delegation's own name is hidden, as other records there are. A hidden record can't cause
  an alias conflict, and can advance a serial only through a pointer that's derived from it, or as
  another zone's glue. Glue isn't reported as hidden for the zone that publishes it.
- A delegation of one of the plan's own zones has to name the same servers as that zone.
- A zone's primary server is the first of its servers, unless it's given.

### Serials
- A change of TTL, timers, contact or primary server advances a serial.
- A snapshot of a zone that isn't in the plan is ignored, but two of any one zone are refused.
- A serial that's ahead of the date gets no refusal or warning, and needn't spell a real date. So
  2027013199 is followed by 2027013200.
- Serials wrap around, so YYYYMMDD00 is also newer than one that's over 2^31 above it, such as
  4294967295. It isn't newer than one that's exactly 2^31 above it.

### CAA, SSHFP, TLSA, DS and other types
- Each type number is a set of its own, for TTLs, reports and warnings. Spellings of one record are
  repeats.
- A CAA tag is 1 to 15 ASCII letters or digits, ignores case, and is written in lower case. The value is
  quoted and escaped as a text is, but is always one string.
- Spaces in hex may even be within a byte, and tabs and line breaks count as spaces. It's written in
  upper case with none.
- An SSHFP fingerprint of type 1 or 2 needs 20 or 32 bytes. TLSA data of matching type 1 or 2 needs 32
  or 64. A DS digest of type 1, 2 or 4 needs 20, 32 or 48. Any other type needs at least one byte.
- The data of a record that's given by number may be empty.
- The limit of 65,535 bytes on a record's data counts all of its fields, in wire form.
- A malformed record is refused even if it would be hidden.

### Warnings
- There's one for each alias whose chain goes round in a circle, or ends at a name with no records.
  The latter is allowed if the alias's own name is within `arpa`.
- There's one for each NS, MX or SRV record whose target is an alias, or else has no address.
- There's one for each NS, MX, SRV or alias record whose own target is in none of the plan's zones, and
  has just one label or ends in a label of only digits. A name beneath a delegation still counts as in
  its zone, so a plan that has the root zone never gets this warning.
- The target `.`, the targets of pointers, and a zone's primary aren't judged.
- There's one for each set of records of one name and type that needs over 65,535 bytes. That counts
  16, plus the name, plus 12 and the data for each record, in DNS's wire form without compression.
- There's one for each set of A or AAAA records whose full name has `_` or `/`, or a label that begins
  or ends with `-`, even if it's glue. A leading `*` is fine, and other types may have such names.
- Only published records are judged, in each zone that publishes them. So a zone's NS record and its
  copy in the zone above each get a warning, and so do two MX records with one bad target.
- A target is looked up in the closest of the plan's zones, wildcards included (RFC 4592). A name that
  only has names beneath it has no records, and no wildcard answers for it. A name isn't looked up if
  it's outside the plan's zones or its closest zone delegates it, even if it has glue.

### The demo
- It goes by the first serial that it can read in a zone file. One that's exactly 2^31 from the
  snapshot's is refused, since neither is newer.
- A snapshot that's newer than its zone file is still refused if the next serial wouldn't be (rule 12).
  So a file at 3000000000 with a snapshot at 1 can go on to 2, but not to 2027010900.
- It reads every file whose name ends in `.zone.json`. One that isn't named for a zone of the plan may
  have any origin, and counts as that origin's snapshot.

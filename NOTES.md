# Notes

## Open questions
- **Should a hidden record stop the build?** SPEC.md says only that it's "reported". So the zones
  are still built, without that record, and it's returned beside them.
- **Should a derived record be reported when it's hidden?** It is, like any other, since whoever runs
  the delegated zone would have to publish it.
- **Is a zone's server without an address an error?** It is if the server is named within the zone
  that has the NS record, even beneath a sibling delegation. Some such plans would resolve anyway, but
  two delegations that are served from inside each other wouldn't.
- **Should a hidden host or alias affect pointers?** It does, since whoever runs the delegated zone is
  expected to publish it. So it can change another zone, and advance that zone's serial.
- **Should a classless reverse zone get pointers by itself?** One such as `0/26.2.0.192.in-addr.arpa`
  gets them only through aliases in the zone above. If a provider holds that zone, the aliases can't be
  in the plan, so it gets none and nothing warns of that. They have to be given as `pointers`. The
  alternative is to let a zone say which addresses it holds, since its name doesn't follow a standard.
- **Should a target that the plan shows to be broken be refused?** It's published with no warning: an
  alias that leads round in a circle, a mail server that's an alias, or a name server in another of the
  plan's zones that's an alias or has no address. Refusing would let one such entry stop every zone.
- **Should records that can't fit in a DNS message be refused?** They're published with no warning. A
  message holds 65,535 bytes, which is too few for the longest text, or for the pointers of an address
  that thousands of hosts share. A name server may refuse the whole zone for it.
- **Should a very long zone get a shorter file name?** It doesn't, and most disks allow 255 bytes. So
  the demo stops with an error at a zone of over 245 bytes, having published those before it.

## Rules that must always hold
1. An alias never shares its name with another record, or with a second alias.
2. No record that I describe is lost silently. It's in the closest zone that holds its name, or it's
   reported as hidden beneath a delegation, or the plan is refused.
3. A zone has the addresses that its delegations depend on, and nothing else beneath them.
4. Every shortened name expands to the full name that I meant.
5. A zone's serial number advances exactly when its published contents change.
6. A text value reads back as I gave it, however long it is and whatever it holds.

## Other rules
- Names are ASCII, ignore case, and may leave off the final dot. A label has letters, digits, `-`, `_`
  and `/`, or is a leading `*`. An international name has to be given in its `xn--` form.
- A plan is refused for just one of its problems, and then no zone is built.
- A described record that's in none of the plan's zones is refused. An address with no reverse zone in
  the plan just gets no pointer.
- A record with no TTL takes that of the zone where it's written, and so do glue and pointers if their
  host has none. Records of one name and type all get the lowest of their TTLs. Repeats are dropped.
- Records are sorted in DNS's canonical order of names (so `10` is before `2`), then by type with SOA
  first, and then by value. The contact is written in full, and so is every name in the root zone
  but the root's own.
- An address that several hosts share points to all of them, apart from wildcards and those with
  `has_reverse: false`. A hidden host still gets its pointer.
- If a reverse name is an alias, even a hidden one, its pointer goes where the chain of aliases ends
  (RFC 2317). The chain stops at a name whose hidden aliases disagree, and the pointer is reported as
  hidden there. A chain that goes round in a circle or ends outside the plan's zones gets no pointer.
- A record at a delegation's own name is hidden, even an alias. A hidden record can't cause an alias
  conflict, and can advance a serial only through a pointer that's derived from it, or as another
  zone's glue. Glue isn't reported as hidden for the zone that publishes it.
- A delegation of one of the plan's own zones has to name the same servers as that zone.
- The targets of aliases, mail servers, services and pointers aren't checked.
- A serial advances by 1, and goes from 4294967295 to 1. A change of TTL, timers, contact or primary
  server counts. The primary is the first of a zone's servers unless it's given.
- A snapshot of a zone that isn't in the plan is ignored, but two of any one zone are refused.

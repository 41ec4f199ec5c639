# Reviews

## 2027-01-09, at b31477d (dated serials)
**No bug found.**

### What I tried
- 20,000 random plans through the demo, each from the snapshots of the one before, with and without
  dates, against a separate model and zone file reader. They had nested zones, the root, wildcards,
  glue, ranges, chains of aliases, every kind of entry but SSHFP and TLSA, and texts and contacts with
  odd bytes. The 13,311 that were accepted agreed on records, TTLs, serials, reports and warnings, and
  the model refused the rest too. Shuffling a plan and changing the date changed no file.
- 16 odd dates. Taking over serials at 0, on each side of the date's, at its 99, at 2^31 above it and at
  4294967295. IPv6 addresses that hold IPv4 ones, and zone names that make awkward file names.
- A separate program that imports the package, with README.md's way to get today's date, and 102
  changes in one day through snapshots saved as JSON.
- The demo's folder: 30 runs at once, 300 runs killed at random moments, links, and snapshots that were
  cut short, lost, copied or old. No race or kill gave one serial to different contents.
- Size: 200,000 hosts at one address, one name or their own, a chain of 200,000 aliases, 114 nested
  delegations and 500 records of the largest size each took 3 s or less. A million hosts took 12 to 17 s
  and 2.8 GB, and 20,000 zones 7 to 12 s.

No real name server was at hand to load the files.

### For the owner to decide
I saw each of these. The documents allow them or leave them open, but they could hurt. The worst is first.

1. **Should a mistyped year be caught?** Run the demo with `2072-01-09`, and then change the plan and
   run it with `2027-01-09`. The serial is 2072010901, and won't show the day of a change for 45 years.
   Nothing says that it's ahead of the date. This is NOTES.md's open question.
2. **Should the demo compare a snapshot with the zone file that it replaces?** It only checks that
   there is one. Publish 2027010900, 2027010901 and 2027010902, restore the first snapshot from a backup,
   and publish another change. The file goes back to 2027010901 with no warning, so secondary servers
   ignore it. A serial that's raised by hand in the file goes back too, and is called `unchanged`.
3. **Should a snapshot whose origin is mistyped be refused?** To take over a zone, put
   `{"origin": "exmaple.com", "serial": 2026123107, "records": []}` in `example.com.zone.json`, in a
   folder with no zone file. The demo publishes `example.com` at serial 1, and overwrites that snapshot.
4. **Is a lost snapshot now too hard to notice?** With a date and no snapshot, a zone that has already
   changed today gets 2027010900 again, with different records. Unlike a serial of 1, that looks right.
   The demo only catches it if the zone file is still there.
5. **Should a numbered record of a common type be checked?** Type 65 (HTTPS) with empty data is published
   as `TYPE65 \# 0` with no warning. That's invalid, and as README.md says, it may stop the zone loading.
6. **Should the demo publish all zones or none when a file is a link?** With the zones `a.org`,
   `example.com` and `z.org`, make `example.com.zone` a symbolic link. Each run publishes `a.org`, fails
   with "access is denied" and an explanation, and never reaches `z.org`.
7. **Should the demo name a damaged file?** For a snapshot that's cut short, it says just
   `error: must be JSON, but ends too soon`, as it does for a plan. No zone is published until it's found.
8. **Should these mistakes get a warning?** None does: a reverse zone that's written forward
   (`192.0.2.in-addr.arpa`) and so gets no pointers, a primary or a pointer's target that has no records,
   and an alias in `home.arpa` that leads to nothing.

## 2027-01-09, at 0f66e98 (a second look, where the first didn't)
**No bug found.**

### What I tried
- SSHFP and TLSA: 10,000 builds through the demo, in runs of 40 small edits, against a separate model of
  zones, order, TTLs, repeats, reports, refusals and serials. Fingerprints from `ssh-keygen -r`, and a
  real certificate and its digests, read back exactly.
- Upgrading: 1,000 random plans through the demos of four earlier versions (3e3bce3, 47c3302, 21c3022 and
  e7a3e75), and then through today's, with or without a date. No file or serial changed, and each version
  refused the same 154. Those demos still compile, and so does a caller that passes `build` as a function.
- A separate project that got the package by `stet add`, and was released. Its plan and snapshots, with
  the largest text and an odd contact, came back equal from JSON and from bytes. A caller can't make a
  `Name` or a `Mailbox` that skips its checks.
- Every day from 2000 to 2099 in turn, each with a change, and the impossible dates among and around them.
- About 80 odd plans and snapshots: repeated keys, half surrogates, bad UTF-8, a byte-order mark, and odd
  numbers, addresses, names and hex. Each was read correctly or refused, apart from gap 12 below.
- 225 runs of the demo in which one system call failed, as with a full disk or a failed sync, rename or
  listing. The next run always recovered, and no serial went back or was given to different contents.
  I also tried a piped plan, odd folder names, a linked folder, a folder within another, and file modes.
- Size: ten shapes of 100,000 entries, such as one set of addresses, fingerprints or nearly equal texts,
  and a zone with that many servers. Each took 1.4 s or less, but aliases of 122 labels took 10 s. Time
  grew in step with the size.

There was still no real name server to load the files.

### For the owner to decide
I saw each of these, and the documents allow them. The worst is first, and the numbers go on from above.

9. **Should a target that's plainly an address or a short name get a warning?** A zone with
   `"servers": ["192.0.2.53"]` is published as `NS 192.0.2.53.`. A mail server `192.0.2.25` or `mail`
   becomes `MX 10 192.0.2.25.` or `MX 10 mail.`, and an alias of `web` becomes `CNAME web.`. None can
   work, and none gets a warning, since each is a full name outside the plan's zones.
10. **Should a range that has no effect get a warning?** Give `0/26.2.0.192.in-addr.arpa` its range, and
    put `2.0.192.in-addr.arpa` in the plan too, with no aliases. The pointer of 192.0.2.1 goes in the
    zone above, and the classless zone is published with none. Nothing says so.
11. **Should the demo mention a zone that has left the plan?** Its file stays in the folder with all of
    its records, and the run doesn't name it. A name server that loads the folder goes on serving it.
12. **Should a contact be checked more closely?** `mailto:dns@example.com`, and `dns@example.com` with a
    space in front, are published as `mailto\:dns.example.com.` and `\032dns.example.com.`.
13. **Should these get a warning?** None does:
    - A TLSA record at `_443._tcp.shop.example.com`, where only `*.example.com` gives `shop` an address.
      `shop` then exists, so the wildcard no longer answers for it (RFC 4592).
    - A host named `my_db.example.com`. As I know it, BIND by default refuses a primary zone that has an
      address at such a name, but I couldn't try that.
    - A zone whose `expire` is 0, so that a secondary server's copy expires at once.

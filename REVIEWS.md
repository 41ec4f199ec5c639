# Reviews

## 2027-01-09, at b31477d (dated serials)
**No bug found.**

### What I tried
- 20,000 random plans through the demo, each from the snapshots of the one before, with and without
  dates, against a separate model and zone file reader. They had nested zones, the root, wildcards,
  glue, ranges, chains of aliases, every kind of entry but SSHFP and TLSA, and texts and contacts with
  odd bytes. The 13,311 that were accepted agreed on records, TTLs, serials, reports and warnings, and
  the model refused the rest too. Shuffling a plan and changing the date changed no file.
- 16 odd dates. Taking over serials at 0, on each side of the date's, at its 99, at 2^31 above it and at
  4294967295. IPv6 addresses that hold IPv4 ones, and zone names that make awkward file names.
- A separate program that imports the package, with README.md's way to get today's date, and 102
  changes in one day through snapshots saved as JSON.
- The demo's folder: 30 runs at once, 300 runs killed at random moments, links, and snapshots that were
  cut short, lost, copied or old. No race or kill gave one serial to different contents.
- Size: 200,000 hosts at one address, one name or their own, a chain of 200,000 aliases, 114 nested
  delegations and 500 records of the largest size each took 3 s or less. A million hosts took 12 to 17 s
  and 2.8 GB, and 20,000 zones 7 to 12 s.

No real name server was at hand to load the files.

### For the owner to decide
I saw each of these. The documents allow them or leave them open, but they could hurt. The worst is first.

1. **Should a mistyped year be caught?** Run the demo with `2072-01-09`, and then change the plan and
   run it with `2027-01-09`. The serial is 2072010901, and won't show the day of a change for 45 years.
   Nothing says that it's ahead of the date. This is NOTES.md's open question.
2. **Should the demo compare a snapshot with the zone file that it replaces?** It only checks that
   there is one. Publish 2027010900, 2027010901 and 2027010902, restore the first snapshot from a backup,
   and publish another change. The file goes back to 2027010901 with no warning, so secondary servers
   ignore it. A serial that's raised by hand in the file goes back too, and is called `unchanged`.
3. **Should a snapshot whose origin is mistyped be refused?** To take over a zone, put
   `{"origin": "exmaple.com", "serial": 2026123107, "records": []}` in `example.com.zone.json`, in a
   folder with no zone file. The demo publishes `example.com` at serial 1, and overwrites that snapshot.
4. **Is a lost snapshot now too hard to notice?** With a date and no snapshot, a zone that has already
   changed today gets 2027010900 again, with different records. Unlike a serial of 1, that looks right.
   The demo only catches it if the zone file is still there.
5. **Should a numbered record of a common type be checked?** Type 65 (HTTPS) with empty data is published
   as `TYPE65 \# 0` with no warning. That's invalid, and as README.md says, it may stop the zone loading.
6. **Should the demo publish all zones or none when a file is a link?** With the zones `a.org`,
   `example.com` and `z.org`, make `example.com.zone` a symbolic link. Each run publishes `a.org`, fails
   with "access is denied" and an explanation, and never reaches `z.org`.
7. **Should the demo name a damaged file?** For a snapshot that's cut short, it says just
   `error: must be JSON, but ends too soon`, as it does for a plan. No zone is published until it's found.
8. **Should these mistakes get a warning?** None does: a reverse zone that's written forward
   (`192.0.2.in-addr.arpa`) and so gets no pointers, a primary or a pointer's target that has no records,
   and an alias in `home.arpa` that leads to nothing.

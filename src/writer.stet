// Writes a zone file in the format of RFC 1035, section 5.

import ./hex
import ./names { Name }
import ./records { Data }
import ./serials { Snapshot }
import ./strings

// The text depends on nothing but the snapshot, so it can't change unless the serial does. Every
// line has its own name and TTL, and the columns have fixed widths, so a diff shows only real
// changes.
pub fn zone_text(zone: Snapshot) -> Text {
  var text = "$ORIGIN {zone.origin}\n"
  for record in zone.records {
    name = record.name.relative_to(zone.origin).pad_end(23)
    ttl = "{record.ttl}".pad_end(6)
    kind = "{record.data.record_type()}".pad_end(5)
    text.add("{name} {ttl} IN {kind} {data_text(record.data, zone.origin, zone.serial)}\n")
  }

  text
}

fn data_text(data: Data, origin: Name, serial: u32) -> Text {
  match data {
    :soa(soa) => {
      timers = soa.timers
      "{soa.primary.relative_to(origin)} {soa.contact.as_name()} {serial} "
        + "{timers.refresh} {timers.retry} {timers.expire} {timers.negative_ttl}"
    }
    :ns(target) | :cname(target) | :ptr(target) => target.relative_to(origin)
    :address(address) => "{address}"
    :mx(mx) => "{mx.preference} {mx.server.relative_to(origin)}"
    :srv(srv) => "{srv.priority} {srv.weight} {srv.port} {srv.target.relative_to(origin)}"
    :txt(value) => strings.quote_text(value)
    :ds(ds) => "{ds.key_tag} {ds.algorithm} {ds.digest_type} {hex.write(ds.digest)}"
    :sshfp(sshfp) => "{sshfp.algorithm} {sshfp.fingerprint_type} {hex.write(sshfp.fingerprint)}"
    :tlsa(tlsa) => "{tlsa.usage} {tlsa.selector} {tlsa.matching_type} {hex.write(tlsa.data)}"
    :caa(caa) => "{caa.flags} {caa.tag} {strings.quote(caa.value)}"
    // RFC 3597, section 5.
    :other(other) => if other.data.is_empty() {
      `\# 0`
    } else {
      "\\# {other.data.size} {hex.write(other.data)}"
    }
  }
}

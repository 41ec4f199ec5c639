// What has to be true of a build's files for them to get each warning. None of this is compiled.

import ./chains { Steps }
import ./lookups { finds, is_judged }
import ./names { Name }
import ./records { Data, Record }
import ./serials { Snapshot }
import ./warnings { Reason, Warning }
import ./wire
import ./zone_files { ZoneFile }

pub spec fn is_true(warning: Warning, files: [ZoneFile]) -> Bool {
  any file in files {
    is_about_target(warning, file.snapshot, files)
      or is_about_size(warning, file.snapshot)
      or is_about_host_name(warning, file.snapshot)
  }
}

pub spec fn is_about_host_name(warning: Warning, zone: Snapshot) -> Bool {
  warning.zone == zone.origin
    and warning.target is none
    and warning.reason is :illegal_host_name
    and warning.kind is :a | :aaaa
    and not is_host_name(warning.name)
    and any record in zone.records {
      record.name == warning.name and record.data.record_type() == warning.record_type()
    }
}

// Each label ends at a dot, and begins after one or at the start.
pub spec fn is_host_name(name: Name) -> Bool {
  text = name.absolute
  every at in 0..text.size {
    text[at] is not '_' | '/'
      and if text[at] == '-' {
        0 < at < text.size - 1 and text[at - 1] != '.' and text[at + 1] != '.'
      }
  }
}

pub spec fn is_about_size(warning: Warning, zone: Snapshot) -> Bool {
  warning.zone == zone.origin
    and warning.target is none
    and warning.reason is :too_large
    and wire.is_oversized(warning.name, warning.record_type(), zone.records)
}

pub spec fn is_about_target(warning: Warning, zone: Snapshot, files: [ZoneFile]) -> Bool {
  warning.zone == zone.origin and warning.target is some(target) and any record in zone.records {
    record.name == warning.name
      and record.data.record_type() == warning.record_type()
      and match record.data {
        :cname(name) =>
          name == target and is_reason_for_alias(warning.reason, record.name, target, files)
        :ns(name) => name == target and is_reason_for_server(warning.reason, target, files)
        :mx(mx) => mx.server == target and is_reason_for_server(warning.reason, target, files)
        :srv(srv) => srv.target == target and is_reason_for_server(warning.reason, target, files)
        else => false
      }
  }
}

pub spec fn is_reason_for_server(reason: Reason, target: Name, files: [ZoneFile]) -> Bool {
  match reason {
    :target_is_alias => is_alias(target, files)
    :target_without_address => is_judged(target, files) and every data: Data {
      if finds(data, target, files) { data is not :address(_) | :cname(_) }
    }
    :target_not_full_name => is_not_full_name(target, files)
    else => false
  }
}

pub spec fn is_reason_for_alias(
  reason: Reason,
  name: Name,
  target: Name,
  files: [ZoneFile],
) -> Bool {
  match reason {
    // There are only so many aliases, so a chain that has no end goes round in a circle.
    :circle => every end: Name { not ends_at(target, end, files) }
    :dead_end => not (name.absolute == "arpa." or name.absolute.ends_with(".arpa."))
      and any end: Name { ends_at(target, end, files) and has_no_records(end, files) }
    :target_not_full_name => is_not_full_name(target, files)
    else => false
  }
}

pub spec fn is_not_full_name(name: Name, files: [ZoneFile]) -> Bool {
  is_short_or_numeric(name) and every file in files { not name.is_within(file.snapshot.origin) }
}

// Whether the name's last label, which runs from `start` to the final dot, is its only one or has
// only digits. The root has no label.
pub spec fn is_short_or_numeric(name: Name) -> Bool {
  text = name.absolute
  end = text.size - 1
  text != "." and any start in 0..end {
    (start == 0 and every at in 0..end { text[at] != '.' })
      or (start > 0 and text[start - 1] == '.' and every at in start..end { text[at] is '0'..='9' })
  }
}

pub spec fn has_no_records(name: Name, files: [ZoneFile]) -> Bool {
  is_judged(name, files) and every data: Data { not finds(data, name, files) }
}

pub spec fn is_alias(name: Name, files: [ZoneFile]) -> Bool {
  any target: Name { finds(:cname(target), name, files) }
}

pub spec fn ends_at(name: Name, end: Name, files: [ZoneFile]) -> Bool {
  any steps: Steps { ends_within(steps.count, name, end, files) }
}

pub spec fn ends_within(steps: Int, name: Name, end: Name, files: [ZoneFile]) -> Bool {
  decreases max(steps, 0)

  if not is_alias(name, files) { return name == end }
  steps > 0 and any target: Name {
    finds(:cname(target), name, files) and ends_within(steps - 1, target, end, files)
  }
}

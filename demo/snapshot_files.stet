// What a snapshot's file is called.

import zonefile { Name }

const suffix = ".zone.json"

// Most disks allow 255 bytes in a file's name.
pub const max_zone_name_size = 255 - suffix.size

// Returns a name such as example.com.zone.json, for the zone whose file is example.com.zone.
pub fn name_for(origin: Name) -> Text { origin.zone_file_name().trim_suffix(".zone") + suffix }

pub fn is_snapshot(file_name: Str) -> Bool { file_name.ends_with(suffix) }

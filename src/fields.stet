// Checks the fields of the entries that a plan can get wrong, and gives each its one spelling.

import ./plan { CaaEntry }
import ./problems { Defect }
import ./records { Caa, Data, Tag }
import ./wire

pub fn caa_data(entry: CaaEntry) -> Data fails Defect {
  tag = Tag.of(entry.tag.lower_ascii()) else fail :bad_tag
  fitting(:caa(Caa { flags: entry.flags, tag, value: entry.value }))
}

fn fitting(take data: Data) -> Data fails Defect {
  if wire.data_size(data) > wire.max_data_size { fail :too_long }
  data
}

// Why a plan is refused.

import ./names { Name }
import ./records { Kind, RecordType }

pub type Problem =
  | duplicate_zone(Name)
  | duplicate_snapshot(Name)
  | wildcard_zone(Name)
  | no_servers(Name)
  | no_addresses(Name)
  | outside_every_zone(Name)
  | no_parent_zone(Name)
  | mismatched_servers(Name)
  | server_without_address(Name)
  | alias_conflict(Name)
  | range_not_ipv4(Name)
  | backward_range(Name)
  | range_too_wide(Name)
  | range_name_too_long(Name)
  | overlapping_ranges(Name, Name)
  | bad_record(BadRecord)
  | ds_without_parent(Name)
  | ds_without_delegation(Name)

pub Problem is Shown {
  fn text(self) -> Text {
    match self {
      :duplicate_zone(name) => "the zone {name} is in the plan twice"
      :duplicate_snapshot(name) => "the zone {name} has two previous snapshots"
      :wildcard_zone(name) => "{name} is a wildcard, so it can't be a zone"
      :no_servers(name) => "{name} has no name servers"
      :no_addresses(name) => "the host {name} has no addresses"
      :outside_every_zone(name) => "{name} isn't in any of the plan's zones"
      :no_parent_zone(name) => "none of the plan's zones is above the delegation {name}"
      :mismatched_servers(name) => "the zone {name} is delegated to servers other than its own"
      :server_without_address(name) => "the name server {name} needs a host that gives its address"
      :alias_conflict(name) => "the alias {name} shares its name with another record"
      :range_not_ipv4(name) => "the range of the zone {name} isn't IPv4"
      :backward_range(name) => "the range of the zone {name} runs backward"
      :range_too_wide(name) =>
        "the range of the zone {name} has ends that differ before the last number"
      :range_name_too_long(name) =>
        "the range of the zone {name} would make a name of over 253 bytes"
      :overlapping_ranges(name, other) => "the range of the zone {name} overlaps that of {other}"
      :bad_record(bad) => "{bad}"
      :ds_without_parent(name) => "none of the plan's zones is above the DS record of {name}"
      :ds_without_delegation(name) => "{name} has a DS record, but isn't delegated"
    }
  }
}

// `index` is the entry's position in the plan's list of its kind, since many may share a name.
pub data BadRecord { name: Name, record_type: RecordType, index: Int, defect: Defect }

pub BadRecord is Shown {
  fn text(self) -> Text {
    "the {@record_type} record of {@name} ({@record_type.kind.name}_records[{@index}]) {@defect}"
  }
}

pub type Defect =
  | bad_tag
  | bad_hex
  | empty_digest
  | wrong_size(given: Int, needed: Int)
  | too_long
  | reserved_type
  | has_own_form(Kind)

pub Defect is Shown {
  fn text(self) -> Text {
    match self {
      :bad_tag => "needs a tag of 1 to 15 ASCII letters or digits"
      :bad_hex => "has hex that isn't pairs of the digits 0 to 9 and A to F"
      :empty_digest => "needs at least one byte of hex"
      :wrong_size(given, needed) => "needs {needed} bytes of hex, and has {given}"
      :too_long => "has over 65,535 bytes of data"
      :reserved_type => "has a type that can't be published by number"
      :has_own_form(kind) => "is of the type {kind.mnemonic}, which has a form of its own"
    }
  }
}

// Finds the reverse names of addresses that a classless zone holds (RFC 2317).

import addr { Addr }
import ./names { Domains, Name }
import ./plan { AddressRange, Zone }
import ./problems { Problem }
import ./refusals

// A zone's range, once it's checked.
data Span { origin: Name, first: u32, last: u32 }

// `by_block` files each range under the first three numbers of its addresses. Ranges don't overlap,
// so a block has at most 256, however many the plan has.
pub type Ranges { origins: Domains, by_block: Map<u32, List<Span>> }

pub fn Ranges.new(zones: [Zone]) -> Ranges fails Problem {
  claim if fails problem { refusals.is_range_problem(problem, zones) }

  var by_block = Map<u32, List<Span>>()
  for at, zone in zones {
    invariant every _, spans in by_block {
      every span in spans {
        any i in 0..at { is_span_of(span, zones[i]) }
      }
    }

    range = zone.range else continue
    span = check_range(zone.origin, range)
    edit neighbors = by_block.get_or_insert(span.first / 256, [])
    if neighbors.first_where(it => it.first <= span.last and span.first <= it.last) is some(other) {
      prove refusals.holds(zone, max(span.first, other.first))
      fail :overlapping_ranges(zone.origin, other.origin)
    }

    neighbors.push(span)
  }

  Ranges { origins: Domains(zones.map(zone => zone.origin)), by_block }
}

spec fn is_span_of(span: Span, zone: Zone) -> Bool {
  span.origin == zone.origin
    and span.first <= span.last
    and zone.range == AddressRange { first: :v4(span.first), last: :v4(span.last) }
}

fn check_range(origin: Name, range: AddressRange) -> Span fails Problem {
  claim if fails problem { refusals.is_malformed(problem, origin, range) }

  (:v4(first), :v4(last)) = (range.first, range.last) else fail :range_not_ipv4(origin)
  if first > last { fail :backward_range(origin) }
  if first / 256 != last / 256 { fail :range_too_wide(origin) }
  if "{last % 256}.".size + origin.absolute.size > names.max_name_size {
    fail :range_name_too_long(origin)
  }

  Span { origin, first, last }
}

// Returns the name where the pointer of `address` belongs, unless that's an alias.
pub fn Ranges.reverse_name(self, address: Addr) -> Name {
  usual = Name.reverse_of(address)
  :v4(number) = address else return usual
  origin = @holder_of(number) else return usual
  if @origins.closest(usual) is not none { return usual }

  // The origin isn't the root, which would hold the usual name. A wildcard zone is refused.
  Name("{number % 256}.{origin}") catch _ { panic("a checked range's names are valid") }
}

fn Ranges.holder_of(self, address: u32) -> Name? {
  spans = try @by_block.get(address / 256)
  spans.first_where(span => span.first <= address <= span.last)?.origin
}

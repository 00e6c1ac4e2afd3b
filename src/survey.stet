// Arranges a finished trace into areas, which the reports and the picture are made from.
import ./banks { Bank }
import ./curve { Span }
import ./regions { Byte, Region }
import ./tally { Counts }
import ./traces { Trace }

// One bank of a window, or one stretch of fixed memory between windows. Two areas either have the
// same span, and are then banks of one window, or have no address in common.
pub data Area {
  name: Text,
  is_switched: Bool,
  span: Span,
  bytes: List<Byte>,  // Those that were touched, by address.
  regions: List<Region>,
  marks: List<Span>,
}

fn Area.new(name: Str, is_switched: Bool, span: Span, take bytes: List<Byte>) -> Area {
  bytes.sort_by_int(byte => byte.address)
  regions.absorb_read_only_fields(edit bytes)
  Area {
    name,
    is_switched,
    span,
    regions: regions.divide(span, bytes),
    marks: regions.marked_spans(bytes),
    bytes,
  }
}

pub fn Area.bytes_in(self, span: Span) -> [Byte] {
  start = @bytes.partition_point(byte => byte.address < span.first)
  end = @bytes.partition_point(byte => byte.address <= span.last)
  @bytes[start..end]
}

pub fn Area.counts_in(self, span: Span) -> Counts {
  var counts = Counts {}
  for byte in @bytes_in(span) { counts.add(byte.usage.counts) }
  counts
}

pub fn Area.marked_in(self, span: Span) -> Int {
  @bytes_in(span).count(byte => byte.usage.is_marked)
}

// Returns the areas by address, and a window's banks by number. A bank that was never touched is
// left out, but a window with no touched bank gets one empty area, so that no address is missing.
pub fn areas_of(trace: Trace) -> List<Area> {
  var by_bank = bytes_by_bank(trace), areas = List<Area>()
  fixed_bytes = by_bank.swap_remove(:fixed) else []
  for span in fixed_spans(trace.mapper) {
    bytes = fixed_bytes.filter(byte => span.has(byte.address))
    areas.push(Area(trace.mapper.name_of(:fixed), false, span, bytes))
  }

  for index, window in trace.mapper.windows {
    numbers = by_bank.filter_map((bank, _) => number_in(index, bank)).sorted()
    if numbers.is_empty() { areas.push(Area(window.name, true, window.span, [])) }
    for number in numbers {
      bank = Bank.switched(index, number)
      bytes = by_bank.swap_remove(bank) else panic("the number came from this map")
      areas.push(Area(trace.mapper.name_of(bank), true, window.span, bytes))
    }
  }

  areas.sort_by_int(area => area.span.first)
  areas
}

fn number_in(window: Size, bank: Bank) -> u64? {
  if bank is :switched(index, number) and index == window { number } else { none }
}

fn bytes_by_bank(trace: Trace) -> Map<Bank, List<Byte>> {
  stack_bytes = trace.stacks.stack_bytes()
  var by_bank = Map<Bank, List<Byte>>()
  for place, usage in trace.tally.bytes {
    kind = regions.kind_of(usage.counts, stack_bytes.has(place))
    by_bank.get_or_insert(place.bank, []).push(Byte { address: place.address, usage, kind })
  }

  by_bank
}

fn fixed_spans(mapper: banks.Mapper) -> List<Span> {
  var spans = List<Span>(), next = 0
  for window in mapper.windows.sorted_by(window => window.span.first) {
    if next < window.span.first {
      spans.push(Span { first: next, last: window.span.first - 1 })
    }

    next = window.span.last + 1
  }

  if next <= curve.last_address { spans.push(Span { first: next, last: curve.last_address }) }
  spans
}

pub fn total_counts(areas: [Area]) -> Counts {
  var counts = Counts {}
  for area in areas { counts.add(area.counts_in(area.span)) }
  counts
}

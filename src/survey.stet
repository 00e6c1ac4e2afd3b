// Arranges a finished trace into areas, which the reports and the picture are made from.
import ./banks { Bank }
import ./curve { Address, Span }
import ./regions { Byte, Region }
import ./tally { Counts }
import ./traces { Trace }

// One bank of a window, or one stretch of fixed memory between windows. Two areas either have the
// same span, and are then banks of one window, or have no address in common.
pub type Area {
  pub readonly name: Text,
  pub readonly is_switched: Bool,
  pub readonly span: Span,
  pub readonly bytes: List<Byte>,  // Those that were touched.
  pub readonly regions: List<Region>,
  pub readonly marks: List<Span>,
}
  claim every i in 0..@bytes.size {
    every j in 0..i { @bytes[j].address < @bytes[i].address }
  }
  claim every byte in @bytes {
    @span.has(byte.address) and regions.is_in_own_kind(@regions, byte)
  }
  claim regions.tiles(@regions, @span.first, @span.last + 1)
  claim every address: Address {
    @marks.any(span => span.has(address))
      == @bytes.any(byte => byte.address == address and byte.usage.is_marked)
  }

fn Area.new(name: Str, is_switched: Bool, span: Span, take bytes: List<Byte>) -> Area {
  bytes.sort_by_int(byte => byte.address)
  regions.absorb_read_only_fields(edit bytes)
  Area {
    name,
    is_switched,
    span,
    regions: regions.divide(span, bytes),
    marks: regions.marked_spans(bytes),
    bytes,
  }
}

pub spec fn accesses_to(bytes: [Byte]) -> Int { bytes.sum(byte => byte.usage.counts.total()) }

pub fn Area.bytes_in(self, span: Span) -> [Byte] {
  claim result == @bytes.filter(byte => span.has(byte.address))

  start = @bytes.partition_point(byte => byte.address < span.first)
  end = @bytes.partition_point(byte => byte.address <= span.last)
  prove start <= end
  prove every byte in @bytes[..start] { not span.has(byte.address) }
  prove every byte in @bytes[start..end] { span.has(byte.address) }
  prove every byte in @bytes[end..] { not span.has(byte.address) }
  proof filter_is_slice(@bytes, start, end, byte => span.has(byte.address))
  @bytes[start..end]
}

pub spec fn is_sum_of(counts: Counts, bytes: [Byte]) -> Bool {
  counts.reads == bytes.sum(byte => byte.usage.counts.reads)
    and counts.writes == bytes.sum(byte => byte.usage.counts.writes)
    and counts.fetches == bytes.sum(byte => byte.usage.counts.fetches)
}

pub fn Area.counts_in(self, span: Span) -> Counts {
  claim is_sum_of(result, @bytes.filter(byte => span.has(byte.address)))

  var counts = Counts {}
  for byte in @bytes_in(span) { counts.add(byte.usage.counts) }
  counts
}

pub fn Area.marked_in(self, span: Span) -> Int {
  claim result == @bytes.count(byte => span.has(byte.address) and byte.usage.is_marked)

  @bytes_in(span).count(byte => byte.usage.is_marked)
}

// Returns the areas by address, and a window's banks by number. A bank that was never touched is
// left out, but a window with no touched bank gets one empty area, so that no address is missing.
pub fn areas_of(trace: Trace) -> List<Area> {
  var by_bank = bytes_by_bank(trace), areas = List<Area>()
  fixed_bytes = by_bank.swap_remove(:fixed) else []
  for span in fixed_spans(trace.mapper) {
    bytes = fixed_bytes.filter(byte => span.has(byte.address))
    areas.push(Area(trace.mapper.name_of(:fixed), false, span, bytes))
  }

  for index, window in trace.mapper.windows {
    numbers = by_bank.filter_map((bank, _) => number_in(index, bank)).sorted()
    if numbers.is_empty() { areas.push(Area(window.name, true, window.span, [])) }
    for number in numbers {
      bank = Bank.switched(index, number)
      bytes = by_bank.swap_remove(bank) else panic("the number came from this map")
      areas.push(Area(trace.mapper.name_of(bank), true, window.span, bytes))
    }
  }

  areas.sort_by_int(area => area.span.first)
  areas
}

fn number_in(window: Size, bank: Bank) -> u64? {
  if bank is :switched(index, number) and index == window { number } else { none }
}

fn bytes_by_bank(trace: Trace) -> Map<Bank, List<Byte>> {
  stack_bytes = trace.stacks.stack_bytes()
  var by_bank = Map<Bank, List<Byte>>()
  for place, usage in trace.tally.bytes {
    kind = regions.kind_of(usage.counts, stack_bytes.has(place))
    by_bank.get_or_insert(place.bank, []).push(Byte { address: place.address, usage, kind })
  }

  by_bank
}

fn fixed_spans(mapper: banks.Mapper) -> List<Span> {
  var spans = List<Span>(), next = 0
  for window in mapper.windows.sorted_by(window => window.span.first) {
    if next < window.span.first {
      spans.push(Span { first: next, last: window.span.first - 1 })
    }

    next = window.span.last + 1
  }

  if next <= curve.last_address { spans.push(Span { first: next, last: curve.last_address }) }
  spans
}

pub fn total_counts(areas: [Area]) -> Counts {
  claim result.total() == areas.sum(area => accesses_to(area.bytes))

  var counts = Counts {}
  for area in areas { counts.add(area.counts_in(area.span)) }
  counts
}

proof fn filter_is_slice(bytes: [Byte], start: Int, end: Int, keeps: fn(Byte) -> Bool) {
  require 0 <= start <= end <= bytes.size
  require every i, byte in bytes { keeps(byte) == (start <= i < end) }
  claim bytes.filter(keeps) == bytes[start..end]

  filter_none(bytes[..start], keeps)
  filter_all(bytes[start..end], keeps)
  filter_none(bytes[end..], keeps)
  filter_join(bytes[..start], bytes[start..end], keeps)
  filter_join(bytes[..end], bytes[end..], keeps)
  prove bytes[..start] + bytes[start..end] == bytes[..end]
  prove bytes[..end] + bytes[end..] == bytes
}

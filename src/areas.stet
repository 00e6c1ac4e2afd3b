// One bank or stretch of memory, with its regions and marks. Every output is made from areas.
import ./banks { Bank, Place }
import ./curve { Address, Span }
import ./declarations { Declarations }
import ./regions { Byte, Region }
import ./tally { Counts }

// One bank of a window, or one stretch of fixed memory between windows. Two areas either have the
// same span, and are then banks of one window, or have no address in common.
pub type Area {
  pub readonly name: Text,
  pub readonly bank: Bank?,  // This is none for a window with no touched or marked byte.
  pub readonly span: Span,
  pub readonly bytes: List<Byte>,  // Those that are touched, marked or both, in order.
  pub readonly regions: List<Region>,
  pub readonly marks: List<Span>,
}
  claim every i in 0..@bytes.size {
    every j in 0..i { @bytes[j].address < @bytes[i].address }
  }
  claim every byte in @bytes {
    @span.has(byte.address) and (byte.usage.is_touched() or byte.usage.is_marked())
  }
  claim every byte in @bytes {
    if byte.usage.is_touched() { regions.is_in_own_kind(@regions, byte) }
  }
  claim regions.tiles(@regions, @span.first, @span.last + 1)
  claim every address: Address {
    @marks.any(span => span.has(address))
      == @bytes.any(byte => byte.address == address and byte.usage.is_marked())
  }

pub fn Area.new(
  name: Str,
  bank: Bank?,
  span: Span,
  take bytes: List<Byte>,
  declared: Declarations,
) -> Area {
  proved require bytes.all_distinct(byte => byte.address)
  proved require every byte in bytes {
    span.has(byte.address) and (byte.usage.is_touched() or byte.usage.is_marked())
  }

  proved require regions.have_fitting_kinds(bytes, declared) and declared.has_mirrors_whole(span)

  claim result.name == name and result.bank == bank and result.span == span
  claim result.follows(declared)
  claim has_usages_of(result.bytes, old bytes)
  claim has_usages_of(old bytes, result.bytes)
  claim accesses_to(result.bytes) == accesses_to(old bytes)

  bytes.sort_by_int(byte => byte.address)
  regions.absorb_read_only_fields(edit bytes, declared)
  marks = regions.marked_spans(bytes)
  Area { name, bank, span, regions: regions.divide(span, bytes, declared), marks, bytes }
}

// Whether each of `others` is among `bytes`, though perhaps as another kind.
pub spec fn has_usages_of(bytes: [Byte], others: [Byte]) -> Bool {
  every other in others {
    any byte in bytes { byte.address == other.address and byte.usage == other.usage }
  }
}

pub fn Area.is_switched(self) -> Bool { @bank != :fixed }

pub fn Area.bank_number(self) -> u64 {
  if @bank is some(:switched(_, number)) { number } else { 0 }
}

pub spec fn Area.has_place(self, place: Place) -> Bool {
  @bank == place.bank and @span.has(place.address)
}

pub spec fn Area.follows(self, declared: Declarations) -> Bool {
  regions.have_fitting_kinds(@bytes, declared)
    and every region in @regions { region.follows(declared) }
}

pub spec fn accesses_to(bytes: [Byte]) -> Int { bytes.sum(byte => byte.usage.counts.total()) }

pub fn Area.bytes_in(self, span: Span) -> [Byte] {
  claim result == @bytes.filter(byte => span.has(byte.address))

  start = @bytes.partition_point(byte => byte.address < span.first)
  end = @bytes.partition_point(byte => byte.address <= span.last)
  proof filter_is_slice(@bytes, start, end, byte => span.has(byte.address))
  @bytes[start..end]
}

proof fn filter_is_slice(bytes: [Byte], start: Int, end: Int, keeps: fn(Byte) -> Bool) {
  require 0 <= start <= end <= bytes.size
  require every i, byte in bytes { keeps(byte) == (start <= i < end) }
  claim bytes.filter(keeps) == bytes[start..end]

  filter_none(bytes[..start], keeps)
  filter_all(bytes[start..end], keeps)
}

pub spec fn is_sum_of(counts: Counts, bytes: [Byte]) -> Bool {
  counts.reads == bytes.sum(byte => byte.usage.counts.reads)
    and counts.writes == bytes.sum(byte => byte.usage.counts.writes)
    and counts.fetches == bytes.sum(byte => byte.usage.counts.fetches)
}

pub fn Area.counts_in(self, span: Span) -> Counts {
  claim is_sum_of(result, @bytes.filter(byte => span.has(byte.address)))

  var counts = Counts {}
  for byte in @bytes_in(span) { counts.add(byte.usage.counts) }
  counts
}

pub fn Area.touched_in(self, span: Span) -> Int {
  claim result == @bytes.count(byte => span.has(byte.address) and byte.usage.is_touched())

  @bytes_in(span).count(byte => byte.usage.is_touched())
}

pub fn Area.marked_in(self, span: Span) -> Int {
  claim result == @bytes.count(byte => span.has(byte.address) and byte.usage.is_marked())

  @bytes_in(span).count(byte => byte.usage.is_marked())
}

// Whether one mark has the whole span. The marks are in order.
pub fn Area.is_in_mark(self, span: Span) -> Bool {
  at = @marks.partition_point(mark => mark.last < span.first)
  @marks.get(at) is some(mark) and mark.contains(span)
}

pub fn total_counts(areas: [Area]) -> Counts {
  claim result.total() == areas.sum(area => accesses_to(area.bytes))

  var counts = Counts {}
  for area in areas { counts.add(area.counts_in(area.span)) }
  counts
}

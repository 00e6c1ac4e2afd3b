// Lemmas that survey's proofs use.
part of survey

spec fn end_of(spans: [Span]) -> Int {
  if spans.size == 0 { 0 } else { spans[spans.size - 1].last + 1 }
}

spec fn accesses_below(bytes: [Byte], end: Int) -> Int {
  bytes.sum(byte => if byte.address < end { byte.usage.counts.total() } else { 0 })
}

proof fn span_adds_its_bytes(bytes: [Byte], end: Int, span: Span) {
  require end <= span.first
  require every byte in bytes { byte.address < end or byte.address >= span.first }
  claim accesses_below(bytes, span.last + 1)
    == accesses_below(bytes, end) + accesses_to(bytes.filter(byte => span.has(byte.address)))
}

proof fn no_place_is_in_two_areas(areas: [Area], place: Place) {
  require are_all_apart(areas)
  claim areas.count(area => area.has_place(place)) <= 1
}

proof fn counted_places_are_touched(recorded: Tally, access: Access) {
  require recorded.counted.has(access)
  claim recorded.bytes.get(access.place) is some(usage) and usage.counts.total() > 0

  prove recorded.counted.count_of(access) > 0
}

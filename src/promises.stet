// The program's main promises. They say what the claims of `areas_of` come to, in terms of the
// trace's own accesses.
part of survey

// Whichever accesses are counted, no code that was written and then run goes unseen.
pub proof fn no_mark_is_lost(trace: Trace, place: Place) {
  require tally.is_written_then_executed(trace.tally.trace, place)
  require every range in trace.declared.ranges {
    not (range.role == :rom and range.span.has(place.address))
  }

  claim if areas_of(trace) returns areas {
    any area in areas {
      area.has_place(place) and area.marks.any(span => span.has(place.address))
    }
  }

  prove trace.tally.bytes.get(place) is some(usage) and is_shown(trace, place, usage)

  if areas_of(trace) returns areas
      and areas.first_where(area => area.has_place(place)) is some(own) {
    an_area_shows_its_own_accesses(own, trace, place)
  }
}

// No access is lost or counted twice.
pub proof fn every_counted_access_is_in_one_area(trace: Trace, access: Access) {
  require trace.tally.counted.has(access)
  claim if areas_of(trace) returns areas { areas.count(area => area.has_place(access.place)) == 1 }

  counted_places_are_touched(trace.tally, access)
  if areas_of(trace) returns areas { no_place_is_in_two_areas(areas, access.place) }
}

// Banks are never mixed: a byte's counts and its mark come from the accesses to it in its own bank.
pub proof fn an_area_shows_its_own_accesses(area: Area, trace: Trace, place: Place) {
  require agrees_with(area, trace) and area.has_place(place)

  spec byte = area.bytes.first_where(byte => byte.address == place.address)
  spec is_rom =
    trace.declared.ranges.any(range => range.role == :rom and range.span.has(place.address))
  claim tally.are_counts_in(trace.tally.counted, place, byte?.usage.counts else Counts {})
  claim area.marks.any(span => span.has(place.address))
    == (tally.is_written_then_executed(trace.tally.trace, place) and not is_rom)
}

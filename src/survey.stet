// Arranges a finished trace into areas. promises.stet says what a user can rely on in them.
part promises, proofs/survey

import ./areas { Area, accesses_to }
import ./banks { Bank, Mapper, Place }
import ./curve { Address, Span }
import ./regions { Byte }
import ./tally { Access, Counts, Tally, Usage }
import ./traces { Trace }

// Returns the areas by address, and a window's banks by number. A bank with no touched or marked
// byte is left out, but a window with no other bank gets an empty area, so no address is missing.
pub fn areas_of(trace: Trace) -> List<Area> {
  // Each touched or marked byte is in one area, which is its own bank's.
  claim every area in result { fits(area, trace.mapper) and agrees_with(area, trace) }
  claim every place, usage in trace.tally.bytes {
    if is_shown(trace, place, usage) {
      any area in result { area.has_place(place) }
    }
  }

  // The poster relies on these to fill the main map, with one area at each address.
  claim are_all_apart(result)
  claim every i in 1..result.size { result[i - 1].span.first <= result[i].span.first }
  claim every address: Address {
    any area in result { area.span.has(address) }
  }

  // The cells' counts add up to the accesses that are counted.
  claim result.sum(area => accesses_to(area.bytes)) == trace.tally.counted.size

  var by_bank = bytes_by_bank(trace)
  fixed_bytes = by_bank.swap_remove(:fixed) else []
  var areas = fixed_areas(trace, fixed_bytes)
  areas.append(window_areas(trace, by_bank))
  areas.sort_by(area => (area.span.first, area.bank_number()))
  areas
}

// Whether the area has all that's counted or marked at its own addresses in its own bank, and
// nothing else.
pub spec fn agrees_with(area: Area, trace: Trace) -> Bool {
  area.follows(trace.declared)
    and (every byte in area.bytes {
      area.bank is some(bank) and agrees_with_tally(trace, bank, byte)
    })
    and every place, usage in trace.tally.bytes {
      if area.has_place(place) and is_shown(trace, place, usage) {
        any byte in area.bytes { byte.address == place.address }
      }
    }
}

// A byte with no counted access and no mark is like one that the trace never reached.
pub spec fn is_shown(trace: Trace, place: Place, usage: Usage) -> Bool {
  usage.counts.total() > 0 or (usage.is_marked() and trace.declared.role_at(place.address) != :rom)
}

// Whether the byte has the counts and the mark that were tallied for it, but no mark if it's ROM.
pub spec fn agrees_with_tally(trace: Trace, bank: Bank, byte: Byte) -> Bool {
  trace.tally.bytes.get(Place { bank, address: byte.address }) is some(usage)
    and byte.usage.counts == usage.counts
    and (byte.usage.counts.total() > 0 or byte.usage.is_marked())
    and byte.usage.is_marked()
      == (usage.is_marked() and trace.declared.role_at(byte.address) != :rom)
}

pub spec fn is_fixed(mapper: Mapper, span: Span) -> Bool {
  every window in mapper.windows { not window.span.overlaps(span) }
}

// Whether the area has the name of its bank, and lies where that bank does.
pub spec fn fits(area: Area, mapper: Mapper) -> Bool {
  match area.bank {
    some(:fixed) => is_fixed(mapper, area.span) and area.name == "fixed"
    some(:switched(index, number)) => index < mapper.windows.size
      and area.span == mapper.windows[index].span
      and area.name == mapper.name_of(:switched(index, number))
    none => any window in mapper.windows { area.span == window.span and area.name == window.name }
  }
}

// Two areas have no address in common, unless they're different banks of one window.
pub spec fn are_apart(one: Area, other: Area) -> Bool {
  not one.span.overlaps(other.span)
    or (one.span == other.span
      and one.bank is some(:switched(window, number))
      and other.bank is some(:switched(other_window, other_number))
      and window == other_window
      and number != other_number)
}

pub spec fn are_all_apart(areas: [Area]) -> Bool {
  every i in 0..areas.size {
    every j in 0..i { are_apart(areas[j], areas[i]) }
  }
}

// Whether these are the bytes that are touched or marked in the bank, once each.
spec fn is_bank(trace: Trace, bank: Bank, bytes: [Byte]) -> Bool {
  bytes.all_distinct(byte => byte.address)
    and (every byte in bytes {
      agrees_with_tally(trace, bank, byte)
        and byte.has_fitting_kind(trace.declared.role_at(byte.address))
    })
    and every place, usage in trace.tally.bytes {
      if place.bank == bank and is_shown(trace, place, usage) {
        any byte in bytes { byte.address == place.address }
      }
    }
}

fn bytes_by_bank(trace: Trace) -> Map<Bank, List<Byte>> {
  claim every bank, bytes in result { bytes.size > 0 and is_bank(trace, bank, bytes) }
  claim every place, usage in trace.tally.bytes {
    if is_shown(trace, place, usage) { result.has(place.bank) }
  }

  claim result.values().sum(bytes => accesses_to(bytes)) == trace.tally.counted.size

  stack_bytes = trace.stacks.stack_bytes()
  var by_bank = Map<Bank, List<Byte>>()
  for place, usage in trace.tally.bytes {
    invariant by_bank.values().sum(bytes => accesses_to(bytes))
        + _rest.entry_list().sum(left => left.value.counts.total())
      == trace.tally.counted.size
    invariant every bank, bytes in by_bank {
      bytes.size > 0 and bytes.all_distinct(byte => byte.address) and every byte in bytes {
        agrees_with_tally(trace, bank, byte)
          and byte.has_fitting_kind(trace.declared.role_at(byte.address))
          and not _rest.has(Place { bank, address: byte.address })
      }
    }

    invariant every done, done_usage in trace.tally.bytes {
      _rest.has(done)
        or not is_shown(trace, done, done_usage)
        or (by_bank.get(done.bank) is some(bytes)
          and any byte in bytes { byte.address == done.address })
    }

    role = trace.declared.role_at(place.address)

    // A write to ROM changes no byte, so what ran there wasn't what was written.
    shown = if role == :rom { Usage { ..usage, history: :unwritten } } else { usage }
    if not shown.is_touched() and not shown.is_marked() { continue }
    by_bank.get_or_insert(place.bank, []).push(Byte {
      address: place.address,
      usage: shown,
      kind: regions.kind_of(usage.counts, stack_bytes.has(place), role),
    })
  }

  by_bank
}

// An area for each stretch of fixed memory.
fn fixed_areas(trace: Trace, bytes: [Byte]) -> List<Area> {
  proved require is_bank(trace, :fixed, bytes)
  claim every area in result { area.bank == :fixed and agrees_with(area, trace) }
  claim every area in result { fits(area, trace.mapper) }
  claim every address: Address {
    if trace.mapper.has_place(Place { bank: :fixed, address }) {
      any area in result { area.span.has(address) }
    }
  }

  claim are_all_apart(result)
  claim result.sum(area => accesses_to(area.bytes)) == accesses_to(bytes)

  var areas = List<Area>()
  spans = fixed_spans(trace.mapper)
  for at, span in spans {
    invariant areas.size == at
    invariant every i, area in areas {
      area.span == spans[i]
        and area.bank == :fixed
        and agrees_with(area, trace)
        and fits(area, trace.mapper)
    }

    invariant areas.sum(area => accesses_to(area.bytes))
      == accesses_below(bytes, end_of(spans[..at]))

    proof span_adds_its_bytes(bytes, end_of(spans[..at]), span)
    prove trace.declared.has_mirrors_whole(span)
    own = bytes.filter(byte => span.has(byte.address))
    areas.push(Area(trace.mapper.name_of(:fixed), :fixed, span, own, trace.declared))
  }

  prove every byte in bytes { byte.address < end_of(spans) }
  areas
}

// Whether the span goes on, each way, as far as a window or the end of memory.
spec fn is_between_windows(mapper: Mapper, span: Span) -> Bool {
  (span.first == 0 or any window in mapper.windows { window.span.last + 1 == span.first })
    and (span.last == curve.last_address
      or any window in mapper.windows { window.span.first == span.last + 1 })
}

fn fixed_spans(mapper: Mapper) -> List<Span> {
  claim every i in 0..result.size {
    every j in 0..i { result[j].last < result[i].first }
  }

  claim every span in result { is_fixed(mapper, span) and is_between_windows(mapper, span) }
  claim every address: Address {
    if mapper.has_place(Place { bank: :fixed, address }) {
      any span in result { span.has(address) }
    }
  }

  var spans = List<Span>(), next = 0
  windows = mapper.windows.sorted_by(window => window.span.first)
  for at, window in windows {
    invariant next == if at == 0 { 0 } else { windows[at - 1].span.last + 1 }

    invariant every span in spans {
      span.last < next and every other in windows { not other.span.overlaps(span) }
    }

    invariant every address: Address {
      if address < next and mapper.has_place(Place { bank: :fixed, address }) {
        any span in spans { span.has(address) }
      }
    }

    if next < window.span.first {
      spans.push(Span { first: next, last: window.span.first - 1 })
    }

    next = window.span.last + 1
  }

  if next <= curve.last_address { spans.push(Span { first: next, last: curve.last_address }) }
  spans
}

// An area for each of these banks, and an empty one for each window that has none of them.
fn window_areas(trace: Trace, take by_bank: Map<Bank, List<Byte>>) -> List<Area> {
  proved require every bank, bytes in by_bank {
    bank != :fixed and bytes.size > 0 and is_bank(trace, bank, bytes)
  }

  claim every area in result {
    area.is_switched() and fits(area, trace.mapper) and agrees_with(area, trace)
  }

  claim every bank, _ in old by_bank {
    any area in result { area.bank == bank }
  }

  claim every window in trace.mapper.windows {
    any area in result { area.span == window.span }
  }

  claim are_all_apart(result)
  claim result.sum(area => accesses_to(area.bytes))
    == (old by_bank).values().sum(bytes => accesses_to(bytes))

  var areas = List<Area>(), is_used = List.filled(trace.mapper.windows.size, false)
  used_banks = by_bank.keys()
  for at, bank in used_banks {
    invariant every other, bytes in by_bank { (old by_bank).get(other) == bytes }
    invariant every i, other in used_banks { by_bank.has(other) == (i >= at) }
    invariant areas.sum(area => accesses_to(area.bytes))
        + by_bank.values().sum(bytes => accesses_to(bytes))
      == (old by_bank).values().sum(bytes => accesses_to(bytes))
    invariant is_used.size == trace.mapper.windows.size
    invariant every area in areas { fits(area, trace.mapper) and agrees_with(area, trace) }
    invariant every area in areas {
      area.bank is some(:switched(index, number))
        and is_used[index]
        and not by_bank.has(:switched(index, number))
    }

    invariant every done, _ in old by_bank {
      by_bank.has(done) or any area in areas { area.bank == done }
    }

    invariant every index, window in trace.mapper.windows {
      if is_used[index] {
        any area in areas { area.span == window.span }
      }
    }

    invariant are_all_apart(areas)

    bytes = by_bank.swap_remove(bank) else panic("the bank came from this map")
    :switched(index, _) = bank else panic("fixed memory isn't in a window")
    span = trace.mapper.windows[index].span
    own = Area(trace.mapper.name_of(bank), bank, span, bytes, trace.declared)
    prove agrees_with(own, trace)  // Without this step, the invariant takes a long search.
    areas.push(own)
    is_used[index] = true
  }

  prove by_bank.is_empty()
  for index, window in trace.mapper.windows {
    invariant every area in areas {
      area.is_switched() and fits(area, trace.mapper) and agrees_with(area, trace)
    }

    invariant every done, _ in old by_bank {
      any area in areas { area.bank == done }
    }

    invariant every i, other in trace.mapper.windows {
      (is_used[i] or i < index) == any area in areas { area.span == other.span }
    }

    invariant are_all_apart(areas)

    if not is_used[index] {
      areas.push(Area(window.name, none, window.span, [], trace.declared))
    }
  }

  areas
}

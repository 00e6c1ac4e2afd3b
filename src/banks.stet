// The console's mapper. A window is a run of addresses that shows one of several banks at a time.
// Addresses outside every window are fixed memory.
import ./curve { Address, Span }

pub data Window { name: Text, span: Span, selected: u64? = none }

// `window` is a position in the mapper's list of windows.
pub type Bank = fixed | switched(window: Size, number: u64)

// One byte of the machine. An address alone isn't enough, since banks share addresses.
pub data Place { bank: Bank, address: Address }

pub table Refusal | message: Str {
  name_taken      | "there's already a window with that name"
  overlap         | "this window overlaps another"
  unknown_window  | "no window has that name"
  no_bank         | "this address is in a window, and no bank has been selected for it yet"
}

pub type Mapper { pub readonly windows: List<Window> = [] }
  claim every i in 0..@windows.size {
    every j in 0..i {
      not @windows[i].span.overlaps(@windows[j].span) and @windows[i].name != @windows[j].name
    }
  }

pub fn Mapper.new() -> Mapper {
  claim result.windows.size == 0

  Mapper {}
}

pub spec fn Mapper.has_room_for(self, name: Str, span: Span) -> Bool {
  every window in @windows { window.name != name and not window.span.overlaps(span) }
}

// Whether the named window switched to this bank, and nothing else changed.
pub spec fn is_switch(before: Mapper, after: Mapper, name: Str, number: u64) -> Bool {
  after.windows.size == before.windows.size and every i, window in before.windows {
    after.windows[i]
      == if window.name == name { Window { ..window, selected: number } } else { window }
  }
}

// Whether the place is in the machine. A bank only has its own window's addresses, and fixed memory
// only those outside every window.
pub spec fn Mapper.has_place(self, place: Place) -> Bool {
  match place.bank {
    :fixed => every window in @windows { not window.span.has(place.address) }
    :switched(index, _) => index < @windows.size and @windows[index].span.has(place.address)
  }
}

pub fn Mapper.add_window(edit self, name: Str, span: Span) {
  claim succeeds == (old self).has_room_for(name, span)
  claim @windows == if succeeds { old @windows + [Window { name, span }] } else { old @windows }

  if @windows.any(window => window.name == name) { fail Refusal.name_taken }
  if @windows.any(window => window.span.overlaps(span)) { fail Refusal.overlap }
  @windows.push(Window { name, span })
}

pub fn Mapper.select(edit self, name: Str, number: u64) {
  claim succeeds == (old @windows).any(window => window.name == name)
  claim is_switch(old self, self, name, number)

  index = @windows.find_where(window => window.name == name) else fail Refusal.unknown_window
  @windows[index].selected = number
}

// Returns the byte that an address reaches right now.
pub fn Mapper.place_of(self, address: Address) -> Place {
  claim fails == @windows.any(window => window.span.has(address) and window.selected is none)
  claim if succeeds { result.address == address and @has_place(result) }
  claim if succeeds and @windows.all(window => not window.span.has(address)) {
    result.bank == :fixed
  }

  claim if succeeds {
    every i, window in @windows {
      if window.span.has(address) {
        result.bank is :switched(index, number) and index == i and window.selected == number
      }
    }
  }

  index = @windows.find_where(window => window.span.has(address))
    else return Place { bank: :fixed, address }
  number = @windows[index].selected else fail Refusal.no_bank
  Place { bank: :switched(index, number), address }
}

// As in "rom:3", or "fixed".
pub fn Mapper.name_of(self, bank: Bank) -> Text {
  match bank {
    :fixed => "fixed"
    :switched(window, number) => "{@windows[window].name}:{number}"
  }
}

// Finds stack-like areas from the order of reads and writes, since a trace has no stack pointer.
//
// On a stack, a value is written once and read once, and the value that's pushed next to it comes
// and goes while it waits. Buffers and variables are read in the order that they were written, or
// many times, or not at all.
import ./banks { Place }
import ./curve { Address }
import ./tally { Access }

// Two calls, one inside the other. A variable that's written high byte first and read low byte
// first nests too, so fewer values than this wouldn't mean much.
const min_depth = 4

// The two bytes of a word may be written and read in either order, so they say nothing about each
// other. But bytes that are two apart always belong to different values.
table Growth    | direction: Int | value_size: Int {
  down_by_bytes | -1             | 1
  up_by_bytes   | 1              | 1
  down_by_words | -1             | 2
  up_by_words   | 1              | 2
}

// One access that a stack wouldn't make cancels this many that it would.
const misfit_weight = 4

// A byte that has been written. A "pop" is the first read after a write.
type Slot {
  written_at: Int = 0,
  is_waiting: Bool = false,  // Its value hasn't been read yet.
  pops: Int = 0,
  misfits: Int = 0,          // Values that were overwritten unread, or read again.
  nests: [Int; 4] = [0; 4],  // For each Growth, the evidence that a stack grows that way from here.
}

// One misfit is free, since games clear their memory when they start.
fn Slot.is_balanced(self) -> Bool { @pops > 0 and (@misfits - 1) * misfit_weight <= @pops }

pub type StackFinder { slots: Map<Place, Slot> = Map(), writes: Int = 0 }

pub fn StackFinder.new() -> StackFinder { StackFinder {} }

pub fn StackFinder.record(edit self, access: Access) {
  match access.action {
    :write => @record_write(access.place)
    :read => @record_read(access.place)
    :fetch => {}
  }
}

fn StackFinder.record_write(edit self, place: Place) {
  @writes += 1
  edit slot = @slots.get_or_insert(place, Slot {})
  if slot.is_waiting { slot.misfits += 1 }
  slot.is_waiting = true
  slot.written_at = @writes
}

fn StackFinder.record_read(edit self, place: Place) {
  var slot = copy @slots.get(place) else return
  if slot.is_waiting {
    slot.is_waiting = false
    slot.pops += 1
    for growth in Growth.all {
      neighbor = @slot_at(place, growth.direction * growth.value_size)
      slot.nests[Int(growth)] += nesting(slot, neighbor)
    }
  } else {
    slot.misfits += 1
  }

  @slots[place] = slot
}

// What popping `outer` now says about whether `neighbor` is in the next value of its stack.
fn nesting(outer: Slot, neighbor: Slot?) -> Int {
  inner = neighbor else return 0
  if inner.written_at < outer.written_at {
    0
  } else if inner.is_waiting {
    -misfit_weight
  } else {
    1
  }
}

fn StackFinder.slot_at(self, place: Place, offset: Int) -> Slot? {
  @slots.get(Place { ..place, address: try Address.of(place.address + offset) })
}

// Whether `min_depth` values from `base` on each nest inside the one before.
fn StackFinder.grows_from(self, base: Place, growth: Growth) -> Bool {
  for offset in 0..min_depth * growth.value_size {
    slot = @slot_at(base, offset * growth.direction) else return false
    is_innermost = offset / growth.value_size == min_depth - 1
    if not slot.is_balanced() or (not is_innermost and slot.nests[Int(growth)] <= 0) {
      return false
    }
  }

  true
}

pub fn StackFinder.stack_bytes(self) -> Set<Place> {
  var found = Set<Place>()
  for base, _ in @slots {
    for growth in Growth.all {
      if not @grows_from(base, growth) { continue }
      for offset in 0..min_depth * growth.value_size {
        found.add(Place { ..base, address: base.address + offset * growth.direction })
      }
    }
  }

  found
}

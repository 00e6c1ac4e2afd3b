// Finds stack-like areas from the order of reads and writes, since a trace has no stack pointer.
//
// On a stack, a value is written once and read once, and the value that's pushed next to it comes
// and goes while it waits. Buffers and variables are read in the order that they were written, or
// many times, or not at all.
import ./banks { Place }
import ./curve { Address }
import ./tally { Access }

// Two calls, one inside the other. A variable that's written high byte first and read low byte
// first nests too, so fewer bytes than this wouldn't mean much.
const min_depth = 4

// One access that a stack wouldn't make cancels this many that it would.
const misfit_weight = 4

// A byte that has been written. A "pop" is the first read after a write.
type Slot {
  written_at: Int = 0,
  is_waiting: Bool = false,  // Its value hasn't been read yet.
  pops: Int = 0,
  misfits: Int = 0,      // Values that were overwritten unread, or read again.
  nests_below: Int = 0,  // The evidence that the stack grows from here to the address below.
  nests_above: Int = 0,
}

// One misfit is free, since games clear their memory when they start.
fn Slot.is_balanced(self) -> Bool { @pops > 0 and (@misfits - 1) * misfit_weight <= @pops }

pub type StackFinder { slots: Map<Place, Slot> = Map(), writes: Int = 0 }

pub fn StackFinder.new() -> StackFinder { StackFinder {} }

pub fn StackFinder.record(edit self, access: Access) {
  match access.action {
    :write => @record_write(access.place)
    :read => @record_read(access.place)
    :fetch => {}
  }
}

fn StackFinder.record_write(edit self, place: Place) {
  @writes += 1
  edit slot = @slots.get_or_insert(place, Slot {})
  if slot.is_waiting { slot.misfits += 1 }
  slot.is_waiting = true
  slot.written_at = @writes
}

fn StackFinder.record_read(edit self, place: Place) {
  var slot = copy @slots.get(place) else return
  if slot.is_waiting {
    slot.is_waiting = false
    slot.pops += 1
    slot.nests_below += nesting(slot, @slot_at(place, -1))
    slot.nests_above += nesting(slot, @slot_at(place, 1))
  } else {
    slot.misfits += 1
  }

  @slots[place] = slot
}

// What popping `outer` now says about whether `neighbor` is the next byte of its stack.
fn nesting(outer: Slot, neighbor: Slot?) -> Int {
  inner = neighbor else return 0
  if inner.written_at < outer.written_at {
    0
  } else if inner.is_waiting {
    -misfit_weight
  } else {
    1
  }
}

fn StackFinder.slot_at(self, place: Place, offset: Int) -> Slot? {
  @slots.get(Place { ..place, address: try Address.of(place.address + offset) })
}

// Whether `min_depth` bytes from `base` on each nest inside the one before.
fn StackFinder.grows_from(self, base: Place, step: Int) -> Bool {
  for depth in 0..min_depth {
    slot = @slot_at(base, depth * step) else return false
    nests = if step < 0 { slot.nests_below } else { slot.nests_above }
    if not slot.is_balanced() or (depth < min_depth - 1 and nests <= 0) { return false }
  }

  true
}

pub fn StackFinder.stack_bytes(self) -> Set<Place> {
  var found = Set<Place>()
  for base, _ in @slots {
    for step in [-1, 1] {
      if not @grows_from(base, step) { continue }
      for depth in 0..min_depth {
        found.add(Place { ..base, address: base.address + depth * step })
      }
    }
  }

  found
}

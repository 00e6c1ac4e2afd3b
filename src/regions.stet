// Divides the addresses of one bank into regions, by how the game used them.
import ./curve { Address, Span }
import ./declarations { Declarations, Role }
import ./tally { Counts, Usage }

// A gap of up to `max_gap` untouched bytes doesn't split a region. Code has branches that were
// never taken, and tables have entries that were never looked up, but a gap in RAM is usually free
// space.
pub table Kind | max_gap: Int {
  code         | 127
  constants    | 127
  variables    | 15
  stack        | 15
  registers    | 15
  mirror       | 0
  untouched    | 0
}

// A byte that's touched or marked.
pub data Byte { address: Address, usage: Usage, kind: Kind }

// Whatever is guessed about stacks and records, a byte's kind never contradicts its counts, or
// the `role` that was declared for it.
pub spec fn Byte.has_fitting_kind(self, role: Role?) -> Bool {
  counts = @usage.counts
  if role is some(:mirror(_)) { return false }
  if counts.total() == 0 { return @kind == :untouched }
  if counts.fetches > 0 { return @kind == :code }
  match @kind {
    :constants => (role is none and counts.writes == 0) or (role == :rom and counts.reads > 0)
    :variables => role is none
    :stack => (role is none and counts.writes > 0) or role == :stack
    :registers => role == :io or (role == :rom and counts.reads == 0)
    :code | :mirror | :untouched => false
  }
}

pub spec fn have_fitting_kinds(bytes: [Byte], declared: Declarations) -> Bool {
  every byte in bytes { byte.has_fitting_kind(declared.role_at(byte.address)) }
}

// Only a mirror has a target.
pub data Region { span: Span, kind: Kind, target: Span? = none }

// Adds a mirror's target to the name of its kind, as in "mirror of 0000-07FF".
pub fn Region.title(self, kind_name: Str) -> Text {
  if @target is some(target) { "{kind_name} of {target.label()}" } else { kind_name }
}

pub fn kind_of(counts: Counts, is_stack_like: Bool, role: Role? = none) -> Kind {
  claim (result == :code) == (counts.fetches > 0)
  claim (result == :untouched) == (counts.total() == 0)

  // Nothing that the game changed is ever called constant. A write to ROM changes nothing.
  claim if result == :constants { counts.writes == 0 or role == :rom }

  if counts.total() == 0 { return :untouched }
  if counts.fetches > 0 { return :code }
  match role {
    some(:rom) => if counts.reads > 0 { :constants } else { :registers }
    some(:io) => :registers
    some(:stack) => :stack
    some(:mirror(_)) => panic("an access to a mirror is counted at its target")
    none if counts.writes == 0 => :constants
    none => if is_stack_like { :stack } else { :variables }
  }
}

// A record often has fields that were set before the trace began, and are only read in it. Counting
// a few such bytes between two variables as variables keeps an array of records in one region.
pub fn absorb_read_only_fields(edit bytes: [Byte], declared: Declarations) {
  proved require every i in 0..bytes.size {
    every j in 0..i { bytes[j].address < bytes[i].address }
  }

  proved require have_fitting_kinds(bytes, declared)
  claim only_constants_became_variables(old bytes, bytes)
  claim have_fitting_kinds(bytes, declared)

  var previous: Size? = none  // The latest variable, if only constants were touched after it.
  for at in 0..bytes.size {
    if bytes[at].kind is :constants | :untouched { continue }
    is_variable = bytes[at].kind == :variables
    if is_variable and previous is some(start) {
      gap = bytes[at].address - bytes[start].address - 1
      if gap <= Kind.variables.max_gap
          and bytes[at].address <= declared.reach_from(bytes[start].address) {
        for field in start + 1..at {
          if bytes[field].kind == :constants { bytes[field].kind = :variables }
        }
      }
    }

    previous = if is_variable { at } else { none }
  }
}

pub spec fn only_constants_became_variables(before: [Byte], after: [Byte]) -> Bool {
  before.size == after.size and every i, byte in before {
    after[i] == byte or (byte.kind == :constants and after[i] == Byte { ..byte, kind: :variables })
  }
}

// Whether the regions cover the addresses from `start` up to `end`, in order, each exactly once.
pub spec fn tiles(regions: [Region], start: Int, end: Int) -> Bool {
  if regions.size == 0 { return start == end }
  regions[0].span.first == start
    and regions[regions.size - 1].span.last + 1 == end
    and every i in 1..regions.size { regions[i - 1].span.last + 1 == regions[i].span.first }
}

pub spec fn is_in_own_kind(regions: [Region], byte: Byte) -> Bool {
  any region in regions { region.span.has(byte.address) and region.kind == byte.kind }
}

pub spec fn Region.follows(self, declared: Declarations) -> Bool {
  not declared.has_edge_between(@span.first, @span.last)
    and if declared.range_at(@span.first) is some(range) and range.role is :mirror(target) {
      self == Region { span: range.span, kind: :mirror, target }
    } else {
      @kind != :mirror and @target is none
    }
}

pub fn divide(span: Span, bytes: [Byte], declared: Declarations) -> List<Region> {
  proved require every i in 1..bytes.size { bytes[i - 1].address < bytes[i].address }
  proved require every byte in bytes { span.has(byte.address) }
  proved require declared.has_mirrors_whole(span) and have_fitting_kinds(bytes, declared)
  claim tiles(result, span.first, span.last + 1)
  claim every byte in bytes { byte.kind == :untouched or is_in_own_kind(result, byte) }
  claim every region in result { region.follows(declared) }

  var regions = List<Region>(), next: Int = span.first
  for at, byte in bytes {
    invariant span.first <= next <= if at == 0 { span.first } else { bytes[at - 1].address + 1 }
    invariant tiles(regions, span.first, next)
    invariant every done in bytes[..at] { done.kind == :untouched or is_in_own_kind(regions, done) }
    invariant every region in regions { region.follows(declared) }

    // A byte that's only marked is part of a gap, like any other that wasn't touched.
    if byte.kind == :untouched { continue }
    gap = byte.address - next
    if edit regions.last() is some(open)
        and open.kind == byte.kind
        and gap <= byte.kind.max_gap
        and byte.address <= declared.reach_from(open.span.first) {
      open.span = Span { ..open.span, last: byte.address }
    } else {
      regions.append(untouched(next, byte.address, declared))
      regions.push(Region {
        span: Span { first: byte.address, last: byte.address },
        kind: byte.kind,
      })
    }

    next = byte.address + 1
  }

  regions.append(untouched(next, span.last + 1, declared))
  regions
}

// The regions for the addresses from `start` up to `end`, of which none was touched.
fn untouched(start: Int, end: Int, declared: Declarations) -> List<Region> {
  proved require 0 <= start <= end <= curve.last_address + 1
  proved require not declared.splits_mirror(start) and not declared.splits_mirror(end)
  claim tiles(result, start, end)
  claim every region in result { region.follows(declared) }

  var regions = List<Region>(), first = start
  while first < end {
    last = min(declared.reach_from(first), end - 1)
    span = Span { first, last }
    regions.push(
      if declared.role_at(first) is some(:mirror(target)) {
        Region { span, kind: :mirror, target }
      } else {
        Region { span, kind: :untouched }
      }
    )
    first = last + 1
  }

  regions
}

// The runs of bytes that were written and later executed. No gap is bridged, and no run is too
// short to keep.
pub fn marked_spans(bytes: [Byte]) -> List<Span> {
  claim every address: Address {
    result.any(span => span.has(address))
      == bytes.any(byte => byte.address == address and byte.usage.is_marked())
  }

  var spans = List<Span>()
  for byte in bytes {
    if not byte.usage.is_marked() { continue }
    if edit spans.last() is some(open) and open.last + 1 == byte.address {
      open = Span { ..open, last: byte.address }
    } else {
      spans.push(Span { first: byte.address, last: byte.address })
    }
  }

  spans
}

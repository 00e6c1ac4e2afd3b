// What's known about the machine's addresses before the trace starts. It holds in every bank.
import ./curve { Address, Span }

pub type Role = rom | io | stack | mirror(target: Span)
pub data Declaration { span: Span, role: Role }

pub fn Declaration.is_mirror(self) -> Bool { @role is :mirror(_) }

// Whether both are mirrors, and this one's target overlaps the other.
pub fn Declaration.leads_into(self, other: Declaration) -> Bool {
  @role is :mirror(target) and other.is_mirror() and target.overlaps(other.span)
}

// The code and the claims about refusals share these three tests, so this pins them down.
pub proof fn clashes_mean_a_shared_address(
  declared: Declarations,
  one: Declaration,
  other: Declaration,
) {
  claim one.is_mirror() == (one.role is not :rom | :io | :stack)
  claim one.leads_into(other)
    == (one.role is :mirror(target)
      and other.role is :mirror(_)
      and max(target.first, other.span.first) <= min(target.last, other.span.last))
  claim declared.has_mirror_in(one.span) == any range in declared.ranges {
    range.role is :mirror(_)
      and max(range.span.first, one.span.first) <= min(range.span.last, one.span.last)
  }
}

pub table Clash | message: Str {
  overlap       | "this range overlaps another declared range"
  chain         | "a mirror's target can't overlap a mirror"
}

// The ranges are in order, since every access looks its address up.
pub type Declarations { pub readonly ranges: List<Declaration> = [] }
  claim every i in 0..@ranges.size {
    every j in 0..i { @ranges[j].span.last < @ranges[i].span.first }
  }
  claim every one in @ranges {
    every other in @ranges { not one.leads_into(other) }
  }

pub fn Declarations.new() -> Declarations {
  claim result.ranges.size == 0

  Declarations {}
}

pub spec fn Declarations.has_room_for(self, new: Declaration) -> Bool {
  not new.leads_into(new) and every range in @ranges {
    not range.span.overlaps(new.span) and not range.leads_into(new) and not new.leads_into(range)
  }
}

// Whether `after` has this one range more.
pub spec fn is_added(before: Declarations, after: Declarations, new: Declaration) -> Bool {
  every range: Declaration {
    after.ranges.has(range) == (range == new or before.ranges.has(range))
  }
}

pub fn Declarations.add(edit self, new: Declaration) {
  claim succeeds == (old self).has_room_for(new)
  claim if succeeds { is_added(old self, self, new) } else { identical(self, old self) }

  at = @count_before(new.span.first)
  if @ranges.get(at) is some(next) and next.span.overlaps(new.span) { fail Clash.overlap }
  if new.leads_into(new) or @ranges.any(range => range.leads_into(new) or new.leads_into(range)) {
    fail Clash.chain
  }

  @ranges.insert(at, new)
}

// How many of the ranges end before the address.
fn Declarations.count_before(self, address: Address) -> Size {
  claim result <= @ranges.size
  claim every i, range in @ranges { (i < result) == (range.span.last < address) }

  @ranges.partition_point(range => range.span.last < address)
}

pub fn Declarations.range_at(self, address: Address) -> Declaration? {
  claim if result is some(range) { @ranges.has(range) and range.span.has(address) }
  claim every range in @ranges {
    if range.span.has(address) { result == range }
  }

  range = try @ranges.get(@count_before(address))
  if range.span.has(address) { range } else { none }
}

pub fn Declarations.role_at(self, address: Address) -> Role? {
  claim (result is none) == @ranges.all(range => not range.span.has(address))
  claim every range in @ranges {
    if range.span.has(address) { result == range.role }
  }

  @range_at(address)?.role
}

pub fn Declarations.has_mirror_in(self, span: Span) -> Bool {
  @ranges.any(range => range.is_mirror() and range.span.overlaps(span))
}

pub spec fn Declarations.is_mirrored(self, address: Address) -> Bool {
  any range in @ranges { range.is_mirror() and range.span.has(address) }
}

// Whether the address and the one before it are in one mirror.
pub spec fn Declarations.splits_mirror(self, address: Int) -> Bool {
  any range in @ranges {
    range.is_mirror() and range.span.first < address <= range.span.last
  }
}

pub spec fn Declarations.has_mirrors_whole(self, span: Span) -> Bool {
  not @splits_mirror(span.first) and not @splits_mirror(span.last + 1)
}

// Returns the address that an access to this one really reaches.
pub fn Declarations.resolve(self, address: Address) -> Address {
  claim if not @is_mirrored(address) { result == address }
  claim every range in @ranges {
    if range.role is :mirror(target) and range.span.has(address) {
      result == target.first + (address - range.span.first) % (target.last - target.first + 1)
    }
  }

  // No access ends up in a mirror, where it would be apart from the others to its byte.
  claim not @is_mirrored(result)

  range = @range_at(address) else return address
  :mirror(target) = range.role else return address
  target.first + (address - range.span.first) % target.size()
}

// Whether a run from `low` to `high` would cross the edge of a declared range.
pub spec fn Declarations.has_edge_between(self, low: Int, high: Int) -> Bool {
  any range in @ranges {
    low < range.span.first <= high or low <= range.span.last < high
  }
}

// How far a run that starts here can go without crossing an edge.
pub fn Declarations.reach_from(self, address: Address) -> Address {
  claim address <= result and not @has_edge_between(address, result)
  claim result == curve.last_address or @has_edge_between(address, result + 1)

  range = @ranges.get(@count_before(address)) else return curve.last_address
  if range.span.has(address) { range.span.last } else { range.span.first - 1 }
}

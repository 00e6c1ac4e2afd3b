// Few addresses, so that ranges collide.
type Nearby = Int where 0 <= it <= 15

test "declarations agree with a plain list, in whatever order they come" (
  lines: List<(Nearby, Nearby, Bool)>,
) {
  var declared = Declarations(), roles = Map<Int, Role>()
  for (one, other, is_rom) in lines {
    role = if is_rom { Role.rom } else { Role.io }
    span = Span { first: min(one, other), last: max(one, other) }
    if roles.any((address, _) => span.has(address)) {
      expect declared.add(Declaration { span, role }) fails :overlap
    } else {
      declared.add(Declaration { span, role })
      for address in span.first..=span.last { roles[address] = role }
    }
  }

  for address in 0..=16 { expect declared.role_at(address) == roles.get(address) }
}

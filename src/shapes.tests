import ./curve { Address }

// Counts the edges to the left of the cell, which is inside if there's an odd number of them.
fn encloses(corners: [Point], cell: Cell) -> Bool {
  var is_inside = false
  for i, from in corners {
    to = corners[(i + 1) % corners.size]
    if from.x <= cell.x and min(from.y, to.y) <= cell.y < max(from.y, to.y) {
      is_inside = not is_inside
    }
  }

  is_inside
}

fn check_shape(span: Span) {
  corners = outline(span)
  box = bounds(span)
  room = room_in(span)
  expect corners.all(corner => box.contains(Rect { x: corner.x, y: corner.y, width: 0, height: 0 }))
  expect box.contains(room)

  var enclosed = 0
  for y in box.y..box.bottom() {
    for x in box.x..box.right() {
      is_in_span = span.has(curve.address_at(Cell { x, y }))
      expect encloses(corners, Cell { x, y }) == is_in_span
      expect is_in_span or not room.overlaps(Rect { x, y, width: 1, height: 1 })
      if is_in_span { enclosed += 1 }
    }
  }

  expect enclosed == span.size()
}

test "every span of the first 64 addresses is outlined exactly" {
  for last in 0..64 {
    for first in 0..=last { check_shape(Span { first, last }) }
  }
}

test "a span anywhere is outlined exactly" (first: Address, extra: u8) {
  check_shape(Span { first, last: min(first + Int(extra) * 5, curve.last_address) })
}

test "spans that cover most of the map" {
  check_shape(Span { first: each(0, 1, 0x3FFF), last: each(0xC000, 0xFFFE, 0xFFFF) })
}

test "an aligned block has four corners, and is all room" {
  block = Span { first: 0x8000, last: 0xBFFF }
  expect outline(block).size == 4
  expect room_in(block) == Rect { x: 128, y: 128, width: 128, height: 128 }
  expect room_in(Span { first: 0x4000, last: 0xBFFF })
    == Rect { x: 0, y: 128, width: 256, height: 128 }
}

import ./curve { Address }

// Counts the edges to the left of the cell, which is inside if there's an odd number of them.
fn encloses(corners: [Point], cell: Cell) -> Bool {
  var is_inside = false
  for i, from in corners {
    to = corners[(i + 1) % corners.size]
    if from.x <= cell.x and min(from.y, to.y) <= cell.y < max(from.y, to.y) {
      is_inside = not is_inside
    }
  }

  is_inside
}

fn check_shape(span: Span) {
  corners = outline(span)
  box = bounds(span)
  room = room_in(span)
  expect corners.all(corner => box.contains(Rect { x: corner.x, y: corner.y, width: 0, height: 0 }))
  expect box.contains(room)

  var enclosed = 0
  for y in box.y..box.bottom() {
    for x in box.x..box.right() {
      is_in_span = span.has(curve.address_at(Cell { x, y }))
      expect encloses(corners, Cell { x, y }) == is_in_span
      expect is_in_span or not room.overlaps(Rect { x, y, width: 1, height: 1 })
      if is_in_span { enclosed += 1 }
    }
  }

  expect enclosed == span.size()
}

test "every span of the first 64 addresses is outlined exactly" {
  for last in 0..64 {
    for first in 0..=last { check_shape(Span { first, last }) }
  }
}

test "a span anywhere is outlined exactly" (first: Address, extra: u8) {
  check_shape(Span { first, last: min(first + Int(extra) * 5, curve.last_address) })
}

test "spans that cover most of the map" {
  check_shape(Span { first: each(0, 1, 0x3FFF), last: each(0xC000, 0xFFFE, 0xFFFF) })
}

test "an aligned block has four corners, and is all room" {
  block = Span { first: 0x8000, last: 0xBFFF }
  expect outline(block).size == 4
  expect room_in(block) == Rect { x: 128, y: 128, width: 128, height: 128 }
  expect room_in(Span { first: 0x4000, last: 0xBFFF })
    == Rect { x: 0, y: 128, width: 256, height: 128 }
}

fn segment(from_x: Int, from_y: Int, to_x: Int, to_y: Int) -> Segment {
  Segment { from: Point { x: from_x, y: from_y }, to: Point { x: to_x, y: to_y } }
}

test "a segment touches a rectangle if it enters it, or only grazes it" {
  box = Rect { x: 4, y: 4, width: 2, height: 2 }
  expect each(segment(0, 5, 99, 5), segment(0, 8, 8, 0), segment(6, 9, 6, 6), segment(5, 5, 5, 5))
    .touches(box)
  expect not each(segment(0, 7, 7, 0), segment(0, 5, 3, 5), segment(7, 0, 7, 9)).touches(box)
}

test "segments meet if they cross, touch or overlap" {
  diagonal = segment(0, 0, 4, 4)
  (other, is_met) = each(
    (segment(0, 1, 1, 0), true),
    (segment(2, 2, 9, 0), true),
    (segment(4, 4, 9, 9), true),
    (segment(1, 1, 2, 2), true),
    (segment(5, 5, 9, 9), false),
    (segment(1, 0, 5, 4), false),
    (segment(4, 0, 3, 2), false),
    (segment(3, 9, 6, 3), false),
  )
  expect diagonal.meets(other) == is_met and other.meets(diagonal) == is_met
}

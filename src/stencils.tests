const space = Rect { x: 20, y: 30, width: 200, height: 150 }

// It may be partly or wholly outside the space.
data Drawn { x: u8, y: u8, width: u8, height: u8 }

fn Drawn.rect(self) -> Rect {
  Rect { x: @x, y: @y, width: Int(@width) + 1, height: Int(@height) + 1 }
}

test "a box in the space overlaps a stencil if it overlaps something that was added" (
  added: List<Drawn>,
  asked: List<Drawn>,
) {
  var stencil = Stencil(space)
  for drawn in added { stencil.add(drawn.rect()) }
  for drawn in asked {
    box = Rect { ..drawn.rect(), x: space.x + drawn.x % 100, y: space.y + drawn.y % 100 }
    expect stencil.overlaps(box)
      == added.any(other => other.rect().overlaps(box) and other.rect().overlaps(space))
  }
}

test "a stencil has each pixel of a rectangle, and none around it" {
  rect = Rect {
    x: each(0, 20, 83, 84, 85),
    y: each(0, 31),
    width: each(1, 63, 64, 65, 300),
    height: 40,
  }

  var stencil = Stencil(space)
  stencil.add(rect)
  for y in 0..200 {
    for x in 0..250 {
      pixel = Rect { x, y, width: 1, height: 1 }
      expect stencil.overlaps(pixel) == (rect.contains(pixel) and space.contains(pixel))
    }
  }
}

// Which pixels of a panel are taken. Asking costs the same however many rectangles were added.
import ./shapes { Rect }

const strip_width = 64

// The space is cut into upright strips. Each row of a strip is one word, with a bit for each pixel.
pub type Stencil { space: Rect, words: List<u64> }

pub fn Stencil.new(space: Rect) -> Stencil {
  Stencil { space, words: List.filled(space.width.ceil_div(strip_width) * space.height, u64(0)) }
}

// What's outside the space is left out.
pub fn Stencil.add(edit self, rect: Rect) {
  part = @part_of(rect) else return
  for strip in part.x / strip_width..part.right().ceil_div(strip_width) {
    bits = bits_of(part, strip)
    top = strip * @space.height + part.y
    for edit word in @words[top..top + part.height] { word |= bits }
  }
}

pub fn Stencil.overlaps(self, rect: Rect) -> Bool {
  part = @part_of(rect) else return false
  for strip in part.x / strip_width..part.right().ceil_div(strip_width) {
    bits = bits_of(part, strip)
    top = strip * @space.height + part.y
    var columns = u64(0)  // This is quicker than stopping at the first row that overlaps.
    for word in @words[top..top + part.height] { columns |= word }
    if columns & bits != 0 { return true }
  }

  false
}

// The part that's in the space, measured from the space's corner.
fn Stencil.part_of(self, rect: Rect) -> Rect? {
  x = max(rect.x - @space.x, 0)
  y = max(rect.y - @space.y, 0)
  width = min(rect.right() - @space.x, @space.width) - x
  height = min(rect.bottom() - @space.y, @space.height) - y
  if width > 0 and height > 0 { Rect { x, y, width, height } } else { none }
}

// Which of the strip's columns the part has. It has at least one.
fn bits_of(part: Rect, strip: Int) -> u64 {
  start = max(part.x - strip * strip_width, 0)
  end = min(part.right() - strip * strip_width, strip_width)
  (u64.max_value() >> (strip_width - (end - start))) << start
}

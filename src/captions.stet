// Lines of text whose length depends on the trace or the title.
import markup
import unicode
import ./shapes { Point }

// Each is a class in style.html, which has the same sizes. They're in pixels.
pub table Font | size: Int {
  title        | 30
  heading      | 15
  plain        | 13
  note         | 11
}

// A monospace letter is about 0.6 of the font's size wide.
pub fn fits(font: Font, text: Str, room: Int) -> Bool {
  unicode.display_width(text) * font.size * 6 <= room * 10
}

// The text starts at `start`, and is squeezed if it would be more than `room` pixels wide.
pub fn line(font: Font, text: Str, start: Point, room: Int) -> Html {
  Point { x, y } = start
  if fits(font, text, room) {
    return "<text class='{font.name}' x='{x}' y='{y}'>{text}</text>\n"
  }

  """
    <text class='{font.name}' x='{x}' y='{y}' textLength='{room}' lengthAdjust='spacingAndGlyphs'>{text}</text>

    """
}

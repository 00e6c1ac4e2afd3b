// Lines of text whose length depends on the trace or the title.
import markup
import unicode
import ./shapes { Point }

// Each is a class in style.html, which has the same sizes. They're in pixels.
pub table Font | size: Int {
  title        | 30
  heading      | 15
  plain        | 13
  note         | 11
}

// The text starts at `start`, and is squeezed if it would be more than `room` pixels wide.
pub fn line(font: Font, text: Str, start: Point, room: Int) -> Html {
  squeezed(font, text, start, room)
    else "<text class='{font.name}' x='{start.x}' y='{start.y}'>{text}</text>\n"
}

// The same in the plain font, but with no class unless it's squeezed. It looks no different, since
// that font is the picture's default. test/picture.py finds the trace's totals by their having
// none.
pub fn unclassed_line(text: Str, start: Point, room: Int) -> Html {
  squeezed(:plain, text, start, room) else "<text x='{start.x}' y='{start.y}'>{text}</text>\n"
}

// Returns none if the text fits as it is. A monospace letter is about 0.6 of the font's size wide.
fn squeezed(font: Font, text: Str, start: Point, room: Int) -> Html? {
  if unicode.display_width(text) * font.size * 6 <= room * 10 { return none }
  """
    <text class='{font.name}' x='{start.x}' y='{start.y}' textLength='{room}' lengthAdjust='spacingAndGlyphs'>{text}</text>

    """
}

// A panel is the main map, or one bank that's drawn by itself.
import markup
import ./labels
import ./layers { View }
import ./palette { Scale }
import ./shapes { Rect }
import ./survey { Area }

// Two areas of a panel never share an address, so each cell shows one byte of one bank. Its labels
// may go anywhere in `space`, and need `names_banks` unless a caption names the bank.
pub fn draw(view: View, areas: [Area], scale: Scale, space: Rect, names_banks: Bool) -> Html {
  require every i in 1..areas.size { areas[i - 1].span.last < areas[i].span.first }

  var paint: Html = "", lines: Html = "", windows: Html = "", marks: Html = ""
  for area in areas {
    border = view.path(area.span)
    paint.add("<path fill='#141927' d='{border}'/>\n")
    paint.add(layers.thread(view, area.span, 8))
    paint.add(layers.grounds(view, area.regions))
    paint.add(layers.cells(view, area.bytes, scale))
    lines.add(layers.outlines(view, area, area.regions))
    if area.is_switched { windows.add("<path class='window' d='{border}'/>\n") }
    marks.add(layers.marks(view, area, area.marks))
  }

  // The marks go last, so that nothing can cover one.
  "<g class='panel'>\n{paint}{lines}{windows}{labels.draw(view, areas, space, names_banks)}{marks}</g>\n"
}

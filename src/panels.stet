// A panel is the main map, or one bank that's drawn by itself.
import markup
import ./areas { Area }
import ./insets { Inset }
import ./labels
import ./layers { Placement }
import ./palette { Scale }
import ./style

// Two areas of a panel never share an address, so each cell shows one byte of one bank.
pub fn draw(placement: Placement, areas: [Area], scale: Scale, insets: [Inset]) -> Html {
  require every i in 1..areas.size { areas[i - 1].span.last < areas[i].span.first }

  view = placement.view
  var paint: Html = "", lines: Html = "", windows: Html = "", marks: Html = ""
  for area in areas {
    border = view.path(area.span)
    paint.add("<path fill='{style.untouched_color}' d='{border}'/>\n")
    paint.add(layers.thread(view, area.span, 8))
    paint.add(layers.grounds(view, area.regions))
    paint.add(layers.cells(view, area.bytes, scale))
    lines.add(layers.outlines(view, area, area.regions))
    if area.is_switched() { windows.add("<path class='window' d='{border}'/>\n") }
    marks.add(layers.marks(view, area, area.marks))
  }

  // The marks go last, so that nothing can cover one.
  "<g class='panel'>\n{paint}{lines}{windows}{labels.draw(placement, areas, insets)}{marks}</g>\n"
}

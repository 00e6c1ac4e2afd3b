// Draws an area's cells, outlines and marks. The map, the banks and the insets all use these.
import markup
import ./areas { Area }
import ./curve { Span }
import ./palette { Ink, Level, Scale }
import ./regions { Byte, Region }
import ./shapes { Point, Rect, Segment }
import ./tally

// Shows `cells` with their top left corner at `origin`, and `zoom` pixels to a cell.
pub data View { cells: Rect, origin: Point, zoom: Int }

pub fn View.point(self, x: Int, y: Int) -> Point {
  Point { x: @origin.x + (x - @cells.x) * @zoom, y: @origin.y + (y - @cells.y) * @zoom }
}

pub fn View.pixels(self, cells: Rect) -> Rect {
  Point { x, y } = @point(cells.x, cells.y)
  Rect { x, y, width: cells.width * @zoom, height: cells.height * @zoom }
}

pub fn View.frame(self) -> Rect { @pixels(@cells) }

// The span's border, as the data of an SVG path.
pub fn View.path(self, span: Span) -> Text {
  corners = shapes.outline(span).map(corner => @point(corner.x, corner.y))
  var path = "M{corners[0].x} {corners[0].y}"
  for i in 1..corners.size {
    path.add(if corners[i].y == corners[i - 1].y { "H{corners[i].x}" } else { "V{corners[i].y}" })
  }

  path + "Z"
}

// Where a panel is drawn. Its labels stay inside `space`, and need `names_banks` unless a caption
// names the bank.
pub data Placement { view: View, space: Rect, names_banks: Bool }

// The curve through the middles of the span's aligned squares of this side.
pub fn thread(view: View, span: Span, side: Int) -> Html {
  var points = ""
  for address in span.first.round_up(side * side)..=span.last + 1 - side * side by side * side {
    middle = view.pixels(shapes.square_at(address, side)).center()
    points.add("{middle.x},{middle.y} ")
  }

  "<polyline class='thread' points='{points}'/>\n"
}

// A mirror has no cells of its own, so it's hatched. A picture that has one needs this once.
pub fn hatching() -> Html {
  """
    <pattern id='mirror' width='8' height='8' patternUnits='userSpaceOnUse'><rect width='8' height='8' fill='{Ink.mirror.ground()}'/><path stroke='{Ink.mirror.shade(0)}' stroke-width='1.5' d='M-1 1L1 -1M-1 9L9 -1M7 9L9 7'/></pattern>

    """
}

pub fn grounds(view: View, regions: [Region]) -> Html {
  var html: Html = ""
  for region in regions {
    if region.kind == :untouched { continue }
    path = view.path(region.span)
    if region.kind == :mirror {
      html.add("<path fill='url(#mirror)' d='{path}'/>\n")
    } else {
      html.add("<path fill='{palette.ink_for(region.kind).ground()}' d='{path}'/>\n")
    }
  }

  html
}

// There's one path for each color, in which a run of bytes is one shape. That keeps the file small.
pub fn cells(view: View, bytes: [Byte], scale: Scale) -> Html {
  var paths = Map<Paint, Text>()
  for run in runs_of(bytes, scale) { paths.get_or_insert(run.paint, "").add(view.path(run.span)) }

  var html: Html = ""
  for (ink, level), path in paths {
    html.add("<path class='cells' fill='{ink.shade(level)}' d='{path}'/>\n")
  }

  html
}

type Paint = (Ink, Level)
data Run { span: Span, paint: Paint }

// Joins neighbors that have the same paint. A byte that's marked and wasn't touched stays dark.
fn runs_of(bytes: [Byte], scale: Scale) -> List<Run> {
  var runs = List<Run>()
  for byte in bytes {
    if not byte.usage.is_touched() { continue }
    paint = (palette.ink_of(byte), scale.level_of(byte.usage.counts.total()))
    if edit runs.last() is some(open)
        and open.span.last + 1 == byte.address
        and open.paint == paint {
      open.span = Span { ..open.span, last: byte.address }
    } else {
      runs.push(Run { span: Span { first: byte.address, last: byte.address }, paint })
    }
  }

  runs
}

// Each outline has a tooltip with the region's numbers.
pub fn outlines(view: View, area: Area, regions: [Region]) -> Html {
  var untouched: Html = "", used: Html = ""
  for region in regions {
    ink = palette.ink_for(region.kind)
    path = view.path(region.span)
    tip = tooltip(area, region.span, region.title(ink.title))
    edit layer = if region.kind == :untouched { untouched } else { used }
    layer.add("<path class='region' stroke='{ink.edge()}' d='{path}'><title>{tip}</title></path>\n")
  }

  "{untouched}{used}"
}

fn tooltip(area: Area, span: Span, title: Str) -> Text {
  "{area.name} {span.label()} {title}: {describe(area.counts_in(span))}"
}

pub fn describe(counts: tally.Counts) -> Text {
  reads = counts.reads.with_noun("read")
  writes = counts.writes.with_noun("write")
  "{reads}, {writes}, {counts.fetches.with_noun("fetch", "fetches")}"
}

pub const ring_radius = 11

// How far style.html's lines reach to each side, in whole pixels.
const ring_reach = 2
const outline_reach = 1

// A run that would be easy to miss also gets a ring, whose size doesn't depend on the zoom.
fn ring_center(view: View, span: Span) -> Point? {
  box = view.pixels(shapes.bounds(span))
  if max(box.width, box.height) <= ring_radius + 5 { box.center() } else { none }
}

// Rectangles that hold the whole of a mark's outline and ring.
pub fn mark_strokes(view: View, span: Span) -> List<Rect> {
  if ring_center(view, span) is some(center) {
    return [center.box().grown(ring_radius + ring_reach)]  // The outline is inside this too.
  }

  corners = shapes.outline(span).map(corner => view.point(corner.x, corner.y))
  List.filled_by(corners.size, i => {
    Segment { from: corners[i], to: corners[(i + 1) % corners.size] }.box().grown(outline_reach)
  })
}

pub fn marks(view: View, area: Area, spans: [Span]) -> Html {
  var html: Html = ""
  color = Ink.marked.edge()
  for span in spans {
    tip = tooltip(area, span, Ink.marked.title)
    html.add(
      "<path class='mark' stroke='{color}' d='{view.path(span)}'><title>{tip}</title></path>\n"
    )
    if ring_center(view, span) is some(Point { x, y }) {
      html.add("<circle class='ring' stroke='{color}' cx='{x}' cy='{y}' r='{ring_radius}'/>\n")
    }
  }

  html
}

// Enlarges the regions that are busy, but too small to make out on the map.
import markup
import ./areas { Area, total_counts }
import ./captions
import ./curve { Span }
import ./layers { View }
import ./palette { Ink, Scale }
import ./regions { Byte }
import ./shapes { Point, Rect }
import ./style

pub const side = 260  // in pixels

const letters: List<Text> = ["A", "B", "C", "D", "E", "F"]
const max_tiny_size = 128
const widths = [5, 10, 13, 20, 26]  // in cells. Each divides `side`.

// `bank` is the name of the area that has the span, and `touched` counts the span's touched bytes.
pub data Inset { letter: Text = "", bank: Text, span: Span, ink: Ink, accesses: Int, touched: Int }

// Marks with a counted access get up to half of the insets, however quiet they are. The others go
// to the busiest tiny regions whose touched bytes were used, on average, at least as much as the
// trace's.
pub fn choose(areas: [Area]) -> List<Inset> {
  accesses = total_counts(areas).total()
  touched = areas.sum(area => area.touched_in(area.span))
  candidates = areas.flat_map(area => tiny_spans(area)).sorted_by(inset => -inset.accesses)

  var chosen = copy candidates.filter(inset => inset.ink == :marked).first_items(letters.size / 2)
  for inset in candidates {
    if chosen.size == letters.size { break }
    is_busy = i128(inset.accesses) * touched >= i128(accesses) * inset.touched
    is_shown = chosen.any(
      other => other.ink == :marked and other.bank == inset.bank and other.span.contains(inset.span)
    )
    if is_busy and not is_shown { chosen.push(inset) }
  }

  chosen.sort_by(inset => inset.span.first)
  for index, edit inset in chosen { inset.letter = letters[index] }
  chosen
}

fn tiny_spans(area: Area) -> List<Inset> {
  marks = area.marks.map(span => (span, Ink.marked))
  regions = area.regions.map(region => (region.span, palette.ink_for(region.kind)))
  (marks + regions)
    .filter(((span, ink)) => span.size() <= max_tiny_size and ink is not :untouched | :mirror)
    .map(((span, ink)) => Inset {
      bank: area.name,
      span,
      ink,
      accesses: area.counts_in(span).total(),
      touched: area.touched_in(span),
    })
    .filter(inset => inset.accesses > 0)
}

// A square of cells around the span, which stays on the map.
fn cells_around(span: Span) -> Rect {
  bounds = shapes.bounds(span)
  longest = max(bounds.width, bounds.height)
  width = widths.first_where(each_width => each_width >= longest) else panic("the span is tiny")
  x = (bounds.x - (width - bounds.width) / 2).clamp(0, curve.side - width)
  y = (bounds.y - (width - bounds.height) / 2).clamp(0, curve.side - width)
  Rect { x, y, width, height: width }
}

// The main map's areas, with the inset's bank switched in if it's one of the others.
fn areas_around(inset: Inset, shown: [Area], others: [Area]) -> List<Area> {
  own = others.first_where(area => area.name == inset.bank)
  shown.map(area => if own is some(bank) and bank.span == area.span { bank } else { area })
}

// `shown` are the main map's areas, and `others` the banks below it. The caption goes underneath.
pub fn draw(inset: Inset, shown: [Area], others: [Area], scale: Scale, origin: Point) -> Html {
  areas = areas_around(inset, shown, others)
  area = areas.first_where(
    each_area => each_area.name == inset.bank and each_area.span.has(inset.span.first)
  ) else panic("the inset was chosen from these areas")
  cells = cells_around(inset.span)
  view = View { cells, origin: Point { x: 0, y: 0 }, zoom: side / cells.width }

  var paint: Html = "", lines: Html = "", marks: Html = ""
  for near in areas {
    regions = near.regions.filter(region => shapes.bounds(region.span).overlaps(cells))
    bytes = near.bytes.filter(byte => cells.contains(shapes.square_at(byte.address, 1)))
    marked = near.marks.filter(span => shapes.bounds(span).overlaps(cells))
    paint.add(layers.grounds(view, regions))
    paint.add(layers.cells(view, bytes, scale))
    lines.add(layers.outlines(view, near, regions))
    marks.add(layers.marks(view, near, marked))
  }

  surroundings = "M0 0H{side}V{side}H0Z" + view.path(inset.span)
  Point { x, y } = origin
  """
    <g class='inset'><svg x='{x}' y='{y}' width='{side}' height='{side}'>
    <rect width='{side}' height='{side}' fill='{style.untouched_color}'/>
    {paint}
    <path class='veil' d='{surroundings}'/>
    {layers.thread(view, inset.span, 1)}{low_bytes(view, area.bytes_in(inset.span), scale)}
    {lines}{marks}</svg>
    <rect class='frame' x='{x}' y='{y}' width='{side}' height='{side}'/>
    {caption(inset, area, Point { x, y: y + side })}</g>

    """
}

// Writes the last two digits of its address in each touched cell, if they fit.
fn low_bytes(view: View, bytes: [Byte], scale: Scale) -> Html {
  var html: Html = ""
  if view.zoom < 20 { return html }
  font_size = view.zoom / 4 + 5
  for byte in bytes {
    if not byte.usage.is_touched() { continue }
    Point { x, y } = view.pixels(shapes.square_at(byte.address, 1)).center()
    tone = if scale.level_of(byte.usage.counts.total()) < 3 { "light" } else { "dark" }
    digits = curve.hex(byte.address)[2..]
    html.add(
      "<text class='{tone}' x='{x}' y='{y + font_size / 3}' font-size='{font_size}'>{digits}</text>\n"
    )
  }

  html
}

fn caption(inset: Inset, area: Area, top: Point) -> Html {
  Point { x, y } = top
  counts = area.counts_in(inset.span)
  place = "{area.name} {inset.span.label()}, {inset.span.size().with_noun("byte")}"
  numbers = "R {counts.reads.with_commas()} · W {counts.writes.with_commas()} · X {counts.fetches.with_commas()}"
  """
    <text class='heading' x='{x}' y='{y + 21}'><tspan fill='{inset.ink.edge()}'>{inset.letter} {inset.ink.title}</tspan></text>
    {captions.line(:plain, place, Point { x, y: y + 39 }, side)}
    {captions.line(:note, numbers, Point { x, y: y + 55 }, side)}
    """
}

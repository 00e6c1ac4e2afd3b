// Lays out the whole picture: a heading, a legend, the main map with its insets, and the other
// banks below it.
import markup
import ./areas { Area, total_counts }
import ./captions
import ./curve
import ./insets { Inset }
import ./layers { Placement, View }
import ./legend
import ./line_numbers { LineNumber }
import ./palette { Scale }
import ./panels
import ./shapes { Point, Rect }
import ./style

const margin = 40
const content_width = 1608
const gutter = 24
const bank_side = 384        // Four banks fit in a row.
const min_bank_height = 120  // Even a tiny bank needs room for labels.
const caption_height = 48

const main_view = View {
  cells: Rect { x: 0, y: 0, width: curve.side, height: curve.side },
  origin: Point { x: margin, y: 190 },
  zoom: 4,
}

// The key to shades and the insets are to the right of the main map.
const sidebar_left = main_view.frame().right() + margin

pub fn draw(title: Str, from: LineNumber, take areas: List<Area>) -> Text {
  scale = Scale.up_to(areas.map(area => busiest_count(area)).max() else 0)
  top = heading(title, from, areas)
  kinds = legend.key_to_kinds(areas, margin, main_view.frame().width)
  shades = legend.key_to_shades(scale, sidebar_left)
  chosen = insets.choose(areas)
  (shown, others) = split_banks(areas)
  enlarged = inset_grid(chosen, shown, others, scale)

  placement = Placement { view: main_view, space: main_view.frame(), names_banks: true }
  map = panels.draw(placement, shown, scale, chosen)
  (banks, bottom) = bank_rows(others, scale, chosen, main_view.frame().bottom() + margin)
  width = content_width + 2 * margin
  page: Html = """
    <svg xmlns='http://www.w3.org/2000/svg' width='{width}' height='{bottom}' viewBox='0 0 {width} {bottom}'>
    <title>{title}</title>
    {style.sheet}<rect width='{width}' height='{bottom}' fill='#0b0e17'/>
    {top}{kinds}{shades}{map_caption(shown)}{map}{enlarged}{banks}</svg>

    """
  page.xml()
}

fn busiest_count(area: Area) -> Int {
  area.bytes.map(byte => byte.usage.counts.total()).max() else 0
}

fn activity(area: Area) -> Int { area.counts_in(area.span).total() }

// The main map has the fixed memory and each window's busiest bank. The rest are drawn apart.
fn split_banks(take areas: List<Area>) -> (List<Area>, List<Area>) {
  var chosen = Set<Int>(), start = 0
  for rivals in areas.chunks_by(area => area.span.first) {
    chosen.add(
      start + (rivals.find_max_by(area => activity(area)) else panic("a chunk isn't empty"))
    )
    start += rivals.size
  }

  var shown = List<Area>(), others = List<Area>()
  for index, area in take areas {
    if chosen.has(index) { shown.push(area) } else { others.push(area) }
  }

  (shown, others)
}

fn heading(title: Str, from: LineNumber, areas: [Area]) -> Html {
  top = captions.line(:title, title, Point { x: margin, y: 62 }, content_width)
  totals = captions.unclassed_line(summary(from, areas), Point { x: margin, y: 88 }, content_width)
  "{top}\n{totals}"
}

fn summary(from: LineNumber, areas: [Area]) -> Text {
  counts = total_counts(areas)
  accesses = counts.total().with_noun("access", "accesses")
  touched = areas.sum(area => area.touched_in(area.span))
  marked = areas.sum(area => area.marked_in(area.span))
  only_marked = areas.sum(area => area.bytes.size) - touched

  var text: Text = if from.position() > 1 { "From line {from.text().with_commas()}: " } else { "" }
  text.add("{accesses} ({layers.describe(counts)}) to {touched.with_noun("byte")}")
  text.add(", of which {(marked - only_marked).with_commas()} ran after being written")
  if only_marked > 0 {
    text.add("; {only_marked.with_noun("other byte")} did so before that line")
  }

  text
}

fn map_caption(shown: [Area]) -> Html {
  frame = main_view.frame()
  note = if shown.any(area => area.is_switched()) {
    "a dashed window shows its busiest bank"
  } else {
    ""
  }

  """
    <text class='heading' x='{frame.x}' y='{frame.y - 10}'>0000</text>
    <text class='note' x='{frame.center().x}' y='{frame.y - 10}' text-anchor='middle'>{note}</text>
    <text class='heading' x='{frame.right()}' y='{frame.y - 10}' text-anchor='end'>FFFF</text>

    """
}

// Two columns beside the main map.
fn inset_grid(chosen: [Inset], shown: [Area], others: [Area], scale: Scale) -> Html {
  top = main_view.origin.y
  title = if chosen.is_empty() {
    "No region is both tiny and busy"
  } else {
    "Small regions, enlarged"
  }

  var html: Html = "<text class='heading' x='{sidebar_left}' y='{top - 10}'>{title}</text>\n"
  for index, inset in chosen {
    origin = Point {
      x: sidebar_left + index % 2 * (insets.side + gutter),
      y: top + index / 2 * (insets.side + 92),
    }

    html.add(insets.draw(inset, shown, others, scale, origin))
  }

  html
}

// Returns the banks in rows from `top` down, and where the last row ends.
fn bank_rows(banks: [Area], scale: Scale, chosen: [Inset], top: Int) -> (Html, Int) {
  var html: Html = "", x = margin, y = top, bottom = top
  for index, bank in banks {
    cells = shapes.bounds(bank.span)
    zoom = (bank_side / max(cells.width, cells.height)).clamp(2, 12)
    width = max(cells.width * zoom, bank_side)
    if x + width > margin + content_width { (x, y) = (margin, bottom) }

    view = View { cells, origin: Point { x, y: y + caption_height }, zoom }
    place = "{bank.name} at {bank.span.label()}"
    counts = layers.describe(bank.counts_in(bank.span))
    html.add(captions.line(:heading, place, Point { x, y: y + 16 }, width))
    html.add(captions.line(:note, counts, Point { x, y: y + 35 }, width))
    space = Rect { ..view.frame(), width, height: max(view.frame().height, min_bank_height) }
    placement = Placement { view, space, names_banks: false }
    html.add(panels.draw(placement, banks[index..index + 1], scale, chosen))
    x += width + gutter
    bottom = max(bottom, space.bottom() + margin)
  }

  (html, bottom)
}

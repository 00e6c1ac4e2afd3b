// The two keys above the map. One says which kind each color is, and the other how many accesses
// each shade takes. Both are a row of swatches with text below it. Sizes are in pixels.
import colors { Color }
import markup
import ./areas { Area }
import ./layers
import ./palette { Ink, Scale }
import ./style

const swatch_top = 110
const swatch_height = 14

// The key to kinds has an entry for each ink, with a square for each of its shades.
const entry_width = palette.level_count * swatch_height
const max_entry_step = 152
const last_entry_room = 172  // for "written, then executed", which is wider than its swatches
const name_baseline = 142

// The key to shades has a wide gray swatch for each, and a title above them.
const shade_width = 68
const count_baseline = 140
const title_baseline = 102

// The entries start at `left`, and move closer together if they'd need more than `width`.
pub fn key_to_kinds(areas: [Area], left: Int, width: Int) -> Html {
  inks = inks_for(areas)
  step = min((width - last_entry_room) / (inks.size - 1), max_entry_step)
  var html: Html = ""
  for index, ink in inks {
    x = left + index * step
    html.add("{swatches(ink, x)}<text x='{x}' y='{name_baseline}'>{ink.title}</text>\n")
  }

  html
}

// Only a machine that's been described has registers or mirrors, so each is left out unless it
// occurs.
fn inks_for(areas: [Area]) -> List<Ink> {
  Ink.all.filter(
    ink => ink is not :registers | :mirror
      or areas.any(area => area.regions.any(region => palette.ink_for(region.kind) == ink))
  )
}

// Untouched space and mirrors have no accesses, and so no shades. Every picture that has a mirror
// has its entry, so that's where the hatching is defined.
fn swatches(ink: Ink, left: Int) -> Html {
  match ink {
    :untouched => outlined_swatch(ink, left, style.untouched_color.text())
    :mirror => "{layers.hatching()}{outlined_swatch(ink, left, "url(#mirror)")}"
    else => {
      var html: Html = ""
      for level in 0..palette.level_count {
        html.add(swatch(left + level * swatch_height, swatch_height, ink.shade(level)))
      }

      html
    }
  }
}

fn swatch(x: Int, width: Int, fill: Color) -> Html {
  "<rect x='{x}' y='{swatch_top}' width='{width}' height='{swatch_height}' fill='{fill}'/>"
}

fn outlined_swatch(ink: Ink, x: Int, fill: Str) -> Html {
  "<rect x='{x}' y='{swatch_top}' width='{entry_width}' height='{swatch_height}' fill='{fill}' stroke='{ink.edge()}'/>"
}

// Below each shade is the least number of accesses that it takes.
pub fn key_to_shades(scale: Scale, left: Int) -> Html {
  var html: Html = ""
  for level in 0..palette.level_count {
    x = left + level * shade_width
    count = compact(scale.least_count(level))
    html.add(swatch(x, shade_width, Ink.untouched.shade(level)))
    html.add("<text class='note' x='{x}' y='{count_baseline}'>{count}</text>\n")
  }

  right = left + palette.level_count * shade_width
  "{html}<text class='note' x='{right}' y='{title_baseline}' text-anchor='end'>accesses to a byte</text>\n"
}

// As in "625", "3.1k" or "5.8M".
fn compact(count: Int) -> Text {
  for (unit, letter) in [(1_000_000_000, "G"), (1_000_000, "M"), (1_000, "k")] {
    if count >= unit { return (F64(count) / F64(unit)).to_fixed(1) + letter }
  }

  "{count}"
}

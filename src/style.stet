// The picture's style sheet, and the color that it shares with the drawing code.
import colors { Color }
import markup

pub const sheet: Html = embed "style.html"

// An inset's veil fades the cells toward this color. Nothing can be interpolated into a style
// sheet, so the color is written there, and read from it when the program is built.
pub const untouched_color = fill_of("veil")

fn fill_of(class: Str) -> Color {
  (_, some(rule)) = sheet.text().cut_text(".{class} \{ fill: ") else panic("the class has no fill")
  colors.parse(rule.cut(';').0) else panic("the fill isn't a color")
}

// A cell's hue says what kind of byte it is, and its lightness says how busy it was.
import colors { Color }
import ./regions { Byte, Kind }

pub const level_count = 8
pub type Level = Int where 0 <= it < level_count

// `hue` is an angle in Oklab, in degrees.
pub table Ink | title: Str               | short_title: Str | hue: F64 | chroma: F64 {
  code        | "code"                   | "code"           | 250.0    | 0.13
  constants   | "constant table"         | "table"          | 160.0    | 0.12
  variables   | "variables"              | "variables"      | 75.0     | 0.13
  stack       | "stack-like"             | "stack"          | 305.0    | 0.16
  registers   | "registers"              | "registers"      | 112.0    | 0.15
  mirror      | "mirror"                 | "mirror"         | 198.0    | 0.07
  untouched   | "untouched"              | "untouched"      | 265.0    | 0.02
  marked      | "written, then executed" | "written+run"    | 20.0     | 0.24
}

pub table ink_for(kind: Kind) -> Ink {
  :code      => :code
  :constants => :constants
  :variables => :variables
  :stack     => :stack
  :registers => :registers
  :mirror    => :mirror
  :untouched => :untouched
}

pub fn ink_of(byte: Byte) -> Ink {
  claim (result == :marked) == byte.usage.is_marked()

  if byte.usage.is_marked() { :marked } else { ink_for(byte.kind) }
}

fn Ink.color(self, lightness: F64, saturation: F64) -> Color {
  angle = @hue.to_radians()
  colors.oklab(lightness, @chroma * saturation * angle.cos(), @chroma * saturation * angle.sin())
}

// For the untouched bytes inside a region.
pub fn Ink.ground(self) -> Color { @color(0.25, 0.25) }

// For outlines and text.
pub fn Ink.edge(self) -> Color {
  match self {
    :marked => @color(0.72, 0.9)
    :untouched => @color(0.56, 2.0)
    else => @color(0.84, 0.8)
  }
}

pub fn Ink.shade(self, level: Level) -> Color {
  heat = F64(level) / F64(level_count - 1)

  // A mark has to stand out even if its byte ran only once.
  if self == :marked { return @color(0.55 + 0.2 * heat, 0.9) }
  @color(0.41 + 0.54 * heat, 0.55 + 2.0 * heat * (1.0 - heat))
}

// Each level takes `ratio` times the accesses of the one below. The whole picture has one scale, so
// that banks can be compared.
pub type Scale { ratio: Int }

pub fn Scale.up_to(busiest: Int) -> Scale {
  var ratio = 2
  while ratio.pow(level_count) <= busiest { ratio += 1 }
  Scale { ratio }
}

pub fn Scale.least_count(self, level: Level) -> Int { @ratio.pow(level) }

pub fn Scale.level_of(self, count: Int) -> Level {
  var level = 0
  while level < level_count - 1 and @least_count(level + 1) <= count { level += 1 }
  level
}

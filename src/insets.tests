import ./curve { Address }
import ./helpers { sweep, trace_of }
import ./survey

fn chosen_from(lines: Str) -> List<Text> {
  choose(survey.areas_of(trace_of(lines)))
    .map(inset => "{inset.letter} {inset.bank} {inset.span.label()} {inset.ink.name}")
}

test "an inset is for a region that's both tiny and busy" {
  tiny_and_busy = sweep("R", 0x1000, 128).repeat(5)
  large_and_busy = sweep("R", 0x2000, 129).repeat(5)
  tiny_and_quiet = sweep("R", 0x3000, 128)
  expect chosen_from(tiny_and_busy + large_and_busy + tiny_and_quiet)
    == ["A fixed 1000-107F constants"]
  expect chosen_from("") == []
}

test "a region that's just as busy as the average byte is busy enough" {
  expect chosen_from("R 0; W 100; W 100; X 200; X 200; X 200")
    == ["A fixed 0100 variables", "B fixed 0200 code"]
}

test "a quiet mark gets an inset before busier regions, and only one" {
  busy = List.filled_by(8, i => sweep("R", 0x1000 * (i + 1), 1).repeat(100 + i)).join("")
  chosen = chosen_from(busy + "W 10; X 10")
  expect chosen.size == 6
  expect chosen[..2] == ["A fixed 0010 marked", "B fixed 4000 constants"]
  expect chosen_from("W 10; X 10") == ["A fixed 0010 marked"]
}

test "an inset has room for the whole of any tiny span" (first: Address, extra: u8) {
  span = Span { first, last: min(first + Int(extra) % max_tiny_size, curve.last_address) }
  expect cells_around(span).contains(shapes.bounds(span))
}

test "the largest tiny span fits wherever it starts" {
  for last in max_tiny_size - 1..=curve.last_address {
    span = Span { first: last - max_tiny_size + 1, last }
    expect cells_around(span).contains(shapes.bounds(span))
  }
}

test "an inset shows its own bank of a window and no other" {
  areas = survey.areas_of(trace_of("window a 0 FF; bank a 0; R 10; bank a 1; W 11; X 11"))
  shown = areas.filter(area => area.name != "a:1")
  others = areas.filter(area => area.name == "a:1")
  drawn = draw(choose(areas)[0], shown, others, Scale.up_to(2), Point { x: 0, y: 0 }).into_text()
  expect drawn.contains("<title>a:1 0011 written, then executed: 0 reads, 1 write, 1 fetch</title>")
    and drawn.contains(">11<")
  expect not drawn.contains("a:0") and not drawn.contains(Ink.constants.shade(0).text())
}

test "a caption with a long window name is squeezed to the inset's width" {
  areas = survey.areas_of(
    trace_of("window cartridge_save_ram 0 FFFF; bank cartridge_save_ram 12; {sweep("R", 0, 128)}")
  )
  drawn = draw(choose(areas)[0], areas, [], Scale.up_to(2), Point { x: 0, y: 0 }).into_text()
  caption = drawn.lines().first_where(line => line.contains("128 bytes")) else ""
  expect caption.contains("textLength='{side}'")
}

test "a mark that crosses a declared edge gets one inset, and its regions get none" {
  expect chosen_from("stack 100 1FF; W 1FF; W 200; X 1FF; X 200") == ["A fixed 01FF-0200 marked"]
}

test "a tiny mirror gets no inset, even if nothing is busier" {
  expect chosen_from("mirror 8 F of 0 7") == []
}

test "a busy region gets an inset even if it has gaps" {
  expect chosen_from("W 10; W 12;".repeat(1000)) == ["A fixed 0010-0012 variables"]
  expect chosen_from("W 10; W 1F;".repeat(10) + "W 300;".repeat(3) + sweep("R", 0x8000, 8))
    == ["A fixed 0010-001F variables", "B fixed 0300 variables"]
}

test "untouched bytes count toward a region's size" {
  expect chosen_from("R 1000; R 107F") == ["A fixed 1000-107F constants"]
  expect chosen_from("R 1000; R 1080") == []
}

// A touched byte, and the untouched ones after it.
data Touch { accesses: Few, gap: Few }
type Few = Int where 0 <= it <= 7

test "a tiny table or mark gets an inset by its touched bytes, wherever they lie in it" (
  drawn: List<(Touch, List<Touch>)>,
  is_marked: Bool,
) {
  // There are insets enough for all. A mark is made at the start, which isn't counted.
  blocks = drawn.first_items(3).map(((first, more)) => [first] + more.first_items(15))
  var start_up = "", play = "", spans = List<Span>()
  for index, block in blocks {
    first = 0x1000 * (index + 1)
    var next = first, last = first
    for touch in block {
      play.add(sweep("R", next, 1).repeat(touch.accesses + 1))
      (last, next) = (next, next + 1 + touch.gap)
    }

    spans.push(Span { first, last })
    if is_marked { start_up.add(sweep("WX", first, last - first + 1)) }
  }

  // These are the three busiest marks, so the others have to earn their insets.
  for first in [0x8000, 0x9000, 0xA000] { play.add(sweep("WX", first, 128)) }

  chosen = choose(survey.areas_of(trace_of(start_up + play, from: start_up.count(";") + 1)))
  touched = 3 * 128 + blocks.sum(block => block.size)
  for index, block in blocks {
    is_busy = block.sum(touch => touch.accesses + 1) * touched >= play.count(";") * block.size
    inks = chosen.filter(inset => inset.span == spans[index]).map(inset => inset.ink.name)
    expect inks.join(" ")
      == if not is_busy { "" } else if is_marked { "marked" } else { "constants" }
  }
}

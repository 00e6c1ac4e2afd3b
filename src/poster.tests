import ./curve { Address }
import ./helpers { sweep, trace_of }
import ./survey

fn picture_of(lines: Str, title: Str = "A game", from: Str = "1") -> Text {
  line = LineNumber.read(from) else panic("that's no line")
  draw(title, line, survey.areas_of(trace_of(lines, line.position())))
}

const two_banks =
  "window rom 8000 BFFF; bank rom 0; W 8000; X 8000; bank rom 1; R 8000; R 8000; R 8000"

test "the busiest bank is on the map, and the other has a panel with its own mark" {
  panels = picture_of(two_banks).split_text("<g class='panel'>").list()
  [_, map_and_insets, bank] = panels else panic("there are two panels")
  (map, _) = map_and_insets.cut_text("<g class='inset'>")
  expect map.contains("<title>rom:1 8000 constant table: 3 reads, 0 writes, 0 fetches</title>")
  expect not map.contains("<title>rom:0") and not map.contains("class='mark'")
  expect bank.contains(
    "<title>rom:0 8000 written, then executed: 0 reads, 1 write, 1 fetch</title>"
  )
  expect not bank.contains("<title>rom:1")
}

test "the heading has the trace's totals" {
  expect picture_of(two_banks).contains(
    "5 accesses (3 reads, 1 write, 1 fetch) to 2 bytes, of which 1 ran after being written"
  )
}

test "pointing at code that's all marked shows its counts" {
  on_top = picture_of("W 10; X 10; X 10").split_text("<title>").last() else ""
  expect on_top.starts_with("fixed 0010 written, then executed: 0 reads, 1 write, 2 fetches<")
}

test "an empty trace is one untouched region" { expect picture_of("").count("class='region'") == 1 }

test "a title can't add markup" { expect not picture_of("", "<script>&").contains("<script>") }

test "an inset's letter is on its region's label" {
  picture = picture_of("W 10; X 10")
  expect picture.contains(">A written+run<") and picture.contains(">A written, then executed<")
}

test "an inset's letter isn't on the same addresses in another bank" {
  picture = picture_of("window w 0 FFF; bank w 0; R 10; R 10; R 10; bank w 1; W 10")
  expect picture.contains(">A table<") and not picture.contains(">A variables<")
}

test "an inset at a window's edge shows what the map has across it" {
  picture = picture_of("window w 8000 BFFF; bank w 0; X 8000; W 7FFF; W 7FFF; W 7FFF")
  [_, inset] = picture.split_text("<g class='inset'>").list() else panic("there's one inset")
  expect inset.contains("<title>fixed 7FFF variables") and inset.contains("<title>w:0 8000 code")
}

test "in a small panel, two labels don't wall in a third" {
  busiest = "bank w 0;" + "R CB40;".repeat(6)
  picture = picture_of(
    "window w CB40 CB7B; rom CB5E CBA0; {busiest} bank w 1; R CB46; R CB6B; R CB6F; W CB73; W CB75"
  )
  expect picture.contains(">CB46<") and not picture.contains("without a label")
}

test "a window of any shape can be drawn, with a mark in each bank" (
  one: Address,
  other: Address,
  banks: u8,
) {
  var lines = "window w {min(one, other).hex(4)} {max(one, other).hex(4)}"
  count = Int(banks) % 4
  for number in 0..count {
    lines.add("; bank w {number}; W {one.hex(4)}; X {one.hex(4)}; R {other.hex(4)}")
  }

  picture = picture_of(lines)
  expect picture.count("class='panel'") == max(count, 1)
  for number in 0..count {
    expect picture.contains("<title>w:{number} {curve.hex(one)} written, then executed")
  }
}

test "the legend has registers only if there are some" {
  expect picture_of("io 10 1F; R 10").contains("y='142'>registers<")
  expect not picture_of("io 10 1F; X 10; W 20").contains("registers")
}

test "an inset's letter is on the map even if its code is part of a larger mark" {
  program = sweep("WX", 0x1FF, 200)
  picture = picture_of("stack 100 1FF; {program}")
  expect picture.count(">A code<") == 2  // in the inset's caption, and in a label
}

test "a mirror is hatched, names its target, and is in the legend only if there is one" {
  picture = picture_of("mirror 0800 1FFF of 0000 07FF")
  expect picture.contains(
    "<title>fixed 0800-1FFF mirror of 0000-07FF: 0 reads, 0 writes, 0 fetches<"
  )
  expect picture.contains(">mirror of 0000-07FF<") and picture.contains("y='142'>mirror<")
  expect picture.count("<pattern id='mirror'") == 1 and picture.count("url(#mirror)") == 2
  expect not picture_of("rom 0 FF; W 0").contains("mirror")
}

test "the heading begins with the first line that's counted, unless that's 1" {
  expect picture_of("R 0").contains("y='88'>1 access (")
  expect picture_of("W 0; R 0", from: "2").contains(
    "y='88'>From line 2: 1 access (1 read, 0 writes, 0 fetches) to 1 byte, of which 0 ran after being written<"
  )
  expect picture_of("R 0", from: "02051").contains("y='88'>From line 2,051: 0 accesses (")
}

test "a line's number that's too long for the heading is squeezed" {
  expect picture_of("", from: "9".repeat(300)).contains(
    "y='88' textLength='1608' lengthAdjust='spacingAndGlyphs'>From line {"999,".repeat(99)}999: 0 "
  )
}

test "a mark with no counted access is drawn and labeled, with no shade and no inset" {
  picture = picture_of("W 10; X 10", from: "3")
  expect picture.contains("<title>fixed 0010 written, then executed: 0 reads, 0 writes, 0 fetches<")
  expect picture.contains("class='ring'") and picture.contains(">written+run<")
  expect picture.contains(
    "of which 0 ran after being written; 1 other byte did so before that line<"
  )
  expect not picture.contains("class='cells'") and not picture.contains("class='inset'")
}

test "variables where code once ran have a label beside the mark's" {
  picture = picture_of("W 10; X 10; W 10", from: "3")
  expect picture.contains(">A written+run<") and picture.contains(">variables<")
}

test "a mark's label does for its code, even if some of that isn't run again" {
  picture = picture_of("W 810; W 811; W 812; X 811; X 810; X 812", from: "5")
  expect picture.contains(">A written+run<") and picture.count("class='plate'") == 1
  expect not picture.contains("without a label")
}

import ./curve { Address }
import ./helpers { sweep, trace_of }
import ./layers { Placement, View }
import ./subjects { subjects_of }
import ./survey

const view = View {
  cells: Rect { x: 0, y: 0, width: 256, height: 256 },
  origin: Point { x: 0, y: 0 },
  zoom: 4,
}

pub const placement = Placement { view, space: view.frame(), names_banks: false }

fn arranged(lines: Str) -> (List<Label>, Int) {
  arrange(subjects_of(placement, survey.areas_of(trace_of(lines)), []), view.frame())
}

test "a large region is labeled inside, and a small one or a mark by a leader" {
  (labels, missed) = arranged(sweep("R", 0x8000, 0x1000) + "W 0; W FFFF; X FFFF")
  used = labels.filter(label => label.subject.ink != :untouched)
  expect used.map(label => "{label.subject.title} {label.subject.range} {label.leader is not none}")
    == ["table 8000-8FFF false", "written+run FFFF true", "variables 0000 true"]
  expect missed == 0
}

test "a program that's loaded into RAM and run there is labeled" {
  (labels, missed) = arranged(sweep("WX", 0x8000, 0x4000))
  used = labels.filter(label => label.subject.ink != :untouched)
  expect used.map(label => "{label.subject.title} {label.subject.range}")
    == ["written+run 8000-BFFF"]
  expect missed == 0
}

test "labels stay on the map and off each other, and each region has one or is counted" (
  addresses: List<Address>,
) {
  lines = addresses.map(address => "W {address.hex(4)}").join(";")
  (labels, missed) = arranged(lines)
  for i, label in labels {
    expect view.frame().contains(label.box)
    expect not labels[..i].any(other => other.box.overlaps(label.box))
  }

  regions = survey.areas_of(trace_of(lines))[0].regions.count(region => region.kind != :untouched)
  expect labels.count(label => label.subject.ink != :untouched) + missed == regions
}

test "where there's room for more, forty labels get a leader" {
  (labels, missed) = arranged(sweep("W", 0, 45, step: 1400))
  expect (labels.count(label => label.leader is not none), missed) == (40, 5)
}

test "no leader crosses another label or another leader" (start: Address, gaps: List<u8>) {
  var lines = "", address = start % 0xF000
  for gap in gaps.first_items(max_leaders) {
    size = 1 + Int(gap % 8)
    lines.add(sweep(if gap % 3 == 0 { "R" } else { "X" }, address, size))
    address += size + gap % 64
  }

  (labels, _) = arranged(lines)
  for i, label in labels {
    leader = label.leader else continue
    for j, other in labels {
      expect i == j or not leader.touches(other.box)
      expect i == j or not (other.leader is some(other_leader) and leader.meets(other_leader))
    }
  }
}

test "a mark and the code around it both get labels, whichever is in the other's way" {
  (first, size) = each((0x8800, 1), (0x8000, 0x400))
  code_size = if size == 1 { 0x1000 } else { size + 1 }
  (labels, missed) = arranged(sweep("W", first, size) + sweep("X", 0x8000, code_size))
  expect labels.count(label => label.subject.ink != :untouched) == 2 and missed == 0
}

test "quiet registers are labeled after marks, and before busier regions" {
  busy = sweep("WWW", 0, 45, step: 1400)
  (labels, _) = arranged("io 8000 8007; {busy} R 8000; W F000; X F000")
  expect labels[..3].map(label => label.subject.title) == ["written+run", "registers", "variables"]
}

// An unrolled loop that patches one operand in every five bytes.
fn patches(count: Int) -> Text {
  sweep("W", 0x4001, count, step: 5) + sweep("X", 0x4000, 5 * count)
}

// The writes to each of some bytes that are 128 pixels apart, and far from the patches. Every eight
// are busier than the eight before.
fn lone_writes(count: Int) -> List<Text> {
  List.filled_by(count, i => sweep("W", 0x80AA + 0x400 * i, 1).repeat(1 + i / 8))
}

test "with a hundred patches, no label is under a ring" {
  (labels, missed) = arranged(patches(100))
  for i in 0..100 {
    middle = view.pixels(shapes.square_at(0x4001 + 5 * i, 1)).center()
    expect labels.all(label => label.box.nearest_to(middle).squared_distance(middle) > 12 * 12)
  }

  drawn = labels.count(label => label.subject.ink != :untouched)
  expect drawn > 0 and drawn + missed == 101
}

test "forty patches leave labels for the rest of the map" {
  (labels, _) = arranged(patches(40) + "W 0010;" + sweep("X", 0xC000, 0x31) + "R F000")
  ranges = labels.filter(label => label.leader is not none).map(label => label.subject.range)
  expect ranges.has("0010") and ranges.has("C000-C030") and ranges.has("F000")
}

test "whatever crowd there is, regions with room get the labels that are left, busiest first" (
  count: u8,
  has_marks: Bool,
  lone: u8,
) {
  // The crowd is busier than the lone bytes.
  size = 2 * Int(count)
  pairs = sweep("R", 0x4000, size, step: 2) + sweep("X", 0x4001, size, step: 2)
  crowd = if has_marks { patches(size) } else { pairs }
  writes = lone_writes(Int(lone) % 33)
  (labels, _) = arranged(crowd.repeat(5) + writes.join(""))

  beside = labels.filter(label => label.leader is not none).map(label => label.subject)
  variables = beside.filter(subject => subject.ink == :variables)
  left = max_leaders - (beside.size - variables.size)
  busiest = writes.map(lines => lines.count(";")).sorted().last_items(left)
  expect variables.map(subject => subject.accesses).sorted() == busiest
}

test "after a crowd, the last few labels are arranged so as not to wall each other in" {
  (labels, _) = arranged(patches(100) + "R 22; X B0; W D4")
  ranges = labels.map(label => label.subject.range)
  expect ranges.has("0022") and ranges.has("00B0") and ranges.has("00D4")
}

test "code that's too full of marks for a label doesn't keep others out of the space beside it" {
  // The code reaches all four sides of the map.
  writes = sweep("W", 0x1001, 0x7000, step: 2)
  (labels, _) = arranged(writes + sweep("X", 0x1000, 0xE000) + "W 0200")
  expect labels.any(label => label.subject.range == "0200")
}

test "keeping labels further out, for the sake of a few patches, costs no other region its label" {
  (count, lone) = each((14, 11), (18, 32), (22, 32), (24, 32), (26, 32))
  writes = lone_writes(lone)
  (labels, _) = arranged(patches(count).repeat(5) + writes.join(""))
  others = labels.count(label => label.leader is not none and label.subject.ink != :variables)
  expect labels.count(label => label.subject.ink == :variables) == min(lone, max_leaders - others)
}

test "the first forty labels keep off a region that comes after them" {
  (labels, _) = arranged(patches(36).repeat(5) + lone_writes(4).join(""))
  expect labels.count(label => label.subject.ink == :variables) == 4
}

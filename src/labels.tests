import ./curve { Address }
import ./helpers { trace_of }

const view = View {
  cells: Rect { x: 0, y: 0, width: 256, height: 256 },
  origin: Point { x: 0, y: 0 },
  zoom: 4,
}

const placement = Placement { view, space: view.frame(), names_banks: false }

fn arranged(lines: Str) -> (List<Label>, Int) {
  arrange(subjects_of(placement, survey.areas_of(trace_of(lines)), []), view.frame())
}

test "a large region is labeled inside, and a small one or a mark by a line" {
  table_reads = List.filled_by(4096, i => "R {(0x8000 + i).hex(4)}").join(";")
  (labels, missed) = arranged("{table_reads}; W 0; W FFFF; X FFFF")
  used = labels.filter(label => label.subject.ink != :untouched)
  expect used.map(label => "{label.subject.title} {label.subject.range} {label.has_line}")
    == ["table 8000-8FFF false", "written+run FFFF true", "variables 0000 true"]
  expect missed == 0
}

test "a program that's loaded into RAM and run there is labeled" {
  program = List.filled_by(0x4000, i => "W {(0x8000 + i).hex(4)}; X {(0x8000 + i).hex(4)}")
  (labels, missed) = arranged(program.join(";"))
  used = labels.filter(label => label.subject.ink != :untouched)
  expect used.map(label => "{label.subject.title} {label.subject.range}")
    == ["written+run 8000-BFFF"]
  expect missed == 0
}

test "labels stay on the map and off each other, and each region has one or is counted" (
  addresses: List<Address>,
) {
  lines = addresses.map(address => "W {address.hex(4)}").join(";")
  (labels, missed) = arranged(lines)
  for i, label in labels {
    expect view.frame().contains(label.box)
    expect not labels[..i].any(other => other.box.overlaps(label.box))
  }

  regions = survey.areas_of(trace_of(lines))[0].regions.count(region => region.kind != :untouched)
  expect labels.count(label => label.subject.ink != :untouched) + missed == regions
}

test "where there's room for more, forty labels get a line" {
  (labels, missed) = arranged(List.filled_by(45, i => "W {(i * 1400).hex(4)}").join(";"))
  expect (labels.count(label => label.has_line), missed) == (40, 5)
}

test "in a crowd the mark is still labeled, and a note counts the rest" {
  crowd = List.filled_by(
    200,
    i => "R {(2 * i).hex(4)}; R {(2 * i).hex(4)}; R {(2 * i).hex(4)}; X {(2 * i + 1).hex(4)}",
  )
  areas = survey.areas_of(trace_of(crowd.join(";") + "; W 190; X 190"))
  drawn = draw(placement, areas, []).into_text()
  expect drawn.contains(">written+run<") and drawn.contains("without a label")
}

test "a region or a mark of up to four bytes has a line, but no pin" {
  size = each(1..=5)
  letters = each("R", "WX")
  lines = letters.char_list().flat_map(letter => List.filled_by(size, i => "{letter} 500{i}"))
  drawn = draw(placement, survey.areas_of(trace_of(lines.join(";"))), []).into_text()
  expect drawn.count("class='leader'") == 1
  expect drawn.count("class='pin'") == if size == 5 { 1 } else { 0 }
}

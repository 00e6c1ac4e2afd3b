// The map's numbers as text.
import io
import unicode
import ./areas { Area, total_counts }
import ./curve

// A row for each region, and then each run of bytes that were written and later executed.
pub fn region_table(areas: [Area]) -> Text {
  var rows: List<List<Text>> = [
    ["bank", "addresses", "kind", "bytes", "reads", "writes", "fetches"],
  ]
  var marks = ""
  for area in areas {
    for region in area.regions {
      counts = area.counts_in(region.span)
      numbers = [region.span.size(), counts.reads, counts.writes, counts.fetches]
      rows.push([area.name, region.span.label(), region.kind.name] + numbers.map(n => "{n}"))
    }

    for span in area.marks {
      marks.add("written, then executed: {area.name} {span.label()}\n")
    }
  }

  total = total_counts(areas)
  rows.push(["total", "", "", "", "{total.reads}", "{total.writes}", "{total.fetches}"])
  unicode.format_table(rows, [:left, :left, :left, :right, :right, :right, :right]) + marks
}

// CSV with a row for each byte that was touched or is marked.
pub fn write_cells(areas: [Area], add: fn([u8]) fails io.Error) {
  add("bank,address,x,y,kind,reads,writes,fetches,written_then_executed\n")
  for area in areas {
    for byte in area.bytes {
      cell = curve.cell_of(byte.address)
      counts = byte.usage.counts
      add("{area.name},{curve.hex(byte.address)},{cell.x},{cell.y},{byte.kind.name},")
      add("{counts.reads},{counts.writes},{counts.fetches},{byte.usage.is_marked()}\n")
    }
  }
}

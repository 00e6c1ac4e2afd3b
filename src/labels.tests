import ./arrangement { placement }
import ./helpers { sweep, trace_of }
import ./survey

test "in a crowd the mark is still labeled, and a note counts the rest" {
  crowd = sweep("RRR", 0, 200, step: 2) + sweep("X", 1, 200, step: 2)
  areas = survey.areas_of(trace_of(crowd + "W 190; X 190"))
  drawn = draw(placement, areas, []).into_text()
  expect drawn.contains(">written+run<") and drawn.contains("without a label")
}

test "a region or a mark of up to four bytes has a leader, but no pin" {
  size = each(1..=5)
  lines = sweep(each("R", "WX"), 0x5000, size)
  drawn = draw(placement, survey.areas_of(trace_of(lines)), []).into_text()
  expect drawn.count("class='leader'") == 1
  expect drawn.count("class='pin'") == if size == 5 { 1 } else { 0 }
}

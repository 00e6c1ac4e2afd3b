import ./helpers { trace_of }
import ./survey

const view = View {
  cells: Rect { x: 0, y: 0, width: 256, height: 256 },
  origin: Point { x: 10, y: 20 },
  zoom: 4,
}

test "a path is in the view's pixels" {
  expect view.path(Span { first: 0, last: 2 }) == "M10 20H18V28H14V24H10Z"
}

test "neighbors with the same shade share a shape, and a busier byte is painted apart" {
  area = survey.areas_of(trace_of("R 0; R 1; R 2; R 2; R 4"))[0]
  expect cells(view, area.bytes, Scale.up_to(2)).text().lines() == [
    "<path class='cells' fill='{Ink.constants.shade(0)}' d='M10 20H18V24H10ZM10 28H14V32H10Z'/>",
    "<path class='cells' fill='{Ink.constants.shade(1)}' d='M14 24H18V28H14Z'/>",
  ]
}

test "a single marked byte gets an outline and a ring" {
  area = survey.areas_of(trace_of("X 0; W 1; X 1; X 2"))[0]
  drawn = marks(view, area, area.marks).into_text()
  expect drawn.contains(
    "d='M14 20H18V24H14Z'><title>fixed 0001 written, then executed: 0 reads, 1 write, 1 fetch</title>"
  )
  expect drawn.contains("cx='16' cy='22'")
}

test "a marked byte that wasn't touched isn't painted, and parts its neighbors" {
  area = survey.areas_of(trace_of("W 0; W 1; W 2; X 1; X 0; X 2", from: 5))[0]
  expect (area.marked_in(area.span), area.touched_in(area.span)) == (3, 2)
  expect cells(view, area.bytes, Scale.up_to(2)).text().lines()
    == ["<path class='cells' fill='{Ink.marked.shade(0)}' d='M10 20H14V24H10ZM14 24H18V28H14Z'/>"]
}

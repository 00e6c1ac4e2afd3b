// The shape that a span of addresses makes on the curve, measured in cells.
import ./curve { Cell, Coordinate, Span }

pub data Point { x: Int, y: Int }
pub data Rect { x: Int, y: Int, width: Int, height: Int }
pub data Segment { from: Point, to: Point }

pub fn Point.squared_distance(self, other: Point) -> Int {
  (@x - other.x).pow(2) + (@y - other.y).pow(2)
}

pub fn Rect.right(self) -> Int { @x + @width }
pub fn Rect.bottom(self) -> Int { @y + @height }
pub fn Rect.center(self) -> Point { Point { x: @x + @width / 2, y: @y + @height / 2 } }

pub fn Rect.contains(self, other: Rect) -> Bool {
  @x <= other.x and other.right() <= @right() and @y <= other.y and other.bottom() <= @bottom()
}

pub fn Rect.overlaps(self, other: Rect) -> Bool {
  @x < other.right() and other.x < @right() and @y < other.bottom() and other.y < @bottom()
}

pub fn Rect.grown(self, margin: Int) -> Rect {
  Rect { x: @x - margin, y: @y - margin, width: @width + 2 * margin, height: @height + 2 * margin }
}

pub fn Rect.corners(self) -> [Point; 4] {
  [
    Point { x: @x, y: @y },
    Point { x: @right(), y: @y },
    Point { x: @x, y: @bottom() },
    Point { x: @right(), y: @bottom() },
  ]
}

// The point in the rectangle, or on its border, that's nearest to this one.
pub fn Rect.nearest_to(self, point: Point) -> Point {
  Point { x: point.x.clamp(@x, @right()), y: point.y.clamp(@y, @bottom()) }
}

fn Rect.joined(self, other: Rect) -> Rect {
  x = min(@x, other.x)
  y = min(@y, other.y)
  Rect { x, y, width: max(@right(), other.right()) - x, height: max(@bottom(), other.bottom()) - y }
}

pub fn Point.box(self) -> Rect { Rect { x: @x, y: @y, width: 0, height: 0 } }

pub fn Segment.box(self) -> Rect { @from.box().joined(@to.box()) }

// Whether the points are all on one side of the segment's line, with none on it.
fn Segment.passes_by(self, points: [Point]) -> Bool {
  points.all(point => @side_of(point) < 0) or points.all(point => @side_of(point) > 0)
}

fn Segment.side_of(self, point: Point) -> Int {
  (@to.x - @from.x) * (point.y - @from.y) - (@to.y - @from.y) * (point.x - @from.x)
}

// Whether any point of the segment is in the rectangle, or on its border.
pub fn Segment.touches(self, rect: Rect) -> Bool {
  rect.grown(1).overlaps(@box()) and not @passes_by(rect.corners())
}

// Whether the two have any point in common.
pub fn Segment.meets(self, other: Segment) -> Bool {
  @box().grown(1).overlaps(other.box())
    and not @passes_by([other.from, other.to])
    and not other.passes_by([@from, @to])
}

// The aligned square with this side, a power of two, that holds the address.
pub fn square_at(address: curve.Address, side: Int) -> Rect {
  cell = curve.cell_of(address)
  Rect { x: cell.x / side * side, y: cell.y / side * side, width: side, height: side }
}

// The fewest aligned squares that make up the span. The curve fills each before it leaves it.
pub fn squares(span: Span) -> List<Rect> {
  var found = List<Rect>(), next: Int = span.first
  while next <= span.last {
    var side = curve.side
    while next % (side * side) != 0 or not span.has(next + side * side - 1) { side /= 2 }
    found.push(square_at(next, side))
    next += side * side
  }

  found
}

pub fn bounds(span: Span) -> Rect {
  parts = squares(span)
  var whole = parts[0]
  for part in parts { whole = whole.joined(part) }
  whole
}

// A large rectangle inside the span, for its label. It's one square, or several in a row.
pub fn room_in(span: Span) -> Rect {
  parts = squares(span).sorted_by(part => part.x)
  var best = parts[0]
  for start in parts {
    var row = start
    for part in parts {
      if (part.x, part.y, part.height) == (row.right(), row.y, row.height) {
        row = row.joined(part)
      }
    }

    if (row.width * row.height, row.width) > (best.width * best.height, best.width) { best = row }
  }

  best
}

// The corners of the span's border, clockwise. One loop is enough, since a span has no holes: the
// addresses before it and after it each stay joined to a corner of the map.
pub fn outline(span: Span) -> List<Point> {
  top = squares(span).min_by(part => (part.y, part.x)) else panic("a span isn't empty")
  start = Point { x: top.x, y: top.y }

  // Walks along the cells' edges, keeping the span on the right.
  var corners: List<Point> = [start], at = start, dx = 1, dy = 0
  loop {
    at = Point { x: at.x + dx, y: at.y + dy }
    if at == start { return corners }
    if not has_cell_toward(span, at, dx - dy, dy + dx) {
      (dx, dy) = (-dy, dx)
      corners.push(at)
    } else if has_cell_toward(span, at, dx + dy, dy - dx) {
      (dx, dy) = (dy, -dx)
      corners.push(at)
    }
  }
}

// Whether the span has the cell that lies diagonally from a corner. `dx` and `dy` are 1 or -1.
fn has_cell_toward(span: Span, corner: Point, dx: Int, dy: Int) -> Bool {
  x = Coordinate.of(corner.x + min(dx, 0)) else return false
  y = Coordinate.of(corner.y + min(dy, 0)) else return false
  span.has(curve.address_at(Cell { x, y }))
}

// The Hilbert curve that folds the console's 65,536 addresses into a square of 256 by 256 cells.
// It starts in the top left corner and ends in the top right one.

pub const side = 256
pub const last_address = 0xFFFF

pub type Address = Int where 0 <= it <= last_address
pub type Coordinate = Int where 0 <= it < side

// x grows to the right, and y grows downward.
pub data Cell { x: Coordinate, y: Coordinate }

pub fn cell_of(address: Address) -> Cell {
  var cell = Cell { x: 0, y: 0 }
  for level in 0..8 { cell = fold(cell, (address >> (2 * level)) & 3, 1 << level) }
  cell
}

// Moves a cell of a square with this side into one quadrant of a square that's twice as wide. The
// first and last quadrants are mirrored along a diagonal, so that the four curves join up.
fn fold(cell: Cell, quadrant: Int, size: Int) -> Cell {
  match quadrant {
    0 => Cell { x: cell.y, y: cell.x }
    1 => Cell { x: cell.x, y: cell.y + size }
    2 => Cell { x: cell.x + size, y: cell.y + size }
    else => Cell { x: 2 * size - 1 - cell.y, y: size - 1 - cell.x }
  }
}

// Undoes the folds of `cell_of`, from the largest square inward.
pub fn address_at(cell: Cell) -> Address {
  var inner = cell, address = 0
  for depth in 0..8 {
    size = 128 >> depth
    quadrant = quadrant_of(inner, size)
    inner = unfold_quadrant(inner, quadrant, size)
    address = (address << 2) | quadrant
  }

  address
}

fn quadrant_of(cell: Cell, size: Int) -> Int {
  if cell.x < size {
    if cell.y < size { 0 } else { 1 }
  } else if cell.y < size {
    3
  } else {
    2
  }
}

fn unfold_quadrant(cell: Cell, quadrant: Int, size: Int) -> Cell {
  match quadrant {
    0 => Cell { x: cell.y, y: cell.x }
    1 => Cell { x: cell.x, y: cell.y - size }
    2 => Cell { x: cell.x - size, y: cell.y - size }
    else => Cell { x: size - 1 - cell.y, y: 2 * size - 1 - cell.x }
  }
}

pub proof fn no_two_addresses_share_a_cell(address: Address) {
  claim address_at(cell_of(address)) == address by bits
}

pub proof fn every_cell_has_an_address(cell: Cell) {
  claim cell_of(address_at(cell)) == cell by bits
}

pub proof fn neighbors_touch(address: Address) {
  require address < last_address

  spec here = cell_of(address)
  spec next = cell_of(address + 1)
  claim (here.x - next.x).abs() + (here.y - next.y).abs() == 1
}

// A run of addresses, with both ends included.
pub data Span { first: Address, last: Address } where first <= last

pub fn Span.size(self) -> Int { @last - @first + 1 }
pub fn Span.has(self, address: Int) -> Bool { @first <= address <= @last }
pub fn Span.overlaps(self, other: Span) -> Bool { @first <= other.last and other.first <= @last }
pub fn Span.contains(self, other: Span) -> Bool { @has(other.first) and @has(other.last) }

// The claims about banks and regions rest on `has` and `overlaps`, so this pins both down.
pub proof fn spans_mean_their_addresses(a: Span, b: Span, address: Address) {
  claim a.has(a.first) and a.has(a.last) and not a.has(a.first - 1) and not a.has(a.last + 1)
  claim if a.has(address) and b.has(address) { a.overlaps(b) }
  claim if a.overlaps(b) {
    a.has(max(a.first, b.first)) and b.has(max(a.first, b.first))
  }
}

// As in "8000-BFFF", or "0012" for a single address.
pub fn Span.label(self) -> Text {
  if @first == @last { hex(@first) } else { "{hex(@first)}-{hex(@last)}" }
}

pub fn hex(address: Address) -> Text { address.hex(4).upper_ascii() }

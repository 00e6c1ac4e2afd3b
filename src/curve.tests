test "the curve starts and ends in the top corners" {
  expect cell_of(0) == Cell { x: 0, y: 0 }
  expect cell_of(last_address) == Cell { x: 255, y: 0 }
}

test "the first sixteen addresses make the textbook shape" {
  rows = [[0, 1, 14, 15], [3, 2, 13, 12], [4, 7, 8, 11], [5, 6, 9, 10]]
  for y, row in rows {
    for x, address in row { expect address_at(Cell { x, y }) == address }
  }
}

test "each page of 256 bytes fills a square" {
  for address in 0..=last_address {
    cell = cell_of(address)
    start = cell_of(address / 256 * 256)
    expect (cell.x / 16, cell.y / 16) == (start.x / 16, start.y / 16)
  }
}

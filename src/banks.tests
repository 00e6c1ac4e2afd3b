fn cartridge() -> Mapper {
  var mapper = Mapper {}
  mapper.add_window("rom", Span { first: 0x8000, last: 0xBFFF })
  mapper.add_window("save", Span { first: 0x6000, last: 0x7FFF })
  mapper
}

test "an address reaches the bank that its own window shows" {
  var mapper = cartridge()
  mapper.select("rom", 3)
  mapper.select("save", 1)
  names = [0x5FFF, 0x6000, 0x7FFF, 0x8000, 0xBFFF, 0xC000].map(
    address => mapper.name_of(mapper.place_of(address).bank)
  )
  expect names.join(" ") == "fixed save:1 save:1 rom:3 rom:3 fixed"
}

test "a switch changes the byte behind an address, and switching back restores it" {
  var mapper = cartridge()
  mapper.select("rom", 0)
  before = mapper.place_of(0x9000)
  mapper.select("rom", 1)
  expect mapper.place_of(0x9000) != before
  mapper.select("rom", 0)
  expect mapper.place_of(0x9000) == before
}

test "no bank is assumed" { expect cartridge().place_of(0x8000) fails :no_bank }

test "windows can't share an address or a name" {
  var mapper = cartridge()
  expect mapper.add_window("high", Span { first: 0xBFFF, last: 0xFFFF }) fails :overlap
  expect mapper.add_window("rom", Span { first: 0xC000, last: 0xFFFF }) fails :name_taken
  expect mapper.select("high", 0) fails :unknown_window
}

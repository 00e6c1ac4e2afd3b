fn in_bank(number: u64) -> Place { Place { bank: :switched(0, number), address: 0x8000 } }

fn after(steps: [(u64, Action)]) -> Tally {
  var tally = Tally {}
  for (number, action) in steps { tally.record(Access { place: in_bank(number), action }) }
  tally
}

fn is_marked_after(actions: [Action]) -> Bool {
  after(actions.map(action => (u64(0), action))).bytes[in_bank(0)].is_marked()
}

test "a byte is marked only if the write came before the fetch" {
  expect is_marked_after([:write, :fetch])
  expect is_marked_after([:fetch, :write, :read, :fetch, :write])
  expect not is_marked_after([:fetch, :write])
  expect not is_marked_after([:write, :read])
  expect not is_marked_after([:read, :fetch])
}

test "a write in one bank and a fetch in another mark nothing" {
  tally = after([(0, :write), (1, :fetch), (1, :read), (1, :read)])
  expect tally.bytes[in_bank(0)] == Usage { counts: Counts { writes: 1 }, history: :written }
  expect tally.bytes[in_bank(1)] == Usage { counts: Counts { reads: 2, fetches: 1 } }
}

test "an access that isn't counted still leads to a mark" {
  (counts_write, counts_fetch) = (each(false, true), each(false, true))
  var tally = Tally {}
  tally.record(Access { place: in_bank(0), action: :write }, counts_write)
  tally.record(Access { place: in_bank(0), action: :fetch }, counts_fetch)
  usage = tally.bytes[in_bank(0)]
  expect usage.is_marked()
  expect usage.counts == Counts { writes: Int(counts_write), fetches: Int(counts_fetch) }
}

import ./areas { total_counts }
import ./helpers { sweep, trace_of }
import ./regions { Region }
import ./tally { Action }
import ./traces { Line }

fn outline_of(lines: Str) -> Text {
  areas_of(trace_of(lines)).map(area => "{area.name} {area.span.label()}").join(", ")
}

test "areas go by address and then by bank, whatever order they came in" {
  lines = "window b 20 2F; window a 10 1F; bank b 10; R 20; bank b 5; bank b 9; R 20"
  expect outline_of(lines)
    == "fixed 0000-000F, a 0010-001F, b:9 0020-002F, b:10 0020-002F, fixed 0030-FFFF"
}

test "an empty trace, and a window over everything" {
  expect outline_of("") == "fixed 0000-FFFF"
  expect outline_of("window all 0 FFFF; bank all 0; R FFFF") == "all:0 0000-FFFF"
}

// There are few addresses and banks, so that moves collide.
type Nearby = Int where 0 <= it <= 7
type Number = Int where 0 <= it <= 2

// A nest pushes four bytes from its address on, and then pops them.
type Move = single(Action, Nearby) | nest(Nearby) | switch(is_last_window: Bool, number: Number)

// `windows` has the names of the machine's one or two windows.
fn lines_of(moves: [Move], windows: [Str] = ["w"]) -> List<Line> {
  moves.flat_map(move => match move {
    :single(action, address) => [Line.access(action, address)]
    :nest(base) => List.filled_by(4, i => Line.access(:write, base + i))
      + List.filled_by(4, i => Line.access(:read, base + 3 - i))
    :switch(is_last_window, number) => [
      Line.bank(windows[if is_last_window { windows.size - 1 } else { 0 }], u64(number)),
    ]
  })
}

fn text_of(line: Line) -> Text {
  match line {
    :access(:read, address) => "R {address.hex(1)}"
    :access(:write, address) => "W {address.hex(1)}"
    :access(:fetch, address) => "X {address.hex(1)}"
    :bank(window, number) => "bank {window} {number}"
    else => panic("no move makes such a line")
  }
}

// The areas of a trace that has the machine's lines and then these. The first `uncounted` of them
// are left out of the counts.
fn play(machine: Str, lines: [Line], uncounted: Int = 0) -> List<Area> {
  text = "{machine};" + lines.map(line => text_of(line)).join(";")
  areas_of(trace_of(text, from: machine.split(';').count() + uncounted + 1))
}

// The name of the bank that the window shows after these lines. It starts with bank 0.
fn bank_after(lines: [Line], window: Str) -> Text {
  for _, line in reverse lines {
    if line is :bank(name, number) and name == window { return "{window}:{number}" }
  }

  "{window}:0"
}

test "every byte of every area matches a plain search of the trace" (moves: List<Move>) {
  lines = lines_of(moves, ["low", "high"])
  var accesses = List<(Text, Int, Action)>()
  for at, line in lines {
    :access(action, address) = line else continue
    bank: Text = match address {
      2..=3 => bank_after(lines[..at], "low")
      4..=5 => bank_after(lines[..at], "high")
      else => "fixed"
    }

    accesses.push((bank, address, action))
  }

  areas = play("window high 4 5; window low 2 3; bank low 0; bank high 0", lines)
  expect total_counts(areas).total() == accesses.size
  for area in areas {
    for address in area.span.first..=min(area.span.last, 10) {
      actions = accesses.filter_map(access => {
        if access.0 == area.name and access.1 == address { access.2 } else { none }
      })

      expect area.counts_in(Span { first: address, last: address }) == Counts {
        reads: actions.count(action => action == :read),
        writes: actions.count(action => action == :write),
        fetches: actions.count(action => action == :fetch),
      }

      is_marked = actions.find(:write) is some(at) and actions[at..].has(:fetch)
      expect area.marks.any(span => span.has(address)) == is_marked
    }
  }
}

// The proofs leave out which bytes are stack-like, and where a region ends.
test "a bank's kinds and regions don't depend on what happens outside it" (moves: List<Move>) {
  machine = "window w 2 9; bank w 0"
  mixed = lines_of([Move.nest(3)] + moves)
  var alone = List<Line>()
  for at, line in mixed {
    if line is :access(_, 2..=9) and bank_after(mixed[..at], "w") == "w:0" { alone.push(line) }
  }

  bank = play(machine, mixed)[1]
  expect bank.name == "w:0"
  expect bank == play(machine, alone)[1]
}

test "ROM is marked in no bank, and the bytes on each side of it are" {
  runs = sweep("W", 0x10, 4) + sweep("X", 0x10, 4)
  areas =
    areas_of(trace_of("window w 0 FF; rom 11 12; io 13 13; bank w 0; {runs}; bank w 1; {runs}"))
  area = areas[each(0, 1)]
  expect area.marks.map(span => span.label()) == ["0010", "0013"]
  expect area.counts_in(area.span) == Counts { writes: 4, fetches: 4 }
}

test "a stack is still guessed outside a declared range" {
  nest = sweep("W", 0x203, 4, step: -1) + sweep("R", 0x200, 4)
  area = areas_of(trace_of("stack 100 1FF; {nest}"))[0]
  expect area.bytes.map(byte => byte.kind.name) == ["stack", "stack", "stack", "stack"]
}

test "accesses inside a declared range are evidence for a stack outside it" {
  nest = sweep("W", 0x201, 4, step: -1) + sweep("R", 0x1FE, 4)
  area = areas_of(trace_of("{each("stack", "io", "rom")} 100 1FF; {nest}"))[0]
  expect area.bytes[2..].map(byte => byte.kind.name) == ["stack", "stack"]
}

fn regions_of(lines: Str, from: Int = 1) -> Text {
  areas_of(trace_of(lines, from))[0].regions
    .map(region => "{region.span.label()} {region.kind.name}")
    .join(", ")
}

test "no region crosses a declared edge, even if it's untouched or has one kind on both sides" {
  expect regions_of("io 10 1F; io 20 20")
    == "0000-000F untouched, 0010-001F untouched, 0020 untouched, 0021-FFFF untouched"
  expect regions_of("io 0 1; io 2 FFFF; W 0; W 2; W FFFF")
    == "0000 registers, 0001 untouched, 0002 registers, 0003-FFFE untouched, FFFF registers"
  expect regions_of("rom 2 2; X 0; X 4")
    == "0000 code, 0001 untouched, 0002 untouched, 0003 untouched, 0004 code, 0005-FFFF untouched"
  expect regions_of("window w 0 FF; rom 80 1FF") == "0000-007F untouched, 0080-00FF untouched"
}

test "a record's fields don't cross a declared range, even an untouched one" {
  expect regions_of("rom 1 1; W 0; R 1; W 2")
    == "0000 variables, 0001 constants, 0002 variables, 0003-FFFF untouched"
  expect regions_of("io 2 2; W 0; R 1; W 3")
    == "0000 variables, 0001 constants, 0002 untouched, 0003 variables, 0004-FFFF untouched"
}

test "the areas are the same whether a trace uses a mirror's address or its target's" (
  moves: List<(Move, Bool)>,
) {
  machine = "window w 2 5; bank w 0; rom 5 6; mirror 100 1FF of 0 A"
  var direct = List<Line>(), mirrored = List<Line>()
  for (move, is_mirrored) in moves {
    for at, line in lines_of([move]) {
      direct.push(line)

      // Each access of a nest goes to another copy of the target's 11 bytes.
      mirrored.push(match line {
        :access(action, address) if is_mirrored => :access(action, 0x100 + 11 * at + address)
        else => line
      })
    }
  }

  expect play(machine, mirrored) == play(machine, direct)
}

test "each mirror is one region, and a target has no edges" {
  expect regions_of("mirror 10 1F of 2 3; mirror 20 2F of 2 3; X 0; X 10; X F; X 30")
    == "0000-000F code, 0010-001F mirror, 0020-002F mirror, 0030 code, 0031-FFFF untouched"
}

test "earlier accesses leave the marks as they are, and change nothing else" (
  start_up: List<Move>,
  later: List<Move>,
) {
  machine = "window w 2 9; bank w 0; rom 5 6"
  (before, after) = (lines_of(start_up), lines_of(later))
  whole = play(machine, before + after)
  late = play(machine, before + after, uncounted: before.size)
  cut = play(machine, before.filter(line => line is :bank(_, _)) + after)

  expect marks_of(late) == marks_of(whole)
  expect use_of(late) == use_of(cut)
  expect late.all(
    area => area.bank is not some(:switched(_, _))
      or area.touched_in(area.span) + area.marks.size > 0
  )
}

fn marks_of(areas: [Area]) -> List<(Text, Span)> {
  areas.flat_map(area => area.marks.map(span => (area.name, span)))
}

fn use_of(areas: [Area]) -> List<(Text, List<Region>, List<(Address, regions.Kind, Counts)>)> {
  areas
    .filter(area => area.touched_in(area.span) > 0)
    .map(
      area => (
        area.name,
        area.regions,
        area.bytes
          .filter(byte => byte.usage.is_touched())
          .map(byte => (byte.address, byte.kind, byte.usage.counts)),
      )
    )
}

test "a byte that's only marked splits no region, and is no record's field" {
  expect regions_of("W 1; X 1; X 0; X 2", from: 3) == "0000-0002 code, 0003-FFFF untouched"
  expect regions_of("W 1; X 1; W 0; R 2; W 3", from: 3)
    == "0000-0003 variables, 0004-FFFF untouched"
}

test "a bank with no counted access is kept only for a mark" {
  lines = "window w 0 FF; rom 80 FF; bank w 0; W 80; X 80; bank w 1; W 0; X 0; bank w 2; X 0; W 0"
  expect areas_of(trace_of(lines, from: 99)).map(area => area.name) == ["w:1", "fixed"]
}

import ./helpers { trace_of }
import ./tally { Counts }

test "each kind of line" {
  expect parse_line("R 12") == :access(:read, 0x12)
  expect parse_line("\tW  $01ff # a push") == :access(:write, 0x1FF)
  expect parse_line("X 0xFFFF") == :access(:fetch, 0xFFFF)
  expect parse_line("window rom 8000 BFFF") == :window("rom", Span { first: 0x8000, last: 0xBFFF })
  expect parse_line("bank rom 12") == :bank("rom", 12)
  expect parse_line(each("", "  ", "# R 12")) == :blank
}

test "every address is read in each of its spellings" {
  for address in 0..=curve.last_address {
    expect parse_line("R {address.hex(1)}") == :access(:read, address)
    expect parse_line("W ${curve.hex(address)}") == :access(:write, address)
    expect parse_line("X 0x{address.hex(6)}#") == :access(:fetch, address)
  }
}

test "any window and any bank number are read back" (span: Span, number: u64) {
  expect parse_line("window Ram_2 {span.first.hex(4)} {span.last.hex(4)}") == :window("Ram_2", span)
  expect parse_line("bank Ram_2 {number}") == :bank("Ram_2", number)
}

test "a bank's number has 64 bits, and doesn't wrap to another bank" {
  expect parse_line("bank a 18446744073709551615") == :bank("a", u64.max_value())
  expect parse_line("bank a 18446744073709551616") fails :bad_number
}

test "a line that isn't understood is refused" {
  expect parse_line(each("R", "R 1 2", "Q 12", "bank rom", "window a 0")) fails :unknown_line
  expect parse_line(
    each("R 10000", "R -1", "R $", "R 1G", "R FFFFFFFFFFFFFFFFF")
  ) fails :bad_address
  expect parse_line(each("bank rom -1", "bank rom 0A")) fails :bad_number
  expect parse_line("bank a:1 2") fails :bad_name
  expect parse_line("window a 2 1") fails :backward_window
}

test "a carriage return can't hide a line, and is harmless at either end of one" {
  expect parse_line(each("# c\rR 0", "R 0 # c\rW 1\r", "R 0\rW 1", "R\r0")) fails :lone_return
  expect parse_line(each("R 0\r", "\rR 0", "R 0 # c\r ")) == :access(:read, 0)
}

test "a refusal names its line" {
  expect trace_of("R 0; ; window a 0 1") fails BadLine { number: 3, .. }
  expect trace_of("window a 0 1; R 2; R 1") fails BadLine { number: 3, .. }
  expect trace_of("bank a 0") fails BadLine { number: 1, message: "no window has that name" }
}

test "accesses go to the bank that's showing" {
  bytes =
    trace_of("window a 10 1F; bank a 0; W 10; bank a 1; X 10; R 20; bank a 0; R 10").tally.bytes
  expect bytes.size == 3
  expect bytes[Place { bank: :switched(0, 0), address: 0x10 }].counts
    == Counts { reads: 1, writes: 1 }
  expect bytes[Place { bank: :switched(0, 1), address: 0x10 }].counts == Counts { fetches: 1 }
  expect bytes[Place { bank: :fixed, address: 0x20 }].counts == Counts { reads: 1 }
}

test "any bytes are either read or refused" (line: List<u8>, has_ending: Bool) {
  var trace = Trace()
  trace.read_line(7, line, has_ending) catch e { expect e.number == 7 }
}

test "a declared range is read, with both its ends" (span: Span) {
  (word, role) = each(("rom", Role.rom), ("io", Role.io), ("stack", Role.stack))
  expect parse_line("{word} ${span.first.hex(4)} {span.last.hex(1)} # note")
    == :declaration(Declaration { span, role })
}

test "a range is refused if it's backward, late or over another, but not for a window" {
  word = each("rom", "io", "stack")
  expect parse_line(each("{word} 1", "{word} 1 2 3")) fails :unknown_line
  expect parse_line("{word} 0 10000") fails :bad_address
  expect parse_line("{word} 2 1") fails :backward_range
  expect trace_of("R 0; {word} 8 9") fails BadLine {
    number: 2,
    message: "ranges have to be declared before the first access",
  }

  expect trace_of("io 10 1F; {word} {each("0 10", "1F 20", "12 12", "0 FF")}") fails BadLine {
    number: 2,
    message: "this range overlaps another declared range",
  }

  expect trace_of("{word} 0 10; window a 8 18; bank a 0; {word} 11 20") succeeds
}

test "a mirror is read, and refused if either of its ranges is backward" {
  (span, target) = (Span { first: 0x800, last: 0x1FFF }, Span { first: 0, last: 0x7FF })
  expect parse_line("mirror 0800 1FFF of 0000 07FF")
    == :declaration(Declaration { span, role: :mirror(target) })
  expect parse_line(each("mirror 2 1 of 4 5", "mirror 1 2 of 5 4")) fails :backward_range
  expect parse_line(each("mirror 1 2", "mirror 1 2 4 5", "mirror 1 2 to 4 5")) fails :unknown_line
}

test "lines that clash with a mirror are refused at the later one" {
  mirror = "mirror 10 1F of 40 4F"
  (other, message) = each(
    ("rom 1F 20", declarations.Clash.overlap.message),
    ("mirror 0 10 of 80 80", declarations.Clash.overlap.message),
    ("window w 1F 20", Mistake.mirrored_window.message),
    ("mirror 4F 50 of 80 80", declarations.Clash.chain.message),
    ("mirror 80 80 of 0 10", declarations.Clash.chain.message),
  )
  expect trace_of(each("{mirror}; {other}", "{other}; {mirror}")) fails BadLine {
    number: 2,
    message,
  }
}

test "a mirror can't be late, or overlap its own target" {
  expect trace_of("R 0; mirror 10 1F of 40 4F") fails BadLine { number: 2, .. }
  expect trace_of("mirror 10 1F of 0 10") fails BadLine { number: 1, .. }
}

test "a target may overlap a window, a declared range and another target" {
  expect trace_of(
    "rom 40 41; window v 42 43; mirror 10 1F of 40 4F; mirror 20 20 of 40 FF; io 44 45; window w 46 47"
  ) succeeds
}

test "a mirror repeats a target of any size, from the target's first byte" {
  declared = trace_of("mirror 11 17 of 41 43; mirror 18 19 of 50 FFFF").declared
  expect List.filled_by(11, i => Int(declared.resolve(0x10 + i)))
    == [0x10, 0x41, 0x42, 0x43, 0x41, 0x42, 0x43, 0x41, 0x50, 0x51, 0x1A]
}

test "an access through a mirror needs a bank at its target" {
  expect trace_of("window w 1 1; mirror 10 11 of 0 1; R 10; R 11") fails BadLine {
    number: 4,
    message: banks.Refusal.no_bank.message,
  }
}

test "a line is refused in the same way whether or not the accesses are counted" {
  lines = each(
    "R 0; window a 0 1",
    "X 0; rom 8 9",
    "W 0; mirror 10 1F of 40 4F",
    "window a 0 1; R 1",
    "R 0; R 10000",
  )
  _ = trace_of(lines) catch expected {
    expect trace_of(lines, from: each(2, 3, 99)) fails BadLine {
      number: 2,
      message: expected.message,
    }

    return
  }

  panic("each of these is refused")
}

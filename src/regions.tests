// One letter for each address: c is code, m is marked code, t is a table, v is a variable, s is
// part of a stack, r is a register, and . is untouched.
fn bytes_of(letters: Str) -> List<Byte> {
  var bytes = List<Byte>()
  for address, letter in letters.bytes {
    if letter == '.' { continue }
    kind: Kind = match letter {
      'v' => :variables
      't' => :constants
      's' => :stack
      'r' => :registers
      else => :code
    }

    bytes.push(Byte {
      address,
      usage: Usage { history: if letter == 'm' { :marked } else { :unwritten } },
      kind,
    })
  }

  bytes
}

fn divided(letters: Str) -> Text {
  var bytes = bytes_of(letters)
  absorb_read_only_fields(edit bytes, Declarations())
  divide(Span { first: 0, last: letters.size - 1 }, bytes, Declarations())
    .map(region => "{region.span.label()} {region.kind.name}")
    .join(", ")
}

test "a byte's kind" {
  expect kind_of(Counts { reads: 9, writes: 9, fetches: 1 }, true) == :code
  expect kind_of(Counts { reads: 9, writes: 9 }, true) == :stack
  expect kind_of(Counts { reads: 9, writes: 1 }, false) == :variables
  expect kind_of(Counts { reads: 9 }, false) == :constants
}

test "a single byte of another kind gets its own region" {
  expect divided("ccvcc") == "0000-0001 code, 0002 variables, 0003-0004 code"
}

test "gaps at the ends and between kinds are untouched" {
  expect divided("....") == "0000-0003 untouched"
  expect divided(".c.v.")
    == "0000 untouched, 0001 code, 0002 untouched, 0003 variables, 0004 untouched"
}

test "a gap of 15 bytes is bridged in variables, and one of 16 isn't" {
  expect divided("v" + ".".repeat(15) + "v") == "0000-0010 variables"
  expect divided("v" + ".".repeat(16) + "v")
    == "0000 variables, 0001-0010 untouched, 0011 variables"
}

test "a gap of 127 bytes is bridged in code, and one of 128 isn't" {
  expect divided("c" + ".".repeat(127) + "c") == "0000-0080 code"
  expect divided("c" + ".".repeat(128) + "c") == "0000 code, 0001-0080 untouched, 0081 code"
}

test "a stack bridges the gaps that variables do, and a table those that code does" {
  expect divided("s" + ".".repeat(15) + "s") == "0000-0010 stack"
  expect divided("s" + ".".repeat(16) + "s") == "0000 stack, 0001-0010 untouched, 0011 stack"
  expect divided("t" + ".".repeat(127) + "t") == "0000-0080 constants"
  expect divided("t" + ".".repeat(128) + "t")
    == "0000 constants, 0001-0080 untouched, 0081 constants"
}

test "up to 15 read-only bytes between variables are fields, and not a table" {
  expect divided("vt.tv" + "t".repeat(15) + "v") == "0000-0014 variables"
  expect divided("v" + "t".repeat(16) + "v")
    == "0000 variables, 0001-0010 constants, 0011 variables"
  expect divided("tvtcv")
    == "0000 constants, 0001 variables, 0002 constants, 0003 code, 0004 variables"
}

test "marks cover just the marked bytes" {
  expect marked_spans(bytes_of("mcmm.m")).map(span => span.label()) == ["0000", "0002-0003", "0005"]
}

test "a declared role decides the kind of a byte that wasn't fetched" {
  is_stack_like = each(false, true)
  (read, written, both) =
    (Counts { reads: 1 }, Counts { writes: 1 }, Counts { reads: 1, writes: 1 })
  expect kind_of(each(read, both), is_stack_like, :rom) == :constants
  expect kind_of(written, is_stack_like, :rom) == :registers
  expect kind_of(each(read, written, both), is_stack_like, :io) == :registers
  expect kind_of(each(read, written, both), is_stack_like, :stack) == :stack
  expect kind_of(Counts { ..both, fetches: 1 }, is_stack_like, each(Role.rom, Role.io, Role.stack))
    == :code
}

test "registers carry on over 15 untouched bytes, and not 16" {
  expect divided("r" + ".".repeat(15) + "r") == "0000-0010 registers"
  expect divided("r" + ".".repeat(16) + "r")
    == "0000 registers, 0001-0010 untouched, 0011 registers"
}

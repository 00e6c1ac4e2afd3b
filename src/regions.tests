// One letter for each address: c is code, m is marked code, v is a variable, and . is untouched.
fn bytes_of(letters: Str) -> List<Byte> {
  var bytes = List<Byte>()
  for address, letter in letters.bytes {
    if letter == '.' { continue }
    kind: Kind = if letter == 'v' { :variables } else { :code }
    bytes.push(Byte { address, usage: Usage { is_marked: letter == 'm' }, kind })
  }

  bytes
}

fn divided(letters: Str) -> Text {
  divide(Span { first: 0, last: letters.size - 1 }, bytes_of(letters))
    .map(region => "{region.span.label()} {region.kind.name}")
    .join(", ")
}

test "a byte's kind" {
  expect kind_of(Counts { reads: 9, writes: 9, fetches: 1 }, true) == :code
  expect kind_of(Counts { reads: 9, writes: 9 }, true) == :stack
  expect kind_of(Counts { reads: 9, writes: 1 }, false) == :variables
  expect kind_of(Counts { reads: 9 }, false) == :constants
}

test "a single byte of another kind gets its own region" {
  expect divided("ccvcc") == "0000-0001 code, 0002 variables, 0003-0004 code"
}

test "gaps at the ends and between kinds are untouched" {
  expect divided("....") == "0000-0003 untouched"
  expect divided(".c.v.")
    == "0000 untouched, 0001 code, 0002 untouched, 0003 variables, 0004 untouched"
}

test "a gap of 15 bytes is bridged, and one of 16 isn't" {
  expect divided("c" + ".".repeat(15) + "c") == "0000-0010 code"
  expect divided("c" + ".".repeat(16) + "c") == "0000 code, 0001-0010 untouched, 0011 code"
}

test "marks cover just the marked bytes" {
  expect marked_spans(bytes_of("mcmm.m")).map(span => span.label()) == ["0000", "0002-0003", "0005"]
}

import ./traces { Trace }

// Reads a trace whose lines are separated by semicolons.
pub fn trace_of(lines: Str, from: Int = 1) -> Trace {
  var trace = Trace(), number = 0
  for line in lines.split(';') {
    number += 1
    trace.read_line(number, line, has_ending: true, from: from)
  }

  trace
}

// Lines for `trace_of`, with an access to each of `count` addresses that are `step` apart. Each
// address gets all the `letters` in turn, so "WX" writes a byte and then runs it.
pub fn sweep(letters: Str, first: Int, count: Int, step: Int = 1) -> Text {
  var lines = ""
  for i in 0..count {
    for letter in letters.chars { lines.add("{letter} {(first + i * step).hex(4)};") }
  }

  lines
}

import ./traces { Trace }

// Reads a trace whose lines are separated by semicolons.
pub fn trace_of(lines: Str, from: Int = 1) -> Trace {
  var trace = Trace(), number = 0
  for line in lines.split(';') {
    number += 1
    trace.read_line(number, line, has_ending: true, from: from)
  }

  trace
}

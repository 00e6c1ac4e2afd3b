// The command line. This is the only module that touches files.
part lines

import cli
import io
import system
import ./areas { Area }
import ./demo
import ./line_numbers { LineNumber }
import ./poster
import ./reports
import ./survey
import ./traces { BadLine, Trace }

// Maps how a game uses a console's memory, from a trace of its reads, writes and fetches.
data Options {
  out: cli.File?,  // save to this file, and don't print
  command: Command,
}

type Command =
  | map(Picture, Input)  // draw the map, as SVG
  | regions(Input)       // list the regions
  | cells(Input)         // list each touched byte's cell and counts, as CSV
  | demo(Demo)           // write the trace of an invented game

data Picture {
  title: Text = "Memory use on a curve",  // the heading
}

data Input {
  trace: cli.FileOrDash,
  machine: cli.File?,  // read the machine's windows and ranges from this file first
  from: LineNumber = LineNumber.first(),  // don't count the accesses before this line of the trace
}

data Demo {
  seed: Int = 1,  // another seed plays the game differently
}

Options is cli.Cli { out as "-o --out FILE", command as "COMMAND" }

Input is cli.Cli {
  trace as "TRACE", machine as "--machine FILE", from as "--from LINE"
}

type OutputIsInput = trace | machine
type BadMachine { file: Text, line: BadLine }

// A dash is standard input, which `< FILE` may have opened on the same file.
fn is_trace(out: Path, trace: cli.FileOrDash) -> Bool {
  if trace.path() is some(from) { return io.is_same_file(from, out) }
  io.stat(out) is some(stat) and stat.kind == :file and io.is_same_file("/dev/stdin", out)
}

fn is_machine(out: Path, machine: cli.File) -> Bool { io.is_same_file(machine.path(), out) }

// Returns a trace that has the machine's lines, and no access yet.
fn read_machine(file: cli.File) -> Trace {
  claim if succeeds { Trace.read_machine_line never failed }

  var trace = Trace(), number = 0
  each_line(io.reader(file.path()), (line, _) => {
    number += 1
    trace.read_machine_line(number, line)
  }) catch BadLine(line) {
    fail BadMachine { file: file.text(), line }
  }

  trace
}

// Reads the whole trace before any output is opened, so that a bad line leaves nothing behind.
fn read_areas(input: Input, out: Path?) -> List<Area> {
  claim if succeeds { Trace.read_line never failed }
  claim if succeeds and out is not none { is_trace returned false }
  claim if succeeds and input.machine is not none { read_machine returned _ }
  claim if succeeds and input.machine is not none and out is not none { is_machine returned false }

  if out is some(to) {
    if is_trace(to, input.trace) { fail OutputIsInput.trace }
    if input.machine is some(file) and is_machine(to, file) { fail OutputIsInput.machine }
  }

  var trace = if input.machine is some(file) { read_machine(file) } else { Trace() }
  var number = 0
  first_counted = input.from.position()
  each_line(io.reader_or_stdin(input.trace.path()), (line, has_ending) => {
    number += 1
    trace.read_line(number, line, has_ending, first_counted)
  })

  survey.areas_of(trace)
}

fn run(command: Command, out: Path?) {
  // A refused trace gives no output.
  claim before io.save_or_print(_, _) { command is :demo(_) or read_areas(_, out) returned _ }

  match command {
    :map(picture, input) => {
      svg = poster.draw(picture.title, input.from, read_areas(input, out))
      io.save_or_print(out, add => add(svg))
    }
    :regions(input) => {
      areas = read_areas(input, out)
      io.save_or_print(out, add => add(reports.region_table(areas)))
    }
    :cells(input) => {
      areas = read_areas(input, out)
      io.save_or_print(out, add => reports.write_cells(areas, add))
    }
    :demo(options) => io.save_or_print(out, add => demo.write_trace(options.seed, add))
  }
}

fn describe(bad: BadLine) -> LogLine { "line {bad.number}: {system.unquoted_line(bad.message)}" }

fn main() -> u8 {
  options = cli.read<Options>("memcurve", reject_repeats: true) catch e { return cli.report(e) }
  run(options.command, options.out?.path()) catch e {
    return match e {
      BadLine(bad) => io.report(1, "memcurve: {describe(bad)}")
      BadMachine(bad) => io.report(1, "memcurve: {bad.file}: {describe(bad.line)}")
      OutputIsInput(:trace) => io.report(2, "memcurve: --out would overwrite the trace")
      OutputIsInput(:machine) => io.report(2, "memcurve: --out would overwrite the machine's file")
      io.Error(reason) => io.report(2, "memcurve: {reason}")
    }
  }

  0
}

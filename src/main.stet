// The command line. This is the only module that touches files.
import cli
import io
import system
import ./demo
import ./poster
import ./reports
import ./survey { Area }
import ./traces { BadLine, Trace }

// Maps how a game uses a console's memory, from a trace of its reads, writes and fetches.
data Options {
  out: cli.File?,  // save to this file, and don't print
  command: Command,
}

type Command =
  | map(trace: cli.FileOrDash, Picture)  // draw the map, as SVG
  | regions(trace: cli.FileOrDash)       // list the regions
  | cells(trace: cli.FileOrDash)         // list each touched byte's cell and counts, as CSV
  | demo(Demo)                           // write the trace of an invented game

data Picture {
  title: Text = "Memory use on a curve",  // the heading
}

data Demo {
  seed: Int = 1,  // another seed plays the game differently
}

Options is cli.Cli { out as "-o --out FILE", command as "COMMAND" }

type OutputIsInput {}

// With no `input`, the trace is standard input, which `< FILE` may have opened on the same file.
fn is_trace(out: Path, input: Path?) -> Bool {
  if input is some(from) { return io.is_same_file(from, out) }
  io.stat(out) is some(stat) and stat.kind == :file and io.is_same_file("/dev/stdin", out)
}

const byte_order_mark = "\u{FEFF}"

// Like `Reader.each_line`, but also tells `handle` whether the line had an ending.
fn each_line<E>(take reader: io.Reader, handle: fn([u8], Bool) fails E) {
  _ = reader.fill(byte_order_mark.size)
  if reader.buffered().starts_with(byte_order_mark) { reader.skip(byte_order_mark.size) }

  var searched = 0  // The buffer has no LF before this, so a long line isn't searched again.
  while reader.fill(searched + 1) > searched {
    if reader.buffered()[searched..].find_last('\n') is some(at) {
      for line in reader.buffered()[..searched + at].split('\n') {
        handle(line.strip_suffix("\r") else line, true)
      }

      reader.skip(searched + at + 1)
    }

    searched = reader.buffered().size
  }

  if searched > 0 { handle(reader.buffered(), false) }
}

// Reads the whole trace before any output is opened, so that a bad line leaves nothing behind.
fn read_areas(input: Path?, out: Path?) -> List<Area> {
  claim if succeeds { Trace.read_line never failed }
  claim if succeeds and out is not none { is_trace returned false }

  if out is some(to) and is_trace(to, input) { fail OutputIsInput {} }

  var trace = Trace(), number = 0
  each_line(io.reader_or_stdin(input), (line, has_ending) => {
    number += 1
    trace.read_line(number, line, has_ending)
  })

  survey.areas_of(trace)
}

fn run(command: Command, out: Path?) {
  // A refused trace gives no output.
  claim before io.save_or_print(_, _) { command is :demo(_) or read_areas(_, out) returned _ }

  match command {
    :map(trace, picture) => {
      svg = poster.draw(picture.title, read_areas(trace.path(), out))
      io.save_or_print(out, add => add(svg))
    }
    :regions(trace) => {
      areas = read_areas(trace.path(), out)
      io.save_or_print(out, add => add(reports.region_table(areas)))
    }
    :cells(trace) => {
      areas = read_areas(trace.path(), out)
      io.save_or_print(out, add => reports.write_cells(areas, add))
    }
    :demo(options) => io.save_or_print(out, add => demo.write_trace(options.seed, add))
  }
}

fn main() -> u8 {
  options = cli.read<Options>("memcurve") catch e { return cli.report(e) }
  run(options.command, options.out?.path()) catch e {
    return match e {
      BadLine(bad) =>
        io.report(1, "memcurve: line {bad.number}: {system.unquoted_line(bad.message)}")
      OutputIsInput(_) => io.report(2, "memcurve: --out would overwrite the trace")
      io.Error(reason) => io.report(2, "memcurve: {reason}")
    }
  }

  0
}

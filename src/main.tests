// These tests run the real main on a simulated machine.
import server/scenarios { CommandResult, read_file, run_command, write_file }
import ./curve { Address }

const small_trace = """
  window rom 8000 BFFF
  bank rom 0
  X 8000
  W 0300
  bank rom 1
  R 8000
  X 0300
  """

const small_cells = """
  bank,address,x,y,kind,reads,writes,fetches,written_then_executed
  fixed,0300,15,31,code,0,1,1,true
  rom:0,8000,128,128,code,0,0,1,false
  rom:1,8000,128,128,constants,1,0,0,false

  """

fn with_tool(scene: fn()) {
  scenarios.run(main, autostart: false, files: [("in", small_trace)], scene)
}

test "regions lists each bank by itself, the totals and the marks" with scenarios {
  table_text = """
    bank   addresses  kind       bytes  reads  writes  fetches
    fixed  0000-02FF  untouched    768      0       0        0
    fixed  0300       code           1      0       1        1
    fixed  0301-7FFF  untouched  31999      0       0        0
    rom:0  8000       code           1      0       0        1
    rom:0  8001-BFFF  untouched  16383      0       0        0
    rom:1  8000       constants      1      1       0        0
    rom:1  8001-BFFF  untouched  16383      0       0        0
    fixed  C000-FFFF  untouched  16384      0       0        0
    total                                   1       1        2
    written, then executed: fixed 0300

    """
  with_tool(() => {
    expect run_command("regions in") == CommandResult { stdout: table_text }
  })
}

test "regions lists a lone marked byte and a lone byte of code" with scenarios {
  table_text = """
    bank   addresses  kind       bytes  reads  writes  fetches
    fixed  0000-04FF  untouched   1280      0       0        0
    fixed  0500       code           1      0       1        1
    fixed  0501-7FFF  untouched  31487      0       0        0
    fixed  8000       code           1      0       0        1
    fixed  8001-FFFF  untouched  32767      0       0        0
    total                                   0       1        2
    written, then executed: fixed 0500

    """
  with_tool(() => {
    expect run_command("regions -", input: "W 0500\nX 0500\nX 8000\n")
      == CommandResult { stdout: table_text }
  })
}

test "cells reads standard input, and prints or saves" with scenarios {
  with_tool(() => {
    expect run_command("cells -", input: small_trace) == CommandResult { stdout: small_cells }
    expect run_command("cells in -o out") == CommandResult {}
    expect read_file("out") == small_cells
  })
}

const readme_trace = """
  window rom 8000 BFFF   # these addresses are switchable. Declare windows before any access
  bank rom 3             # from here on, the window shows bank 3
  X 8000                 # an instruction fetch
  R $0012                # a read
  W 0x01FF               # a write
  """

test "README's trace is read, also as a Windows editor saves it" with scenarios {
  input = each(readme_trace, "\u{FEFF}" + readme_trace.replace("\n", "\r\n") + "\r\n")
  with_tool(() => {
    expect run_command("cells -", input: input).stdout.lines()[1..] == [
      "fixed,0012,5,1,constants,1,0,0,false",
      "fixed,01FF,16,15,variables,0,1,0,false",
      "rom:3,8000,128,128,code,0,0,1,false",
    ]
  })
}

test "map saves an SVG with the title" with scenarios {
  with_tool(() => {
    expect run_command("map in --title Comet -o out.svg") == CommandResult {}
    expect read_file("out.svg") is some(svg) and svg.starts_with("<svg") and svg.contains(">Comet<")
  })
}

test "a bad line is named, and an earlier output is left alone" with scenarios {
  with_tool(() => {
    write_file("out", "earlier")
    message = "memcurve: line 2: an address is hexadecimal, from 0000 to FFFF\n"
    expect run_command("cells - -o out", input: "R 0\r\nR 10000\r\n")
      == CommandResult { exit_code: 1, stderr: message }
    expect read_file("out") == "earlier"
  })
}

test "a trace whose lines end in carriage returns is refused" with scenarios {
  with_tool(() => {
    message =
      "memcurve: line 1: a line ends with LF or CR LF, and not with a carriage return alone\n"
    expect run_command("cells -", input: "# c\rR 0\rW 1\r")
      == CommandResult { exit_code: 1, stderr: message }
  })
}

test "no other line separator ends a comment" with scenarios {
  separator = each("\u{C}", "\u{85}", "\u{2028}")
  with_tool(() => {
    expect run_command("cells -", input: "R 7 # a key{separator}W 7\n").stdout.lines()[1..]
      == ["fixed,0007,1,2,constants,1,0,0,false"]
  })
}

test "a window may be named fixed" with scenarios {
  input = "window fixed 8000 BFFF\nbank fixed 0\nX 8000\nR 7\n"
  with_tool(() => {
    expect run_command("cells -", input: input).stdout.lines()[1..]
      == ["fixed,0007,1,2,constants,1,0,0,false", "fixed:0,8000,128,128,code,0,0,1,false"]
  })
}

table Sample | text: Str     | reads: Int {
  blank      | ""            | 0
  comment    | "# R 7"       | 0
  access     | "R 7"         | 1
  annotated  | "R 7 # a key" | 1
}

table Ending | text: Str {
  lf         | "\n"
  cr_lf      | "\r\n"
  cr         | "\r"
}

test "however lines end, every access is counted or the trace is refused" (
  lines: List<(Sample, Ending)>,
) with scenarios {
  input = "R 7\n" + lines.map(((sample, ending)) => sample.text + ending.text).join("")
  reads = 1 + lines.sum(((sample, _)) => sample.reads)
  with_tool(() => {
    outcome = run_command("cells -", input: input)
    if outcome.exit_code == 0 {
      expect outcome.stdout.lines()[1..] == ["fixed,0007,1,2,constants,{reads},0,0,false"]
    } else {
      expect outcome.exit_code == 1 and outcome.stdout == ""
      expect lines.any(((_, ending)) => ending == :cr)
    }
  })
}

fn cut_off_at(line: Int) -> CommandResult {
  message = "the trace may be cut off in this address, so end the line or remove it"
  CommandResult { exit_code: 1, stderr: "memcurve: line {line}: {message}\n" }
}

test "a trace that stops in the middle of an address is refused" with scenarios {
  command = each("map", "regions", "cells")
  (input, line) = each(
    ("W 000C\nX C000\nX C", 3),
    ("W 0C00\nX $C000\nX $C00", 3),
    ("R 0x8000\r\nR 0", 2),
    ("R 00008000\nR 000080", 2),
  )
  with_tool(() => {
    expect run_command("{command} -", input: input) == cut_off_at(line)
    write_file("game.trace", input)
    expect run_command("{command} game.trace -o out") == cut_off_at(line)
    expect read_file("out") is none
  })
}

test "a last address is whole if it has four digits, or anything follows it" with scenarios {
  (input, rows) = each(
    (
      "W 000C\nX C000\nX 0xC001",
      "fixed,000C,3,1,variables,0,1,0,false\nfixed,C000,255,127,code,0,0,1,false\nfixed,C001,254,127,code,0,0,1,false\n",
    ),
    ("W C\r\nX C\r", "fixed,000C,3,1,code,0,1,1,true\n"),
    ("R 80\nR 80 # the last key", "fixed,0080,8,8,constants,2,0,0,false\n"),
    ("R 000080\nR 000080 ", "fixed,0080,8,8,constants,2,0,0,false\n"),
  )
  header = "bank,address,x,y,kind,reads,writes,fetches,written_then_executed\n"
  with_tool(() => {
    expect run_command("cells -", input: input) == CommandResult { stdout: header + rows }
  })
}

test "a last line that has another mistake gets that one's message" with scenarios {
  input = each(
    "R",
    "R $",
    "R 0x",
    "R 1G",
    "R 10000",
    "R 1 2",
    "R\r0",
    "window w 0 FF\nR 8",
    "window w 10 1F\nmirror 0 F of 10 1F\nR 8",
  )
  with_tool(() => {
    outcome = run_command("cells -", input: input)
    expect outcome.exit_code == 1 and outcome == run_command("cells -", input: input + "\n")
  })
}

test "a line may be longer than the reader's buffer" with scenarios {
  long_line = "R" + " ".repeat(200_000) + "7"
  with_tool(() => {
    write_file("whole", "{long_line}\n{long_line}\n")
    expect run_command("cells whole").stdout.lines()[1..]
      == ["fixed,0007,1,2,constants,2,0,0,false"]
    write_file("cut", "{long_line}\n{long_line}")
    expect run_command("cells cut") == cut_off_at(2)
  })
}

table Prefix | text: Str {
  bare       | ""
  dollar     | "$"
  zero_x     | "0x"
}

table Tail | text: Str {
  nothing  | ""
  space    | " "
  tab      | "\t"
  comment  | " # key 12"
  tight    | "#AB"
}

type Width = Int where 1 <= it <= 4

// An access as an emulator might log it. Its address is padded to `width` digits.
data Logged { letter: Letter, prefix: Prefix, address: Address, width: Width, tail: Tail }

table Letter | text: Str {
  read       | "R"
  write      | "W"
  fetch      | "X"
}

fn Logged.digits(self) -> Text { @address.hex(@width) }

fn Logged.access(self) -> Text { "{@letter.text} {@prefix.text}{@digits()}" }

test "wherever an access is cut, it's refused unless it's known to be whole" (
  earlier: List<Logged>,
  last: Logged,
  has_return: Bool,
) with scenarios {
  ending = if has_return { "\r\n" } else { "\n" }
  start = earlier.map(logged => logged.access() + logged.tail.text + ending).join("")
  line = last.access() + last.tail.text + ending
  whole_from = last.access().size + if last.digits().size == 4 { 0 } else { 1 }
  with_tool(() => {
    whole = run_command("cells -", input: start + line)
    expect whole.exit_code == 0
    for size in 1..line.size {
      outcome = run_command("cells -", input: start + line[..size])
      if size >= whole_from {
        expect outcome == whole
      } else {
        expect outcome.exit_code == 1 and outcome.stdout == ""
        expect outcome.stderr.starts_with("memcurve: line {earlier.size + 1}: ")
      }
    }
  })
}

test "wherever any other line is cut, it adds no access and moves none" with scenarios {
  (start, line) = each(
    ("", "window rom 8000 BFFF"),
    (small_trace + "\n", "bank rom 12"),
    (small_trace + "\n", "# X 8000"),
  )
  with_tool(() => {
    before = run_command("cells -", input: start)
    for size in 1..=line.size {
      input = start + line[..size]
      outcome = run_command("cells -", input: input)
      expect outcome == run_command("cells -", input: input + "\n")
      expect outcome == before or (outcome.exit_code == 1 and outcome.stdout == "")
    }
  })
}

test "a missing trace, and an output that is the trace" with scenarios {
  with_tool(() => {
    expect run_command("regions x")
      == CommandResult { exit_code: 2, stderr: "memcurve: \"x\": no such file or folder\n" }
    expect run_command("regions in -o ./in")
      == CommandResult { exit_code: 2, stderr: "memcurve: --out would overwrite the trace\n" }
    expect read_file("in") == small_trace
  })
}

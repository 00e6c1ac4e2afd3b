// These tests run the real main on a simulated machine.
import server/scenarios { CommandResult, read_file, run_command, write_file }
import ./curve { Address }

const small_trace = """
  window rom 8000 BFFF
  bank rom 0
  X 8000
  W 0300
  bank rom 1
  R 8000
  X 0300
  """

const small_cells = cells_csv([
  "fixed,0300,15,31,code,0,1,1,true",
  "rom:0,8000,128,128,code,0,0,1,false",
  "rom:1,8000,128,128,constants,1,0,0,false",
])

// What `cells` prints, if it has these rows.
fn cells_csv(rows: [Str]) -> Text {
  header = "bank,address,x,y,kind,reads,writes,fetches,written_then_executed\n"
  header + rows.map(row => "{row}\n").join("")
}

fn with_tool(scene: fn()) {
  scenarios.run(main, autostart: false, files: [("in", small_trace)], scene)
}

test "regions lists each bank by itself, the totals and the marks" with scenarios {
  table_text = """
    bank   addresses  kind       bytes  reads  writes  fetches
    fixed  0000-02FF  untouched    768      0       0        0
    fixed  0300       code           1      0       1        1
    fixed  0301-7FFF  untouched  31999      0       0        0
    rom:0  8000       code           1      0       0        1
    rom:0  8001-BFFF  untouched  16383      0       0        0
    rom:1  8000       constants      1      1       0        0
    rom:1  8001-BFFF  untouched  16383      0       0        0
    fixed  C000-FFFF  untouched  16384      0       0        0
    total                                   1       1        2
    written, then executed: fixed 0300

    """
  with_tool(() => {
    expect run_command("regions in") == CommandResult { stdout: table_text }
  })
}

test "regions lists a lone marked byte and a lone byte of code" with scenarios {
  table_text = """
    bank   addresses  kind       bytes  reads  writes  fetches
    fixed  0000-04FF  untouched   1280      0       0        0
    fixed  0500       code           1      0       1        1
    fixed  0501-7FFF  untouched  31487      0       0        0
    fixed  8000       code           1      0       0        1
    fixed  8001-FFFF  untouched  32767      0       0        0
    total                                   0       1        2
    written, then executed: fixed 0500

    """
  with_tool(() => {
    expect run_command("regions -", input: "W 0500\nX 0500\nX 8000\n")
      == CommandResult { stdout: table_text }
  })
}

test "cells reads standard input, and prints or saves" with scenarios {
  with_tool(() => {
    expect run_command("cells -", input: small_trace) == CommandResult { stdout: small_cells }
    expect run_command("cells in -o out") == CommandResult {}
    expect read_file("out") == small_cells
  })
}

const readme_trace = """
  window rom 8000 BFFF   # these addresses are switchable. Declare windows before any access
  bank rom 3             # from here on, the window shows bank 3
  X 8000                 # an instruction fetch
  R $0012                # a read
  W 0x01FF               # a write
  """

test "README's trace is read, also as a Windows editor saves it" with scenarios {
  input = each(readme_trace, "\u{FEFF}" + readme_trace.replace("\n", "\r\n") + "\r\n")
  with_tool(() => {
    expect run_command("cells -", input: input).stdout == cells_csv([
      "fixed,0012,5,1,constants,1,0,0,false",
      "fixed,01FF,16,15,variables,0,1,0,false",
      "rom:3,8000,128,128,code,0,0,1,false",
    ])
  })
}

test "map saves an SVG with the title" with scenarios {
  with_tool(() => {
    expect run_command("map in --title Comet -o out.svg") == CommandResult {}
    expect read_file("out.svg") is some(svg) and svg.starts_with("<svg") and svg.contains(">Comet<")
  })
}

test "a bad line is named, and an earlier output is left alone" with scenarios {
  with_tool(() => {
    write_file("out", "earlier")
    message = "memcurve: line 2: an address is hexadecimal, from 0000 to FFFF\n"
    expect run_command("cells - -o out", input: "R 0\r\nR 10000\r\n")
      == CommandResult { exit_code: 1, stderr: message }
    expect read_file("out") == "earlier"
  })
}

test "a trace whose lines end in carriage returns is refused" with scenarios {
  with_tool(() => {
    message =
      "memcurve: line 1: a line ends with LF or CR LF, and not with a carriage return alone\n"
    expect run_command("cells -", input: "# c\rR 0\rW 1\r")
      == CommandResult { exit_code: 1, stderr: message }
  })
}

test "no other line separator ends a comment" with scenarios {
  separator = each("\u{C}", "\u{85}", "\u{2028}")
  with_tool(() => {
    expect run_command("cells -", input: "R 7 # a key{separator}W 7\n").stdout
      == cells_csv(["fixed,0007,1,2,constants,1,0,0,false"])
  })
}

test "a window may be named fixed" with scenarios {
  input = "window fixed 8000 BFFF\nbank fixed 0\nX 8000\nR 7\n"
  with_tool(() => {
    expect run_command("cells -", input: input).stdout == cells_csv([
      "fixed,0007,1,2,constants,1,0,0,false",
      "fixed:0,8000,128,128,code,0,0,1,false",
    ])
  })
}

table Sample | text: Str     | reads: Int {
  blank      | ""            | 0
  comment    | "# R 7"       | 0
  access     | "R 7"         | 1
  annotated  | "R 7 # a key" | 1
}

table Ending | text: Str {
  lf         | "\n"
  cr_lf      | "\r\n"
  cr         | "\r"
}

test "however lines end, every access is counted or the trace is refused" (
  lines: List<(Sample, Ending)>,
) with scenarios {
  input = "R 7\n" + lines.map(((sample, ending)) => sample.text + ending.text).join("")
  reads = 1 + lines.sum(((sample, _)) => sample.reads)
  with_tool(() => {
    outcome = run_command("cells -", input: input)
    if outcome.exit_code == 0 {
      expect outcome.stdout == cells_csv(["fixed,0007,1,2,constants,{reads},0,0,false"])
    } else {
      expect outcome.exit_code == 1 and outcome.stdout == ""
      expect lines.any(((_, ending)) => ending == :cr)
    }
  })
}

fn cut_off_at(line: Int) -> CommandResult {
  message = "the trace may be cut off in this address, so end the line or remove it"
  CommandResult { exit_code: 1, stderr: "memcurve: line {line}: {message}\n" }
}

test "a trace that stops in the middle of an address is refused" with scenarios {
  command = each("map", "regions", "cells")
  (input, line) = each(
    ("W 000C\nX C000\nX C", 3),
    ("W 0C00\nX $C000\nX $C00", 3),
    ("R 0x8000\r\nR 0", 2),
    ("R 00008000\nR 000080", 2),
  )
  with_tool(() => {
    expect run_command("{command} -", input: input) == cut_off_at(line)
    write_file("game.trace", input)
    expect run_command("{command} game.trace -o out") == cut_off_at(line)
    expect read_file("out") is none
  })
}

test "a last address is whole if it has four digits, or anything follows it" with scenarios {
  (input, stdout) = each(
    (
      "W 000C\nX C000\nX 0xC001",
      cells_csv([
        "fixed,000C,3,1,variables,0,1,0,false",
        "fixed,C000,255,127,code,0,0,1,false",
        "fixed,C001,254,127,code,0,0,1,false",
      ]),
    ),
    ("W C\r\nX C\r", cells_csv(["fixed,000C,3,1,code,0,1,1,true"])),
    ("R 80\nR 80 # the last key", cells_csv(["fixed,0080,8,8,constants,2,0,0,false"])),
    ("R 000080\nR 000080 ", cells_csv(["fixed,0080,8,8,constants,2,0,0,false"])),
  )
  with_tool(() => {
    expect run_command("cells -", input: input) == CommandResult { stdout }
  })
}

test "a last line that has another mistake gets that one's message" with scenarios {
  input = each(
    "R",
    "R $",
    "R 0x",
    "R 1G",
    "R 10000",
    "R 1 2",
    "R\r0",
    "window w 0 FF\nR 8",
    "window w 10 1F\nmirror 0 F of 10 1F\nR 8",
  )
  with_tool(() => {
    outcome = run_command("cells -", input: input)
    expect outcome.exit_code == 1 and outcome == run_command("cells -", input: input + "\n")
  })
}

test "a line may be longer than the reader's buffer" with scenarios {
  long_line = "R" + " ".repeat(200_000) + "7"
  with_tool(() => {
    write_file("whole", "{long_line}\n{long_line}\n")
    expect run_command("cells whole").stdout == cells_csv(["fixed,0007,1,2,constants,2,0,0,false"])
    write_file("cut", "{long_line}\n{long_line}")
    expect run_command("cells cut") == cut_off_at(2)
  })
}

table Prefix | text: Str {
  bare       | ""
  dollar     | "$"
  zero_x     | "0x"
}

table Tail | text: Str {
  nothing  | ""
  space    | " "
  tab      | "\t"
  comment  | " # key 12"
  tight    | "#AB"
}

type Width = Int where 1 <= it <= 4

// An access as an emulator might log it. Its address is padded to `width` digits.
data Logged { letter: Letter, prefix: Prefix, address: Address, width: Width, tail: Tail }

table Letter | text: Str {
  read       | "R"
  write      | "W"
  fetch      | "X"
}

fn Logged.digits(self) -> Text { @address.hex(@width) }

fn Logged.access(self) -> Text { "{@letter.text} {@prefix.text}{@digits()}" }

test "wherever an access is cut, it's refused unless it's known to be whole" (
  earlier: List<Logged>,
  last: Logged,
  has_return: Bool,
) with scenarios {
  ending = if has_return { "\r\n" } else { "\n" }
  start = earlier.map(logged => logged.access() + logged.tail.text + ending).join("")
  line = last.access() + last.tail.text + ending
  whole_from = last.access().size + if last.digits().size == 4 { 0 } else { 1 }
  with_tool(() => {
    whole = run_command("cells -", input: start + line)
    expect whole.exit_code == 0
    for size in 1..line.size {
      outcome = run_command("cells -", input: start + line[..size])
      if size >= whole_from {
        expect outcome == whole
      } else {
        expect outcome.exit_code == 1 and outcome.stdout == ""
        expect outcome.stderr.starts_with("memcurve: line {earlier.size + 1}: ")
      }
    }
  })
}

test "wherever any other line is cut, it adds no access and moves none" with scenarios {
  (start, line) = each(
    ("", "window rom 8000 BFFF"),
    (small_trace + "\n", "bank rom 12"),
    (small_trace + "\n", "# X 8000"),
  )
  with_tool(() => {
    before = run_command("cells -", input: start)
    for size in 1..=line.size {
      input = start + line[..size]
      outcome = run_command("cells -", input: input)
      expect outcome == run_command("cells -", input: input + "\n")
      expect outcome == before or (outcome.exit_code == 1 and outcome.stdout == "")
    }
  })
}

test "a missing trace, and an output that is the trace" with scenarios {
  with_tool(() => {
    expect run_command("regions x")
      == CommandResult { exit_code: 2, stderr: "memcurve: \"x\": no such file or folder\n" }
    expect run_command("regions in -o ./in")
      == CommandResult { exit_code: 2, stderr: "memcurve: --out would overwrite the trace\n" }
    expect read_file("in") == small_trace
  })
}

test "a write that switches banks marks nothing in declared ROM" with scenarios {
  input = "W 8000\nbank prg 1\nW 8000\nX 8000\nX 8001\nR C010\nW C010\nW E000\n"
  stdout = """
    bank   addresses  kind       bytes  reads  writes  fetches
    fixed  0000-7FFF  untouched  32768      0       0        0
    prg:0  8000       registers      1      0       1        0
    prg:0  8001-BFFF  untouched  16383      0       0        0
    prg:1  8000-8001  code           2      0       1        2
    prg:1  8002-BFFF  untouched  16382      0       0        0
    fixed  C000-C00F  untouched     16      0       0        0
    fixed  C010       constants      1      1       1        0
    fixed  C011-DFFF  untouched   8175      0       0        0
    fixed  E000       registers      1      0       1        0
    fixed  E001-FFFF  untouched   8191      0       0        0
    total                                   1       4        2

    """
  with_tool(() => {
    write_file("console.txt", "window prg 8000 BFFF\nbank prg 0\nrom 8000 FFFF\n")
    expect run_command("regions - --machine console.txt", input: input) == CommandResult { stdout }
  })
}

test "code that's written at one address and run at its mirror is marked" with scenarios {
  input = "mirror 0800 1FFF of 0000 07FF\nW 0300\nW 1B01\nX 0B00\nX 0301\nR 1300\n"
  stdout = """
    bank   addresses  kind       bytes  reads  writes  fetches
    fixed  0000-02FF  untouched    768      0       0        0
    fixed  0300-0301  code           2      1       2        2
    fixed  0302-07FF  untouched   1278      0       0        0
    fixed  0800-1FFF  mirror      6144      0       0        0
    fixed  2000-FFFF  untouched  57344      0       0        0
    total                                   1       2        2
    written, then executed: fixed 0300-0301

    """
  with_tool(() => {
    expect run_command("regions -", input: input) == CommandResult { stdout }
  })
}

test "registers are counted through their mirror, and code that runs in them is marked"
    with scenarios {
  input = "W 2000\nR 3FFA\nR 2002\nW 2008\nR 4017\nW 4000\nX 4000\n"
  stdout = cells_csv([
    "fixed,2000,64,64,registers,0,2,0,false",
    "fixed,2002,65,65,registers,2,0,0,false",
    "fixed,4000,0,128,code,0,1,1,true",
    "fixed,4017,1,134,registers,1,0,0,false",
  ])
  with_tool(() => {
    write_file(
      "console.txt",
      "io 2000 2007\nmirror 2008 3FFF of 2000 2007\nio 4000 4017  # sound and pads\n",
    )
    expect run_command("cells - --machine console.txt", input: input) == CommandResult { stdout }
  })
}

test "a declared stack has its own regions, and a mark may cross its edge" with scenarios {
  input = "W 00FA\nR 00FC\nR 0100\nW 0101\nW 0104\nR 01FD\nW 01FE\nW 01FF\nW 0200\nX 01FF\nX 0200\n"
  stdout = """
    bank   addresses  kind       bytes  reads  writes  fetches
    fixed  0000-00F9  untouched    250      0       0        0
    fixed  00FA       variables      1      0       1        0
    fixed  00FB       untouched      1      0       0        0
    fixed  00FC       constants      1      1       0        0
    fixed  00FD-00FF  untouched      3      0       0        0
    fixed  0100-0104  stack          5      1       2        0
    fixed  0105-01FC  untouched    248      0       0        0
    fixed  01FD-01FE  stack          2      1       1        0
    fixed  01FF       code           1      0       1        1
    fixed  0200       code           1      0       1        1
    fixed  0201-FFFF  untouched  65023      0       0        0
    total                                   3       6        2
    written, then executed: fixed 01FF-0200

    """
  with_tool(() => {
    write_file("console.txt", "stack 0100 01FF\n")
    expect run_command("regions - --machine console.txt", input: input) == CommandResult { stdout }
  })
}

test "a mirror reaches the bank that's showing at its target" with scenarios {
  input = "window ram D000 DFFF\nbank ram 1\nW F000\nbank ram 2\nX D000\nW D001\nX F001\nbank ram 1\nX F001\nR E000\n"
  stdout = cells_csv([
    "fixed,C000,255,127,constants,1,0,0,false",
    "ram:1,D000,191,127,variables,0,1,0,false",
    "ram:1,D001,191,126,code,0,0,1,false",
    "ram:2,D000,191,127,code,0,0,1,false",
    "ram:2,D001,191,126,code,0,1,1,true",
  ])
  with_tool(() => {
    write_file("console.txt", "mirror E000 FDFF of C000 DDFF\n")
    expect run_command("cells - --machine console.txt", input: input) == CommandResult { stdout }
  })
}

test "a mistake in the machine's file is named with its line, and gives no output" with scenarios {
  command = each("map", "regions", "cells")
  (machine, message) = each(
    (
      "# mirrors\nmirror 0800 0FFF of 0000 07FF\nmirror 0400 04FF of 6000 60FF\n",
      "line 3: a mirror's target can't overlap a mirror",
    ),
    ("rom 8000 FFFF\nR 0000\n", "line 2: a machine's file can't hold an access"),
    ("R 0", "line 1: a machine's file can't hold an access"),
    ("io 2 1", "line 1: this range ends before it starts"),
  )
  with_tool(() => {
    write_file("console.txt", machine)
    expect run_command(
      "{command} - --machine console.txt {each("", "-o out")}".trim(),
      input: "R 0000\n",
    ) == CommandResult { exit_code: 1, stderr: "memcurve: console.txt: {message}\n" }
    expect read_file("out") is none
  })
}

test "after the machine's file, the trace's lines are numbered from 1" with scenarios {
  with_tool(() => {
    write_file("console.txt", "rom C000 FFFF\nstack 0100 01FF\nmirror 6000 7FFF of 0000 07FF\n")
    expect run_command("map - --machine console.txt", input: "# a game\nwindow save 7000 7FFF\n")
      == CommandResult {
        exit_code: 1,
        stderr: "memcurve: line 2: a mirror and a window can't overlap\n",
      }
  })
}

test "a missing machine's file, and an output that is that file" with scenarios {
  command = each("map", "regions", "cells")
  with_tool(() => {
    expect run_command("{command} in --machine x")
      == CommandResult { exit_code: 2, stderr: "memcurve: \"x\": no such file or folder\n" }
    write_file("console.txt", "rom 8000 FFFF\n")
    expect run_command("{command} - --machine console.txt -o console.txt", input: "X 8000\n")
      == CommandResult {
        exit_code: 2,
        stderr: "memcurve: --out would overwrite the machine's file\n",
      }

    expect read_file("console.txt") == "rom 8000 FFFF\n"
  })
}

const readme_machine = """
  stack 0100 01FF
  mirror 0800 1FFF of 0000 07FF   # 2 KB of RAM, repeated three more times
  io 2000 2007                    # video
  mirror 2008 3FFF of 2000 2007
  io 4000 4017                    # sound and pads
  rom 8000 FFFF                   # a write here switches banks, and changes no byte
  window prg 8000 BFFF
  bank prg 0                      # the bank that shows when the trace starts
  """

test "README's machine is read like the start of a trace, however its lines end" with scenarios {
  command = each("map", "regions", "cells")
  machine = each(readme_machine, "\u{FEFF}" + readme_machine.replace("\n", "\r\n") + "\r\n")
  input = "W 0300\nX 0B00\nR 01FF\nR 3FFA\nW 8000\nX 8000\n"
  with_tool(() => {
    write_file("console.txt", machine)
    outcome = run_command("{command} - --machine console.txt", input: input)
    expect outcome.exit_code == 0
    expect outcome == run_command("{command} -", input: "{readme_machine}\n{input}")
  })
}

test "RAM that's only cleared before --from is untouched, and a table that's built is constant"
    with scenarios {
  input = "X C000\nW 0000\nW 0001\nW 0002\nW 0003\nW 0300\nW 0301\nX C100\nR 0001\nW 0001\nR 0300\nR 0301\n"
  stdout = """
    bank   addresses  kind       bytes  reads  writes  fetches
    fixed  0000       untouched      1      0       0        0
    fixed  0001       variables      1      1       1        0
    fixed  0002-02FF  untouched    766      0       0        0
    fixed  0300-0301  constants      2      2       0        0
    fixed  0302-C0FF  untouched  48638      0       0        0
    fixed  C100       code           1      0       0        1
    fixed  C101-FFFF  untouched  16127      0       0        0
    total                                   3       1        1

    """
  with_tool(() => {
    expect run_command("regions - --from 8", input: input) == CommandResult { stdout }
  })
}

test "--from counts blank lines and comments, and not the machine's file" with scenarios {
  input = "# start-up\n\nW 0010\nW 2000\nW 0811\nR 0010\nR 2002\n"
  stdout = cells_csv([
    "fixed,0010,4,0,constants,1,0,0,false",
    "fixed,0011,4,1,variables,0,1,0,false",
    "fixed,2002,65,65,registers,1,0,0,false",
  ])
  with_tool(() => {
    write_file("console.txt", "mirror 0800 1FFF of 0000 07FF\nio 2000 2007\n")
    expect run_command("cells - --from 5 --machine console.txt", input: input)
      == CommandResult { stdout }
  })
}

test "bank switches before --from apply, and a bank that's only read there is left out"
    with scenarios {
  input = "window prg 8000 BFFF\nbank prg 0\nR 8000\nbank prg 2\nR 8000\n# play\nX 8001\nbank prg 1\nR 8000\n"
  stdout = """
    bank   addresses  kind       bytes  reads  writes  fetches
    fixed  0000-7FFF  untouched  32768      0       0        0
    prg:1  8000       constants      1      1       0        0
    prg:1  8001-BFFF  untouched  16383      0       0        0
    prg:2  8000       untouched      1      0       0        0
    prg:2  8001       code           1      0       0        1
    prg:2  8002-BFFF  untouched  16382      0       0        0
    fixed  C000-FFFF  untouched  16384      0       0        0
    total                                   1       0        1

    """
  with_tool(() => {
    expect run_command("regions - --from 6", input: input) == CommandResult { stdout }
  })
}

test "accesses before --from are no evidence for a stack" with scenarios {
  input = "W 01FF\nW 01FE\nW 01FD\nW 01FC\nR 01FC\nR 01FD\nR 01FE\nR 01FF\nW 01FF\nR 01FF\n"
  stdout = cells_csv(["fixed,01FF,16,15,variables,1,1,0,false"])
  with_tool(() => {
    expect run_command("cells - --from 9", input: input) == CommandResult { stdout }
  })
}

test "a line past the trace's end counts no access" with scenarios {
  input = "window prg 8000 BFFF\nbank prg 0\nR 8000\nW 0000\n"
  stdout = """
    bank   addresses  kind       bytes  reads  writes  fetches
    fixed  0000-7FFF  untouched  32768      0       0        0
    prg    8000-BFFF  untouched  16384      0       0        0
    fixed  C000-FFFF  untouched  16384      0       0        0
    total                                   0       0        0

    """
  with_tool(() => {
    expect run_command("regions - --from 1000", input: input) == CommandResult { stdout }
  })
}

test "--from changes no refusal" with scenarios {
  command = each("map", "regions", "cells")
  input = each(
    "R 0000\nrom 8000 FFFF\nR 8000\n",
    "window prg 8000 BFFF\nR 8000\nbank prg 0\nR 8000\n",
    "R 0000\nR 80",
  )
  with_tool(() => {
    outcome = run_command("{command} - --from {each(3, 4)}", input: input)
    expect outcome.exit_code == 1 and outcome.stdout == "" and outcome.stderr.contains("line 2")
    expect outcome == run_command("{command} -", input: input)
  })
}

test "--from has to be a whole number, from 1 up" with scenarios {
  command = each("map", "regions", "cells")
  line = each("0", "00", "-1", "-99999999999999999999", "1.5", "0x10", "1,000", "+", "++1", "two")
  with_tool(() => {
    outcome = run_command("{command} - --from {line}", input: "R 0000\n")
    expect outcome.exit_code == 2 and outcome.stdout == "" and outcome.stderr.contains("--from")
  })
}

test "--from 1 changes nothing" with scenarios {
  command = each("map", "regions", "cells")
  with_tool(() => {
    expect run_command("{command} in --from {each("1", "01", "+1")}") == run_command("{command} in")
  })
}

test "no line is too large for --from" with scenarios {
  line = each("2", "9223372036854775807", "18446744073709551617", "9".repeat(300))
  stdout = cells_csv([])
  with_tool(() => {
    expect run_command("cells - --from {line}", input: "R 0000\n") == CommandResult { stdout }
  })
}

test "code that's written before --from is marked, whenever it runs" with scenarios {
  start_up = "W 0300\nW 0301\nW 0302\nW 0303\nX 0301\nX 0302\n"
  input = start_up + "X 0300\nW 0302\n"
  cells = cells_csv([
    "fixed,0300,15,31,code,0,0,1,true",
    "fixed,0301,14,31,untouched,0,0,0,true",
    "fixed,0302,14,30,variables,0,1,0,true",
  ])
  regions = """
    bank   addresses  kind       bytes  reads  writes  fetches
    fixed  0000-02FF  untouched    768      0       0        0
    fixed  0300       code           1      0       0        1
    fixed  0301       untouched      1      0       0        0
    fixed  0302       variables      1      0       1        0
    fixed  0303-FFFF  untouched  64765      0       0        0
    total                                   0       1        1
    written, then executed: fixed 0300-0302

    """
  with_tool(() => {
    expect run_command("cells - --from 7", input: input) == CommandResult { stdout: cells }
    expect run_command("regions - --from 7", input: input) == CommandResult { stdout: regions }
  })
}

test "--from doesn't hide code that was both written and run before it" with scenarios {
  stdout = cells_csv([
    "fixed,0500,0,48,untouched,0,0,0,true",
    "fixed,8000,128,128,code,0,0,1,false",
  ])
  with_tool(() => {
    expect run_command("cells - --from 3", input: "W 0500\nX 0500\nX 8000\n")
      == CommandResult { stdout }
  })
}

test "map says which line it counts from" with scenarios {
  clearing = List.filled_by(2048, address => "W {address.hex(4)}\n").join("")
  with_tool(() => {
    write_file("game.trace", "# start-up\n{clearing}# play\nR 0010\n")
    expect run_command("map game.trace --from 2051").stdout
      .contains(">From line 2,051: 1 access (1 read, 0 writes, 0 fetches) to 1 byte, ")
  })
}

test "a second --machine is refused, and one file may hold the whole machine" with scenarios {
  input = "W 8000\nX 8000\nW 2000\n"
  stdout = cells_csv([
    "fixed,2000,64,64,registers,0,1,0,false",
    "fixed,8000,128,128,code,0,1,1,false",
  ])
  with_tool(() => {
    write_file("cartridge.txt", "rom 8000 FFFF\n")
    write_file("console.txt", "io 2000 2007\n")
    write_file("both.txt", "rom 8000 FFFF\nio 2000 2007\n")
    expect run_command("cells - --machine both.txt", input: input) == CommandResult { stdout }
    outcome = run_command("cells - --machine cartridge.txt --machine console.txt", input: input)
    expect outcome.exit_code == 2 and outcome.stdout == "" and outcome.stderr.contains("--machine")
  })
}

test "any option that's given twice is refused, however it's spelled" with scenarios {
  (command, option) = each(
    ("regions - --from 2 --from 2", "--from"),
    ("map in --from=1 -o out --from 2", "--from"),
    ("cells --machine empty in --machine empty -o out", "--machine"),
    ("map in --machine=empty --machine empty", "--machine"),
    ("map in --title a --title a -o out", "--title"),
    ("demo --seed 1 --seed 1 -o out", "--seed"),
    ("cells in --out out --out other", "--out"),
    ("cells in -o out --out out", "--out"),
    ("--out out cells in -oother", "--out"),
  )
  with_tool(() => {
    write_file("empty", "")
    outcome = run_command(command, input: "W 8000\nX 8000\nW 2000\n")
    expect outcome.exit_code == 2 and outcome.stdout == ""
    expect outcome.stderr.contains("{option} was given twice")
    expect read_file("out") is none and read_file("other") is none
  })
}

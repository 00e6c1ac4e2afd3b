// A trace whose last line has no ending, and may have been cut off.
import server/scenarios { CommandResult, read_file, run_command, write_file }
import /src/curve { Address }
import /src/main { cells_csv, small_trace, with_tool }

fn cut_off_at(line: Int) -> CommandResult {
  message = "the trace may be cut off in this address, so end the line or remove it"
  CommandResult { exit_code: 1, stderr: "memcurve: line {line}: {message}\n" }
}

test "a trace that stops in the middle of an address is refused" with scenarios {
  command = each("map", "regions", "cells")
  (input, line) = each(
    ("W 000C\nX C000\nX C", 3),
    ("W 0C00\nX $C000\nX $C00", 3),
    ("R 0x8000\r\nR 0", 2),
    ("R 00008000\nR 000080", 2),
  )
  with_tool(() => {
    expect run_command("{command} -", input: input) == cut_off_at(line)
    write_file("game.trace", input)
    expect run_command("{command} game.trace -o out") == cut_off_at(line)
    expect read_file("out") is none
  })
}

test "a last address is whole if it has four digits, or anything follows it" with scenarios {
  (input, stdout) = each(
    (
      "W 000C\nX C000\nX 0xC001",
      cells_csv([
        "fixed,000C,3,1,variables,0,1,0,false",
        "fixed,C000,255,127,code,0,0,1,false",
        "fixed,C001,254,127,code,0,0,1,false",
      ]),
    ),
    ("W C\r\nX C\r", cells_csv(["fixed,000C,3,1,code,0,1,1,true"])),
    ("R 80\nR 80 # the last key", cells_csv(["fixed,0080,8,8,constants,2,0,0,false"])),
    ("R 000080\nR 000080 ", cells_csv(["fixed,0080,8,8,constants,2,0,0,false"])),
  )
  with_tool(() => {
    expect run_command("cells -", input: input) == CommandResult { stdout }
  })
}

test "a last line that has another mistake gets that one's message" with scenarios {
  input = each(
    "R",
    "R $",
    "R 0x",
    "R 1G",
    "R 10000",
    "R 1 2",
    "R\r0",
    "window w 0 FF\nR 8",
    "window w 10 1F\nmirror 0 F of 10 1F\nR 8",
  )
  with_tool(() => {
    outcome = run_command("cells -", input: input)
    expect outcome.exit_code == 1 and outcome == run_command("cells -", input: input + "\n")
  })
}

test "a line may be longer than the reader's buffer" with scenarios {
  long_line = "R" + " ".repeat(200_000) + "7"
  with_tool(() => {
    write_file("whole", "{long_line}\n{long_line}\n")
    expect run_command("cells whole").stdout == cells_csv(["fixed,0007,1,2,constants,2,0,0,false"])
    write_file("cut", "{long_line}\n{long_line}")
    expect run_command("cells cut") == cut_off_at(2)
  })
}

table Prefix | text: Str {
  bare       | ""
  dollar     | "$"
  zero_x     | "0x"
}

table Tail | text: Str {
  nothing  | ""
  space    | " "
  tab      | "\t"
  comment  | " # key 12"
  tight    | "#AB"
}

type Width = Int where 1 <= it <= 4

table Letter | text: Str {
  read       | "R"
  write      | "W"
  fetch      | "X"
}

// An access as an emulator might log it. Its address is padded to `width` digits.
data Logged { letter: Letter, prefix: Prefix, address: Address, width: Width, tail: Tail }

fn Logged.digits(self) -> Text { @address.hex(@width) }

fn Logged.access(self) -> Text { "{@letter.text} {@prefix.text}{@digits()}" }

test "wherever an access is cut, it's refused unless it's known to be whole" (
  earlier: List<Logged>,
  last: Logged,
  has_return: Bool,
) with scenarios {
  ending = if has_return { "\r\n" } else { "\n" }
  start = earlier.map(logged => logged.access() + logged.tail.text + ending).join("")
  line = last.access() + last.tail.text + ending
  whole_from = last.access().size + if last.digits().size == 4 { 0 } else { 1 }
  with_tool(() => {
    whole = run_command("cells -", input: start + line)
    expect whole.exit_code == 0
    for size in 1..line.size {
      outcome = run_command("cells -", input: start + line[..size])
      if size >= whole_from {
        expect outcome == whole
      } else {
        expect outcome.exit_code == 1 and outcome.stdout == ""
        expect outcome.stderr.starts_with("memcurve: line {earlier.size + 1}: ")
      }
    }
  })
}

test "wherever any other line is cut, it adds no access and moves none" with scenarios {
  (start, line) = each(
    ("", "window rom 8000 BFFF"),
    (small_trace + "\n", "bank rom 12"),
    (small_trace + "\n", "# X 8000"),
  )
  with_tool(() => {
    before = run_command("cells -", input: start)
    for size in 1..=line.size {
      input = start + line[..size]
      outcome = run_command("cells -", input: input)
      expect outcome == run_command("cells -", input: input + "\n")
      expect outcome == before or (outcome.exit_code == 1 and outcome.stdout == "")
    }
  })
}

// What's refused, with which message and exit code. cut_traces.tests has the traces that are cut
// off.
import server/scenarios { CommandResult, read_file, run_command, write_file }
import /src/main { cells_csv, small_trace, with_tool }

// Mistakes in the trace

test "a bad line is named, and an earlier output is left alone" with scenarios {
  with_tool(() => {
    write_file("out", "earlier")
    message = "memcurve: line 2: an address is hexadecimal, from 0000 to FFFF\n"
    expect run_command("cells - -o out", input: "R 0\r\nR 10000\r\n")
      == CommandResult { exit_code: 1, stderr: message }
    expect read_file("out") == "earlier"
  })
}

test "a trace whose lines end in carriage returns is refused" with scenarios {
  with_tool(() => {
    message =
      "memcurve: line 1: a line ends with LF or CR LF, and not with a carriage return alone\n"
    expect run_command("cells -", input: "# c\rR 0\rW 1\r")
      == CommandResult { exit_code: 1, stderr: message }
  })
}

test "a carriage return in a later line's comment is refused at that line" with scenarios {
  message = "a line ends with LF or CR LF, and not with a carriage return alone"
  with_tool(() => {
    expect run_command("cells -", input: "R 0000\n# a note\rW 0001\n")
      == CommandResult { exit_code: 1, stderr: "memcurve: line 2: {message}\n" }
  })
}

test "--from changes no refusal" with scenarios {
  command = each("map", "regions", "cells")
  input = each(
    "R 0000\nrom 8000 FFFF\nR 8000\n",
    "window prg 8000 BFFF\nR 8000\nbank prg 0\nR 8000\n",
    "R 0000\nR 80",
  )
  with_tool(() => {
    outcome = run_command("{command} - --from {each(3, 4)}", input: input)
    expect outcome.exit_code == 1 and outcome.stdout == "" and outcome.stderr.contains("line 2")
    expect outcome == run_command("{command} -", input: input)
  })
}

// Mistakes in the machine's file

test "a mistake in the machine's file is named with its line, and gives no output" with scenarios {
  command = each("map", "regions", "cells")
  (machine, message) = each(
    (
      "# mirrors\nmirror 0800 0FFF of 0000 07FF\nmirror 0400 04FF of 6000 60FF\n",
      "line 3: a mirror's target can't overlap a mirror",
    ),
    ("rom 8000 FFFF\nR 0000\n", "line 2: a machine's file can't hold an access"),
    ("R 0", "line 1: a machine's file can't hold an access"),
    ("io 2 1", "line 1: this range ends before it starts"),
  )
  with_tool(() => {
    write_file("console.txt", machine)
    expect run_command(
      "{command} - --machine console.txt {each("", "-o out")}".trim(),
      input: "R 0000\n",
    ) == CommandResult { exit_code: 1, stderr: "memcurve: console.txt: {message}\n" }
    expect read_file("out") is none
  })
}

test "an access in the machine's file is refused, though the trace is sound" with scenarios {
  message = "memcurve: console.txt: line 2: a machine's file can't hold an access\n"
  with_tool(() => {
    write_file("console.txt", "rom 8000 FFFF\nR 0000\n")
    expect run_command("regions - --machine console.txt", input: "X 8000\n")
      == CommandResult { exit_code: 1, stderr: message }
  })
}

test "after the machine's file, the trace's lines are numbered from 1" with scenarios {
  with_tool(() => {
    write_file("console.txt", "rom C000 FFFF\nstack 0100 01FF\nmirror 6000 7FFF of 0000 07FF\n")
    expect run_command("map - --machine console.txt", input: "# a game\nwindow save 7000 7FFF\n")
      == CommandResult {
        exit_code: 1,
        stderr: "memcurve: line 2: a mirror and a window can't overlap\n",
      }
  })
}

// Files that are missing, or would be overwritten

test "a missing trace, and an output that is the trace" with scenarios {
  with_tool(() => {
    expect run_command("regions x")
      == CommandResult { exit_code: 2, stderr: "memcurve: \"x\": no such file or folder\n" }
    expect run_command("regions in -o ./in")
      == CommandResult { exit_code: 2, stderr: "memcurve: --out would overwrite the trace\n" }
    expect read_file("in") == small_trace
  })
}

test "a missing machine's file, and an output that is that file" with scenarios {
  command = each("map", "regions", "cells")
  with_tool(() => {
    expect run_command("{command} in --machine x")
      == CommandResult { exit_code: 2, stderr: "memcurve: \"x\": no such file or folder\n" }
    write_file("console.txt", "rom 8000 FFFF\n")
    expect run_command("{command} - --machine console.txt -o console.txt", input: "X 8000\n")
      == CommandResult {
        exit_code: 2,
        stderr: "memcurve: --out would overwrite the machine's file\n",
      }

    expect read_file("console.txt") == "rom 8000 FFFF\n"
  })
}

// Wrong options

test "--from has to be a whole number, from 1 up" with scenarios {
  command = each("map", "regions", "cells")
  line = each("0", "00", "-1", "-99999999999999999999", "1.5", "0x10", "1,000", "+", "++1", "two")
  with_tool(() => {
    outcome = run_command("{command} - --from {line}", input: "R 0000\n")
    expect outcome.exit_code == 2 and outcome.stdout == "" and outcome.stderr.contains("--from")
  })
}

test "a second --machine is refused, and one file may hold the whole machine" with scenarios {
  input = "W 8000\nX 8000\nW 2000\n"
  stdout = cells_csv([
    "fixed,2000,64,64,registers,0,1,0,false",
    "fixed,8000,128,128,code,0,1,1,false",
  ])
  with_tool(() => {
    write_file("cartridge.txt", "rom 8000 FFFF\n")
    write_file("console.txt", "io 2000 2007\n")
    write_file("both.txt", "rom 8000 FFFF\nio 2000 2007\n")
    expect run_command("cells - --machine both.txt", input: input) == CommandResult { stdout }
    outcome = run_command("cells - --machine cartridge.txt --machine console.txt", input: input)
    expect outcome.exit_code == 2 and outcome.stdout == "" and outcome.stderr.contains("--machine")
  })
}

test "any option that's given twice is refused, however it's spelled" with scenarios {
  (command, option) = each(
    ("regions - --from 2 --from 2", "--from"),
    ("map in --from=1 -o out --from 2", "--from"),
    ("cells --machine empty in --machine empty -o out", "--machine"),
    ("map in --machine=empty --machine empty", "--machine"),
    ("map in --title a --title a -o out", "--title"),
    ("demo --seed 1 --seed 1 -o out", "--seed"),
    ("cells in --out out --out other", "--out"),
    ("cells in -o out --out out", "--out"),
    ("--out out cells in -oother", "--out"),
  )
  with_tool(() => {
    write_file("empty", "")
    outcome = run_command(command, input: "W 8000\nX 8000\nW 2000\n")
    expect outcome.exit_code == 2 and outcome.stdout == ""
    expect outcome.stderr.contains("{option} was given twice")
    expect read_file("out") is none and read_file("other") is none
  })
}

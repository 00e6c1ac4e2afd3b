// How the trace is split into lines.
import server/scenarios { run_command }
import /src/main { cells_csv, with_tool }

const readme_trace = """
  window rom 8000 BFFF   # these addresses are switchable. Declare windows before any access
  bank rom 3             # from here on, the window shows bank 3
  X 8000                 # an instruction fetch
  R $0012                # a read
  W 0x01FF               # a write
  """

test "README's trace is read, also as a Windows editor saves it" with scenarios {
  input = each(readme_trace, "\u{FEFF}" + readme_trace.replace("\n", "\r\n") + "\r\n")
  with_tool(() => {
    expect run_command("cells -", input: input).stdout == cells_csv([
      "fixed,0012,5,1,constants,1,0,0,false",
      "fixed,01FF,16,15,variables,0,1,0,false",
      "rom:3,8000,128,128,code,0,0,1,false",
    ])
  })
}

test "no other line separator ends a comment" with scenarios {
  separator = each("\u{C}", "\u{85}", "\u{2028}")
  with_tool(() => {
    expect run_command("cells -", input: "R 7 # a key{separator}W 7\n").stdout
      == cells_csv(["fixed,0007,1,2,constants,1,0,0,false"])
  })
}

table Sample | text: Str     | reads: Int {
  blank      | ""            | 0
  comment    | "# R 7"       | 0
  access     | "R 7"         | 1
  annotated  | "R 7 # a key" | 1
}

table Ending | text: Str {
  lf         | "\n"
  cr_lf      | "\r\n"
  cr         | "\r"
}

test "however lines end, every access is counted or the trace is refused" (
  lines: List<(Sample, Ending)>,
) with scenarios {
  input = "R 7\n" + lines.map(((sample, ending)) => sample.text + ending.text).join("")
  reads = 1 + lines.sum(((sample, _)) => sample.reads)
  with_tool(() => {
    outcome = run_command("cells -", input: input)
    if outcome.exit_code == 0 {
      expect outcome.stdout == cells_csv(["fixed,0007,1,2,constants,{reads},0,0,false"])
    } else {
      expect outcome.exit_code == 1 and outcome.stdout == ""
      expect lines.any(((_, ending)) => ending == :cr)
    }
  })
}

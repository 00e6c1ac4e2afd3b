// These tests run the real main on a simulated machine, and try each command on a plain trace. The
// files in end_to_end/ do the same for one topic each, with the helpers that are here.
import server/scenarios { CommandResult, read_file, run_command }

pub const small_trace = """
  window rom 8000 BFFF
  bank rom 0
  X 8000
  W 0300
  bank rom 1
  R 8000
  X 0300
  """

// Runs the scene on a machine whose file "in" holds `small_trace`.
pub fn with_tool(scene: fn()) {
  scenarios.run(main, autostart: false, files: [("in", small_trace)], scene)
}

// What `cells` prints, if it has these rows.
pub fn cells_csv(rows: [Str]) -> Text {
  header = "bank,address,x,y,kind,reads,writes,fetches,written_then_executed\n"
  header + rows.map(row => "{row}\n").join("")
}

test "regions lists each bank by itself, the totals and the marks" with scenarios {
  table_text = """
    bank   addresses  kind       bytes  reads  writes  fetches
    fixed  0000-02FF  untouched    768      0       0        0
    fixed  0300       code           1      0       1        1
    fixed  0301-7FFF  untouched  31999      0       0        0
    rom:0  8000       code           1      0       0        1
    rom:0  8001-BFFF  untouched  16383      0       0        0
    rom:1  8000       constants      1      1       0        0
    rom:1  8001-BFFF  untouched  16383      0       0        0
    fixed  C000-FFFF  untouched  16384      0       0        0
    total                                   1       1        2
    written, then executed: fixed 0300

    """
  with_tool(() => {
    expect run_command("regions in") == CommandResult { stdout: table_text }
  })
}

test "regions lists a lone marked byte and a lone byte of code" with scenarios {
  table_text = """
    bank   addresses  kind       bytes  reads  writes  fetches
    fixed  0000-04FF  untouched   1280      0       0        0
    fixed  0500       code           1      0       1        1
    fixed  0501-7FFF  untouched  31487      0       0        0
    fixed  8000       code           1      0       0        1
    fixed  8001-FFFF  untouched  32767      0       0        0
    total                                   0       1        2
    written, then executed: fixed 0500

    """
  with_tool(() => {
    expect run_command("regions -", input: "W 0500\nX 0500\nX 8000\n")
      == CommandResult { stdout: table_text }
  })
}

const small_cells = cells_csv([
  "fixed,0300,15,31,code,0,1,1,true",
  "rom:0,8000,128,128,code,0,0,1,false",
  "rom:1,8000,128,128,constants,1,0,0,false",
])

test "cells reads standard input, and prints or saves" with scenarios {
  with_tool(() => {
    expect run_command("cells -", input: small_trace) == CommandResult { stdout: small_cells }
    expect run_command("cells in -o out") == CommandResult {}
    expect read_file("out") == small_cells
  })
}

test "a window may be named fixed" with scenarios {
  input = "window fixed 8000 BFFF\nbank fixed 0\nX 8000\nR 7\n"
  with_tool(() => {
    expect run_command("cells -", input: input).stdout == cells_csv([
      "fixed,0007,1,2,constants,1,0,0,false",
      "fixed:0,8000,128,128,code,0,0,1,false",
    ])
  })
}

test "map saves an SVG with the title" with scenarios {
  with_tool(() => {
    expect run_command("map in --title Comet -o out.svg") == CommandResult {}
    expect read_file("out.svg") is some(svg) and svg.starts_with("<svg") and svg.contains(">Comet<")
  })
}

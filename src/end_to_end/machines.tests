// What declared ranges and mirrors do, whether the trace or the machine's file has them.
import server/scenarios { CommandResult, run_command, write_file }
import /src/main { cells_csv, with_tool }

test "a write that switches banks marks nothing in declared ROM" with scenarios {
  input = "W 8000\nbank prg 1\nW 8000\nX 8000\nX 8001\nR C010\nW C010\nW E000\n"
  stdout = """
    bank   addresses  kind       bytes  reads  writes  fetches
    fixed  0000-7FFF  untouched  32768      0       0        0
    prg:0  8000       registers      1      0       1        0
    prg:0  8001-BFFF  untouched  16383      0       0        0
    prg:1  8000-8001  code           2      0       1        2
    prg:1  8002-BFFF  untouched  16382      0       0        0
    fixed  C000-C00F  untouched     16      0       0        0
    fixed  C010       constants      1      1       1        0
    fixed  C011-DFFF  untouched   8175      0       0        0
    fixed  E000       registers      1      0       1        0
    fixed  E001-FFFF  untouched   8191      0       0        0
    total                                   1       4        2

    """
  with_tool(() => {
    write_file("console.txt", "window prg 8000 BFFF\nbank prg 0\nrom 8000 FFFF\n")
    expect run_command("regions - --machine console.txt", input: input) == CommandResult { stdout }
  })
}

test "code that's written at one address and run at its mirror is marked" with scenarios {
  input = "mirror 0800 1FFF of 0000 07FF\nW 0300\nW 1B01\nX 0B00\nX 0301\nR 1300\n"
  stdout = """
    bank   addresses  kind       bytes  reads  writes  fetches
    fixed  0000-02FF  untouched    768      0       0        0
    fixed  0300-0301  code           2      1       2        2
    fixed  0302-07FF  untouched   1278      0       0        0
    fixed  0800-1FFF  mirror      6144      0       0        0
    fixed  2000-FFFF  untouched  57344      0       0        0
    total                                   1       2        2
    written, then executed: fixed 0300-0301

    """
  with_tool(() => {
    expect run_command("regions -", input: input) == CommandResult { stdout }
  })
}

test "registers are counted through their mirror, and code that runs in them is marked"
    with scenarios {
  input = "W 2000\nR 3FFA\nR 2002\nW 2008\nR 4017\nW 4000\nX 4000\n"
  stdout = cells_csv([
    "fixed,2000,64,64,registers,0,2,0,false",
    "fixed,2002,65,65,registers,2,0,0,false",
    "fixed,4000,0,128,code,0,1,1,true",
    "fixed,4017,1,134,registers,1,0,0,false",
  ])
  with_tool(() => {
    write_file(
      "console.txt",
      "io 2000 2007\nmirror 2008 3FFF of 2000 2007\nio 4000 4017  # sound and pads\n",
    )
    expect run_command("cells - --machine console.txt", input: input) == CommandResult { stdout }
  })
}

test "a declared stack has its own regions, and a mark may cross its edge" with scenarios {
  input = "W 00FA\nR 00FC\nR 0100\nW 0101\nW 0104\nR 01FD\nW 01FE\nW 01FF\nW 0200\nX 01FF\nX 0200\n"
  stdout = """
    bank   addresses  kind       bytes  reads  writes  fetches
    fixed  0000-00F9  untouched    250      0       0        0
    fixed  00FA       variables      1      0       1        0
    fixed  00FB       untouched      1      0       0        0
    fixed  00FC       constants      1      1       0        0
    fixed  00FD-00FF  untouched      3      0       0        0
    fixed  0100-0104  stack          5      1       2        0
    fixed  0105-01FC  untouched    248      0       0        0
    fixed  01FD-01FE  stack          2      1       1        0
    fixed  01FF       code           1      0       1        1
    fixed  0200       code           1      0       1        1
    fixed  0201-FFFF  untouched  65023      0       0        0
    total                                   3       6        2
    written, then executed: fixed 01FF-0200

    """
  with_tool(() => {
    write_file("console.txt", "stack 0100 01FF\n")
    expect run_command("regions - --machine console.txt", input: input) == CommandResult { stdout }
  })
}

test "a mirror reaches the bank that's showing at its target" with scenarios {
  input = "window ram D000 DFFF\nbank ram 1\nW F000\nbank ram 2\nX D000\nW D001\nX F001\nbank ram 1\nX F001\nR E000\n"
  stdout = cells_csv([
    "fixed,C000,255,127,constants,1,0,0,false",
    "ram:1,D000,191,127,variables,0,1,0,false",
    "ram:1,D001,191,126,code,0,0,1,false",
    "ram:2,D000,191,127,code,0,0,1,false",
    "ram:2,D001,191,126,code,0,1,1,true",
  ])
  with_tool(() => {
    write_file("console.txt", "mirror E000 FDFF of C000 DDFF\n")
    expect run_command("cells - --machine console.txt", input: input) == CommandResult { stdout }
  })
}

const readme_machine = """
  stack 0100 01FF
  mirror 0800 1FFF of 0000 07FF   # 2 KB of RAM, repeated three more times
  io 2000 2007                    # video
  mirror 2008 3FFF of 2000 2007
  io 4000 4017                    # sound and pads
  rom 8000 FFFF                   # a write here switches banks, and changes no byte
  window prg 8000 BFFF
  bank prg 0                      # the bank that shows when the trace starts
  """

test "README's machine is read like the start of a trace, however its lines end" with scenarios {
  command = each("map", "regions", "cells")
  machine = each(readme_machine, "\u{FEFF}" + readme_machine.replace("\n", "\r\n") + "\r\n")
  input = "W 0300\nX 0B00\nR 01FF\nR 3FFA\nW 8000\nX 8000\n"
  with_tool(() => {
    write_file("console.txt", machine)
    outcome = run_command("{command} - --machine console.txt", input: input)
    expect outcome.exit_code == 0
    expect outcome == run_command("{command} -", input: "{readme_machine}\n{input}")
  })
}

test "the machine's file is never taken to be cut off" with scenarios {
  input = "X 8000\n"
  stdout = cells_csv(["prg:1,8000,128,128,code,0,0,1,false"])
  with_tool(() => {
    write_file("console.txt", "window prg 8000 BFFF\nbank prg 1")
    expect run_command("cells - --machine console.txt", input: input) == CommandResult { stdout }
  })
}

// Leaving out the start-up with `--from`.
import server/scenarios { CommandResult, run_command, write_file }
import /src/helpers { sweep }
import /src/main { cells_csv, with_tool }

test "RAM that's only cleared before --from is untouched, and a table that's built is constant"
    with scenarios {
  input = "X C000\nW 0000\nW 0001\nW 0002\nW 0003\nW 0300\nW 0301\nX C100\nR 0001\nW 0001\nR 0300\nR 0301\n"
  stdout = """
    bank   addresses  kind       bytes  reads  writes  fetches
    fixed  0000       untouched      1      0       0        0
    fixed  0001       variables      1      1       1        0
    fixed  0002-02FF  untouched    766      0       0        0
    fixed  0300-0301  constants      2      2       0        0
    fixed  0302-C0FF  untouched  48638      0       0        0
    fixed  C100       code           1      0       0        1
    fixed  C101-FFFF  untouched  16127      0       0        0
    total                                   3       1        1

    """
  with_tool(() => {
    expect run_command("regions - --from 8", input: input) == CommandResult { stdout }
  })
}

test "--from counts blank lines and comments, and not the machine's file" with scenarios {
  input = "# start-up\n\nW 0010\nW 2000\nW 0811\nR 0010\nR 2002\n"
  stdout = cells_csv([
    "fixed,0010,4,0,constants,1,0,0,false",
    "fixed,0011,4,1,variables,0,1,0,false",
    "fixed,2002,65,65,registers,1,0,0,false",
  ])
  with_tool(() => {
    write_file("console.txt", "mirror 0800 1FFF of 0000 07FF\nio 2000 2007\n")
    expect run_command("cells - --from 5 --machine console.txt", input: input)
      == CommandResult { stdout }
  })
}

test "bank switches before --from apply, and a bank that's only read there is left out"
    with scenarios {
  input = "window prg 8000 BFFF\nbank prg 0\nR 8000\nbank prg 2\nR 8000\n# play\nX 8001\nbank prg 1\nR 8000\n"
  stdout = """
    bank   addresses  kind       bytes  reads  writes  fetches
    fixed  0000-7FFF  untouched  32768      0       0        0
    prg:1  8000       constants      1      1       0        0
    prg:1  8001-BFFF  untouched  16383      0       0        0
    prg:2  8000       untouched      1      0       0        0
    prg:2  8001       code           1      0       0        1
    prg:2  8002-BFFF  untouched  16382      0       0        0
    fixed  C000-FFFF  untouched  16384      0       0        0
    total                                   1       0        1

    """
  with_tool(() => {
    expect run_command("regions - --from 6", input: input) == CommandResult { stdout }
  })
}

test "accesses before --from are no evidence for a stack" with scenarios {
  input = "W 01FF\nW 01FE\nW 01FD\nW 01FC\nR 01FC\nR 01FD\nR 01FE\nR 01FF\nW 01FF\nR 01FF\n"
  stdout = cells_csv(["fixed,01FF,16,15,variables,1,1,0,false"])
  with_tool(() => {
    expect run_command("cells - --from 9", input: input) == CommandResult { stdout }
  })
}

test "a line past the trace's end counts no access" with scenarios {
  input = "window prg 8000 BFFF\nbank prg 0\nR 8000\nW 0000\n"
  stdout = """
    bank   addresses  kind       bytes  reads  writes  fetches
    fixed  0000-7FFF  untouched  32768      0       0        0
    prg    8000-BFFF  untouched  16384      0       0        0
    fixed  C000-FFFF  untouched  16384      0       0        0
    total                                   0       0        0

    """
  with_tool(() => {
    expect run_command("regions - --from 1000", input: input) == CommandResult { stdout }
  })
}

test "--from 1 changes nothing" with scenarios {
  command = each("map", "regions", "cells")
  with_tool(() => {
    expect run_command("{command} in --from {each("1", "01", "+1")}") == run_command("{command} in")
  })
}

test "no line is too large for --from" with scenarios {
  line = each("2", "9223372036854775807", "18446744073709551617", "9".repeat(300))
  stdout = cells_csv([])
  with_tool(() => {
    expect run_command("cells - --from {line}", input: "R 0000\n") == CommandResult { stdout }
  })
}

test "code that's written before --from is marked, whenever it runs" with scenarios {
  start_up = "W 0300\nW 0301\nW 0302\nW 0303\nX 0301\nX 0302\n"
  input = start_up + "X 0300\nW 0302\n"
  cells = cells_csv([
    "fixed,0300,15,31,code,0,0,1,true",
    "fixed,0301,14,31,untouched,0,0,0,true",
    "fixed,0302,14,30,variables,0,1,0,true",
  ])
  regions = """
    bank   addresses  kind       bytes  reads  writes  fetches
    fixed  0000-02FF  untouched    768      0       0        0
    fixed  0300       code           1      0       0        1
    fixed  0301       untouched      1      0       0        0
    fixed  0302       variables      1      0       1        0
    fixed  0303-FFFF  untouched  64765      0       0        0
    total                                   0       1        1
    written, then executed: fixed 0300-0302

    """
  with_tool(() => {
    expect run_command("cells - --from 7", input: input) == CommandResult { stdout: cells }
    expect run_command("regions - --from 7", input: input) == CommandResult { stdout: regions }
  })
}

test "--from doesn't hide code that was both written and run before it" with scenarios {
  stdout = cells_csv([
    "fixed,0500,0,48,untouched,0,0,0,true",
    "fixed,8000,128,128,code,0,0,1,false",
  ])
  with_tool(() => {
    expect run_command("cells - --from 3", input: "W 0500\nX 0500\nX 8000\n")
      == CommandResult { stdout }
  })
}

test "map says which line it counts from" with scenarios {
  clearing = sweep("W", 0, 2048).replace(";", "\n")
  with_tool(() => {
    write_file("game.trace", "# start-up\n{clearing}# play\nR 0010\n")
    expect run_command("map game.trace --from 2051").stdout
      .contains(">From line 2,051: 1 access (1 read, 0 writes, 0 fetches) to 1 byte, ")
  })
}

test "marked bytes with no counted access are listed in order among the others" with scenarios {
  input = "W 0300\nW 0301\nW 0302\nW 0303\nX 0300\nX 0301\nX 0303\nR 02FF\nR 0301\nX 0302\nW 0304\n"
  stdout = cells_csv([
    "fixed,02FF,16,31,constants,1,0,0,false",
    "fixed,0300,15,31,untouched,0,0,0,true",
    "fixed,0301,14,31,constants,1,0,0,true",
    "fixed,0302,14,30,code,0,0,1,true",
    "fixed,0303,15,30,untouched,0,0,0,true",
    "fixed,0304,15,29,variables,0,1,0,false",
  ])
  with_tool(() => {
    expect run_command("cells - --from 8", input: input) == CommandResult { stdout }
  })
}

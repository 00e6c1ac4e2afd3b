// Which kinds, regions and marks a trace gets, if nothing is declared but windows.
import server/scenarios { CommandResult, run_command }
import /src/main { cells_csv, with_tool }

test "four nested pushes are a stack, and three are variables" with scenarios {
  input = "W 01FF\nW 01FE\nW 01FD\nW 01FC\nR 01FC\nR 01FD\nR 01FE\nR 01FF\nW 0300\nW 0301\nW 0302\nR 0302\nR 0301\nR 0300\n"
  stdout = """
    bank   addresses  kind       bytes  reads  writes  fetches
    fixed  0000-01FB  untouched    508      0       0        0
    fixed  01FC-01FF  stack          4      4       4        0
    fixed  0200-02FF  untouched    256      0       0        0
    fixed  0300-0302  variables      3      3       3        0
    fixed  0303-FFFF  untouched  64765      0       0        0
    total                                   7       7        0

    """
  with_tool(() => {
    expect run_command("regions -", input: input) == CommandResult { stdout }
  })
}

test "a region takes in a gap up to its kind's limit, and no longer one" with scenarios {
  input = "W 0000\nW 0010\nW 0021\nX 8000\nX 8080\nX 8101\nR C000\nR C080\nR C101\n"
  stdout = """
    bank   addresses  kind       bytes  reads  writes  fetches
    fixed  0000-0010  variables     17      0       2        0
    fixed  0011-0020  untouched     16      0       0        0
    fixed  0021       variables      1      0       1        0
    fixed  0022-7FFF  untouched  32734      0       0        0
    fixed  8000-8080  code         129      0       0        2
    fixed  8081-8100  untouched    128      0       0        0
    fixed  8101       code           1      0       0        1
    fixed  8102-BFFF  untouched  16126      0       0        0
    fixed  C000-C080  constants    129      2       0        0
    fixed  C081-C100  untouched    128      0       0        0
    fixed  C101       constants      1      1       0        0
    fixed  C102-FFFF  untouched  16126      0       0        0
    total                                   3       3        3

    """
  with_tool(() => {
    expect run_command("regions -", input: input) == CommandResult { stdout }
  })
}

test "a record's field is a variable, and a write after a fetch marks nothing" with scenarios {
  input = "W 0200\nR 0208\nW 0210\nR 0218\nW 0221\nX 0400\nW 0400\n"
  stdout = cells_csv([
    "fixed,0200,16,16,variables,0,1,0,false",
    "fixed,0208,18,18,variables,1,0,0,false",
    "fixed,0210,16,20,variables,0,1,0,false",
    "fixed,0218,18,22,constants,1,0,0,false",
    "fixed,0221,21,20,variables,0,1,0,false",
    "fixed,0400,0,32,code,0,1,1,false",
  ])
  with_tool(() => {
    expect run_command("cells -", input: input) == CommandResult { stdout }
  })
}

test "code that's written through one window and run through another isn't marked" with scenarios {
  input = "window high 8000 9FFF\nwindow low 6000 7FFF\nbank low 10\nW 6000\nbank high 10\nX 8000\nbank low 9\nX 6000\n"
  stdout = """
    bank     addresses  kind       bytes  reads  writes  fetches
    fixed    0000-5FFF  untouched  24576      0       0        0
    low:9    6000       code           1      0       0        1
    low:9    6001-7FFF  untouched   8191      0       0        0
    low:10   6000       variables      1      0       1        0
    low:10   6001-7FFF  untouched   8191      0       0        0
    high:10  8000       code           1      0       0        1
    high:10  8001-9FFF  untouched   8191      0       0        0
    fixed    A000-FFFF  untouched  24576      0       0        0
    total                                     0       1        2

    """
  with_tool(() => {
    expect run_command("regions -", input: input) == CommandResult { stdout }
  })
}

# memcurve

Draws how a game uses the 64 KB of an imaginary console, from a trace of its reads, writes and
instruction fetches. The addresses are folded along a Hilbert curve, one byte to a cell, so that
neighbors stay together.

    stet release -o out/memcurve

    out/memcurve demo -o game.trace        # the trace of an invented game
    out/memcurve map game.trace --title "Comet Catcher" -o game.svg
    out/memcurve regions game.trace        # the regions and marks, as a table
    out/memcurve cells game.trace          # each touched byte's cell and counts, as CSV

A trace named `-` is read from standard input, and without `-o` the result is printed. The exit code
is 1 for a mistake in the trace, and 2 for a wrong option or a file that can't be read or written.
A trace of 100 million lines takes about 3 seconds. Memory grows with the number of different bytes
that it touches, and not with its length.

## The trace

    window rom 8000 BFFF   # these addresses are switchable. Declare windows before any access
    bank rom 3             # from here on, the window shows bank 3
    X 8000                 # an instruction fetch
    R $0012                # a read
    W 0x01FF               # a write

Addresses are hexadecimal, and bank numbers are decimal. A window needs a `bank` line before it's
used. Log one line for each byte, in the order that the processor made them, and use `X` for an
instruction's operands as well as its opcode. A line ends with LF or CR LF, and a carriage return in
the middle of one is refused.

## The picture

The curve runs from 0000 at the top left to FFFF at the top right. A lighter cell was busier.

| Color | Kind | The bytes were |
|-|-|-|
| blue | code | fetched |
| green | constant table | only read |
| amber | variables | written |
| violet | stack-like | written and read back, last in and first out, at least four deep |
| dark | untouched | never accessed |
| red | a mark on code | written and later fetched. A small mark also gets a ring |

Regions are outlined and labeled, and a browser shows their counts when you point at them. Up to six
tiny busy ones are enlarged at the right. The main map shows the busiest bank of each window, inside
a dashed line, and every other bank that was touched has its own panel below.

## What's proved, and what's tested

Proved, for every input:
- Each address has one cell, each cell has one address, and consecutive addresses touch.
- Each access that's accepted is counted once, at its address, in the bank that its window was
  showing. A byte's counts come from no other byte or bank, and all the counts add up to the number
  of accesses.
- A byte is flagged exactly when it was written and later fetched in the same bank. A bank's marked
  runs cover exactly the flagged bytes that they're made from.
- A bank's regions cover its addresses with no gap or overlap, and each touched byte is in a region
  of the kind that it was given. Whether the bytes that come in are in order and inside the bank is
  checked on every call.

Only tested:
- Reading the trace's text, and sorting the counted bytes into their banks.
- Finding stacks, which is a guess from the order of accesses, and where one region ends.
- The picture and the two listings. A script reads the SVG back into cells, and compares the painted
  cells, outlines and marks of every panel with its own reading of the trace.

# memcurve

Draws how a game uses the 64 KB of an imaginary console, from a trace of its reads, writes and
instruction fetches. The addresses are folded along a Hilbert curve, one byte to a cell, so that
neighbors stay together.

    stet release -o out/memcurve

    out/memcurve demo -o game.trace        # the trace of an invented game
    out/memcurve map game.trace --title "Comet Catcher" -o game.svg
    out/memcurve regions game.trace        # the regions and marks, as a table
    out/memcurve cells game.trace          # each touched or marked byte's cell and counts, as CSV

A trace named `-` is read from standard input, and without `-o` the result is printed. The exit code
is 1 for a mistake in the trace or the machine's file, and 2 for a wrong option or a file that can't
be read or written.

A trace of 100 million lines takes 3 to 8 seconds, depending on the computer. Memory grows with the
number of different bytes that it touches, and not with its length.

`--out` refuses to be the trace or the machine's file, but it doesn't look into the file that it
replaces. So what came through a pipe isn't protected: `cat t | memcurve regions - -o t` replaces t.

## The trace

    window rom 8000 BFFF   # these addresses are switchable. Declare windows before any access
    bank rom 3             # from here on, the window shows bank 3
    X 8000                 # an instruction fetch
    R $0012                # a read
    W 0x01FF               # a write

Addresses are hexadecimal, and bank numbers are decimal. A window needs a `bank` line before it's
used. Log one line for each byte, in the order that the processor made them, and use `X` for an
instruction's operands as well as its opcode. A line ends with LF or CR LF, and a carriage return in
the middle of one is refused.

A stopped emulator may leave its log cut off. So if the trace's very last byte is a digit of an
access's address, that address needs exactly four digits, not counting `$` or `0x`. Otherwise the
trace is refused, and you can end the line or remove it. An address that's followed by anything,
even a space, may have any number of digits. One that's padded to more than four digits and cut
after the fourth can't be told from a whole one, so `R 0000` that was to be `R 00008000` counts at
0000.

## The machine

Four more lines say what a trace can't show. Like `window`, they come before the first access. If
your emulator doesn't log them, put them in a file, and give it to `map`, `regions` or `cells`:

    out/memcurve map game.trace --machine console.txt -o game.svg

The file is read before the trace, and may hold any line but an access. This is a whole 6502
cartridge console:

    stack 0100 01FF
    mirror 0800 1FFF of 0000 07FF   # 2 KB of RAM, repeated three more times
    io 2000 2007                    # video
    mirror 2008 3FFF of 2000 2007
    io 4000 4017                    # sound and pads
    rom 8000 FFFF                   # a write here switches banks, and changes no byte
    window prg 8000 BFFF
    bank prg 0                      # the bank that shows when the trace starts

Ranges include both ends. `rom`, `io` and `stack` may overlap windows, and apply in every bank. A
byte that was fetched is always code. Otherwise:

| In | A touched byte is |
|-|-|
| `rom` | a constant table if it was read, and a register if it was only written |
| `io` | a register |
| `stack` | stack-like. Stacks are still guessed outside declared ranges |

A write to ROM is counted, but never leads to a mark.

A mirror repeats its target, the range after `of`, as often as it takes to fill the mirror. An
access to it is treated as one to the target, in the bank that's showing there. The mirror itself is
one region with counts of 0, and has no rows in `cells`.

No region crosses the edge of a declared range, though a mark may. A target isn't a declared range.
Two declared ranges can't overlap, a mirror can't overlap a window, and a target can't overlap any
mirror. The later of the two lines is refused.

## Leaving out the start-up

A game that clears its RAM when it starts seems to use all of it. To see what it uses in play, give
`map`, `regions` or `cells` the line where play begins:

    out/memcurve map game.trace --from 2051 -o game.svg

Lines are numbered as in the messages: from 1, with blank lines and comments, and without the
machine's file. An access before that line isn't counted. So RAM that was only cleared is untouched,
a table that was built and then only read is a constant table, and a bank that was only read is left
out. The earlier lines are still checked, and their windows, ranges and bank switches apply. A line
past the end counts nothing. The text under the picture's title begins "From line 2,051: ".

Marks still go by the whole trace, so code that's copied to RAM at start-up is marked. That's so
even if it only ran at start-up. A marked byte with no counted access is untouched, but it has a row
in `cells` with counts of 0, and its bank is listed and drawn.

## The picture

The curve runs from 0000 at the top left to FFFF at the top right. A lighter cell was busier.

| Color | Kind | The bytes were |
|-|-|-|
| blue | code | fetched |
| green | constant table | only read |
| amber | variables | written |
| violet | stack-like | written and read back, last in and first out, at least four deep |
| lime | registers | in `io`, or in `rom` and only written |
| hatched | mirror | reached at the target, which the label and the tooltip give |
| dark | untouched | never accessed, or only before `--from` |
| red | a mark | written and later fetched. A small mark also gets a ring |

Finding stacks makes no allowance for a processor's dummy reads. A 6502 reads its stack an extra
time on each call and return, and if those reads are logged, its stack counts as variables unless
you declare it.

Regions and marks are outlined and labeled, and a browser shows their counts when you point at them.
No label's line crosses another line or label, and a note counts the labels that were left out.
Up to six tiny busy ones are enlarged at the right. The main map shows the busiest bank of each
window, inside a dashed line, and every other bank that's touched or marked has its own panel below.

## What's proved, and what's tested

Proved, for every input on which the program doesn't panic or run out of memory:
- Each address has one cell, each cell has one address, and consecutive addresses touch.
- Once a line has been parsed, it's accepted exactly when it's valid. A window or a declared range
  comes before any access, and has none of the overlaps that are refused above. A window has a new
  name and overlaps no other, and a `bank` line names a window. An access doesn't reach a window
  that has no bank yet, wasn't found to be cut off, and isn't in the machine's file. A refused line
  changes nothing, and no output is opened after one. The first line to count has no part in this.
- A `bank` line switches its own window and no other. An access switches nothing. It's counted once
  if its line is the first to count or a later one. Otherwise it's neither counted nor used in the
  guess at stacks. It's counted at its address, or for a mirror's at the byte of the target that it
  repeats, in the bank that was showing there. Nothing is counted in a mirror.
- The listings and the picture are made from *areas*. Each is a bank of a window, a stretch of fixed
  memory, or a window in which nothing is touched or marked. Every address is in an area, and two
  areas share addresses only if they're different banks of one window.
- Each counted access is in exactly one area, which is its own bank's. A byte there has just the
  counted reads, writes and fetches that were made to it in that bank, and the areas' counts add up
  to the counted accesses. The counts of a region or a mark are the sums of its bytes'.
- An area's marks cover exactly the bytes that were written and later fetched in its bank, through
  whichever addresses, and aren't declared ROM. Every such byte has an area, whether or not any of
  its accesses is counted.
- An area's regions cover it with no gap or overlap, and each touched byte is in a region of its own
  kind. Going by the counted accesses, that's code exactly if it was fetched, and never untouched.
  In a declared range it's the kind that's given above. Elsewhere it's never a register, and never a
  table if it was written.
- No region crosses the edge of a declared range. Each mirror is one region, with its own target,
  and no other region is a mirror.

The proofs start at a parsed line, and stop at the areas. The rest is only tested:
- Splitting the file into lines, numbering them and parsing each, and how a bank's name is spelled.
- Finding that the last line has no ending, and is cut off. The tests cut generated accesses at
  every byte, and test/cuts.sh cuts the demo's trace.
- That `--out` isn't the trace or the machine's file, by its name, a link or a redirection
  (test/overwrite.sh), and that what the machine's file says is applied to the trace.
- Reading `--from` and passing it on, that a refusal's message is the same with it, and that a bank
  with no counted access and no mark is left out. test/start_up.py checks the listings and the
  picture with it, in the ways that are given below.
- Finding stacks, which is a guess from the order of accesses, and that neither another bank nor the
  use of a mirror can sway it. Also which read-only bytes count as variables, and where else a
  region ends.
- The two listings. test/listings.py compares every field with a separate reading of the trace, in
  test/model.py. That takes the program's word for which written bytes are stack-like.
- The picture. test/picture.py reads the SVG back and compares it with the same reading: each cell's
  color and shade, the outlines, marks, tooltips, legend and captions, the insets, and what each
  label says and points at. It checks that no label's line crosses another line or label. It only
  estimates how wide text is.
- That the picture can be seen. test/visible.py has Chromium draw seven pictures at twice their
  size, and reads the pixels. Each mark and ring has to show all the way around. Each cell, outline,
  label and caption has to show wherever nothing is meant to lie on top of it, and a mirror has to
  be hatched. It doesn't check that the faint line of the curve can be seen, and no other browser is
  tried.

Checked on every call: no two areas in one panel of the picture share an address.

`stet prove --thorough` runs the proofs, and `stet test --thorough --scripts` the tests. Four of
the scripts need python3, and test/visible.py also needs Chromium and the font DejaVu Sans Mono.

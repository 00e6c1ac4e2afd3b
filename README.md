# memcurve

Draws how a game uses the 64 KB of an imaginary console, from a trace of its reads, writes and
instruction fetches. The addresses are folded along a Hilbert curve, one byte to a cell, so that
neighbors stay together.

    stet release -o out/memcurve

    out/memcurve demo -o game.trace        # the trace of an invented game
    out/memcurve map game.trace --title "Comet Catcher" -o game.svg
    out/memcurve regions game.trace        # the regions and marks, as a table
    out/memcurve cells game.trace          # each touched or marked byte's cell and counts, as CSV

A trace named `-` is read from standard input, and without `-o` the result is printed. The exit code
is 1 for a mistake in the trace or the machine's file, and 2 for a wrong option or a file that can't
be read or written. An option that's given twice is refused, even with the same value.

A trace of 100 million lines takes 3 to 8 seconds, depending on the computer. Memory grows with the
number of different bytes that it touches, and not with its length.

`--out` refuses to be the trace or the machine's file, but it doesn't look into the file that it
replaces. So what came through a pipe isn't protected: `cat t | memcurve regions - -o t` replaces t.

## The trace

    window rom 8000 BFFF   # these addresses are switchable. Declare windows before any access
    bank rom 3             # from here on, the window shows bank 3
    X 8000                 # an instruction fetch
    R $0012                # a read
    W 0x01FF               # a write

Addresses are hexadecimal, and bank numbers are decimal. A window needs a `bank` line before it's
used. Log one line for each byte, in the order that the processor made them, and use `X` for an
instruction's operands as well as its opcode. A line ends with LF or CR LF, and a carriage return in
the middle of one is refused.

A stopped emulator may leave its log cut off. So if the trace's very last byte is a digit of an
access's address, that address needs exactly four digits, not counting `$` or `0x`. Otherwise the
trace is refused, and you can end the line or remove it. An address that's followed by anything,
even a space, may have any number of digits. One that's padded to more than four digits and cut
after the fourth can't be told from a whole one, so `R 0000` that was to be `R 00008000` counts at
0000.

## The machine

Four more lines say what a trace can't show. Like `window`, they come before the first access. If
your emulator doesn't log them, put them in a file, and give it to `map`, `regions` or `cells`:

    out/memcurve map game.trace --machine console.txt -o game.svg

A machine goes in one file, since `--machine` can be given only once. The file is read before the
trace, and may hold any line but an access. This is a whole 6502 cartridge console:

    stack 0100 01FF
    mirror 0800 1FFF of 0000 07FF   # 2 KB of RAM, repeated three more times
    io 2000 2007                    # video
    mirror 2008 3FFF of 2000 2007
    io 4000 4017                    # sound and pads
    rom 8000 FFFF                   # a write here switches banks, and changes no byte
    window prg 8000 BFFF
    bank prg 0                      # the bank that shows when the trace starts

Ranges include both ends. `rom`, `io` and `stack` may overlap windows, and apply in every bank. A
byte that was fetched is always code. Otherwise:

| In | A touched byte is |
|-|-|
| `rom` | a constant table if it was read, and a register if it was only written |
| `io` | a register |
| `stack` | stack-like. Stacks are still guessed outside declared ranges |

A write to ROM is counted, but never leads to a mark.

A mirror repeats its target, the range after `of`, as often as it takes to fill the mirror. An
access to it is treated as one to the target, in the bank that's showing there. The mirror itself is
one region with counts of 0, and has no rows in `cells`.

No region crosses the edge of a declared range, though a mark may. A target isn't a declared range.
Two declared ranges can't overlap, a mirror can't overlap a window, and a target can't overlap any
mirror. The later of the two lines is refused.

## Leaving out the start-up

A game that clears its RAM when it starts seems to use all of it. To see what it uses in play, give
`map`, `regions` or `cells` the line where play begins:

    out/memcurve map game.trace --from 2051 -o game.svg

Lines are numbered as in the messages: from 1, with blank lines and comments, and without the
machine's file. An access before that line isn't counted. So RAM that was only cleared is untouched,
a table that was built and then only read is a constant table, and a bank that was only read is left
out. The earlier lines are still checked, and their windows, ranges and bank switches apply. A line
past the end counts nothing. The text under the picture's title begins "From line 2,051: ".

Marks still go by the whole trace, so code that's copied to RAM at start-up is marked. That's so
even if it only ran at start-up. A marked byte with no counted access is untouched, but it has a row
in `cells` with counts of 0, and its bank is listed and drawn.

## The picture

The curve runs from 0000 at the top left to FFFF at the top right. A lighter cell was busier.

| Color | Kind | The bytes were |
|-|-|-|
| blue | code | fetched |
| green | constant table | only read |
| amber | variables | written |
| violet | stack-like | written and read back, last in and first out, at least four deep |
| lime | registers | in `io`, or in `rom` and only written |
| hatched | mirror | reached at the target, which the label and the tooltip give |
| dark | untouched | never accessed, or only before `--from` |
| red | a mark | written and later fetched. A small mark also gets a ring |

Finding stacks makes no allowance for a processor's dummy reads. A 6502 reads its stack an extra
time on each call and return, and if those reads are logged, its stack counts as variables unless
you declare it.

Regions and marks are outlined and labeled, and a browser shows their counts when you point at them.
No mark crosses a label's text, and no label's line crosses another line or label. A panel has up to
40 labels with lines, and a note counts the labels that were left out.

Up to six tiny busy regions or marks are enlarged at the right. The main map shows the busiest bank
of each window, inside a dashed line, and every other bank that's touched or marked has its own
panel below.

## What's proved, and what's tested

Proved, for every input on which the program doesn't panic or run out of memory:
- **The curve.** Each address has one cell, each cell has one address, and consecutive addresses
  touch.
- **Refusals.** A well-formed line is refused if it breaks one of these rules, and only then.
  `--from` makes no difference, and nothing is printed or saved after a refusal.
  - Windows and declared ranges come before any access, and have none of the overlaps that are
    refused above. No two windows overlap or share a name.
  - A `bank` line names a window, and a window has a bank before it's accessed.
  - An access isn't in the machine's file, or on a last line that was found to be cut off.
- **Banks.** A `bank` line switches its own window, and nothing else switches one. Every address is
  accounted for, and none twice, except in different banks of one window.
- **Counts.** Each access is counted once, at its own byte, in the bank that was showing there. An
  access to a mirror is counted at the target. One before the `--from` line isn't counted, or used
  in the guess at stacks. The bytes' counts add up to the counted accesses, and a region's or a
  mark's counts are the sums of its bytes'.
- **Marks.** A byte is marked exactly if it was written and later fetched in one bank, and isn't
  declared ROM. That's so through any mirror, and whatever `--from` says.
- **Regions.** They cover each bank and the fixed memory with no gap or overlap, and none crosses
  the edge of a declared range. Each mirror is one region, with its own target, and no other region
  is a mirror.
- **Kinds.** Going by the counted accesses, a touched byte is in a region of its own kind, and never
  in an untouched one. It's code exactly if it was fetched. Otherwise, in a declared range, it has
  the kind that's given above. Outside them it's never a register, and never a table if it was
  written.

The proofs cover what happens after a line is parsed, and before the listings or the picture are
made. The rest is only tested:
- Splitting the file into lines, numbering them and parsing each, and how a bank's name is spelled.
- Finding that the last line has no ending, and is cut off. The tests cut generated accesses at
  every byte, and test/cuts.sh cuts the demo's trace.
- That `--out` isn't the trace or the machine's file, by its name, a link or a redirection
  (test/overwrite.sh), and that what the machine's file says is applied to the trace.
- That an option that's given twice is refused.
- Reading `--from` and passing it on, that a refusal's message is the same with it, and that a bank
  with no counted access and no mark is left out. test/start_up.py checks the listings and the
  picture with it, in the ways that are given below.
- That unused memory is listed as untouched, and where a region ends. A region takes in gaps of up
  to 127 untouched bytes in code or a table, and up to 15 in the other kinds. So to find every free
  byte, use `cells`.
- That a byte that was only read is a constant table, outside declared ranges. If it's in a gap of
  up to 15 bytes between two variables, it counts as a variable.
- Finding stacks, which is a guess from the order of accesses, and that neither another bank nor the
  use of a mirror can sway it.
- The two listings. test/listings.py compares every field with a separate reading of the trace, in
  test/model.py. That takes the program's word for which written bytes are stack-like.
- The picture. test/picture.py reads the SVG back and compares it with the same reading: each cell's
  color and shade, the outlines, marks, tooltips, legend and captions, the insets, and what each
  label says and points at. It checks that no mark crosses a label's text, that no label's line
  crosses another line or label, and that what has plenty of room for a label gets one, unless 40
  that come first are drawn. It only estimates how wide text is. test/crowds.py does the same for
  crowds of marks.
- That the picture can be seen. test/visible.py has Chromium draw eight pictures at twice their
  size, and reads the pixels. Each mark and ring has to show all the way around, and each letter of
  a label has to show in full. Each cell, outline and caption has to show wherever nothing is meant
  to lie on top of it, and a mirror has to be hatched. It doesn't check that the faint line of the
  curve can be seen, and no other browser is tried.
- What the pointer finds. test/pointer.py has Chromium point at the middle of each marked cell of
  seven crowded pictures, and at cells near the marks, at the windows' edges and in the insets.

Checked on every call: no two areas in one panel of the picture share an address.

`stet prove --thorough` runs the proofs, and `stet test --thorough --scripts` the tests. Six of
the scripts need python3. test/pointer.py and test/visible.py also need Chromium, and the second
needs the font DejaVu Sans Mono.

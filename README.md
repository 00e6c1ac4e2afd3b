# memcurve

memcurve is a command that shows what lives where in a game's memory. You give it a trace, which is
an emulator's log of the reads, writes and instruction fetches that the game made. It draws the
64 KB of an imaginary console as a square map, and outlines the code, tables, variables, stacks and
untouched space. It also marks the code that the game wrote and later ran.

Each byte is one cell of the map. The addresses are folded along a Hilbert curve, which is a path
that keeps neighbors together.

## Drawing a map

Build the program, have it write the trace of an invented game, and draw that:

```sh
stet release -o out/memcurve
out/memcurve demo -o game.trace
out/memcurve map game.trace --title "Comet Catcher" -o game.svg
```

Then open game.svg in a browser. Two more commands give the map's numbers as text. `regions` prints
a table of the regions and marks, and `cells` prints CSV with a row for each touched or marked byte:

```sh
out/memcurve regions game.trace
out/memcurve cells game.trace
```

A trace named `-` is read from standard input, and without `-o` the result is printed. The exit code
is 1 for a mistake in the trace or the machine's file, and 2 for a wrong option or a file that can't
be read or written. An option that's given twice is refused, even with the same value.

A trace of 100 million lines takes 3 to 8 seconds, depending on the computer. Memory grows with the
number of different bytes that it touches, and not with its length.

`-o`, or `--out`, refuses to replace the trace or the machine's file. It can't tell where a pipe's
contents came from, so it will replace a trace that you pipe in.

## Writing a trace

A trace is text, with one access on each line. This saves a small one, and lists its bytes:

```sh
cat > small.trace <<'END'
window rom 8000 BFFF   # these addresses are switchable. Declare windows before any access
bank rom 3             # from here on, the window shows bank 3
X 8000                 # an instruction fetch
R $0012                # a read
W 0x01FF               # a write
END
out/memcurve cells small.trace
```

```csv
bank,address,x,y,kind,reads,writes,fetches,written_then_executed
fixed,0012,5,1,constants,1,0,0,false
fixed,01FF,16,15,variables,0,1,0,false
rom:3,8000,128,128,code,0,0,1,false
```

A window is a range of addresses that shows one of several banks at a time, and it needs a `bank`
line before it's used. Addresses outside every window are fixed memory. A machine that has more than
64 KB can be described as banks.

Addresses are hexadecimal, and bank numbers are decimal. Log one line for each byte, in the order
that the processor made the accesses, and use `X` for an instruction's operands as well as its
opcode. A line ends with LF or CR LF, and a carriage return in the middle of one is refused.

A stopped emulator may leave its log cut off. So if the trace's very last byte is a digit of an
access's address, that address needs exactly four digits, not counting `$` or `0x`. Otherwise the
trace is refused, and you can end the line or remove it. An address that's followed by anything,
even a space, may have any number of digits. One that's padded to more than four digits and cut
after the fourth can't be told from a whole one, so `R 0000` that was to be `R 00008000` counts at
0000.

## Describing the machine

Four more kinds of line, `rom`, `io`, `stack` and `mirror`, declare what the accesses can't show.
Like `window`, they come before the first access. If your emulator doesn't log them, put them in a
file, and give it to `map`, `regions` or `cells` with `--machine`. This describes a whole 6502
cartridge console, and draws a short trace from it:

```sh
cat > console.txt <<'END'
stack 0100 01FF
mirror 0800 1FFF of 0000 07FF   # 2 KB of RAM, repeated three more times
io 2000 2007                    # video
mirror 2008 3FFF of 2000 2007
io 4000 4017                    # sound and pads
rom 8000 FFFF                   # a write here switches banks, and changes no byte
window prg 8000 BFFF
bank prg 0                      # the bank that shows when the trace starts
END
printf '%s\n' 'X 8000' 'W 0300' 'R 2002' 'X 0B00' > cartridge.trace
out/memcurve map cartridge.trace --machine console.txt -o cartridge.svg
```

A machine goes in one file, since `--machine` can be given only once. The file is read before the
trace, and may hold any line but an access. Declare each window in the file or in the trace, and not
in both. The demo's trace declares its own, so it doesn't go with this file.

Unlike a trace, the machine's file is never taken to be cut off. If its last line was to be
`bank prg 12` and stops at `bank prg 1`, the accesses go to bank 1.

Ranges include both ends. `rom`, `io` and `stack` may overlap windows, and apply in every bank. A
byte that was fetched is always code. Otherwise:

| In | A touched byte is |
|-|-|
| `rom` | a constant table if it was read, and a register if it was only written |
| `io` | a register |
| `stack` | stack-like. Stacks are still guessed outside declared ranges |

A write to ROM is counted, but never leads to a mark.

A mirror repeats its target, the range after `of`, as often as it takes to fill the mirror. An
access to it is treated as one to the target, in the bank that's showing there. The mirror itself is
one region with counts of 0, and has no rows in `cells`.

No region crosses the edge of a declared range, though a mark may. A target isn't a declared range.
Two declared ranges can't overlap, a mirror can't overlap a window, and a target can't overlap any
mirror. The later of the two lines is refused.

## Leaving out the start-up

A game that clears its RAM when it starts seems to use all of it. To see what it uses in play, give
`map`, `regions` or `cells` the line where play begins. If that's line 2,051:

```sh
out/memcurve map game.trace --from 2051 -o play.svg
out/memcurve cells game.trace --from 2051 -o play.csv
```

To find free RAM, look for the bytes of RAM that have no row in `cells`. Don't go by `regions`,
since a region takes in untouched gaps.

The trace's lines are numbered as in the messages: from 1, with blank lines and comments, and
without the machine's file. An access before the `--from` line isn't counted. So RAM that was only
cleared is untouched, a table that was built and then only read is a constant table, and a bank that
was only read is left out. The earlier lines are still checked, and their windows, ranges and bank
switches apply. A line past the end counts nothing. The text under the picture's title begins "From
line 2,051: ".

Marks still go by the whole trace, so code that's copied to RAM at start-up is marked. That's so
even if it only ran at start-up. A marked byte with no counted access is untouched, but it has a row
in `cells` with counts of 0, and its bank is listed and drawn.

## Reading the picture

The curve runs from 0000 at the top left to FFFF at the top right. A lighter cell was busier.

| Color | Kind | The bytes were |
|-|-|-|
| blue | code | fetched |
| green | constant table | only read |
| amber | variables | written |
| violet | stack-like | written and read back in what looks like a stack's order |
| lime | registers | in `io`, or in `rom` and only written |
| hatched | mirror | reached at the target, which the label and the tooltip give |
| dark | untouched | never accessed, or only before `--from` |
| red | a mark | written and later fetched. A small mark also gets a ring |

A region takes in gaps of up to 127 untouched bytes in code or a table, and up to 15 in the other
kinds. Those cells stay dark. Up to 15 read-only or untouched bytes between two variables belong to
the variables, as the fields of a record.

Regions and marks are outlined and labeled, and a browser shows their counts when you point at them.
A label that doesn't fit inside stands nearby, joined by a line that's called a leader. A panel has
up to 40 leaders, and a note counts the labels that were left out.

Up to six tiny busy regions or marks are enlarged in insets at the right. Each inset has a letter,
which is also on the label. The main map shows the busiest bank of each window, inside a dashed
line, and every other bank that's touched or marked has its own panel below.

## Limits

- **Some code that's written and then run goes unmarked.** Each window has its own banks, so there's
  no mark if the code is written through one window and run through another. `rom` applies in every
  bank, so there's none in a RAM bank of a range that's declared `rom`.
- **Stacks are a guess,** unless you declare them. The guess can take in scratch bytes that nest
  only two deep, and a buffer that's filled one way and read the other. It makes no allowance for a
  processor's dummy reads. A 6502 reads its stack an extra time on each call and return, and if
  those reads are logged, its stack counts as variables.
- **A crowded panel loses labels.** It may lack an inset's letter, or have no labels at all. Its
  marks are still drawn, and pointing at a cell still shows what's there.

## What's proved, and what's only tested

The proofs cover what happens after a line is parsed, and before the listings or the picture are
made. These things are proved for every input on which the program doesn't panic or run out of
memory:
- **The curve.** Each address has one cell, each cell has one address, and consecutive addresses
  touch.
- **Refusals.** A well-formed line is refused if it breaks one of these rules, and only then.
  `--from` makes no difference, and nothing is printed or saved after a refusal.
  - Windows and declared ranges come before any access, and have none of the overlaps that are
    refused above. No two windows overlap or share a name.
  - A `bank` line names a window, and a window has a bank before it's accessed.
  - An access isn't in the machine's file, or on a last line that was found to be cut off.
- **Banks.** A `bank` line switches its own window, and nothing else switches one. Every address is
  accounted for, and none twice, except in different banks of one window.
- **Counts.** Each access is counted once, at its own byte, in the bank that was showing there. An
  access to a mirror is counted at the target. One before the `--from` line isn't counted, or used
  in the guess at stacks. The bytes' counts add up to the counted accesses, and a region's or a
  mark's counts are the sums of its bytes'.
- **Marks.** A byte is marked exactly if it was written and later fetched in one bank, and isn't
  declared ROM. That's so through any mirror, and whatever `--from` says.
- **Regions.** They cover each bank and the fixed memory with no gap or overlap, and none crosses
  the edge of a declared range. Each mirror is one region, with its own target, and no other region
  is a mirror.
- **Kinds.** Going by the counted accesses, a touched byte is in a region of its own kind, and never
  in an untouched one. It's code exactly if it was fetched. Otherwise, in a declared range, it has
  the kind that's given above. Outside them it's never a register, and never a table if it was
  written.

One rule is checked on every call: a panel of the picture never shows two banks at one address.

Everything else is only tested:
- **Reading the input.** Splitting a file into lines, numbering and parsing them, and noticing that
  the last is cut off are tested. So are reading the options, refusing one that's given twice,
  applying the machine's file and `--from`, and keeping `--out` from replacing an input. That a
  refusal's message is the same with `--from` is tested too.
- **The finer points of regions.** It's only tested where a region ends, that unused memory is
  listed as untouched, and that a bank with no counted access and no mark is left out. Outside
  declared ranges, the same goes for which read-only bytes are tables and which are fields.
- **The guess at stacks.** It's tried on known stacks and queues, and tests check that neither
  another bank nor the use of a mirror can sway it.
- **The listings and the picture.** Every field of the listings, and the picture's cells, outlines,
  labels, insets and text, are compared with a separate reading of many traces, written in Python.
  That reading takes the program's word for which written bytes are stack-like, and only estimates
  how wide text is.
- **What a browser shows.** Chromium draws a few pictures, to check that their marks, labels, cells
  and outlines can be seen, and that pointing at a cell finds the right counts. No other browser is
  tried, and nothing checks that the faint line of the curve can be seen.

`stet prove --thorough` runs the proofs, and `stet test --thorough --scripts` runs the tests, which
include this page's examples. The tests need python3, Chromium and the font DejaVu Sans Mono.

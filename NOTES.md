# Notes

## Open questions
None.

## Rules that must always hold
1. Every address has exactly one cell, and no two addresses share one. Addresses that are next to
   each other get cells that touch.
2. The cells' counts add up to the trace's accesses, or with `--from LINE` to those from LINE on. An
   access counts once, at the byte that it really reaches. Every output is the same whether the
   trace uses a mirror's address or its target's.
3. Banks that share addresses are never mixed. What happens in one never shows up in another.
4. A byte of declared ROM is never marked. Every other byte that was written and later executed is,
   through whichever addresses and even if it's the only one. `--from` never hides a mark, even on
   code that was both written and run before LINE. No other byte is marked.
5. Every byte is in exactly one region, and a byte with a counted access is in a region of its own
   kind, however small that makes the region. No region crosses the edge of a declared range.
6. A trace that can't be understood is refused, with the number of the line. Nothing is guessed.
   `--from` changes no refusal.
7. Wherever a trace is cut, if its addresses have at most four digits, it's either refused or counts
   only accesses that the whole trace has. A trace that ends with a line ending is never cut off.
8. A mark can be seen in the picture: nothing covers its outline or its ring. A touched cell shows
   its shade, except under an outline, a ring, a label with its line and pin, or an inset's digits.
9. Every label that's drawn can be read, however many marks there are. No mark's outline or ring
   crosses a label's text, and no label's line crosses another label or another label's line.
10. Without `rom`, `io`, `stack` and `mirror` lines, the listings are the same, and as fast, as if
    the program didn't have them.
11. Without `--from`, or with `--from 1`, every output is the same, and as fast, as if the program
    didn't have the option.
12. Pointing at the middle of a cell shows the tooltip of its mark, or else of its region, in every
    panel and inset, however many marks there are.

## Other rules
- The console has 16-bit addresses and a bus that's one byte wide, so a cell is one byte. A trace is
  text, with one access on each line. A larger machine can be described as banks.
- A write to a bank register counts as a write to the byte at that address. If that byte is executed
  later, it's marked, unless it's in declared ROM.
- A mirror is a declared range, and its target isn't. So a target may overlap windows, `rom`, `io`
  and `stack` ranges and other targets, and may be larger than its mirror. Two declared ranges that
  touch have an edge between them, even if they're of one kind.
- The machine's file needs no ending on its last line, and is never taken to be cut off.
- Only LF ends a line. A form feed, U+0085 or U+2028 in a comment is part of the comment.
- A window may be named `fixed`. If nothing in it was touched, it's listed under the same name as
  fixed memory, but no counts are mixed.
- Kinds, regions, the guess at stacks, shades and insets go by the accesses that are counted, and a
  byte is touched only if it has one. So with `--from`, a marked byte may be of any kind but a
  mirror.
- LINE may have a plus sign, leading zeros and any number of digits.
- One fetch makes a byte code. Otherwise, outside declared ranges, one write is enough to make it a
  variable or part of a stack, so RAM that the game clears at the start is untouched only if
  `--from` leaves that out.
- Up to 15 read-only or untouched bytes between two variables belong to the variables, as fields of
  a record, unless the edge of a declared range is between the two.
- A region carries on over up to 127 untouched bytes in code or a table, and up to 15 in variables,
  registers or a stack. Those cells stay dark. No region or mark crosses the edge of a window, but a
  mark may cross that of a declared range.
- A stack may grow either way, and hold bytes and 16-bit words. A word's two bytes may be written
  and read in either order, and then it takes eight bytes to be sure of a stack. Bytes that were
  pushed and never popped count as variables, and so do those that are often read again, such as
  locals in a stack frame.
- Accesses inside a declared range may be evidence for a stack outside it. If four nested pushes go
  to 01FE-0201 and `stack 0100 01FF` is declared, 0200-0201 is stack-like, as it is without that
  line.
- Each window has its own banks. Bank 3 of one window isn't bank 3 of another.
- There are eight shades. Each takes a whole number of times the accesses of the one below, and all
  banks share the scale.
- Tiny means at most 128 bytes, touched or not. A region or a mark is busy if its touched bytes
  have, on average, at least the accesses of the trace's average touched byte. The three busiest
  tiny marks get an inset even if they aren't busy. Around its region, an inset shows the same bank,
  and past the edge of that bank's window whatever the main map shows. A mirror gets no inset. Nor
  does a mark with no touched byte, or a region that's all in a mark that has one.
- A marked byte that's untouched stays dark inside the mark's outline. The line under the title
  counts such bytes apart from the touched ones.
- A region or a mark is labeled inside if there's room. Up to 40 more labels in a panel are drawn
  beside theirs: first those with insets, then marks, then registers, then the busiest. One whose
  line would cross another line or a label, or that can't keep clear of the marks, is left out, and
  doesn't count toward the 40. A few arrangements are tried for the first 40 and for the last few.
  Those in between get one try, or none if a label that's no wider has just found no place from the
  same 32-pixel square. A label with a line keeps off the small regions that come after it, if it
  can. A note below the panel counts the marks, mirrors and used regions that got no label.
  Untouched space is labeled only where there's room. A mark is drawn whether or not it has a label,
  so a panel that's full of marks may have no labels at all.
- A label's line ends in a pin. On a region or a mark of up to four bytes it has none, and ends at
  the edge, so that the cells show.
- The legend has registers, or mirrors, only if some region is of that kind.
- A title or a caption that's too long for its place is squeezed, and never cut.
- An empty trace gives an untouched map. A refused trace gives no output, and `--out` can't be the
  trace itself, even by a link or as `- < FILE`.
- A last line that's cut off and has another mistake too gets that mistake's message.
- If two banks of a window are equally busy, the main map shows the one with the lower number.

# Notes

## Open questions
None.

## Rules that must always hold
1. Every address has exactly one cell, and no two addresses share one. Addresses that are next to
   each other get cells that touch.
2. The cells' counts add up to the trace's accesses, or with `--from LINE` to those from LINE on. An
   access counts once, at the byte that it really reaches. Every output is the same whether the
   trace uses a mirror's address or its target's.
3. Banks that share addresses are never mixed. What happens in one never shows up in another. Each
   window has its own banks, so bank 3 of one window isn't bank 3 of another.
4. A byte of declared ROM is never marked. Every other byte that was written and later executed is,
   through whichever addresses, even if it's the only one, and even if the write was to a bank
   register at its address. `--from` never hides a mark, even on code that was both written and run
   before LINE. No other byte is marked.
5. Every byte is in exactly one region, and a byte with a counted access is in a region of its own
   kind, however small that makes the region. No region crosses the edge of a declared range, and no
   region or mark crosses the edge of a window.
6. Nothing is guessed about what a trace says. One that can't be understood is refused, with the
   number of the line and no output, and `--from` changes no refusal. Wherever a trace is cut, if
   its addresses have at most four digits, it's either refused or counts only accesses that the
   whole trace has. A trace that ends with a line ending is never cut off.
7. What's drawn can be seen, however many marks there are. Every mark is drawn, with or without a
   label, and nothing covers its outline or its ring. Neither of those crosses a label's text, and
   no leader crosses another label or another leader. A touched cell shows its shade, except under
   an outline, a ring, a label with its leader and pin, or an inset's digits.
8. Pointing at the middle of a cell shows the tooltip of its mark, or else of its region, in every
   panel and inset, however many marks there are.

## Other rules
Reading a trace:
- Only LF ends a line. A form feed, U+0085 or U+2028 in a comment is part of the comment.
- A last line that's cut off and has another mistake too gets that mistake's message.
- An empty trace gives an untouched map.
- A window may be named `fixed`. If nothing in it was touched, it's listed under the same name as
  fixed memory, but no counts are mixed.
- A mirror's target may overlap windows, `rom`, `io` and `stack` ranges and other targets, and may
  be larger than its mirror.
- LINE may have a plus sign, leading zeros and any number of digits.

Kinds and regions:
- Kinds, regions, the guess at stacks, shades and insets go by the accesses that are counted, and a
  byte is touched only if it has one. So with `--from`, a marked byte may be of any kind but a
  mirror. If it's untouched, it stays dark inside the mark's outline, and the line under the title
  counts it apart from the touched ones.
- Two declared ranges that touch have an edge between them, even if they're of one kind. Read-only
  bytes aren't fields of a record if such an edge lies between the variables on each side of them.
- A stack may grow either way, and hold bytes and 16-bit words. A word's two bytes may be written
  and read in either order, and then it takes eight bytes to be sure of a stack. Bytes that were
  pushed and never popped count as variables, and so do those that are often read again, such as
  locals in a stack frame.
- Accesses inside a declared range may be evidence for a stack outside it. If four nested pushes go
  to 01FE-0201 and `stack 0100 01FF` is declared, 0200-0201 is stack-like, as it is without that
  line.

The picture:
- There are eight shades. Each takes a whole number of times the accesses of the one below, and all
  banks share the scale.
- If two banks of a window are equally busy, the main map shows the one with the lower number.
- Tiny means at most 128 bytes, touched or not. A region or a mark is busy if its touched bytes
  have, on average, at least the accesses of the trace's average touched byte. The three busiest
  tiny marks get an inset even if they aren't busy. A mirror gets no inset. Nor does a mark with no
  touched byte, or a region that's all in a mark that has one.
- Around its region, an inset shows the same bank, and past the edge of that bank's window whatever
  the main map shows.
- A region or a mark is labeled inside if there's room, and untouched space only so. The others get
  labels beside them in this order: those with insets, then marks, then registers, then the busiest.
  A label that would break rule 7 is left out, and doesn't count toward the panel's 40. The note
  below the panel counts the marks, mirrors and used regions that got no label.
- A few arrangements are tried for the first 40 labels with leaders, and for the last few. Those in
  between get one try, or none if a label that's no wider has just found no place from the same
  32-pixel square. Each keeps off the small regions that come after it, if it can.
- A leader ends in a pin. On a region or a mark of up to four bytes it has none, and ends at the
  edge, so that the cells show.
- The legend has registers, or mirrors, only if some region is of that kind.
- A title or a caption that's too long for its place is squeezed, and never cut.

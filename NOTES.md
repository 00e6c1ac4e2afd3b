# Notes

## Open questions
- **Should a label's pin leave a lone cell showing?** The pin is a white dot as wide as a cell of
  the main map. With `W 0500`, `X 0500`, `X 8000`, it covers the shade of both cells. So 8000 is a
  white dot in a blue outline, and 0500 a white dot in a red outline and a ring, with its red cell
  in an inset. The owner asked to see a blue and a red cell there, but also that the picture not
  change, so it hasn't. Leaving out the pin on a tiny region, and ending its line at the edge, would
  do it.

## Rules that must always hold
1. Every address has exactly one cell, and no two addresses share one. Addresses that are next to
   each other get cells that touch.
2. The cells' counts add up to the trace. No access is lost, counted twice or counted elsewhere.
3. Banks that share addresses are never mixed. What happens in one never shows up in another.
4. A byte that was written and later executed is always marked, even if it's the only one, and no
   other byte is.
5. Every byte is in exactly one region, and a byte that the game used is in a region of its own
   kind, however small that makes the region.
6. A trace that can't be understood is refused, with the number of the line. Nothing is guessed.
7. Wherever a trace is cut, if its addresses have at most four digits, it's either refused or counts
   only accesses that the whole trace has. A trace that ends with a line ending is never cut off.
8. A mark can be seen in the picture: nothing covers its outline or its ring. A touched cell shows
   its shade, except under an outline, a ring, a label with its line and pin, or an inset's digits.

## Other rules
- The console has 16-bit addresses and a bus that's one byte wide, so a cell is one byte. A trace is
  text, with one access on each line. A larger machine can be described as banks.
- A write to a bank register counts as a write to the byte at that address. If that byte is executed
  later, it's marked.
- Only LF ends a line. A form feed, U+0085 or U+2028 in a comment is part of the comment.
- A window may be named `fixed`. If nothing in it was touched, it's listed under the same name as
  fixed memory, but no counts are mixed.
- A byte that was ever fetched is code. Otherwise one write is enough to make it a variable or part
  of a stack, so RAM that the game clears at the start isn't untouched.
- Up to 15 read-only or untouched bytes between two variables belong to the variables, as fields of
  a record.
- A region carries on over up to 127 untouched bytes in code or a table, and up to 15 in variables
  or a stack. Those cells stay dark. No region crosses the edge of a window.
- A stack may grow either way, and hold bytes and 16-bit words. A word's two bytes may be written
  and read in either order, and then it takes eight bytes to be sure of a stack. Bytes that were
  pushed and never popped count as variables, and so do those that are often read again, such as
  locals in a stack frame.
- Each window has its own banks. Bank 3 of one window isn't bank 3 of another, and mirrored
  addresses aren't known to be the same byte.
- There are eight shades. Each takes a whole number of times the accesses of the one below, and all
  banks share the scale.
- Tiny means at most 128 bytes, and busy means at least the accesses of the average touched byte.
  The three busiest tiny marks get an inset even if they aren't busy. Around its region, an inset
  shows the same bank, and past the edge of that bank's window whatever the main map shows.
- A region or a mark is labeled inside if there's room. Up to 40 more labels in a panel are placed
  beside theirs: first those with insets, then marks, then the busiest. A note below the panel
  counts the marks and used regions that got no label. Untouched space is labeled only where there's
  room. A mark is drawn whether or not it has a label.
- A title or a caption that's too long for its place is squeezed, and never cut.
- An empty trace gives an untouched map. A refused trace gives no output, and `--out` can't be the
  trace itself, even by a link or as `- < FILE`.
- A last line that's cut off and has another mistake too gets that mistake's message.
- If two banks of a window are equally busy, the main map shows the one with the lower number.

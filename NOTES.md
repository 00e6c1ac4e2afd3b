# Notes

## Open questions
- **What does a trace look like, and how large is the console?** SPEC.md doesn't say. This console
  has 16-bit addresses and a bus that's one byte wide, so a cell is one byte. A trace is text, with
  one access on each line. A larger machine can be described as banks.
- **Is a write to a cartridge's bank register a write to the byte at that address?** A trace can't
  tell them apart, so it counts as one. If that byte is executed later, it's marked.

## Rules that must always hold
1. Every address has exactly one cell, and no two addresses share one. Addresses that are next to
   each other get cells that touch.
2. The cells' counts add up to the trace. No access is lost, counted twice or counted elsewhere.
3. Banks that share addresses are never mixed. What happens in one never shows up in another.
4. A byte that was written and later executed is always marked, even if it's the only one, and no
   other byte is.
5. Every byte is in exactly one region, and a byte that the game used is in a region of its own
   kind, however small that makes the region.
6. A trace that can't be understood is refused, with the number of the line. Nothing is guessed.

# Reviews

## 2027-01-09, at 419fd12
One small bug, in the guess at stacks. I found no wrong count, lost mark, mixed bank or panic.

### Bug: bytes that never nest more than two deep are called a stack
    printf '%s\n' 'W 10' 'W 11' 'R 11' 'R 10' \
                  'W 11' 'W 12' 'R 12' 'R 11' \
                  'W 12' 'W 13' 'R 13' 'R 12' | memcurve regions -

That's three routines in turn, each with two scratch bytes, of which it shares one with the next.
- **Right:** 0010-0013 is `variables`. README.md says that stack-like bytes were written and read
  back "at least four deep", and here no more than two values are ever waiting to be read.
- **Seen:** `fixed  0010-0013  stack  4  6  6  0`. `cells` and the picture say so too, and repeating
  the lines 1,000 times changes nothing. Three bytes that really nest three deep are `variables`.

### For the owner to decide
README.md or NOTES.md allows each of these, but they could hurt a user. I ran them all.
1. **`regions` can hide free RAM, which is what `--from` is for.** Clear 0000-07FF, then read 0300,
   0380 and 0400, as a game does with flags that stay 0. With `--from 2049`, 0300-0400 is one table
   of 257 bytes, of which 254 are free. Variables take in gaps of up to 15 bytes in the same way.
   Only `cells` and the dark cells show them. Should `regions` say how many bytes were touched?
2. **A small table that's built at start-up can be `variables`.** Write 0011-0018 before LINE. Then
   write 0010 and 0019, and read 0011-0018. All ten bytes are `variables`, by NOTES.md's rule for
   fields of a record. The ticket calls such a table constant, and names no exception.
3. **A buffer can be called a stack, and no line can declare that it isn't one.** A sprite buffer
   at 0200-02FF that's filled downward and read upward in each frame is `stack`. So is a page that's
   written upward and checked downward just once, even after 1,000 frames in which each byte is
   written and read straight back.
4. **A 6502's stack is missed if its dummy reads are logged.** Four nested calls gave `variables` at
   01F8-01FF and a table at 01F7, with no hint to declare the stack.
5. **`cat t | memcurve regions - -o t` replaces the trace**, with exit code 0.
6. **Two cuts go unnoticed.** `W 00000000`, and then `X 00008000` cut to `X 0000`, marks 0000. A
   machine's file whose `bank prg 12` is cut to `bank prg 1` puts the accesses in bank 1.
7. **`--from` keeps the marks on code that ran only at start-up** (NOTES.md's open question). If the
   game reuses those bytes for variables, they're still red. With 7F81-7F89 written, fetched and
   written again, and `--from 19`, the variables also lose their label on an almost empty map. The
   note says to see the tooltips, but the mark lies on top of theirs.

### What I tried
- 2,500 small random traces with windows, ranges and mirrors, with and without `--from`, against
  test/model.py, for both listings and the picture. Eleven left out a label from a panel with only a
  few, and counted it in the note. Nothing else differed. I looked at two pictures in Chromium.
- 400 traces with blank lines, comments, CR LF and byte order marks, piped in small pieces with
  `--from`, against a reading of my own.
- Odd addresses, bank numbers and values of LINE. Titles with markup, control characters and bad
  UTF-8.
- `--out` by links, redirections, pipes and devices, a full disk, folders, closed streams, and the
  program piped into itself.
- Sizes: 100 million lines took 7 s and 14 MB. The slowest map, 512 crowded banks, took 15 s. Also
  65,536 banks, 256 windows, 32,768 mirrors, 32,768 marks and a comment of 200 MB.

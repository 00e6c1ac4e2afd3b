# Reviews

## 2027-01-09, at 419fd12
One small bug, in the guess at stacks. I found no wrong count, lost mark, mixed bank or panic.

### Bug: bytes that never nest more than two deep are called a stack
    printf '%s\n' 'W 10' 'W 11' 'R 11' 'R 10' \
                  'W 11' 'W 12' 'R 12' 'R 11' \
                  'W 12' 'W 13' 'R 13' 'R 12' | memcurve regions -

That's three routines in turn, each with two scratch bytes, of which it shares one with the next.
- **Right:** 0010-0013 is `variables`. README.md says that stack-like bytes were written and read
  back "at least four deep", and here no more than two values are ever waiting to be read.
- **Seen:** `fixed  0010-0013  stack  4  6  6  0`. `cells` and the picture say so too, and repeating
  the lines 1,000 times changes nothing. Three bytes that really nest three deep are `variables`.

### For the owner to decide
README.md or NOTES.md allows each of these, but they could hurt a user. I ran them all.
1. **`regions` can hide free RAM, which is what `--from` is for.** Clear 0000-07FF, then read 0300,
   0380 and 0400, as a game does with flags that stay 0. With `--from 2049`, 0300-0400 is one table
   of 257 bytes, of which 254 are free. Variables take in gaps of up to 15 bytes in the same way.
   Only `cells` and the dark cells show them. Should `regions` say how many bytes were touched?
2. **A small table that's built at start-up can be `variables`.** Write 0011-0018 before LINE. Then
   write 0010 and 0019, and read 0011-0018. All ten bytes are `variables`, by NOTES.md's rule for
   fields of a record. The ticket calls such a table constant, and names no exception.
3. **A buffer can be called a stack, and no line can declare that it isn't one.** A sprite buffer
   at 0200-02FF that's filled downward and read upward in each frame is `stack`. So is a page that's
   written upward and checked downward just once, even after 1,000 frames in which each byte is
   written and read straight back.
4. **A 6502's stack is missed if its dummy reads are logged.** Four nested calls gave `variables` at
   01F8-01FF and a table at 01F7, with no hint to declare the stack.
5. **`cat t | memcurve regions - -o t` replaces the trace**, with exit code 0.
6. **Two cuts go unnoticed.** `W 00000000`, and then `X 00008000` cut to `X 0000`, marks 0000. A
   machine's file whose `bank prg 12` is cut to `bank prg 1` puts the accesses in bank 1.
7. **`--from` keeps the marks on code that ran only at start-up** (NOTES.md's open question). If the
   game reuses those bytes for variables, they're still red. With 7F81-7F89 written, fetched and
   written again, and `--from 19`, the variables also lose their label on an almost empty map. The
   note says to see the tooltips, but the mark lies on top of theirs.

### What I tried
- 2,500 small random traces with windows, ranges and mirrors, with and without `--from`, against
  test/model.py, for both listings and the picture. Eleven left out a label from a panel with only a
  few, and counted it in the note. Nothing else differed. I looked at two pictures in Chromium.
- 400 traces with blank lines, comments, CR LF and byte order marks, piped in small pieces with
  `--from`, against a reading of my own.
- Odd addresses, bank numbers and values of LINE. Titles with markup, control characters and bad
  UTF-8.
- `--out` by links, redirections, pipes and devices, a full disk, folders, closed streams, and the
  program piped into itself.
- Sizes: 100 million lines took 7 s and 14 MB. The slowest map, 512 crowded banks, took 15 s. Also
  65,536 banks, 256 windows, 32,768 mirrors, 32,768 marks and a comment of 200 MB.

## 2027-01-09, a second review, at 9963d99
Three small bugs, all in the picture. I found no wrong count, lost mark, mixed bank or panic. The
code hasn't changed since the review above, so its bug and its seven items still stand.

The first two bugs use an unrolled loop that patches one operand in every five bytes:

    patched() {
      awk -v n=$1 'BEGIN { for (i = 0; i < n; i++) printf "W %X\n", 16385 + 5 * i
                           for (i = 0; i < 5 * n; i++) printf "X %X\n", 16384 + i }'
    }

### Bug 1: labels are put under other marks, where they can't be read
    patched 100 | memcurve map - -o map.svg

- **Right:** each label can be read, or is left out and counted in the note. README.md says that
  marks are labeled, and the map is almost empty.
- **Seen, in Chromium:** two of the marks' six labels, "C written+run 400B" and "D written+run
  4010", lie under other marks and their rings, which are the same red as the text. The letters C
  and D and both addresses can't be read at any zoom. The note counts both as labeled.

### Bug 2: pointing at a mark shows no counts if other marks' rings lie over it
    patched 40 | memcurve map - -o map.svg

- **Right:** pointing at 406F shows "0 reads, 1 write, 1 fetch". README.md says that a browser shows
  a mark's counts when you point at it, and the picture says "35 without a label (see the
  tooltips)".
- **Seen, in Chromium:** every point of that cell and its outline hits a ring, which has no counts.
  (I asked `elementFromPoint` at each half pixel.) 406F has no label and is in no inset, so the
  picture shows its address nowhere. Five more marks answer on less than a tenth of their cell.
  With `patched 100`, eleven answer nowhere inside theirs.

### Bug 3: the busiest tiny region gets no inset if it has untouched gaps
    for i in $(seq 1000); do printf 'W 10\nW 12\n'; done | memcurve map - -o map.svg

- **Right:** 0010-0012 gets an inset. SPEC.md asks for one for tiny busy regions, and NOTES.md says
  that busy means "at least the accesses of the average touched byte". This region has three bytes
  and every access in the trace, and both of its touched bytes have the average.
- **Seen:** no inset, and the words "No region is both tiny and busy".
- A quieter region can get one instead. Write 0010 and 001F 1,000 times each and 0300 250 times, and
  read 8000-8007 once. Only 0300 is enlarged, though 0010 and 001F each have five times the average.
- test/picture.py expects what the program does. If that's what the owner wants, then NOTES.md has
  to say that a region's untouched bytes count against it.

### For the owner to decide
I ran each of these. They're numbered on from the list above.

8. **Code that's written through one window and run through another isn't marked.** Some mappers
   can show one RAM bank in either of two windows. With `window a 6000 7FFF` and `window b 8000
   9FFF`, the lines `bank a 3`, `W 6000`, `bank b 3`, `X 8000` give no mark. NOTES.md gives each
   window its own banks, no line can say that two share them, and README.md doesn't warn of it.
9. **A window that shows ROM in some banks and RAM in others can't be described.** `rom` applies in
   every bank. With it, code that's written and run in the RAM bank has no mark, and a byte that's
   written and read there is a constant table. Without it, a write that switches banks can be marked.
10. **A second `--machine` silently replaces the first.** With `rom 8000 FFFF` in a, `--machine a
    --machine b` marks a byte of that ROM, with exit code 0. Someone with one file for the console
    and one for the cartridge would expect both to apply, or a refusal.
11. **One patched routine can take the labels from the rest of the map.** Add variables at 0010, code
    at C000-C030 and a table at F000 to `patched 40`. None of the three gets a label, though each is
    alone in empty space. NOTES.md allows 40 labels with lines, marks first, but only six are drawn.

### What I tried
- What the pointer hits in Chromium, for the small marks and regions of five pictures. That a busier
  shade is lighter, in the demo's legend. Empty titles, and ones with U+FFFE, U+FFFF or a line break.
- 600 generated call stacks of bytes and words, with and without cleared memory, up to FFFF. Each
  was found to the byte. The demo played twice gives the same kinds and twice the counts.
- Options given twice, joined to their values, empty or out of place. File names with bad UTF-8, a
  leading dash, 255 bytes, or `..` after a link. The least and greatest `--seed`.
- A pipe that stalls for five minutes, going in and coming out. A named pipe, a socket and streams
  that don't block. A trace replaced while it's read. Saves stopped by SIGINT and SIGTERM, which left
  the old file or the whole new one.
- The release build, as README.md makes it, which gave the same three outputs as `stet build`.
- 20 million lines, of which half switch banks: 5 s for the map. As many lines of noise over 256
  banks of 16 KB: 25 s, 1.2 GB of memory and an SVG of 608 MB.

// Splits a file into lines. It's a part of main, since no other module may read a file.
part of main

const byte_order_mark = "\u{FEFF}"

// Like `Reader.each_line`, but also tells `handle` whether the line had an ending.
fn each_line<E>(take reader: io.Reader, handle: fn([u8], Bool) fails E) {
  _ = reader.fill(byte_order_mark.size)
  if reader.buffered().starts_with(byte_order_mark) { reader.skip(byte_order_mark.size) }

  var searched = 0  // The buffer has no LF before this, so a long line isn't searched again.
  while reader.fill(searched + 1) > searched {
    if reader.buffered()[searched..].find_last('\n') is some(at) {
      for line in reader.buffered()[..searched + at].split('\n') {
        handle(line.strip_suffix("\r") else line, true)
      }

      reader.skip(searched + at + 1)
    }

    searched = reader.buffered().size
  }

  if searched > 0 { handle(reader.buffered(), false) }
}

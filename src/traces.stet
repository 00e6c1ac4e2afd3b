// Reads a trace, a line at a time. README.md describes the format.
import ./banks { Mapper, Place, Window }
import ./curve { Address, Span }
import ./declarations { Declaration, Declarations, Role }
import ./stacks { StackFinder }
import ./tally { Access, Action, Tally }

pub type Line =
  | blank
  | window(Text, Span)
  | bank(Text, u64)
  | declaration(Declaration)
  | access(Action, Address)

pub table Mistake | message: Str {
  unknown_line    | "expected R, W or X and an address, `window NAME FIRST LAST`, `bank NAME NUMBER`, rom, io or stack and `FIRST LAST`, or `mirror FIRST LAST of FIRST LAST`"
  bad_address     | "an address is hexadecimal, from 0000 to FFFF"
  bad_name        | "a window's name is made of ASCII letters, digits and underscores"
  bad_number      | "a bank's number is decimal, and fits in 64 bits"
  backward_window | "this window ends before it starts"
  late_window     | "windows have to be declared before the first access"
  backward_range  | "this range ends before it starts"
  late_range      | "ranges have to be declared before the first access"
  mirrored_window | "a mirror and a window can't overlap"
  machine_access  | "a machine's file can't hold an access"
  lone_return     | "a line ends with LF or CR LF, and not with a carriage return alone"
  cut_off         | "the trace may be cut off in this address, so end the line or remove it"
}

pub fn parse_line(line: [u8]) -> Line {
  // What follows the return is meant as another line, which a comment would swallow.
  if line.trim().has('\r') { fail Mistake.lone_return }

  (content, _) = line.cut('#')

  // Nearly every line is an access, so its words aren't put in a list, which would be allocated.
  var words = content.words()
  letter = words.next() else return :blank
  if action_of(letter) is some(action) and words.next() is some(address) and words.next() is none {
    return :access(action, parse_address(address))
  }

  match content.words().list() {
    ["window", name, first, last] =>
      :window(parse_name(name), parse_span(first, last, :backward_window))
    ["bank", name, number] => :bank(parse_name(name), number.to_u64() else fail Mistake.bad_number)
    ["rom", first, last] => parse_declaration(first, last, :rom)
    ["io", first, last] => parse_declaration(first, last, :io)
    ["stack", first, last] => parse_declaration(first, last, :stack)
    ["mirror", first, last, "of", target_first, target_last] => parse_declaration(
      first,
      last,
      :mirror(parse_span(target_first, target_last, :backward_range)),
    )
    else => fail Mistake.unknown_line
  }
}

fn action_of(letter: [u8]) -> Action? {
  match letter {
    "R" => :read
    "W" => :write
    "X" => :fetch
    else => none
  }
}

// Whether an access's line stops in its address, which may have had more digits. Four are enough
// for any address, but more are padding, and there's no telling how much.
pub fn stops_in_address(line: [u8]) -> Bool {
  // Whatever follows an address shows that it's whole.
  if line.has('#') or line.trim_end().size < line.size { return false }
  line.words().list() is [_, address] and digits_of(address).size != 4
}

fn digits_of(address: [u8]) -> [u8] {
  address.strip_prefix("$") else address.strip_prefix("0x") else address
}

fn parse_address(word: [u8]) -> Address {
  number = digits_of(word).parse_digits(16) else fail Mistake.bad_address
  Address.of(number) else fail Mistake.bad_address
}

fn parse_span(first_word: [u8], last_word: [u8], if_backward: Mistake) -> Span {
  first = parse_address(first_word)
  last = parse_address(last_word)
  if last < first { fail if_backward }
  Span { first, last }
}

fn parse_declaration(first: [u8], last: [u8], role: Role) -> Line {
  :declaration(Declaration { span: parse_span(first, last, :backward_range), role })
}

fn parse_name(word: [u8]) -> Text {
  if not word.all(c => c.is_letter() or c.is_digit() or c == '_') { fail Mistake.bad_name }
  word.utf8_lossy()
}

// All that's known from the lines so far.
pub type Trace {
  pub readonly mapper: Mapper = Mapper(),
  pub readonly declared: Declarations = Declarations(),
  pub readonly tally: Tally = Tally(),
  pub readonly stacks: StackFinder = StackFinder(),
}
  // No byte that has been accessed is ever hidden by a window, or left outside its own.
  claim every place, _ in @tally.bytes { @mapper.has_place(place) }

  // A mirror has no bytes and no banks of its own.
  claim every place, _ in @tally.bytes { not @declared.is_mirrored(place.address) }
  claim every window in @mapper.windows { not @declared.has_mirror_in(window.span) }

pub fn Trace.new() -> Trace {
  claim result.mapper.windows.size == 0 and result.declared.ranges.size == 0
  claim result.tally.trace.size == 0 and result.tally.counted.size == 0

  Trace {}
}

// Whether the line makes sense after those so far.
pub spec fn Trace.allows(self, line: Line) -> Bool {
  match line {
    :blank => true
    :window(name, span) => @tally.trace.size == 0
      and @mapper.has_room_for(name, span)
      and not @declared.has_mirror_in(span)
    :bank(name, _) => any window in @mapper.windows { window.name == name }
    :declaration(new) => @tally.trace.size == 0
      and @declared.has_room_for(new)
      and every window in @mapper.windows {
        not (new.is_mirror() and window.span.overlaps(new.span))
      }
    :access(_, address) => every window in @mapper.windows {
      if window.span.has(@declared.resolve(address)) { window.selected is not none }
    }
  }
}

// What an accepted line does to the mapper. A new window shows no bank yet.
pub spec fn is_mapped(before: Mapper, after: Mapper, line: Line) -> Bool {
  match line {
    :window(name, span) => after.windows == before.windows + [Window { name, span }]
    :bank(name, number) => banks.is_switch(before, after, name, number)
    :blank | :declaration(_) | :access(_, _) => identical(after, before)
  }
}

pub spec fn is_declared(before: Declarations, after: Declarations, line: Line) -> Bool {
  if line is :declaration(new) {
    declarations.is_added(before, after, new)
  } else {
    identical(after, before)
  }
}

// An access is recorded once, at the address that it reaches and in the bank that's showing there,
// and it's counted only if `is_counted`. No other line records or counts anything.
pub spec fn is_recorded(before: Trace, after: Tally, line: Line, is_counted: Bool) -> Bool {
  if line is :access(action, address) {
    before.mapper.place_of(before.declared.resolve(address)) returns place
      and after.trace == before.tally.trace + [Access { place, action }]
      and after.counted
        == if is_counted {
          before.tally.counted + [Access { place, action }]
        } else {
          before.tally.counted
        }
  } else {
    identical(after, before.tally)
  }
}

fn Trace.place_of(self, address: Address) -> Place { @mapper.place_of(@declared.resolve(address)) }

pub fn Trace.add(edit self, line: Line, is_counted: Bool = true) {
  // Every valid line is accepted. Any other is refused, and changes nothing.
  claim succeeds == (old self).allows(line)
  claim if fails { identical(self, old self) }
  claim if succeeds {
    is_mapped(old @mapper, @mapper, line)
      and is_declared(old @declared, @declared, line)
      and is_recorded(old self, @tally, line, is_counted)
  }

  claim is_counted or identical(@stacks, old @stacks)

  match line {
    :blank => {}
    :window(name, span) => {
      // Earlier accesses to these addresses would already have been recorded as fixed memory.
      if not @tally.bytes.is_empty() { fail Mistake.late_window }
      if @declared.has_mirror_in(span) { fail Mistake.mirrored_window }
      @mapper.add_window(name, span)
    }
    :bank(name, number) => @mapper.select(name, number)
    :declaration(new) => {
      if not @tally.bytes.is_empty() { fail Mistake.late_range }
      if new.is_mirror() and @mapper.windows.any(window => window.span.overlaps(new.span)) {
        fail Mistake.mirrored_window
      }

      @declared.add(new)
    }
    :access(action, address) => {
      access = Access { place: @place_of(address), action }
      @tally.record(access, is_counted)
      if is_counted { @stacks.record(access) }
    }
  }
}

pub type BadLine { pub number: Int, pub message: Text }

// `number` is the line's position in the file. An access isn't counted if it's before line `from`.
pub fn Trace.read_line(edit self, number: Int, text: [u8], has_ending: Bool, from: Int = 1) {
  // A line is never skipped. It's refused by its number, or else it does what `add` does.
  claim succeeds
    == (parse_line(text) returns line
      and (old self).allows(line)
      and (has_ending or line is not :access(_, _) or not stops_in_address(text)))
  claim if fails bad { bad.number == number and identical(self, old self) }
  claim if succeeds and parse_line(text) returns line {
    is_mapped(old @mapper, @mapper, line)
      and is_declared(old @declared, @declared, line)
      and is_recorded(old self, @tally, line, number >= from)
  }

  claim number >= from or identical(@stacks, old @stacks)

  {
    line = parse_line(text)
    if not has_ending and line is :access(_, address) and stops_in_address(text) {
      _ = @place_of(address)  // A window with no bank is reported first.
      fail Mistake.cut_off
    }

    @add(line, is_counted: number >= from)
  } catch e {
    message = match e {
      Mistake(mistake) => mistake.message
      banks.Refusal(refusal) => refusal.message
      declarations.Clash(clash) => clash.message
    }

    fail BadLine { number, message }
  }
}

// The same for a line of the machine's file.
pub fn Trace.read_machine_line(edit self, number: Int, text: [u8]) {
  claim succeeds
    == (parse_line(text) returns line and line is not :access(_, _) and (old self).allows(line))
  claim if fails bad { bad.number == number and identical(self, old self) }
  claim if succeeds and parse_line(text) returns line {
    is_mapped(old @mapper, @mapper, line) and is_declared(old @declared, @declared, line)
  }

  claim identical(@tally, old @tally)

  line = parse_line(text) catch mistake { fail BadLine { number, message: mistake.message } }
  if line is :access(_, _) {
    fail BadLine { number, message: Mistake.machine_access.message }
  }

  @read_line(number, text, has_ending: true)
}

// An invented game, which gives the other commands something to show. It doesn't emulate a
// processor. It only makes the accesses that a game with this layout would.
import io
import random
import ./curve { Span }

const frames_per_level = 80
const routine_size = 128

// Fixed memory
const scratch = Span { first: 0x0000, last: 0x000F }
const player = Span { first: 0x0040, last: 0x006F }
const call_stack_top = 0x01FF
const sprites = Span { first: 0x0300, last: 0x03FF }
const blitter = Span { first: 0x0500, last: 0x0517 }  // This is copied to RAM, and run there.
const script_stack_base = 0x0600
const actors = Span { first: 0x0800, last: 0x0DFF }
const level_map = Span { first: 0x1000, last: 0x1FFF }
const video_registers = Span { first: 0x2000, last: 0x2007 }
const patched_return = 0x2C40  // This is one byte of code, which is written and then called.
const screen = Span { first: 0x4000, last: 0x57FF }
const engine = Span { first: 0xC000, last: 0xE3FF }
const sines = Span { first: 0xE800, last: 0xEBFF }
const font = Span { first: 0xF000, last: 0xF7FF }
const blitter_source = Span { first: 0xFC00, last: 0xFC17 }
const vectors = Span { first: 0xFFFA, last: 0xFFFF }

// ROM banks 0 to 2 each hold a level, and they use the same addresses in different ways.
data Level { code: Span, tiles: Span, packed_map: Span }

const levels: List<Level> = [
  Level {
    code: span(0x8000, 0x97FF),
    tiles: span(0xA000, 0xB3FF),
    packed_map: span(0xB800, 0xBDFF),
  },
  Level {
    code: span(0xB000, 0xBBFF),
    tiles: span(0x8000, 0x9FFF),
    packed_map: span(0xA400, 0xABFF),
  },
  Level {
    code: span(0x9000, 0xAFFF),
    tiles: span(0xB400, 0xBFFF),
    packed_map: span(0x8000, 0x86FF),
  },
]

const music_bank = 3
const music_driver = Span { first: 0x8000, last: 0x85FF }
const songs = Span { first: 0x9000, last: 0xB3FF }
const save_slot = Span { first: 0x6000, last: 0x65FF }

fn span(first: curve.Address, last: curve.Address) -> Span { Span { first, last } }

type Game { rng: random.Rng, lines: Text = "", stack_pointer: Int = call_stack_top }

fn Game.touch(edit self, letter: Str, address: Int) {
  @lines.add("{letter} {curve.hex(address)}\n")
}

fn Game.sweep(edit self, letter: Str, area: Span) {
  for address in area.first..=area.last { @touch(letter, address) }
}

// Picks one of the area's pieces of this size. The first ones are the game's favorites.
fn Game.pick(edit self, area: Span, size: Int) -> Span {
  index = @rng.below(@rng.below(area.size() / size) + 1)
  span(area.first + index * size, area.first + (index + 1) * size - 1)
}

// Runs one of the routines in `code`, which may call others in the engine.
fn Game.call(edit self, code: Span, depth: Int = 0) {
  routine = @pick(code, routine_size)
  saved_bytes = 2 + routine.first / routine_size % 3
  for _ in 0..saved_bytes {
    @touch("W", @stack_pointer)
    @stack_pointer -= 1
  }

  // The routine's shape comes from its address, so it has the same hot loops on every call.
  var shape = random.new(routine.first), start: Int = routine.first
  while start <= routine.last {
    block = span(start, min(start + 3 + shape.below(11), routine.last))
    is_rare = shape.chance(0.2)
    turns = if shape.chance(0.12) { 3 + shape.below(10) } else { 1 }
    if not is_rare or @rng.chance(0.05) {
      for _ in 0..turns { @sweep("X", block) }
      @sweep(if @rng.chance(0.3) { "W" } else { "R" }, @pick(scratch, 1))
      if depth < 9 and @rng.chance(0.06) { @call(engine, depth + 1) }
    }

    start = block.last + 1
  }

  for _ in 0..saved_bytes {
    @stack_pointer += 1
    @touch("R", @stack_pointer)
  }
}

fn Game.boot(edit self) {
  @lines.add("# An invented game\nwindow save 6000 7FFF\nwindow rom 8000 BFFF\n")
  @sweep("R", vectors)
  for offset in 0..blitter.size() {
    @touch("R", blitter_source.first + offset)
    @touch("W", blitter.first + offset)
  }

  @touch("W", patched_return)
  @lines.add("bank save 0\n")
  @sweep("R", save_slot)
}

fn Game.load_level(edit self, number: Int) {
  @lines.add("bank rom {number}\nbank save 1\n")
  @sweep("R", levels[number].packed_map)
  @sweep("W", level_map)
  @sweep("W", screen)
  @sweep("W", save_slot)
}

fn Game.move_actors(edit self, level: Level) {
  for _ in 0..5 {
    @call(level.code)
    actor = @pick(actors, 16)
    @sweep("R", actor)
    @sweep("W", span(actor.first, actor.first + 5))
    @sweep("R", @pick(sines, 4))
    @sweep("R", @pick(level_map, 8))
    @sweep("R", @pick(player, 4))
    @sweep("W", @pick(player, 2))
  }

  // The level's script works out a formula on a second stack, which grows upward.
  depth = 2 + @rng.below(11)
  for offset in 0..depth { @touch("W", script_stack_base + offset) }
  for offset in reverse 0..depth { @touch("R", script_stack_base + offset) }
}

fn Game.draw(edit self, level: Level) {
  for _ in 0..8 {
    @sweep("R", @pick(level.tiles, 32))
    @touch("W", blitter.first + 5)  // The blitter's destination is patched into its code.
    @sweep("X", blitter)
    @sweep("W", @pick(screen, 32))
    @sweep("W", @pick(sprites, 4))
    @sweep("R", @pick(font, 8))
  }

  @sweep("R", sprites)
  @sweep("W", video_registers)
  @touch("X", patched_return)
}

fn Game.play_frame(edit self, frame: Int) {
  number = frame / frames_per_level
  if frame % frames_per_level == 0 { @load_level(number) }
  @sweep("R", span(vectors.first, vectors.first + 1))
  for _ in 0..3 { @call(engine) }
  @move_actors(levels[number])
  @draw(levels[number])

  @lines.add("bank rom {music_bank}\n")
  @call(music_driver)
  @sweep("R", @pick(songs, 4))
  bar = songs.first + frame * 32
  @sweep("R", span(bar, bar + 31))
  @lines.add("bank rom {number}\n")
}

// Writes the trace of one game, played through all its levels. A seed always gives the same trace.
pub fn write_trace(seed: Int, add: fn([u8]) fails io.Error) {
  var game = Game { rng: random.new(seed) }
  game.boot()
  for frame in 0..levels.size * frames_per_level {
    game.play_frame(frame)
    add(game.lines)
    game.lines.clear()
  }
}

import random
import ./tally { Action }

fn StackFinder.touch(edit self, action: Action, addresses: [Int], bank: u64 = 0) {
  for address in addresses {
    @record(Access { place: Place { bank: :switched(0, bank), address }, action })
  }
}

fn StackFinder.found(self) -> List<Int> {
  @stack_bytes().keys().map(place => Int(place.address)).sorted()
}

fn found_after(writes: [Int], reads: [Int]) -> List<Int> {
  var finder = StackFinder()
  for _ in 0..10 {
    finder.touch(:write, writes)
    finder.touch(:read, reads)
  }

  finder.found()
}

test "a stack may grow either way, even at the ends of memory" {
  expect found_after([3, 2, 1, 0], [0, 1, 2, 3]) == [0, 1, 2, 3]
  top = [0xFFFC, 0xFFFD, 0xFFFE, 0xFFFF]
  expect found_after(top, top.reversed()) == top
}

test "a stack of words that are written and read low byte first is found" {
  words = found_after([6, 7, 4, 5, 2, 3, 0, 1], [0, 1, 2, 3, 4, 5, 6, 7])
  expect words == [0, 1, 2, 3, 4, 5, 6, 7]
}

test "a queue, a short nest, and bytes that are never read or read twice aren't stacks" {
  expect found_after([0, 1, 2, 3, 4], [0, 1, 2, 3, 4]) == []
  expect found_after([2, 1, 0], [0, 1, 2]) == []
  expect found_after([3, 2, 1, 0], []) == []
  expect found_after([3, 2, 1, 0], [0, 0, 1, 1, 2, 2, 3, 3]) == []
}

test "bytes that are overwritten before they're read aren't a stack" {
  expect found_after([3, 3, 2, 2, 1, 1, 0, 0], [0, 1, 2, 3]) == []
}

test "one round in a queue's order outweighs four in a stack's, and not five" {
  rounds = each(4, 5)
  var finder = StackFinder()
  for round in 0..=rounds {
    finder.touch(:write, [3, 2, 1, 0])
    finder.touch(:read, if round == 0 { [3, 2, 1, 0] } else { [0, 1, 2, 3] })
  }

  expect finder.found().size == if rounds == 5 { 4 } else { 0 }
}

test "two banks don't make one stack" {
  var finder = StackFinder()
  finder.touch(:write, [3, 2], bank: 0)
  finder.touch(:write, [1, 0], bank: 1)
  finder.touch(:read, [0, 1], bank: 1)
  finder.touch(:read, [2, 3], bank: 0)
  expect finder.found() == []
}

test "a stack in cleared memory is found to its deepest byte, among busy variables" (seed: u16) {
  var finder = StackFinder(), rng = random.new(seed)
  for address in 0..128 { finder.touch(:write, [address]) }

  // The stack grows down from 63, and the variables start at 64.
  var depth = 0, deepest = 0
  for turn in 0..600 {
    wants_push = turn < 4 or (turn < 500 and depth < 60 and rng.chance(0.5))
    if wants_push {
      finder.touch(:write, [63 - depth])
      depth += 1
    } else if depth > 0 {
      depth -= 1
      finder.touch(:read, [63 - depth])
    }

    deepest = max(deepest, depth)
    for _ in 0..4 {
      finder.touch(if rng.chance(0.5) { :read } else { :write }, [64 + rng.below(16)])
    }
  }

  expect finder.found() == List.filled_by(deepest, i => 64 - deepest + i)
}

// A byte or a word, and which end of it the processor writes first and reads first.
data Value { is_word: Bool, writes_high_first: Bool, reads_high_first: Bool }

fn StackFinder.move(edit self, action: Action, value: Value, low: Int) {
  is_high_first = if action == :write { value.writes_high_first } else { value.reads_high_first }
  if not value.is_word { return @touch(action, [low]) }
  @touch(action, if is_high_first { [low + 1, low] } else { [low, low + 1] })
}

// Lays the values side by side from 0x8000, and returns each with its lowest address.
fn laid_out(values: [Value], grows_down: Bool) -> List<(Value, Int)> {
  var edge = 0x8000
  values.map(value => {
    size = if value.is_word { 2 } else { 1 }
    edge += if grows_down { -size } else { size }
    (value, if grows_down { edge } else { edge - size })
  })
}

test "bytes and words are a stack if they're read last in and first out, and not as a queue" (
  first_eight: [Value; 8],
  more: List<Value>,
  grows_down: Bool,
) {
  values = laid_out(first_eight[..] + more, grows_down)
  var stack = StackFinder(), queue = StackFinder()

  // Each round goes less deep than the one before.
  for depth in reverse 1..=values.size {
    for (value, low) in values[..depth] {
      stack.move(:write, value, low)
      queue.move(:write, value, low)
    }

    for (value, low) in values[..depth].reversed() { stack.move(:read, value, low) }
    for (value, low) in values[..depth] { queue.move(:read, value, low) }
  }

  expect stack.found() == stack.slots.keys().map(place => Int(place.address)).sorted()
  expect queue.found() == []
}

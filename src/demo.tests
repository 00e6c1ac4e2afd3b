import ./survey
import ./traces { Trace }

// The game's layout is known, so it checks the whole analysis.
test "the analysis finds the layout that the game was given" {
  var trace = Trace()
  write_trace(1, chunk => {
    for line in chunk.split('\n') {
      trace.read_line(1, line, has_ending: true) catch e { panic("{e.message}") }
    }
  })

  areas = survey.areas_of(trace)
  expect areas.map(area => area.name).join(" ")
    == "fixed save:0 save:1 rom:0 rom:1 rom:2 rom:3 fixed"
  expect areas.flat_map(area => area.marks) == [blitter, span(patched_return, patched_return)]

  stacks = areas.flat_map(area => area.regions).filter(region => region.kind == :stack)
  expect stacks.size == 2
  expect stacks[0].span.last == call_stack_top
  expect stacks[1].span == span(script_stack_base, script_stack_base + 11)

  // The same address is code in one bank, and a table in the next.
  expect areas[3..7].map(area => area.regions[0].kind) == [:code, :constants, :constants, :code]
}

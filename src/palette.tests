test "the scale stretches to the busiest byte" {
  expect [1, 2, 3, 4, 255].map(count => Int(Scale.up_to(255).level_of(count))) == [0, 1, 1, 2, 7]
  expect [1, 2, 3, 256].map(count => Int(Scale.up_to(256).level_of(count))) == [0, 0, 1, 5]
}

test "a busier byte is always lighter, and any touched byte is lighter than an untouched one" {
  ink = each(Ink.all)
  var darker = ink.ground()
  for level in 0..level_count {
    expect ink.shade(level).to_oklab().0 > darker.to_oklab().0
    darker = ink.shade(level)
  }
}

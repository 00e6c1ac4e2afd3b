test "the legend's numbers are short" {
  expect [999, 3125, 5_764_801].map(count => compact(count)) == ["999", "3.1k", "5.8M"]
}

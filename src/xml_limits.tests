test "a gap follows a long element, or enough short ones" {
  short = "<path d='M0 0'/>"
  long = "<path d='{"M0 0".repeat(70_000)}'/>"
  expect with_gaps("<g>{short}{short}</g>") == "<g>{short}{short}</g>"
  expect with_gaps("<g>{short}{long}{short}</g>") == "<g>{short}{long}{gap}{short}</g>"
  expect with_gaps(short.repeat(40_000)).count(gap) == 2
}

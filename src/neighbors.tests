import ./made_up { timed }

test "neighbors of other lengths are compared by their tempo" {
  neighbors = Neighbors { before: [Timing { ..timed(1_000_000), ticks: 480 }.tempo()], after: [] }
  var bar = Timing { ..timed(4_000_000), ticks: 1440 }
  bar.span.silence = 1_000_000
  expect has_pause(bar, neighbors)
  expect not has_pause(Timing { ..bar, time: 3_999_999 }, neighbors)
}

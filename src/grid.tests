import ./grids { allows_path, cells, tune }

fn allows(pairs: [(Int, Int)]) -> Bool {
  grid = Grid { frames: tune("CDE"), moments: tune("CDEFG"), skips: [Skip { from: 1, to: 4 }] }
  allows_path(grid, cells(pairs))
}

test "a path may linger, hurry and take a skip" {
  expect allows([(0, 0), (1, 0), (1, 1), (1, 2), (2, 3), (2, 4)])
  expect allows([(0, 0), (1, 1), (2, 4)])
  expect allows([(0, 0), (1, 1), (1, 4), (2, 4)])
}

test "a path may not go back, stand still, jump elsewhere or stop short" {
  expect not allows([(0, 0), (1, 1), (0, 1), (1, 4), (2, 4)])
  expect not allows([(0, 0), (1, 1), (1, 0), (1, 1), (2, 4)])
  expect not allows([(0, 0), (1, 1), (1, 1), (2, 4)])
  expect not allows([(0, 0), (1, 1), (2, 3), (2, 4)])
  expect not allows([(0, 0), (1, 1), (1, 2), (2, 4)])
  expect not allows([(0, 0), (2, 1), (2, 4)])
  expect not allows([(0, 0), (1, 1), (1, 4)])
  expect not allows([(1, 1), (2, 4)])
  expect not allows([])
}

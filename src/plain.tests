import ./grid { Skip }
import ./grids { allows_path, allows_step, cells, random_grid, tune }

test "follows a player who lingers on a note" {
  found = align(Grid { frames: tune("CDDDE"), moments: tune("CDE"), skips: [] })
  expect found == Alignment { cost: 5, path: cells([(0, 0), (1, 1), (2, 1), (3, 1), (4, 2)]) }
}

test "takes a skip only if the player did" {
  moments = tune("CDCDE")
  skips: List<Skip> = [Skip { from: 1, to: 4 }]
  expect align(Grid { frames: tune("CDE"), moments, skips }).path == cells([(0, 0), (1, 1), (2, 4)])
  expect align(Grid { frames: moments, moments, skips }).path.size == 5
  expect align(Grid { frames: tune("CDE"), moments, skips: [] }).path.size == 5
}

fn cost_of(grid: Grid, cell: Cell) -> Int {
  chroma.distance(grid.frames[cell.frame], grid.moments[cell.moment])
}

// Tries every path from this cell to the last.
fn cheapest_of_all_paths(grid: Grid, from: Cell) -> Int {
  var costs = List<Int>()
  for frame in 0..grid.frames.size {
    for moment in 0..grid.moments.size {
      to = Cell(frame, moment)
      if allows_step(grid, from, to) { costs.push(cheapest_of_all_paths(grid, to)) }
    }
  }

  cost_of(grid, from) + (costs.min() else 0)
}

type SmallSide = Int where 1 <= it <= 5

test "no path is cheaper" (seed: Int, frames: SmallSide, moments: SmallSide) {
  grid = random_grid(seed, frames, moments)
  found = align(grid)
  expect allows_path(grid, found.path)
  expect found.cost == found.path.sum(cell => cost_of(grid, cell))
  expect found.cost == cheapest_of_all_paths(grid, Cell { frame: 0, moment: 0 })
}

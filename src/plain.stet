// The plain version of the alignment, which says what the fast one has to return. It fills in the
// whole table a cell at a time.
import ./chroma
import ./grid { Alignment, Cell, Grid, Position }
import ./optimum { best, is_best_step, is_inside, is_trail, leads_to }

pub fn align(grid: Grid) -> Alignment {
  claim optimum.is_cheapest(grid, result)

  // totals[frame][moment] is the cost of the cheapest path that ends in that cell.
  var totals = List.filled(grid.frames.size, List.filled(grid.moments.size, 0))
  for frame, heard in grid.frames {
    invariant is_filled(grid, totals, frame, 0)

    for moment, written in grid.moments {
      invariant is_filled(grid, totals, frame, moment)

      before = cheapest_before(grid, totals, Cell(frame, moment))
      so_far = if before is some(cell) { totals[cell.frame][cell.moment] } else { 0 }
      proof optimum.best_at(grid, 0, 0)
      proof unfold optimum.cell_cost(grid, frame, moment)
      totals[frame][moment] = so_far + chroma.distance(heard, written)
    }
  }

  last = Cell(grid.frames.size - 1, grid.moments.size - 1)
  var path: List<Cell> = [last]
  while cheapest_before(grid, totals, path[path.size - 1]) is some(cell) {
    invariant is_trail(grid, path)
    invariant is_inside(grid, path[path.size - 1].frame, path[path.size - 1].moment)

    path.push(cell)
  }

  proof optimum.trail_is_cheapest(grid, path)
  Alignment { cost: totals[last.frame][last.moment], path: path.reversed() }
}

// The totals are right in the rows above this cell, and to its left.
spec fn is_filled(grid: Grid, totals: [List<Int>], frame: Int, moment: Int) -> Bool {
  totals.size == grid.frames.size and every row in 0..totals.size {
    totals[row].size == grid.moments.size and every column in 0..grid.moments.size {
      if row < frame or (row == frame and column < moment) {
        totals[row][column] == best(grid, row, column)
      }
    }
  }
}

// Of the cells that have a step to this one, the first with the lowest total. Their order settles
// ties: a step in both directions, then in the recording alone, and then in the score alone.
fn cheapest_before(grid: Grid, totals: [List<Int>], cell: Cell) -> Cell? {
  proved require is_inside(grid, cell.frame, cell.moment)
  proved require is_filled(grid, totals, cell.frame, cell.moment)
  claim if result is some(before) {
    is_best_step(grid, before, cell)
  } else {
    cell.frame == 0 and cell.moment == 0
  }

  var earlier_moments = List<Position>()
  if cell.moment > 0 { earlier_moments.push(cell.moment - 1) }
  for at, skip in grid.skips {
    invariant every from in earlier_moments { leads_to(grid, from, cell.moment) }
    invariant if cell.moment > 0 { earlier_moments.has(cell.moment - 1) }
    invariant every i in 0..at {
      if grid.skips[i].to == cell.moment {
        any from in earlier_moments { from == grid.skips[i].from }
      }
    }

    if skip.to == cell.moment { earlier_moments.push(u32(skip.from)) }
  }

  var cells = List<Cell>()
  if cell.frame > 0 {
    for moment in earlier_moments { cells.push(Cell { frame: cell.frame - 1, moment }) }
    cells.push(Cell { frame: cell.frame - 1, moment: cell.moment })
  }

  for moment in earlier_moments { cells.push(Cell { frame: cell.frame, moment }) }
  prove every from in cells { optimum.is_step(grid, from, cell) }
  prove every from in earlier_moments { cells.has(Cell { frame: cell.frame, moment: from }) }
  prove if cell.frame > 0 {
    every from in earlier_moments { cells.has(Cell { frame: cell.frame - 1, moment: from }) }
  }

  proof optimum.best_from(grid, cell, cells)
  cells.min_by(before => totals[before.frame][before.moment])
}

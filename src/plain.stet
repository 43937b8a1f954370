// The plain version of the alignment, which says what the fast one has to return. It fills in the
// whole table a cell at a time.
import ./chroma
import ./grid { Alignment, Cell, Grid, Position }

pub fn align(grid: Grid) -> Alignment {
  // totals[frame][moment] is the cost of the cheapest path that ends in that cell.
  var totals = List.filled(grid.frames.size, List.filled(grid.moments.size, 0))
  for frame, heard in grid.frames {
    for moment, written in grid.moments {
      before = cheapest_before(grid, totals, Cell(frame, moment))
      so_far = if before is some(cell) { totals[cell.frame][cell.moment] } else { 0 }
      totals[frame][moment] = so_far + chroma.distance(heard, written)
    }
  }

  last = Cell(grid.frames.size - 1, grid.moments.size - 1)
  var path: List<Cell> = [last]
  while cheapest_before(grid, totals, path[path.size - 1]) is some(cell) { path.push(cell) }
  Alignment { cost: totals[last.frame][last.moment], path: path.reversed() }
}

// Of the cells that have a step to this one, the first with the lowest total. Their order settles
// ties: a step in both directions, then in the recording alone, and then in the score alone.
fn cheapest_before(grid: Grid, totals: [List<Int>], cell: Cell) -> Cell? {
  var earlier_moments = List<Position>()
  if cell.moment > 0 { earlier_moments.push(cell.moment - 1) }
  for skip in grid.skips {
    if skip.to == cell.moment { earlier_moments.push(u32(skip.from)) }
  }

  var cells = List<Cell>()
  if cell.frame > 0 {
    for moment in earlier_moments { cells.push(Cell { frame: cell.frame - 1, moment }) }
    cells.push(Cell { frame: cell.frame - 1, moment: cell.moment })
  }

  for moment in earlier_moments { cells.push(Cell { frame: cell.frame, moment }) }
  cells.min_by(before => totals[before.frame][before.moment])
}

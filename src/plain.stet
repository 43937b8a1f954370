// The plain version of the alignment, which says what the fast one has to return. It fills in the
// whole table a cell at a time.
import ./chroma
import ./grid { Alignment, Cell, Grid, Position }
import ./optimum { best, is_inside, is_trail, previous, sources, sources_by }

pub fn align(grid: Grid) -> Alignment {
  claim optimum.is_the_alignment(grid, result)
  claim never panics
  claim terminates

  // totals[frame][moment] is the cost of the cheapest path that ends in that cell.
  var totals = List.filled(grid.frames.size, List.filled(grid.moments.size, 0))
  for frame, heard in grid.frames {
    invariant is_filled(grid, totals, frame, 0)

    for moment, written in grid.moments {
      invariant is_filled(grid, totals, frame, moment)

      before = cheapest_before(grid, totals, Cell(frame, moment))
      so_far = if before is some(cell) { totals[cell.frame][cell.moment] } else { 0 }
      proof if frame > 0 or moment > 0 { optimum.previous_is_best(grid, frame, moment) }
      proof optimum.is_reachable(grid, frame, moment)
      totals[frame][moment] = so_far + chroma.distance(heard, written)
    }
  }

  last = Cell(grid.frames.size - 1, grid.moments.size - 1)
  var path: List<Cell> = [last]
  while cheapest_before(grid, totals, path[path.size - 1]) is some(cell) {
    invariant is_inside(grid, path[path.size - 1].frame, path[path.size - 1].moment)
    decreases grid.frames.size + grid.moments.size - path.size

    proof optimum.trail_is_inside(grid, path, cell.frame, cell.moment)
    path.push(cell)
  }

  Alignment { cost: totals[last.frame][last.moment], path: path.reversed() }
}

// The totals are right in the rows above this cell, and to its left.
spec fn is_filled(grid: Grid, totals: [List<Int>], frame: Int, moment: Int) -> Bool {
  totals.size == grid.frames.size and every row in 0..totals.size {
    totals[row].size == grid.moments.size and every column in 0..grid.moments.size {
      if row < frame or (row == frame and column < moment) {
        totals[row][column] == best(grid, row, column)
      }
    }
  }
}

// Of the cells that have a step to this one, the first with the lowest total. Their order settles
// ties: a step in both directions, then in the recording alone, and then in the score alone.
fn cheapest_before(grid: Grid, totals: [List<Int>], cell: Cell) -> Cell? {
  proved require is_inside(grid, cell.frame, cell.moment)
  proved require is_filled(grid, totals, cell.frame, cell.moment)
  claim (result is none) == (cell.frame == 0 and cell.moment == 0)
  claim if result is some(before) {
    (Int(before.frame), Int(before.moment)) == previous(grid, cell.frame, cell.moment)
  }

  var earlier_moments = List<Position>()
  if cell.moment > 0 { earlier_moments.push(cell.moment - 1) }
  for at, skip in grid.skips {
    invariant are_sources(earlier_moments, sources_by(grid, cell.moment, at), cell.moment)

    if skip.to == cell.moment { earlier_moments.push(u32(skip.from)) }
  }

  var cells = List<Cell>()
  if cell.frame > 0 {
    cells = earlier_moments.map(moment => Cell { frame: cell.frame - 1, moment })
    cells.push(Cell { frame: cell.frame - 1, moment: cell.moment })
  }

  cells += earlier_moments.map(moment => Cell { frame: cell.frame, moment })

  at = try cells.find_min_by(before => totals[before.frame][before.moment])
  proof first_is_previous(grid, cell, cells, at)
  cells[at]
}

// The first column has no neighbor in the table.
spec fn are_sources(moments: [Position], columns: [Int], moment: Int) -> Bool {
  moments.size == columns.size - Int(moment == 0)
    and (moment > 0 or moments.size == 0)
    and every i, from in moments { from == columns[i] and from < moment }
}

spec fn are_candidates(grid: Grid, cell: Cell, cells: [Cell]) -> Bool {
  columns = sources(grid, cell.moment)
  count = if cell.moment == 0 { 0 } else { columns.size }
  above = if cell.frame == 0 { 0 } else { count + 1 }
  cells.size == above + count and every i, each in cells {
    each.frame == cell.frame - Int(i < above)
      and each.moment
        == if i == above - 1 {
          Int(cell.moment)
        } else {
          columns[if i < above { i } else { i - above }]
        }
  }
}

proof fn first_is_previous(grid: Grid, cell: Cell, cells: [Cell], at: Int) {
  require is_inside(grid, cell.frame, cell.moment),
    are_candidates(grid, cell, cells),
    0 <= at < cells.size
  require every i, each in cells {
    best(grid, each.frame, each.moment)
      >= best(grid, cells[at].frame, cells[at].moment) + Int(i < at)
  }

  claim (Int(cells[at].frame), Int(cells[at].moment)) == previous(grid, cell.frame, cell.moment)

  (frame, moment, columns) = (Int(cell.frame), Int(cell.moment), sources(grid, cell.moment))
  corner = optimum.first_lowest(grid, frame - 1, columns, columns.size)
  left = optimum.first_lowest(grid, frame, columns, columns.size)
  optimum.sources_lead_here(grid, moment, grid.skips.size)
  if moment == 0 {
    optimum.is_reachable(grid, frame - 1, 0)
  } else {
    if frame == 0 {
      optimum.is_reachable(grid, 0, moment - 1)
      prove cells[left].moment == columns[left]
    } else {
      prove cells[corner].moment == columns[corner] and cells[columns.size].moment == moment
      prove cells[columns.size + 1 + left].moment == columns[left]
    }
  }
}

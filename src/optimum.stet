// What the cheapest path costs. Both versions of the alignment are proved against this.
part proofs/paths

import ./chroma
import ./grid { Alignment, Cell, Grid, max_side }

// More than any path costs. It stands for the total of a cell that's outside the table.
pub const unreachable: u32 = 1 << 31

pub spec fn is_inside(grid: Grid, frame: Int, moment: Int) -> Bool {
  0 <= frame < grid.frames.size and 0 <= moment < grid.moments.size
}

pub spec fn cell_cost(grid: Grid, frame: Int, moment: Int) -> Int {
  opaque

  claim 0 <= result <= chroma.whole

  if not is_inside(grid, frame, moment) { return 0 }
  chroma.unshared(grid.frames[frame], grid.moments[moment])
}

pub spec fn path_cost(grid: Grid, path: [Cell]) -> Int {
  path.sum(cell => cell_cost(grid, cell.frame, cell.moment))
}

// A step goes to the next frame, or the next moment, or both. A skip counts as the next moment.
pub spec fn is_step(grid: Grid, from: Cell, to: Cell) -> Bool {
  is_inside(grid, from.frame, from.moment)
    and is_inside(grid, to.frame, to.moment)
    and from.frame <= to.frame <= from.frame + 1
    and if to.moment == from.moment {
      to.frame > from.frame
    } else {
      leads_to(grid, from.moment, to.moment)
    }
}

pub spec fn leads_to(grid: Grid, from: Int, to: Int) -> Bool {
  to == from + 1 or any skip in grid.skips { skip.from == from and skip.to == to }
}

// Whether the path goes from the first cell to the last, by steps.
pub spec fn is_path(grid: Grid, path: [Cell]) -> Bool {
  path.size > 0
    and path[0].frame == 0
    and path[0].moment == 0
    and path[path.size - 1].frame == grid.frames.size - 1
    and path[path.size - 1].moment == grid.moments.size - 1
    and every i in 1..path.size { is_step(grid, path[i - 1], path[i]) }
}

// The cost of the cheapest path from the first cell to this one.
pub spec fn best(grid: Grid, frame: Int, moment: Int) -> Int {
  opaque

  decreases (max(frame + 1, 0) + max(moment + 1, 0), grid.skips.size + 2)
  claim result >= 0

  if frame < 0 or moment < 0 { return unreachable }
  cell_cost(grid, frame, moment)
    + min(best(grid, frame - 1, moment), entry_by(grid, frame, moment, grid.skips.size))
}

// The lowest total with a step into this cell from the left, or by one of the first `count` skips.
// A path starts for nothing, just outside the first cell.
spec fn entry_by(grid: Grid, frame: Int, moment: Int, count: Int) -> Int {
  opaque

  require 0 <= count <= grid.skips.size
  decreases (max(frame + 1, 0) + max(moment + 1, 0), count + 1)
  claim result >= 0

  if frame < 0 or moment < 0 { return unreachable }
  if frame == 0 and moment == 0 { return 0 }
  from = if count == 0 { moment - 1 } else { Int(grid.skips[count - 1].from) }
  others = if count == 0 { Int(unreachable) } else { entry_by(grid, frame, moment, count - 1) }
  if count > 0 and grid.skips[count - 1].to != moment { return others }
  min(others, min(best(grid, frame - 1, from), best(grid, frame, from)))
}

pub spec fn entry(grid: Grid, frame: Int, moment: Int) -> Int {
  opaque

  claim 0 <= result

  entry_by(grid, frame, moment, grid.skips.size)
}

// The lower of the two totals in the column `from` that have a step into this frame.
pub spec fn way_in(grid: Grid, frame: Int, from: Int) -> Int {
  min(best(grid, frame - 1, from), best(grid, frame, from))
}

pub spec fn least_cost(grid: Grid) -> Int {
  best(grid, grid.frames.size - 1, grid.moments.size - 1)
}

// The alignment's path is one, its cost is that path's, and that's the least.
pub spec fn is_cheapest(grid: Grid, found: Alignment) -> Bool {
  is_path(grid, found.path)
    and found.cost == path_cost(grid, found.path)
    and found.cost == least_cost(grid)
}

// No path costs less than `least_cost`, so a reader needn't trust the way that it's worked out.
pub proof fn no_path_is_cheaper(grid: Grid, path: [Cell]) {
  require is_path(grid, path)
  claim least_cost(grid) <= path_cost(grid, path)

  prove every i in 0..path.size {
    best(grid, path[i].frame, path[i].moment) <= path_cost(grid, path[..i + 1])
  } by {
    if i > 0 { no_step_is_cheaper(grid, path[i - 1], path[i]) }
  }
}

// The columns with a step into this one: its neighbor, and then the start of each of the first
// `count` skips that lands here.
pub spec fn sources_by(grid: Grid, moment: Int, count: Int) -> [Int] {
  opaque

  claim result.size > 0 and result[0] == moment - 1

  if count <= 0 or count > grid.skips.size { return [moment - 1] }
  (earlier, skip) = (sources_by(grid, moment, count - 1), grid.skips[count - 1])
  if skip.to == moment { earlier + [Int(skip.from)] } else { earlier }
}

pub spec fn sources(grid: Grid, moment: Int) -> [Int] { sources_by(grid, moment, grid.skips.size) }

// The position of the first of the first `count` columns to have the lowest total in this frame.
pub spec fn first_lowest(grid: Grid, frame: Int, columns: [Int], count: Int) -> Int {
  opaque

  require 1 <= count <= columns.size
  claim 0 <= result < count
  claim every i in 0..count {
    best(grid, frame, columns[i]) >= best(grid, frame, columns[result]) + Int(i < result)
  }

  if count == 1 { return 0 }
  earlier = first_lowest(grid, frame, columns, count - 1)
  is_lower = best(grid, frame, columns[count - 1]) < best(grid, frame, columns[earlier])
  if is_lower { count - 1 } else { earlier }
}

// The column that a path comes from, if it steps into this moment from a cell of this frame.
pub spec fn source(grid: Grid, frame: Int, moment: Int) -> Int {
  opaque
  columns = sources(grid, moment)
  columns[first_lowest(grid, frame, columns, columns.size)]
}

// The frame and the moment of the cell before this one. Ties go to a step in both directions, then
// in the recording alone, and then in the score alone.
pub spec fn previous(grid: Grid, frame: Int, moment: Int) -> (Int, Int) {
  opaque
  corner = best(grid, frame - 1, source(grid, frame - 1, moment))
  (up, left) = (best(grid, frame - 1, moment), best(grid, frame, source(grid, frame, moment)))
  if corner <= min(up, left) { return (frame - 1, source(grid, frame - 1, moment)) }
  if up <= left { (frame - 1, moment) } else { (frame, source(grid, frame, moment)) }
}

// Whether this is the cell to add to those that have been traced back from the table's last.
pub spec fn is_next(grid: Grid, cells: [Cell], frame: Int, moment: Int) -> Bool {
  last = cells.last() else return frame == grid.frames.size - 1 and moment == grid.moments.size - 1
  (last.frame > 0 or last.moment > 0) and (frame, moment) == previous(grid, last.frame, last.moment)
}

pub spec fn is_trail(grid: Grid, cells: [Cell]) -> Bool {
  opaque
  last = cells.last() else return true
  is_trail(grid, cells[..cells.size - 1])
    and is_next(grid, cells[..cells.size - 1], last.frame, last.moment)
}

pub spec fn is_whole_trail(grid: Grid, cells: [Cell]) -> Bool {
  is_trail(grid, cells) and cells.last() == Cell { frame: 0, moment: 0 }
}

// The one alignment that both versions return.
pub spec fn is_the_alignment(grid: Grid, found: Alignment) -> Bool {
  found.cost == least_cost(grid) and is_whole_trail(grid, found.path.reversed())
}

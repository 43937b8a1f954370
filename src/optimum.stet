// What the cheapest path costs. Both versions of the alignment are proved against this.
import ./chroma
import ./grid { Alignment, Cell, Grid, max_side }

// More than any path costs.
pub const unreachable: u32 = 1 << 31

pub spec fn is_inside(grid: Grid, frame: Int, moment: Int) -> Bool {
  0 <= frame < grid.frames.size and 0 <= moment < grid.moments.size
}

pub spec fn cell_cost(grid: Grid, frame: Int, moment: Int) -> Int {
  opaque

  claim 0 <= result <= chroma.whole

  if not is_inside(grid, frame, moment) { return 0 }
  chroma.unshared(grid.frames[frame], grid.moments[moment])
}

pub spec fn path_cost(grid: Grid, path: [Cell]) -> Int {
  path.sum(cell => cell_cost(grid, cell.frame, cell.moment))
}

// A step goes to the next frame, or the next moment, or both. A skip counts as the next moment.
pub spec fn is_step(grid: Grid, from: Cell, to: Cell) -> Bool {
  is_inside(grid, from.frame, from.moment)
    and is_inside(grid, to.frame, to.moment)
    and from.frame <= to.frame <= from.frame + 1
    and if to.moment == from.moment {
      to.frame > from.frame
    } else {
      leads_to(grid, from.moment, to.moment)
    }
}

pub spec fn leads_to(grid: Grid, from: Int, to: Int) -> Bool {
  to == from + 1 or any skip in grid.skips { skip.from == from and skip.to == to }
}

// Whether the path goes from the first cell to the last, by steps.
pub spec fn is_path(grid: Grid, path: [Cell]) -> Bool {
  path.size > 0
    and path[0].frame == 0
    and path[0].moment == 0
    and path[path.size - 1].frame == grid.frames.size - 1
    and path[path.size - 1].moment == grid.moments.size - 1
    and every i in 1..path.size { is_step(grid, path[i - 1], path[i]) }
}

// The cost of the cheapest path from the first cell to this one.
pub spec fn best(grid: Grid, frame: Int, moment: Int) -> Int {
  opaque

  decreases (max(frame + 1, 0) + max(moment + 1, 0), grid.skips.size + 2)
  claim result >= 0

  if frame < 0 or moment < 0 { return unreachable }
  cell_cost(grid, frame, moment)
    + min(best(grid, frame - 1, moment), entry_by(grid, frame, moment, grid.skips.size))
}

// The lowest total with a step into this cell from the left, or by one of the first `count` skips.
// A path starts for nothing, just outside the first cell.
spec fn entry_by(grid: Grid, frame: Int, moment: Int, count: Int) -> Int {
  opaque

  require 0 <= count <= grid.skips.size
  decreases (max(frame + 1, 0) + max(moment + 1, 0), count + 1)
  claim result >= 0

  if frame < 0 or moment < 0 { return unreachable }
  if frame == 0 and moment == 0 { return 0 }
  from = if count == 0 { moment - 1 } else { Int(grid.skips[count - 1].from) }
  others = if count == 0 { Int(unreachable) } else { entry_by(grid, frame, moment, count - 1) }
  if count > 0 and grid.skips[count - 1].to != moment { return others }
  min(others, min(best(grid, frame - 1, from), best(grid, frame, from)))
}

pub spec fn entry(grid: Grid, frame: Int, moment: Int) -> Int {
  opaque

  claim 0 <= result

  entry_by(grid, frame, moment, grid.skips.size)
}

// The lower of the two totals in the column `from` that have a step into this frame.
pub spec fn way_in(grid: Grid, frame: Int, from: Int) -> Int {
  min(best(grid, frame - 1, from), best(grid, frame, from))
}

pub spec fn least_cost(grid: Grid) -> Int {
  best(grid, grid.frames.size - 1, grid.moments.size - 1)
}

// The alignment's path is one, its cost is that path's, and that's the least.
pub spec fn is_cheapest(grid: Grid, found: Alignment) -> Bool {
  is_path(grid, found.path)
    and found.cost == path_cost(grid, found.path)
    and found.cost == least_cost(grid)
}

// No path costs less than `least_cost`, so a reader needn't trust the way that it's worked out.
pub proof fn no_path_is_cheaper(grid: Grid, path: [Cell]) {
  require is_path(grid, path)
  claim least_cost(grid) <= path_cost(grid, path)

  best_at(grid, 0, 0)
  prove every i in 0..path.size {
    best(grid, path[i].frame, path[i].moment) <= path_cost(grid, path[..i + 1])
  } by {
    if i > 0 { no_step_is_cheaper(grid, path[i - 1], path[i]) }
  }
}

proof fn no_step_is_cheaper(grid: Grid, from: Cell, to: Cell) {
  require is_step(grid, from, to)
  claim best(grid, to.frame, to.moment)
    <= best(grid, from.frame, from.moment) + cell_cost(grid, to.frame, to.moment)

  best_at(grid, to.frame, to.moment)
  entry_at(grid, to.frame, to.moment)
}

pub proof fn best_at(grid: Grid, frame: Int, moment: Int) {
  claim if frame < 0 or moment < 0 {
    best(grid, frame, moment) == unreachable and entry(grid, frame, moment) == unreachable
  } else {
    best(grid, frame, moment)
      == cell_cost(grid, frame, moment)
        + min(best(grid, frame - 1, moment), entry(grid, frame, moment))
  }

  claim entry(grid, 0, 0) == 0

  unfold best(grid, frame, moment)
  unfold entry(grid, frame, moment)
  unfold entry(grid, 0, 0)
  unfold entry_by(grid, 0, 0, grid.skips.size)
  unfold entry_by(grid, frame, moment, grid.skips.size)
}

// An entry is the lowest of the ways in.
pub proof fn entry_at(grid: Grid, frame: Int, moment: Int) {
  require frame >= 0, moment >= 0
  claim entry(grid, frame, moment) <= way_in(grid, frame, moment - 1)
  claim every skip in grid.skips {
    if skip.to == moment { entry(grid, frame, moment) <= way_in(grid, frame, skip.from) }
  }

  claim (frame == 0 and moment == 0)
    or entry(grid, frame, moment) == min(way_in(grid, frame, moment - 1), unreachable)
    or any skip in grid.skips {
      skip.to == moment and entry(grid, frame, moment) == way_in(grid, frame, skip.from)
    }

  unfold entry(grid, frame, moment)
  entry_by_at(grid, frame, moment, grid.skips.size)
}

proof fn entry_by_at(grid: Grid, frame: Int, moment: Int, count: Int) {
  require frame >= 0, moment >= 0, 0 <= count <= grid.skips.size
  decreases count

  spec lowest = entry_by(grid, frame, moment, count)
  claim lowest <= way_in(grid, frame, moment - 1)
  claim every i in 0..count {
    if grid.skips[i].to == moment { lowest <= way_in(grid, frame, grid.skips[i].from) }
  }

  claim (frame == 0 and moment == 0)
    or lowest == min(way_in(grid, frame, moment - 1), unreachable)
    or any i in 0..count {
      grid.skips[i].to == moment and lowest == way_in(grid, frame, grid.skips[i].from)
    }

  unfold entry_by(grid, frame, moment, count)
  if count > 0 { entry_by_at(grid, frame, moment, count - 1) }
}

pub proof fn is_reachable(grid: Grid, frame: Int, moment: Int) {
  require is_inside(grid, frame, moment)
  decreases frame + moment
  claim best(grid, frame, moment) <= chroma.whole * (frame + moment + 1)
  claim best(grid, frame, moment) < unreachable

  best_at(grid, frame, moment)
  entry_at(grid, frame, moment)
  if frame > 0 {
    is_reachable(grid, frame - 1, moment)
  } else {
    if moment > 0 { is_reachable(grid, frame, moment - 1) }
  }
}

// A cheapest path to the cell `to` can come by way of `from`.
pub spec fn is_best_step(grid: Grid, from: Cell, to: Cell) -> Bool {
  is_step(grid, from, to)
    and best(grid, to.frame, to.moment)
      == best(grid, from.frame, from.moment) + cell_cost(grid, to.frame, to.moment)
}

// The cells go back from the table's last, each by a best step.
pub spec fn is_trail(grid: Grid, cells: [Cell]) -> Bool {
  cells.size > 0
    and cells[0].frame == grid.frames.size - 1
    and cells[0].moment == grid.moments.size - 1
    and every i in 1..cells.size { is_best_step(grid, cells[i], cells[i - 1]) }
}

// A trail that reaches the first cell is a cheapest path, backward.
pub proof fn trail_is_cheapest(grid: Grid, cells: [Cell]) {
  require is_trail(grid, cells), cells[cells.size - 1].frame == 0, cells[cells.size - 1].moment == 0
  claim is_path(grid, cells.reversed())
  claim path_cost(grid, cells.reversed()) == least_cost(grid)

  path = cells.reversed()
  best_at(grid, 0, 0)
  prove every i in 1..path.size { is_best_step(grid, path[i - 1], path[i]) }
  prove every i in 0..path.size {
    best(grid, path[i].frame, path[i].moment) == path_cost(grid, path[..i + 1])
  }
}

// Of all the cells with a step to this one, some one is a best step, and so is any that's as cheap.
pub proof fn best_from(grid: Grid, to: Cell, cells: [Cell]) {
  require is_inside(grid, to.frame, to.moment)
  require every from in cells { is_step(grid, from, to) }
  require every from: Cell {
    if is_step(grid, from, to) { cells.has(from) }
  }

  claim (to.frame == 0 and to.moment == 0) or any from in cells { is_best_step(grid, from, to) }
  claim every from in cells {
    best(grid, to.frame, to.moment)
      <= best(grid, from.frame, from.moment) + cell_cost(grid, to.frame, to.moment)
  } by {
    no_step_is_cheaper(grid, from, to)
  }

  if to.frame > 0 or to.moment > 0 { has_best_step(grid, to) }
}

proof fn has_best_step(grid: Grid, to: Cell) {
  require is_inside(grid, to.frame, to.moment), to.frame > 0 or to.moment > 0
  claim any from: Cell { is_best_step(grid, from, to) }

  best_at(grid, to.frame, to.moment)
  entry_at(grid, to.frame, to.moment)
  is_reachable(grid, to.frame, to.moment)
  try_column(grid, to, to.moment)
  try_column(grid, to, to.moment - 1)
  if grid.skips.first_where(
    skip => skip.to == to.moment
      and entry(grid, to.frame, to.moment) == way_in(grid, to.frame, skip.from)
  ) is some(skip) {
    try_column(grid, to, skip.from)
  }
}

proof fn try_column(grid: Grid, to: Cell, moment: Int) {
  require is_inside(grid, to.frame, to.moment)
  require moment == to.moment or leads_to(grid, moment, to.moment)

  spec before = best(grid, to.frame, to.moment) - cell_cost(grid, to.frame, to.moment)
  claim if before == best(grid, to.frame - 1, moment)
      or (moment != to.moment and before == best(grid, to.frame, moment)) {
    any from: Cell { is_best_step(grid, from, to) }
  }

  is_reachable(grid, to.frame, to.moment)
  best_at(grid, to.frame - 1, moment)
  best_at(grid, to.frame, moment)
  if moment >= 0 {
    if before == best(grid, to.frame - 1, moment) {
      prove is_best_step(grid, Cell { frame: to.frame - 1, moment: u32(moment) }, to)
    } else {
      if moment != to.moment and before == best(grid, to.frame, moment) {
        prove is_best_step(grid, Cell { frame: to.frame, moment: u32(moment) }, to)
      }
    }
  }
}

// Every total in this frame, left of the moment `end`, is `cap` or more.
pub spec fn is_dear(grid: Grid, frame: Int, end: Int, cap: Int) -> Bool {
  opaque
  every moment in 0..end { best(grid, frame, moment) >= cap }
}

// Totals only grow along a path, so the same is true of later frames.
pub proof fn stays_dear(grid: Grid, dear_frame: Int, end: Int, cap: Int, frame: Int, moment: Int) {
  require is_dear(grid, dear_frame, end, cap), cap <= unreachable
  require 0 <= dear_frame <= frame, -1 <= moment < end
  decreases frame + moment + 1
  claim best(grid, frame, moment) >= cap

  best_at(grid, frame, moment)
  unfold is_dear(grid, dear_frame, end, cap)
  if moment < 0 or frame == dear_frame { return }
  entry_at(grid, frame, moment)
  stays_dear(grid, dear_frame, end, cap, frame - 1, moment)
  prove every from in -1..moment { way_in(grid, frame, from) >= cap } by {
    stays_dear(grid, dear_frame, end, cap, frame - 1, from)
    stays_dear(grid, dear_frame, end, cap, frame, from)
  }
}

// Where a moment has the sound of the one before, and no skip lands, a total is no lower than the
// one to its left. So the cell above is never the only cheapest way in.
pub proof fn within_a_note(grid: Grid, frame: Int, moment: Int) {
  require is_inside(grid, frame, moment),
    moment > 0,
    grid.moments[moment] == grid.moments[moment - 1]
  require every skip in grid.skips { skip.to != moment }
  decreases frame
  claim best(grid, frame, moment)
    == cell_cost(grid, frame, moment) + way_in(grid, frame, moment - 1)
  claim best(grid, frame, moment) >= best(grid, frame, moment - 1)

  best_at(grid, frame, moment)
  best_at(grid, frame, moment - 1)
  entry_at(grid, frame, moment)
  is_reachable(grid, frame, moment - 1)
  unfold cell_cost(grid, frame, moment)
  unfold cell_cost(grid, frame, moment - 1)
  if frame > 0 { within_a_note(grid, frame - 1, moment) } else { best_at(grid, -1, moment) }
}

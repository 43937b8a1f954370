// Lemmas about the cheapest paths.
part of optimum

proof fn no_step_is_cheaper(grid: Grid, from: Cell, to: Cell) {
  require is_step(grid, from, to)
  claim best(grid, to.frame, to.moment)
    <= best(grid, from.frame, from.moment) + cell_cost(grid, to.frame, to.moment)

  entry_at(grid, to.frame, to.moment)
}

// An entry is the lowest of the ways in.
pub proof fn entry_at(grid: Grid, frame: Int, moment: Int) {
  require frame >= 0, moment >= 0
  claim entry(grid, frame, moment) <= way_in(grid, frame, moment - 1)
  claim every skip in grid.skips {
    if skip.to == moment { entry(grid, frame, moment) <= way_in(grid, frame, skip.from) }
  }

  claim (frame == 0 and moment == 0)
    or entry(grid, frame, moment) == min(way_in(grid, frame, moment - 1), unreachable)
    or any skip in grid.skips {
      skip.to == moment and entry(grid, frame, moment) == way_in(grid, frame, skip.from)
    }

  entry_by_at(grid, frame, moment, grid.skips.size)
}

proof fn entry_by_at(grid: Grid, frame: Int, moment: Int, count: Int) {
  require frame >= 0, moment >= 0, 0 <= count <= grid.skips.size
  decreases count

  spec lowest = entry_by(grid, frame, moment, count)
  claim lowest <= way_in(grid, frame, moment - 1)
  claim every i in 0..count {
    if grid.skips[i].to == moment { lowest <= way_in(grid, frame, grid.skips[i].from) }
  }

  claim (frame == 0 and moment == 0)
    or lowest == min(way_in(grid, frame, moment - 1), unreachable)
    or any i in 0..count {
      grid.skips[i].to == moment and lowest == way_in(grid, frame, grid.skips[i].from)
    }

  if count > 0 { entry_by_at(grid, frame, moment, count - 1) }
}

pub proof fn is_reachable(grid: Grid, frame: Int, moment: Int) {
  require is_inside(grid, frame, moment)
  decreases frame + moment
  claim best(grid, frame, moment) <= chroma.whole * (frame + moment + 1)
  claim best(grid, frame, moment) < unreachable

  entry_at(grid, frame, moment)
  if frame > 0 {
    is_reachable(grid, frame - 1, moment)
  } else {
    if moment > 0 { is_reachable(grid, frame, moment - 1) }
  }
}

// A cheapest path to the cell `to` can come by way of `from`.
pub spec fn is_best_step(grid: Grid, from: Cell, to: Cell) -> Bool {
  is_step(grid, from, to)
    and best(grid, to.frame, to.moment)
      == best(grid, from.frame, from.moment) + cell_cost(grid, to.frame, to.moment)
}

pub proof fn sources_lead_here(grid: Grid, moment: Int, count: Int) {
  require 0 <= count <= grid.skips.size
  decreases count
  claim every from in sources_by(grid, moment, count) {
    leads_to(grid, from, moment) and from < moment
  }

  claim every i in 0..count {
    if grid.skips[i].to == moment { sources_by(grid, moment, count).has(grid.skips[i].from) }
  }

  if count > 0 { sources_lead_here(grid, moment, count - 1) }
}

// Skips that land elsewhere add no source.
pub proof fn no_more_sources(grid: Grid, moment: Int, start: Int, end: Int) {
  require 0 <= start <= end <= grid.skips.size, every i in start..end { grid.skips[i].to != moment }
  decreases end
  claim sources_by(grid, moment, end) == sources_by(grid, moment, start)

  if start < end { no_more_sources(grid, moment, start, end - 1) }
}

proof fn source_at(grid: Grid, frame: Int, moment: Int) {
  spec from = source(grid, frame, moment)
  claim leads_to(grid, from, moment) and from < moment
  claim best(grid, frame, from) <= best(grid, frame, moment - 1)
  claim every skip in grid.skips {
    if skip.to == moment { best(grid, frame, from) <= best(grid, frame, skip.from) }
  }

  unfold source(grid, frame, moment)
}

pub proof fn previous_is_best(grid: Grid, frame: Int, moment: Int) {
  require is_inside(grid, frame, moment), frame > 0 or moment > 0

  spec (from_frame, from) = (previous(grid, frame, moment).0, previous(grid, frame, moment).1)
  claim is_inside(grid, from_frame, from) and frame - 1 <= from_frame <= frame and from <= moment
  claim if from == moment { from_frame < frame } else { leads_to(grid, from, moment) }
  claim best(grid, frame, moment) == best(grid, from_frame, from) + cell_cost(grid, frame, moment)

  entry_at(grid, frame, moment)
  is_reachable(grid, frame, moment)
  source_at(grid, frame, moment)
  source_at(grid, frame - 1, moment)
}

proof fn trail_at(grid: Grid, cells: [Cell], count: Int) {
  require is_trail(grid, cells), 0 <= count < cells.size
  decreases cells.size
  claim is_next(grid, cells[..count], cells[count].frame, cells[count].moment)

  if count < cells.size - 1 { trail_at(grid, cells[..cells.size - 1], count) }
}

// A trail stays in the table, and gets nearer to its first cell with each step.
pub proof fn trail_is_inside(grid: Grid, cells: [Cell], frame: Int, moment: Int) {
  require is_trail(grid, cells), is_next(grid, cells, frame, moment)
  decreases cells.size
  claim is_inside(grid, frame, moment)
  claim cells.size + frame + moment <= grid.frames.size + grid.moments.size - 2

  if cells.last() is some(last) {
    trail_is_inside(grid, cells[..cells.size - 1], last.frame, last.moment)
    previous_is_best(grid, last.frame, last.moment)
  }
}

pub proof fn trail_grows(grid: Grid, cells: [Cell], next: Cell) {
  require is_trail(grid, cells), is_next(grid, cells, next.frame, next.moment)
  claim is_trail(grid, cells + [next])
}

pub proof fn alignment_is_cheapest(grid: Grid, found: Alignment) {
  require is_the_alignment(grid, found)
  claim is_cheapest(grid, found)

  (path, cells) = (found.path, found.path.reversed())
  trail_at(grid, cells, 0)
  prove every i in 1..cells.size { is_best_step(grid, cells[i], cells[i - 1]) } by {
    trail_at(grid, cells, i)
    previous_is_best(grid, cells[i - 1].frame, cells[i - 1].moment)
  }

  prove every i in 0..path.size {
    best(grid, path[i].frame, path[i].moment) == path_cost(grid, path[..i + 1])
  }
}

pub proof fn alignment_is_unique(grid: Grid, one: Alignment, other: Alignment) {
  require is_the_alignment(grid, one), is_the_alignment(grid, other)
  claim one == other

  (a, b) = (one.path.reversed(), other.path.reversed())
  prove every i in 0..min(a.size, b.size) { a[i] == b[i] } by {
    trail_at(grid, a, i)
    trail_at(grid, b, i)
  }

  if a.size < b.size { trail_at(grid, b, a.size) }
  if b.size < a.size { trail_at(grid, a, b.size) }
}

// Every total in this frame, left of the moment `end`, is `cap` or more.
pub spec fn is_dear(grid: Grid, frame: Int, end: Int, cap: Int) -> Bool {
  opaque
  every moment in 0..end { best(grid, frame, moment) >= cap }
}

// Totals only grow along a path, so the same is true of later frames.
pub proof fn stays_dear(grid: Grid, dear_frame: Int, end: Int, cap: Int, frame: Int, moment: Int) {
  require is_dear(grid, dear_frame, end, cap), cap <= unreachable
  require 0 <= dear_frame <= frame, -1 <= moment < end
  decreases frame + moment + 1
  claim best(grid, frame, moment) >= cap

  if moment < 0 or frame == dear_frame { return }
  entry_at(grid, frame, moment)
  stays_dear(grid, dear_frame, end, cap, frame - 1, moment)
  prove every from in -1..moment { way_in(grid, frame, from) >= cap } by {
    stays_dear(grid, dear_frame, end, cap, frame - 1, from)
    stays_dear(grid, dear_frame, end, cap, frame, from)
  }
}

// Where a moment has the sound of the one before, and no skip lands, a total is no lower than the
// one to its left. So the cell above is never the only cheapest way in.
pub proof fn within_a_note(grid: Grid, frame: Int, moment: Int) {
  require is_inside(grid, frame, moment),
    moment > 0,
    grid.moments[moment] == grid.moments[moment - 1]
  require every skip in grid.skips { skip.to != moment }
  decreases frame
  claim best(grid, frame, moment)
    == cell_cost(grid, frame, moment) + way_in(grid, frame, moment - 1)
  claim best(grid, frame, moment) >= best(grid, frame, moment - 1)

  entry_at(grid, frame, moment)
  is_reachable(grid, frame, moment - 1)
  if frame > 0 { within_a_note(grid, frame - 1, moment) }
}

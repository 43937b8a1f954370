// Finds the cheapest path across a grid, without holding the whole table in memory.
//
// The table is cut into strips of columns, which are swept from left to right. A skip always leaves
// from a strip's last column and lands on a strip's first, so the vector code needn't know about
// skips. Of each strip we keep its last column, and a checkpoint every so many diagonals. To trace
// the path back, only the tiles that it crosses are swept again from their checkpoints.
import ./diagonals { Front, Planes, Strip, unreachable }
import ./grid { Alignment, Cell, Grid }
import ./plain

pub type TileSide = Int where 1 <= it <= 4096

// The defaults keep a sweep in the first-level cache. Tests use small tiles, to cross many edges.
pub data Tile { columns: TileSide = 512, diagonals: TileSide = 2048 }

// The columns `start..end`, after their sweep. `totals` has the last one's total for each frame,
// and `sources` the positions of the strips that have a step into this one.
type Swept {
  start: Size,
  end: Size,
  sources: List<Size>,
  totals: List<u32> = [],
  checkpoints: List<Front> = [],
}

pub fn align(grid: Grid) -> Alignment {
  // Time never runs backward, in the recording or in the score.
  claim every i in 1..result.path.size {
    result.path[i - 1].frame <= result.path[i].frame
      and result.path[i - 1].moment <= result.path[i].moment
  }

  // The score jumps only by a skip.
  claim every i in 1..result.path.size {
    result.path[i].moment <= result.path[i - 1].moment + 1 or any skip in grid.skips {
      skip.from == result.path[i - 1].moment and skip.to == result.path[i].moment
    }
  }

  found = cheapest(grid, Tile {})
  if not grid.allows_path(found.path) { panic("the alignment takes a step that isn't allowed") }
  found
}

fn cheapest(grid: Grid, tile: Tile) -> Alignment {
  tested claim same as plain.align

  planes = Planes.new(grid.frames, tile.columns)
  var strips = cut_into_strips(grid, tile.columns)
  for index in 0..strips.size { strips[index] = sweep(grid, planes, strips, index, tile) }

  var path: List<Cell> = [Cell { frame: grid.frames.size - 1, moment: grid.moments.size - 1 }]
  var index = strips.size - 1
  while trace_back(grid, planes, strips, index, tile, edit path) is some(frame) {
    index = cheapest_source(strips, index, frame) else panic("a path left the table")
    path.push(Cell { frame, moment: strips[index].end - 1 })
  }

  path.reverse()
  Alignment { cost: strips[strips.size - 1].totals[grid.frames.size - 1], path }
}

fn cut_into_strips(grid: Grid, max_columns: TileSide) -> List<Swept> {
  var edges: List<Int> = [0, grid.moments.size]
  for skip in grid.skips { edges.extend([skip.from + 1, skip.to]) }
  edges.sort()

  var strips = List<Swept>()
  for i in 1..edges.size {
    for start in edges[i - 1]..edges[i] by max_columns {
      sources: List<Size> = if start == 0 { [] } else { [strips.size - 1] }
      strips.push(Swept { start, end: min(start + max_columns, edges[i]), sources })
    }
  }

  for skip in grid.skips {
    from = strips.partition_point(strip => strip.end <= skip.from)
    to = strips.partition_point(strip => strip.end <= skip.to)
    strips[to].sources.push(from)
  }

  strips
}

// Of the strips that lead into this one, the first with the lowest total at this frame.
fn cheapest_source(strips: [Swept], index: Size, frame: Size) -> Size? {
  strips[index].sources.min_by(source => strips[source].totals[frame])
}

// The strip's sources have to be swept already.
fn open_strip(grid: Grid, strips: [Swept], index: Size) -> Strip {
  strip = strips[index]
  var entries = List.filled(grid.frames.size, unreachable)
  for source in strip.sources {
    for frame, total in strips[source].totals { entries[frame] = min(entries[frame], total) }
  }

  // A path starts for nothing, just outside the first cell.
  Strip.new(grid.moments[strip.start..strip.end], entries, if index == 0 { 0 } else { unreachable })
}

fn sweep(grid: Grid, planes: Planes, strips: [Swept], index: Size, tile: Tile) -> Swept {
  strip = open_strip(grid, strips, index)
  columns = strips[index].end - strips[index].start
  diagonal_count = grid.frames.size + columns - 1

  var front = strip.first_front(), checkpoints = List<Front>(), totals = List<u32>()
  totals.reserve(diagonal_count)
  while front.diagonal < diagonal_count {
    checkpoints.push(front)
    end = min(front.diagonal + tile.diagonals, diagonal_count)
    strip.sweep(planes, edit front, end, diagonal => totals.push(diagonal[columns]))
  }

  totals.remove_range(0, columns - 1)  // Those diagonals end above the table.
  Swept { ..strips[index], totals, checkpoints }
}

// Extends `path` backward from its last cell, as far as it stays in this strip. Returns the frame
// at which it came from another strip, or none if it has reached the table's first cell.
fn trace_back(
  grid: Grid,
  planes: Planes,
  strips: [Swept],
  index: Size,
  tile: Tile,
  edit path: List<Cell>,
) -> Size? {
  strip = open_strip(grid, strips, index)
  start = strips[index].start
  var frame: Int = path[path.size - 1].frame, column = path[path.size - 1].moment - start
  var history = List<u32>()
  loop {
    // `history` gets the diagonals from two before the checkpoint's up to the current cell's.
    var front = copy strips[index].checkpoints[(frame + column) / tile.diagonals]
    (first, stride) = (front.diagonal, front.last.size)
    history.clear()
    history.extend(front.older)
    history.extend(front.last)
    strip.sweep(planes, edit front, frame + column, diagonal => history.extend(diagonal))

    while frame + column >= first {
      if frame == 0 and start + column == 0 { return none }
      at = (frame + column - first) * stride + column
      (corner, left, above) = (history[at], history[at + stride], history[at + stride + 1])

      // Ties are settled in the plain version's order.
      if corner <= min(above, left) {
        (frame, column) = (frame - 1, column - 1)
      } else if above <= left {
        frame -= 1
      } else {
        column -= 1
      }

      if column < 0 { return frame }
      path.push(Cell { frame, moment: start + column })
    }
  }
}

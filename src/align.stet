// Finds the cheapest path across a grid, without holding the whole table in memory.
//
// The table is cut into bands of frames, which are swept from the first to the last, and we keep
// the row of totals above each. To trace the path back through a band, it's swept again, but only
// over the strips that the path could have crossed.
import ./costs { band_height, tile_height }
import ./diagonals { Band, Column, Front, blank_tile }
import ./grid { Alignment, Cell, Grid }
import ./optimum { unreachable }
import ./plain
import ./rows { PackedRow, Row }
import ./strips { Strips, margin }

// How many steps of a sweep are kept for tracing back, at 4 KB each. A path that goes further in
// one band is traced a piece at a time. Tests keep just a few, to cross many pieces.
type KeptSteps = Int where 1 <= it <= 256
const kept_steps = 256

pub fn align(grid: Grid) -> Alignment {
  // Time never runs backward, in the recording or in the score.
  claim every i in 1..result.path.size {
    result.path[i - 1].frame <= result.path[i].frame
      and result.path[i - 1].moment <= result.path[i].moment
  }

  // The score jumps only by a skip.
  claim every i in 1..result.path.size {
    result.path[i].moment <= result.path[i - 1].moment + 1 or any skip in grid.skips {
      skip.from == result.path[i - 1].moment and skip.to == result.path[i].moment
    }
  }

  found = cheapest(grid, kept_steps)
  if not grid.allows_path(found.path) { panic("the alignment takes a step that isn't allowed") }
  found
}

fn cheapest(grid: Grid, kept: KeptSteps) -> Alignment {
  tested claim same as plain.align

  strips = Strips.new(grid)
  count = strips.count()
  var band = Band.new(strips, grid.frames.size)

  // It's the first band that may be short, so that the last one ends with the last frame.
  band_count = grid.frames.size.ceil_div(band_height)
  first_top = grid.frames.size - band_count * band_height
  var row = Row.unreachable(strips), rows = List<PackedRow>()
  for index in 0..band_count {
    band.open(grid.frames, first_top + index * band_height, strips, 0, count)
    below = band.last_row(strips, row)
    rows.push(PackedRow.of(replace(edit row, below)))
  }

  var cell = Cell(grid.frames.size - 1, grid.moments.size - 1)
  var path = List<Cell>(), history = History { kept }
  path.reserve(grid.frames.size + grid.moments.size)
  cost = row.total(strips, cell.moment)
  while rows.pop() is some(packed) {
    // Totals only grow along a path, so it came into the band from a cell that's no dearer.
    total = row.total(strips, cell.moment)
    end = strips.of_column(cell.moment) + 1
    row = packed.unpack(end)
    first = row.firsts.find_where(each => each <= total) else 0

    band.open(grid.frames, first_top + rows.size * band_height, strips, first, end)
    history.restart(strips, edit band, row, end + margin)
    cell = trace_back(strips, edit band, row, edit history, cell, edit path)
  }

  path.reverse()
  Alignment { cost, path }
}

// What the steps of a band's second sweep started from. They're cut into pieces, of which `fronts`
// has each one's front, and `steps` has the steps of one. A piece reaches a step into the next, so
// that a tile and its left neighbor are in the same one.
type History {
  kept: KeptSteps,
  end: Size = 0,
  fronts: List<Front> = [],
  piece: Size? = none,
  steps: List<Front> = [],
}

// Gets ready for the steps before `end`.
fn History.restart(edit self, strips: Strips, edit band: Band, above: Row, end: Size) {
  (@end, @piece) = (end, none)
  @fronts.clear()
  var front = band.start(strips, above), unused = Row.empty()
  while front.step + @kept + 1 < end {
    @fronts.push(front)
    front.sweep(strips, edit band, above, front.step + @kept, edit unused)
  }

  @fronts.push(front)
}

// Makes sure that `steps` has this step and the one before, and returns this one's position.
fn History.seek(edit self, strips: Strips, edit band: Band, above: Row, step: Size) -> Size {
  piece = max(step - 1 - band.first_strip, 0) / @kept
  start = @fronts[piece].step
  if @piece != piece {
    var front = copy @fronts[piece], unused = Row.empty()
    @piece = piece
    @steps.clear()
    while front.step < min(start + @kept + 1, @end) {
      front.prepare(strips, edit band)
      @steps.push(front)
      front.advance(strips, band, above, front.step + 1, edit unused)
    }
  }

  step - start
}

// Adds the cells from `last` backward to `path`, as far as they're in this band. Returns the cell
// before those, unless they reach the table's first.
fn trace_back(
  strips: Strips,
  edit band: Band,
  above: Row,
  edit history: History,
  last: Cell,
  edit path: List<Cell>,
) -> Cell {
  var frame: Int = last.frame, strip = strips.of_column(last.moment)
  var column: Int = last.moment - strips.starts[strip]

  // The tile that the path is in, and the one to its left, which it usually goes on to.
  var own = Box.of(blank_tile), neighbor = Box.of(blank_tile), is_known = false
  var sources = List<(Size, Column)>()
  while frame >= band.top {
    lane = margin - (frame - band.top) / tile_height
    var row = (frame - band.top) % tile_height
    at = history.seek(strips, edit band, above, strip + margin - lane)
    if not is_known {
      band.tile(strips, strip, lane, row + 1, history.steps[at], edit own)
    }

    // The strips with a step into this one, in the plain version's order, and their last columns.
    sources.clear()
    if strip > band.first_strip {
      band.tile(strips, strip - 1, lane, row + 1, history.steps[at - 1], edit neighbor)
      sources.push((strip - 1, neighbor[strips.width(strip - 1) - 1]))
    }

    (first_jump, end_jump) = strips.jumps_to(strip)
    for jump in first_jump..end_jump {
      totals = band.crossing(strips, jump, lane, proof_only(strip + margin - lane))
      sources.push((strips.jumps[jump].from, totals))
    }

    var outside: Column = [unreachable; tile_height + 1]
    for (_, totals) in sources {
      for k in 0..=tile_height { outside[k] = min(outside[k], totals[k]) }
    }

    while row >= 0 and column >= 0 {
      cell = Cell(frame, strips.starts[strip] + column)
      path.push(cell)
      if cell.frame == 0 and cell.moment == 0 { return cell }

      before = if column > 0 { own[column - 1] } else { outside }
      (corner, left, up) = (before[row], before[row + 1], own[column][row])

      // Ties are settled in the plain version's order.
      if corner <= min(up, left) {
        (frame, row, column) = (frame - 1, row - 1, column - 1)
      } else if up <= left {
        (frame, row) = (frame - 1, row - 1)
      } else {
        column -= 1
      }
    }

    is_known = false
    if column < 0 {
      from = sources.min_by(source => source.1[row + 1])?.0 else panic("a path left the table")
      is_known = from == strip - 1 and row >= 0
      swap(edit own, edit neighbor)
      (strip, column) = (from, strips.width(from) - 1)
    }
  }

  Cell(frame, strips.starts[strip] + column)
}

// Finds the cheapest path across a grid, without holding the whole table in memory.
//
// The table is cut into bands of frames, which are swept from the first to the last, and we keep
// the row of totals above each. To trace the path back through a band, it's swept again, but only
// over the strips that the path could have crossed.
part proofs/trace

import ./costs { band_height, tile_height }
import ./diagonals { Band, Column, Front, Scope, Tile, blank_tile }
import ./grid { Alignment, Cell, Grid }
import ./optimum { best, is_next, is_trail, is_whole_trail, previous, source, unreachable }
import ./plain
import ./rows { PackedRow, GridRow }
import ./strips { Strips, ends_of, in_order, jumps_are_sources, lanes, margin, strip_at }

// How many steps of a sweep are kept for tracing back, at 4 KB each. A path that goes further in
// one band is traced a piece at a time. Tests keep just a few, to cross many pieces.
type KeptSteps = Int where 1 <= it <= 256
const kept_steps = 256

pub fn align(grid: Grid) -> Alignment {
  // The path crosses the whole grid, the cost is that path's, and no path is cheaper.
  claim optimum.is_cheapest(grid, result)

  // Time never runs backward, in the recording or in the score.
  claim every i in 1..result.path.size {
    result.path[i - 1].frame <= result.path[i].frame
      and result.path[i - 1].moment <= result.path[i].moment
  }

  // The score jumps only by a skip.
  claim every i in 1..result.path.size {
    result.path[i].moment <= result.path[i - 1].moment + 1 or any skip in grid.skips {
      skip.from == result.path[i - 1].moment and skip.to == result.path[i].moment
    }
  }

  found = cheapest(grid, kept_steps)
  proof optimum.alignment_is_cheapest(grid, found)
  found
}

fn cheapest(grid: Grid, kept: KeptSteps) -> Alignment {
  claim same as plain.align
  claim optimum.is_the_alignment(grid, result)

  strips = Strips.new(grid)
  count = strips.count()
  var band = Band.new(strips, grid.frames.size)

  // It's the first band that may be short, so that the last one ends with the last frame.
  band_count = grid.frames.size.ceil_div(band_height)
  first_top = grid.frames.size - band_count * band_height
  var row = GridRow.unreachable(strips), rows = List<PackedRow>()
  proof above_the_table(strips, row, first_top - 1)
  for index in 0..band_count {
    invariant band.is_for(strips) and rows.size == index and are_kept(strips, rows, first_top)
    invariant row.firsts.size == count and row.is_at(strips, first_top + index * band_height - 1)

    proof whole_band(strips, first_top + index * band_height)
    band.open(grid.frames, first_top + index * band_height, strips, 0, count)
    below = band.last_row(strips, row)
    rows.push(PackedRow.of(replace(edit row, below)))
  }

  var cell = Cell(grid.frames.size - 1, grid.moments.size - 1)
  var path = List<Cell>(), history = History { kept }
  path.reserve(grid.frames.size + grid.moments.size)
  cost = row.total(strips, proof_only(cell.frame), cell.moment)
  while not rows.is_empty() {
    invariant band.is_for(strips) and rows.size <= band_count and are_kept(strips, rows, first_top)
    invariant if rows.is_empty() {
      is_whole_trail(grid, path)
    } else {
      cell.frame == first_top + rows.size * band_height - 1
        and is_trail(grid, path)
        and is_next(grid, path, cell.frame, cell.moment)
        and row.is_at(strips, cell.frame)
        and cell.moment < strips.starts[row.firsts.size]
    }

    // Totals only grow along a path, so it came into the band from a cell that's no dearer.
    proof optimum.trail_is_inside(grid, path, cell.frame, cell.moment)
    proof optimum.is_reachable(grid, cell.frame, cell.moment)
    total = row.total(strips, proof_only(cell.frame), cell.moment)
    end = strips.of_column(cell.moment) + 1
    packed = rows.remove(rows.size - 1)
    top = first_top + rows.size * band_height
    spec whole = GridRow { firsts: packed.firsts, rises: packed.rises }
    row = packed.unpack(end)
    proof part_of_row(strips, whole, row, top - 1)
    first = row.firsts.find_where(each => each <= total) else 0

    proof strips_in_reach(strips, row, Scope { top, first, end, cap: total + 1 })
    proof strip_at(strips, end - 1)
    band.open(grid.frames, top, strips, first, end, total + 1)
    history.restart(strips, edit band, row, end + margin)
    cell = trace_back(strips, edit band, row, edit history, cell, edit path)
  }

  spec trail = path
  path.reverse()
  prove path.reversed() == trail
  proof optimum.alignment_is_unique(grid, Alignment { cost, path }, plain.align(grid))
  Alignment { cost, path }
}

// What the steps of a band's second sweep started from. They're cut into pieces, of which `fronts`
// has each one's front, and `steps` has the steps of one. A piece reaches a step into the next, so
// that a tile and its left neighbor are in the same one.
type History {
  kept: KeptSteps,
  end: Size = 0,
  fronts: List<Front> = [],
  piece: Size? = none,
  steps: List<Front> = [],
}

// Gets ready for the steps before `end`.
fn History.restart(edit self, strips: Strips, edit band: Band, above: GridRow, end: Size) {
  proved require band.is_open(strips) and band.scope.is_under(strips, above)
  proved require end == band.scope.end + margin and band.has_crossed(strips, band.first_strip)
  claim band.extends(old band, strips) and @is_of(strips, band)

  (@end, @piece) = (end, none)
  @fronts.clear()
  var front = band.start(strips, above), unused = GridRow.empty()
  while front.step + @kept + 1 < end {
    invariant is_front(strips, band, front, band.first_strip + @fronts.size * @kept)
    decreases end - front.step

    @fronts.push(front)
    front.sweep(strips, edit band, above, front.step + @kept, edit unused)
  }

  @fronts.push(front)
}

// Makes sure that `steps` has this step and the one before, and returns this one's position.
fn History.seek(edit self, strips: Strips, edit band: Band, above: GridRow, step: Size) -> Size {
  proved require band.is_open(strips)
    and band.scope.is_under(strips, above)
    and @is_of(strips, band)
  proved require band.first_strip <= step < @end
  claim band.extends(old band, strips) and @is_of(strips, band)
  claim result < @steps.size and is_step(strips, band, @steps[result], step)
  claim step == band.first_strip
    or (result > 0 and is_step(strips, band, @steps[result - 1], step - 1))

  piece = max(step - 1 - band.first_strip, 0) / @kept
  start = @fronts[piece].step
  if @piece != piece {
    @piece = piece
    replay(strips, edit band, above, @fronts[piece], min(start + @kept + 1, @end), edit @steps)
  }

  step - start
}

// Lists what each step starts from, from this front's up to `end`.
fn replay(
  strips: Strips,
  edit band: Band,
  above: GridRow,
  start: Front,
  end: Size,
  edit steps: List<Front>,
) {
  proved require band.is_open(strips) and band.scope.is_under(strips, above)
  proved require is_front(strips, band, start, start.step)
    and start.step <= end <= band.scope.end + margin
  claim band.extends(old band, strips) and are_steps(strips, band, steps, start.step, end)

  var front = copy start, unused = GridRow.empty()
  steps.clear()
  while front.step < end {
    decreases end - front.step

    front.prepare(strips, edit band)
    steps.push(front)
    front.advance(strips, band, above, front.step + 1, edit unused)
  }
}

// A cell of a strip. One in column -1 is in whichever strip the path came from.
data GridPlace { frame: Int, strip: Size, column: Int }

// A strip with a step into another, and the last column of its tile. Strip -1 is outside the table.
data Source { strip: Int, totals: Column }

// Adds the cells from `last` backward to `path`, as far as they're in this band. Returns the cell
// before those, unless they reach the table's first.
fn trace_back(
  strips: Strips,
  edit band: Band,
  above: GridRow,
  edit history: History,
  last: Cell,
  edit path: List<Cell>,
) -> Cell {
  spec grid = strips.grid
  proved require band.is_open(strips)
    and band.scope.is_under(strips, above)
    and history.is_of(strips, band)
  proved require last.frame == band.top + band_height - 1
    and last.moment < strips.starts[band.scope.end]
  proved require is_on_trail(grid, band.scope, path, last.frame, last.moment)
  claim band.extends(old band, strips)
  claim if band.top <= 0 {
    is_whole_trail(grid, path)
  } else {
    result.frame == band.top - 1
      and result.moment < strips.starts[band.scope.end]
      and is_trail(grid, path)
      and is_next(grid, path, result.frame, result.moment)
  }

  last_strip = strips.of_column(last.moment)
  var place = GridPlace {
    frame: last.frame,
    strip: last_strip,
    column: last.moment - strips.starts[last_strip],
  }

  // The tile that the path is in, and the one to its left, which it usually goes on to.
  var own = Box.of(blank_tile), neighbor = Box.of(blank_tile), is_known = false
  var sources = List<Source>()
  while place.frame >= band.top {
    // The place is the next cell of the plain version's path, so its total is below the cap.
    invariant place.is_on_trail(strips, band.scope, path)
    invariant if is_known {
      place.frame >= band.top and place.is_in(strips, band.scope, own)
    }

    decreases grid.frames.size + grid.moments.size - path.size

    proof in_scope(strips, band.scope, path, place)
    (strip, lane) = (place.strip, margin - (place.frame - band.top) / tile_height)
    top = band.top + (margin - lane) * tile_height
    height = place.frame - top + 1
    at = history.seek(strips, edit band, above, strip + margin - lane)
    if not is_known {
      band.tile(strips, strip, lane, height, history.steps[at], edit own)
    }

    var beside: Column = [unreachable; tile_height + 1]
    if strip > band.first_strip {
      band.tile(strips, strip - 1, lane, height, history.steps[at - 1], edit neighbor)
      beside = neighbor[strips.width(strip - 1) - 1]
    }

    proof if strip == band.first_strip {
      diagonals.column_is_outside(
        band.scope,
        strips,
        strip - 1,
        lane,
        strips.widths[margin + strip - 1] - 1,
      )
    }

    list_sources(strips, band, strip, lane, beside, proof_only(height), edit sources)
    outside = lowest_of(sources)
    proof lowest_is_source(strips, band.scope, strip, lane, sources, height, outside)
    if cross_tile(strips, band.scope, lane, top, own, outside, edit place, edit path) {
      return Cell(0, 0)
    }

    is_known = false
    if place.column < 0 {
      row = place.frame - top + 1
      first = first_lowest(sources, row)
      proof first_is_source(strips, band.scope, strip, lane, sources, height, row, first)
      from = sources[first].strip
      is_known = from == strip - 1 and row > 0
      swap(edit own, edit neighbor)
      place = GridPlace { frame: place.frame, strip: from, column: strips.width(from) - 1 }
    }
  }

  proof in_scope(strips, band.scope, path, place)
  Cell(place.frame, strips.starts[place.strip] + place.column)
}

// Lists the strips with a step into this one, in the plain version's order.
fn list_sources(
  strips: Strips,
  band: Band,
  strip: Size,
  lane: Size,
  beside: Column,
  height: ProofOnly<Int>,
  edit sources: List<Source>,
) {
  proved require band.is_open(strips)
    and strip < band.scope.end
    and lane < lanes
    and band.scope.frame(lane) > -tile_height
  proved require band.has_crossed(strips, strip + margin - lane)
  proved require Source { strip: strip - 1, totals: beside }.is_right(
    strips, band.scope, lane, height,
  )
  claim are_sources(strips, band.scope, strip, lane, sources, height)

  sources.clear()
  sources.push(Source { strip: strip - 1, totals: beside })
  (first, end) = strips.jumps_to(strip)
  proof jumps_are_sources(strips, strip, first, end)
  for jump in first..end {
    invariant sources.size == 1 + jump - first

    totals = band.crossing(strips, jump, lane, proof_only(strip + margin - lane))
    sources.push(Source { strip: strips.jumps[jump].from, totals })
  }
}

inline fn lowest_of(sources: [Source]) -> Column {
  proved require sources.size > 0
  claim is_lowest(result, sources, sources.size)

  var lowest = copy sources[0].totals
  for at in 1..sources.size {
    for k in 0..tile_height + 1 { lowest[k] = min(lowest[k], sources[at].totals[k]) }
  }

  lowest
}

inline fn first_lowest(sources: [Source], row: Size) -> Size {
  proved require sources.size > 0 and row <= tile_height
  claim result < sources.size and every i, each in sources {
    each.totals[row] >= sources[result].totals[row] + Int(i < result)
  }

  var first: Size = 0
  for at in 1..sources.size {
    if sources[at].totals[row] < sources[first].totals[row] { first = at }
  }

  first
}

// Follows the path back until it leaves the tile whose first frame is `top`, and adds its cells.
// `outside` has the lowest totals to the tile's left. Returns true at the table's first cell.
inline fn cross_tile(
  strips: Strips,
  scope: ProofOnly<Scope>,
  lane: Size,
  top: Int,
  tile: Tile,
  outside: Column,
  edit place: GridPlace,
  edit path: List<Cell>,
) -> Bool {
  spec height = old place.frame - top + 1
  proved require scope.is_sound(strips) and lane < lanes and top == scope.frame(lane)
  proved require top <= place.frame < top + tile_height and place.column >= 0
  proved require scope.first <= place.strip and place.is_on_trail(strips, scope, path)
  proved require scope.has_tile(strips, place.strip, lane, tile, height)
  proved require is_left_of(strips, scope, place.strip, lane, outside, height)
  claim if result {
    is_whole_trail(strips.grid, path) and top <= 0
  } else {
    place.is_on_trail(strips, scope, path)
      and place.strip == old place.strip
      and top - 1 <= place.frame <= old place.frame
      and (place.frame < top or place.column < 0)
      and path.size > old path.size
  }

  while place.frame >= top and place.column >= 0 {
    invariant place.is_on_trail(strips, scope, path) and place.strip == old place.strip
    decreases place.frame - top + place.column + 2

    (row, column) = (place.frame - top, place.column)
    cell = Cell(place.frame, strips.starts[place.strip] + column)
    proof optimum.trail_grows(strips.grid, path, cell)
    path.push(cell)
    if cell.frame == 0 and cell.moment == 0 { return true }

    before = if column > 0 { tile[column - 1] } else { outside }
    (corner, left, up) = (before[row], before[row + 1], tile[column][row])
    proof neighbors_are_best(strips, scope, lane, height, tile, outside, place)
    spec from = place

    // Ties are settled in the plain version's order.
    if corner <= min(up, left) {
      (place.frame, place.column) = (place.frame - 1, column - 1)
    } else if up <= left {
      place.frame -= 1
    } else {
      place.column -= 1
    }

    proof step_is_previous(strips, scope, from, corner, left, up, place)
  }

  false
}

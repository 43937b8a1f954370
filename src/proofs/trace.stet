// Shows that tracing back goes from each cell to the one that the plain version would.
part of align

// Each of these unpacks to the row above its band.
spec fn are_kept(strips: Strips, rows: [PackedRow], first_top: Int) -> Bool {
  every index, packed in rows {
    packed.firsts.size == strips.count()
      and GridRow { firsts: packed.firsts, rises: packed.rises }.is_at(
        strips,
        first_top + index * band_height - 1,
      )
  }
}

proof fn above_the_table(strips: Strips, row: GridRow, frame: Int) {
  require frame < 0,
    row.firsts.size == strips.count(),
    row.rises.size == strips.count() * (strips.widest - 1)
  require every first in row.firsts { first == unreachable }, every rise in row.rises { rise == 0 }
  claim row.is_at(strips, frame)
}

proof fn whole_band(strips: Strips, top: Int) {
  require -band_height < top <= strips.grid.frames.size - band_height
  claim Scope { top, first: 0, end: strips.count(), cap: unreachable }.is_sound(strips)
}

proof fn part_of_row(strips: Strips, whole: GridRow, row: GridRow, frame: Int) {
  require whole.is_at(strips, frame),
    row.firsts.is_prefix_of(whole.firsts),
    row.rises == whole.rises
  claim row.is_at(strips, frame)
}

// Strips whose first totals in the row above are too high can be left out.
proof fn strips_in_reach(strips: Strips, above: GridRow, scope: Scope) {
  require above.is_at(strips, scope.top - 1),
    0 <= scope.first < scope.end,
    scope.end == above.firsts.size
  require 0 < scope.cap <= unreachable,
    -band_height < scope.top <= strips.grid.frames.size - band_height
  require every strip in 0..scope.first { above.firsts[strip] >= scope.cap }
  require scope.first == 0 or above.firsts[scope.first] < scope.cap
  claim scope.is_sound(strips)

  strips_are_dear(strips, above, scope.top - 1, scope.first, scope.cap)
}

proof fn strips_are_dear(strips: Strips, row: GridRow, frame: Int, end: Int, cap: Int) {
  require row.is_at(strips, frame),
    0 <= end <= row.firsts.size,
    every strip in 0..end { row.firsts[strip] >= cap }
  decreases end
  claim every moment in 0..strips.starts[end] { best(strips.grid, frame, moment) >= cap }

  if end == 0 { return }
  strips_are_dear(strips, row, frame, end - 1, cap)
  strip_at(strips, end - 1)
}

spec fn is_front(strips: Strips, band: Band, front: Front, step: Int) -> Bool {
  front.step == step
    and step < band.scope.end + margin
    and band.scope.has_front(strips, front)
    and band.has_crossed(strips, front.step)
}

spec fn are_fronts(strips: Strips, band: Band, fronts: [Front], kept: Int) -> Bool {
  every i, front in fronts { is_front(strips, band, front, band.first_strip + i * kept) }
}

spec fn is_step(strips: Strips, band: Band, front: Front, step: Int) -> Bool {
  front.step == step and band.scope.is_ready(strips, front) and band.has_crossed(strips, front.step)
}

spec fn are_steps(strips: Strips, band: Band, steps: [Front], start: Int, end: Int) -> Bool {
  steps.size == end - start and every i, front in steps { is_step(strips, band, front, start + i) }
}

spec fn History.is_of(self, strips: Strips, band: Band) -> Bool {
  @end == band.scope.end + margin
    and are_fronts(strips, band, @fronts, @kept)
    and @fronts.size > 0
    and band.first_strip + @fronts.size * @kept + 1 >= @end
    and if @piece is some(piece) {
      @fronts.get(piece) is some(front)
        and are_steps(strips, band, @steps, front.step, min(front.step + @kept + 1, @end))
    } else {
      true
    }
}

// This cell is the next one to add, and its total is one that the scope gets right.
spec fn is_on_trail(grid: Grid, scope: Scope, path: [Cell], frame: Int, moment: Int) -> Bool {
  is_trail(grid, path)
    and is_next(grid, path, frame, moment)
    and best(grid, frame, moment) < scope.cap
}

spec fn GridPlace.moment(self, strips: Strips) -> Int {
  require @strip < strips.count()

  start = strips.starts[@strip]
  if @column < 0 { source(strips.grid, @frame, start) } else { start + @column }
}

spec fn GridPlace.is_on_trail(self, strips: Strips, scope: Scope, path: [Cell]) -> Bool {
  @strip < min(scope.end, strips.count())
    and -1 <= @column < strips.width(@strip)
    and is_on_trail(strips.grid, scope, path, @frame, @moment(strips))
}

spec fn GridPlace.is_in(self, strips: Strips, scope: Scope, tile: Tile) -> Bool {
  lane = margin - (@frame - scope.top) / tile_height
  scope.has_tile(strips, @strip, lane, tile, @frame - scope.frame(lane) + 1)
}

proof fn in_scope(strips: Strips, scope: Scope, path: [Cell], place: GridPlace) {
  require scope.is_sound(strips), place.is_on_trail(strips, scope, path)
  require place.column >= 0, place.frame >= scope.top - 1
  claim optimum.is_inside(strips.grid, place.frame, place.moment(strips))
  claim scope.first <= place.strip and place.moment(strips) < strips.starts[scope.end]
  claim path.size <= strips.grid.frames.size + strips.grid.moments.size - 2

  optimum.trail_is_inside(strips.grid, path, place.frame, place.moment(strips))
  if place.strip < scope.first {
    optimum.stays_dear(
      strips.grid,
      scope.top - 1,
      strips.starts[scope.first],
      scope.cap,
      place.frame,
      place.moment(strips),
    )
  }
}

spec fn Source.is_right(self, strips: Strips, scope: Scope, lane: Int, height: Int) -> Bool {
  -1 <= @strip < strips.count()
    and scope.has_column(strips, @strip, lane, strips.widths[margin + @strip] - 1, @totals, height)
}

spec fn are_sources(
  strips: Strips,
  scope: Scope,
  strip: Int,
  lane: Int,
  sources: [Source],
  height: Int,
) -> Bool {
  opaque

  require 0 <= strip < strips.count()

  columns = optimum.sources(strips.grid, strips.starts[strip])
  sources.size == columns.size and every i, each in sources {
    each.strip < strip
      and each.is_right(strips, scope, lane, height)
      and columns[i] == strips.starts[each.strip + 1] - 1
  }
}

spec fn is_lowest(lowest: Column, sources: [Source], count: Int) -> Bool {
  require 0 <= count <= sources.size

  every row in 0..tile_height + 1 {
    (every i in 0..count { lowest[row] <= sources[i].totals[row] })
      and any i in 0..count { lowest[row] == sources[i].totals[row] }
  }
}

// Each of these totals is that of the column that a path would come into the strip from.
spec fn is_left_of(
  strips: Strips,
  scope: Scope,
  strip: Int,
  lane: Int,
  totals: Column,
  height: Int,
) -> Bool {
  require 0 <= strip < strips.count()

  every row in 0..min(height, tile_height) + 1 {
    frame = scope.frame(lane) + row - 1
    min(scope.cap, totals[row])
      == min(scope.cap, best(strips.grid, frame, source(strips.grid, frame, strips.starts[strip])))
  }
}

proof fn sources_are_best(
  strips: Strips,
  scope: Scope,
  strip: Int,
  lane: Int,
  sources: [Source],
  height: Int,
  row: Int,
) {
  require scope.is_sound(strips),
    0 <= strip < strips.count(),
    0 <= lane < lanes,
    0 <= row <= height <= tile_height
  require are_sources(strips, scope, strip, lane, sources, height)

  spec (frame, columns) =
    (scope.frame(lane) + row - 1, optimum.sources(strips.grid, strips.starts[strip]))
  claim sources.size == columns.size
  claim every i, each in sources {
    -1 <= each.strip < strip
      and columns[i] == strips.starts[each.strip + 1] - 1
      and min(scope.cap, each.totals[row]) == min(scope.cap, best(strips.grid, frame, columns[i]))
  }

  prove every i, each in sources {
    min(scope.cap, each.totals[row]) == min(scope.cap, best(strips.grid, frame, columns[i]))
  } by {
    diagonals.last_is_best(scope, strips, frame, each.strip)
  }
}

proof fn lowest_is_source(
  strips: Strips,
  scope: Scope,
  strip: Int,
  lane: Int,
  sources: [Source],
  height: Int,
  lowest: Column,
) {
  require scope.is_sound(strips),
    0 <= strip < strips.count(),
    0 <= lane < lanes,
    0 <= height <= tile_height
  require are_sources(strips, scope, strip, lane, sources, height),
    is_lowest(lowest, sources, sources.size)
  claim is_left_of(strips, scope, strip, lane, lowest, height)

  prove every row in 0..height + 1 {
    min(scope.cap, lowest[row]) == min(
      scope.cap,
      best(
        strips.grid,
        scope.frame(lane) + row - 1,
        source(strips.grid, scope.frame(lane) + row - 1, strips.starts[strip]),
      ),
    )
  } by {
    sources_are_best(strips, scope, strip, lane, sources, height, row)
  }
}

proof fn first_is_source(
  strips: Strips,
  scope: Scope,
  strip: Int,
  lane: Int,
  sources: [Source],
  height: Int,
  row: Int,
  first: Int,
) {
  require scope.is_sound(strips),
    0 <= strip < strips.count(),
    0 <= lane < lanes,
    0 <= row <= height <= tile_height
  require are_sources(strips, scope, strip, lane, sources, height), 0 <= first < sources.size
  require every i, each in sources {
    each.totals[row] >= sources[first].totals[row] + Int(i < first)
  }

  spec frame = scope.frame(lane) + row - 1
  spec moment = source(strips.grid, frame, strips.starts[strip])

  require best(strips.grid, frame, moment) < scope.cap

  spec from = sources[first].strip
  claim scope.first <= from < strip and moment == strips.starts[from] + strips.width(from) - 1

  sources_are_best(strips, scope, strip, lane, sources, height, row)
  diagonals.is_outside(scope, strips, frame, from, strips.widths[margin + from] - 1)
}

// Below the cap, these are the totals of the three cells with a step to this place.
spec fn GridPlace.has_neighbors(
  self,
  strips: Strips,
  scope: Scope,
  corner: Int,
  left: Int,
  up: Int,
) -> Bool {
  require @strip < strips.count()

  (grid, moment) = (strips.grid, @moment(strips))
  min(scope.cap, corner) == min(scope.cap, best(grid, @frame - 1, source(grid, @frame - 1, moment)))
    and min(scope.cap, left) == min(scope.cap, best(grid, @frame, source(grid, @frame, moment)))
    and min(scope.cap, up) == min(scope.cap, best(grid, @frame - 1, moment))
}

proof fn neighbors_are_best(
  strips: Strips,
  scope: Scope,
  lane: Int,
  height: Int,
  tile: Tile,
  outside: Column,
  place: GridPlace,
) {
  spec (row, column) = (place.frame - scope.frame(lane), place.column)

  require scope.is_sound(strips),
    scope.first <= place.strip < strips.count(),
    0 <= column < strips.width(place.strip)
  require 0 <= row < height <= tile_height, scope.has_tile(strips, place.strip, lane, tile, height)
  require is_left_of(strips, scope, place.strip, lane, outside, height)

  spec before = if column > 0 { tile[column - 1] } else { outside }
  claim place.has_neighbors(strips, scope, before[row], before[row + 1], tile[column][row])

  if column > 0 {
    source_is_neighbor(strips, place.frame, place.strip, column)
    source_is_neighbor(strips, place.frame - 1, place.strip, column)
  }
}

proof fn source_is_neighbor(strips: Strips, frame: Int, strip: Int, column: Int) {
  require 0 <= strip < strips.count(), 0 < column < strips.width(strip)

  spec moment = strips.starts[strip] + column
  claim source(strips.grid, frame, moment) == moment - 1

  optimum.no_more_sources(strips.grid, moment, 0, strips.grid.skips.size)
}

proof fn step_is_previous(
  strips: Strips,
  scope: Scope,
  from: GridPlace,
  corner: Int,
  left: Int,
  up: Int,
  to: GridPlace,
) {
  require from.strip < strips.count(),
    0 <= from.column < strips.width(from.strip),
    to.strip == from.strip

  spec (grid, moment) = (strips.grid, from.moment(strips))

  require optimum.is_inside(grid, from.frame, moment), from.frame > 0 or moment > 0
  require best(grid, from.frame, moment) < scope.cap,
    from.has_neighbors(strips, scope, corner, left, up)
  require to.frame == from.frame - Int(min(corner, up) <= left)
  require to.column == from.column - Int(corner <= up or left < up)

  claim (to.frame, to.moment(strips)) == previous(grid, from.frame, moment)
  claim best(grid, to.frame, to.moment(strips)) < scope.cap

  optimum.previous_is_best(grid, from.frame, moment)
  if from.column > 0 {
    source_is_neighbor(strips, to.frame, from.strip, from.column)
  }
}

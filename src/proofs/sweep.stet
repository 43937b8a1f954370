// Ties a sweep's totals to those of the cheapest paths.
part of diagonals

// What a sweep of the band at `top` gets right: the strips `first..end`, as far as their totals are
// below `cap`. Any other total in those strips, or to their left, comes out as `cap` or more.
pub spec data Scope { top: Int = 0, first: Int = 0, end: Int = 0, cap: Int = 0 }

// No path that's cheaper than `cap` comes into the band before the strip `first`.
pub spec fn Scope.is_sound(self, strips: Strips) -> Bool {
  0 <= @first < @end <= strips.count()
    and 0 < @cap <= unreachable
    and -band_height < @top <= strips.grid.frames.size - band_height
    and (@top > 0 or @first == 0)
    and optimum.is_dear(strips.grid, @top - 1, strips.starts[@first], @cap)
}

// The first frame of a lane's tiles.
pub spec fn Scope.frame(self, lane: Int) -> Int { @top + (margin - lane) * tile_height }

pub spec fn Scope.total(self, strips: Strips, frame: Int, strip: Int, column: Int) -> Int {
  opaque

  claim result <= @cap

  if strip < max(@first, 0) or strip >= strips.count() { return @cap }
  min(@cap, best(strips.grid, frame, strips.starts[strip] + column))
}

// The total in a strip's last column.
pub spec fn Scope.last(self, strips: Strips, frame: Int, strip: Int) -> Int {
  @total(strips, frame, strip, (strips.widths.get(margin + strip) else 1) - 1)
}

// What a strip offers to a cell in this frame that it has a step to.
pub spec fn Scope.exit(self, strips: Strips, frame: Int, strip: Int) -> Int {
  min(@last(strips, frame - 1, strip), @last(strips, frame, strip))
}

// The cheapest way into a strip's first column from its neighbor, then also from the start of the
// path, and then by the first `jumps` of the jumps.
spec fn Scope.way_in(self, strips: Strips, frame: Int, strip: Int, jumps: Int) -> Int {
  opaque

  decreases max(jumps + 1, 0)
  claim result <= @cap

  if jumps < 0 or jumps > strips.jumps.size { return @exit(strips, frame, strip - 1) }
  before = @way_in(strips, frame, strip, jumps - 1)
  if jumps == 0 {
    return if frame == 0 and strip == 0 { min(before, 0) } else { before }
  }

  jump = strips.jumps[jumps - 1]
  if jump.to == strip { min(before, @exit(strips, frame, jump.from)) } else { before }
}

// For `way_in`, before a step is prepared.
const from_neighbor = -1

spec fn Scope.has_costs(self, strips: Strips, costs: Costs) -> Bool {
  opaque
  every strip in max(@first, 0)..min(@end, strips.count()) {
    every lane in 0..lanes {
      every row in 0..tile_height {
        if strips.grid.frames.get(@frame(lane) + row) is some(frame) {
          costs.at(strips.sounds[margin + strip], lane, row)
            == chroma.unshared(frame, strips.palette[strips.sounds[margin + strip]])
        }
      }
    }
  }
}

spec fn Scope.suits(self, strips: Strips, costs: Costs) -> Bool {
  @is_sound(strips) and costs.sound_count() == strips.palette.size and @has_costs(strips, costs)
}

pub spec fn Scope.is_under(self, strips: Strips, above: GridRow) -> Bool {
  above.is_at(strips, @top - 1) and @end <= above.firsts.size
}

// `depth` is 0 for the edge above a step's tiles, and 1 for the one below.
spec fn Scope.has_edge(self, strips: Strips, step: Int, edge: Edge, depth: Int) -> Bool {
  opaque
  every lane in 0..min(lanes, @end + margin - step) {
    every column in 0..(strips.widths.get(step + lane) else 1) {
      min(@cap, edge.total(lane, column))
        == @total(strips, @frame(lane - depth) - 1, step + lane - margin, column)
    }
  }
}

spec fn Scope.has_entries(self, strips: Strips, front: Front, lane: Int, jumps: Int) -> Bool {
  require 0 <= lane < lanes

  strip = front.step + lane - margin
  strip >= @end or every row in 0..tile_height {
    clipped(min(@cap, front.entries.total(lane, row)), front.tops.firsts[lane])
      == clipped(@way_in(strips, @frame(lane) + row, strip, jumps), front.tops.firsts[lane])
  }
}

spec fn Scope.has_tops(self, strips: Strips, step: Int, tops: Edge) -> Bool {
  @first <= step <= @end + margin and tops.is_bounded(0) and @has_edge(strips, step, tops, 0)
}

spec fn Scope.has_all(self, strips: Strips, front: Front, jumps: Int) -> Bool {
  opaque
  every lane in 0..lanes { @has_entries(strips, front, lane, jumps) }
}

// The front is right for a step that isn't prepared yet.
pub spec fn Scope.has_front(self, strips: Strips, front: Front) -> Bool {
  @has_tops(strips, front.step, front.tops) and @has_all(strips, front, from_neighbor)
}

// The front is right for a step that's prepared.
pub spec fn Scope.is_ready(self, strips: Strips, front: Front) -> Bool {
  front.step < @end + margin
    and @has_tops(strips, front.step, front.tops)
    and @has_all(strips, front, strips.jumps.size)
}

// As much of the band's last row as this step has reached is in `below`, unless that has no room.
pub spec fn Scope.has_below(self, strips: Strips, step: Int, below: GridRow) -> Bool {
  below.firsts.size == 0
    or (@first == 0
      and @end == strips.count()
      and @cap == unreachable
      and below.firsts.size == strips.count()
      and below.is_right(strips, @top + band_height - 1, step - margin))
}

// No path starts, lands or takes off in the steps `start..end`.
pub spec fn Scope.is_quiet(self, strips: Strips, start: Int, end: Int) -> Bool {
  end <= start
    or ((@top > 0 or start > margin)
      and every strip in strips.junctions { strip + margin < start or end <= strip })
}

// The first `height` rows of this column are right, and so is the total above them.
pub spec fn Scope.has_column(
  self,
  strips: Strips,
  strip: Int,
  lane: Int,
  column: Int,
  totals: Column,
  height: Int,
) -> Bool {
  every row in 0..min(height, tile_height) + 1 {
    min(@cap, totals[row]) == @total(strips, @frame(lane) + row - 1, strip, column)
  }
}

pub spec fn Scope.has_tile(
  self,
  strips: Strips,
  strip: Int,
  lane: Int,
  tile: Tile,
  height: Int,
) -> Bool {
  every column in 0..(strips.widths.get(margin + strip) else 1) {
    @has_column(strips, strip, lane, column, tile[column], height)
  }
}

pub spec fn Band.is_for(self, strips: Strips) -> Bool {
  @costs.is_for(strips.palette)
    and @used_lanes == min(strips.grid.frames.size.ceil_div(tile_height), lanes)
    and @crossings.size == strips.jumps.size
    and every crossing in @crossings { crossing.size == @used_lanes }
}

pub spec fn Band.is_open(self, strips: Strips) -> Bool {
  @is_for(strips)
    and @scope.top == @top
    and @scope.first == @first_strip
    and @scope.suits(strips, @costs)
}

spec fn Band.has_crossing(self, strips: Strips, jump: Int, lane: Int) -> Bool {
  require 0 <= jump < strips.jumps.size

  from = strips.jumps[jump].from
  from < @scope.first
    or from >= @scope.end
    or (@crossings.get(jump) is some(columns)
      and columns.get(lane) is some(totals)
      and @scope.has_column(strips, from, lane, strips.width(from) - 1, totals, tile_height))
}

// Every jump that took off before this step has its crossing.
pub spec fn Band.has_crossed(self, strips: Strips, step: Int) -> Bool {
  opaque
  every jump in 0..strips.jumps.size {
    every lane in 0..@used_lanes {
      strips.jumps[jump].from + margin - lane >= step or @has_crossing(strips, jump, lane)
    }
  }
}

// Only its crossings have changed, and none for the worse.
pub spec fn Band.extends(self, before: Band, strips: Strips) -> Bool {
  @is_open(strips) and @scope == before.scope and every step: Int {
    if before.has_crossed(strips, step) { @has_crossed(strips, step) }
  }
}

spec fn Band.keeps_crossings(self, before: Band, strips: Strips) -> Bool {
  @is_open(strips)
    and @scope == before.scope
    and @used_lanes == before.used_lanes
    and every jump in 0..strips.jumps.size {
      every lane in 0..@used_lanes {
        if before.has_crossing(strips, jump, lane) { @has_crossing(strips, jump, lane) }
      }
    }
}

// Leaving out the strips before `first` changes nothing below the cap.
pub proof fn last_is_best(scope: Scope, strips: Strips, frame: Int, strip: Int) {
  require scope.is_sound(strips), frame >= scope.top - 1, -1 <= strip < strips.count()
  claim scope.last(strips, frame, strip)
    == min(scope.cap, best(strips.grid, frame, strips.starts[strip + 1] - 1))

  if strip >= 0 {
    if strip < scope.first {
      optimum.stays_dear(
        strips.grid,
        scope.top - 1,
        strips.starts[scope.first],
        scope.cap,
        frame,
        strips.starts[strip + 1] - 1,
      )
    }
  }
}

proof fn exit_is_way_in(scope: Scope, strips: Strips, frame: Int, strip: Int) {
  require scope.is_sound(strips), frame >= scope.top, -1 <= strip < strips.count()
  claim scope.exit(strips, frame, strip)
    == min(scope.cap, optimum.way_in(strips.grid, frame, strips.starts[strip + 1] - 1))

  last_is_best(scope, strips, frame, strip)
}

// A way in is the lowest of those that it counts.
proof fn way_in_at(scope: Scope, strips: Strips, frame: Int, strip: Int, jumps: Int) {
  require 0 <= jumps <= strips.jumps.size
  decreases jumps

  spec way = scope.way_in(strips, frame, strip, jumps)
  claim way <= scope.exit(strips, frame, strip - 1)
  claim every i in 0..jumps {
    if strips.jumps[i].to == strip { way <= scope.exit(strips, frame, strips.jumps[i].from) }
  }

  claim if frame == 0 and strip == 0 {
    way == min(scope.exit(strips, frame, strip - 1), 0)
  } else {
    way == scope.exit(strips, frame, strip - 1) or any i in 0..jumps {
      strips.jumps[i].to == strip and way == scope.exit(strips, frame, strips.jumps[i].from)
    }
  }

  if jumps > 0 { way_in_at(scope, strips, frame, strip, jumps - 1) }
}

// There's no way into a cell that's above the table, or left of the scope.
proof fn no_way_in(scope: Scope, strips: Strips, frame: Int, strip: Int, jumps: Int) {
  require scope.is_sound(strips), frame >= scope.top, frame < 0 or strip < scope.first
  require from_neighbor <= jumps <= strips.jumps.size
  decreases jumps + 1
  claim scope.way_in(strips, frame, strip, jumps) == scope.cap

  if jumps >= 0 { no_way_in(scope, strips, frame, strip, jumps - 1) }
}

pub proof fn is_outside(scope: Scope, strips: Strips, frame: Int, strip: Int, column: Int) {
  require scope.is_sound(strips)
  claim if frame < 0 or strip < scope.first {
    scope.total(strips, frame, strip, column) == scope.cap
  }
}

// With all the jumps counted, the way into a strip is the entry into its first column.
proof fn way_in_is_entry(scope: Scope, strips: Strips, frame: Int, strip: Int) {
  require scope.is_sound(strips), frame >= max(scope.top, 0), scope.first <= strip < strips.count()

  spec way = scope.way_in(strips, frame, strip, strips.jumps.size)
  spec entry = optimum.entry(strips.grid, frame, strips.starts[strip])
  claim way == min(scope.cap, entry)

  optimum.entry_at(strips.grid, frame, strips.starts[strip])
  way_in_at(scope, strips, frame, strip, strips.jumps.size)
  exit_is_way_in(scope, strips, frame, strip - 1)

  prove every skip in strips.grid.skips {
    if skip.to == strips.starts[strip] { way <= optimum.way_in(strips.grid, frame, skip.from) }
  } by {
    skip_is_jump(strips, skip, strip)
  }
}

// A cell's total, from those of the cells that have a step to it.
pub proof fn total_at(scope: Scope, strips: Strips, frame: Int, strip: Int, column: Int) {
  require scope.is_sound(strips), scope.top <= frame < strips.grid.frames.size, frame >= 0
  require scope.first <= strip < strips.count(), 0 <= column < strips.width(strip)

  spec cost =
    chroma.unshared(strips.grid.frames[frame], strips.palette[strips.sounds[margin + strip]])
  claim scope.total(strips, frame, strip, column) == min(
    scope.cap,
    cost
      + if column == 0 {
        min(
          scope.total(strips, frame - 1, strip, 0),
          scope.way_in(strips, frame, strip, strips.jumps.size),
        )
      } else {
        min(
          scope.total(strips, frame - 1, strip, column - 1),
          scope.total(strips, frame, strip, column - 1),
        )
      },
  )

  moment = strips.starts[strip] + column
  strip_at(strips, strip)
  if column == 0 {
    way_in_is_entry(scope, strips, frame, strip)
  } else {
    optimum.within_a_note(strips.grid, frame, moment)
  }
}

// A lane whose top and entries are right computes the right tile.
proof fn cell_is_right(scope: Scope, tiles: Tiles, lane: Int, row: Int, column: Int) {
  require 0 <= lane < lanes, 0 <= row <= tile_height, 0 <= column < tiles.width(lane)
  require scope.suits(tiles.strips, tiles.costs), tiles.front.step + lane - margin < scope.end
  require scope.has_tops(tiles.strips, tiles.front.step, tiles.front.tops)
  require scope.has_entries(tiles.strips, tiles.front, lane, tiles.strips.jumps.size)
  decreases row + column
  claim min(scope.cap, tiles.total(lane, row, column)) == scope.total(
    tiles.strips,
    scope.frame(lane) + row - 1,
    tiles.front.step + lane - margin,
    column,
  )

  (frame, strip) = (scope.frame(lane) + row - 1, tiles.front.step + lane - margin)
  if row == 0 { return }

  if column == 0 {
    cell_is_right(scope, tiles, lane, row - 1, 0)
    growth(tiles, lane, row - 1, 0)
  } else {
    cell_is_right(scope, tiles, lane, row - 1, column - 1)
    cell_is_right(scope, tiles, lane, row, column - 1)
  }

  if frame < 0 or strip < scope.first {
    no_way_in(scope, tiles.strips, frame, strip, tiles.strips.jumps.size)
  } else {
    total_at(scope, tiles.strips, frame, strip, column)
  }
}

// Whatever the next step's tops are, the entries are right for it.
spec fn Scope.has_exits(self, strips: Strips, step: Int, entries: Entries) -> Bool {
  opaque
  every lane in 0..min(lanes, @end + margin - step) {
    every row in 0..tile_height {
      min(@cap, entries.total(lane, row)) == @exit(strips, @frame(lane) + row, step + lane - margin)
    }
  }
}

proof fn step_is_right(scope: Scope, tiles: Tiles, bottoms: Edge, entries: Entries) {
  require scope.suits(tiles.strips, tiles.costs), scope.is_ready(tiles.strips, tiles.front)
  require tiles.lead_to(bottoms, entries)
  claim bottoms.is_bounded(1) and scope.has_edge(tiles.strips, tiles.front.step, bottoms, 1)
  claim scope.has_exits(tiles.strips, tiles.front.step, entries)

  step = tiles.front.step
  prove every lane in 0..min(lanes, scope.end + margin - step) {
    every column in 0..tiles.width(lane) {
      min(scope.cap, bottoms.total(lane, column))
        == scope.total(tiles.strips, scope.frame(lane - 1) - 1, step + lane - margin, column)
    }
  } by {
    cell_is_right(scope, tiles, lane, tile_height, column)
  }
}

proof fn exits_are_entries(scope: Scope, strips: Strips, front: Front) {
  require scope.has_exits(strips, front.step - 1, front.entries)
  claim scope.has_all(strips, front, from_neighbor)
}

// Entries that stand for the right ones are as good.
proof fn stand_in(scope: Scope, strips: Strips, before: Front, after: Front, jumps: Int) {
  require scope.has_all(strips, before, jumps), after.step == before.step, after.tops == before.tops
  require after.entries.stand_for(before.entries, before.tops.firsts)
  claim scope.has_all(strips, after, jumps)
}

proof fn lane_has_no_landing(
  scope: Scope,
  strips: Strips,
  front: Front,
  lane: Int,
  start: Int,
  end: Int,
) {
  require 0 <= lane < lanes, from_neighbor <= start <= end <= strips.jumps.size
  require start >= 0 or front.step + lane != margin or not (-tile_height < scope.frame(lane) <= 0)
  require every i in max(start, 0)..end { strips.jumps[i].to != front.step + lane - margin }
  require scope.has_entries(strips, front, lane, start)
  claim scope.has_entries(strips, front, lane, end)
}

// A quiet step needn't be prepared.
proof fn quiet_is_ready(scope: Scope, strips: Strips, front: Front) {
  require scope.is_sound(strips), scope.is_quiet(strips, front.step, front.step + 1)
  require scope.has_all(strips, front, from_neighbor)
  claim scope.has_all(strips, front, strips.jumps.size)

  prove every lane in 0..lanes { scope.has_entries(strips, front, lane, strips.jumps.size) } by {
    lane_has_no_landing(scope, strips, front, lane, from_neighbor, strips.jumps.size)
  }
}

// The lanes have moved down by one, and the last has this strip of the row.
spec fn Edge.follows(self, before: Edge, widest: Int, above: GridRow, strip: Int) -> Bool {
  above.firsts.get(strip) == @firsts[margin]
    and (every lane in 0..margin { @firsts[lane] == before.firsts[lane + 1] })
    and every column in 0..max_width - 1 { @rises_follow(before, widest, above, strip, column) }
}

spec fn Edge.rises_follow(
  self,
  before: Edge,
  widest: Int,
  above: GridRow,
  strip: Int,
  column: Int,
) -> Bool {
  require 0 <= column < max_width - 1

  if column >= widest - 1 { return @rises[column] == before.rises[column] }
  above.rises.get(strip * (widest - 1) + column) is some(rise)
    and @rises[column][margin] == rise
    and every lane in 0..margin { @rises[column][lane] == before.rises[column][lane + 1] }
}

proof fn shift_is_right(
  scope: Scope,
  strips: Strips,
  step: Int,
  bottoms: Edge,
  above: GridRow,
  tops: Edge,
) {
  require scope.is_sound(strips),
    scope.is_under(strips, above),
    scope.first <= step <= scope.end + margin
  require bottoms.is_bounded(1), scope.has_edge(strips, step - 1, bottoms, 1)
  require tops.follows(bottoms, strips.widest, above, min(step, above.firsts.size - 1))
  claim scope.has_tops(strips, step, tops)

  rows.strip_of_row(
    above,
    strips,
    scope.top - 1,
    above.firsts.size,
    min(step, above.firsts.size - 1),
  )
  prove tops.rises_follow(bottoms, strips.widest, above, min(step, above.firsts.size - 1), 0)
  prove tops.rises_follow(bottoms, strips.widest, above, min(step, above.firsts.size - 1), 1)
  prove tops.rises_follow(bottoms, strips.widest, above, min(step, above.firsts.size - 1), 2)

  prove every lane in 0..margin {
    every column in 0..strips.widest { tops.total(lane, column) == bottoms.total(lane + 1, column) }
  }
}

// The first lane's bottom is a strip of the band's last row.
proof fn bottom_is_best(scope: Scope, strips: Strips, step: Int, bottoms: Edge) {
  require scope.is_sound(strips), scope.first == 0, scope.cap == unreachable
  require margin <= step < scope.end + margin, scope.has_edge(strips, step, bottoms, 1)

  spec (frame, strip) = (scope.top + band_height - 1, step - margin)
  claim every column in 0..strips.width(strip) {
    bottoms.total(0, column) == best(strips.grid, frame, strips.starts[strip] + column)
      and bottoms.total(0, column) < unreachable
  } by {
    optimum.is_reachable(strips.grid, frame, strips.starts[strip] + column)
  }
}

proof fn tile_is_right(scope: Scope, tiles: Tiles, lane: Int, tile: Tile, height: Int) {
  require 0 <= lane < lanes, 0 <= height <= tile_height
  require scope.suits(tiles.strips, tiles.costs), tiles.front.step + lane - margin < scope.end
  require scope.has_tops(tiles.strips, tiles.front.step, tiles.front.tops)
  require scope.has_entries(tiles.strips, tiles.front, lane, tiles.strips.jumps.size)
  require every column in 0..tiles.width(lane) {
    every row in 0..height + 1 { tile[column][row] == tiles.total(lane, row, column) }
  }

  claim scope.has_tile(tiles.strips, tiles.front.step + lane - margin, lane, tile, height)

  prove every column in 0..tiles.width(lane) {
    every row in 0..height + 1 {
      min(scope.cap, tile[column][row]) == scope.total(
        tiles.strips,
        scope.frame(lane) + row - 1,
        tiles.front.step + lane - margin,
        column,
      )
    }
  } by {
    cell_is_right(scope, tiles, lane, row, column)
  }
}

spec fn Narrow.front(self, step: Size, tops: Edge) -> Front {
  Front { step, entries: :narrow(self), tops }
}

// The front's step is prepared, and the others before `stop` needn't be.
pub spec fn Scope.may_run(self, strips: Strips, front: Front, stop: Int, below: GridRow) -> Bool {
  @is_ready(strips, front)
    and front.can_advance()
    and front.step < stop <= @end + margin
    and @is_quiet(strips, front.step + 1, stop)
    and @has_below(strips, front.step, below)
}

// Paths have landed and taken off in the lanes before `end`, and only started in the others.
spec fn Band.has_crossed_lanes(self, strips: Strips, front: Front, end: Int) -> Bool {
  opaque
  (every lane in 0..lanes {
    @scope.has_entries(strips, front, lane, if lane < end { strips.jumps.size } else { 0 })
  })
    and every jump in 0..strips.jumps.size {
      lane = strips.jumps[jump].from + margin - front.step
      if 0 <= lane < end { @has_crossing(strips, jump, lane) }
    }
}

spec fn Front.differs_only_in(self, lane: Int, other: Front) -> Bool {
  @step == other.step and @tops == other.tops and every k in 0..lanes {
    every row in 0..tile_height {
      k == lane or @entries.total(k, row) == other.entries.total(k, row)
    }
  }
}

proof fn jump_lands(
  scope: Scope,
  strips: Strips,
  before: Front,
  after: Front,
  lane: Int,
  jump: Int,
  totals: Column,
) {
  require 0 <= lane < lanes,
    0 <= jump < strips.jumps.size,
    strips.jumps[jump].to == before.step + lane - margin
  require after.step == before.step,
    after.tops == before.tops,
    scope.has_entries(strips, before, lane, jump)

  spec from = strips.jumps[jump].from

  require from >= scope.end
    or scope.has_column(strips, from, lane, strips.width(from) - 1, totals, tile_height)
  require every row in 0..tile_height {
    after.entries.total(lane, row)
      == min(before.entries.total(lane, row), min(totals[row], totals[row + 1]))
  }

  claim scope.has_entries(strips, after, lane, jump + 1)

  strip = after.step + lane - margin
  if strip >= scope.end { return }
}

// Lanes with no junction have nothing to cross.
proof fn skip_lanes(band: Band, strips: Strips, front: Front, start: Int, end: Int) {
  require 0 <= start <= end <= lanes, band.has_crossed_lanes(strips, front, start)
  require every strip in strips.junctions { not (start <= strip + margin - front.step < end) }
  claim band.has_crossed_lanes(strips, front, end)

  prove every lane in start..end {
    band.scope.has_entries(strips, front, lane, strips.jumps.size)
  } by {
    lane_has_no_landing(band.scope, strips, front, lane, 0, strips.jumps.size)
  }
}

// Nor have the lanes above the table.
proof fn all_lanes_crossed(band: Band, strips: Strips, front: Front) {
  require band.is_open(strips), band.has_crossed(strips, front.step)
  require band.has_crossed_lanes(strips, front, band.used_lanes)
  claim band.has_crossed(strips, front.step + 1)
    and band.scope.has_all(strips, front, strips.jumps.size)

  scope = band.scope
  prove every lane in band.used_lanes..lanes {
    every row in 0..tile_height {
      scope.way_in(strips, scope.frame(lane) + row, front.step + lane - margin, 0) == scope.way_in(
        strips,
        scope.frame(lane) + row,
        front.step + lane - margin,
        strips.jumps.size,
      )
    }
  } by {
    no_way_in(scope, strips, scope.frame(lane) + row, front.step + lane - margin, 0)
  }
}

pub proof fn column_is_outside(scope: Scope, strips: Strips, strip: Int, lane: Int, column: Int) {
  require scope.is_sound(strips), strip < scope.first
  claim every row in 0..tile_height + 1 {
    scope.total(strips, scope.frame(lane) + row - 1, strip, column) == scope.cap
  }
}

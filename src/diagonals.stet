// The vector code. It sweeps a band of the table from left to right, along diagonals of tiles.
//
// A tile is `tile_height` frames of one strip. It needs only the tiles above it and to its left, so
// those on a diagonal are computed side by side, one in each lane. At step s the last lane has the
// band's first frames in strip s, and each lane before it is a tile lower and a strip further left.
// Diagonals run off both sides of the table, into strips that no cell of the table depends on.
//
// Totals need 32 bits, but those in one tile are nearly always close together. So each lane counts
// from a base of its own, in 16 bits, and only a step in which that can't be exact uses all 32.
part proofs/tiles, proofs/sweep, kernels, entries

import masks
import ./chroma { Chroma }
import ./costs { Costs, Vector, band_height, tile_height }
import ./optimum { best, unreachable }
import ./rows { GridRow }
import ./strips {
  Strips, ends_of, in_order, jump_is_skip, junctions_in_order, lanes, margin, max_width,
  skip_is_jump, strip_at, thin_width,
}

const max_narrow = 65_535

// A tile's top is the total above its first cell. Each step down or to the right adds at most a
// whole cost. So if the top is at most this far above the base, the tile's totals fit in 16 bits.
const max_top = max_narrow - (tile_height + max_width - 1) * chroma.whole

// Where totals fall from strip to strip, new bases go this far below them. That leaves a little
// room for those that rise.
const falling_depth = max_top - 4000

type Totals = [u32; lanes]

// The bit of a `GridRow` that's above or below each lane's tile.
type Edge { firsts: Totals, rises: [Vector; max_width - 1] }

// Given what's below a step's tiles, returns what's above the next step's. Each lane's goes to the
// lane before. The first lane's is in the band's last row, and the last lane gets a strip of the
// row above the band.
inline fn Edge.pass_on<widest>(
  self,
  scope: ProofOnly<Scope>,
  strips: Strips,
  step: Size,
  above: GridRow,
  edit below: GridRow,
) -> Edge {
  proved require widest == strips.widest
    and scope.is_sound(strips)
    and scope.is_under(strips, above)
  proved require scope.first <= step < scope.end + margin and scope.has_below(strips, step, below)
  proved require @is_bounded(1) and scope.has_edge(strips, step, self, 1)
  claim scope.has_tops(strips, step + 1, result) and scope.has_below(strips, step + 1, below)
  claim below.firsts.size == old below.firsts.size

  if margin <= step < margin + below.firsts.size {
    proof bottom_is_best(scope, strips, step, self)
    below.set(widest, step - margin, @firsts[0], [@rises[0][0], @rises[1][0], @rises[2][0]])
    prove below.has_strip(strips, scope.top + band_height - 1, step - margin)
  }

  // Past the last strip, a total like its own keeps the steps narrow.
  tops = @shifted(widest, above, min(step + 1, above.firsts.size - 1))
  proof shift_is_right(scope, strips, step + 1, self, above, tops)
  tops
}

inline fn Edge.shifted(self, widest: Int, above: GridRow, strip: Size) -> Edge {
  proved require 1 <= widest <= max_width
  claim result.follows(self, widest, above, strip)

  var next = self
  first = above.firsts[strip]
  for k in 0..lanes {
    next.firsts[k] = if k < lanes - 1 { @firsts[k + 1] } else { first }
  }

  for column in 0..widest - 1 {
    invariant every done in 0..column { next.rises_follow(self, widest, above, strip, done) }

    next.rises[column] = shifted_rises(@rises[column], above.rises[strip * (widest - 1) + column])
  }

  next
}

inline fn shifted_rises(rises: Vector, last: u16) -> Vector {
  claim result[margin] == last and every k in 0..margin { result[k] == rises[k + 1] }

  var next: Vector = [0; lanes]
  for k in 0..lanes {
    next[k] = if k < lanes - 1 { rises[k + 1] } else { last }
  }

  next
}

// For each row of each lane's tile, the cheapest total with a step into it from the left. A narrow
// one may be cut off at `max_narrow`, since the cell above is then cheaper anyway.
pub type Entries = narrow(Narrow) | wide(Wide)

// In an array, the compiler would try to keep the rows in registers, and store each one twice.
type Narrow { bases: Totals, rows: List<Vector> } where rows.size == tile_height
  claim every base in @bases { base <= max_total }

type Wide = List<Totals> where it.size == tile_height

// The totals in a column of a tile, after the one above it.
pub type Column = [u32; tile_height + 1]
pub type Tile = [Column; max_width]

pub const blank_tile: Tile = [[0; tile_height + 1]; max_width]

// A sweep that has come as far as `step`, and what that step starts from.
pub type Front { pub readonly step: Size, entries: Entries, tops: Edge }

// The band that begins with the frame `top`, which is negative if it reaches above the table.
// `crossings` has the column that each jump leaves from, in each of the lanes that have frames.
pub type Band {
  pub readonly top: Int = 0,
  pub readonly first_strip: Size = 0,
  pub readonly scope: ProofOnly<Scope> = proof_only(Scope {}),
  costs: Costs,
  used_lanes: Size,
  crossings: List<List<Column>>,
}

pub fn Band.new(strips: Strips, frame_count: Size) -> Band {
  proved require frame_count == strips.grid.frames.size
  claim result.is_for(strips)

  used_lanes = min(frame_count.ceil_div(tile_height), lanes)
  crossings = List.filled(strips.jumps.size, List.filled(used_lanes, [u32(0); tile_height + 1]))
  Band { costs: Costs.new(strips.palette), used_lanes, crossings }
}

// Moves to another band, of which only the strips `first..end` will be swept. Totals of `cap` or
// more then needn't be exact.
pub fn Band.open(
  edit self,
  frames: [Chroma],
  top: Int,
  strips: Strips,
  first: Size,
  end: Size,
  cap: u32 = unreachable,
) {
  spec scope = Scope { top, first, end, cap }
  proved require @is_for(strips) and frames == strips.grid.frames and scope.is_sound(strips)
  claim @is_open(strips) and @scope == scope and @has_crossed(strips, first)

  is_wanted = strips.sounds_in(first, end)
  spec own = frames[max(top, 0)..top + band_height]
  @costs.compare(frames[max(top, 0)..top + band_height], strips.palette, is_wanted)
  (@top, @first_strip) = (top, first)
  @scope = proof_only(scope)
  prove every lane in 0..lanes {
    every row in 0..tile_height {
      if frames.get(scope.frame(lane) + row) is some(frame) {
        lane < own.size.ceil_div(tile_height) and frame == costs.frame_at(own, lane, row)
      }
    }
  }
}

// Where a sweep starts. It leaves out the strips before the band's first, and any path through
// them.
pub fn Band.start(self, strips: Strips, above: GridRow) -> Front {
  proved require @is_open(strips) and @scope.is_under(strips, above)
  claim result.step == @first_strip and @scope.has_front(strips, result)

  outside = Edge { firsts: [unreachable; lanes], rises: [[0; lanes]; max_width - 1] }
  front = Front {
    step: @first_strip,
    entries: :wide(List.filled(tile_height, [unreachable; lanes])),
    tops: outside.shifted(strips.widest, above, @first_strip),
  }

  proof shift_is_right(@scope, strips, @first_strip, outside, above, front.tops)
  proof exits_are_entries(@scope, strips, front)
  front
}

// Sweeps the whole band.
pub fn Band.last_row(edit self, strips: Strips, above: GridRow) -> GridRow {
  proved require @is_open(strips) and @scope.is_under(strips, above) and @has_crossed(strips, 0)
  proved require @scope == Scope { top: @top, first: 0, end: strips.count(), cap: unreachable }
  claim @is_for(strips) and result.firsts.size == strips.count()
  claim result.is_at(strips, old @top + band_height - 1)

  var front = @start(strips, above), below = GridRow.unreachable(strips)
  front.sweep(strips, edit self, above, strips.count() + margin, edit below)
  below
}

// Takes the steps up to `end`, and fills in as much of the band's last row as `below` has room for.
pub fn Front.sweep(
  edit self,
  strips: Strips,
  edit band: Band,
  above: GridRow,
  end: Size,
  edit below: GridRow,
) {
  proved require band.is_open(strips) and band.scope.is_under(strips, above)
  proved require @step <= end <= band.scope.end + margin
    and band.scope.has_below(strips, @step, below)
  proved require band.scope.has_front(strips, self) and band.has_crossed(strips, @step)
  claim band.extends(old band, strips) and band.has_crossed(strips, end)
  claim @step == end and band.scope.has_front(strips, self)
  claim band.scope.has_below(strips, end, below) and below.firsts.size == old below.firsts.size

  while @step < end {
    invariant band.extends(old band, strips) and band.has_crossed(strips, @step)
    decreases end - @step

    @prepare(strips, edit band)
    @advance(strips, band, above, min(band.next_stop(strips, @step), end), edit below)
  }
}

// Has to come before a step with a jump, and may come before any. The front is then what that
// step's tiles start from.
pub fn Front.prepare(edit self, strips: Strips, edit band: Band) {
  proved require band.is_open(strips) and @step < band.scope.end + margin
  proved require band.scope.has_front(strips, self) and band.has_crossed(strips, @step)
  claim band.extends(old band, strips) and band.has_crossed(strips, @step + 1)
  claim @step == old @step and band.scope.is_ready(strips, self) and @can_advance()

  @entries.fit(@tops.firsts)
  band.cross(strips, edit self)
}

pub spec fn Front.can_advance(self) -> Bool { @entries.suit(@tops.firsts) }

// Takes a step that's prepared, and maybe more, up to `stop`.
pub fn Front.advance(
  edit self,
  strips: Strips,
  band: Band,
  above: GridRow,
  stop: Size,
  edit below: GridRow,
) {
  proved require band.is_open(strips) and band.scope.is_under(strips, above)
  proved require band.scope.may_run(strips, self, stop, below)
  claim old @step < @step <= stop and band.scope.has_front(strips, self)
  claim band.scope.has_below(strips, @step, below) and below.firsts.size == old below.firsts.size

  if strips.widest == thin_width {
    @fill<thin_width>(band.scope, strips, band.costs, above, stop, edit below)
  } else {
    @fill<max_width>(band.scope, strips, band.costs, above, stop, edit below)
  }
}

fn Front.fill<widest>(
  edit self,
  scope: ProofOnly<Scope>,
  strips: Strips,
  costs: Costs,
  above: GridRow,
  stop: Size,
  edit below: GridRow,
) {
  proved require widest == strips.widest
    and scope.suits(strips, costs)
    and scope.is_under(strips, above)
  proved require scope.may_run(strips, self, stop, below)
  claim old @step < @step <= stop and scope.has_front(strips, self)
  claim scope.has_below(strips, @step, below) and below.firsts.size == old below.firsts.size

  match edit @entries {
    :narrow(narrow) => {
      @step = run_narrow<widest>(
        scope,
        strips,
        costs,
        above,
        @step,
        stop,
        edit @tops,
        edit narrow,
        edit below,
      )
    }
    :wide(wide) => {
      bottoms = fill_wide<widest>(strips, costs, @step, @tops, edit wide)
      proof step_is_right(scope, Tiles { front: old self, strips, costs }, bottoms, :wide(wide))
      @tops = bottoms.pass_on<widest>(scope, strips, @step, above, edit below)
      @step += 1
      proof exits_are_entries(scope, strips, Front {
        step: @step,
        entries: :wide(wide),
        tops: @tops,
      })
    }
  }
}

// Takes the steps `start..stop` for as long as they can be narrow, and returns the next step. Most
// of the program's time is spent here. It calls nothing, since a larger function may not get a
// version for AVX-512.
simd fn run_narrow<widest>(
  scope: ProofOnly<Scope>,
  strips: Strips,
  costs: Costs,
  above: GridRow,
  start: Size,
  stop: Size,
  edit edge: Edge,
  edit narrow: Narrow,
  edit below: GridRow,
) -> Size {
  require costs.sound_count() == strips.palette.size
  proved require widest == strips.widest
    and scope.suits(strips, costs)
    and scope.is_under(strips, above)
  proved require scope.may_run(strips, narrow.front(start, edge), stop, below)
  claim start < result <= stop and scope.has_front(strips, narrow.front(result, edge))
  claim scope.has_below(strips, result, below) and below.firsts.size == old below.firsts.size

  var tops = edge, step = start
  while step < stop {
    invariant start <= step <= stop and scope.has_tops(strips, step, tops)
    invariant if step == start {
      scope.has_all(strips, narrow.front(step, tops), strips.jumps.size)
        and are_near(narrow.bases, tops.firsts)
    } else {
      scope.has_all(strips, narrow.front(step, tops), from_neighbor)
    }

    spec before = narrow.front(step, tops)
    proof if step > start { quiet_is_ready(scope, strips, before) }
    if not narrow.holds(tops.firsts) and not narrow.rebase(tops.firsts) { break }
    spec ready = narrow.front(step, tops)
    proof stand_in(scope, strips, before, ready, strips.jumps.size)

    bottoms = fill_narrow<widest>(strips, costs, step, tops, edit narrow)
    proof step_is_right(scope, Tiles { front: ready, strips, costs }, bottoms, :narrow(narrow))
    tops = bottoms.pass_on<widest>(scope, strips, step, above, edit below)
    step += 1
    proof exits_are_entries(scope, strips, narrow.front(step, tops))
  }

  edge = tops
  step
}

// The next step after this one that has to be prepared.
fn Band.next_stop(self, strips: Strips, step: Size) -> Size {
  proved require @is_open(strips) and step < strips.count() + margin
  claim step < result and @scope.is_quiet(strips, step + 1, result)

  if @top <= 0 and step < margin { return step + 1 }
  next = strips.junctions.get(strips.junctions.partition_point(strip => strip + margin <= step))
  max(next else strips.count() + margin, step + 1)
}

// Lets paths start, land and take off in this step's tiles.
fn Band.cross(edit self, strips: Strips, edit front: Front) {
  proved require @is_open(strips) and front.step < @scope.end + margin and front.can_advance()
  proved require @scope.has_front(strips, front) and @has_crossed(strips, front.step)
  claim @extends(old self, strips) and @has_crossed(strips, front.step + 1)
  claim front.step == old front.step and @scope.is_ready(strips, front) and front.can_advance()

  step = front.step
  @start_path(strips, edit front)

  spec var done = 0
  passed = strips.junctions.partition_point(strip => strip + margin < step)
  for at in passed..strips.junctions.size {
    // The front stays at this step, and can still advance.
    invariant @keeps_crossings(old self, strips)
      and front.step == step
      and front.tops == old front.tops
      and front.can_advance()

    // The junctions come in the order of their lanes, and those before `done` are crossed.
    invariant 0 <= done <= @used_lanes and @has_crossed_lanes(strips, front, done)
    invariant every i, strip in strips.junctions { (i < at) == (strip + margin - step < done) }

    strip = strips.junctions[at]
    lane = strip + margin - step
    if lane >= @used_lanes { break }
    proof skip_lanes(self, strips, front, done, lane)
    @cross_lane(strips, strip, lane, edit front)
    spec done = lane + 1
  }

  proof all_lanes_crossed(self, strips, front)
}

// A path starts for nothing, just outside the first cell.
fn Band.start_path(self, strips: Strips, edit front: Front) {
  proved require @is_open(strips)
    and @scope.has_all(strips, front, from_neighbor)
    and front.can_advance()
  claim front.step == old front.step and front.tops == old front.tops and front.can_advance()
  claim @has_crossed_lanes(strips, front, 0)

  if @top <= 0 and front.step == -@top / tile_height {
    var entries = [unreachable; tile_height]
    entries[-@top % tile_height] = 0
    front.entries.lower(margin - front.step, entries)
  }
}

fn Band.cross_lane(edit self, strips: Strips, strip: Size, lane: Size, edit front: Front) {
  proved require @is_open(strips) and lane < @used_lanes and strip == front.step + lane - margin
  proved require strip < strips.count() and @has_crossed(strips, front.step) and front.can_advance()
  proved require @scope.has_tops(strips, front.step, front.tops)
    and @has_crossed_lanes(strips, front, lane)
  claim @keeps_crossings(old self, strips) and @has_crossed_lanes(strips, front, lane + 1)
  claim front.step == old front.step and front.tops == old front.tops and front.can_advance()

  @land(strips, strip, lane, edit front)
  @take_off(strips, strip, lane, front)
}

fn Band.land(self, strips: Strips, strip: Size, lane: Size, edit front: Front) {
  proved require @is_open(strips) and lane < @used_lanes and strip == front.step + lane - margin
  proved require @has_crossed(strips, front.step)
    and front.can_advance()
    and @scope.has_entries(strips, front, lane, 0)
  claim front.differs_only_in(lane, old front) and front.can_advance()
  claim @scope.has_entries(strips, front, lane, strips.jumps.size)

  (first, end) = strips.jumps_to(strip)
  proof lane_has_no_landing(@scope, strips, front, lane, 0, first)
  for jump in first..end {
    spec before = front
    totals = @crossing(strips, jump, lane, proof_only(front.step))
    var entries = [u32(0); tile_height]
    for row in 0..tile_height { entries[row] = min(totals[row], totals[row + 1]) }
    front.entries.lower(lane, entries)
    proof jump_lands(@scope, strips, before, front, lane, jump, totals)
  }

  proof lane_has_no_landing(@scope, strips, front, lane, end, strips.jumps.size)
}

fn Band.take_off(edit self, strips: Strips, strip: Size, lane: Size, front: Front) {
  proved require @is_open(strips) and lane < @used_lanes and strip == front.step + lane - margin
  proved require strip < strips.count() and @scope.has_tops(strips, front.step, front.tops)
  proved require @scope.has_entries(strips, front, lane, strips.jumps.size)
  claim @keeps_crossings(old self, strips)
  claim every jump in 0..strips.jumps.size {
    if strips.jumps[jump].from == strip { @has_crossing(strips, jump, lane) }
  }

  jumps = strips.jumps_from(strip)
  if jumps.is_empty() { return }

  var tile = blank_tile
  @tile(strips, strip, lane, tile_height, front, edit tile)
  for at, jump in jumps {
    invariant every i in 0..at { @has_crossing(strips, jumps[i], lane) }

    @crossings[jump][lane] = tile[strips.width(strip) - 1]
  }
}

// The last column of the tile that this jump leaves from, for the step in which it lands.
pub fn Band.crossing(self, strips: Strips, jump: Size, lane: Size, step: ProofOnly<Int>) -> Column {
  proved require @is_open(strips) and jump < strips.jumps.size and lane < @used_lanes
  proved require step == strips.jumps[jump].to + margin - lane and @has_crossed(strips, step)
  spec from = strips.jumps[jump].from
  claim from >= @scope.end
    or @scope.has_column(strips, from, lane, strips.width(from) - 1, result, tile_height)

  if strips.jumps[jump].from < @first_strip {
    [unreachable; tile_height + 1]
  } else {
    @crossings[jump][lane]
  }
}

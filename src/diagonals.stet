// The vector code. It sweeps a band of the table from left to right, along diagonals of tiles.
//
// A tile is `tile_height` frames of one strip. It needs only the tiles above it and to its left, so
// those on a diagonal are computed side by side, one in each lane. At step s the last lane has the
// band's first frames in strip s, and each lane before it is a tile lower and a strip further left.
// Diagonals run off both sides of the table, into strips that no cell of the table depends on.
//
// Totals need 32 bits, but those in one tile are nearly always close together. So each lane counts
// from a base of its own, in 16 bits, and only a step in which that can't be exact uses all 32.
part proofs/tiles, proofs/sweep

import masks
import ./chroma { Chroma }
import ./costs { Costs, Vector, band_height, tile_height }
import ./optimum { best, unreachable }
import ./rows { Row }
import ./strips {
  Strips, ends_of, in_order, jump_is_skip, junctions_in_order, lanes, margin, max_width,
  skip_is_jump, strip_at, thin_width,
}

const max_narrow = 65_535

// A tile's top is the total above its first cell. Each step down or to the right adds at most a
// whole cost. So if the top is at most this far above the base, the tile's totals fit in 16 bits.
const max_top = max_narrow - (tile_height + max_width - 1) * chroma.whole

// Where totals fall from strip to strip, new bases go this far below them. That leaves a little
// room for those that rise.
const falling_depth = max_top - 4000

type Totals = [u32; lanes]

// The bit of a `Row` that's above or below each lane's tile.
type Edge { firsts: Totals, rises: [Vector; max_width - 1] }

// Given what's below a step's tiles, returns what's above the next step's. Each lane's goes to the
// lane before. The first lane's is in the band's last row, and the last lane gets a strip of the
// row above the band.
inline fn Edge.pass_on<widest>(
  self,
  scope: ProofOnly<Scope>,
  strips: Strips,
  step: Size,
  above: Row,
  edit below: Row,
) -> Edge {
  proved require widest == strips.widest
    and scope.is_sound(strips)
    and scope.is_under(strips, above)
  proved require scope.first <= step < scope.end + margin and scope.has_below(strips, step, below)
  proved require @is_bounded(1) and scope.has_edge(strips, step, self, 1)
  claim scope.has_tops(strips, step + 1, result) and scope.has_below(strips, step + 1, below)
  claim below.firsts.size == old below.firsts.size

  proof unfold below.is_right(strips, scope.top + band_height - 1, step - margin)
  if margin <= step < margin + below.firsts.size {
    proof bottom_is_best(scope, strips, step, self)
    below.set(widest, step - margin, @firsts[0], [@rises[0][0], @rises[1][0], @rises[2][0]])
    prove below.has_strip(strips, scope.top + band_height - 1, step - margin) by {
      prove @total(0, 0)
        == best(strips.grid, scope.top + band_height - 1, strips.starts[step - margin])
      prove every column in 1..strips.width(step - margin) {
        @total(0, column) - @total(0, column - 1)
          == below.rises[(step - margin) * (widest - 1) + column - 1]
      } by {
        cases column
      }
    }

    prove every strip in 0..step - margin {
      below.has_strip(strips, scope.top + band_height - 1, strip)
    } by {
      prove (old below).has_strip(strips, scope.top + band_height - 1, strip)
    }
  }

  proof unfold below.is_right(strips, scope.top + band_height - 1, step + 1 - margin)

  // Past the last strip, a total like its own keeps the steps narrow.
  tops = @shifted(widest, above, min(step + 1, above.firsts.size - 1))
  proof shift_is_right(scope, strips, step + 1, self, above, tops)
  tops
}

inline fn Edge.shifted(self, widest: Int, above: Row, strip: Size) -> Edge {
  proved require 1 <= widest <= max_width
  claim result.follows(self, widest, above, strip)

  var next = self
  first = above.firsts[strip]
  for k in 0..lanes {
    next.firsts[k] = if k < lanes - 1 { @firsts[k + 1] } else { first }
  }

  for column in 0..widest - 1 {
    invariant every done in 0..column { next.rises_follow(self, widest, above, strip, done) }
    invariant every later in column..max_width - 1 { next.rises[later] == @rises[later] }

    next.rises[column] = shifted_rises(@rises[column], above.rises[strip * (widest - 1) + column])
  }

  next
}

inline fn shifted_rises(rises: Vector, last: u16) -> Vector {
  claim result[margin] == last and every k in 0..margin { result[k] == rises[k + 1] }

  var next: Vector = [0; lanes]
  for k in 0..lanes {
    next[k] = if k < lanes - 1 { rises[k + 1] } else { last }
  }

  next
}

// For each row of each lane's tile, the cheapest total with a step into it from the left. A narrow
// one may be cut off at `max_narrow`, since the cell above is then cheaper anyway.
pub type Entries = narrow(Narrow) | wide(Wide)

// In an array, the compiler would try to keep the rows in registers, and store each one twice.
type Narrow { bases: Totals, rows: List<Vector> } where rows.size == tile_height
  claim every base in @bases { base <= max_total }

type Wide = List<Totals> where it.size == tile_height

// The totals in a column of a tile, after the one above it.
pub type Column = [u32; tile_height + 1]
pub type Tile = [Column; max_width]

pub const blank_tile: Tile = [[0; tile_height + 1]; max_width]

// A sweep that has come as far as `step`, and what that step starts from.
pub type Front { pub readonly step: Size, entries: Entries, tops: Edge }

// The band that begins with the frame `top`, which is negative if it reaches above the table.
// `crossings` has the column that each jump leaves from, in each of the lanes that have frames.
pub type Band {
  pub readonly top: Int = 0,
  pub readonly first_strip: Size = 0,
  pub readonly scope: ProofOnly<Scope> = proof_only(Scope {}),
  costs: Costs,
  used_lanes: Size,
  crossings: List<List<Column>>,
}

pub fn Band.new(strips: Strips, frame_count: Size) -> Band {
  proved require frame_count == strips.grid.frames.size
  claim result.is_for(strips)

  used_lanes = min(frame_count.ceil_div(tile_height), lanes)
  crossings = List.filled(strips.jumps.size, List.filled(used_lanes, [u32(0); tile_height + 1]))
  Band { costs: Costs.new(strips.palette), used_lanes, crossings }
}

// Moves to another band, of which only the strips `first..end` will be swept. Totals of `cap` or
// more then needn't be exact.
pub fn Band.open(
  edit self,
  frames: [Chroma],
  top: Int,
  strips: Strips,
  first: Size,
  end: Size,
  cap: u32 = unreachable,
) {
  spec scope = Scope { top, first, end, cap }
  proved require @is_for(strips) and frames == strips.grid.frames and scope.is_sound(strips)
  claim @is_open(strips) and @scope == scope and @has_crossed(strips, first)

  is_wanted = strips.sounds_in(first, end)
  spec own = frames[max(top, 0)..top + band_height]
  @costs.compare(frames[max(top, 0)..top + band_height], strips.palette, is_wanted)
  (@top, @first_strip) = (top, first)
  @scope = proof_only(scope)
  prove every lane in 0..lanes {
    every row in 0..tile_height {
      if frames.get(scope.frame(lane) + row) is some(frame) {
        lane < own.size.ceil_div(tile_height) and frame == costs.frame_at(own, lane, row)
      }
    }
  }

  proof unfold scope.has_costs(strips, @costs)
  proof unfold @has_crossed(strips, first)
}

// Where a sweep starts. It leaves out the strips before the band's first, and any path through
// them.
pub fn Band.start(self, strips: Strips, above: Row) -> Front {
  proved require @is_open(strips) and @scope.is_under(strips, above)
  claim result.step == @first_strip and @scope.has_front(strips, result)

  outside = Edge { firsts: [unreachable; lanes], rises: [[0; lanes]; max_width - 1] }
  front = Front {
    step: @first_strip,
    entries: :wide(List.filled(tile_height, [unreachable; lanes])),
    tops: outside.shifted(strips.widest, above, @first_strip),
  }

  proof starts_outside(@scope, strips, outside, front.entries)
  proof shift_is_right(@scope, strips, @first_strip, outside, above, front.tops)
  proof exits_are_entries(@scope, strips, front)
  front
}

// Sweeps the whole band.
pub fn Band.last_row(edit self, strips: Strips, above: Row) -> Row {
  proved require @is_open(strips) and @scope.is_under(strips, above) and @has_crossed(strips, 0)
  proved require @scope == Scope { top: @top, first: 0, end: strips.count(), cap: unreachable }
  claim @is_for(strips) and result.firsts.size == strips.count()
  claim result.is_at(strips, old @top + band_height - 1)

  var front = @start(strips, above), below = Row.unreachable(strips)
  proof unfold below.is_right(strips, @top + band_height - 1, -margin)
  front.sweep(strips, edit self, above, strips.count() + margin, edit below)
  below
}

// Takes the steps up to `end`, and fills in as much of the band's last row as `below` has room for.
pub fn Front.sweep(
  edit self,
  strips: Strips,
  edit band: Band,
  above: Row,
  end: Size,
  edit below: Row,
) {
  proved require band.is_open(strips) and band.scope.is_under(strips, above)
  proved require @step <= end <= band.scope.end + margin
    and band.scope.has_below(strips, @step, below)
  proved require band.scope.has_front(strips, self) and band.has_crossed(strips, @step)
  claim band.extends(old band, strips) and band.has_crossed(strips, end)
  claim @step == end and band.scope.has_front(strips, self)
  claim band.scope.has_below(strips, end, below) and below.firsts.size == old below.firsts.size

  while @step < end {
    invariant band.extends(old band, strips) and band.has_crossed(strips, @step)
    invariant @step <= end and band.scope.has_front(strips, self)
    invariant band.scope.has_below(strips, @step, below)
      and below.firsts.size == old below.firsts.size
    decreases end - @step

    spec start = @step
    @prepare(strips, edit band)
    @advance(strips, band, above, min(band.next_stop(strips, @step), end), edit below)
    proof nothing_crosses(band, strips, start + 1, @step)
  }
}

// Has to come before a step with a jump, and may come before any. The front is then what that
// step's tiles start from.
pub fn Front.prepare(edit self, strips: Strips, edit band: Band) {
  proved require band.is_open(strips) and @step < band.scope.end + margin
  proved require band.scope.has_front(strips, self) and band.has_crossed(strips, @step)
  claim band.extends(old band, strips) and band.has_crossed(strips, @step + 1)
  claim @step == old @step and band.scope.is_ready(strips, self) and @can_advance()

  @entries.fit(@tops.firsts)
  proof stand_in(band.scope, strips, old self, self, from_neighbor)
  band.cross(strips, edit self)
}

pub spec fn Front.can_advance(self) -> Bool { @entries.suit(@tops.firsts) }

// Takes a step that's prepared, and maybe more, up to `stop`.
pub fn Front.advance(
  edit self,
  strips: Strips,
  band: Band,
  above: Row,
  stop: Size,
  edit below: Row,
) {
  proved require band.is_open(strips) and band.scope.is_under(strips, above)
  proved require band.scope.may_run(strips, self, stop, below)
  claim old @step < @step <= stop and band.scope.has_front(strips, self)
  claim band.scope.has_below(strips, @step, below) and below.firsts.size == old below.firsts.size

  if strips.widest == thin_width {
    @fill<thin_width>(band.scope, strips, band.costs, above, stop, edit below)
  } else {
    @fill<max_width>(band.scope, strips, band.costs, above, stop, edit below)
  }
}

fn Front.fill<widest>(
  edit self,
  scope: ProofOnly<Scope>,
  strips: Strips,
  costs: Costs,
  above: Row,
  stop: Size,
  edit below: Row,
) {
  proved require widest == strips.widest
    and scope.suits(strips, costs)
    and scope.is_under(strips, above)
  proved require scope.may_run(strips, self, stop, below)
  claim old @step < @step <= stop and scope.has_front(strips, self)
  claim scope.has_below(strips, @step, below) and below.firsts.size == old below.firsts.size

  match edit @entries {
    :narrow(narrow) => {
      @step = run_narrow<widest>(
        scope,
        strips,
        costs,
        above,
        @step,
        stop,
        edit @tops,
        edit narrow,
        edit below,
      )
    }
    :wide(wide) => {
      bottoms = fill_wide<widest>(strips, costs, @step, @tops, edit wide)
      proof step_is_right(scope, Tiles { front: old self, strips, costs }, bottoms, :wide(wide))
      @tops = bottoms.pass_on<widest>(scope, strips, @step, above, edit below)
      @step += 1
      proof exits_are_entries(scope, strips, Front {
        step: @step,
        entries: :wide(wide),
        tops: @tops,
      })
    }
  }
}

// Takes the steps `start..stop` for as long as they can be narrow, and returns the next step. Most
// of the program's time is spent here. It calls nothing, since a larger function may not get a
// version for AVX-512.
simd fn run_narrow<widest>(
  scope: ProofOnly<Scope>,
  strips: Strips,
  costs: Costs,
  above: Row,
  start: Size,
  stop: Size,
  edit edge: Edge,
  edit narrow: Narrow,
  edit below: Row,
) -> Size {
  require costs.sound_count() == strips.palette.size
  proved require widest == strips.widest
    and scope.suits(strips, costs)
    and scope.is_under(strips, above)
  proved require scope.may_run(strips, narrow.front(start, edge), stop, below)
  claim start < result <= stop and scope.has_front(strips, narrow.front(result, edge))
  claim scope.has_below(strips, result, below) and below.firsts.size == old below.firsts.size

  var tops = edge, step = start
  while step < stop {
    invariant start <= step <= stop and scope.has_tops(strips, step, tops)
    invariant if step == start {
      scope.has_all(strips, narrow.front(step, tops), strips.jumps.size)
        and are_near(narrow.bases, tops.firsts)
    } else {
      scope.has_all(strips, narrow.front(step, tops), from_neighbor)
    }

    invariant scope.has_below(strips, step, below) and below.firsts.size == old below.firsts.size

    spec before = narrow.front(step, tops)
    proof if step > start { quiet_is_ready(scope, strips, before) }
    if not narrow.holds(tops.firsts) and not narrow.rebase(tops.firsts) { break }
    spec ready = narrow.front(step, tops)
    proof stand_in(scope, strips, before, ready, strips.jumps.size)

    bottoms = fill_narrow<widest>(strips, costs, step, tops, edit narrow)
    proof step_is_right(scope, Tiles { front: ready, strips, costs }, bottoms, :narrow(narrow))
    tops = bottoms.pass_on<widest>(scope, strips, step, above, edit below)
    step += 1
    proof exits_are_entries(scope, strips, narrow.front(step, tops))
  }

  edge = tops
  step
}

// Computes a diagonal's tiles, and leaves the entries into the next one's.
inline fn fill_narrow<widest>(
  strips: Strips,
  costs: Costs,
  step: Size,
  tops: Edge,
  edit narrow: Narrow,
) -> Edge {
  spec tiles = Tiles { front: Front { step, entries: :narrow(old narrow), tops }, strips, costs }
  proved require widest == strips.widest and step < strips.count() + margin
  proved require costs.sound_count() == strips.palette.size
  proved require tops.is_bounded(0) and are_near(narrow.bases, tops.firsts)
  claim tiles.lead_to(result, :narrow(narrow))

  (sounds, widths) = (strips.sounds[step..][..lanes], strips.widths[step..][..lanes])
  model: ProofOnly<Tiles> = proof_only(tiles)
  var above = narrow_tops<widest>(tops, narrow.bases)
  prove every k in 0..lanes {
    every column in 0..widest {
      narrow.bases[k] + above[column][k] == tiles.padded(k, 0, column)
    }
  } by {
    unfold tiles.total(k, 0, column)
  }

  var width: Vector = [0; lanes]
  for k in 0..lanes { width[k] = widths[k] }
  prove every k in 0..lanes { width[k] == tiles.width(k) }

  costs.each_row(sounds, (row, cost) => {
    invariant narrow.bases == (old narrow).bases
    invariant 0 <= row <= tile_height and tiles.have_reached<widest>(row, narrow, above)

    prove every k in 0..lanes { cost[k] == tiles.cost(k, row) }
    narrow_row<widest>(model, row, cost, width, edit narrow, edit above)
  })

  narrow_bottoms<widest>(model, tops, narrow, above)
}

inline fn narrow_tops<widest>(tops: Edge, bases: Totals) -> [Vector; widest] {
  proved require 1 <= widest <= max_width and tops.is_bounded(0) and are_near(bases, tops.firsts)
  claim every k in 0..lanes {
    every column in 0..widest { bases[k] + result[column][k] == tops.total(k, column) }
  }

  var above: [Vector; widest] = [[0; lanes]; widest]
  for k in 0..lanes { above[0][k] = u16.wrap(tops.firsts[k] -% bases[k]) }
  for column in 1..widest {
    invariant every k in 0..lanes {
      every done in 0..column { bases[k] + above[done][k] == tops.total(k, done) }
    }

    for k in 0..lanes {
      above[column][k] = above[column - 1][k] +% tops.rises[column - 1][k]
    }
  }

  above
}

// Computes one row of the tiles, given the one above it.
inline fn narrow_row<widest>(
  tiles: ProofOnly<Tiles>,
  row: Size,
  cost: Vector,
  width: Vector,
  edit narrow: Narrow,
  edit above: [Vector; widest],
) {
  proved require row < tile_height
    and widest == tiles.strips.widest
    and tiles.front.tops.is_bounded(0)
  proved require are_near(narrow.bases, tiles.front.tops.firsts)
  proved require every k in 0..lanes {
    cost[k] == tiles.cost(k, row) and width[k] == tiles.width(k)
  }

  proved require tiles.have_reached<widest>(row, narrow, above)
  claim narrow.bases == (old narrow).bases and tiles.have_reached<widest>(row + 1, narrow, above)

  var entry = narrow.rows[row]
  for k in 0..lanes { entry[k] = min(entry[k], above[0][k]) }
  for column in 0..widest {
    invariant every k in 0..lanes { narrow.bases[k] + entry[k] == tiles.carried(k, row, column) }
    invariant every k in 0..lanes {
      every other in 0..widest {
        narrow.bases[k] + above[other][k] == tiles.padded(k, row + Int(other < column), other)
      }
    }

    prove every k in 0..lanes { tiles.follow_the_rule(k, row, column) } by {
      cell_of_tile(tiles, k, row, column)
    }

    narrow_column(column, cost, width, edit entry, edit above[column])
  }

  narrow.rows[row] = entry
}

inline fn narrow_column(
  column: Size,
  cost: Vector,
  width: Vector,
  edit entry: Vector,
  edit above: Vector,
) {
  proved require column < max_width
  proved require every k in 0..lanes { entry[k] + cost[k] <= max_narrow and width[k] > 0 }
  claim every k in 0..lanes {
    above[k] == (old entry)[k] + cost[k]
      and entry[k] == if width[k] > column { min(above[k], (old above)[k]) } else { (old entry)[k] }
  }

  for k in 0..lanes {
    total = entry[k] +% cost[k]
    entry[k] = if column == 0 or width[k] > u16(column) { min(total, above[k]) } else { entry[k] }
    above[k] = total
  }
}

inline fn narrow_bottoms<widest>(
  tiles: ProofOnly<Tiles>,
  tops: Edge,
  narrow: Narrow,
  above: [Vector; widest],
) -> Edge {
  proved require widest == tiles.strips.widest and tops == tiles.front.tops and tops.is_bounded(0)
  proved require tiles.have_reached<widest>(tile_height, narrow, above)
  claim tiles.lead_to(result, :narrow(narrow))

  prove every k in 0..lanes { tiles.end_well(k) } by { bottom_of_tile(tiles, k) }
  var bottoms = tops
  for k in 0..lanes { bottoms.firsts[k] = narrow.bases[k] +% u32(above[0][k]) }
  for column in 1..widest {
    invariant bottoms.is_bounded(1) and tiles.have_bottoms(bottoms, column)

    spec before = bottoms
    bottoms.rises[column - 1] = narrow_rises(above[column - 1], above[column])
    proof add_rises(tiles, before, bottoms, column)
  }

  bottoms
}

inline fn narrow_rises(left: Vector, right: Vector) -> Vector {
  claim every k in 0..lanes {
    if left[k] <= right[k] { result[k] == right[k] - left[k] }
  }

  var rises: Vector = [0; lanes]
  for k in 0..lanes { rises[k] = right[k] -% left[k] }
  rises
}

// The same in 32 bits.
simd fn fill_wide<widest>(
  strips: Strips,
  costs: Costs,
  step: Size,
  tops: Edge,
  edit wide: Wide,
) -> Edge {
  require costs.sound_count() == strips.palette.size
  spec tiles = Tiles { front: Front { step, entries: :wide(old wide), tops }, strips, costs }
  proved require widest == strips.widest and step < strips.count() + margin and tops.is_bounded(0)
  claim tiles.lead_to(result, :wide(wide))

  (sounds, widths) = (strips.sounds[step..][..lanes], strips.widths[step..][..lanes])
  model: ProofOnly<Tiles> = proof_only(tiles)
  var above = wide_tops<widest>(tops)
  prove every k in 0..lanes {
    every column in 0..widest { above[column][k] == tiles.padded(k, 0, column) }
  } by {
    unfold tiles.total(k, 0, column)
  }

  var width: Totals = [0; lanes]
  for k in 0..lanes { width[k] = widths[k] }
  prove every k in 0..lanes { width[k] == tiles.width(k) }

  costs.each_row(sounds, (row, cost) => {
    invariant 0 <= row <= tile_height and tiles.have_reached_wide<widest>(row, wide, above)

    prove every k in 0..lanes { cost[k] == tiles.cost(k, row) }
    wide_row<widest>(model, row, cost, width, edit wide, edit above)
  })

  wide_bottoms<widest>(model, tops, proof_only(wide), above)
}

inline fn wide_tops<widest>(tops: Edge) -> [Totals; widest] {
  proved require 1 <= widest <= max_width and tops.is_bounded(0)
  claim every k in 0..lanes {
    every column in 0..widest { result[column][k] == tops.total(k, column) }
  }

  var above: [Totals; widest] = [tops.firsts; widest]
  for column in 1..widest {
    invariant every k in 0..lanes {
      every done in 0..column { above[done][k] == tops.total(k, done) }
    }

    for k in 0..lanes {
      above[column][k] = above[column - 1][k] +% u32(tops.rises[column - 1][k])
    }
  }

  above
}

inline fn wide_row<widest>(
  tiles: ProofOnly<Tiles>,
  row: Size,
  cost: Vector,
  width: Totals,
  edit wide: Wide,
  edit above: [Totals; widest],
) {
  proved require row < tile_height
    and widest == tiles.strips.widest
    and tiles.front.tops.is_bounded(0)
  proved require every k in 0..lanes {
    cost[k] == tiles.cost(k, row) and width[k] == tiles.width(k)
  }

  proved require tiles.have_reached_wide<widest>(row, wide, above)
  claim tiles.have_reached_wide<widest>(row + 1, wide, above)

  var entry = wide[row]
  for k in 0..lanes { entry[k] = min(entry[k], above[0][k]) }
  for column in 0..widest {
    invariant every k in 0..lanes { entry[k] == tiles.carried(k, row, column) }
    invariant every k in 0..lanes {
      every other in 0..widest {
        above[other][k] == tiles.padded(k, row + Int(other < column), other)
      }
    }

    prove every k in 0..lanes { tiles.follow_the_rule(k, row, column) } by {
      cell_of_tile(tiles, k, row, column)
    }

    wide_column(column, cost, width, edit entry, edit above[column])
  }

  wide[row] = entry
}

inline fn wide_column(
  column: Size,
  cost: Vector,
  width: Totals,
  edit entry: Totals,
  edit above: Totals,
) {
  proved require column < max_width
  proved require every k in 0..lanes { entry[k] + cost[k] <= u32.max_value() and width[k] > 0 }
  claim every k in 0..lanes {
    above[k] == (old entry)[k] + cost[k]
      and entry[k] == if width[k] > column { min(above[k], (old above)[k]) } else { (old entry)[k] }
  }

  for k in 0..lanes {
    total = entry[k] +% u32(cost[k])
    entry[k] = if column == 0 or width[k] > u32(column) { min(total, above[k]) } else { entry[k] }
    above[k] = total
  }
}

inline fn wide_bottoms<widest>(
  tiles: ProofOnly<Tiles>,
  tops: Edge,
  wide: ProofOnly<Wide>,
  above: [Totals; widest],
) -> Edge {
  proved require widest == tiles.strips.widest and tops == tiles.front.tops and tops.is_bounded(0)
  proved require tiles.have_reached_wide<widest>(tile_height, wide, above)
  claim tiles.lead_to(result, :wide(wide))

  prove every k in 0..lanes { tiles.end_well(k) } by { bottom_of_tile(tiles, k) }
  var bottoms = Edge { ..tops, firsts: above[0] }
  for column in 1..widest {
    invariant bottoms.is_bounded(1) and tiles.have_bottoms(bottoms, column)

    spec before = bottoms
    bottoms.rises[column - 1] = wide_rises(above[column - 1], above[column])
    proof add_rises(tiles, before, bottoms, column)
  }

  bottoms
}

inline fn wide_rises(left: Totals, right: Totals) -> Vector {
  claim every k in 0..lanes {
    if 0 <= right[k] - left[k] <= max_narrow { result[k] == right[k] - left[k] }
  }

  var rises: Vector = [0; lanes]
  for k in 0..lanes { rises[k] = u16.wrap(right[k] -% left[k]) }
  rises
}

// Whether tiles below these totals can be computed from the present bases.
inline fn Narrow.holds(self, tops: Totals) -> Bool {
  claim result == are_near(@bases, tops)

  // A total below its base wraps around to a large number.
  is_none(k => tops[k] -% @bases[k] > max_top)
}

inline fn is_in_reach(tops: Totals, entries: Totals) -> Bool {
  claim result == every k in 0..lanes { tops[k] <= entries[k] + max_top }

  is_none(k => tops[k].saturating_sub(max_top) > entries[k])
}

inline fn is_none(is_set: fn(masks.Lane32) -> Bool) -> Bool {
  claim result == every k in 0..lanes { not is_set(k) }

  masks.bitmask_x32(is_set) == 0
}

// The highest bases that no entry is below, and that are at least `depth` below the tops.
inline fn bases_under(tops: Totals, lowest: Totals, depth: u32) -> Totals {
  claim every k in 0..lanes { result[k] == min(lowest[k], max(tops[k] - depth, 0)) }

  var bases: Totals = [0; lanes]
  for k in 0..lanes { bases[k] = min(lowest[k], tops[k].saturating_sub(depth)) }
  bases
}

// Moves the bases so that they hold these tops. Returns false if some entry is too low for that.
inline fn Narrow.rebase(edit self, tops: Totals) -> Bool {
  proved require every top in tops { top <= max_total }
  claim if result {
    are_near(@bases, tops) and @stands_for(:narrow(old self), tops)
  } else {
    self == old self
  }

  // Bases that only go down stay below every entry.
  var lowest = copy @bases
  if not is_in_reach(tops, lowest) {
    lowest = @lowest()
    if not is_in_reach(tops, lowest) { return false }
  }

  is_falling = masks.bitmask_x32(k => tops[k] < @bases[k]) != 0
  @move_to(bases_under(tops, lowest, if is_falling { falling_depth } else { 0 }))
  true
}

inline fn Narrow.lowest(self) -> Totals {
  claim every k in 0..lanes {
    every row in 0..tile_height { result[k] <= @total(k, row) }
  }

  var least: Vector = [max_narrow; lanes]
  for at, row in @rows {
    invariant every k in 0..lanes {
      every done in 0..at { least[k] <= @rows[done][k] }
    }

    for k in 0..lanes { least[k] = min(least[k], row[k]) }
  }

  var lowest = copy @bases
  for k in 0..lanes { lowest[k] += u32(least[k]) }
  lowest
}

// Makes the entries narrow if they can be, with bases that hold these tops.
simd fn Entries.fit(edit self, tops: Totals) {
  proved require every top in tops { top <= max_total }
  claim @suit(tops) and @stand_for(old self, tops)

  match edit self {
    :narrow(narrow) => if not narrow.holds(tops) and not narrow.rebase(tops) { @widen() }
    :wide(wide) => {
      // Entries rise slowly from row to row, so the last row usually shows if one is too low.
      var lowest = copy wide[tile_height - 1]
      if not is_in_reach(tops, lowest) { return }
      for at, row in wide {
        invariant every k in 0..lanes {
          every done in 0..at { lowest[k] <= wide[done][k] }
        }

        for k in 0..lanes { lowest[k] = min(lowest[k], row[k]) }
      }

      if is_in_reach(tops, lowest) {
        self = :narrow(narrowed(wide, bases_under(tops, lowest, falling_depth)))
      }
    }
  }
}

inline fn Narrow.move_to(edit self, bases: Totals) {
  proved require every k in 0..lanes {
    bases[k] <= max_total and every row in 0..tile_height { bases[k] <= @total(k, row) }
  }

  claim @bases == bases and every k in 0..lanes {
    every row in 0..tile_height {
      @total(k, row) == min((old self).total(k, row), bases[k] + max_narrow)
    }
  }

  var up: Vector = [0; lanes], down: Vector = [0; lanes]
  for k in 0..lanes { up[k] = distance_above(bases[k], @bases[k]) }
  for k in 0..lanes { down[k] = distance_above(@bases[k], bases[k]) }
  for at, edit row in @rows {
    invariant every k in 0..lanes {
      every other in 0..tile_height {
        @rows[other][k]
          == if other < at {
            min((old self).total(k, other) - bases[k], max_narrow)
          } else {
            (old @rows)[other][k]
          }
      }
    }

    for k in 0..lanes {
      row[k] = row[k].saturating_sub(up[k]).saturating_add(down[k])
    }
  }

  @bases = bases
}

inline fn narrowed(wide: Wide, bases: Totals) -> Narrow {
  proved require every base in bases { base <= max_total }
  claim result.bases == bases and every k in 0..lanes {
    every row in 0..tile_height {
      result.rows[row][k] == distance_above(wide[row][k], bases[k])
    }
  }

  var narrow = Narrow { bases, rows: List.filled(tile_height, [u16(0); lanes]) }
  for row in 0..tile_height {
    invariant narrow.bases == bases and every k in 0..lanes {
      every done in 0..row {
        narrow.rows[done][k] == distance_above(wide[done][k], bases[k])
      }
    }

    for k in 0..lanes { narrow.rows[row][k] = distance_above(wide[row][k], bases[k]) }
  }

  narrow
}

inline fn distance_above(total: u32, base: u32) -> u16 {
  u16(min(total.saturating_sub(base), max_narrow))
}

simd fn Entries.widen(edit self) {
  claim self is :wide(_) and every k in 0..lanes {
    every row in 0..tile_height { @total(k, row) == (old self).total(k, row) }
  }

  :narrow(narrow) = self else return
  var wide = List.filled(tile_height, narrow.bases)
  for row in 0..tile_height {
    invariant wide.size == tile_height and every k in 0..lanes {
      every other in 0..tile_height {
        wide[other][k] == if other < row { narrow.total(k, other) } else { narrow.bases[k] }
      }
    }

    for k in 0..lanes { wide[row][k] += u32(narrow.rows[row][k]) }
  }

  self = :wide(wide)
}

// Adds another way into each row of a lane's tile.
simd fn Entries.lower(edit self, lane: Size, totals: [u32; tile_height]) {
  require lane < lanes
  claim every tops: Totals {
    if (old self).suit(tops) { @suit(tops) }
  }

  claim every k in 0..lanes {
    every row in 0..tile_height {
      @total(k, row)
        == if k == lane {
          min((old self).total(k, row), totals[row])
        } else {
          (old self).total(k, row)
        }
    }
  }

  var lowest = totals[0]
  for at, total in totals {
    invariant every done in 0..at { lowest <= totals[done] }

    lowest = min(lowest, total)
  }

  if self is :narrow(narrow) and lowest < narrow.bases[lane] { @widen() }
  match edit self {
    :narrow(narrow) => {
      var distances = [u16(0); tile_height]
      for row, total in totals { distances[row] = distance_above(total, narrow.bases[lane]) }
      for row, edit entries in narrow.rows { entries[lane] = min(entries[lane], distances[row]) }
    }
    :wide(wide) => for row, edit entries in wide { entries[lane] = min(entries[lane], totals[row]) }
  }
}

// The next step after this one that has to be prepared.
fn Band.next_stop(self, strips: Strips, step: Size) -> Size {
  proved require @is_open(strips) and step < strips.count() + margin
  claim step < result and @scope.is_quiet(strips, step + 1, result)

  if @top <= 0 and step < margin { return step + 1 }
  proof junctions_in_order(strips)
  next = strips.junctions.get(strips.junctions.partition_point(strip => strip + margin <= step))
  max(next else strips.count() + margin, step + 1)
}

// Lets paths start, land and take off in this step's tiles.
fn Band.cross(edit self, strips: Strips, edit front: Front) {
  proved require @is_open(strips) and front.step < @scope.end + margin and front.can_advance()
  proved require @scope.has_front(strips, front) and @has_crossed(strips, front.step)
  claim @extends(old self, strips) and @has_crossed(strips, front.step + 1)
  claim front.step == old front.step and @scope.is_ready(strips, front) and front.can_advance()

  step = front.step
  @start_path(strips, edit front)

  proof junctions_in_order(strips)
  spec var done = 0
  passed = strips.junctions.partition_point(strip => strip + margin < step)
  for at in passed..strips.junctions.size {
    invariant @keeps_crossings(old self, strips)
      and front.step == step
      and front.tops == old front.tops
      and front.can_advance()
    invariant 0 <= done <= @used_lanes and @has_crossed_lanes(strips, front, done)
    invariant every i, strip in strips.junctions { (i < at) == (strip + margin - step < done) }

    strip = strips.junctions[at]
    lane = strip + margin - step
    if lane >= @used_lanes { break }
    proof skip_lanes(self, strips, front, done, lane)
    proof crossings_are_kept(old self, self, strips)
    @cross_lane(strips, strip, lane, edit front)
    spec done = lane + 1
  }

  proof skip_lanes(self, strips, front, done, @used_lanes)
  proof crossings_are_kept(old self, self, strips)
  proof all_lanes_crossed(self, strips, front)
}

// A path starts for nothing, just outside the first cell.
fn Band.start_path(self, strips: Strips, edit front: Front) {
  proved require @is_open(strips)
    and @scope.has_all(strips, front, from_neighbor)
    and front.can_advance()
  claim front.step == old front.step and front.tops == old front.tops and front.can_advance()
  claim @has_crossed_lanes(strips, front, 0)

  if @top <= 0 and front.step == -@top / tile_height {
    var entries = [unreachable; tile_height]
    entries[-@top % tile_height] = 0
    front.entries.lower(margin - front.step, entries)
  }

  proof unfold @scope.has_all(strips, old front, from_neighbor)
  prove every lane in 0..lanes {
    every row in 0..tile_height {
      min(@scope.cap, front.entries.total(lane, row))
        == if @scope.frame(lane) + row == 0 and front.step + lane == margin {
          0
        } else {
          min(@scope.cap, (old front).entries.total(lane, row))
        }
    }
  }

  prove every lane in 0..lanes { @scope.has_entries(strips, front, lane, 0) } by {
    path_starts(@scope, strips, old front, front, lane)
  }

  proof unfold @has_crossed_lanes(strips, front, 0)
}

fn Band.cross_lane(edit self, strips: Strips, strip: Size, lane: Size, edit front: Front) {
  proved require @is_open(strips) and lane < @used_lanes and strip == front.step + lane - margin
  proved require strip < strips.count() and @has_crossed(strips, front.step) and front.can_advance()
  proved require @scope.has_tops(strips, front.step, front.tops)
    and @has_crossed_lanes(strips, front, lane)
  claim @keeps_crossings(old self, strips) and @has_crossed_lanes(strips, front, lane + 1)
  claim front.step == old front.step and front.tops == old front.tops and front.can_advance()

  proof unfold @has_crossed_lanes(strips, front, lane)
  @land(strips, strip, lane, edit front)
  @take_off(strips, strip, lane, front)
  prove every other in 0..lanes {
    @scope.has_entries(strips, front, other, if other <= lane { strips.jumps.size } else { 0 })
  }

  proof unfold @has_crossed_lanes(strips, front, lane + 1)
}

fn Band.land(self, strips: Strips, strip: Size, lane: Size, edit front: Front) {
  proved require @is_open(strips) and lane < @used_lanes and strip == front.step + lane - margin
  proved require @has_crossed(strips, front.step)
    and front.can_advance()
    and @scope.has_entries(strips, front, lane, 0)
  claim front.differs_only_in(lane, old front) and front.can_advance()
  claim @scope.has_entries(strips, front, lane, strips.jumps.size)

  (first, end) = strips.jumps_to(strip)
  proof lane_has_no_landing(@scope, strips, front, lane, 0, first)
  for jump in first..end {
    invariant front.differs_only_in(lane, old front) and front.can_advance()
    invariant @scope.has_entries(strips, front, lane, jump)

    spec before = front
    totals = @crossing(strips, jump, lane, proof_only(front.step))
    var entries = [u32(0); tile_height]
    for row in 0..tile_height { entries[row] = min(totals[row], totals[row + 1]) }
    front.entries.lower(lane, entries)
    proof jump_lands(@scope, strips, before, front, lane, jump, totals)
  }

  proof lane_has_no_landing(@scope, strips, front, lane, end, strips.jumps.size)
}

fn Band.take_off(edit self, strips: Strips, strip: Size, lane: Size, front: Front) {
  proved require @is_open(strips) and lane < @used_lanes and strip == front.step + lane - margin
  proved require strip < strips.count() and @scope.has_tops(strips, front.step, front.tops)
  proved require @scope.has_entries(strips, front, lane, strips.jumps.size)
  claim @keeps_crossings(old self, strips)
  claim every jump in 0..strips.jumps.size {
    if strips.jumps[jump].from == strip { @has_crossing(strips, jump, lane) }
  }

  jumps = strips.jumps_from(strip)
  if jumps.is_empty() { return }

  var tile = blank_tile
  @tile(strips, strip, lane, tile_height, front, edit tile)
  for at, jump in jumps {
    invariant @keeps_crossings(old self, strips)
    invariant every i in 0..at { @has_crossing(strips, jumps[i], lane) }

    @crossings[jump][lane] = tile[strips.width(strip) - 1]
  }
}

// The last column of the tile that this jump leaves from, for the step in which it lands.
pub fn Band.crossing(self, strips: Strips, jump: Size, lane: Size, step: ProofOnly<Int>) -> Column {
  proved require @is_open(strips) and jump < strips.jumps.size and lane < @used_lanes
  proved require step == strips.jumps[jump].to + margin - lane and @has_crossed(strips, step)
  spec from = strips.jumps[jump].from
  claim from >= @scope.end
    or @scope.has_column(strips, from, lane, strips.width(from) - 1, result, tile_height)

  proof unfold @has_crossed(strips, step)
  proof if from < @first_strip {
    column_is_outside(@scope, strips, from, lane, strips.width(from) - 1)
  }

  if strips.jumps[jump].from < @first_strip {
    [unreachable; tile_height + 1]
  } else {
    @crossings[jump][lane]
  }
}

// Computes the first `height` rows of one lane's tile by themselves, from what its step started
// from.
pub simd fn Band.tile(
  self,
  strips: Strips,
  strip: Size,
  lane: Size,
  height: Size,
  front: Front,
  edit columns: Tile,
) {
  require height <= tile_height
  spec tiles = Tiles { front, strips, costs: @costs }
  proved require lane < lanes and strip == front.step + lane - margin and strip < strips.count()
  proved require @is_open(strips) and @scope.has_tops(strips, front.step, front.tops)
  proved require @scope.has_entries(strips, front, lane, strips.jumps.size)
  claim strip >= @scope.end or @scope.has_tile(strips, strip, lane, columns, height)

  own = @costs.of_tile(strips.sounds[margin + strip], lane)
  columns[0][0] = front.tops.firsts[lane]
  match front.entries {
    :narrow(narrow) => fill_down(
      own[..height],
      row => narrow.bases[lane] + u32(narrow.rows[row][lane]),
      edit columns[0],
    )
    :wide(wide) => fill_down(own[..height], row => wide[row][lane], edit columns[0])
  }

  prove every row in 0..height + 1 { columns[0][row] == tiles.total(lane, row, 0) } by {
    unfold tiles.total(lane, row, 0)
  }

  for column in 1..strips.width(strip) {
    invariant every done in 0..column {
      every row in 0..height + 1 { columns[done][row] == tiles.total(lane, row, done) }
    }

    prove every row in 0..height + 1 { columns[column - 1][row] <= max_total + max_narrow } by {
      growth(tiles, lane, row, column - 1)
    }

    columns[column][0] = columns[column - 1][0] + u32(front.tops.rises[column - 1][lane])
    fill_across(own[..height], columns[column - 1], edit columns[column])
    proof unfold tiles.total(lane, 0, column - 1)
    prove every row in 0..height + 1 { columns[column][row] == tiles.total(lane, row, column) } by {
      unfold tiles.total(lane, row, column)
    }
  }

  proof if strip < @scope.end { tile_is_right(@scope, tiles, lane, columns, height) }
}

inline fn fill_down(costs: [u8], entry: fn(Size) -> u32, edit column: Column) {
  proved require costs.size <= tile_height
  claim column[0] == (old column)[0]
  claim every row in 1..costs.size + 1 {
    column[row] == min(column[row - 1], entry(row - 1)) + costs[row - 1]
  }

  var total = column[0]
  for row, cost in costs {
    invariant total == column[row] and column[0] == (old column)[0]
    invariant every done in 1..row + 1 {
      column[done] == min(column[done - 1], entry(done - 1)) + costs[done - 1]
    }

    total = min(total, entry(row)) + u32(cost)
    column[row + 1] = total
  }
}

inline fn fill_across(costs: [u8], left: Column, edit column: Column) {
  proved require costs.size <= tile_height
    and every row in 0..costs.size { left[row] <= max_total + max_narrow }
  claim column[0] == (old column)[0]
  claim every row in 1..costs.size + 1 {
    column[row] == min(left[row - 1], left[row]) + costs[row - 1]
  }

  for row, cost in costs { column[row + 1] = min(left[row], left[row + 1]) + u32(cost) }
}

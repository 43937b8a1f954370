// The vector code. It sweeps a band of the table from left to right, along diagonals of tiles.
//
// A tile is `tile_height` frames of one strip. It needs only the tiles above it and to its left, so
// those on a diagonal are computed side by side, one in each lane. At step s the last lane has the
// band's first frames in strip s, and each lane before it is a tile lower and a strip further left.
// Diagonals run off both sides of the table, into strips that no cell of the table depends on.
//
// Totals need 32 bits, but those in one tile are nearly always close together. So each lane counts
// from a base of its own, in 16 bits, and only a step in which that can't be exact uses all 32.
import masks
import ./chroma { Chroma }
import ./costs { Costs, Vector, band_height, tile_height }
import ./strips { Strips, Width, lanes, margin, max_width }

// More than any path costs. Cells outside the table add less than a band's costs to it.
pub const unreachable: u32 = 1 << 31

const max_narrow = 65_535

// No total in a tile is more than a whole cost for each row and column above the one over its first
// cell. So if that one is at most this far above the base, they all fit in 16 bits.
const max_top = max_narrow - (tile_height + max_width - 1) * chroma.whole

// A new base leaves this much room on the side that the totals are moving away from.
const slack = 4000

type Totals = [u32; lanes]

// The totals along a row of the table. Within a strip they never fall, and rise by at most one
// cost. So `firsts` has each strip's first total, and `rises` how much more each further column
// has.
pub data Row { firsts: List<u32>, rises: [List<u8>; max_width - 1] }

pub fn Row.unreachable(size: Size) -> Row {
  Row { firsts: List.filled(size, unreachable), rises: [List.filled(size, u8(0)); max_width - 1] }
}

// The row has to have a margin before its first strip.
pub fn Row.total(self, strips: Strips, column: Size) -> u32 {
  strip = strips.of_column(column)
  var total = @firsts[margin + strip]
  for before in 0..column - strips.starts[strip] { total += u32(@rises[before][margin + strip]) }
  total
}

fn Row.extend(edit self, other: Row, start: Size, end: Size) {
  @firsts.extend(other.firsts[start..end])
  for column in 0..max_width - 1 { @rises[column].extend(other.rises[column][start..end]) }
}

// The part of a row that's just above a diagonal's tiles.
pub type Tops { firsts: Totals, rises: [[u8; lanes]; max_width - 1] }

inline fn Row.tops(self, at: Size) -> Tops {
  var tops = Tops { firsts: [0; lanes], rises: [[0; lanes]; max_width - 1] }
  tops.firsts.copy_from(@firsts[at..][..lanes])
  for column in 0..max_width - 1 { tops.rises[column].copy_from(@rises[column][at..][..lanes]) }
  tops
}

inline fn Row.put(edit self, at: Size, tops: Tops) {
  @firsts[at..][..lanes].copy_from(tops.firsts)
  for column in 0..max_width - 1 { @rises[column][at..][..lanes].copy_from(tops.rises[column]) }
}

// For each row of each lane's tile, the cheapest total with a step into it from the left. A narrow
// one may be cut off at `max_narrow`, since the cell above is then cheaper anyway.
pub type Entries = narrow(Narrow) | wide(Box<Wide>)
type Narrow { bases: Totals, rows: [Vector; tile_height] }
type Wide = [Totals; tile_height]

// The totals in a column of a tile, after the one above it.
pub type Column = [u32; tile_height + 1]

// A sweep that has come as far as `step`. `row` has the totals above the tiles that are under way.
pub type Front { pub readonly step: Size, entries: Entries, row: Row }

// Leaves out the strips before `strip`, and any path through them.
pub fn Front.new(strip: Size) -> Front {
  entries = Entries.wide(Box.of([[unreachable; lanes]; tile_height]))
  Front { step: strip, entries, row: Row.unreachable(margin) }
}

// The band that begins with the frame `top`, which is negative if it reaches above the table.
// `crossings` has the column that each jump leaves from, in each of the lanes that have frames.
pub type Band {
  pub readonly top: Int = 0,
  pub readonly first_strip: Size = 0,
  costs: Costs,
  used_lanes: Size,
  crossings: List<Column>,
}

pub fn Band.new(strips: Strips, frame_count: Size) -> Band {
  used_lanes = min(frame_count.ceil_div(tile_height), lanes)
  crossings = List.filled(strips.jumps.size * used_lanes, [u32(0); tile_height + 1])
  Band { costs: Costs.new(strips.palette), used_lanes, crossings }
}

// Moves to another band, of which only the strips `first..end` will be swept.
pub fn Band.open(edit self, frames: [Chroma], top: Int, strips: Strips, first: Size, end: Size) {
  var is_wanted = List.filled(strips.palette.size, end - first == strips.count())
  if end - first < strips.count() {
    for sound in strips.sounds[margin + first..margin + end] { is_wanted[sound] = true }
  }

  @costs.compare(frames[max(top, 0)..top + band_height], strips.palette, is_wanted)
  (@top, @first_strip) = (top, first)
}

// Sweeps the whole band. Both rows have a margin at each end.
pub fn Band.last_row(edit self, strips: Strips, above: Row) -> Row {
  var front = Front.new(0)
  var row = front.sweep(strips, edit self, above, strips.count() + margin, (_, _) => {})

  // With a total like its neighbor's, the margin won't make the next band's last steps wide.
  end = margin + strips.count()
  row.firsts[end..].fill(row.firsts[end - 1])
  row
}

// Takes the steps up to `end`, and passes `visit` what each one starts from. Returns the band's
// last row, from `margin` strips before the first step.
pub simd fn Front.sweep(
  edit self,
  strips: Strips,
  edit band: Band,
  above: Row,
  end: Size,
  visit: fn(Entries, Tops),
) -> Row {
  var row = copy @row
  row.extend(above, margin + @step, margin + end)
  for step in @step..end {
    tops = row.tops(step - @step)
    if not (@entries is :narrow(narrow) and narrow.holds(tops.firsts)) {
      @entries.rebase(tops.firsts)
    }

    has_jump = strips.has_jump[step..][..lanes]
    jumping = masks.bitmask_x32(lane => has_jump[lane])
    if jumping != 0 or step < lanes { band.cross(strips, step, jumping, tops, edit @entries) }
    visit(@entries, tops)

    (sounds, widths) = (strips.sounds[step..][..lanes], strips.widths[step..][..lanes])
    bottoms = match edit @entries {
      :narrow(narrow) => fill_narrow(band.costs, sounds, widths, tops, edit narrow)
      :wide(wide) => fill_wide(band.costs, sounds, widths, tops, edit wide)
    }

    row.put(step - @step, bottoms)
  }

  @row = Row.unreachable(0)
  @row.extend(row, end - @step, end - @step + margin)
  @step = end
  row
}

// Computes a diagonal's tiles, and leaves the entries into the next one's. After a strip's first
// column, the cell above is never cheaper than the one to its left, so it needn't be looked at.
inline fn fill_narrow(
  costs: Costs,
  sounds: [u32],
  widths: [Width],
  tops: Tops,
  edit narrow: Narrow,
) -> Tops {
  require sounds.size == lanes, widths.size == lanes

  // Nothing here wraps: see `max_top`.
  var above: [Vector; max_width] = [[0; lanes]; max_width]
  for k in 0..lanes { above[0][k] = u16.wrap(tops.firsts[k] -% narrow.bases[k]) }
  for column in 1..max_width {
    for k in 0..lanes {
      above[column][k] = above[column - 1][k] +% u16(tops.rises[column - 1][k])
    }
  }

  var width: Vector = [0; lanes]
  for k in 0..lanes { width[k] = widths[k] }

  costs.each_row(sounds, (row, cost) => {
    var entry = narrow.rows[row]
    for k in 0..lanes { entry[k] = min(entry[k], above[0][k]) }
    for column in 0..max_width {
      for k in 0..lanes {
        total = entry[k] +% cost[k]
        entry[k] = if column == 0 or width[k] > u16(column) {
          min(total, above[column][k])
        } else {
          entry[k]
        }

        above[column][k] = total
      }
    }

    narrow.rows[row] = entry
  })

  var bottoms = tops
  for k in 0..lanes { bottoms.firsts[k] = narrow.bases[k] +% u32(above[0][k]) }
  for column in 1..max_width {
    for k in 0..lanes {
      bottoms.rises[column - 1][k] = u8.wrap(above[column][k] -% above[column - 1][k])
    }
  }

  bottoms
}

// The same in 32 bits.
simd fn fill_wide(
  costs: Costs,
  sounds: [u32],
  widths: [Width],
  tops: Tops,
  edit wide: Wide,
) -> Tops {
  require sounds.size == lanes, widths.size == lanes

  // Nothing here wraps: see `unreachable`.
  var above: [Totals; max_width] = [tops.firsts; max_width]
  for column in 1..max_width {
    for k in 0..lanes {
      above[column][k] = above[column - 1][k] +% u32(tops.rises[column - 1][k])
    }
  }

  var width: Totals = [0; lanes], rows: [Vector; tile_height] = [[0; lanes]; tile_height]
  for k in 0..lanes { width[k] = widths[k] }
  costs.each_row(sounds, (row, cost) => { rows[row] = cost })

  for row, cost in rows {
    var entry = wide[row]
    for k in 0..lanes { entry[k] = min(entry[k], above[0][k]) }
    for column in 0..max_width {
      for k in 0..lanes {
        total = entry[k] +% u32(cost[k])
        entry[k] = if column == 0 or width[k] > u32(column) {
          min(total, above[column][k])
        } else {
          entry[k]
        }

        above[column][k] = total
      }
    }

    wide[row] = entry
  }

  var bottoms = Tops { ..tops, firsts: above[0] }
  for column in 1..max_width {
    for k in 0..lanes {
      bottoms.rises[column - 1][k] = u8.wrap(above[column][k] -% above[column - 1][k])
    }
  }

  bottoms
}

// Whether tiles below these totals can be computed from the present bases.
inline fn Narrow.holds(self, tops: Totals) -> Bool {
  // A total below its base wraps around to a large number.
  var highest: u32 = 0
  for k in 0..lanes { highest = max(highest, tops[k] -% @bases[k]) }
  highest <= max_top
}

// Makes the entries narrow, with bases that hold these tops. If some entry is too far below its
// top for that, makes them wide.
simd fn Entries.rebase(edit self, tops: Totals) {
  var lowest = tops, is_falling = true
  match self {
    :narrow(narrow) => {
      var least: Vector = [max_narrow; lanes]
      for row in narrow.rows {
        for k in 0..lanes { least[k] = min(least[k], row[k]) }
      }

      for k in 0..lanes { lowest[k] = min(lowest[k], narrow.bases[k] + u32(least[k])) }
      is_falling = masks.bitmask_x32(k => tops[k] < narrow.bases[k]) != 0
    }
    :wide(wide) => for row in wide {
      for k in 0..lanes { lowest[k] = min(lowest[k], row[k]) }
    }
  }

  if masks.bitmask_x32(k => tops[k].saturating_sub(max_top) > lowest[k]) != 0 { return @widen() }

  depth: u32 = if is_falling { max_top - slack } else { slack }
  var bases = copy lowest
  for k in 0..lanes { bases[k] = min(bases[k], tops[k].saturating_sub(depth)) }
  match edit self {
    :narrow(narrow) => narrow.move_to(bases)
    :wide(wide) => self = :narrow(narrowed(wide, bases))
  }
}

// No entry may be below its new base.
inline fn Narrow.move_to(edit self, bases: Totals) {
  var up: Vector = [0; lanes], down: Vector = [0; lanes]
  for k in 0..lanes { up[k] = distance_above(bases[k], @bases[k]) }
  for k in 0..lanes { down[k] = distance_above(@bases[k], bases[k]) }
  for edit row in @rows {
    for k in 0..lanes {
      row[k] = row[k].saturating_sub(up[k]).saturating_add(down[k])
    }
  }

  @bases = bases
}

inline fn narrowed(wide: Wide, bases: Totals) -> Narrow {
  var narrow = Narrow { bases, rows: [[0; lanes]; tile_height] }
  for row in 0..tile_height {
    for k in 0..lanes { narrow.rows[row][k] = distance_above(wide[row][k], bases[k]) }
  }

  narrow
}

inline fn distance_above(total: u32, base: u32) -> u16 {
  u16(min(total.saturating_sub(base), max_narrow))
}

simd fn Entries.widen(edit self) {
  :narrow(narrow) = self else return
  var wide = Box.of([narrow.bases; tile_height])
  for row in 0..tile_height {
    for k in 0..lanes { wide[row][k] += u32(narrow.rows[row][k]) }
  }

  self = :wide(wide)
}

fn Entries.get(self, lane: Size, row: Size) -> u32 {
  match self {
    :narrow(narrow) => narrow.bases[lane] + u32(narrow.rows[row][lane])
    :wide(wide) => wide[row][lane]
  }
}

// Adds another way into a cell.
fn Entries.lower(edit self, lane: Size, row: Size, total: u32) {
  if self is :narrow(narrow) and total < narrow.bases[lane] { @widen() }
  match edit self {
    :narrow(narrow) => {
      narrow.rows[row][lane] =
        min(narrow.rows[row][lane], distance_above(total, narrow.bases[lane]))
    }
    :wide(wide) => wide[row][lane] = min(wide[row][lane], total)
  }
}

// Lets paths start, land and take off in this step's tiles. `jumping` has a bit for each lane whose
// strip has a jump.
fn Band.cross(
  edit self,
  strips: Strips,
  step: Size,
  jumping: u32,
  tops: Tops,
  edit entries: Entries,
) {
  // A path starts for nothing, just outside the first cell.
  if @top <= 0 and step == -@top / tile_height {
    entries.lower(margin - step, -@top % tile_height, 0)
  }

  var rest = u64(jumping)
  while masks.first_set_bit(rest) < @used_lanes {
    lane = masks.first_set_bit(rest)
    rest = masks.clear_first_set_bit(rest)
    strip = step + lane - margin
    @each_landing(strips, strip, lane, (_, totals) => {
      for row in 0..tile_height { entries.lower(lane, row, min(totals[row], totals[row + 1])) }
    })

    for jump in strips.jumps_from(strip) {
      @crossings[jump * @used_lanes + lane] = @last_column(strips, strip, lane, entries, tops)
    }
  }
}

// Calls `visit` with each strip that has a jump to this one, and the last column of its tile.
pub fn Band.each_landing(self, strips: Strips, strip: Size, lane: Size, visit: fn(Size, Column)) {
  (first, end) = strips.jumps_to(strip)
  for jump in first..end {
    from = strips.jumps[jump].from
    if from >= @first_strip { visit(from, @crossings[jump * @used_lanes + lane]) }
  }
}

// Computes one lane's tile by itself, from what its step started from, and returns its columns.
pub fn Band.tile(
  self,
  strips: Strips,
  strip: Size,
  lane: Size,
  entries: Entries,
  tops: Tops,
) -> [Column; max_width] {
  own = @costs.of_tile(strips.sounds[margin + strip], lane)
  var columns: [Column; max_width] = [[0; tile_height + 1]; max_width]
  var total = tops.firsts[lane]
  columns[0][0] = total
  for row, cost in own {
    total = min(total, entries.get(lane, row)) + u32(cost)
    columns[0][row + 1] = total
  }

  for column in 1..strips.width(strip) {
    left = columns[column - 1]
    columns[column][0] = left[0] + u32(tops.rises[column - 1][lane])
    for row, cost in own {
      columns[column][row + 1] = min(left[row], left[row + 1]) + u32(cost)
    }
  }

  columns
}

pub fn Band.last_column(
  self,
  strips: Strips,
  strip: Size,
  lane: Size,
  entries: Entries,
  tops: Tops,
) -> Column {
  @tile(strips, strip, lane, entries, tops)[strips.width(strip) - 1]
}

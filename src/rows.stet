// The totals along a row of the table, which are kept between one band and the next.
import ./optimum { best, unreachable }
import ./strips { Strips, ends_of, in_order }

// Within a strip, totals never fall, and rise by at most one
// cost. So `firsts` has each strip's first total, and `rises` what each further column adds, for as
// many columns as the widest strip has.
pub data GridRow { firsts: List<u32>, rises: List<u8> }

pub spec fn GridRow.has_strip(self, strips: Strips, frame: Int, strip: Int) -> Bool {
  require 0 <= strip < strips.count()

  start = strips.starts[strip]
  @firsts.get(strip) is some(first)
    and first == best(strips.grid, frame, start)
    and first <= unreachable
    and every column in 1..strips.width(strip) {
      @rises.get(strip * (strips.widest - 1) + column - 1) is some(rise)
        and rise
          == best(strips.grid, frame, start + column) - best(strips.grid, frame, start + column - 1)
    }
}

// The strips before `end` have the cheapest paths' totals in this frame.
pub spec fn GridRow.is_right(self, strips: Strips, frame: Int, end: Int) -> Bool {
  opaque
  end <= @firsts.size <= strips.count()
    and @rises.size == strips.count() * (strips.widest - 1)
    and every strip in 0..end { @has_strip(strips, frame, strip) }
}

pub spec fn GridRow.is_at(self, strips: Strips, frame: Int) -> Bool {
  @firsts.size <= strips.count() and @is_right(strips, frame, @firsts.size)
}

pub proof fn strip_of_row(row: GridRow, strips: Strips, frame: Int, end: Int, strip: Int) {
  require row.is_right(strips, frame, end), 0 <= strip < min(end, strips.count())
  claim row.has_strip(strips, frame, strip)
  claim row.rises.size == strips.count() * (strips.widest - 1)
}

// One that has no room for any totals.
pub fn GridRow.empty() -> GridRow { GridRow { firsts: [], rises: [] } }

// A row above the table.
pub fn GridRow.unreachable(strips: Strips) -> GridRow {
  claim result.firsts.size == strips.count()
    and result.rises.size == strips.count() * (strips.widest - 1)
  claim (every first in result.firsts { first == unreachable })
    and every rise in result.rises { rise == 0 }

  rises = List.filled(strips.count() * (strips.widest - 1), u8(0))
  GridRow { firsts: List.filled(strips.count(), unreachable), rises }
}

// Whether this is the row of some frame, as far as this column.
pub spec fn GridRow.reaches(self, strips: Strips, frame: Int, column: Int) -> Bool {
  @is_at(strips, frame) and column < strips.starts[@firsts.size]
}

pub fn GridRow.total(self, strips: Strips, frame: ProofOnly<Int>, column: Size) -> u32 {
  proved require @reaches(strips, frame, column) and 0 <= frame < strips.grid.frames.size
  claim result == best(strips.grid, frame, column)

  strip = strips.of_column(column)
  proof strip_of_row(self, strips, frame, @firsts.size, strip)
  var total = @firsts[strip]
  for at in 1..column - strips.starts[strip] + 1 {
    total += u32(@rises[strip * (strips.widest - 1) + at - 1])
  }

  total
}

// Sets one strip's totals. Given those before it, the row is then right as far as the next.
pub inline fn GridRow.set(edit self, widest: Int, strip: Size, first: u32, rises: [u16; 3]) {
  proved require widest == 2 or widest == 4
  claim @firsts == (old @firsts).with_item_at(strip, first) and @rises.size == old @rises.size
  claim every at in 0..strip * (widest - 1) { @rises.get(at) == (old @rises).get(at) }
  claim every column in 0..widest - 1 { @rises[strip * (widest - 1) + column] == rises[column] }

  @firsts[strip] = first
  for column in 0..widest - 1 { @rises[strip * (widest - 1) + column] = u8(rises[column]) }
}

// Neighbors' totals are nearly always close, so `changes` has what each adds to the one before,
// plus `no_change`. One that doesn't fit is `far` there, and is next in `far_totals`.
pub type PackedRow {
  changes: List<u16>,
  far_totals: List<u32>,
  pub readonly rises: List<u8>,
  pub readonly firsts: ProofOnly<List<u32>>,
}
  claim @changes.size == @firsts.size and @far_totals.size == far_count(@changes, @changes.size)
  claim every strip, change in @changes {
    if change == far {
      @far_totals.get(far_count(@changes, strip)) == @firsts[strip]
    } else {
      strip > 0 and @firsts[strip] == changed(@firsts[strip - 1], change)
    }
  }

// Wraps around, as the difference that was packed did.
inline fn changed(total: u32, change: u16) -> u32 { (total +% u32(change)) -% no_change }

// How many of the changes before `end` are far.
spec fn far_count(changes: [u16], end: Int) -> Int {
  claim result >= 0

  if end <= 0 or end > changes.size { return 0 }
  far_count(changes, end - 1) + if changes[end - 1] == far { 1 } else { 0 }
}

const no_change = 32_767
const far = 65_535

pub simd fn PackedRow.of(take row: GridRow) -> PackedRow {
  claim result.firsts == row.firsts and result.rises == row.rises

  var changes = List.filled(row.firsts.size, u16(far)), far_totals = List<u32>()
  for strip in 1..row.firsts.size {
    // One that's too far below wraps around, to be too far above.
    changes[strip] = u16(min((row.firsts[strip] +% no_change) -% row.firsts[strip - 1], far))
  }

  var at = 0
  while changes[at..].find_where(change => change == far) is some(distance) {
    invariant 0 <= at <= changes.size and far_totals.size == far_count(changes, at)
    invariant every i in 0..at {
      if changes[i] == far { far_totals.get(far_count(changes, i)) == row.firsts[i] }
    }

    far_totals.push(row.firsts[at + distance])
    at += distance + 1
  }

  PackedRow { changes, far_totals, firsts: proof_only(row.firsts), rises: row.rises }
}

// Returns the row of the first `count` strips.
pub fn PackedRow.unpack(take self, count: Size) -> GridRow {
  require count <= @changes.size
  claim result.firsts == @firsts[..count] and result.rises == @rises

  var firsts = List.filled(count, u32(0)), total = u32(0), next_far = 0
  for strip, change in @changes[..count] {
    invariant next_far == far_count(@changes, strip) and (strip == 0 or total == @firsts[strip - 1])

    if change == far {
      (total, next_far) = (@far_totals[next_far], next_far + 1)
    } else {
      total = changed(total, change)
    }

    firsts[strip] = total
  }

  GridRow { firsts, rises: @rises }
}

// The totals along a row of the table, which are kept between one band and the next.
import ./optimum { unreachable }
import ./strips { Strips }

// Within a strip, totals never fall, and rise by at most one
// cost. So `firsts` has each strip's first total, and `rises` what each further column adds, for as
// many columns as the widest strip has.
pub data Row { firsts: List<u32>, rises: List<u8> }

// One that has no room for any totals.
pub fn Row.empty() -> Row { Row { firsts: [], rises: [] } }

pub fn Row.unreachable(strips: Strips) -> Row {
  rises = List.filled(strips.count() * (strips.widest - 1), u8(0))
  Row { firsts: List.filled(strips.count(), unreachable), rises }
}

pub fn Row.total(self, strips: Strips, column: Size) -> u32 {
  strip = strips.of_column(column)
  var total = @firsts[strip]
  for rise in @rises[strip * (strips.widest - 1)..][..column - strips.starts[strip]] {
    total += u32(rise)
  }

  total
}

// Neighbors' totals are nearly always close, so `changes` has what each adds to the one before,
// plus `no_change`. One that doesn't fit is `far` there, and is next in `far_totals`.
pub type PackedRow { changes: List<u16>, far_totals: List<u32>, rises: List<u8> }

const no_change = 32_767
const far = 65_535

pub simd fn PackedRow.of(take row: Row) -> PackedRow {
  var changes = List.filled(row.firsts.size, u16(far)), far_totals = List<u32>()
  for strip in 1..row.firsts.size {
    // One that's too far below wraps around, to be too far above.
    changes[strip] = u16(min((row.firsts[strip] +% no_change) -% row.firsts[strip - 1], far))
  }

  var at = 0
  while changes[at..].find_where(change => change == far) is some(distance) {
    far_totals.push(row.firsts[at + distance])
    at += distance + 1
  }

  PackedRow { changes, far_totals, rises: row.rises }
}

// Returns the row of the first `count` strips.
pub fn PackedRow.unpack(take self, count: Size) -> Row {
  var firsts = List.filled(count, u32(0)), total = 0, far_count = 0
  for strip, change in @changes[..count] {
    if change == far {
      (total, far_count) = (@far_totals[far_count], far_count + 1)
    } else {
      total += Int(change) - no_change
    }

    firsts[strip] = u32(total)
  }

  Row { firsts, rises: @rises }
}

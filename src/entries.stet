// Keeps a front's entries in 16 bits for as long as that's exact.
part of diagonals

// Whether tiles below these totals can be computed from the present bases.
inline fn Narrow.holds(self, tops: Totals) -> Bool {
  claim result == are_near(@bases, tops)

  // A total below its base wraps around to a large number.
  is_none(k => tops[k] -% @bases[k] > max_top)
}

inline fn is_in_reach(tops: Totals, entries: Totals) -> Bool {
  claim result == every k in 0..lanes { tops[k] <= entries[k] + max_top }

  is_none(k => tops[k].saturating_sub(max_top) > entries[k])
}

inline fn is_none(is_set: fn(masks.Lane32) -> Bool) -> Bool {
  claim result == every k in 0..lanes { not is_set(k) }

  masks.bitmask_x32(is_set) == 0
}

// The highest bases that no entry is below, and that are at least `depth` below the tops.
inline fn bases_under(tops: Totals, lowest: Totals, depth: u32) -> Totals {
  claim every k in 0..lanes { result[k] == min(lowest[k], max(tops[k] - depth, 0)) }

  var bases: Totals = [0; lanes]
  for k in 0..lanes { bases[k] = min(lowest[k], tops[k].saturating_sub(depth)) }
  bases
}

// Moves the bases so that they hold these tops. Returns false if some entry is too low for that.
inline fn Narrow.rebase(edit self, tops: Totals) -> Bool {
  proved require every top in tops { top <= max_total }
  claim if result {
    are_near(@bases, tops) and @stands_for(:narrow(old self), tops)
  } else {
    self == old self
  }

  // Bases that only go down stay below every entry.
  var lowest = copy @bases
  if not is_in_reach(tops, lowest) {
    lowest = @lowest()
    if not is_in_reach(tops, lowest) { return false }
  }

  is_falling = masks.bitmask_x32(k => tops[k] < @bases[k]) != 0
  @move_to(bases_under(tops, lowest, if is_falling { falling_depth } else { 0 }))
  true
}

inline fn Narrow.lowest(self) -> Totals {
  claim every k in 0..lanes {
    every row in 0..tile_height { result[k] <= @total(k, row) }
  }

  var least: Vector = [max_narrow; lanes]
  for at, row in @rows {
    invariant every k in 0..lanes {
      every done in 0..at { least[k] <= @rows[done][k] }
    }

    for k in 0..lanes { least[k] = min(least[k], row[k]) }
  }

  var lowest = copy @bases
  for k in 0..lanes { lowest[k] += u32(least[k]) }
  lowest
}

// Makes the entries narrow if they can be, with bases that hold these tops.
simd fn Entries.fit(edit self, tops: Totals) {
  proved require every top in tops { top <= max_total }
  claim @suit(tops) and @stand_for(old self, tops)

  match edit self {
    :narrow(narrow) => if not narrow.holds(tops) and not narrow.rebase(tops) { @widen() }
    :wide(wide) => {
      // Entries rise slowly from row to row, so the last row usually shows if one is too low.
      var lowest = copy wide[tile_height - 1]
      if not is_in_reach(tops, lowest) { return }
      for at, row in wide {
        invariant every k in 0..lanes {
          every done in 0..at { lowest[k] <= wide[done][k] }
        }

        for k in 0..lanes { lowest[k] = min(lowest[k], row[k]) }
      }

      if is_in_reach(tops, lowest) {
        self = :narrow(narrowed(wide, bases_under(tops, lowest, falling_depth)))
      }
    }
  }
}

inline fn Narrow.move_to(edit self, bases: Totals) {
  proved require every k in 0..lanes {
    bases[k] <= max_total and every row in 0..tile_height { bases[k] <= @total(k, row) }
  }

  claim @bases == bases and every k in 0..lanes {
    every row in 0..tile_height {
      @total(k, row) == min((old self).total(k, row), bases[k] + max_narrow)
    }
  }

  var up: Vector = [0; lanes], down: Vector = [0; lanes]
  for k in 0..lanes { up[k] = distance_above(bases[k], @bases[k]) }
  for k in 0..lanes { down[k] = distance_above(@bases[k], bases[k]) }
  for at, edit row in @rows {
    invariant every k in 0..lanes {
      every other in 0..tile_height {
        @rows[other][k]
          == if other < at {
            min((old self).total(k, other) - bases[k], max_narrow)
          } else {
            (old @rows)[other][k]
          }
      }
    }

    for k in 0..lanes {
      row[k] = row[k].saturating_sub(up[k]).saturating_add(down[k])
    }
  }

  @bases = bases
}

inline fn narrowed(wide: Wide, bases: Totals) -> Narrow {
  proved require every base in bases { base <= max_total }
  claim result.bases == bases and every k in 0..lanes {
    every row in 0..tile_height {
      result.rows[row][k] == distance_above(wide[row][k], bases[k])
    }
  }

  var narrow = Narrow { bases, rows: List.filled(tile_height, [u16(0); lanes]) }
  for row in 0..tile_height {
    for k in 0..lanes { narrow.rows[row][k] = distance_above(wide[row][k], bases[k]) }
  }

  narrow
}

inline fn distance_above(total: u32, base: u32) -> u16 {
  u16(min(total.saturating_sub(base), max_narrow))
}

simd fn Entries.widen(edit self) {
  claim self is :wide(_) and every k in 0..lanes {
    every row in 0..tile_height { @total(k, row) == (old self).total(k, row) }
  }

  :narrow(narrow) = self else return
  var wide = List.filled(tile_height, narrow.bases)
  for row in 0..tile_height {
    invariant wide.size == tile_height and every k in 0..lanes {
      every other in 0..tile_height {
        wide[other][k] == if other < row { narrow.total(k, other) } else { narrow.bases[k] }
      }
    }

    for k in 0..lanes { wide[row][k] += u32(narrow.rows[row][k]) }
  }

  self = :wide(wide)
}

// Adds another way into each row of a lane's tile.
simd fn Entries.lower(edit self, lane: Size, totals: [u32; tile_height]) {
  require lane < lanes
  claim every tops: Totals {
    if (old self).suit(tops) { @suit(tops) }
  }

  claim every k in 0..lanes {
    every row in 0..tile_height {
      @total(k, row)
        == if k == lane {
          min((old self).total(k, row), totals[row])
        } else {
          (old self).total(k, row)
        }
    }
  }

  var lowest = totals[0]
  for at, total in totals {
    invariant every done in 0..at { lowest <= totals[done] }

    lowest = min(lowest, total)
  }

  if self is :narrow(narrow) and lowest < narrow.bases[lane] { @widen() }
  match edit self {
    :narrow(narrow) => {
      var distances = [u16(0); tile_height]
      for row, total in totals { distances[row] = distance_above(total, narrow.bases[lane]) }
      for row, edit entries in narrow.rows { entries[lane] = min(entries[lane], distances[row]) }
    }
    :wide(wide) => for row, edit entries in wide { entries[lane] = min(entries[lane], totals[row]) }
  }
}

// What a step's tiles hold, in exact numbers, given what the step starts from. The code for 16
// bits, for 32 bits and for one lane is each proved to compute this, so none of their sums wraps.
part of diagonals

// The most that a total can grow by in one column of a tile.
const max_tile_cost = tile_height * chroma.whole

// Totals outside the table start from `unreachable`, and grow by at most a band's costs.
const max_total = Int(unreachable) + lanes * max_tile_cost

spec fn Edge.total(self, lane: Int, column: Int) -> Int {
  require 0 <= lane < lanes

  @firsts[lane]
    + (if column > 0 { @rises[0][lane] } else { 0 })
    + (if column > 1 { @rises[1][lane] } else { 0 })
    + if column > 2 { @rises[2][lane] } else { 0 }
}

// `depth` is 0 for the edge above a step's tiles, and 1 for the one below.
spec fn Edge.is_bounded(self, depth: Int) -> Bool {
  every lane in 0..lanes {
    @firsts[lane] <= unreachable + (margin - lane + depth) * max_tile_cost
      and every column in 0..max_width - 1 { @rises[column][lane] <= chroma.whole }
  }
}

spec fn Narrow.total(self, lane: Int, row: Int) -> Int {
  require 0 <= lane < lanes, 0 <= row < tile_height

  Int(@bases[lane]) + @rows[row][lane]
}

spec fn Entries.total(self, lane: Int, row: Int) -> Int {
  require 0 <= lane < lanes, 0 <= row < tile_height

  match self {
    :narrow(narrow) => narrow.total(lane, row)
    :wide(wide) => wide[row][lane]
  }
}

spec fn are_near(bases: Totals, tops: Totals) -> Bool {
  every lane in 0..lanes { bases[lane] <= tops[lane] <= bases[lane] + max_top }
}

spec fn Entries.suit(self, tops: Totals) -> Bool {
  if self is :narrow(narrow) { are_near(narrow.bases, tops) } else { true }
}

// No cell above an entry is as dear as this, so it makes no difference by how much one exceeds it.
spec fn clipped(entry: Int, top: Int) -> Int { min(entry, top + max_tile_cost) }

spec fn Narrow.stands_for(self, entries: Entries, tops: Totals) -> Bool {
  every lane in 0..lanes {
    every row in 0..tile_height {
      clipped(@total(lane, row), tops[lane]) == clipped(entries.total(lane, row), tops[lane])
    }
  }
}

spec fn Entries.stand_for(self, entries: Entries, tops: Totals) -> Bool {
  every lane in 0..lanes {
    every row in 0..tile_height {
      clipped(@total(lane, row), tops[lane]) == clipped(entries.total(lane, row), tops[lane])
    }
  }
}

// All that a step's tiles are computed from.
spec data Tiles { front: Front, strips: Strips, costs: Costs }

spec fn Tiles.width(self, lane: Int) -> Int {
  claim 1 <= result <= @strips.widest

  Int(@strips.widths.get(@front.step + lane) else 1)
}

spec fn Tiles.cost(self, lane: Int, row: Int) -> Int {
  @costs.at(@strips.sounds.get(@front.step + lane) else 0, lane, row)
}

// A total in one lane's tile, in which row 0 is the one above it. After the first column, the cell
// above is never cheaper than the one to its left, so it's left out.
spec fn Tiles.total(self, lane: Int, row: Int, column: Int) -> Int {
  opaque

  require 0 <= lane < lanes, 0 <= row <= tile_height, 0 <= column
  decreases row + column
  claim result >= 0

  if row == 0 { return @front.tops.total(lane, column) }
  @cost(lane, row - 1)
    + if column == 0 {
      min(@total(lane, row - 1, 0), @front.entries.total(lane, row - 1))
    } else {
      min(@total(lane, row - 1, column - 1), @total(lane, row, column - 1))
    }
}

// What a row of the tile leaves for the next strip.
spec fn Tiles.exit(self, lane: Int, row: Int) -> Int {
  require 0 <= lane < lanes, 0 <= row < tile_height

  min(@total(lane, row, @width(lane) - 1), @total(lane, row + 1, @width(lane) - 1))
}

// What the vector code has in a column. Those past the strip's width repeat the first of them.
spec fn Tiles.padded(self, lane: Int, row: Int, column: Int) -> Int {
  require 0 <= lane < lanes, 0 <= row <= tile_height, 0 <= column

  @total(lane, row, if row == 0 { column } else { min(column, @width(lane)) })
}

// This edge is below the tiles, and these are the entries into the next step's.
spec fn Tiles.lead_to(self, bottoms: Edge, entries: Entries) -> Bool {
  opaque
  bottoms.is_bounded(1) and every lane in 0..lanes {
    (every column in 0..@width(lane) {
      bottoms.total(lane, column) == @total(lane, tile_height, column)
    }) and every row in 0..tile_height { entries.total(lane, row) == @exit(lane, row) }
  }
}

// Each step down or to the right adds at most a whole cost, and none to the right takes any off.
proof fn growth(tiles: Tiles, lane: Int, row: Int, column: Int) {
  require 0 <= lane < lanes, 0 <= row <= tile_height, 0 <= column, tiles.front.tops.is_bounded(0)
  decreases row + column

  spec total = tiles.total(lane, row, column)
  claim total <= tiles.front.tops.firsts[lane] + (row + column) * chroma.whole
  claim if row > 0 {
    total <= tiles.total(lane, row - 1, column) + tiles.cost(lane, row - 1)
  }

  claim if column > 0 {
    0 <= total - tiles.total(lane, row, column - 1) <= chroma.whole
  }

  if row > 0 { growth(tiles, lane, row - 1, column) }
  if column > 0 { growth(tiles, lane, row, column - 1) }
}

// The cheapest way into a cell, as the vector code carries it along a row.
spec fn Tiles.carried(self, lane: Int, row: Int, column: Int) -> Int {
  require 0 <= lane < lanes, 0 <= row < tile_height, 0 <= column

  if column == 0 {
    return min(@total(lane, row, 0), @front.entries.total(lane, row))
  }

  left = min(column, @width(lane)) - 1
  min(@total(lane, row, left), @total(lane, row + 1, left))
}

spec fn Tiles.follow_the_rule(self, lane: Int, row: Int, column: Int) -> Bool {
  require 0 <= lane < lanes, 0 <= row < tile_height, 0 <= column

  total = @padded(lane, row + 1, column)
  total == @carried(lane, row, column) + @cost(lane, row)
    and total <= @front.tops.firsts[lane] + max_narrow - max_top
}

proof fn cell_of_tile(tiles: Tiles, lane: Int, row: Int, column: Int) {
  require 0 <= lane < lanes, 0 <= row < tile_height, 0 <= column < max_width
  require tiles.front.tops.is_bounded(0)
  claim tiles.follow_the_rule(lane, row, column)

  growth(tiles, lane, row + 1, min(column, tiles.width(lane)))
}

// The rows before this one are done, and `above` has the last of them.
spec fn Tiles.have_reached<widest>(
  self,
  row: Int,
  narrow: Narrow,
  above: [Vector; widest],
) -> Bool {
  require 0 <= row <= tile_height

  @have_exits(row, :narrow(narrow)) and every lane in 0..lanes {
    every column in 0..widest {
      narrow.bases[lane] + above[column][lane] == @padded(lane, row, column)
    }
  }
}

spec fn Tiles.have_reached_wide<widest>(
  self,
  row: Int,
  wide: Wide,
  above: [Totals; widest],
) -> Bool {
  require 0 <= row <= tile_height

  @have_exits(row, :wide(wide)) and every lane in 0..lanes {
    every column in 0..widest { above[column][lane] == @padded(lane, row, column) }
  }
}

spec fn Tiles.have_exits(self, end: Int, entries: Entries) -> Bool {
  every lane in 0..lanes {
    every row in 0..tile_height {
      entries.total(lane, row)
        == if row < end { @exit(lane, row) } else { @front.entries.total(lane, row) }
    }
  }
}

spec fn Tiles.have_bottoms(self, bottoms: Edge, columns: Int) -> Bool {
  every lane in 0..lanes {
    every column in 0..columns {
      bottoms.total(lane, column) == @padded(lane, tile_height, column)
    }
  }
}

// The tile's last row can be kept as an `Edge`.
spec fn Tiles.end_well(self, lane: Int) -> Bool {
  require 0 <= lane < lanes

  @total(lane, tile_height, 0) <= @front.tops.firsts[lane] + max_tile_cost
    and every column in 1..max_width {
      0
        <= @padded(lane, tile_height, column) - @padded(lane, tile_height, column - 1)
        <= chroma.whole
    }
}

proof fn bottom_of_tile(tiles: Tiles, lane: Int) {
  require 0 <= lane < lanes, tiles.front.tops.is_bounded(0)
  claim tiles.end_well(lane)

  growth(tiles, lane, tile_height, 0)
}

proof fn add_rises(tiles: Tiles, before: Edge, after: Edge, column: Int) {
  require 1 <= column < max_width, before.is_bounded(1), tiles.have_bottoms(before, column)
  require tiles.front.tops.is_bounded(0), after.firsts == before.firsts
  require every other in 0..max_width - 1 {
    other == column - 1 or after.rises[other] == before.rises[other]
  }

  require every lane in 0..lanes {
    after.rises[column - 1][lane]
      == tiles.padded(lane, tile_height, column) - tiles.padded(lane, tile_height, column - 1)
  }

  claim after.is_bounded(1) and tiles.have_bottoms(after, column + 1)
}

// Computes one step's tiles: in 16 bits, in 32, or for one lane by itself.
part of diagonals

// Computes a diagonal's tiles, and leaves the entries into the next one's.
inline fn fill_narrow<widest>(
  strips: Strips,
  costs: Costs,
  step: Size,
  tops: Edge,
  edit narrow: Narrow,
) -> Edge {
  spec tiles = Tiles { front: Front { step, entries: :narrow(old narrow), tops }, strips, costs }
  proved require widest == strips.widest and step < strips.count() + margin
  proved require costs.sound_count() == strips.palette.size
  proved require tops.is_bounded(0) and are_near(narrow.bases, tops.firsts)
  claim tiles.lead_to(result, :narrow(narrow))

  (sounds, widths) = (strips.sounds[step..][..lanes], strips.widths[step..][..lanes])
  model: ProofOnly<Tiles> = proof_only(tiles)
  var above = narrow_tops<widest>(tops, narrow.bases)

  var width: Vector = [0; lanes]
  for k in 0..lanes { width[k] = widths[k] }

  costs.each_row(sounds, (row, cost) => {
    // Each base plus its 16 bits is the exact total.
    invariant 0 <= row <= tile_height and tiles.have_reached<widest>(row, narrow, above)

    narrow_row<widest>(model, row, cost, width, edit narrow, edit above)
  })

  narrow_bottoms<widest>(model, tops, narrow, above)
}

inline fn narrow_tops<widest>(tops: Edge, bases: Totals) -> [Vector; widest] {
  proved require 1 <= widest <= max_width and tops.is_bounded(0) and are_near(bases, tops.firsts)
  claim every k in 0..lanes {
    every column in 0..widest { bases[k] + result[column][k] == tops.total(k, column) }
  }

  var above: [Vector; widest] = [[0; lanes]; widest]
  for k in 0..lanes { above[0][k] = u16.wrap(tops.firsts[k] -% bases[k]) }
  for column in 1..widest {
    invariant every k in 0..lanes {
      every done in 0..column { bases[k] + above[done][k] == tops.total(k, done) }
    }

    for k in 0..lanes {
      above[column][k] = above[column - 1][k] +% tops.rises[column - 1][k]
    }
  }

  above
}

// Computes one row of the tiles, given the one above it.
inline fn narrow_row<widest>(
  tiles: ProofOnly<Tiles>,
  row: Size,
  cost: Vector,
  width: Vector,
  edit narrow: Narrow,
  edit above: [Vector; widest],
) {
  proved require row < tile_height
    and widest == tiles.strips.widest
    and tiles.front.tops.is_bounded(0)
  proved require are_near(narrow.bases, tiles.front.tops.firsts)
  proved require every k in 0..lanes {
    cost[k] == tiles.cost(k, row) and width[k] == tiles.width(k)
  }

  proved require tiles.have_reached<widest>(row, narrow, above)
  claim narrow.bases == (old narrow).bases and tiles.have_reached<widest>(row + 1, narrow, above)

  var entry = narrow.rows[row]
  for k in 0..lanes { entry[k] = min(entry[k], above[0][k]) }
  for column in 0..widest {
    invariant every k in 0..lanes { narrow.bases[k] + entry[k] == tiles.carried(k, row, column) }
    invariant every k in 0..lanes {
      every other in 0..widest {
        narrow.bases[k] + above[other][k] == tiles.padded(k, row + Int(other < column), other)
      }
    }

    prove every k in 0..lanes { tiles.follow_the_rule(k, row, column) } by {
      cell_of_tile(tiles, k, row, column)
    }

    narrow_column(column, cost, width, edit entry, edit above[column])
  }

  narrow.rows[row] = entry
}

inline fn narrow_column(
  column: Size,
  cost: Vector,
  width: Vector,
  edit entry: Vector,
  edit above: Vector,
) {
  proved require column < max_width
  proved require every k in 0..lanes { entry[k] + cost[k] <= max_narrow and width[k] > 0 }
  claim every k in 0..lanes {
    above[k] == (old entry)[k] + cost[k]
      and entry[k] == if width[k] > column { min(above[k], (old above)[k]) } else { (old entry)[k] }
  }

  for k in 0..lanes {
    total = entry[k] +% cost[k]
    entry[k] = if column == 0 or width[k] > u16(column) { min(total, above[k]) } else { entry[k] }
    above[k] = total
  }
}

inline fn narrow_bottoms<widest>(
  tiles: ProofOnly<Tiles>,
  tops: Edge,
  narrow: Narrow,
  above: [Vector; widest],
) -> Edge {
  proved require widest == tiles.strips.widest and tops == tiles.front.tops and tops.is_bounded(0)
  proved require tiles.have_reached<widest>(tile_height, narrow, above)
  claim tiles.lead_to(result, :narrow(narrow))

  prove every k in 0..lanes { tiles.end_well(k) } by { bottom_of_tile(tiles, k) }
  var bottoms = tops
  for k in 0..lanes { bottoms.firsts[k] = narrow.bases[k] +% u32(above[0][k]) }
  for column in 1..widest {
    invariant bottoms.is_bounded(1) and tiles.have_bottoms(bottoms, column)

    spec before = bottoms
    bottoms.rises[column - 1] = narrow_rises(above[column - 1], above[column])
    proof add_rises(tiles, before, bottoms, column)
  }

  bottoms
}

inline fn narrow_rises(left: Vector, right: Vector) -> Vector {
  claim every k in 0..lanes {
    if left[k] <= right[k] { result[k] == right[k] - left[k] }
  }

  var rises: Vector = [0; lanes]
  for k in 0..lanes { rises[k] = right[k] -% left[k] }
  rises
}

// The same in 32 bits.
simd fn fill_wide<widest>(
  strips: Strips,
  costs: Costs,
  step: Size,
  tops: Edge,
  edit wide: Wide,
) -> Edge {
  require costs.sound_count() == strips.palette.size
  spec tiles = Tiles { front: Front { step, entries: :wide(old wide), tops }, strips, costs }
  proved require widest == strips.widest and step < strips.count() + margin and tops.is_bounded(0)
  claim tiles.lead_to(result, :wide(wide))

  (sounds, widths) = (strips.sounds[step..][..lanes], strips.widths[step..][..lanes])
  model: ProofOnly<Tiles> = proof_only(tiles)
  var above = wide_tops<widest>(tops)

  var width: Totals = [0; lanes]
  for k in 0..lanes { width[k] = widths[k] }

  costs.each_row(sounds, (row, cost) => {
    // Each of these is the exact total.
    invariant 0 <= row <= tile_height and tiles.have_reached_wide<widest>(row, wide, above)

    wide_row<widest>(model, row, cost, width, edit wide, edit above)
  })

  wide_bottoms<widest>(model, tops, proof_only(wide), above)
}

inline fn wide_tops<widest>(tops: Edge) -> [Totals; widest] {
  proved require 1 <= widest <= max_width and tops.is_bounded(0)
  claim every k in 0..lanes {
    every column in 0..widest { result[column][k] == tops.total(k, column) }
  }

  var above: [Totals; widest] = [tops.firsts; widest]
  for column in 1..widest {
    for k in 0..lanes {
      above[column][k] = above[column - 1][k] +% u32(tops.rises[column - 1][k])
    }
  }

  above
}

inline fn wide_row<widest>(
  tiles: ProofOnly<Tiles>,
  row: Size,
  cost: Vector,
  width: Totals,
  edit wide: Wide,
  edit above: [Totals; widest],
) {
  proved require row < tile_height
    and widest == tiles.strips.widest
    and tiles.front.tops.is_bounded(0)
  proved require every k in 0..lanes {
    cost[k] == tiles.cost(k, row) and width[k] == tiles.width(k)
  }

  proved require tiles.have_reached_wide<widest>(row, wide, above)
  claim tiles.have_reached_wide<widest>(row + 1, wide, above)

  var entry = wide[row]
  for k in 0..lanes { entry[k] = min(entry[k], above[0][k]) }
  for column in 0..widest {
    invariant every k in 0..lanes { entry[k] == tiles.carried(k, row, column) }
    invariant every k in 0..lanes {
      every other in 0..widest {
        above[other][k] == tiles.padded(k, row + Int(other < column), other)
      }
    }

    prove every k in 0..lanes { tiles.follow_the_rule(k, row, column) } by {
      cell_of_tile(tiles, k, row, column)
    }

    wide_column(column, cost, width, edit entry, edit above[column])
  }

  wide[row] = entry
}

inline fn wide_column(
  column: Size,
  cost: Vector,
  width: Totals,
  edit entry: Totals,
  edit above: Totals,
) {
  proved require column < max_width
  proved require every k in 0..lanes { entry[k] + cost[k] <= u32.max_value() and width[k] > 0 }
  claim every k in 0..lanes {
    above[k] == (old entry)[k] + cost[k]
      and entry[k] == if width[k] > column { min(above[k], (old above)[k]) } else { (old entry)[k] }
  }

  for k in 0..lanes {
    total = entry[k] +% u32(cost[k])
    entry[k] = if column == 0 or width[k] > u32(column) { min(total, above[k]) } else { entry[k] }
    above[k] = total
  }
}

inline fn wide_bottoms<widest>(
  tiles: ProofOnly<Tiles>,
  tops: Edge,
  wide: ProofOnly<Wide>,
  above: [Totals; widest],
) -> Edge {
  proved require widest == tiles.strips.widest and tops == tiles.front.tops and tops.is_bounded(0)
  proved require tiles.have_reached_wide<widest>(tile_height, wide, above)
  claim tiles.lead_to(result, :wide(wide))

  prove every k in 0..lanes { tiles.end_well(k) } by { bottom_of_tile(tiles, k) }
  var bottoms = Edge { ..tops, firsts: above[0] }
  for column in 1..widest {
    invariant bottoms.is_bounded(1) and tiles.have_bottoms(bottoms, column)

    spec before = bottoms
    bottoms.rises[column - 1] = wide_rises(above[column - 1], above[column])
    proof add_rises(tiles, before, bottoms, column)
  }

  bottoms
}

inline fn wide_rises(left: Totals, right: Totals) -> Vector {
  claim every k in 0..lanes {
    if 0 <= right[k] - left[k] <= max_narrow { result[k] == right[k] - left[k] }
  }

  var rises: Vector = [0; lanes]
  for k in 0..lanes { rises[k] = u16.wrap(right[k] -% left[k]) }
  rises
}

// Computes the first `height` rows of one lane's tile by themselves, from what its step started
// from.
pub simd fn Band.tile(
  self,
  strips: Strips,
  strip: Size,
  lane: Size,
  height: Size,
  front: Front,
  edit columns: Tile,
) {
  require height <= tile_height
  spec tiles = Tiles { front, strips, costs: @costs }
  proved require lane < lanes and strip == front.step + lane - margin and strip < strips.count()
  proved require @is_open(strips) and @scope.has_tops(strips, front.step, front.tops)
  proved require @scope.has_entries(strips, front, lane, strips.jumps.size)
  claim strip >= @scope.end or @scope.has_tile(strips, strip, lane, columns, height)

  own = @costs.of_tile(strips.sounds[margin + strip], lane)
  columns[0][0] = front.tops.firsts[lane]
  match front.entries {
    :narrow(narrow) => fill_down(
      own[..height],
      row => narrow.bases[lane] + u32(narrow.rows[row][lane]),
      edit columns[0],
    )
    :wide(wide) => fill_down(own[..height], row => wide[row][lane], edit columns[0])
  }

  prove every row in 0..height + 1 { columns[0][row] == tiles.total(lane, row, 0) } by {
    unfold tiles.total(lane, row, 0)
  }

  for column in 1..strips.width(strip) {
    invariant every done in 0..column {
      every row in 0..height + 1 { columns[done][row] == tiles.total(lane, row, done) }
    }

    prove every row in 0..height + 1 { columns[column - 1][row] <= max_total + max_narrow } by {
      growth(tiles, lane, row, column - 1)
    }

    columns[column][0] = columns[column - 1][0] + u32(front.tops.rises[column - 1][lane])
    fill_across(own[..height], columns[column - 1], edit columns[column])
    proof unfold tiles.total(lane, 0, column - 1)
    prove every row in 0..height + 1 { columns[column][row] == tiles.total(lane, row, column) } by {
      unfold tiles.total(lane, row, column)
    }
  }

  proof if strip < @scope.end { tile_is_right(@scope, tiles, lane, columns, height) }
}

inline fn fill_down(costs: [u8], entry: fn(Size) -> u32, edit column: Column) {
  proved require costs.size <= tile_height
  claim column[0] == (old column)[0]
  claim every row in 1..costs.size + 1 {
    column[row] == min(column[row - 1], entry(row - 1)) + costs[row - 1]
  }

  var total = column[0]
  for row, cost in costs {
    invariant total == column[row] and column[0] == (old column)[0]
    invariant every done in 1..row + 1 {
      column[done] == min(column[done - 1], entry(done - 1)) + costs[done - 1]
    }

    total = min(total, entry(row)) + u32(cost)
    column[row + 1] = total
  }
}

inline fn fill_across(costs: [u8], left: Column, edit column: Column) {
  proved require costs.size <= tile_height
    and every row in 0..costs.size { left[row] <= max_total + max_narrow }
  claim column[0] == (old column)[0]
  claim every row in 1..costs.size + 1 {
    column[row] == min(left[row - 1], left[row]) + costs[row - 1]
  }

  for row, cost in costs { column[row + 1] = min(left[row], left[row + 1]) + u32(cost) }
}

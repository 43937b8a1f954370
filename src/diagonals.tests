import ./grid { Grid }
import ./grids { played_grid, random_grid, tune }
import ./plain

// Sweeps a grid of one band, with a pause before the step `pause`, and returns its cost.
fn cost_with_pause(grid: Grid, pause: Size) -> Int {
  strips = Strips.new(grid)
  (above, end) = (GridRow.unreachable(strips), strips.count() + margin)
  var band = Band.new(strips, grid.frames.size), below = GridRow.unreachable(strips)
  band.open(grid.frames, grid.frames.size - band_height, strips, 0, strips.count())
  var front = band.start(strips, above)
  for stop in [min(pause, end), end] {
    front.sweep(strips, edit band, above, stop, edit below)
    expect front.step == stop
  }

  below.total(strips, proof_only(grid.frames.size - 1), grid.moments.size - 1)
}

type Frames = Int where 1 <= it <= 140
type Columns = Int where 1 <= it <= 140

test "a sweep that's resumed anywhere ends on the plain version's cost" (
  seed: Int,
  frames: Frames,
  columns: Columns,
  pause: u8,
) {
  grid = random_grid(seed, frames, columns)
  expect cost_with_pause(grid, pause) == plain.align(grid).cost
}

// The totals along the last row, by the plain rule, below a row that's given for each column.
fn plain_row(grid: Grid, top: [Int]) -> List<Int> {
  var above = copy top
  for frame in grid.frames {
    var row = List<Int>()
    for column, moment in grid.moments {
      var best = above[column]
      if column > 0 { best = min(best, min(above[column - 1], row[column - 1])) }
      for skip in grid.skips {
        if skip.to == column { best = min(best, min(above[skip.from], row[skip.from])) }
      }

      row.push(best + chroma.distance(frame, moment))
    }

    above = row
  }

  above
}

fn totals_of(row: GridRow, strips: Strips) -> List<Int> {
  frame: ProofOnly<Int> = proof_only(0)
  List.filled_by(strips.starts[strips.count()], column => Int(row.total(strips, frame, column)))
}

// Sweeps a whole band below strips whose first totals are `tops`, and compares every total of its
// last row with the plain rule's. Returns how many steps were wide.
fn wide_steps_below(grid: Grid, tops: [Int]) -> Int {
  strips = Strips.new(grid)
  var above = GridRow.unreachable(strips), below = GridRow.unreachable(strips), wide_steps = 0
  for strip, edit first in above.firsts { first = u32(tops[strip]) }

  var band = Band.new(strips, band_height)
  band.open(tune("C") + grid.frames, 1, strips, 0, strips.count())
  var front = band.start(strips, above)
  while front.step < strips.count() + margin {
    front.prepare(strips, edit band)
    wide_steps += Int(front.entries is :wide(_))
    front.advance(strips, band, above, front.step + 1, edit below)
  }

  expect band.last_row(strips, above) == below
  expect totals_of(below, strips) == plain_row(grid, totals_of(above, strips))
  wide_steps
}

test "totals stay exact in 16 bits, right up to where they need 32" {
  // Every cell costs as much as it can, so the totals climb as fast as they can.
  moments = tune(each("DDDDEEEEDDDD", "DDEEDD"))
  grid = Grid { frames: tune("C".repeat(band_height)), moments, skips: [] }
  gap = each(
    -1 << 20,
    -65_536,
    -65_535,
    -4001,
    -1,
    0,
    3745,
    3746,
    4001,
    32_385,
    32_386,
    48_705,
    48_706,
    1 << 20,
  )
  wide_steps = wide_steps_below(grid, [1 << 24, (1 << 24) + gap, (1 << 24) + 2 * gap])
  if gap <= 4001 { expect wide_steps == 0 }
  if gap > 48_705 { expect wide_steps > 0 }
}

type Gap = Int where -70 <= it <= 70

test "totals stay exact, however far apart they are" (seed: Int, gaps: [Gap; 8]) {
  var tops: List<Int> = [1 << 24]
  for gap in gaps { tops.push(tops[tops.size - 1] + 1000 * gap) }
  _ = wide_steps_below(played_grid(seed, band_height, tops.size), tops)
}

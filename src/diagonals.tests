import ./grid { Grid }
import ./grids { played_grid, random_grid, tune }
import ./plain

// Sweeps a grid of one band, with a pause before the step `pause`. Returns the cost, and how many
// steps were wide.
fn sweep_all(grid: Grid, pause: Size) -> (Int, Int) {
  strips = Strips.new(grid)
  (count, end) = (strips.count(), strips.count() + margin)
  var band = Band.new(strips, grid.frames.size), front = Front.new(0), visits = 0, wide_steps = 0
  band.open(grid.frames, grid.frames.size - band_height, strips, 0, count)

  var row = Row.unreachable(0)
  for stop in [min(pause, end), end] {
    size = stop - front.step
    part = front.sweep(strips, edit band, Row.unreachable(end + margin), stop, (entries, _) => {
      (visits, wide_steps) = (visits + 1, wide_steps + Int(entries is :wide(_)))
    })

    row.extend(part, 0, size)
  }

  expect visits == end
  (row.total(strips, grid.moments.size - 1), wide_steps)
}

type Frames = Int where 1 <= it <= 140
type Columns = Int where 1 <= it <= 140

test "a sweep that's resumed anywhere ends on the plain version's cost" (
  seed: Int,
  frames: Frames,
  columns: Columns,
  pause: u8,
) {
  grid = random_grid(seed, frames, columns)
  expect sweep_all(grid, pause).0 == plain.align(grid).cost
}

// The totals along the last row, by the plain rule, below a row that's given for each column.
fn plain_row(grid: Grid, top: [Int]) -> List<Int> {
  var above = copy top
  for frame in grid.frames {
    var row = List<Int>()
    for column, moment in grid.moments {
      var best = above[column]
      if column > 0 { best = min(best, min(above[column - 1], row[column - 1])) }
      for skip in grid.skips {
        if skip.to == column { best = min(best, min(above[skip.from], row[skip.from])) }
      }

      row.push(best + chroma.distance(frame, moment))
    }

    above = row
  }

  above
}

// Sweeps a whole band below strips whose first totals are `tops`, and compares every total of its
// last row with the plain rule's. Returns how many steps were wide.
fn wide_steps_below(grid: Grid, tops: [Int]) -> Int {
  strips = Strips.new(grid)
  var above = Row.unreachable(strips.count() + 2 * margin), wide_steps = 0
  for strip in 0..strips.count() + margin {
    above.firsts[margin + strip] = u32(tops[min(strip, strips.count() - 1)])
  }

  var band = Band.new(strips, band_height), front = Front.new(0)
  band.open(tune("C") + grid.frames, 1, strips, 0, strips.count())
  below = front.sweep(strips, edit band, above, strips.count() + margin, (entries, _) => {
    wide_steps += Int(entries is :wide(_))
  })

  top = List.filled_by(grid.moments.size, column => Int(above.total(strips, column)))
  expect List.filled_by(top.size, column => Int(below.total(strips, column)))
    == plain_row(grid, top)
  wide_steps
}

test "totals stay exact in 16 bits, right up to where they need 32" {
  // Every cell costs as much as it can, so the totals climb as fast as they can.
  grid = Grid { frames: tune("C".repeat(band_height)), moments: tune("DDDDEEEEDDDD"), skips: [] }
  gap = each(-1 << 20, -65_536, -65_535, -4001, -1, 0, 3745, 3746, 4001, 48_705, 48_706, 1 << 20)
  wide_steps = wide_steps_below(grid, [1 << 24, (1 << 24) + gap, (1 << 24) + 2 * gap])
  if gap <= 4001 { expect wide_steps == 0 }
  if gap > 48_705 { expect wide_steps > 0 }
}

type Gap = Int where -70 <= it <= 70

test "totals stay exact, however far apart they are" (seed: Int, gaps: [Gap; 8]) {
  var tops: List<Int> = [1 << 24]
  for gap in gaps { tops.push(tops[tops.size - 1] + 1000 * gap) }
  _ = wide_steps_below(played_grid(seed, band_height, tops.size), tops)
}

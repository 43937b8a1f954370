import ./grids { random_grid, tune }

test "a strip ends where the sound changes, at a skip's ends, and at its full width" {
  moments = tune("CCCCCCDEEECCFFFFFFFFFFFF")
  cut = Strips.new(Grid { frames: tune("C"), moments, skips: [Skip { from: 7, to: 11 }] })
  expect cut.starts == [0, 4, 6, 7, 8, 10, 11, 12, 16, 20, 24]
  expect cut.jumps == [Jump { from: 3, to: 6, skip: 0 }]
  expect cut.palette == tune("CDEF")
}

test "short notes get thin strips" {
  cut = Strips.new(Grid { frames: tune("C"), moments: tune("CDDEEEF"), skips: [] })
  expect cut.starts == [0, 1, 3, 5, 6, 7]
}

type Columns = Int where 1 <= it <= 60

test "the strips have the grid's sounds and skips" (seed: Int, columns: Columns) {
  grid = random_grid(seed, 1, columns)
  cut = Strips.new(grid)
  var moments = List<Chroma>()
  for strip in 0..cut.count() {
    expect cut.starts[strip] == moments.size
    moments.grow_by(cut.widths[margin + strip], cut.palette[cut.sounds[margin + strip]])

    (start, end) = cut.jumps_to(strip)
    expect cut.jumps[start..end].map(jump => Int(cut.starts[jump.from + 1]) - 1)
      == grid.skips.filter(skip => skip.to == cut.starts[strip]).map(skip => Int(skip.from))

    leaving = cut.jumps_from(strip).map(i => Int(cut.starts[cut.jumps[i].to]))
    expect leaving.sorted()
      == grid.skips.filter(skip => skip.from == moments.size - 1).map(skip => Int(skip.to)).sorted()
    expect cut.junctions.has(strip) == (start < end or not leaving.is_empty())
  }

  expect moments == grid.moments
}

// A grid's columns, cut into the strips that the vector code works on.
//
// A note has a column for each of its moments, and they all cost the same. So a strip is a few
// neighboring columns with one sound, whose costs are fetched once. A skip always leaves from a
// strip's last column, and lands on a strip's first.
part proofs/cuts

import ./chroma { Chroma }
import ./grid { Grid, Skip, max_side }
import ./optimum

// A score's strips are up to this wide, or up to `thin_width` if many of its notes are short. Every
// strip takes as long as the widest could, and so a thin one takes about 5/7 of the time.
pub const max_width = 4
pub const thin_width = 2

// How many strips the vector code works on at once.
pub const lanes = 32

// The lists that it reads have this many made-up strips at each end, so that it has no edge cases.
pub const margin = lanes - 1

pub type Width = u16 where 1 <= it <= max_width

// The strips that are joined by the grid's skip at the position `skip`.
pub data Jump { from: Size, to: Size, skip: Size }

pub type Strips {
  pub readonly grid: ProofOnly<Grid>,
  pub readonly widest: Width,
  // Each strip's first column, and then the number of columns.
  pub readonly starts: List<u32>,
  // The different sounds of the score.
  pub readonly palette: List<Chroma>,
  // These two have margins. A sound is a position in `palette`.
  pub readonly sounds: List<u32>,
  pub readonly widths: List<Width>,
  // The strips that a jump leaves from or lands on, in order.
  pub readonly junctions: List<Size>,
  // In the order of their `to`, and otherwise in the grid's order, which settles ties.
  pub readonly jumps: List<Jump>,
  // Positions in `jumps`, in the order of their `from`.
  by_source: List<Int>,
} where every sound in sounds { sound < palette.size }
  claim @widest == thin_width or @widest == max_width
  claim 2 <= @starts.size <= max_side + 1
  claim @sounds.size == @starts.size - 1 + 2 * margin and @widths.size == @sounds.size
  claim every width in @widths { width <= @widest }
  claim every jump in @jumps { jump.from < jump.to < @starts.size - 1 }
  claim is_cut(@grid, @starts, @widths, @sounds, @palette)
  claim are_skips(@grid, @starts, @jumps)
  claim are_indexed(@jumps, @by_source)
  claim are_junctions(@jumps, @junctions, @starts.size - 1)

// A stretch of columns that could be one strip, if it were wide enough.
data Run { start: Size, end: Size }

fn runs_of(grid: Grid) -> List<Run> {
  claim are_runs(grid, result, grid.moments.size)

  var is_edge = List.filled(grid.moments.size, false)
  for at, skip in grid.skips {
    invariant every i in 0..at {
      is_edge[grid.skips[i].from + 1] and is_edge[grid.skips[i].to]
    }

    (is_edge[skip.from + 1], is_edge[skip.to]) = (true, true)
  }

  var runs: List<Run> = [Run { start: 0, end: 1 }]
  for column in 1..grid.moments.size {
    if is_edge[column] or grid.moments[column] != grid.moments[column - 1] {
      runs.push(Run { start: column, end: column + 1 })
    } else {
      runs[runs.size - 1].end = column + 1
    }
  }

  runs
}

pub fn Strips.new(grid: Grid) -> Strips {
  claim identical(result.grid, grid)

  runs = runs_of(grid)
  is_thin = 5 * runs.sum(run => (run.end - run.start).ceil_div(thin_width))
    < 7 * runs.sum(run => (run.end - run.start).ceil_div(max_width))
  widest: Width = if is_thin { thin_width } else { max_width }

  var starts: List<u32> = [0], palette = List<Chroma>(), positions = Map<Chroma, u32>()
  var sounds = List.filled(margin, u32(0)), widths = List<Width>.filled(margin, 1)
  for index, run in runs {
    invariant is_cut_to(
      grid,
      widest,
      starts,
      widths,
      sounds,
      palette,
      if index == 0 { 0 } else { runs[index - 1].end },
    )
    invariant every sound, position in positions { palette.get(position) == sound }

    sound = positions.get_or_insert(grid.moments[run.start], u32(palette.size))
    if sound == palette.size { palette.push(grid.moments[run.start]) }
    var column = run.start
    while column < run.end {
      invariant is_cut_to(grid, widest, starts, widths, sounds, palette, column)

      width = min(run.end - column, widest)

      column += width
      starts.push(u32(column))
      sounds.push(sound)
      widths.push(u16(width))
    }
  }

  sounds.grow_by(margin, 0)
  widths.grow_by(margin, 1)

  jumps = jumps_of(grid, starts)
  Strips {
    grid: proof_only(grid),
    widest,
    junctions: junctions_of(jumps, proof_only(starts.size - 1)),
    by_source: order_by_source(jumps),
    starts,
    palette,
    sounds,
    widths,
    jumps,
  }
}

fn jumps_of(grid: Grid, starts: [u32]) -> List<Jump> {
  proved require starts.size >= 2
    and starts[0] == 0
    and starts[starts.size - 1] == grid.moments.size
  proved require is_rising(starts)
  proved require every strip in 0..starts.size - 1 {
    is_even(grid, starts[strip], starts[strip + 1])
  }

  claim are_skips(grid, starts, result) and result.sorted((a, b) => a.to < b.to)
  claim every jump in result { jump.from < jump.to < starts.size - 1 }

  var jumps = List<Jump>()
  for at, skip in grid.skips {
    invariant jumps.size == at and every i in 0..at {
      jumps[i].skip == i and joins(starts, jumps[i], grid.skips[i])
    }

    jumps.push(Jump { from: strip_of(starts, skip.from), to: strip_of(starts, skip.to), skip: at })
  }

  jumps.sort_by_int(jump => jump.to)
  jumps
}

fn order_by_source(jumps: [Jump]) -> List<Int> {
  proved require jumps.sorted((a, b) => a.to < b.to)
  claim are_indexed(jumps, result)

  var by_source = List.filled_by(jumps.size, i => i)
  by_source.sort_by_int(i => jumps[i].from)
  by_source
}

fn junctions_of(jumps: [Jump], count: ProofOnly<Int>) -> List<Size> {
  proved require every jump in jumps { jump.from < jump.to < count }
  claim are_junctions(jumps, result, count)

  var junctions = List<Size>()
  for at, jump in jumps {
    invariant junctions.size == 2 * at and every strip in junctions { strip < count }
    invariant every i in 0..at { junctions.has(jumps[i].from) and junctions.has(jumps[i].to) }

    junctions.push(jump.from)
    junctions.push(jump.to)
  }

  junctions.sort()
  junctions.dedup()
  junctions
}

fn strip_of(starts: [u32], column: Size) -> Size {
  proved require starts.size >= 2 and starts[0] == 0 and column < starts[starts.size - 1]
  claim result < starts.size - 1 and starts[result] <= column < starts[result + 1]

  starts.partition_point(start => start <= column) - 1
}

pub fn Strips.count(self) -> Size { @starts.size - 1 }

pub fn Strips.width(self, strip: Size) -> Width { @widths[margin + strip] }

pub fn Strips.of_column(self, column: Size) -> Size {
  claim if column < @grid.moments.size {
    result < @count() and @starts[result] <= column < @starts[result] + @width(result)
  }

  strip = @starts.partition_point(start => start <= column) - 1
  strip
}

// For each sound of the palette, whether one of the strips `first..end` may have it.
pub fn Strips.sounds_in(self, first: Size, end: Size) -> List<Bool> {
  require first <= end <= @count()
  claim result.size == @palette.size
    and every strip in first..end { result[@sounds[margin + strip]] }

  if end - first == @count() { return List.filled(@palette.size, true) }
  var is_used = List.filled(@palette.size, false)
  for strip in first..end { is_used[@sounds[margin + strip]] = true }

  is_used
}

// The positions in `jumps` of those that leave from this strip.
pub fn Strips.jumps_from(self, strip: Int) -> [Int] {
  claim every i in result { 0 <= i < @jumps.size and @jumps[i].from == strip }
  claim every i, jump in @jumps {
    if jump.from == strip { result.has(i) }
  }

  start = @by_source.partition_point(i => @jumps[i].from < strip)
  @by_source[start..@by_source.partition_point(i => @jumps[i].from <= strip)]
}

// The range of positions in `jumps` of those that land on this strip.
pub fn Strips.jumps_to(self, strip: Int) -> (Size, Size) {
  claim result.0 <= result.1 <= @jumps.size
  claim every i, jump in @jumps { (jump.to == strip) == (result.0 <= i < result.1) }

  (
    @jumps.partition_point(jump => jump.to < strip),
    @jumps.partition_point(jump => jump.to <= strip),
  )
}

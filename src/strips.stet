// A grid's columns, cut into the strips that the vector code works on.
//
// A note has a column for each of its moments, and they all cost the same. So a strip is a few
// neighboring columns with one sound, whose costs are fetched once. A skip always leaves from a
// strip's last column, and lands on a strip's first.
import ./chroma { Chroma }
import ./grid { Grid }

// A score's strips are up to this wide, or up to `thin_width` if many of its notes are short. Every
// strip takes as long as the widest could, and so a thin one takes about 5/7 of the time.
pub const max_width = 4
pub const thin_width = 2

// How many strips the vector code works on at once.
pub const lanes = 32

// The lists that it reads have this many made-up strips at each end, so that it has no edge cases.
pub const margin = lanes - 1

pub type Width = u16 where 1 <= it <= max_width

// One of the grid's skips, as the strips that it joins.
pub data Jump { from: Size, to: Size }

pub type Strips {
  pub readonly widest: Width,
  // Each strip's first column, and then the number of columns.
  pub readonly starts: List<u32>,
  // The different sounds of the score.
  pub readonly palette: List<Chroma>,
  // These two have margins. A sound is a position in `palette`.
  pub readonly sounds: List<u32>,
  pub readonly widths: List<Width>,
  // The strips that a jump leaves from or lands on, in order.
  pub readonly junctions: List<Size>,
  // In the order of their `to`, and otherwise in the grid's order, which settles ties.
  pub readonly jumps: List<Jump>,
  // Positions in `jumps`, in the order of their `from`.
  by_source: List<Int>,
} where every sound in sounds { sound < palette.size }

pub fn Strips.new(grid: Grid) -> Strips {
  var is_edge = List.filled(grid.moments.size, false)
  for skip in grid.skips { (is_edge[skip.from + 1], is_edge[skip.to]) = (true, true) }

  // The lengths of the stretches that could be one strip, if it were wide enough.
  var runs: List<Int> = [1]
  for column in 1..grid.moments.size {
    if is_edge[column] or grid.moments[column] != grid.moments[column - 1] { runs.push(0) }
    runs[runs.size - 1] += 1
  }

  is_thin =
    5 * runs.sum(run => run.ceil_div(thin_width)) < 7 * runs.sum(run => run.ceil_div(max_width))
  widest: Width = if is_thin { thin_width } else { max_width }

  var starts = List<u32>(), positions = Map<Chroma, u32>(), column = 0
  var sounds = List.filled(margin, u32(0)), widths = List<Width>.filled(margin, 1)
  for run in runs {
    sound = positions.get_or_insert(grid.moments[column], u32(positions.size))
    for at in 0..run by widest {
      starts.push(u32(column + at))
      sounds.push(sound)
      widths.push(u16(min(run - at, widest)))
    }

    column += run
  }

  starts.push(u32(grid.moments.size))
  sounds.grow_by(margin, 0)
  widths.grow_by(margin, 1)

  var jumps = grid.skips.map(skip => {
    Jump { from: strip_of(starts, skip.from), to: strip_of(starts, skip.to) }
  })

  jumps.sort_by_int(jump => jump.to)
  var by_source = List.filled_by(jumps.size, i => i)
  by_source.sort_by_int(i => jumps[i].from)
  var junctions = jumps.flat_map(jump => [jump.from, jump.to]).sorted()
  junctions.dedup()
  Strips { widest, starts, palette: positions.keys(), sounds, widths, junctions, jumps, by_source }
}

fn strip_of(starts: [u32], column: Size) -> Size {
  starts.partition_point(start => start <= column) - 1
}

pub fn Strips.count(self) -> Size { @starts.size - 1 }

pub fn Strips.width(self, strip: Size) -> Width { @widths[margin + strip] }

pub fn Strips.of_column(self, column: Size) -> Size { strip_of(@starts, column) }

// The positions in `jumps` of those that leave from this strip.
pub fn Strips.jumps_from(self, strip: Int) -> [Int] {
  start = @by_source.partition_point(i => @jumps[i].from < strip)
  @by_source[start..@by_source.partition_point(i => @jumps[i].from <= strip)]
}

// The range of positions in `jumps` of those that land on this strip.
pub fn Strips.jumps_to(self, strip: Int) -> (Size, Size) {
  (
    @jumps.partition_point(jump => jump.to < strip),
    @jumps.partition_point(jump => jump.to <= strip),
  )
}

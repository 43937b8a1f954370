// A grid's columns, cut into the strips that the vector code works on.
//
// A note has a column for each of its moments, and they all cost the same. So a strip is a few
// neighboring columns with one sound, whose costs are fetched once. A skip always leaves from a
// strip's last column, and lands on a strip's first.
import ./chroma { Chroma }
import ./grid { Grid }

pub const max_width = 4

// How many strips the vector code works on at once.
pub const lanes = 32

// The lists that it reads have this many made-up strips at each end, so that it has no edge cases.
pub const margin = lanes - 1

pub type Width = u16 where 1 <= it <= max_width

// One of the grid's skips, as the strips that it joins.
pub data Jump { from: Size, to: Size }

pub type Strips {
  // Each strip's first column, and then the number of columns.
  pub readonly starts: List<u32>,
  // The different sounds of the score.
  pub readonly palette: List<Chroma>,
  // These three have margins. A sound is a position in `palette`.
  pub readonly sounds: List<u32>,
  pub readonly widths: List<Width>,
  pub readonly has_jump: List<Bool>,
  // In the order of their `to`, and otherwise in the grid's order, which settles ties.
  pub readonly jumps: List<Jump>,
  // Positions in `jumps`, in the order of their `from`.
  by_source: List<Int>,
}

pub fn Strips.new(grid: Grid) -> Strips {
  var is_edge = List.filled(grid.moments.size, false)
  for skip in grid.skips { (is_edge[skip.from + 1], is_edge[skip.to]) = (true, true) }

  var starts = List<u32>(), positions = Map<Chroma, u32>()
  var sounds = List.filled(margin, u32(0)), widths = List<Width>.filled(margin, 1)
  for column, sound in grid.moments {
    if column > 0 and sound == grid.moments[column - 1] and not is_edge[column] {
      edit width = widths[widths.size - 1]
      if width < max_width {
        width += 1
        continue
      }
    }

    starts.push(u32(column))
    sounds.push(positions.get_or_insert(sound, u32(positions.size)))
    widths.push(1)
  }

  starts.push(u32(grid.moments.size))
  sounds.grow_by(margin, 0)
  widths.grow_by(margin, 1)

  var jumps = grid.skips.map(skip => {
    Jump { from: strip_of(starts, skip.from), to: strip_of(starts, skip.to) }
  })

  jumps.sort_by_int(jump => jump.to)
  var by_source = List.filled_by(jumps.size, i => i), has_jump = List.filled(sounds.size, false)
  by_source.sort_by_int(i => jumps[i].from)
  for jump in jumps {
    (has_jump[margin + jump.from], has_jump[margin + jump.to]) = (true, true)
  }

  Strips { starts, palette: positions.keys(), sounds, widths, has_jump, jumps, by_source }
}

fn strip_of(starts: [u32], column: Size) -> Size {
  starts.partition_point(start => start <= column) - 1
}

pub fn Strips.count(self) -> Size { @starts.size - 1 }

pub fn Strips.width(self, strip: Size) -> Width { @widths[margin + strip] }

pub fn Strips.of_column(self, column: Size) -> Size { strip_of(@starts, column) }

// The positions in `jumps` of those that leave from this strip.
pub fn Strips.jumps_from(self, strip: Int) -> [Int] {
  start = @by_source.partition_point(i => @jumps[i].from < strip)
  @by_source[start..@by_source.partition_point(i => @jumps[i].from <= strip)]
}

// The range of positions in `jumps` of those that land on this strip.
pub fn Strips.jumps_to(self, strip: Int) -> (Size, Size) {
  (
    @jumps.partition_point(jump => jump.to < strip),
    @jumps.partition_point(jump => jump.to <= strip),
  )
}

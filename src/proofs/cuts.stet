// What's known about strips, and the lemmas that hand it out.
part of strips

// The columns `start..end` have one sound, and no skip leaves or lands between two of them.
spec fn is_even(grid: Grid, start: Int, end: Int) -> Bool {
  0 <= start < end <= grid.moments.size
    and (every column in start..end { grid.moments[column] == grid.moments[start] })
    and every skip in grid.skips {
      not (start < skip.to < end) and not (start <= skip.from < end - 1)
    }
}

spec fn is_strip(grid: Grid, start: Int, end: Int, width: Int, sound: Chroma?) -> Bool {
  opaque
  is_even(grid, start, end) and end == start + width and sound == grid.moments[start]
}

spec fn is_cut(
  grid: Grid,
  starts: [u32],
  widths: [Width],
  sounds: [u32],
  palette: [Chroma],
) -> Bool {
  opaque
  starts.size >= 2
    and widths.size >= margin + starts.size - 1
    and sounds.size >= margin + starts.size - 1
    and starts[0] == 0
    and starts[starts.size - 1] == grid.moments.size
    and is_rising(starts)
    and every strip in 0..starts.size - 1 {
      is_strip(
        grid,
        starts[strip],
        starts[strip + 1],
        widths[margin + strip],
        palette.get(sounds[margin + strip]),
      )
    }
}

spec fn is_rising(starts: [u32]) -> Bool {
  every j in 0..starts.size {
    every i in 0..j { starts[i] < starts[j] }
  }
}

spec fn joins(starts: [u32], jump: Jump, skip: Skip) -> Bool {
  jump.from < jump.to < starts.size - 1
    and starts[jump.from + 1] == skip.from + 1
    and starts[jump.to] == skip.to
}

spec fn are_skips(grid: Grid, starts: [u32], jumps: [Jump]) -> Bool {
  opaque
  (every jump in jumps {
    jump.skip < grid.skips.size and joins(starts, jump, grid.skips[jump.skip])
  })
    and (every skip in 0..grid.skips.size {
      any jump in jumps { jump.skip == skip }
    })
    and every j in 0..jumps.size {
      every i in 0..j {
        jumps[i].to < jumps[j].to or (jumps[i].to == jumps[j].to and jumps[i].skip < jumps[j].skip)
      }
    }
}

spec fn are_indexed(jumps: [Jump], by_source: [Int]) -> Bool {
  opaque
  jumps.sorted((a, b) => a.to < b.to)
    and (every i in by_source { 0 <= i < jumps.size })
    and (every i in 0..jumps.size { by_source.has(i) })
    and every j in 0..by_source.size {
      every i in 0..j { jumps[by_source[i]].from <= jumps[by_source[j]].from }
    }
}

spec fn are_junctions(jumps: [Jump], junctions: [Size], count: Int) -> Bool {
  opaque
  junctions.sorted((a, b) => a <= b)
    and (every strip in junctions { strip < count })
    and every jump in jumps { junctions.has(jump.from) and junctions.has(jump.to) }
}

spec fn are_runs(grid: Grid, runs: [Run], end: Int) -> Bool {
  runs.size > 0
    and runs[0].start == 0
    and runs[runs.size - 1].end == end
    and (every i in 1..runs.size { runs[i - 1].end == runs[i].start })
    and every run in runs { is_even(grid, run.start, run.end) }
}

// The strips so far have the columns before `end`.
spec fn is_cut_to(
  grid: Grid,
  widest: Int,
  starts: [u32],
  widths: [Width],
  sounds: [u32],
  palette: [Chroma],
  end: Int,
) -> Bool {
  1 <= starts.size <= end + 1
    and widths.size == margin + starts.size - 1
    and sounds.size == widths.size
    and starts[0] == 0
    and starts[starts.size - 1] == end
    and is_rising(starts)
    and (every width in widths { width <= widest })
    and (every sound in sounds { sound == 0 or sound < palette.size })
    and every strip in 0..starts.size - 1 {
      sounds[margin + strip] < palette.size
        and is_strip(
          grid,
          starts[strip],
          starts[strip + 1],
          widths[margin + strip],
          palette.get(sounds[margin + strip]),
        )
    }
}

pub proof fn ends_of(strips: Strips) {
  claim strips.starts[0] == 0 and strips.starts[strips.count()] == strips.grid.moments.size
}

pub proof fn in_order(strips: Strips, left: Int, right: Int) {
  require 0 <= left <= right <= strips.count()
  claim left == right or strips.starts[left] < strips.starts[right]
}

// A strip's columns all have its sound, and no skip lands after the first of them.
pub proof fn strip_at(strips: Strips, strip: Int) {
  require 0 <= strip < strips.count()

  spec start = strips.starts[strip]
  spec end = strips.starts[strip + 1]
  claim end == start + strips.widths[margin + strip] and end <= strips.grid.moments.size
  claim (start == 0) == (strip == 0)
  claim every column in start..end {
    strips.grid.moments[column] == strips.palette[strips.sounds[margin + strip]]
  }

  claim every skip in strips.grid.skips { not (start < skip.to < end) }
}

pub proof fn jump_is_skip(strips: Strips, jump: Jump) {
  require strips.jumps.has(jump)
  claim any skip in strips.grid.skips {
    skip.from + 1 == strips.starts[jump.from + 1] and skip.to == strips.starts[jump.to]
  }
}

pub proof fn skip_is_jump(strips: Strips, skip: Skip, strip: Int) {
  require strips.grid.skips.has(skip), 0 <= strip < strips.count(), skip.to == strips.starts[strip]
  claim any jump in strips.jumps {
    jump.to == strip and skip.from + 1 == strips.starts[jump.from + 1]
  }
}

pub proof fn junctions_in_order(strips: Strips) {
  claim strips.junctions.sorted((a, b) => a <= b)
  claim every strip in strips.junctions { strip < strips.count() }
  claim every jump in strips.jumps {
    strips.junctions.has(jump.from) and strips.junctions.has(jump.to)
  }
}

// The jumps to a strip are the skips to its first column, in the same order.
pub proof fn jumps_are_sources(strips: Strips, strip: Int, first: Int, end: Int) {
  require 0 <= strip < strips.count(), 0 <= first <= end <= strips.jumps.size
  require every i, jump in strips.jumps { (jump.to == strip) == (first <= i < end) }
  claim strips.lists_sources(optimum.sources(strips.grid, strips.starts[strip]), first, end)

  sources_so_far(strips, strip, first, end, end, strips.grid.skips.size)
}

// After the neighbor, the columns are those that the jumps `first..end` leave from.
pub spec fn Strips.lists_sources(self, columns: [Int], first: Int, end: Int) -> Bool {
  require 0 <= first <= end <= @jumps.size

  columns.size == 1 + end - first
    and every i in first..end { columns[1 + i - first] == @starts[@jumps[i].from + 1] - 1 }
}

// The jumps `first..split` are the first `count` skips' share of those to this strip.
proof fn sources_so_far(strips: Strips, strip: Int, first: Int, end: Int, split: Int, count: Int) {
  require 0 <= strip < strips.count(), 0 <= first <= split <= end <= strips.jumps.size
  require every i, jump in strips.jumps { (jump.to == strip) == (first <= i < end) }
  require 0 <= count <= strips.grid.skips.size
  require (count == strips.grid.skips.size and split == end)
    or every i in first..end { (strips.jumps[i].skip < count) == (i < split) }
  decreases count
  claim strips.lists_sources(
    optimum.sources_by(strips.grid, strips.starts[strip], count),
    first,
    split,
  )

  prove every i in first..end { (strips.jumps[i].skip < count) == (i < split) }

  if count == 0 { return }

  if strips.jumps.find_where(jump => jump.skip == count - 1) is some(at) {
    if first <= at < end {
      sources_so_far(strips, strip, first, end, split - 1, count - 1)
    } else {
      sources_so_far(strips, strip, first, end, split, count - 1)
    }
  }
}

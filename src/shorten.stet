// Keeps silence from standing in for a repeat that wasn't played.
//
// A silent frame costs the same at any note, and less in a rest. So with enough of them, a path
// could cross a whole repeat for nothing. If each silence has only a few frames, it has to pay for
// every further moment that it passes.
import ./align
import ./chroma { Chroma }
import ./grid { Alignment, Cell, Grid, Position }
import ./optimum
import ./silence

// Aligns the grid with its silences shortened, if it has a repeat to choose. The path still has
// every frame, and the cost is that of the frames that were kept.
pub fn align_grid(grid: Grid) -> Alignment {
  claim optimum.is_path(grid, result.path)
  claim if grid.skips.is_empty() {
    optimum.is_cheapest(grid, result)
  } else {
    any kept_frames(frames) returned kept {
      frames == grid.frames and any align.align(short) returned found {
        is_shortened(short, grid, kept)
          and optimum.is_cheapest(short, found)
          and result.cost == found.cost
          and follows(result.path, found.path, kept)
      }
    }
  }

  if grid.skips.is_empty() { return align.align(grid) }
  kept = kept_frames(grid.frames)
  short = grid_of(grid, kept)
  found = align.align(short)
  Alignment {
    cost: found.cost,
    path: restore(found.path, kept, proof_only(short), proof_only(grid)),
  }
}

// The positions rise, from the first of `size` frames to the last.
spec fn run_through(kept: [Position], size: Int) -> Bool {
  kept.size > 0
    and kept[0] == 0
    and kept[kept.size - 1] == size - 1
    and (every at in kept { at < size })
    and every i in 1..kept.size { kept[i - 1] < kept[i] }
}

spec fn is_shortened(short: Grid, grid: Grid, kept: [Position]) -> Bool {
  run_through(kept, grid.frames.size)
    and short.moments == grid.moments
    and short.skips == grid.skips
    and short.frames.size == kept.size
    and every i, at in kept {
      is_alone = i + 1 == kept.size or kept[i + 1] == at + 1
      short.frames[i] == if is_alone { grid.frames[at] } else { chroma.silence }
    }
}

// Each frame has a moment of the short path's: its own, or that of the last frame to be kept.
spec fn follows(path: [Cell], short: [Cell], kept: [Position]) -> Bool {
  every cell in path {
    any own in short { is_from(cell, own, kept) }
  }
}

spec fn is_from(cell: Cell, own: Cell, kept: [Position]) -> Bool {
  cell.moment == own.moment
    and kept.get(own.frame) is some(first)
    and first <= cell.frame
    and if kept.get(own.frame + 1) is some(next) { cell.frame < next }
}

// The positions of the frames that are compared. A silence between two notes keeps its first, its
// second and its last. With more, a run of short notes could be passed a few at a time. With fewer,
// it would cost too much to cross the rest of a note that was played short.
pub fn kept_frames(frames: [Chroma]) -> List<Position> {
  require 1 <= frames.size <= grid.max_side
  claim run_through(result, frames.size)

  var kept = List<Position>(), last_note: Size? = none
  for at in 0..frames.size {
    invariant if at == 0 { kept.is_empty() } else { run_through(kept, at) }
    invariant if last_note is some(last) { last < at and at - last <= kept.size }

    if silence.has_note(frames, at) {
      silent = at - 1 - (last_note else at)
      if silent > 3 { kept.remove_range(kept.size - silent + 2, kept.size - 1) }
      last_note = at
    }

    kept.push(u32(at))
  }

  kept
}

// The grid of those frames. One that stands for others is plain silence, so that its own noise
// can't draw them all out of a rest.
pub fn grid_of(grid: Grid, kept: [Position]) -> Grid {
  frames = List.filled_by(kept.size, i => {
    is_alone = i + 1 == kept.size or kept[i + 1] == kept[i] + 1
    if is_alone { grid.frames[kept[i]] } else { chroma.silence }
  })

  Grid { ..grid, frames }
}

// Puts the other frames back, each at the moment that the path had reached.
fn restore(
  path: [Cell],
  kept: [Position],
  short: ProofOnly<Grid>,
  whole: ProofOnly<Grid>,
) -> List<Cell> {
  proved require is_shortened(short, whole, kept) and optimum.is_path(short, path)
  claim optimum.is_path(whole, result) and follows(result, path, kept)

  var cells: List<Cell> = [path[0]]
  cells.reserve(path.size + kept[kept.size - 1] + 1 - kept.size)
  for i in 1..path.size {
    // The cells so far are a path across the whole grid, as far as the short one's previous cell.
    invariant cells.size > 0 and cells[0] == path[0] and follows(cells, path, kept)
    invariant cells[cells.size - 1] == Cell { ..path[i - 1], frame: kept[path[i - 1].frame] }

    // The whole grid allows each of its steps.
    invariant every j in 1..cells.size { optimum.is_step(whole, cells[j - 1], cells[j]) }

    (from, to) = (path[i - 1], path[i])
    for frame in kept[from.frame] + 1..kept[to.frame] {
      invariant cells.size > 0 and cells[0] == path[0] and follows(cells, path, kept)
      invariant cells[cells.size - 1].moment == from.moment
        and cells[cells.size - 1].frame == frame - 1
      invariant every j in 1..cells.size { optimum.is_step(whole, cells[j - 1], cells[j]) }

      cells.push(Cell(frame, from.moment))
    }

    cells.push(Cell { ..to, frame: kept[to.frame] })
  }

  cells
}

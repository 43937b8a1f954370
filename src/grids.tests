// Grids for the tests of both versions of the alignment.
import random
import ./chroma { Chroma }
import ./grid { Cell, Grid, Skip }

// A sound for each letter, in which a dot is silence.
pub fn tune(letters: Str) -> List<Chroma> {
  letters.char_list().map(letter => {
    class = chroma.pitch_class("{letter}") else return chroma.silence
    chroma.of_pitches(u16(1) << class)
  })
}

pub fn cells(pairs: [(Int, Int)]) -> List<Cell> {
  pairs.map(((frame, moment)) => Cell(frame, moment))
}

// Has up to three skips, which may overlap or share an end. It draws on a few sounds, so that there
// are often ties.
pub fn random_grid(seed: Int, frame_count: Size, moment_count: Size) -> Grid {
  var rng = random.new(seed), sounds = tune(".C"), skips = List<Skip>()
  for _ in 0..rng.below(9) {
    var sound: Chroma = [0; 12]
    for edit share in sound { share = u8(rng.below(1 << rng.below(9))) }
    sounds.push(sound)
  }

  for _ in 0..if moment_count > 2 { rng.below(4) } else { 0 } {
    to = 2 + rng.below(moment_count - 2)
    skips.push(Skip { from: rng.below(to - 1), to })
  }

  var frames = List<Chroma>(), moments = List<Chroma>()
  for _ in 0..frame_count { frames.push(sounds[rng.below(sounds.size)]) }
  for _ in 0..moment_count { moments.push(sounds[rng.below(sounds.size)]) }
  Grid { frames, moments, skips }
}

// Like a real one, it has the same sound in several moments running. The player goes through them,
// takes some of the skips, and has a wrong sound now and then. So totals are far apart.
pub fn played_grid(seed: Int, frame_count: Size, moment_count: Size) -> Grid {
  loose = random_grid(seed, frame_count, moment_count)
  var rng = random.new(seed), notes = tune("CDEF."), moments = List<Chroma>()
  notes.push(loose.moments[0])
  while moments.size < moment_count {
    moments.grow_by(min(1 + rng.below(6), moment_count - moments.size), notes[rng.below(6)])
  }

  var played = List<Chroma>(), at = 0
  while at < moment_count {
    played.push(moments[at])
    at = if loose.skips.first_where(skip => skip.from == at) is some(skip) and rng.chance(0.5) {
      skip.to
    } else {
      at + 1
    }
  }

  var frames = copy loose.frames
  for index, edit frame in frames {
    if rng.chance(0.9) { frame = played[index * played.size / frame_count] }
  }

  Grid { frames, moments, skips: loose.skips }
}

// A step goes to the next frame, or the next moment, or both. A skip counts as the next moment.
pub fn allows_step(grid: Grid, from: Cell, to: Cell) -> Bool {
  if to.frame != from.frame and to.frame != from.frame + 1 { return false }
  if to.moment == from.moment { return to.frame != from.frame }
  to.moment == from.moment + 1
    or grid.skips.any(skip => skip.from == from.moment and skip.to == to.moment)
}

// Whether the path goes from the first cell to the last by steps that are allowed.
pub fn allows_path(grid: Grid, path: [Cell]) -> Bool {
  path.first() == Cell { frame: 0, moment: 0 }
    and path.last() == Cell(grid.frames.size - 1, grid.moments.size - 1)
    and every i in 1..path.size { allows_step(grid, path[i - 1], path[i]) }
}

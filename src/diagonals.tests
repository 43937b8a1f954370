import ./grid { Grid }
import ./grids { random_grid }
import ./plain

type Frames = Int where 1 <= it <= 12
type Columns = Int where 1 <= it <= 140

test "a sweep that's resumed anywhere ends on the plain version's cost" (
  seed: Int,
  frames: Frames,
  columns: Columns,
  pause: u8,
) {
  grid = Grid { ..random_grid(seed, frames, columns), skips: [] }
  planes = Planes.new(grid.frames, columns)
  strip = Strip.new(grid.moments, List.filled(frames, unreachable), 0)
  end = frames + columns - 1

  var front = strip.first_front(), visits = 0
  strip.sweep(planes, edit front, min(pause, end), _ => { visits += 1 })
  strip.sweep(planes, edit front, end, _ => { visits += 1 })
  expect visits == end
  expect front.last[columns] == plain.align(grid).cost
}

import ./grids { random_grid }

test "each lane gets the distances between its frames and its sound" (seed: u8, is_full: Bool) {
  grid = random_grid(seed, if is_full { band_height } else { 1 + Int(seed) * 8 }, 1 + seed % 5)
  var costs = Costs.new(grid.moments)
  costs.compare(grid.frames, grid.moments, List.filled(grid.moments.size, true))

  sounds = List.filled_by(lanes, lane => u32(lane * lane % grid.moments.size))
  tiles = List.filled_by(lanes, lane => costs.of_tile(sounds[lane], lane))
  var visits = 0
  costs.each_row(sounds, (row, found) => {
    expect row == visits
    visits += 1
    for lane, sound in sounds {
      frame = grid.frames.get(grid.frames.size - (lane + 1) * tile_height + row) else continue
      expect found[lane] == chroma.distance(frame, grid.moments[sound])
      expect tiles[lane][row] == found[lane]
    }
  })

  expect visits == tile_height
}

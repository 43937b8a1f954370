// What each stage of comparing and transposing leaves behind.
part of costs

spec fn has_costs(pairs: Pairs, frames: [Chroma], lane: Int, sound: Chroma) -> Bool {
  every row in 0..tile_height {
    byte_of(pairs[row / 2], row % 2) == chroma.unshared(frame_at(frames, lane, row), sound)
  }
}

// For each frame of a lane's tile, `planes` has its shares above the floor, and `common` has the
// floor's cost.
spec fn is_split(
  frames: [Chroma],
  lane: Int,
  floor: Chroma,
  planes: [Plane],
  common: Plane,
) -> Bool {
  opaque
  planes.size == 12 and every k in 0..tile_height {
    common[k] == chroma.unshared(frame_at(frames, lane, k), floor) and every class in 0..12 {
      planes[class][k] == max(frame_at(frames, lane, k)[class] - floor[class], 0)
    }
  }
}

// What a frame has in common with the first `count` of these excesses over the floor.
spec fn excess_overlap(frame: Chroma, floor: Chroma, excesses: [(Size, u8)]) -> Int {
  excesses.sum(((class, excess)) => if class < 12 {
    min(max(frame[class] - floor[class], 0), excess)
  } else {
    0
  })
}

spec fn are_excesses(excesses: [(Size, u8)], sound: Chroma, floor: Chroma, classes: Int) -> Bool {
  (every each in excesses { each.0 < 12 }) and every frame: Chroma {
    chroma.overlap(frame, sound, classes)
      == chroma.overlap(frame, floor, classes) + excess_overlap(frame, floor, excesses)
  }
}

spec fn Costs.has_blocks(self, sounds: [u32], quarters: [[Vector; 8]; 4], i: Int) -> Bool {
  require 0 <= i < 8, sounds.size == lanes, every sound in sounds { sound < @tables.size }

  every quarter in 0..4 {
    every k in 0..lanes {
      quarters[quarter][i][k] == @tables[sounds[k / 8 * 8 + i]][k / 8 * 8 + i][8 * quarter + k % 8]
    }
  }
}

proof fn block_of_lane(
  costs: Costs,
  sounds: [u32],
  quarters: [[Vector; 8]; 4],
  lane: Int,
  quarter: Int,
  item: Int,
) {
  require 0 <= lane < lanes, 0 <= quarter < 4, 0 <= item < 8
  require sounds.size == lanes, every sound in sounds { sound < costs.tables.size }
  require costs.has_blocks(sounds, quarters, lane % 8)
  claim quarters[quarter][lane % 8][lane / 8 * 8 + item]
    == costs.tables[sounds[lane]][lane][8 * quarter + item]
}

// The costs of a band of the table, which is `lanes` tiles high.
//
// Each of the band's frames is compared with each different sound of the score, and the moments
// that have one sound share its costs. Lane 0 has the band's last tile of frames, and the last lane
// has its first, as they lie along a diagonal.
import ./chroma { Chroma }
import ./strips { lanes }

pub const tile_height = 64
pub const band_height = lanes * tile_height

// A number for each lane.
pub type Vector = [u16; lanes]

// The costs of a tile's frames, two to an item, with the earlier one in the low byte.
type Pairs = [u16; tile_height / 2]

// Has a table for each sound of the palette. `floor` has the least share that each pitch class has
// in any of them.
pub type Costs { tables: List<[Pairs; lanes]>, floor: Chroma }

pub fn Costs.new(palette: [Chroma]) -> Costs {
  var floor: Chroma = [255; 12]
  for sound in palette {
    for class, share in sound { floor[class] = min(floor[class], share) }
  }

  Costs { tables: List.filled(palette.size, [[u16(0); tile_height / 2]; lanes]), floor }
}

pub fn Costs.sound_count(self) -> Size { @tables.size }

// Fills in the tables of the sounds that are wanted. If there are too few frames for a band, they
// go at its end.
pub simd fn Costs.compare(edit self, frames: [Chroma], palette: [Chroma], is_wanted: [Bool]) {
  require frames.size <= band_height

  // What a frame shares with the floor is taken off first. As in `chroma.distance`, a cost stops
  // at 0.
  used_lanes = frames.size.ceil_div(tile_height)
  var planes = List.filled(12 * used_lanes, [u8(0); tile_height])
  var common = List.filled(used_lanes, [u8(chroma.whole); tile_height])
  for lane in reverse 0..used_lanes {
    end = frames.size - lane * tile_height
    edit own = planes[12 * lane..][..12]
    split(frames[max(end - tile_height, 0)..end], edit own)
    for class, edit plane in own {
      floor = @floor[class]
      for k in 0..tile_height {
        common[lane][k] = common[lane][k].saturating_sub(min(plane[k], floor))
        plane[k] = plane[k].saturating_sub(floor)
      }
    }
  }

  // Few of a note's shares are above the floor, and only those are left to take off.
  var excesses = List<(Size, u8)>()
  for index, sound in palette {
    if not is_wanted[index] { continue }
    excesses.clear()
    for class, share in sound {
      if share > @floor[class] { excesses.push((class, share - @floor[class])) }
    }

    for lane in 0..used_lanes {
      var costs = copy common[lane]
      for (class, excess) in excesses {
        plane = planes[12 * lane + class]
        for k in 0..tile_height { costs[k] = costs[k].saturating_sub(min(plane[k], excess)) }
      }

      edit pairs = @tables[index][lane]
      for k in 0..tile_height / 2 { pairs[k] = costs.load_le16(2 * k) }
    }
  }
}

// Gives each pitch class a plane, and puts a tile's frames at its end.
simd fn split(frames: [Chroma], edit planes: [[u8; tile_height]]) {
  require frames.size <= tile_height, planes.size == 12

  var words = [[u32(0); tile_height]; 3]
  for k, frame in frames {
    for word in 0..3 {
      words[word][tile_height - frames.size + k] = frame.load_le32(4 * word)
    }
  }

  for class in 0..12 {
    for k in 0..tile_height {
      planes[class][k] = u8((words[class / 4][k] >> (class % 4 * 8)) & 255)
    }
  }
}

// The costs of one tile's frames.
pub fn Costs.of_tile(self, sound: u32, lane: Size) -> [u8; tile_height] {
  var costs = [u8(0); tile_height]
  for k, pair in @tables[sound][lane] {
    (costs[2 * k], costs[2 * k + 1]) = (u8(pair & 255), u8(pair >> 8))
  }

  costs
}

// Given each lane's sound, calls `visit` with each row of the tiles and every lane's cost there.
// That's a transposition: first of blocks of eight items, and then within them.
pub inline fn Costs.each_row(self, sounds: [u32], visit: fn(Int, Vector)) {
  require sounds.size == lanes

  var quarters: [[Vector; 8]; 4] = [[[0; lanes]; 8]; 4]
  for i in 0..8 {
    (a, b) = (@tables[sounds[i]][i], @tables[sounds[i + 8]][i + 8])
    (c, d) = (@tables[sounds[i + 16]][i + 16], @tables[sounds[i + 24]][i + 24])
    for parity in 0..2 {
      (first, second) = (every_other_block(a, b, parity), every_other_block(c, d, parity))
      quarters[parity][i] = every_other_block(first, second, 0)
      quarters[parity + 2][i] = every_other_block(first, second, 1)
    }
  }

  for quarter in 0..4 {
    pairs = interleave(interleave(interleave(quarters[quarter])))
    for i in 0..16 {
      var costs: Vector = [0; lanes]
      for k in 0..lanes {
        costs[k] = if i % 2 == 0 { pairs[i / 2][k] & 255 } else { pairs[i / 2][k] >> 8 }
      }

      visit(16 * quarter + i, costs)
    }
  }
}

// The even or the odd blocks of `a`, and then those of `b`.
inline fn every_other_block(a: Vector, b: Vector, parity: Int) -> Vector {
  var blocks: Vector = [0; lanes]
  for k in 0..lanes {
    at = k % 16 / 8 * 16 + parity * 8 + k % 8
    blocks[k] = if k < 16 { a[at] } else { b[at] }
  }

  blocks
}

// Within each block, shuffles the first four vectors' items with the last four's, as cards are.
inline fn interleave(vectors: [Vector; 8]) -> [Vector; 8] {
  var mixed: [Vector; 8] = [[0; lanes]; 8]
  for i in 0..8 {
    for k in 0..lanes {
      at = k / 8 * 8 + i % 2 * 4 + k % 8 / 2
      mixed[i][k] = if k % 2 == 0 { vectors[i / 2][at] } else { vectors[i / 2 + 4][at] }
    }
  }

  mixed
}

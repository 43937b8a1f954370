// The costs of a band of the table, which is `lanes` tiles high.
//
// Each of the band's frames is compared with each different sound of the score, and the moments
// that have one sound share its costs. Lane 0 has the band's last tile of frames, and the last lane
// has its first, as they lie along a diagonal.
part proofs/planes

import ./chroma { Chroma }
import ./strips { lanes }

pub const tile_height = 64
pub const band_height = lanes * tile_height

// A number for each lane.
pub type Vector = [u16; lanes]

// The costs of a tile's frames, two to an item, with the earlier one in the low byte.
type Pairs = [u16; tile_height / 2]

// Has a table for each sound of the palette. `floor` has the least share that each pitch class has
// in any of them.
pub type Costs { tables: List<[Pairs; lanes]>, floor: Chroma }

pub spec fn Costs.is_for(self, palette: [Chroma]) -> Bool {
  @tables.size == palette.size and every sound in palette {
    every class in 0..12 { @floor[class] <= sound[class] }
  }
}

// What a sound costs in one row of a lane's tile.
pub spec fn Costs.at(self, sound: Int, lane: Int, row: Int) -> Int {
  opaque

  claim 0 <= result <= chroma.whole

  if not (0 <= sound < @tables.size and 0 <= lane < lanes and 0 <= row < tile_height) { return 0 }
  byte_of(@tables[sound][lane][row / 2], row % 2)
}

spec fn byte_of(pair: u16, byte: Int) -> Int {
  if byte == 0 { pair % 256 } else { pair / 256 }
}

// The frame in one row of a lane's tile. Above the first, there's one with no shares.
pub spec fn frame_at(frames: [Chroma], lane: Int, row: Int) -> Chroma {
  frames.get(frames.size - (lane + 1) * tile_height + row) else [0; 12]
}

pub fn Costs.new(palette: [Chroma]) -> Costs {
  claim result.is_for(palette)

  var floor: Chroma = [255; 12]
  for sound in palette {
    for class, share in sound { floor[class] = min(floor[class], share) }
  }

  Costs { tables: List.filled(palette.size, [[u16(0); tile_height / 2]; lanes]), floor }
}

pub fn Costs.sound_count(self) -> Size { @tables.size }

type Plane = [u8; tile_height]

// Fills in the tables of the sounds that are wanted. If there are too few frames for a band, they
// go at its end.
pub simd fn Costs.compare(edit self, frames: [Chroma], palette: [Chroma], is_wanted: [Bool]) {
  require frames.size <= band_height
  require is_wanted.size == palette.size
  proved require @is_for(palette)
  claim @is_for(palette)
  claim every sound in 0..palette.size {
    every lane in 0..frames.size.ceil_div(tile_height) {
      every row in 0..tile_height {
        if is_wanted[sound] {
          @at(sound, lane, row) == chroma.unshared(frame_at(frames, lane, row), palette[sound])
        }
      }
    }
  }

  // What a frame shares with the floor is taken off first. As in `chroma.distance`, a cost stops
  // at 0.
  used_lanes = frames.size.ceil_div(tile_height)
  var planes = List.filled(12 * used_lanes, [u8(0); tile_height])
  var common = List.filled(used_lanes, [u8(chroma.whole); tile_height])
  for lane in reverse 0..used_lanes {
    invariant every done in lane..used_lanes {
      is_split(frames, done, @floor, planes[12 * done..][..12], common[done])
    }

    split_tile(frames, lane, @floor, edit planes[12 * lane..][..12], edit common[lane])
  }

  var excesses = List<(Size, u8)>()
  for index, sound in palette {
    invariant every done in 0..index {
      every lane in 0..used_lanes {
        if is_wanted[done] { has_costs(@tables[done][lane], frames, lane, palette[done]) }
      }
    }

    if not is_wanted[index] { continue }
    find_excesses(sound, @floor, edit excesses)
    spec before = @tables
    for lane in 0..used_lanes {
      invariant @tables.size == palette.size
        and every done in 0..index { @tables[done] == before[done] }
      invariant every done in 0..lane { has_costs(@tables[index][done], frames, done, sound) }

      costs = take_off(
        excesses,
        planes[12 * lane..][..12],
        common[lane],
        proof_only(frames),
        proof_only(lane),
        proof_only(@floor),
        proof_only(sound),
      )
      edit pairs = @tables[index][lane]
      for k in 0..tile_height / 2 {
        invariant every i in 0..k { pairs[i] == Int(costs[2 * i]) + 256 * Int(costs[2 * i + 1]) }

        pairs[k] = costs.load_le16(2 * k)
      }
    }
  }
}

inline fn split_tile(
  frames: [Chroma],
  lane: Size,
  floor: Chroma,
  edit planes: [Plane],
  edit common: Plane,
) {
  proved require planes.size == 12 and lane * tile_height < frames.size
  claim is_split(frames, lane, floor, planes, common)

  end = frames.size - lane * tile_height
  split(frames[max(end - tile_height, 0)..end], edit planes)

  common = [chroma.whole; tile_height]
  for class in 0..12 {
    invariant every k in 0..tile_height {
      common[k] == max(chroma.whole - chroma.overlap(frame_at(frames, lane, k), floor, class), 0)
    }

    invariant every other in 0..12 {
      every k in 0..tile_height {
        planes[other][k]
          == max(frame_at(frames, lane, k)[other] - if other < class { floor[other] } else { 0 }, 0)
      }
    }

    take_floor(floor[class], edit planes[class], edit common)
  }
}

inline fn take_floor(floor: u8, edit plane: Plane, edit common: Plane) {
  claim every k in 0..tile_height {
    common[k] == max((old common)[k] - min((old plane)[k], floor), 0)
      and plane[k] == max((old plane)[k] - floor, 0)
  }

  for k in 0..tile_height {
    common[k] = common[k].saturating_sub(min(plane[k], floor))
    plane[k] = plane[k].saturating_sub(floor)
  }
}

// Few of a note's shares are above the floor, and only those are left to take off.
inline fn find_excesses(sound: Chroma, floor: Chroma, edit excesses: List<(Size, u8)>) {
  proved require every class in 0..12 { floor[class] <= sound[class] }
  claim are_excesses(excesses, sound, floor, 12)

  excesses.clear()
  for class, share in sound {
    invariant excesses.size <= class and are_excesses(excesses, sound, floor, class)

    if share > floor[class] { excesses.push((class, share - floor[class])) }
  }
}

inline fn take_off(
  excesses: [(Size, u8)],
  planes: [Plane],
  common: Plane,
  frames: ProofOnly<List<Chroma>>,
  lane: ProofOnly<Int>,
  floor: ProofOnly<Chroma>,
  sound: ProofOnly<Chroma>,
) -> Plane {
  proved require is_split(frames, lane, floor, planes, common)
    and are_excesses(excesses, sound, floor, 12)
  claim every k in 0..tile_height {
    result[k] == chroma.unshared(frame_at(frames, lane, k), sound)
  }

  var costs = copy common
  for at, (class, excess) in excesses {
    invariant every k in 0..tile_height {
      costs[k]
        == max(common[k] - excess_overlap(frame_at(frames, lane, k), floor, excesses[..at]), 0)
    }

    plane = planes[class]
    for k in 0..tile_height { costs[k] = costs[k].saturating_sub(min(plane[k], excess)) }
  }

  costs
}

// Gives each pitch class a plane, and puts a tile's frames at its end.
simd fn split(frames: [Chroma], edit planes: [Plane]) {
  require frames.size <= tile_height, planes.size == 12
  claim every class in 0..12 {
    every k in 0..tile_height { planes[class][k] == frame_at(frames, 0, k)[class] }
  }

  var words = [[u32(0); tile_height]; 3]
  for k, frame in frames {
    invariant every word in 0..3 {
      every i in 0..tile_height {
        words[word][i]
          == if i < tile_height - frames.size + k {
            frame_at(frames, 0, i).load_le32(4 * word)
          } else {
            0
          }
      }
    }

    for word in 0..3 {
      words[word][tile_height - frames.size + k] = frame.load_le32(4 * word)
    }
  }

  for class in 0..12 {
    prove every k in 0..tile_height {
      (words[class / 4][k] >> (class % 4 * 8)) & 255 == frame_at(frames, 0, k)[class]
    }

    for k in 0..tile_height {
      planes[class][k] = u8((words[class / 4][k] >> (class % 4 * 8)) & 255)
    }
  }
}

// The costs of one tile's frames.
pub fn Costs.of_tile(self, sound: u32, lane: Size) -> [u8; tile_height] {
  claim every row in 0..tile_height { result[row] == @at(sound, lane, row) } by {
    unfold @at(sound, lane, row)
  }

  var costs = [u8(0); tile_height]
  for k, pair in @tables[sound][lane] {
    invariant every row in 0..2 * k {
      costs[row] == byte_of(@tables[sound][lane][row / 2], row % 2)
    }

    (costs[2 * k], costs[2 * k + 1]) = (u8(pair & 255), u8(pair >> 8))
  }

  costs
}

// Given each lane's sound, calls `visit` with each row of the tiles and every lane's cost there.
// That's a transposition: first of blocks of eight items, and then within them.
pub inline fn Costs.each_row(self, sounds: [u32], visit: fn(Int, Vector)) {
  require sounds.size == lanes

  quarters = @quarters(sounds)
  for quarter in 0..4 {
    pairs = @pairs(sounds, quarters, quarter)
    for i in 0..16 { visit(16 * quarter + i, bytes_of(pairs[i / 2], i % 2)) }
  }
}

// Every lane's costs in a quarter of the rows, two rows to a vector.
inline fn Costs.pairs(
  self,
  sounds: [u32],
  quarters: [[Vector; 8]; 4],
  quarter: Size,
) -> [Vector; 8] {
  proved require sounds.size == lanes and every sound in sounds { sound < @sound_count() }
  proved require quarter < 4 and every i in 0..8 { @has_blocks(sounds, quarters, i) }
  claim every i in 0..16 {
    every k in 0..lanes {
      byte_of(result[i / 2][k], i % 2) == @at(sounds[k], k, 16 * quarter + i)
    }
  } by {
    block_of_lane(self, sounds, quarters, k, quarter, i / 2)
  }

  transposed(quarters[quarter])
}

// For each quarter of the rows, the lanes' blocks, of which each vector has every eighth lane's.
inline fn Costs.quarters(self, sounds: [u32]) -> [[Vector; 8]; 4] {
  require sounds.size == lanes
  proved require every sound in sounds { sound < @sound_count() }
  claim every i in 0..8 { @has_blocks(sounds, result, i) }

  var quarters: [[Vector; 8]; 4] = [[[0; lanes]; 8]; 4]
  for i in 0..8 {
    (a, b) = (@tables[sounds[i]][i], @tables[sounds[i + 8]][i + 8])
    (c, d) = (@tables[sounds[i + 16]][i + 16], @tables[sounds[i + 24]][i + 24])
    blocks = transposed_blocks(a, b, c, d)
    for quarter in 0..4 { quarters[quarter][i] = blocks[quarter] }
  }

  quarters
}

inline fn transposed_blocks(a: Vector, b: Vector, c: Vector, d: Vector) -> [Vector; 4] {
  claim every quarter in 0..4 {
    every k in 0..lanes {
      result[quarter][k]
        == (if k < 8 { a } else if k < 16 { b } else if k < 24 { c } else { d })[8 * quarter
          + k % 8]
    }
  }

  (even, later_even) = (every_other_block(a, b, 0), every_other_block(c, d, 0))
  (odd, later_odd) = (every_other_block(a, b, 1), every_other_block(c, d, 1))
  [
    every_other_block(even, later_even, 0),
    every_other_block(odd, later_odd, 0),
    every_other_block(even, later_even, 1),
    every_other_block(odd, later_odd, 1),
  ]
}

// The even or the odd blocks of `a`, and then those of `b`.
inline fn every_other_block(a: Vector, b: Vector, parity: Int) -> Vector {
  proved require 0 <= parity <= 1
  claim every k in 0..lanes {
    result[k] == (if k < 16 { a } else { b })[k % 16 / 8 * 16 + parity * 8 + k % 8]
  }

  var blocks: Vector = [0; lanes]
  for k in 0..lanes {
    at = k % 16 / 8 * 16 + parity * 8 + k % 8
    blocks[k] = if k < 16 { a[at] } else { b[at] }
  }

  blocks
}

// Transposes each square of eight blocks.
inline fn transposed(vectors: [Vector; 8]) -> [Vector; 8] {
  claim every i in 0..8 {
    every k in 0..lanes { result[i][k] == vectors[k % 8][k / 8 * 8 + i] }
  }

  interleave(interleave(interleave(vectors)))
}

// Within each block, shuffles the first four vectors' items with the last four's, as cards are.
inline fn interleave(vectors: [Vector; 8]) -> [Vector; 8] {
  claim every i in 0..8 {
    every k in 0..lanes {
      result[i][k] == vectors[i / 2 + k % 2 * 4][k / 8 * 8 + i % 2 * 4 + k % 8 / 2]
    }
  }

  var mixed: [Vector; 8] = [[0; lanes]; 8]
  for i in 0..8 {
    for k in 0..lanes {
      at = k / 8 * 8 + i % 2 * 4 + k % 8 / 2
      mixed[i][k] = if k % 2 == 0 { vectors[i / 2][at] } else { vectors[i / 2 + 4][at] }
    }
  }

  mixed
}

// The low or the high byte of each item.
inline fn bytes_of(pairs: Vector, byte: Int) -> Vector {
  claim every k in 0..lanes { result[k] == byte_of(pairs[k], byte) }

  var bytes: Vector = [0; lanes]
  for k in 0..lanes {
    bytes[k] = if byte == 0 { pairs[k] & 255 } else { pairs[k] >> 8 }
  }

  bytes
}

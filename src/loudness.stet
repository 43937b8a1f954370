// Turns a recording's strengths into sounds, as `recording.to_sounds` does, a block at a time.
//
// No sound is known until the recording's loud level is, so all the strengths have to be kept. Most
// files have short decimals, and those are kept in half the room.
import sorted
import ./chroma { Chroma }

pub const block_size = 256

// The strengths of a block's frames, with a plane for each pitch class.
pub type Planes = [[F32; block_size]; 12]

type Packed = exact(Box<Planes>) | scaled(Box<Counts>, scale: F32)
type Counts = [[u16; block_size]; 12]

// `ranks` has the rank of each frame's level.
type Block { size: Size, strengths: Packed, ranks: Box<[u16; block_size]> }

// `counts` says how many frames have each rank.
pub type Strengths { blocks: List<Block>, counts: List<Size> }

// A level's rank is its exponent and the next seven bits, so ranks rise with levels. Only silence
// has rank 0, since an F32 that isn't 0 is at least 2^-149. Twelve add up to less than 2^132.
const rank_count = (150 + 132) << 7

inline fn rank_of(level: F64) -> u16 { u16((level.bits() >> 45).saturating_sub((1023 - 150) << 7)) }

pub fn Strengths.new() -> Strengths { Strengths { blocks: [], counts: List.filled(rank_count, 0) } }

// Adds the first `size` frames. Every strength in the planes has to be finite, and not negative.
pub simd fn Strengths.add(edit self, planes: Planes, size: Size) {
  require size <= block_size

  var levels = [0.0; block_size], ranks = Box.of([u16(0); block_size])
  for plane in planes {
    for k in 0..block_size { levels[k] += F64(plane[k]) }
  }

  for k in 0..block_size { ranks[k] = rank_of(levels[k]) }
  for rank in ranks[..size] { @counts[rank] += 1 }
  @blocks.push(Block { size, strengths: pack(planes), ranks })
}

// Tries whole numbers of the smallest decimal unit that leaves the largest strength in 16 bits.
inline fn pack(planes: Planes) -> Packed {
  var peaks = [F32(0); block_size]
  for plane in planes {
    for k in 0..block_size {
      peaks[k] = if plane[k] > peaks[k] { plane[k] } else { peaks[k] }
    }
  }

  var scale: F32 = 1e6
  while scale > 1.0 and peaks.count(peak => peak * scale > 65_535.0) > 0 { scale /= 10.0 }

  var counts: Box<Counts> = Box.of([[0; block_size]; 12]), misses: u32 = 0
  for class, plane in planes {
    for k in 0..block_size {
      // If this has to clamp, it's a miss.
      count = u16((plane[k] * scale + 0.5).to_int_clamped(0, 65_535))
      counts[class][k] = count
      misses |= u32(Int(F32(count) / scale != plane[k]))
    }
  }

  if misses == 0 { :scaled(counts, scale) } else { :exact(Box.of(planes)) }
}

inline fn Packed.get(self, class: Size, frame: Size) -> F32 {
  match self {
    :exact(planes) => planes[class][frame]
    :scaled(counts, scale) => F32(counts[class][frame]) / scale
  }
}

// The level that nine tenths of the frames that aren't silent are below. It lies between two
// neighbors in their order, and the ranks show which few frames those can be.
fn Strengths.loud_level(self) -> F64? {
  sounding = @counts[1..].sum()
  if sounding == 0 { return none }
  position = 0.9 * F64(sounding - 1)
  index = position.to_int() else panic("it's below a count")

  var lowest = 1, below = 0
  while below + @counts[lowest] <= index { (below, lowest) = (below + @counts[lowest], lowest + 1) }
  var highest = lowest, through = below + @counts[lowest]
  while through < min(index + 2, sounding) {
    (through, highest) = (through + @counts[highest + 1], highest + 1)
  }

  var levels = List<F64>()
  for block in @blocks {
    for frame, rank in block.ranks[..block.size] {
      if not ((lowest <= rank) & (rank <= highest)) { continue }
      var level = 0.0
      for class in 0..12 { level += F64(block.strengths.get(class, frame)) }
      levels.push(level)
    }
  }

  levels.sort()
  (try sorted.quantiles(levels[index - below..].first_items(2), [position - F64(index)]))[0]
}

pub fn Strengths.into_sounds(take self) -> List<Chroma> {
  frame_count = @blocks.sum(block => block.size)
  loud = @loud_level() else return List.filled(frame_count, chroma.silence)
  var sounds = List<Chroma>()
  sounds.reserve(frame_count + lanes)
  for block in take @blocks { add_sounds(block, loud / 100.0 / 12.0, edit sounds) }
  sounds
}

// How many frames are worked on at once.
const lanes = 16

simd fn add_sounds(block: Block, hiss: F64, edit sounds: List<Chroma>) {
  start = sounds.size
  sounds.grow_by(block.size.round_up(lanes), [0; 12])
  for at in 0..block.size by lanes {
    var strengths = [[0.0; lanes]; 12], totals = [0.0; lanes]
    for class in 0..12 {
      row = block.strengths.row(class, at)
      for k in 0..lanes { strengths[class][k] = hiss + F64(row[k]) }
      for k in 0..lanes { totals[k] += strengths[class][k] }
    }

    // Four shares go in each word.
    var words = [[u32(0); lanes]; 3]
    for class in 0..12 {
      for k in 0..lanes {
        share = (strengths[class][k] / totals[k] * chroma.whole).to_int(0, chroma.whole)
          else panic("a strength is part of its total")
        words[class / 4][k] |= u32(share) << (class % 4 * 8)
      }
    }

    edit group = sounds[start + at..][..lanes]
    for k in 0..lanes {
      for word in 0..3 { group[k].store_le32(4 * word, words[word][k]) }
    }
  }

  sounds.truncate(start + block.size)
}

inline fn Packed.row(self, class: Size, at: Size) -> [F32; lanes] {
  var row = [F32(0); lanes]
  match self {
    :exact(planes) => row.copy_from(planes[class][at..][..lanes])
    :scaled(counts, scale) => {
      own = counts[class][at..][..lanes]
      for k in 0..lanes { row[k] = F32(own[k]) / scale }
    }
  }

  row
}

import random
import ./recording

fn sounds_of(rows: [[F32; 12]]) -> (List<Chroma>, Int) {
  var strengths = Strengths.new(), planes: Planes = [[0.0; block_size]; 12]
  for block in rows.chunks(block_size) {
    for frame, row in block {
      for class, strength in row { planes[class][frame] = strength }
    }

    strengths.add(planes, block.size)
  }

  var levels = List<F64>()
  for row in rows {
    var level = 0.0
    for strength in row { level += F64(strength) }
    if level > 0.0 { levels.push(level) }
  }

  expect strengths.loud_level() == sorted.quantiles(levels, [0.9]).map(found => found[0])
  packed = strengths.blocks.count(block => block.strengths is :scaled(..))
  (strengths.into_sounds(), packed)
}

type Count = Int where 1 <= it <= 600
type Kind = decimals | few_levels | any_size | mostly_silent

test "gives the plain version's loud level and sounds" (seed: Int, count: Count, kind: Kind) {
  var rng = random.new(seed), rows = List.filled(count, [F32(0); 12])
  scale = F32(10.pow(rng.below(7)))
  for edit row in rows {
    if kind == :mostly_silent and rng.chance(0.98) { continue }
    for edit strength in row {
      strength = match kind {
        :decimals => F32(rng.below(65_535)) / scale
        :few_levels => F32(rng.below(2))
        :any_size | :mostly_silent =>
          F32.from_bits(u32(rng.below(0x7f80_0000) >> (20 * rng.below(2))))
      }
    }
  }

  (sounds, packed) = sounds_of(rows)
  expect sounds == recording.to_sounds(rows)
  if kind is :decimals | :few_levels { expect packed == count.ceil_div(block_size) }
}

test "the faintest and the loudest strengths have ranks" {
  rows = [[each(F32.from_bits(1), F32.max_value(), F32(65_535), F32(65_536), F32(0)); 12]]
  expect sounds_of(rows).0 == recording.to_sounds(rows)
}

// A sound, as the share that each of the twelve pitch classes has in it.

// The shares of C, C#, D and so on up to B, out of `whole`. They needn't add up to exactly that.
pub type Chroma = [u8; 12]

pub const whole = 255

// Silence and noise favor no pitch class.
pub const silence: Chroma = [21; 12]

// Bit 0 stands for C, and bit 11 for B. The empty set is a rest.
pub type PitchSet = u16 where it < 1 << 12

pub spec fn has_class(pitches: PitchSet, class: Int) -> Bool {
  0 <= class < 12 and (pitches >> class) & 1 == 1
}

// What the two have in common in the first `count` pitch classes.
pub spec fn overlap(a: Chroma, b: Chroma, count: Int) -> Int {
  claim result >= 0

  if count <= 0 or count > 12 { return 0 }
  overlap(a, b, count - 1) + min(a[count - 1], b[count - 1])
}

// How much of a whole sound the two don't share: about 0 if they're alike, and at most `whole`.
pub spec fn unshared(a: Chroma, b: Chroma) -> Int { max(whole - overlap(a, b, 12), 0) }

pub fn distance(a: Chroma, b: Chroma) -> u8 {
  claim result == unshared(a, b)

  var shared = 0
  for class in 0..12 { shared += min(a[class], b[class]) }
  u8(max(whole - shared, 0))
}

// The shares of strengths that are on any scale, and aren't all 0.
pub fn of_strengths(strengths: [F64; 12]) -> Chroma {
  var total = 0.0
  for strength in strengths { total += strength }

  var shares: Chroma = [0; 12]
  for class, strength in strengths {
    shares[class] = u8((strength / total * whole).to_int() else panic("a sound has no strength"))
  }

  shares
}

// What a bowed string sounds like on these pitches. Its third and fifth harmonics add the pitch
// classes a fifth and a major third above each one.
pub fn of_pitches(pitches: PitchSet) -> Chroma { bowed_sounds[pitches] }

const bowed_sounds: List<Chroma> = List.filled_by(1 << 12, pitches => bowed(u16(pitches)))

fn bowed(pitches: PitchSet) -> Chroma {
  if pitches == 0 { return silence }

  var strengths = [0.0; 12]
  for class in 0..12 {
    if (pitches >> class) & 1 == 0 { continue }
    strengths[class] += 15.0
    strengths[(class + 7) % 12] += 4.0
    strengths[(class + 4) % 12] += 1.0
  }

  of_strengths(strengths)
}

// What the alignment compares a frame with. A note also accepts a little of every pitch class, and
// a rest accepts only a little more. If silence were much cheaper in a rest than between notes, the
// cheapest path would put whole passages of staccato into a rest. If it were no cheaper, a long
// silence could pass for a repeat that was skipped.
pub fn accepted(pitches: PitchSet) -> Chroma {
  if pitches == 0 { return [17; 12] }

  var shares = of_pitches(pitches)
  for edit share in shares { share = max(share, 12) }
  shares
}

// A frame fits a sound if it's at least a quarter nearer to it than silence is.
pub fn max_distance(written: Chroma) -> Int { Int(distance(silence, written)) * 3 / 4 }

pub fn fits(frame: Chroma, written: Chroma) -> Bool {
  distance(frame, written) <= max_distance(written)
}

pub fn share_of(sound: Chroma, pitches: PitchSet) -> Int {
  var total = 0
  for class, share in sound { total += Int(share) * Int((pitches >> class) & 1) }
  total
}

const max_chord_size = 5

// The fewest pitch classes that stand out as a note or a chord: together they have over half of the
// sound, and each is over half as strong again as any other. Noise mostly has none, but about one
// frame in ten of it does by chance.
pub fn chord_in(sound: Chroma) -> PitchSet {
  var rest = sound, chord: PitchSet = 0, total = 0, weakest = 0
  for _ in 0..=max_chord_size {
    next = strongest(rest)
    if 2 * total > whole and 2 * weakest > 3 * Int(rest[next]) { return chord }
    (chord, total, weakest) = (chord | u16(1) << next, total + rest[next], rest[next])
    rest[next] = 0
  }

  0
}

pub fn strongest(sound: Chroma) -> Size {
  sound.find_max_by(share => share) else panic("a sound has twelve shares")
}

// Whether it's a chord in which the expected pitch classes have at most half of the sound.
// A note that's heard along with the echoes of earlier ones has more.
pub fn is_other_chord(sound: Chroma, expected: PitchSet) -> Bool {
  2 * share_of(sound, expected) <= whole and chord_in(sound) != 0
}

table natural_class(letter: u8) -> Int? {
  'C'  => 0
  'D'  => 2
  'E'  => 4
  'F'  => 5
  'G'  => 7
  'A'  => 9
  'B'  => 11
  else => none
}

// Reads a name such as C, F# or Bb, and returns 0 for C up to 11 for B.
pub fn pitch_class(name: Str) -> Size? {
  var class = try natural_class(try name.get(0))
  for sign in name.bytes[1..] {
    match sign {
      '#' => class += 1
      'b' => class -= 1
      else => return none
    }
  }

  class.floor_mod(12)
}

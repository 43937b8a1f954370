test pitch_class {
  "C"   => 0
  "F#"  => 6
  "Bb"  => 10
  "Cb"  => 11
  "B#"  => 0
  "F##" => 7
  ""    => none
  "H"   => none
  "Cé"  => none
}

test "a note has its harmonics, and a rest is silence" {
  expect of_pitches(1 << 9) == [0, 12, 0, 0, 51, 0, 0, 0, 0, 191, 0, 0]
  expect of_pitches(0) == silence
  expect of_strengths([0.25; 12]) == silence
}

test "a note is near itself, and far from silence and from every other note" {
  note = of_pitches(u16(1) << each(0..12))
  other = of_pitches(u16(1) << each(0..12))
  expect distance(note, silence) == 201
  if note == other { expect distance(note, other) == 1 } else { expect distance(note, other) > 200 }
}

test "distance is the same in both directions" (a: Chroma, b: Chroma) {
  expect distance(a, b) == distance(b, a)
}

test chord_in {
  [51, 51, 51, 51, 51, 0, 0, 0, 0, 0, 0, 0]     => 0b11111
  [42, 42, 42, 42, 42, 42, 0, 0, 0, 0, 0, 0]    => 0
  [31, 31, 31, 31, 31, 20, 14, 14, 13, 13, 13, 13] => 0b11111
  [30, 31, 31, 31, 31, 20, 14, 14, 14, 13, 13, 13] => 0
  [0, 0, 0, 64, 64, 19, 18, 18, 18, 18, 18, 18] => 0b11000
  [0, 0, 0, 64, 63, 20, 18, 18, 18, 18, 18, 18] => 0
  silence                                       => 0
}

test "every bowed chord of up to five pitch classes is heard" {
  for pitches in 1..1 << 12 {
    if u16(pitches).count_ones() <= 5 { expect chord_in(of_pitches(u16(pitches))) == pitches }
  }
}

test "a chord is only another one if what's expected has at most half of it" {
  expect is_other_chord([127, 64, 64, 0, 0, 0, 0, 0, 0, 0, 0, 0], 1)
  expect not is_other_chord([128, 64, 63, 0, 0, 0, 0, 0, 0, 0, 0, 0], 1)
}

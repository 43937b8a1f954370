test pitch_class {
  "C"   => 0
  "F#"  => 6
  "Bb"  => 10
  "Cb"  => 11
  "B#"  => 0
  "F##" => 7
  ""    => none
  "H"   => none
  "Cé"  => none
}

test "a note has its harmonics, and a rest is silence" {
  expect of_pitches(1 << 9) == [0, 12, 0, 0, 51, 0, 0, 0, 0, 191, 0, 0]
  expect of_pitches(0) == silence
  expect of_strengths([0.25; 12]) == silence
}

test "a note is near itself, and far from silence and from every other note" {
  note = of_pitches(u16(1) << each(0..12))
  other = of_pitches(u16(1) << each(0..12))
  expect distance(note, silence) == 201
  if note == other { expect distance(note, other) == 1 } else { expect distance(note, other) > 200 }
}

test "distance is the same in both directions" (a: Chroma, b: Chroma) {
  expect distance(a, b) == distance(b, a)
}

import random
import ./tunes { wrong_chord }

// In tenths of a second. Each word is a frame of a tenth, in which W is a chord, and _ is missing.
fn longest_in(frames: Str) -> Int {
  lines = tunes.played(frames.replace("W", wrong_chord).replace("_", "r"), 1).lines()
  var text = ""
  for at, word in frames.words().list() {
    if word != "_" { text.add("{lines[5 + at]}\n") }
  }

  heard = recording.parse(text)
  longest(heard, 100_000, 0, heard.times.size - 1) / 100_000
}

test longest_in {
  "C C# D Eb"            => 0
  "C r r r C#"           => 3
  "r r r C C#"           => 3
  "C r ~ ~ r C#"         => 4
  "C r r C r r r r C#"   => 4
  "C r r r r G r r C#"   => 4
  "C r r W W r r C#"     => 2
  "C r r W r r C#"       => 5
  "C _ _ _ _ C#"         => 4
  "C r _ _ _ r C# r r D" => 5
}

test "a soft note is heard if it lasts for two frames" {
  soft: Chroma = [70, 14, 14, 14, 14, 14, 14, 44, 14, 14, 14, 14]
  frames = [chroma.silence, soft, soft, chroma.silence, soft]
  expect List.filled_by(5, at => has_note(frames, at)) == [false, true, true, false, false]
}

test "hardly any plain noise passes for a note" {
  var rng = random.new(1)
  frames = List.filled_by(10_000, _ => {
    var strengths = [0.0; 12]
    for edit strength in strengths { strength = rng.float() }
    chroma.of_strengths(strengths)
  })

  expect List.filled_by(frames.size, at => Int(has_note(frames, at))).sum() <= 5
}

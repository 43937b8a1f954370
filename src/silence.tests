import random
import ./takes

// In tenths of a second. There's a frame every tenth, apart from those that are marked with a _.
fn longest_in(frames: Str) -> Int {
  var text = ""
  for at, line in takes.recorded(frames).lines()[5..5 + frames.size] {
    if frames[at] != '_' { text.add("{line}\n") }
  }

  heard = recording.parse(text)
  longest(heard, 100_000, 0, heard.times.size - 1) / 100_000
}

test longest_in {
  "0123"       => 0
  "0...1"      => 3
  "...01"      => 3
  "0.~~.1"     => 4
  "0..0....1"  => 4
  "0....7..1"  => 4
  "0..##..1"   => 2
  "0..#..1"    => 5
  "0____1"     => 4
  "0.___.1..2" => 5
}

test "a soft note is heard if it lasts for two frames" {
  soft: Chroma = [70, 14, 14, 14, 14, 14, 14, 44, 14, 14, 14, 14]
  frames = [chroma.silence, soft, soft, chroma.silence, soft]
  expect List.filled_by(5, at => has_note(frames, at)) == [false, true, true, false, false]
}

test "hardly any plain noise passes for a note" {
  var rng = random.new(1)
  frames = List.filled_by(10_000, _ => {
    var strengths = [0.0; 12]
    for edit strength in strengths { strength = rng.float() }
    chroma.of_strengths(strengths)
  })

  expect List.filled_by(frames.size, at => Int(has_note(frames, at))).sum() <= 5
}

import ./chroma
import ./route
import ./timeline { Voice }
import ./tunes

// How many beats of what's played are tuning, at 120.
fn beats_of_tuning(written: Str, played: Str) -> Int { beats_in(written, tunes.played(played)) }

fn beats_in(written: Str, text: Str, repeats: Str = "") -> Int {
  parsed = score.parse(tunes.in_unison(written, repeats))
  (unfolded, heard) = (route.unfold(parsed), recording.parse(text))
  line = Voice(parsed, 0).along(parsed, unfolded)
  count = frame_count(heard, 100_000, unfolded.bars(parsed), line)

  // The recording begins with a beat of silence.
  (heard.frames[..count].find_last_where(frame => frame != chroma.silence) else 0) / 5
}

test beats_of_tuning {
  "F B F B", "A:4 r:2 F B F B"                               => 4
  "F B F B", "C:4 G+D:4 r E:4 r:2 F B F B"                   => 13
  "F B F B", "B:0.4 r:0.6 A:4 r:2 F B F B"                   => 5

  // These are just within the rule, and then just outside it.
  "F B F B", "A:3 r:0.6 F B F B"                             => 3
  "F B F B", "A:2.8 r:2 F B F B"                             => 0
  "F B F B", "A:4 r:0.4 F B F B"                             => 0
  "F B F B", "B:4 r:2 F B F B"                               => 0
  "F B F B", "B A:4 r:2 F B F B"                             => 0
  "F B F B", "A:4 r:2 B D:4 r:2 F B F B"                     => 4

  // The part begins on the last string, or on a wrong note, or on short notes with gaps.
  "A B F B", "A:4 r:2 A B F B"                               => 4
  "A r A r | B F B F", "A:4 r:2 A r A r B F B F"             => 4
  "A D A D | B F B F", "A:4 D:4 r:2 A D A D B F B F"         => 8
  "A B F B", "A:4 D:4 r:2 F B F B"                           => 8
  "F F F B", "A:4 r:2 F:0.2 r:0.8 F:0.2 r:0.8 F:0.2 r:0.8 B" => 4

  // It's written to begin like tuning, and may have some before it.
  "A:4 | r:2 B F", "A:4 r:2 B F"                             => 0
  "A:4 | r:2 B F", "A:4 r:2 A:4 r:2 B F"                     => 4
  "A:4 | r:2 A A | B F B F", "A:4 r:2 A A B F B F"           => 0
  "A:4 | r:2 A A | B F B F", "A:4 r:2 A:4 r:2 A A B F B F"   => 4
  "A:4 | A:4 | B F B F", "A:3 r A:3 r B F B F"               => 0
  "A:4 | r:4 | A:4", "A:4 r:4 A:4"                           => 0
  "r:4 | D+G:4 | r:2 B F", "A:4 r:2 D+G:4 r:2 B F"           => 4

  // Its first note has a fermata, and comes again after a short rest.
  "E:2 r:0.5 E:1.5 | B F B F", "E:6.4 r:0.6 E:1.4 B F B F"   => 0
  "C:2 r C | F B F B", "C:3 r C:3 F B F B"                   => 0

  // A rest that's too short to hear doesn't make tuning pass for the first note.
  "A:0.9 r:0.1 A F B", "A:4 r:2 A A F B"                     => 4

  // Slow quarters, and a tune over a drone.
  "A r B F", "A:4 r:4 B:4 F:4"                               => 0
  "D+F D+G D+A D+B | r:2 F B", "D+F D+G D+A D+B r:2 F B"     => 0
}

test "missing frames count as the silence after tuning" {
  lines = tunes.played("A:4 r:2 A B F B").lines()
  expect beats_in("A B F B", (lines[..25] + lines[35..]).join("\n")) == 4
}

test "a part that's all long open strings and rests keeps them all" {
  tune = "A:4 | r:4 | D:4 | r:4 | ".repeat(10)
  expect beats_of_tuning(tune, tune) == 0
}

test "an opening keeps its first string if that's heard to turn into the next pair too soon" {
  expect beats_of_tuning("A:4 | A+E:4 | r:2 B F", "A:0.2 A+E:2.8 r A+E:3 r:3 B F") == 0
}

fn beats_before_repeats(written: Str, repeats: Str, played: Str) -> Int {
  beats_in(written, tunes.played(played), repeats)
}

test beats_before_repeats {
  // The first time through isn't tuning, though what's left would be the part without its repeat.
  "G:4 | D:3 r | B F B F", "repeat 1 2", "G:4 D:3 r G:4 D:3 r B F B F"   => 0
  "G:4 | D:4 | B F B F", "repeat 1 2", "G:5 D:7 r:9 G:4 D:4 B F B F"     => 0

  // The tuning has more of the part's notes than the playing does, but doesn't lead to its end.
  "A:4 | D:4", "repeat 1 2", "A:4 D:4 A:4 D:4 r:2 A:4 D:4"               => 16

  // A repeat on one pitch goes by its rests, and then by its length.
  "G:3 r | B F B F", "repeat 1 1", "G:6 r G:3 r B F B F"                 => 0
  "G:3 r | G:3 r | B F B F", "repeat 1 2", "G:5 r:3 G:3 r G:3 r B F B F" => 5
  "G:4 | B F B F", "repeat 1 1", "G:4 r G:4 B F B F"                     => 0
  "G:4 | B F B F", "repeat 1 1", "G:5 r:3 G:4 B F B F"                   => 5
  "G:4 | B F B F", "repeat 1 1", "G:5 r:3 G:8 B F B F"                   => 5

  // Skipped bars take no time, in the opening or after it.
  "A:4 | r:4 | r:4 | B F B F", "repeat 2 3", "A:5 r:3 A:4 r:8 B F B F"   => 5
  "A:8 | B:8 | F B F B", "repeat 3 4", "A:3 r A:4 B:8 F B F B"           => 0
}

test "many repeats that sound alike don't have to be tried in every combination" {
  tune = "G:3 r | {"{each("G:2 D:2", "G:3 r", "r:4")} | ".repeat(60)} B F B F"
  repeats = List.filled_by(60, at => "repeat {at + 2} {at + 2}").join("\n")
  expect beats_before_repeats(tune, repeats, tune) == 0
}

test "an opening with a rest in every bar keeps them all after tuning" {
  tune = "G:3 r | C:3 r | D:3 r | ".repeat(each(4, 20)) + "B F B F"
  expect beats_of_tuning(tune, "A:4 r E:4 r:2 {tune}") == 9
}

test "after tuning with over 32 silences, an opening may still have eight of its own" {
  tune = "G:3 r | ".repeat(7) + "D:3 r | B F B F"
  expect beats_of_tuning(tune, "A:3 r E:3 r ".repeat(18) + tune) == 143
}

test "two strings that are tuned together aren't two notes of a skipped repeat" {
  tune = "{each("G:4 | D:4", "D:4 | G:4")} | B F B F"
  text = tunes.played("G+D:5 r:3 {tune}", has_harmonics: true)
  expect beats_in(tune, text, "repeat 1 2") == 5
}

test "a short rest in the first pitch isn't the end of tuning, though bars of rest may be skipped" {
  played = "G:3.75 r:0.25 G:3.75 r:8.25 B F B F"
  text = tunes.played(played, 24, 50)
  expect beats_in("G:3.75 r:0.25 | G:3.75 r:0.25 | r:4 | B F B F", text, "repeat 3 3") == 0
}

test "tuning is found before a part that's all long open strings" {
  tune = "G:4 | C:3 r | E:3 r"
  expect beats_before_repeats(tune, "repeat 3 3", "G:7 r:2 {tune} E:3 r") == 7
}

test "even tuning doesn't pass for the notes before a wrong one" {
  expect beats_of_tuning("A D B F", "A:4 D:4 r:2 A D C# F") == 8
}

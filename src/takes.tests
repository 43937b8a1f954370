// Scores and perfectly clean recordings, for tests that compare a whole report.

// Each digit is a pitch class, and there are four to a bar.
const melody = "21250420401504212035452345453534353102513145323523053241431043424202541205021520"

// The notes of these bars, which count from 1.
pub fn notes_of(first: Size, last: Size) -> Str { melody[4 * (first - 1)..4 * last] }

// A score in which all four play the melody. `more_lines` come after the bars.
pub fn unison(bar_count: Size, beats: Int, more_lines: Str = "") -> Text {
  var text = "parts v1 v2 va vc\nbars 1-{bar_count} {beats}\n{more_lines}\n"
  for part in ["v1", "v2", "va", "vc"] { text.add(part_lines(part, 1, bar_count, beats)) }
  text
}

// The same for another tune, in bars of four beats that spaces separate.
pub fn unison_of(tune: Str, more_lines: Str = "") -> Text {
  var text = "parts v1 v2 va vc\nbars 1-{tune.words().count()} 4\n{more_lines}\n"
  for part in ["v1", "v2", "va", "vc"] { text.add(tune_lines(part, 1, tune.replace(" ", ""), 4)) }
  text
}

pub fn without_lines(text: Str, starts: [Str]) -> Text {
  text.lines().filter(line => not starts.any(start => line.starts_with(start))).join("\n") + "\n"
}

pub fn part_lines(part: Str, first: Size, last: Size, beats: Int) -> Text {
  tune_lines(part, first, notes_of(first, last), beats)
}

fn tune_lines(part: Str, first: Size, tune: Str, beats: Int) -> Text {
  var text = ""
  for at, class in tune.char_list() {
    text.add("{part} {first + at / 4} {at % 4 * beats + 4}/4 {beats}/4 6{class}\n")
  }

  text
}

// The frames of these bars. In `shape`, which is how each note is played, an x is the note.
pub fn bars(first: Size, last: Size, shape: Str = "xxxxx") -> Text {
  notes_of(first, last).char_list().map(class => shape.replace("x", "{class}")).join("")
}

// The frames of these pitch classes, each of which lasts for `frame_count`.
pub fn notes(classes: Str, frame_count: Size) -> Text {
  classes.char_list().map(class => "{class}".repeat(frame_count)).join("")
}

pub fn pause(frame_count: Size) -> Text { ".".repeat(frame_count) }

// A frame is a pitch class in base 12, a dot for silence, a ~ for noise or a # for a chord of five
// high notes. Five frames of silence are added at each end.
pub fn recorded(frames: Str, step_ms: Int = 100, start_ms: Int = 0) -> Text {
  var text = ""
  for at, frame in "{pause(5)}{frames}{pause(5)}".char_list() {
    text.add((F64(start_ms + at * step_ms) / 1000.0).to_fixed(3))
    for class in 0..12 {
      is_on = frame == '~' or (frame == '#' and class is 6 | 8..=11) or frame.to_digit(12) == class
      text.add(",{Int(is_on)}")
    }

    text.add("\n")
  }

  text
}

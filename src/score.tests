const heading = "parts a b c d\nbars 1-4 3\n"

const sample = """
  # A pickup, and a repeat with two endings.
  parts v1 v2 va vc
  bars 0 1
  bars 1-2 3
  bars 3a 3/2
  bars 3b 1.5
  repeat 1 3a ending 3a

  v1 0 1 2 F#4
  vc 2 4/3 1/3 C2 G 64
  """

test "reads bars, repeats and notes" {
  score = parse(sample)
  expect score.parts.map(part => part.name) == ["v1", "v2", "va", "vc"]
  expect score.bars.map(bar => "{bar.name}:{bar.end}").join(" ")
    == "0:240 1:960 2:1680 3a:2040 3b:2400"
  expect score.repeats == [Repeat { first: 1, ending: 3, end: 4 }]
  expect score.parts[0].notes == [Note { start: 0, end: 480, pitches: 1 << 6 }]
  expect score.parts[3].notes == [Note { start: 1040, end: 1120, pitches: 0b1001_0001 }]
  expect parse("\u{feff}" + sample.replace("\n", "\r\n")) == score
}

test "septuplets leave no gaps" {
  notes = parse(heading + List.filled_by(7, i => "a 1 {7 + i}/7 1/7 C\n").join("")).parts[0].notes
  expect every i in 1..7 { notes[i - 1].end == notes[i].start }
}

fn complaint(text: Str) -> Text {
  _ = parse(text) catch mistake { return "{mistake.line else 0}: {mistake.message}" }
  "none"
}

test complaint {
  ""                 => "0: there's no `parts` line"
  "parts a b c d"    => "0: there's no `bars` line"
  "parts a b c"      => "1: expected the names of four parts"
  "parts a b c a"    => "1: two parts are named a"
  "parts a b c bars" => "1: a part can't be named bars"
}

fn complaint_after_heading(text: Str) -> Text { complaint(heading + text) }

test complaint_after_heading {
  "parts e f g h"           => "3: the parts are already named"
  "bars 5"                  => "3: expected `bars FIRST-LAST BEATS` or `bars NAME BEATS`"
  "bars 4-5 3"              => "3: there's already a bar 4"
  "bars 6-5 3"              => "3: the bars 6-5 run backward"
  "bars 5-x 3"              => "3: expected two bar numbers in 5-x"
  "bars 5 0"                => "3: a bar can't be as short as 0 beats"
  "bars 5 3/0"              => "3: 3/0 isn't a number of beats, as 2, 1.5 or 4/3 is"
  "bars 5-99999999999 1000" => "3: a score can have up to 250,000 beats, and as many bars"
  "repeat 1"                => "3: expected `repeat FIRST LAST`, and maybe `ending BAR`"
  "repeat 2 1"              => "3: the repeat runs backward"
  "repeat 1 5"              => "3: no line above names a bar 5"
  "repeat 1 2 ending 1"     => "3: the first ending has to be in the repeat, after its first bar"
  "repeat 1 2 ending 3"     => "3: the first ending has to be in the repeat, after its first bar"
  "repeat 1 2\nrepeat 2 3"  => "4: a repeat has to begin after the end of the one before"
  "repeat 1 2\nrepeat 3 3"  => "none"
  "a 1 1 1"                 => "3: expected a note, as `PART BAR BEAT LENGTH PITCH`"
  "e 1 1 1 C"               => "3: no line above names a part e"
  "a 1 0 1 C"               => "3: bar 1 has no beat 0"
  "a 1 4 1 C"               => "3: bar 1 has no beat 4"
  "a 1 1 0 C"               => "3: a note can't be as short as 0 beats"
  "a 1 1 -1 C"              => "3: -1 isn't a number of beats, as 2, 1.5 or 4/3 is"
  "a 4 3 2 C"               => "3: the note lasts beyond the last bar so far"
  "a 4 3 1 C"               => "none"
  "a 1 1 1e300 C"           => "3: a score can have up to 250,000 beats, and as many bars"
  "a 1 1 1 H4"              => "3: H4 isn't a pitch, as F#4 or 66 is"
  "a 1 1 1 128"             => "3: 128 isn't a pitch, as F#4 or 66 is"
}

test "a damaged score is read or refused, with no panic" (position: u16, replacement: Char) {
  at = Int(position) % sample.size
  score = parse("{sample[..at]}{replacement}{sample[at + 1..]}") catch _ { return }
  expect score.parts.size == 4
}

import random
import /demo/performer { Room }
import ./judging {
  BarPosition, all_bars, judge_playing, judge_recording, outline, outline_of, steady, tune_score,
}
import ./made_up { span_of }
import ./recording
import ./tunes { melody, shaped, wrong_chord }

test "rests get no tempo, whether or not the player counts them out" {
  bars = each(steady(all_bars), steady([0, 1, 2, 5, 6, 7]))
  expect outline(judge_playing(tune_score(1, rest_bars: [3, 4]), bars))
    == "120 120 120 rest rest 120 120 120"
}

test "a bar that's half rest gets no tempo, and one with less rest does" {
  notes = "a 4 1 1 C\na 4 3 1 D\na 5 1 1 E\na 5 3 1 F\na 5 4 1/2 D"
  expect outline(judge_playing(tune_score(1, notes, [3, 4]), steady(all_bars)))
    == "120 120 120 rest 120 120 120 120"
}

// The time of a bar of 240 ticks that matches well, and whose span takes a second, or its verdict.
fn verdict_on_span(ticks: Int, frames: Size) -> Text {
  heard = HeardBar { tally: hearing.Tally {}, span: span_of(ticks, 1_000_000, frames) }
  found = verdict_alone(Bar { name: "1", start: 0, end: 240 }, 0, heard, 0)
  if found is :timed(bar) { "{bar.time}" } else { "{found}" }
}

test verdict_on_span {
  240, 4 => "1000000"
  240, 3 => "held"
  120, 4 => "2000000"
  119, 4 => "held"
  0, 4   => "held"
}

test "bars that are left out where no repeat is marked are poor, and never skipped" {
  expect outline(judge_playing(tune_score(1), steady([0, 1, 2, 5, 6, 7])))
    == "120 120 120 poor poor 120 120 120"
}

test "a bar of wrong notes or of silence gets no tempo, and no other bar gets a wrong one" (
  seed: Int,
  bad_bar: BarPosition,
  is_silent: Bool,
) {
  var bars = steady(all_bars)
  bars[bad_bar].manner = if is_silent { :silent } else { :wrong_notes }
  verdicts = judge_playing(tune_score(seed), bars, Room { seed })
  expect verdicts[bad_bar] == :poor
  for bar, verdict in verdicts {
    if (bar - bad_bar).abs() > 1 { expect verdict is :timed(_) }
    if verdict is :timed(own) { expect (own.time - 2_000_000).abs() <= 50_000 }
  }
}

test "a recording of silence, or of one frame, gets no tempo" {
  written = tune_score(1)
  text = each(performer.record(written, 1, steady(all_bars), Room {}), "0 1 0 0 0 0 0 0 0 0 0 0 0")
  judged = judge_recording(written, recording.parse(text))
  expect judged.verdicts == List.filled(8, Verdict.poor)
}

// The outline when each of bar 4's notes has this shape, in which W is a wrong chord.
fn outline_with_shape(shape: Str) -> Text {
  bar = shaped(melody(4, 4), shape.replace("W", wrong_chord))
  outline_of(tunes.played(melody(1, 3) + bar + melody(5, 8), 10, 50))
}

test outline_with_shape {
  "x:0.2 W:0.5 x:0.3"             => "120 120 120 120 120 120 120 120"
  "x:0.5 W:0.5"                   => "120 120 120 120 120 120 120 120"
  "x:0.1 ~:0.2 W:0.4 ~:0.2 x:0.1" => "120 120 120 120 120 120 120 120"
  "x:0.4 W:0.6"                   => "120 120 120 poor 120 120 120 120"
  "W:0.6 x:0.4"                   => "120 120 120 poor 120 120 120 120"
  "x:0.1 ~:0.1 W:0.6 ~:0.1 x:0.1" => "120 120 120 poor 120 120 120 120"
}

type NoteCount = Int where 1 <= it <= 4
type ChordSize = Int where 2 <= it <= 5
type Halves = Int where 0 <= it <= 2

// One bar of the tune is rewritten as `notes` even notes. The player covers part of each with a
// chord of `size` pitch classes, and touches the note for the remainder, `lead` halves of which
// come before the chord.
data Smudge { seed: Int, bar: BarPosition, notes: NoteCount, size: ChordSize, lead: Halves }

fn judge_smudged(smudge: Smudge, percent: Int) -> List<Verdict> {
  // Each note differs from the one before, and the chords have none of the tune's pitch classes.
  tune = tune_score(smudge.seed).parts[0].notes
  sides = [4 * smudge.bar - 1, 4 * smudge.bar + 4].filter_map(at => tune.get(at)?.pitches)
  own = [0, 1, 2, 3, 4, 5].filter(class => not sides.has(u16(1) << class))
  var wrong = [6, 7, 8, 9, 10, 11]

  var rng = random.new(smudge.seed), written = "", played = ""
  (line, length) = ("a {smudge.bar + 1}", 4.0 / F64(smudge.notes))
  covered = length * F64(percent) / 100.0
  before = (length - covered) * F64(smudge.lead) / 2.0
  for note in 0..smudge.notes {
    (start, class) = (1.0 + F64(note) * length, own[note])
    written.add("{line} {start} {length} {class}\n")
    rng.shuffle(edit wrong)
    chord = wrong[..smudge.size].map(each => "{each}").join(" ")
    played.add("{line} {start + before} {covered} {chord}\n")
    if smudge.lead > 0 { played.add("{line} {start} {before} {class}\n") }
    if smudge.lead < 2 {
      played.add("{line} {start + before + covered} {length - covered - before} {class}\n")
    }
  }

  room = Room { seed: smudge.seed, held_share: 1.0, echo_seconds: 0.01 }
  text = performer.record(tune_score(smudge.seed, played, [smudge.bar]), 0, steady(all_bars), room)
  rewritten = tune_score(smudge.seed, written, [smudge.bar])
  judge_recording(rewritten, recording.parse(text)).verdicts
}

type Most = Int where 60 <= it <= 85

test "a bar that's mostly wrong chords is poor, wherever in its notes they come" (
  smudge: Smudge,
  percent: Most,
) {
  verdicts = judge_smudged(smudge, percent)

  // Rarely, the alignment puts a lone note's whole chord inside the next bar or the one before.
  // Then that bar is the poor one.
  expect verdicts[smudge.bar] == :poor
    or (verdicts[smudge.bar] == :held and smudge.notes == 1 and verdicts.has(:poor))
  for bar, verdict in verdicts {
    if (bar - smudge.bar).abs() > 1 { expect verdict is :timed(_) }
  }
}

test "a bar gets no tempo if its chord is aligned with a note in the bar before" {
  smudge = Smudge { seed: 0, bar: 5, notes: 1, size: 2, lead: 0 }
  expect outline(judge_smudged(smudge, 77)) == "120 120 120 120 poor held 120 120"
}

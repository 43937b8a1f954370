import random
import /demo/performer { Played, Room }
import ./judging {
  BarPosition, all_bars, is_120, judge_playing, judge_take, outline, outline_of, steady, tune_score,
}
import ./made_up { span_of }
import ./recording
import ./tunes { melody, shaped, wrong_chord }

type Tempo = Int where 80 <= it <= 150

test "finds each bar's tempo, to within two frames" (
  seed: Int,
  tempos: [Tempo; 8],
  is_staccato: Bool,
  is_noisy: Bool,
) {
  room = Room {
    seed,
    held_share: if is_staccato { 0.4 } else { 1.0 },
    noise: if is_noisy { 0.06 } else { 0.0 },
  }

  bars = List.filled_by(8, bar => Played { bar, tempo: F64(tempos[bar]) })
  for bar, verdict in judge_playing(tune_score(seed), bars, room) {
    // The last bar is timed over three of its four beats, which scales its error up.
    max_error = if bar == 7 { 50_000 * 4 / 3 } else { 50_000 }
    expect verdict is :timed(own) and (own.time - 240_000_000 / tempos[bar]).abs() <= max_error
  }
}

test "slow staccato in a noisy room isn't taken for one long rest, nor the noise for a note" {
  bars = all_bars.map(bar => Played { bar, tempo: 80.0 })
  seed = each(0, 8)
  room = Room { seed, held_share: each(0.4, 0.2), noise: 0.06 }
  expect outline(judge_playing(tune_score(seed), bars, room)) == "80 80 80 80 80 80 80 80"
}

test "bars that are left out where no repeat is marked are poor, and never skipped" {
  expect outline(judge_playing(tune_score(1), steady([0, 1, 2, 5, 6, 7])))
    == "120 120 120 poor poor 120 120 120"
}

test "rests get no tempo, whether or not the player counts them out" {
  bars = each(steady(all_bars), steady([0, 1, 2, 5, 6, 7]))
  expect outline(judge_playing(tune_score(1, rest_bars: [3, 4]), bars))
    == "120 120 120 rest rest 120 120 120"
}

test "a bar that's half rest gets no tempo, and one with less rest does" {
  notes = "a 4 1 1 C\na 4 3 1 D\na 5 1 1 E\na 5 3 1 F\na 5 4 1/2 D"
  expect outline(judge_playing(tune_score(1, notes, [3, 4]), steady(all_bars)))
    == "120 120 120 rest 120 120 120 120"
}

test "a bar of wrong notes or of silence gets no tempo, and no other bar gets a wrong one" (
  seed: Int,
  bad_bar: BarPosition,
  is_silent: Bool,
) {
  var bars = steady(all_bars)
  bars[bad_bar].manner = if is_silent { :silent } else { :wrong_notes }
  verdicts = judge_playing(tune_score(seed), bars, Room { seed })
  expect verdicts[bad_bar] == :poor
  for bar, verdict in verdicts {
    if (bar - bad_bar).abs() > 1 { expect verdict is :timed(_) }
    if verdict is :timed(own) { expect (own.time - 2_000_000).abs() <= 50_000 }
  }
}

test "a recording of silence, or of one frame, gets no tempo" {
  written = tune_score(1)
  text = each(performer.record(written, 1, steady(all_bars), Room {}), "0 1 0 0 0 0 0 0 0 0 0 0 0")
  judged = judge_take(written, recording.parse(text))
  expect judged.verdicts == List.filled(8, Verdict.poor)
}

test "a player who breaks off, goes back or leaves bars out gets no wrong tempo" {
  bars = each(
    steady([0, 1, 2, 3, 4]),
    steady([0, 1, 2, 3, 2, 3, 4, 5, 6, 7]),
    steady([0, 1, 2, 5, 6, 7]),
  )
  seed = each(-1, 55, 178, 180)
  verdicts = judge_playing(tune_score(seed), bars, Room { seed })
  expect verdicts[0] is :timed(_)
  for verdict in verdicts {
    if verdict is :timed(own) { expect (own.time - 2_000_000).abs() <= 50_000 }
  }
}

// The time of a bar of 240 ticks that matches well, and whose span takes a second, or its verdict.
fn verdict_on_span(ticks: Int, frames: Size) -> Text {
  heard = HeardBar { tally: hearing.Tally {}, span: span_of(ticks, 1_000_000, frames) }
  found = verdict_alone(Bar { name: "1", start: 0, end: 240 }, 0, heard, 0)
  if found is :timed(bar) { "{bar.time}" } else { "{found}" }
}

test verdict_on_span {
  240, 4 => "1000000"
  240, 3 => "held"
  120, 4 => "2000000"
  119, 4 => "held"
  0, 4   => "held"
}

// Eight bars of notes of mixed lengths. Each may be a rest, or repeat the pitch before, by these
// chances. A note is written with `written_share` of its length, and the remainder is rest.
fn rhythm_score(seed: Int, rests: F64, repeats: F64, written_share: F64 = 1.0) -> Score {
  var rng = random.new(seed), text = "parts a b c d\nbars 1-8 4\n", class = 0
  for bar in 1..=8 {
    var sixteenth = 0
    while sixteenth < 16 {
      length = min([1, 2, 2, 4, 4, 6, 8][rng.below(7)], 16 - sixteenth)
      if not rng.chance(rests) {
        if not rng.chance(repeats) { class = (class + 1 + rng.below(5)) % 6 }
        text.add("a {bar} {sixteenth + 4}/4 {F64(length) / 4.0 * written_share} {class}\n")
      }

      sixteenth += length
    }
  }

  score.parse(text)
}

test "whatever the rhythm, a steady player gets no tempo but their own" {
  seed = each(0..60)
  written = rhythm_score(seed, rests: 0.25, repeats: 0.5)
  for verdict in judge_playing(written, steady(all_bars), Room {
    seed,
    held_share: each(0.5, 1.0),
  }) {
    expect verdict is not :stop
    if verdict is :timed(own) { expect is_120(own.time) }
  }
}

test "a note list with a sliver of rest after each note, as from MIDI, is judged as any other" {
  var text = "parts a b c d\nbars 1-3 4\n"
  for note in 0..24 {
    text.add("a {note / 8 + 1} {note % 8 + 2}/2 0.475 {note % 5}\n")
  }

  room = Room { held_share: 1.0, frames_per_second: each(20.0, 40.0) }
  expect outline(judge_playing(score.parse(text), steady([0, 1, 2]), room)) == "120 120 120"
}

test "a player who holds notes through their short rests gets every tempo" {
  (seed, written_share) = (each(0..12), each(0.99, 0.95, 0.85))
  room = Room { seed, frames_per_second: each(20.0, 50.0) }
  heard = recording.parse(performer.record(rhythm_score(seed, 0.0, 0.0), 0, steady(all_bars), room))
  written = rhythm_score(seed, 0.0, 0.0, written_share)
  for verdict in judge_take(written, heard).verdicts {
    expect verdict is :timed(own) and is_120(own.time)
  }
}

test "repeated notes that are played as written are never poor, however short" {
  seed = each(0..20)
  room = Room { seed, held_share: each(0.5, 0.95), frames_per_second: each(40.0, 100.0) }
  expect not judge_playing(rhythm_score(seed, 0.0, 0.6), steady(all_bars), room).has(:poor)
}

type NoteCount = Int where 1 <= it <= 4
type ChordSize = Int where 2 <= it <= 5
type Halves = Int where 0 <= it <= 2

// One bar of the tune is rewritten as `notes` even notes. The player covers part of each with a
// chord of `size` pitch classes, and touches the note for the remainder, `lead` halves of which
// come before the chord.
data Smudge { seed: Int, bar: BarPosition, notes: NoteCount, size: ChordSize, lead: Halves }

fn judge_smudged(smudge: Smudge, percent: Int) -> List<Verdict> {
  // Each note differs from the one before, and the chords have none of the tune's pitch classes.
  tune = tune_score(smudge.seed).parts[0].notes
  sides = [4 * smudge.bar - 1, 4 * smudge.bar + 4].filter_map(at => tune.get(at)?.pitches)
  own = [0, 1, 2, 3, 4, 5].filter(class => not sides.has(u16(1) << class))
  var wrong = [6, 7, 8, 9, 10, 11]

  var rng = random.new(smudge.seed), written = "", played = ""
  (line, length) = ("a {smudge.bar + 1}", 4.0 / F64(smudge.notes))
  covered = length * F64(percent) / 100.0
  before = (length - covered) * F64(smudge.lead) / 2.0
  for note in 0..smudge.notes {
    (start, class) = (1.0 + F64(note) * length, own[note])
    written.add("{line} {start} {length} {class}\n")
    rng.shuffle(edit wrong)
    chord = wrong[..smudge.size].map(each => "{each}").join(" ")
    played.add("{line} {start + before} {covered} {chord}\n")
    if smudge.lead > 0 { played.add("{line} {start} {before} {class}\n") }
    if smudge.lead < 2 {
      played.add("{line} {start + before + covered} {length - covered - before} {class}\n")
    }
  }

  room = Room { seed: smudge.seed, held_share: 1.0, echo_seconds: 0.01 }
  text = performer.record(tune_score(smudge.seed, played, [smudge.bar]), 0, steady(all_bars), room)
  rewritten = tune_score(smudge.seed, written, [smudge.bar])
  judge_take(rewritten, recording.parse(text)).verdicts
}

type Most = Int where 60 <= it <= 85

test "a bar that's mostly wrong chords is poor, wherever in its notes they come" (
  smudge: Smudge,
  percent: Most,
) {
  verdicts = judge_smudged(smudge, percent)

  // Rarely, the alignment puts a lone note's whole chord inside the next bar or the one before.
  // Then that bar is the poor one.
  expect verdicts[smudge.bar] == :poor
    or (verdicts[smudge.bar] == :held and smudge.notes == 1 and verdicts.has(:poor))
  for bar, verdict in verdicts {
    if (bar - smudge.bar).abs() > 1 { expect verdict is :timed(_) }
  }
}

test "a bar gets no tempo if its chord is aligned with a note in the bar before" {
  smudge = Smudge { seed: 0, bar: 5, notes: 1, size: 2, lead: 0 }
  expect outline(judge_smudged(smudge, 77)) == "120 120 120 120 poor held 120 120"
}

test "good playing keeps its tempos in a noisy or an echoing room" {
  seed = each(0..8)
  room = each(
    Room { seed, held_share: 0.2, noise: 0.06 },
    Room { seed, held_share: 0.3, noise: 0.15 },
    Room { seed, echo_seconds: 0.15 },
    Room { seed, held_share: 0.4, echo_seconds: 0.3 },
  )
  expect judge_playing(tune_score(seed), steady(all_bars), room)
    .all(verdict => verdict is :timed(_))
}

// The outline when each of bar 4's notes has this shape, in which W is a wrong chord.
fn outline_with_shape(shape: Str) -> Text {
  bar = shaped(melody(4, 4), shape.replace("W", wrong_chord))
  outline_of(tunes.played(melody(1, 3) + bar + melody(5, 8), 10, 50))
}

test outline_with_shape {
  "x:0.2 W:0.5 x:0.3"             => "120 120 120 120 120 120 120 120"
  "x:0.5 W:0.5"                   => "120 120 120 120 120 120 120 120"
  "x:0.1 ~:0.2 W:0.4 ~:0.2 x:0.1" => "120 120 120 120 120 120 120 120"
  "x:0.4 W:0.6"                   => "120 120 120 poor 120 120 120 120"
  "W:0.6 x:0.4"                   => "120 120 120 poor 120 120 120 120"
  "x:0.1 ~:0.1 W:0.6 ~:0.1 x:0.1" => "120 120 120 poor 120 120 120 120"
}

test "a take is judged just as a piece that had only its bars would be" (
  seed: Int,
  ends: [BarPosition; 2],
  tempos: [Tempo; 8],
  bad_bar: BarPosition,
) {
  (start, end) = (min(ends[0], ends[1]), max(ends[0], ends[1]) + 1)
  written = rhythm_score(seed, rests: 0.25, repeats: 0.2)
  var text = "parts a b c d\nbars {start + 1}-{end} 4\n"
  for note in written.parts[0].notes {
    (bar, beat) = (note.start / 960, F64(note.start % 960) / 240.0 + 1.0)
    if start <= bar < end {
      text.add("a {bar + 1} {beat} {note.end - note.start}/240 {note.pitches.trailing_zeros()}\n")
    }
  }

  var bars = List.filled_by(8, bar => Played { bar, tempo: F64(tempos[bar]) })
  bars[bad_bar].manner = :wrong_notes
  heard = recording.parse(performer.record(written, 0, bars[start..end], Room { seed }))
  expect judge_take(written, heard, start, end) == judge_take(score.parse(text), heard)
}

// Judges bars of one beat. Each word is a bar's time in milliseconds, or else is poor, rest or
// skipped. Each bar has this many milliseconds of silence.
pub fn judge_bars(words: Str, silence_ms: Int = 0) -> List<Verdict> {
  heard: List<HeardBar?> = words.words().map(word => {
    if word == "skipped" { return none }
    span = span_of(240, 1000 * (word.to_int() else 1), silence: 1000 * silence_ms)
    some(HeardBar { tally: hearing.Tally { missed_notes: Int(word == "poor") }, span })
  })

  bars = List.filled_by(heard.size, i => Bar { name: "{i}", start: 240 * i, end: 240 * (i + 1) })
  verdicts(bars, words.words().map(word => if word == "rest" { 240 } else { 0 }), heard, 0)
}

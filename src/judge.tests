import random
import /demo/performer { Played, Room }
import ./judging {
  BarPosition, all_bars, is_120, judge_playing, judge_recording, outline, steady, tune_score,
}
import ./made_up { span_of }

type Tempo = Int where 80 <= it <= 150

test "finds each bar's tempo, to within two frames" (
  seed: Int,
  tempos: [Tempo; 8],
  is_staccato: Bool,
  is_noisy: Bool,
) {
  room = Room {
    seed,
    held_share: if is_staccato { 0.4 } else { 1.0 },
    noise: if is_noisy { 0.06 } else { 0.0 },
  }

  bars = List.filled_by(8, bar => Played { bar, tempo: F64(tempos[bar]) })
  for bar, verdict in judge_playing(tune_score(seed), bars, room) {
    // The last bar is timed over three of its four beats, which scales its error up.
    max_error = if bar == 7 { 50_000 * 4 / 3 } else { 50_000 }
    expect verdict is :timed(own) and (own.time - 240_000_000 / tempos[bar]).abs() <= max_error
  }
}

test "slow staccato in a noisy room isn't taken for one long rest, nor the noise for a note" {
  bars = all_bars.map(bar => Played { bar, tempo: 80.0 })
  seed = each(0, 8)
  room = Room { seed, held_share: each(0.4, 0.2), noise: 0.06 }
  expect outline(judge_playing(tune_score(seed), bars, room)) == "80 80 80 80 80 80 80 80"
}

test "a player who breaks off, goes back or leaves bars out gets no wrong tempo" {
  bars = each(
    steady([0, 1, 2, 3, 4]),
    steady([0, 1, 2, 3, 2, 3, 4, 5, 6, 7]),
    steady([0, 1, 2, 5, 6, 7]),
  )
  seed = each(-1, 55, 178, 180)
  verdicts = judge_playing(tune_score(seed), bars, Room { seed })
  expect verdicts[0] is :timed(_)
  for verdict in verdicts {
    if verdict is :timed(own) { expect (own.time - 2_000_000).abs() <= 50_000 }
  }
}

// Eight bars of notes of mixed lengths. Each may be a rest, or repeat the pitch before, by these
// chances. A note is written with `written_share` of its length, and the remainder is rest.
fn rhythm_score(seed: Int, rests: F64, repeats: F64, written_share: F64 = 1.0) -> Score {
  var rng = random.new(seed), text = "parts a b c d\nbars 1-8 4\n", class = 0
  for bar in 1..=8 {
    var sixteenth = 0
    while sixteenth < 16 {
      length = min([1, 2, 2, 4, 4, 6, 8][rng.below(7)], 16 - sixteenth)
      if not rng.chance(rests) {
        if not rng.chance(repeats) { class = (class + 1 + rng.below(5)) % 6 }
        text.add("a {bar} {sixteenth + 4}/4 {F64(length) / 4.0 * written_share} {class}\n")
      }

      sixteenth += length
    }
  }

  score.parse(text)
}

test "whatever the rhythm, a steady player gets no tempo but their own" {
  seed = each(0..60)
  written = rhythm_score(seed, rests: 0.25, repeats: 0.5)
  for verdict in judge_playing(written, steady(all_bars), Room {
    seed,
    held_share: each(0.5, 1.0),
  }) {
    expect verdict is not :stop
    if verdict is :timed(own) { expect is_120(own.time) }
  }
}

test "a note list with a sliver of rest after each note, as from MIDI, is judged as any other" {
  var text = "parts a b c d\nbars 1-3 4\n"
  for note in 0..24 {
    text.add("a {note / 8 + 1} {note % 8 + 2}/2 0.475 {note % 5}\n")
  }

  room = Room { held_share: 1.0, frames_per_second: each(20.0, 40.0) }
  expect outline(judge_playing(score.parse(text), steady([0, 1, 2]), room)) == "120 120 120"
}

test "a player who holds notes through their short rests gets every tempo" {
  (seed, written_share) = (each(0..12), each(0.99, 0.95, 0.85))
  room = Room { seed, frames_per_second: each(20.0, 50.0) }
  heard = recording.parse(performer.record(rhythm_score(seed, 0.0, 0.0), 0, steady(all_bars), room))
  written = rhythm_score(seed, 0.0, 0.0, written_share)
  for verdict in judge_recording(written, heard).verdicts {
    expect verdict is :timed(own) and is_120(own.time)
  }
}

test "repeated notes that are played as written are never poor, however short" {
  seed = each(0..20)
  room = Room { seed, held_share: each(0.5, 0.95), frames_per_second: each(40.0, 100.0) }
  expect not judge_playing(rhythm_score(seed, 0.0, 0.6), steady(all_bars), room).has(:poor)
}

test "good playing keeps its tempos in a noisy or an echoing room" {
  seed = each(0..8)
  room = each(
    Room { seed, held_share: 0.2, noise: 0.06 },
    Room { seed, held_share: 0.3, noise: 0.15 },
    Room { seed, echo_seconds: 0.15 },
    Room { seed, held_share: 0.4, echo_seconds: 0.3 },
  )
  expect judge_playing(tune_score(seed), steady(all_bars), room)
    .all(verdict => verdict is :timed(_))
}

test "a take is judged just as a piece that had only its bars would be" (
  seed: Int,
  ends: [BarPosition; 2],
  tempos: [Tempo; 8],
  bad_bar: BarPosition,
) {
  (start, end) = (min(ends[0], ends[1]), max(ends[0], ends[1]) + 1)
  written = rhythm_score(seed, rests: 0.25, repeats: 0.2)
  var text = "parts a b c d\nbars {start + 1}-{end} 4\n"
  for note in written.parts[0].notes {
    (bar, beat) = (note.start / 960, F64(note.start % 960) / 240.0 + 1.0)
    if start <= bar < end {
      text.add("a {bar + 1} {beat} {note.end - note.start}/240 {note.pitches.trailing_zeros()}\n")
    }
  }

  var bars = List.filled_by(8, bar => Played { bar, tempo: F64(tempos[bar]) })
  bars[bad_bar].manner = :wrong_notes
  heard = recording.parse(performer.record(written, 0, bars[start..end], Room { seed }))
  expect judge_recording(written, heard, start, end) == judge_recording(score.parse(text), heard)
}

// Judges bars of one beat. Each word is a bar's time in milliseconds, or else is poor, rest or
// skipped. Each bar has this many milliseconds of silence.
pub fn judge_bars(words: Str, silence_ms: Int = 0) -> List<Verdict> {
  heard: List<HeardBar?> = words.words().map(word => {
    if word == "skipped" { return none }
    span = span_of(240, 1000 * (word.to_int() else 1), silence: 1000 * silence_ms)
    some(HeardBar { tally: hearing.Tally { missed_notes: Int(word == "poor") }, span })
  })

  bars = List.filled_by(heard.size, i => Bar { name: "{i}", start: 240 * i, end: 240 * (i + 1) })
  verdicts(bars, words.words().map(word => if word == "rest" { 240 } else { 0 }), heard, 0)
}

import random
import /demo/performer { Played, Room }
import ./judge { judge_bars }
import ./judging {
  FrameRate, NoisePercent, all_bars, is_120, judge_playing, judge_recording, outline, outline_of,
  room_of, steady, tune_score,
}
import ./made_up { timed }
import ./recording
import ./score
import ./tunes { Style, in_unison, melody }

test "neighbors of other lengths are compared by their tempo" {
  neighbors = Neighbors { before: [Timing { ..timed(1_000_000), ticks: 480 }.tempo()], after: [] }
  var bar = Timing { ..timed(4_000_000), ticks: 1440 }
  bar.span.silence = 1_000_000
  expect has_pause(bar, neighbors)
  expect not has_pause(Timing { ..bar, time: 3_999_999 }, neighbors)
}

fn positions_of(verdict: Verdict, verdicts: [Verdict]) -> List<Int> {
  List.filled_by(verdicts.size, bar => bar).filter(bar => verdicts[bar] == verdict)
}

fn stops_among(words: Str) -> List<Int> { positions_of(:stop, judge_bars(words)) }

fn stops_with_silence(words: Str, silence_ms: Int) -> List<Int> {
  positions_of(:stop, judge_bars(words, silence_ms))
}

test stops_with_silence {
  "2000 3000 2000", 1000                     => [1]
  "2000 3000 2000", 999                      => []
  "2000 2999 2000", 1000                     => []
  "1300 2300 1300", 1000                     => [1]
  "6000 7501 6000", 1000                     => [1]
  "6000 7500 6000", 1000                     => []
  "2000 rest rest 3000", 1000                => [3]
  "rest 9000 rest", 5000                     => []
  "2000 2000 3500 3500 2000 2000", 1500      => [2, 3]

  // The median of 30 and 20 beats a minute is 25, at which a bar takes 2.4 s.
  "2000 3400 3000", 1000                     => [1]
  "2000 3399 3000", 1000                     => []

  // Only two bars on each side count, and they count even if they're stops.
  "2000 2000 3000 3000 3000 2000 2000", 1000 => []
  "2000 2000 4000 3000 4000 2000 2000", 1000 => [2, 4]
}

test stops_among {
  "500 1001 500"           => [1]
  "500 1000 500"           => []
  "500 1001 501"           => []
  "501 1001 500"           => []
  "500 rest 1001 rest 500" => [2]
  "1001 500 1001"          => [0, 2]
  "rest 9000 rest"         => []
  ""                       => []
}

test "a page turn is a stop, and a change of tempo isn't" {
  var bars = steady(all_bars)
  bars.insert(3, Played { bar: 0, tempo: 60.0, manner: :silent })
  expect outline(judge_playing(tune_score(1), bars)) == "120 120 stop 120 120 120 120 120"

  bars = all_bars.map(bar => Played { bar, tempo: if bar is 3 | 4 { 40.0 } else { 120.0 } })
  expect outline(judge_playing(tune_score(1), bars)) == "120 120 120 40 40 120 120 120"
}

// Judges the tune played at this tempo, with this many beats more after each of the `delayed`
// notes. The player either holds the note on, or is silent.
fn judge_delayed(
  delayed: [Int],
  beats: F64,
  tempo: F64,
  is_held: Bool,
  room: Room,
) -> List<Verdict> {
  written = tune_score(room.seed)
  var text = "parts a b c d\nbars 1 {32.0 + beats * F64(delayed.size)}\n", beat = 1.0
  for at, note in written.parts[0].notes {
    length = if delayed.has(at) { 1.0 + beats } else { 1.0 }
    text.add("a 1 {beat} {if is_held { length } else { 1.0 }} {note.pitches.trailing_zeros()}\n")
    beat += length
  }

  heard = recording.parse(performer.record(score.parse(text), 0, [Played { bar: 0, tempo }], room))
  judge_recording(written, heard).verdicts
}

type NotePosition = Int where 0 <= it < 31
type PauseTenths = Int where 14 <= it <= 40  // The echo fills up to 0.35 s of it.

test "wherever a steady player pauses, that bar is a stop and the others have their tempo" (
  seed: Int,
  note: NotePosition,
  tenths: PauseTenths,
  is_twice: Bool,
  rate: FrameRate,
  noise: NoisePercent,
) {
  // A stop in the first or the last bar has only two neighbors, so one that also stops can hide it.
  var delayed: List<Int> = [note]
  if is_twice and 4 <= note < 24 { delayed.push(note + 4) }

  for bar, verdict in judge_delayed(
    delayed,
    F64(tenths) / 5.0,
    120.0,
    false,
    room_of(seed, rate, noise),
  ) {
    if not delayed.any(each => each / 4 == bar) {
      // The last bar has no downbeat after it, so two unclear starts can leave too little to time.
      expect (verdict is :timed(own) and is_120(own.time)) or (verdict == :held and bar == 7)
    } else if verdict is :timed(own) {
      // If a downbeat's start is unclear, its bar is timed from the next note, after the pause.
      expect note % 4 == 0 and is_120(own.time)
    } else {
      // A long pause near an end may be aligned with the silence there, which leaves notes missed.
      expect verdict == :stop or (verdict == :poor and bar is 0 | 7)
    }
  }
}

test "a note that's held on isn't a pause" (
  seed: Int,
  note: NotePosition,
  rate: FrameRate,
  noise: NoisePercent,
) {
  // The bar takes 4.25 s in place of 3, unless the note is beside a bar line that can't be timed.
  verdicts = judge_delayed([note], 5.0 / 3.0, 80.0, true, room_of(seed, rate, noise))
  expect verdicts[note / 4] is :timed(own) and (own.time > 4_000_000 or note % 4 is 0 | 3)
}

test "a page turn is a stop if it's noisy, or if the recorder was paused for it" {
  (before, after) = (melody(1, 4), melody(5, 8))
  noisy = tunes.played(before + "~:3" + after)
  lines = noisy.lines()
  paused = (lines[..85] + lines[100..]).join("\n")
  expect outline_of(each(noisy, paused)) == "120 120 120 stop 120 120 120 120"
}

fn held_among(words: Str) -> List<Int> { positions_of(:held, judge_bars(words)) }

test held_among {
  "1301 poor 1000 1000 1000"            => [0]
  "1300 poor 1000 1000 1000"            => []
  "1300 1300 1300 poor 999"             => [4]
  "1300 1300 1300 poor 1000"            => []
  "poor 500"                            => []
  "1000 poor 500"                       => [0, 2]

  // It has to be played next to the poor bar.
  "poor 1000 1500 1000 1000"            => []
  "poor rest 1500 1000 1000"            => []
  "poor skipped skipped 1500 1000 1000" => [3]
  "1000 1000 1500 skipped poor"         => [2]

  // The median of 60 and 30 beats a minute is 45, at which a bar takes 1.333 s.
  "poor 1734 1000 2000"                 => [1]
  "poor 1732 1000 2000"                 => []

  // Only two bars on each side count. A stop isn't one of them, and stays a stop.
  "poor 1500 1500 1500 1000 1000 1000"  => []
  "poor 1000 9000 1000 1000"            => []
  "1000 poor 9000 1000 1000"            => []
}

test "wrong notes from the tune's own scale put no bar beside them far from a steady tempo" {
  var rng = random.new(each(0..1500))
  var bars = tunes.drawn(edit rng, 8, Style { repeats: 0.2 })
  written = score.parse(in_unison(tunes.joined(bars)))
  for edit note in bars[rng.below(8)] {
    if rng.chance(0.5) { note.pitches = [tunes.scale[rng.below(7)]] }
  }

  verdicts =
    judge_recording(written, recording.parse(tunes.played(tunes.joined(bars), 10, 50))).verdicts
  for bar, verdict in verdicts {
    is_beside_poor = verdicts.get(bar - 1) == :poor or verdicts.get(bar + 1) == :poor
    if is_beside_poor and verdict is :timed(own) {
      expect 10 * max(own.time, 2_000_000) <= 13 * min(own.time, 2_000_000)
    }
  }
}

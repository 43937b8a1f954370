import random
import /demo/performer { Room }
import ./chroma
import ./judging {
  FrameRate, all_bars, judge_playing, judge_recording, outline, room_of, steady, tune_score,
}
import ./made_up { verdicts_of }
import ./recording { Recording }
import ./score
import ./silence
import ./tunes { Style, in_unison, melody, shaped }

// The repeat's first ending is whatever `first_time` has beyond the size of `second_time`.
fn is_taker(first_time: Str, second_time: Str) -> Bool {
  verdicts = verdicts_of("{first_time}{second_time}")
  repeat = score.Repeat { first: 0, ending: second_time.size, end: first_time.size }
  shows_take(verdicts, Detour { repeat, start: repeat.ending, end: verdicts.size })
}

test is_taker {
  "tttt", "tttp"  => true
  "tttt", "ttpp"  => false
  "pttt", "pttt"  => true
  "pttt", "tttp"  => false
  "rrrt", "rrrt"  => true
  "rrtt", "rrtp"  => false
  "hsh", "sht"    => true
  "ttt", "hsh"    => false
  "rr", "rr"      => false
  "tttppp", "ttp" => true
  "ttpttt", "ptt" => false
  "attt", "tttt"  => true
  "aatt", "tttt"  => false
  "tttt", "ttaa"  => false
  "tttt", "ttuu"  => false
}

test "a repeat may be taken or skipped, with its first ending" (seed: Int, is_noisy: Bool) {
  written = tune_score(1, "repeat 1 3 ending 3\nrepeat 7 8")
  room = Room { seed, noise: if is_noisy { 0.06 } else { 0.0 } }
  expect outline(judge_playing(written, steady([0, 1, 2, 0, 1, 3, 4, 5, 6, 7]), room))
    == "120 120 120 120 120 120 120 120 120 120 skipped skipped"
  expect outline(judge_playing(written, steady([0, 1, 3, 4, 5, 6, 7, 6, 7]), room))
    == "120 120 skipped skipped skipped 120 120 120 120 120 120 120"
}

test "a last repeat is only skipped by a player who gets to its end" {
  written = tune_score(1, "repeat 3 8")
  expect outline(judge_playing(written, steady(all_bars))).ends_with("120" + " skipped".repeat(6))
  expect outline(judge_playing(written, steady(all_bars[..4])))
    == "120 120 120 120 poor poor poor poor" + " unclear".repeat(6)
}

test "a slip just after a skipped repeat leaves it skipped" {
  var bars = steady(all_bars)
  bars[each(2, 3, 4)].manner = :wrong_notes
  expect outline(judge_playing(tune_score(1, "repeat 1 2"), bars)[2..4]) == "skipped skipped"
}

// The visits are the bars 1, 2, 3, 4, 2 again, 3 again, 5, 6, 7 and 8.
fn take_in_repeat(start: Size, end: Size, bars: [Int]) -> Text {
  written = tune_score(1, "repeat 2 4 ending 4")
  heard = recording.parse(performer.record(written, 0, steady(bars), Room {}))
  outline(judge_recording(written, heard, start, end).verdicts)
}

test take_in_repeat {
  1, 8, [1, 2, 3, 1, 2, 4, 5] => "120 120 120 120 120 120 120"
  1, 7, [1, 2, 4]             => "120 120 skipped skipped skipped 120"
  1, 6, [1, 2]                => "120 120 skipped skipped skipped"
  4, 7, [1, 2, 4]             => "120 120 120"

  // Here bar 5 begins on the pitch before it, and there's no downbeat after it.
  1, 7, [1, 2, 3, 1, 2, 4]    => "120 120 120 120 120 held"

  // One that begins after the repeat's first bar may take it, or just lead into what follows.
  2, 7, [2, 3, 1, 2, 4]       => "120 120 120 120 120"
  2, 7, [2, 4]                => "120 absent absent absent 120"
  2, 6, [2]                   => "120 absent absent absent"

  // These lack the visit before those that are left out, or the last of them.
  3, 8, [4, 5]                => "poor poor poor 120 120"
  0, 5, [0, 1, 2]             => "120 120 120 poor poor"
}

test "a rest is still a rest in a repeat that a take only leads out of" {
  written = tune_score(1, "repeat 1 3", rest_bars: [1])
  heard = recording.parse(performer.record(written, 0, steady([2, 3]), Room {}))
  expect outline(judge_recording(written, heard, 2, 7).verdicts) == "120 absent rest absent 120"
}

test "a skip is unclear if the take's own bars don't show it" {
  written = score.parse(in_unison(melody(1, 8), "repeat 1 2"))
  slip = melody(1, 2) + shaped(melody(3, 3), "x:0.4 A:0.6")
  expect outline(
    judge_recording(written, recording.parse(tunes.played(slip + melody(4, 4))), end: 6).verdicts
  ) == "120 120 skipped skipped poor 120"
  expect outline(judge_recording(written, recording.parse(tunes.played(slip)), end: 5).verdicts)
    == "120 120 unclear unclear poor"
}

type Percent = Int where 20 <= it <= 100
type Beats = Int where 0 <= it <= 8

// Two to four bars, from the second on, are repeated. Each note is held for `held` of its length,
// and the player waits for `pause` beats before the bars that come after the repeat.
data Repeated { seed: Int, is_taken: Bool, has_ending: Bool, held: Percent, pause: Beats }

fn expect_repeat_as_played(way: Repeated, rate: FrameRate, is_noisy: Bool) {
  var rng = random.new(way.seed)
  (bars, end) = (tunes.drawn(edit rng, 7, Style { rests: 0.1 }), 3 + rng.below(3))
  ending = end - Int(way.has_ending)
  line = "repeat 2 {end}" + if way.has_ending { " ending {end}" } else { "" }
  written = score.parse(in_unison(tunes.joined(bars), line))
  opening = if way.is_taken { bars[..end] + bars[1..ending] } else { copy bars[..ending] }
  pause = if way.pause == 0 { "" } else { "r:{way.pause}" }
  room = Room {
    ..room_of(way.seed, rate, 3 * Int(is_noisy)),
    held_share: F64(way.held) / 100.0,
    echo_seconds: 0.01,
  }

  text = tunes.performed("{tunes.joined(opening)} {pause} {tunes.joined(bars[end..])}", 60.0, room)
  heard = recording.parse(text)
  verdicts = judge_recording(written, heard).verdicts
  shows_skip = verdicts[1..ending].any(verdict => verdict is :timed(_))
  for visit, verdict in verdicts {
    if verdict == :rest { continue }
    if not way.is_taken and ending <= visit < end + ending - 1 {
      expect verdict == if shows_skip { Verdict.skipped } else { Verdict.unclear }
    } else if verdict == :poor {
      // Single frames of noise can count as wrong notes. Nothing else may have made it poor.
      frames = List.filled_by(heard.frames.size, at => {
        if silence.has_note(heard.frames, at) { heard.frames[at] } else { chroma.silence }
      })

      expect is_noisy
        and judge_recording(written, Recording { ..heard, frames }).verdicts[visit] != :poor
    } else if way.pause > 0 and visit == opening.size - 1 {
      expect verdict is :timed(_) | :held | :stop
    } else {
      expect verdict == :held
        or (verdict is :timed(own) and (own.time - 4_000_000).abs() <= 200_000)
    }
  }
}

test "however much silence a player leaves, a repeat is just as they played it" (
  way: Repeated,
  rate: FrameRate,
  is_noisy: Bool,
) {
  expect_repeat_as_played(way, rate, is_noisy)
}

test "a long noisy pause isn't taken for a repeat, though its bar may be poor" {
  way = Repeated { seed: 8738, is_taken: false, has_ending: true, held: 26, pause: 6 }
  expect_repeat_as_played(way, 37, true)
}

// Helpers for the tests that take one recording through judge.stet.
import random
import /demo/performer { Played, Room }
import ./judge { judge }
import ./recording { Recording }
import ./route { Range }
import ./score { Score }
import ./timeline { Voice }
import ./timing { BarTime }
import ./tunes { in_unison, melody }
import ./verdict { Judged, Verdict }

// Eight bars of four quarter notes, each of which differs from the one before. The notes stay
// within C to F, so that a tritone away is always wrong.
pub fn tune_score(seed: Int, more_lines: Str = "", rest_bars: [Int] = []) -> Score {
  var rng = random.new(seed), text = "parts a b c d\nbars 1-8 4\n{more_lines}\n", class = 0
  for bar in 0..8 {
    for beat in 1..=4 {
      class = (class + 1 + rng.below(5)) % 6
      if not rest_bars.has(bar) { text.add("a {bar + 1} {beat} 1 {class}\n") }
    }
  }

  score.parse(text)
}

pub fn steady(bars: [Int]) -> List<Played> { bars.map(bar => Played { bar, tempo: 120.0 }) }

pub const all_bars = [0, 1, 2, 3, 4, 5, 6, 7]

pub type BarPosition = Int where 0 <= it < 8
pub type FrameRate = Int where 20 <= it <= 100
pub type NoisePercent = Int where 0 <= it <= 10

pub fn room_of(seed: Int, rate: FrameRate, noise: NoisePercent) -> Room {
  Room { seed, frames_per_second: F64(rate), noise: F64(noise) / 100.0 }
}

// Judges the first part's take of the visits `start..end`, which are the whole piece by default.
pub fn judge_recording(
  written: Score,
  take heard: Recording,
  start: Size = 0,
  end: Size? = none,
) -> Judged {
  whole = route.unfold(written)
  own = whole.within(Range { start, end: end else whole.visits.size })
  judge(written, own, Voice(written, 0), heard, 0)
}

pub fn judge_playing(written: Score, bars: [Played], room: Room = Room {}) -> List<Verdict> {
  heard = recording.parse(performer.record(written, 0, bars, room))
  judge_recording(written, heard).verdicts
}

// A word for each bar, in which a tempo is rounded to the nearest 10.
pub fn outline(verdicts: [Verdict]) -> Text {
  verdicts
    .map(verdict => match verdict {
      :timed(bar) => "{(24_000_000 + bar.time / 2) / bar.time * 10}"
      else => "{verdict}"
    })
    .join(" ")
}

// The outline of a clean recording of the melody's first eight bars.
pub fn outline_of(text: Str) -> Text {
  written = score.parse(in_unison(melody(1, 8)))
  outline(judge_recording(written, recording.parse(text)).verdicts)
}

// Two frames over half of a bar make four over the whole.
pub fn is_120(micros: BarTime) -> Bool { (micros - 2_000_000).abs() <= 100_000 }

// Made-up players, for the tests of what comes after their recordings are judged.
import ./recording { Time }
import ./timing { Change, Span, Timing }
import ./verdict { Judged, Verdict }

// A span over this many ticks, from a downbeat five seconds into its recording.
pub fn span_of(ticks: Int, micros: Int, frames: Size = 4, silence: Time = 0) -> Span {
  changes = [Change { tick: 0, time: 5_000_000 }, Change { tick: ticks, time: 5_000_000 + micros }]
  Span { changes, frames, silence }
}

// A bar of four beats that was timed by these changes of pitch.
pub fn timed_by(changes: [Change], source: Size = 0) -> Timing {
  span = Span { changes, frames: 4, silence: 0 }
  time = timing.for_whole_bar(span.stretch().length(), span.ticks(), 960)
  Timing { ticks: 960, time, unscaled_time: time, span, source }
}

// One that was timed from its downbeat, at `start`, to the next.
pub fn timed(micros: Time, start: Time = 0, source: Size = 0) -> Timing {
  timed_by([Change { tick: 0, time: start }, Change { tick: 960, time: start + micros }], source)
}

pub fn with_verdicts(verdicts: [Verdict], frame_time: Time = 0) -> Judged {
  Judged { verdicts, cost: 0, frame_time }
}

// Each number is a bar's time in milliseconds, and 0 is a rest.
pub fn with_times(bars: [Int], frame_time: Time = 0) -> Judged {
  verdicts = bars.map(ms => if ms == 0 { Verdict.rest } else { Verdict.timed(timed(ms * 1000)) })
  with_verdicts(verdicts, frame_time)
}

// Each bar is t for timed, a dash for skipped, or the first letter of its word.
pub fn verdicts_of(letters: Str) -> List<Verdict> {
  letters.char_list().map(letter => match letter {
    't' => Verdict.timed(timed(1_000_000))
    'r' => Verdict.rest
    'h' => Verdict.held
    's' => Verdict.stop
    'a' => Verdict.absent
    'u' => Verdict.unclear
    '-' => Verdict.skipped
    else => Verdict.poor
  })
}

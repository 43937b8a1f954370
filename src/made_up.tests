// Made-up players, for the tests of what comes after their recordings are judged.
import ./judge { Judged, Verdict }
import ./recording { Time }
import ./timing { Change, Timing }

// Every bar that has a tempo was timed from its downbeat to the next.
pub fn with_verdicts(verdicts: [Verdict], frame_time: Time = 0) -> Judged {
  // A verdict's time needn't be its timing's, as after --same-pace, so one will do for them all.
  changes: List<Change> = [Change { tick: 0, time: 0 }, Change { tick: 960, time: 1 }]
  timings: List<Timing?> = verdicts.map(verdict => {
    if verdict is :timed(_) { Timing { ticks: 960, time: 1, changes } } else { none }
  })

  Judged { verdicts, stretches: [], timings, cost: 0, frame_time }
}

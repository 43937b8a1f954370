import ./made_up { timed, with_verdicts }
import ./timing { Timing }
import ./verdict { Verdict }

// Two players each keep to one time, in microseconds, for this many bars. The times are as if
// --same-pace had scaled them, so they needn't fit in a recording.
fn gap_between(bar_count: Size, first: Int, second: Int) -> i128? {
  players = [first, second].map(micros => {
    with_verdicts(List.filled(bar_count, Verdict.timed(Timing { ..timed(1), time: micros })))
  })

  widest(players, bar_count)?.gap
}

test gap_between {
  9, 1_000_000, 2_000_000  => 9_000_000
  8, 1_000_000, 2_000_000  => none
  10, 2_100_000, 2_000_000 => 1_000_000
  10, 2_099_999, 2_000_000 => none
  50, 1_959_999, 2_000_000 => 2_000_050
  50, 1_960_000, 2_000_000 => none
  0, 1_000_000, 2_000_000  => none
}

test "times that add up to more than an Int are still compared" {
  expect gap_between(1000, 0, 20_000_000_000_000_000) == i128(20_000_000_000_000_000) * 1000
}

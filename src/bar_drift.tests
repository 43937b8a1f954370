import ./made_up { with_times, with_verdicts }
import ./timing { Change }

// Each pair is a beat, from 0, and when its pitch changed in tenths of a second.
fn bar_of(beats: [(Int, Int)]) -> Timing {
  made_up.timed_by(beats.map(((beat, tenths)) => Change {
    tick: 240 * beat,
    time: 100_000 * tenths,
  }))
}

fn gain_in(ahead: Timing, behind: Timing) -> Int? {
  gain(with_verdicts([:timed(ahead)]), with_verdicts([:timed(behind)]), 0)
}

fn tenths_gained(ahead: [(Int, Int)], behind: [(Int, Int)]) -> Int? {
  (try gain_in(bar_of(ahead), bar_of(behind))) / 100_000
}

test tenths_gained {
  // Over the same beats, it's what their tempos differ by.
  [(0, 0), (4, 20)], [(0, 0), (1, 1), (4, 24)]            => 4
  [(1, 0), (3, 12)], [(1, 0), (3, 10)]                    => -4

  // Otherwise it's the smaller of two differences, or zero if they disagree.
  [(0, 0), (2, 10)], [(0, 0), (2, 11), (4, 30)]           => 2
  [(0, 0), (2, 10)], [(0, 0), (2, 15), (4, 23)]           => 3
  [(0, 0), (2, 10)], [(0, 0), (2, 9), (4, 30)]            => 0
  [(0, 0), (2, 10)], [(0, 0), (2, 15), (4, 20)]           => 0
  [(0, 0), (2, 10), (4, 20)], [(2, 50), (3, 55), (4, 62)] => 4

  // They have to share half of the bar.
  [(0, 0), (1, 5), (2, 10)], [(1, 0), (2, 9), (4, 30)]    => none
  [(0, 0), (4, 20)], [(0, 0), (3, 30)]                    => none
  [(0, 0), (2, 20)], [(1, 0), (3, 30)]                    => none
}

test "--same-pace scales the time over the shared beats too" {
  // The slow one is brought to twice its pace, so its shared beats make a bar of 2.2 s.
  (quick, slow) = (bar_of([(0, 0), (2, 10)]), bar_of([(0, 0), (2, 22), (4, 60)]))
  expect gain_in(quick, Timing { ..slow, time: 3_000_000 }) == 200_000
}

test "a bar's gap is between its fastest and slowest players" {
  players = [[2000, 0], [0, 0], [2300, 2000], [1900, 0]].map(bars => with_times(bars))
  expect widest(players, 0) == 400_000
  expect widest(players, 1) is none
}

type Tenths = Int where 1 <= it <= 12

// How long each beat takes, and whether the pitch changes at each of the five bar and beat lines.
data Drawn { lengths: [Tenths; 4], changes: [Bool; 5] }

fn Drawn.beats(self) -> List<Int> { [0, 1, 2, 3, 4].filter(beat => @changes[beat]) }

// In microseconds, at the tempo between the first and the last of these beats.
fn Drawn.bar_time(self, beats: [Int]) -> F64? {
  [first, .., last] = beats else return none
  if last - first < 2 { return none }
  F64(@lengths[first..last].sum()) * 400_000.0 / F64(last - first)
}

test "a gain is as the rule says, whichever beats each was timed over" (a: Drawn, b: Drawn) {
  (some(a_time), some(b_time)) = (a.bar_time(a.beats()), b.bar_time(b.beats())) else return
  bars = [a, b].map(each => bar_of(each.beats().map(beat => (beat, each.lengths[..beat].sum()))))
  found = gain_in(bars[0], bars[1])
  expect gain_in(bars[1], bars[0]) == found.map(gained => -gained)

  both = a.beats().filter(beat => b.changes[beat])
  if (a.bar_time(both), b.bar_time(both)) is (some(a_shared), some(b_shared)) {
    (whole, shared) = (b_time - a_time, b_shared - a_shared)
    smaller = if whole.abs() < shared.abs() { whole } else { shared }
    expected = if whole * shared < 0.0 { 0.0 } else { smaller }
    expect found is some(gained) and (F64(gained) - expected).abs() <= 1.0
  } else {
    expect found is none
  }
}

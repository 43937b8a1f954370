import ./timing { Change }

// A player of one bar of four beats. Each pair is a beat, from 0, and when its pitch changed in
// tenths of a second.
fn player(beats: [(Int, Int)]) -> Judged {
  changes = beats.map(((beat, tenths)) => Change { tick: 240 * beat, time: 100_000 * tenths })
  [first, .., last] = changes else panic("a bar is timed by two changes")
  time = timing.for_whole_bar(last.time - first.time, last.tick - first.tick, 960)
  timings: List<Timing?> = [Timing { ticks: 960, time, changes }]
  Judged { verdicts: [:timed(time)], stretches: [], timings, cost: 0, frame_time: 0 }
}

fn tenths_gained(ahead: [(Int, Int)], behind: [(Int, Int)]) -> Int? {
  (try gain(player(ahead), player(behind), 0)) / 100_000
}

test tenths_gained {
  // Over the same beats, it's what their tempos differ by.
  [(0, 0), (4, 20)], [(0, 0), (1, 1), (4, 24)]            => 4
  [(1, 0), (3, 12)], [(1, 0), (3, 10)]                    => -4

  // Otherwise it's the smaller of two differences, or zero if they disagree.
  [(0, 0), (2, 10)], [(0, 0), (2, 11), (4, 30)]           => 2
  [(0, 0), (2, 10)], [(0, 0), (2, 15), (4, 23)]           => 3
  [(0, 0), (2, 10)], [(0, 0), (2, 9), (4, 30)]            => 0
  [(0, 0), (2, 10)], [(0, 0), (2, 15), (4, 20)]           => 0
  [(0, 0), (2, 10), (4, 20)], [(2, 50), (3, 55), (4, 62)] => 4

  // They have to share half of the bar.
  [(0, 0), (1, 5), (2, 10)], [(1, 0), (2, 9), (4, 30)]    => none
  [(0, 0), (4, 20)], [(0, 0), (3, 30)]                    => none
  [(0, 0), (2, 20)], [(1, 0), (3, 30)]                    => none
}

test "--same-pace scales the time over the shared beats too" {
  // The slow one is brought to twice its pace, so its shared beats make a bar of 2.2 s.
  (quick, slow) = (player([(0, 0), (2, 10)]), player([(0, 0), (2, 22), (4, 60)]))
  expect gain(quick, Judged { ..slow, verdicts: [:timed(3_000_000)] }, 0) == 200_000
}

type Tenths = Int where 1 <= it <= 12

// How long each beat takes, and whether the pitch changes at each of the five bar and beat lines.
data Drawn { lengths: [Tenths; 4], changes: [Bool; 5] }

fn Drawn.beats(self) -> List<Int> { [0, 1, 2, 3, 4].filter(beat => @changes[beat]) }

// In microseconds, at the tempo between the first and the last of these beats.
fn Drawn.bar_time(self, beats: [Int]) -> F64? {
  [first, .., last] = beats else return none
  if last - first < 2 { return none }
  F64(@lengths[first..last].sum()) * 400_000.0 / F64(last - first)
}

test "a gain is as the rule says, whichever beats each was timed over" (a: Drawn, b: Drawn) {
  (some(a_time), some(b_time)) = (a.bar_time(a.beats()), b.bar_time(b.beats())) else return
  players = [a, b].map(each => player(each.beats().map(beat => (beat, each.lengths[..beat].sum()))))
  found = gain(players[0], players[1], 0)
  expect gain(players[1], players[0], 0) == found.map(gained => -gained)

  both = a.beats().filter(beat => b.changes[beat])
  if (a.bar_time(both), b.bar_time(both)) is (some(a_shared), some(b_shared)) {
    (whole, shared) = (b_time - a_time, b_shared - a_shared)
    smaller = if whole.abs() < shared.abs() { whole } else { shared }
    expected = if whole * shared < 0.0 { 0.0 } else { smaller }
    expect found is some(gained) and (F64(gained) - expected).abs() <= 1.0
  } else {
    expect found is none
  }
}

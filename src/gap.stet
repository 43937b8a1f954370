// How far apart two players would get in one bar. Their tempos alone can't say: one whose bar ends
// in a held or repeated note is timed over fewer of its beats, which may leave out a fermata.
import ./judge { BarTime, Judged }
import ./timing { Timing }

// Both were heard to change pitch together in this bar, and neither's tempo has been scaled.
pub spec fn are_together(a: Judged, b: Judged, visit: Int) -> Bool {
  a.timings.get(visit) is some(some(own))
    and b.timings.get(visit) is some(some(other))
    and a.verdicts.get(visit) == some(:timed(own.time))
    and b.verdicts.get(visit) == some(:timed(other.time))
    and timing.are_together(own, other)
}

// The microseconds that `ahead` gains on `behind`, or none if the two aren't compared in this bar.
pub fn gain(ahead: Judged, behind: Judged, visit: Int) -> Int? {
  claim never panics
  claim terminates

  // It's never more than their tempos differ by, or the other way.
  claim if result is some(gained) {
    ahead.verdicts.get(visit) is some(:timed(quicker))
      and behind.verdicts.get(visit) is some(:timed(slower))
      and min(slower - quicker, 0) <= gained <= max(slower - quicker, 0)
  }

  claim if are_together(ahead, behind, visit) { (result else 0) == 0 }

  (some(:timed(quicker)), some(:timed(slower))) =
    (ahead.verdicts.get(visit), behind.verdicts.get(visit)) else return none
  (own, other) = (try (try ahead.timings.get(visit)), try (try behind.timings.get(visit)))

  // If they were timed over the same beats, the two differences are the same.
  (own_shared, other_shared) = try timing.over_shared(own, other)
  whole = slower - quicker
  shared = scaled(other_shared, other, slower) - scaled(own_shared, own, quicker)

  // That's the smaller of the two, or zero if they disagree on who's ahead.
  Int(shared.clamp(min(whole, 0), max(whole, 0)))
}

// Scales a time as --same-pace has scaled the bar's, which now takes `bar_time`.
fn scaled(time: Int, unscaled: Timing, bar_time: BarTime) -> i128 {
  i128(time) * bar_time / unscaled.time
}

// The most that any player gains on another in this bar, if any two are compared.
pub fn widest(players: [Judged], visit: Size) -> Int? {
  var gaps = List<Int>()
  for at, player in players {
    for other in players[..at] {
      if gain(player, other, visit) is some(gained) { gaps.push(gained.abs()) }
    }
  }

  gaps.max()
}

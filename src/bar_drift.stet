// How far apart two players would get in one bar. Their tempos alone can't say: one whose bar ends
// in a held or repeated note is timed over fewer of its beats, which may leave out a fermata.
import ./timing { Timing }
import ./verdict { Judged }

// Both were heard to change pitch together in this bar, and neither's tempo has been scaled.
pub spec fn are_together(a: Judged, b: Judged, visit: Int) -> Bool {
  a.verdicts.get(visit) is some(:timed(own))
    and b.verdicts.get(visit) is some(:timed(other))
    and own.time == own.unscaled_time
    and other.time == other.unscaled_time
    and timing.are_together(own.span, other.span)
}

// The microseconds that `ahead` gains on `behind`, or none if the two aren't compared in this bar.
pub fn gain(ahead: Judged, behind: Judged, visit: Int) -> Int? {
  claim never panics
  claim terminates

  // It's never more than their tempos differ by, or the other way.
  claim if result is some(gained) {
    ahead.verdicts.get(visit) is some(:timed(quicker))
      and behind.verdicts.get(visit) is some(:timed(slower))
      and min(slower.time - quicker.time, 0) <= gained <= max(slower.time - quicker.time, 0)
  }

  claim if are_together(ahead, behind, visit) { (result else 0) == 0 }

  some(:timed(own)) = ahead.verdicts.get(visit) else return none
  some(:timed(other)) = behind.verdicts.get(visit) else return none

  // If they were timed over the same beats, the two differences are the same.
  (own_shared, other_shared) = try timing.over_shared(own, other)
  whole = other.time - own.time
  shared = scaled(other_shared, other) - scaled(own_shared, own)

  // That's the smaller of the two, or zero if they disagree on who's ahead.
  Int(shared.clamp(min(whole, 0), max(whole, 0)))
}

// Scales a time as --same-pace has scaled this bar's.
fn scaled(time: Int, bar: Timing) -> i128 { i128(time) * bar.time / bar.unscaled_time }

// The most that any player gains on another in this bar, if any two are compared.
pub fn widest(players: [Judged], visit: Size) -> Int? {
  var gaps = List<Int>()
  for at, player in players {
    for other in players[..at] {
      if gain(player, other, visit) is some(gained) { gaps.push(gained.abs()) }
    }
  }

  gaps.max()
}

// Finds the two players who would part the furthest over the whole piece. A difference that's too
// small for any one passage still adds up.
import ./bar_drift
import ./verdict { Judged }

// Anything shorter could be a passage, which has its own rule.
const min_bars = 9

// Microseconds.
const min_gap = 1_000_000

// The gap has to be over one part in 50 of the slower player's time.
const tolerance_parts = 50

// Over the `bars` that the two are compared in, `ahead` gains `gap` microseconds on `behind`.
// Times that --same-pace has scaled can add up to more than an Int holds.
pub data Lead { ahead: Size, behind: Size, bars: Size, gap: i128 }

spec data Sums { bars: Int = 0, gap: Int = 0, time_behind: Int = 0 }

// Over the visits before `end` in which the two are compared.
spec fn sums(ahead: Judged, behind: Judged, end: Int) -> Sums {
  claim if result.gap > 0 { is_ever_faster(ahead, behind) }

  if end <= 0 { return Sums {} }
  so_far = sums(ahead, behind, end - 1)
  (some(gained), some(:timed(slower))) =
    (bar_drift.gain(ahead, behind, end - 1), behind.verdicts.get(end - 1)) else return so_far
  Sums {
    bars: so_far.bars + 1,
    gap: so_far.gap + gained,
    time_behind: so_far.time_behind + slower.time,
  }
}

spec fn Sums.is_drift(self) -> Bool {
  @bars > 8 and @gap >= 1_000_000 and 100 * @gap > 2 * @time_behind
}

// In some bar `ahead` has the faster tempo, and the two weren't heard to change pitch together.
spec fn is_ever_faster(ahead: Judged, behind: Judged) -> Bool {
  any visit in 0..ahead.verdicts.size {
    ahead.verdicts[visit] is :timed(quicker)
      and behind.verdicts.get(visit) is some(:timed(slower))
      and quicker.time < slower.time
      and not bar_drift.are_together(ahead, behind, visit)
  }
}

// The two drift, and it has their sums.
spec fn is_real(players: [Judged], visit_count: Int, lead: Lead) -> Bool {
  (some(ahead), some(behind)) =
    (players.get(lead.ahead), players.get(lead.behind)) else return false
  found = sums(ahead, behind, visit_count)
  found.is_drift() and lead.bars == found.bars and lead.gap == found.gap
}

// If this pair drifts, the lead has a larger gap, or the same gap and parts that are no later.
spec fn covers(lead: Lead?, players: [Judged], visit_count: Int, ahead: Int, behind: Int) -> Bool {
  (some(first), some(second)) = (players.get(ahead), players.get(behind)) else return true
  pair = sums(first, second, visit_count)
  if not pair.is_drift() { return true }
  found = lead else return false
  found.gap > pair.gap
    or (found.gap == pair.gap
      and (found.ahead < ahead or (found.ahead == ahead and found.behind <= behind)))
}

pub fn widest(players: [Judged], visit_count: Size) -> Lead? {
  claim if result is some(lead) { is_real(players, visit_count, lead) }
  claim every ahead in 0..players.size {
    every behind in 0..players.size { covers(result, players, visit_count, ahead, behind) }
  }

  // Nobody is said to drift from someone who has the same tempo wherever both have one, or who
  // changes pitch together with them.
  claim if result is some(lead) { is_ever_faster(players[lead.ahead], players[lead.behind]) }

  var found: Lead? = none
  for ahead in 0..players.size {
    for behind in 0..players.size {
      invariant is_widest_before(found, players, visit_count, ahead, behind)

      lead = lead_of(players, ahead, behind, visit_count) else continue
      if lead.gap > (found?.gap else 0) { found = lead }
    }
  }

  found
}

// It's the widest of the pairs that come before this one.
spec fn is_widest_before(
  found: Lead?,
  players: [Judged],
  visit_count: Int,
  ahead: Int,
  behind: Int,
) -> Bool {
  (if found is some(lead) {
    is_real(players, visit_count, lead)
      and (lead.ahead < ahead or (lead.ahead == ahead and lead.behind < behind))
  })
    and every first in 0..players.size {
      every second in 0..players.size {
        if first < ahead or (first == ahead and second < behind) {
          covers(found, players, visit_count, first, second)
        }
      }
    }
}

// Returns none unless `ahead` drifts ahead of `behind`.
fn lead_of(players: [Judged], ahead: Size, behind: Size, visit_count: Size) -> Lead? {
  require ahead < players.size, behind < players.size
  claim (result is not none) == sums(players[ahead], players[behind], visit_count).is_drift()
  claim if result is some(lead) {
    lead.ahead == ahead and lead.behind == behind and is_real(players, visit_count, lead)
  }

  var bars: Size = 0, total: i128 = 0, time_behind: i128 = 0
  for visit in 0..visit_count {
    invariant sums(players[ahead], players[behind], visit) == Sums { bars, gap: total, time_behind }

    gained = bar_drift.gain(players[ahead], players[behind], visit) else continue
    slower = players[behind].time(visit) else continue
    bars += 1
    total += gained
    time_behind += slower
  }

  if bars < min_bars or total < min_gap or total * tolerance_parts <= time_behind { return none }
  Lead { ahead, behind, bars, gap: total }
}

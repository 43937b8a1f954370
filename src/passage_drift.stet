// Finds where the players would have drifted apart, had they played together at their own tempos.
import ./bar_drift
import ./verdict { Judged }

// A passage is at most a phrase long, so that there's something definite to rehearse.
const max_passage_bars = 8

// Players follow each other without noticing if their tempos differ by less than one part in 25.
const tolerance_parts = 25

// Beyond that, a gap of this many microseconds is plain to hear.
const audible_gap = 100_000

// If two players began the visits `start..end` together, `ahead` would finish them `gap`
// microseconds before `behind`. `excess` is the part of the gap that's beyond the tolerance.
pub data Passage { start: Size, end: Size, ahead: Size, behind: Size, gap: Int, excess: Int }

// In every bar the two players are compared, and `ahead` gains. The gap is what they gain in all.
spec fn is_real(players: [Judged], passage: Passage) -> Bool {
  passage.ahead < players.size
    and passage.behind < players.size
    and passage.start < passage.end
    and passage.gap > 0
    and (every visit in passage.start..passage.end {
      bar_drift.gain(players[passage.ahead], players[passage.behind], visit) is some(gained)
        and gained > 0
    })
    and passage.gap
      == gain_over(players[passage.ahead], players[passage.behind], passage.start, passage.end)
}

spec fn gain_over(ahead: Judged, behind: Judged, start: Int, end: Int) -> Int {
  if end <= start or end <= 0 { return 0 }
  gain_over(ahead, behind, start, end - 1) + (bar_drift.gain(ahead, behind, end - 1) else 0)
}

spec fn time_over(player: Judged, start: Int, end: Int) -> Int {
  if end <= start or end <= 0 { return 0 }
  last = if player.verdicts.get(end - 1) is some(:timed(bar)) { bar.time } else { 0 }
  time_over(player, start, end - 1) + last
}

// It's up to eight bars, in each of which `ahead` gains over 2% of the time. Their gap exceeds 4%
// of the time by 0.1 s and a frame of each recording.
spec fn is_worth_discussing(players: [Judged], passage: Passage) -> Bool {
  opaque
  (some(ahead), some(behind)) =
    (players.get(passage.ahead), players.get(passage.behind)) else return false
  time = time_over(behind, passage.start, passage.end)
  passage.start < passage.end <= passage.start + 8
    and is_faster(ahead, behind, passage.start, passage.end)
    and passage.gap == gain_over(ahead, behind, passage.start, passage.end)
    and passage.excess == passage.gap - time / 25
    and passage.excess >= 100_000 + ahead.frame_time + behind.frame_time
}

spec fn is_faster(ahead: Judged, behind: Judged, start: Int, end: Int) -> Bool {
  every visit in start..end {
    bar_drift.gain(ahead, behind, visit) is some(gained)
      and behind.verdicts.get(visit) is some(:timed(slower))
      and 100 * gained > 2 * slower.time
  }
}

spec fn overlap(a: Passage, b: Passage) -> Bool { a.start < b.end and b.start < a.end }

// The worst comes first, and no two have a bar in common.
spec fn are_ranked_and_apart(passages: [Passage]) -> Bool {
  every j in 0..passages.size {
    every i in 0..j {
      passages[i].excess >= passages[j].excess and not overlap(passages[i], passages[j])
    }
  }
}

// One of those chosen overlaps this passage, and is at least as bad.
spec fn is_covered(passage: Passage, chosen: [Passage]) -> Bool {
  any each in chosen { overlap(each, passage) and each.excess >= passage.excess }
}

pub fn passages(players: [Judged], visit_count: Size) -> List<Passage> {
  claim every passage in result {
    is_real(players, passage) and is_worth_discussing(players, passage)
  }

  // In each of its bars, the one who's ahead has the faster tempo, and the two weren't heard to
  // change pitch together.
  claim every passage in result {
    every visit in passage.start..passage.end {
      players[passage.ahead].verdicts.get(visit) is some(:timed(quicker))
        and players[passage.behind].verdicts.get(visit) is some(:timed(slower))
        and quicker.time < slower.time
        and not bar_drift.are_together(players[passage.ahead], players[passage.behind], visit)
    }
  }

  claim are_ranked_and_apart(result)

  // A passage is only left out for one that's at least as bad, in some of the same bars.
  claim every passage: Passage {
    if passage.start < visit_count and is_worth_discussing(players, passage) {
      is_covered(passage, result)
    }
  }

  var candidates = List<Passage>()
  for ahead in 0..players.size {
    for behind in 0..players.size {
      for start in 0..visit_count {
        invariant are_found(players, candidates, visit_count, ahead, behind, start)

        candidates.append(passages_from(players, ahead, behind, start))
      }
    }
  }

  worst_apart(candidates, visit_count)
}

// These are the passages of the pairs before this one, and this pair's that begin before `start`.
spec fn are_found(
  players: [Judged],
  found: [Passage],
  visit_count: Int,
  ahead: Int,
  behind: Int,
  start: Int,
) -> Bool {
  (every each in found {
    is_real(players, each) and is_worth_discussing(players, each)
  })
    and every each: Passage {
      is_done = each.ahead < ahead
        or (each.ahead == ahead
          and (each.behind < behind or (each.behind == behind and each.start < start)))
      if is_done
          and each.behind < players.size
          and each.start < visit_count
          and is_worth_discussing(players, each) {
        found.has(each)
      }
    }
}

// Takes the worst passage, then the worst that doesn't overlap it, and so on.
fn worst_apart(candidates: [Passage], visit_count: Size) -> List<Passage> {
  proved require every passage in candidates { passage.start < passage.end }
  claim every passage in result { candidates.has(passage) }
  claim are_ranked_and_apart(result) and every passage in candidates { is_covered(passage, result) }

  ranked =
    candidates.sorted_by(passage => (-passage.excess, passage.end - passage.start, passage.start))

  var chosen = List<Passage>(), is_taken = List.filled(visit_count, false)
  for at, passage in ranked {
    invariant are_ranked_and_apart(chosen)
      and every each in chosen { ranked[..at].has(each) and each.end <= visit_count }
    invariant every i in 0..at { is_covered(ranked[i], chosen) }
    invariant is_taken.size == visit_count and every visit in 0..visit_count {
      is_taken[visit] == any each in chosen { each.start <= visit < each.end }
    }

    if is_taken[passage.start..passage.end].has(true) { continue }
    prove every each in chosen { not overlap(each, passage) } by {
      if overlap(each, passage) { prove is_taken[max(each.start, passage.start)] }
    }

    is_taken[passage.start..passage.end].fill(true)
    chosen.push(passage)
  }

  chosen
}

// The passages that begin at `start`, in which one player gets audibly ahead of another.
fn passages_from(players: [Judged], ahead: Size, behind: Size, start: Size) -> List<Passage> {
  require ahead < players.size, behind < players.size
  claim every passage in result {
    is_real(players, passage) and is_worth_discussing(players, passage)
  }

  claim every each: Passage {
    if (each.ahead, each.behind, each.start) == (ahead, behind, start)
        and is_worth_discussing(players, each) {
      result.has(each)
    }
  }

  // Each player's time may be out by a frame, which mustn't pass for drift.
  min_excess = audible_gap + players[ahead].frame_time + players[behind].frame_time

  var found = List<Passage>(), lead = 0, behind_time = 0
  for visit in start..start + max_passage_bars {
    invariant lead == gain_over(players[ahead], players[behind], start, visit)
      and behind_time == time_over(players[behind], start, visit)

    invariant every each: Passage {
      if (each.ahead, each.behind, each.start) == (ahead, behind, start)
          and each.end <= visit
          and is_worth_discussing(players, each) {
        found.has(each)
      }
    }

    gained = bar_drift.gain(players[ahead], players[behind], visit) else break
    slower = players[behind].time(visit) else break

    // A bar in which the two are well within the tolerance separates one disagreement from the
    // next.
    if gained <= slower / (2 * tolerance_parts) { break }

    (lead, behind_time) = (lead + gained, behind_time + slower)
    excess = lead - behind_time / tolerance_parts
    if excess >= min_excess {
      found.push(Passage { start, end: visit + 1, ahead, behind, gap: lead, excess })
    }
  }

  found
}

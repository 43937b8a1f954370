// Finds where the players would have drifted apart, had they played together at their own tempos.
import ./judge { Judged }

// A passage is at most a phrase long, so that there's something definite to rehearse.
const max_passage_bars = 8

// Players follow each other without noticing if their tempos differ by less than one part in 25.
const tolerance_parts = 25

// Beyond that, a gap of this many microseconds is plain to hear.
const audible_gap = 100_000

// If two players began the visits `start..end` together, `ahead` would finish them `gap`
// microseconds before `behind`. `excess` is the part of the gap that's beyond the tolerance.
pub data Passage { start: Size, end: Size, ahead: Size, behind: Size, gap: Int, excess: Int }

// The microseconds between the first and the last player to finish this bar, if two have a tempo.
pub fn bar_gap(players: [Judged], visit: Size) -> Int? {
  times = players.filter_map(player => player.time(visit))
  if times.size < 2 { return none }
  (try times.max()) - (try times.min())
}

// In every bar both players have a tempo, and `ahead` is the faster. The gap is what their times
// differ by in all.
spec fn is_real(players: [Judged], passage: Passage) -> Bool {
  passage.ahead < players.size
    and passage.behind < players.size
    and passage.start < passage.end
    and passage.gap > 0
    and passage.end <= players[passage.ahead].verdicts.size
    and passage.end <= players[passage.behind].verdicts.size
    and every visit in passage.start..passage.end {
      players[passage.ahead].verdicts[visit] is :timed(quicker)
        and players[passage.behind].verdicts[visit] is :timed(slower)
        and quicker < slower
    }
    and passage.gap
      == time_over(players[passage.behind], passage.start, passage.end)
        - time_over(players[passage.ahead], passage.start, passage.end)
}

spec fn time_over(player: Judged, start: Int, end: Int) -> Int {
  if end <= start or end <= 0 { return 0 }
  last = if player.verdicts.get(end - 1) is some(:timed(micros)) { micros } else { 0 }
  time_over(player, start, end - 1) + last
}

// Returns passages that don't overlap, with the worst first.
pub fn passages(players: [Judged], visit_count: Size) -> List<Passage> {
  claim every passage in result { is_real(players, passage) }

  var candidates = List<Passage>()
  for ahead in 0..players.size {
    for behind in 0..players.size {
      for start in 0..visit_count {
        candidates.append(passages_from(players, ahead, behind, start))
      }
    }
  }

  worst_apart(candidates, visit_count)
}

// Takes the worst passage, then the worst that doesn't overlap it, and so on.
fn worst_apart(candidates: [Passage], visit_count: Size) -> List<Passage> {
  claim every passage in result { candidates.has(passage) }

  ranked =
    candidates.sorted_by(passage => (-passage.excess, passage.end - passage.start, passage.start))
  var chosen = List<Passage>(), is_taken = List.filled(visit_count, false)
  for passage in ranked {
    if is_taken[passage.start..passage.end].has(true) { continue }
    is_taken[passage.start..passage.end].fill(true)
    chosen.push(passage)
  }

  chosen
}

// The passages that begin at `start`, in which one player gets audibly ahead of another.
fn passages_from(players: [Judged], ahead: Size, behind: Size, start: Size) -> List<Passage> {
  require ahead < players.size, behind < players.size
  claim every passage in result { is_real(players, passage) }

  // Each player's time may be out by a frame, which mustn't pass for drift.
  min_excess = audible_gap + players[ahead].frame_time + players[behind].frame_time

  var found = List<Passage>(), ahead_time = 0, behind_time = 0
  for visit in start..start + max_passage_bars {
    quicker = players[ahead].time(visit) else break
    slower = players[behind].time(visit) else break

    // A bar in which the two are well within the tolerance separates one disagreement from the
    // next.
    if slower - quicker <= slower / (2 * tolerance_parts) { break }

    (ahead_time, behind_time) = (ahead_time + quicker, behind_time + slower)
    gap = behind_time - ahead_time
    excess = gap - behind_time / tolerance_parts
    if excess >= min_excess {
      found.push(Passage { start, end: visit + 1, ahead, behind, gap, excess })
    }
  }

  found
}

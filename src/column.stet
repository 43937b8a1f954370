// Lays a player's takes over each other, to make their column of the table.
import ./groups { Group }
import ./judge { Judged, Verdict }
import ./route { Route }
import ./score { Score }
import ./timeline { Voice }

// `judged` is what its recording gives alone, with a verdict for each row of its range.
pub data Take { group: Group, judged: Judged }
  where judged.verdicts.size
    == judged.stretches.size
    == judged.timings.size
    == group.range.end - group.range.start

// For each row that has a tempo, `sources` has the position of the take that it's from, and its
// stretch is in that take's recording.
pub data Column { judged: Judged, sources: List<Size?> }

// What it says of this player in this row.
spec fn Take.at(self, part: Int, row: Int) -> Verdict {
  if @group.part != part { return :absent }
  @judged.verdicts.get(row - @group.range.start) else :absent
}

// What these takes make of a row in which the player doesn't rest.
spec fn outcome(takes: [Take], count: Int, part: Int, row: Int) -> Verdict {
  claim result is not :rest
  claim result is :absent or any each in takes { each.at(part, row) == result }

  if count <= 0 or count > takes.size { return :absent }
  (earlier, latest) = (outcome(takes, count - 1, part, row), takes[count - 1].at(part, row))
  if latest is :absent | :rest { return earlier }
  if earlier is :timed(_) and latest is :held | :poor | :stop | :unclear { earlier } else { latest }
}

// Wherever the player has a tempo, one of their takes has that row in its range, and a tempo there.
// It's the same one, unless it has been scaled.
pub spec fn has_own_tempos(player: Judged, part: Int, takes: [Take], is_scaled: Bool) -> Bool {
  every row, verdict in player.verdicts {
    if verdict is :timed(micros) {
      any each in takes {
        each.group.part == part
          and each.group.range.start <= row < each.group.range.end
          and each.judged.verdicts.get(row - each.group.range.start) is some(:timed(own))
          and (is_scaled or own == micros)
      }
    }
  }
}

// Wherever the player has a tempo, its source is a take of theirs that has that tempo, unless it
// has been scaled, and just that stretch and timing. No later take has replaced it.
pub spec fn points_to_takes(
  player: Judged,
  sources: [Size?],
  part: Int,
  takes: [Take],
  is_scaled: Bool,
) -> Bool {
  every row in 0..player.verdicts.size {
    points_to_take(player, sources, part, takes, takes.size, row, is_scaled)
  }
}

// The same for one row, and the first `count` takes.
spec fn points_to_take(
  player: Judged,
  sources: [Size?],
  part: Int,
  takes: [Take],
  count: Int,
  row: Int,
  is_scaled: Bool,
) -> Bool {
  some(:timed(micros)) = player.verdicts.get(row) else return true
  sources.get(row) is some(some(source))
    and takes.get(source) is some(own)
    and own.at(part, row) is :timed(own_micros)
    and (is_scaled or own_micros == micros)
    and player.stretches.get(row) == own.judged.stretches.get(row - own.group.range.start)
    and player.timings.get(row) == own.judged.timings.get(row - own.group.range.start)
    and every later in source + 1..min(count, takes.size) {
      takes[later].at(part, row) is not :timed(_) | :skipped
    }
}

// `takes` are everyone's, oldest first.
pub fn of_player(score: Score, route: Route, voice: Voice, takes: [Take]) -> Column {
  proved require voice.is_of(score)
  claim result.judged.keeps_rests(score, route, voice.part)

  // The latest take that has the row counts, but only `skipped` or a tempo replaces a tempo.
  claim every row, verdict in result.judged.verdicts {
    verdict is :rest or verdict == outcome(takes, takes.size, voice.part, row)
  }

  // No tempo is made up, or moved from another row or another player.
  claim has_own_tempos(result.judged, voice.part, takes, false)

  // Nobody is sent to hear other playing than what their tempo came from.
  claim points_to_takes(result.judged, result.sources, voice.part, takes, false)

  var judged = judge.unrecorded(score, route, voice)
  var sources: List<Size?> = List.filled(route.visits.size, none)
  for position, each in takes {
    invariant every row in 0..judged.verdicts.size {
      points_to_take(judged, sources, voice.part, takes, position, row, false)
    }

    if each.group.part != voice.part { continue }
    judged.cost += each.judged.cost
    judged.frame_time = max(judged.frame_time, each.judged.frame_time)
    for at, verdict in each.judged.verdicts {
      invariant every other in 0..judged.verdicts.size {
        count = position + Int(other < each.group.range.start + at)
        points_to_take(judged, sources, voice.part, takes, count, other, false)
      }

      row = each.group.range.start + at
      if not replaces(verdict, judged.verdicts[row]) { continue }
      judged.verdicts[row] = verdict
      judged.stretches[row] = each.judged.stretches[at]
      judged.timings[row] = each.judged.timings[at]
      sources[row] = if verdict is :timed(_) { position } else { none }
    }
  }

  Column { judged, sources }
}

table replaces(later: Verdict, earlier: Verdict) -> Bool {
  _                                   | :rest     => false
  :absent or :rest                    | _         => false
  :held or :poor or :stop or :unclear | :timed(_) => false
  _                                   | _         => true
}

// How many tempos it has from the take at this position.
pub fn Column.used(self, takes: [Take], position: Size) -> Size {
  range = takes[position].group.range
  @sources[range.start..range.end].count(source => source == position)
}

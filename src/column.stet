// Lays a player's takes over each other, to make their column of the table.
import ./groups { Group }
import ./route { Route }
import ./score { Score }
import ./timeline { Voice }
import ./timing
import ./verdict { Judged, Verdict, unrecorded }

// `judged` is what its recording gives alone, with a verdict for each visit of its range.
pub data Take { group: Group, judged: Judged }
  where judged.verdicts.size == group.range.end - group.range.start

// Each one's tempos have its own position as their source.
pub spec fn are_numbered(takes: [Take]) -> Bool {
  every position, each in takes { each.judged.is_from(position) }
}

// What it says of this player in this visit.
spec fn Take.at(self, part: Int, visit: Int) -> Verdict {
  if @group.part != part { return :absent }
  @judged.verdicts.get(visit - @group.range.start) else :absent
}

// What these takes make of a visit in which the player doesn't rest.
spec fn outcome(takes: [Take], count: Int, part: Int, visit: Int) -> Verdict {
  claim result is not :rest
  claim result is :absent or any each in takes { each.at(part, visit) == result }

  if count <= 0 or count > takes.size { return :absent }
  (earlier, latest) = (outcome(takes, count - 1, part, visit), takes[count - 1].at(part, visit))
  if latest is :absent | :rest { return earlier }
  if earlier is :timed(_) and latest is :held | :poor | :stop | :unclear { earlier } else { latest }
}

// Wherever the player has a tempo, one of their takes has that visit in its range, and a tempo
// there. It's the same one, unless it has been scaled.
pub spec fn has_own_tempos(player: Judged, part: Int, takes: [Take], is_scaled: Bool) -> Bool {
  every visit, verdict in player.verdicts {
    if verdict is :timed(bar) {
      any each in takes {
        each.group.part == part
          and each.group.range.start <= visit < each.group.range.end
          and each.judged.verdicts.get(visit - each.group.range.start) is some(:timed(own))
          and (is_scaled or own.time == bar.time)
      }
    }
  }
}

// Wherever the player has a tempo, its source is a take of theirs that has just that timing, but
// for any scaling. No later take has replaced it.
pub spec fn points_to_takes(player: Judged, part: Int, takes: [Take], is_scaled: Bool) -> Bool {
  every visit, verdict in player.verdicts {
    if verdict is :timed(bar) {
      takes.get(bar.source) is some(source)
        and source.at(part, visit) is :timed(own)
        and (if is_scaled { timing.are_same_playing(own, bar) } else { own == bar })
        and every later in bar.source + 1..takes.size {
          takes[later].at(part, visit) is not :timed(_) | :skipped
        }
    }
  }
}

// `takes` are everyone's, oldest first.
pub fn of_player(score: Score, route: Route, voice: Voice, takes: [Take]) -> Judged {
  proved require voice.is_of(score) and are_numbered(takes)
  claim result.keeps_rests(score, route, voice.part)

  // The latest take that has the visit counts, but only `skipped` or a tempo replaces a tempo.
  claim every visit, verdict in result.verdicts {
    verdict is :rest or verdict == outcome(takes, takes.size, voice.part, visit)
  }

  // No tempo is made up, or moved from another visit or another player.
  claim has_own_tempos(result, voice.part, takes, false)

  // Nobody is sent to hear other playing than what their tempo came from.
  claim points_to_takes(result, voice.part, takes, false)

  var column = unrecorded(score, route, voice)
  for each in takes {
    if each.group.part != voice.part { continue }
    column.cost += each.judged.cost
    column.frame_time = max(column.frame_time, each.judged.frame_time)
    for at, verdict in each.judged.verdicts {
      visit = each.group.range.start + at
      if replaces(verdict, column.verdicts[visit]) { column.verdicts[visit] = verdict }
    }
  }

  column
}

table replaces(later: Verdict, earlier: Verdict) -> Bool {
  _                                   | :rest     => false
  :absent or :rest                    | _         => false
  :held or :poor or :stop or :unclear | :timed(_) => false
  _                                   | _         => true
}

// How many tempos its player's column has from the take at this position.
pub fn used(column: Judged, takes: [Take], position: Size) -> Size {
  range = takes[position].group.range
  column.verdicts[range.start..range.end].count(
    verdict => verdict is :timed(bar) and bar.source == position
  )
}

// Finds where in a player's recordings some bars can be heard.
import ./recording { Stretch }
import ./route { Range }
import ./verdict { Verdict }

const micros_per_tenth = 100_000

// The tempos of `visits` are all from the recording `source`, and were timed over this stretch of
// it.
pub data Cue { visits: Range, source: Size, stretch: Stretch }

// They have each visit of `start..end` once, in order, and only part where the recording changes.
spec fn cover(cues: [Cue], start: Int, end: Int) -> Bool {
  if cues.size == 0 { return start == end }
  cues[0].visits.start == start
    and cues[cues.size - 1].visits.end == end
    and every i in 1..cues.size {
      cues[i - 1].visits.end == cues[i].visits.start and cues[i - 1].source != cues[i].source
    }
}

// It has no visit whose tempo is from another recording, and runs from where its first visit's
// stretch begins to where its last visit's ends.
spec fn is_own_playing(cue: Cue, verdicts: [Verdict]) -> Bool {
  (every visit in cue.visits.start..cue.visits.end {
    verdicts.get(visit) is some(:timed(bar)) and bar.source == cue.source
  })
    and verdicts.get(cue.visits.start) is some(:timed(first))
    and verdicts.get(cue.visits.end - 1) is some(:timed(last))
    and cue.stretch.start == first.span.changes.first()?.time
    and cue.stretch.end == last.span.changes.last()?.time
}

// One cue for all of a take's visits would run through any that a later take replaced, so each run
// has its own.
pub fn of_visits(visits: Range, verdicts: [Verdict]) -> List<Cue> {
  claim cover(result, visits.start, visits.end)
  claim every cue in result { is_own_playing(cue, verdicts) }

  var cues = List<Cue>()
  for visit in visits.start..visits.end {
    invariant cover(cues, visits.start, visit)
    invariant every cue in cues { is_own_playing(cue, verdicts) }

    :timed(bar) = verdicts[visit] else panic("every visit of a passage has a tempo")
    stretch = bar.span.stretch()
    if edit cues.last() is some(cue) and cue.source == bar.source {
      cue.visits.end = visit + 1
      cue.stretch.end = stretch.end
    } else {
      cues.push(Cue { visits: Range { start: visit, end: visit + 1 }, source: bar.source, stretch })
    }
  }

  cues
}

// As in "from 0:59.5 to 1:02.7".
pub fn times(stretch: Stretch) -> Text {
  (start, end) = in_tenths(stretch)
  "from {clock_time(start)} to {clock_time(end)}"
}

// Rounds outward, so that none of the stretch is cut off.
fn in_tenths(stretch: Stretch) -> (Size, Size) {
  claim 0 <= stretch.start - 100_000 * result.0 < 100_000
  claim 0 <= 100_000 * result.1 - stretch.end < 100_000

  (stretch.start / micros_per_tenth, stretch.end.ceil_div(micros_per_tenth))
}

fn clock_time(tenths: Size) -> Text {
  seconds = tenths / 10
  "{seconds / 60}:{(seconds % 60).zero_pad(2)}.{tenths % 10}"
}

// Finds where in a player's recordings some bars can be heard.
import ./recording { Stretch }
import ./route { Range }

const micros_per_tenth = 100_000

// The tempos of `rows` are all from the recording `source`, and were timed over this stretch of it.
pub data Cue { rows: Range, source: Size, stretch: Stretch }

// The lists say which recording each row's tempo is from, and what it was timed over. One cue for
// all of a take's rows would run through any that a later take replaced, so each run has its own.
pub fn of_rows(rows: Range, sources: [Size?], stretches: [Stretch?]) -> List<Cue> {
  var cues = List<Cue>()
  for row in rows.start..rows.end {
    (some(source), some(stretch)) =
      (sources[row], stretches[row]) else panic("every row of a passage has a tempo")

    if edit cues.last() is some(cue) and cue.source == source {
      cue.rows.end = row + 1
      cue.stretch.end = stretch.end
    } else {
      cues.push(Cue { rows: Range { start: row, end: row + 1 }, source, stretch })
    }
  }

  cues
}

// As in "from 0:59.5 to 1:02.7".
pub fn times(stretch: Stretch) -> Text {
  (start, end) = in_tenths(stretch)
  "from {clock_time(start)} to {clock_time(end)}"
}

// Rounds outward, so that none of the stretch is cut off.
fn in_tenths(stretch: Stretch) -> (Size, Size) {
  (stretch.start / micros_per_tenth, stretch.end.ceil_div(micros_per_tenth))
}

fn clock_time(tenths: Size) -> Text {
  seconds = tenths / 10
  "{seconds / 60}:{(seconds % 60).zero_pad(2)}.{tenths % 10}"
}

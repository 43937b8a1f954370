import ./route
import ./score

// Also returns the rest in each bar.
fn timeline_of(text: Str) -> (Timeline, List<Int>) {
  parsed = score.parse("parts a b c d\n{text}")
  voice = Voice(parsed, 0)
  (voice.along(parsed, route.unfold(parsed)), voice.rest_ticks)
}

test "notes are cut into quarter beats, at bar lines and where they overlap" {
  (timeline, rest_ticks) = timeline_of("bars 1-2 1\na 1 1.5 3/4 C\na 1 1.875 1/8 D\nb 1 1 2 E")
  expect timeline.moments.map(moment => (moment.visit, moment.tick, moment.pitches)) == [
    (none, 0, 0),
    (0, 0, 0),
    (0, 120, 1),
    (0, 180, 1),
    (0, 210, 5),
    (1, 0, 1),
    (1, 60, 0),
    (none, 0, 0),
  ]
  expect rest_ticks == [120, 180]
}

// The bars that a player goes through who takes these skips. Each bar has to be one moment.
fn bars_played(repeats: Str, skips_taken: [Int]) -> Text {
  parsed = score.parse("parts a b c d\nbars 1-6 1\n{repeats}")
  unfolded = route.unfold(parsed)
  timeline = Voice(parsed, 0).along(parsed, unfolded)

  var names = "", at = 0
  while at < timeline.moments.size {
    if timeline.moments[at].visit is some(visit) {
      names.add(parsed.bars[unfolded.visits[visit].bar].name)
    }

    taken = skips_taken.first_where(index => timeline.skips[index].from == at)
    at = if taken is some(index) { timeline.skips[index].to } else { at + 1 }
  }

  names
}

test bars_played {
  "", []                           => "123456"
  "repeat 1 2\nrepeat 3 6", []     => "121234563456"
  "repeat 1 2\nrepeat 3 6", [0]    => "1234563456"
  "repeat 1 2\nrepeat 3 6", [1]    => "12123456"
  "repeat 1 2\nrepeat 3 6", [0, 1] => "123456"
  "repeat 2 5 ending 4", []        => "12345236"
  "repeat 2 5 ending 4", [0]       => "1236"
  "repeat 3 3", []                 => "1233456"
}

test "a score without repeats has no skips" {
  expect timeline_of("bars 1-9 4\na 1 1 36 C").0.skips.is_empty()
}

type Half = Int where 0 <= it < 12
type Class = Int where 0 <= it < 3

test "each moment has the pitches that are written there" (notes: List<(Half, Half, Class)>) {
  var text = "bars 1-4 3\n"
  for (start, length, class) in notes {
    text.add("a {start / 6 + 1} {start % 6 + 2}/2 {length + 1}/2 {class}\n")
  }

  (timeline, rest_ticks) = timeline_of(text)
  sounds_at = List.filled_by(24, half => {
    sounding = notes.filter(((start, length, _)) => start <= half <= start + length)
    Set.of(sounding.map(note => 1 << note.2)).keys().sum()
  })

  for moment in timeline.moments {
    if moment.visit is some(bar) {
      expect moment.pitches == sounds_at[bar * 6 + moment.tick / 120]
    }
  }

  // No note is left out: it has a moment for each quarter of a beat.
  for half, pitches in sounds_at {
    own = timeline.moments.count(
      moment => moment.visit == half / 6 and moment.tick / 120 == half % 6
    )
    if pitches != 0 { expect own == 2 }
  }

  for bar, ticks in rest_ticks {
    expect ticks == 120 * sounds_at[bar * 6..][..6].count(pitches => pitches == 0)
  }
}

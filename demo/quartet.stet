// Four made-up players of minuet.score, each with a habit for the report to find.
import /src/score
import ./performer { Played, Room }

pub const minuet: [u8] = embed "minuet.score"

// Positions in the score, where 7 is the first ending, 8 the second, and 9 is bar 9.
const with_repeat = [0, 1, 2, 3, 4, 5, 6, 7, 0, 1, 2, 3, 4, 5, 6, 8, 9, 10, 11, 12, 13, 14, 15, 16]
const without_repeat = [0, 1, 2, 3, 4, 5, 6, 8, 9, 10, 11, 12, 13, 14, 15, 16]

// Returns each part's name and the text of its recording.
pub fn recordings() -> List<(Text, Text)> {
  written = score.parse(minuet.utf8_lossy())

  // The first violin rushes the high passage, and the second slows down for the end.
  violin1 = with_repeat.map(bar => Played { bar, tempo: if bar is 9..=12 { 126.0 } else { 108.0 } })
  violin2 = with_repeat.map(bar => Played { bar, tempo: 108.0 - 10.0 * F64(max(bar - 13, 0)) })

  // The viola fumbles bar 5 the first time, and the cello doesn't take the repeat.
  var viola = with_repeat.map(bar => Played { bar, tempo: 107.0 })
  viola[4].manner = :wrong_notes
  cello = without_repeat.map(bar => Played { bar, tempo: 106.0 })

  players = [violin1, violin2, viola, cello]
  List.filled_by(4, part => {
    (written.parts[part].name, performer.record(written, part, players[part], Room { seed: part }))
  })
}

// Returns the name and the text of each take that has only some bars.
pub fn later_takes() -> List<(Text, Text)> {
  written = score.parse(minuet.utf8_lossy())

  // The first violin tries bars 11 to 16 again without rushing, and the cello sends bars 9 to 16.
  calmer = [11, 12, 13, 14, 15, 16].map(bar => Played { bar, tempo: 108.0 })
  ending = [9, 10, 11, 12, 13, 14, 15, 16].map(bar => Played { bar, tempo: 106.0 })
  [
    ("calmer", performer.record(written, 0, calmer, Room { seed: 4 })),
    ("ending", performer.record(written, 3, ending, Room { seed: 5 })),
  ]
}

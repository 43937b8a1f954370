import ./made_up { with_verdicts }
import ./recording { Stretch }
import ./route { Range }

// Six bars, of which the first player rests in the fifth.
const written = "parts a b c d\nbars 1-6 1\na 1 1 4 C\na 6 1 1 C"

fn first_column(takes: [Take]) -> Column {
  parsed = score.parse(written)
  of_player(parsed, route.unfold(parsed), Voice(parsed, 0), takes)
}

// A made-up stretch, which shows the row and the tempo that it belongs to.
fn stretch_of(row: Int, verdict: Verdict) -> Stretch? {
  if verdict is :timed(micros) { Stretch { start: row, end: row + micros } } else { none }
}

fn take_of(part: Size, start: Size, verdicts: [Verdict], cost: Int = 0, frame: u16 = 0) -> Take {
  stretches = List.filled_by(verdicts.size, at => stretch_of(start + at, verdicts[at]))
  Take {
    group: Group { part, range: Range { start, end: start + verdicts.size }, file_name: "" },
    judged: Judged { ..with_verdicts(verdicts, frame), stretches, cost },
  }
}

// What the first bar says, after takes that say these of it.
fn after(verdicts: [Verdict]) -> Verdict {
  first_column(verdicts.map(verdict => take_of(0, 0, [verdict]))).judged.verdicts[0]
}

test after {
  []                           => :absent
  [:timed(1), :timed(2)]       => :timed(2)
  [:timed(1), :held, :poor, :stop, :unclear, :absent] => :timed(1)
  [:timed(1), :skipped]        => :skipped
  [:timed(1), :skipped, :poor] => :poor
  [:skipped, :unclear]         => :unclear
  [:skipped, :absent]          => :skipped
  [:poor, :held]               => :held
}

test "a player's cost is the sum of their own takes', and their frame is the longest" {
  takes = [
    take_of(0, 0, [:poor], 10, 50),
    take_of(1, 0, [:timed(1)], 200, 90),
    take_of(0, 0, [:timed(2)], 3, 20),
  ]
  judged = first_column(takes).judged
  expect judged.cost == 13 and judged.frame_time == 50
  expect judged.verdicts == [:timed(2), :absent, :absent, :absent, :rest, :absent]
}

type Row = Int where 0 <= it < 6
type Word = Int where 0 <= it < 8
data Drawn { is_own: Bool, ends: [Row; 2], words: [Word; 6] }

test "a row has the last tempo since it was skipped, or else the last word" (drawn: List<Drawn>) {
  words = [Verdict.skipped, :unclear, :poor, :held, :stop, :absent]
  takes = List.filled_by(drawn.size, position => {
    Drawn { is_own, ends, words: chosen } = drawn[position]
    (start, end) = (min(ends[0], ends[1]), max(ends[0], ends[1]) + 1)

    // A tempo says which take it's from.
    verdicts = chosen.map(word => words.get(word) else Verdict.timed(position))
    take_of(Int(not is_own), start, verdicts[start..end])
  })

  found = first_column(takes)
  var used = List.filled(takes.size, 0)
  for row in [0, 1, 2, 3, 5] {
    said = takes
      .filter(each => each.group.part == 0)
      .filter_map(each => each.judged.verdicts.get(row - each.group.range.start))
      .filter(verdict => verdict != :absent)
    since_skip = said[(said.find_last_where(verdict => verdict == :skipped) else 0)..]
    expected = since_skip.last_where(verdict => verdict is :timed(_)) else said.last() else :absent
    expect found.judged.verdicts[row] == expected
    expect found.judged.stretches[row] == stretch_of(row, expected)
    if expected is :timed(position) { used[position] += 1 }
  }

  expect found.judged.verdicts[4] == :rest
  for position, count in used { expect found.used(takes, position) == count }
}

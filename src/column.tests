import ./made_up { timed, with_verdicts }
import ./route { Range }

// Six bars, of which the first player rests in the fifth.
const written = "parts a b c d\nbars 1-6 1\na 1 1 4 C\na 6 1 1 C"

fn first_column(takes: [Take]) -> Judged {
  parsed = score.parse(written)
  of_player(parsed, route.unfold(parsed), Voice(parsed, 0), takes)
}

fn take_of(part: Size, start: Size, verdicts: [Verdict], cost: Int = 0, frame: u16 = 0) -> Take {
  Take {
    group: Group { part, range: Range { start, end: start + verdicts.size }, file_name: "" },
    judged: Judged { ..with_verdicts(verdicts, frame), cost },
  }
}

// A tempo from the take at this position. Its time shows that take, and its start shows its visit.
fn tempo_of(position: Size, visit: Size = 0) -> Verdict {
  :timed(timed(position + 1, visit, position))
}

// What the first bar says, after takes that say these of it.
fn after(verdicts: [Verdict]) -> Verdict {
  first_column(verdicts.map(verdict => take_of(0, 0, [verdict]))).verdicts[0]
}

test after {
  []                             => :absent
  [tempo_of(0), tempo_of(1)]     => tempo_of(1)
  [tempo_of(0), :held, :poor, :stop, :unclear, :absent] => tempo_of(0)
  [tempo_of(0), :skipped]        => :skipped
  [tempo_of(0), :skipped, :poor] => :poor
  [:skipped, :unclear]           => :unclear
  [:skipped, :absent]            => :skipped
  [:poor, :held]                 => :held
}

test "a player's cost is the sum of their own takes', and their frame is the longest" {
  takes = [
    take_of(0, 0, [:poor], 10, 50),
    take_of(1, 0, [tempo_of(1)], 200, 90),
    take_of(0, 0, [tempo_of(2)], 3, 20),
  ]
  judged = first_column(takes)
  expect judged.cost == 13 and judged.frame_time == 50
  expect judged.verdicts == [tempo_of(2), :absent, :absent, :absent, :rest, :absent]
}

type VisitPosition = Int where 0 <= it < 6
type Word = Int where 0 <= it < 8
data Drawn { is_own: Bool, ends: [VisitPosition; 2], words: [Word; 6] }

test "a visit has the last tempo since it was skipped, or else the last word" (drawn: List<Drawn>) {
  words = [Verdict.skipped, :unclear, :poor, :held, :stop, :absent]
  takes = List.filled_by(drawn.size, position => {
    Drawn { is_own, ends, words: chosen } = drawn[position]
    (start, end) = (min(ends[0], ends[1]), max(ends[0], ends[1]) + 1)
    verdicts = List.filled_by(6, visit => words.get(chosen[visit]) else tempo_of(position, visit))
    take_of(Int(not is_own), start, verdicts[start..end])
  })

  found = first_column(takes)
  var counts = List.filled(takes.size, 0)
  for visit in [0, 1, 2, 3, 5] {
    said = takes
      .filter(each => each.group.part == 0)
      .filter_map(each => each.judged.verdicts.get(visit - each.group.range.start))
      .filter(verdict => verdict != :absent)
    since_skip = said[(said.find_last_where(verdict => verdict == :skipped) else 0)..]
    expected = since_skip.last_where(verdict => verdict is :timed(_)) else said.last() else :absent
    expect found.verdicts[visit] == expected
    if expected is :timed(bar) { counts[bar.source] += 1 }
  }

  expect found.verdicts[4] == :rest
  for position, count in counts { expect used(found, takes, position) == count }
}

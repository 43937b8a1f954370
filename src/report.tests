import random
import /demo/performer { Played, Room }
import ./judge
import ./made_up { verdicts_of, with_times, with_verdicts }
import ./recording
import ./timeline { Voice }

// Sixteen bars, of which the first six are repeated. The sixth is the first ending.
fn repeat_score() -> Score {
  var rng = random.new(1), text = "parts a b c d\nbars 1-16 2\nrepeat 1 6 ending 6\n", class = 0
  for note in 0..64 {
    class = (class + 1 + rng.below(11)) % 12
    text.add("a {note / 4 + 1} {note % 4 + 2}/2 1/2 {class}\n")
  }

  score.parse(text)
}

// Positions in that score.
const with_repeat = [0, 1, 2, 3, 4, 5, 0, 1, 2, 3, 4, 6, 7, 8, 9, 10, 11, 12, 13, 14, 15]
const without_repeat = [0, 1, 2, 3, 4, 6, 7, 8, 9, 10, 11, 12, 13, 14, 15]
const with_both_endings = [0, 1, 2, 3, 4, 5, 6, 7, 8, 9, 10, 11, 12, 13, 14, 15]
const silent_bar = -1

// The report when a takes the repeat, b skips it, and c plays these bars. All play a's notes,
// and `silent_bar` stands for a second's pause.
fn report_on(bars: [Int]) -> Text {
  written = repeat_score()
  unfolded = route.unfold(written)
  ways: List<List<Int>> = [with_repeat, without_repeat, bars]
  players = ways.map(way => {
    played = way.map(bar => {
      if bar == silent_bar { return Played { bar: 0, tempo: 120.0, manner: :silent } }
      Played { bar, tempo: 120.0 }
    })

    text = performer.record(written, 0, played, Room { frames_per_second: 60.0 })
    judge.judge(written, unfolded, Voice(written, 0), recording.parse(text), 0)
  })

  Findings { score: written, route: unfolded, players, is_same_pace: false }.report(5)
}

const without_c = "is taken by a, and skipped by b.\n"

test "a recording that's cut short in the second time through isn't said to skip the repeat" {
  expect report_on(with_repeat[..7]).ends_with(without_c)
}

test "a player who goes on after the first ending isn't said to take the repeat" {
  expect report_on(with_both_endings).ends_with(without_c)
}

test "wherever a recording ends, all that's said about its repeat is true" {
  ways: List<List<Int>> = [with_repeat, without_repeat, with_both_endings]
  way = ways[each(0..3)]
  bars = way.first_items(each(0, 2, 4, 5, 6, 7, 8, 10, 12, 21))
  report = report_on(bars)
  (takes, skips) = (bars.count(bar => bar == 0) == 2, bars.has(6) and way != with_repeat)

  if report.contains("taken by a, c") { expect takes }
  if report.contains("skipped by b, c") or report.contains("skipped  skipped") { expect skips }

  // A whole performance, as the score allows it, leaves no doubt.
  if bars == with_repeat { expect report.contains("taken by a, c") }
  if bars == without_repeat { expect report.contains("skipped by b, c") }
}

test "wherever a player goes back or pauses in a repeat, they're only a taker if they took it" {
  takes = each(false, true)
  way: List<Int> = if takes { with_repeat } else { without_repeat }
  at = each(1..=5)
  slips: List<List<Int>> = [
    [way[at - 1]],
    [silent_bar, way[at - 1]],
    List.filled(3, silent_bar),
    List.filled(8, silent_bar),
    List.filled(20, silent_bar),
  ]
  report = report_on(way[..at] + slips[each(0..5)] + way[at..])
  expect report.contains("taken by a, c") == takes
}

// What's said of a repeat that a takes and b skips, given c's second time through.
fn dispute(second_time: Str) -> Text? {
  written = score.parse("parts a b c d\nbars 1-3 4\nrepeat 1 3")
  players =
    ["ttt", "---", second_time].map(letters => { with_verdicts(verdicts_of("ttt{letters}")) })

  unfolded = route.unfold(written)
  line = Findings { score: written, route: unfolded, players }.repeat_dispute(unfolded.detours[0])
  try (try line).trim().cut_text("taken by ").1
}

test dispute {
  "tta" => "a, c, and skipped by b."
  "-p-" => "a, and skipped by b, c."
  "tt-" => "a, and skipped by b."
  "t--" => "a, and skipped by b."
  "aaa" => "a, and skipped by b."
}

// The report on players whose bars take these many milliseconds, where 0 is a rest.
fn report_on_times(times: [List<Int>], max_passages: Size) -> Text {
  written = score.parse("parts a b c d\nbars 1-{times[0].size} 4")
  players = times.map(bars => with_times(bars, frame_time: 25_000))
  unfolded = route.unfold(written)
  Findings { score: written, route: unfolded, players, is_same_pace: false }.report(max_passages)
}

type Steps = Int where 0 <= it <= 3
type BarCount = Int where 1 <= it <= 30

test "the pair that would part the furthest over the whole piece is named, if any would" (
  seed: Int,
  paces: [Steps; 4],
  bar_count: BarCount,
  max_passages: Steps,
) {
  // There are few different times, so that pairs often tie or are just at a limit.
  var rng = random.new(seed)
  times = paces.map(pace => List.filled_by(bar_count, _ => {
    if rng.chance(0.1) { 0 } else { 4000 + 50 * (pace + Int(rng.chance(0.1))) }
  }))

  var expected = List<Text>(), widest = 0
  for ahead, quicker in times {
    for behind, slower in times {
      shared = List
        .filled_by(bar_count, bar => (quicker[bar], slower[bar]))
        .filter(((first, second)) => first > 0 and second > 0)
      gap = shared.sum(((first, second)) => second - first)
      if shared.size > 8
          and gap >= 1000
          and 100 * gap > 2 * shared.sum(pair => pair.1)
          and gap > widest {
        widest = gap
        (first, second) = ("abcd"[ahead..ahead + 1], "abcd"[behind..behind + 1])
        expected = [
          "*  Over the {shared.size} bars that could be compared, {first} would get {gap / 1000}.{(gap % 1000 / 10).zero_pad(2)} s ahead of {second}.",
        ]
      }
    }
  }

  report = report_on_times(times, max_passages)
  expect report.lines().filter(line => line.starts_with("*")).join("\n") == expected.join("\n")
  if widest > 0 { expect not report.contains("stay together") }
}

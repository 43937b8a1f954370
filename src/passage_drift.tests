import ./made_up { timed, with_verdicts }
import ./verdict { Verdict }

// Each number is a bar's time in tenths of a second, and 0 is a rest.
fn player(tenths: [Int], frame_time: Int = 25_000) -> Judged {
  verdicts =
    tenths.map(time => if time == 0 { Verdict.rest } else { Verdict.timed(timed(time * 100_000)) })
  with_verdicts(verdicts, frame_time)
}

fn outline(first: [Int], second: [Int]) -> Text {
  passages([player(first), player(second)], first.size)
    .map(each => {
      "{each.start}..{each.end}: {each.ahead} by {each.gap / 100_000}"
    })
    .join(", ")
}

test "finds the bars in which one player gets ahead, with the worst first" {
  expect outline([20, 18, 18, 20, 20, 20], [20, 20, 20, 20, 14, 20]) == "4..5: 1 by 6, 1..3: 0 by 4"
}

test "players who slow down together, or who hardly differ, don't drift" {
  expect outline([20, 25, 30], [20, 25, 30]) == ""
  expect outline([30; 20], [31; 20]) == ""
  expect outline([19, 21, 19, 21], [21, 19, 21, 19]) == ""
  expect outline([], []) == ""
}

test "a passage ends at a bar with no tempo or no disagreement, or after eight bars" {
  expect outline([15, 15, 20, 15], [20; 4]) == "0..2: 0 by 10, 3..4: 0 by 5"
  expect outline([15, 15, 0, 15], [20; 4]) == "0..2: 0 by 10, 3..4: 0 by 5"
  expect outline([15; 10], [20; 10]) == "0..8: 0 by 40, 8..10: 0 by 10"
}

test "what coarse frames could explain isn't drift" {
  expect passages([player([17], 25_000), player([20], 25_000)], 1).size == 1
  expect passages([player([17], 100_000), player([20], 100_000)], 1).size == 0
}

test "a bar's gap is between its fastest and slowest players" {
  players = [player([20, 0]), player([0, 0]), player([23, 20]), player([19, 0])]
  expect bar_drift.widest(players, 0) == 400_000
  expect bar_drift.widest(players, 1) is none
}

type Tenths = Int where 0 <= it <= 12

test "passages don't overlap, and no bar with a wide gap is left out" (bars: List<[Tenths; 4]>) {
  players = List.filled_by(4, index => player(bars.map(times => times[index])))
  found = passages(players, bars.size)
  expect every i in 1..found.size { found[i - 1].excess >= found[i].excess }
  for visit in 0..bars.size {
    count = found.count(passage => passage.start <= visit < passage.end)
    expect count <= 1
    if (bar_drift.widest(players, visit) else 0) >= 200_000 { expect count == 1 }
  }
}

import ./made_up { with_times }

const frame_time = 25_000

// The times and the gaps are in milliseconds.
fn outline(first: [Int], second: [Int]) -> Text {
  passages([with_times(first, frame_time), with_times(second, frame_time)], first.size)
    .map(each => {
      "{each.start}..{each.end}: {each.ahead} by {each.gap / 1000}"
    })
    .join(", ")
}

test "finds the bars in which one player gets ahead, with the worst first" {
  expect outline([2000, 1800, 1800, 2000, 2000, 2000], [2000, 2000, 2000, 2000, 1400, 2000])
    == "4..5: 1 by 600, 1..3: 0 by 400"
}

test "players who slow down together, or who hardly differ, don't drift" {
  expect outline([2000, 2500, 3000], [2000, 2500, 3000]) == ""
  expect outline([3000; 20], [3100; 20]) == ""
  expect outline([1900, 2100, 1900, 2100], [2100, 1900, 2100, 1900]) == ""
  expect outline([], []) == ""
}

test "a passage ends at a bar with no tempo or no disagreement, or after eight bars" {
  expect outline([1500, 1500, 2000, 1500], [2000; 4]) == "0..2: 0 by 1000, 3..4: 0 by 500"
  expect outline([1500, 1500, 0, 1500], [2000; 4]) == "0..2: 0 by 1000, 3..4: 0 by 500"
  expect outline([1500; 10], [2000; 10]) == "0..8: 0 by 4000, 8..10: 0 by 1000"
}

test "what coarse frames could explain isn't drift" {
  expect passages([with_times([1700], 25_000), with_times([2000], 25_000)], 1).size == 1
  expect passages([with_times([1700], 100_000), with_times([2000], 100_000)], 1).size == 0
}

type Tenths = Int where 0 <= it <= 12

test "passages don't overlap, and no bar with a wide gap is left out" (bars: List<[Tenths; 4]>) {
  players =
    List.filled_by(4, index => with_times(bars.map(tenths => 100 * tenths[index]), frame_time))
  found = passages(players, bars.size)
  expect every i in 1..found.size { found[i - 1].excess >= found[i].excess }
  for visit in 0..bars.size {
    count = found.count(passage => passage.start <= visit < passage.end)
    expect count <= 1
    if (bar_drift.widest(players, visit) else 0) >= 200_000 { expect count == 1 }
  }
}

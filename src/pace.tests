import ./made_up { timed, with_times, with_verdicts }
import ./passage_drift
import ./recording

fn equalized(times: [List<Int>]) -> List<List<Int>> {
  equalize(times.map(bars => with_times(bars))).map(player => {
    List.filled_by(player.verdicts.size, visit => ((player.time(visit) else 0) + 500) / 1000)
  })
}

test "players meet in the middle, and keep their own shaping" {
  expect equalized([[900, 900, 1800], [1100, 1100, 1100]])
    == [[1000, 1000, 2000], [1000, 1000, 1000]]
}

test "someone who rests through the slow bars isn't taken for a fast player" {
  times: List<List<Int>> = [[500, 2000, 2000], [500, 0, 0]]
  expect equalized(times) == times
}

test "players are brought together even if they share different bars" {
  [a, b, c] =
    equalized([[900, 900, 900], [1000, 1000, 0], [0, 0, 1200]]) else panic("three players")
  expect (a[0] - b[0]).abs() <= 5 and (a[2] - c[2]).abs() <= 5
}

test "a player with nobody to compare with is left alone" {
  times: List<List<Int>> = [[900, 0], [0, 1100], [0, 0]]
  expect equalized(times) == times
}

test "times that can't be scaled are refused" {
  huge = 10_000_000_000_000
  expect equalized([[1, huge], [huge, 0]]) fails TooFarApart {}
}

test "a player's frames are stretched along with their bars" {
  players = [900, 1100].map(ms => with_times([ms], frame_time: 10 * ms))

  expect equalize(players).all(player => (player.frame_time - 10_000).abs() <= 1)
}

test "two players with the same tempos keep them the same, whichever bars they rest in" {
  // The first player rushes the opening, in which the last one rests, and doesn't play the end.
  rushing = List.filled(12, 1600) + List.filled(8, 2000) + List.filled(4, 0)
  [_, b, c] = equalized([
    rushing,
    List.filled(24, 2000),
    List.filled(12, 0) + List.filled(12, 2000),
  ]) else panic("three players")
  expect b[12..] == c[12..]
}

test "a player with only a bar or two doesn't decide how the others compare" {
  // The first player is slower than the second in all but the opening, where the third breaks off.
  slower = List.filled(2, 2000) + List.filled(22, 2400)
  [a, b, _] = equalized([slower, List.filled(24, 2000), List.filled(2, 2000) + List.filled(22, 0)])
    else panic("three players")
  expect a[2..] == b[2..]
}

type Tenths = Int where 12 <= it <= 24
type Percent = Int where 75 <= it <= 125

// Four bars. Two of the players keep to `agreed`, and the others go their own ways.
data Phrase { agreed: Tenths, others: [Tenths; 2], rests: [Bool; 4] }

test "two players who shape the piece alike don't drift, whatever the others do" (
  phrases: [Phrase; 6],
  pace: Percent,
) {
  var times = List.filled(4, List<Int>())
  for at, phrase in phrases {
    own = [
      100 * phrase.others[0],
      100 * phrase.agreed,
      100 * phrase.others[1],
      pace * phrase.agreed,
    ]
    for index, ms in own {
      // The two play together in at least half of the piece.
      rests = phrase.rests[index] and not (index is 1 | 3 and at >= 3)
      times[index].grow_by(4, if rests { 0 } else { ms })
    }
  }

  players = equalize(times.map(bars => with_times(bars)))
  expect passage_drift.passages([players[1], players[3]], 24).is_empty()
}

test "where a bar is in its recording isn't scaled" {
  micros = each(900_000, 1_100_000)
  bars = [timed(micros, start: 5_000_000), timed(1_000_000)]
  scaled = equalize(bars.map(bar => with_verdicts([:timed(bar)])))[0].verdicts[0]
  expect scaled is :timed(bar)
    and bar.time != micros
    and bar.span.stretch() == recording.Stretch { start: 5_000_000, end: 5_000_000 + micros }
}

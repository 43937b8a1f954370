// Takes out the differences in the players' basic tempos, which one word at a rehearsal would
// settle. What's left is how each of them shapes the piece.
import sorted
import ./recording { Time }
import ./timing { BarTime, Timing }
import ./verdict { Judged, Verdict }

// What's added to the scatter of two players' ratios, since a bar or two can agree by chance.
const min_scatter = 0.05

// No bar has gained a tempo or lost one, or moved in its recording.
pub spec fn times_same_bars(before: Judged, after: Judged) -> Bool {
  after.verdicts.size == before.verdicts.size and every i, verdict in before.verdicts {
    if verdict is :timed(bar) {
      after.verdicts[i] is :timed(scaled) and timing.are_same_playing(bar, scaled)
    } else {
      after.verdicts[i] == verdict
    }
  }
}

// Scales each player's times, so that in a typical bar they equal the group's.
pub fn equalize(players: [Judged]) -> List<Judged> {
  claim if succeeds {
    result.size == players.size
      and every i, player in players { times_same_bars(player, result[i]) }
  }

  factors = factors_of(players)
  List.filled_by(players.size, index => scale(players[index], factors[index]))
}

// In a typical bar that both have a tempo in, `second` takes `ratio` times as long as `first`.
// `doubt` is lower the more such bars there are, and the less the ratio varies among them.
data Link { first: Size, second: Size, ratio: F64, doubt: F64 }

fn link_between(players: [Judged], first: Size, second: Size) -> Link? {
  var logs = List<F64>()
  for visit in 0..players[first].verdicts.size {
    if (players[first].time(visit), players[second].time(visit)) is (some(a), some(b)) {
      logs.push((F64(b) / F64(a)).ln())
    }
  }

  median = (try sorted.quantiles(logs, [0.5]))[0]
  var scatter = min_scatter
  for log in logs { scatter += (log - median).abs() }
  count = F64(logs.size)
  Link { first, second, ratio: median.exp(), doubt: scatter / count / count.sqrt() }
}

// Who has a tempo differs from bar to bar, so not every pair can be matched exactly. The surest
// links come first, so that two players who agree aren't parted for the sake of one who varies.
fn factors_of(players: [Judged]) -> List<F64> {
  var links = List<Link>()
  for second in 0..players.size {
    for first in 0..second {
      if link_between(players, first, second) is some(link) { links.push(link) }
    }
  }

  // A player's pace is how long they take, next to the others in their group.
  var paces = List.filled(players.size, 1.0), groups = List.filled_by(players.size, index => index)
  for link in links.sorted_by(each => each.doubt) {
    (kept, joined) = (groups[link.first], groups[link.second])
    if kept == joined { continue }
    change = paces[link.first] * link.ratio / paces[link.second]
    for index in 0..players.size {
      if groups[index] == joined {
        (groups[index], paces[index]) = (kept, paces[index] * change)
      }
    }
  }

  List.filled_by(players.size, index => {
    var total = 0.0, count = 0.0
    for other, pace in paces {
      if groups[other] == groups[index] { (total, count) = (total + pace, count + 1.0) }
    }

    total / count / paces[index]
  })
}

fn scale(player: Judged, factor: F64) -> Judged {
  claim if succeeds { times_same_bars(player, result) }

  verdicts = player.verdicts.map(verdict => {
    :timed(bar) = verdict else return verdict
    time = BarTime.of(scale_time(bar.time, factor)) else fail TooFarApart {}
    Verdict.timed(Timing { ..bar, time })
  })

  frame_time = Time.of(scale_time(player.frame_time, factor)) else fail TooFarApart {}
  Judged { verdicts, cost: player.cost, frame_time }
}

// Scaling would make some bar last for centuries.
pub type TooFarApart {}

fn scale_time(micros: Int, factor: F64) -> Int {
  (F64(micros) * factor).ceil().to_int() else fail TooFarApart {}
}

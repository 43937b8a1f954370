// Takes out the differences in the players' basic tempos, which one word at a rehearsal would
// settle. What's left is how each of them shapes the piece.
import sorted
import ./judge { BarTime, Judged, Verdict }
import ./recording { Time }

// Who has a tempo differs from bar to bar, so one round only gets close.
const rounds = 8

// No bar has gained a tempo or lost one.
spec fn times_same_bars(before: Judged, after: Judged) -> Bool {
  after.verdicts.size == before.verdicts.size and every i, verdict in before.verdicts {
    if verdict is :timed(_) { after.verdicts[i] is :timed(_) } else { after.verdicts[i] == verdict }
  }
}

// Scales each player's times, so that in a typical bar they equal the group's.
pub fn equalize(players: [Judged]) -> List<Judged> {
  claim if succeeds {
    result.size == players.size
      and every i, player in players { times_same_bars(player, result[i]) }
  }

  var factors = List.filled(players.size, 1.0)
  for _ in 0..rounds {
    factors =
      List.filled_by(players.size, index => factors[index] * correction(players, factors, index))
  }

  List.filled_by(players.size, index => scale(players[index], factors[index]))
}

// The median ratio of the group's time to this player's, over the bars that can be compared.
fn correction(players: [Judged], factors: [F64], index: Size) -> F64 {
  var ratios = List<F64>()
  for visit in 0..players[index].verdicts.size {
    own = players[index].time(visit) else continue
    var total = 0.0, count = 0
    for other, player in players {
      if player.time(visit) is some(time) {
        (total, count) = (total + F64(time) * factors[other], count + 1)
      }
    }

    if count >= 2 {
      ratios.push(total / F64(count) / (F64(own) * factors[index]))
    }
  }

  median = sorted.quantiles(ratios, [0.5]) else return 1.0
  median[0]
}

fn scale(player: Judged, factor: F64) -> Judged {
  claim if succeeds { times_same_bars(player, result) }

  verdicts = player.verdicts.map(verdict => {
    :timed(micros) = verdict else return verdict
    Verdict.timed(BarTime.of(scale_time(micros, factor)) else fail TooFarApart {})
  })

  Judged {
    ..player,
    verdicts,
    frame_time: Time.of(scale_time(player.frame_time, factor)) else fail TooFarApart {},
  }
}

// Scaling would make some bar last for centuries.
pub type TooFarApart {}

fn scale_time(micros: Int, factor: F64) -> Int {
  (F64(micros) * factor).ceil().to_int() else fail TooFarApart {}
}

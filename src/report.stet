// Puts the findings into words and tables.
import sorted
import unicode { Align }
import ./judge { Judged, Verdict }
import ./route { Route }
import ./score { Bar, Score }

// `players` is in the order of the score's parts.
pub data Findings { score: Score, route: Route, players: List<Judged> }

pub fn Findings.report(self) -> Text { [@bar_table() + @legend(), @player_table()].join("\n") }

fn Findings.name(self, player: Size) -> Str { @score.parts[player].name }

fn Findings.bar(self, visit: Size) -> read Bar { @score.bars[@route.visits[visit].bar] }

fn Findings.label(self, visit: Size) -> Text {
  if @route.visits[visit].is_second_time { "{@bar(visit).name} again" } else { @bar(visit).name }
}

fn Findings.bar_table(self) -> Text {
  var rows: List<List<Text>> = [["bar"] + @score.parts.map(part => part.name)]
  for visit in 0..@route.visits.size {
    var row: List<Text> = [@label(visit)]
    for player in @players {
      verdict = player.verdicts[visit]
      row.push(
        if verdict is :timed(micros) { @bar(visit).tempo(micros).to_fixed(0) } else { "{verdict}" }
      )
    }

    rows.push(row)
  }

  "Tempo in beats a minute\n" + unicode.format_table(rows, [:left, :right, :right, :right, :right])
}

table explanation(verdict: Verdict) -> Str {
  :timed(_) => "the bar has a tempo"
  :rest     => "half of the bar or more is rest"
  :skipped  => "the player didn't take the repeat"
  :poor     => "the recording doesn't match the score"
  :held     => "too few changes of pitch were heard to time the bar"
  :stop     => "the player seems to have stopped"
}

// Explains the words that are in the table.
fn Findings.legend(self) -> Text {
  var text = ""
  for verdict in [Verdict.rest, :skipped, :held, :poor, :stop] {
    if @players.any(player => player.verdicts.has(verdict)) {
      text.add("  {verdict}: {explanation(verdict)}\n")
    }
  }

  text
}

fn Findings.player_table(self) -> Text {
  var rows: List<List<Text>> = [
    ["player", "median tempo", "timed bars", "poor bars", "alignment cost"],
  ]
  var warnings = ""
  for index, player in @players {
    var tempos = List<F64>()
    for visit, verdict in player.verdicts {
      if verdict is :timed(micros) { tempos.push(@bar(visit).tempo(micros)) }
    }

    median = sorted.quantiles(tempos, [0.5]).map(found => found[0].to_fixed(0)) else "none"
    poor_count = player.verdicts.count(verdict => verdict is :poor)
    rows.push([@name(index), median, "{tempos.size}", "{poor_count}", "{player.cost}"])
    if poor_count > tempos.size {
      warnings.add(
        "Little of {@name(index)}'s recording matches. Are the files in the order of the parts?\n"
      )
    }
  }

  unicode.format_table(rows, [:left, :right, :right, :right, :right]) + warnings
}

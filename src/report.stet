// Puts the findings into words and tables.
import printf
import sorted
import unicode { Align }
import ./bar_drift
import ./column { Take }
import ./cues
import ./passage_drift { Passage }
import ./piece_drift
import ./repeats
import ./route { Detour, Range, Route }
import ./score { Bar, Score, tempo }
import ./verdict { Judged, Verdict }

pub data Findings {
  score: Score,
  route: Route,
  players: List<Judged>,   // in the order of the score's parts
  takes: List<Take> = [],  // none without --takes
  is_same_pace: Bool = false,
  file_names: List<Text> = [],  // of the recordings, in the order they were given
}

pub fn Findings.report(self, max_passages: Size, with_cues: Bool = false) -> Text {
  passages = passage_drift.passages(@players, @route.visits.size)
  shown = @shown_visits()
  var sections: List<Text> = [@bar_table(shown, passages) + @legend(shown), @player_table()]
  if not @takes.is_empty() { sections.push(@take_table()) }
  sections.push(@agenda(passages, max_passages, with_cues))
  sections.join("\n")
}

// Those that are outside every take's range are left out.
fn Findings.shown_visits(self) -> List<Size> {
  var is_shown = List.filled(@route.visits.size, @takes.is_empty())
  for each in @takes {
    is_shown[each.group.range.start..each.group.range.end].fill(true)
  }

  visits: List<Size> = List.filled_by(is_shown.size, visit => visit)
  visits.filter(visit => is_shown[visit])
}

fn Findings.name(self, player: Size) -> Str { @score.parts[player].name }

fn Findings.bar(self, visit: Size) -> read Bar { @score.bars[@route.visits[visit].bar] }

fn Findings.label(self, visit: Size) -> Text { @route.visits[visit].label(@score) }

fn Findings.bar_table(self, shown: [Size], passages: [Passage]) -> Text {
  var ranks: List<Int?> = List.filled(@route.visits.size, none)
  for rank, passage in passages { ranks[passage.start..passage.end].fill(rank + 1) }

  var lines: List<List<Text>> = [["bar"] + @score.parts.map(part => part.name) + ["apart"]]
  for visit in shown {
    var cells: List<Text> = [@label(visit)]
    for player in @players {
      verdict = player.verdicts[visit]
      cells.push(if verdict is :timed(bar) { bar.tempo().to_fixed(0) } else { "{verdict}" })
    }

    if bar_drift.widest(@players, visit) is some(apart) { cells.push(seconds(apart)) }
    if ranks[visit] is some(rank) { cells.push("< {rank}") }
    lines.push(cells)
  }

  scaling = if @is_same_pace { ", after bringing everyone to one basic tempo" } else { "" }
  "Tempo in beats a minute{scaling}\n"
    + unicode.format_table(lines, [:left, :right, :right, :right, :right, :right])
    + "  apart: the time from the first player to finish the bar to the last\n"
    + if passages.is_empty() {
      ""
    } else {
      "  <: they would drift apart here, and the worst passage is 1\n"
    }
}

fn seconds(micros: i128) -> Text { "{(F64(micros) / 1e6).to_fixed(2)} s" }

table explanation(verdict: Verdict) -> Str {
  :timed(_) => "the bar has a tempo"
  :rest     => "half of the bar or more is rest"
  :skipped  => "the player didn't take the repeat"
  :unclear  => "the recording doesn't show whether the player took the repeat"
  :poor     => "the recording doesn't match the score"
  :held     => "too few changes of pitch were heard to time the bar"
  :stop     => "the player seems to have stopped"
  :absent   => "none of the player's takes has the bar"
}

// Explains the words that are in the table.
fn Findings.legend(self, shown: [Size]) -> Text {
  var text = ""
  for verdict in [Verdict.rest, :skipped, :unclear, :held, :poor, :stop, :absent] {
    if @players.any(player => shown.any(visit => player.verdicts[visit] == verdict)) {
      text.add("  {verdict}: {explanation(verdict)}\n")
    }
  }

  text
}

fn Findings.player_table(self) -> Text {
  var lines: List<List<Text>> = [
    ["player", "median tempo", "timed bars", "poor bars", "alignment cost"],
  ]
  var warnings = ""
  for index, player in @players {
    var tempos = List<F64>()
    for verdict in player.verdicts {
      if verdict is :timed(bar) { tempos.push(bar.tempo()) }
    }

    median = sorted.quantiles(tempos, [0.5]).map(found => found[0].to_fixed(0)) else "none"
    poor_count = player.verdicts.count(verdict => verdict is :poor)
    lines.push([@name(index), median, "{tempos.size}", "{poor_count}", "{player.cost}"])
    if @takes.is_empty() and poor_count > tempos.size {
      warnings.add(
        "Little of {@name(index)}'s recording matches. Are the files in the order of the parts?\n"
      )
    }
  }

  unicode.format_table(lines, [:left, :right, :right, :right, :right]) + warnings
}

fn Findings.take_table(self) -> Text {
  var lines: List<List<Text>> = [
    ["take", "player", "timed bars", "used", "poor bars", "alignment cost"],
  ]
  var warnings = ""
  for position, each in @takes {
    (name, player) = (printf.replace_control_chars(each.group.file_name), @name(each.group.part))
    timed_count = each.judged.verdicts.count(verdict => verdict is :timed(_))
    poor_count = each.judged.verdicts.count(verdict => verdict is :poor)
    lines.push([
      name,
      player,
      "{timed_count}",
      "{column.used(@players[each.group.part], @takes, position)}",
      "{poor_count}",
      "{each.judged.cost}",
    ])
    if poor_count > timed_count {
      warnings.add("Little of {name} matches. Are its part and bars right?\n")
    }
  }

  unicode.format_table(lines, [:left, :left, :right, :right, :right, :right]) + warnings
}

fn Findings.agenda(self, passages: [Passage], max_passages: Size, with_cues: Bool) -> Text {
  var text = ""
  for detour in @route.detours { text.add(@repeat_dispute(detour) else "") }
  text.add(@long_drift() else "")
  for rank, passage in passages.first_items(max_passages) {
    text.add("{rank + 1}. {@describe(passage)}")
    if with_cues { text.add(@where_to_hear(passage)) }
  }

  if passages.size > max_passages {
    text.add(
      "The table marks {(passages.size - max_passages).with_noun("more passage", "more passages")}.\n"
    )
  }

  if not text.is_empty() { return "Worth discussing\n{text}" }
  can_compare = any visit in 0..@route.visits.size { bar_drift.widest(@players, visit) is not none }
  has_two_tempos = any visit in 0..@route.visits.size {
    @players.count(player => player.time(visit) is not none) >= 2
  }

  if can_compare {
    "The players stay together in the bars that could be compared.\n"
  } else if has_two_tempos {
    "No two players share enough changes of pitch in a bar, so there's nothing to compare.\n"
  } else {
    "No bar has a tempo from two players, so there's nothing to compare.\n"
  }
}

// Returns a line if some players took this repeat and others didn't.
fn Findings.repeat_dispute(self, detour: Detour) -> Text? {
  var takers = List<Str>(), skippers = List<Str>()
  for index, player in @players {
    match repeats.choice(player.verdicts, detour) {
      :takes => takers.push(@name(index))
      :skips => skippers.push(@name(index))
      :unknown => {}
    }
  }

  if takers.is_empty() or skippers.is_empty() { return none }
  bars = bar_range(@score.bars[detour.repeat.first].name, @score.bars[detour.repeat.end - 1].name)
  "*  The repeat of {bars} is taken by {takers.join(", ")}, and skipped by {skippers.join(", ")}.\n"
}

fn Findings.long_drift(self) -> Text? {
  found = try piece_drift.widest(@players, @route.visits.size)
  (ahead, behind, apart) = (@name(found.ahead), @name(found.behind), seconds(found.gap))
  "*  Over the {found.bars} bars that could be compared, {ahead} would get {apart} ahead of {behind}.\n"
}

fn Findings.describe(self, passage: Passage) -> Text {
  var tempos = List<Text>()
  for index, player in @players {
    var ticks = 0, micros = 0, is_complete = true
    for visit in passage.start..passage.end {
      ticks += @bar(visit).ticks()
      if player.time(visit) is some(time) { micros += time } else { is_complete = false }
    }

    if is_complete {
      tempos.push("{@name(index)} {tempo(ticks, micros).to_fixed(0)}")
    }
  }

  bars = bar_range(@label(passage.start), @label(passage.end - 1))
  (ahead, behind) = (@name(passage.ahead), @name(passage.behind))
  "In {bars}, {ahead} would get {seconds(passage.gap)} ahead of {behind}.\n   Tempos: {tempos.join(", ")}\n"
}

fn Findings.where_to_hear(self, passage: Passage) -> Text {
  visits = Range { start: passage.start, end: passage.end }
  var text = ""
  for player in [passage.ahead, passage.behind] {
    for cue in cues.of_visits(visits, @players[player].verdicts) {
      file_name = printf.replace_control_chars(@file_names[cue.source])
      text.add("   Hear {@name(player)} in {file_name} {cues.times(cue.stretch)}\n")
    }
  }

  text
}

fn bar_range(first: Str, last: Str) -> Text {
  if first == last { "bar {first}" } else { "bars {first} to {last}" }
}

// tempos SCORE RECORDING RECORDING RECORDING RECORDING
// tempos SCORE --takes PART BARS RECORDING [PART BARS RECORDING]...
//
// Exits with 1 for a mistake in a file, 2 for a wrong option or a file that can't be read, and 3 if
// output was lost.
import cli
import cores
import io
import parallel
import system
import ./column { Take }
import ./grid
import ./groups { Group }
import ./judge
import ./lines { Mistake }
import ./pace
import ./reader
import ./recording { Recording }
import ./report { Findings }
import ./route { Route }
import ./score { Score, part_count }
import ./timeline { Voice }
import ./verdict { Judged }

// Aligns four separately recorded string parts with their score, and shows the bars where the
// players would have drifted apart.
data Options {
  score: cli.File,  // the score's note list
  // each player's pitch-class strengths, in the order of the score's parts
  recordings: List<cli.File>,
  // each recording comes as PART BARS FILE, oldest first, where BARS is all or FIRST-LAST
  takes: Bool,
  passages: Size = 5,  // how many passages to describe
  // first bring everyone to one basic tempo, to compare only how they shape the piece
  same_pace: Bool,
  listen: Bool,  // say where in the recordings to hear each passage that's described
}
  where takes or recordings.size == part_count, "expected a score and four recordings",
    not takes or recordings.size > 0, "--takes needs a part, bars and a file"

Options is cli.Cli { score as "SCORE", recordings as "RECORDING" }

data Failure { exit_code: u8, message: Text }

fn parse_file<T: Owned>(path: Path, parse: fn(Str) -> T fails Mistake) -> T {
  text = io.read_text(path) catch e { fail Failure { exit_code: 2, message: e.unquoted() } }
  parse(text) catch mistake {
    place = if mistake.line is some(line) { "{path}:{line}" } else { "{path}" }
    fail Failure { exit_code: 1, message: "{place}: {mistake.message}" }
  }
}

// Returns none for a pipe, which can't be read again, or if the quick reader gives up.
fn read_in_pieces(path: Path) -> Recording? {
  claim if succeeds and result is some(found) { found.times_rise() }

  if io.stat(path)?.kind != :file { return none }
  file = io.open(path)
  file.fail_if_changed(
    () => reader.read(file.size(), (at, edit piece) => file.read_at(at, edit piece))
  )
}

fn judge_file(written: Score, played: Route, voice: Voice, path: Path, source: Size) -> Judged {
  proved require played.is_part_of(written) and voice.is_of(written)
  claim if succeeds {
    result.keeps_rests(written, played, voice.part) and result.is_from(source)
  }

  in_pieces = read_in_pieces(path) catch _ { none }
  heard = in_pieces else parse_file(path, text => reader.parse(text))
  judge.judge(written, played, voice, heard, source) catch _ {
    name = written.parts[voice.part].name
    fail Failure { exit_code: 1, message: "{name} has over {grid.max_side.with_commas()} moments" }
  }
}

fn judge_files(written: Score, unfolded: Route, files: [cli.File]) -> List<Judged> {
  proved require unfolded.is_of(written)
  claim if succeeds {
    every part, player in result { player.keeps_rests(written, unfolded, part) }
  }

  parts: List<Size> = List.filled_by(part_count, part => part)
  cores.map(
    parts,
    part => judge_file(written, unfolded, Voice(written, part), files[part].path(), part),
  )
}

fn judge_take(
  written: Score,
  unfolded: Route,
  voice: Voice,
  group: Group,
  path: Path,
  position: Size,
) -> Take {
  proved require unfolded.is_of(written) and voice.is_of(written) and voice.part == group.part

  // A take has just what one recording gives alone, against its own part and range.
  claim if succeeds {
    result.group == group and any judge.judge(_, played, own, _, _) returned judged {
      played == unfolded.within(group.range) and own.part == group.part and result.judged == judged
    }
  }

  claim if succeeds { result.judged.is_from(position) }

  Take { group, judged: judge_file(written, unfolded.within(group.range), voice, path, position) }
}

type Outcome = judged(Take) | failed(Failure)

fn judge_takes(written: Score, unfolded: Route, voices: [Voice], words: [cli.File]) -> List<Take> {
  proved require unfolded.is_of(written)
  proved require every part, voice in voices { voice.part == part and voice.is_of(written) }
  claim if succeeds { column.are_numbered(result) }

  named = groups.parse(written, unfolded, words.map(word => word.text())) catch e {
    fail Failure { exit_code: 2, message: e.message }
  }

  // A failure that left the map would cancel the earlier takes, and their mistakes have to come
  // first.
  positions: List<Size> = List.filled_by(named.size, position => position)
  outcomes = cores.map(positions, position => {
    (group, file) = (named[position], words[(position + 1) * groups.words_per_group - 1])
    Outcome.judged(
      judge_take(written, unfolded, voices[group.part], group, file.path(), position)
    ) catch e {
      Outcome.failed(e)
    }
  })

  outcomes.map(outcome => match outcome {
    :judged(found) => found
    :failed(e) => fail e
  })
}

fn find(options: Options) -> Findings {
  if options.takes {
    groups.check_complete(options.recordings.map(word => word.text())) catch e {
      fail Failure { exit_code: 2, message: e.message }
    }
  }

  written = parse_file(options.score.path(), text => score.parse(text))
  unfolded = route.unfold(written)
  if not options.takes {
    players = judge_files(written, unfolded, options.recordings)
    return Findings {
      score: written,
      route: unfolded,
      players,
      file_names: options.recordings.map(file => file.text()),
    }
  }

  voices = parallel.filled_by(part_count, part => Voice(written, part))
  takes = judge_takes(written, unfolded, voices, options.recordings)
  Findings {
    score: written,
    route: unfolded,
    players: voices.map(voice => column.of_player(written, unfolded, voice, takes)),
    takes,
    file_names: takes.map(each => each.group.file_name),
  }
}

fn run(options: Options) {
  // What's reported has no tempo where a player rests, with or without --same-pace.
  claim before Findings.report(findings, _, _) {
    every part, player in findings.players {
      player.keeps_rests(findings.score, findings.route, part)
    }
  }

  // With --takes, each tempo that's reported is from one of that player's takes.
  claim before Findings.report(findings, _, _) {
    if options.takes {
      every part, player in findings.players {
        column.has_own_tempos(player, part, findings.takes, options.same_pace)
      }
    }
  }

  // And it comes with that take's file, and the stretch of it that the tempo was timed over.
  claim before Findings.report(findings, _, _) {
    if options.takes {
      findings.file_names == findings.takes.map(each => each.group.file_name)
        and every part, player in findings.players {
          column.points_to_takes(player, part, findings.takes, options.same_pace)
        }
    }
  }

  // --same-pace doesn't change where any bar is to be heard, with or without --takes.
  claim before Findings.report(findings, _, _) {
    any find(_) returned unscaled {
      findings.file_names == unscaled.file_names
        and findings.players.size == unscaled.players.size
        and every part, player in findings.players {
          pace.times_same_bars(unscaled.players[part], player)
        }
    }
  }

  var found = find(options)
  if options.same_pace {
    found.players = pace.equalize(found.players) catch _ {
      fail Failure { exit_code: 1, message: "the tempos are too far apart for --same-pace" }
    }

    found.is_same_pace = true
  }

  text = found.report(options.passages, options.listen)
  io.with_stdout(add => add(text)) catch e {
    fail Failure { exit_code: 3, message: "the output is incomplete: {e}" }
  }
}

fn main() -> u8 {
  options = cli.read<Options>("tempos") catch e { return cli.report(e) }
  run(options) catch e {
    return io.report(e.exit_code, "tempos: {system.unquoted_line(e.message)}")
  }

  0
}

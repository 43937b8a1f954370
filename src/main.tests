// These tests run the real main on a simulated machine. Those that are about one subject, such as
// takes or tuning, are in command/, and share the helpers here.
import server/scenarios { CommandResult, run_command, start_command, write_file }
import /demo/performer { Played, Room }
import ./chroma
import ./grid { Grid }
import ./plain
import ./silence
import ./tunes { in_unison }

pub const four_files = "v1.csv v2.csv va.csv vc.csv"

// Gives four recordings those names.
pub fn in_parts(played: [Text]) -> List<(Str, Text)> {
  names = four_files.words().list()
  List.filled_by(4, part => (names[part], played[part]))
}

// Runs `tempos score ARGUMENTS`, given the score's text, and each other file's name and text.
pub fn run_tool(written: Str, files: [(Str, Text)], arguments: Str = four_files) -> CommandResult {
  var outcome = CommandResult {}
  on_machine(written, files, () => { outcome = run_command("score {arguments}") })
  outcome
}

// `expected` is the report with --listen. Without it, only the lines that begin with Hear go.
pub fn expect_with_and_without_cues(
  written: Str,
  recordings: [(Str, Text)],
  arguments: Str,
  expected: Str,
) {
  expect run_tool(written, recordings, "{arguments} --listen") == CommandResult { stdout: expected }
  without_cues = expected.lines().filter(line => not line.starts_with("   Hear ")).join("\n") + "\n"
  expect run_tool(written, recordings, arguments) == CommandResult { stdout: without_cues }
}

fn on_machine(written: Str, files: [(Str, Text)], scene: fn()) {
  scenarios.run(main, autostart: false, files: [("score", written.bytes)], () => {
    for (name, text) in files { write_file(name, text) }
    scene()
  })
}

// Three bars, of which the first is repeated. The cello rests in the second.
fn short_score() -> Text {
  var text = "parts v1 v2 va vc\nbars 1-3 2\nrepeat 1 1\n"
  for part, name in ["v1", "v2", "va", "vc"] {
    for beat in 0..6 {
      if name == "vc" and beat / 2 == 1 { continue }
      text.add("{name} {beat / 2 + 1} {beat % 2 + 1} 1 {60 + 3 * part + beat % 3}\n")
    }
  }

  text
}

// Each pair is a bar's position and its tempo.
fn record(part: Size, bars: [(Int, Int)]) -> Text {
  played = bars.map(((bar, tempo)) => Played { bar, tempo: F64(tempo) })
  room = Room { frames_per_second: 20.0, held_share: 1.0, echo_seconds: 0.01 }
  performer.record(score.parse(short_score()), part, played, room)
}

// Four recordings in which everyone plays everything at 120.
fn steady_quartet() -> List<Text> {
  List.filled_by(4, part => record(part, [(0, 120), (0, 120), (1, 120), (2, 120)]))
}

// The middle of each silence between two notes becomes one frame.
fn with_short_silences(frames: [chroma.Chroma]) -> List<chroma.Chroma> {
  runs = List.filled_by(frames.size, at => (silence.has_note(frames, at), frames[at]))
  var short = List<chroma.Chroma>()
  all_runs = runs.chunks_by(frame => frame.0)
  for at, own in all_runs {
    if not own[0].0 and own.size > 3 and 0 < at < all_runs.size - 1 {
      short.extend([own[0].1, chroma.silence, own[own.size - 1].1])
    } else {
      short.append(own.map(frame => frame.1))
    }
  }

  short
}

// The plain version's cost for a player's recording, as wide as its column.
fn plain_cost(played: [Text], part: Size) -> Text {
  written = score.parse(short_score())
  line = Voice(written, part).along(written, route.unfold(written))
  frames = recording.parse(played[part]).frames
  short = Grid { frames: with_short_silences(frames), moments: line.sounds(), skips: line.skips }
  "{plain.align(short).cost}".pad_start(14)
}

test "reports each player's tempo by bar, and what to discuss" with scenarios {
  var played = steady_quartet()
  played[0] = record(0, [(0, 120), (0, 120), (1, 150), (2, 150)])
  played[2] = record(2, [(0, 120), (1, 100), (2, 100)])
  expected = """
    Tempo in beats a minute
    bar       v1   v2       va    vc   apart
    1        120  120      120   120  0.00 s
    1 again  120  120  skipped   120  0.00 s
    2        150  120      100  rest  0.40 s  < 1
    3        150  120      100   120  0.40 s  < 1
      apart: the time from the first player to finish the bar to the last
      <: they would drift apart here, and the worst passage is 1
      rest: half of the bar or more is rest
      skipped: the player didn't take the repeat

    player  median tempo  timed bars  poor bars  alignment cost
    v1               135           4          0  {plain_cost(played, 0)}
    v2               120           4          0  {plain_cost(played, 1)}
    va               100           3          0  {plain_cost(played, 2)}
    vc               120           3          0  {plain_cost(played, 3)}

    Worth discussing
    *  The repeat of bar 1 is taken by v1, v2, vc, and skipped by va.
    1. In bars 2 to 3, v1 would get 0.80 s ahead of va.
       Tempos: v1 150, v2 120, va 100

    """
  expect run_tool(short_score(), in_parts(played)) == CommandResult { stdout: expected }
}

test "players who agree have nothing to discuss, even if they all skip the repeat" with scenarios {
  var played = steady_quartet()
  together = "\nThe players stay together in the bars that could be compared.\n"
  expect run_tool(short_score(), in_parts(played)).stdout.ends_with(together)
  for part in 0..4 { played[part] = record(part, [(0, 120), (1, 100), (2, 100)]) }
  expect run_tool(short_score(), in_parts(played)).stdout.ends_with(together)
}

test "recordings that don't match aren't said to agree, or to skip a repeat" with scenarios {
  var played = steady_quartet()
  played[1..].fill("0 0 0 0 0 0 0 0 0 0 0 0 0")
  output = run_tool(short_score(), in_parts(played)).stdout
  expect output.ends_with("\nNo bar has a tempo from two players, so there's nothing to compare.\n")
}

test "a pause in a recording's times doesn't hide a passage" with scenarios {
  var played = steady_quartet()
  played[0] = record(0, [(0, 120), (0, 120), (1, 150), (2, 150)])
  played[0].add("600{",0".repeat(12)}\n")
  expect run_tool(short_score(), in_parts(played)).stdout
    .contains("In bars 2 to 3, v1 would get 0.40 s ahead")
}

test "--passages says how many to describe" with scenarios {
  var played = steady_quartet()
  played[0] = record(0, [(0, 75), (0, 120), (1, 120), (2, 200)])
  played[1] = record(1, [(0, 75), (0, 120), (1, 120), (2, 120)])
  expected = """
    1. In bar 1, va would get 0.60 s ahead of v1.
       Tempos: v1 75, v2 75, va 120, vc 120
    The table marks 1 more passage.

    """
  expect run_tool(short_score(), in_parts(played), "--passages 1 {four_files}").stdout
    .ends_with(expected)
}

test "--same-pace forgives a player who is only faster throughout" with scenarios {
  var played = steady_quartet()
  played[3] = record(3, [(0, 150), (0, 150), (1, 150), (2, 150)])
  expect run_tool(short_score(), in_parts(played)).stdout.contains("vc would get 0.40 s ahead")

  output = run_tool(short_score(), in_parts(played), "--same-pace {four_files}").stdout
  expect output.starts_with("Tempo in beats a minute, after bringing everyone to one basic tempo")
  expect output.contains("\n2        126  126  126  rest  0.00 s\n")
  expect output.contains("The players stay together")
}

test "recordings in the wrong order get a warning, and no tempos" with scenarios {
  played = steady_quartet()
  output = run_tool(short_score(), in_parts(played), "v2.csv v1.csv va.csv vc.csv").stdout
  expect output.contains("Little of v1's recording matches.")
  expect output.contains("Little of v2's recording matches.")
  expect not output.contains("Little of va's")
  expect output.count(" none ") == 2
}

test "each kind of failure has its message and its exit code" with scenarios {
  var played = steady_quartet()
  expect run_tool(short_score(), in_parts(played), "v1.csv v2.csv va.csv x")
    == CommandResult { exit_code: 2, stderr: "tempos: x: no such file or folder\n" }

  too_few = run_tool(short_score(), in_parts(played), "v1.csv")
  expect too_few.exit_code == 2 and too_few.stderr.contains("expected a score and four recordings")

  played[2] = "\n0,1\n"
  expect run_tool(short_score(), in_parts(played)) == CommandResult {
    exit_code: 1,
    stderr: "tempos: va.csv:2: expected a time and twelve strengths\n",
  }

  expect run_tool("", in_parts(played))
    == CommandResult { exit_code: 1, stderr: "tempos: score: there's no `parts` line\n" }
}

test "a reader that goes away ends the tool with 141" with scenarios {
  on_machine(short_score(), in_parts(steady_quartet()), () => {
    process = start_command("score {four_files}")
    process.close_output()
    expect process.wait_for_exit(1m) == 141
  })
}

// The same frames, with a comment, a header whose pitch classes begin at A, and spaces for commas.
fn with_columns_from_a(text: Str) -> Text {
  lines = text.lines().map(line => {
    fields = line.split(',').list()
    (fields[..1] + fields[10..] + fields[1..10]).join(" ")
  })

  "# From A, with spaces.\ntime A Bb B C C# D Eb E F F# G Ab\n{lines.join("\n")}\n"
}

test "a score may have an upbeat, endings and a new meter, and a recording a header"
    with scenarios {
  var written = """
    # An upbeat, two endings, and a change of meter.
    parts v1 v2 va vc
    bars 0 1
    bars 1-2 3
    bars 3a 3
    bars 3b 3
    bars 4-5 4
    repeat 1 3a ending 3a

    """
  note_lines = "0 1 1 D5, 1 1 1 B4, 1 2 1/3 A4, 1 7/3 1/3 G4, 1 8/3 1/3 F#4, 1 3 1 G4,"
    + " 2 1 1.5 E4, 2 2.5 0.5 F4, 2 3 1 Bb3, 3a 1 1 A3, 3a 2 1 C#4, 3a 3 1 62,"
    + " 3b 1 1 A3, 3b 2 1 Eb4, 3b 3 2 F#4, 4 2 1 G3 B3, 4 3 1 C4, 4 4 1 A, 5 1 4 D4"
  for part in ["v1", "v2", "va", "vc"] {
    for line in note_lines.split(',') { written.add("{part} {line}\n") }
  }

  repeated = "B A:0.33 G:0.34 F#:0.33 G | E:1.5 F:0.5 Bb"
  (once, twice) = ("D | {repeated} | A Eb F#", "D | {repeated} | A C# D | {repeated} | A Eb F#")
  (ending, slower_ending) = ("F# G+B C A | D:4", "F#:1.33 G+B:1.33 C:1.33 A:1.33 | D:5.33")
  played = [
    tunes.played("{twice} {ending}", 6),
    with_columns_from_a(tunes.played("{twice} {ending}", 6)),
    tunes.played("{once} {ending}", 6),
    tunes.played("{twice} {slower_ending}", 6),
  ]

  expected = """
    Tempo in beats a minute
    bar        v1    v2       va    vc   apart
    0         100   100      100   100  0.00 s
    1         100   100      100   100  0.00 s
    2         100   100      100   100  0.00 s
    3a        100   100  skipped   100  0.00 s
    1 again   100   100  skipped   100  0.00 s
    2 again   100   100  skipped   100  0.00 s
    3b        100   100      100   100  0.00 s
    4         100   100      100    75  0.80 s  < 1
    5        held  held     held  held
      apart: the time from the first player to finish the bar to the last
      <: they would drift apart here, and the worst passage is 1
      skipped: the player didn't take the repeat
      held: too few changes of pitch were heard to time the bar

    player  median tempo  timed bars  poor bars  alignment cost
    v1               100           8          0           10842
    v2               100           8          0           10842
    va               100           5          0            7386
    vc               100           8          0           11854

    Worth discussing
    *  The repeat of bars 1 to 3a is taken by v1, v2, vc, and skipped by va.
    The table marks 1 more passage.

    """
  expect run_tool(written, in_parts(played), "{four_files} --passages 0")
    == CommandResult { stdout: expected }
}

test "if three recordings are out of order, there's nothing to compare" with scenarios {
  parts: List<Text> = [
    "C C# D C# | C D C# D",
    "Eb E F E | Eb F E F",
    "F# G Ab G | F# Ab G Ab",
    "A Bb B Bb | A B Bb B",
  ]

  expected = """
    Tempo in beats a minute
    bar   v1    v2    va    vc  apart
    1    120  poor  poor  poor
    2    120  poor  poor  poor
      apart: the time from the first player to finish the bar to the last
      poor: the recording doesn't match the score

    player  median tempo  timed bars  poor bars  alignment cost
    v1               120           2          0            3070
    v2              none           0          2           10190
    va              none           0          2           10190
    vc              none           0          2            9632
    Little of v2's recording matches. Are the files in the order of the parts?
    Little of va's recording matches. Are the files in the order of the parts?
    Little of vc's recording matches. Are the files in the order of the parts?

    No bar has a tempo from two players, so there's nothing to compare.

    """
  played = in_parts(parts.map(part => tunes.played(part)))
  expect run_tool(tunes.quartet(parts), played, "v1.csv va.csv vc.csv v2.csv")
    == CommandResult { stdout: expected }
}

test "a time that doesn't rise, or a repeat that overlaps, is named with its line" with scenarios {
  tune = "C D E F | G A B C | D E F G"
  good = tunes.played("C D E F | G A B C | {tune}")
  doubled = (good.lines()[..11] + good.lines()[10..]).join("\n")
  expect run_tool(in_unison(tune, "repeat 1 2"), in_parts([good, good, doubled, good]))
    == CommandResult {
      exit_code: 1,
      stderr: "tempos: va.csv:12: the time 1 isn't after the one before\n",
    }

  overlapping = in_unison(tune, "repeat 1 2\nrepeat 2 3")
  expect run_tool(overlapping, in_parts(List.filled(4, good))) == CommandResult {
    exit_code: 1,
    stderr: "tempos: score:4: a repeat has to begin after the end of the one before\n",
  }
}

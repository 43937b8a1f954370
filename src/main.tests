// These tests run the real main on a simulated machine.
import server/scenarios { CommandResult, read_file, run_command, start_command, write_file }
import /demo/performer { Played, Room }
import ./grid { Grid }
import ./plain
import ./timeline

// Three bars, of which the first is repeated. The cello rests in the second.
fn short_score() -> Text {
  var text = "parts v1 v2 va vc\nbars 1-3 2\nrepeat 1 1\n"
  for part, name in ["v1", "v2", "va", "vc"] {
    for beat in 0..6 {
      if name == "vc" and beat / 2 == 1 { continue }
      text.add("{name} {beat / 2 + 1} {beat % 2 + 1} 1 {60 + 3 * part + beat % 3}\n")
    }
  }

  text
}

// Each pair is a bar's position and its tempo.
fn record(part: Size, bars: [(Int, Int)]) {
  played = bars.map(((bar, tempo)) => Played { bar, tempo: F64(tempo) })
  room = Room { frames_per_second: 20.0, held_share: 1.0, echo_seconds: 0.01 }
  write_file("{part}.csv", performer.record(score.parse(short_score()), part, played, room))
}

const all_files = "score 0.csv 1.csv 2.csv 3.csv"

// Starts with four recordings in which everyone plays everything at 120.
fn with_quartet(scene: fn()) {
  scenarios.run(main, autostart: false, files: [("score", short_score().bytes)], () => {
    for part in 0..4 { record(part, [(0, 120), (0, 120), (1, 120), (2, 120)]) }
    scene()
  })
}

// The plain version's cost for a player's file, as wide as its column.
fn plain_cost(part: Size) -> Text {
  written = score.parse(short_score())
  line = timeline.of_part(written, route.unfold(written), part)
  frames = recording.parse(read_file("{part}.csv") else "").frames
  "{plain.align(Grid { frames, moments: line.sounds(), skips: line.skips }).cost}".pad_start(14)
}

test "reports each player's tempo by bar" with scenarios {
  with_quartet(() => {
    record(0, [(0, 120), (0, 120), (1, 150), (2, 150)])
    record(2, [(0, 120), (1, 100), (2, 100)])
    expected = """
      Tempo in beats a minute
      bar       v1   v2       va    vc
      1        120  120      120   120
      1 again  120  120  skipped   120
      2        150  120      100  rest
      3        150  120      100   120
        rest: half of the bar or more is rest
        skipped: the player didn't take the repeat

      player  median tempo  timed bars  poor bars  alignment cost
      v1               135           4          0  {plain_cost(0)}
      v2               120           4          0  {plain_cost(1)}
      va               100           3          0  {plain_cost(2)}
      vc               120           3          0  {plain_cost(3)}

      """
    expect run_command(all_files) == CommandResult { stdout: expected }
  })
}

test "recordings in the wrong order get a warning, and no tempos" with scenarios {
  with_quartet(() => {
    output = run_command("score 1.csv 0.csv 2.csv 3.csv").stdout
    expect output.contains("Little of v1's recording matches.")
    expect output.contains("Little of v2's recording matches.")
    expect not output.contains("Little of va's")
    expect output.count(" none ") == 2
  })
}

test "each kind of failure has its message and its exit code" with scenarios {
  with_quartet(() => {
    expect run_command("score 0.csv 1.csv 2.csv x")
      == CommandResult { exit_code: 2, stderr: "tempos: x: no such file or folder\n" }

    too_few = run_command("score 0.csv")
    expect too_few.exit_code == 2
      and too_few.stderr.contains("expected a score and four recordings")

    write_file("2.csv", "\n0,1\n")
    expect run_command(all_files) == CommandResult {
      exit_code: 1,
      stderr: "tempos: 2.csv:2: expected a time and twelve strengths\n",
    }

    write_file("score", "")
    expect run_command(all_files)
      == CommandResult { exit_code: 1, stderr: "tempos: score: there's no `parts` line\n" }
  })
}

test "a reader that goes away ends the tool with 141" with scenarios {
  with_quartet(() => {
    process = start_command(all_files)
    process.close_output()
    expect process.wait_for_exit(1m) == 141
  })
}

// What the command prints with --takes.
import server/scenarios { CommandResult }
import /src/chroma
import /src/grid { Grid }
import /src/main { run_tool }
import /src/plain
import /src/recording
import /src/route
import /src/score
import /src/tunes { at_tempo, bars, in_unison, melody, shaped, wrong_chord }

test "takes of the same few bars are compared" with scenarios {
  tune = "E Eb C# F | E Eb F C# | C E Eb F | C E C# Eb | E Eb E Eb | C# F E C"
    + " | F C F C | C# D E C | F C E C# | F E C F | C# E D Eb | E D F Eb"
  written = in_unison(tune)
  recordings = [
    ("a.csv", tunes.played(bars(tune, 5, 8))),
    (
      "b.csv",
      tunes.played(bars(tune, 5, 5) + at_tempo(150.0, bars(tune, 6, 7)) + bars(tune, 8, 8)),
    ),
  ]
  arguments = "--takes v1 5-8 a.csv v2 5-8 b.csv va 5-8 a.csv vc 5-8 a.csv"
  expected = """
    Tempo in beats a minute
    bar   v1   v2   va   vc   apart
    5    120  120  120  120  0.00 s
    6    120  150  120  120  0.40 s  < 1
    7    120  150  120  120  0.40 s  < 1
    8    120  120  120  120  0.00 s
      apart: the time from the first player to finish the bar to the last
      <: they would drift apart here, and the worst passage is 1

    player  median tempo  timed bars  poor bars  alignment cost
    v1               120           4          0            5630
    v2               135           4          0            5118
    va               120           4          0            5630
    vc               120           4          0            5630

    take   player  timed bars  used  poor bars  alignment cost
    a.csv  v1               4     4          0            5630
    b.csv  v2               4     4          0            5118
    a.csv  va               4     4          0            5630
    a.csv  vc               4     4          0            5630

    Worth discussing
    1. In bars 6 to 7, v2 would get 0.80 s ahead of v1.
       Tempos: v1 120, v2 150, va 120, vc 120

    """
  expect run_tool(written, recordings, arguments) == CommandResult { stdout: expected }
}

test "bars outside every take are left out, and so are their words" with scenarios {
  // The others only rest in bar 1.
  written = tunes.quartet([melody(1, 6)] + List.filled(3, "r:4" + melody(2, 6)))
  recordings = [
    ("a", tunes.played(melody(2, 3))),
    ("b", tunes.played(melody(5, 5))),
    ("c", tunes.played(at_tempo(150.0, melody(5, 5)))),
  ]
  expected = """
    Tempo in beats a minute
    bar   v1      v2      va      vc   apart
    2    120  absent  absent  absent
    3    120  absent  absent  absent
    5    120  absent  absent     150  0.40 s  < 1
      apart: the time from the first player to finish the bar to the last
      <: they would drift apart here, and the worst passage is 1
      absent: none of the player's takes has the bar

    """
  expect run_tool(written, recordings, "--takes v1 5-5 b vc 5-5 c v1 2-3 a").stdout
    .starts_with(expected)
}

test "a player may have several takes, or none, and rests either way" with scenarios {
  tune = "E C# C Eb | F Eb E C# | F D C F | C# C C# C | D C Eb F | D E F E"
    + " | C C# C Eb | C# D Eb E | Eb F C E | D Eb C# Eb | D F E Eb | F C F C#"
  cello = bars(tune, 1, 2) + "r:4" + bars(tune, 4, 6) + "r:4" + bars(tune, 8, 12)
  written = tunes.quartet([tune, tune, tune, cello])
  recordings = [
    ("b.csv", tunes.played(bars(tune, 3, 5))),
    ("a.csv", tunes.played(bars(tune, 2, 4))),
    ("c.csv", tunes.played(at_tempo(100.0, bars(tune, 10, 11)))),
    ("slow.csv", tunes.played(at_tempo(50.0, bars(tune, 5, 5)))),
  ]
  arguments = "--takes v2 3-5 b.csv v1 2-4 a.csv va 10-11 c.csv v1 5-5 slow.csv"
  expected = """
    Tempo in beats a minute
    bar      v1      v2      va      vc   apart
    2       120  absent  absent  absent
    3       120     120  absent    rest  0.00 s
    4       120     120  absent  absent  0.00 s
    5        50     120  absent  absent  2.80 s  < 1
    10   absent  absent     100  absent
    11   absent  absent     100  absent
      apart: the time from the first player to finish the bar to the last
      <: they would drift apart here, and the worst passage is 1
      rest: half of the bar or more is rest
      absent: none of the player's takes has the bar

    player  median tempo  timed bars  poor bars  alignment cost
    v1               120           4          0            7932
    v2               120           3          0            4350
    va               100           2          0            3582
    vc              none           0          0               0

    take      player  timed bars  used  poor bars  alignment cost
    b.csv     v2               3     3          0            4350
    a.csv     v1               3     3          0            4350
    c.csv     va               2     2          0            3582
    slow.csv  v1               1     1          0            3582

    Worth discussing
    1. In bar 5, v2 would get 2.80 s ahead of v1.
       Tempos: v1 50, v2 120

    """
  expect run_tool(written, recordings, arguments) == CommandResult { stdout: expected }
}

test "a later take replaces a tempo, but not with a poor bar" with scenarios {
  tune = "C# E C E | C# D C F | Eb D Eb D | C F D C# | C E D E | F C C# F"
    + " | C# D E Eb | C# Eb C# C | F D C# Eb"
  written = in_unison(tune)
  recordings = [
    ("mon.csv", tunes.played(bars(tune, 1, 2) + "A Ab A Ab" + at_tempo(150.0, bars(tune, 4, 6)))),
    ("v2.csv", tunes.played(tune)),
    ("tue.csv", tunes.played(bars(tune, 3, 3) + "F# B Ab G")),
    ("wed.csv", tunes.played(at_tempo(150.0, bars(tune, 6, 7)) + bars(tune, 8, 9), 10, 50)),
  ]
  arguments = "--takes v1 1-6 mon.csv v2 all v2.csv v1 3-4 tue.csv v1 6-9 wed.csv"
  expected = """
    Tempo in beats a minute
    bar   v1   v2      va      vc   apart
    1    120  120  absent  absent  0.00 s
    2    120  120  absent  absent  0.00 s
    3    120  120  absent  absent  0.00 s
    4    150  120  absent  absent  0.40 s  < 1
    5    150  120  absent  absent  0.40 s  < 1
    6    150  120  absent  absent  0.40 s  < 1
    7    150  120  absent  absent  0.40 s  < 1
    8    120  120  absent  absent  0.00 s
    9    120  120  absent  absent  0.00 s
      apart: the time from the first player to finish the bar to the last
      <: they would drift apart here, and the worst passage is 1
      absent: none of the player's takes has the bar

    player  median tempo  timed bars  poor bars  alignment cost
    v1               120           9          0           27085
    v2               120           9          0           12030
    va              none           0          0               0
    vc              none           0          0               0

    take     player  timed bars  used  poor bars  alignment cost
    mon.csv  v1               5     4          1           10846
    v2.csv   v2               9     9          0           12030
    tue.csv  v1               1     1          1            6513
    wed.csv  v1               4     4          0            9726

    Worth discussing
    *  Over the 9 bars that could be compared, v1 would get 1.60 s ahead of v2.
    1. In bars 4 to 7, v1 would get 1.60 s ahead of v2.
       Tempos: v1 150, v2 120

    """
  expect run_tool(written, recordings, arguments) == CommandResult { stdout: expected }
}

test "a stop and a held bar don't replace a tempo, and a wrong take gets a warning" with scenarios {
  tune = "Eb C# F D | C D C C# | F D E C | C# E C# E | C F D Eb | F E C# D"
  first_violin = bars(tune, 1, 3) + "C#:4" + bars(tune, 5, 6)
  written = tunes.quartet([first_violin, tune, tune, tune])
  second_take =
    at_tempo(100.0, "Eb C# F D | C D") + "r:4" + at_tempo(100.0, "C C# | F D E C | C#:4")
  recordings = [
    ("first.csv", tunes.played(first_violin)),
    ("second.csv", tunes.played(second_take)),
    ("v2.csv", tunes.played(tune)),
    ("other.csv", tunes.played("F# Ab F# G | B Ab Bb F# | G Bb G Bb")),
  ]
  arguments = "--takes v1 all first.csv v1 1-4 second.csv v2 all v2.csv va 2-4 other.csv"
  expected = """
    Tempo in beats a minute
    bar   v1   v2      va      vc   apart
    1    100  120  absent  absent  0.40 s  < 1
    2    120  120    poor  absent  0.00 s
    3    100  120    poor  absent  0.40 s  < 2
    4    120  120    poor  absent  0.00 s
    5    120  120  absent  absent  0.00 s
    6    120  120  absent  absent  0.00 s
      apart: the time from the first player to finish the bar to the last
      <: they would drift apart here, and the worst passage is 1
      poor: the recording doesn't match the score
      absent: none of the player's takes has the bar

    player  median tempo  timed bars  poor bars  alignment cost
    v1               120           6          0           16704
    v2               120           6          0            8190
    va              none           0          3           14587
    vc              none           0          0               0

    take        player  timed bars  used  poor bars  alignment cost
    first.csv   v1               6     4          0            8190
    second.csv  v1               2     2          0            8514
    v2.csv      v2               6     6          0            8190
    other.csv   va               0     0          3           14587
    Little of other.csv matches. Are its part and bars right?

    Worth discussing
    1. In bar 1, v2 would get 0.40 s ahead of v1.
       Tempos: v1 100, v2 120
    2. In bar 3, v2 would get 0.40 s ahead of v1.
       Tempos: v1 100, v2 120

    """
  expect run_tool(written, recordings, arguments) == CommandResult { stdout: expected }
}

test "a take that only leads out of a repeat doesn't skip it" with scenarios {
  tune = "C# C F C# | E C# E F | Eb C E D | C C# E C | Eb C Eb C | F C# Eb D"
  written = in_unison(tune, "repeat 1 4")
  recordings = [
    ("full.csv", tunes.played(bars(tune, 1, 4) + tune)),
    ("short.csv", tunes.played(tune)),
    ("once.csv", tunes.played(bars(tune, 1, 4))),
    ("twice.csv", tunes.played(bars(tune, 1, 4) + bars(tune, 1, 4))),
    ("patch.csv", tunes.played(bars(tune, 3, 4) + at_tempo(100.0, bars(tune, 5, 6)))),
  ]
  arguments = "--takes v1 all full.csv v2 1-6 short.csv"
    + " va 1-4 once.csv vc '1-4 again' twice.csv vc 3-6 patch.csv"
  expected = """
    Tempo in beats a minute
    bar       v1       v2      va   vc   apart
    1        120      120     120  120  0.00 s
    2        120      120     120  120  0.00 s
    3        120      120     120  120  0.00 s
    4        120      120     120  120  0.00 s
    1 again  120  skipped  absent  120  0.00 s
    2 again  120  skipped  absent  120  0.00 s
    3 again  120  skipped  absent  120  0.00 s
    4 again  120  skipped  absent  120  0.00 s
    5        120      120  absent  100  0.40 s  < 1
    6        120      120  absent  100  0.40 s  < 1
      apart: the time from the first player to finish the bar to the last
      <: they would drift apart here, and the worst passage is 1
      skipped: the player didn't take the repeat
      absent: none of the player's takes has the bar

    player  median tempo  timed bars  poor bars  alignment cost
    v1               120          10          0           13310
    v2               120           6          0            8190
    va               120           4          0            5630
    vc               120          10          0           16892

    take       player  timed bars  used  poor bars  alignment cost
    full.csv   v1              10    10          0           13310
    short.csv  v2               6     6          0            8190
    once.csv   va               4     4          0            5630
    twice.csv  vc               8     6          0           10750
    patch.csv  vc               4     4          0            6142

    Worth discussing
    *  The repeat of bars 1 to 4 is taken by v1, vc, and skipped by v2.
    1. In bars 5 to 6, v1 would get 0.80 s ahead of vc.
       Tempos: v1 120, v2 120, vc 100

    """
  expect run_tool(written, recordings, arguments) == CommandResult { stdout: expected }
}

test "a later take may skip a repeat, or take it" with scenarios {
  tune = "D Eb D Eb | F C# D Eb | F D E F | D C Eb C | E C# E C | D F D E | C# C E C"
  written = in_unison(tune, "repeat 1 5 ending 5")
  recordings = [
    ("full.csv", tunes.played(bars(tune, 1, 5) + bars(tune, 1, 4) + bars(tune, 6, 7))),
    ("short.csv", tunes.played(bars(tune, 1, 4) + bars(tune, 6, 7))),
    ("middle.csv", tunes.played(bars(tune, 2, 3))),
    ("end.csv", tunes.played(bars(tune, 3, 4) + bars(tune, 6, 7))),
  ]
  arguments = "--takes v1 all full.csv v1 all short.csv v2 all short.csv v2 all full.csv"
    + " va all short.csv va '2 again-3 again' middle.csv vc '3 again-7' end.csv"
  expected = """
    Tempo in beats a minute
    bar           v1   v2       va      vc   apart
    1            120  120      120  absent  0.00 s
    2            120  120      120  absent  0.00 s
    3            120  120      120  absent  0.00 s
    4            120  120      120  absent  0.00 s
    5        skipped  120  skipped  absent
    1 again  skipped  120  skipped  absent
    2 again  skipped  120      120  absent  0.00 s
    3 again  skipped  120      120     120  0.00 s
    4 again  skipped  120  skipped     120  0.00 s
    6            120  120      120     120  0.00 s
    7            120  120      120     120  0.00 s
      apart: the time from the first player to finish the bar to the last
      skipped: the player didn't take the repeat
      absent: none of the player's takes has the bar

    player  median tempo  timed bars  poor bars  alignment cost
    v1               120           6          0           22780
    v2               120          11          0           22780
    va               120           8          0           11260
    vc               120           4          0            5630

    take        player  timed bars  used  poor bars  alignment cost
    full.csv    v1              11     0          0           14590
    short.csv   v1               6     6          0            8190
    short.csv   v2               6     0          0            8190
    full.csv    v2              11    11          0           14590
    short.csv   va               6     6          0            8190
    middle.csv  va               2     2          0            3070
    end.csv     vc               4     4          0            5630

    Worth discussing
    *  The repeat of bars 1 to 5 is taken by v2, and skipped by v1.

    """
  expect run_tool(written, recordings, arguments) == CommandResult { stdout: expected }
}

test "a take is named from the bar that has its upbeat, without `again`" with scenarios {
  recordings = [
    ("whole", tunes.played(melody(1, 4))),
    ("upbeat", tunes.played("C" + at_tempo(150.0, melody(3, 4)))),
  ]
  (arguments, column) = each(
    ("v1 2-4 upbeat", "poor absent absent 150 150"),
    ("v1 all whole v1 2-4 upbeat", "120 120 skipped skipped 150 150"),
    ("v1 all whole v1 '2 again-4' upbeat", "120 120 skipped poor 150 150"),
  )
  output = run_tool(in_unison(melody(1, 4), "repeat 1 2"), recordings, "--takes {arguments}").stdout
  lines = output.replace(" again", "").lines().filter(line => line.ends_with("absent"))
  expect lines.map(line => line.words().list()[1]).join(" ") == column
}

test "--same-pace scales a player's takes together" with scenarios {
  tune = "F Eb C Eb | C D C# E | F C D C | E C# C Eb | C# Eb D Eb | F C# Eb D"
    + " | C# Eb C F | C C# E D | Eb D C F | C# F E C# | D C Eb D | Eb C C# F"
  written = in_unison(tune)
  recordings = [
    ("a.csv", tunes.played(at_tempo(150.0, bars(tune, 1, 7)))),
    ("b.csv", tunes.played(bars(tune, 8, 12))),
    ("c.csv", tunes.played(at_tempo(100.0, tune))),
  ]
  arguments = "--takes v1 1-7 a.csv v1 8-12 b.csv vc all c.csv --same-pace"
  expected = """
    Tempo in beats a minute, after bringing everyone to one basic tempo
    bar   v1      v2      va   vc   apart
    1    120  absent  absent  120  0.00 s
    2    120  absent  absent  120  0.00 s
    3    120  absent  absent  120  0.00 s
    4    120  absent  absent  120  0.00 s
    5    120  absent  absent  120  0.00 s
    6    120  absent  absent  120  0.00 s
    7    120  absent  absent  120  0.00 s
    8     96  absent  absent  120  0.50 s  < 1
    9     96  absent  absent  120  0.50 s  < 1
    10    96  absent  absent  120  0.50 s  < 1
    11    96  absent  absent  120  0.50 s  < 1
    12    96  absent  absent  120  0.50 s  < 1
      apart: the time from the first player to finish the bar to the last
      <: they would drift apart here, and the worst passage is 1
      absent: none of the player's takes has the bar

    player  median tempo  timed bars  poor bars  alignment cost
    v1               120          12          0           14588
    v2              none           0          0               0
    va              none           0          0               0
    vc               120          12          0           18942

    take   player  timed bars  used  poor bars  alignment cost
    a.csv  v1               7     7          0            7678
    b.csv  v1               5     5          0            6910
    c.csv  vc              12    12          0           18942

    Worth discussing
    *  Over the 12 bars that could be compared, vc would get 2.50 s ahead of v1.
    1. In bars 8 to 12, vc would get 2.50 s ahead of v1.
       Tempos: v1 96, vc 120

    """
  expect run_tool(written, recordings, arguments) == CommandResult { stdout: expected }
}

test "each take's cost is the plain version's over its range" with scenarios {
  // The visits are the bars 1, 2, 3, 4, 2 again, 3 again, 5 and 6.
  text = in_unison(melody(1, 6), "repeat 2 4 ending 4")
  (written, played) = (
    score.parse(text),
    tunes.played(melody(2, 3) + shaped(melody(5, 5), "x:0.6 {wrong_chord}:0.2")),
  )
  unfolded = route.unfold(written)
  start = each(0..8)
  last = each(start..8)
  range = "{unfolded.visits[start].label(written)}-{unfolded.visits[last].label(written)}"
  output = run_tool(text, [("a.csv", played)], "--takes va '{range}' a.csv").stdout

  // A bar has sixteen moments, and there's a silent one at each end.
  var moments: List<chroma.Chroma> = [chroma.accepted(0)]
  for bar in [1, 2, 3, 4, 2, 3, 5, 6][start..last + 1] {
    for note in tunes.notes(melody(bar, bar)) {
      class = chroma.pitch_class(note.pitches[0]) else panic("it's a pitch")
      moments.grow_by(4, chroma.accepted(u16(1) << class))
    }
  }

  moments.push(chroma.accepted(0))
  var skips = List<grid.Skip>()
  if start <= 2 and last >= 5 {
    skips.push(grid.Skip { from: 16 * (3 - start), to: 16 * (6 - start) + 1 })
  }

  cost = plain.align(Grid { frames: recording.parse(played).frames, moments, skips }).cost
  expect output.lines().any(line => line.starts_with("a.csv ") and line.ends_with(" {cost}"))
}

test "a wrong group is named before any recording is read" with scenarios {
  (arguments, message) = each(
    ("", "--takes needs a part, bars and a file (see --help)"),
    ("v1 all missing v2 1-2", "the take `v2 1-2` needs a part, bars and a file"),
    ("v1 all missing v3 1-2 missing", "the score has no part v3"),
    ("v1 all missing v2 1-9 missing", "in `1-9`, the table has no bar `9`"),
    ("v1 all missing v2 '1 again-2' missing", "the bars `1 again-2` run backward"),
  )
  expect run_tool(in_unison(melody(1, 4), "repeat 1 2"), [], "--takes {arguments}")
    == CommandResult { exit_code: 2, stderr: "tempos: {message}\n" }
}

test "a first ending has no second time to name" with scenarios {
  tune = "D Eb C# E | C D C E | C E C# F | D E C# D | F E C D | E C D F"
  written = in_unison(tune, "repeat 1 4 ending 4")
  recordings = [("spoiled.csv", "0,1,2\n"), ("b.csv", tunes.played(bars(tune, 1, 4)))]
  arguments = "--takes v1 all spoiled.csv v2 '1-4 again' b.csv"
  expect run_tool(written, recordings, arguments) == CommandResult {
    exit_code: 2,
    stderr: "tempos: in `1-4 again`, the table has no bar `4 again`\n",
  }
}

test "a mistake in a file is reported for the earliest take that has one" with scenarios {
  written = in_unison(melody(1, 4))
  good = tunes.played(melody(1, 4))
  recordings = [("good", good), ("late", tunes.played("r:1000") + "1\n"), ("early", "1\n")]
  expect run_tool(
    written,
    recordings,
    "--takes v1 all good vc 1-2 late v1 all early v2 all missing",
  )
    == CommandResult {
      exit_code: 1,
      stderr: "tempos: late:5011: expected a time and twelve strengths\n",
    }

  expect run_tool(written, recordings, "--takes v1 all good vc 1-2 missing v1 all early")
    == CommandResult { exit_code: 2, stderr: "tempos: missing: no such file or folder\n" }
}

test "a file's name can't break the table of takes, or its warning" with scenarios {
  output =
    run_tool(in_unison(melody(1, 4)), [("a\nb", tunes.played(""))], "--takes v1 all 'a\nb'").stdout
  expect output.contains("\na\u{fffd}b   v1 ")
    and output.contains("\nLittle of a\u{fffd}b matches.")
}

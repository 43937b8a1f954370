// The lines that --listen adds to the report.
import server/scenarios
import /src/main { expect_with_and_without_cues, four_files, in_parts, run_tool }
import /src/tunes { at_tempo, bars, in_unison, melody, shaped }

test "--listen says where to hear who's ahead, and then who's behind" with scenarios {
  written = in_unison(melody(1, 6))
  played = [
    tunes.played(melody(1, 6)),
    tunes.played(melody(1, 6)),
    tunes.played(melody(1, 2) + at_tempo(150.0, melody(3, 4)) + melody(5, 6)),
    tunes.played(melody(1, 2) + at_tempo(100.0, melody(3, 4)) + melody(5, 6)),
  ]
  expected = """
    Tempo in beats a minute
    bar   v1   v2   va   vc   apart
    1    120  120  120  120  0.00 s
    2    120  120  120  120  0.00 s
    3    120  120  150  100  0.80 s  < 1
    4    120  120  150  100  0.80 s  < 1
    5    120  120  120  120  0.00 s
    6    120  120  120  120  0.00 s
      apart: the time from the first player to finish the bar to the last
      <: they would drift apart here, and the worst passage is 1

    player  median tempo  timed bars  poor bars  alignment cost
    v1               120           6          0            8190
    v2               120           6          0            8190
    va               120           6          0            7678
    vc               120           6          0            8702

    Worth discussing
    1. In bars 3 to 4, va would get 1.60 s ahead of vc.
       Tempos: v1 120, v2 120, va 150, vc 100
       Hear va in va.csv from 0:04.5 to 0:07.7
       Hear vc in vc.csv from 0:04.5 to 0:09.3

    """
  expect_with_and_without_cues(written, in_parts(played), four_files, expected)
}

test "only a passage that's described gets times, and they allow for a repeat" with scenarios {
  tune = "C# D Eb C | D F D C# | Eb D Eb D | E D C F | D C# F E | D F Eb C# | C D C# Eb | F C# D E"
  written = in_unison(tune, "repeat 1 3")
  (repeated, ending) = (bars(tune, 1, 3), bars(tune, 7, 8))
  played = [
    repeated + bars(tune, 1, 4) + at_tempo(150.0, bars(tune, 5, 6)) + ending,
    bars(tune, 1, 1) + at_tempo(100.0, bars(tune, 2, 2)) + bars(tune, 3, 3) + tune,
    repeated + tune,
    bars(tune, 1, 4) + at_tempo(100.0, bars(tune, 5, 6)) + ending,
  ].map(each => tunes.played(each))

  expected = """
    Tempo in beats a minute
    bar       v1   v2   va       vc   apart
    1        120  120  120      120  0.00 s
    2        120  100  120      120  0.40 s  < 2
    3        120  120  120      120  0.00 s
    1 again  120  120  120  skipped  0.00 s
    2 again  120  120  120  skipped  0.00 s
    3 again  120  120  120  skipped  0.00 s
    4        120  120  120      120  0.00 s
    5        150  120  120      100  0.80 s  < 1
    6        150  120  120      100  0.80 s  < 1
    7        120  120  120      120  0.00 s
    8        120  120  120      120  0.00 s
      apart: the time from the first player to finish the bar to the last
      <: they would drift apart here, and the worst passage is 1
      skipped: the player didn't take the repeat

    player  median tempo  timed bars  poor bars  alignment cost
    v1               120          11          0           14078
    v2               120          11          0           14846
    va               120          11          0           14590
    vc               120           8          0           11262

    Worth discussing
    *  The repeat of bars 1 to 3 is taken by v1, v2, va, and skipped by vc.
    *  Over the 11 bars that could be compared, v1 would get 1.20 s ahead of v2.
    1. In bars 5 to 6, v1 would get 1.60 s ahead of vc.
       Tempos: v1 150, v2 120, va 120, vc 100
       Hear v1 in v1.csv from 0:14.5 to 0:17.7
       Hear vc in vc.csv from 0:08.5 to 0:13.3
    The table marks 1 more passage.

    """
  expect_with_and_without_cues(written, in_parts(played), "{four_files} --passages 1", expected)
}

test "the lines about repeats and the whole piece get no times" with scenarios {
  tune = "Eb F Eb E | F E F D | C# D C# Eb | E F Eb C# | D E F E | D Eb D Eb"
    + " | F E F E | Eb C# D E | F E C Eb | C# Eb D Eb | D F E C | C# C F C#"
  written = in_unison(tune, "repeat 1 2")
  twice = bars(tune, 1, 2) + tune
  played = [
    tunes.played(twice, 10, 50),
    tunes.played(twice, 10, 52),
    tunes.played(twice, 10, 51),
    tunes.played(tune, 10, 51),
  ]

  expected = """
    Tempo in beats a minute
    bar       v1   v2   va       vc   apart
    1        120  115  118      118  0.08 s
    2        120  115  118      118  0.08 s
    1 again  120  115  118  skipped  0.08 s
    2 again  120  115  118  skipped  0.08 s
    3        120  115  118      118  0.08 s
    4        120  115  118      118  0.08 s
    5        120  115  118      118  0.08 s
    6        120  115  118      118  0.08 s
    7        120  115  118      118  0.08 s
    8        120  115  118      118  0.08 s
    9        120  115  118      118  0.08 s
    10       120  115  118      118  0.08 s
    11       120  115  118      118  0.08 s
    12       120  115  118      118  0.08 s
      apart: the time from the first player to finish the bar to the last
      skipped: the player didn't take the repeat

    player  median tempo  timed bars  poor bars  alignment cost
    v1               120          14          0           36350
    v2               115          14          0           36350
    va               118          14          0           36350
    vc               118          12          0           31230

    Worth discussing
    *  The repeat of bars 1 to 2 is taken by v1, v2, va, and skipped by vc.
    *  Over the 14 bars that could be compared, v1 would get 1.12 s ahead of v2.

    """
  expect_with_and_without_cues(written, in_parts(played), four_files, expected)
}

test "times are rounded outward, and the last bar's end at its last note" with scenarios {
  tune = "D C# C D | F E D C# | D C# D C | Eb D E C | E Eb D C"
  written = in_unison(tune)
  played = [(0.9, 49), (1.2, 49), (1.0, 50), (1.0, 49)].map(((length, step_ms)) => {
    tunes.played(bars(tune, 1, 3) + shaped(bars(tune, 4, 5), "x:{length}"), 10, step_ms)
  })

  expected = """
    Tempo in beats a minute
    bar   v1   v2   va   vc   apart
    1    122  122  120  122  0.04 s
    2    122  122  120  122  0.04 s
    3    122  122  120  122  0.04 s
    4    136  102  120  122  0.59 s  < 1
    5    136  102  120  122  0.59 s  < 1
      apart: the time from the first player to finish the bar to the last
      <: they would drift apart here, and the worst passage is 1

    player  median tempo  timed bars  poor bars  alignment cost
    v1               122           5          0           12798
    v2               122           5          0           14334
    va               120           5          0           13310
    vc               122           5          0           13310

    Worth discussing
    1. In bars 4 to 5, v1 would get 1.18 s ahead of v2.
       Tempos: v1 136, v2 102, va 120, vc 122
       Hear v1 in v1.csv from 0:06.1 to 0:09.3
       Hear v2 in v2.csv from 0:06.1 to 0:10.3

    """
  expect_with_and_without_cues(written, in_parts(played), four_files, expected)
}

test "times leave out the bar line beside a poor bar" with scenarios {
  tune = "F Eb C Eb | C D C# E | F C D C | E C# C Eb | C# Eb D Eb | F C# Eb D"
  written = in_unison(tune)
  steady = tunes.played(tune)
  played = [
    tunes.played(
      bars(tune, 1, 1) + "F# Ab G Bb" + at_tempo(150.0, bars(tune, 3, 4)) + bars(tune, 5, 6)
    ),
    tunes.played(
      bars(tune, 1, 2) + at_tempo(100.0, bars(tune, 3, 4)) + "G A Ab A" + bars(tune, 6, 6)
    ),
    steady,
    steady,
  ]
  expected = """
    Tempo in beats a minute
    bar    v1    v2   va   vc   apart
    1     120   120  120  120  0.00 s
    2    poor   120  120  120  0.00 s
    3     150   100  120  120  0.80 s  < 1
    4     150   100  120  120  0.80 s  < 1
    5     120  poor  120  120  0.00 s
    6     120   120  120  120  0.00 s
      apart: the time from the first player to finish the bar to the last
      <: they would drift apart here, and the worst passage is 1
      poor: the recording doesn't match the score

    player  median tempo  timed bars  poor bars  alignment cost
    v1               120           5          1           11180
    v2               120           5          1           12165
    va               120           6          0            8190
    vc               120           6          0            8190

    Worth discussing
    1. In bars 3 to 4, v1 would get 1.60 s ahead of v2.
       Tempos: v1 150, v2 100, va 120, vc 120
       Hear v1 in v1.csv from 0:04.9 to 0:07.7
       Hear v2 in v2.csv from 0:04.5 to 0:08.7

    """
  expect_with_and_without_cues(written, in_parts(played), four_files, expected)
}

test "--same-pace doesn't scale the times to listen at" with scenarios {
  tune = "F D F E | F Eb F C | D Eb C E | C E Eb E | Eb F C D | C Eb F Eb | F C D C#"
  written = in_unison(tune)
  played = [
    tunes.played(at_tempo(150.0, tune)),
    tunes.played(tune),
    tunes.played(bars(tune, 1, 3) + shaped(bars(tune, 4, 5), "x:1.4") + bars(tune, 6, 7)),
    tunes.played(tune),
  ]
  expected = """
    Tempo in beats a minute, after bringing everyone to one basic tempo
    bar   v1   v2   va   vc   apart
    1    126  126  126  126  0.00 s
    2    126  126  126  126  0.00 s
    3    126  126  126  126  0.00 s
    4    126  126   90  126  0.76 s  < 1
    5    126  126   90  126  0.76 s  < 1
    6    126  126  126  126  0.00 s
    7    126  126  126  126  0.00 s
      apart: the time from the first player to finish the bar to the last
      <: they would drift apart here, and the worst passage is 1

    player  median tempo  timed bars  poor bars  alignment cost
    v1               126           7          0            7678
    v2               126           7          0            9470
    va               126           7          0           10494
    vc               126           7          0            9470

    Worth discussing
    1. In bars 4 to 5, v1 would get 1.52 s ahead of va.
       Tempos: v1 126, v2 126, va 90, vc 126
       Hear v1 in v1.csv from 0:05.3 to 0:08.5
       Hear va in va.csv from 0:06.5 to 0:12.1

    """
  expect_with_and_without_cues(written, in_parts(played), "{four_files} --same-pace", expected)
}

test "times are from the take that counts, by its own first column" with scenarios {
  tune = "F C E C# | D Eb F E | D F D Eb | C E C E | Eb D Eb F | E Eb C F | C E C# D | F Eb C E"
  written = in_unison(tune)
  recordings = [
    (
      "mon.csv",
      tunes.played(bars(tune, 1, 4) + at_tempo(100.0, bars(tune, 5, 6)) + bars(tune, 7, 8)),
    ),
    ("cello.csv", tunes.played(bars(tune, 3, 8), start_ms: 3_592_000)),
    (
      "tue.csv",
      tunes.played(
        bars(tune, 4, 4) + at_tempo(150.0, bars(tune, 5, 6)) + bars(tune, 7, 7),
        start_ms: 57_000,
      ),
    ),
    ("wed.csv", tunes.played("A Ab A B | Bb A F# B")),
  ]
  arguments = "--takes v1 all mon.csv vc 3-8 cello.csv v1 4-7 tue.csv v1 5-6 wed.csv"
  expected = """
    Tempo in beats a minute
    bar   v1      v2      va      vc   apart
    1    120  absent  absent  absent
    2    120  absent  absent  absent
    3    120  absent  absent     120  0.00 s
    4    120  absent  absent     120  0.00 s
    5    150  absent  absent     120  0.40 s  < 1
    6    150  absent  absent     120  0.40 s  < 1
    7    120  absent  absent     120  0.00 s
    8    120  absent  absent     120  0.00 s
      apart: the time from the first player to finish the bar to the last
      <: they would drift apart here, and the worst passage is 1
      absent: none of the player's takes has the bar

    player  median tempo  timed bars  poor bars  alignment cost
    v1               120           8          0           26149
    v2              none           0          0               0
    va              none           0          0               0
    vc               120           6          0            8190

    take       player  timed bars  used  poor bars  alignment cost
    mon.csv    v1               8     4          0           11262
    cello.csv  vc               6     6          0            8190
    tue.csv    v1               4     4          0            5118
    wed.csv    v1               0     0          2            9769
    Little of wed.csv matches. Are its part and bars right?

    Worth discussing
    1. In bars 5 to 6, v1 would get 0.80 s ahead of vc.
       Tempos: v1 150, vc 120
       Hear v1 in tue.csv from 0:59.5 to 1:02.7
       Hear vc in cello.csv from 59:56.5 to 60:00.5

    """
  expect_with_and_without_cues(written, recordings, arguments, expected)
}

test "a take whose middle was redone is heard before and after the newer one" with scenarios {
  tune = "E Eb C# F | E Eb F C# | C E Eb F | C E C# Eb | E Eb E Eb | C# F E C"
  written = in_unison(tune)
  recordings = [
    (
      "mon.csv",
      tunes.played(bars(tune, 1, 1) + at_tempo(150.0, bars(tune, 2, 5)) + bars(tune, 6, 6)),
    ),
    ("cello.csv", tunes.played(tune)),
    ("tue.csv", tunes.played(at_tempo(200.0, bars(tune, 3, 4)))),
  ]
  arguments = "--takes v1 all mon.csv vc all cello.csv v1 3-4 tue.csv"
  expected = """
    Tempo in beats a minute
    bar   v1      v2      va   vc   apart
    1    120  absent  absent  120  0.00 s
    2    150  absent  absent  120  0.40 s  < 1
    3    200  absent  absent  120  0.80 s  < 1
    4    200  absent  absent  120  0.80 s  < 1
    5    150  absent  absent  120  0.40 s  < 1
    6    120  absent  absent  120  0.00 s
      apart: the time from the first player to finish the bar to the last
      <: they would drift apart here, and the worst passage is 1
      absent: none of the player's takes has the bar

    player  median tempo  timed bars  poor bars  alignment cost
    v1               150           6          0            9680
    v2              none           0          0               0
    va              none           0          0               0
    vc               120           6          0            8190

    take       player  timed bars  used  poor bars  alignment cost
    mon.csv    v1               6     4          0            7166
    cello.csv  vc               6     6          0            8190
    tue.csv    v1               2     2          0            2514

    Worth discussing
    1. In bars 2 to 5, v1 would get 2.40 s ahead of vc.
       Tempos: v1 171, vc 120
       Hear v1 in mon.csv from 0:02.5 to 0:04.1
       Hear v1 in tue.csv from 0:00.5 to 0:02.6
       Hear v1 in mon.csv from 0:07.3 to 0:08.9
       Hear vc in cello.csv from 0:02.5 to 0:10.5

    """
  expect_with_and_without_cues(written, recordings, arguments, expected)
}

// The lines that --listen adds.
fn cue_lines(written: Str, recordings: [(Str, Text)], arguments: Str) -> List<Text> {
  output = run_tool(written, recordings, "{arguments} --listen").stdout
  output.lines().filter_map(line => line.strip_prefix("   Hear ").map(rest => "{rest}"))
}

test "a passage from several takes has a line for each run of bars from one" with scenarios {
  written = in_unison(melody(1, 6))
  recordings = [
    ("mon", tunes.played(at_tempo(150.0, melody(1, 6)))),
    ("tue", tunes.played(at_tempo(200.0, melody(3, 4)))),
    ("cello", tunes.played(at_tempo(100.0, melody(1, 6)))),
  ]
  expect cue_lines(written, recordings, "--takes v1 all mon vc all cello v1 3-4 tue") == [
    "v1 in mon from 0:00.5 to 0:03.7",
    "v1 in tue from 0:00.5 to 0:02.6",
    "v1 in mon from 0:06.9 to 0:09.7",
    "vc in cello from 0:00.5 to 0:14.3",
  ]
}

test "an earlier take is heard just where a later one has no tempo" with scenarios {
  written = in_unison(melody(1, 4))
  recordings = [
    ("mon", tunes.played(at_tempo(150.0, melody(1, 4)))),
    ("tue", tunes.played(at_tempo(200.0, melody(1, 1) + "Ab A Ab A" + melody(3, 4)))),
    ("cello", tunes.played(at_tempo(100.0, melody(1, 4)))),
  ]
  expect cue_lines(written, recordings, "--takes v1 all mon v1 all tue vc all cello") == [
    "v1 in tue from 0:00.5 to 0:01.4",
    "v1 in mon from 0:02.1 to 0:03.7",
    "v1 in tue from 0:03.2 to 0:05.0",
    "vc in cello from 0:00.5 to 0:09.5",
  ]
}

test "the second time through is heard in the take that has it" with scenarios {
  recordings = [
    ("twice", tunes.played(at_tempo(150.0, melody(1, 2) + melody(1, 3)))),
    ("lead-in", tunes.played(at_tempo(200.0, melody(2, 3)))),
    ("cello", tunes.played(at_tempo(100.0, melody(1, 2) + melody(1, 3)))),
  ]
  arguments = "--takes v1 all twice v1 2-3 lead-in vc all cello"
  expect cue_lines(in_unison(melody(1, 3), "repeat 1 2"), recordings, arguments) == [
    "v1 in twice from 0:00.5 to 0:02.1",
    "v1 in lead-in from 0:00.5 to 0:01.7",
    "v1 in twice from 0:03.7 to 0:06.9",
    "v1 in lead-in from 0:01.7 to 0:02.6",
    "vc in cello from 0:00.5 to 0:11.9",
  ]
}

test "one file that's given as two takes is heard twice" with scenarios {
  bar = "D C# D F | "
  recordings = [
    ("a", tunes.played(at_tempo(150.0, bar))),
    ("b", tunes.played(at_tempo(100.0, bar.repeat(2)))),
  ]
  expect cue_lines(in_unison(bar.repeat(2)), recordings, "--takes v1 1-1 a v1 2-2 a vc all b") == [
    "v1 in a from 0:00.5 to 0:01.7",
    "v1 in a from 0:00.5 to 0:01.7",
    "vc in b from 0:00.5 to 0:04.7",
  ]
}

test "--same-pace doesn't scale a take's times either" with scenarios {
  recordings = [
    ("mon", tunes.played(at_tempo(150.0, melody(1, 6)))),
    ("tue", tunes.played(at_tempo(200.0, melody(5, 6)), start_ms: 10_000)),
    ("cello", tunes.played(at_tempo(100.0, melody(1, 6)))),
  ]
  arguments = "--same-pace --takes v1 all mon v1 5-6 tue vc all cello"
  expect cue_lines(in_unison(melody(1, 6)), recordings, arguments)
    == ["v1 in tue from 0:10.5 to 0:12.6", "vc in cello from 0:10.1 to 0:14.3"]
}

test "a file to listen to is named as it was given, but can't add a line" with scenarios {
  recordings = [
    ("my take", tunes.played(at_tempo(150.0, melody(1, 1)))),
    ("a\nb", tunes.played(melody(1, 1))),
  ]
  arguments = each("'./my take' 'a\nb' 'a\nb' 'a\nb'", "--takes v1 all './my take' v2 all 'a\nb'")
  expect cue_lines(in_unison(melody(1, 1)), recordings, arguments)
    == ["v1 in ./my take from 0:00.5 to 0:01.7", "v2 in a\u{fffd}b from 0:00.5 to 0:02.0"]
}

type BarNumber = Int where 1 <= it <= 6
type StepMs = Int where 40 <= it <= 110
type StartMs = Int where 0 <= it <= 2_000_000_000_000
data DrawnTake { ends: [BarNumber; 2], step_ms: StepMs, start_ms: StartMs }

fn minutes_and_seconds(tenths: Int) -> Text {
  "{tenths / 600}:{(F64(tenths % 600) / 10.0).to_fixed(1).pad_start(4, '0')}"
}

test "each bar is heard in its latest take, and in no other" (drawn: [DrawnTake; 4])
    with scenarios {
  // The first take has every bar. Each is faster than the cello, so there's just one passage.
  ranges = List.filled_by(4, at => {
    ends = drawn[at].ends
    if at == 0 { (1, 6) } else { (min(ends[0], ends[1]), max(ends[0], ends[1])) }
  })

  var recordings: List<(Str, Text)> = [("cello", tunes.played(at_tempo(100.0, melody(1, 6))))]
  var arguments = "--takes vc all cello"
  for at, (first, last) in ranges {
    name = "abcd"[at..at + 1]
    DrawnTake { step_ms, start_ms, .. } = drawn[at]
    tune = at_tempo(150.0, melody(first, last))
    recordings.push((name, tunes.played(tune, step_ms: step_ms, start_ms: start_ms)))
    arguments.add(" v1 {first}-{last} {name}")
  }

  latest = [1, 2, 3, 4, 5, 6].map(bar => {
    (bar, ranges.find_last_where(((first, last)) => first <= bar <= last) else 0)
  })

  expected = latest.chunks_by(pair => pair.1).map(run => {
    ((first_bar, at), (last_bar, _)) = (run[0], run[run.size - 1])
    ((first, last), DrawnTake { step_ms, start_ms, .. }) = (ranges[at], drawn[at])

    // A take has five frames of silence, and then four for each note.
    first_note = 4 * (first_bar - first)
    last_note = 4 * (last_bar - first) + if last_bar == last { 3 } else { 4 }
    from = minutes_and_seconds((start_ms + (5 + 4 * first_note) * step_ms) / 100)
    to = minutes_and_seconds((start_ms + (5 + 4 * last_note) * step_ms + 99) / 100)
    "v1 in {"abcd"[at..at + 1]} from {from} to {to}"
  })

  expect cue_lines(in_unison(melody(1, 6)), recordings, arguments)
    == expected + ["vc in cello from 0:00.5 to 0:14.3"]
}

// What the command prints if a player tunes first, or a part begins like tuning.
import server/scenarios { CommandResult }
import /src/main { expect_with_and_without_cues, four_files, in_parts, run_tool }
import /src/tunes { bars, in_unison }

test "tuning before the piece is taken for silence" with scenarios {
  tune = "E:2 G E | B:2 C:2 | A D G E | G G F:2 | D E F G | A G F E"
  tunings = ["A:8 r:2 D:8 r G:8 r:3", "A:6 D+A:8 D+G:8 r E+A:8 r:4", "", ""]
  expected = """
    Tempo in beats a minute
    bar   v1   v2   va   vc   apart
    1    120  120  120  120  0.00 s
    2    120  120  120  120  0.00 s
    3    120  120  120  120  0.00 s
    4    120  120  120  120  0.00 s
    5    120  120  120  120  0.00 s
    6    120  120  120  120  0.00 s
      apart: the time from the first player to finish the bar to the last

    player  median tempo  timed bars  poor bars  alignment cost
    v1               120           6          0           15840
    v2               120           6          0           17115
    va               120           6          0            8190
    vc               120           6          0            8190

    The players stay together in the bars that could be compared.

    """
  expect run_tool(in_unison(tune), in_parts(tunings.map(each => tunes.played("{each} {tune}"))))
    == CommandResult { stdout: expected }
}

test "a part that's written to begin like tuning keeps its bars" with scenarios {
  tune = "A:4 | D+G:4 | r:2 E F | G A B C | D E F G | A G F E"
  expected = """
    Tempo in beats a minute
    bar    v1    v2    va    vc   apart
    1     120   100   100   100  0.40 s  < 2
    2    held  held  held  held
    3    rest  rest  rest  rest
    4     120   100   100   100  0.40 s  < 1
    5     120   100   100   100  0.40 s  < 1
    6     120   100   100   100  0.40 s  < 1
      apart: the time from the first player to finish the bar to the last
      <: they would drift apart here, and the worst passage is 1
      rest: half of the bar or more is rest
      held: too few changes of pitch were heard to time the bar

    player  median tempo  timed bars  poor bars  alignment cost
    v1               120           4          0            7560
    v2               100           4          0            8970
    va               100           4          0            8970
    vc               100           4          0            8970

    Worth discussing
    1. In bars 4 to 6, v1 would get 1.20 s ahead of v2.
       Tempos: v1 120, v2 100, va 100, vc 100
    2. In bar 1, v1 would get 0.40 s ahead of v2.
       Tempos: v1 120, v2 100, va 100, vc 100

    """
  expect run_tool(in_unison(tune), in_parts([5, 6, 6, 6].map(each => tunes.played(tune, each))))
    == CommandResult { stdout: expected }
}

test "an opening with rests keeps its bars after tuning with over 32 silences" with scenarios {
  ending = "B F# A C | B A G F#"
  (upper, bass) = ("B A F# A | B C F# A | B F# C A | {ending}", "G:3 r | C:3 r | D:3 r | {ending}")
  played: List<Text> = [upper, upper, upper, "A:3.2 r:0.8 E:3.2 r:0.8 ".repeat(18) + bass]
  expected = """
    Tempo in beats a minute
    bar   v1   v2   va   vc   apart
    1    120  120  120  120  0.00 s
    2    120  120  120  120  0.00 s
    3    120  120  120  120  0.00 s
    4    120  120  120  120  0.00 s
    5    120  120  120  120  0.00 s
      apart: the time from the first player to finish the bar to the last

    player  median tempo  timed bars  poor bars  alignment cost
    v1               120           5          0            6910
    v2               120           5          0            6910
    va               120           5          0            6910
    vc               120           5          0           43435

    The players stay together in the bars that could be compared.

    """
  written = tunes.quartet([upper, upper, upper, bass])
  expect run_tool(written, in_parts(played.map(each => tunes.played(each))))
    == CommandResult { stdout: expected }
}

test "tuning that has just a skipped repeat's pitches reads as taking it" with scenarios {
  ending = "B F# A C | B A G F#"
  (upper, bass) = ("B A F# A | B C F# A | {ending}", "G:4 | D:4 | {ending}")
  played: List<Text> = [upper, upper, upper, "G:4 D:4 r:6 {bass}"]
  expected = """
    Tempo in beats a minute
    bar           v1       v2       va    vc   apart
    1            120      120      120   120  0.00 s
    2            120      120      120  stop  0.00 s
    1 again  skipped  skipped  skipped   120
    2 again  skipped  skipped  skipped   120
    3            120      120      120   120  0.00 s
    4            120      120      120   120  0.00 s
      apart: the time from the first player to finish the bar to the last
      skipped: the player didn't take the repeat
      stop: the player seems to have stopped

    player  median tempo  timed bars  poor bars  alignment cost
    v1               120           4          0            5630
    v2               120           4          0            5630
    va               120           4          0            5630
    vc               120           5          0            8469

    Worth discussing
    *  The repeat of bars 1 to 2 is taken by vc, and skipped by v1, v2, va.

    """
  written = tunes.quartet([upper, upper, upper, bass], "repeat 1 2")
  expect run_tool(written, in_parts(played.map(each => tunes.played(each))))
    == CommandResult { stdout: expected }
}

// Two parts in G major. The bass line's first seven bars are all long open strings.
const treble_line =
  "G A B G | C E D C | B A F# A | G B D B | E G B G | A C E C | D F# A F#" + " | G B A F# | G A B G"

const bass_line = "G:4 | C:4 | D:4 | G:3 r | E:4 | A:4 | D:3 r | G B A F# | G A B G"

test "a bass line keeps its opening if the repeat is skipped" with scenarios {
  written = tunes.quartet([treble_line, treble_line, treble_line, bass_line], "repeat 1 4")
  taken = bars(treble_line, 1, 4) + bars(treble_line, 1, 9)
  expected = """
    Tempo in beats a minute
    bar       v1   v2   va       vc   apart
    1        120  120  120      120  0.00 s
    2        120  120  120      120  0.00 s
    3        120  120  120      120  0.00 s
    4        120  120  120      120  0.00 s
    1 again  120  120  120  skipped  0.00 s
    2 again  120  120  120  skipped  0.00 s
    3 again  120  120  120  skipped  0.00 s
    4 again  120  120  120  skipped  0.00 s
    5        120  120  120      120  0.00 s
    6        120  120  120      120  0.00 s
    7        120  120  120      120  0.00 s
    8        120  120  120      120  0.00 s
    9        120  120  120      120  0.00 s
      apart: the time from the first player to finish the bar to the last
      skipped: the player didn't take the repeat

    player  median tempo  timed bars  poor bars  alignment cost
    v1               120          13          0           17150
    v2               120          13          0           17150
    va               120          13          0           17150
    vc               120           9          0           11696

    Worth discussing
    *  The repeat of bars 1 to 4 is taken by v1, v2, va, and skipped by vc.

    """
  expect run_tool(
    written,
    in_parts([taken, taken, taken, bass_line].map(each => tunes.played(each))),
  ) == CommandResult { stdout: expected }
}

test "repeated open strings keep their bars if a first ending is skipped" with scenarios {
  bass = "G G G G | E E E E | C C C C | D D D r | G G G G | A A A A | D D D r | G B A F# | G A B G"
  written = tunes.quartet([treble_line, treble_line, bass, bass], "repeat 1 4 ending 4")
  played = List.filled(2, tunes.played(bars(treble_line, 1, 3) + bars(treble_line, 5, 9))) + [
    tunes.played(bars(bass, 1, 4) + bars(bass, 1, 3) + bars(bass, 5, 9)),
    tunes.played(bars(bass, 1, 3) + bars(bass, 5, 9), 6),
  ]

  expected = """
    Tempo in beats a minute
    bar           v1       v2   va       vc   apart
    1            120      120  120      100  0.40 s  < 2
    2            120      120  120      100  0.40 s  < 2
    3            120      120  120      100  0.40 s  < 2
    4        skipped  skipped  120  skipped
    1 again  skipped  skipped  120  skipped
    2 again  skipped  skipped  120  skipped
    3 again  skipped  skipped  120  skipped
    5            120      120  120      100  0.40 s  < 1
    6            120      120  120      100  0.40 s  < 1
    7            120      120  120      100  0.40 s  < 1
    8            120      120  120      100  0.40 s  < 1
    9            120      120  120      100  0.40 s  < 1
      apart: the time from the first player to finish the bar to the last
      <: they would drift apart here, and the worst passage is 1
      skipped: the player didn't take the repeat

    player  median tempo  timed bars  poor bars  alignment cost
    v1               120           8          0           10750
    v2               120           8          0           10750
    va               120          12          0           15536
    vc               100           8          0           12567

    Worth discussing
    *  The repeat of bars 1 to 4 is taken by va, and skipped by v1, v2, vc.
    1. In bars 5 to 9, v1 would get 2.00 s ahead of vc.
       Tempos: v1 120, v2 120, va 120, vc 100
       Hear v1 in v1.csv from 0:06.5 to 0:16.0
       Hear vc in vc.csv from 0:07.7 to 0:19.1
    2. In bars 1 to 3, v1 would get 1.20 s ahead of vc.
       Tempos: v1 120, v2 120, va 120, vc 100
       Hear v1 in v1.csv from 0:00.5 to 0:06.5
       Hear vc in vc.csv from 0:00.5 to 0:07.7

    """
  expect_with_and_without_cues(written, in_parts(played), four_files, expected)
}

test "tuning before a bass line is silence, whether the repeat is taken or skipped" with scenarios {
  written = tunes.quartet([treble_line, treble_line, bass_line, bass_line], "repeat 1 4")
  tuning = "A:5 r D:5 G:5 r:3"
  played = [
    bars(treble_line, 1, 4) + bars(treble_line, 1, 9),
    "{tuning} {treble_line}",
    "{tuning} {bars(bass_line, 1, 4)} {bass_line}",
    "{tuning} {bass_line}",
  ]

  expected = """
    Tempo in beats a minute
    bar       v1       v2    va       vc   apart
    1        120      120   120      120  0.00 s
    2        120      120   120      120  0.00 s
    3        120      120   120      120  0.00 s
    4        120      120  held      120  0.00 s
    1 again  120  skipped  held  skipped
    2 again  120  skipped   120  skipped  0.00 s
    3 again  120  skipped   120  skipped  0.00 s
    4 again  120  skipped   120  skipped  0.00 s
    5        120      120   120      120  0.00 s
    6        120      120   120      120  0.00 s
    7        120      120   120      120  0.00 s
    8        120      120   120      120  0.00 s
    9        120      120   120      120  0.00 s
      apart: the time from the first player to finish the bar to the last
      skipped: the player didn't take the repeat
      held: too few changes of pitch were heard to time the bar

    player  median tempo  timed bars  poor bars  alignment cost
    v1               120          13          0           17150
    v2               120           9          0           16875
    va               120          11          0           21494
    vc               120           9          0           16541

    Worth discussing
    *  The repeat of bars 1 to 4 is taken by v1, va, and skipped by v2, vc.

    """
  expect run_tool(written, in_parts(played.map(each => tunes.played(each))))
    == CommandResult { stdout: expected }
}

test "a bass line keeps its opening whichever of two repeats are skipped" with scenarios {
  written = tunes.quartet([treble_line, bass_line, bass_line, bass_line], "repeat 1 3\nrepeat 4 6")
  played = [
    bars(treble_line, 1, 3) + bars(treble_line, 1, 6) + bars(treble_line, 4, 9),
    bars(bass_line, 1, 6) + bars(bass_line, 4, 9),
    bars(bass_line, 1, 3) + bars(bass_line, 1, 9),
    bass_line,
  ]

  expected = """
    Tempo in beats a minute
    bar       v1       v2       va       vc   apart
    1        120      120      120      120  0.00 s
    2        120      120      120      120  0.00 s
    3        120      120      120      120  0.00 s
    1 again  120  skipped      120  skipped  0.00 s
    2 again  120  skipped      120  skipped  0.00 s
    3 again  120  skipped      120  skipped  0.00 s
    4        120      120      120      120  0.00 s
    5        120      120      120      120  0.00 s
    6        120      120      120      120  0.00 s
    4 again  120      120  skipped  skipped  0.00 s
    5 again  120      120  skipped  skipped  0.00 s
    6 again  120      120  skipped  skipped  0.00 s
    7        120      120      120      120  0.00 s
    8        120      120      120      120  0.00 s
    9        120      120      120      120  0.00 s
      apart: the time from the first player to finish the bar to the last
      skipped: the player didn't take the repeat

    player  median tempo  timed bars  poor bars  alignment cost
    v1               120          15          0           19710
    v2               120          12          0           15369
    va               120          12          0           15536
    vc               120           9          0           11696

    Worth discussing
    *  The repeat of bars 1 to 3 is taken by v1, va, and skipped by v2, vc.
    *  The repeat of bars 4 to 6 is taken by v1, v2, and skipped by va, vc.

    """
  expect run_tool(written, in_parts(played.map(each => tunes.played(each))))
    == CommandResult { stdout: expected }
}

test "a take that only leads out of a repeat keeps its open strings" with scenarios {
  written = tunes.quartet([treble_line, treble_line, treble_line, bass_line], "repeat 1 4")
  recordings = [
    ("v1.csv", tunes.played(bars(treble_line, 1, 4) + bars(treble_line, 1, 9))),
    ("vc.csv", tunes.played(bars(bass_line, 3, 9))),
  ]

  expected = """
    Tempo in beats a minute
    bar       v1      v2      va      vc   apart
    1        120  absent  absent  absent
    2        120  absent  absent  absent
    3        120  absent  absent     120  0.00 s
    4        120  absent  absent     120  0.00 s
    1 again  120  absent  absent  absent
    2 again  120  absent  absent  absent
    3 again  120  absent  absent  absent
    4 again  120  absent  absent  absent
    5        120  absent  absent     120  0.00 s
    6        120  absent  absent     120  0.00 s
    7        120  absent  absent     120  0.00 s
    8        120  absent  absent     120  0.00 s
    9        120  absent  absent     120  0.00 s
      apart: the time from the first player to finish the bar to the last
      absent: none of the player's takes has the bar

    player  median tempo  timed bars  poor bars  alignment cost
    v1               120          13          0           17150
    v2              none           0          0               0
    va              none           0          0               0
    vc               120           7          0            9136

    take    player  timed bars  used  poor bars  alignment cost
    v1.csv  v1              13    13          0           17150
    vc.csv  vc               7     7          0            9136

    The players stay together in the bars that could be compared.

    """
  expect run_tool(written, recordings, "--takes v1 all v1.csv vc 3-9 vc.csv")
    == CommandResult { stdout: expected }
}

test "a retake from bar 2 keeps its open strings if it skips the repeat" with scenarios {
  (upper, bass) = ("B A G F# | {treble_line}", "B F# B F# | {bass_line}")
  written = tunes.quartet([upper, upper, upper, bass], "repeat 2 5")
  recordings = [
    ("v1.csv", tunes.played(bars(upper, 1, 5) + bars(upper, 2, 10))),
    ("mon.csv", tunes.played(bars(bass, 1, 5) + bars(bass, 2, 10), 6)),
    ("tue.csv", tunes.played(bass_line)),
  ]

  expected = """
    Tempo in beats a minute
    bar       v1      v2      va       vc   apart
    1        120  absent  absent      100  0.40 s  < 1
    2        120  absent  absent      120  0.00 s
    3        120  absent  absent      120  0.00 s
    4        120  absent  absent      120  0.00 s
    5        120  absent  absent      120  0.00 s
    2 again  120  absent  absent  skipped
    3 again  120  absent  absent  skipped
    4 again  120  absent  absent  skipped
    5 again  120  absent  absent  skipped
    6        120  absent  absent      120  0.00 s
    7        120  absent  absent      120  0.00 s
    8        120  absent  absent      120  0.00 s
    9        120  absent  absent      120  0.00 s
    10       120  absent  absent      120  0.00 s
      apart: the time from the first player to finish the bar to the last
      <: they would drift apart here, and the worst passage is 1
      skipped: the player didn't take the repeat
      absent: none of the player's takes has the bar

    player  median tempo  timed bars  poor bars  alignment cost
    v1               120          14          0           18430
    v2              none           0          0               0
    va              none           0          0               0
    vc               120          10          0           33017

    take     player  timed bars  used  poor bars  alignment cost
    v1.csv   v1              14    14          0           18430
    mon.csv  vc              12     1          0           21321
    tue.csv  vc               9     9          0           11696

    Worth discussing
    *  The repeat of bars 2 to 5 is taken by v1, and skipped by vc.
    1. In bar 1, v1 would get 0.40 s ahead of vc.
       Tempos: v1 120, vc 100

    """
  expect run_tool(written, recordings, "--takes v1 all v1.csv vc all mon.csv vc 2-10 tue.csv")
    == CommandResult { stdout: expected }
}

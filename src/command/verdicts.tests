// Which bars the command gives a tempo, and what it says of the others.
import server/scenarios { CommandResult }
import /src/main { in_parts, run_tool }
import /src/tunes { at_tempo, in_unison, melody, shaped, wrong_chord }

test "a bar that's mostly wrong chords is poor, and one that's mostly noise isn't" with scenarios {
  middles = [wrong_chord, "~", "x", "x"]
  recordings = middles.map(middle => {
    bar = shaped(melody(4, 4), "x:0.2 {middle}:0.6 x:0.2")
    tunes.played(melody(1, 3) + bar + melody(5, 8), 10, 50)
  })

  expected = """
    Tempo in beats a minute
    bar    v1   v2   va   vc   apart
    1     120  120  120  120  0.00 s
    2     120  120  120  120  0.00 s
    3     120  120  120  120  0.00 s
    4    poor  120  120  120  0.00 s
    5     120  120  120  120  0.00 s
    6     120  120  120  120  0.00 s
    7     120  120  120  120  0.00 s
    8     120  120  120  120  0.00 s
      apart: the time from the first player to finish the bar to the last
      poor: the recording doesn't match the score

    player  median tempo  timed bars  poor bars  alignment cost
    v1               120           7          1           23450
    v2               120           8          0           21686
    va               120           8          0           20990
    vc               120           8          0           20990

    The players stay together in the bars that could be compared.

    """
  expect run_tool(in_unison(melody(1, 8)), in_parts(recordings))
    == CommandResult { stdout: expected }
}

test "a wrong note doesn't give the bar before it a false tempo" with scenarios {
  (opening, ending) = ("G F E D:0.5 E:0.5", "A:2 G:2 | A:0.5 G:0.5 E D B | C D E F | G A B C")
  recordings =
    ["E", "A", "A", "A"].map(note => tunes.played("{opening} D:2 {note}:2 {ending}", 20, 25))
  expected = """
    Tempo in beats a minute
    bar    v1   v2   va   vc   apart
    1    held  120  120  120  0.00 s
    2    poor  120  120  120  0.00 s
    3     120  120  120  120  0.00 s
    4     120  120  120  120  0.00 s
    5     120  120  120  120  0.00 s
    6     120  120  120  120  0.00 s
      apart: the time from the first player to finish the bar to the last
      held: too few changes of pitch were heard to time the bar
      poor: the recording doesn't match the score

    player  median tempo  timed bars  poor bars  alignment cost
    v1               120           4          1           34140
    v2               120           6          0           31230
    va               120           6          0           31230
    vc               120           6          0           31230

    The players stay together in the bars that could be compared.

    """
  expect run_tool(in_unison("{opening} | D:2 A:2 | {ending}"), in_parts(recordings))
    == CommandResult { stdout: expected }
}

test "a page turn, a note that's tried first and stops in two bars running are stops"
    with scenarios {
  written = in_unison(melody(1, 8))
  turn = melody(1, 4) + "r:3" + melody(5, 8)
  tried = "D r:2.4" + melody(1, 8)
  twice = melody(1, 4) + "D C r:6 Eb F | E F r:6 D Eb" + melody(7, 8)
  expected = """
    Tempo in beats a minute
    bar    v1    v2    va   vc   apart
    1     120  stop   120  120  0.00 s
    2     120   120   120  120  0.00 s
    3     120   120   120  120  0.00 s
    4    stop   120   120  120  0.00 s
    5     120   120  stop  120  0.00 s
    6     120   120  stop  120  0.00 s
    7     120   120   120  120  0.00 s
    8     120   120   120  120  0.00 s
      apart: the time from the first player to finish the bar to the last
      stop: the player seems to have stopped

    player  median tempo  timed bars  poor bars  alignment cost
    v1               120           7          0           12145
    v2               120           7          0           12186
    va               120           6          0           16330
    vc               120           8          0           10750

    The players stay together in the bars that could be compared.

    """
  expect run_tool(
    written,
    in_parts([turn, tried, twice, melody(1, 8)].map(each => tunes.played(each))),
  ) == CommandResult { stdout: expected }
}

test "a breath, a broad bar and slow plucked notes keep their tempos" with scenarios {
  written = in_unison(melody(1, 8))
  breath = melody(1, 2) + "r:1.6" + melody(3, 8)
  broad = melody(1, 5) + at_tempo(75.0, melody(6, 6)) + melody(7, 8)
  plucked = shaped(melody(1, 8), "x:0.6 r:2.4")
  expected = """
    Tempo in beats a minute
    bar   v1   v2   va  vc   apart
    1    120  120  120  40  4.00 s  < 1
    2     86  120  120  40  4.00 s  < 1
    3    120  120  120  40  4.00 s  < 1
    4    120  120  120  40  4.00 s  < 1
    5    120  120  120  40  4.00 s  < 1
    6    120   75  120  40  4.00 s  < 1
    7    120  120  120  40  4.00 s  < 1
    8    120  120  120  40  4.00 s  < 1
      apart: the time from the first player to finish the bar to the last
      <: they would drift apart here, and the worst passage is 1

    player  median tempo  timed bars  poor bars  alignment cost
    v1               120           8          0           11494
    v2               120           8          0           11518
    va               120           8          0           10750
    vc                40           8          0           41862

    Worth discussing
    1. In bars 1 to 8, va would get 32.00 s ahead of vc.
       Tempos: v1 114, v2 112, va 120, vc 40

    """
  expect run_tool(
    written,
    in_parts([breath, broad, melody(1, 8), plucked].map(each => tunes.played(each))),
  ) == CommandResult { stdout: expected }
}

test "a double stop after a rest begins where its new note does" with scenarios {
  (opening, ending) = ("C D E F | E F D r", "C E G | C D E F")
  recordings = ["D:0.04 D+B:0.96", "D+B", "D+B", "D+B"].map(chord => {
    tunes.played("{opening} {chord} {ending}", 25, 20, has_harmonics: true)
  })

  expected = """
    Tempo in beats a minute
    bar   v1   v2   va   vc   apart
    1    120  120  120  120  0.00 s
    2    119  120  120  120  0.02 s
    3    121  120  120  120  0.02 s
    4    120  120  120  120  0.00 s
      apart: the time from the first player to finish the bar to the last

    player  median tempo  timed bars  poor bars  alignment cost
    v1               120           4          0            4101
    v2               120           4          0            3985
    va               120           4          0            3985
    vc               120           4          0            3985

    The players stay together in the bars that could be compared.

    """
  expect run_tool(in_unison("{opening} | D+B {ending}"), in_parts(recordings))
    == CommandResult { stdout: expected }
}

// Which players the command says would drift apart, and which it can't compare.
import random
import server/scenarios { CommandResult }
import /src/main { expect_with_and_without_cues, four_files, in_parts, run_tool }
import /src/tunes { at_tempo, in_unison, melody }

// The second violin is 3% faster than the others for twenty bars.
fn with_brisk_second() -> List<Text> {
  [100, 97, 100, 100].map(ms => tunes.played(melody(1, 20), step_ms: ms))
}

test "players who are 3% apart throughout would drift" with scenarios {
  written = in_unison(melody(1, 20))
  expected = """
    Tempo in beats a minute
    bar   v1   v2   va   vc   apart
    1    120  124  120  120  0.06 s
    2    120  124  120  120  0.06 s
    3    120  124  120  120  0.06 s
    4    120  124  120  120  0.06 s
    5    120  124  120  120  0.06 s
    6    120  124  120  120  0.06 s
    7    120  124  120  120  0.06 s
    8    120  124  120  120  0.06 s
    9    120  124  120  120  0.06 s
    10   120  124  120  120  0.06 s
    11   120  124  120  120  0.06 s
    12   120  124  120  120  0.06 s
    13   120  124  120  120  0.06 s
    14   120  124  120  120  0.06 s
    15   120  124  120  120  0.06 s
    16   120  124  120  120  0.06 s
    17   120  124  120  120  0.06 s
    18   120  124  120  120  0.06 s
    19   120  124  120  120  0.06 s
    20   120  124  120  120  0.06 s
      apart: the time from the first player to finish the bar to the last

    player  median tempo  timed bars  poor bars  alignment cost
    v1               120          20          0           26110
    v2               124          20          0           26110
    va               120          20          0           26110
    vc               120          20          0           26110

    Worth discussing
    *  Over the 20 bars that could be compared, v2 would get 1.20 s ahead of v1.

    """
  expect run_tool(written, in_parts(with_brisk_second())) == CommandResult { stdout: expected }
  expect run_tool(written, in_parts(with_brisk_second()), "{four_files} --passages 0")
    == CommandResult { stdout: expected }
}

test "players who are 3% apart throughout stay together with --same-pace" with scenarios {
  written = in_unison(melody(1, 20))
  expected = """
    Tempo in beats a minute, after bringing everyone to one basic tempo
    bar   v1   v2   va   vc   apart
    1    121  121  121  121  0.00 s
    2    121  121  121  121  0.00 s
    3    121  121  121  121  0.00 s
    4    121  121  121  121  0.00 s
    5    121  121  121  121  0.00 s
    6    121  121  121  121  0.00 s
    7    121  121  121  121  0.00 s
    8    121  121  121  121  0.00 s
    9    121  121  121  121  0.00 s
    10   121  121  121  121  0.00 s
    11   121  121  121  121  0.00 s
    12   121  121  121  121  0.00 s
    13   121  121  121  121  0.00 s
    14   121  121  121  121  0.00 s
    15   121  121  121  121  0.00 s
    16   121  121  121  121  0.00 s
    17   121  121  121  121  0.00 s
    18   121  121  121  121  0.00 s
    19   121  121  121  121  0.00 s
    20   121  121  121  121  0.00 s
      apart: the time from the first player to finish the bar to the last

    player  median tempo  timed bars  poor bars  alignment cost
    v1               121          20          0           26110
    v2               121          20          0           26110
    va               121          20          0           26110
    vc               121          20          0           26110

    The players stay together in the bars that could be compared.

    """
  expect run_tool(written, in_parts(with_brisk_second()), "{four_files} --same-pace")
    == CommandResult { stdout: expected }
}

test "the widest drift is given after the repeats and before the passages" with scenarios {
  written = in_unison(melody(1, 20), "repeat 1 2")
  steady = tunes.played(melody(1, 2) + melody(1, 20))
  drags =
    tunes.played(melody(1, 2) + melody(1, 9) + at_tempo(100.0, melody(10, 10)) + melody(11, 20))
  expected = """
    Tempo in beats a minute
    bar       v1       v2   va   vc   apart
    1        120      124  120  120  0.06 s
    2        120      124  120  120  0.06 s
    1 again  120  skipped  120  120  0.00 s
    2 again  120  skipped  120  120  0.00 s
    3        120      124  120  120  0.06 s
    4        120      124  120  120  0.06 s
    5        120      124  120  120  0.06 s
    6        120      124  120  120  0.06 s
    7        120      124  120  120  0.06 s
    8        120      124  120  120  0.06 s
    9        120      124  120  120  0.06 s
    10       120      124  100  120  0.46 s  < 1
    11       120      124  120  120  0.06 s
    12       120      124  120  120  0.06 s
    13       120      124  120  120  0.06 s
    14       120      124  120  120  0.06 s
    15       120      124  120  120  0.06 s
    16       120      124  120  120  0.06 s
    17       120      124  120  120  0.06 s
    18       120      124  120  120  0.06 s
    19       120      124  120  120  0.06 s
    20       120      124  120  120  0.06 s
      apart: the time from the first player to finish the bar to the last
      <: they would drift apart here, and the worst passage is 1
      skipped: the player didn't take the repeat

    player  median tempo  timed bars  poor bars  alignment cost
    v1               120          22          0           28670
    v2               124          20          0           26110
    va               120          22          0           28926
    vc               120          22          0           28670

    Worth discussing
    *  The repeat of bars 1 to 2 is taken by v1, va, vc, and skipped by v2.
    *  Over the 20 bars that could be compared, v2 would get 1.60 s ahead of va.
    1. In bar 10, v2 would get 0.46 s ahead of va.
       Tempos: v1 120, v2 124, va 100, vc 120

    """
  expect run_tool(written, in_parts([
    steady,
    tunes.played(melody(1, 20), step_ms: 97),
    drags,
    steady,
  ])) == CommandResult { stdout: expected }
}

test "players who share a fermata and a ritardando stay together" with scenarios {
  (upper, cello) =
    ("C D E F | G A B C | D E F G | A G F E", "C G E C | E F D G | G C D E | F G A C")
  written = tunes.quartet(List.filled(3, "{upper} | D E F G") + ["{cello} | G:2 C:2"])
  upper_played = tunes.played("C D E F | G A B C:3 | D E F G | A G F E | D E:1.4 F:2.6 G:3")
  cello_played = tunes.played("C G E C | E F D G:3 | G C D E | F G A C | G:2.4 C:5.6")
  expected = """
    Tempo in beats a minute
    bar   v1   v2   va   vc   apart
    1    120  120  120  120  0.00 s
    2     80   80   80  120  0.00 s
    3    120  120  120  120  0.00 s
    4    120  120  120  120  0.00 s
    5     72   72   72  100  0.00 s
      apart: the time from the first player to finish the bar to the last

    player  median tempo  timed bars  poor bars  alignment cost
    v1               120           5          0            8830
    v2               120           5          0            8830
    va               120           5          0            8830
    vc               120           5          0            8830

    The players stay together in the bars that could be compared.

    """
  expect run_tool(written, in_parts(List.filled(3, upper_played) + [cello_played]))
    == CommandResult { stdout: expected }
}

test "players who change pitch together never drift, however they bend the time" (seed: Int)
    with scenarios {
  // How many tenths of a beat each of the piece's eighths is played for, by everyone.
  var rng = random.new(seed)
  tenths = List.filled_by(12 * 8, _ => if rng.chance(0.1) { 5 + rng.below(20) } else { 5 })

  var parts = List<Text>(), played = List<Text>()
  for _ in 0..4 {
    part = tunes.joined(tunes.drawn(edit rng, 12, tunes.Style { rests: 0.1, repeats: 0.2 }))
    var bent = tunes.notes(part), eighth = 0
    for edit note in bent {
      end = eighth + ((2.0 * note.beats).to_int() else panic("it's whole eighths"))
      note.beats = F64(tenths[eighth..end].sum()) / 10.0
      eighth = end
    }

    parts.push(part)
    played.push(tunes.played(tunes.text_of(bent), 10, 50))
  }

  output = run_tool(tunes.quartet(parts), in_parts(played)).stdout
  expect output.ends_with("\nThe players stay together in the bars that could be compared.\n")
  expect output.count(" s\n") == output.count(" 0.00 s\n")
}

test "a bar that isn't compared ends a passage, and isn't counted over the whole piece"
    with scenarios {
  upper = "C D E F | G A B C | D E F G | A:4 | D E F G | C E D F"
    + " | G B A C | E D C B | A C B D | F E D G | E C A B | C G E D"
  cello = "C G E C | E F D G | E C D E | F G A C | C A B E | F D G E"
    + " | C D F A | G E A F | D G E C | A F B D | G D F E | A D G C"
  written = tunes.quartet([upper, upper, upper, cello])
  recordings = [("v1.csv", tunes.played(upper)), ("vc.csv", tunes.played(cello, 6))]
  expected = """
    Tempo in beats a minute
    bar   v1      v2      va   vc   apart
    1    120  absent  absent  100  0.40 s  < 2
    2    120  absent  absent  100  0.40 s  < 2
    3    120  absent  absent  100  0.40 s  < 2
    4    120  absent  absent  100
    5    120  absent  absent  100  0.40 s  < 1
    6    120  absent  absent  100  0.40 s  < 1
    7    120  absent  absent  100  0.40 s  < 1
    8    120  absent  absent  100  0.40 s  < 1
    9    120  absent  absent  100  0.40 s  < 1
    10   120  absent  absent  100  0.40 s  < 1
    11   120  absent  absent  100  0.40 s  < 1
    12   120  absent  absent  100  0.40 s  < 1
      apart: the time from the first player to finish the bar to the last
      <: they would drift apart here, and the worst passage is 1
      absent: none of the player's takes has the bar

    player  median tempo  timed bars  poor bars  alignment cost
    v1               120          12          0           15870
    v2              none           0          0               0
    va              none           0          0               0
    vc               100          12          0           18942

    take    player  timed bars  used  poor bars  alignment cost
    v1.csv  v1              12    12          0           15870
    vc.csv  vc              12    12          0           18942

    Worth discussing
    *  Over the 11 bars that could be compared, v1 would get 4.40 s ahead of vc.
    1. In bars 5 to 12, v1 would get 3.20 s ahead of vc.
       Tempos: v1 120, vc 100
       Hear v1 in v1.csv from 0:08.5 to 0:24.0
       Hear vc in vc.csv from 0:10.7 to 0:28.7
    2. In bars 1 to 3, v1 would get 1.20 s ahead of vc.
       Tempos: v1 120, vc 100
       Hear v1 in v1.csv from 0:00.5 to 0:06.5
       Hear vc in vc.csv from 0:00.5 to 0:07.7

    """
  expect_with_and_without_cues(written, recordings, "--takes v1 all v1.csv vc all vc.csv", expected)
}

test "players whose changes of pitch never meet aren't said to stay together" with scenarios {
  (upper, cello) = ("C:2 D:2 | E:4", "r G:2 A | A:4")
  recordings = [("v1", tunes.played(upper)), ("vc", tunes.played(cello))]
  output =
    run_tool(tunes.quartet([upper, upper, upper, cello]), recordings, "--takes v1 all v1 vc all vc")
  expect output.stdout.contains("\n1     120  absent  absent   120\n")
  expect output.stdout.ends_with(
    "\nNo two players share enough changes of pitch in a bar, so there's nothing to compare.\n"
  )
}

test "two tempos in a bar aren't compared if their changes of pitch never meet" with scenarios {
  parts: List<Text> = ["C:2 D:2 | D:4", "r F:2 B | B:4", "E:4 | E:4", "r:4 | r:2 F#:2"]
  expected = """
    Tempo in beats a minute
    bar    v1    v2    va    vc  apart
    1     120   120  held  rest
    2    held  held  held  rest
      apart: the time from the first player to finish the bar to the last
      rest: half of the bar or more is rest
      held: too few changes of pitch were heard to time the bar

    player  median tempo  timed bars  poor bars  alignment cost
    v1               120           1          0            3070
    v2               120           1          0            3005
    va              none           0          0            3070
    vc              none           0          0            2680

    No two players share enough changes of pitch in a bar, so there's nothing to compare.

    """
  expect run_tool(tunes.quartet(parts), in_parts(parts.map(part => tunes.played(part))))
    == CommandResult { stdout: expected }
}

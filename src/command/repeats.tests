// Who the command says takes a repeat, and who skips it.
import server/scenarios { CommandResult }
import /src/main { in_parts, run_tool }
import /src/tunes { in_unison, melody, shaped }

// These bars of the melody in eighth notes, so that each has two beats.
fn in_eighths(first: Size, last: Size) -> Text { shaped(melody(first, last), "x:0.5") }

fn at_60(tune: Str) -> Text { tunes.played(tune, 20, 50) }

test "a player who goes back a bar inside a skipped repeat isn't said to take it" with scenarios {
  written = in_unison(in_eighths(1, 7), "repeat 1 4", meter: 2.0)
  retries = at_60(in_eighths(1, 3) + in_eighths(3, 7))
  (repeats, skips) = (at_60(in_eighths(1, 4) + in_eighths(1, 7)), at_60(in_eighths(1, 7)))
  expected = """
    Tempo in beats a minute
    bar        v1  v2       va  vc   apart
    1          60  60       60  60  0.00 s
    2          60  60       60  60  0.00 s
    3        poor  60       60  60  0.00 s
    4        poor  60       60  60  0.00 s
    1 again  poor  60  skipped  60  0.00 s
    2 again  poor  60  skipped  60  0.00 s
    3 again  poor  60  skipped  60  0.00 s
    4 again    60  60  skipped  60  0.00 s
    5          60  60       60  60  0.00 s
    6          60  60       60  60  0.00 s
    7          60  60       60  60  0.00 s
      apart: the time from the first player to finish the bar to the last
      skipped: the player didn't take the repeat
      poor: the recording doesn't match the score

    player  median tempo  timed bars  poor bars  alignment cost
    v1                60           6          5           24134
    v2                60          11          0           28670
    va                60           7          0           18430
    vc                60          11          0           28670

    Worth discussing
    *  The repeat of bars 1 to 4 is taken by v2, vc, and skipped by va.

    """
  expect run_tool(written, in_parts([retries, repeats, skips, repeats]))
    == CommandResult { stdout: expected }
}

test "a late start isn't a skipped repeat, and a drone isn't a taken one" with scenarios {
  (upper, cello) = (in_eighths(1, 7), "A:2 | ".repeat(4) + in_eighths(5, 7))
  written = tunes.quartet([upper, upper, upper, cello], "repeat 1 4", meter: 2.0)
  recordings = [
    at_60(in_eighths(1, 4) + upper),
    at_60(upper),
    at_60(in_eighths(5, 7)),
    at_60("A:8" + in_eighths(5, 7)),
  ]

  expected = """
    Tempo in beats a minute
    bar      v1       v2       va    vc   apart
    1        60       60     poor  held  0.00 s
    2        60       60     poor  held  0.00 s
    3        60       60     poor  held  0.00 s
    4        60       60     poor  held  0.00 s
    1 again  60  skipped  unclear  held
    2 again  60  skipped  unclear  held
    3 again  60  skipped  unclear  held
    4 again  60  skipped  unclear  held
    5        60       60       60    60  0.00 s
    6        60       60       60    60  0.00 s
    7        60       60       60    60  0.00 s
      apart: the time from the first player to finish the bar to the last
      skipped: the player didn't take the repeat
      unclear: the recording doesn't show whether the player took the repeat
      held: too few changes of pitch were heard to time the bar
      poor: the recording doesn't match the score

    player  median tempo  timed bars  poor bars  alignment cost
    v1                60          11          0           28670
    v2                60           7          0           18430
    va                60           3          4           10948
    vc                60           3          0           18430
    Little of va's recording matches. Are the files in the order of the parts?

    Worth discussing
    *  The repeat of bars 1 to 4 is taken by v1, and skipped by v2.

    """
  expect run_tool(written, in_parts(recordings)) == CommandResult { stdout: expected }
}

// At 60, the first violin plays `once` and then the ending. The others play `twice` two times
// first.
fn skipping_and_taking(once: Str, twice: Str, ending: Str) -> List<Text> {
  [tunes.played("{once} {ending}", 40, 25)]
    + List.filled(3, tunes.played("{twice} {twice} {ending}", 40, 25))
}

test "in staccato, a repeat may be skipped or taken" with scenarios {
  written = in_unison("C D E F | G E A B | D E F G | B C D:2 | E F G A | B A G F", "repeat 1 4")
  [opening, ending] = ["CDEFGEABDEFGBC", "EFGABAGF"].map(letters => {
    letters.char_list().map(letter => "{letter}:0.5 r:0.5").join(" ")
  }) else panic("there are two")

  expected = """
    Tempo in beats a minute
    bar           v1  v2  va  vc   apart
    1             60  60  60  60  0.00 s
    2             60  60  60  60  0.00 s
    3             60  60  60  60  0.00 s
    4             60  60  60  60  0.00 s
    1 again  skipped  60  60  60  0.00 s
    2 again  skipped  60  60  60  0.00 s
    3 again  skipped  60  60  60  0.00 s
    4 again  skipped  60  60  60  0.00 s
    5             60  60  60  60  0.00 s
    6             60  60  60  60  0.00 s
      apart: the time from the first player to finish the bar to the last
      skipped: the player didn't take the repeat

    player  median tempo  timed bars  poor bars  alignment cost
    v1                60           6          0           40669
    v2                60          10          0           67615
    va                60          10          0           67615
    vc                60          10          0           67615

    Worth discussing
    *  The repeat of bars 1 to 4 is taken by v2, va, vc, and skipped by v1.

    """
  expect run_tool(written, in_parts(skipping_and_taking("{opening} D:2", "{opening} D:2", ending)))
    == CommandResult { stdout: expected }
}

test "a repeat is skipped by a player who lets go of its last note early" with scenarios {
  (opening, ending) = ("C D E F | G E A r | B C", "E F G A | B A G F")
  written = in_unison("{opening} D:2 | {ending}", "repeat 1 3")
  expected = """
    Tempo in beats a minute
    bar           v1  v2  va  vc   apart
    1             60  60  60  60  0.00 s
    2             60  60  60  60  0.00 s
    3             60  60  60  60  0.00 s
    1 again  skipped  60  60  60  0.00 s
    2 again  skipped  60  60  60  0.00 s
    3 again  skipped  60  60  60  0.00 s
    4             60  60  60  60  0.00 s
    5             60  60  60  60  0.00 s
      apart: the time from the first player to finish the bar to the last
      skipped: the player didn't take the repeat

    player  median tempo  timed bars  poor bars  alignment cost
    v1                60           5          0           45742
    v2                60           8          0           77616
    va                60           8          0           77616
    vc                60           8          0           77616

    Worth discussing
    *  The repeat of bars 1 to 3 is taken by v2, va, vc, and skipped by v1.

    """
  recordings = skipping_and_taking("{opening} D:0.5 r:1.5", "{opening} D:2", ending)
  expect run_tool(written, in_parts(recordings)) == CommandResult { stdout: expected }
}

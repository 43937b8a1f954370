# Where Our Tempos Differ

`tempos` is for a string quartet whose members practice apart and swap recordings. It lines up each
recording with the score, prints everyone's tempo in each bar, and lists the passages in which they
would have drifted apart, so that they know what to talk about before they meet.

It doesn't read audio. You give it the score as a list of notes, and each recording as a table of how
strong the twelve pitch classes are over time, which audio tools call a chromagram.

The alignment is proved to be the cheapest, and a bar that's a written rest or a poor match is proved
to get no tempo. That the tempos are right is only tested, and only on simulated players. "What's
proved, and what isn't" has the details.

## Try it
These commands build the tool, make up four players' recordings of a minuet, and compare them. The
score comes first, and then the recordings, in the order of the score's parts.

    stet build -o tmp/tempos
    stet build demo/record.stet -o tmp/record
    tmp/record tmp/demo
    tmp/tempos demo/minuet.score tmp/demo/violin1.csv tmp/demo/violin2.csv tmp/demo/viola.csv tmp/demo/cello.csv --listen

It prints this, where `...` stands for lines that are left out here:

    Tempo in beats a minute
    bar      violin1  violin2  viola    cello   apart
    ...
    5            107      107   poor      106  0.03 s
    ...
    1 again      107      107    107  skipped  0.01 s
    ...
    9            126      107   rest      106  0.28 s  < 1
    ...

    Worth discussing
    *  The repeat of bars 1 to 8a is taken by violin1, violin2, viola, and skipped by cello.
    *  Over the 23 bars that could be compared, violin1 would get 1.50 s ahead of violin2.
    1. In bars 9 to 12, violin1 would get 1.07 s ahead of cello.
       Tempos: violin1 126, violin2 108, cello 106
       Hear violin1 in tmp/demo/violin1.csv from 0:27.6 to 0:33.4
       Hear cello in tmp/demo/cello.csv from 0:14.6 to 0:21.4
    2. In bars 14 to 15, violin1 would get 0.53 s ahead of violin2.
       Tempos: violin1 107, violin2 93, viola 107, cello 107
       Hear violin1 in tmp/demo/violin1.csv from 0:35.0 to 0:38.4
       Hear violin2 in tmp/demo/violin2.csv from 0:36.0 to 0:39.9

The table has a line for each time through a bar, so `1 again` is bar 1 in the repeat. `apart` says how
far that bar alone would part the players, and `< 1` marks the bars of the worst passage. A bar that
gets no tempo has a word that says why:

| Word | What it means |
|-|-|
| `rest` | Half of the bar or more is rest in this part. |
| `poor` | The recording doesn't match the score here. |
| `held` | Too few changes of pitch were heard to time the bar. |
| `stop` | The player seems to have stopped, as for a page turn. |
| `skipped` | The player didn't take the repeat, and so left out its first ending too. |
| `unclear` | The recording doesn't show whether the player took the repeat. |
| `absent` | None of the player's takes has the bar. |

"Worth discussing" gives the repeats that the players disagree on, then the two who would part the
furthest over the whole piece, and then the passages, worst first.

There are four options:
- `--listen` says where in the recordings to hear each passage.
- `--passages N` describes N passages, in place of five.
- `--same-pace` first brings everyone to one basic tempo, so that someone who's just faster throughout
  doesn't hide the other differences.
- `--takes` accepts recordings that have only some of the bars. It has its own section below.

The exit code is 1 for a mistake in a file, 2 for a wrong option or a file that can't be read, and 3 if
output was lost.

## The files
The score and the recordings are text files, in which a line that begins with # is a comment.

**The score** names its parts and bars before the lines that use them. Tempos count its beats.

    parts violin1 violin2 viola cello
    # Bars 1 to 7 have three beats each. A single bar may have any name without a dash.
    bars 1-7 3
    bars 8a 3
    bars 8b 3
    # Bars 1 to 8a are repeated. `ending` is optional, and says where the first ending begins.
    repeat 1 8a ending 8a
    # A note is PART BAR BEAT LENGTH PITCH. Beats count from 1, and a rest is a gap between notes.
    violin1 1 1 1.5 F#4
    cello 2 4/3 1/3 C2 G2

A pitch is a name or a MIDI number, and several make a chord. A note may last beyond its bar.

**A recording** has a line for each frame: its time in seconds, and the strengths of C, C# and so on
up to B, on any scale. Commas or spaces separate them. A header may put the pitch classes in
another order, after the time. Twenty frames a second or more is best.

    time,C,C#,D,Eb,E,F,F#,G,Ab,A,Bb,B
    0.025,0.02,0.01,0.3,0,0.01,0,0.02,0.9,0.01,0,0.01,0.08

## Takes of parts of the piece
With `--takes`, recordings come in groups of part, bars and file, oldest first. A part may have any
number of takes, or none. Here the cello has sent only the second half, and the first violin has
redone its end:

    tmp/tempos demo/minuet.score --takes violin1 all tmp/demo/violin1.csv cello 9-16 tmp/demo/ending.csv violin1 11-16 tmp/demo/calmer.csv

These are some of the lines that it prints:

    bar      violin1  violin2   viola   cello   apart
    8b           109   absent  absent  absent
    10           126   absent    rest     106  0.28 s  < 1
    11           107   absent  absent     106  0.03 s

    take                  player   timed bars  used  poor bars  alignment cost
    tmp/demo/violin1.csv  violin1          23    18          0           29769
    tmp/demo/ending.csv   cello             7     7          0           13844
    tmp/demo/calmer.csv   violin1           5     5          0           12568

The bars are `all` or FIRST-LAST, each as the table labels it. So `"5-7 again"` runs from the first
time through into the second, and one bar is `5-5`. An incomplete group, an unknown part or label, or
bars that run backward exit with 2.

Each take is judged alone, as if the piece had only its bars. In each line of the table a player's
latest take counts, except that `held`, `poor`, `stop` and `unclear` don't replace a tempo. A bar that
none of their takes has says `absent`, unless they rest in it, and one that's outside everyone's takes
is left out. `used` is how many of a take's tempos are in the column. A take with more poor bars than
timed ones gets a warning.

`--listen` points to the takes that the table's tempos came from. If a player's tempos in a passage
are from several, each run of bars from one take gets a line, in the order of the bars. So a take
whose middle was redone is named twice, before and after the newer one.

**If a take begins with an upbeat,** name it from the bar that the upbeat is in: `12-16` for one that
leads into bar 13. That bar will usually say `poor` or `rest`, and an earlier take's tempo there
stays. Named `13-16`, the upbeat could make bar 13 look slow, or `poor`. If the upbeat is in the last
bar of a repeat, leave out `again`. The take then only leads out of the repeat, and says nothing
about its second time through.

## How players are compared
A bar's tempo is timed between the player's own changes of pitch, so two who share a fermata can have
different tempos. Two players are therefore also timed between the first and last change of pitch that
they share in the bar, counting the next downbeat. That's scaled to the whole bar, and by any
`--same-pace`. What one *gains* on the other is the smaller of the two differences, or zero if those
disagree on who's ahead. If what they share spans less than half of the bar, they aren't compared
there. `apart` is the largest gain, or is blank if no two are compared.

For each passage, `--listen` names the player who's ahead and then the one who's behind. It gives the
stretch that their bars were timed over, which usually runs from the first downbeat to the one after
the last bar. The times are those of the recording's first column, even with `--same-pace`, and are
rounded outward to a tenth of a second.

NOTES.md has the exact rules for timing a bar, and for stops, repeats and passages.

## Limits
### Tuning before you play
You can leave your tuning at the start of any recording, and it counts as silence. Hold each open string
(C, G, D, A or E) for 1.5 s or more, alone or in a pair. Then let the echo die away, and wait at least a
quarter of a second before you begin. If your part itself begins with long open strings, those are
kept, whichever repeats you take. The tool tells them from tuning by the notes that follow, then by the
rests, and then by their length. There are two limits.

**Tuning and playing can be mistaken for each other.** Your tuning is judged as playing if:
- you use shorter strokes or other pitches, or the room is very noisy;
- there's over a quarter of a second of other sound before or among the strings;
- you tune again after you've begun; or
- your part begins with two notes on the string that you tuned last, and the rest between them can't
  be heard.

An opening of long open strings can be lost as tuning if it has a wrong note, or is very noisy. So can
one with over eight silences, if you paused over 32 times while you tuned.

**Tuning can sound like a repeat.** Say that your part begins with G and D, repeated. If you tune G and
D last, and then skip the repeat, you sound just like someone who took it with a pause, and the report
says that you took it. That happens whenever your last strings are just the pitches that the skipped
repeat would have added, even if one of them was tuned in a pair.

If your part begins on the string that you tuned last, and a repeat near its start has only one pitch
or only rests, the rests and the lengths of the notes have to decide. Your tuning may then pass for
playing, or a first note with a long unwritten pause after it may pass for tuning.

### Timing a bar
- **Pauses.** One that's under a second once the echo has died away, or that adds no more than a
  quarter to a long bar, still reads as a slower tempo. So can stops in three bars running, or in the
  first or last two, since each is measured against the others. A silence that's meant, as after a
  fermata, can't be told from a page turn.
- **Beside a poor bar.** A wrong note can pass for part of the next or previous bar. So a bar that's
  played next to a `poor` one says `held` if its tempo and its neighbors' median differ by a factor of
  over 1.3. Its neighbors are the take's nearest two bars on each side that would otherwise have a
  tempo, and with none it keeps its own. A false tempo within that factor still shows, and a real
  change of tempo beyond it is lost in that bar.
- **Noise.** It's neither right nor wrong, so a bar that's mostly noise gets a tempo if its notes are
  heard. Six pitch classes or more count as noise, and so may a chord that's barely above it. A hum
  on one pitch isn't plain noise: it counts as a note, and can hide a pause or make a bar `poor`.
- **Wrong chords.** One that has much of the written note, or of a note near it, may pass for that
  note. With chords drawn from all twelve pitch classes, about one bar in seven that they covered 60%
  of still got a tempo. Rarely, the alignment puts a chord inside the neighboring bar, and then that's
  the one that's `poor`.
- **Missing frames.** They count as silence, and a note begins at its first frame. So if a dropout
  hides a downbeat, one bar looks slow, or is a `stop`, and the next looks fast.
- **The ends of a take.** Its last bar has no downbeat after it, so it's timed up to its last note, or
  is `held`. A pause in a take of one bar has no neighbors to show it up, and reads as a slower tempo.
- **Other false tempos.** One can come from a drone that's played without its tune, a rest that isn't
  counted out, a count-in on the first note's pitch, a grace note on a downbeat that the score leaves
  out, or a hum. Rarely, a bar that a player leaves silent gets a tempo.
- **A note list that isn't quantized.** If its notes are slightly off their beats, as when they were
  played in on a keyboard, well-played bars can be lost as `held` or `poor`.

### Repeats
- **Slips inside a skipped repeat.** The alignment may then take the repeat, so the table can show
  `poor` bars, and tempos under `again`, in place of `skipped`. Such a player isn't named on either
  side. But one who goes back over more than half of the repeat, such as its only bar, is said to take
  it, and one who takes it with half of its bars poor isn't.
- **Very short notes in a repeat.** If most of its notes sound for only a frame or so for each beat
  that's written, a repeat that was taken can read as skipped. More frames a second put that right.
- **Hundreds of identical repeats.** If they're on open strings and come after tuning, the tool is
  slow. A piece with 600 of them took 12 s.

### Drift
- **Playing that's as steady as a metronome.** At 20 frames a second, every bar can be out in the same
  direction, so two recordings of the same playing can be said to drift apart.
- **Drift that isn't reported.** A holdup on a pitch that's repeated over a bar line is missed. So is a
  lead that builds too slowly to make a passage, and is later made up.
- **A take with coarse frames.** A passage has to stand out from the longest frames among a player's
  takes. So such a take can hide passages, even if none of its tempos are used.
- **"The players stay together"** is only about the bars that could be compared. It can follow a
  recording that matches nowhere, if two others agree, so look for a warning above it.

## Speed
Vector code compares every frame with every moment of the score, and computes every cell of that
table, along diagonals of 32 small tiles (src/diagonals.stet). Moments that have the same sound share
their costs. Totals are kept in 16 bits wherever that's exact, and otherwise in 32. If there's a repeat
to choose, each silence between notes is first cut to three frames, so that it can't pass for one.

A quartet of 45 minutes, at 86 frames a second, makes 16 billion cells. It takes 0.4 seconds and 65
MB on four cores with AVX-512, or 0.7 seconds with only AVX2. Both grow with the square of the
length: four hours, at 100 frames a second, took 7 seconds and 730 MB. Strengths of up to eight
characters, with one comma or space between them, are the quickest to read. A take is only compared
with its own range, so a piece of 40 minutes ran in about a third of the time when cut into takes of
50 bars. Each file adds about 0.1 ms. To time five quartets of 45 minutes:

    stet build bench/quartets.stet -o tmp/quartets
    tmp/quartets tmp/load
    time PROGRAM=tmp/tempos bench/run.sh tmp/load > /dev/null

## What's proved, and what isn't
The recording is cut into *frames* and the score into *moments*, and an *alignment* pairs them up.
The proofs take the score and the strengths as they were read, with silence in place of what's taken
for tuning, and stop before anything is put into words.

**That a tempo is right isn't proved.** Even the cheapest alignment can give a bar frames that were
really a count-in, a silence or the bar beside it. The rules below take a bar's frames, and its tempo, as
they were found. "Limits" says when a well-played bar can be `poor` or get a false tempo.

These are proved for every input:
- **The cost is exact.** The vector code always returns the same integer cost, and the same
  alignment, as the plain version in src/plain.stet. Neither can panic or run forever, though a large
  input may use up the memory.
- **The alignment is the cheapest.** It runs from the start to the end of the recording, and of the
  piece or the take's range, and no other costs less. A recording's cost is that of the very alignment
  that its bars are judged by. If there's a repeat to choose, that holds for the frames that are kept,
  and each of the others stays at the moment before it. That just the middles of silences are left out
  is only tested.
- **Time never runs backward** in an alignment, in the recording or in the score. A recording is only
  accepted if its times rise.
- **The score jumps only at marked repeats.** A jump leaves out just a repeat's first ending and its
  second time through, and only those bars can say `skipped`. A take may jump just if its range has
  those bars, and the one before. That a player who did skip is shown as skipping is only tested.
- **A rest gets no tempo.** A bar says `rest` exactly if the player's written notes leave half of it
  or more empty, with or without `--same-pace`.
- **A poor match gets no tempo,** and only a poor match is called `poor`. A bar matches poorly if over
  a tenth of its notes weren't heard, or over a tenth of its frames with a clear note have a wrong
  one, or over half of its frames are wrong chords, counting those that run on beyond its bar lines.
  It takes little to be heard: one frame is enough, repeated notes count as one, and one note of a
  double stop can pass for both. Telling a wrong chord from noise or an echo is only tested.
  `--same-pace` gives no bar a tempo that it didn't have.
- **Players who change pitch together don't drift.** Take two whose tempos aren't scaled, and who take
  just as long between any two changes of pitch that they share in a bar. Neither gains there, no
  passage of theirs has that bar, and it adds nothing to their gap over the whole piece. Nor is a gain
  ever more than two tempos differ by. That it's otherwise as large as it should be, which bars are
  compared, and finding the changes of pitch are only tested.
- **The passages are the worst ones.** In every bar of a passage, the two players are compared, and
  the one who's ahead is faster, after any scaling by `--same-pace`. The gap is exactly the sum of
  their gains. Each passage meets the rule in NOTES.md, the worst comes first, and none overlap.
  One that meets the rule is only left out if it overlaps one that's at least as bad. The rule allows
  for the length of a frame, and finding that length is only tested.
- **The drift over the whole piece is the widest one.** A pair is found exactly if some pair meets
  the rule in NOTES.md, and it's the one with the largest gap, or the earliest on a tie. Its gap and
  its count of bars cover just the bars in which they're compared. Two whose times are the same in
  all of those, after any scaling by `--same-pace`, are never that pair.
- **A tempo comes from the player's own takes.** Before any scaling, it's just what one of their takes
  gives for that bar, when judged alone against its own part and range. Which take counts in a bar is
  exactly as "Takes of parts of the piece" says.
- **`--listen` points to what the tempos came from.** Each tempo is worked out from one stretch of a
  recording. With `--takes`, that stretch and its file are those of the take that counts.
  `--same-pace` changes neither. A passage is divided just where the take changes, and each piece runs
  from the start of its first bar's stretch to the end of its last's. Rounding cuts nothing off, and
  adds less than a tenth of a second at each end. That a stretch has the first column's times, at the
  right changes of pitch, is only tested.

This is checked on every run:
- The stretch that a bar is timed over doesn't end before it begins, and nor does one that `--listen`
  gives.

These are only tested:
- The quick reader of strengths gives the same times and sounds as the plain one in
  src/recording.stet, whatever pieces the file comes in. The tests call the loop that main does.
  Finding the digits and the point in a field's word is proved, but splitting lines into fields,
  rounding and loudness aren't.
- The score is read correctly, and so are the plain reader's strengths. Each pitch is expected to have
  the right sound.
- Every written note gets its moments. It's proved that each moment has the pitch classes that are
  written there.
- A bar that's played well, and has enough changes of pitch, gets a tempo that's right to about two
  frames a bar. The tests use simulated players. It hasn't been tried on a real quartet's recordings.
  With a long echo, or notes barely above the noise, a few bars in a thousand were 10% out or more.
  Where repeated notes and rests mix, up to three good bars in a hundred were called `poor`.
- The right frames are taken for tuning, so an opening keeps its bars, whichever repeats are skipped.
- Silences are found, the right bars are called `held`, `unclear` or a `stop`, and the right players
  are said to take or skip a repeat.
- `--same-pace` scales the tempos as NOTES.md says.
- A take's part and bars are read correctly, the right mistake is reported, and the table shows the
  right bars.
- A take that only leads out of a repeat leaves the second time through `absent`.
- A take's `used` is right, and so are a player's cost and frame when they have several takes.
- `--listen` gives lines to the right passages and players, writes times and names correctly, names the
  right file without `--takes`, and changes nothing else in the report.
- Each file goes to its own part or take, the takes stay in order, and the report prints the costs,
  verdicts and drifts it's given.
- Outside the alignment, no input causes a panic.

## Finding your way in the code
src/main.stet is the command. It takes the files through these modules of src/, in this order. In the
code, a line of the report's table is a *visit*, which is one time through a bar.

| Job | Modules |
|-|-|
| Read the files and the arguments of `--takes` | `score`, `recording` (plain), `reader` (quick), `groups` |
| Write out the repeats, and cut a part into moments | `route`, `timeline` |
| Take one recording through the next four jobs | `judge` |
| Find where the tuning ends | `tuning`, `open_strings`, `ways` |
| Align the frames with the moments | `shorten`, `align`, `diagonals` |
| Hear how each bar was played | `hearing`, `timing` |
| Judge each bar, alone and then among the others | `verdict`, `neighbors`, `repeats` |
| Lay takes over each other, and apply `--same-pace` | `column`, `pace` |
| Compare the players | `bar_drift`, `passage_drift`, `piece_drift` |
| Put it into words, with `--listen`'s times | `report`, `cues` |

The claims to read are on `judge.judge`, `shorten.align_grid`, `align.align`, `align.cheapest`,
`Route.within`, `column.of_player`, `bar_drift.gain`, `passage_drift.passages`, `piece_drift.widest`,
`cues.of_visits`, and main's `judge_take` and `run`. src/optimum.stet defines the cheapest alignment,
and src/matching.stet defines a poor match.

A module's tests are beside it. Those that run the whole command are in src/main.tests and, by subject,
in src/command/. They share these helpers:
- `run_tool`, in main.tests, runs the command on a simulated machine.
- tunes.tests writes scores and clean recordings from a short notation.
- judging.tests judges one recording.
- made_up.tests makes players from bar times, and grids.tests makes grids to align.

To check a change, run `stet prove --thorough` and then `stet test --thorough --scripts`.

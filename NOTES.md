# Notes

## Open questions
- **Is it tuning, or the first time through?** Someone who tunes G and D, waits, and plays a repeat of
  G and D once sounds just like someone who takes it with a pause. The program says that they took it,
  so that a page turn costs nobody their opening. But if the repeat has only one pitch, the first is
  tuning when the rests, or clearly the length, fit that better.

## Rules that must always hold
Without `--takes`, each player's recording is one take of the whole piece.

1. Each take's alignment is the cheapest over its range, and its cost is exactly the plain version's,
   in integers.
2. Time never runs backward, in my recording or in the score.
3. The score jumps only where a repeat is marked, and then over exactly that repeat.
4. A bar in which I rest gets no tempo, and a take gives none to a bar that it matches poorly.
5. I'm never said to drift over bars where I have no tempo, or from someone who has my tempos. With
   `--same-pace`, those are the scaled tempos.
6. Each of my tempos is just what one of my takes gives alone, before any scaling, and I get none for
   a bar that's in none of them.
7. `--listen` sends me to the playing that my tempos in the table came from, and never to bars that a
   later take replaced. The times are my own recording's, whatever `--same-pace` does to my tempos.
8. `--listen` only adds its own lines to the report.
9. Two players who are heard to change pitch together are never said to drift, unless `--same-pace`
   scales them apart.
10. If I play my part as it's written, my opening keeps its bars, whichever repeats I take or skip.
11. Tuning before I play counts as silence. README.md's limits say what can be told to be tuning.

## Other rules
- In a take that can skip a repeat, a silence of over three frames between two notes is aligned, and
  costed, as three: its first, one of plain silence, and its last. Its bars are judged on all its frames.
- Every cell of the table is computed, even those that can't be on the cheapest path.
- A player rests in a bar if half of it or more is rest.
- A bar is `poor` if more than a tenth of its notes weren't heard, or more than a tenth of its frames
  with a clear note have a wrong one, or more than half of all its frames are wrong chords. Plain
  noise is neither right nor wrong.
- A chord is heard if up to five pitch classes have over half of a frame's sound, and each is over
  half as strong again as any other. It's wrong if it doesn't fit the written note, and that note and
  the last one heard have at most half of the sound. So one that has the written note isn't wrong, if
  that note fits.
- Wrong chords that touch a bar line count in both bars, unless they take the place of a missed note.
- A bar is timed between the first and the last change of pitch that's heard in it, counting the next
  downbeat. If those span less than half of the bar, or fewer than four frames, it's `held`.
- The same pitch after a rest only counts as a change after a whole bar of rest, with half a second
  of silence. So one pitch isn't timed by its rests, and C C C rest, C C C rest is `held`.
- A chord that keeps a pitch from the note before begins where its new ones do, even after a rest,
  unless that's a whole bar. If they aren't heard, it isn't a change of pitch.
- A note begins at its first frame, even if frames are missing before it.
- A bar line beside a poor bar isn't used for timing, and nor is the note after a missed one.
- A bar that's less than half as fast as the nearest timed bars on both sides is a `stop`, and gets no
  tempo. A long fermata counts as one.
- A bar is also a `stop` if no note is heard for an unbroken second or more of the time that it's
  timed over, and it takes over a quarter longer, and at least a second longer, than it would at its
  neighbors' median tempo. Those are the nearest two timed bars on each side, or as many as there are,
  before any is called a stop. With none, it keeps its tempo.
- The rule for a bar beside a `poor` one, in README.md's limits, comes after those for a `stop`. So a
  stop stays one, and isn't a neighbor. A bar of rest comes between two bars, and a skipped one doesn't.
- Any note or chord ends a silence, even a wrong one. It has to be heard in two frames running,
  unless one pitch class has a third of the sound. Plain noise and missing frames have no note, so a
  recorder that's paused for a page turn gives a `stop`.
- Repeated notes count as one. If they go on over a bar line, it's enough to hear them before it.
- A rest may be too short to hear, so no note is wrong in its last frame.
- A player needn't count out rests. A bar that's half rest says `rest` even in a skipped repeat.
- Sound at about a hundredth of a recording's loud level, or less, counts as silence.
- Octaves are ignored, and a note's start and end are rounded to 1/240 of a beat.
- A repeat is played once or twice. Someone who skips it also skips its first ending. Each time
  through is compared separately.
- Repeats can't nest or overlap, so a da capo has to be written out as further bars.
- A player is only said to take a repeat if they have a tempo in its second time through, and
  more than half of the bars that come twice, not counting those that say `rest`, are `poor` neither
  time. Here `absent` and `unclear` count as `poor`.
- They're only said to skip it if they have a tempo in its first time through, and one of the next
  four bars that they play isn't poor. If none follow, the last four count. Otherwise the bars that
  the alignment left out say `unclear`.
- A player whose second time through has both a tempo and `skipped` is named on neither side.
- A passage is up to eight bars running, in each of which two players are compared, and one gains
  over 2% of the other's time. Their gap has to exceed 4% of the time by 0.1 s and a frame of each
  recording. Passages are ranked by how far it exceeds the 4%, and don't overlap. A frame is the
  median step between a recording's times, and a player's is the longest of their takes', used or not.
- Two players also drift if they're compared in over eight bars, and over all of those one gains at
  least a second, and over 2% of the other's time. Only the pair with the largest gap is given, after
  the repeats and before the passages. A tie goes to the earliest part that's ahead, and then the
  earliest that's behind. `--passages` doesn't affect it.
- In those two rules, a player's time is that of their tempos in the table.
- If some bar has two tempos, but no two players are compared in any, the report says that they don't
  share enough changes of pitch, and not that they stay together.
- `--same-pace` matches players in pairs, by their median ratio in the bars that both have a tempo
  in. Pairs with many such bars and a steady ratio come first, and then all meet at their mean pace.
  Drift is then judged on the scaled tempos, so two who seldom play together may be scaled apart,
  and be said to drift though they agreed in those bars.
- Each take is aligned and judged alone, as if the piece had only its range. So `stop` and `unclear`
  look only at its own bars.
- A take can skip a repeat only if its range has all the rows that are left out, and the row before
  them. If it does so having begun after the repeat's first bar, it doesn't count as having those
  rows. They're still in its range, so the table shows them.
- A player's takes are laid over each other from the oldest on. `held`, `poor`, `stop` and `unclear`
  don't replace a tempo, but `skipped` does, and a still later take doesn't bring that tempo back.
  A player's cost is the sum of their takes'.
- `--listen` gives the stretch from the first change of pitch that a run of bars is timed by to the
  last. So it begins after the downbeat if that isn't used, as beside a poor bar, and at the end of a
  take it stops where the last note begins.
- A recording's times are read to the nearest microsecond, before `--listen` rounds them outward.
- In the table of takes and in `--listen`'s lines, a control character in a file's name is shown as
  U+FFFD, so that a name can't add a line.
- An incomplete group is reported first, then a mistake in the score, then the earliest unknown part
  or wrong bars, and then the earliest take whose file has a mistake.
- A score may have 250,000 beats and as many bars. A recording may have 4,000,000 frames, and its
  range as many moments, so that a cost fits in 32 bits.

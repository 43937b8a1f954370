# Notes

## Rules that must always hold
Without `--takes`, each player's recording is one take of the whole piece.

1. Each take's alignment is the cheapest over its range, and its cost is exactly the plain version's,
   in integers.
2. Time never runs backward, in my recording or in the score.
3. The score jumps only where a repeat is marked, and then over exactly that repeat.
4. A bar in which I rest gets no tempo, and a take gives none to a bar that it matches poorly.
5. I'm never said to drift over bars where I have no tempo, or from someone who has my tempos. With
   `--same-pace`, those are the scaled tempos.
6. Each of my tempos is just what one of my takes gives alone, before any scaling, and I get none for
   a bar that's in none of them.
7. `--listen` sends me to the playing that my tempos in the table came from, and never to bars that a
   later take replaced. The times are my own recording's, whatever `--same-pace` does to my tempos.
8. `--listen` only adds its own lines to the report.
9. Two players who are heard to change pitch together are never said to drift, unless `--same-pace`
   scales them apart.
10. If I play my part as it's written, my opening keeps its bars, whichever repeats I take or skip.
11. Tuning before I play counts as silence. README.md's limits say what can be told to be tuning.

## Other rules
SPEC.md and README.md give the rest.

### The files
- Octaves are ignored, and a note's start and end are rounded to 1/240 of a beat. A recording's times
  are read to the nearest microsecond.
- A score may have 250,000 beats and as many bars. A recording may have 4,000,000 frames, and its
  range as many moments, so that a cost fits in 32 bits.
- With `--takes`, an incomplete group is reported first, then a mistake in the score, then the earliest
  unknown part or wrong bars, and then the earliest take whose file has a mistake.
- In the table of takes and in `--listen`'s lines, a control character in a file's name is shown as
  U+FFFD, so that a name can't add a line.

### What's heard
- **Silence** is any time in which no note is heard. That includes plain noise, missing frames, and
  sound at about a hundredth of the recording's loud level or less. Any note or chord ends it, even a
  wrong one, if it's heard in two frames running or one pitch class has a third of the sound. In a take
  that can skip a repeat, a silence of over three frames between two notes is aligned, and costed, as
  three: its first, one of plain silence, and its last. Bars are still judged on all of the frames.
- **Tuning** still counts toward the recording's loud level, so it can slightly change what's too faint
  to hear, and the cost. Where lengths have to tell it from playing, and the take has only one pitch,
  they're measured against 60 beats a minute.
- **Rests** needn't be counted out. One may be too short to hear, so no note is wrong in its last frame.
- **Repeated notes** count as one. If they go on over a bar line, it's enough to hear them before it.
- **A chord** is heard if up to five pitch classes have over half of a frame's sound, and each is over
  half as strong again as any other. It's wrong if it doesn't fit the written note, and that note and
  the last one heard have at most half of the sound. Wrong chords that touch a bar line count in both
  bars, unless they take the place of a missed note.
- **A change of pitch** is where a new pitch class begins. So the same pitch after a rest isn't one,
  and a chord that keeps a pitch from the note before begins where its new ones do, if they're heard.
  The exception to both is a note after a whole bar of rest, with half a second of silence.

### A bar's tempo
- **A bar is timed** between the first and the last change of pitch that's heard in it, counting the
  next downbeat, and that's the stretch that `--listen` gives. A bar line beside a poor bar isn't used,
  and nor is the note after a missed one. If what's left spans less than half of the bar, or fewer than
  four frames, the bar is `held`. So is C C C rest, C C C rest.
- **A bar is a `stop`,** and gets no tempo, in two cases. Its neighbors are the take's nearest two timed
  bars on each side, or as many as there are, before any is called a stop. With none, it keeps its tempo.
  - It's less than half as fast as the nearest one on each side, as with a long fermata.
  - It has an unbroken second or more of silence in the time that it's timed over, and it takes over a
    quarter longer, and at least a second longer, than it would at its neighbors' median tempo.
- **Stops come before** README.md's rule for a bar beside a `poor` one, so there a stop stays one, and
  isn't a neighbor. A bar of rest comes between two bars, and a skipped one doesn't.

### Repeats
- **A repeat is played once or twice,** and each time through is compared separately. Repeats can't
  nest or overlap, so a da capo has to be written out as further bars.
- **Who takes it, and who skips it.** A player whose second time through has both a tempo and `skipped`
  is named on neither side. Otherwise:
  - They take it if they have a tempo in its second time through, and more than half of the bars that
    come twice, not counting those that say `rest`, are `poor` neither time. Here `absent` and `unclear`
    count as `poor`.
  - They skip it if a take leaves it out, has a tempo in its first time through, and isn't poor in one
    of the next four bars that it plays. If none follow, the last four count. Without that, the bars
    that were left out say `unclear`. Either way, a bar that's half rest still says `rest`.

### Takes
- A take that begins after a repeat's first bar, and skips it, doesn't count as having the bars that it
  left out. They're still in its range, so the table shows them.
- `skipped` in a later take replaces a tempo, and a still later take doesn't bring that tempo back.
- A player's cost is the sum of their takes'.

### Drift
In these rules, a player's time is that of their tempos in the table.
- **A passage** is up to eight bars running, in each of which two players are compared, and one gains
  over 2% of the other's time. Their gap has to exceed 4% of the time by 0.1 s and a frame of each
  recording. Passages are ranked by how far it exceeds the 4%, and don't overlap. A frame is the
  median step between a recording's times, and a player's is the longest of their takes', used or not.
- **Over the whole piece,** two players drift if they're compared in over eight bars, and over all of
  those one gains at least a second, and over 2% of the other's time. Only the pair with the largest
  gap is given, after the repeats and before the passages, even with `--passages 0`. A tie goes to the
  earliest part that's ahead, and then the earliest that's behind.
- If some bar has two tempos, but no two players are compared in any, the report says that they don't
  share enough changes of pitch, and not that they stay together.
- **`--same-pace`** matches players in pairs, by their median ratio in the bars that both have a tempo
  in. Pairs with many such bars and a steady ratio come first, and then all meet at their mean pace.
  So two who seldom play together may be scaled apart, and be said to drift though they agreed.

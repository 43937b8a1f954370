# Notes

## Open questions
- **How much rest silences a bar?** SPEC.md says that a bar "in which a player rests" gets no
  tempo. Taken at its strictest, one eighth rest would do, and an accompanying part would hardly
  ever be judged. Here a player rests in a bar when half of it or more is rest.

## Rules that must always hold
1. The alignment is the cheapest one, and its cost is exactly the plain version's, in integers.
2. Time never runs backward, in my recording or in the score.
3. The score jumps only where a repeat is marked, and then over exactly that repeat.
4. A bar in which I rest, or which my recording matches poorly, gets no tempo.
5. I'm never said to drift in a bar where I have no tempo, or from someone who has my tempo.

#!/bin/sh
# Runs the built program on a long movement: 400 bars and 18 minutes, at 100 frames a second.
# BARS makes it longer, as in BARS=1200 for a whole quartet of 45 minutes.
set -eu
bars=${BARS:-400}

# Writes the score and the recordings. Everyone plays at 120, except that the viola plays bars 301 to
# 304 at 150, and the cello doesn't repeat the first 150 bars.
awk -v bars="$bars" '
  function play(part, first, last,    bar, beat) {
    for (bar = first; bar <= last; bar++)
      for (beat = 1; beat <= 4; beat++)
        sound(part, pitch[bar, beat], part == "viola" && bar > 300 && bar <= 304 ? 40 : 50)
  }

  function sound(part, class, count) {
    while (count--) printf "%.2f%s\n", (frame++) / 100, strengths[class] > (part ".csv")
  }

  BEGIN {
    for (class = -1; class < 12; class++)
      for (column = 0; column < 12; column++)
        strengths[class] = strengths[class] (column == class ? ",0.812" : ",0.013")

    print "parts violin1 violin2 viola cello\nbars 1-" bars " 4\nrepeat 1 150" > "score"
    split("violin1 violin2 viola cello", parts)
    seed = 1
    for (p = 1; p <= 4; p++) {
      for (bar = 1; bar <= bars; bar++)
        for (beat = 1; beat <= 4; beat++) {
          seed = seed * 16807 % 2147483647
          pitch[bar, beat] = class = (class + 1 + seed % 11) % 12
          print parts[p], bar, beat, 1, 60 + class > "score"
        }

      frame = 0
      sound(parts[p], -1, 100)
      if (parts[p] != "cello") play(parts[p], 1, 150)
      play(parts[p], 1, bars)
      sound(parts[p], -1, 100)
    }
  }'

"$PROGRAM" score violin1.csv violin2.csv viola.csv cello.csv > out

cat > expected <<'END'
Worth discussing
*  The repeat of bars 1 to 150 is taken by violin1, violin2, viola, and skipped by cello.
1. In bars 301 to 304, viola would get 1.60 s ahead of violin1.
   Tempos: violin1 120, violin2 120, viola 150, cello 120
END
tail -n 4 out | diff expected -

# Every other bar has exactly the tempo that was played.
test "$(grep -cE ' 120 +120 +120 +(120|skipped) +0.00 s$' out)" = $((bars + 150 - 4))

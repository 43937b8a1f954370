#!/bin/sh
# Runs the built program on a long movement: 400 bars and 18 minutes, at 100 frames a second.
# BARS makes it longer, as in BARS=1200 for a whole quartet of 45 minutes.
set -eu
bars=${BARS:-400}

# Writes the score and the recordings. Everyone plays at 120, except that the viola plays bars 301 to
# 304 at 150, and the cello doesn't repeat the first 150 bars.
awk -v bars="$bars" '
  function play(part, first, last,    bar, beat) {
    for (bar = first; bar <= last; bar++)
      for (beat = 1; beat <= 4; beat++)
        sound(pitch[bar, beat], part == "viola" && bar > 300 && bar <= 304 ? 40 : 50)
  }

  # Begins a file, and a take of these bars if there are any.
  function begin(part, name, range) {
    close(file)
    file = name
    frame = 0
    if (range) print part "\n" range "\n" name > "takes"
    sound(-1, 100)
  }

  function sound(class, count) {
    while (count--) printf "%.2f%s\n", (frame++) / 100, strengths[class] > file
  }

  BEGIN {
    for (class = -1; class < 12; class++)
      for (column = 0; column < 12; column++)
        strengths[class] = strengths[class] (column == class ? ",0.812" : ",0.013")

    print "parts violin1 violin2 viola cello\nbars 1-" bars " 4\nrepeat 1 150" > "score"
    split("violin1 violin2 viola cello", parts)
    seed = 1
    for (p = 1; p <= 4; p++) {
      for (bar = 1; bar <= bars; bar++)
        for (beat = 1; beat <= 4; beat++) {
          seed = seed * 16807 % 2147483647
          pitch[bar, beat] = class = (class + 1 + seed % 11) % 12
          print parts[p], bar, beat, 1, 60 + class > "score"
        }

      begin(parts[p], parts[p] ".csv", "")
      if (parts[p] != "cello") play(parts[p], 1, 150)
      play(parts[p], 1, bars)
      sound(-1, 100)

      # The same playing, as a take of the repeat and then one for every three bars.
      begin(parts[p], parts[p] "-1.csv", "1-150 again")
      if (parts[p] != "cello") play(parts[p], 1, 150)
      play(parts[p], 1, 150)
      sound(-1, 100)
      for (first = 151; first <= bars; first += 3) {
        last = first + 2 < bars ? first + 2 : bars
        begin(parts[p], parts[p] "-" first ".csv", first "-" last)
        play(parts[p], first, last)
        sound(-1, 100)
      }
    }
  }'

"$PROGRAM" score violin1.csv violin2.csv viola.csv cello.csv > out

cat > expected <<'END'
Worth discussing
*  The repeat of bars 1 to 150 is taken by violin1, violin2, viola, and skipped by cello.
1. In bars 301 to 304, viola would get 1.60 s ahead of violin1.
   Tempos: violin1 120, violin2 120, viola 150, cello 120
END
tail -n 4 out | diff expected -

# Every other bar has exactly the tempo that was played.
test "$(grep -cE ' 120 +120 +120 +(120|skipped) +0.00 s$' out)" = $((bars + 150 - 4))

# The takes give the same table of bars, and the same passage, which runs from one into the next.
tr '\n' '\0' < takes | xargs -0 -x "$PROGRAM" score --takes > out_of_takes
tail -n 4 out_of_takes | diff expected -
sed '/^$/q' out > table
sed '/^$/q' out_of_takes | diff table -

# --listen only adds its lines. Bar 301 is the 451st that's played, and begins a take of three.
"$PROGRAM" score violin1.csv violin2.csv viola.csv cello.csv --listen > heard
cat out - <<'END' | diff - heard
   Hear viola in viola.csv from 15:01.0 to 15:07.4
   Hear violin1 in violin1.csv from 15:01.0 to 15:09.0
END

tr '\n' '\0' < takes | xargs -0 -x "$PROGRAM" score --listen --takes > heard
cat out_of_takes - <<'END' | diff - heard
   Hear viola in viola-301.csv from 0:01.0 to 0:05.4
   Hear viola in viola-304.csv from 0:01.0 to 0:02.6
   Hear violin1 in violin1-301.csv from 0:01.0 to 0:06.5
   Hear violin1 in violin1-304.csv from 0:01.0 to 0:03.0
END

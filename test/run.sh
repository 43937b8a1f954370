#!/bin/sh
# Tests the output and exit codes of the built program, $PROGRAM. It runs in an empty folder.
set -eu

# Runs a command, saves what it prints in the files out and err, and checks its exit code.
expect_exit() {
  expected_code=$1
  shift
  code=0
  "$@" > out 2> err || code=$?
  if [ "$code" != "$expected_code" ]; then
    echo "$*: expected exit code $expected_code, but got $code: $(cat err)"
    exit 1
  fi
}

expect_text() {
  grep -qF -- "$2" "$1" || { echo "expected '$2' in $1, but got: $(cat "$1")"; exit 1; }
}

# One bar of C, D, E and F, with a frame every tenth of a second.
{
  echo 'parts v1 v2 va vc'
  echo 'bars 1 4'
  for part in v1 v2 va vc; do
    printf '%s 1 %s 1 %s\n' $part 1 C $part 2 D $part 3 E $part 4 F
  done
} > score

# Prints a recording in which each note lasts for this many frames.
play() {
  awk -v frames="$1" 'BEGIN {
    split("-1 0 2 4 5 -1", classes)
    for (frame = 0; frame < 6 * frames; frame++) {
      printf "%.1f", frame / 10
      for (class = 0; class < 12; class++) printf ",%d", class == classes[int(frame / frames) + 1]
      print ""
    }
  }'
}

play 5 > fast
play 6 > slow
expect_exit 0 "$PROGRAM" score fast fast slow fast
expect_text out '1    120  120  100  120'

# A pipe can only be read once, so it's read whole.
cat slow | expect_exit 0 "$PROGRAM" score fast fast /dev/stdin fast
expect_text out '1    120  120  100  120'

# --listen doesn't read it again, and names it as it was given.
cat slow | expect_exit 0 "$PROGRAM" score ./fast fast /dev/stdin fast --listen
expect_text out 'Hear v1 in ./fast from 0:00.5 to 0:02.0'
expect_text out 'Hear va in /dev/stdin from 0:00.6 to 0:02.4'

# A line may be longer than a piece.
{ head -n 9 slow; printf '#%200000s\n' ''; tail -n +10 slow; } > long
expect_exit 0 "$PROGRAM" score fast fast long fast
expect_text out '1    120  120  100  120'

# A mistake in a later piece has its line's number. Bytes that aren't UTF-8 outrank it.
{ play 1000; echo 1; } > late
expect_exit 1 "$PROGRAM" score fast fast late fast
expect_text err 'late:6001: expected a time and twelve strengths'
printf '# \377\n' >> late
expect_exit 2 "$PROGRAM" score fast fast late fast
expect_text err UTF-8

expect_exit 1 "$PROGRAM" score fast fast score fast
expect_text err 'score:1: expected a time and twelve strengths'

expect_exit 2 "$PROGRAM" score fast fast missing fast
expect_text err 'no such file or folder'

expect_exit 0 "$PROGRAM" score --takes v1 all fast va 1-1 slow
expect_text out '1    120  absent  100  absent'

# The earliest take's mistake is the one that's reported, even if a later one's is found first.
{ sleep 1; echo 1; } | expect_exit 1 "$PROGRAM" score --takes v2 all /dev/stdin v1 all missing
expect_text err '/dev/stdin:1: expected a time and twelve strengths'

expect_exit 0 "$PROGRAM" --help
expect_text out usage

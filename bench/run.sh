#!/bin/sh
# Runs $PROGRAM on the five quartets that quartets.stet wrote in the folder $1, one after another.
set -eu
for quartet in "$1"/[1-5]; do
  "$PROGRAM" "$quartet/score" "$quartet/violin1.csv" "$quartet/violin2.csv" "$quartet/viola.csv" \
    "$quartet/cello.csv"
done

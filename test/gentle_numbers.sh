#!/bin/sh
# A gentle puzzle's number has to keep its puzzle too (NOTES.md). This pins the first 100 of each
# ride. If a check below fails, mend the program, and never what's expected.
set -eu

expect_gentle_checksum() {
  for seed in $(seq 100); do "$PROGRAM" --level gentle --ride "$1" --seed "$seed"; done > out
  [ "$(cksum < out)" = "$2" ] || { echo "a gentle $1 ride is now another puzzle"; exit 1; }
}

expect_gentle_checksum short '4240713093 90692'
expect_gentle_checksum regular '2345114057 136092'
expect_gentle_checksum long '4083297155 190592'

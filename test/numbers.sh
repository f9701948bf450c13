#!/bin/sh
# Tomorrow's paper prints today's key from its number, perhaps after an update, so a number has to
# keep its puzzle (NOTES.md). If a check below fails, mend the program, and never what's expected.
. "$(dirname "$0")/helpers.sh"

# expect_checksum LEVEL RIDE FIRST LAST CHECKSUM
# Pins the pages of all the numbers from the first to the last.
expect_checksum() {
  level=$1 ride=$2 first=$3 last=$4 checksum=$5
  for seed in $(seq "$first" "$last"); do
    "$PROGRAM" --level "$level" --ride "$ride" --seed "$seed"
  done > "$level"
  [ "$(cksum < "$level")" = "$checksum" ] ||
    fail "a $level $ride ride, from No. $first to No. $last, is now another puzzle"
}

check_standard_numbers() {
  expect_checksum standard short 1 1 '3158148367 898'
  expect_checksum standard short 20270106 20270106 '3587688744 905'
  expect_checksum standard regular 1 1 '3193118401 1352'
  expect_checksum standard regular 20270106 20270106 '358410013 1359'
  expect_checksum standard long 1 1 '2551934322 1897'
  expect_checksum standard long 20270106 20270106 '3048048305 1904'

  # Many numbers in a row show a change that alters only some puzzles.
  expect_checksum standard short 20270101 20270131 '327546847 28055'
  expect_checksum standard regular 20270101 20270131 '2219618153 42129'
  expect_checksum standard long 20270101 20270110 '2584156018 19040'
}

check_gentle_numbers() {
  expect_checksum gentle short 1 100 '4240713093 90692'
  expect_checksum gentle regular 1 100 '2345114057 136092'
  expect_checksum gentle long 1 100 '4083297155 190592'
}

# The two levels run side by side, which halves the wait.
check_standard_numbers &
standard=$!
trap 'wait' EXIT
check_gentle_numbers
wait "$standard"

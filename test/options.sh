#!/bin/sh
# Tries the options: their defaults, a wrong one and their extremes.
. "$(dirname "$0")/helpers.sh"

lowest=-9223372036854775808
highest=9223372036854775807

expect_exit 0 --seed 1
expect_text out 'No. 1, regular ride, about 20 minutes'

expect_exit 2 --ride forever

for seed in $lowest $highest; do
  expect_exit 0 --ride long --seed $seed
  expect_text out "No. $seed, long ride"
  expect_exit 0 --level gentle --ride long --seed $seed --steps
  expect_text out "No. $seed, gentle, long ride"
  expect_text out 'Solved in ink.'
done

# The largest run has every option, the largest puzzles and the longest numbers.
for level in gentle standard; do
  expect_exit 0 --level $level --ride long --seed $highest --yesterday $lowest --steps \
    --svg p.svg --key k.svg
  [ "$(tail -n 12 out | head -n 1)" = "Yesterday's answer, No. $lowest" ] ||
    fail "a $level page doesn't end with yesterday's answer"
done

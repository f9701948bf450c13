#!/bin/sh
# Runs the owner's examples. What each one prints is compared whole with a file in examples/.
. "$(dirname "$0")/helpers.sh"
examples=$(dirname "$0")/examples

write_old_pictures() {
  rm -rf paper
  mkdir -p paper/keys
  printf 'old puzzle' > paper/p.svg
  printf 'old key' > paper/k.svg
  printf 'older key' > paper/keys/k.svg
}

describe_folder() {
  ls -A paper paper/keys
  cat paper/p.svg paper/k.svg paper/keys/k.svg
}

# expect_example NAME OPTION...
expect_example() {
  name=$1
  shift
  write_old_pictures
  expect_output "$examples/$name" "$@"
}

# expect_example_with_answer NAME YESTERDAY OPTION...
# Also expects the options alone to print the same page, up to the empty line before the answer.
expect_example_with_answer() {
  name=$1 yesterday=$2
  shift 2
  expect_example "$name" "$@" --yesterday "$yesterday"
  sed "/^Yesterday's answer/,\$d" "$examples/$name" | sed '$d' > today
  expect_output today "$@"
}

# expect_saved FILE OPTION...
# Expects the file that the last example saved to be the picture that these options print.
expect_saved() {
  cp "paper/$1" saved
  shift
  expect_output saved "$@"
}

# expect_failure CODE WORDS OPTION...
# Expects a message with these words, nothing printed, and the folder as it was.
expect_failure() {
  exit_code=$1 words=$2
  shift 2
  write_old_pictures
  before=$(describe_folder)
  expect_exit "$exit_code" "$@"
  expect_text err "$words"
  diff /dev/null out || fail "$*: something was printed"
  [ "$(describe_folder)" = "$before" ] || fail "$*: the folder has changed"
}

# Options
expect_example help.txt --help
expect_example regular-20270107.txt --seed 20270107
expect_example short-20270106.txt --level standard --ride short --seed 20270106
expect_failure 2 regular --ride forever --seed 1 --svg p.svg --key k.svg
expect_failure 2 gentle --level easy --seed 1

# Steps in ink
expect_example short-1-steps.txt --ride short --seed 1 --steps
expect_example short-573-steps.txt --ride short --seed 573 --steps
expect_example long-3-steps.txt --level standard --ride long --seed 3 --steps
expect_example gentle-regular-0-steps.txt --level gentle --seed 0 --steps

expect_example regular-20270106-steps.txt --seed 20270106 --steps --svg p.svg --key k.svg
expect_saved p.svg --seed 20270106 --svg /dev/stdout
expect_saved k.svg --seed 20270106 --key /dev/stdout

expect_failure 2 --steps --level gentle --ride short --seed 1 --steps --svg p.svg --key /dev/stdout
expect_failure 1 missing/k.svg \
  --level gentle --ride short --seed 1 --steps --svg p.svg --key missing/k.svg

# Yesterday's answer
expect_example_with_answer short-20270107-yesterday.txt 20270106 --ride short --seed 20270107
expect_example_with_answer short-1-steps-yesterday.txt 999999 --ride short --seed 1 --steps
expect_example_with_answer gentle-short-20270108-steps-yesterday.txt 20270107 \
  --level gentle --ride short --seed 20270108 --steps
expect_example_with_answer gentle-long-20270111-yesterday.txt 20270108 \
  --level gentle --ride long --seed 20270111
expect_example_with_answer short-lowest-yesterday.txt 9223372036854775807 \
  --ride short --seed -9223372036854775808

# A later number is allowed, and so is one whose blocks are the same as today's.
expect_example_with_answer short-20270106-yesterday.txt 20270107 --ride short --seed 20270106
expect_example_with_answer gentle-short-20270107-yesterday.txt 20270106 \
  --level gentle --ride short --seed 20270107

expect_example_with_answer regular-20270101-yesterday.txt 20261231 \
  --seed 20270101 --svg p.svg --key k.svg
expect_example regular-20270101-yesterday.txt --seed 20270101 --yesterday 20261231 --svg p.svg
expect_saved p.svg --seed 20270101 --yesterday 20261231 --svg /dev/stdout

expect_failure 2 --yesterday --ride short --seed 20270111 --yesterday friday --svg p.svg --key k.svg
expect_failure 2 --yesterday --ride short --seed 7 --yesterday 007 --svg p.svg --key k.svg
expect_failure 1 missing/k.svg \
  --ride short --seed 20270107 --yesterday 20270106 --svg p.svg --key missing/k.svg

# Pictures
expect_example short-2.txt --ride short --seed 2 --svg p.svg --key k.svg

expect_example short-20270111.txt --ride short --seed 20270111 --svg p.svg --key k.svg
expect_saved p.svg --ride short --seed 20270111 --svg /dev/stdout
expect_saved k.svg --ride short --seed 20270111 --key /dev/stdout

expect_example short-20270111-key.svg --ride short --seed 20270111 --svg p.svg --key /dev/stdout
expect_saved p.svg --ride short --seed 20270111 --svg /dev/stdout

expect_example gentle-short-20270111-yesterday.svg \
  --level gentle --ride short --seed 20270111 --yesterday 20270108 --svg /dev/stdout --key k.svg
expect_saved k.svg --level gentle --ride short --seed 20270111 --key /dev/stdout

# Pictures that can't be saved
expect_failure 2 'name one file' --ride short --seed 2 --svg k.svg --key ./k.svg
expect_failure 2 'name one file' --ride short --seed 2 --svg /dev/stdout --key /dev/stdout
expect_failure 2 'name one file' --ride short --seed 2 --svg /dev/null --key /dev/null
expect_failure 1 missing/k.svg --ride short --seed 2 --svg p.svg --key missing/k.svg
expect_failure 1 missing/k.svg --ride short --seed 2 --svg /dev/stdout --key missing/k.svg
expect_failure 1 keys --ride short --seed 2 --svg new.svg --key keys
expect_failure 1 /dev/fd/987 --ride short --seed 2 --svg p.svg --key /dev/fd/987
expect_failure 1 /dev/full --ride short --seed 2 --svg p.svg --key /dev/full
expect_failure 1 '"/dev/null" was saved' --ride short --seed 2 --svg /dev/null --key /dev/full

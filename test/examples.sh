#!/bin/sh
# Runs the owner's examples. What each one prints is compared whole with a file in examples/.
. "$(dirname "$0")/helpers.sh"
examples=$(dirname "$0")/examples

write_old_pictures() {
  rm -rf paper
  mkdir paper
  printf 'old puzzle' > paper/p.svg
  printf 'old key' > paper/k.svg
}

# expect_example NAME OPTION...
expect_example() {
  name=$1
  shift
  write_old_pictures
  expect_output "$examples/$name" "$@"
}

# expect_saved FILE OPTION...
# Expects the last example to have saved the picture that these options print.
expect_saved() {
  cp "paper/$1" saved
  shift
  expect_output saved "$@"
}

# expect_failure CODE WORDS OPTION...
# Expects a message with these words, nothing printed, and the folder as it was.
expect_failure() {
  exit_code=$1 words=$2
  shift 2
  write_old_pictures
  expect_exit "$exit_code" "$@"
  expect_text err "$words"
  diff /dev/null out || fail "$*: something was printed"
  [ "$(echo $(ls -A paper)): $(cat paper/*)" = 'k.svg p.svg: old keyold puzzle' ] ||
    fail "$*: the folder has changed"
}

# Options
expect_example help.txt --help
expect_failure 2 regular --ride forever --seed 1 --svg p.svg --key k.svg

# Steps in ink
expect_example gentle-regular-0-steps.txt --level gentle --seed 0 --steps

# Yesterday's answer
expect_example short-lowest-yesterday.txt \
  --ride short --seed -9223372036854775808 --yesterday 9223372036854775807

# Pictures
expect_example short-20270111-key.svg --ride short --seed 20270111 --svg p.svg --key /dev/stdout
expect_saved p.svg --ride short --seed 20270111 --svg /dev/stdout

expect_example gentle-short-20270111-yesterday.svg \
  --level gentle --ride short --seed 20270111 --yesterday 20270108 --svg /dev/stdout --key k.svg
expect_saved k.svg --level gentle --ride short --seed 20270111 --key /dev/stdout

# Pictures that can't be saved
expect_failure 2 'name one file' --ride short --seed 2 --svg /dev/null --key /dev/null
expect_failure 1 '"/dev/null" was saved' --ride short --seed 2 --svg /dev/null --key /dev/full

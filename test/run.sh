#!/bin/sh
# Tests the output and exit codes of the built program, $PROGRAM. It runs in an empty folder.
set -eu

# Runs a command, saves what it prints in the files out and err, and checks its exit code.
expect_exit() {
  expected_code=$1
  shift
  code=0
  "$@" > out 2> err || code=$?
  if [ "$code" != "$expected_code" ]; then
    echo "$*: expected exit code $expected_code, but got $code: $(cat err)"
    exit 1
  fi
}

expect_text() {
  grep -qF -- "$2" "$1" || { echo "expected '$2' in $1, but got: $(cat "$1")"; exit 1; }
}

expect_exit 0 "$PROGRAM" --seed 1
expect_text out 'No. 1, regular ride, about 20 minutes'

for seed in -9223372036854775808 9223372036854775807; do
  expect_exit 0 "$PROGRAM" --ride long --seed "$seed"
  expect_text out "No. $seed, long ride"
  expect_exit 0 "$PROGRAM" --level gentle --ride long --seed "$seed" --steps
  expect_text out "No. $seed, gentle, long ride"
  expect_text out 'Solved in ink.'
done

expect_exit 2 "$PROGRAM" --ride forever

expect_exit 0 "$PROGRAM" --help
expect_text out usage

# A picture can go to another program, such as one that makes a PDF of it.
for option in --svg --key; do
  expect_exit 0 "$PROGRAM" --ride short --seed 7 "$option" saved.svg
  "$PROGRAM" --ride short --seed 7 "$option" /dev/fd/3 3>&1 > out | cat > piped.svg
  cmp saved.svg piped.svg
done

# A picture that's printed is the same as one that's saved.
expect_exit 0 "$PROGRAM" --ride short --seed 7 --svg saved.svg
expect_exit 0 "$PROGRAM" --ride short --seed 7 --svg /dev/stdout
cmp saved.svg out

# Standard error is a stream even when it's a file, so it gets just the message.
echo yesterday > log
ln -s /dev/stderr to-stderr
for name in /dev/stderr to-stderr; do
  expect_exit 1 "$PROGRAM" --ride short --svg "$name" --key /dev/fd/3 3>> log
  echo 'cross-sums: "/dev/fd/3": access is denied' | cmp - err
done

# The pictures stay if the text can't be printed, so the message has to say that they're new.
expect_exit 0 "$PROGRAM" --ride short --seed 1 --svg p.svg --key k.svg
expect_exit 1 sh -c '"$PROGRAM" --ride short --seed 2 --svg p.svg --key k.svg > /dev/full'
expect_text p.svg 'No. 2,'
expect_text k.svg 'No. 2,'
diff - err << 'END'
cross-sums: "standard output": the disk is full
cross-sums: "p.svg" was saved
cross-sums: "k.svg" was saved
END

# A script may keep a picture in a temporary file that has no name.
"$PROGRAM" --ride short --seed 2 --svg p.svg > text
exec 3> t
rm t
expect_exit 0 "$PROGRAM" --ride short --seed 2 --svg /dev/fd/3
cmp p.svg /dev/fd/3
cmp text out
cmp /dev/null err
exec 3>&-

# The largest puzzles, with the longest numbers.
for level in gentle standard; do
  "$PROGRAM" --level $level --ride long --seed 9223372036854775807 --steps --svg p.svg --key k.svg \
    --yesterday -9223372036854775808 > out
  [ "$(tail -n 12 out | head -n 1)" = "Yesterday's answer, No. -9223372036854775808" ]
done

#!/bin/sh
# Tests the output and exit codes of the built program, $PROGRAM. It runs in an empty folder.
set -eu

# Runs a command, saves what it prints in the files out and err, and checks its exit code.
expect_exit() {
  expected_code=$1
  shift
  code=0
  "$@" > out 2> err || code=$?
  if [ "$code" != "$expected_code" ]; then
    echo "$*: expected exit code $expected_code, but got $code: $(cat err)"
    exit 1
  fi
}

expect_text() {
  grep -qF -- "$2" "$1" || { echo "expected '$2' in $1, but got: $(cat "$1")"; exit 1; }
}

expect_exit 0 "$PROGRAM" --seed 1
expect_text out 'No. 1, regular ride, about 20 minutes'

for seed in -9223372036854775808 9223372036854775807; do
  expect_exit 0 "$PROGRAM" --ride long --seed "$seed"
  expect_text out "No. $seed, long ride"
  expect_exit 0 "$PROGRAM" --level gentle --ride long --seed "$seed" --steps
  expect_text out "No. $seed, gentle, long ride"
  expect_text out 'Solved in ink.'
done

expect_exit 2 "$PROGRAM" --ride forever

expect_exit 0 "$PROGRAM" --help
expect_text out usage

# A picture can go to another program, such as one that makes a PDF of it.
for option in --svg --key; do
  expect_exit 0 "$PROGRAM" --ride short --seed 7 "$option" saved.svg
  "$PROGRAM" --ride short --seed 7 "$option" /dev/fd/3 3>&1 > out | cat > piped.svg
  cmp saved.svg piped.svg
done

# A picture that's printed is the same as one that's saved.
expect_exit 0 "$PROGRAM" --ride short --seed 7 --svg saved.svg
expect_exit 0 "$PROGRAM" --ride short --seed 7 --svg /dev/stdout
cmp saved.svg out

# Standard error is a stream even when it's a file, so it gets just the message.
echo yesterday > log
ln -s /dev/stderr to-stderr
for name in /dev/stderr to-stderr; do
  expect_exit 1 "$PROGRAM" --ride short --svg "$name" --key /dev/fd/3 3>> log
  echo 'cross-sums: "/dev/fd/3": access is denied' | cmp - err
done

# The owner's cases of what's saved, and what isn't.
mkdir paper
printf 'old puzzle' > paper/p.svg
printf 'old key' > paper/k.svg

expect_nothing_saved() {
  exit_code=$1 words=$2
  shift 2
  expect_exit "$exit_code" "$PROGRAM" --ride short --svg paper/p.svg "$@"
  expect_text err "$words"
  cmp /dev/null out
  [ "$(echo $(ls -A paper)): $(cat paper/*)" = 'k.svg p.svg: old keyold puzzle' ]
}

expect_nothing_saved 2 --yesterday --seed 7 --yesterday 007 --key paper/k.svg
expect_nothing_saved 1 /dev/fd/987 --seed 2 --key /dev/fd/987
expect_nothing_saved 1 /dev/full --seed 2 --key /dev/full

expect_exit 0 "$PROGRAM" --ride short --seed 20270111 --svg paper/p.svg --key paper/k.svg
cmp /dev/null err
"$PROGRAM" --ride short --seed 20270111 --svg /dev/stdout | cmp - paper/p.svg
"$PROGRAM" --ride short --seed 20270111 --key /dev/stdout | cmp - paper/k.svg
diff - out << 'END'
Cross Sums
No. 20270111, short ride, about 10 minutes

+-----+-----+-----+-----+-----+-----+-----+-----+
|#####|24\##|30\##| 6\##|13\##|21\##|#####|#####|
+-----+-----+-----+-----+-----+-----+-----+-----+
|##\35|     |     |     |     |     |#####|#####|
+-----+-----+-----+-----+-----+-----+-----+-----+
|##\30|     |     |     |     |     |15\##|28\##|
+-----+-----+-----+-----+-----+-----+-----+-----+
|##\ 3|     |     |29\##|##\20|     |     |     |
+-----+-----+-----+-----+-----+-----+-----+-----+
|##\20|     |     |     |##\ 6|     |     |     |
+-----+-----+-----+-----+-----+-----+-----+-----+
|##\12|     |     |     | 9\##|13\ 3|     |     |
+-----+-----+-----+-----+-----+-----+-----+-----+
|#####|#####|##\35|     |     |     |     |     |
+-----+-----+-----+-----+-----+-----+-----+-----+
|#####|#####|##\24|     |     |     |     |     |
+-----+-----+-----+-----+-----+-----+-----+-----+
END

# The pictures stay if the text can't be printed, so the message has to say that they're new.
expect_exit 0 "$PROGRAM" --ride short --seed 1 --svg p.svg --key k.svg
expect_exit 1 sh -c '"$PROGRAM" --ride short --seed 2 --svg p.svg --key k.svg > /dev/full'
expect_text p.svg 'No. 2,'
expect_text k.svg 'No. 2,'
diff - err << 'END'
cross-sums: "standard output": the disk is full
cross-sums: "p.svg" was saved
cross-sums: "k.svg" was saved
END

# A script may keep a picture in a temporary file that has no name.
"$PROGRAM" --ride short --seed 2 --svg p.svg > text
exec 3> t
rm t
expect_exit 0 "$PROGRAM" --ride short --seed 2 --svg /dev/fd/3
cmp p.svg /dev/fd/3
cmp text out
cmp /dev/null err
exec 3>&-

expect_exit 0 "$PROGRAM" --ride short --seed 2 --svg p.svg --key k.svg
diff - out << 'END'
Cross Sums
No. 2, short ride, about 10 minutes

+-----+-----+-----+-----+-----+-----+-----+-----+
|#####| 7\##|20\##|#####|#####|12\##| 6\##| 5\##|
+-----+-----+-----+-----+-----+-----+-----+-----+
|##\ 7|     |     |#####|29\17|     |     |     |
+-----+-----+-----+-----+-----+-----+-----+-----+
|##\12|     |     | 3\10|     |     |     |     |
+-----+-----+-----+-----+-----+-----+-----+-----+
|##\14|     |     |     |     |12\##|24\##|#####|
+-----+-----+-----+-----+-----+-----+-----+-----+
|#####|##\18|     |     |     |     |     | 6\##|
+-----+-----+-----+-----+-----+-----+-----+-----+
|#####| 4\##| 5\##|17\27|     |     |     |     |
+-----+-----+-----+-----+-----+-----+-----+-----+
|##\14|     |     |     |     |##\ 7|     |     |
+-----+-----+-----+-----+-----+-----+-----+-----+
|##\13|     |     |     |#####|##\11|     |     |
+-----+-----+-----+-----+-----+-----+-----+-----+
END

expect_exit 0 "$PROGRAM" --seed 20270107
diff - out << 'END'
Cross Sums
No. 20270107, regular ride, about 20 minutes

+-----+-----+-----+-----+-----+-----+-----+-----+-----+-----+
|#####|11\##|28\##|16\##| 9\##| 7\##|#####|20\##|29\##|13\##|
+-----+-----+-----+-----+-----+-----+-----+-----+-----+-----+
|##\33|     |     |     |     |     |##\18|     |     |     |
+-----+-----+-----+-----+-----+-----+-----+-----+-----+-----+
|##\17|     |     |     |     |     |21\23|     |     |     |
+-----+-----+-----+-----+-----+-----+-----+-----+-----+-----+
|#####|##\ 6|     |     |#####|20\16|     |     |     |     |
+-----+-----+-----+-----+-----+-----+-----+-----+-----+-----+
|#####|##\11|     |     |19\10|     |     |16\12|     |     |
+-----+-----+-----+-----+-----+-----+-----+-----+-----+-----+
|#####|23\##|30\28|     |     |     |     |     |27\##|#####|
+-----+-----+-----+-----+-----+-----+-----+-----+-----+-----+
|##\ 7|     |     | 7\12|     |     |##\14|     |     |#####|
+-----+-----+-----+-----+-----+-----+-----+-----+-----+-----+
|##\27|     |     |     |     | 8\##|14\12|     |     | 9\##|
+-----+-----+-----+-----+-----+-----+-----+-----+-----+-----+
|##\16|     |     |     |##\30|     |     |     |     |     |
+-----+-----+-----+-----+-----+-----+-----+-----+-----+-----+
|##\18|     |     |     |##\17|     |     |     |     |     |
+-----+-----+-----+-----+-----+-----+-----+-----+-----+-----+
END

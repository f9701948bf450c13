#!/bin/sh
# Saves pictures as a user's shell script would, with pipelines and redirections.
. "$(dirname "$0")/helpers.sh"

# A picture can go to another program, such as one that makes a PDF of it. Piped or printed, it's
# the same as one that's saved.
for option in --svg --key; do
  expect_exit 0 --ride short --seed 7 "$option" saved.svg
  "$PROGRAM" --ride short --seed 7 "$option" /dev/fd/3 3>&1 > out | cat > piped.svg
  cmp paper/saved.svg piped.svg
  expect_output paper/saved.svg --ride short --seed 7 "$option" /dev/stdout
done

# Standard error is a stream even when it's a file, so it gets just the message.
echo yesterday > log
ln -s /dev/stderr paper/to-stderr
for name in /dev/stderr to-stderr; do
  expect_exit 1 --ride short --svg "$name" --key /dev/fd/3 3>> log
  echo 'cross-sums: "/dev/fd/3": access is denied' | cmp - err
done

# The pictures stay if the text can't be printed, so the message has to say that they're new.
"$PROGRAM" --ride short --seed 1 --svg p.svg --key k.svg > out
code=0
"$PROGRAM" --ride short --seed 2 --svg p.svg --key k.svg > /dev/full 2> err || code=$?
[ "$code" = 1 ] || fail "text that can't be printed gave exit code $code"
expect_text p.svg 'No. 2,'
expect_text k.svg 'No. 2,'
diff - err << 'END'
cross-sums: "standard output": the disk is full
cross-sums: "p.svg" was saved
cross-sums: "k.svg" was saved
END

# A script may keep a picture in a temporary file that has no name.
"$PROGRAM" --ride short --seed 2 --svg p.svg > text
exec 3> t
rm t
expect_output text --ride short --seed 2 --svg /dev/fd/3
cmp p.svg /dev/fd/3

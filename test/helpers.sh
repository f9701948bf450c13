# What the shell scripts share. Each runs in an empty folder, and the built program is $PROGRAM.
set -eu

fail() {
  echo "$*"
  exit 1
}

# expect_exit CODE OPTION...
# Runs the program in the folder paper, and keeps what it prints in the files out and err.
expect_exit() {
  expected_code=$1
  shift
  mkdir -p paper
  code=0
  (cd paper && exec "$PROGRAM" "$@") < /dev/null > out 2> err || code=$?
  [ "$code" = "$expected_code" ] ||
    fail "$*: expected exit code $expected_code, but got $code: $(cat err)"
}

# expect_text FILE WORDS
expect_text() {
  grep -qF -- "$2" "$1" || fail "expected '$2' in $1, but got: $(cat "$1")"
}

# expect_output FILE OPTION...
# Expects the program to succeed, to print just what's in the file, and to give no message.
expect_output() {
  expected_file=$1
  shift
  expect_exit 0 "$@"
  diff "$expected_file" out || fail "$*: the output isn't $expected_file"
  diff /dev/null err || fail "$*: there's a message"
}

#!/bin/sh
# Tests the output and exit codes of the built program, $PROGRAM. It runs in an empty folder.
set -eu

# Runs a command, saves what it prints in the files out and err, and checks its exit code.
expect_exit() {
  expected_code=$1
  shift
  code=0
  "$@" > out 2> err || code=$?
  if [ "$code" != "$expected_code" ]; then
    echo "$*: expected exit code $expected_code, but got $code: $(cat err)"
    exit 1
  fi
}

expect_text() {
  grep -qF -- "$2" "$1" || { echo "expected '$2' in $1, but got: $(cat "$1")"; exit 1; }
}

printf 'waste\nwant\nnot\n' > words
expect_exit 0 "$PROGRAM" 'Waste not, want not.' --words words
expect_text out '>Waste not, want not.</text>'

expect_exit 1 "$PROGRAM" '?!' --words words
expect_text err 'no letters'

# Only the built program can be given arguments that really aren't UTF-8.
expect_exit 1 "$PROGRAM" "$(printf 'Caf\351 au lait')" --words words
expect_text err "the saying isn't UTF-8"
expect_exit 2 "$PROGRAM" 'Waste not.' --words words --title "$(printf 'Caf\351')"
expect_text err "the title isn't UTF-8"

# The character that stands for such a byte can also be typed, and then it's named.
expect_exit 1 "$PROGRAM" "$(printf 'Caf\364\217\273\251')" --words words
expect_text err "can't be printed: U+10fee9"

expect_exit 0 "$PROGRAM" --help
expect_text out usage

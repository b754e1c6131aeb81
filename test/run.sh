#!/bin/sh
# Tests the output and exit codes of the built program, $PROGRAM. It runs in an empty folder.
set -eu

# Runs a command, saves what it prints in the files out and err, and checks its exit code.
expect_exit() {
  expected_code=$1
  shift
  code=0
  "$@" > out 2> err || code=$?
  if [ "$code" != "$expected_code" ]; then
    echo "$*: expected exit code $expected_code, but got $code: $(cat err)"
    exit 1
  fi
}

expect_text() {
  grep -qF -- "$2" "$1" || { echo "expected '$2' in $1, but got: $(cat "$1")"; exit 1; }
}

echo '[{"labels": {"host": "db-1"}}, {"labels": {"host": "web-1"}}]' > alerts
printf 'host^=db-\ndone\n2h\ndb upgrade\n' > script
printf 'matchers: host^=db-\nduration: 2h0m0s\ncomment: db upgrade\n' > expected
expect_exit 0 "$PROGRAM" alerts < script
diff expected out
expect_text err 'Mutes 1 of 2 firing alerts.'

printf 'zone!=east\ndone\n2h\ndb upgrade\n' | expect_exit 1 "$PROGRAM" alerts
expect_text err 'line 2: even an alert with no labels would be muted'
test ! -s out

expect_exit 2 "$PROGRAM" missing
expect_text err 'no such file or folder'

# A read that fails isn't taken for the end of the input.
expect_exit 2 "$PROGRAM" alerts < .
expect_text err 'standard input'
test ! -s out

# An author that isn't UTF-8 is refused, as such a comment is.
expect_exit 2 "$PROGRAM" --json --author "$(printf 'caf\351')" alerts < script
expect_text err '--author has to be a name'
test ! -s out

expect_exit 0 "$PROGRAM" --help
expect_text out usage

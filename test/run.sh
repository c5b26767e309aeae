#!/bin/sh
# Tests the output and exit codes of the built program, $PROGRAM. It runs in an empty folder.
set -eu

# Runs a command, saves what it prints in the files out and err, and checks its exit code.
expect_exit() {
  expected_code=$1
  shift
  code=0
  "$@" > out 2> err || code=$?
  if [ "$code" != "$expected_code" ]; then
    echo "$*: expected exit code $expected_code, but got $code: $(cat err)"
    exit 1
  fi
}

expect_text() {
  grep -qF -- "$2" "$1" || { echo "expected '$2' in $1, but got: $(cat "$1")"; exit 1; }
}

printf 'main;check 300\nmain;lint;style 4\nmain;parse 696\n' > monday
expect_exit 0 "$PROGRAM" db init
expect_exit 0 "$PROGRAM" db add 2015-03-02 monday
expect_exit 0 "$PROGRAM" db show 2015-03-02
diff monday out

expect_exit 1 "$PROGRAM" db add 2015-03-02 monday
expect_exit 2 "$PROGRAM" db add 2015-03-03 missing
expect_text err 'no such file or folder'

# The build is saved, though the output fails.
expect_exit 2 sh -c '"$PROGRAM" db add 2015-03-03 monday > /dev/full'
expect_exit 0 "$PROGRAM" db show 2015-03-03

# A profile with no last newline is refused, until it's given one as README.md says.
printf 'main;parse 6' > profile
expect_exit 1 "$PROGRAM" db add 2015-03-04 profile
expect_exit 1 "$PROGRAM" db add 2015-03-04 < profile
cat profile | expect_exit 1 "$PROGRAM" db add 2015-03-04
expect_text err 'the last line has no newline'
{ cat profile; echo; } | expect_exit 0 "$PROGRAM" db add 2015-03-04

# A change keeps the manifest's permissions.
chmod 640 db/manifest
expect_exit 0 "$PROGRAM" db merge 2015
ls -l db/manifest > out
expect_text out -rw-r-----

echo 'a later night' > db/segment-000099
expect_exit 3 "$PROGRAM" db verify
expect_text err 'db/manifest is older than segment-000099'

expect_exit 0 "$PROGRAM" --help
expect_text out usage

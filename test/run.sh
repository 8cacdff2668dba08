#!/bin/sh
# Tests the output and exit codes of the built program, $PROGRAM. It runs in an empty folder.
set -eu

# Runs a command, saves what it prints in the files out and err, and checks its exit code.
expect_exit() {
  expected_code=$1
  shift
  code=0
  "$@" > out 2> err || code=$?
  if [ "$code" != "$expected_code" ]; then
    echo "$*: expected exit code $expected_code, but got $code: $(cat err)"
    exit 1
  fi
}

expect_text() {
  grep -qF -- "$2" "$1" || { echo "expected '$2' in $1, but got: $(cat "$1")"; exit 1; }
}

echo '{"polygons": [{"outline": [[0,0], [9,0], [0,9]], "holes": [[[1,1], [2,1], [1,2]]]}]}' > in
expect_exit 0 "$PROGRAM" in
expect_text out '"area": 40,'

echo '{"polygons": [{"outline": [[0,0], [4,4], [4,0], [0,4]]}]}' > bow-tie
expect_exit 1 "$PROGRAM" bow-tie
expect_text err 'crosses itself'

expect_exit 2 "$PROGRAM" missing
expect_text err 'no such file or folder'

expect_exit 0 "$PROGRAM" --help
expect_text out usage
expect_text out --drop-straight

cp in shape
expect_exit 2 "$PROGRAM" --svg shape < shape
expect_text err '--svg names the input file'
expect_exit 2 "$PROGRAM" --svg shape <> shape
cmp in shape

expect_exit 2 "$PROGRAM" in --svg out
expect_text err '--svg names the file that the pieces are printed to'

#!/bin/sh
# Tests the exit codes and files of the built program, $PROGRAM. It runs in an empty folder.
set -eu
examples=$(dirname "$0")/../examples

# Runs a command, saves what it prints in the files out and err, and checks its exit code.
expect_exit() {
  expected_code=$1
  shift
  code=0
  "$@" > out 2> err || code=$?
  if [ "$code" != "$expected_code" ]; then
    echo "$*: expected exit code $expected_code, but got $code: $(cat err)"
    exit 1
  fi
}

expect_text() {
  grep -qF -- "$2" "$1" || { echo "expected '$2' in $1, but got: $(cat "$1")"; exit 1; }
}

cp "$examples/park.json" "$examples/species.csv" .
expect_exit 0 "$PROGRAM" park.json species.csv --svg plan.svg --csv trunks.csv
expect_text out 'Silver birch'
expect_text trunks.csv ',Silver birch'

# Another process, in another folder, makes the same plan.
mkdir again
(cd again && expect_exit 0 "$PROGRAM" ../park.json ../species.csv --svg plan.svg --csv trunks.csv)
for file in plan.svg trunks.csv out; do cmp "$file" "again/$file"; done

# The proof that no input is overwritten relies on is_same_file, so these try it on real links.
ln park.json hard.json
expect_exit 2 "$PROGRAM" park.json species.csv --svg hard.json --csv trunks.csv
ln -s . here
expect_exit 2 "$PROGRAM" here/park.json species.csv --svg park.json --csv trunks.csv
cmp park.json "$examples/park.json"
ln -s species.csv link.csv
expect_exit 2 "$PROGRAM" park.json species.csv --svg plan.svg --csv link.csv
cmp species.csv "$examples/species.csv"

expect_exit 0 "$PROGRAM" --help
expect_text out usage

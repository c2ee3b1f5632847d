#!/bin/sh
# Tests the output and exit codes of the built program, $PROGRAM. It runs in an empty folder.
set -eu
example=$(dirname "$0")/../example

# Runs a command, saves what it prints in the files out and err, and checks its exit code.
expect_exit() {
  expected_code=$1
  shift
  code=0
  "$@" > out 2> err || code=$?
  if [ "$code" != "$expected_code" ]; then
    echo "$*: expected exit code $expected_code, but got $code: $(cat err)"
    exit 1
  fi
}

expect_text() {
  grep -qF -- "$2" "$1" || { echo "expected '$2' in $1, but got: $(cat "$1")"; exit 1; }
}

expect_exit 0 "$PROGRAM" "$example/households.csv" \
  --kits "$example/kits.csv" --sunshine "$example/sunshine.csv"
diff "$example/report.txt" out

expect_exit 0 "$PROGRAM" "$example/seasons-households.csv" \
  --kits "$example/kits.csv" --sunshine "$example/seasons-sunshine.csv"
diff "$example/seasons-report.txt" out

# A report that's lost on a full disk isn't a success.
to_full_disk() { "$@" > /dev/full; }
expect_exit 3 to_full_disk "$PROGRAM" "$example/households.csv" \
  --kits "$example/kits.csv" --sunshine "$example/sunshine.csv"
expect_text err 'the output is incomplete'

# An ignored column is named even if the report's reader has gone, and a lost warning costs no report.
sed 's/$/,notes/' "$example/kits.csv" > k.csv
"$PROGRAM" "$example/households.csv" --kits k.csv --sunshine "$example/sunshine.csv" 2> err | true
expect_text err 'evening-load: k.csv: ignoring the column "notes"'
"$PROGRAM" "$example/households.csv" --kits k.csv --sunshine "$example/sunshine.csv" > out 2> /dev/full
diff "$example/report.txt" out

expect_exit 2 "$PROGRAM" missing --kits missing --sunshine missing
expect_text err 'no such file or folder'

expect_exit 0 "$PROGRAM" --help
expect_text out usage

#!/bin/sh
# Tests the output and exit codes of the built program, $PROGRAM. It runs in an empty folder.
set -eu

# Runs a command, saves what it prints in the files out and err, and checks its exit code.
expect_exit() {
  expected_code=$1
  shift
  code=0
  "$@" > out 2> err || code=$?
  if [ "$code" != "$expected_code" ]; then
    echo "$*: expected exit code $expected_code, but got $code: $(cat err)"
    exit 1
  fi
}

expect_text() {
  grep -qF -- "$2" "$1" || { echo "expected '$2' in $1, but got: $(cat "$1")"; exit 1; }
}

cp "$(dirname "$0")/../examples/retreat.json" trip.json
expect_exit 0 "$PROGRAM" trip.json
expect_text out 'Birch -> Aspen'

expect_exit 0 "$PROGRAM" --json < trip.json
expect_text out '"refunds": 420.00'
expect_text out '"bill_is_lowest": true'

expect_exit 0 "$PROGRAM" --next trip.json
mv out next.json
expect_exit 0 "$PROGRAM" --json next.json
expect_text out '"was_released": true'
expect_text out '"refunded": 420.00'
expect_text out '"refunds": 0.00'

sed 's/"room": "Cabin"/"room": "Cave"/' trip.json > mistaken.json
expect_exit 1 "$PROGRAM" mistaken.json
expect_text err "Lena Okafor's room, Cave, isn't booked"

expect_exit 2 "$PROGRAM" missing
expect_text err 'no such file or folder'

onto_a_full_disk() { "$PROGRAM" "$@" > /dev/full; }

for form in '' --json --next; do
  expect_exit 3 onto_a_full_disk $form trip.json
  [ "$(wc -l < err)" -eq 1 ] && grep -q '^settle: the output is incomplete:' err ||
    { echo "expected one line about the output, but got: $(cat err)"; exit 1; }
done

expect_exit 0 "$PROGRAM" --help
expect_text out usage

#!/bin/sh
# Tests the output and exit codes of the built program, $PROGRAM. It runs in an empty folder.
set -eu

# Runs a command, saves what it prints in the files out and err, and checks its exit code.
expect_exit() {
  expected_code=$1
  shift
  code=0
  "$@" > out 2> err || code=$?
  if [ "$code" != "$expected_code" ]; then
    echo "$*: expected exit code $expected_code, but got $code: $(cat err)"
    exit 1
  fi
}

expect_text() {
  grep -qF -- "$2" "$1" || { echo "expected '$2' in $1, but got: $(cat "$1")"; exit 1; }
}

cat > audit.json <<'END'
{"years": [{"year": 2021, "store_area": 1, "center_area": 4, "occupancy": 90, "paid": 300,
  "expenses": [{"name": "Roof", "amount": 1000}]}]}
END
expect_exit 0 "$PROGRAM" audit.json
expect_text out 'The landlord owes the store 50.00.'
expect_exit 0 "$PROGRAM" --json audit.json
expect_text out '"net_refund": 50.00'

expect_exit 2 "$PROGRAM" missing
expect_text err 'no such file or folder'

expect_exit 2 "$PROGRAM" --jsno audit.json
expect_text err 'unknown option'

# Not every system has a device that's always full.
if [ -c /dev/full ]; then
  expect_exit 3 sh -c '"$PROGRAM" audit.json > /dev/full'
  expect_text err 'the output is incomplete'
fi

expect_exit 0 "$PROGRAM" --help
expect_text out usage

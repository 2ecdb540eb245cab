#!/bin/sh
# Tests the output and exit codes of the built program, $PROGRAM. It runs in an empty folder.
set -eu

# Runs a command, saves what it prints in the files out and err, and checks its exit code.
expect_exit() {
  expected_code=$1
  shift
  code=0
  "$@" > out 2> err || code=$?
  if [ "$code" != "$expected_code" ]; then
    echo "$*: expected exit code $expected_code, but got $code: $(cat err)"
    exit 1
  fi
}

expect_text() {
  grep -qF -- "$2" "$1" || { echo "expected '$2' in $1, but got: $(cat "$1")"; exit 1; }
}

cat > markets <<'END'
calendar London from 2027-01-01 to 2027-12-31 {
  weekend saturday, sunday
  holidays 2027-03-26, 2027-03-29
}
party Bank, Client
currency GBP
observable FTSE following London
END
echo 'contract c { Bank pays Client GBP FTSE(2027-03-26) on 2027-03-30 }' > good
echo 'contract c { Bank pays Client GBP FTSE(2027-03-26) on 2027-03-29 }' > bad

expect_exit 0 "$PROGRAM" markets good
expect_text out 'needs FTSE on 2027-03-30, for the amount'

expect_exit 1 "$PROGRAM" markets - < bad
expect_text out 'error: depends on FTSE on 2027-03-30, 1 day later'

expect_exit 2 "$PROGRAM" missing
expect_text err 'no such file or folder'

printf '\377' > binary
expect_exit 2 "$PROGRAM" - < binary
expect_text err 'UTF-8'

if [ -c /dev/full ]; then
  expect_exit 3 sh -c '"$PROGRAM" markets good > /dev/full'
  expect_text err 'the report is incomplete'
fi

expect_exit 0 "$PROGRAM" --help
expect_text out usage

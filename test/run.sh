#!/bin/sh
# Tests the output and exit codes of the built program, $PROGRAM. It runs in an empty folder.
set -eu
. "$(dirname "$0")/helpers.sh"

cat > markets <<'END'
calendar London from 2027-01-01 to 2027-12-31 {
  weekend saturday, sunday
  holidays 2027-03-26, 2027-03-29
}
party Bank, Client
currency GBP
observable FTSE following London
END
echo 'contract c { Bank pays Client GBP FTSE(2027-03-26) on 2027-03-30 }' > good
echo 'contract c { Bank pays Client GBP FTSE(2027-03-26) on 2027-03-29 }' > bad

expect_exit 0 "$PROGRAM" markets good
expect_lines out 1 'needs FTSE on 2027-03-30, for the amount'

expect_exit 1 "$PROGRAM" markets - < bad
expect_lines out 1 'error: depends on FTSE on 2027-03-30, 1 day later'

expect_exit 2 "$PROGRAM" missing
expect_lines err 1 'no such file or folder'

printf '\377' > binary
expect_exit 2 "$PROGRAM" - < binary
expect_lines err 1 'UTF-8'

if [ -c /dev/full ]; then
  expect_exit 3 sh -c '"$PROGRAM" markets good > /dev/full'
  expect_lines err 1 'the report is incomplete'
fi

expect_exit 0 "$PROGRAM" --help
expect_lines out 1 usage

#!/bin/sh
# Runs the built program, $PROGRAM, on five years of daily knock-outs. Each takes a second or two,
# but would take minutes if every payment went through all the conditions before it.
set -eu
. "$(dirname "$0")/helpers.sh"

date_count=1305  # The weekdays in `dates` below, which runs for 261 whole weeks.
name_count=125
names=$(awk -v n=$name_count 'BEGIN { for (i = 1; i < n; i++) printf "N%d, ", i; print "N" n }')
cat > markets <<END
calendar C from 2027-01-01 to 2040-12-31 { weekend saturday, sunday }
party Bank, Client
currency USD
observable S, $names
let names = [$names]
let dates = every 1 business day in C from 2027-01-04 to 2032-01-04
END

# Checks the contract on standard input, and compares its verdict and its number of errors.
# Exit code 124 means that it ran out of time.
expect_verdict() {
  verdict=$1 error_count=$2
  expect_exit $((error_count > 0)) timeout 40 "$PROGRAM" --brief markets -
  expect_lines err 0 ''
  head -n 1 out > heading
  expect_lines heading 1 "^contract $verdict\$"
  expect_lines out "$error_count" '^    error: '
}

expect_verdict 'first_touch: accepted' 0 <<'END'
contract first_touch {
  for d in dates {
    for S in names {
      if S(d) < 50 { Bank pays Client USD 100 on d  stop }
    }
  }
}
END

# A long chain of stops is as quick however it's written, whenever its payments are due, and
# wherever a mistake is. The yen are paid after the dollars but have the earlier deadline.
echo 'currency JPY cutoff 2 days earlier' >> markets
for round in \
  'if S(d) < 50 { stop }  Bank pays Client USD 1 on d' \
  'Client chooses on d { sell { stop } hold {} }' \
  'if S(d) < 50 { Bank pays Client USD 1 on 2032-01-08  Bank pays Client JPY 1 on 2032-01-09  stop }'
do
  chain="for d in dates { for S in names { $round } }"
  events=$((date_count * name_count)) needs=$((date_count * name_count))
  case $round in
    *JPY*) events=$((2 * events)) ;;
    *chooses*) needs=$date_count ;;  # One day's decisions all give the same error.
  esac

  echo "contract correct { $chain }" | expect_verdict 'correct: accepted' 0
  echo "contract before { if S(2033-01-03) > 1 { stop } $chain }" |
    expect_verdict 'before: REJECTED' $events
  echo "contract around { if S(2033-01-03) > 1 { $chain } }" |
    expect_verdict 'around: REJECTED' $events
  echo "contract after { $chain Client pays Bank USD 1 on 2027-01-01 }" |
    expect_verdict 'after: REJECTED' $needs
done

# Each `else if` is a level deeper, and no level may go through all of those below it many times.
ladder=$(awk 'BEGIN {
  for (i = 1; i <= 190; i++) printf "if S(d) < %d { Bank pays Client USD 1 on d  stop } else ", i
}')
echo "contract ladder { for d in dates { $ladder {} } }" | expect_verdict 'ladder: accepted' 0

# Each payment has an error for every later date.
later_dates=$((date_count * (date_count - 1) / 2))
expect_verdict 'accumulator: REJECTED' $later_dates <<'END'
contract accumulator {
  for d in dates {
    if max(S(dates)) > 120 { stop }
    Client pays Bank USD 100 - S(d) on d
  }
}
END

# The rounds' conditions needn't be the same to give the same errors, and may share their prices.
echo 'let high = max(S(dates))' >> markets
for condition in 'max(S(every 1 business day in C from d to last(dates))) > 120' 'high > S(d)'; do
  echo "contract c { for d in dates { if $condition { stop }  Client pays Bank USD 1 on d } }" |
    expect_verdict 'c: REJECTED' $later_dates
done

# Every one of a basket's conditions has the same late price.
expect_verdict 'strike: REJECTED' $((date_count * name_count)) <<'END'
contract strike {
  for d in dates {
    for N in names {
      if N(d) < S(2033-01-03) { Bank pays Client USD 100 on d  stop }
    }
  }
}
END

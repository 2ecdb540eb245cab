#!/bin/sh
# Runs the built program, $PROGRAM, on inputs that are large, long or deep.
set -eu
. "$(dirname "$0")/helpers.sh"

cat > markets <<'END'
calendar C from 2000-01-01 to 2100-12-31 { weekend saturday, sunday }
party A, B
currency USD following C
observable S following C
END

# A book of 10,000 ten-year swaps.
awk 'BEGIN {
  print "template swap { for s, e in periods(every 3 months from 2027-01-15 to 2037-01-15) {"
  print "  A pays B USD S(s) * days(s, e) on e  B pays A USD 1 on e } }"
  for (i = 0; i < 10000; i++) print "contract c" i " { include swap }"
}' > input
expect_exit 0 "$PROGRAM" markets input
expect_lines out 400000 'needs S on'

# The same with timings, and with each rate fixed on the day that it's paid.
awk 'BEGIN {
  print "observable R following C published 1 business day in C later at 13:00"
  print "currency JPY following C cutoff 1 business day in C earlier at 06:00"
  print "template swap { for s, e in periods(every 3 months from 2027-01-15 to 2037-01-15) {"
  print "  A pays B JPY R(e) * days(s, e) on e  B pays A JPY 1 on e } }"
  for (i = 0; i < 10000; i++) print "contract c" i " { include swap }"
}' > input
expect_exit 1 "$PROGRAM" --brief markets input
expect_lines out 400000 'error: depends on R on'

# And with zones, which move each arrival and each deadline into another day.
sed 's/13:00/& UTC+14:00/; s/06:00/& UTC+09:00/' input > zoned
mv zoned input
expect_exit 1 "$PROGRAM" --brief markets input
expect_lines out 400000 ' at 23:00), '

# Thirty years of daily choices, each of which depends on all those before it.
cat > input <<'END'
contract american {
  for d in every 1 business day in C from 2027-01-01 to 2057-01-01 {
    A chooses on d { exercise { B pays A USD S(d) on d  stop } wait {} }
  }
  B pays A USD 1 on 2056-12-29
}
END
expect_exit 1 "$PROGRAM" --brief markets input
expect_lines out 1 'error: depends on the decision of A on 2057-01-01'

# Written out in full, this amount would have 2^100000 terms.
awk 'BEGIN {
  print "let x0 = S(2027-01-05)"
  for (i = 0; i < 100000; i++) print "let x" i + 1 " = x" i " + x" i
  print "contract c { A pays B USD x100000 on 2027-01-04 }"
}' > input
expect_exit 1 "$PROGRAM" markets input
expect_lines out 1 'error: depends on S on 2027-01-05'

# Recursion is refused before the stack runs out.
echo 'let f(x) = max([f(y) for y in [x]])  let z = f(1)' > input
expect_exit 2 "$PROGRAM" markets input
expect_lines err 1 'uses itself'
echo 'template t { for x in [1] { A chooses on 2027-01-04 { a { include t } b {} } } }
contract c { include t }' > input
expect_exit 2 "$PROGRAM" markets input
expect_lines err 1 'uses itself'

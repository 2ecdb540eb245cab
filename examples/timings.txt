# SOFR comes out the next morning, and yen have to be sent the day before they're paid.
# New York's winter offset is the safe one for a `published`, even in June.
observable SOFR preceding NewYork published 1 business day in NewYork later at 08:00 UTC-05:00
currency JPY modified following London cutoff 1 business day in London earlier at 15:00 UTC+09:00

let fixings = [2027-06-14, 2027-06-15]

# Rejected: the last fixing comes out hours after the cutoff.
contract two_days_later {
  Bank pays Client JPY 1_000 * average(SOFR(fixings)) on last(fixings) + 2 days
}

contract three_days_later {
  Bank pays Client JPY 1_000 * average(SOFR(fixings)) on last(fixings) + 3 days
}

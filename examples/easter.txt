# The price and the payment are both written for Good Friday. New York opens again on Monday, but
# London not until Tuesday.
contract quanto {
  let expiry = 2027-03-26
  Bank pays Client USD 10 * max(FTSE(expiry) - 8000, 0) on expiry
}

# Contracts that are all accepted.

let settlement = 2 business days in NewYork
let quarters = every 3 months from 2027-03-15 to 2027-12-15
let performance(S, start, end) = S(end) / S(start)

contract asian_call {
  Client pays Bank USD 25_000 on 2027-01-15
  let payoff = max(average(SPX(quarters)) - 6000, 0)
  Bank pays Client USD 100 * payoff on last(quarters) + settlement
}

template bermudan_put(holder, writer, S, strike, dates) {
  for date in dates following NewYork {
    holder chooses on date {
      exercise {
        writer pays holder USD strike - S(date) on date + settlement
        stop
      }
      wait {}
    }
  }
}

contract autocallable {
  let notional = 1_000_000
  for date in quarters following London & NewYork {
    let worst = min([performance(S, 2027-01-15, date) for S in [SPX, FTSE]])
    if worst >= 100% {
      Bank pays Client USD notional * 104% on date + settlement
      stop
    }
  }

  Bank pays Client USD notional * min(performance(SPX, 2027-01-15, last(quarters)), 1)
    on last(quarters) + settlement
}

# The floating rate is set before each period, and paid at its end.
template swap(notional, fixed_rate, dates) {
  for start, end in periods(dates modified following NewYork) {
    let accrual = notional * days(start, end) / 360
    Client pays Bank USD accrual * fixed_rate on end
    Bank pays Client USD accrual * TermSOFR(start - settlement) on end
  }
}

contract swaption {
  Client chooses on first(quarters) - settlement {
    exercise { include swap(10_000_000, 3.5%, quarters) }
    lapse {}
  }
}

contract package {
  include asian_call
  include bermudan_put(Bank, Client, SPX, 5500, [2027-06-15, 2027-12-15])
}

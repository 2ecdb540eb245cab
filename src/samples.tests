// Values that the tests of several modules share.
import time
import ./calendars { Calendar, ContractDate, Day }
import ./formulas { Fact, Formulas, Id }
import ./instants { Instant }
import ./sources { Place }
import ./terms { Action, Payment, Term }

pub fn on(text: Str) -> Day {
  (time.Date.parse(text) else panic("not a date")).day_number()
}

// 2027 has Easter at the end of March, and a bank holiday on the last day of May.
pub fn london() -> Calendar {
  holidays = ["2027-01-01", "2027-03-26", "2027-03-29", "2027-05-03", "2027-05-31", "2027-12-31"]
  Calendar {
    name: "London",
    first: on("2027-01-01"),
    last: on("2027-12-31"),
    weekend: Set.of([:saturday, :sunday]),
    holidays: Set.of(holidays.map(text => on(text))),
  }
}

pub const nowhere = Place { file: 0, line: 1, column: 1, start: 0, end: 0 }

pub fn observe(edit formulas: Formulas, day: Day, published: Instant? = none) -> Id {
  formulas.add(
    :fact(Fact { subject: :observation("SPX", published), date: ContractDate { day } }),
    nowhere,
  )
}

pub fn compute(edit formulas: Formulas, operands: [Id]) -> Id {
  formulas.add(:computed(operands), nowhere)
}

pub fn pay(amount: Id, day: Day) -> Term {
  payment = Payment { payer: "Bank", receiver: "Client", currency: "USD", amount, cutoff: none }
  :action(Action { act: :payment(payment), date: ContractDate { day }, place: nowhere })
}

// Good Friday closes London and New York, and Easter Monday only London.
pub const calendars_and_parties = `
  calendar London from 2027-01-01 to 2027-12-31 {
    weekend saturday, sunday holidays 2027-03-26, 2027-03-29
  }
  calendar NewYork from 2027-01-01 to 2027-12-31 {
    weekend saturday, sunday holidays 2027-03-26, 2027-06-18
  }
  calendar Tokyo from 2027-01-01 to 2027-12-31 {
    weekend saturday, sunday holidays 2027-05-03, 2027-05-04, 2027-05-05
  }
  party Bank, Client
  `

pub const markets = """
  {calendars_and_parties}
  currency USD following NewYork
  currency XAU
  observable FTSE following London
  observable SPX
  """

// Values that the tests of several modules share.
import time
import ./calendars { Calendar, Day }

pub fn on(text: Str) -> Day {
  (time.Date.parse(text) else panic("not a date")).day_number()
}

// 2027 has Easter at the end of March, and a bank holiday on the last day of May.
pub fn london() -> Calendar {
  holidays = ["2027-01-01", "2027-03-26", "2027-03-29", "2027-05-03", "2027-05-31", "2027-12-31"]
  Calendar {
    name: "London",
    first: on("2027-01-01"),
    last: on("2027-12-31"),
    weekend: Set.of([:saturday, :sunday]),
    holidays: Set.of(holidays.map(text => on(text))),
  }
}

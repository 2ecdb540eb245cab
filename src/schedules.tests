import server/scenarios { CommandResult }
import ./main { expect_result }
import ./calendars { Uncovered }
import ./samples { london, on }

fn london_days(count: Count) -> Tenor { Tenor { count, unit: :business_days(Frozen.of(london())) } }

fn dates(step: Tenor, start: Str, end: Str) -> Text {
  schedule(step, on(start), on(end)).map(day => "{date_of(day)}").join(" ")
}

test "a date is shifted by days, weeks, months and years" {
  expect Tenor { count: 2, unit: :days }.shift(on("2027-02-27"), 1) == on("2027-03-01")
  expect Tenor { count: 2, unit: :weeks }.shift(on("2027-01-07"), -1) == on("2026-12-24")
  expect Tenor { count: 1, unit: :months }.shift(on("2027-03-31"), -1) == on("2027-02-28")
  expect Tenor { count: 1, unit: :years }.shift(on("2028-02-29"), 1) == on("2029-02-28")
}

test "no shift leaves the years 0 to 9999" {
  tenor = Tenor { count: each(1, 3_652_424), unit: each(:days, :weeks, :months, :years) }
  expect tenor.shift(on("9999-12-31"), 1) fails OutOfRange {}
  expect tenor.shift(on("0000-01-01"), -1) fails OutOfRange {}
}

test "business days skip weekends and holidays" {
  expect london_days(2).shift(on("2027-03-24"), 1) == on("2027-03-30")
  expect london_days(2).shift(on("2027-03-30"), -1) == on("2027-03-24")
  expect london_days(1).shift(on("2027-03-27"), 1) == on("2027-03-30")
  expect london_days(1).shift(on("2027-03-27"), -1) == on("2027-03-25")
  expect london_days(0).shift(on("2027-03-27"), each(1, -1)) == on("2027-03-30")
  expect london_days(2).shift(on("2027-12-29"), 1) fails Uncovered { .. }
}

test "a schedule doesn't drift after a short month, and ends on its last date" {
  monthly = Tenor { count: 1, unit: :months }
  expect dates(monthly, "2027-01-31", "2027-03-31") == "2027-01-31 2027-02-28 2027-03-31"
  expect dates(monthly, "2027-01-15", "2027-03-01") == "2027-01-15 2027-02-15 2027-03-01"
  expect dates(monthly, "2027-01-15", "2027-01-15") == "2027-01-15"
  expect dates(monthly, "9999-12-15", "9999-12-31") == "9999-12-15 9999-12-31"
}

test "a schedule in business days has only business days" {
  expect dates(london_days(1), "2027-03-24", "2027-03-30") == "2027-03-24 2027-03-25 2027-03-30"
  expect dates(london_days(2), "2027-03-27", "2027-04-04") == "2027-03-30 2027-04-01"
  expect dates(london_days(1), "2027-03-26", "2027-03-29") == ""
}

test "an average of quarter ends waits for the last day of its last month" with scenarios {
  input = `
    currency USD
    observable S

    let ends = (every 3 months from 2027-10-01 to 2028-04-01) - 1 day
    contract asian {
      Bank pays Client USD average(S(ends)) on 2028-03-30
    }
    `
  expected = `
    contract asian: REJECTED

      2028-03-30  Bank pays Client USD average(S(ends))
        at book.txt:6:3
        amount known on 2028-03-31
        needs S on 2027-09-30, for the amount
        needs S on 2027-12-31, for the amount
        needs S on 2028-03-31, for the amount
        error: depends on S on 2028-03-31, 1 day later
          through the amount
          observed at book.txt:6:32

    0 accepted, 1 rejected

    `
  expect_result(input, CommandResult { exit_code: 1, stdout: expected })
}

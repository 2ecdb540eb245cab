// Conversion to UTC, then own dates, then the zones that may be written, and last summer time.
import server/scenarios { CommandResult }
import ./main { expect_result, refusal }
import ./outcomes { arrival, deadline, outcome, outcome_of_file }

test "a zone is converted last, and may lead into the day before or after" {
  expect arrival("published at 08:00 {each("UTC", "UTC+00:00", "UTC-00:00")}")
    == "2027-03-26 at 08:00"
  expect arrival("published at 08:00 UTC{each("-", " -", "- ", " - ")}03:30")
    == "2027-03-26 at 11:30"
  expect arrival("following London published at 08:59 UTC+09:00") == "2027-03-29 at 23:59"
  expect arrival("published 1 business day in London later at 00:00 UTC+14:00")
    == "2027-03-29 at 10:00"
  expect deadline("preceding London cutoff at 23:59 UTC-12:00") == "2027-03-26 at 11:59"
  expect deadline("cutoff 0 business days in London earlier at 20:00 UTC-04:00")
    == "2027-03-26 at 00:00"
}

test "a publication and a cutoff are compared in UTC" with scenarios {
  input = `
    observable SOFR preceding NewYork published 1 business day in NewYork later at 08:00 UTC-04:00
    currency JPY modified following Tokyo cutoff 1 business day in Tokyo earlier at 15:00 UTC+09:00
    contract coupon {
      Bank pays Client JPY 100 * SOFR(2027-06-15) on 2027-06-17
    }
    `
  expected = `
    contract coupon: REJECTED

      2027-06-17  Bank pays Client JPY 100 * SOFR(2027-06-15)
        at book.txt:4:3
        cutoff on 2027-06-16 at 06:00
        amount known on 2027-06-16 at 12:00
        needs SOFR on 2027-06-15 (published 2027-06-16 at 12:00), for the amount
        error: depends on SOFR on 2027-06-15 (published 2027-06-16 at 12:00), later that day
          through the amount
          observed at book.txt:4:30

    0 accepted, 1 rejected

    `
  expect_result(input, CommandResult { exit_code: 1, stdout: expected })
}

test "one moment in three zones is a tie, and UTC is still a name" with scenarios {
  input = `
    party UTC
    observable NIFTY published at 15:30 UTC+05:30
    currency GBP modified following London cutoff at 11:00 UTC + 01:00
    currency EUR cutoff at 10:00 UTC
    contract just_in_time {
      Bank pays UTC GBP 2 * NIFTY(2027-06-15) on 2027-06-15
      UTC pays Bank EUR 3 * NIFTY(2027-06-15) on 2027-06-15
    }
    `
  expected = `
    contract just_in_time: accepted

      2027-06-15  Bank pays UTC GBP 2 * NIFTY(2027-06-15)
        at book.txt:6:3
        cutoff on 2027-06-15 at 10:00
        amount known on 2027-06-15 at 10:00
        needs NIFTY on 2027-06-15 (published 2027-06-15 at 10:00), for the amount

      2027-06-15  UTC pays Bank EUR 3 * NIFTY(2027-06-15)
        at book.txt:7:3
        cutoff on 2027-06-15 at 10:00
        amount known on 2027-06-15 at 10:00
        needs NIFTY on 2027-06-15 (published 2027-06-15 at 10:00), for the amount

    1 accepted, 0 rejected

    `
  expect_result(input, CommandResult { stdout: expected })
}

test "Friday evening in New York is Saturday, and isn't adjusted again" with scenarios {
  input = `
    observable Close following NewYork published at 20:00 UTC-04:00
    currency USD modified following NewYork
    contract friday {
      Bank pays Client USD 5 * Close(2027-06-11) on 2027-06-11
    }
    `
  expected = `
    expressions of friday
      known from the start  5  (book.txt:4:24)
      known on 2027-06-12 at 00:00  Close on 2027-06-11 (published 2027-06-12 at 00:00)  (book.txt:4:28)
      known on 2027-06-12 at 00:00  5 * Close(2027-06-11)  (book.txt:4:24)

    contract friday: REJECTED

      2027-06-11  Bank pays Client USD 5 * Close(2027-06-11)
        at book.txt:4:3
        amount known on 2027-06-12 at 00:00
        needs Close on 2027-06-11 (published 2027-06-12 at 00:00), for the amount
        error: depends on Close on 2027-06-11 (published 2027-06-12 at 00:00), 1 day later
          through the amount
          observed at book.txt:4:28

    0 accepted, 1 rejected

    `
  expect_result(input, CommandResult { exit_code: 1, stdout: expected }, "--expressions")
}

test "Monday morning in Tokyo is before the end of Sunday" with scenarios {
  input = `
    observable Rainfall
    currency JPY modified following Tokyo cutoff at 08:00 UTC+09:00
    contract sunday_rain {
      Bank pays Client JPY 7 * Rainfall(2027-06-13) on 2027-06-14
    }
    contract saturday_rain {
      Bank pays Client JPY 7 * Rainfall(2027-06-12) on 2027-06-14
    }
    `
  expected = `
    contract sunday_rain: REJECTED

      2027-06-14  Bank pays Client JPY 7 * Rainfall(2027-06-13)
        at book.txt:4:3
        cutoff on 2027-06-13 at 23:00
        error: depends on Rainfall on 2027-06-13, later that day
          through the amount
          observed at book.txt:4:28

    contract saturday_rain: accepted
    1 accepted, 1 rejected

    `
  expect_result(input, CommandResult { exit_code: 1, stdout: expected }, "--brief")
}

test "choices in two zones are compared and shown in UTC" with scenarios {
  input = `
    currency USD modified following NewYork cutoff at 14:00
    contract two_cuts {
      Client chooses on 2027-06-15 at 15:00 UTC+09:00 {
        extend {
          Client chooses on 2027-06-15 at 10:00 UTC-04:00 {
            exercise { Bank pays Client USD 100 on 2027-06-15 }
            lapse {}
          }
        }
        lapse {}
      }
    }
    `
  expected = `
    contract two_cuts: accepted

      2027-06-15  Client chooses at 06:00
        at book.txt:3:3
        needs nothing

      2027-06-15  Client chooses at 14:00
        at book.txt:5:7
        needs the decision of Client on 2027-06-15 at 06:00, to be extend

      2027-06-15  Bank pays Client USD 100
        at book.txt:6:20
        cutoff on 2027-06-15 at 14:00
        amount known from the start
        needs the decision of Client on 2027-06-15 at 06:00, to be extend
        needs the decision of Client on 2027-06-15 at 14:00, to be exercise

    1 accepted, 0 rejected

    `
  expect_result(input, CommandResult { stdout: expected })
}

test "a conversion may leave its calendar, but not the years 0 to 9999" {
  names = `
    observable Late following London published at 23:59 UTC-00:01
    observable Last published at 23:59 UTC-00:01
    currency JPY cutoff at 00:00 UTC+00:01
    `
  expect outcome_of_file(
    "{names} contract c \{ Bank pays Client XAU Late(2027-12-31) on 2027-12-31 }"
  ) == "12-31!"
  body = each("let x = Last(9999-12-31)", "Bank pays Client JPY 1 on 0000-01-01")
  expect outcome_of_file("{names} contract c \{ {body} }")
    == "this leads to a date outside the years 0 to 9999"
}

test "no zone lets a payment use the next day's price" with scenarios {
  input = `
    observable Open published at 08:00 UTC+09:00
    observable Fix published at 00:00
    currency GBP
    currency USD cutoff at 20:00 UTC-04:00
    contract early_price { Bank pays Client GBP Open(2027-06-16) on 2027-06-15 }
    contract late_cutoff { Bank pays Client USD Fix(2027-06-16) on 2027-06-15 }
    contract same_day { Bank pays Client USD Open(2027-06-16) on 2027-06-16 }
    `
  expected = `
    contract early_price: REJECTED

      2027-06-15  Bank pays Client GBP Open(2027-06-16)
        at book.txt:5:24
        error: depends on Open on 2027-06-16 (published 2027-06-15 at 23:00), whose own date, 2027-06-16, is after 2027-06-15
          through the amount
          observed at book.txt:5:45

    contract late_cutoff: REJECTED

      2027-06-15  Bank pays Client USD Fix(2027-06-16)
        at book.txt:6:24
        cutoff on 2027-06-16 at 00:00
        error: depends on Fix on 2027-06-16 (published 2027-06-16 at 00:00), whose own date, 2027-06-16, is after 2027-06-15
          through the amount
          observed at book.txt:6:45

    contract same_day: accepted
    1 accepted, 2 rejected

    `
  expect_result(input, CommandResult { exit_code: 1, stdout: expected }, "--brief")
}

test "a choice's zone may make a need late, but excuses none that has a later date" {
  tokyo = `Client chooses on 2027-06-02 at 08:00 UTC+09:00 { a { stop } b {} }`
  new_york = `Bank chooses on 2027-06-01 at 20:00 UTC-04:00 { a { stop } b {} }`
  pay = "Bank pays Client USD 1 on"
  expect outcome("{each(tokyo, new_york)} {pay} 2027-06-01 {pay} 2027-06-02")
    .ends_with(" 06-01! 06-02")
  expect outcome("{new_york} {tokyo}") == "06-01 06-02!"
  expect outcome("{tokyo} {new_york}") == "06-02 06-01!"
  expect outcome("if SPX(2027-06-01) > 1 \{ {tokyo} } else \{ {new_york} }") == "06-02! 06-01"
}

test "a decision that comes in time but has a later date is shown with both own dates"
    with scenarios {
  input = `
    currency USD
    observable S

    contract two_desks {
      Client chooses on 2027-06-16 at 08:00 UTC+09:00 { cancel { stop } keep {} }
      Bank chooses on 2027-06-15 at 21:00 UTC-04:00 { call {} wait {} }
    }
    `
  expected = `
    contract two_desks: REJECTED

      2027-06-16  Bank chooses at 01:00
        at book.txt:6:3
        error: depends on the decision of Client on 2027-06-15 at 23:00, whose own date, 2027-06-16, is after 2027-06-15
          decided at book.txt:5:3

    0 accepted, 1 rejected

    `
  expect_result(input, CommandResult { exit_code: 1, stdout: expected }, "--brief")
}

test "zones run from UTC-12:00 to UTC+14:00" with scenarios {
  input = `
    observable Tide published at 14:00 UTC+14:00
    currency USD cutoff at 11:59 UTC-12:00
    contract far_apart {
      Bank pays Client USD 9 * Tide(2027-06-15) on 2027-06-15
    }
    `
  expected = `
    contract far_apart: accepted

      2027-06-15  Bank pays Client USD 9 * Tide(2027-06-15)
        at book.txt:4:3
        cutoff on 2027-06-15 at 23:59
        amount known on 2027-06-15 at 00:00
        needs Tide on 2027-06-15 (published 2027-06-15 at 00:00), for the amount

    1 accepted, 0 rejected

    `
  expect_result(input, CommandResult { stdout: expected })
}

test "a zone beyond UTC+14:00 is refused" with scenarios {
  input = `
    currency JPY cutoff at 15:00 UTC+14:01
    contract fee { Bank pays Client JPY 1 on 2027-06-15 }
    `
  expect_result(input, refusal("book.txt:1:30: a zone has to be from UTC-12:00 to UTC+14:00"))
}

test "a zone without its minutes is refused" with scenarios {
  input = `
    currency JPY cutoff at 15:00 UTC+9
    contract fee { Bank pays Client JPY 1 on 2027-06-15 }
    `
  expect_result(
    input,
    refusal("book.txt:1:34: expected hours and minutes, as in `UTC+09:00`, but found `9`"),
  )
}

test "a zone that's malformed or out of range is refused" {
  expect arrival("published at 08:00 {each("UTC-12:01", "UTC-14:00", "UTC+14:01")}")
    == "a zone has to be from UTC-12:00 to UTC+14:00"
  offset = each("9:00", "09:60", "24:00")
  expect arrival("published at 08:00 UTC+{offset}")
    == "{offset} isn't a time of the form HH:MM, from 00:00 to 23:59"
  expect arrival("published at 08:00 UTC{each("+", "+0900", "+-09:00")}")
    .starts_with("expected hours and minutes")
  expect arrival("published at 08:00 {each("utc", "EST", "+09:00", "UTC 09:00", "UTC UTC")}")
    .starts_with("expected a declaration")
}

test "a zone with no time is refused" {
  expect arrival("published UTC") == "expected `later`, but found the keyword `let`"
  expect arrival("published UTC+09:00") == "expected an expression, but found `09:00`"
  expect deadline("cutoff at UTC+09:00") == "expected a time, such as `15:00`, but found `UTC`"
  expect deadline("cutoff 1 day earlier UTC+09:00").starts_with("expected a declaration")
}

test "a choice's zone needs a time, and can't lead outside the years 0 to 9999" {
  expect outcome(`Bank chooses on 2027-06-01 UTC { a {} b {} }`) == "expected `\{`, but found `UTC`"
  when = each("0000-01-01 at 00:00 UTC+00:01", "9999-12-31 at 23:59 UTC-00:01")
  expect outcome("Bank chooses on {when} \{ a \{} b \{} }")
    == "this leads to a date outside the years 0 to 9999"
}

test "a length or a calendar may be called UTC" {
  expect arrival("published UTC later at 07:00 UTC", "let UTC = 1 day") == "2027-03-27 at 07:00"
  expect arrival("following UTC published at 07:00", "let UTC = London") == "2027-03-30 at 07:00"
}

// These two are README.md's advice, for New York: UTC-05:00 in winter, and UTC-04:00 in summer.
const all_year = `contract c { for d in [2027-06-15, 2027-12-15] { Bank pays Client Y X(d) on d } }`

test "winter's offset catches a late publication, and may reject one that's just in time" {
  text = "observable X published at 08:00 ZONE currency Y cutoff at 12:30 {all_year}"
  expect outcome_of_file(text.replace("ZONE", "UTC-04:00")) == "06-15 12-15"
  expect outcome_of_file(text.replace("ZONE", "UTC-05:00")) == "06-15! 12-15!"
}

test "summer's offset catches a missed cutoff, and may reject one that's just met" {
  text = "observable X published at 12:30 currency Y cutoff at 08:00 ZONE {all_year}"
  expect outcome_of_file(text.replace("ZONE", "UTC-05:00")) == "06-15 12-15"
  expect outcome_of_file(text.replace("ZONE", "UTC-04:00")) == "06-15! 12-15!"
}

// Publications, then cutoffs, then the times of choices, and last the words that declare them.
import server/scenarios { CommandResult }
import ./main { expect_result, refusal }
import ./outcomes { arrival, deadline, outcome, outcome_of_file }

test "an arrival is counted from the adjusted date, and isn't adjusted again" {
  expect arrival("following London published at 00:00") == "2027-03-30 at 00:00"
  expect arrival("preceding London published 2 days later") == "2027-03-27"
  expect arrival("following London published 11 months later at 23:59") == "2028-02-29 at 23:59"
  expect arrival("published 0 business days in London & NewYork later") == "2027-03-30"
  expect arrival("published 9000 years later") == "this leads to a date outside the years 0 to 9999"
}

test "an average can't be paid until its last fixing is published" with scenarios {
  input = `
    currency USD modified following NewYork
    observable SOFR preceding NewYork published 1 business day in NewYork later at 13:00
    let rate = average(SOFR([2027-06-16, 2027-06-18]))
    contract early {
      Bank pays Client USD 100 * rate on 2027-06-17
    }
    contract delayed {
      Bank pays Client USD 100 * rate on 2027-06-18
    }
    `
  expected = `
    contract early: REJECTED

      2027-06-17  Bank pays Client USD 100 * rate
        at book.txt:5:3
        amount known on 2027-06-21 at 13:00
        needs SOFR on 2027-06-16 (published 2027-06-17 at 13:00), for the amount
        needs SOFR on 2027-06-17 (published 2027-06-21 at 13:00), for the amount
        error: depends on SOFR on 2027-06-17 (published 2027-06-21 at 13:00), 4 days later
          through the amount
          observed at book.txt:3:20, moved from 2027-06-18 by preceding NewYork

    contract delayed: accepted

      2027-06-21  Bank pays Client USD 100 * rate
        at book.txt:8:3, moved from 2027-06-18 by modified following NewYork
        amount known on 2027-06-21 at 13:00
        needs SOFR on 2027-06-16 (published 2027-06-17 at 13:00), for the amount
        needs SOFR on 2027-06-17 (published 2027-06-21 at 13:00), for the amount

    1 accepted, 1 rejected

    `
  expect_result(input, CommandResult { exit_code: 1, stdout: expected })
}

test "an expression is listed with the time at which it's known" with scenarios {
  input = `
    currency GBP modified following London
    observable CPI published 6 weeks later at 07:00
    observable FTSE following London
    contract real_return {
      Bank pays Client GBP FTSE(2027-06-01) / CPI(2027-05-01) on 2027-06-14
    }
    `
  expected = `
    expressions of real_return
      known on 2027-06-01   FTSE on 2027-06-01  (book.txt:5:24)
      known on 2027-06-12 at 07:00  CPI on 2027-05-01 (published 2027-06-12 at 07:00)  (book.txt:5:43)
      known on 2027-06-12 at 07:00  FTSE(2027-06-01) / CPI(2027-05-01)  (book.txt:5:24)

    contract real_return: accepted

      2027-06-14  Bank pays Client GBP FTSE(2027-06-01) / CPI(2027-05-01)
        at book.txt:5:3
        amount known on 2027-06-12 at 07:00
        needs CPI on 2027-05-01 (published 2027-06-12 at 07:00), for the amount
        needs FTSE on 2027-06-01, for the amount

    1 accepted, 0 rejected

    `
  expect_result(input, CommandResult { stdout: expected }, "--expressions")
}

test "an arrival beyond its calendar is refused" with scenarios {
  input = `
    currency USD
    observable SOFR preceding NewYork published 1 business day in NewYork later
    contract year_end {
      Bank pays Client USD SOFR(2027-12-31) on 2028-02-01
    }
    `
  expect_result(input, refusal("book.txt:4:24: the calendar NewYork doesn't cover 2028-01-01"))
}

test "a malformed `published` is refused" {
  expect arrival("published") == "expected an expression, but found the keyword `let`"
  expect arrival("published 13:00") == "expected an expression, but found `13:00`"
  expect arrival("published 1 day earlier") == "expected `later`, but found `earlier`"
  expect arrival("published 1 day at 13:00") == "expected `later`, but found `at`"
  expect arrival("published 1 later") == "expected a length of time, but this is an amount"
  expect arrival("published -1 day later") == "expected an amount, but this is a length of time"
  expect outcome_of_file("observable X published at")
    == "expected a time, such as `15:00`, but found the end of the file"
  expect arrival(
    each(
      "cutoff at 13:00",
      "published at 13:00 1 day later",
      "published at 13:00 published at 14:00",
      "published 1 day later following London",
      "published at 13:00, Y",
    )
  ).starts_with("expected a declaration")
}

test "a deadline is counted from the adjusted date, and isn't adjusted again" {
  expect deadline("following London cutoff at 00:00") == "2027-03-30 at 00:00"
  expect deadline("following London cutoff 2 days earlier") == "2027-03-28"
  expect deadline("following London cutoff 1 month earlier at 23:59") == "2027-02-28 at 23:59"
  expect deadline("cutoff {each(0, 1)} business days in London earlier") == "2027-03-25"
}

test "a condition has to arrive by the cutoff, which a brief report shows" with scenarios {
  input = `
    let notice = 1 business day in Tokyo
    currency JPY modified following Tokyo cutoff notice earlier at 06:00
    observable NDX, SPX following NewYork published at 21:00
    contract digital {
      if NDX(2027-04-30) > SPX(2027-04-29) {
        Bank pays Client JPY 1_000 on 2027-05-03
      }
    }
    `
  expected = `
    contract digital: REJECTED

      2027-05-06  Bank pays Client JPY 1_000
        at book.txt:6:5, moved from 2027-05-03 by modified following Tokyo
        cutoff on 2027-04-30 at 06:00
        error: depends on NDX on 2027-04-30 (published 2027-04-30 at 21:00), later that day
          through the condition NDX(2027-04-30) > SPX(2027-04-29), at book.txt:5:6
          observed at book.txt:5:6

    0 accepted, 1 rejected

    `
  expect_result(input, CommandResult { exit_code: 1, stdout: expected }, "--brief")
}

test "0 business days earlier is the preceding one, and a timing's words are still names"
    with scenarios {
  input = `
    currency USD following NewYork cutoff 0 business days in London earlier
    observable Rain published 1 day later
    let later = 2027-03-29
    let cutoff = 2
    contract weather {
      let at = 2027-03-25
      Bank pays Client USD Rain(at) - cutoff on later
    }
    `
  expected = `
    contract weather: REJECTED

      2027-03-29  Bank pays Client USD Rain(at) - cutoff
        at book.txt:7:3
        cutoff on 2027-03-25
        amount known on 2027-03-26
        needs Rain on 2027-03-25 (published 2027-03-26), for the amount
        error: depends on Rain on 2027-03-25 (published 2027-03-26), 1 day later
          through the amount
          observed at book.txt:7:24

    0 accepted, 1 rejected

    `
  expect_result(input, CommandResult { exit_code: 1, stdout: expected })
}

test "a cutoff that's malformed or can't be worked out is refused, though nothing is needed" {
  expect deadline("cutoff 100 business days in London earlier")
    == "the calendar London doesn't cover 2026-12-31"
  expect deadline("cutoff 2028 years earlier") == "this leads to a date outside the years 0 to 9999"
  expect deadline("cutoff") == "expected an expression, but found the keyword `contract`"
  expect deadline("cutoff 1 day later") == "expected `earlier`, but found `later`"
  expect deadline(each("published at 13:00", "cutoff at 13:00 following London"))
    .starts_with("expected a declaration")
}

test "a choice's time is both its deadline and its decision's arrival" {
  times = ["at 00:00", "at 14:59", "at 15:00", "at 23:59", ""]
  (outer, inner) = (each(0..5), each(0..5))
  body = each(
    `FIRST { a { SECOND { a {} b {} } } b {} }`,
    `FIRST { a { stop } b {} } SECOND { a {} b {} }`,
  )
    .replace("FIRST", "Client chooses on 2027-06-01 {times[outer]}")
    .replace("SECOND", "Bank chooses on 2027-06-01 {times[inner]}")
  expect outcome(body) == if outer <= inner { "06-01 06-01" } else { "06-01 06-01!" }
}

test "a choice can't wait for a price that's published later that day" with scenarios {
  input = `
    observable SPX following NewYork published at 21:00
    contract knock_out {
      if SPX(2027-06-15) > 7000 { stop }
      Client chooses on 2027-06-15 at 15:00 { exercise {} lapse {} }
    }
    `
  expected = `
    contract knock_out: REJECTED

      2027-06-15  Client chooses at 15:00
        at book.txt:4:3
        error: depends on SPX on 2027-06-15 (published 2027-06-15 at 21:00), later that day
          through the condition SPX(2027-06-15) > 7000, at book.txt:3:6
          observed at book.txt:3:6

    0 accepted, 1 rejected

    `
  expect_result(input, CommandResult { exit_code: 1, stdout: expected }, "--brief")
}

test "a need may arrive at the cutoff, but a decision with no time comes later" with scenarios {
  input = `
    currency GBP modified following London cutoff at 15:00
    observable Fix following London published at 15:00
    contract timed {
      if Fix(2027-06-15) > 1 {
        Client chooses on 2027-06-15 at 15:00 {
          exercise { Bank pays Client GBP 5 on 2027-06-15 }
          lapse {}
        }
      }
    }
    contract untimed {
      Client chooses on 2027-06-15 {
        cancel { stop }
        keep {}
      }
      Bank pays Client GBP 5 on 2027-06-15
    }
    `
  expected = `
    contract timed: accepted

      2027-06-15  Client chooses at 15:00
        at book.txt:5:5
        needs Fix on 2027-06-15 (published 2027-06-15 at 15:00), for a condition

      2027-06-15  Bank pays Client GBP 5
        at book.txt:6:18
        cutoff on 2027-06-15 at 15:00
        amount known from the start
        needs Fix on 2027-06-15 (published 2027-06-15 at 15:00), for a condition
        needs the decision of Client on 2027-06-15 at 15:00, to be exercise

    contract untimed: REJECTED

      2027-06-15  Client chooses
        at book.txt:12:3
        needs nothing

      2027-06-15  Bank pays Client GBP 5
        at book.txt:16:3
        cutoff on 2027-06-15 at 15:00
        amount known from the start
        needs the decision of Client on 2027-06-15, to be keep
        error: depends on the decision of Client on 2027-06-15, later that day
          decided at book.txt:12:3

    1 accepted, 1 rejected

    `
  expect_result(input, CommandResult { exit_code: 1, stdout: expected })
}

test "24:00 is refused" with scenarios {
  input = `
    currency USD cutoff at 24:00
    contract fee {
      Bank pays Client USD 1 on 2027-06-15
    }
    `
  expect_result(
    input,
    refusal("book.txt:1:24: 24:00 isn't a time of the form HH:MM, from 00:00 to 23:59"),
  )
}

test "a length may have any name, even one of a timing's own words" {
  name = each("published", "cutoff", "later", "earlier", "at")
  expect arrival("published {name} later", "let {name} = 1 day") == "2027-03-27"
  expect arrival("published {name} later at 07:00", "let {name} = 1 day") == "2027-03-27 at 07:00"
  expect arrival("published {name}(1 day) later", "let {name}(x) = x") == "2027-03-27"
  expect arrival("following {name} published at 07:00", "let {name} = London")
    == "2027-03-30 at 07:00"
}

test "an observable and a currency keep their timings under other names" {
  text = `
    observable Fix published at 15:01
    currency JPY cutoff at 15:00
    let yen = JPY
    template t(S, C) { Bank pays Client C S(2027-06-01) on 2027-06-01 }
    contract c { for money in [yen, USD] { include t(Fix, money) } }
    `
  expect outcome_of_file(text) == "06-01! 06-01"
}

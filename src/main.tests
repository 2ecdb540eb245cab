// These tests run the real main on a simulated machine.
import server/scenarios { CommandResult, run_command, start_command, write_file }
import ./samples { calendars_and_parties, markets }

const book = `
  contract early { Bank pays Client USD FTSE(2027-03-26) on 2027-03-26 }
  contract fee { Client pays Bank USD 5 on 2027-06-01 }
  `

fn with_tool(scene: fn()) {
  scenarios.run(main, autostart: false, files: [("markets", markets), ("book", book)], scene)
}

test "the report lists every payment, and a rejection exits with 1" with scenarios {
  expected = `
    contract early: REJECTED

      2027-03-29  Bank pays Client USD FTSE(2027-03-26)
        at book:1:18, moved from 2027-03-26 by following NewYork
        amount known on 2027-03-30
        needs FTSE on 2027-03-30, for the amount
        error: depends on FTSE on 2027-03-30, 1 day later
          through the amount
          observed at book:1:39, moved from 2027-03-26 by following London

    contract fee: accepted

      2027-06-01  Client pays Bank USD 5
        at book:2:16
        amount known from the start
        needs nothing

    1 accepted, 1 rejected

    `
  with_tool(() => {
    expect run_command("markets book") == CommandResult { exit_code: 1, stdout: expected }
  })
}

test "a brief report has only verdicts and backward dependencies" with scenarios {
  expected = `
    contract early: REJECTED

      2027-03-29  Bank pays Client USD FTSE(2027-03-26)
        at book:1:18, moved from 2027-03-26 by following NewYork
        error: depends on FTSE on 2027-03-30, 1 day later
          through the amount
          observed at book:1:39, moved from 2027-03-26 by following London

    contract fee: accepted
    1 accepted, 1 rejected

    `
  with_tool(() => {
    expect run_command("--brief markets book") == CommandResult { exit_code: 1, stdout: expected }
  })
}

// For each file, whether each payment of its contract sees ahead.
type Payments = List<Bool> where it.size <= 6
type Desk = List<Payments> where 1 <= it.size <= 8

test "every file and payment reaches the report" (desk: Desk, is_brief: Bool) with scenarios {
  with_tool(() => {
    var command: Text = if is_brief { "--brief markets" } else { "markets" }
    var expected = List<Text>()
    for file, payments in desk {
      expected.push("contract c{file}: {if payments.has(true) { "REJECTED" } else { "accepted" }}")
      var body = ""
      for at, sees_ahead in payments {
        payment = "Bank pays Client USD {at} * SPX(2027-06-0{if sees_ahead { 2 } else { 1 }})"
        body.add("{payment} on 2027-06-01\n")
        if sees_ahead or not is_brief { expected.push("  2027-06-01  {payment}") }
      }

      write_file("file{file}", "contract c{file} \{ {body} }")
      command.add(" file{file}")
    }

    rejected = desk.count(payments => payments.has(true))
    expected.push("{desk.size - rejected} accepted, {rejected} rejected")
    report = run_command(command)
    headings =
      report.stdout.lines().filter(line => not (line.is_empty() or line.starts_with("    ")))
    expect headings.join("\n") == expected.join("\n")
    expect report.exit_code == if rejected == 0 { 0 } else { 1 }
  })
}

test "accepted contracts exit with 0, and may come from standard input" with scenarios {
  with_tool(() => {
    expect run_command("-b markets -", input: book.lines()[1])
      == CommandResult { stdout: "contract fee: accepted\n1 accepted, 0 rejected\n" }
  })
}

test "every expression can be listed with the date on which it's known" with scenarios {
  input = `
    let mean = average(FTSE([2027-03-26, 2027-03-25]))
    contract c { for d in [2027-03-01, 2027-04-01] { let x = 2 * mean > SPX(d) } }
    let unused = 7
    `
  expected = `
    expressions outside any contract
      known on 2027-03-30   FTSE on 2027-03-30  (-:1:20)
      known on 2027-03-25   FTSE on 2027-03-25  (-:1:20)
      known on 2027-03-30   average(FTSE([2027-03-26, 2027-03-25]))  (-:1:12)

    expressions of c
      known from the start  2  (-:2:58)
      known on 2027-03-30   2 * mean  (-:2:58)
      known on 2027-03-01   SPX on 2027-03-01  (-:2:69)
      known on 2027-03-30   2 * mean > SPX(d)  (-:2:58)
      known on 2027-04-01   SPX on 2027-04-01  (-:2:69)
      known on 2027-04-01   2 * mean > SPX(d)  (-:2:58)

    expressions outside any contract
      known from the start  7  (-:3:14)

    contract c: accepted
    1 accepted, 0 rejected

    `
  with_tool(() => {
    expect run_command("-b -e markets -", input: input) == CommandResult { stdout: expected }
  })
}

test "a call is shown and dated as a call, and not as its function's body" with scenarios {
  input = `
    let x = 1 let double(x) = x * 2
    contract c { Bank pays Client USD double(SPX(2027-06-01)) on 2027-06-01 }
    `
  with_tool(() => {
    lines = run_command("-e markets -", input: input).stdout.lines().map(line => Text(line))
    expect lines.has("  2027-06-01  Bank pays Client USD double(SPX(2027-06-01))")
    expect lines.has("  known on 2027-06-01   double(SPX(2027-06-01))  (-:2:35)")
  })
}

fn refusal(message: Str) -> CommandResult { CommandResult { exit_code: 2, stderr: "{message}\n" } }

test "input that can't be checked exits with 2, and gives no verdict" with scenarios {
  with_tool(() => {
    write_file("binary", [0xff])
    expect run_command("book") == refusal("book:1:18: `Bank` isn't defined")
    expect run_command("markets book -", input: "\n  ?")
      == refusal("-:2:3: unexpected character `?`")
    expect run_command("markets") == refusal("foresight: there's no contract to check")
    expect run_command("markets x") == refusal(`foresight: "x": no such file or folder`)
    expect run_command("binary").exit_code == 2
    expect run_command("").exit_code == 2
  })
}

test "a mistake in a template says where the template was used" with scenarios {
  input = `
    template coupon(date) { Bank pays Client USD 1 on date }
    contract bond { include coupon(2028-01-05) }
    `
  with_tool(() => {
    expect run_command("markets -", input: input)
      == refusal("-:1:51: the calendar NewYork doesn't cover 2028-01-05\n  used at -:2:25")
  })
}

test "a reader that goes away ends the tool with 141" with scenarios {
  with_tool(() => {
    process = start_command("markets book")
    process.close_output()
    expect process.wait_for_exit(1m) == 141
  })
}

const example_markets: [u8] = embed "../examples/markets.txt"
const example_desk: [u8] = embed "../examples/desk.txt"
const example_easter: [u8] = embed "../examples/easter.txt"
const example_timings: [u8] = embed "../examples/timings.txt"

test "the examples get the verdicts that they speak of" with scenarios {
  with_tool(() => {
    write_file("markets", example_markets)
    write_file("desk", example_desk)
    write_file("easter", example_easter)
    write_file("timings", example_timings)

    desk = run_command("--expressions markets desk")
    expect desk.exit_code == 0 and desk.stdout.ends_with("\n4 accepted, 0 rejected\n")
    easter = run_command("markets easter")
    expect easter.exit_code == 1
      and easter.stdout.contains("error: depends on FTSE on 2027-03-30, 1 day later")
    timings = run_command("--brief markets timings").stdout
    expect timings.contains("(published 2027-06-16 at 13:00), later that day")
    expect timings.ends_with("contract three_days_later: accepted\n1 accepted, 1 rejected\n")
  })
}

// Runs the command on a book, which has to declare its own currencies and observables.
fn expect_result(input: Str, expected: CommandResult, flag: Str = "") {
  with_tool(() => {
    write_file("markets.txt", calendars_and_parties)
    write_file("book.txt", input)
    expect run_command("{flag} markets.txt book.txt") == expected
  })
}

test "an average can't be paid until its last fixing is published" with scenarios {
  input = `
    currency USD modified following NewYork
    observable SOFR preceding NewYork published 1 business day in NewYork later at 13:00
    let rate = average(SOFR([2027-06-16, 2027-06-18]))
    contract early {
      Bank pays Client USD 100 * rate on 2027-06-17
    }
    contract delayed {
      Bank pays Client USD 100 * rate on 2027-06-18
    }
    `
  expected = `
    contract early: REJECTED

      2027-06-17  Bank pays Client USD 100 * rate
        at book.txt:5:3
        amount known on 2027-06-21 at 13:00
        needs SOFR on 2027-06-16 (published 2027-06-17 at 13:00), for the amount
        needs SOFR on 2027-06-17 (published 2027-06-21 at 13:00), for the amount
        error: depends on SOFR on 2027-06-17 (published 2027-06-21 at 13:00), 4 days later
          through the amount
          observed at book.txt:3:20, moved from 2027-06-18 by preceding NewYork

    contract delayed: accepted

      2027-06-21  Bank pays Client USD 100 * rate
        at book.txt:8:3, moved from 2027-06-18 by modified following NewYork
        amount known on 2027-06-21 at 13:00
        needs SOFR on 2027-06-16 (published 2027-06-17 at 13:00), for the amount
        needs SOFR on 2027-06-17 (published 2027-06-21 at 13:00), for the amount

    1 accepted, 1 rejected

    `
  expect_result(input, CommandResult { exit_code: 1, stdout: expected })
}

test "an expression is listed with the time at which it's known" with scenarios {
  input = `
    currency GBP modified following London
    observable CPI published 6 weeks later at 07:00
    observable FTSE following London
    contract real_return {
      Bank pays Client GBP FTSE(2027-06-01) / CPI(2027-05-01) on 2027-06-14
    }
    `
  expected = `
    expressions of real_return
      known on 2027-06-01   FTSE on 2027-06-01  (book.txt:5:24)
      known on 2027-06-12 at 07:00  CPI on 2027-05-01 (published 2027-06-12 at 07:00)  (book.txt:5:43)
      known on 2027-06-12 at 07:00  FTSE(2027-06-01) / CPI(2027-05-01)  (book.txt:5:24)

    contract real_return: accepted

      2027-06-14  Bank pays Client GBP FTSE(2027-06-01) / CPI(2027-05-01)
        at book.txt:5:3
        amount known on 2027-06-12 at 07:00
        needs CPI on 2027-05-01 (published 2027-06-12 at 07:00), for the amount
        needs FTSE on 2027-06-01, for the amount

    1 accepted, 0 rejected

    `
  expect_result(input, CommandResult { stdout: expected }, "--expressions")
}

test "a choice can't wait for a price that's published later that day" with scenarios {
  input = `
    observable SPX following NewYork published at 21:00
    contract knock_out {
      if SPX(2027-06-15) > 7000 { stop }
      Client chooses on 2027-06-15 at 15:00 { exercise {} lapse {} }
    }
    `
  expected = `
    contract knock_out: REJECTED

      2027-06-15  Client chooses at 15:00
        at book.txt:4:3
        error: depends on SPX on 2027-06-15 (published 2027-06-15 at 21:00), later that day
          through the condition SPX(2027-06-15) > 7000, at book.txt:3:6
          observed at book.txt:3:6

    0 accepted, 1 rejected

    `
  expect_result(input, CommandResult { exit_code: 1, stdout: expected }, "--brief")
}

test "an arrival beyond its calendar is refused" with scenarios {
  input = `
    currency USD
    observable SOFR preceding NewYork published 1 business day in NewYork later
    contract year_end {
      Bank pays Client USD SOFR(2027-12-31) on 2028-02-01
    }
    `
  expect_result(input, refusal("book.txt:4:24: the calendar NewYork doesn't cover 2028-01-01"))
}

test "a condition has to arrive by the cutoff, which a brief report shows" with scenarios {
  input = `
    let notice = 1 business day in Tokyo
    currency JPY modified following Tokyo cutoff notice earlier at 06:00
    observable NDX, SPX following NewYork published at 21:00
    contract digital {
      if NDX(2027-04-30) > SPX(2027-04-29) {
        Bank pays Client JPY 1_000 on 2027-05-03
      }
    }
    `
  expected = `
    contract digital: REJECTED

      2027-05-06  Bank pays Client JPY 1_000
        at book.txt:6:5, moved from 2027-05-03 by modified following Tokyo
        cutoff on 2027-04-30 at 06:00
        error: depends on NDX on 2027-04-30 (published 2027-04-30 at 21:00), later that day
          through the condition NDX(2027-04-30) > SPX(2027-04-29), at book.txt:5:6
          observed at book.txt:5:6

    0 accepted, 1 rejected

    `
  expect_result(input, CommandResult { exit_code: 1, stdout: expected }, "--brief")
}

test "a need may arrive at the cutoff, but a decision with no time comes later" with scenarios {
  input = `
    currency GBP modified following London cutoff at 15:00
    observable Fix following London published at 15:00
    contract timed {
      if Fix(2027-06-15) > 1 {
        Client chooses on 2027-06-15 at 15:00 {
          exercise { Bank pays Client GBP 5 on 2027-06-15 }
          lapse {}
        }
      }
    }
    contract untimed {
      Client chooses on 2027-06-15 {
        cancel { stop }
        keep {}
      }
      Bank pays Client GBP 5 on 2027-06-15
    }
    `
  expected = `
    contract timed: accepted

      2027-06-15  Client chooses at 15:00
        at book.txt:5:5
        needs Fix on 2027-06-15 (published 2027-06-15 at 15:00), for a condition

      2027-06-15  Bank pays Client GBP 5
        at book.txt:6:18
        cutoff on 2027-06-15 at 15:00
        amount known from the start
        needs Fix on 2027-06-15 (published 2027-06-15 at 15:00), for a condition
        needs the decision of Client on 2027-06-15 at 15:00, to be exercise

    contract untimed: REJECTED

      2027-06-15  Client chooses
        at book.txt:12:3
        needs nothing

      2027-06-15  Bank pays Client GBP 5
        at book.txt:16:3
        cutoff on 2027-06-15 at 15:00
        amount known from the start
        needs the decision of Client on 2027-06-15, to be keep
        error: depends on the decision of Client on 2027-06-15, later that day
          decided at book.txt:12:3

    1 accepted, 1 rejected

    `
  expect_result(input, CommandResult { exit_code: 1, stdout: expected })
}

test "0 business days earlier is the preceding one, and a timing's words are still names"
    with scenarios {
  input = `
    currency USD following NewYork cutoff 0 business days in London earlier
    observable Rain published 1 day later
    let later = 2027-03-29
    let cutoff = 2
    contract weather {
      let at = 2027-03-25
      Bank pays Client USD Rain(at) - cutoff on later
    }
    `
  expected = `
    contract weather: REJECTED

      2027-03-29  Bank pays Client USD Rain(at) - cutoff
        at book.txt:7:3
        cutoff on 2027-03-25
        amount known on 2027-03-26
        needs Rain on 2027-03-25 (published 2027-03-26), for the amount
        error: depends on Rain on 2027-03-25 (published 2027-03-26), 1 day later
          through the amount
          observed at book.txt:7:24

    0 accepted, 1 rejected

    `
  expect_result(input, CommandResult { exit_code: 1, stdout: expected })
}

test "24:00 is refused" with scenarios {
  input = `
    currency USD cutoff at 24:00
    contract fee {
      Bank pays Client USD 1 on 2027-06-15
    }
    `
  expect_result(
    input,
    refusal("book.txt:1:24: 24:00 isn't a time of the form HH:MM, from 00:00 to 23:59"),
  )
}

test "a publication and a cutoff are compared in UTC" with scenarios {
  input = `
    observable SOFR preceding NewYork published 1 business day in NewYork later at 08:00 UTC-04:00
    currency JPY modified following Tokyo cutoff 1 business day in Tokyo earlier at 15:00 UTC+09:00
    contract coupon {
      Bank pays Client JPY 100 * SOFR(2027-06-15) on 2027-06-17
    }
    `
  expected = `
    contract coupon: REJECTED

      2027-06-17  Bank pays Client JPY 100 * SOFR(2027-06-15)
        at book.txt:4:3
        cutoff on 2027-06-16 at 06:00
        amount known on 2027-06-16 at 12:00
        needs SOFR on 2027-06-15 (published 2027-06-16 at 12:00), for the amount
        error: depends on SOFR on 2027-06-15 (published 2027-06-16 at 12:00), later that day
          through the amount
          observed at book.txt:4:30

    0 accepted, 1 rejected

    `
  expect_result(input, CommandResult { exit_code: 1, stdout: expected })
}

test "one moment in three zones is a tie, and UTC is still a name" with scenarios {
  input = `
    party UTC
    observable NIFTY published at 15:30 UTC+05:30
    currency GBP modified following London cutoff at 11:00 UTC + 01:00
    currency EUR cutoff at 10:00 UTC
    contract just_in_time {
      Bank pays UTC GBP 2 * NIFTY(2027-06-15) on 2027-06-15
      UTC pays Bank EUR 3 * NIFTY(2027-06-15) on 2027-06-15
    }
    `
  expected = `
    contract just_in_time: accepted

      2027-06-15  Bank pays UTC GBP 2 * NIFTY(2027-06-15)
        at book.txt:6:3
        cutoff on 2027-06-15 at 10:00
        amount known on 2027-06-15 at 10:00
        needs NIFTY on 2027-06-15 (published 2027-06-15 at 10:00), for the amount

      2027-06-15  UTC pays Bank EUR 3 * NIFTY(2027-06-15)
        at book.txt:7:3
        cutoff on 2027-06-15 at 10:00
        amount known on 2027-06-15 at 10:00
        needs NIFTY on 2027-06-15 (published 2027-06-15 at 10:00), for the amount

    1 accepted, 0 rejected

    `
  expect_result(input, CommandResult { stdout: expected })
}

test "Friday evening in New York is Saturday, and isn't adjusted again" with scenarios {
  input = `
    observable Close following NewYork published at 20:00 UTC-04:00
    currency USD modified following NewYork
    contract friday {
      Bank pays Client USD 5 * Close(2027-06-11) on 2027-06-11
    }
    `
  expected = `
    expressions of friday
      known from the start  5  (book.txt:4:24)
      known on 2027-06-12 at 00:00  Close on 2027-06-11 (published 2027-06-12 at 00:00)  (book.txt:4:28)
      known on 2027-06-12 at 00:00  5 * Close(2027-06-11)  (book.txt:4:24)

    contract friday: REJECTED

      2027-06-11  Bank pays Client USD 5 * Close(2027-06-11)
        at book.txt:4:3
        amount known on 2027-06-12 at 00:00
        needs Close on 2027-06-11 (published 2027-06-12 at 00:00), for the amount
        error: depends on Close on 2027-06-11 (published 2027-06-12 at 00:00), 1 day later
          through the amount
          observed at book.txt:4:28

    0 accepted, 1 rejected

    `
  expect_result(input, CommandResult { exit_code: 1, stdout: expected }, "--expressions")
}

test "Monday morning in Tokyo is before the end of Sunday" with scenarios {
  input = `
    observable Rainfall
    currency JPY modified following Tokyo cutoff at 08:00 UTC+09:00
    contract sunday_rain {
      Bank pays Client JPY 7 * Rainfall(2027-06-13) on 2027-06-14
    }
    contract saturday_rain {
      Bank pays Client JPY 7 * Rainfall(2027-06-12) on 2027-06-14
    }
    `
  expected = `
    contract sunday_rain: REJECTED

      2027-06-14  Bank pays Client JPY 7 * Rainfall(2027-06-13)
        at book.txt:4:3
        cutoff on 2027-06-13 at 23:00
        error: depends on Rainfall on 2027-06-13, later that day
          through the amount
          observed at book.txt:4:28

    contract saturday_rain: accepted
    1 accepted, 1 rejected

    `
  expect_result(input, CommandResult { exit_code: 1, stdout: expected }, "--brief")
}

test "zones run from UTC-12:00 to UTC+14:00" with scenarios {
  input = `
    observable Tide published at 14:00 UTC+14:00
    currency USD cutoff at 11:59 UTC-12:00
    contract far_apart {
      Bank pays Client USD 9 * Tide(2027-06-15) on 2027-06-15
    }
    `
  expected = `
    contract far_apart: accepted

      2027-06-15  Bank pays Client USD 9 * Tide(2027-06-15)
        at book.txt:4:3
        cutoff on 2027-06-15 at 23:59
        amount known on 2027-06-15 at 00:00
        needs Tide on 2027-06-15 (published 2027-06-15 at 00:00), for the amount

    1 accepted, 0 rejected

    `
  expect_result(input, CommandResult { stdout: expected })
}

test "a zone beyond UTC+14:00 is refused" with scenarios {
  input = `
    currency JPY cutoff at 15:00 UTC+14:01
    contract fee { Bank pays Client JPY 1 on 2027-06-15 }
    `
  expect_result(input, refusal("book.txt:1:30: a zone has to be from UTC-12:00 to UTC+14:00"))
}

test "a zone without its minutes is refused" with scenarios {
  input = `
    currency JPY cutoff at 15:00 UTC+9
    contract fee { Bank pays Client JPY 1 on 2027-06-15 }
    `
  expect_result(
    input,
    refusal("book.txt:1:34: expected hours and minutes, as in `UTC+09:00`, but found `9`"),
  )
}

test "no zone lets a payment use the next day's price" with scenarios {
  input = `
    observable Open published at 08:00 UTC+09:00
    observable Fix published at 00:00
    currency GBP
    currency USD cutoff at 20:00 UTC-04:00
    contract early_price { Bank pays Client GBP Open(2027-06-16) on 2027-06-15 }
    contract late_cutoff { Bank pays Client USD Fix(2027-06-16) on 2027-06-15 }
    contract same_day { Bank pays Client USD Open(2027-06-16) on 2027-06-16 }
    `
  expected = `
    contract early_price: REJECTED

      2027-06-15  Bank pays Client GBP Open(2027-06-16)
        at book.txt:5:24
        error: depends on Open on 2027-06-16 (published 2027-06-15 at 23:00), whose own date, 2027-06-16, is after 2027-06-15
          through the amount
          observed at book.txt:5:45

    contract late_cutoff: REJECTED

      2027-06-15  Bank pays Client USD Fix(2027-06-16)
        at book.txt:6:24
        cutoff on 2027-06-16 at 00:00
        error: depends on Fix on 2027-06-16 (published 2027-06-16 at 00:00), whose own date, 2027-06-16, is after 2027-06-15
          through the amount
          observed at book.txt:6:45

    contract same_day: accepted
    1 accepted, 2 rejected

    `
  expect_result(input, CommandResult { exit_code: 1, stdout: expected }, "--brief")
}

test "choices in two zones are compared and shown in UTC" with scenarios {
  input = `
    currency USD modified following NewYork cutoff at 14:00
    contract two_cuts {
      Client chooses on 2027-06-15 at 15:00 UTC+09:00 {
        extend {
          Client chooses on 2027-06-15 at 10:00 UTC-04:00 {
            exercise { Bank pays Client USD 100 on 2027-06-15 }
            lapse {}
          }
        }
        lapse {}
      }
    }
    `
  expected = `
    contract two_cuts: accepted

      2027-06-15  Client chooses at 06:00
        at book.txt:3:3
        needs nothing

      2027-06-15  Client chooses at 14:00
        at book.txt:5:7
        needs the decision of Client on 2027-06-15 at 06:00, to be extend

      2027-06-15  Bank pays Client USD 100
        at book.txt:6:20
        cutoff on 2027-06-15 at 14:00
        amount known from the start
        needs the decision of Client on 2027-06-15 at 06:00, to be extend
        needs the decision of Client on 2027-06-15 at 14:00, to be exercise

    1 accepted, 0 rejected

    `
  expect_result(input, CommandResult { stdout: expected })
}

fn lost_stop(place: Str, name: Str) -> Text {
  "{place}: `{name}` has a `stop` but no payment or choice, and a `stop` ends only its own template or contract"
}

test "a knock-out that's moved into a template is refused" with scenarios {
  input = `
    currency USD
    observable S

    template ko(d) { if S(d) > 120 { stop } }
    contract moved {
      include ko(2027-12-15)
      Bank pays Client USD 1 on 2027-06-15
    }
    `
  expect_result(input, refusal(lost_stop("book.txt:6:3", "ko")))
}

test "a contract that only stops can't be included" with scenarios {
  input = `
    currency USD
    observable S

    contract barrier { for d in [2027-09-15, 2027-12-15] { if S(d) > 120 { stop } } }
    contract note {
      include barrier
      Bank pays Client USD 1 on 2027-06-15
    }
    `
  expect_result(input, refusal(lost_stop("book.txt:6:3", "barrier")), "--brief")
}

test "a lost knock-out in a template says where the template was used" with scenarios {
  input = `
    currency USD
    observable S

    template ko(d) { if S(d) > 120 { stop } }
    template note(exit) { include exit(2027-12-15) Bank pays Client USD 1 on 2027-06-15 }
    contract c { include note(ko) }
    `
  expect_result(input, refusal(lost_stop("book.txt:5:23", "exit") + "\n  used at book.txt:6:22"))
}

test "a stop is allowed beside a payment or a choice, or where it isn't included" with scenarios {
  input = `
    currency USD
    observable S

    template unused(d) { if S(d) > 120 { stop } }
    template blank(d) {}
    template coupon(d) { Bank pays Client USD 5 on d }
    template guarded(d) { if S(d) > 120 { stop } include coupon(d) }
    template callable(d) { Bank chooses on d { call { stop } wait {} } }
    contract alone { if S(2027-12-15) > 120 { stop } }
    contract whole {
      include blank(2027-12-15)
      include guarded(2027-12-15)
      include callable(2027-12-15)
      Client pays Bank USD 1 on 2027-06-15
    }
    `
  expected = `
    contract alone: accepted

    contract whole: accepted

      2027-12-15  Bank pays Client USD 5
        at book.txt:6:22
        amount known from the start
        needs S on 2027-12-15, for a condition

      2027-12-15  Bank chooses
        at book.txt:8:24
        needs nothing

      2027-06-15  Client pays Bank USD 1
        at book.txt:14:3
        amount known from the start
        needs nothing

    2 accepted, 0 rejected

    `
  expect_result(input, CommandResult { exit_code: 0, stdout: expected })
}

test "a late condition that every round repeats gives each error once" with scenarios {
  input = `
    currency USD
    observable S

    contract accumulator {
      let dates = every 1 day from 2027-01-04 to 2027-01-06
      for d in dates {
        if max(S(dates)) > 120 { stop }
        Client pays Bank USD 100 - S(d) on d
      }
    }
    `
  expected = `
    contract accumulator: REJECTED

      2027-01-04  Client pays Bank USD 100 - S(d)
        at book.txt:8:5
        error: depends on S on 2027-01-05, 1 day later
          through the condition max(S(dates)) > 120, at book.txt:7:8
          observed at book.txt:7:12
        error: depends on S on 2027-01-06, 2 days later
          through the condition max(S(dates)) > 120, at book.txt:7:8
          observed at book.txt:7:12

      2027-01-05  Client pays Bank USD 100 - S(d)
        at book.txt:8:5
        error: depends on S on 2027-01-06, 1 day later
          through the condition max(S(dates)) > 120, at book.txt:7:8
          observed at book.txt:7:12

    0 accepted, 1 rejected

    `
  expect_result(input, CommandResult { exit_code: 1, stdout: expected }, "--brief")
}

test "a decision that can be passed by is needed only if it's reached" with scenarios {
  input = `
    currency USD
    observable S

    contract either {
      if S(2027-06-01) > 100 {
        Client chooses on 2027-06-15 { exercise {} lapse { stop } }
      } else {
        Client chooses on 2027-06-15 { exercise { stop } lapse {} }
      }
      Bank pays Client USD 1 on 2027-07-01
    }
    contract certain {
      if S(2027-06-01) > 100 {
        Client chooses on 2027-06-15 { exercise {} lapse { stop } }
      } else { stop }
      Bank pays Client USD 1 on 2027-07-01
    }
    `
  expected = `
    contract either: accepted

      2027-06-15  Client chooses
        at book.txt:6:5
        needs S on 2027-06-01, for a condition

      2027-06-15  Client chooses
        at book.txt:8:5
        needs S on 2027-06-01, for a condition

      2027-07-01  Bank pays Client USD 1
        at book.txt:10:3
        amount known from the start
        needs S on 2027-06-01, for a condition
        needs the decision of Client on 2027-06-15, to be exercise, if it's reached
        needs the decision of Client on 2027-06-15, to be lapse, if it's reached

    contract certain: accepted

      2027-06-15  Client chooses
        at book.txt:14:5
        needs S on 2027-06-01, for a condition

      2027-07-01  Bank pays Client USD 1
        at book.txt:16:3
        amount known from the start
        needs S on 2027-06-01, for a condition
        needs the decision of Client on 2027-06-15, to be exercise

    2 accepted, 0 rejected

    `
  expect_result(input, CommandResult { exit_code: 0, stdout: expected })
}

test "a late decision is an error even if it may not be reached" with scenarios {
  input = `
    currency USD
    observable S

    contract offer {
      Bank chooses on 2027-06-01 {
        offer {
          Client chooses on 2027-06-15 { redeem { stop } hold {} extend {} }
          Bank pays Client USD 2 on 2027-06-16
        }
        wait {}
      }
      Client chooses on 2027-06-14 { yes {} no {} }
    }
    `
  expected = `
    contract offer: REJECTED

      2027-06-01  Bank chooses
        at book.txt:5:3
        needs nothing

      2027-06-15  Client chooses
        at book.txt:7:7
        needs the decision of Bank on 2027-06-01, to be offer

      2027-06-16  Bank pays Client USD 2
        at book.txt:8:7
        amount known from the start
        needs the decision of Bank on 2027-06-01, to be offer
        needs the decision of Client on 2027-06-15, not to stop

      2027-06-14  Client chooses
        at book.txt:12:3
        needs the decision of Bank on 2027-06-01, not to stop
        needs the decision of Client on 2027-06-15, not to stop, if it's reached
        error: depends on the decision of Client on 2027-06-15, 1 day later
          decided at book.txt:7:7

    0 accepted, 1 rejected

    `
  expect_result(input, CommandResult { exit_code: 1, stdout: expected })
}

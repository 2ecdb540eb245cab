// The command itself: its files, options and exit codes. These tests run the real main on a
// simulated machine, and other subjects' tests do so through `expect_result`.
import server/scenarios { CommandResult, run_command, start_command, write_file }
import ./samples { calendars_and_parties, markets }

const book = `
  contract early { Bank pays Client USD FTSE(2027-03-26) on 2027-03-26 }
  contract fee { Client pays Bank USD 5 on 2027-06-01 }
  `

fn with_tool(scene: fn()) {
  scenarios.run(main, autostart: false, files: [("markets", markets), ("book", book)], scene)
}

// Runs the command on a book, which has to declare its own currencies and observables.
pub fn expect_result(input: Str, expected: CommandResult, flag: Str = "") {
  with_tool(() => {
    write_file("markets.txt", calendars_and_parties)
    write_file("book.txt", input)
    expect run_command("{flag} markets.txt book.txt") == expected
  })
}

pub fn refusal(message: Str) -> CommandResult {
  CommandResult { exit_code: 2, stderr: "{message}\n" }
}

test "the report lists every payment, and a rejection exits with 1" with scenarios {
  expected = `
    contract early: REJECTED

      2027-03-29  Bank pays Client USD FTSE(2027-03-26)
        at book:1:18, moved from 2027-03-26 by following NewYork
        amount known on 2027-03-30
        needs FTSE on 2027-03-30, for the amount
        error: depends on FTSE on 2027-03-30, 1 day later
          through the amount
          observed at book:1:39, moved from 2027-03-26 by following London

    contract fee: accepted

      2027-06-01  Client pays Bank USD 5
        at book:2:16
        amount known from the start
        needs nothing

    1 accepted, 1 rejected

    `
  with_tool(() => {
    expect run_command("markets book") == CommandResult { exit_code: 1, stdout: expected }
  })
}

test "a brief report has only verdicts and backward dependencies" with scenarios {
  expected = `
    contract early: REJECTED

      2027-03-29  Bank pays Client USD FTSE(2027-03-26)
        at book:1:18, moved from 2027-03-26 by following NewYork
        error: depends on FTSE on 2027-03-30, 1 day later
          through the amount
          observed at book:1:39, moved from 2027-03-26 by following London

    contract fee: accepted
    1 accepted, 1 rejected

    `
  with_tool(() => {
    expect run_command("--brief markets book") == CommandResult { exit_code: 1, stdout: expected }
  })
}

// For each file, whether each payment of its contract sees ahead.
type Payments = List<Bool> where it.size <= 6
type Desk = List<Payments> where 1 <= it.size <= 8

test "every file and payment reaches the report" (desk: Desk, is_brief: Bool) with scenarios {
  with_tool(() => {
    var command: Text = if is_brief { "--brief markets" } else { "markets" }
    var expected = List<Text>()
    for file, payments in desk {
      expected.push("contract c{file}: {if payments.has(true) { "REJECTED" } else { "accepted" }}")
      var body = ""
      for at, sees_ahead in payments {
        payment = "Bank pays Client USD {at} * SPX(2027-06-0{if sees_ahead { 2 } else { 1 }})"
        body.add("{payment} on 2027-06-01\n")
        if sees_ahead or not is_brief { expected.push("  2027-06-01  {payment}") }
      }

      write_file("file{file}", "contract c{file} \{ {body} }")
      command.add(" file{file}")
    }

    rejected = desk.count(payments => payments.has(true))
    expected.push("{desk.size - rejected} accepted, {rejected} rejected")
    report = run_command(command)
    headings =
      report.stdout.lines().filter(line => not (line.is_empty() or line.starts_with("    ")))
    expect headings.join("\n") == expected.join("\n")
    expect report.exit_code == if rejected == 0 { 0 } else { 1 }
  })
}

test "accepted contracts exit with 0, and may come from standard input" with scenarios {
  with_tool(() => {
    expect run_command("-b markets -", input: book.lines()[1])
      == CommandResult { stdout: "contract fee: accepted\n1 accepted, 0 rejected\n" }
  })
}

test "markets need a contract, and move its dates after its own adjustment" with scenarios {
  declarations = `
    currency USD following London & NewYork
    observable FTSE preceding London
    `
  input = `
    contract twice_moved {
      let close = FTSE(2027-03-26)
      if close > 8000 {
        Bank pays Client USD close on 2027-03-26 following NewYork
      }
    }
    `
  expected = `
    contract twice_moved: accepted

      2027-03-30  Bank pays Client USD FTSE(2027-03-25)
        at -:4:5, moved from 2027-03-26 by following NewYork, moved from 2027-03-29 by following London & NewYork
        amount known on 2027-03-25
        needs FTSE on 2027-03-25, for the amount and a condition

    1 accepted, 0 rejected

    `
  with_tool(() => {
    write_file("markets.txt", "{calendars_and_parties}\n{declarations}")
    expect run_command("markets.txt") == refusal("foresight: there's no contract to check")
    expect run_command("markets.txt -", input: input) == CommandResult { stdout: expected }
  })
}

test "every expression can be listed with the date on which it's known" with scenarios {
  input = `
    let mean = average(FTSE([2027-03-26, 2027-03-25]))
    contract c { for d in [2027-03-01, 2027-04-01] { let x = 2 * mean > SPX(d) } }
    let unused = 7
    `
  expected = `
    expressions outside any contract
      known on 2027-03-30   FTSE on 2027-03-30  (-:1:20)
      known on 2027-03-25   FTSE on 2027-03-25  (-:1:20)
      known on 2027-03-30   average(FTSE([2027-03-26, 2027-03-25]))  (-:1:12)

    expressions of c
      known from the start  2  (-:2:58)
      known on 2027-03-30   2 * mean  (-:2:58)
      known on 2027-03-01   SPX on 2027-03-01  (-:2:69)
      known on 2027-03-30   2 * mean > SPX(d)  (-:2:58)
      known on 2027-04-01   SPX on 2027-04-01  (-:2:69)
      known on 2027-04-01   2 * mean > SPX(d)  (-:2:58)

    expressions outside any contract
      known from the start  7  (-:3:14)

    contract c: accepted
    1 accepted, 0 rejected

    `
  with_tool(() => {
    expect run_command("-b -e markets -", input: input) == CommandResult { stdout: expected }
  })
}

test "a call is shown and dated as a call, and not as its function's body" with scenarios {
  input = `
    let x = 1 let double(x) = x * 2
    contract c { Bank pays Client USD double(SPX(2027-06-01)) on 2027-06-01 }
    `
  with_tool(() => {
    lines = run_command("-e markets -", input: input).stdout.lines().map(line => Text(line))
    expect lines.has("  2027-06-01  Bank pays Client USD double(SPX(2027-06-01))")
    expect lines.has("  known on 2027-06-01   double(SPX(2027-06-01))  (-:2:35)")
  })
}

test "input that can't be checked exits with 2, and gives no verdict" with scenarios {
  with_tool(() => {
    write_file("binary", [0xff])
    expect run_command("book") == refusal("book:1:18: `Bank` isn't defined")
    expect run_command("markets book -", input: "\n  ?")
      == refusal("-:2:3: unexpected character `?`")
    expect run_command("markets") == refusal("foresight: there's no contract to check")
    expect run_command("markets x") == refusal(`foresight: "x": no such file or folder`)
    expect run_command("binary").exit_code == 2
    expect run_command("").exit_code == 2
  })
}

test "a mistake in a template says where the template was used" with scenarios {
  input = `
    template coupon(date) { Bank pays Client USD 1 on date }
    contract bond { include coupon(2028-01-05) }
    `
  with_tool(() => {
    expect run_command("markets -", input: input)
      == refusal("-:1:51: the calendar NewYork doesn't cover 2028-01-05\n  used at -:2:25")
  })
}

test "a reader that goes away ends the tool with 141" with scenarios {
  with_tool(() => {
    process = start_command("markets book")
    process.close_output()
    expect process.wait_for_exit(1m) == 141
  })
}

const example_markets: [u8] = embed "../examples/markets.txt"
const example_desk: [u8] = embed "../examples/desk.txt"
const example_easter: [u8] = embed "../examples/easter.txt"
const example_timings: [u8] = embed "../examples/timings.txt"

test "the examples get the verdicts that they speak of" with scenarios {
  with_tool(() => {
    write_file("markets", example_markets)
    write_file("desk", example_desk)
    write_file("easter", example_easter)
    write_file("timings", example_timings)

    desk = run_command("--expressions markets desk")
    expect desk.exit_code == 0 and desk.stdout.ends_with("\n4 accepted, 0 rejected\n")
    easter = run_command("markets easter")
    expect easter.exit_code == 1
      and easter.stdout.contains("error: depends on FTSE on 2027-03-30, 1 day later")
    timings = run_command("--brief markets timings").stdout
    expect timings.contains("(published 2027-06-16 at 13:00), later that day")
    expect timings.ends_with("contract three_days_later: accepted\n1 accepted, 1 rejected\n")
  })
}

// What a paragraph says, then the order of its lines, and last the errors that are repeated.
import server/scenarios { CommandResult }
import ./books { read_book }
import ./main { expect_result }
import ./model/findings { plain_finding }
import ./samples { markets }
import ./verdicts { Verdict, judge }

// Each finding of the text's contract, with its paragraph, which has to be the slow model's too.
fn paragraphs(text: Str, is_brief: Bool) -> List<(Finding, Text)> {
  sources = [
    Source { name: "markets", text: "{markets} observable CPI published 6 weeks later" },
    Source { name: "c", text },
  ]
  book = read_book(sources.map(source => source.text[..]))
  reporter = Reporter { sources, formulas: book.formulas }
  judge(book.formulas, book.contracts[0].term).findings.map(finding => {
    paragraph = reporter.finding(finding, is_brief)
    expect paragraph == reporter.finding(plain_finding(book.formulas, finding.event), is_brief)
    (finding, paragraph)
  })
}

// The same in brief, for a contract that has to be rejected.
fn rejected_paragraphs(text: Str) -> List<(Finding, Text)> {
  found = paragraphs(text, is_brief: true)
  expect not Verdict { findings: found.map(((finding, _)) => finding) }.is_accepted()
  found
}

// The lines about the last event of a contract.
fn last_paragraph(body: Str, is_brief: Bool = false) -> List<Text> {
  found = paragraphs("contract c \{\n{body}\n}", is_brief)
  (_, paragraph) = found.last() else panic("no events")
  paragraph.trim().lines().map(line => Text(line.trim()))
}

test "a fixed payment needs nothing" {
  expect last_paragraph("Bank pays Client USD 1 # one\n  + 2 on 2027-03-26") == [
    "2027-03-29  Bank pays Client USD 1 + 2",
    "at c:2:1, moved from 2027-03-26 by following NewYork",
    "amount known from the start",
    "needs nothing",
  ]
}

test "a payment of one fixing isn't shown as a payment of them all" {
  dates = "let dates = [2027-06-01, 2027-06-02]"
  expect last_paragraph("{dates} Bank pays Client USD first(SPX(dates)) on 2027-06-01")[0]
    == "2027-06-01  Bank pays Client USD first(SPX(dates))"
  expect last_paragraph("{dates} for x in SPX(dates) \{ Bank pays Client USD x on 2027-06-03 }")[0]
    == "2027-06-03  Bank pays Client USD SPX(2027-06-02)"
}

test "needs are listed once each, by date, with what they're for" {
  body = `
    let a = 2027-06-01 let b = 2027-06-02
    if SPX(b) > FTSE(a) { Bank pays Client USD SPX(b) * SPX(b) / SPX(a) on b }
    `
  expect last_paragraph(body)[2..] == [
    "amount known on 2027-06-02",
    "needs FTSE on 2027-06-01, for a condition",
    "needs SPX on 2027-06-01, for the amount",
    "needs SPX on 2027-06-02, for the amount and a condition",
  ]
}

test "a decision is listed with the option that leads to the payment" {
  body = `
    Bank chooses on 2027-06-01 { call { stop } wait {} }
    Bank chooses on 2027-06-02 { call { stop } wait {} extend {} }
    Client chooses on 2027-06-03 { lapse {} exercise { Bank pays Client USD 1 on 2027-06-03 } }
    `
  expect last_paragraph(body)[3..] == [
    "needs the decision of Bank on 2027-06-01, to be wait",
    "needs the decision of Bank on 2027-06-02, not to stop",
    "needs the decision of Client on 2027-06-03, to be exercise",
  ]
}

test "a late need says how it arises" {
  body = `
    Client chooses on 2027-03-27 modified following NewYork { lapse {} exercise {
    if FTSE(2027-03-26) > 1 { Bank pays Client XAU SPX(2027-03-27) on 2027-03-26 } } }
    `
  expect last_paragraph(body, is_brief: true)[2..] == [
    "error: depends on SPX on 2027-03-27, 1 day later",
    "through the amount",
    "observed at c:3:48",
    "error: depends on the decision of Client on 2027-03-29, 3 days later",
    "decided at c:2:1, moved from 2027-03-27 by modified following NewYork",
    "error: depends on FTSE on 2027-03-30, 4 days later",
    "through the condition FTSE(2027-03-26) > 1, at c:3:4",
    "observed at c:3:4, moved from 2027-03-26 by following London",
  ]
}

test "needs and errors are in the order of their dates, and not of their arrivals" {
  body = "Bank pays Client USD SPX(2027-06-02) / CPI(2027-05-01) on 2027-06-01"
  expect last_paragraph(body).filter(line => line.contains(" on ")) == [
    "amount known on 2027-06-12",
    "needs CPI on 2027-05-01 (published 2027-06-12), for the amount",
    "needs SPX on 2027-06-02, for the amount",
    "error: depends on CPI on 2027-05-01 (published 2027-06-12), 11 days later",
    "error: depends on SPX on 2027-06-02, 1 day later",
  ]
}

test "the needs of one date are by name, then by time, and then by the rest of their words" {
  text = `
    observable the, wheat
    let d = 2027-06-01
    contract c {
      Client chooses on d at 08:00 { call { stop } a {} }
      Bank chooses on d { call { stop } a {} }
      Bank chooses on d at 23:59 { call { stop } c {} }
      Bank chooses on d at 23:59 { call { stop } b {} }
      Bank chooses on d at 23:59 { call { stop } a {} b {} }
      Bank pays Client USD wheat(d) + the(d) + SPX(d) on d
    }
    `
  (_, paragraph) = paragraphs(text, is_brief: false)[5]
  expect paragraph.trim().lines()[3..].map(line => Text(line.trim())) == [
    "needs SPX on 2027-06-01, for the amount",
    "needs the decision of Bank on 2027-06-01 at 23:59, not to stop",
    "needs the decision of Bank on 2027-06-01 at 23:59, to be b",
    "needs the decision of Bank on 2027-06-01 at 23:59, to be c",
    "needs the decision of Bank on 2027-06-01, to be a",
    "needs the decision of Client on 2027-06-01 at 08:00, to be a",
    "needs the on 2027-06-01, for the amount",
    "needs wheat on 2027-06-01, for the amount",
  ]
}

test "a choice and its decision are shown with their time" {
  body = `
    Bank chooses on 2027-06-01 { call { stop } keep {} }
    Bank chooses on 2027-06-01 at 09:05 { call { stop } wait {} }
    Client chooses on 2027-06-01 at 15:00 { lapse {} exercise {} }
    `
  expect last_paragraph(body) == [
    "2027-06-01  Client chooses at 15:00",
    "at c:4:1",
    "needs the decision of Bank on 2027-06-01 at 09:05, to be wait",
    "needs the decision of Bank on 2027-06-01, to be keep",
    "error: depends on the decision of Bank on 2027-06-01, later that day",
    "decided at c:2:1",
  ]
}

test "one day's decisions are needed by their times, but their errors are as written"
    with scenarios {
  input = `
    currency USD
    observable S

    contract one_day {
      Bank chooses on 2027-06-15 { call { stop } keep {} }
      Bank chooses on 2027-06-15 at 16:00 { call { stop } wait {} }
      Client chooses on 2027-06-15 at 09:00 { exercise {} lapse {} }
    }
    `
  expected = `
    contract one_day: REJECTED

      2027-06-15  Bank chooses
        at book.txt:5:3
        needs nothing

      2027-06-15  Bank chooses at 16:00
        at book.txt:6:3
        needs the decision of Bank on 2027-06-15, to be keep
        error: depends on the decision of Bank on 2027-06-15, later that day
          decided at book.txt:5:3

      2027-06-15  Client chooses at 09:00
        at book.txt:7:3
        needs the decision of Bank on 2027-06-15 at 16:00, to be wait
        needs the decision of Bank on 2027-06-15, to be keep
        error: depends on the decision of Bank on 2027-06-15, later that day
          decided at book.txt:5:3
        error: depends on the decision of Bank on 2027-06-15 at 16:00, later that day
          decided at book.txt:6:3

    0 accepted, 1 rejected

    `
  expect_result(input, CommandResult { exit_code: 1, stdout: expected })
}

test "a choice and its decision are listed by their date and time in UTC" {
  body = `
    Bank chooses on 2027-06-01 at 22:00 UTC-04:00 { call { stop } a {} }
    Bank chooses on 2027-06-02 at 08:00 UTC+09:00 { call { stop } c {} }
    Bank chooses on 2027-06-01 { call { stop } b {} }
    Client chooses on 2027-06-01 at 08:00 UTC+09:00 { lapse {} exercise {} }
    `
  expect last_paragraph(body) == [
    "2027-05-31  Client chooses at 23:00",
    "at c:5:1",
    "needs the decision of Bank on 2027-06-01 at 23:00, to be c",
    "needs the decision of Bank on 2027-06-01, to be b",
    "needs the decision of Bank on 2027-06-02 at 02:00, to be a",
    "error: depends on the decision of Bank on 2027-06-01 at 23:00, 1 day later",
    "decided at c:3:1",
    "error: depends on the decision of Bank on 2027-06-01, 1 day later",
    "decided at c:4:1",
    "error: depends on the decision of Bank on 2027-06-02 at 02:00, 2 days later",
    "decided at c:2:1",
  ]
}

test "errors are in the order of their observations, whichever round uses one first" {
  text = `
    let close(S) = S(2027-06-02)
    let x0 = close(SPX)  let x1 = close(FTSE)  let x2 = close(SPX)
    contract c {
      for x in [ITEMS] { if x > 1 { stop } }
      if x0 > 2 { stop }
      Bank pays Client USD 1 on 2027-06-01
    }
    `
  _ = rejected_paragraphs(text.replace("ITEMS", "x{each(0..3)}, x{each(0..3)}, x{each(0..3)}"))
}

test "a late observation that's made in every round is reported once" {
  amount = "average([SPX(d) / SPX(2027-06-02) for d in [2027-01-04, 2027-01-05]])"
  expect last_paragraph("Bank pays Client USD {amount} on 2027-06-01", is_brief: true)[2..] == [
    "error: depends on SPX on 2027-06-02, 1 day later",
    "through the amount",
    "observed at c:2:40",
  ]
}

test "a late condition that every round repeats gives each error once" with scenarios {
  input = `
    currency USD
    observable S

    contract accumulator {
      let dates = every 1 day from 2027-01-04 to 2027-01-06
      for d in dates {
        if max(S(dates)) > 120 { stop }
        Client pays Bank USD 100 - S(d) on d
      }
    }
    `
  expected = `
    contract accumulator: REJECTED

      2027-01-04  Client pays Bank USD 100 - S(d)
        at book.txt:8:5
        error: depends on S on 2027-01-05, 1 day later
          through the condition max(S(dates)) > 120, at book.txt:7:8
          observed at book.txt:7:12
        error: depends on S on 2027-01-06, 2 days later
          through the condition max(S(dates)) > 120, at book.txt:7:8
          observed at book.txt:7:12

      2027-01-05  Client pays Bank USD 100 - S(d)
        at book.txt:8:5
        error: depends on S on 2027-01-06, 1 day later
          through the condition max(S(dates)) > 120, at book.txt:7:8
          observed at book.txt:7:12

    0 accepted, 1 rejected

    `
  expect_result(input, CommandResult { exit_code: 1, stdout: expected }, "--brief")
}

test "an error that rounds repeat is kept only a few times, and is shown as if all were kept" {
  condition = each(
    "max(S(dates)) > 1",
    "max(S(dates)) > S(d)",
    "max(S(every 1 day from d to last(dates))) > 1",
    "any([S(x) > S(last(dates)) for x in dates])",
    "high > S(d)",
    "is_out",
  )
  round = each(
    `if TEST { stop } Bank pays Client XAU high on d`,
    `if TEST { Bank pays Client XAU 1 on d stop }`,
    `if TEST { Bank chooses on last(dates) { a { stop } b {} } } else { Bank pays Client XAU 1 on d }`,
  ).replace("TEST", condition)

  // Easter moves five of these dates to one day, in five ways.
  text = `
    let dates = every 1 day from 2027-03-24 to 2027-04-02
    let high = max(SPX(dates))
    let is_out = high > 1
    contract c { for d in dates { for S in [SPX, FTSE] { ROUND } } }
    `
  for (finding, paragraph) in rejected_paragraphs(text.replace("ROUND", round)) {
    // There may be one for each loop or block around the payment.
    expect finding.late.size <= 3 * paragraph.count("error: ")
  }
}

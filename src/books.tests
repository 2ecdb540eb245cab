import ./calendars { date_of }
import ./samples { markets }
import ./verdicts { judge }

// The date of each event, with a ! if it depends on something later. Or else what's wrong.
fn outcome_of_file(text: Str) -> Text {
  book = read_book([markets, text]) catch Mistake(e) { return e.message }
  findings = book.contracts.flat_map(contract => judge(book.formulas, contract.term).findings)
  findings
    .map(finding => {
      mark = if finding.backward.is_empty() { "" } else { "!" }
      "{date_of(finding.event.action.date.day)}"[5..] + mark
    })
    .join(" ")
}

fn outcome(body: Str) -> Text { outcome_of_file("contract c \{ {body} }") }

test "a holiday can move a payment before its price, or the price after its payment" {
  expect outcome("Bank pays Client USD FTSE(2027-03-24) on 2027-03-24") == "03-24"
  expect outcome("Bank pays Client USD FTSE(2027-03-26) on 2027-03-26") == "03-29!"
  expect outcome("Bank pays Client USD SPX(2027-03-26) on 2027-03-26 preceding London") == "03-25!"
  expect outcome("Bank pays Client USD FTSE(2027-03-26) on 2027-03-26 following London") == "03-30"
}

test "a payment that's written before its price is fine if it's adjusted past it" {
  expect outcome("Bank pays Client USD SPX(2027-03-28) on 2027-03-26") == "03-29"
  expect outcome("Bank pays Client XAU SPX(2027-03-28) on 2027-03-26") == "03-26!"
}

test "a condition holds back both of its sides, and nothing after it" {
  pay = "Bank pays Client USD 1 on 2027-06-01"
  expect outcome("if SPX(2027-06-02) > 1 \{ {pay} } else \{ {pay} } {pay}") == "06-01! 06-01! 06-01"
}

test "a choice waits for its conditions, and its options wait for it" {
  expect outcome(`if SPX(2027-06-02) > 1 { Bank chooses on 2027-06-01 { a {} b {} } }`) == "06-01!"
  expect outcome(`Client chooses on 2027-06-02 { a {} b { Bank pays Client USD 1 on 2027-06-01 } }`)
    == "06-02 06-01!"
  expect outcome(
    `Client chooses on 2027-06-02 { a { Bank chooses on 2027-06-01 { a {} b {} } } b {} }`
  ) == "06-02 06-01!"
}

test "a choice's time is both its deadline and its decision's arrival" {
  times = ["at 00:00", "at 14:59", "at 15:00", "at 23:59", ""]
  (outer, inner) = (each(0..5), each(0..5))
  body = each(
    `FIRST { a { SECOND { a {} b {} } } b {} }`,
    `FIRST { a { stop } b {} } SECOND { a {} b {} }`,
  )
    .replace("FIRST", "Client chooses on 2027-06-01 {times[outer]}")
    .replace("SECOND", "Bank chooses on 2027-06-01 {times[inner]}")
  expect outcome(body) == if outer <= inner { "06-01 06-01" } else { "06-01 06-01!" }
}

test "a choice may come before the price that its payment needs" {
  expect outcome(
    `Client chooses on 2027-06-01 { a { Bank pays Client USD SPX(2027-06-02) on 2027-06-02 } b {} }`
  ) == "06-01 06-02"
}

test "a stop in one round holds back the later rounds" {
  body = `for d in DATES { Bank pays Client USD 1 on d if SPX(d) > 1 { stop } }`
  expect outcome(body.replace("DATES", "[2027-06-01, 2027-06-02]")) == "06-01 06-02"
  expect outcome(body.replace("DATES", "[2027-06-02, 2027-06-01]")) == "06-02 06-01!"
}

test "each copy of an exactly repeated payment or choice has its own needs" {
  action =
    each("Bank pays Client USD fee on 2027-06-01", `Bank chooses on 2027-06-01 { a {} b {} }`)
  rounds = "for d in [2027-05-04, 2027-07-01, 2027-08-02]"
  expect outcome("let fee = 5 {rounds} \{ {action} if SPX(d) > 1 \{ stop } }")
    == "06-01 06-01 06-01!"
  expect outcome("let fee = 5 {rounds} \{ if SPX(d) > 1 \{ {action} } }") == "06-01 06-01! 06-01!"
}

test "a name carries its dependencies, and lasts to the end of its block" {
  expect outcome("let SPX = FTSE(2027-06-02) Bank pays Client USD SPX on 2027-06-01") == "06-01!"
  expect outcome("let x = FTSE(2027-06-02) Bank pays Client USD 1 on 2027-06-01") == "06-01"
  expect outcome(`if 1 > 0 { let x = 1 } let y = x`) == "`x` isn't defined"
  expect outcome_of_file(`contract a {} contract a {}`) == "`a` is already defined"
}

test "what can't take place is refused" {
  expect outcome("Bank pays Bank USD 1 on 2027-06-01") == "Bank is both the payer and the receiver"
  expect outcome(`if 1 > 0 { stop } else { stop } stop`)
    == "this can't be reached, since the contract always stops first"
  expect outcome(`for x in [1, 2] { stop }`) == "this loop always stops before its next round"
  expect outcome("Bank pays Client USD 1 on 2072-06-01")
    == "the calendar NewYork doesn't cover 2072-06-01"
  expect outcome(`if SPX(2027-06-01) {}`) == "expected a condition, but this is an amount"
}

test "a value in the wrong place is refused" {
  expect outcome("USD pays Client USD 1 on 2027-06-01")
    == "expected a party, but this is a currency"
  expect outcome(`London chooses on 2027-06-01 { a {} b {} }`)
    == "expected a party, but this is a calendar"
  expect outcome("Bank pays Client Bank 1 on 2027-06-01")
    == "expected a currency, but this is a party"
  expect outcome("Bank pays Client USD SPX([2027-06-02]) on 2027-06-01")
    == "expected an amount, but this is a list"
  expect outcome("Bank pays Client USD 1 on [2027-06-01]") == "expected a date, but this is a list"
  expect outcome("let x = [[2027-06-01]] {each("+ 1 day", "following London")}")
    == "expected a date, but this is a list"
  expect outcome(each(`for d in 2027-06-01 {}`, "let d = last(2027-06-01)"))
    == "expected a list, but this is a date"
  expect outcome_of_file("currency EUR following 2 days")
    == "expected a calendar, but this is a length of time"
  expect outcome_of_file(`contract a {} let x = a + 1`)
    == "expected an amount, but this is a contract or a template"
}

test "text that's out of place is refused, and not skipped" {
  expect outcome_of_file(`contract c {} Bank pays Client USD 1 on 2027-06-01`)
    == "expected a declaration, such as `contract` or `calendar`, but found `Bank`"
  expect outcome("Bank owes Client USD 1 on 2027-06-01")
    == "expected `pays` or `chooses`, but found `owes`"
  expect outcome_of_file(`calendar C from 2027 to 2028 { weekend none }`)
    == "expected a date, but found `2027`"
}

test "a payment isn't lost in a comment that seems to end before it" {
  expect outcome("# coupon\u{2028}Bank pays Client USD SPX(2027-06-02) on 2027-06-01\n")
    == "a line has to end with LF or CR LF, and this has U+2028"
}

const library = `
  let gain(S, start, end) = S(end) / S(start) - 1
  template forward(amount, date) { Bank pays Client USD amount on date }
  template knock_out(date) { if SPX(date) > 1 { stop } include forward(1, date) }
  contract fee { Client pays Bank USD 1 on 2027-06-01 }
  `

fn outcome_with_library(body: Str) -> Text { outcome_of_file("{library} contract c \{ {body} }") }

test "dependencies pass through functions and templates" {
  expect outcome_with_library("include forward(gain(FTSE, 2027-01-04, 2027-03-26), 2027-03-29)")
    == "06-01 03-29!"
  expect outcome_with_library(`if SPX(2027-06-02) > 1 { include fee }`) == "06-01 06-01!"
}

test "an included contract stops only itself" {
  expect outcome_with_library("include knock_out(2027-09-01) include fee") == "06-01 09-01 06-01"
}

test "a template sees neither its caller's names nor leaves any behind" {
  expect outcome_of_file(`template t { let y = x } contract c { let x = 1 include t }`)
    == "`x` isn't defined"
  expect outcome_with_library(
    "let date = 2027-02-01 include knock_out(2027-09-01) include forward(1, date)"
  ) == "06-01 09-01 02-01"
}

test "a local name that hides a top-level one doesn't reach into a function or a template" {
  definitions = `
    let expiry = 2027-01-04
    let payoff(strike) = SPX(expiry) - strike
    template settle { Bank pays Client USD SPX(expiry) on 2027-06-03 }
    `
  body = `
    let expiry = 2027-12-15
    Bank pays Client USD SPX(expiry) on 2027-06-01
    Bank pays Client USD payoff(100) on 2027-06-02
    include settle
    `
  expect outcome_of_file("{definitions} contract c \{ {body} }") == "06-01! 06-02 06-03"
}

const early_average = "Bank pays Client USD average(SPX([2027-01-04, 2027-12-01])) on 2027-03-02"
const own_average = "let average(x) = first(x)"

test "a later declaration can't change what a contract means" {
  use = each(
    "contract a \{ {early_average} }",
    "template t \{ {early_average} } contract a \{ include t }",
    "let mean(x) = average(x) contract a \{ {early_average.replace("average", "mean")} }",
  )
  later = each(own_average, "let average = 1", "observable average", "party average")
  expect outcome_of_file("{use} {later} contract b \{ include a }") == "03-02! 03-02!"
}

test "a built-in function is hidden only after the declaration that takes its name" {
  expect outcome_of_file("{own_average} contract a \{ {early_average} } contract b \{ include a }")
    == "03-02 03-02"
  expect outcome_of_file("contract average \{ {early_average} } contract b \{ include average }")
    == "03-02! 03-02!"
  expect outcome_of_file("let average(x) = 2 * average(x) contract a \{ {early_average} }")
    == "03-02!"
  expect outcome_of_file(
    "template t \{ {early_average} } {own_average} contract a \{ include t {early_average} }"
  ) == "03-02! 03-02"
  expect outcome("let average = 1 {early_average}")
    == "expected an observable or a function, but this is an amount"
}

test "a built-in function can be passed to a template, and no later declaration replaces it" {
  templates = """
    template option(payoff) \{ {early_average.replace("average", "payoff")} }
    template asian \{ include option(average) }
    """
  expect outcome_of_file("{templates} {each(own_average, "")} contract c \{ include asian }")
    == "03-02!"
}

test "any other top-level name only has to be declared before a template is used" {
  expect outcome_of_file(
    `template t { Bank pays Client USD 1 on due } let due = 2027-06-01 contract c { include t }`
  ) == "06-01"
}

test "a call that can't work is refused" {
  expect outcome_with_library("include forward(1)") == "`forward` takes 2 arguments, not 1"
  expect outcome_with_library("include gain")
    == "expected a contract or a template, but this is a function"
  expect outcome_of_file(`contract c { include c }`) == "`c` isn't defined"
  expect outcome_of_file(`template t { include t } contract c { include t }`)
    == "`t` uses itself, or is nested too deeply"
  expect outcome_of_file("let f(x) = f(x) + f(x) let y = f(1)")
    == "`f` uses itself, or is nested too deeply"
}

test "the deepest nesting that parses can be expanded" {
  amount = "abs(".repeat(199) + "1" + ") + 1".repeat(199)
  body = `if 1 > 0 {`.repeat(199) + "Bank pays Client USD {amount} on 2027-06-01" + "}".repeat(199)
  expect outcome(body) == "06-01"
}

test "templates and functions can both be at their deepest at once" {
  var text =
    `let f0(x) = x template t0 { Bank pays Client USD f498(SPX(2027-06-02)) on 2027-06-01 }`
  for n in 1..=498 {
    text.add(" let f{n}(x) = f{n - 1}(x) template t{n} \{ include t{n - 1} }")
  }

  expect outcome_of_file("{text} contract c \{ include t498 }") == "06-01!"
  expect outcome_of_file(
    "{text.replace("f0(x) = x", "f0(x) = f0(1)")} contract c \{ include t498 }"
  ) == "`f0` uses itself, or is nested too deeply"
}

// When X arrives, if it's declared with these words and observed on Good Friday. Or else what's
// wrong.
fn arrival(words: Str, names: Str = "") -> Text {
  text = "{names} observable W, X {words} let x = X(2027-03-26)"
  book = read_book([markets, text]) catch Mistake(e) { return e.message }
  "{book.formulas.fact(book.formulas.nodes.size - 1).arrival()}"
}

test "an arrival is counted from the adjusted date, and isn't adjusted again" {
  expect arrival("following London published at 00:00") == "2027-03-30 at 00:00"
  expect arrival("preceding London published 2 days later") == "2027-03-27"
  expect arrival("following London published 11 months later at 23:59") == "2028-02-29 at 23:59"
  expect arrival("published 0 business days in London & NewYork later") == "2027-03-30"
  expect arrival("published 9000 years later") == "this leads to a date outside the years 0 to 9999"
}

test "a length may have any name, even one of a timing's own words" {
  name = each("published", "cutoff", "later", "earlier", "at")
  expect arrival("published {name} later", "let {name} = 1 day") == "2027-03-27"
  expect arrival("published {name} later at 07:00", "let {name} = 1 day") == "2027-03-27 at 07:00"
  expect arrival("published {name}(1 day) later", "let {name}(x) = x") == "2027-03-27"
  expect arrival("following {name} published at 07:00", "let {name} = London")
    == "2027-03-30 at 07:00"
}

test "a malformed `published` is refused" {
  expect arrival("published") == "expected an expression, but found the keyword `let`"
  expect arrival("published 13:00") == "expected an expression, but found `13:00`"
  expect arrival("published 1 day earlier") == "expected `later`, but found `earlier`"
  expect arrival("published 1 day at 13:00") == "expected `later`, but found `at`"
  expect arrival("published 1 later") == "expected a length of time, but this is an amount"
  expect arrival("published -1 day later") == "expected an amount, but this is a length of time"
  expect outcome_of_file("observable X published at")
    == "expected a time, such as `15:00`, but found the end of the file"
  expect arrival(
    each(
      "cutoff at 13:00",
      "published at 13:00 1 day later",
      "published at 13:00 published at 14:00",
      "published 1 day later following London",
      "published at 13:00, Y",
    )
  ).starts_with("expected a declaration")
}

// The deadline of a payment on Good Friday, if JPY is declared with these words. Or what's wrong.
fn deadline(words: Str) -> Text {
  text = "currency CHF, JPY {words} contract c \{ Bank pays Client JPY 1 on 2027-03-26 }"
  book = read_book([markets, text]) catch Mistake(e) { return e.message }
  "{book.contracts[0].term.outline().events[0].action.deadline()}"
}

test "a deadline is counted from the adjusted date, and isn't adjusted again" {
  expect deadline("following London cutoff at 00:00") == "2027-03-30 at 00:00"
  expect deadline("following London cutoff 2 days earlier") == "2027-03-28"
  expect deadline("following London cutoff 1 month earlier at 23:59") == "2027-02-28 at 23:59"
  expect deadline("cutoff {each(0, 1)} business days in London earlier") == "2027-03-25"
}

test "a cutoff that's malformed or can't be worked out is refused, though nothing is needed" {
  expect deadline("cutoff 100 business days in London earlier")
    == "the calendar London doesn't cover 2026-12-31"
  expect deadline("cutoff 2028 years earlier") == "this leads to a date outside the years 0 to 9999"
  expect deadline("cutoff") == "expected an expression, but found the keyword `contract`"
  expect deadline("cutoff 1 day later") == "expected `earlier`, but found `later`"
  expect deadline(each("published at 13:00", "cutoff at 13:00 following London"))
    .starts_with("expected a declaration")
}

test "an observable and a currency keep their timings under other names" {
  text = `
    observable Fix published at 15:01
    currency JPY cutoff at 15:00
    let yen = JPY
    template t(S, C) { Bank pays Client C S(2027-06-01) on 2027-06-01 }
    contract c { for money in [yen, USD] { include t(Fix, money) } }
    `
  expect outcome_of_file(text) == "06-01! 06-01"
}

test "a zone is converted last, and may lead into the day before or after" {
  expect arrival("published at 08:00 {each("UTC", "UTC+00:00", "UTC-00:00")}")
    == "2027-03-26 at 08:00"
  expect arrival("published at 08:00 UTC{each("-", " -", "- ", " - ")}03:30")
    == "2027-03-26 at 11:30"
  expect arrival("following London published at 08:59 UTC+09:00") == "2027-03-29 at 23:59"
  expect arrival("published 1 business day in London later at 00:00 UTC+14:00")
    == "2027-03-29 at 10:00"
  expect deadline("preceding London cutoff at 23:59 UTC-12:00") == "2027-03-26 at 11:59"
  expect deadline("cutoff 0 business days in London earlier at 20:00 UTC-04:00")
    == "2027-03-26 at 00:00"
}

test "a length or a calendar may be called UTC" {
  expect arrival("published UTC later at 07:00 UTC", "let UTC = 1 day") == "2027-03-27 at 07:00"
  expect arrival("following UTC published at 07:00", "let UTC = London") == "2027-03-30 at 07:00"
}

test "a zone that's malformed or out of range is refused" {
  expect arrival("published at 08:00 {each("UTC-12:01", "UTC-14:00", "UTC+14:01")}")
    == "a zone has to be from UTC-12:00 to UTC+14:00"
  offset = each("9:00", "09:60", "24:00")
  expect arrival("published at 08:00 UTC+{offset}")
    == "{offset} isn't a time of the form HH:MM, from 00:00 to 23:59"
  expect arrival("published at 08:00 UTC{each("+", "+0900", "+-09:00")}")
    .starts_with("expected hours and minutes")
  expect arrival("published at 08:00 {each("utc", "EST", "+09:00", "UTC 09:00", "UTC UTC")}")
    .starts_with("expected a declaration")
}

test "a zone with no time is refused" {
  expect arrival("published UTC") == "expected `later`, but found the keyword `let`"
  expect arrival("published UTC+09:00") == "expected an expression, but found `09:00`"
  expect deadline("cutoff at UTC+09:00") == "expected a time, such as `15:00`, but found `UTC`"
  expect deadline("cutoff 1 day earlier UTC+09:00").starts_with("expected a declaration")
}

test "a conversion may leave its calendar, but not the years 0 to 9999" {
  names = `
    observable Late following London published at 23:59 UTC-00:01
    observable Last published at 23:59 UTC-00:01
    currency JPY cutoff at 00:00 UTC+00:01
    `
  expect outcome_of_file(
    "{names} contract c \{ Bank pays Client XAU Late(2027-12-31) on 2027-12-31 }"
  ) == "12-31!"
  body = each("let x = Last(9999-12-31)", "Bank pays Client JPY 1 on 0000-01-01")
  expect outcome_of_file("{names} contract c \{ {body} }")
    == "this leads to a date outside the years 0 to 9999"
}

test "a choice's zone may make a need late, but excuses none that has a later date" {
  tokyo = `Client chooses on 2027-06-02 at 08:00 UTC+09:00 { a { stop } b {} }`
  new_york = `Bank chooses on 2027-06-01 at 20:00 UTC-04:00 { a { stop } b {} }`
  pay = "Bank pays Client USD 1 on"
  expect outcome("{each(tokyo, new_york)} {pay} 2027-06-01 {pay} 2027-06-02")
    .ends_with(" 06-01! 06-02")
  expect outcome("{new_york} {tokyo}") == "06-01 06-02!"
  expect outcome("{tokyo} {new_york}") == "06-02 06-01!"
  expect outcome("if SPX(2027-06-01) > 1 \{ {tokyo} } else \{ {new_york} }") == "06-02! 06-01"
}

test "a choice's zone needs a time, and can't lead outside the years 0 to 9999" {
  expect outcome(`Bank chooses on 2027-06-01 UTC { a {} b {} }`) == "expected `\{`, but found `UTC`"
  when = each("0000-01-01 at 00:00 UTC+00:01", "9999-12-31 at 23:59 UTC-00:01")
  expect outcome("Bank chooses on {when} \{ a \{} b \{} }")
    == "this leads to a date outside the years 0 to 9999"
}

// These two are README.md's advice, for New York: UTC-05:00 in winter, and UTC-04:00 in summer.
const all_year = `contract c { for d in [2027-06-15, 2027-12-15] { Bank pays Client Y X(d) on d } }`

test "winter's offset catches a late publication, and may reject one that's just in time" {
  text = "observable X published at 08:00 ZONE currency Y cutoff at 12:30 {all_year}"
  expect outcome_of_file(text.replace("ZONE", "UTC-04:00")) == "06-15 12-15"
  expect outcome_of_file(text.replace("ZONE", "UTC-05:00")) == "06-15! 12-15!"
}

test "summer's offset catches a missed cutoff, and may reject one that's just met" {
  text = "observable X published at 12:30 currency Y cutoff at 08:00 ZONE {all_year}"
  expect outcome_of_file(text.replace("ZONE", "UTC-05:00")) == "06-15 12-15"
  expect outcome_of_file(text.replace("ZONE", "UTC-04:00")) == "06-15! 12-15!"
}

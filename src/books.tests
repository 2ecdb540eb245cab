import server/scenarios { CommandResult }
import ./main { expect_result }
import ./outcomes { outcome, outcome_of_file }

test "a holiday can move a payment before its price, or the price after its payment" {
  expect outcome("Bank pays Client USD FTSE(2027-03-24) on 2027-03-24") == "03-24"
  expect outcome("Bank pays Client USD FTSE(2027-03-26) on 2027-03-26") == "03-29!"
  expect outcome("Bank pays Client USD SPX(2027-03-26) on 2027-03-26 preceding London") == "03-25!"
  expect outcome("Bank pays Client USD FTSE(2027-03-26) on 2027-03-26 following London") == "03-30"
}

test "a payment that's written before its price is fine if it's adjusted past it" {
  expect outcome("Bank pays Client USD SPX(2027-03-28) on 2027-03-26") == "03-29"
  expect outcome("Bank pays Client XAU SPX(2027-03-28) on 2027-03-26") == "03-26!"
}

test "a condition holds back both of its sides, and nothing after it" {
  pay = "Bank pays Client USD 1 on 2027-06-01"
  expect outcome("if SPX(2027-06-02) > 1 \{ {pay} } else \{ {pay} } {pay}") == "06-01! 06-01! 06-01"
}

test "a choice waits for its conditions, and its options wait for it" {
  expect outcome(`if SPX(2027-06-02) > 1 { Bank chooses on 2027-06-01 { a {} b {} } }`) == "06-01!"
  expect outcome(`Client chooses on 2027-06-02 { a {} b { Bank pays Client USD 1 on 2027-06-01 } }`)
    == "06-02 06-01!"
  expect outcome(
    `Client chooses on 2027-06-02 { a { Bank chooses on 2027-06-01 { a {} b {} } } b {} }`
  ) == "06-02 06-01!"
}

test "a choice may come before the price that its payment needs" {
  expect outcome(
    `Client chooses on 2027-06-01 { a { Bank pays Client USD SPX(2027-06-02) on 2027-06-02 } b {} }`
  ) == "06-01 06-02"
}

test "each copy of an exactly repeated payment or choice has its own needs" {
  action =
    each("Bank pays Client USD fee on 2027-06-01", `Bank chooses on 2027-06-01 { a {} b {} }`)
  rounds = "for d in [2027-05-04, 2027-07-01, 2027-08-02]"
  expect outcome("let fee = 5 {rounds} \{ {action} if SPX(d) > 1 \{ stop } }")
    == "06-01 06-01 06-01!"
  expect outcome("let fee = 5 {rounds} \{ if SPX(d) > 1 \{ {action} } }") == "06-01 06-01! 06-01!"
}

test "a name carries its dependencies, and lasts to the end of its block" {
  expect outcome("let SPX = FTSE(2027-06-02) Bank pays Client USD SPX on 2027-06-01") == "06-01!"
  expect outcome("let x = FTSE(2027-06-02) Bank pays Client USD 1 on 2027-06-01") == "06-01"
  expect outcome(`if 1 > 0 { let x = 1 } let y = x`) == "`x` isn't defined"
  expect outcome_of_file(`contract a {} contract a {}`) == "`a` is already defined"
}

test "what can't take place is refused" {
  expect outcome("Bank pays Bank USD 1 on 2027-06-01") == "Bank is both the payer and the receiver"
  expect outcome(`if 1 > 0 { stop } else { stop } stop`)
    == "this can't be reached, since the contract always stops first"
  expect outcome(`for x in [1, 2] { stop }`) == "this loop always stops before its next round"
  expect outcome("Bank pays Client USD 1 on 2072-06-01")
    == "the calendar NewYork doesn't cover 2072-06-01"
  expect outcome(`if SPX(2027-06-01) {}`) == "expected a condition, but this is an amount"
}

test "a value in the wrong place is refused" {
  expect outcome("USD pays Client USD 1 on 2027-06-01")
    == "expected a party, but this is a currency"
  expect outcome(`London chooses on 2027-06-01 { a {} b {} }`)
    == "expected a party, but this is a calendar"
  expect outcome("Bank pays Client Bank 1 on 2027-06-01")
    == "expected a currency, but this is a party"
  expect outcome("Bank pays Client USD SPX([2027-06-02]) on 2027-06-01")
    == "expected an amount, but this is a list"
  expect outcome("Bank pays Client USD 1 on [2027-06-01]") == "expected a date, but this is a list"
  expect outcome("let x = [[2027-06-01]] {each("+ 1 day", "following London")}")
    == "expected a date, but this is a list"
  expect outcome(each(`for d in 2027-06-01 {}`, "let d = last(2027-06-01)"))
    == "expected a list, but this is a date"
  expect outcome_of_file("currency EUR following 2 days")
    == "expected a calendar, but this is a length of time"
  expect outcome_of_file(`contract a {} let x = a + 1`)
    == "expected an amount, but this is a contract or a template"
}

test "text that's out of place is refused, and not skipped" {
  expect outcome_of_file(`contract c {} Bank pays Client USD 1 on 2027-06-01`)
    == "expected a declaration, such as `contract` or `calendar`, but found `Bank`"
  expect outcome("Bank owes Client USD 1 on 2027-06-01")
    == "expected `pays` or `chooses`, but found `owes`"
  expect outcome_of_file(`calendar C from 2027 to 2028 { weekend none }`)
    == "expected a date, but found `2027`"
}

test "a payment isn't lost in a comment that seems to end before it" {
  expect outcome("# coupon\u{2028}Bank pays Client USD SPX(2027-06-02) on 2027-06-01\n")
    == "a line has to end with LF or CR LF, and this has U+2028"
}

const library = `
  let gain(S, start, end) = S(end) / S(start) - 1
  template forward(amount, date) { Bank pays Client USD amount on date }
  template knock_out(date) { if SPX(date) > 1 { stop } include forward(1, date) }
  contract fee { Client pays Bank USD 1 on 2027-06-01 }
  `

fn outcome_with_library(body: Str) -> Text { outcome_of_file("{library} contract c \{ {body} }") }

test "dependencies pass through functions and templates" {
  expect outcome_with_library("include forward(gain(FTSE, 2027-01-04, 2027-03-26), 2027-03-29)")
    == "06-01 03-29!"
  expect outcome_with_library(`if SPX(2027-06-02) > 1 { include fee }`) == "06-01 06-01!"
}

test "an included contract stops only itself" {
  expect outcome_with_library("include knock_out(2027-09-01) include fee") == "06-01 09-01 06-01"
}

test "a template sees neither its caller's names nor leaves any behind" {
  expect outcome_of_file(`template t { let y = x } contract c { let x = 1 include t }`)
    == "`x` isn't defined"
  expect outcome_with_library(
    "let date = 2027-02-01 include knock_out(2027-09-01) include forward(1, date)"
  ) == "06-01 09-01 02-01"
}

test "a local name that hides a top-level one doesn't reach into a function or a template" {
  definitions = `
    let expiry = 2027-01-04
    let payoff(strike) = SPX(expiry) - strike
    template settle { Bank pays Client USD SPX(expiry) on 2027-06-03 }
    `
  body = `
    let expiry = 2027-12-15
    Bank pays Client USD SPX(expiry) on 2027-06-01
    Bank pays Client USD payoff(100) on 2027-06-02
    include settle
    `
  expect outcome_of_file("{definitions} contract c \{ {body} }") == "06-01! 06-02 06-03"
}

test "a contract is judged by its local date, and a shared function by the top-level one"
    with scenarios {
  input = `
    currency USD
    observable S

    let expiry = 2027-01-04
    let payoff(k) = S(expiry) - k
    contract shared {
      let expiry = 2027-06-17
      Bank pays Client USD payoff(100) on 2027-06-15
    }
    contract local {
      let expiry = 2027-06-17
      Bank pays Client USD S(expiry) - 100 on 2027-06-15
    }
    `
  expected = `
    contract shared: accepted
    contract local: REJECTED

      2027-06-15  Bank pays Client USD S(expiry) - 100
        at book.txt:12:3
        error: depends on S on 2027-06-17, 2 days later
          through the amount
          observed at book.txt:12:24

    1 accepted, 1 rejected

    `
  expect_result(input, CommandResult { exit_code: 1, stdout: expected }, "-b")
}

const early_average = "Bank pays Client USD average(SPX([2027-01-04, 2027-12-01])) on 2027-03-02"
const own_average = "let average(x) = first(x)"

test "a later declaration can't change what a contract means" {
  use = each(
    "contract a \{ {early_average} }",
    "template t \{ {early_average} } contract a \{ include t }",
    "let mean(x) = average(x) contract a \{ {early_average.replace("average", "mean")} }",
  )
  later = each(own_average, "let average = 1", "observable average", "party average")
  expect outcome_of_file("{use} {later} contract b \{ include a }") == "03-02! 03-02!"
}

test "a built-in function is hidden only after the declaration that takes its name" {
  expect outcome_of_file("{own_average} contract a \{ {early_average} } contract b \{ include a }")
    == "03-02 03-02"
  expect outcome_of_file("contract average \{ {early_average} } contract b \{ include average }")
    == "03-02! 03-02!"
  expect outcome_of_file("let average(x) = 2 * average(x) contract a \{ {early_average} }")
    == "03-02!"
  expect outcome_of_file(
    "template t \{ {early_average} } {own_average} contract a \{ include t {early_average} }"
  ) == "03-02! 03-02"
  expect outcome("let average = 1 {early_average}")
    == "expected an observable or a function, but this is an amount"
}

test "a built-in function can be passed to a template, and no later declaration replaces it" {
  templates = """
    template option(payoff) \{ {early_average.replace("average", "payoff")} }
    template asian \{ include option(average) }
    """
  expect outcome_of_file("{templates} {each(own_average, "")} contract c \{ include asian }")
    == "03-02!"
}

test "any other top-level name only has to be declared before a template is used" {
  expect outcome_of_file(
    `template t { Bank pays Client USD 1 on due } let due = 2027-06-01 contract c { include t }`
  ) == "06-01"
}

test "a call that can't work is refused" {
  expect outcome_with_library("include forward(1)") == "`forward` takes 2 arguments, not 1"
  expect outcome_with_library("include gain")
    == "expected a contract or a template, but this is a function"
  expect outcome_of_file(`contract c { include c }`) == "`c` isn't defined"
  expect outcome_of_file(`template t { include t } contract c { include t }`)
    == "`t` uses itself, or is nested too deeply"
  expect outcome_of_file("let f(x) = f(x) + f(x) let y = f(1)")
    == "`f` uses itself, or is nested too deeply"
}

test "the deepest nesting that parses can be expanded" {
  amount = "abs(".repeat(199) + "1" + ") + 1".repeat(199)
  body = `if 1 > 0 {`.repeat(199) + "Bank pays Client USD {amount} on 2027-06-01" + "}".repeat(199)
  expect outcome(body) == "06-01"
}

test "templates and functions can both be at their deepest at once" {
  var text =
    `let f0(x) = x template t0 { Bank pays Client USD f498(SPX(2027-06-02)) on 2027-06-01 }`
  for n in 1..=498 {
    text.add(" let f{n}(x) = f{n - 1}(x) template t{n} \{ include t{n - 1} }")
  }

  expect outcome_of_file("{text} contract c \{ include t498 }") == "06-01!"
  expect outcome_of_file(
    "{text.replace("f0(x) = x", "f0(x) = f0(1)")} contract c \{ include t498 }"
  ) == "`f0` uses itself, or is nested too deeply"
}

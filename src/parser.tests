import ./samples { on }

fn expression_in(text: Str) -> Expression {
  var parser = Parser { tokens: tokenize(text, 0) }
  parser.expression()
}

// Puts brackets around each chain, and keeps the text of everything else.
fn grouping(text: Str, expression: Expression) -> Text {
  :chain(first, steps) =
    expression.form else return text[expression.place.start..expression.place.end]
  "<{grouping(text, first)}{steps.map(step => " | {grouping(text, step.operand)}").join("")}>"
}

fn grouped(text: Str) -> Text {
  grouping(text, expression_in(text)) catch Mistake(e) { "{e.place.column}: {e.message}" }
}

test "operators bind as in arithmetic and logic" {
  expect grouped("a + b * -c > 1 and not d < e or f") == "<a | <b | -c> | 1 | not d < e | f>"
  expect grouped("(a + b) * max(c, d,)") == "<<a | b> | max(c, d,)>"
}

test "dates are shifted and adjusted from left to right" {
  expect grouped("d + 1 month modified following A & B - 2 business days in A & B")
    == "<d | 1 month | <A | B> | 2 business days in A & B>"
  expect grouped("every 3 months from a to a + 1 year following A")
    == "<every 3 months from a to a + 1 year | A>"
}

test "an expression needs no brackets where the next word or symbol ends it" {
  hole = each(
    "let x = every @ from a to b",
    "let x = every s from @ to b",
    "let x = if @ then @ else @",
    "let x = [@ for y in @]",
    "let x = f(@, [@, @], @)",
    "let f(x) = @ let y = @",
    `contract c { A pays B USD @ on @ include t(@, @) }`,
    `contract c { A chooses on @ { a { if @ {} } b { for y in @ {} } } }`,
    `contract c { A chooses on @ at 15:00 { a {} b {} } }`,
  )
  operator = each("or", "and", "<", "following", "modified preceding", "+", "*", "&")
  expect complaint(hole.replace("@", "p {operator} q")) == "none"
}

test "a malformed expression is refused" {
  expect grouped("1 +") == "4: expected an expression, but found the end of the file"
  expect grouped("[]") == "2: expected an expression, but found `]`"
  expect grouped("[a for on in b]") == "8: expected a name, but found the keyword `on`"
  expect grouped("d modified A") == "12: expected `following` or `preceding`, but found `A`"
  expect grouped(each("1.5 days", "3652425 days", "99999999999999999999 years"))
    == "1: a length of time has to be a whole number, and fit in the years 0 to 9999"
}

test "deep nesting is refused, and a long sum isn't" {
  expect expression_in(each("(", "-", "not ", "[").repeat(1000)) fails TooDeep {}
  expect expression_in("1" + " + 1".repeat(5000)).form is :chain(_, steps) and steps.size == 5000
}

fn complaint(text: Str) -> Text {
  _ = parse(text, 0) catch e { return e.message }
  "none"
}

test "a calendar has a range, a weekend and any number of holidays" {
  text = `
    calendar Riyadh from 2027-01-01 to 2027-12-31 {
      weekend friday, saturday
      holidays 2027-02-22, 2027-03-09,
      holidays 2027-09-23
    }
    `
  expected = Calendar {
    name: "Riyadh",
    first: on("2027-01-01"),
    last: on("2027-12-31"),
    weekend: Set.of([:friday, :saturday]),
    holidays: Set.of([on("2027-02-22"), on("2027-03-09"), on("2027-09-23")]),
  }

  expect parse(text, 0) is [:calendar(_, calendar)] and calendar == expected
}

test "a calendar that's probably mistyped is refused" {
  head = "calendar C from 2027-01-01 to 2027-12-31"
  expect complaint(head + `{ weekend none }`) == "none"
  expect complaint(head + `{ holidays 2027-01-01 }`) == "expected `weekend`, but found `holidays`"
  expect complaint(head + `{ weekend sun }`)
    == "expected a weekday, such as `sunday`, but found `sun`"
  expect complaint(head + `{ weekend none holidays 2072-01-01 }`)
    == "the calendar C doesn't cover 2072-01-01"
  expect complaint("calendar C from 2027-01-02 to 2027-01-01")
    == "this calendar ends before it starts"
}

test "a contract holds statements" {
  text = `contract c { if a { stop } else if b { A pays B USD (1 + 2) on d } A chooses on d { x {} y {} } }`
  :contract(_, body) = parse(text, 0)[0] else panic("not a contract")
  expect body.size == 2
  expect body[0].command is :branch(_, [_], [inner]) and inner.command is :branch(_, [_], [])
  expect body[1].command is :choose(_, _, none, [_, _])
}

test "a malformed statement is refused" {
  expect complaint(`contract c {`) == "expected a statement or `}`, but found the end of the file"
  expect complaint(`contract c { A pays B 1 on d }`) == "expected a currency, but found `1`"
  expect complaint(`contract c { A pays B USD 1 }`) == "expected `on`, but found `}`"
  expect complaint(`contract c { A chooses on d { x {} } }`)
    == "a choice needs at least two options"
  expect complaint(`contract c { A chooses on d { x {} x {} } }`) == "there's already an option `x`"
  expect complaint(`contract c {` + `if a {`.repeat(1000)) == "this is nested too deeply"
}

test "in a contract, only a choice has a time" {
  expect complaint(`contract c { at chooses on at at 15:00 { at {} later {} } }`) == "none"
  expect complaint(`contract c { A chooses on d at 15 { x {} y {} } }`)
    == "expected a time, such as `15:00`, but found `15`"
  expect complaint(`contract c { A chooses on d 15:00 { x {} y {} } }`)
    == "expected `\{`, but found `15:00`"
  expect complaint(`contract c { A pays B USD 1 on d at 15:00 }`)
    == "expected `pays` or `chooses`, but found `15:00`"
  expect complaint("let noon = 12:00") == "expected an expression, but found `12:00`"
}

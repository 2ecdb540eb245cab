fn expression_in(text: Str) -> Expression {
  var parser = Parser { tokens: tokenize(text, 0) }
  parser.expression()
}

// Puts brackets around each chain, and keeps the text of everything else.
fn grouping(text: Str, expression: Expression) -> Text {
  :chain(first, steps) =
    expression.form else return text[expression.place.start..expression.place.end]
  "<{grouping(text, first)}{steps.map(step => " | {grouping(text, step.operand)}").join("")}>"
}

fn grouped(text: Str) -> Text {
  grouping(text, expression_in(text)) catch Mistake(e) { "{e.place.column}: {e.message}" }
}

test "operators bind as in arithmetic and logic" {
  expect grouped("a + b * -c > 1 and not d < e or f") == "<a | <b | -c> | 1 | not d < e | f>"
  expect grouped("(a + b) * max(c, d,)") == "<<a | b> | max(c, d,)>"
}

test "dates are shifted and adjusted from left to right" {
  expect grouped("d + 1 month modified following A & B - 2 business days in A & B")
    == "<d | 1 month | <A | B> | 2 business days in A & B>"
  expect grouped("every 3 months from a to a + 1 year following A")
    == "<every 3 months from a to a + 1 year | A>"
}

test "a malformed expression is refused" {
  expect grouped("1 +") == "4: expected an expression, but found the end of the file"
  expect grouped("[]") == "2: expected an expression, but found `]`"
  expect grouped("[a for on in b]") == "8: expected a name, but found the keyword `on`"
  expect grouped("d modified A") == "12: expected `following` or `preceding`, but found `A`"
  expect grouped(each("1.5 days", "3652425 days", "99999999999999999999 years"))
    == "1: a length of time has to be a whole number, and fit in the years 0 to 9999"
}

test "deep nesting is refused, and a long sum isn't" {
  expect expression_in(each("(", "-", "not ", "[").repeat(1000)) fails TooDeep {}
  expect expression_in("1" + " + 1".repeat(5000)).form is :chain(_, steps) and steps.size == 5000
}

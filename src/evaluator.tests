import ./calendars { date_of }
import ./parser { parse }
import ./samples { london, nowhere }
import ./values { Market, Rule }

// Evaluates an expression, with a calendar L, an observable S and one that follows L, called FTSE.
fn outcome(expression: Str) -> Text {
  var evaluator = Evaluator {}
  calendar = Frozen.of(london())
  rule = Rule { convention: :following, calendar }
  evaluator.globals.define(named("L"), :calendar(calendar))
  evaluator.globals.define(named("S"), :observable(Market { name: "S", rule: none }))
  evaluator.globals.define(named("FTSE"), :observable(Market { name: "FTSE", rule }))
  [:bind(binding)] = parse("let x = {expression}", 0) else panic("expected one `let`")
  operand = evaluator.evaluate(binding.value) catch Mistake(e) { return e.message }
  shown(evaluator.formulas, operand.value)
}

fn named(text: Str) -> Name { Name { text, place: nowhere } }

fn shown(formulas: Formulas, value: Value) -> Text {
  match value {
    :date(date) => "{date_of(date.day)}"
    :list(items) => "[{items.map(item => shown(formulas, item)).join(", ")}]"
    :amount(id) | :condition(id) => if formulas.nodes[id].known is some(when) {
      "known {date_of(when.day)}"
    } else {
      "constant"
    }
    else => "something else"
  }
}

test "dates and schedules are shifted and adjusted" {
  expect outcome("2027-02-26 + 1 month following L - 1 business day in L") == "2027-03-25"
  expect outcome("2027-03-26 preceding L & L") == "2027-03-25"
  expect outcome("every 1 month from 2027-02-26 to 2027-04-26 following L + 1 day")
    == "[2027-02-27, 2027-03-31, 2027-04-27]"
}

test "there's no end-of-month rule, but quarter ends can be counted back from the first" {
  expect outcome("every 3 months from 2027-09-30 to 2028-03-31")
    == "[2027-09-30, 2027-12-30, 2028-03-30, 2028-03-31]"
  expect outcome("(every 3 months from 2027-10-01 to 2028-04-01) - 1 day")
    == "[2027-09-30, 2027-12-31, 2028-03-31]"
}

test "a schedule can start on an adjusted date" {
  expect outcome("every 1 month from 2027-03-26 following L to 2027-05-30")
    == "[2027-03-30, 2027-04-30, 2027-05-30]"
}

test "an observation is known on its adjusted date" {
  expect outcome("S(2027-03-26)") == "known 2027-03-26"
  expect outcome(each("FTSE(2027-03-26)", "S(2027-03-26 following L)")) == "known 2027-03-30"
  expect outcome("FTSE(2027-03-26 preceding L)") == "known 2027-03-25"
  expect outcome("FTSE([2027-03-26, 2027-03-25])") == "[known 2027-03-30, known 2027-03-25]"
}

test "every operator waits for each of its operands" {
  expect outcome("-1 + 2 * 3%") == "constant"
  shape = each(
    "@ + 1",
    "1 - @",
    "0 * @",
    "-@",
    "@ > 1",
    "1 == @",
    "not @ > 1",
    "1 > 0 or @ > 1",
    "@ > 1 and 1 > 0",
    "if @ > 1 then 1 else 1",
    "if 1 > 0 then @ else 1",
    "if 1 > 0 then 1 else @",
    "if @ > 1 then 1 > 0 else 1 > 0",
    "if 1 > 0 then @ > 0 else 1 > 0",
    "if 1 > 0 then 1 > 0 else @ > 0",
  )

  expect outcome(shape.replace("@", "S(2027-06-01)")) == "known 2027-06-01"
}

test "a comprehension's names last for one round" {
  expect outcome("[S(d) for _a, d in [[1, 2027-01-05], [2, 2027-01-04]]]")
    == "[known 2027-01-05, known 2027-01-04]"
  expect outcome("[[1 for d in [1]], d]") == "`d` isn't defined"
  expect outcome("[[1 for d in [1]] for d in [1]]") == "`d` is already defined"
  expect outcome("[a for a, b in [[1]]]") == "expected each item to have 2 parts, but one has 1"
}

test "a date can't be chosen by a condition, where it would hide a dependency" {
  expect outcome("if S(2027-06-01) > 1 then 2027-01-04 else 2027-01-05")
    == "expected an amount, but this is a date"
  expect outcome("2027-01-04 + S(2027-06-01)") == "expected a length of time, but this is an amount"
}

test "a value of the wrong kind is refused" {
  expect outcome("S + 1") == "expected an amount, but this is an observable"
  expect outcome("1 < 2 < 3") == "expected an amount, but this is a condition"
  expect outcome("S(1)") == "expected a date, but this is an amount"
  expect outcome("S(2027-01-04, 2027-01-05)") == "`S` takes 1 argument, not 2"
}

test "a date that can't be worked out is refused" {
  expect outcome("FTSE(2027-12-31)") == "the calendar London doesn't cover 2028-01-01"
  expect outcome(each("9999-12-31 + 1 day", "9999-12-31 + 1 business day in L"))
    == "this leads to a date outside the years 0 to 9999"
  expect outcome("every 0 days from 2027-01-01 to 2027-01-02") == "a schedule's step can't be 0"
  expect outcome("every 1 day from 2027-01-02 to 2027-01-01")
    == "this schedule ends before it starts"
  expect outcome("every 1 business day in L from 2027-03-26 to 2027-03-29")
    == "this schedule has no business days"
}

test "an average is known on the last of its adjusted dates, wherever that's written" {
  expect outcome("average(S([2027-03-01, 2027-09-01, 2027-06-01]))") == "known 2027-09-01"
  expect outcome("average(FTSE([2027-03-26, 2027-03-25]))") == "known 2027-03-30"
  expect outcome("average(FTSE(every 1 month from 2027-01-31 to 2027-05-31))") == "known 2027-06-01"
  expect outcome("average([S(d) / FTSE(d) for d in [2027-03-26, 2027-01-04]])")
    == "known 2027-03-30"
}

test "every function waits for each of its arguments" {
  late = "S(2027-06-01)"
  amounts = each("{late}, 1", "1, {late}", "[1, {late}], 1")
  expect outcome("{each("average", "sum", "min", "max")}({amounts})") == "known 2027-06-01"
  expect outcome("{each("any", "all", "count")}([1 > 0], {late} > 0, 1 > 0)") == "known 2027-06-01"
  expect outcome("{each("abs", "sqrt", "log", "exp")}({late})") == "known 2027-06-01"
}

test "a schedule can be taken apart" {
  dates = "[2027-01-04, 2027-02-04, 2027-03-04]"
  expect outcome("[first({dates}), last({dates})]") == "[2027-01-04, 2027-03-04]"
  expect outcome("periods({dates})") == "[[2027-01-04, 2027-02-04], [2027-02-04, 2027-03-04]]"
  expect outcome("[days(a, b) for a, b in periods({dates})]") == "[constant, constant]"
}

test "a function's arguments are checked" {
  expect outcome("average([2027-01-04])") == "expected an amount, but this is a date"
  expect outcome("any(1)") == "expected a condition, but this is an amount"
  expect outcome("days(2027-01-04, S(2027-01-05))") == "expected a date, but this is an amount"
  expect outcome("abs(1, S(2027-01-05))") == "`abs` takes 1 argument, not 2"
  expect outcome("periods([2027-01-04])") == "a period needs two dates, and this has one"
  expect outcome("median(1)") == "`median` isn't defined"
}

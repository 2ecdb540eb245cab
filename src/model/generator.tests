// Generates expressions, and the top-level declarations that they use.
import random { Rng }
import ../books { Book, read_book }
import ../calendars { date_of }
import ../outlines { outline_of }
import ../reports { Reporter }
import ../sources { Mistake, Source }
import ../verdicts { judge, needs }
import ./dates { Calendar, Refused }
import ./expressions { Expression, Form, Market, Names, Need }
import ./markets { any_calendar, any_date, any_rule, any_unit, one_of }
import ./timings { any_timing }

pub type Kind = date | dates | amount | condition

// Names are numbered within their kind and their scope, as in date0 and date1. So locals often hide
// globals, and a function often has the same names as its caller.
pub fn add_name(edit scope: List<Kind>, kind: Kind) -> Text {
  scope.push(kind)
  "{kind.name}{scope.count(other => other == kind) - 1}"
}

pub data Parameters { kinds: List<Kind>, names: List<Text> }
pub data Function { parameters: Parameters, body: Form }

pub data Generator {
  rng: Rng,
  lines: List<Text> = [],
  calendars: List<Calendar> = [],
  observables: List<Market> = [],
  currencies: List<Market> = [],
  functions: List<Function> = [],
  globals: List<Kind> = [],
  locals: List<Kind> = [],
  is_average_taken: Bool = false,
}

pub fn Generator.new(seed: Int) -> Generator {
  var made = Generator { rng: random.new(seed), lines: ["party Bank, Client"] }
  for name in ["A", "B"] {
    (text, calendar) = any_calendar(edit made.rng, name)
    made.lines.push(text)
    made.calendars.push(calendar)
  }

  made.observables = made.declare_markets("observable", ["FTSE", "DAX"], "Rain")
  made.currencies = made.declare_markets("currency", ["GBP", "EUR"], "XAU")
  made
}

fn Generator.declare_markets(edit self, keyword: Str, adjusted: [Str], plain: Str) -> List<Market> {
  (text, rule) = any_rule(edit @rng, @calendars)
  (timing_text, timing) = any_timing(edit @rng, keyword, @calendars)
  (plain_text, plain_timing) = any_timing(edit @rng, keyword, @calendars)
  @lines.push("{keyword} {adjusted.join(", ")} {text} {timing_text} {keyword} {plain} {plain_text}")
  adjusted.map(name => Market { name, rule, timing })
    + [Market { name: plain, rule: none, timing: plain_timing }]
}

pub fn Generator.any_kind(edit self) -> Kind { Kind.all[@rng.below(Kind.all.size)] }

// Declares a function or a value. For a value, it returns the name and the form.
pub fn Generator.declare_let(edit self) -> (Text, Form)? {
  @locals = []
  if not @is_average_taken and @rng.below(6) == 0 {
    @is_average_taken = true
    @lines.push("let average(x) = first(x)")
    return none
  }

  if @rng.below(2) == 0 {
    (parameters, body) = (@parameters(), @expression(:amount))
    @lines.push("let f{@functions.size}({parameters.names.join(", ")}) = {body.text}")
    @functions.push(Function { parameters, body: body.form })
    return none
  }

  kind = @any_kind()
  (value, name) = (@expression(kind), add_name(edit @globals, kind))
  @lines.push("let {name} = {value.text}")
  (name, value.form)
}

pub fn Generator.parameters(edit self) -> Parameters {
  kinds = List.filled_by(1 + @rng.below(3), _ => @any_kind())
  Parameters { kinds, names: kinds.map(kind => add_name(edit @locals, kind)) }
}

pub fn texts(expressions: [Expression]) -> Text { expressions.map(one => one.text).join(", ") }
pub fn forms(expressions: [Expression]) -> List<Form> { expressions.map(one => one.form) }

// Returns the names and the list for a `for`, and adds the names to the locals.
pub fn Generator.loop_head(edit self, depth: Int) -> (List<Text>, Expression) {
  dates = @expression(:dates, depth)
  name = add_name(edit @locals, :date)
  if @rng.below(4) > 0 { return ([name], dates) }
  ([name, add_name(edit @locals, :date)], written("periods({dates.text})", :periods(dates.form)))
}

fn written(text: Str, take form: Form) -> Expression { Expression { text, form } }

pub fn Generator.expression(edit self, kind: Kind, depth: Int = 0) -> Expression {
  name_count = max(@locals.count(other => other == kind), @globals.count(other => other == kind))
  if name_count > 0 and @rng.below(3) == 0 {
    name = "{kind.name}{@rng.below(name_count)}"
    return written(name, :name(name))
  }

  // The deeper it is, the likelier the number is to reach a kind's plainest case.
  case = @rng.below(10 + 8 * depth * depth)
  match kind {
    :date | :dates if case < 4 => @moved(@expression(kind, depth + 1))
    :date => @date(case, depth + 1)
    :dates => @dates(depth + 1)
    :amount => @amount(case, depth + 1)
    :condition => @condition(case, depth + 1)
  }
}

fn Generator.moved(edit self, dates: Expression) -> Expression {
  if @rng.below(2) == 0 {
    (text, rule) = any_rule(edit @rng, @calendars)
    return written("{dates.text} {text}", :adjust(dates.form, rule))
  }

  (sign, count, (text, unit)) =
    (one_of(edit @rng, "+ -"), @rng.below(4), any_unit(edit @rng, @calendars))
  written(
    "{dates.text} {sign} {count} {text}",
    :shift(dates.form, if sign == "+" { count } else { -count }, unit),
  )
}

fn Generator.date(edit self, case: Int, depth: Int) -> Expression {
  if case == 4 { return @one_end(@expression(:dates, depth)) }
  date = any_date(edit @rng)
  written("{date}", :date(date))
}

fn Generator.one_end(edit self, list: Expression) -> Expression {
  name = one_of(edit @rng, "first last")
  written("{name}({list.text})", if name == "first" { :first(list.form) } else { :last(list.form) })
}

fn Generator.dates(edit self, depth: Int) -> Expression {
  if @rng.below(2) == 0 { return @list(:date, depth) }
  (count, (text, unit)) = (1 + @rng.below(3), any_unit(edit @rng, @calendars))
  start = @expression(:date, depth)
  days = if unit is :days | :business_days(_) { 3 + @rng.below(2) } else { 1 + @rng.below(65) }
  written(
    "(every {count} {text} from ({start.text}) to ({start.text}) + {days} days)",
    :schedule(count, unit, start.form, :shift(start.form, days, :days)),
  )
}

fn Generator.list(edit self, kind: Kind, depth: Int) -> Expression {
  if @rng.below(2 + depth) > 0 {
    items = List.filled_by(2 + @rng.below(2), _ => @expression(kind, depth))
    return written("[{texts(items)}]", :list(forms(items)))
  }

  outer = @locals.size
  ((names, items), item) = (@loop_head(depth), @expression(kind, depth))
  @locals.truncate(outer)
  written(
    "[{item.text} for {names.join(", ")} in {items.text}]",
    :comprehension(item.form, names, items.form),
  )
}

fn Generator.observed(edit self, dates: Expression) -> Expression {
  market = @observables[@rng.below(@observables.size)]
  written("{market.name}({dates.text})", :observe(market, dates.form))
}

fn Generator.amount(edit self, case: Int, depth: Int) -> Expression {
  match case {
    0 | 1 => {
      fixings = @observed(@expression(:dates, depth))
      written(
        "average({fixings.text})",
        if @is_average_taken { :first(fixings.form) } else { :compute([fixings.form]) },
      )
    }
    2 | 3 if not @functions.is_empty() => {
      number = @rng.below(@functions.size)
      Function { parameters, body } = copy @functions[number]
      arguments = parameters.kinds.map(kind => @expression(kind, depth))
      written("f{number}({texts(arguments)})", :call(parameters.names, forms(arguments), body))
    }
    4 => @one_end(@list(:amount, depth))
    5..=7 => @computed(amount_shapes, depth)
    else => if @rng.below(2) == 0 {
      written("1", :compute([]))
    } else {
      @observed(@expression(:date, depth))
    }
  }
}

fn Generator.condition(edit self, case: Int, depth: Int) -> Expression {
  if case < 4 { return @computed(condition_shapes, depth) }
  @computed(["(A {one_of(edit @rng, "< <= > >= == !=")} A)"], depth)
}

// A is an amount, C a condition and D a date. L is a list of amounts, and T one of conditions.
const amount_shapes = [
  "(A + A * A)",
  "(A / A - A)",
  "(-A)",
  "abs(A)",
  "sqrt(A)",
  "log(A)",
  "exp(A)",
  "sum(L)",
  "min(A, L)",
  "max(L, A)",
  "count(C, T)",
  "days(D, D)",
  "(if C then A else A)",
]

const condition_shapes = [
  "(not C)",
  "(C or C and C)",
  "any(T, C)",
  "all(T)",
  "(if C then C else C)",
]

fn Generator.computed(edit self, shapes: [Str], depth: Int) -> Expression {
  var text = "", operands = List<Form>()
  for letter in shapes[@rng.below(shapes.size)].chars {
    operand = match letter {
      'A' => @expression(:amount, depth)
      'C' => @expression(:condition, depth)
      'D' => @expression(:date, depth)
      'L' => @list(:amount, depth)
      'T' => @list(:condition, depth)
      else => {
        text.push_char(letter)
        continue
      }
    }

    text.add(operand.text)
    operands.push(operand.form)
  }

  written(text, :compute(operands))
}

// The payment's title has the amount as it's written, and the list of expressions has its date.
fn expect_shown(book: Book, text: Str, amount: Expression, observations: [Need]) {
  sources = [Source { name: "generated", text }]
  reporter = Reporter { sources, formulas: book.formulas }
  paragraph = reporter.finding(judge(book.formulas, book.contracts[0].term).findings[0], true)
  shown = paragraph.lines()[1].trim_prefix("  2028-01-01  Bank pays Client XAG ")
  expect shown == amount.text or "({shown})" == amount.text

  when = observations.map(need => need.arrival).max().map(last => "on {last}") else "from the start"
  what = if amount.form is :observe(..) { observations[0].in_words() } else { shown }
  expect reporter.expressions("", 0, book.formulas.nodes.size)
    .contains("  known {when.pad_end(14)}  {what}  (")
}

test "an amount has the model's observations, and is shown as it's written" (seed: Int) {
  var made = Generator(seed), names = Names {}
  values = List.filled_by(4, _ => made.declare_let()).filter_map(value => value)
  made.locals = []
  amount = made.expression(:amount)
  text = "{made.lines.join("\n")} currency XAG contract c \{ Bank pays Client XAG {amount.text} on 2028-01-01 }"
  expected = {
    for (name, form) in values { names.globals[name] = names.evaluate(form) }
    names.evaluate(amount.form).all_needs()
  } catch Refused(_) {
    expect read_book([text]) fails Mistake { .. }
    return
  }

  book = read_book([text])
  found = needs(book.formulas, outline_of(book.contracts[0].term).events[0]).for_amount.map(id => {
    fact = book.formulas.fact(id)
    :observation(name, _) = fact.subject else panic("there's no choice")
    "{name} {date_of(fact.date.day)} {fact.arrival()}"
  })

  expect Set.of(found) == Set.of(expected.map(need => "{need.subject} {need.date} {need.arrival}"))
  if amount.form is not :name(_) { expect_shown(book, text, amount, expected) }
}

// Expressions, by precedence climbing.
part of parser

// From the loosest binding to the tightest.
type Level = either | both | comparison | adjustment | sum | product | join

fn Parser.expression(edit self) -> Expression { @operators_from(Int(Level.either)) }

// Reads an operand, and then any operators that bind at least as tightly as `loosest`.
fn Parser.operators_from(edit self, loosest: Int) -> Expression {
  max_depth 200

  start = @peek().place
  form = @operand()
  first = Expression { form, place: @since(start) }
  var steps = List<Step>()
  while level_of(@peek().text) is some(level) and Int(level) >= loosest {
    operator = @operator(level)

    // A convention takes just a calendar, so `d following London + 2 days` reads left to right.
    operand_level = if level is :adjustment { Int(Level.join) } else { Int(level) + 1 }
    steps.push(Step { operator, operand: @operators_from(operand_level) })
  }

  if steps.is_empty() {
    first
  } else {
    Expression { form: :chain(first, steps), place: @since(start) }
  }
}

table level_of(token: Str) -> Level? {
  "or"                                       => :either
  "and"                                      => :both
  "<" or "<=" or ">" or ">=" or "==" or "!=" => :comparison
  "following" or "preceding" or "modified"   => :adjustment
  "+" or "-"                                 => :sum
  "*" or "/"                                 => :product
  "&"                                        => :join
  else                                       => none
}

fn Parser.operator(edit self, level: Level) -> Operator {
  if @convention() is some(convention) { return :adjust(convention) }
  is_plus = @peek().text == "+"
  @at += 1
  match level {
    :either | :both => :logical
    :comparison => :comparison
    :sum => if is_plus { :plus } else { :minus }
    :product => :product
    :join => :join
    :adjustment => panic("a convention has been read")
  }
}

fn Parser.operand(edit self) -> Form {
  if @eat("-") { return :negated(@operators_from(Int(Level.join))) }
  if @eat("not") { return :opposite(@operators_from(Int(Level.comparison))) }
  if @eat("if") { return @conditional() }
  if @eat("every") { return @schedule() }
  if @eat("[") { return @list() }
  if @eat("(") {
    inner = @expression()
    @skip(")")
    return inner.form
  }

  match @peek().kind {
    :number => @number_or_tenor()
    :date(day) => {
      @at += 1
      :date(day)
    }
    :name => {
      name = @name()
      if @eat("(") { :call(name, @items_until(")", @expression())) } else { :name(name.text) }
    }
    :keyword | :time(_) | :symbol | :end => fail @expected("an expression")
  }
}

fn Parser.conditional(edit self) -> Form {
  test = @expression()
  @skip("then")
  if_true = @expression()
  @skip("else")
  :conditional(test, if_true, @expression())
}

// A convention after the end date is left for the whole schedule.
fn Parser.schedule(edit self) -> Form {
  step = @expression()
  @skip("from")
  start = @expression()
  @skip("to")
  :schedule(step, start, @operators_from(Int(Level.sum)))
}

fn Parser.list(edit self) -> Form {
  first = @expression()
  if not @eat("for") { return :list(@items_until("]", first)) }
  head = @loop_head()
  @skip("]")
  :comprehension(first, head)
}

// Reads the rest of a list whose first item has been read. A last comma is allowed.
fn Parser.items_until(edit self, closer: Str, take first: Expression) -> List<Expression> {
  var items: List<Expression> = [first]
  while @eat(",") and @peek().text != closer { items.push(@expression()) }
  @skip(closer)
  items
}

table unit_of(token: Str) -> Unit? {
  "day" or "days"     => :days
  "week" or "weeks"   => :weeks
  "month" or "months" => :months
  "year" or "years"   => :years
  else                => none
}

fn Parser.number_or_tenor(edit self) -> Form {
  number = copy @peek()
  @at += 1
  if unit_of(@peek().text) is some(unit) {
    @at += 1
    return :tenor(count_in(number), unit)
  }

  if not @eat("business") { return :number }
  if not @eat("day") { @skip("days") }
  @skip("in")
  :business_days(count_in(number), @operators_from(Int(Level.join)))
}

fn count_in(number: Token) -> Count {
  if number.text.replace("_", "").to_int() is some(whole) and Count.of(whole) is some(count) {
    return count
  }

  fail Mistake {
    place: number.place,
    message: "a length of time has to be a whole number, and fit in the years 0 to 9999",
  }
}

// The model's expressions, and what they stand for.
import ./dates { Date, Refused, Rule, Unit, schedule }
import ./timings { Timing, When }

// An observation or a decision. The report has `subject` before its shown date, and `suffix` after.
pub data Need { subject: Text, date: Date, suffix: Text = "", arrival: When }

pub fn Need.is_decision(self) -> Bool { @subject.starts_with("the decision") }

pub fn Need.shown_date(self) -> Date {
  if @is_decision() { @arrival.date } else { @date }
}

pub fn Need.in_words(self) -> Text { "{@subject} on {@shown_date()}{@suffix}" }

// An observable or a currency.
pub data Market { name: Text, rule: Rule?, timing: Timing? }

fn Market.observed(self, written: Date) -> Need {
  date = written.adjusted(@rule)
  timing = @timing else return Need { subject: @name, date, arrival: When { date } }
  arrival = timing.after(date)
  Need { subject: @name, date, suffix: " (published {arrival})", arrival }
}

// The text is for the checker, and the form is for the model.
pub data Expression { text: Text, form: Form }

pub type Form =
  | date(Date)
  | name(Text)
  | shift(Form, count: Int, Unit)
  | adjust(Form, Rule)
  | list(List<Form>)
  | schedule(count: Int, Unit, start: Form, end: Form)
  | comprehension(item: Form, names: List<Text>, items: Form)
  | first(Form)
  | last(Form)
  | periods(Form)
  | observe(Market, Form)
  | compute(List<Form>)
  // A call holds the function's body, so no later declaration can change it.
  | call(parameters: List<Text>, arguments: List<Form>, body: Form)

// An amount or a condition is just the observations in it.
pub type Value = date(Date) | needs(List<Need>) | list(List<Value>)

pub fn Value.as_date(self) -> Date {
  :date(date) = self else panic("the generator made a date")
  date
}

pub fn Value.items(self) -> List<Value> {
  :list(items) = self else panic("the generator made a list")
  items
}

pub fn Value.all_needs(self) -> List<Need> {
  match self {
    :date(_) => []
    :needs(needs) => needs
    :list(items) => items.flat_map(item => item.all_needs())
  }
}

fn Value.for_each_date(self, f: fn(Date) -> Value fails Refused) -> Value {
  if self is :list(items) { :list(items.map(item => f(item.as_date()))) } else { f(@as_date()) }
}

pub data Names { globals: Map<Text, Value> = Map(), locals: Map<Text, Value> = Map() }

pub fn Names.with_item(self, names: [Text], item: Value) -> Names {
  var inner = self
  for at, name in names {
    inner.locals[name] = if names.size == 1 { item } else { item.items()[at] }
  }

  inner
}

pub fn Names.for_call(self, parameters: [Text], arguments: [Form]) -> Names {
  var inner = Names { globals: @globals }
  for at, name in parameters { inner.locals[name] = @evaluate(arguments[at]) }
  inner
}

pub fn Names.evaluate(self, form: Form) -> Value {
  match form {
    :date(date) => :date(date)
    :name(name) => @locals.get(name) else @globals[name]
    :shift(dates, count, unit) =>
      @evaluate(dates).for_each_date(date => :date(date.shifted(count, unit)))
    :adjust(dates, rule) => @evaluate(dates).for_each_date(date => :date(date.adjusted(rule)))
    :list(items) => :list(items.map(item => @evaluate(item)))
    :schedule(count, unit, start, end) => {
      dates = schedule(count, unit, @evaluate(start).as_date(), @evaluate(end).as_date())
      :list(dates.map(date => Value.date(date)))
    }
    :comprehension(body, names, items) =>
      :list(@evaluate(items).items().map(item => @with_item(names, item).evaluate(body)))
    :first(items) => @evaluate(items).items()[0]
    :last(items) => @evaluate(items).items().reversed()[0]
    :periods(dates) => {
      ends = @evaluate(dates).items()
      if ends.size == 1 { fail Refused { words: "a period needs two dates" } }
      :list(List.filled_by(ends.size - 1, at => Value.list(ends[at..at + 2])))
    }
    :observe(market, dates) =>
      @evaluate(dates).for_each_date(date => :needs([market.observed(date)]))
    :compute(operands) => :needs(operands.flat_map(operand => @evaluate(operand).all_needs()))
    :call(parameters, arguments, body) => @for_call(parameters, arguments).evaluate(body)
  }
}

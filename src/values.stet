// What an expression stands for. Dates are worked out in full, and amounts only as formulas.
import ./calendars { Calendar, ContractDate, Convention, Day, Uncovered, date_of }
import ./formulas { Formulas, Id }
import ./instants { Instant }
import ./meanings { Meaning, market_day }
import ./schedules { OutOfRange, Tenor }
import ./sources { Mistake, Place }
import ./syntax { Builtin, Function, Template }
import ./timings { Timing }

pub data Rule { convention: Convention, calendar: Frozen<Calendar> }

// An observable or a currency, and the rule that adjusts every date that it's used on. The timing
// is an observable's `published`, or a currency's `cutoff`.
pub data Market { name: Text, rule: Rule?, timing: Frozen<Timing>? = none }

// A function or a template, and the number of top-level names that were declared before it.
pub data Declared<T: Owned> { definition: Frozen<T>, earlier_names: Size }

pub type Values = List<Value> where it.size > 0

pub type Value =
  | amount(Id)
  | condition(Id)
  | date(ContractDate)
  | tenor(Tenor)
  | calendar(Frozen<Calendar>)
  | party(Text)
  | currency(Market)
  | observable(Market)
  | list(Frozen<Values>)
  | builtin(Builtin)
  | function(Declared<Function>)
  | template(Declared<Template>)  // A contract is one too, with no parameters.

// An amount or a condition only refers to a formula, so its meaning depends on `all` of those.
pub spec fn Value.meaning(self, all: Formulas) -> Meaning {
  match self {
    :amount(id) | :condition(id) => :formula(all.needs_of(id))
    :date(date) => :date(date.day)
    :list(items) => :list(items.map(item => item.meaning(all)))
    else => :fixed(self)
  }
}

fn Value.kind(self) -> Str {
  match self {
    :amount(_) => "an amount"
    :condition(_) => "a condition"
    :date(_) => "a date"
    :tenor(_) => "a length of time"
    :calendar(_) => "a calendar"
    :party(_) => "a party"
    :currency(_) => "a currency"
    :observable(_) => "an observable"
    :list(_) => "a list"
    :builtin(_) | :function(_) => "a function"
    :template(_) => "a contract or a template"
  }
}

pub fn list_of(take items: Values) -> Value { :list(Frozen.of(items)) }

// A value, and the place to blame if it's of the wrong kind.
pub data Operand { value: Value, place: Place }

pub spec fn Operand.meaning(self, all: Formulas) -> Meaning { @value.meaning(all) }

pub spec fn meanings_of(operands: [Operand], all: Formulas) -> List<Meaning> {
  operands.map(operand => operand.meaning(all))
}

pub fn Operand.is_not(self, wanted: Str) -> Mistake {
  Mistake { place: @place, message: "expected {wanted}, but this is {@value.kind()}" }
}

pub fn Operand.amount(self) -> Id {
  :amount(id) = @value else fail @is_not("an amount")
  id
}

pub fn Operand.condition(self) -> Id {
  :condition(id) = @value else fail @is_not("a condition")
  id
}

pub fn Operand.date(self) -> ContractDate {
  :date(date) = @value else fail @is_not("a date")
  date
}

pub fn Operand.tenor(self) -> Tenor {
  :tenor(tenor) = @value else fail @is_not("a length of time")
  tenor
}

pub fn Operand.calendar(self) -> Frozen<Calendar> {
  :calendar(calendar) = @value else fail @is_not("a calendar")
  calendar
}

pub fn Operand.party(self) -> Text {
  :party(name) = @value else fail @is_not("a party")
  name
}

pub fn Operand.currency(self) -> Market {
  :currency(market) = @value else fail @is_not("a currency")
  market
}

pub fn Operand.items(self) -> List<Operand> {
  claim every all: Formulas {
    if succeeds { identical(@meaning(all), :list(meanings_of(result, all))) }
  }

  :list(items) = @value else fail @is_not("a list")
  items.map(value => Operand { value, place: @place })
}

// Runs some date arithmetic, and blames `place` if it leaves a calendar or the range of dates.
pub fn dating<T>(place: Place, work: fn() -> T fails Uncovered | OutOfRange) -> T {
  work() catch e {
    message = if e is Uncovered(gap) and Day.of(gap.day) is some(day) {
      "the calendar {gap.calendar} doesn't cover {date_of(day)}"
    } else {
      "this leads to a date outside the years 0 to 9999"
    }

    fail Mistake { place, message }
  }
}

pub fn Market.adjust(self, date: ContractDate, place: Place) -> ContractDate {
  claim if succeeds { market_day(self, :date(date.day)) == result.day }

  rule = @rule else return date
  dating(place, () => date.adjusted(rule.convention, rule.calendar))
}

pub fn Market.published(self, day: Day, place: Place) -> Instant? {
  claim fails == (@timing is some(published) and published.arrival(day) is none)

  timing = try @timing
  dating(place, () => timing.later(day))
}

pub fn Market.cutoff(self, day: Day, place: Place) -> Instant? {
  claim fails == (@timing is some(cutoff) and cutoff.deadline(day) is none)

  timing = try @timing
  dating(place, () => timing.earlier(day))
}

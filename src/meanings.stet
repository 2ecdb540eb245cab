// What LANGUAGE.md says that an expression means. None of this runs: the evaluator is proved to
// agree with it. It doesn't say which input is refused, so it gives any expression some meaning.
import ./calendars { Day }
import ./formulas { Need }
import ./instants { Instant }
import ./schedules { scheduled_days }
import ./syntax { Builtin, Operator }
import ./values { Market, Value }

pub spec type Meaning =
  | formula(List<Need>)  // An amount or a condition, as all of the observations in it.
  | date(Day)
  | list(List<Meaning>)
  | fixed(Value)  // A calendar, a party or anything else that stands for itself.
  | nonsense

pub spec fn Meaning.needs(self) -> List<Need> {
  match self {
    :formula(needs) => needs
    :list(items) => items.flat_map(item => item.needs())
    :date(_) | :fixed(_) | :nonsense => []
  }
}

pub spec fn Meaning.items(self) -> List<Meaning> {
  if self is :list(items) { items } else { [] }
}

// Whatever is worked out from some operands needs all that they need.
pub spec fn worked_out_from(operands: [Meaning]) -> Meaning {
  :formula(operands.flat_map(operand => operand.needs()))
}

spec fn date_or_nonsense(day: Day?) -> Meaning {
  if day is some(found) { :date(found) } else { :nonsense }
}

// The day of a payment in a currency, or of an observation, that's written for this date.
pub spec fn market_day(market: Market, date: Meaning) -> Day? {
  :date(day) = date else return none
  rule = market.rule else return day
  Day.of(rule.calendar.adjusted_day(day, rule.convention))
}

// When an observation arrives, given its adjusted date, if its observable has a `published`.
pub spec fn publication(observable: Market, day: Day) -> Instant? {
  timing = try observable.timing
  timing.arrival(day)
}

// A payment's deadline, given its adjusted date.
pub spec fn payment_deadline(currency: Market, day: Day) -> Instant? {
  timing = currency.timing else return Instant { day }
  timing.deadline(day)
}

pub spec fn observation(market: Market, date: Meaning) -> Meaning {
  day = market_day(market, date) else return :nonsense
  :formula([Need { subject: :observation(market.name, publication(market, day)), day }])
}

// `FTSE(date)` or `FTSE(dates)`.
pub spec fn observed(market: Market, dates: Meaning) -> Meaning {
  :list(items) = dates else return observation(market, dates)
  :list(items.map(date => observation(market, date)))
}

// One date, shifted or adjusted.
pub spec fn moved(operator: Operator, date: Meaning, right: Meaning) -> Meaning {
  :date(day) = date else return :nonsense
  date_or_nonsense(match (operator, right) {
    (:plus, :fixed(:tenor(tenor))) => tenor.shifted_day(day, 1)
    (:minus, :fixed(:tenor(tenor))) => tenor.shifted_day(day, -1)
    (:adjust(convention), :fixed(:calendar(calendar))) =>
      Day.of(calendar.adjusted_day(day, convention))
    else => none
  })
}

pub spec fn operator_meaning(operator: Operator, left: Meaning, right: Meaning) -> Meaning {
  match (left, right) {
    (:date(_), _) => moved(operator, left, right)
    (:list(dates), _) => :list(dates.map(date => moved(operator, date, right)))
    (:fixed(:calendar(a)), :fixed(:calendar(b))) => :fixed(:calendar(Frozen.of(a.join(b))))
    else => worked_out_from([left, right])
  }
}

pub spec fn schedule_meaning(step: Meaning, start: Meaning, end: Meaning) -> Meaning {
  (:fixed(:tenor(tenor)), :date(first), :date(last)) = (step, start, end) else return :nonsense
  :list(scheduled_days(tenor, first, last).map(day => Meaning.date(day)))
}

pub spec fn builtin_meaning(builtin: Builtin, arguments: [Meaning]) -> Meaning {
  items = (arguments.first() else :nonsense).items()
  match builtin {
    :first => items.first() else :nonsense
    :last => items.last() else :nonsense
    :periods => :list(range_list(1, items.size).map(at => Meaning.list([items[at - 1], items[at]])))
    else => worked_out_from(arguments)
  }
}

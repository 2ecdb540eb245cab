// The contract language as it's written. LANGUAGE.md describes it.
import ./calendars { Calendar, Convention, Day }
import ./schedules { Count, Unit }
import ./sources { Place }
import ./zones { LocalTime }

pub data Name { text: Text, place: Place }
pub data Expression { form: Form, place: Place }

pub type Form =
  | number
  | date(Day)
  | name(Text)
  | tenor(Count, Unit)
  | business_days(Count, calendar: Expression)
  | list(List<Expression>)
  | comprehension(item: Expression, Loop)
  | schedule(step: Expression, start: Expression, end: Expression)
  | call(Name, arguments: List<Expression>)
  | negated(Expression)
  | opposite(Expression)
  | conditional(test: Expression, if_true: Expression, if_false: Expression)
  // The steps apply from left to right. They're a list so that a long sum isn't a deep tree.
  | chain(first: Expression, steps: List<Step>)

pub data Step { operator: Operator, operand: Expression }

// Operators that differ only in the number that they give are one case, since nothing is priced.
pub type Operator = logical | comparison | adjust(Convention) | plus | minus | product | join

pub type Builtin =
  | average
  | sum
  | min
  | max
  | any
  | all
  | count
  | abs
  | sqrt
  | log
  | exp
  | days
  | first
  | last
  | periods

// `for d in dates`, or `for start, end in periods(dates)`.
pub data Loop { names: List<Name>, items: Expression }

pub data Binding { name: Name, value: Expression }

pub data Statement { command: Command, place: Place }
pub type Block = List<Statement>

pub type Command =
  | bind(Binding)
  | pay(Transfer)
  | choose(party: Expression, date: Expression, time: LocalTime?, options: List<Option>)
  | branch(test: Expression, if_true: Block, if_false: Block)
  | repeat(Loop, body: Block)
  | stop
  | include(Name, arguments: List<Expression>)

pub data Transfer {
  payer: Expression,
  receiver: Expression,
  currency: Expression,
  amount: Expression,
  date: Expression,
}

pub data Option { name: Name, body: Block }

// How every date of an observable or a currency is adjusted, as in `following NewYork`.
pub data Adjustment { convention: Convention, calendar: Expression }

// What follows `published` or `cutoff`, as in `1 day later at 13:00`. It has at least one part.
pub data TimingClause { length: Expression?, time: LocalTime? }

pub data Function { parameters: List<Name>, body: Expression }
pub data Template { parameters: List<Name>, body: Block }

pub type Declaration =
  | calendar(Name, Calendar)
  | parties(List<Name>)
  | currencies(List<Name>, Adjustment?, cutoff: TimingClause?)
  | observables(List<Name>, Adjustment?, published: TimingClause?)
  | bind(Binding)
  | function(Name, Function)
  | template(Name, Template)
  | contract(Name, Block)

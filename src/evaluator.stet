// Works out what each expression stands for, and checks that its parts are of the right kinds.
import ./calendars { ContractDate }
import ./contexts { Context, Named }
import ./formulas { Fact, Formulas, Id, needs_of_computed }
import ./meanings {
  builtin_meaning, moved, observation, observed, operator_meaning, schedule_meaning,
  worked_out_from,
}
import ./schedules { Tenor, schedule }
import ./scopes { Scope }
import ./sources { Mistake, Place }
import ./syntax { Builtin, Expression, Name, Operator, Step }
import ./values { Market, Operand, Value, dating, list_of, meanings_of }

part evaluator/builtins

pub data Evaluator {
  formulas: Formulas = Formulas(),
  globals: Scope = Scope(),
  locals: Scope = Scope(),
  // How many globals were declared before the text that's being evaluated.
  earlier_names: Size = 0,
  open_calls: Int where 0 <= it <= most_open_calls = 0,
}

// Each open call is inside an expression or a block of its own, and those both stop at 500 deep.
pub const most_open_calls = 1000

// The book as it may stand once more of it has been read. The claims hold for every such book, so
// nothing that's declared later can change what an expression means.
pub spec data Whole { formulas: Formulas, globals: List<Named>, call_limit: Int }

pub spec fn Whole.continues(self, evaluator: Evaluator) -> Bool {
  @formulas.extends(evaluator.formulas)
    and @starts_with(evaluator.globals)
    and evaluator.earlier_names <= evaluator.globals.size()
    and @call_limit >= most_open_calls
}

pub spec fn Whole.starts_with(self, globals: Scope) -> Bool {
  globals.size() <= @globals.size
    and identical(@globals[..globals.size()], globals.meanings(@formulas))
}

pub spec fn Whole.context(self, evaluator: Evaluator) -> Context {
  Context {
    globals: @globals,
    locals: evaluator.locals.meanings(@formulas),
    earlier_names: evaluator.earlier_names,
    calls_left: @call_limit - evaluator.open_calls,
  }
}

// Whether nothing has changed, except for the locals and that formulas were added.
pub spec fn Evaluator.is_in_same_call(self, earlier: Evaluator) -> Bool {
  @formulas.extends(earlier.formulas)
    and identical(@globals, earlier.globals)
    and @earlier_names == earlier.earlier_names
    and @open_calls == earlier.open_calls
}

// Whether nothing has changed, except that formulas were added.
pub spec fn Evaluator.follows(self, earlier: Evaluator) -> Bool {
  @is_in_same_call(earlier) and identical(@locals.entries(), earlier.locals.entries())
}

pub fn Evaluator.evaluate(edit self, expression: Expression) -> Operand {
  max_depth 500

  claim if succeeds { @follows(old self) }
  claim every whole: Whole {
    if succeeds and whole.continues(self) {
      identical(result.meaning(whole.formulas), whole.context(old self).meaning(expression))
    }
  }

  place = expression.place
  value: Value = match expression.form {
    :number => :amount(@compute([], place))
    :date(day) => :date(ContractDate { day })
    :name(text) => @look_up(Name { text, place }).value
    :tenor(count, unit) => :tenor(Tenor { count, unit })
    :business_days(count, calendar) =>
      :tenor(Tenor { count, unit: :business_days(@evaluate(calendar).calendar()) })
    :list(items) => list_of(@evaluate_all(items).map(item => item.value))
    :comprehension(item, head) =>
      list_of(@comprehension(item, head.names, @evaluate(head.items).items()))
    :schedule(step, start, end) =>
      schedule_of(@evaluate(step), @evaluate(start), @evaluate(end), place)
    :call(name, arguments) => @written_at(@call(name, @evaluate_all(arguments), place), place)
    :negated(operand) => :amount(@compute([@evaluate(operand).amount()], place))
    :opposite(operand) => :condition(@compute([@evaluate(operand).condition()], place))
    :conditional(test, if_true, if_false) =>
      @conditional(@evaluate(test), @evaluate(if_true), @evaluate(if_false), place)
    :chain(first, steps) => @chain(@evaluate(first), steps)
  }

  Operand { value, place }
}

pub fn Evaluator.evaluate_all(edit self, expressions: [Expression]) -> List<Operand> {
  claim if succeeds { @follows(old self) }
  claim every whole: Whole {
    if succeeds and whole.continues(self) {
      identical(meanings_of(result, whole.formulas), whole.context(old self).meanings(expressions))
    }
  }

  var operands = List<Operand>()
  operands.reserve(expressions.size)
  for expression in expressions { operands.push(@evaluate(expression)) }

  operands
}

fn Evaluator.chain(edit self, take first: Operand, steps: [Step]) -> Value {
  claim if succeeds { @follows(old self) }
  claim every whole: Whole {
    if succeeds and whole.continues(self) {
      identical(
        result.meaning(whole.formulas),
        whole.context(old self).after_steps(first.meaning(whole.formulas), steps, steps.size),
      )
    }
  }

  var left = first
  for at, step in steps {
    invariant @follows(old self)
    invariant every whole: Whole {
      if whole.continues(self) {
        identical(
          left.meaning(whole.formulas),
          whole.context(old self).after_steps((old first).meaning(whole.formulas), steps, at),
        )
      }
    }

    right = @evaluate(step.operand)
    so_far = left.place.through(right.place)
    left = Operand { value: @apply(step.operator, left, right, so_far), place: so_far }
  }

  left.value
}

// A name hides a built-in function only from the text that comes after its declaration. Otherwise
// it could change the meaning of a contract that already has its verdict.
fn Evaluator.find_builtin(self, name: Name) -> Builtin? {
  claim every whole: Whole {
    if whole.continues(self) { result == whole.context(self).builtin(name.text) }
  }

  builtin = try Builtin.from_name(name.text)
  is_hidden =
    @locals.get(name.text) is not none or @globals.has_among_first(@earlier_names, name.text)
  if is_hidden { none } else { builtin }
}

pub fn Evaluator.look_up(self, name: Name) -> Operand {
  claim if Builtin.from_name(name.text) is not none { succeeds }
  claim every whole: Whole {
    if succeeds and whole.continues(self) {
      identical(result.meaning(whole.formulas), whole.context(self).look_up(name.text))
    }
  }

  value = @find_builtin(name).map(builtin => Value.builtin(builtin))
    else @locals.get(name.text)
    else @globals.get(name.text)
    else fail Mistake { place: name.place, message: "`{name.text}` isn't defined" }
  Operand { value, place: name.place }
}

fn Evaluator.compute(edit self, take operands: List<Id>, place: Place) -> Id {
  claim @follows(old self)
  claim every all: Formulas {
    if all.extends(@formulas) {
      all.needs_of(result) == operands.flat_map(id => all.needs_of(id))
    }
  } by {
    needs_of_computed(all, result)
  }

  @formulas.add(:computed(operands), place)
}

// A call may give a formula that's written elsewhere, as in a function's body. The call then gets
// one of its own, since the report shows a formula as the text at its place.
fn Evaluator.written_at(edit self, take value: Value, place: Place) -> Value {
  claim @follows(old self)
  claim every all: Formulas {
    if all.extends(@formulas) { identical(result.meaning(all), (old value).meaning(all)) }
  }

  match value {
    :amount(id) | :condition(id) if @formulas.nodes[id].place == place => value
    :amount(id) => :amount(@compute([id], place))
    :condition(id) => :condition(@compute([id], place))
    else => value
  }
}

fn Evaluator.apply(
  edit self,
  operator: Operator,
  left: Operand,
  right: Operand,
  place: Place,
) -> Value {
  claim @follows(old self)
  claim every all: Formulas {
    if succeeds and all.extends(@formulas) {
      identical(
        result.meaning(all),
        operator_meaning(operator, left.meaning(all), right.meaning(all)),
      )
    }
  }

  match operator {
    :plus | :minus if left.value is :date(_) | :list(_) => move_dates(operator, left, right, place)
    :plus | :minus | :product => :amount(@compute([left.amount(), right.amount()], place))
    :comparison => :condition(@compute([left.amount(), right.amount()], place))
    :logical => :condition(@compute([left.condition(), right.condition()], place))
    :join => :calendar(Frozen.of(left.calendar().join(right.calendar())))
    :adjust(_) => move_dates(operator, left, right, place)
  }
}

// Shifts or adjusts a date, or each date of a schedule.
fn move_dates(operator: Operator, dates: Operand, right: Operand, place: Place) -> Value {
  claim every all: Formulas {
    if succeeds {
      identical(
        result.meaning(all),
        operator_meaning(operator, dates.meaning(all), right.meaning(all)),
      )
    }
  }

  if dates.value is not :list(_) { return move_date(operator, dates, right, place) }
  list_of(dates.items().map(date => move_date(operator, date, right, place)))
}

fn move_date(operator: Operator, left: Operand, right: Operand, place: Place) -> Value {
  claim every all: Formulas {
    if succeeds {
      identical(result.meaning(all), moved(operator, left.meaning(all), right.meaning(all)))
    }
  }

  if operator is :adjust(convention) {
    (calendar, date) = (right.calendar(), left.date())
    return :date(dating(place, () => date.adjusted(convention, calendar)))
  }

  (tenor, date) = (right.tenor(), left.date())
  times = match operator {
    :plus => 1
    :minus => -1
    else => panic("no other operator moves a date")
  }

  :date(ContractDate { day: dating(place, () => tenor.shift(date.day, times)) })
}

// Either side may be the one that's used, so the result needs both of them, and the test.
fn Evaluator.conditional(
  edit self,
  test: Operand,
  if_true: Operand,
  if_false: Operand,
  place: Place,
) -> Value {
  claim @follows(old self)
  claim every all: Formulas {
    if succeeds and all.extends(@formulas) {
      identical(
        result.meaning(all),
        worked_out_from([test.meaning(all), if_true.meaning(all), if_false.meaning(all)]),
      )
    }
  }

  if if_true.value is :condition(id) {
    :condition(@compute([test.condition(), id, if_false.condition()], place))
  } else {
    :amount(@compute([test.condition(), if_true.amount(), if_false.amount()], place))
  }
}

fn Evaluator.call(edit self, name: Name, arguments: [Operand], place: Place) -> Value {
  claim if succeeds { @follows(old self) }
  claim every whole: Whole {
    if succeeds and whole.continues(self) {
      identical(
        result.meaning(whole.formulas),
        whole.context(old self).call(name, meanings_of(arguments, whole.formulas)),
      )
    }
  }

  callee = @look_up(name)
  if callee.value is :builtin(builtin) { return @call_builtin(builtin, name, arguments, place) }
  if callee.value is :function(function) {
    return @inside_call(
      name,
      function.definition.parameters,
      function.earlier_names,
      arguments,
      (edit inner) => inner.evaluate(function.definition.body).value,
    )
  }

  :observable(market) = callee.value else fail callee.is_not("an observable or a function")
  expect_count(name, arguments, 1)
  @observe(market, arguments[0], place)
}

fn Evaluator.observe(edit self, market: Market, dates: Operand, place: Place) -> Value {
  claim @follows(old self)
  claim every all: Formulas {
    if succeeds and all.extends(@formulas) {
      identical(result.meaning(all), observed(market, dates.meaning(all)))
    }
  }

  if dates.value is not :list(_) { return @observe_once(market, dates, place) }
  items = dates.items()
  var values = List<Value>()
  for at, date in items {
    invariant @follows(old self) and values.size == at
    invariant every all: Formulas {
      if all.extends(@formulas) {
        every done, value in values {
          identical(value.meaning(all), observation(market, items[done].meaning(all)))
        }
      }
    }

    values.push(@observe_once(market, date, place))
  }

  list_of(values)
}

fn Evaluator.observe_once(edit self, market: Market, date: Operand, place: Place) -> Value {
  claim @follows(old self)
  claim every all: Formulas {
    if succeeds and all.extends(@formulas) {
      identical(result.meaning(all), observation(market, date.meaning(all)))
    }
  }

  adjusted = market.adjust(date.date(), place)
  published = market.published(adjusted.day, place)
  fact = Fact { subject: :observation(market.name, published), date: adjusted }
  :amount(@formulas.add(:fact(fact), place))
}

// Runs the body of a function or a template, which sees its parameters and not its caller's names.
pub inline fn Evaluator.inside_call<T>(
  edit self,
  name: Name,
  parameters: [Name],
  earlier_names: Size,
  arguments: [Operand],
  body: fn(edit Evaluator) -> T fails Mistake | TooDeep,
) -> T {
  require earlier_names <= @globals.size()

  expect_count(name, arguments, parameters.size)
  callers_locals = replace(edit @locals, Scope())
  callers_earlier_names = replace(edit @earlier_names, earlier_names)
  @open_calls += 1
  @locals.define_each(parameters, arguments)
  outcome = body(edit self) catch e {
    var mistake = match e {
      Mistake(inner) => inner
      TooDeep(_) => Mistake {
        place: name.place,
        message: "`{name.text}` uses itself, or is nested too deeply",
      }
    }

    if mistake.place != name.place { mistake.calls.push_unique(name.place) }
    fail mistake
  }

  @locals = callers_locals
  @earlier_names = callers_earlier_names
  @open_calls -= 1
  outcome
}

fn expect_count(name: Name, arguments: [Operand], count: Int) {
  if arguments.size == count { return }
  wanted = count.with_noun("argument", "arguments")
  fail Mistake { place: name.place, message: "`{name.text}` takes {wanted}, not {arguments.size}" }
}

fn schedule_of(step: Operand, start: Operand, end: Operand, place: Place) -> Value {
  claim every all: Formulas {
    if succeeds {
      identical(
        result.meaning(all),
        schedule_meaning(step.meaning(all), start.meaning(all), end.meaning(all)),
      )
    }
  }

  (tenor, first, last) = (step.tenor(), start.date().day, end.date().day)
  if tenor.count == 0 {
    fail Mistake { place: step.place, message: "a schedule's step can't be 0" }
  }

  if last < first {
    fail Mistake { place, message: "this schedule ends before it starts" }
  }

  days = dating(place, () => schedule(tenor, first, last))
  if days.is_empty() {
    fail Mistake { place, message: "this schedule has no business days" }
  }

  list_of(days.map(day => Value.date(ContractDate { day })))
}

fn Evaluator.comprehension(
  edit self,
  body: Expression,
  names: [Name],
  items: [Operand],
) -> List<Value> {
  claim if succeeds { @follows(old self) }
  claim every whole: Whole {
    if succeeds and whole.continues(self) {
      identical(
        result.map(value => value.meaning(whole.formulas)),
        whole.context(old self).rounds(body, names, meanings_of(items, whole.formulas)),
      )
    }
  }

  var values = List<Value>()
  outer = @locals.size()
  for at, item in items {
    invariant @follows(old self)
    invariant every whole: Whole {
      if whole.continues(self) {
        identical(
          values.map(value => value.meaning(whole.formulas)),
          whole.context(old self).rounds(body, names, meanings_of(items, whole.formulas)[..at]),
        )
      }
    }

    @bind_item(names, item)
    values.push(@evaluate(body).value)
    @locals.shrink_to(outer)
  }

  values
}

// Gives a loop's names their values for one round. Several names take the item apart.
pub fn Evaluator.bind_item(edit self, names: [Name], item: Operand) {
  claim if succeeds { @is_in_same_call(old self) and @locals.extends(old @locals) }
  claim every whole: Whole {
    if succeeds {
      identical(
        whole.context(self),
        whole.context(old self).with_item(names, item.meaning(whole.formulas)),
      )
    }
  }

  if names is [name] { return @locals.define(name, item.value) }
  parts = item.items()
  if parts.size != names.size {
    fail Mistake {
      place: item.place,
      message: "expected each item to have {names.size} parts, but one has {parts.size}",
    }
  }

  @locals.define_each(names, parts)
}

// Works out what each expression stands for, and checks that its parts are of the right kinds.
import ./calendars { ContractDate }
import ./formulas { Fact, Formulas, Id }
import ./schedules { Tenor, schedule }
import ./scopes { Scope }
import ./sources { Mistake, Place }
import ./syntax { Expression, Loop, Name, Operator }
import ./values { Operand, Value, dating, list_of }

part evaluator/builtins

pub data Evaluator {
  formulas: Formulas = Formulas(),
  globals: Scope = Scope(),
  locals: Scope = Scope(),
  // How many globals were declared before the text that's being evaluated.
  earlier_names: Size = 0,
}

pub fn Evaluator.evaluate(edit self, expression: Expression) -> Operand {
  max_depth 500

  place = expression.place
  value: Value = match expression.form {
    :number => :amount(@compute([], place))
    :date(day) => :date(ContractDate { day })
    :name(text) => @look_up(Name { text, place }).value
    :tenor(count, unit) => :tenor(Tenor { count, unit })
    :business_days(count, calendar) =>
      :tenor(Tenor { count, unit: :business_days(@evaluate(calendar).calendar()) })
    :list(items) => list_of(items.map(item => @evaluate(item).value))
    :comprehension(item, head) => @comprehension(item, head)
    :schedule(step, start, end) =>
      schedule_of(@evaluate(step), @evaluate(start), @evaluate(end), place)
    :call(name, arguments) => @call(name, arguments.map(argument => @evaluate(argument)), place)
    :negated(operand) => :amount(@compute([@evaluate(operand).amount()], place))
    :opposite(operand) => :condition(@compute([@evaluate(operand).condition()], place))
    :conditional(test, if_true, if_false) =>
      @conditional(@evaluate(test), @evaluate(if_true), @evaluate(if_false), place)
    :chain(first, steps) => {
      var left = @evaluate(first)
      for step in steps {
        right = @evaluate(step.operand)
        so_far = first.place.through(right.place)
        left = Operand { value: @apply(step.operator, left, right, so_far), place: so_far }
      }

      left.value
    }
  }

  Operand { value, place }
}

fn Evaluator.find(self, name: Str) -> Value? { @locals.get(name) else @globals.get(name) }

// A name hides a built-in function only from the text that comes after its declaration. Otherwise
// it could change the meaning of a contract that already has its verdict.
fn Evaluator.find_builtin(self, name: Str) -> Builtin? {
  builtin = try Builtin.from_name(name)
  is_hidden = @locals.get(name) is not none or @globals.has_among_first(@earlier_names, name)
  if is_hidden { none } else { builtin }
}

pub fn Evaluator.look_up(self, name: Name) -> Operand {
  value = @find(name.text)
    else fail Mistake { place: name.place, message: "`{name.text}` isn't defined" }
  Operand { value, place: name.place }
}

fn Evaluator.compute(edit self, take operands: List<Id>, place: Place) -> Id {
  @formulas.add(:computed(operands), place)
}

fn Evaluator.apply(
  edit self,
  operator: Operator,
  left: Operand,
  right: Operand,
  place: Place,
) -> Value {
  match operator {
    :plus | :minus if left.value is :date(_) | :list(_) => {
      tenor = right.tenor()
      times = if operator is :plus { 1 } else { -1 }
      left.map_dates(date => :date(ContractDate {
        day: dating(place, () => tenor.shift(date.day, times)),
      }))
    }
    :plus | :minus | :product => :amount(@compute([left.amount(), right.amount()], place))
    :comparison => :condition(@compute([left.amount(), right.amount()], place))
    :logical => :condition(@compute([left.condition(), right.condition()], place))
    :join => :calendar(Frozen.of(left.calendar().join(right.calendar())))
    :adjust(convention) => {
      calendar = right.calendar()
      left.map_dates(date => :date(dating(place, () => date.adjusted(convention, calendar))))
    }
  }
}

// Either side may be the one that's used, so the result needs both of them, and the test.
fn Evaluator.conditional(
  edit self,
  test: Operand,
  if_true: Operand,
  if_false: Operand,
  place: Place,
) -> Value {
  if if_true.value is :condition(id) {
    :condition(@compute([test.condition(), id, if_false.condition()], place))
  } else {
    :amount(@compute([test.condition(), if_true.amount(), if_false.amount()], place))
  }
}

fn Evaluator.call(edit self, name: Name, arguments: [Operand], place: Place) -> Value {
  if @find_builtin(name.text) is some(builtin) {
    return @call_builtin(builtin, name, arguments, place)
  }

  callee = @look_up(name)
  if callee.value is :function(function) {
    return @inside_call(
      name,
      function.definition.parameters,
      function.earlier_names,
      arguments,
      (edit inner) => inner.evaluate(function.definition.body).value,
    )
  }

  :observable(market) = callee.value else fail callee.is_not("an observable or a function")
  expect_count(name, arguments, 1)
  arguments[0].map_dates(date => {
    fact = Fact { subject: :observation(market.name), date: market.adjust(date, place) }
    :amount(@formulas.add(:fact(fact), place))
  })
}

// Runs the body of a function or a template, which sees its parameters and not its caller's names.
pub fn Evaluator.inside_call<T>(
  edit self,
  name: Name,
  parameters: [Name],
  earlier_names: Size,
  arguments: [Operand],
  body: fn(edit Evaluator) -> T fails Mistake | TooDeep,
) -> T {
  expect_count(name, arguments, parameters.size)
  callers_locals = replace(edit @locals, Scope())
  callers_earlier_names = replace(edit @earlier_names, earlier_names)
  for at, parameter in parameters { @locals.define(parameter, arguments[at].value) }
  outcome = body(edit self) catch e {
    var mistake = match e {
      Mistake(inner) => inner
      TooDeep(_) => Mistake {
        place: name.place,
        message: "`{name.text}` uses itself, or is nested too deeply",
      }
    }

    if mistake.place != name.place { mistake.calls.push_unique(name.place) }
    fail mistake
  }

  @locals = callers_locals
  @earlier_names = callers_earlier_names
  outcome
}

fn expect_count(name: Name, arguments: [Operand], count: Int) {
  if arguments.size == count { return }
  wanted = count.with_noun("argument", "arguments")
  fail Mistake { place: name.place, message: "`{name.text}` takes {wanted}, not {arguments.size}" }
}

fn schedule_of(step: Operand, start: Operand, end: Operand, place: Place) -> Value {
  (tenor, first, last) = (step.tenor(), start.date().day, end.date().day)
  if tenor.count == 0 {
    fail Mistake { place: step.place, message: "a schedule's step can't be 0" }
  }

  if last < first {
    fail Mistake { place, message: "this schedule ends before it starts" }
  }

  days = dating(place, () => schedule(tenor, first, last))
  if days.is_empty() {
    fail Mistake { place, message: "this schedule has no business days" }
  }

  list_of(days.map(day => Value.date(ContractDate { day })))
}

fn Evaluator.comprehension(edit self, body: Expression, head: Loop) -> Value {
  var values = List<Value>()
  outer = @locals.size()
  for item in @evaluate(head.items).items() {
    @bind_item(head.names, item)
    values.push(@evaluate(body).value)
    @locals.shrink_to(outer)
  }

  list_of(values)
}

// Gives a loop's names their values for one round. Several names take the item apart.
pub fn Evaluator.bind_item(edit self, names: [Name], item: Operand) {
  if names is [name] { return @locals.define(name, item.value) }
  parts = item.items()
  if parts.size != names.size {
    fail Mistake {
      place: item.place,
      message: "expected each item to have {names.size} parts, but one has {parts.size}",
    }
  }

  for at, name in names { @locals.define(name, parts[at].value) }
}

// What names, calls and whole expressions mean. Like meanings.stet, none of this runs.
import ./meanings {
  Meaning, builtin_meaning, observed, operator_meaning, schedule_meaning, worked_out_from,
}
import ./schedules { Tenor }
import ./syntax { Builtin, Expression, Name, Step }

pub spec data Named { name: Text, meaning: Meaning }

pub spec fn meaning_in(names: [Named], name: Str) -> Meaning? {
  at = names.find_where(named => named.name == name) else return none
  names[at].meaning
}

// Where an expression is written. It comes after the first `earlier_names` globals. `calls_left` is
// only there so that a function which uses itself still has some meaning.
pub spec data Context {
  globals: List<Named>,
  locals: List<Named>,
  earlier_names: Int,
  calls_left: Int,
}

pub spec fn Context.look_up(self, name: Str) -> Meaning {
  if @builtin(name) is some(builtin) { return :fixed(:builtin(builtin)) }
  meaning_in(@locals, name) else meaning_in(@globals, name) else :nonsense
}

pub spec fn Context.builtin(self, name: Str) -> Builtin? {
  is_taken = any at, named in @globals { at < @earlier_names and named.name == name }
  if is_taken or meaning_in(@locals, name) is not none { none } else { Builtin.from_name(name) }
}

// A built-in function's name means what it did where it was written, whatever is declared later.
pub proof fn later_names_hide_no_builtin(context: Context, later: [Named], name: Str) {
  require context.earlier_names <= context.globals.size, Builtin.from_name(name) is not none

  claim identical(
    Context { ..context, globals: context.globals + later }.look_up(name),
    context.look_up(name),
  )
}

pub spec fn paired(names: [Name], meanings: [Meaning]) -> List<Named> {
  range_list(0, names.size)
    .map(at => Named { name: names[at].text, meaning: meanings.get(at) else :nonsense })
}

// One round of a loop.
pub spec fn Context.with_item(self, names: [Name], item: Meaning) -> Context {
  Context {
    ..self,
    locals: @locals + paired(names, if names.size == 1 { [item] } else { item.items() }),
  }
}

// The body of a function or a template.
pub spec fn Context.inside_call(
  self,
  parameters: [Name],
  earlier_names: Int,
  arguments: [Meaning],
) -> Context {
  Context {
    globals: @globals,
    locals: paired(parameters, arguments),
    earlier_names,
    calls_left: @calls_left - 1,
  }
}

pub spec fn Context.meaning(self, expression: Expression) -> Meaning {
  decreases (max(@calls_left, 0), node_count(expression), 0)

  match expression.form {
    :number => :formula([])
    :date(day) => :date(day)
    :name(name) => @look_up(name)
    :tenor(count, unit) => :fixed(:tenor(Tenor { count, unit }))
    :business_days(count, operand) => match @meaning(operand) {
      :fixed(:calendar(calendar)) => :fixed(:tenor(Tenor { count, unit: :business_days(calendar) }))
      else => :nonsense
    }
    :list(items) => :list(@meanings(items))
    :comprehension(body, head) => :list(@rounds(body, head.names, @meaning(head.items).items()))
    :schedule(step, start, end) => schedule_meaning(@meaning(step), @meaning(start), @meaning(end))
    :call(name, arguments) => @call(name, @meanings(arguments))
    :negated(operand) | :opposite(operand) => worked_out_from([@meaning(operand)])
    :conditional(test, if_true, if_false) =>
      worked_out_from([@meaning(test), @meaning(if_true), @meaning(if_false)])
    :chain(first, steps) => @after_steps(@meaning(first), steps, steps.size)
  }
}

pub spec fn Context.meanings(self, expressions: [Expression]) -> List<Meaning> {
  decreases (max(@calls_left, 0), expressions.sum(item => node_count(item)), expressions.size)

  last = expressions.last() else return []
  @meanings(expressions[..expressions.size - 1]) + [@meaning(last)]
}

pub spec fn Context.rounds(
  self,
  body: Expression,
  names: [Name],
  items: [Meaning],
) -> List<Meaning> {
  decreases (max(@calls_left, 0), node_count(body), items.size)

  last = items.last() else return []
  @rounds(body, names, items[..items.size - 1]) + [@with_item(names, last).meaning(body)]
}

pub spec fn Context.after_steps(self, first: Meaning, steps: [Step], count: Int) -> Meaning {
  decreases (max(@calls_left, 0), steps.sum(step => node_count(step.operand)), max(count, 0))

  if not 0 < count <= steps.size { return first }
  step = steps[count - 1]
  operator_meaning(step.operator, @after_steps(first, steps, count - 1), @meaning(step.operand))
}

pub spec fn Context.call(self, name: Name, arguments: [Meaning]) -> Meaning {
  decreases (max(@calls_left, 0), 0, 0)

  match @look_up(name.text) {
    :fixed(:builtin(builtin)) => builtin_meaning(builtin, arguments)
    :fixed(:observable(market)) => observed(market, arguments.first() else :nonsense)
    :fixed(:function(function)) if @calls_left > 0 => @inside_call(
      function.definition.parameters, function.earlier_names, arguments,
    ).meaning(function.definition.body)
    else => :nonsense
  }
}

// This shows that the functions above come to an end.
spec fn node_count(expression: Expression) -> Int {
  claim result > 0

  1 + match expression.form {
    :number | :date(_) | :name(_) | :tenor(..) => 0
    :business_days(_, operand) | :negated(operand) | :opposite(operand) => node_count(operand)
    :list(items) | :call(_, items) => items.sum(item => node_count(item))
    :comprehension(body, head) => node_count(body) + node_count(head.items)
    :schedule(a, b, c) | :conditional(a, b, c) => node_count(a) + node_count(b) + node_count(c)
    :chain(first, steps) => node_count(first) + steps.sum(step => node_count(step.operand))
  }
}

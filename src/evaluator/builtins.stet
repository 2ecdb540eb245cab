// The functions that come with the language. Their names aren't reserved.
part of evaluator

type Builtin =
  | average
  | sum
  | min
  | max
  | any
  | all
  | count
  | abs
  | sqrt
  | log
  | exp
  | days
  | first
  | last
  | periods

fn Evaluator.call_builtin(
  edit self,
  builtin: Builtin,
  name: Name,
  arguments: [Operand],
  place: Place,
) -> Value {
  match builtin {
    :average | :sum | :min | :max =>
      :amount(@compute(spread(arguments).map(item => item.amount()), place))
    :any | :all => :condition(@compute(spread(arguments).map(item => item.condition()), place))
    :count => :amount(@compute(spread(arguments).map(item => item.condition()), place))
    :abs | :sqrt | :log | :exp => {
      expect_count(name, arguments, 1)
      :amount(@compute([arguments[0].amount()], place))
    }
    :days => {
      expect_count(name, arguments, 2)

      // Dates are fixed, so the number of days between two is known from the start.
      for argument in arguments { _ = argument.date() }
      :amount(@compute([], place))
    }
    :first | :last => {
      expect_count(name, arguments, 1)
      :list(items) = arguments[0].value else fail arguments[0].is_not("a list")
      items[if builtin is :first { 0 } else { items.size - 1 }]
    }
    :periods => {
      expect_count(name, arguments, 1)
      periods_of(arguments[0])
    }
  }
}

// The arguments, with each list replaced by its items.
fn spread(arguments: [Operand]) -> List<Operand> {
  arguments.flat_map(argument => if argument.value is :list(_) {
    argument.items()
  } else {
    [argument]
  })
}

// Pairs each date of a schedule with the next.
fn periods_of(dates: Operand) -> Value {
  ends = dates.items().map(item => Value.date(item.date()))
  if ends.size < 2 {
    fail Mistake { place: dates.place, message: "a period needs two dates, and this has one" }
  }

  list_of(List.filled_by(ends.size - 1, at => list_of([ends[at], ends[at + 1]])))
}

// The functions that come with the language. Their names aren't reserved.
part of evaluator

fn Evaluator.call_builtin(
  edit self,
  builtin: Builtin,
  name: Name,
  arguments: [Operand],
  place: Place,
) -> Value {
  claim @follows(old self)
  claim every all: Formulas {
    if succeeds and all.extends(@formulas) {
      identical(result.meaning(all), builtin_meaning(builtin, meanings_of(arguments, all)))
    }
  }

  match builtin {
    :average | :sum | :min | :max => :amount(@compute(amounts(spread(arguments)), place))
    :any | :all => :condition(@compute(conditions(spread(arguments)), place))
    :count => :amount(@compute(conditions(spread(arguments)), place))
    :abs | :sqrt | :log | :exp => {
      expect_count(name, arguments, 1)
      :amount(@compute([arguments[0].amount()], place))
    }
    :days => {
      expect_count(name, arguments, 2)

      // Dates are fixed, so the number of days between two is known from the start.
      for argument in arguments { _ = argument.date() }
      :amount(@compute([], place))
    }
    :first | :last => {
      expect_count(name, arguments, 1)
      :list(items) = arguments[0].value else fail arguments[0].is_not("a list")
      items[if builtin is :first { 0 } else { items.size - 1 }]
    }
    :periods => {
      expect_count(name, arguments, 1)
      periods_of(arguments[0])
    }
  }
}

// The arguments, with each list replaced by its items.
fn spread(arguments: [Operand]) -> List<Operand> {
  claim every all: Formulas {
    if succeeds {
      identical(
        worked_out_from(meanings_of(result, all)),
        worked_out_from(meanings_of(arguments, all)),
      )
    }
  }

  arguments.flat_map(argument => if argument.value is :list(_) {
    argument.items()
  } else {
    [argument]
  })
}

fn amounts(operands: [Operand]) -> List<Id> {
  claim every all: Formulas {
    if succeeds {
      result.flat_map(id => all.needs_of(id)) == worked_out_from(meanings_of(operands, all)).needs()
    }
  }

  operands.map(operand => operand.amount())
}

fn conditions(operands: [Operand]) -> List<Id> {
  claim every all: Formulas {
    if succeeds {
      result.flat_map(id => all.needs_of(id)) == worked_out_from(meanings_of(operands, all)).needs()
    }
  }

  operands.map(operand => operand.condition())
}

// Pairs each date of a schedule with the next.
fn periods_of(dates: Operand) -> Value {
  claim every all: Formulas {
    if succeeds {
      identical(result.meaning(all), builtin_meaning(:periods, [dates.meaning(all)]))
    }
  }

  ends = dates.items().map(item => Value.date(item.date()))
  if ends.size < 2 {
    fail Mistake { place: dates.place, message: "a period needs two dates, and this has one" }
  }

  list_of(List.filled_by(ends.size - 1, at => list_of([ends[at], ends[at + 1]])))
}

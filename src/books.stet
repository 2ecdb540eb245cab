// Turns the declarations in some files into contracts that can be judged.
import ./contexts { Context, meaning_in }
import ./evaluator { Evaluator, Whole, most_open_calls }
import ./formulas { Fact, Formulas, Id }
import ./parser { parse }
import ./plans {
  after_all, after_statement, block_plans, choice_plan, include_plan, option_plans, payment_plan,
  plan_of, plans_of, round_plans, statement_plan,
}
import ./readings { PlannedContract, Reading, reading_of }
import ./sources { Mistake, Place }
import ./syntax {
  Adjustment, Declaration, Expression, Name, Option, Statement, Template, TimingClause, Transfer,
}
import ./terms { Action, Payment, Term, loses_a_stop }
import ./timings { Timing }
import ./values { Declared, Market, Operand, Rule, dating, meanings_of }
import ./zones { LocalTime, to_utc }

// The formulas from `first_formula` up to `end_formula` are those that were made for this contract.
pub data Contract { name: Text, term: Term, first_formula: Id, end_formula: Id }
pub data Book { formulas: Formulas, contracts: List<Contract> }

spec fn planned(contracts: [Contract], all: Formulas) -> List<PlannedContract> {
  contracts.map(contract => PlannedContract {
    name: contract.name,
    plan: plan_of(contract.term, all),
  })
}

spec fn read_so_far(evaluator: Evaluator, contracts: [Contract], all: Formulas) -> Reading {
  Reading { globals: evaluator.globals.meanings(all), contracts: planned(contracts, all) }
}

spec fn is_at_top_level(evaluator: Evaluator) -> Bool {
  evaluator.locals.size() == 0
    and evaluator.open_calls == 0
    and evaluator.earlier_names <= evaluator.globals.size()
}

// The book as it would stand if no more names were declared.
spec fn whole_so_far(evaluator: Evaluator, all: Formulas) -> Whole {
  Whole { formulas: all, globals: evaluator.globals.meanings(all), call_limit: most_open_calls }
}

// Whether an `include` of the contract gives just the payments and choices that it was judged on.
spec fn means_the_same(whole: Whole, contract: Contract) -> Bool {
  some(:fixed(:template(template))) = meaning_in(whole.globals, contract.name) else return false
  inside = Context {
    globals: whole.globals,
    locals: [],
    earlier_names: template.earlier_names,
    calls_left: whole.call_limit,
  }

  template.definition.parameters.is_empty()
    and identical(
      plan_of(contract.term, whole.formulas),
      :sequence(block_plans(inside, template.definition.body)),
    )
}

spec fn keep_their_stops(contracts: [Contract]) -> Bool {
  every contract in contracts { not loses_a_stop(contract.term) }
}

// The files are read in order, and each can use the names that came before.
pub fn read_book(files: [Str]) -> Book {
  // The book has just the contracts that the files declare, and each is what its text means.
  claim if succeeds {
    identical(planned(result.contracts, result.formulas), reading_of(files).contracts)
  }

  // No later declaration changes what a contract means, however deeply it's included.
  claim every call_limit: Int {
    if succeeds and call_limit >= most_open_calls {
      whole = Whole { formulas: result.formulas, globals: reading_of(files).globals, call_limit }
      every contract in result.contracts { means_the_same(whole, contract) }
    }
  }

  // No knock-out is lost by being moved into a template or a contract of its own.
  claim if succeeds { keep_their_stops(result.contracts) }

  var evaluator = Evaluator {}, contracts = List<Contract>()
  for file, text in files {
    // The book so far is what the earlier files mean.
    invariant every all: Formulas {
      if all.extends(evaluator.formulas) {
        identical(read_so_far(evaluator, contracts, all), reading_of(files[..file]))
      }
    }

    invariant every whole: Whole {
      if whole.continues(evaluator) {
        every contract in contracts { means_the_same(whole, contract) }
      }
    }

    declarations = parse(text, file)
    for at, declaration in declarations {
      invariant every all: Formulas {
        if all.extends(evaluator.formulas) {
          identical(
            read_so_far(evaluator, contracts, all),
            reading_of(files[..file]).after_all(declarations[..at]),
          )
        }
      }

      declare(edit evaluator, declaration, edit contracts) catch TooDeep {} {
        panic("only a call nests deeper than the parser allows, and it reports that itself")
      }
    }
  }

  Book { formulas: evaluator.formulas, contracts }
}

fn declare(edit evaluator: Evaluator, declaration: Declaration, edit contracts: List<Contract>) {
  proved require is_at_top_level(evaluator)

  claim if succeeds {
    is_at_top_level(evaluator) and evaluator.formulas.extends(old evaluator.formulas)
  }

  claim every all: Formulas {
    if succeeds and all.extends(evaluator.formulas) {
      identical(
        read_so_far(evaluator, contracts, all),
        read_so_far(old evaluator, old contracts, all).after(declaration),
      )
    }
  } by {
    prove identical(
      whole_so_far(old evaluator, all).context(evaluator),
      read_so_far(old evaluator, old contracts, all).context(),
    )
  }

  claim every whole: Whole {
    if succeeds and whole.continues(evaluator) {
      whole.continues(old evaluator)
        and if every contract in old contracts { means_the_same(whole, contract) } {
          every contract in contracts { means_the_same(whole, contract) }
        } else {
          true
        }
    }
  }

  claim if succeeds and keep_their_stops(old contracts) { keep_their_stops(contracts) }

  earlier_names = evaluator.globals.size()
  evaluator.earlier_names = earlier_names
  match declaration {
    :calendar(name, calendar) => evaluator.globals.define(name, :calendar(Frozen.of(calendar)))
    :parties(names) => evaluator.globals.define_each(names, names.map(name => Operand {
      value: :party(name.text),
      place: name.place,
    }))
    :currencies(names, adjustment, cutoff) => {
      rule = rule_of(edit evaluator, adjustment)
      timing = timing_of(edit evaluator, cutoff)
      evaluator.globals.define_each(names, names.map(name => Operand {
        value: :currency(Market { name: name.text, rule, timing }),
        place: name.place,
      }))
    }
    :observables(names, adjustment, published) => {
      rule = rule_of(edit evaluator, adjustment)
      timing = timing_of(edit evaluator, published)
      evaluator.globals.define_each(names, names.map(name => Operand {
        value: :observable(Market { name: name.text, rule, timing }),
        place: name.place,
      }))
    }
    :bind(binding) => {
      operand = evaluator.evaluate(binding.value)
      evaluator.globals.define(binding.name, operand.value)
    }
    :function(name, function) => evaluator.globals.define(name, :function(Declared {
      definition: Frozen.of(function),
      earlier_names,
    }))
    :template(name, template) => evaluator.globals.define(name, :template(Declared {
      definition: Frozen.of(template),
      earlier_names,
    }))
    :contract(name, body) => {
      first_formula = evaluator.formulas.nodes.size
      term = expand_block(edit evaluator, body)
      end_formula = evaluator.formulas.nodes.size
      contracts.push(Contract { name: name.text, term, first_formula, end_formula })
      definition = Frozen.of(Template { parameters: [], body })
      evaluator.globals.define(name, :template(Declared { definition, earlier_names }))
    }
  }
}

fn rule_of(edit evaluator: Evaluator, adjustment: Adjustment?) -> Rule? {
  Adjustment { convention, calendar } = try adjustment
  Rule { convention, calendar: evaluator.evaluate(calendar).calendar() }
}

fn timing_of(edit evaluator: Evaluator, clause: TimingClause?) -> Frozen<Timing>? {
  TimingClause { length, time } = try clause
  expression = length else return Frozen.of(Timing { time })
  Frozen.of(Timing { length: evaluator.evaluate(expression).tenor(), time })
}

fn expand_block(edit evaluator: Evaluator, statements: [Statement]) -> Term {
  max_depth 500

  claim if succeeds { not loses_a_stop(result) }
  claim if succeeds { evaluator.follows(old evaluator) }
  claim every whole: Whole {
    if succeeds and whole.continues(evaluator) {
      identical(
        plan_of(result, whole.formulas),
        :sequence(block_plans(whole.context(old evaluator), statements)),
      )
    }
  }

  outer = evaluator.locals.size()
  var terms = List<Term>()
  for at, statement in statements {
    invariant evaluator.is_in_same_call(old evaluator)
      and evaluator.locals.extends(old evaluator.locals)
    invariant every whole: Whole {
      if whole.continues(evaluator) {
        identical(
          whole.context(evaluator),
          after_all(whole.context(old evaluator), statements[..at]),
        )
          and identical(
            plans_of(terms, whole.formulas),
            block_plans(whole.context(old evaluator), statements[..at]),
          )
      }
    }

    if has_stopped(terms) {
      fail Mistake {
        place: statement.place,
        message: "this can't be reached, since the contract always stops first",
      }
    }

    terms.push(expand(edit evaluator, statement))
  }

  evaluator.locals.shrink_to(outer)
  :sequence(terms)
}

// What follows a certain stop is refused, so that every payment that's listed is a possible one.
fn has_stopped(terms: [Term]) -> Bool { terms.last() is some(term) and term.stopping() is :always }

fn expand(edit evaluator: Evaluator, statement: Statement) -> Term {
  claim if succeeds { not loses_a_stop(result) }
  claim if succeeds {
    evaluator.is_in_same_call(old evaluator) and evaluator.locals.extends(old evaluator.locals)
  }

  claim every whole: Whole {
    if succeeds and whole.continues(evaluator) {
      identical(
        plan_of(result, whole.formulas),
        statement_plan(whole.context(old evaluator), statement),
      )
        and identical(
          whole.context(evaluator),
          after_statement(whole.context(old evaluator), statement),
        )
    }
  }

  match statement.command {
    :bind(binding) => {
      operand = evaluator.evaluate(binding.value)
      evaluator.locals.define(binding.name, operand.value)
      :sequence([])
    }
    :pay(transfer) => expand_payment(edit evaluator, transfer, statement.place)
    :choose(party, date, time, options) => expand_choice(edit evaluator, party, date, time, options)
    :branch(test, if_true, if_false) => {
      condition = evaluator.evaluate(test).condition()
      :branch(condition, [
        expand_block(edit evaluator, if_true),
        expand_block(edit evaluator, if_false),
      ])
    }
    :repeat(head, body) => {
      items = evaluator.evaluate(head.items).items()
      expand_loop(edit evaluator, body, head.names, items, statement.place)
    }
    :stop => :stop
    :include(name, arguments) => expand_include(edit evaluator, name, arguments, statement.place)
  }
}

fn expand_payment(edit evaluator: Evaluator, transfer: Transfer, place: Place) -> Term {
  claim if succeeds { not loses_a_stop(result) }
  claim if succeeds { evaluator.follows(old evaluator) }
  claim every whole: Whole {
    if succeeds and whole.continues(evaluator) {
      identical(
        plan_of(result, whole.formulas),
        payment_plan(whole.context(old evaluator), transfer),
      )
    }
  }

  payer = evaluator.evaluate(transfer.payer).party()
  receiver = evaluator.evaluate(transfer.receiver).party()
  if payer == receiver {
    fail Mistake { place, message: "{payer} is both the payer and the receiver" }
  }

  currency = evaluator.evaluate(transfer.currency).currency()
  amount = evaluator.evaluate(transfer.amount).amount()
  date = currency.adjust(evaluator.evaluate(transfer.date).date(), transfer.date.place)
  cutoff = currency.cutoff(date.day, transfer.date.place)
  :action(Action {
    act: :payment(Payment { payer, receiver, currency: currency.name, amount, cutoff }),
    date,
    place,
  })
}

// The choice has to wait for whatever governs it, and its options have to wait for the decision.
fn expand_choice(
  edit evaluator: Evaluator,
  holder: Expression,
  day: Expression,
  time: LocalTime?,
  options: [Option],
) -> Term {
  claim if succeeds { not loses_a_stop(result) }
  claim if succeeds { evaluator.follows(old evaluator) }
  claim every whole: Whole {
    if succeeds and whole.continues(evaluator) {
      identical(
        plan_of(result, whole.formulas),
        choice_plan(whole.context(old evaluator), holder, day, time, options),
      )
    }
  }

  party = evaluator.evaluate(holder).party()
  date = evaluator.evaluate(day).date()
  instant = dating(day.place, () => to_utc(date.day, time))
  place = holder.place.through(day.place)
  fact = Fact { subject: :decision(party, options.map(option => option.name.text), instant), date }
  decision = evaluator.formulas.add(:fact(fact), place)
  arms = expand_options(edit evaluator, options)
  :sequence([
    :action(Action { act: :choice(party, instant), date, place }),
    :branch(decision, arms),
  ])
}

fn expand_options(edit evaluator: Evaluator, options: [Option]) -> List<Term> {
  claim if succeeds {
    every arm in result { not loses_a_stop(arm) }
  }

  claim if succeeds { evaluator.follows(old evaluator) }
  claim every whole: Whole {
    if succeeds and whole.continues(evaluator) {
      identical(
        plans_of(result, whole.formulas),
        option_plans(whole.context(old evaluator), options),
      )
    }
  }

  var arms = List<Term>()
  arms.reserve(options.size)
  for option in options { arms.push(expand_block(edit evaluator, option.body)) }

  arms
}

fn expand_loop(
  edit evaluator: Evaluator,
  body: [Statement],
  names: [Name],
  items: [Operand],
  place: Place,
) -> Term {
  claim if succeeds { not loses_a_stop(result) }
  claim if succeeds { evaluator.follows(old evaluator) }
  claim every whole: Whole {
    if succeeds and whole.continues(evaluator) {
      identical(
        plan_of(result, whole.formulas),
        :sequence(
          round_plans(whole.context(old evaluator), body, names, meanings_of(items, whole.formulas))
        ),
      )
    }
  }

  outer = evaluator.locals.size()
  var rounds = List<Term>()
  for at, item in items {
    invariant evaluator.follows(old evaluator)
    invariant every whole: Whole {
      if whole.continues(evaluator) {
        identical(
          plans_of(rounds, whole.formulas),
          round_plans(
            whole.context(old evaluator),
            body,
            names,
            meanings_of(items, whole.formulas)[..at],
          ),
        )
      }
    }

    if has_stopped(rounds) {
      fail Mistake { place, message: "this loop always stops before its next round" }
    }

    evaluator.bind_item(names, item)
    rounds.push(expand_block(edit evaluator, body))
    evaluator.locals.shrink_to(outer)
  }

  :sequence(rounds)
}

fn expand_include(
  edit evaluator: Evaluator,
  name: Name,
  arguments: [Expression],
  place: Place,
) -> Term {
  claim if succeeds { not loses_a_stop(result) }
  claim if succeeds { evaluator.follows(old evaluator) }
  claim every whole: Whole {
    if succeeds and whole.continues(evaluator) {
      identical(
        plan_of(result, whole.formulas),
        include_plan(whole.context(old evaluator), name, arguments),
      )
    }
  }

  callee = evaluator.look_up(name)
  :template(template) = callee.value else fail callee.is_not("a contract or a template")
  operands = evaluator.evaluate_all(arguments)
  body = evaluator.inside_call(
    name,
    template.definition.parameters,
    template.earlier_names,
    operands,
    (edit inner) => expand_block(edit inner, template.definition.body),
  )

  if body.stopping() is not :never_stops and not body.has_action() {
    fail Mistake {
      place,
      message: "`{name.text}` has a `stop` but no payment or choice, and a `stop` ends only its own template or contract",
    }
  }

  :included(body)
}

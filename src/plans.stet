// What statements mean. Like meanings.stet, none of this runs.
import ./calendars { Day }
import ./contexts { Context, Named }
import ./formulas { Formulas, Need }
import ./instants { Instant }
import ./meanings { Meaning, market_day, payment_deadline }
import ./syntax { Expression, Name, Option, Statement, Transfer }
import ./terms { Term }
import ./zones { LocalTime, utc_instant }

// A contract as it's written, with its loops and templates expanded. It has the shape of a Term,
// but each amount and test is spelled out as the facts in it.
pub spec type Plan =
  | payment(
    payer: Text,
    receiver: Text,
    currency: Text,
    amount: List<Need>,
    day: Day,
    deadline: Instant,
  )
  | choice(party: Text, day: Day, deadline: Instant)
  | sequence(List<Plan>)
  | branch(test: List<Need>, arms: List<Plan>)
  | stop
  | included(Plan)
  | nonsense

pub spec fn plan_of(term: Term, all: Formulas) -> Plan {
  match term {
    :action(action) => match action.act {
      :payment(paid) => :payment(
        paid.payer,
        paid.receiver,
        paid.currency,
        all.needs_of(paid.amount),
        action.date.day,
        action.deadline(),
      )
      :choice(party, _) => :choice(party, action.date.day, action.deadline())
    }
    :sequence(terms) => :sequence(terms.map(inner => plan_of(inner, all)))
    :branch(test, arms) => :branch(all.needs_of(test), arms.map(arm => plan_of(arm, all)))
    :stop => :stop
    :included(inner) => :included(plan_of(inner, all))
  }
}

pub spec fn plans_of(terms: [Term], all: Formulas) -> List<Plan> {
  terms.map(term => plan_of(term, all))
}

pub spec fn payment_plan(context: Context, transfer: Transfer) -> Plan {
  :fixed(:party(payer)) = context.meaning(transfer.payer) else return :nonsense
  :fixed(:party(receiver)) = context.meaning(transfer.receiver) else return :nonsense
  :fixed(:currency(currency)) = context.meaning(transfer.currency) else return :nonsense
  day = market_day(currency, context.meaning(transfer.date)) else return :nonsense
  deadline = payment_deadline(currency, day) else return :nonsense
  :payment(payer, receiver, currency.name, context.meaning(transfer.amount).needs(), day, deadline)
}

pub spec fn choice_plan(
  context: Context,
  holder: Expression,
  date: Expression,
  time: LocalTime?,
  options: [Option],
) -> Plan {
  decreases (max(context.calls_left, 0), 1 + options.sum(option => option_weight(option)), 0)

  :fixed(:party(party)) = context.meaning(holder) else return :nonsense
  :date(day) = context.meaning(date) else return :nonsense
  instant = utc_instant(day, time) else return :nonsense
  decision = Need {
    subject: :decision(party, options.map(option => option.name.text), instant),
    day,
  }

  :sequence([:choice(party, day, instant), :branch([decision], option_plans(context, options))])
}

pub spec fn statement_plan(context: Context, statement: Statement) -> Plan {
  decreases (max(context.calls_left, 0), weight(statement), 0)

  match statement.command {
    :bind(_) => :sequence([])
    :pay(transfer) => payment_plan(context, transfer)
    :choose(party, date, time, options) => choice_plan(context, party, date, time, options)
    :branch(test, if_true, if_false) => :branch(context.meaning(test).needs(), [
      :sequence(block_plans(context, if_true)),
      :sequence(block_plans(context, if_false)),
    ])
    :repeat(head, body) =>
      :sequence(round_plans(context, body, head.names, context.meaning(head.items).items()))
    :stop => :stop
    :include(name, arguments) => include_plan(context, name, arguments)
  }
}

pub spec fn include_plan(context: Context, name: Name, arguments: [Expression]) -> Plan {
  decreases (max(context.calls_left, 0), 0, 0)

  :fixed(:template(template)) = context.look_up(name.text) else return :nonsense
  if context.calls_left <= 0 { return :nonsense }
  inside = context.inside_call(
    template.definition.parameters,
    template.earlier_names,
    context.meanings(arguments),
  )
  :included(:sequence(block_plans(inside, template.definition.body)))
}

pub spec fn block_plans(context: Context, block: [Statement]) -> List<Plan> {
  decreases (max(context.calls_left, 0), block.sum(inner => weight(inner)), block.size)

  last = block.last() else return []
  earlier = block[..block.size - 1]
  block_plans(context, earlier) + [statement_plan(after_all(context, earlier), last)]
}

pub spec fn after_statement(context: Context, statement: Statement) -> Context {
  :bind(binding) = statement.command else return context
  named = Named { name: binding.name.text, meaning: context.meaning(binding.value) }
  Context { ..context, locals: context.locals + [named] }
}

pub spec fn after_all(context: Context, block: [Statement]) -> Context {
  claim result.calls_left == context.calls_left

  last = block.last() else return context
  after_statement(after_all(context, block[..block.size - 1]), last)
}

pub spec fn option_plans(context: Context, options: [Option]) -> List<Plan> {
  decreases (max(context.calls_left, 0), options.sum(option => option_weight(option)), options.size)

  last = options.last() else return []
  option_plans(context, options[..options.size - 1]) + [:sequence(block_plans(context, last.body))]
}

pub spec fn round_plans(
  context: Context,
  body: [Statement],
  names: [Name],
  items: [Meaning],
) -> List<Plan> {
  decreases (max(context.calls_left, 0), 1 + body.sum(inner => weight(inner)), items.size)

  last = items.last() else return []
  round_plans(context, body, names, items[..items.size - 1])
    + [:sequence(block_plans(context.with_item(names, last), body))]
}

// These two show that the functions above come to an end.
spec fn weight(statement: Statement) -> Int {
  claim result > 0

  2 + match statement.command {
    :choose(_, _, _, options) => options.sum(option => option_weight(option))
    :branch(_, if_true, if_false) =>
      if_true.sum(inner => weight(inner)) + if_false.sum(inner => weight(inner))
    :repeat(_, body) => body.sum(inner => weight(inner))
    :bind(_) | :pay(_) | :stop | :include(..) => 0
  }
}

spec fn option_weight(option: Option) -> Int {
  claim result > 0

  1 + option.body.sum(inner => weight(inner))
}

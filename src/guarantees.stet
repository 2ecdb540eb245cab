// SPEC.md's rules, proved of contracts as they're written. This joins the claims about reading a
// book to those about judging it. None of it runs.
import ./books { read_book }
import ./calendars { Day }
import ./formulas { Formulas, Id, Need, is_by, known_with_last_fact, needs_of_computed }
import ./meanings { Meaning, builtin_meaning, market_day, observed }
import ./plans { Plan, plan_of }
import ./readings { reading_of }
import ./terms { Action, Term, contains, decides_stop, governs, may_stop, must_stop }
import ./values { Market }
import ./verdicts { depends_backward, judge }

// A contract is accepted just if, as it's written, nothing in it depends on something later.
pub proof fn accepted_unless_it_sees_ahead(files: [Str], at: Size) {
  claim if read_book(files) returns book
      and at < book.contracts.size
      and judge(book.formulas, book.contracts[at].term) returns verdict {
    verdict.is_accepted() == not sees_ahead(reading_of(files).contracts[at].plan)
  }

  if read_book(files) returns book and at < book.contracts.size {
    judged_by_its_plan(book.formulas, book.contracts[at].term)
  }
}

// `average(S(dates))` is known on a day just if every one of its adjusted dates has come.
pub proof fn average_waits_for_every_date(
  all: Formulas,
  id: Id,
  market: Market,
  dates: [Meaning],
  day: Day,
) {
  require id < all.nodes.size
  require all.needs_of(id) == builtin_meaning(:average, [observed(market, :list(dates))]).needs()

  claim is_by(all.nodes[id].known, day)
    == every date in dates { is_by(market_day(market, date), day) }

  known_with_last_need(all, id, day)
}

// Any amount or condition is known on the day of the last observation in it, and no sooner.
pub proof fn known_with_last_need(all: Formulas, id: Id, day: Day) {
  require id < all.nodes.size

  claim is_by(all.nodes[id].known, day) == not has_later(all.needs_of(id), day)

  known_with_last_fact(all, id, day)
  same_later_facts(all, id, day)
}

// The facts that are reported for an amount or a test are just those that are written in it.
pub proof fn reads_what_is_written(all: Formulas, id: Id, need: Need) {
  decreases id

  claim all.needs_of(id).has(need) == reads_need(all, id, need)

  if id >= all.nodes.size { return }
  if all.nodes[id].formula is :computed(operands) {
    prove all.needs_of(id).has(need) == any operand in operands { all.needs_of(operand).has(need) }
    prove every operand in operands {
      all.needs_of(operand).has(need) == reads_need(all, operand, need)
    } by {
      reads_what_is_written(all, operand, need)
    }
  }
}

spec fn reads_need(all: Formulas, id: Id, need: Need) -> Bool {
  any fact: Id { all.reads(id, fact) and all.is_need(fact, need) }
}

spec fn sees_ahead(plan: Plan) -> Bool {
  any day: Day { sees_ahead_on(plan, day) }
}

// Whether a payment or a choice on this day depends on a later fact: through its amount, a test
// around it, or a test that decides whether the contract has stopped before it.
spec fn sees_ahead_on(plan: Plan, day: Day) -> Bool {
  match plan {
    :payment(_, _, _, amount, due) => due == day and has_later(amount, day)
    :branch(test, arms) => any arm in arms {
      sees_ahead_on(arm, day) or (acts_on(arm, day) and has_later(test, day))
    }
    :sequence(plans) => any at, inner in plans {
      sees_ahead_on(inner, day)
        or (acts_on(inner, day) and any earlier in 0..at { stop_is_open_on(plans[earlier], day) })
    }
    :included(inner) => sees_ahead_on(inner, day)
    :choice(..) | :stop | :nonsense => false
  }
}

spec fn has_later(needs: [Need], day: Day) -> Bool {
  any need in needs { need.day > day }
}

spec fn acts_on(plan: Plan, day: Day) -> Bool {
  match plan {
    :payment(_, _, _, _, due) | :choice(_, due) => due == day
    :sequence(plans) | :branch(_, plans) => any inner in plans { acts_on(inner, day) }
    :included(inner) => acts_on(inner, day)
    :stop | :nonsense => false
  }
}

// Whether a fact from after this day has a say in whether the plan stops.
spec fn stop_is_open_on(plan: Plan, day: Day) -> Bool {
  can_stop(plan) and not always_stops(plan) and match plan {
    :sequence(plans) => any inner in plans { stop_is_open_on(inner, day) }
    :branch(test, arms) => has_later(test, day) or any arm in arms { stop_is_open_on(arm, day) }
    else => false
  }
}

spec fn can_stop(plan: Plan) -> Bool {
  match plan {
    :sequence(plans) | :branch(_, plans) => any inner in plans { can_stop(inner) }
    else => plan is :stop
  }
}

spec fn always_stops(plan: Plan) -> Bool {
  match plan {
    :sequence(plans) => any inner in plans { always_stops(inner) }
    :branch(_, arms) => arms.size > 0 and every arm in arms { always_stops(arm) }
    else => plan is :stop
  }
}

// The rest shows, a question at a time, that a term and its plan give the same answers.

proof fn judged_by_its_plan(all: Formulas, term: Term) {
  claim sees_ahead(plan_of(term, all)) == any action: Action {
    any fact: Id { depends_backward(all, term, action, fact) }
  }

  prove every day: Day {
    sees_ahead_on(plan_of(term, all), day) == has_backward_on(all, term, day)
  } by {
    same_backward(all, term, day)
  }
}

spec fn reads_later(all: Formulas, id: Id, day: Day) -> Bool {
  any fact: Id { all.reads(id, fact) and all.is_after(fact, day) }
}

spec fn has_action_on(term: Term, day: Day) -> Bool {
  any action: Action { contains(term, action) and action.date.day == day }
}

spec fn has_later_stop(all: Formulas, term: Term, day: Day) -> Bool {
  any test: Id { decides_stop(term, test) and reads_later(all, test, day) }
}

spec fn has_backward_on(all: Formulas, term: Term, day: Day) -> Bool {
  any action: Action {
    action.date.day == day and is_backward(all, term, action, day)
  }
}

spec fn is_backward(all: Formulas, term: Term, action: Action, day: Day) -> Bool {
  (contains(term, action) and action.act is :payment(paid) and reads_later(all, paid.amount, day))
    or any test: Id { governs(term, test, action) and reads_later(all, test, day) }
}

proof fn same_later_facts(all: Formulas, id: Id, day: Day) {
  decreases id

  claim has_later(all.needs_of(id), day) == reads_later(all, id, day)

  needs_of_computed(all, id)
  if id < all.nodes.size and all.nodes[id].formula is :computed(operands) {
    prove every operand in operands {
      has_later(all.needs_of(operand), day) == reads_later(all, operand, day)
    } by {
      same_later_facts(all, operand, day)
    }
  }
}

proof fn same_actions(all: Formulas, term: Term, day: Day) {
  claim acts_on(plan_of(term, all), day) == has_action_on(term, day)

  if term is :included(inner) { same_actions(all, inner, day) }
  if term is :sequence(terms) | :branch(_, terms) {
    prove every inner in terms {
      acts_on(plan_of(inner, all), day) == has_action_on(inner, day)
    } by {
      same_actions(all, inner, day)
    }
  }
}

spec fn stop_alike(all: Formulas, term: Term, day: Day) -> Bool {
  plan = plan_of(term, all)
  can_stop(plan) == may_stop(term)
    and always_stops(plan) == must_stop(term)
    and stop_is_open_on(plan, day) == has_later_stop(all, term, day)
}

proof fn same_stops(all: Formulas, term: Term, day: Day) {
  claim stop_alike(all, term, day)

  if term is :branch(test, _) { same_later_facts(all, test, day) }
  if term is :sequence(terms) | :branch(_, terms) {
    prove every inner in terms { stop_alike(all, inner, day) } by { same_stops(all, inner, day) }
  }
}

proof fn same_backward(all: Formulas, term: Term, day: Day) {
  claim sees_ahead_on(plan_of(term, all), day) == has_backward_on(all, term, day)

  if term is :action(action) and action.act is :payment(paid) {
    prove is_backward(all, term, action, day) == reads_later(all, paid.amount, day)
  }

  if term is :branch(test, _) { same_later_facts(all, test, day) }
  if term is :included(inner) { same_backward(all, inner, day) }
  if term is :sequence(terms) | :branch(_, terms) {
    prove every inner in terms {
      sees_ahead_on(plan_of(inner, all), day) == has_backward_on(all, inner, day)
        and acts_on(plan_of(inner, all), day) == has_action_on(inner, day)
        and stop_is_open_on(plan_of(inner, all), day) == has_later_stop(all, inner, day)
    } by {
      same_backward(all, inner, day)
      same_actions(all, inner, day)
      same_stops(all, inner, day)
    }
  }
}

// SPEC.md's rules, proved of contracts as they're written. This joins the claims about reading a
// book to those about judging it. None of it runs.
import ./books { read_book }
import ./calendars { Day }
import ./formulas { Formulas, Id, Need, is_in_time, known_with_last_fact, needs_of_computed }
import ./instants { Instant, Stamp }
import ./meanings { Meaning, builtin_meaning, market_day, observation, observed, publication }
import ./plans { Plan, plan_of }
import ./readings { reading_of }
import ./terms { Action, Term, contains, may_stop, must_stop }
import ./values { Market }
import ./verdicts { is_late_need, judge }
import ./ways { decides_stop, governs }

part guarantees/untimed

// A contract is accepted just if, as it's written, none of its needs is late.
pub proof fn accepted_unless_it_sees_ahead(files: [Str], at: Size) {
  claim if read_book(files) returns book
      and at < book.contracts.size
      and judge(book.formulas, book.contracts[at].term) returns verdict {
    verdict.is_accepted() == not sees_ahead(reading_of(files).contracts[at].plan)
  }

  if read_book(files) returns book and at < book.contracts.size {
    judged_by_its_plan(book.formulas, book.contracts[at].term)
  }
}

// `average(S(dates))` is known just if the observation for every one of its dates has arrived.
pub proof fn average_waits_for_every_date(
  all: Formulas,
  id: Id,
  market: Market,
  dates: [Meaning],
  when: Stamp,
) {
  require id < all.nodes.size
  require all.needs_of(id) == builtin_meaning(:average, [observed(market, :list(dates))]).needs()

  claim is_in_time(all.nodes[id].known, when)
    == every date in dates { is_in_time(arrival_of(market, date), when) }

  known_with_last_need(all, id, when)
  prove all.needs_of(id) == observed(market, :list(dates)).needs()
  prove has_late_need(all.needs_of(id), when)
    == any date in dates { has_late_need(observation(market, date).needs(), when) }
  prove every date in dates {
    has_late_need(observation(market, date).needs(), when)
      == not is_in_time(arrival_of(market, date), when)
  }
}

spec fn arrival_of(observable: Market, date: Meaning) -> Stamp? {
  day = try market_day(observable, date)
  Stamp { day, instant: publication(observable, day) else Instant { day } }
}

// Any amount or condition is known at the last arrival in it, and no sooner.
pub proof fn known_with_last_need(all: Formulas, id: Id, when: Stamp) {
  require id < all.nodes.size

  claim is_in_time(all.nodes[id].known, when) == not has_late_need(all.needs_of(id), when)

  known_with_last_fact(all, id, when)
  same_late_facts(all, id, when)
}

// The facts that are reported for an amount or a test are just those that are written in it.
pub proof fn reads_what_is_written(all: Formulas, id: Id, need: Need) {
  decreases id

  claim all.needs_of(id).has(need) == reads_need(all, id, need)

  if id >= all.nodes.size { return }
  if all.nodes[id].formula is :computed(operands) {
    prove all.needs_of(id).has(need) == any operand in operands { all.needs_of(operand).has(need) }
    prove every operand in operands {
      all.needs_of(operand).has(need) == reads_need(all, operand, need)
    } by {
      reads_what_is_written(all, operand, need)
    }
  }
}

spec fn reads_need(all: Formulas, id: Id, need: Need) -> Bool {
  any fact: Id { all.reads(id, fact) and all.is_need(fact, need) }
}

spec fn sees_ahead(plan: Plan) -> Bool {
  any when: Stamp { sees_ahead_at(plan, when) }
}

// Whether a payment or a choice that's due then depends on a late fact: through its amount, a
// test around it, or a test that decides whether the contract has stopped before it.
spec fn sees_ahead_at(plan: Plan, when: Stamp) -> Bool {
  match plan {
    :payment(_, _, _, amount, day, instant) =>
      when == Stamp { day, instant } and has_late_need(amount, when)
    :branch(test, arms) => any arm in arms {
      sees_ahead_at(arm, when) or (is_due_at(arm, when) and has_late_need(test, when))
    }
    :sequence(plans) => any at, inner in plans {
      sees_ahead_at(inner, when)
        or (is_due_at(inner, when)
          and any earlier in 0..at { stop_is_open_at(plans[earlier], when) })
    }
    :included(inner) => sees_ahead_at(inner, when)
    :choice(..) | :stop | :nonsense => false
  }
}

// This doesn't call Stamp.is_late_for, so that a slip in either one shows.
spec fn has_late_need(needs: [Need], when: Stamp) -> Bool {
  any need in needs { need.arrival().is_after(when.instant) or need.day > when.day }
}

spec fn is_due_at(plan: Plan, when: Stamp) -> Bool {
  match plan {
    :payment(_, _, _, _, day, instant) | :choice(_, day, instant) => when == Stamp { day, instant }
    :sequence(plans) | :branch(_, plans) => any inner in plans { is_due_at(inner, when) }
    :included(inner) => is_due_at(inner, when)
    :stop | :nonsense => false
  }
}

// Whether a late fact has a say in whether the plan stops.
spec fn stop_is_open_at(plan: Plan, when: Stamp) -> Bool {
  can_stop(plan) and not always_stops(plan) and match plan {
    :sequence(plans) => any inner in plans { stop_is_open_at(inner, when) }
    :branch(test, arms) => has_late_need(test, when)
      or any arm in arms { stop_is_open_at(arm, when) }
    else => false
  }
}

spec fn can_stop(plan: Plan) -> Bool {
  match plan {
    :sequence(plans) | :branch(_, plans) => any inner in plans { can_stop(inner) }
    else => plan is :stop
  }
}

spec fn always_stops(plan: Plan) -> Bool {
  match plan {
    :sequence(plans) => any inner in plans { always_stops(inner) }
    :branch(_, arms) => arms.size > 0 and every arm in arms { always_stops(arm) }
    else => plan is :stop
  }
}

// The rest shows, a question at a time, that a term and its plan give the same answers.

proof fn judged_by_its_plan(all: Formulas, term: Term) {
  claim sees_ahead(plan_of(term, all)) == any action: Action {
    any fact: Id { is_late_need(all, term, action, fact) }
  }

  prove every when: Stamp {
    sees_ahead_at(plan_of(term, all), when) == needs_late_fact_at(all, term, when)
  } by {
    same_late_needs(all, term, when)
  }
}

spec fn reads_late_fact(all: Formulas, id: Id, when: Stamp) -> Bool {
  any fact: Id { all.reads(id, fact) and all.is_late(fact, when) }
}

spec fn has_action_at(term: Term, when: Stamp) -> Bool {
  any action: Action { contains(term, action) and action.due() == when }
}

spec fn stops_by_late_fact(all: Formulas, term: Term, when: Stamp) -> Bool {
  any test: Id {
    decides_stop(term, test) and reads_late_fact(all, test, when)
  }
}

spec fn needs_late_fact_at(all: Formulas, term: Term, when: Stamp) -> Bool {
  any action: Action {
    action.due() == when and needs_late_fact(all, term, action, when)
  }
}

spec fn needs_late_fact(all: Formulas, term: Term, action: Action, when: Stamp) -> Bool {
  (contains(term, action)
      and action.act is :payment(paid)
      and reads_late_fact(all, paid.amount, when))
    or any test: Id {
      governs(term, test, action) and reads_late_fact(all, test, when)
    }
}

proof fn same_late_facts(all: Formulas, id: Id, when: Stamp) {
  decreases id

  claim has_late_need(all.needs_of(id), when) == reads_late_fact(all, id, when)

  needs_of_computed(all, id)
  if id < all.nodes.size and all.nodes[id].formula is :computed(operands) {
    prove every operand in operands {
      has_late_need(all.needs_of(operand), when) == reads_late_fact(all, operand, when)
    } by {
      same_late_facts(all, operand, when)
    }
  }
}

proof fn same_actions(all: Formulas, term: Term, when: Stamp) {
  claim is_due_at(plan_of(term, all), when) == has_action_at(term, when)

  if term is :included(inner) { same_actions(all, inner, when) }
  if term is :sequence(terms) | :branch(_, terms) {
    prove every inner in terms {
      is_due_at(plan_of(inner, all), when) == has_action_at(inner, when)
    } by {
      same_actions(all, inner, when)
    }
  }
}

spec fn stop_alike(all: Formulas, term: Term, when: Stamp) -> Bool {
  plan = plan_of(term, all)
  can_stop(plan) == may_stop(term)
    and always_stops(plan) == must_stop(term)
    and stop_is_open_at(plan, when) == stops_by_late_fact(all, term, when)
}

proof fn same_stops(all: Formulas, term: Term, when: Stamp) {
  claim stop_alike(all, term, when)

  if term is :branch(test, _) { same_late_facts(all, test, when) }
  if term is :sequence(terms) | :branch(_, terms) {
    prove every inner in terms { stop_alike(all, inner, when) } by { same_stops(all, inner, when) }
  }
}

proof fn same_late_needs(all: Formulas, term: Term, when: Stamp) {
  claim sees_ahead_at(plan_of(term, all), when) == needs_late_fact_at(all, term, when)

  if term is :action(action) and action.act is :payment(paid) {
    prove needs_late_fact(all, term, action, when) == reads_late_fact(all, paid.amount, when)
  }

  if term is :branch(test, _) { same_late_facts(all, test, when) }
  if term is :included(inner) { same_late_needs(all, inner, when) }
  if term is :sequence(terms) | :branch(_, terms) {
    prove every inner in terms {
      sees_ahead_at(plan_of(inner, all), when) == needs_late_fact_at(all, inner, when)
        and is_due_at(plan_of(inner, all), when) == has_action_at(inner, when)
        and stop_is_open_at(plan_of(inner, all), when) == stops_by_late_fact(all, inner, when)
    } by {
      same_late_needs(all, inner, when)
      same_actions(all, inner, when)
      same_stops(all, inner, when)
    }
  }
}

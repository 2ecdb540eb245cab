// Timings can only count against a contract.
part of guarantees

// A contract that would see ahead without its timings is rejected with them. So nothing that's
// accepted depends on an observation or a decision with a later date than its own.
pub proof fn timings_excuse_nothing(files: [Str], at: Size) {
  claim if read_book(files) returns book
      and at < book.contracts.size
      and judge(book.formulas, book.contracts[at].term) returns verdict
      and sees_ahead(untimed(reading_of(files).contracts[at].plan)) {
    not verdict.is_accepted()
  }

  accepted_unless_it_sees_ahead(files, at)
  if read_book(files) returns book and at < book.contracts.size {
    still_sees_ahead(book.formulas, book.contracts[at].term)
  }
}

// The plan with every arrival and deadline at the end of its own date.
spec fn untimed(plan: Plan) -> Plan {
  match plan {
    :payment(payer, receiver, currency, amount, day, _) =>
      :payment(payer, receiver, currency, untimed_needs(amount), day, Instant { day })
    :choice(party, day, _) => :choice(party, day, Instant { day })
    :sequence(plans) => :sequence(plans.map(inner => untimed(inner)))
    :branch(test, arms) => :branch(untimed_needs(test), arms.map(arm => untimed(arm)))
    :included(inner) => :included(untimed(inner))
    :stop | :nonsense => plan
  }
}

spec fn untimed_needs(needs: [Need]) -> List<Need> {
  needs.map(need => Need {
    day: need.day,
    subject: match need.subject {
      :observation(observable, _) => :observation(observable, none)
      :decision(party, options, _) => :decision(party, options, Instant { day: need.day })
    },
  })
}

spec fn end_of(day: Day) -> Stamp { Stamp { day, instant: Instant { day } } }

proof fn still_sees_ahead(all: Formulas, term: Term) {
  claim if sees_ahead(untimed(plan_of(term, all))) { sees_ahead(plan_of(term, all)) }

  prove every when: Stamp { is_no_easier(plan_of(term, all), when) } by {
    timings_make_nothing_easier(all, term, when)
  }
}

proof fn late_needs_stay_late(all: Formulas, id: Id, day: Day, when: Stamp) {
  claim if when.day <= day and has_late_need(untimed_needs(all.needs_of(id)), end_of(day)) {
    has_late_need(all.needs_of(id), when)
  }
}

spec fn stops_no_sooner(plan: Plan, day: Day, when: Stamp) -> Bool {
  can_stop(untimed(plan)) == can_stop(plan)
    and always_stops(untimed(plan)) == always_stops(plan)
    and (when.day > day
      or stop_is_open_at(plan, when)
      or not stop_is_open_at(untimed(plan), end_of(day)))
}

proof fn open_stops_stay_open(all: Formulas, term: Term, day: Day, when: Stamp) {
  claim stops_no_sooner(plan_of(term, all), day, when)

  if term is :branch(test, _) { late_needs_stay_late(all, test, day, when) }
  if term is :sequence(terms) | :branch(_, terms) {
    prove every inner in terms { stops_no_sooner(plan_of(inner, all), day, when) } by {
      open_stops_stay_open(all, inner, day, when)
    }
  }
}

spec fn is_dated_by(plan: Plan, day: Day) -> Bool {
  any due: Stamp { due.day <= day and is_due_at(plan, due) }
}

// Whether what's due then without timings has no later own date with them, and the plan still sees
// ahead if it did. The deadline itself may be later, since a zone can move it into the next day.
spec fn is_no_easier(plan: Plan, when: Stamp) -> Bool {
  (not is_due_at(untimed(plan), when) or (when == end_of(when.day) and is_dated_by(plan, when.day)))
    and (not sees_ahead_at(untimed(plan), when) or sees_ahead(plan))
}

proof fn timings_make_nothing_easier(all: Formulas, term: Term, when: Stamp) {
  claim is_no_easier(plan_of(term, all), when)

  if term is :action(action) {
    prove is_due_at(plan_of(term, all), action.due())
    if action.act is :payment(paid) {
      late_needs_stay_late(all, paid.amount, when.day, action.due())
    }
  }

  if term is :included(inner) { timings_make_nothing_easier(all, inner, when) }
  if term is :branch(test, _) {
    prove every due: Stamp {
      if due.day <= when.day
          and has_late_need(untimed_needs(all.needs_of(test)), end_of(when.day)) {
        has_late_need(all.needs_of(test), due)
      }
    } by {
      late_needs_stay_late(all, test, when.day, due)
    }
  }

  if term is :sequence(terms) | :branch(_, terms) {
    prove every inner in terms { is_no_easier(plan_of(inner, all), when) } by {
      timings_make_nothing_easier(all, inner, when)
    }

    prove every inner in terms {
      every due: Stamp { stops_no_sooner(plan_of(inner, all), when.day, due) }
    } by {
      open_stops_stay_open(all, inner, when.day, due)
    }
  }
}

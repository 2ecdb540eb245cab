// What each payment and choice needs, and whether any of that is late.
import ./formulas { Formulas, Id }
import ./lateness { Dependency, late_facts, late_in_tests }
import ./outlines {
  Event, Outline, lists_action, lists_arm, lists_guard, lists_way_around, outline_of,
}
import ./terms { Action, Term, actions_in, contains }
import ./ways { allows_arm, can_occur_without, governs, is_on_one_side }

pub fn amount_of(action: Action) -> Id? {
  match action.act {
    :payment(payment) => payment.amount
    :choice(..) => none
  }
}

// Whether an action of the contract needs a fact, for its amount or for a test that governs it.
pub spec fn depends(formulas: Formulas, term: Term, action: Action, fact: Id) -> Bool {
  any source: Id {
    is_source(term, action, source) and formulas.reads(source, fact)
  }
}

spec fn is_source(term: Term, action: Action, source: Id) -> Bool {
  governs(term, source, action) or (contains(term, action) and amount_of(action) == source)
}

pub spec fn is_late_need(formulas: Formulas, term: Term, action: Action, fact: Id) -> Bool {
  depends(formulas, term, action, fact) and formulas.is_late(fact, action.due())
}

pub spec fn has_no_late_need(formulas: Formulas, term: Term) -> Bool {
  every action: Action {
    every fact: Id { not is_late_need(formulas, term, action, fact) }
  }
}

// The formulas that an event uses are its amount and its guards' tests.
spec fn uses_source(event: Event, source: Id) -> Bool {
  event.guards.has_test(source) or amount_of(event.action) == source
}

// The observations and decisions that settle how much is paid, and whether the event takes place.
pub data Needs { for_amount: List<Id>, for_guards: List<Id> }

pub fn needs(formulas: Formulas, event: Event) -> Needs {
  claim every fact: Id {
    result.for_amount.has(fact)
      == (amount_of(event.action) is some(amount) and formulas.reads(amount, fact))
  }

  claim every fact: Id {
    result.for_guards.has(fact)
      == any test: Id { event.guards.has_test(test) and formulas.reads(test, fact) }
  }

  Needs {
    for_amount: if amount_of(event.action) is some(amount) {
      formulas.facts_behind([amount])
    } else {
      []
    },
    for_guards: formulas.facts_behind(event.guards.list().map(guard => guard.test)),
  }
}

fn late_in_amount(formulas: Formulas, action: Action) -> List<Dependency> {
  claim every found: Dependency {
    result.has(found)
      == (amount_of(action) == found.source and found.is_late_for(formulas, action.due()))
  }

  source = amount_of(action) else return []
  late_facts(formulas, source, action.due()).map(fact => Dependency { fact, source })
}

spec fn is_late_dependency(formulas: Formulas, event: Event, found: Dependency) -> Bool {
  uses_source(event, found.source) and found.is_late_for(formulas, event.action.due())
}

pub data Finding { event: Event, late: List<Dependency> }
pub data Verdict { findings: List<Finding> }

pub fn Verdict.is_accepted(self) -> Bool { @findings.all(finding => finding.late.is_empty()) }

pub spec fn Verdict.events(self) -> List<Event> { @findings.map(finding => finding.event) }

spec fn Verdict.reports(self, action: Action, fact: Id) -> Bool {
  any finding in @findings {
    finding.event.action == action and any found in finding.late { found.fact == fact }
  }
}

pub fn judge(formulas: Formulas, term: Term) -> Verdict {
  // There's a finding for every payment and choice, and for nothing else.
  claim every action: Action {
    lists_action(result.events(), action) == contains(term, action)
  }

  // They're in the order written, and a payment that's made twice is listed twice.
  claim result.events().map(event => event.action) == actions_in(term)

  // The findings have just the guards that govern their actions, so their needs are the right ones.
  claim every action: Action {
    every test: Id {
      lists_guard(result.events(), test, action) == governs(term, test, action)
    }
  }

  // Their guards name just the arms that have to be taken.
  claim every action: Action {
    every test: Id {
      every arm: Size {
        lists_arm(result.events(), test, arm, action) == allows_arm(term, test, arm, action)
      }
    }
  }

  // They mark a decision as avoidable just if the action can take place without reaching it.
  claim every action: Action {
    every test: Id {
      if is_on_one_side(term, test) {
        lists_way_around(result.events(), test, action) == can_occur_without(term, test, action)
      }
    }
  }

  // Only late needs are reported.
  claim every action: Action {
    every fact: Id {
      if result.reports(action, fact) { is_late_need(formulas, term, action, fact) }
    }
  }

  // Every one is, though a fact that's repeated at one place needn't be reported each time.
  claim every action: Action {
    every fact: Id {
      if is_late_need(formulas, term, action, fact) {
        any same: Id {
          result.reports(action, same) and formulas.nodes.get(same) == formulas.nodes.get(fact)
        }
      }
    }
  }

  // A contract is accepted just if it has none.
  claim result.is_accepted() == has_no_late_need(formulas, term)

  findings = findings_of(formulas, outline_of(term))

  // A rejection has a late need to show for it. Without this step and the next, the search is long.
  prove every finding in findings {
    finding.late.is_empty()
      or is_late_need(formulas, term, finding.event.action, finding.late[0].fact)
  }

  // Whatever an action uses is used by one of its events.
  prove every action: Action {
    every source: Id {
      if is_source(term, action, source) {
        any finding in findings {
          finding.event.action == action and uses_source(finding.event, source)
        }
      }
    }
  }

  Verdict { findings }
}

fn findings_of(formulas: Formulas, outline: Outline) -> List<Finding> {
  claim result.map(finding => finding.event) == outline.events
  claim every finding in result {
    every found in finding.late { is_late_dependency(formulas, finding.event, found) }
  }

  claim every finding in result {
    every found: Dependency {
      if is_late_dependency(formulas, finding.event, found) {
        any kept in finding.late { kept.looks_like(formulas, found) }
      }
    }
  }

  events = outline.events
  in_tests = late_in_tests(formulas, outline.spans, events.map(event => event.action.due()))
  List.filled_by(events.size, at => Finding {
    event: events[at],
    late: late_in_amount(formulas, events[at].action) + in_tests[at],
  })
}

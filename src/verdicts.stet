// What each payment and choice needs, and whether any of that comes too late.
import ./deadlines { Deadlines }
import ./formulas { Formulas, Id, is_by, known_with_last_fact }
import ./instants { Stamp }
import ./terms {
  Action, Event, Outline, Span, Term, actions_in, allows_arm, contains, covers, governs,
  lists_action, lists_guard,
}

pub fn amount_of(action: Action) -> Id? {
  match action.act {
    :payment(payment) => payment.amount
    :choice(..) => none
  }
}

// Whether an action of the contract needs a fact, for its amount or for a test that governs it.
pub spec fn depends(formulas: Formulas, term: Term, action: Action, fact: Id) -> Bool {
  any source: Id {
    is_source(term, action, source) and formulas.reads(source, fact)
  }
}

spec fn is_source(term: Term, action: Action, source: Id) -> Bool {
  governs(term, source, action) or (contains(term, action) and amount_of(action) == source)
}

pub spec fn depends_backward(formulas: Formulas, term: Term, action: Action, fact: Id) -> Bool {
  depends(formulas, term, action, fact) and formulas.is_after(fact, action.due())
}

// The formulas that an event uses are its amount and its guards' tests.
spec fn uses_source(event: Event, source: Id) -> Bool {
  event.guards.has_test(source) or amount_of(event.action) == source
}

// The observations and decisions that settle how much is paid, and whether the event takes place.
pub data Needs { for_amount: List<Id>, for_guards: List<Id> }

pub fn needs(formulas: Formulas, event: Event) -> Needs {
  claim every fact: Id {
    result.for_amount.has(fact)
      == (amount_of(event.action) is some(amount) and formulas.reads(amount, fact))
  }

  claim every fact: Id {
    result.for_guards.has(fact)
      == any test: Id { event.guards.has_test(test) and formulas.reads(test, fact) }
  }

  Needs {
    for_amount: if amount_of(event.action) is some(amount) {
      formulas.facts_behind([amount])
    } else {
      []
    },
    for_guards: formulas.facts_behind(event.guards.list().map(guard => guard.test)),
  }
}

// A fact that misses the deadline or the date of an event that needs it, and the amount or the test
// that reads it.
pub data Backward { fact: Id, source: Id }

fn late_facts(formulas: Formulas, source: Id, when: Stamp) -> List<Id> {
  claim every fact: Id {
    result.has(fact) == (formulas.reads(source, fact) and formulas.is_after(fact, when))
  }

  known = formulas.nodes[source].known
  proof known_with_last_fact(formulas, source, when)
  if is_by(known, when) { return [] }
  formulas.facts_behind([source])
    .filter(fact => formulas.nodes[fact].formula is :fact(found) and found.stamp().misses(when))
}

fn backward_in_amount(formulas: Formulas, action: Action) -> List<Backward> {
  claim every found: Backward {
    result.has(found)
      == (amount_of(action) == found.source and found.is_late(formulas, action.due()))
  }

  source = amount_of(action) else return []
  late_facts(formulas, source, action.due()).map(fact => Backward { fact, source })
}

// For each event, what's late in the tests that govern it.
fn backward_in_tests(formulas: Formulas, spans: [Span], dues: [Stamp]) -> List<List<Backward>> {
  claim result.size == dues.size
  claim every event, backward in result {
    every found: Backward {
      backward.has(found)
        == (covers(spans, found.source, event) and found.is_late(formulas, dues[event]))
    }
  }

  deadlines = Deadlines(dues)
  var by_event = List.filled(dues.size, List<Backward>())
  for at, span in spans {
    invariant every event, backward in by_event {
      every found: Backward {
        backward.has(found)
          == (covers(spans[..at], found.source, event) and found.is_late(formulas, dues[event]))
      }
    }

    late = late_facts(formulas, span.test, deadlines.earliest(span.first, span.end))
    for done, fact in late {
      invariant every event, backward in by_event {
        every found: Backward {
          backward.has(found)
            == (found.is_late(formulas, dues[event])
              and (covers(spans[..at], found.source, event)
                or (span.first <= event < span.end
                  and found.source == span.test
                  and late[..done].has(found.fact))))
        }
      }

      missed = deadlines.missed_by(formulas.fact(fact).stamp(), span.first, span.end)
      add_to_each(edit by_event, missed, Backward { fact, source: span.test })
    }
  }

  by_event
}

fn add_to_each(edit by_event: [List<Backward>], events: [Size], added: Backward) {
  claim every event, backward in by_event {
    every found: Backward {
      backward.has(found)
        == ((old by_event)[event].has(found) or (found == added and events.has(event)))
    }
  }

  for event in events { by_event[event].push(added) }
}

spec fn Backward.is_late(self, formulas: Formulas, due: Stamp) -> Bool {
  formulas.reads(@source, @fact) and formulas.is_after(@fact, due)
}

spec fn is_backward(formulas: Formulas, event: Event, found: Backward) -> Bool {
  uses_source(event, found.source) and found.is_late(formulas, event.action.due())
}

pub data Finding { event: Event, backward: List<Backward> }
pub data Verdict { findings: List<Finding> }

pub fn Verdict.is_accepted(self) -> Bool { @findings.all(finding => finding.backward.is_empty()) }

spec fn Verdict.reports(self, action: Action, fact: Id) -> Bool {
  any finding in @findings {
    finding.event.action == action and any found in finding.backward { found.fact == fact }
  }
}

// Whether some finding for the action names no other arm of the test than this one.
pub spec fn Verdict.allows(self, test: Id, arm: Size, action: Action) -> Bool {
  any finding in @findings {
    finding.event.action == action and finding.event.guards.allows(test, arm)
  }
}

pub fn judge(formulas: Formulas, term: Term) -> Verdict {
  // There's a finding for every payment and choice, and for nothing else.
  claim every action: Action {
    result.findings.any(finding => finding.event.action == action) == contains(term, action)
  }

  // They're in the order written, and a payment that's made twice is listed twice.
  claim result.findings.map(finding => finding.event.action) == actions_in(term)

  // The findings have just the guards that govern their actions, so their needs are the right ones.
  claim every action: Action {
    every test: Id {
      result.findings.any(
        finding => finding.event.action == action and finding.event.guards.has_test(test)
      ) == governs(term, test, action)
    }
  }

  // Their guards name just the arms that have to be taken.
  claim every action: Action {
    every test: Id {
      every arm: Size {
        result.allows(test, arm, action) == allows_arm(term, test, arm, action)
      }
    }
  }

  // Every backward dependency is reported, and nothing else is.
  claim every action: Action {
    every fact: Id {
      result.reports(action, fact) == depends_backward(formulas, term, action, fact)
    }
  }

  // A contract is accepted just if it has none.
  claim result.is_accepted() == every action: Action {
    every fact: Id { not depends_backward(formulas, term, action, fact) }
  }

  Verdict { findings: findings_of(formulas, term.outline()) }
}

fn findings_of(formulas: Formulas, outline: Outline) -> List<Finding> {
  claim result.size == outline.events.size
  claim every at, event in outline.events { result[at].event == event }
  claim every finding in result {
    every found: Backward {
      finding.backward.has(found) == is_backward(formulas, finding.event, found)
    }
  }

  events = outline.events
  in_tests = backward_in_tests(formulas, outline.spans, events.map(event => event.action.due()))
  List.filled_by(events.size, at => Finding {
    event: events[at],
    backward: backward_in_amount(formulas, events[at].action) + in_tests[at],
  })
}

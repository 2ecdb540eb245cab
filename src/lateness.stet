// Finds the facts that are late, without going through each event's guards.
import ./deadlines { Deadlines }
import ./formulas { Formulas, Id, Node, is_in_time, known_with_last_fact }
import ./instants { Stamp }
import ./sources { Place }
import ./spans { Span, covers }

// A fact that an event needs, and the amount or the test that reads it.
pub data Dependency { fact: Id, source: Id }

// The report lists the errors of one date in this order, which is that in which formulas are made.
pub fn Dependency.rank(self) -> (Id, Id) { (@fact, @source) }

pub spec fn Dependency.is_late_for(self, formulas: Formulas, due: Stamp) -> Bool {
  formulas.reads(@source, @fact) and formulas.is_late(@fact, due)
}

// Whether both are the same fact, written at the same place and read from the same place, as in two
// rounds of a loop. Their errors have the same words.
pub spec fn Dependency.looks_like(self, formulas: Formulas, other: Dependency) -> Bool {
  formulas.nodes.get(@fact) == formulas.nodes.get(other.fact)
    and formulas.nodes.get(@source)?.place == formulas.nodes.get(other.source)?.place
}

spec fn Dependency.has_look(self, formulas: Formulas, look: (Node, Place)) -> Bool {
  formulas.nodes.get(@fact) == look.0 and formulas.nodes.get(@source)?.place == look.1
}

pub fn late_facts(formulas: Formulas, source: Id, when: Stamp) -> List<Id> {
  claim every fact: Id {
    result.has(fact) == (formulas.reads(source, fact) and formulas.is_late(fact, when))
  }

  known = formulas.nodes[source].known
  proof known_with_last_fact(formulas, source, when)
  if is_in_time(known, when) { return [] }
  formulas.facts_behind([source]).filter(
    fact => formulas.nodes[fact].formula is :fact(found) and found.stamp().is_late_for(when)
  )
}

// A fact in a span's test, which is late for some of the span's events.
data LateSpan { fact: Id, span: Span }

fn LateSpan.dependency(self) -> Dependency { Dependency { fact: @fact, source: @span.test } }

spec fn is_given(late: [LateSpan], found: Dependency, event: Int) -> Bool {
  any one in late {
    one.dependency() == found and one.span.first <= event < one.span.end
  }
}

// Whether this makes a look-alike needless. A repeated error is shown where it first comes, so the
// one that's kept has to rank first.
fn LateSpan.stands_for(self, other: LateSpan) -> Bool {
  @span.first <= other.span.first
    and other.span.end <= @span.end
    and @dependency().rank() <= other.dependency().rank()
}

spec fn has_stand_in(formulas: Formulas, kept: [LateSpan], late: LateSpan) -> Bool {
  any one in kept {
    one.stands_for(late) and one.dependency().looks_like(formulas, late.dependency())
  }
}

// The rounds of a loop often have the same late facts, and each round governs all the later ones.
// So repeats are dropped here, before they'd be copied to every one of those events.
fn late_spans(formulas: Formulas, spans: [Span], deadlines: Deadlines) -> List<LateSpan> {
  claim every late in result {
    spans.has(late.span) and formulas.reads(late.span.test, late.fact)
  }

  claim every span in spans { is_accounted_for(formulas, result, span, deadlines.dues()) }

  var kept = List<LateSpan>(), last_kept = Map<(Node, Place), LateSpan>()
  for span in spans {
    invariant every late in kept {
      spans.has(late.span) and formulas.reads(late.span.test, late.fact)
    }

    invariant every look, late in last_kept {
      kept.has(late) and late.dependency().has_look(formulas, look)
    }

    // They're sorted so that the first of several look-alikes stands for the rest.
    facts = late_facts(formulas, span.test, deadlines.earliest(span.first, span.end)).sorted()
    for count, fact in facts {
      invariant every done in facts[..count] {
        has_stand_in(formulas, kept, LateSpan { fact: done, span })
      }

      late = LateSpan { fact, span }
      look = (formulas.nodes[fact], formulas.nodes[span.test].place)
      if last_kept.get(look) is some(earlier) and earlier.stands_for(late) { continue }
      last_kept[look] = late
      kept.push(late)
    }
  }

  kept
}

// Whether every fact that's late for one of the span's events has been kept, or has a stand-in.
spec fn is_accounted_for(formulas: Formulas, kept: [LateSpan], span: Span, dues: [Stamp]) -> Bool {
  every event, due in dues {
    every fact: Id {
      if span.first <= event < span.end
          and formulas.reads(span.test, fact)
          and formulas.is_late(fact, due) {
        has_stand_in(formulas, kept, LateSpan { fact, span })
      }
    }
  }
}

// For each event, what's late in the tests that govern it.
pub fn late_in_tests(formulas: Formulas, spans: [Span], dues: [Stamp]) -> List<List<Dependency>> {
  claim result.size == dues.size
  claim every event, given in result {
    every found in given {
      covers(spans, found.source, event) and found.is_late_for(formulas, dues[event])
    }
  }

  claim every event, given in result {
    every found: Dependency {
      if covers(spans, found.source, event) and found.is_late_for(formulas, dues[event]) {
        any kept in given { kept.looks_like(formulas, found) }
      }
    }
  }

  deadlines = Deadlines(dues)
  all_late = late_spans(formulas, spans, deadlines)
  var by_event = List.filled(dues.size, List<Dependency>())
  for at, late in all_late {
    invariant every event, given in by_event {
      every found: Dependency {
        given.has(found)
          == (is_given(all_late[..at], found, event) and formulas.is_late(found.fact, dues[event]))
      }
    }

    events = deadlines.late_for(formulas.fact(late.fact).stamp(), late.span.first, late.span.end)
    add_to_each(edit by_event, events, late.dependency())
  }

  // Whatever is late has a stand-in, which is just as late, and so was given to the same event.
  prove every event, due in dues {
    every found: Dependency {
      if covers(spans, found.source, event) and found.is_late_for(formulas, due) {
        any late in all_late {
          late.span.first <= event < late.span.end and late.dependency().looks_like(formulas, found)
        }
      }
    }
  }

  prove every event, given in by_event {
    every late in all_late {
      if late.span.first <= event < late.span.end and formulas.is_late(late.fact, dues[event]) {
        given.has(late.dependency())
      }
    }
  }

  by_event
}

fn add_to_each(edit by_event: [List<Dependency>], events: [Size], added: Dependency) {
  claim every event, given in by_event {
    every found: Dependency {
      given.has(found)
        == ((old by_event)[event].has(found) or (found == added and events.has(event)))
    }
  }

  for event in events { by_event[event].push(added) }
}

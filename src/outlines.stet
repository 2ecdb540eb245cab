// Walks a term, to list its payments and choices with the tests that govern each one.
import ./formulas { Id }
import ./guards { Guard, Guards, are_after, guards_after }
import ./spans { OpenSpan, Span, close_spans, covers, has_opened }
import ./terms { Action, Term, actions_in, contains }
import ./ways { allows_arm, can_occur_without, governs, is_on_one_side }

// A payment or a choice that may take place.
pub data Event { action: Action, guards: Guards }

pub spec fn lists_action(events: [Event], action: Action) -> Bool {
  any event in events { event.action == action }
}

pub spec fn lists_guard(events: [Event], test: Id, action: Action) -> Bool {
  any event in events { event.action == action and event.guards.has_test(test) }
}

pub spec fn lists_arm(events: [Event], test: Id, arm: Size, action: Action) -> Bool {
  any event in events { event.action == action and event.guards.allows(test, arm) }
}

pub spec fn lists_way_around(events: [Event], test: Id, action: Action) -> Bool {
  any event in events { event.action == action and not event.guards.must_reach(test) }
}

// The spans say what the guards do, but by test and not by event. A chain of n stops has a few
// spans for each stop, where going through every event's guards would take n * n / 2 steps.
pub type Outline { pub readonly events: List<Event>, pub readonly spans: List<Span> }
  claim every number, event in @events {
    every test: Id { covers(@spans, test, number) == event.guards.has_test(test) }
  }

// Every payment and choice in the order written, with the tests that govern it.
pub fn outline_of(term: Term) -> Outline {
  claim every action: Action {
    lists_action(result.events, action) == contains(term, action)
  }

  claim every action: Action {
    every test: Id {
      lists_guard(result.events, test, action) == governs(term, test, action)
    }
  }

  claim every action: Action {
    every test: Id {
      every arm: Size {
        lists_arm(result.events, test, arm, action) == allows_arm(term, test, arm, action)
      }
    }
  }

  claim every action: Action {
    every test: Id {
      if is_on_one_side(term, test) {
        lists_way_around(result.events, test, action) == can_occur_without(term, test, action)
      }
    }
  }

  claim result.events.map(event => event.action) == actions_in(term)

  var walk = Walk {}
  _ = walk.visit(term, :empty)
  Outline { events: walk.events, spans: walk.spans }
}

// An outline that's being built, and so may lack some spans. One walk finds the events, their spans
// and the guards after each term, since finding those guards again at every level would be slow.
data Walk { events: List<Event> = [], spans: List<Span> = [] }

// Adds the events and the spans of a term that stands under the `outer` guards. Returns the guards
// that the term puts on whatever follows it.
fn Walk.visit(edit self, term: Term, outer: Guards) -> List<Guard> {
  claim adds_events_of(old @events, @events, term, outer)
  claim @has_spans_since(old self, outer, [])
  claim are_after(result, [term])

  var after_parts = List<Guard>()
  match term {
    :action(action) => @events.push(Event { action, guards: outer })
    :stop => {}
    :included(inner) => _ = @visit(inner, outer)
    :branch(test, arms) => after_parts = @visit_arms(test, arms, outer)
    :sequence(terms) => after_parts = @visit_in_turn(terms, outer)
  }

  guards_after(term, after_parts)
}

// Each arm is under the test. Returns the guards after each of them.
fn Walk.visit_arms(edit self, test: Id, arms: [Term], outer: Guards) -> List<Guard> {
  claim adds_events_of(old @events, @events, :branch(test, arms), outer)
  claim @has_spans_since(old self, outer, [])
  claim are_after(result, arms)

  open = [OpenSpan { test, first: @events.size }]
  var after = List<Guard>()
  for at, arm in arms {
    invariant adds_events_of(old @events, @events, :branch(test, arms[..at]), outer)
    invariant @has_spans_since(old self, outer, open)
    invariant are_after(after, arms[..at])

    after.append(@visit(arm, :link(Guard { test, arm: at }, Frozen.of(outer))))
  }

  close_spans(open, @events.size, edit @spans)
  after
}

// Each term is under the guards after the earlier ones. Returns the guards after each of them.
fn Walk.visit_in_turn(edit self, terms: [Term], outer: Guards) -> List<Guard> {
  claim adds_events_of(old @events, @events, :sequence(terms), outer)
  claim @has_spans_since(old self, outer, [])
  claim are_after(result, terms)

  var current = outer, open = List<OpenSpan>(), after = List<Guard>()
  for at, term in terms {
    invariant adds_events_of(old @events, @events, :sequence(terms[..at]), outer)
    invariant @has_spans_since(old self, outer, open)
    invariant are_after(after, terms[..at])
    invariant current.joins(outer, after)
    invariant every span in open { (old @events).size <= span.first <= @events.size }
    invariant every test: Id {
      current.has_test(test) == (outer.has_test(test) or has_opened(open, test, @events.size))
    }

    added = @visit(term, current)
    current.add_all(added)
    open.append(added.map(guard => OpenSpan { test: guard.test, first: @events.size }))
    after.append(added)
  }

  close_spans(open, @events.size, edit @spans)
  after
}

// Whether the events are the earlier ones and then the term's, each under the outer guards too.
spec fn adds_events_of(earlier: [Event], events: [Event], term: Term, outer: Guards) -> Bool {
  is_in_order = earlier.is_prefix_of(events)
    and events.map(event => event.action) == earlier.map(event => event.action) + actions_in(term)

  has_actions = every action: Action {
    lists_action(events, action) == (lists_action(earlier, action) or contains(term, action))
  }

  has_guards = every action: Action {
    every test: Id {
      lists_guard(events, test, action)
        == (lists_guard(earlier, test, action)
          or governs(term, test, action)
          or (outer.has_test(test) and contains(term, action)))
    }
  }

  has_arms = every action: Action {
    every test: Id {
      every arm: Size {
        lists_arm(events, test, arm, action)
          == (lists_arm(earlier, test, arm, action)
            or (outer.allows(test, arm) and allows_arm(term, test, arm, action)))
      }
    }
  }

  has_ways_around = every action: Action {
    every test: Id {
      if is_on_one_side(term, test) {
        lists_way_around(events, test, action)
          == (lists_way_around(earlier, test, action)
            or (not outer.must_reach(test) and can_occur_without(term, test, action)))
      }
    }
  }

  is_in_order and has_actions and has_guards and has_arms and has_ways_around
}

// Whether the spans added since the earlier walk cover just the events added since, and have the
// tests of their guards, apart from the outer ones and those whose spans are still open.
spec fn Walk.has_spans_since(self, earlier: Walk, outer: Guards, open: [OpenSpan]) -> Bool {
  every number: Size {
    every test: Id {
      if earlier.events.size <= number < @events.size {
        (covers(@spans, test, number) or outer.has_test(test) or has_opened(open, test, number))
          == (covers(earlier.spans, test, number) or @events[number].guards.has_test(test))
      } else {
        covers(@spans, test, number) == covers(earlier.spans, test, number)
      }
    }
  }
}

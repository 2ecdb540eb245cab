// Walks a term, to list its payments and choices with the tests that govern each one.
import ./formulas { Id }
import ./guards { Guard, Guards, are_after, guards_after }
import ./spans { OpenSpan, Span, close_spans, covers, has_opened }
import ./terms { Action, Term, actions_in, contains }
import ./ways {
  allows_arm, can_occur_without, decides_stop, governs, is_in_the_way, is_on_one_side,
  needs_other_arm,
}

// A payment or a choice that may take place.
pub data Event { action: Action, guards: Guards }

pub spec fn lists_action(events: [Event], action: Action) -> Bool {
  any event in events { event.action == action }
}

pub spec fn lists_guard(events: [Event], test: Id, action: Action) -> Bool {
  any event in events { event.action == action and event.guards.has_test(test) }
}

pub spec fn lists_arm(events: [Event], test: Id, arm: Size, action: Action) -> Bool {
  any event in events { event.action == action and event.guards.allows(test, arm) }
}

pub spec fn lists_way_around(events: [Event], test: Id, action: Action) -> Bool {
  any event in events { event.action == action and not event.guards.must_reach(test) }
}

// The spans say what the guards do, but by test and not by event. A chain of n stops has a few
// spans for each stop, where going through every event's guards would take n * n / 2 steps.
pub type Outline { pub readonly events: List<Event>, pub readonly spans: List<Span> }
  claim every number, event in @events {
    every test: Id { covers(@spans, test, number) == event.guards.has_test(test) }
  }

// Every payment and choice in the order written, with the tests that govern it.
pub fn outline_of(term: Term) -> Outline {
  claim every action: Action {
    lists_action(result.events, action) == contains(term, action)
  }

  claim every action: Action {
    every test: Id {
      lists_guard(result.events, test, action) == governs(term, test, action)
    }
  }

  claim every action: Action {
    every test: Id {
      every arm: Size {
        lists_arm(result.events, test, arm, action) == allows_arm(term, test, arm, action)
      }
    }
  }

  claim every action: Action {
    every test: Id {
      if is_on_one_side(term, test) {
        lists_way_around(result.events, test, action) == can_occur_without(term, test, action)
      }
    }
  }

  claim result.events.map(event => event.action) == actions_in(term)

  var events = List<Event>(), spans = List<Span>()
  _ = add_events(term, :empty, edit events, edit spans)
  Outline { events, spans }
}

// Whether the spans that were added cover just the events from `first` on, and have the tests of
// their guards, apart from the outer ones and those whose spans are still open.
spec fn are_spanned(
  events: [Event],
  first: Int,
  outer: Guards,
  open: [OpenSpan],
  before: [Span],
  spans: [Span],
) -> Bool {
  every number: Size {
    every test: Id {
      if first <= number < events.size {
        (covers(spans, test, number) or outer.has_test(test) or has_opened(open, test, number))
          == (covers(before, test, number) or events[number].guards.has_test(test))
      } else {
        covers(spans, test, number) == covers(before, test, number)
      }
    }
  }
}

// Returns the guards that whatever follows the term is under.
fn add_events(
  term: Term,
  guards: Guards,
  edit events: List<Event>,
  edit spans: List<Span>,
) -> List<Guard> {
  claim are_after(result, [term])
  claim every action: Action {
    lists_action(events, action) == (lists_action(old events, action) or contains(term, action))
  }

  claim every action: Action {
    every test: Id {
      lists_guard(events, test, action)
        == (lists_guard(old events, test, action)
          or governs(term, test, action)
          or (guards.has_test(test) and contains(term, action)))
    }
  }

  claim every action: Action {
    every test: Id {
      every arm: Size {
        lists_arm(events, test, arm, action)
          == (lists_arm(old events, test, arm, action)
            or (guards.allows(test, arm) and allows_arm(term, test, arm, action)))
      }
    }
  }

  claim every action: Action {
    every test: Id {
      if is_on_one_side(term, test) {
        lists_way_around(events, test, action)
          == (lists_way_around(old events, test, action)
            or (not guards.must_reach(test) and can_occur_without(term, test, action)))
      }
    }
  }

  claim events.map(event => event.action)
    == (old events).map(event => event.action) + actions_in(term)

  claim (old events).is_prefix_of(events)
  claim are_spanned(events, (old events).size, guards, [], old spans, spans)

  first = events.size
  var after_parts = List<Guard>()
  match term {
    :action(action) => events.push(Event { action, guards })
    :stop => {}
    :included(inner) => _ = add_events(inner, guards, edit events, edit spans)
    :branch(test, arms) => {
      open = [OpenSpan { test, first }]
      for at, arm in arms {
        invariant every action: Action {
          every other: Id {
            lists_guard(events, other, action)
              == (lists_guard(old events, other, action) or any done in 0..at {
                governs(arms[done], other, action)
                  or ((other == test or guards.has_test(other)) and contains(arms[done], action))
              })
          }
        }

        invariant every action: Action {
          every other: Id {
            every taken: Size {
              lists_arm(events, other, taken, action)
                == (lists_arm(old events, other, taken, action)
                  or (guards.allows(other, taken) and any done in 0..at {
                    allows_arm(arms[done], other, taken, action)
                      and (other != test or done == taken)
                  }))
            }
          }
        }

        invariant every action: Action {
          every other: Id {
            if is_on_one_side(term, other) {
              lists_way_around(events, other, action)
                == (lists_way_around(old events, other, action)
                  or (other != test
                    and not guards.must_reach(other)
                    and any done in 0..at { can_occur_without(arms[done], other, action) }))
            }
          }
        }

        invariant events.map(event => event.action)
          == (old events).map(event => event.action) + arms[..at].flat_map(done => actions_in(done))

        invariant are_spanned(events, first, guards, open, old spans, spans)
        invariant are_after(after_parts, arms[..at])

        inside: Guards = :link(Guard { test, arm: at }, Frozen.of(guards))
        after_parts.append(add_events(arm, inside, edit events, edit spans))
      }

      close_spans(open, events.size, edit spans)
    }
    :sequence(terms) => {
      var current = guards, open = List<OpenSpan>()
      for at, inner in terms {
        invariant every test: Id {
          current.has_test(test)
            == (guards.has_test(test)
              or any earlier in 0..at { decides_stop(terms[earlier], test) })
        }

        invariant every action: Action {
          every test: Id {
            lists_guard(events, test, action)
              == (lists_guard(old events, test, action) or any done in 0..at {
                governs(terms[done], test, action)
                  or (contains(terms[done], action)
                    and (guards.has_test(test)
                      or any earlier in 0..done { decides_stop(terms[earlier], test) }))
              })
          }
        }

        invariant every test: Id {
          every arm: Size {
            current.allows(test, arm)
              == (guards.allows(test, arm)
                and not any earlier in 0..at { needs_other_arm(terms[earlier], test, arm) })
          }
        }

        invariant every action: Action {
          every test: Id {
            every arm: Size {
              lists_arm(events, test, arm, action)
                == (lists_arm(old events, test, arm, action)
                  or (guards.allows(test, arm) and any done in 0..at {
                    allows_arm(terms[done], test, arm, action)
                      and not any earlier in 0..done { needs_other_arm(terms[earlier], test, arm) }
                  }))
            }
          }
        }

        invariant every test: Id {
          if is_on_one_side(term, test) {
            current.must_reach(test)
              == (guards.must_reach(test)
                or any earlier in 0..at { is_in_the_way(terms[earlier], test) })
          }
        }

        invariant every action: Action {
          every test: Id {
            if is_on_one_side(term, test) {
              lists_way_around(events, test, action)
                == (lists_way_around(old events, test, action)
                  or (not guards.must_reach(test) and any done in 0..at {
                    can_occur_without(terms[done], test, action)
                      and not any earlier in 0..done { is_in_the_way(terms[earlier], test) }
                  }))
            }
          }
        }

        // The events stay in the order written. Without this, the proof takes a long search.
        invariant events.map(event => event.action)
          == (old events).map(event => event.action)
            + terms[..at].flat_map(done => actions_in(done))

        invariant every span in open { first <= span.first <= events.size }
        invariant every test: Id {
          current.has_test(test) == (guards.has_test(test) or has_opened(open, test, events.size))
        }

        invariant are_spanned(events, first, guards, open, old spans, spans)
        invariant are_after(after_parts, terms[..at])

        added = add_events(inner, current, edit events, edit spans)
        current.add_all(added)
        open.append(added.map(guard => OpenSpan { test: guard.test, first: events.size }))
        after_parts.append(added)
      }

      close_spans(open, events.size, edit spans)
    }
  }

  guards_after(term, after_parts)
}

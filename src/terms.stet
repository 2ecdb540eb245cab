// A contract once its names, loops and dates have been worked out, and the tests that decide
// whether each of its payments and choices takes place.
import ./calendars { ContractDate, Day }
import ./formulas { Id }
import ./instants { Instant, Stamp }
import ./sources { Place }
import ./ways {
  allows_arm, can_occur_without, decides_stop, governs, is_in_the_way, is_on_one_side,
  is_only_way_on, needs_other_arm,
}

pub data Payment { payer: Text, receiver: Text, currency: Text, amount: Id, cutoff: Instant? }
pub type Act = payment(Payment) | choice(party: Text, deadline: Instant)

pub data Action { act: Act, date: ContractDate, place: Place }

// When all that it needs has to have arrived.
pub fn Action.deadline(self) -> Instant { @act.deadline(@date.day) }

pub fn Action.due(self) -> Stamp { Stamp { day: @date.day, instant: @deadline() } }

fn Act.deadline(self, day: Day) -> Instant {
  match self {
    :payment(payment) => payment.cutoff else Instant { day }
    :choice(_, deadline) => deadline
  }
}

// An `if` is a branch on a condition. A choice is an action and then a branch on its decision.
pub type Term =
  | action(Action)
  | sequence(List<Term>)
  | branch(test: Id, arms: List<Term>)
  | stop            // Skips the rest of the contract.
  | included(Term)  // Another contract, whose `stop` ends only itself.

pub spec fn contains(term: Term, action: Action) -> Bool {
  match term {
    :action(own) => own == action
    :sequence(terms) | :branch(_, terms) => any inner in terms { contains(inner, action) }
    :stop => false
    :included(inner) => contains(inner, action)
  }
}

pub spec fn may_stop(term: Term) -> Bool {
  match term {
    :stop => true
    :sequence(terms) | :branch(_, terms) => any inner in terms { may_stop(inner) }
    :action(_) | :included(_) => false
  }
}

pub spec fn must_stop(term: Term) -> Bool {
  claim if result { may_stop(term) }

  match term {
    :stop => true
    :sequence(terms) => any inner in terms { must_stop(inner) }
    :branch(_, arms) => arms.size > 0 and every arm in arms { must_stop(arm) }
    :action(_) | :included(_) => false
  }
}

// The actions in the order written, each as often as it occurs.
pub spec fn actions_in(term: Term) -> List<Action> {
  match term {
    :action(action) => [action]
    :sequence(terms) | :branch(_, terms) => terms.flat_map(inner => actions_in(inner))
    :included(inner) => actions_in(inner)
    :stop => []
  }
}

// Whether it includes, at any depth, a term that may stop but has no payment or choice to cancel.
pub spec fn loses_a_stop(term: Term) -> Bool {
  match term {
    :sequence(terms) | :branch(_, terms) => any inner in terms { loses_a_stop(inner) }
    :included(inner) => loses_a_stop(inner) or (may_stop(inner) and actions_in(inner).is_empty())
    :action(_) | :stop => false
  }
}

pub fn Term.has_action(self) -> Bool {
  claim result == not actions_in(self).is_empty()

  match self {
    :action(_) => true
    :sequence(terms) | :branch(_, terms) => terms.any(inner => inner.has_action())
    :included(inner) => inner.has_action()
    :stop => false
  }
}

pub type Stopping = never_stops | sometimes | always

pub fn Term.stopping(self) -> Stopping {
  claim (result is :always) == must_stop(self)
  claim (result is :never_stops) == not may_stop(self)

  match self {
    :stop => :always
    :action(_) | :included(_) => :never_stops
    :sequence(terms) | :branch(_, terms) => {
      var some_may = false, some_must = false, all_must = true
      for at, inner in terms {
        invariant some_may == any done in terms[..at] { may_stop(done) }
        invariant some_must == any done in terms[..at] { must_stop(done) }

        stopping = inner.stopping()
        some_may = some_may or stopping is not :never_stops
        some_must = some_must or stopping is :always
        all_must = all_must and stopping is :always
      }

      must = if self is :sequence(_) { some_must } else { all_must }
      if not some_may { :never_stops } else if must { :always } else { :sometimes }
    }
  }
}

// A test that an action depends on, with the arm that has to be taken if only one will do.
// It's avoidable if the action can take place without reaching it.
pub data Guard { test: Id, arm: Size?, is_avoidable: Bool = false }

pub spec fn Guard.allows(self, test: Id, arm: Size) -> Bool {
  @test != test or @arm is none or @arm == arm
}

spec fn Guard.must_reach(self, test: Id) -> Bool { @test == test and not @is_avoidable }

// Each round of a Bermudan option has the guards of the round before it and one more. So they're a
// linked list that the rounds share.
pub type Guards = empty | link(Guard, outer: Frozen<Guards>)

pub spec fn Guards.has_test(self, test: Id) -> Bool {
  match self {
    :empty => false
    :link(guard, outer) => guard.test == test or outer.has_test(test)
  }
}

// Whether no guard names another arm of the test.
pub spec fn Guards.allows(self, test: Id, arm: Size) -> Bool {
  match self {
    :empty => true
    :link(guard, outer) => guard.allows(test, arm) and outer.allows(test, arm)
  }
}

pub spec fn Guards.must_reach(self, test: Id) -> Bool {
  match self {
    :empty => false
    :link(guard, outer) => guard.must_reach(test) or outer.must_reach(test)
  }
}

// The guards from the innermost outward.
pub fn Guards.list(self) -> List<Guard> {
  claim every test: Id { result.any(guard => guard.test == test) == @has_test(test) }
  claim every test: Id {
    every arm: Size {
      result.all(guard => guard.allows(test, arm)) == @allows(test, arm)
    }
  }

  claim every test: Id {
    result.any(guard => guard.must_reach(test)) == @must_reach(test)
  }

  var found = List<Guard>(), rest = Frozen.of(self)
  while rest.value is :link(guard, outer) {
    invariant every test: Id {
      @has_test(test) == (rest.has_test(test) or found.any(done => done.test == test))
    }

    invariant every test: Id {
      every arm: Size {
        @allows(test, arm) == (rest.allows(test, arm) and found.all(done => done.allows(test, arm)))
      }
    }

    invariant every test: Id {
      @must_reach(test) == (rest.must_reach(test) or found.any(done => done.must_reach(test)))
    }

    found.push(guard)
    rest = outer
  }

  found
}

fn Guards.add_all(edit self, inner: [Guard]) {
  claim every test: Id {
    @has_test(test) == ((old self).has_test(test) or inner.any(guard => guard.test == test))
  }

  claim every test: Id {
    every arm: Size {
      @allows(test, arm)
        == ((old self).allows(test, arm) and inner.all(guard => guard.allows(test, arm)))
    }
  }

  claim every test: Id {
    @must_reach(test) == ((old self).must_reach(test) or inner.any(guard => guard.must_reach(test)))
  }

  for guard in inner { self = :link(guard, Frozen.of(self)) }
}

// Whether these are the guards that whatever follows the term is under.
spec fn are_after(guards: [Guard], term: Term) -> Bool {
  every test: Id {
    guards.any(guard => guard.test == test) == decides_stop(term, test)
      and (every arm: Size {
        guards.all(guard => guard.allows(test, arm)) == not needs_other_arm(term, test, arm)
      })
      and (not is_on_one_side(term, test)
        or guards.any(guard => guard.must_reach(test)) == is_in_the_way(term, test))
  }
}

// The same for several terms, each taken by itself.
spec fn are_after_each(guards: [Guard], terms: [Term]) -> Bool {
  every test: Id {
    guards.any(guard => guard.test == test) == (any term in terms { decides_stop(term, test) })
      and (every arm: Size {
        guards.all(guard => guard.allows(test, arm))
          == not any term in terms { needs_other_arm(term, test, arm) }
      })
      and ((any term in terms { not is_on_one_side(term, test) })
        or guards.any(guard => guard.must_reach(test))
          == any term in terms { is_in_the_way(term, test) })
  }
}

// The guards after a term, given those after its parts.
fn guards_after(term: Term, take inner: List<Guard>) -> List<Guard> {
  proved require if term is :sequence(terms) | :branch(_, terms) { are_after_each(inner, terms) }

  claim are_after(result, term)

  if term.stopping() is not :sometimes { return [] }
  :branch(test, arms) = term else return inner
  own = Guard { test, arm: only_way_on(arms) }
  if own.arm is not none { return [own] + inner }

  // With several ways on, whatever is in one of them can be passed by.
  [own] + inner.map(guard => Guard { ..guard, is_avoidable: true })
}

// The arm after which the contract may go on, if there's just one.
fn only_way_on(arms: [Term]) -> Size? {
  claim every way: Size { (result == way) == is_only_way_on(arms, way) }

  first = arms.find_where(arm => arm.stopping() is not :always)
  if first == arms.find_last_where(arm => arm.stopping() is not :always) { first } else { none }
}

// A payment or a choice that may take place.
pub data Event { action: Action, guards: Guards }

pub spec fn lists_action(events: [Event], action: Action) -> Bool {
  any event in events { event.action == action }
}

pub spec fn lists_guard(events: [Event], test: Id, action: Action) -> Bool {
  any event in events { event.action == action and event.guards.has_test(test) }
}

pub spec fn lists_arm(events: [Event], test: Id, arm: Size, action: Action) -> Bool {
  any event in events { event.action == action and event.guards.allows(test, arm) }
}

pub spec fn lists_way_around(events: [Event], test: Id, action: Action) -> Bool {
  any event in events { event.action == action and not event.guards.must_reach(test) }
}

// A test governs the events from number `first` up to `end`.
pub data Span { test: Id, first: Size, end: Size }

pub spec fn covers(spans: [Span], test: Id, event: Int) -> Bool {
  any span in spans { span.test == test and span.first <= event < span.end }
}

// The spans say what the guards do, but by test and not by event. A chain of n stops has a few
// spans for each stop, where going through every event's guards would take n * n / 2 steps.
pub type Outline { pub readonly events: List<Event>, pub readonly spans: List<Span> }
  claim every number, event in @events {
    every test: Id { covers(@spans, test, number) == event.guards.has_test(test) }
  }

// Every payment and choice in the order written, with the tests that govern it.
pub fn Term.outline(self) -> Outline {
  claim every action: Action {
    lists_action(result.events, action) == contains(self, action)
  }

  claim every action: Action {
    every test: Id {
      lists_guard(result.events, test, action) == governs(self, test, action)
    }
  }

  claim every action: Action {
    every test: Id {
      every arm: Size {
        lists_arm(result.events, test, arm, action) == allows_arm(self, test, arm, action)
      }
    }
  }

  claim every action: Action {
    every test: Id {
      if is_on_one_side(self, test) {
        lists_way_around(result.events, test, action) == can_occur_without(self, test, action)
      }
    }
  }

  claim result.events.map(event => event.action) == actions_in(self)

  var events = List<Event>(), spans = List<Span>()
  _ = add_events(self, :empty, edit events, edit spans)
  Outline { events, spans }
}

// Whether the spans that were added cover just the events from `first` on, and have the tests of
// their guards, apart from the outer ones.
spec fn are_spanned(
  events: [Event],
  first: Int,
  outer: Guards,
  before: [Span],
  spans: [Span],
) -> Bool {
  every number: Size {
    every test: Id {
      if first <= number < events.size {
        (covers(spans, test, number) or outer.has_test(test))
          == (covers(before, test, number) or events[number].guards.has_test(test))
      } else {
        covers(spans, test, number) == covers(before, test, number)
      }
    }
  }
}

// Each test governs the events from the one that it's paired with up to `end`, if there are any.
fn add_spans(starts: [(Id, Size)], end: Size, edit spans: List<Span>) {
  claim every number: Size {
    every test: Id {
      covers(spans, test, number)
        == (covers(old spans, test, number) or (number < end and has_started(starts, test, number)))
    }
  }

  for (test, first) in starts {
    if first < end { spans.push(Span { test, first, end }) }
  }
}

spec fn has_started(starts: [(Id, Size)], test: Id, event: Int) -> Bool {
  any start in starts { start.0 == test and start.1 <= event }
}

// Returns the guards that whatever follows the term is under.
fn add_events(
  term: Term,
  guards: Guards,
  edit events: List<Event>,
  edit spans: List<Span>,
) -> List<Guard> {
  claim are_after(result, term)
  claim every action: Action {
    lists_action(events, action) == (lists_action(old events, action) or contains(term, action))
  }

  claim every action: Action {
    every test: Id {
      lists_guard(events, test, action)
        == (lists_guard(old events, test, action)
          or governs(term, test, action)
          or (guards.has_test(test) and contains(term, action)))
    }
  }

  claim every action: Action {
    every test: Id {
      every arm: Size {
        lists_arm(events, test, arm, action)
          == (lists_arm(old events, test, arm, action)
            or (guards.allows(test, arm) and allows_arm(term, test, arm, action)))
      }
    }
  }

  claim every action: Action {
    every test: Id {
      if is_on_one_side(term, test) {
        lists_way_around(events, test, action)
          == (lists_way_around(old events, test, action)
            or (not guards.must_reach(test) and can_occur_without(term, test, action)))
      }
    }
  }

  claim events.map(event => event.action)
    == (old events).map(event => event.action) + actions_in(term)

  claim (old events).is_prefix_of(events)
  claim are_spanned(events, (old events).size, guards, old spans, spans)

  first = events.size
  var after_parts = List<Guard>()
  match term {
    :action(action) => events.push(Event { action, guards })
    :stop => {}
    :included(inner) => _ = add_events(inner, guards, edit events, edit spans)
    :branch(test, arms) => {
      for at, arm in arms {
        invariant every action: Action {
          every other: Id {
            lists_guard(events, other, action)
              == (lists_guard(old events, other, action) or any done in 0..at {
                governs(arms[done], other, action)
                  or ((other == test or guards.has_test(other)) and contains(arms[done], action))
              })
          }
        }

        invariant every action: Action {
          every other: Id {
            every taken: Size {
              lists_arm(events, other, taken, action)
                == (lists_arm(old events, other, taken, action)
                  or (guards.allows(other, taken) and any done in 0..at {
                    allows_arm(arms[done], other, taken, action)
                      and (other != test or done == taken)
                  }))
            }
          }
        }

        invariant every action: Action {
          every other: Id {
            if is_on_one_side(term, other) {
              lists_way_around(events, other, action)
                == (lists_way_around(old events, other, action)
                  or (other != test
                    and not guards.must_reach(other)
                    and any done in 0..at { can_occur_without(arms[done], other, action) }))
            }
          }
        }

        invariant events.map(event => event.action)
          == (old events).map(event => event.action) + arms[..at].flat_map(done => actions_in(done))

        invariant every number: Size {
          every other: Id {
            if first <= number < events.size {
              (covers(spans, other, number) or guards.has_test(other) or other == test)
                == (covers(old spans, other, number) or events[number].guards.has_test(other))
            } else {
              covers(spans, other, number) == covers(old spans, other, number)
            }
          }
        }

        invariant are_after_each(after_parts, arms[..at])

        inside: Guards = :link(Guard { test, arm: at }, Frozen.of(guards))
        after_parts.append(add_events(arm, inside, edit events, edit spans))
      }

      add_spans([(test, first)], events.size, edit spans)
    }
    :sequence(terms) => {
      var current = guards, starts = List<(Id, Size)>()
      for at, inner in terms {
        invariant every test: Id {
          current.has_test(test)
            == (guards.has_test(test)
              or any earlier in 0..at { decides_stop(terms[earlier], test) })
        }

        invariant every action: Action {
          every test: Id {
            lists_guard(events, test, action)
              == (lists_guard(old events, test, action) or any done in 0..at {
                governs(terms[done], test, action)
                  or (contains(terms[done], action)
                    and (guards.has_test(test)
                      or any earlier in 0..done { decides_stop(terms[earlier], test) }))
              })
          }
        }

        invariant every test: Id {
          every arm: Size {
            current.allows(test, arm)
              == (guards.allows(test, arm)
                and not any earlier in 0..at { needs_other_arm(terms[earlier], test, arm) })
          }
        }

        invariant every action: Action {
          every test: Id {
            every arm: Size {
              lists_arm(events, test, arm, action)
                == (lists_arm(old events, test, arm, action)
                  or (guards.allows(test, arm) and any done in 0..at {
                    allows_arm(terms[done], test, arm, action)
                      and not any earlier in 0..done { needs_other_arm(terms[earlier], test, arm) }
                  }))
            }
          }
        }

        invariant every test: Id {
          if is_on_one_side(term, test) {
            current.must_reach(test)
              == (guards.must_reach(test)
                or any earlier in 0..at { is_in_the_way(terms[earlier], test) })
          }
        }

        invariant every action: Action {
          every test: Id {
            if is_on_one_side(term, test) {
              lists_way_around(events, test, action)
                == (lists_way_around(old events, test, action)
                  or (not guards.must_reach(test) and any done in 0..at {
                    can_occur_without(terms[done], test, action)
                      and not any earlier in 0..done { is_in_the_way(terms[earlier], test) }
                  }))
            }
          }
        }

        // The events stay in the order written. Without this, the proof takes a long search.
        invariant events.map(event => event.action)
          == (old events).map(event => event.action)
            + terms[..at].flat_map(done => actions_in(done))

        invariant every start in starts { first <= start.1 <= events.size }
        invariant every test: Id {
          current.has_test(test)
            == (guards.has_test(test) or has_started(starts, test, events.size))
        }

        invariant every number: Size {
          every test: Id {
            if first <= number < events.size {
              (covers(spans, test, number)
                  or guards.has_test(test)
                  or has_started(starts, test, number))
                == (covers(old spans, test, number) or events[number].guards.has_test(test))
            } else {
              covers(spans, test, number) == covers(old spans, test, number)
            }
          }
        }

        invariant are_after_each(after_parts, terms[..at])

        added = add_events(inner, current, edit events, edit spans)
        current.add_all(added)
        starts.append(added.map(guard => (guard.test, events.size)))
        after_parts.append(added)
      }

      add_spans(starts, events.size, edit spans)
    }
  }

  guards_after(term, after_parts)
}

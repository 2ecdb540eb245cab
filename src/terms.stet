// A contract once its names, loops and dates have been worked out.
import ./calendars { ContractDate, Day }
import ./formulas { Id }
import ./instants { Instant, Stamp }
import ./sources { Place }

pub data Payment { payer: Text, receiver: Text, currency: Text, amount: Id, cutoff: Instant? }
pub type Act = payment(Payment) | choice(party: Text, deadline: Instant)

pub data Action { act: Act, date: ContractDate, place: Place }

// When all that it needs has to have arrived.
pub fn Action.deadline(self) -> Instant { @act.deadline(@date.day) }

pub fn Action.due(self) -> Stamp { Stamp { day: @date.day, instant: @deadline() } }

fn Act.deadline(self, day: Day) -> Instant {
  match self {
    :payment(payment) => payment.cutoff else Instant { day }
    :choice(_, deadline) => deadline
  }
}

pub fn Act.chosen_at(self) -> Instant? {
  if self is :choice(_, deadline) { deadline } else { none }
}

// An `if` is a branch on a condition. A choice is an action and then a branch on its decision.
pub type Term =
  | action(Action)
  | sequence(List<Term>)
  | branch(test: Id, arms: List<Term>)
  | stop            // Skips the rest of the contract.
  | included(Term)  // Another contract, whose `stop` ends only itself.

pub spec fn contains(term: Term, action: Action) -> Bool {
  match term {
    :action(own) => own == action
    :sequence(terms) | :branch(_, terms) => any inner in terms { contains(inner, action) }
    :stop => false
    :included(inner) => contains(inner, action)
  }
}

pub spec fn may_stop(term: Term) -> Bool {
  match term {
    :stop => true
    :sequence(terms) | :branch(_, terms) => any inner in terms { may_stop(inner) }
    :action(_) | :included(_) => false
  }
}

pub spec fn must_stop(term: Term) -> Bool {
  claim if result { may_stop(term) }

  match term {
    :stop => true
    :sequence(terms) => any inner in terms { must_stop(inner) }
    :branch(_, arms) => arms.size > 0 and every arm in arms { must_stop(arm) }
    :action(_) | :included(_) => false
  }
}

// The actions in the order written, each as often as it occurs.
pub spec fn actions_in(term: Term) -> List<Action> {
  match term {
    :action(action) => [action]
    :sequence(terms) | :branch(_, terms) => terms.flat_map(inner => actions_in(inner))
    :included(inner) => actions_in(inner)
    :stop => []
  }
}

// Whether it includes, at any depth, a term that may stop but has no payment or choice to cancel.
pub spec fn loses_a_stop(term: Term) -> Bool {
  match term {
    :sequence(terms) | :branch(_, terms) => any inner in terms { loses_a_stop(inner) }
    :included(inner) => loses_a_stop(inner) or (may_stop(inner) and actions_in(inner).is_empty())
    :action(_) | :stop => false
  }
}

pub fn Term.has_action(self) -> Bool {
  claim result == not actions_in(self).is_empty()

  match self {
    :action(_) => true
    :sequence(terms) | :branch(_, terms) => terms.any(inner => inner.has_action())
    :included(inner) => inner.has_action()
    :stop => false
  }
}

pub type Stopping = never_stops | sometimes | always

pub fn Term.stopping(self) -> Stopping {
  claim (result is :always) == must_stop(self)
  claim (result is :never_stops) == not may_stop(self)

  match self {
    :stop => :always
    :action(_) | :included(_) => :never_stops
    :sequence(terms) | :branch(_, terms) => {
      var some_may = false, some_must = false, all_must = true
      for at, inner in terms {
        invariant some_may == any done in terms[..at] { may_stop(done) }
        invariant some_must == any done in terms[..at] { must_stop(done) }

        stopping = inner.stopping()
        some_may = some_may or stopping is not :never_stops
        some_must = some_must or stopping is :always
        all_must = all_must and stopping is :always
      }

      must = if self is :sequence(_) { some_must } else { all_must }
      if not some_may { :never_stops } else if must { :always } else { :sometimes }
    }
  }
}

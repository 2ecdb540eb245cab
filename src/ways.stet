// The ways through a term: which tests have a say in whether an action takes place, which arms they
// have to take, and which can be passed by. None of this runs. It's what guards are proved against.
import ./formulas { Id }
import ./terms { Action, Term, contains, may_stop, must_stop }

// Whether the test has a say in whether the term stops. None has if it stops either way.
pub spec fn decides_stop(term: Term, test: Id) -> Bool {
  claim if result { may_stop(term) }

  not must_stop(term) and match term {
    :sequence(terms) => any inner in terms { decides_stop(inner, test) }
    :branch(own, arms) => (own == test and may_stop(term))
      or any arm in arms { decides_stop(arm, test) }
    :action(_) | :stop | :included(_) => false
  }
}

// Whether the test has a say in whether the action takes place: the action is in one of its arms,
// or comes after a `stop` that it decides.
pub spec fn governs(term: Term, test: Id, action: Action) -> Bool {
  match term {
    :sequence(terms) => any at, inner in terms {
      governs(inner, test, action)
        or (contains(inner, action) and any earlier in 0..at { decides_stop(terms[earlier], test) })
    }
    :branch(own, arms) => any arm in arms {
      governs(arm, test, action) or (own == test and contains(arm, action))
    }
    :included(inner) => governs(inner, test, action)
    :action(_) | :stop => false
  }
}

// Whether every arm but this one is certain to stop.
pub spec fn is_only_way_on(arms: [Term], way: Int) -> Bool {
  0 <= way < arms.size and every at, arm in arms { must_stop(arm) == (at != way) }
}

// Whether getting past the term needs the test to take one particular arm, which isn't this one.
pub spec fn needs_other_arm(term: Term, test: Id, arm: Size) -> Bool {
  claim if result { may_stop(term) }

  not must_stop(term) and match term {
    :sequence(terms) => any inner in terms { needs_other_arm(inner, test, arm) }
    :branch(own, arms) => (own == test
        and may_stop(term)
        and any way in 0..arms.size { way != arm and is_only_way_on(arms, way) })
      or any inner in arms { needs_other_arm(inner, test, arm) }
    :action(_) | :stop | :included(_) => false
  }
}

// Whether the action stands somewhere that needs no other arm of the test than this one.
pub spec fn allows_arm(term: Term, test: Id, arm: Size, action: Action) -> Bool {
  match term {
    :action(own) => own == action
    :sequence(terms) => any at, inner in terms {
      allows_arm(inner, test, arm, action)
        and not any earlier in 0..at { needs_other_arm(terms[earlier], test, arm) }
    }
    :branch(own, arms) => any at, inner in arms {
      allows_arm(inner, test, arm, action) and (own != test or at == arm)
    }
    :included(inner) => allows_arm(inner, test, arm, action)
    :stop => false
  }
}

pub spec fn branches_on(term: Term, test: Id) -> Bool {
  match term {
    :sequence(terms) => any inner in terms { branches_on(inner, test) }
    :branch(own, arms) => own == test or any inner in arms { branches_on(inner, test) }
    :included(inner) => branches_on(inner, test)
    :action(_) | :stop => false
  }
}

// Whether no two arms of a branch both have the test. That's so of a decision, which has one
// choice.
pub spec fn is_on_one_side(term: Term, test: Id) -> Bool {
  match term {
    :sequence(terms) => every inner in terms { is_on_one_side(inner, test) }
    :branch(_, arms) => every at, arm in arms {
      is_on_one_side(arm, test)
        and not (branches_on(arm, test) and any other in 0..at { branches_on(arms[other], test) })
    }
    :included(inner) => is_on_one_side(inner, test)
    :action(_) | :stop => true
  }
}

// Whether there's a way through the term that meets neither a `stop` nor the test deciding one.
spec fn can_pass_without(term: Term, test: Id) -> Bool {
  claim if result { not must_stop(term) }
  claim result or must_stop(term) or (may_stop(term) and branches_on(term, test))

  match term {
    :sequence(terms) => every inner in terms { can_pass_without(inner, test) }
    :branch(own, arms) =>
      not may_stop(term) or (own != test and any arm in arms { can_pass_without(arm, test) })
    :action(_) | :included(_) => true
    :stop => false
  }
}

// Whether there are ways through the term, and they all meet the test.
pub spec fn is_in_the_way(term: Term, test: Id) -> Bool {
  not must_stop(term) and not can_pass_without(term, test)
}

// Whether there's a way to the action that doesn't meet the test where it has a say.
pub spec fn can_occur_without(term: Term, test: Id, action: Action) -> Bool {
  match term {
    :action(own) => own == action
    :sequence(terms) => any at, inner in terms {
      can_occur_without(inner, test, action)
        and not any earlier in 0..at { is_in_the_way(terms[earlier], test) }
    }
    :branch(own, arms) => own != test and any arm in arms { can_occur_without(arm, test, action) }
    :included(inner) => can_occur_without(inner, test, action)
    :stop => false
  }
}

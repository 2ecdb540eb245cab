// What it means to carry a contract out, and the proof that an accepted one can't see ahead.
//
// None of this runs. It holds the checker's idea of a dependency to account: if that missed a way
// for a fact to affect a payment, these claims would be false.
import ./formulas { Formulas, Id }
import ./instants { Instant }
import ./outlines { lists_arm }
import ./terms { Action, Term, contains, may_stop, must_stop }
import ./verdicts { amount_of, depends, judge }
import ./ways { allows_arm, branches_on, decides_stop, governs, needs_other_arm }

// One way that things may turn out: a value for each formula. A test's value is the arm it picks.
pub spec data World { values: List<Int> }

spec fn World.value(self, id: Int) -> Int { @values.get(id) else 0 }

spec fn World.picks(self, test: Id, arm_count: Int) -> Int {
  if 0 <= @value(test) < arm_count { @value(test) } else { 0 }
}

// Whether both worlds value just these formulas, and by the same arithmetic, whatever that is:
// equal operands give equal results.
spec fn compute_alike(formulas: Formulas, a: World, b: World) -> Bool {
  a.values.size == formulas.nodes.size
    and b.values.size == formulas.nodes.size
    and every id, node in formulas.nodes {
      if node.formula is :computed(operands)
          and every operand in operands { a.value(operand) == b.value(operand) } {
        a.value(id) == b.value(id)
      }
    }
}

// Whether every observation and decision that has arrived by then is the same in both worlds.
spec fn agree_until(formulas: Formulas, a: World, b: World, when: Instant) -> Bool {
  every id, node in formulas.nodes {
    if node.formula is :fact(fact) and not fact.arrival().is_after(when) {
      a.value(id) == b.value(id)
    }
  }
}

spec fn World.stops(self, term: Term) -> Bool {
  claim if must_stop(term) { result }
  claim if result { may_stop(term) }

  match term {
    :stop => true
    :action(_) | :included(_) => false
    :sequence(terms) => any inner in terms { @stops(inner) }
    :branch(test, arms) => arms.size > 0 and @stops(arms[@picks(test, arms.size)])
  }
}

// How many times the action takes place when the term is carried out.
spec fn World.times(self, term: Term, action: Action) -> Int {
  match term {
    :action(own) => if own == action { 1 } else { 0 }
    :stop => 0
    :included(inner) => @times(inner, action)
    :sequence(terms) => @times_in(terms, terms.size, action)
    :branch(test, arms) => if arms.size > 0 {
      @times(arms[@picks(test, arms.size)], action)
    } else {
      0
    }
  }
}

// The same for the first `count` terms of a sequence.
spec fn World.times_in(self, terms: [Term], count: Int, action: Action) -> Int {
  if not 0 < count <= terms.size { return 0 }
  has_stopped = any earlier in 0..count - 1 { @stops(terms[earlier]) }
  @times_in(terms, count - 1, action)
    + if has_stopped { 0 } else { @times(terms[count - 1], action) }
}

// Whether the action takes place equally often in both worlds, and for the same amount.
spec fn turns_out_alike(term: Term, action: Action, a: World, b: World) -> Bool {
  a.times(term, action) == b.times(term, action)
    and if a.times(term, action) != 0 and action.act is :payment(payment) {
      a.value(payment.amount) == b.value(payment.amount)
    } else {
      true
    }
}

// Nothing that arrives after the deadline of an accepted payment or choice can change whether it
// takes place, or how much is paid.
pub proof fn accepted_cannot_see_ahead(
  formulas: Formulas,
  term: Term,
  action: Action,
  a: World,
  b: World,
) {
  require compute_alike(formulas, a, b)
  require agree_until(formulas, a, b, action.deadline())

  claim if judge(formulas, term) returns verdict and verdict.is_accepted() {
    turns_out_alike(term, action, a, b)
  } by {
    // No need is late, so the worlds agree on all of them.
    prove every fact: Id {
      if depends(formulas, term, action, fact) { a.value(fact) == b.value(fact) }
    }

    needs_are_enough(formulas, term, action, a, b)
  }
}

// What a payment or a choice needs is enough to settle it.
pub proof fn needs_are_enough(formulas: Formulas, term: Term, action: Action, a: World, b: World) {
  require compute_alike(formulas, a, b)
  require every fact: Id {
    if depends(formulas, term, action, fact) { a.value(fact) == b.value(fact) }
  }

  claim turns_out_alike(term, action, a, b)

  prove every test: Id {
    if governs(term, test, action) { a.value(test) == b.value(test) }
  } by {
    same_value(formulas, test, a, b)
  }

  same_times(term, action, a, b)

  // The amount reads only facts that the action depends on.
  if contains(term, action) and amount_of(action) is some(amount) {
    same_value(formulas, amount, a, b)
  }
}

// Whether the test takes this arm, and isn't inside an arm that's passed over.
spec fn World.takes(self, term: Term, test: Id, arm: Size) -> Bool {
  match term {
    :sequence(terms) => every inner in terms { @takes(inner, test, arm) }
    :branch(own, arms) => (own != test or @picks(own, arms.size) == arm)
      and every at, inner in arms {
        if at == @picks(own, arms.size) {
          @takes(inner, test, arm)
        } else {
          not branches_on(inner, test)
        }
      }
    :included(inner) => @takes(inner, test, arm)
    :action(_) | :stop => true
  }
}

// If the findings say which option a decision has to be, and another is chosen, the payment or the
// choice doesn't take place.
pub proof fn named_option_is_needed(
  formulas: Formulas,
  term: Term,
  action: Action,
  decision: Id,
  chosen: Size,
  world: World,
) {
  require world.takes(term, decision, chosen)

  claim if judge(formulas, term) returns verdict
      and not lists_arm(verdict.events(), decision, chosen, action) {
    world.times(term, action) == 0
  }

  only_allowed_arms_lead_on(term, action, decision, chosen, world)
}

proof fn only_allowed_arms_lead_on(term: Term, action: Action, test: Id, arm: Size, world: World) {
  require world.takes(term, test, arm)

  claim allows_arm(term, test, arm, action) or world.times(term, action) == 0

  if term is :included(inner) { only_allowed_arms_lead_on(inner, action, test, arm, world) }
  if term is :branch(own, arms) and arms.size > 0 {
    only_allowed_arms_lead_on(arms[world.picks(own, arms.size)], action, test, arm, world)
  }

  if term is :sequence(terms) {
    prove every inner in terms {
      allows_arm(inner, test, arm, action) or world.times(inner, action) == 0
    } by {
      only_allowed_arms_lead_on(inner, action, test, arm, world)
    }

    prove every inner in terms {
      if needs_other_arm(inner, test, arm) { world.stops(inner) }
    } by {
      other_arms_stop(inner, test, arm, world)
    }
  }
}

proof fn other_arms_stop(term: Term, test: Id, arm: Size, world: World) {
  claim if needs_other_arm(term, test, arm) {
    branches_on(term, test) and (world.stops(term) or not world.takes(term, test, arm))
  }

  if term is :sequence(terms) | :branch(_, terms) {
    prove every inner in terms {
      if needs_other_arm(inner, test, arm) {
        branches_on(inner, test) and (world.stops(inner) or not world.takes(inner, test, arm))
      }
    } by {
      other_arms_stop(inner, test, arm, world)
    }
  }
}

proof fn same_value(formulas: Formulas, id: Id, a: World, b: World) {
  require compute_alike(formulas, a, b)
  require every fact: Id {
    if formulas.reads(id, fact) { a.value(fact) == b.value(fact) }
  }

  decreases id

  claim a.value(id) == b.value(id)

  if id >= formulas.nodes.size { return }
  if formulas.nodes[id].formula is :computed(operands) {
    prove every operand in operands { a.value(operand) == b.value(operand) } by {
      same_value(formulas, operand, a, b)
    }
  }
}

proof fn same_stop(term: Term, a: World, b: World) {
  require every test: Id {
    if decides_stop(term, test) { a.value(test) == b.value(test) }
  }

  claim a.stops(term) == b.stops(term)

  if may_stop(term) and not must_stop(term) {
    if term is :sequence(terms) | :branch(_, terms) {
      prove every inner in terms { a.stops(inner) == b.stops(inner) } by { same_stop(inner, a, b) }
    }
  }
}

proof fn same_times(term: Term, action: Action, a: World, b: World) {
  require every test: Id {
    if governs(term, test, action) { a.value(test) == b.value(test) }
  }

  claim a.times(term, action) == b.times(term, action)
  claim contains(term, action) or a.times(term, action) == 0

  if term is :included(inner) { same_times(inner, action, a, b) }
  if term is :sequence(terms) | :branch(_, terms) {
    prove every inner in terms {
      a.times(inner, action) == b.times(inner, action)
        and (contains(inner, action) or a.times(inner, action) == 0)
    } by {
      same_times(inner, action, a, b)
    }
  }

  if term is :sequence(terms) {
    prove every at, inner in terms {
      every earlier in 0..at {
        if contains(inner, action) { a.stops(terms[earlier]) == b.stops(terms[earlier]) }
      }
    } by {
      same_stop(terms[earlier], a, b)
    }
  }
}

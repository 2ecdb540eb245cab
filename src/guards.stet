// The tests that a payment or a choice is under, and those that a term puts on what follows it.
import ./formulas { Id }
import ./terms { Term }
import ./ways { decides_stop, is_in_the_way, is_on_one_side, is_only_way_on, needs_other_arm }

// A test that an action depends on, with the arm that has to be taken if only one will do.
// It's avoidable if the action can take place without reaching it.
pub data Guard { test: Id, arm: Size?, is_avoidable: Bool = false }

pub spec fn Guard.allows(self, test: Id, arm: Size) -> Bool {
  @test != test or @arm is none or @arm == arm
}

spec fn Guard.must_reach(self, test: Id) -> Bool { @test == test and not @is_avoidable }

// Each round of a Bermudan option has the guards of the round before it and one more. So they're a
// linked list that the rounds share.
pub type Guards = empty | link(Guard, outer: Frozen<Guards>)

pub spec fn Guards.has_test(self, test: Id) -> Bool {
  match self {
    :empty => false
    :link(guard, outer) => guard.test == test or outer.has_test(test)
  }
}

// Whether no guard names another arm of the test.
pub spec fn Guards.allows(self, test: Id, arm: Size) -> Bool {
  match self {
    :empty => true
    :link(guard, outer) => guard.allows(test, arm) and outer.allows(test, arm)
  }
}

pub spec fn Guards.must_reach(self, test: Id) -> Bool {
  match self {
    :empty => false
    :link(guard, outer) => guard.must_reach(test) or outer.must_reach(test)
  }
}

// The guards from the innermost outward.
pub fn Guards.list(self) -> List<Guard> {
  claim every test: Id { result.any(guard => guard.test == test) == @has_test(test) }
  claim every test: Id {
    every arm: Size {
      result.all(guard => guard.allows(test, arm)) == @allows(test, arm)
    }
  }

  claim every test: Id {
    result.any(guard => guard.must_reach(test)) == @must_reach(test)
  }

  var found = List<Guard>(), rest = Frozen.of(self)
  while rest.value is :link(guard, outer) {
    invariant every test: Id {
      @has_test(test) == (rest.has_test(test) or found.any(done => done.test == test))
    }

    invariant every test: Id {
      every arm: Size {
        @allows(test, arm) == (rest.allows(test, arm) and found.all(done => done.allows(test, arm)))
      }
    }

    invariant every test: Id {
      @must_reach(test) == (rest.must_reach(test) or found.any(done => done.must_reach(test)))
    }

    found.push(guard)
    rest = outer
  }

  found
}

// Whether these guards say just what the outer and the inner ones do together.
pub spec fn Guards.joins(self, outer: Guards, inner: [Guard]) -> Bool {
  every test: Id {
    @has_test(test) == (outer.has_test(test) or inner.any(guard => guard.test == test))
      and (every arm: Size {
        @allows(test, arm)
          == (outer.allows(test, arm) and inner.all(guard => guard.allows(test, arm)))
      })
      and @must_reach(test)
        == (outer.must_reach(test) or inner.any(guard => guard.must_reach(test)))
  }
}

pub fn Guards.add_all(edit self, inner: [Guard]) {
  claim @joins(old self, inner)

  for guard in inner { self = :link(guard, Frozen.of(self)) }
}

// Whether these are the guards that the terms, each taken by itself, put on whatever follows them.
pub spec fn are_after(guards: [Guard], terms: [Term]) -> Bool {
  every test: Id {
    guards.any(guard => guard.test == test) == (any term in terms { decides_stop(term, test) })
      and (every arm: Size {
        guards.all(guard => guard.allows(test, arm))
          == not any term in terms { needs_other_arm(term, test, arm) }
      })
      and ((any term in terms { not is_on_one_side(term, test) })
        or guards.any(guard => guard.must_reach(test))
          == any term in terms { is_in_the_way(term, test) })
  }
}

// The guards after a term, given those after its parts.
pub fn guards_after(term: Term, take inner: List<Guard>) -> List<Guard> {
  proved require if term is :sequence(terms) | :branch(_, terms) { are_after(inner, terms) }

  claim are_after(result, [term])

  if term.stopping() is not :sometimes { return [] }
  :branch(test, arms) = term else return inner
  own = Guard { test, arm: only_way_on(arms) }
  if own.arm is not none { return [own] + inner }

  // With several ways on, whatever is in one of them can be passed by.
  [own] + inner.map(guard => Guard { ..guard, is_avoidable: true })
}

// The arm after which the contract may go on, if there's just one.
fn only_way_on(arms: [Term]) -> Size? {
  claim every way: Size { (result == way) == is_only_way_on(arms, way) }

  first = arms.find_where(arm => arm.stopping() is not :always)
  if first == arms.find_last_where(arm => arm.stopping() is not :always) { first } else { none }
}

// What each of an event's needs is for.
import ./formulas { Formulas, Id, Need }
import ./guards { Guard }
import ./verdicts { Needs }

pub type Use = amount | condition | both

// Whether one of these formulas is the observation.
spec fn observes(formulas: Formulas, ids: [Id], need: Need) -> Bool {
  need.subject is :observation(..) and any id in ids { formulas.is_need(id, need) }
}

spec fn use_of(is_in_amount: Bool, is_in_condition: Bool) -> Use? {
  match (is_in_amount, is_in_condition) {
    (true, true) => :both
    (true, false) => :amount
    (false, true) => :condition
    (false, false) => none
  }
}

// What each observation is needed for. One that's written in several places is one need.
pub fn observation_uses(formulas: Formulas, needs: Needs) -> Map<Need, Use> {
  claim every need: Need {
    result.get(need) == use_of(
      observes(formulas, needs.for_amount, need),
      observes(formulas, needs.for_guards, need),
    )
  }

  var uses = Map<Need, Use>()
  for at, id in needs.for_amount {
    invariant every need: Need {
      uses.get(need) == use_of(observes(formulas, needs.for_amount[..at], need), false)
    }

    fact = formulas.fact(id)
    if fact.subject is :decision(..) { panic("no amount is worked out from a decision") }
    uses[fact.need()] = :amount
  }

  for at, id in needs.for_guards {
    invariant every need: Need {
      uses.get(need) == use_of(
        observes(formulas, needs.for_amount, need),
        observes(formulas, needs.for_guards[..at], need),
      )
    }

    fact = formulas.fact(id)
    if fact.subject is :decision(..) { continue }
    edit use = uses.get_or_insert(fact.need(), :condition)
    if use is :amount { use = :both }
  }

  uses
}

// The guard of each decision that's needed, which has the option that it has to be.
pub fn decision_guards(formulas: Formulas, needs: Needs, guards: [Guard]) -> List<Guard> {
  claim every guard in result { guards.has(guard) }
  claim every id: Id {
    result.any(guard => guard.test == id)
      == (needs.for_guards.has(id)
        and formulas.nodes.get(id)?.formula is some(:fact(fact))
        and fact.subject is :decision(..))
  }

  by_test = Map.of(guards, guard => (guard.test, guard))
  needs.for_guards
    .filter(id => formulas.nodes[id].formula is :fact(fact) and fact.subject is :decision(..))
    .map(id => by_test[id])
}

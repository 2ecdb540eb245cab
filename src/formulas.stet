// Amounts and conditions, and the instant at which each becomes known.
//
// Nothing is priced, so a formula only says what it's worked out from. Formulas refer to earlier
// ones by number, so one that's used many times is stored and dated once.
import ./calendars { ContractDate, Day }
import ./instants { Instant, Stamp }
import ./sources { Place }

pub type Id = Size

pub type Subject =
  | observation(observable: Text, published: Instant?)
  | decision(party: Text, options: List<Text>, made: Instant)

// When it arrives, if it's observed or decided on this day.
fn Subject.arrival(self, day: Day) -> Instant {
  match self {
    :observation(_, published) => published else Instant { day }
    :decision(_, _, made) => made
  }
}

pub fn Subject.chosen_at(self) -> Instant? {
  if self is :decision(_, _, made) { made } else { none }
}

// Something that nobody can know before it arrives.
pub data Fact { subject: Subject, date: ContractDate }

// A fact without the story of how its date came about.
pub data Need { subject: Subject, day: Day }

pub fn Fact.need(self) -> Need { Need { subject: @subject, day: @date.day } }

pub fn Fact.arrival(self) -> Instant { @subject.arrival(@date.day) }

pub fn Fact.stamp(self) -> Stamp { Stamp { day: @date.day, instant: @arrival() } }

// This doesn't call the code, so that a slip in either one shows.
pub spec fn Need.arrival(self) -> Instant {
  match @subject {
    :observation(_, some(published)) => published
    :observation(_, none) => Instant { day: @day }
    :decision(_, _, made) => made
  }
}

// A constant is computed from nothing, and an average from all of its observations.
pub type Formula = fact(Fact) | computed(operands: List<Id>)

// The last date and the last arrival among something's facts, or none if it's known from the start.
pub type Known = Stamp?

pub fn is_in_time(known: Known, when: Stamp) -> Bool {
  if known is some(last) { not last.is_late_for(when) } else { true }
}

fn both_known(a: Known, b: Known) -> Known {
  claim every when: Stamp {
    is_in_time(result, when) == (is_in_time(a, when) and is_in_time(b, when))
  }

  (some(first), some(second)) = (a, b) else return a else b
  first.upper_bound(second)
}

pub data Node { formula: Formula, known: Known, place: Place }

pub type Formulas { pub readonly nodes: List<Node> }
  claim every id, node in @nodes { is_dated(@nodes[..id], node) }

// Whether a node's date follows from those of the nodes before it.
spec fn is_dated(earlier: [Node], node: Node) -> Bool {
  match node.formula {
    :fact(fact) => node.known == fact.stamp()
    :computed(operands) => (every operand in operands { operand < earlier.size })
      and every when: Stamp {
        is_in_time(node.known, when)
          == every operand in operands { is_in_time(earlier[operand].known, when) }
      }
  }
}

pub fn Formulas.new() -> Formulas { Formulas { nodes: [] } }

pub fn Formulas.add(edit self, take formula: Formula, place: Place) -> Id {
  claim result == old @nodes.size and @nodes.size == result + 1
  claim @nodes[..result] == old @nodes and @nodes[result].formula == old formula

  var known: Known = none
  match formula {
    :fact(fact) => known = fact.stamp()
    :computed(operands) => for at, operand in operands {
      invariant every when: Stamp {
        is_in_time(known, when)
          == every done in operands[..at] { is_in_time(@nodes[done].known, when) }
      }

      known = both_known(known, @nodes[operand].known)
    }
  }

  @nodes.push(Node { formula, known, place })
  @nodes.size - 1
}

pub fn Formulas.fact(self, id: Id) -> read Fact {
  :fact(fact) = @nodes[id].formula else panic("only facts are needed")
  fact
}

pub spec fn Formulas.is_need(self, id: Id, need: Need) -> Bool {
  id < @nodes.size
    and @nodes[id].formula is :fact(fact)
    and fact.subject == need.subject
    and fact.date.day == need.day
}

// Whether these are the earlier formulas, and perhaps more.
pub spec fn Formulas.extends(self, earlier: Formulas) -> Bool { earlier.nodes.is_prefix_of(@nodes) }

// The facts that a formula is worked out from, as if it were written out in full.
pub spec fn Formulas.needs_of(self, id: Int) -> List<Need> {
  decreases (id, 1, 0)

  if not 0 <= id < @nodes.size { return [] }
  match @nodes[id].formula {
    :fact(fact) => [Need { subject: fact.subject, day: fact.date.day }]
    :computed(operands) => @needs_of_operands(id, operands)
  }
}

spec fn Formulas.needs_of_operands(self, id: Int, operands: [Id]) -> List<Need> {
  decreases (id, 0, operands.size)

  last = operands.last() else return []
  @needs_of_operands(id, operands[..operands.size - 1])
    + if last < id { @needs_of(last) } else { [] }
}

pub proof fn needs_of_computed(formulas: Formulas, id: Id) {
  claim if id < formulas.nodes.size and formulas.nodes[id].formula is :computed(operands) {
    formulas.needs_of(id) == operands.flat_map(operand => formulas.needs_of(operand))
  }

  if id < formulas.nodes.size and formulas.nodes[id].formula is :computed(operands) {
    needs_are_joined(formulas, id, operands)
  }
}

proof fn needs_are_joined(formulas: Formulas, id: Id, operands: [Id]) {
  require every operand in operands { operand < id }

  claim formulas.needs_of_operands(id, operands)
    == operands.flat_map(operand => formulas.needs_of(operand))
}

// Whether formula `id` is the fact numbered `fact`, or is worked out from it at any remove.
pub spec fn Formulas.reads(self, id: Int, fact: Int) -> Bool {
  claim if result { 0 <= fact < @nodes.size and @nodes[fact].formula is :fact(_) }
  decreases id

  if not 0 <= id < @nodes.size { return false }
  match @nodes[id].formula {
    :fact(_) => id == fact
    :computed(operands) => any operand in operands { operand < id and @reads(operand, fact) }
  }
}

// Whether `fact` is the number of a fact that's late for `when`.
pub spec fn Formulas.is_late(self, fact: Int, when: Stamp) -> Bool {
  0 <= fact < @nodes.size
    and @nodes[fact].formula is :fact(found)
    and found.stamp().is_late_for(when)
}

// A formula is known in time just if it reads no late fact.
pub proof fn known_with_last_fact(formulas: Formulas, id: Id, when: Stamp) {
  require id < formulas.nodes.size
  decreases id

  claim is_in_time(formulas.nodes[id].known, when) == every fact: Id {
    not (formulas.reads(id, fact) and formulas.is_late(fact, when))
  }

  if formulas.nodes[id].formula is :computed(operands) {
    prove every operand in operands {
      is_in_time(formulas.nodes[operand].known, when) == every fact: Id {
        not (formulas.reads(operand, fact) and formulas.is_late(fact, when))
      }
    } by {
      known_with_last_fact(formulas, operand, when)
    }
  }
}

// The numbers of the facts that any of these formulas read, each once and in no particular order.
pub fn Formulas.facts_behind(self, roots: [Id]) -> List<Id> {
  claim every fact: Id {
    result.has(fact) == any root in roots { @reads(root, fact) }
  }

  var seen = Set.of(roots), waiting = seen.keys()
  while waiting.pop() is some(id) {
    invariant every root in roots { seen.has(root) }
    invariant every other in waiting { seen.has(other) }
    invariant every other in seen { waiting.has(other) or @has_operands(seen, other) }
    invariant every other in seen {
      every fact: Id {
        if @reads(other, fact) {
          any root in roots { @reads(root, fact) }
        }
      }
    }

    if @nodes[id].formula is :computed(operands) {
      for at, operand in operands {
        invariant every done in operands[..at] { seen.has(done) }
        invariant every other in seen {
          other == id or waiting.has(other) or @has_operands(seen, other)
        }

        if seen.add(operand) { waiting.push(operand) }
      }
    }
  }

  prove every root in roots {
    every fact: Id {
      if @reads(root, fact) { seen.has(fact) and @nodes[fact].formula is :fact(_) }
    }
  } by {
    closed_set_has_facts(self, seen, root)
  }

  seen.keys().filter(id => @nodes[id].formula is :fact(_))
}

spec fn Formulas.has_operands(self, set: Set<Id>, id: Id) -> Bool {
  id < @nodes.size
    and if @nodes[id].formula is :computed(operands) {
      every operand in operands { set.has(operand) }
    } else {
      true
    }
}

proof fn closed_set_has_facts(formulas: Formulas, set: Set<Id>, id: Id) {
  require set.has(id), every member in set { formulas.has_operands(set, member) }
  decreases id

  claim every fact: Id {
    if formulas.reads(id, fact) { set.has(fact) and formulas.nodes[fact].formula is :fact(_) }
  }

  if formulas.nodes[id].formula is :computed(operands) {
    prove every operand in operands {
      every fact: Id {
        if formulas.reads(operand, fact) {
          set.has(fact) and formulas.nodes[fact].formula is :fact(_)
        }
      }
    } by {
      closed_set_has_facts(formulas, set, operand)
    }
  }
}

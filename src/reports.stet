// Puts findings into words.
import ./calendars { ContractDate, Day, date_of }
import ./formulas { Fact, Formulas, Id, Known, Need, Subject }
import ./instants { Instant, at_time }
import ./lateness { Dependency }
import ./outlines { Event }
import ./purposes { Use, decision_guards, observation_uses }
import ./sources { Place, Source }
import ./terms { Action }
import ./verdicts { Finding, amount_of, needs }

pub data Reporter { sources: [Source], formulas: read Formulas }

// A paragraph about one payment or choice. A brief one leaves out what it needs.
pub fn Reporter.finding(self, finding: Finding, is_brief: Bool) -> Text {
  action = finding.event.action
  day = listed_under(action.date.day, action.act.chosen_at()).day
  var text = "\n  {date_of(day)}  {@action(action)}\n"
  text.add("    at {action.place.label(@sources)}{moves(action.date)}\n")
  if action.act is :payment(payment) and payment.cutoff is some(cutoff) {
    text.add("    cutoff on {cutoff}\n")
  }

  if not is_brief {
    if amount_of(action) is some(amount) {
      text.add("    amount {known(@formulas.nodes[amount].known)}\n")
    }

    text.add(@needs(finding.event))
  }

  text + @errors(finding)
}

// A choice and its decision are listed under the moment at which it's made, in UTC. A payment or an
// observation is listed under its own date, whatever its cutoff or publication.
fn listed_under(own_day: Day, chosen_at: Instant?) -> Instant {
  chosen_at else Instant { day: own_day }
}

fn Reporter.action(self, action: Action) -> Text {
  match action.act {
    :payment(payment) => "{payment.payer} pays {payment.receiver} {payment.currency} {@amount(payment.amount, action.place)}"
    :choice(party, deadline) => "{party} chooses{at_time(deadline.time)}"
  }
}

// An observation that's paid through a name is spelled out, since its text may be `SPX(dates)`.
fn Reporter.amount(self, id: Id, payment: Place) -> Text {
  node = @formulas.nodes[id]
  if node.formula is :fact(fact)
      and fact.subject is :observation(observable, _)
      and not payment.contains(node.place) {
    "{observable}({date_of(fact.date.day)})"
  } else {
    @excerpt(id)
  }
}

fn Reporter.excerpt(self, id: Id) -> Text { @formulas.nodes[id].place.excerpt(@sources) }
fn Reporter.label(self, id: Id) -> Text { @formulas.nodes[id].place.label(@sources) }

fn known(when: Known) -> Text {
  if when is some(last) { "known on {last.instant}" } else { "known from the start" }
}

fn moves(date: ContractDate) -> Text {
  date.moves
    .map(
      move => ", moved from {date_of(move.from)} by {move.convention.name.replace("_", " ")} {move.calendar}"
    )
    .join("")
}

fn need_name(need: Need) -> Text {
  date = date_of(listed_under(need.day, need.subject.chosen_at()).day)
  match need.subject {
    :observation(observable, _) => "{observable} on {date}"
    :decision(party, _, _) => "the decision of {party} on {date}"
  }
}

// The words that follow a need's name, if it has a publication or a time.
fn timing_text(subject: Subject) -> Text {
  match subject {
    :observation(_, none) => ""
    :observation(_, some(arrival)) => " (published {arrival})"
    :decision(_, _, made) => at_time(made.time)
  }
}

fn need_text(need: Need) -> Text { need_name(need) + timing_text(need.subject) }

table use_text(use: Use) -> Str {
  :amount    => "for the amount"
  :condition => "for a condition"
  :both      => "for the amount and a condition"
}

// Lines are sorted by these fields in turn. So one party's decisions of one date are in the order
// of their times, with an untimed one last.
data NeedLine { day: Day, name: Text, minute: Int, rest: Text }

NeedLine is Ordered

fn need_line(need: Need, purpose: Str) -> NeedLine {
  listed = listed_under(need.day, need.subject.chosen_at())
  NeedLine {
    day: listed.day,
    name: need_name(need),
    minute: listed.minute(),
    rest: "{timing_text(need.subject)}, {purpose}",
  }
}

fn Reporter.needs(self, event: Event) -> Text {
  needed = needs(@formulas, event)
  var lines = observation_uses(@formulas, needed).map((need, use) => need_line(need, use_text(use)))
  for guard in decision_guards(@formulas, needed, event.guards.list()) {
    need = @formulas.fact(guard.test).need()
    :decision(_, options, _) = need.subject else panic("these are the guards of decisions")
    var purpose = if guard.arm is some(arm) { "to be {options[arm]}" } else { "not to stop" }
    if guard.is_avoidable { purpose.add(", if it's reached") }
    lines.push(need_line(need, purpose))
  }

  if lines.is_empty() { return "    needs nothing\n" }
  lines.sort()
  var text = ""
  for line in lines { text.add("    needs {line.name}{line.rest}\n") }
  text
}

// The rounds of a loop often give the same error, which is shown once, where it first comes.
// LateSpan.stands_for has already dropped most of the repeats, keeping those that rank first. So
// within a date, any other order than `rank` could move an error.
fn Reporter.errors(self, finding: Finding) -> Text {
  late = finding.late.sorted_by(found => {
    fact = @formulas.fact(found.fact)
    (listed_under(fact.date.day, fact.subject.chosen_at()).day, found.rank())
  })

  var errors = Set<Text>()
  for found in late { errors.add(@error(finding.event.action, found)) }
  errors.keys().join("")
}

fn gap(fact: Fact, action: Action) -> Text {
  if not fact.arrival().is_after(action.deadline()) {
    return "whose own date, {date_of(fact.date.day)}, is after {date_of(action.date.day)}"
  }

  days = fact.arrival().day - action.deadline().day
  if days == 0 { "later that day" } else { "{days.with_noun("day", "days")} later" }
}

fn Reporter.error(self, action: Action, found: Dependency) -> Text {
  fact = @formulas.fact(found.fact)
  headline = "    error: depends on {need_text(fact.need())}, {gap(fact, action)}\n"
  origin = "at {@label(found.fact)}{moves(fact.date)}\n"
  if fact.subject is :decision(..) { return "{headline}      decided {origin}" }
  route = if amount_of(action) == found.source {
    "the amount"
  } else {
    "the condition {@excerpt(found.source)}, at {@label(found.source)}"
  }

  "{headline}      through {route}\n      observed {origin}"
}

// A line for each formula from `first` up to `end`, under a heading. The rounds of a loop often
// give the same line, which is shown once.
pub fn Reporter.expressions(self, heading: Str, first: Id, end: Id) -> Text {
  if first == end { return "" }
  var lines = Set<Text>()
  for id in first..end {
    node = @formulas.nodes[id]
    what = if node.formula is :fact(fact) { need_text(fact.need()) } else { @excerpt(id) }
    lines.add("  {known(node.known).pad_end(20)}  {what}  ({@label(id)})\n")
  }

  "{heading}\n{lines.keys().join("")}\n"
}

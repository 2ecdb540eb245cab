// Puts findings into words.
import ./calendars { ContractDate, Day, date_of }
import ./formulas { Fact, Formulas, Id, Known, Need }
import ./instants { at_time }
import ./lateness { Dependency }
import ./outlines { Event }
import ./purposes { Use, decision_guards, observation_uses }
import ./sources { Place, Source }
import ./terms { Action }
import ./verdicts { Finding, amount_of, needs }

pub data Reporter { sources: [Source], formulas: read Formulas }

// A paragraph about one payment or choice. A brief one leaves out what it needs.
pub fn Reporter.finding(self, finding: Finding, is_brief: Bool) -> Text {
  action = finding.event.action
  day = if action.act is :choice(_, deadline) { deadline.day } else { action.date.day }
  var text = "\n  {date_of(day)}  {@action(action)}\n"
  text.add("    at {action.place.label(@sources)}{moves(action.date)}\n")
  if action.act is :payment(payment) and payment.cutoff is some(cutoff) {
    text.add("    cutoff on {cutoff}\n")
  }

  if not is_brief {
    if amount_of(action) is some(amount) {
      text.add("    amount {known(@formulas.nodes[amount].known)}\n")
    }

    text.add(@needs(finding.event))
  }

  backward = finding.late.sorted_by(
    found => (listed_day(@formulas.fact(found.fact)), found.fact, found.source)
  )

  // The rounds of a loop often give the same error, which is shown once.
  var errors = Set<Text>()
  for found in backward { errors.add(@error(action, found)) }
  text + errors.keys().join("")
}

// An observation is listed by its own date, and a decision by its date in UTC.
fn listed_day(fact: Fact) -> Day {
  if fact.subject is :decision(_, _, made) { made.day } else { fact.date.day }
}

fn Reporter.action(self, action: Action) -> Text {
  match action.act {
    :payment(payment) => "{payment.payer} pays {payment.receiver} {payment.currency} {@amount(payment.amount, action.place)}"
    :choice(party, deadline) => "{party} chooses{at_time(deadline.time)}"
  }
}

// An observation that's paid through a name is spelled out, since its text may be `SPX(dates)`.
fn Reporter.amount(self, id: Id, payment: Place) -> Text {
  node = @formulas.nodes[id]
  if node.formula is :fact(fact)
      and fact.subject is :observation(observable, _)
      and not payment.contains(node.place) {
    "{observable}({date_of(fact.date.day)})"
  } else {
    @excerpt(id)
  }
}

fn Reporter.excerpt(self, id: Id) -> Text { @formulas.nodes[id].place.excerpt(@sources) }
fn Reporter.label(self, id: Id) -> Text { @formulas.nodes[id].place.label(@sources) }

fn known(when: Known) -> Text {
  if when is some(last) { "known on {last.instant}" } else { "known from the start" }
}

fn moves(date: ContractDate) -> Text {
  date.moves
    .map(
      move => ", moved from {date_of(move.from)} by {move.convention.name.replace("_", " ")} {move.calendar}"
    )
    .join("")
}

fn need_text(need: Need) -> Text {
  match need.subject {
    :observation(observable, none) => "{observable} on {date_of(need.day)}"
    :observation(observable, some(arrival)) =>
      "{observable} on {date_of(need.day)} (published {arrival})"
    :decision(party, _, made) => "the decision of {party} on {made}"
  }
}

table use_text(use: Use) -> Str {
  :amount    => "the amount"
  :condition => "a condition"
  :both      => "the amount and a condition"
}

// One line for each need, by date.
fn Reporter.needs(self, event: Event) -> Text {
  needed = needs(@formulas, event)
  var lines = observation_uses(@formulas, needed)
    .map((need, use) => (need.day, "{need_text(need)}, for {use_text(use)}"))
  for guard in decision_guards(@formulas, needed, event.guards.list()) {
    need = @formulas.fact(guard.test).need()
    :decision(_, options, made) = need.subject else panic("these are the guards of decisions")
    option = if guard.arm is some(arm) { "to be {options[arm]}" } else { "not to stop" }
    proviso = if guard.is_avoidable { ", if it's reached" } else { "" }
    lines.push((made.day, "{need_text(need)}, {option}{proviso}"))
  }

  if lines.is_empty() { return "    needs nothing\n" }
  lines.sort()
  lines.map(((_, line)) => "    needs {line}\n").join("")
}

fn gap(fact: Fact, action: Action) -> Text {
  if not fact.arrival().is_after(action.deadline()) {
    return "whose own date, {date_of(fact.date.day)}, is after {date_of(action.date.day)}"
  }

  days = fact.arrival().day - action.deadline().day
  if days == 0 { "later that day" } else { "{days.with_noun("day", "days")} later" }
}

fn Reporter.error(self, action: Action, found: Dependency) -> Text {
  fact = @formulas.fact(found.fact)
  headline = "    error: depends on {need_text(fact.need())}, {gap(fact, action)}\n"
  origin = "at {@label(found.fact)}{moves(fact.date)}\n"
  if fact.subject is :decision(..) { return "{headline}      decided {origin}" }
  route = if amount_of(action) == found.source {
    "the amount"
  } else {
    "the condition {@excerpt(found.source)}, at {@label(found.source)}"
  }

  "{headline}      through {route}\n      observed {origin}"
}

// A line for each formula from `first` up to `end`, under a heading. The rounds of a loop often
// give the same line, which is shown once.
pub fn Reporter.expressions(self, heading: Str, first: Id, end: Id) -> Text {
  if first == end { return "" }
  var lines = Set<Text>()
  for id in first..end {
    node = @formulas.nodes[id]
    what = if node.formula is :fact(fact) { need_text(fact.need()) } else { @excerpt(id) }
    lines.add("  {known(node.known).pad_end(20)}  {what}  ({@label(id)})\n")
  }

  "{heading}\n{lines.keys().join("")}\n"
}

// The slow way to judge an event, which keeps every late fact of every formula that it uses.
import ../formulas { Formulas }
import ../lateness { Dependency }
import ../outlines { Event }
import ../verdicts { Finding }

pub fn plain_finding(formulas: Formulas, event: Event) -> Finding {
  var sources = event.guards.list().map(guard => guard.test), late = List<Dependency>()
  if event.action.act is :payment(payment) { sources.push(payment.amount) }
  for source in sources {
    for fact in formulas.facts_behind([source]) {
      if formulas.fact(fact).stamp().is_late_for(event.action.due()) {
        late.push(Dependency { fact, source })
      }
    }
  }

  Finding { event, late }
}

// Short answers about a piece of text, for tests that don't need a whole report.
import ./books { read_book }
import ./calendars { date_of }
import ./outlines { outline_of }
import ./samples { markets }
import ./sources { Mistake }
import ./verdicts { judge }

// The date of each event, with a ! if it has a late need. Or else what's wrong.
pub fn outcome_of_file(text: Str) -> Text {
  book = read_book([markets, text]) catch Mistake(e) { return e.message }
  findings = book.contracts.flat_map(contract => judge(book.formulas, contract.term).findings)
  findings
    .map(finding => {
      mark = if finding.late.is_empty() { "" } else { "!" }
      "{date_of(finding.event.action.date.day)}"[5..] + mark
    })
    .join(" ")
}

pub fn outcome(body: Str) -> Text { outcome_of_file("contract c \{ {body} }") }

// When X arrives, if it's declared with these words and observed on Good Friday. Or else what's
// wrong.
pub fn arrival(words: Str, names: Str = "") -> Text {
  text = "{names} observable W, X {words} let x = X(2027-03-26)"
  book = read_book([markets, text]) catch Mistake(e) { return e.message }
  "{book.formulas.fact(book.formulas.nodes.size - 1).arrival()}"
}

// The deadline of a payment on Good Friday, if JPY is declared with these words. Or what's wrong.
pub fn deadline(words: Str) -> Text {
  text = "currency CHF, JPY {words} contract c \{ Bank pays Client JPY 1 on 2027-03-26 }"
  book = read_book([markets, text]) catch Mistake(e) { return e.message }
  "{outline_of(book.contracts[0].term).events[0].action.deadline()}"
}

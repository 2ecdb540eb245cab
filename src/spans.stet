// The runs of events that each test governs. Events are numbered in the order written.
import ./formulas { Id }

// A test governs the events from number `first` up to `end`.
pub data Span { test: Id, first: Size, end: Size }

pub spec fn covers(spans: [Span], test: Id, event: Int) -> Bool {
  any span in spans { span.test == test and span.first <= event < span.end }
}

pub spec fn has_started(starts: [(Id, Size)], test: Id, event: Int) -> Bool {
  any start in starts { start.0 == test and start.1 <= event }
}

// Each test governs the events from the one that it's paired with up to `end`, if there are any.
pub fn add_spans(starts: [(Id, Size)], end: Size, edit spans: List<Span>) {
  claim every number: Size {
    every test: Id {
      covers(spans, test, number)
        == (covers(old spans, test, number) or (number < end and has_started(starts, test, number)))
    }
  }

  for (test, first) in starts {
    if first < end { spans.push(Span { test, first, end }) }
  }
}

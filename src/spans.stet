// The runs of events that each test governs. Events are numbered in the order written.
import ./formulas { Id }

// A test governs the events from number `first` up to `end`.
pub data Span { test: Id, first: Size, end: Size }

pub spec fn covers(spans: [Span], test: Id, event: Int) -> Bool {
  any span in spans { span.test == test and span.first <= event < span.end }
}

// A span whose end isn't known yet.
pub data OpenSpan { test: Id, first: Size }

pub spec fn has_opened(open: [OpenSpan], test: Id, event: Int) -> Bool {
  any span in open { span.test == test and span.first <= event }
}

// Ends each open span at `end`, and adds those that have any events.
pub fn close_spans(open: [OpenSpan], end: Size, edit spans: List<Span>) {
  claim every number: Size {
    every test: Id {
      covers(spans, test, number)
        == (covers(old spans, test, number) or (number < end and has_opened(open, test, number)))
    }
  }

  for span in open {
    if span.first < end { spans.push(Span { test: span.test, first: span.first, end }) }
  }
}

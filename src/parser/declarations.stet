// What stands at the top level of a file.
part of parser

fn Parser.declaration(edit self) -> Declaration {
  if @eat("calendar") { return @calendar() }
  if @eat("party") { return :parties(@names()) }
  if @eat("currency") {
    return :currencies(@names(), @adjustment(), @timing_clause("cutoff", "earlier"))
  }

  if @eat("observable") {
    return :observables(@names(), @adjustment(), @timing_clause("published", "later"))
  }

  if @eat("let") { return @binding_or_function() }
  if @eat("template") {
    return :template(@name(), Template { parameters: @parameters(), body: @block() })
  }

  if @eat("contract") { return :contract(@name(), @block()) }
  fail @expected("a declaration, such as `contract` or `calendar`")
}

fn Parser.binding_or_function(edit self) -> Declaration {
  name = @name()
  if @peek().text != "(" { return :bind(@binding(name)) }
  parameters = @parameters()
  @skip("=")
  :function(name, Function { parameters, body: @expression() })
}

fn Parser.parameters(edit self) -> List<Name> {
  if not @eat("(") { return [] }
  names = @names()
  @skip(")")
  names
}

fn Parser.adjustment(edit self) -> Adjustment? {
  Adjustment { convention: try @convention(), calendar: @operators_from(Int(Level.join)) }
}

fn Parser.timing_clause(edit self, word: Str, direction: Str) -> TimingClause? {
  if not @eat(word) { return none }

  // `at` may also be the name of a length, or of a function that gives one.
  if @peek().text == "at" {
    next = @tokens[@at + 1].text
    if next != direction and next != "(" { return TimingClause { length: none, time: @time() } }
  }

  length = @expression()
  @skip(direction)
  TimingClause { length, time: @time() }
}

fn Parser.calendar(edit self) -> Declaration {
  name = @name()
  @skip("from")
  first = @date()
  @skip("to")
  last = @date()
  if last < first {
    fail Mistake { place: name.place, message: "this calendar ends before it starts" }
  }

  @skip("\{")
  var calendar = Calendar { name: name.text, first, last, weekend: @weekend(), holidays: Set() }
  while @eat("holidays") {
    @holiday(edit calendar)
    while @eat(",") and @peek().kind is :date(_) { @holiday(edit calendar) }
  }

  @skip("}")
  :calendar(name, calendar)
}

// There's no default weekend, since markets differ.
fn Parser.weekend(edit self) -> Set<Weekday> {
  @skip("weekend")
  var weekend = Set<Weekday>()
  if @eat("none") { return weekend }
  loop {
    weekend.add(Weekday.from_name(@peek().text) else fail @expected("a weekday, such as `sunday`"))
    @at += 1
    if not @eat(",") { return weekend }
  }
}

// A holiday outside the calendar is refused, since its year is probably mistyped.
fn Parser.holiday(edit self, edit calendar: Calendar) {
  place = @peek().place
  day = @date()
  if not calendar.covers(day) {
    fail Mistake { place, message: "the calendar {calendar.name} doesn't cover {date_of(day)}" }
  }

  calendar.holidays.add(day)
}

fn Parser.date(edit self) -> Day {
  :date(day) = @peek().kind else fail @expected("a date")
  @at += 1
  day
}

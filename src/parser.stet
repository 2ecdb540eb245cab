// Reads tokens into syntax.
import ./calendars { Calendar, Convention, Day, Weekday, date_of }
import ./schedules { Count, Unit }
import ./sources { Mistake, Place }
import ./syntax {
  Adjustment, Binding, Block, Command, Declaration, Expression, Form, Function, Loop, Name,
  Operator, Option, Statement, Step, Template, TimingClause, Transfer,
}
import ./tokens { Token, tokenize }
import ./zones { LocalTime, Zone }

part parser/declarations, parser/expressions, parser/statements

type Parser { tokens: List<Token>, at: Size = 0 }

pub fn parse(text: Str, file: Size) -> List<Declaration> {
  var parser = Parser { tokens: tokenize(text, file) }, declarations = List<Declaration>()
  while parser.peek().kind is not :end {
    declaration = parser.declaration() catch TooDeep {} {
      fail Mistake { place: parser.peek().place, message: "this is nested too deeply" }
    }

    declarations.push(declaration)
  }

  declarations
}

fn Parser.peek(self) -> read Token { @tokens[@at] }

// The place from `start` through the last token that was read.
fn Parser.since(self, start: Place) -> Place { start.through(@tokens[@at - 1].place) }

fn Parser.eat(edit self, text: Str) -> Bool {
  if @peek().text != text { return false }
  @at += 1
  true
}

fn Parser.expected(self, what: Str) -> Mistake {
  token = @peek()
  found = match token.kind {
    :end => "the end of the file"
    :keyword => "the keyword `{token.text}`"
    :name | :number | :date(_) | :time(_) | :symbol => "`{token.text}`"
  }

  Mistake { place: token.place, message: "expected {what}, but found {found}" }
}

fn Parser.skip(edit self, text: Str) {
  if not @eat(text) { fail @expected("`{text}`") }
}

fn Parser.name(edit self) -> Name {
  if @peek().kind is not :name { fail @expected("a name") }
  name = Name { text: @peek().text, place: @peek().place }
  @at += 1
  name
}

fn Parser.names(edit self) -> List<Name> {
  var names: List<Name> = [@name()]
  while @eat(",") { names.push(@name()) }
  names
}

fn Parser.convention(edit self) -> Convention? {
  is_modified = @eat("modified")
  if @eat("following") {
    return if is_modified { :modified_following } else { :following }
  }

  if @eat("preceding") {
    return if is_modified { :modified_preceding } else { :preceding }
  }

  if is_modified { fail @expected("`following` or `preceding`") }
  none
}

// Reads `at 15:00` and any zone, if that comes next.
fn Parser.time(edit self) -> LocalTime? {
  if not @eat("at") { return none }
  :time(time) = @peek().kind else fail @expected("a time, such as `15:00`")
  @at += 1
  LocalTime { time, zone: @zone() }
}

fn Parser.zone(edit self) -> Zone {
  place = @peek().place
  if not @eat("UTC") { return 0 }
  sign = if @eat("+") { 1 } else if @eat("-") { -1 } else { return 0 }
  :time(minutes) = @peek().kind else fail @expected("hours and minutes, as in `UTC+09:00`")
  @at += 1
  Zone.of(sign * minutes)
    else fail Mistake { place, message: "a zone has to be from UTC-12:00 to UTC+14:00" }
}

// Reads what comes after `for`.
fn Parser.loop_head(edit self) -> Loop {
  names = @names()
  @skip("in")
  Loop { names, items: @expression() }
}

// Reads what comes after the name in a `let`.
fn Parser.binding(edit self, take name: Name) -> Binding {
  @skip("=")
  Binding { name, value: @expression() }
}

// What stands inside a contract.
part of parser

fn Parser.block(edit self) -> Block {
  @skip("\{")
  var statements = List<Statement>()
  while not @eat("}") { statements.push(@statement()) }
  statements
}

fn Parser.statement(edit self) -> Statement {
  max_depth 200

  start = @peek().place
  command = @command()
  Statement { command, place: @since(start) }
}

fn Parser.command(edit self) -> Command {
  if @eat("let") { return :bind(@binding(@name())) }
  if @eat("if") { return :branch(@expression(), @block(), @else_block()) }
  if @eat("for") { return :repeat(@loop_head(), @block()) }
  if @eat("stop") { return :stop }
  if @eat("include") { return :include(@name(), @arguments()) }
  if @peek().kind is not :name { fail @expected("a statement or `}`") }

  party = @reference()
  if @eat("pays") { return :pay(@transfer(party)) }
  if not @eat("chooses") { fail @expected("`pays` or `chooses`") }
  @skip("on")
  :choose(party, @expression(), @time(), @options())
}

fn Parser.arguments(edit self) -> List<Expression> {
  if @eat("(") { @items_until(")", @expression()) } else { [] }
}

fn Parser.else_block(edit self) -> Block {
  if not @eat("else") { return [] }
  if @peek().text == "if" { [@statement()] } else { @block() }
}

// Just a name, so that the `(` in `USD (a + b)` doesn't begin a call.
fn Parser.reference(edit self) -> Expression {
  name = @name()
  Expression { form: :name(name.text), place: name.place }
}

fn Parser.transfer(edit self, take payer: Expression) -> Transfer {
  receiver = @reference()
  if @peek().kind is not :name { fail @expected("a currency") }
  currency = @reference()
  amount = @expression()
  @skip("on")
  Transfer { payer, receiver, currency, amount, date: @expression() }
}

fn Parser.options(edit self) -> List<Option> {
  start = @peek().place
  @skip("\{")
  var options = List<Option>(), seen = Set<Text>()
  while not @eat("}") {
    name = @name()
    if not seen.add(name.text) {
      fail Mistake { place: name.place, message: "there's already an option `{name.text}`" }
    }

    options.push(Option { name, body: @block() })
  }

  if options.size < 2 {
    fail Mistake { place: start, message: "a choice needs at least two options" }
  }

  options
}

// Generates statements, templates and contracts.
import ./expressions { Form, Market }
import ./generator { Generator, Parameters, add_name, forms, texts }
import ./timings { Stated, any_choice_time }

pub type Block = List<Statement>

pub type Statement =
  | bind(Text, Form)
  | pay(parties: Text, currency: Market, amount: Form, date: Form)
  | choose(party: Text, date: Form, time: Stated, options: List<Block>)
  | branch(test: Form, arms: List<Block>)
  | repeat(names: List<Text>, items: Form, body: Block)
  | stop
  | include(parameters: List<Text>, arguments: List<Form>, body: Block)

pub type Declaration = bind(Text, Form) | contract(Block)

data Template { name: Text, parameters: Parameters, body: Block }

data Author { made: Generator, templates: List<Template> = [], nested_left: Int = 0 }

// Returns the text of a file, and the model's view of it. The last declaration is a contract.
pub fn any_file(seed: Int) -> (Text, List<Declaration>) {
  var author = Author { made: Generator(seed) }, declarations = List<Declaration>()
  for _ in 0..author.made.rng.below(8) {
    match author.made.rng.below(6) {
      0 => declarations.push(:contract(author.declare("contract", 1)))
      1 | 2 => _ = author.declare("template", 2)
      else => if author.made.declare_let() is some((name, form)) {
        declarations.push(:bind(name, form))
      }
    }
  }

  declarations.push(:contract(author.declare("contract", 5)))
  (author.made.lines.join("\n"), declarations)
}

fn Author.declare(edit self, keyword: Str, most_nested: Int) -> Block {
  @made.locals = []
  @nested_left = most_nested
  name = "{keyword}{@templates.size}"
  parameters = if keyword == "template" {
    @made.parameters()
  } else {
    Parameters { kinds: [], names: [] }
  }

  (text, body) = @block(0)
  @made.lines.push("{keyword} {name}{in_parentheses(parameters.names.join(", "))} {text}")
  @templates.push(Template { name, parameters, body })
  body
}

fn in_parentheses(text: Str) -> Text {
  if text.is_empty() { "" } else { "({text})" }
}

// Nothing may follow such a block.
fn always_stops(block: [Statement]) -> Bool {
  block.any(statement => match statement {
    :stop => true
    :choose(_, _, _, arms) | :branch(_, arms) => arms.all(arm => always_stops(arm))
    :bind(..) | :pay(..) | :repeat(..) | :include(..) => false
  })
}

fn Author.block(edit self, depth: Int) -> (Text, Block) {
  outer = @made.locals.size
  var text = "", block = List<Statement>()
  for _ in 0..@made.rng.below(3) + if depth == 0 { 2 } else { 0 } {
    (line, statement) = @statement(depth)
    text.add("{line}\n")
    block.push(statement)
    if always_stops(block) { break }
  }

  @made.locals.truncate(outer)
  ("\{\n{text}}", block)
}

fn Author.statement(edit self, depth: Int) -> (Text, Statement) {
  (party, other) = if @made.rng.below(2) == 0 { ("Bank", "Client") } else { ("Client", "Bank") }
  match @made.rng.below(12) {
    0..=4 if @nested_left > 0 => @nested(party, depth + 1)
    5 if not @templates.is_empty() => {
      Template { name, parameters, body } = copy @templates[@made.rng.below(@templates.size)]
      arguments = parameters.kinds.map(kind => @made.expression(kind, 1))
      (
        "include {name}{in_parentheses(texts(arguments))}",
        :include(parameters.names, forms(arguments), body),
      )
    }
    6 => {
      kind = @made.any_kind()
      (value, name) = (@made.expression(kind), add_name(edit @made.locals, kind))
      ("let {name} = {value.text}", :bind(name, value.form))
    }
    7..=9 if depth > 0 => ("stop", :stop)
    else => {
      currency = copy @made.currencies[@made.rng.below(@made.currencies.size)]
      (amount, date) = (@made.expression(:amount, @made.rng.below(3)), @made.expression(:date))
      (
        "{party} pays {other} {currency.name} {amount.text} on {date.text}",
        :pay("{party} pays {other}", currency, amount.form, date.form),
      )
    }
  }
}

fn Author.nested(edit self, party: Str, depth: Int) -> (Text, Statement) {
  @nested_left -= 1
  match @made.rng.below(4) {
    0 => {
      date = @made.expression(:date)
      (time_text, time) = any_choice_time(edit @made.rng)
      arms = List.filled_by(2 + @made.rng.below(2), _ => @block(depth))
      options = List.filled_by(arms.size, at => "option{at} {arms[at].0}").join(" ")
      (
        "{party} chooses on {date.text} {time_text} \{ {options} }",
        :choose(party, date.form, time, arms.map(arm => arm.1)),
      )
    }
    1 => {
      outer = @made.locals.size
      (names, items) = @made.loop_head(1)
      var body = @block(depth)
      while body.1.is_empty() or always_stops(body.1) { body = @block(depth) }
      @made.locals.truncate(outer)
      ("for {names.join(", ")} in {items.text} {body.0}", :repeat(names, items.form, body.1))
    }
    else => {
      (test, if_true, if_false) = (@made.expression(:condition, 1), @block(depth), @block(depth))
      ("if {test.text} {if_true.0} else {if_false.0}", :branch(test.form, [if_true.1, if_false.1]))
    }
  }
}

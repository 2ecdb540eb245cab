// Compares the checker with a model, on generated contracts. The model knows no rule for what
// governs a payment. It carries the contract out in every possible way, and sees which tests make a
// difference.
import random { Rng }
import ./books { read_book }
import ./reports { Reporter }
import ./samples { markets }
import ./sources { Source }
import ./verdicts { judge }

// Every date is a day of March 2027, near Easter.
const closed_in_london = [26, 27, 28, 29]
const closed_in_new_york = [26, 27, 28]

fn roll(day: Int, step: Int, closed: [Int]) -> Int {
  var rolled = day
  while closed.has(rolled) { rolled += step }
  rolled
}

// An observation or a decision, in the words of the report.
data Need { subject: Text, day: Int }

data ModelEvent { day: Int, amount_needs: List<Need> }
data ModelTest { arm_count: Int, needs: List<Need> }

// Events and tests are numbered in the order written.
type Step = event(Size) | branch(test: Size, arms: List<List<Step>>) | stop | include(List<Step>)

data Generator {
  rng: Rng,
  events: List<ModelEvent> = [],
  tests: List<ModelTest> = [],
  templates: List<Text> = [],
}

// Each of these methods returns the text of what it makes, and the model's view of it.
fn Generator.date(edit self) -> (Text, Int) {
  day = 24 + @rng.below(8)
  match @rng.below(4) {
    0 => ("2027-03-{day} preceding London", roll(day, -1, closed_in_london))
    1 => ("2027-03-{day} following NewYork & London", roll(day, 1, closed_in_london))
    else => ("2027-03-{day}", day)
  }
}

fn Generator.amount(edit self) -> (Text, List<Need>) {
  (date, day) = @date()
  match @rng.below(8) {
    0 => ("SPX({date})", [Need { subject: "SPX", day }])
    1 => ("FTSE({date})", [Need { subject: "FTSE", day: roll(day, 1, closed_in_london) }])
    2 => {
      (other_date, other_day) = @date()
      (
        "average(SPX([{date}, {other_date}]))",
        [day, other_day].map(each_day => Need { subject: "SPX", day: each_day }),
      )
    }
    3 => {
      (a, b) = (@amount(), @amount())
      ("(if {a.0} > 0 then 1 else {b.0})", a.1 + b.1)
    }
    else => ("1", [])
  }
}

fn Generator.block(edit self, depth: Int) -> (Text, List<Step>) {
  var text = "", steps = List<Step>()
  for _ in 0..@rng.below(3) + if depth == 0 { 2 } else { 0 } {
    (more_text, more_steps) = @statement(depth)
    text.add("{more_text}\n")
    steps.append(more_steps)
    if every_way(@tests).all(picks => carry_out(steps, picks).is_stopped) { break }
  }

  ("\{\n{text}}", steps)
}

fn Generator.statement(edit self, depth: Int) -> (Text, List<Step>) {
  may_nest = depth < 4 and @tests.size < 5
  match @rng.below(8) {
    0 | 1 if may_nest => {
      (amount, needs) = @amount()
      (texts, branch) = @branch(ModelTest { arm_count: 2, needs }, depth)
      ("if {amount} > 0 {texts[0]} else {texts[1]}", [branch])
    }
    2 if may_nest => {
      (date, day) = @date()
      party = "Holder{@tests.size}"
      event = @add_event(ModelEvent { day, amount_needs: [] })
      needs: List<Need> = [Need { subject: "the decision of {party}", day }]
      (texts, branch) = @branch(ModelTest { arm_count: 2 + @rng.below(2), needs }, depth)
      options = List.filled_by(texts.size, at => "option{at} {texts[at]}")
      ("{party} chooses on {date} \{ {options.join(" ")} }", [event, branch])
    }
    3 if may_nest => {
      (text, steps) = @block(depth + 1)
      name = "part{@templates.size}"
      @templates.push("template {name} {text}")
      ("include {name}", [:include(steps)])
    }
    4 | 5 if depth > 0 => ("stop", [:stop])
    else => {
      ((amount, amount_needs), (date, day)) = (@amount(), @date())
      event = @add_event(ModelEvent { day: roll(day, 1, closed_in_new_york), amount_needs })
      ("Bank pays Client USD {amount} on {date}", [event])
    }
  }
}

fn Generator.add_event(edit self, take event: ModelEvent) -> Step {
  @events.push(event)
  :event(@events.size - 1)
}

fn Generator.branch(edit self, test: ModelTest, depth: Int) -> (List<Text>, Step) {
  number = @tests.size
  @tests.push(test)
  arms = List.filled_by(test.arm_count, _ => @block(depth + 1))
  (arms.map(arm => arm.0), :branch(number, arms.map(arm => arm.1)))
}

// Every way to pick an arm for each test.
fn every_way(tests: [ModelTest]) -> List<List<Int>> {
  var ways: List<List<Int>> = [[]]
  for test in tests {
    ways = ways.flat_map(way => List.filled_by(test.arm_count, arm => way + [arm]))
  }

  ways
}

// The events that take place, and the tests that are reached.
data Run { events: List<Size> = [], tests: List<Size> = [], is_stopped: Bool = false }

fn carry_out(steps: [Step], picks: [Int]) -> Run {
  var run = Run {}
  for step in steps {
    inner = match step {
      :event(number) => Run { events: [number] }
      :branch(test, arms) => {
        run.tests.push(test)
        carry_out(arms[picks[test]], picks)
      }
      :stop => Run { is_stopped: true }
      :include(included) => Run { ..carry_out(included, picks), is_stopped: false }
    }

    run.events.extend(inner.events)
    run.tests.extend(inner.tests)
    if inner.is_stopped { return Run { ..run, is_stopped: true } }
  }

  run
}

type Runs = Map<List<Int>, Run>

// An event needs a test's facts if changing that test alone can change whether it takes place.
fn matters(runs: Runs, test: Size, event: Size) -> Bool {
  runs.any((picks, run) => {
    var changed = picks
    changed[test] = 0
    run.events.has(event) != runs[changed].events.has(event)
  })
}

// An option is named if it's the only one that's ever chosen on the way to the event.
fn option_needed(runs: Runs, decision: Size, event: Size) -> Text {
  var chosen = Set<Int>()
  for picks, run in runs {
    if run.events.has(event) and run.tests.has(decision) { chosen.add(picks[decision]) }
  }

  if chosen.keys() is [only] { "to be option{only}" } else { "not to stop" }
}

// Each need of an event, with what the report should say that it's for.
fn model_needs(made: Generator, runs: Runs, event: Size) -> List<(Need, Text)> {
  in_amount = Set.of(made.events[event].amount_needs)
  var needs = List<(Need, Text)>(), in_conditions = Set<Need>()
  for number, test in made.tests {
    if not matters(runs, number, event) { continue }
    if test.needs is [need] and need.subject.starts_with("the decision") {
      needs.push((need, option_needed(runs, number, event)))
    } else {
      in_conditions.extend(test.needs)
    }
  }

  for need in in_amount.difference(in_conditions) { needs.push((need, "for the amount")) }
  for need in in_conditions.difference(in_amount) { needs.push((need, "for a condition")) }
  for need in in_amount.intersection(in_conditions) {
    needs.push((need, "for the amount and a condition"))
  }

  needs
}

fn in_words(need: Need) -> Text { "{need.subject} on 2027-03-{need.day}" }

// The rest of each line of a paragraph that has this prefix.
fn lines_after(paragraph: Str, prefix: Str) -> List<Text> {
  paragraph.lines().filter_map(line => line.trim().strip_prefix(prefix)).map(rest => Text(rest))
}

fn compare_with_model(seed: Int) -> Bool {
  var made = Generator { rng: random.new(seed) }
  (body, steps) = made.block(0)
  runs = Map.of(every_way(made.tests), picks => (picks, carry_out(steps, picks)))
  holders = "party Holder0, Holder1, Holder2, Holder3, Holder4"
  text = [markets, holders, made.templates.join("\n"), "contract c {body}"].join("\n")

  book = read_book([text])
  verdict = judge(book.formulas, book.contracts[0].term)
  sources = [Source { name: "generated", text }]
  reporter = Reporter { sources, formulas: book.formulas }
  expect verdict.findings.size == made.events.size

  var is_sound = true
  for number, event in made.events {
    needs = model_needs(made, runs, number)
    late = needs.map(((need, _)) => need).filter(need => need.day > event.day)
    paragraph = reporter.finding(verdict.findings[number], false)
    expect runs.any((_, run) => run.events.has(number))
    expect paragraph.trim().starts_with("2027-03-{event.day} ")
    expect lines_after(paragraph, "needs ").filter(rest => rest != "nothing").sorted()
      == needs.map(((need, purpose)) => "{in_words(need)}, {purpose}").sorted()
    expect Set.of(lines_after(paragraph, "error: depends on ").map(rest => Text(rest.cut(',').0)))
      == Set.of(late.map(need => in_words(need)))
    if not late.is_empty() { is_sound = false }
  }

  expect verdict.is_accepted() == is_sound
  is_sound
}

test "the report agrees with the model, on accepted and rejected contracts alike" {
  set_time_limit(120s)
  accepted = List.filled_by(1000, seed => compare_with_model(seed)).count(is_sound => is_sound)
  expect 100 < accepted < 900
}

test "the report agrees with the model for any seed" (seed: Int) { _ = compare_with_model(seed) }

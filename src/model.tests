// Compares the checker with a model, on generated contracts. The model knows no rule for what
// governs a payment. It carries the contract out in every possible way, and sees which tests make a
// difference.
import ./books { read_book }
import ./model/dates { Date, Refused }
import ./model/expressions { Names, Need }
import ./model/findings { plain_finding }
import ./model/statements { Block, Declaration, Statement, any_file }
import ./model/timings { When, time_words, without_timings }
import ./reports { Reporter }
import ./sources { Mistake, Source }
import ./verdicts { Finding, Verdict, judge }

data ModelEvent {
  title: Text,
  date: Date,
  deadline: When,
  has_cutoff: Bool = false,
  amount_needs: List<Need>?,
}

data ModelTest { arm_count: Int, needs: List<Need> }

// Events and tests are numbered in the order written.
type Step = event(Size) | branch(test: Size, arms: List<List<Step>>) | stop | include(List<Step>)

// A contract with its loops and templates written out.
data Model { steps: List<Step> = [], events: List<ModelEvent> = [], tests: List<ModelTest> = [] }

fn models_of(declarations: [Declaration]) -> List<Model> {
  var names = Names {}, models = List<Model>()
  for declaration in declarations {
    match declaration {
      :bind(name, form) => names.globals[name] = names.evaluate(form)
      :contract(body) => {
        var model = Model {}
        model.steps = model.write_out(body, names)
        models.push(model)
      }
    }
  }

  models
}

fn Model.write_out(edit self, block: [Statement], take names: Names) -> List<Step> {
  var steps = List<Step>()
  for statement in block {
    match statement {
      :bind(name, form) => names.locals[name] = names.evaluate(form)
      :pay(parties, currency, amount, day) => {
        amount_needs = names.evaluate(amount).all_needs()
        date = names.evaluate(day).as_date().adjusted(currency.rule)
        steps.push(@add_event(ModelEvent {
          title: "{date}  {parties} {currency.name}",
          date,
          deadline: if currency.timing is some(cutoff) {
            cutoff.before(date)
          } else {
            When { date }
          },
          has_cutoff: currency.timing is not none,
          amount_needs,
        }))
      }
      :choose(party, day, time, options) => {
        date = names.evaluate(day).as_date()
        when = time.on(date)
        suffix = time_words(when.time)
        title = "{when.date}  {party} chooses{suffix}\n"
        steps.push(@add_event(ModelEvent { title, date, deadline: when, amount_needs: none }))
        decision = Need { subject: "the decision of {party}", date, suffix, arrival: when }
        steps.push(@add_branch([decision], options, names))
      }
      :branch(test, arms) => steps.push(@add_branch(names.evaluate(test).all_needs(), arms, names))
      :repeat(loop_names, items, body) => for item in names.evaluate(items).items() {
        steps.append(@write_out(body, names.with_item(loop_names, item)))
      }
      :stop => steps.push(:stop)
      :include(parameters, arguments, body) => {
        events_before = @events.size
        included = @write_out(body, names.for_call(parameters, arguments))
        if has_stop(included) and @events.size == events_before {
          fail Refused { words: "a `stop` ends only its own template or contract" }
        }

        steps.push(:include(included))
      }
    }
  }

  steps
}

fn has_stop(steps: [Step]) -> Bool {
  steps.any(step => match step {
    :event(_) => false
    :branch(_, arms) => arms.any(arm => has_stop(arm))
    :stop => true
    :include(included) => has_stop(included)
  })
}

fn Model.add_event(edit self, take event: ModelEvent) -> Step {
  @events.push(event)
  :event(@events.size - 1)
}

fn Model.add_branch(edit self, needs: [Need], arms: [Block], names: Names) -> Step {
  number = @tests.size
  @tests.push(ModelTest { arm_count: arms.size, needs })
  :branch(number, arms.map(arm => @write_out(arm, names)))
}

// Every way to pick an arm for each test.
fn every_way(tests: [ModelTest]) -> List<List<Int>> {
  var ways: List<List<Int>> = [[]]
  for test in tests {
    ways = ways.flat_map(way => List.filled_by(test.arm_count, arm => way + [arm]))
  }

  ways
}

// The events that take place, and the tests that are reached.
data Run { events: List<Size> = [], tests: List<Size> = [], is_stopped: Bool = false }

fn carry_out(steps: [Step], picks: [Int]) -> Run {
  var run = Run {}
  for step in steps {
    inner = match step {
      :event(number) => Run { events: [number] }
      :branch(test, arms) => {
        run.tests.push(test)
        carry_out(arms[picks[test]], picks)
      }
      :stop => Run { is_stopped: true }
      :include(included) => Run { ..carry_out(included, picks), is_stopped: false }
    }

    run.events.extend(inner.events)
    run.tests.extend(inner.tests)
    if inner.is_stopped { return Run { ..run, is_stopped: true } }
  }

  run
}

type Runs = Map<List<Int>, Run>

// An event needs a test's facts if changing that test alone can change whether it takes place.
fn matters(runs: Runs, test: Size, event: Size) -> Bool {
  runs.any((picks, run) => {
    var changed = picks
    changed[test] = 0
    run.events.has(event) != runs[changed].events.has(event)
  })
}

// An option is named if it's the only one that's ever chosen on the way to the event.
fn option_needed(runs: Runs, decision: Size, event: Size) -> Text {
  var chosen = Set<Int>()
  for picks, run in runs {
    if run.events.has(event) and run.tests.has(decision) { chosen.add(picks[decision]) }
  }

  if chosen.keys() is [only] { "to be option{only}" } else { "not to stop" }
}

fn proviso(runs: Runs, decision: Size, event: Size) -> Str {
  is_passed_by = runs.any((_, run) => run.events.has(event) and not run.tests.has(decision))
  if is_passed_by { ", if it's reached" } else { "" }
}

// Each need of an event, with what the report should say that it's for.
fn model_needs(model: Model, runs: Runs, event: Size) -> List<(Need, Text)> {
  in_amount = Set.of(model.events[event].amount_needs else [])
  var needs = List<(Need, Text)>(), in_conditions = Set<Need>()
  for number, test in model.tests {
    if not matters(runs, number, event) { continue }
    if test.needs is [need] and need.is_decision() {
      needs.push((need, option_needed(runs, number, event) + proviso(runs, number, event)))
    } else {
      in_conditions.extend(test.needs)
    }
  }

  for need in in_amount.difference(in_conditions) { needs.push((need, "for the amount")) }
  for need in in_conditions.difference(in_amount) { needs.push((need, "for a condition")) }
  for need in in_amount.intersection(in_conditions) {
    needs.push((need, "for the amount and a condition"))
  }

  needs
}

// The rest of each line of a paragraph that has this prefix.
fn lines_after(paragraph: Str, prefix: Str) -> List<Text> {
  paragraph.lines().filter_map(line => line.trim().strip_prefix(prefix)).map(rest => Text(rest))
}

// Returns whether the event has no late need.
fn compare_event(paragraph: Str, event: ModelEvent, needs: [(Need, Text)]) -> Bool {
  expect paragraph.trim().starts_with(event.title)
  cutoffs: List<Text> = if event.has_cutoff { ["{event.deadline}"] } else { [] }
  expect lines_after(paragraph, "cutoff on ") == cutoffs
  if event.amount_needs is some(amount_needs) {
    last = amount_needs.map(need => need.arrival).max()
    expect lines_after(paragraph, "amount known ")
      == [last.map(when => "on {when}") else "from the start"]
  }

  lines =
    needs.map(((need, purpose)) => (need.shown_date(), "{need.in_words()}, {purpose}")).sorted()
  expected: List<Text> = if lines.is_empty() { ["nothing"] } else { lines.map(line => line.1) }
  expect lines_after(paragraph, "needs ") == expected

  var late = Set<Text>()
  for (need, _) in needs {
    gap = need.arrival.date.number() - event.deadline.date.number()
    if gap > 0 {
      late.add("{need.in_words()}, {gap.with_noun("day", "days")} later")
    } else if need.arrival > event.deadline {
      late.add("{need.in_words()}, later that day")
    } else if need.date > event.date {
      late.add("{need.in_words()}, whose own date, {need.date}, is after {event.date}")
    }
  }

  expect Set.of(lines_after(paragraph, "error: depends on ")) == late

  // A need may have several errors, but each has to say something new.
  errors = paragraph.split_text("    error: ").list()
  expect errors.all(error => errors.count(other => other == error) == 1)
  late.is_empty()
}

fn compare_contract(reporter: Reporter, verdict: Verdict, model: Model) {
  runs = Map.of(every_way(model.tests), picks => (picks, carry_out(model.steps, picks)))
  expect verdict.findings.size == model.events.size

  var is_sound = true
  for number, event in model.events {
    expect runs.any((_, run) => run.events.has(number))
    finding = verdict.findings[number]
    paragraph = reporter.finding(finding, false)
    expect paragraph == reporter.finding(plain_finding(reporter.formulas, finding.event), false)
    if not compare_event(paragraph, event, model_needs(model, runs, number)) { is_sound = false }
  }

  expect verdict.is_accepted() == is_sound
}

// What became of a file, or of its last contract. Loops can give too many ways to try.
type Outcome = accepted | rejected | refused | too_many_ways

fn compare_with_model(seed: Int) -> Outcome {
  (text, declarations) = any_file(seed)
  book = read_book([text]) catch Mistake(mistake) {
    _ = models_of(declarations) catch Refused(refusal) {
      expect mistake.message.contains(refusal.words)
      return :refused
    }

    fail mistake
  }

  models = models_of(declarations)
  expect book.contracts.size == models.size
  sources = [Source { name: "generated", text }]
  reporter = Reporter { sources, formulas: book.formulas }
  var is_accepted = false
  for at, model in models {
    if model.tests.size > 7 { return :too_many_ways }
    verdict = judge(book.formulas, book.contracts[at].term)
    compare_contract(reporter, verdict, model)
    is_accepted = verdict.is_accepted()
  }

  if is_accepted { :accepted } else { :rejected }
}

test "the report agrees with the model, on accepted and rejected contracts alike" {
  set_time_limit(120s)
  outcomes = List.filled_by(3000, seed => compare_with_model(seed))
  counts = Map.of(Outcome.all, kind => (kind, outcomes.count(outcome => outcome == kind)))
  expect counts[:accepted] > 300 and counts[:rejected] > 300 and counts[:refused] > 300
  expect counts[:accepted] + counts[:rejected] > 2000
}

test "the report agrees with the model for any seed" (seed: Int) { _ = compare_with_model(seed) }

fn findings_in(text: Str) -> List<Finding> {
  book = read_book([text])
  book.contracts.flat_map(contract => judge(book.formulas, contract.term).findings)
}

test "no timing ever excuses a late need" {
  set_time_limit(120s)
  var kept = 0, added = 0
  for seed in 0..1000 {
    text = any_file(seed).0
    timed = findings_in(text) catch Mistake(_) { continue }
    plain = findings_in(without_timings(text))
    expect plain.map(finding => finding.event.action.date)
      == timed.map(finding => finding.event.action.date)
    for at, finding in plain {
      expect finding.late.all(found => timed[at].late.has(found))
      kept += finding.late.size
      added += timed[at].late.size - finding.late.size
    }
  }

  expect kept > 300 and added > 300
}

// foresight [--brief] [--expressions] FILE...
//
// Checks that no payment or choice in the files' contracts depends on something later.
import cli
import error
import io
import printf
import ./books { Book, read_book }
import ./reports { Reporter }
import ./sources { Mistake, Source }
import ./verdicts { has_no_late_need, judge }

// Checks that no payment or choice depends on a later observation or decision.
data Options {
  files: Files,       // calendars and contracts, read in order; - is standard input
  brief: Bool,        // print only the verdicts and the backward dependencies
  expressions: Bool,  // first print the date on which each expression becomes known
}

type Files = List<cli.FileOrDash> where it.size > 0

Options is cli.Cli {
  files as "FILE", brief as "-b --brief", expressions as "-e --expressions"
}

table Outcome | exit_code: u8 {
  accepted    | 0
  rejected    | 1
  bad_input   | 2
  output_lost | 3
}

fn read_source(file: cli.FileOrDash) -> Source {
  text = if file.path() is some(path) {
    io.read_text(path)
  } else {
    io.read_stdin().into_text() else fail error.other("standard input isn't UTF-8")
  }

  Source { name: printf.replace_control_chars(file.text()), text }
}

fn print_expressions(book: Book, reporter: Reporter, add: fn([u8]) fails io.Error) {
  shared_heading = "expressions outside any contract"
  var printed: Size = 0
  for contract in book.contracts {
    add(reporter.expressions(shared_heading, printed, contract.first_formula))
    add(
      reporter.expressions(
        "expressions of {contract.name}",
        contract.first_formula,
        contract.end_formula,
      )
    )
    printed = contract.end_formula
  }

  add(reporter.expressions(shared_heading, printed, book.formulas.nodes.size))
}

// Returns how many contracts were rejected.
fn print_report(
  book: Book,
  sources: [Source],
  options: Options,
  add: fn([u8]) fails io.Error,
) -> Int {
  claim if succeeds {
    (result == 0)
      == every contract in book.contracts { has_no_late_need(book.formulas, contract.term) }
  }

  reporter = Reporter { sources, formulas: book.formulas }
  if options.expressions { print_expressions(book, reporter, add) }
  var rejected = 0
  for at, contract in book.contracts {
    // Nothing has been rejected just if no contract so far has a late need.
    invariant rejected >= 0
      and (rejected == 0)
        == every done in book.contracts[..at] { has_no_late_need(book.formulas, done.term) }

    verdict = judge(book.formulas, contract.term)
    is_accepted = verdict.is_accepted()
    if not is_accepted { rejected += 1 }
    add("contract {contract.name}: {if is_accepted { "accepted" } else { "REJECTED" }}\n")
    for finding in verdict.findings {
      if options.brief and finding.late.is_empty() { continue }
      add(reporter.finding(finding, options.brief))
    }

    if not (options.brief and is_accepted) { add("\n") }
  }

  add("{book.contracts.size - rejected} accepted, {rejected} rejected\n")
  rejected
}

fn complain(outcome: Outcome, message: Str) -> Outcome {
  io.print_error(message)
  outcome
}

fn run(options: Options) -> Outcome {
  // A script can rely on the outcome: it's about every contract, and there's at least one.
  claim if result is :accepted | :rejected {
    any read_book(_) returned book {
      book.contracts.size > 0
        and (result is :accepted)
          == every contract in book.contracts { has_no_late_need(book.formulas, contract.term) }
    }
  }

  // The book is read from as many texts as there are files.
  claim before read_book(texts) { texts.size == options.files.size }

  claim if result is :bad_input {
    every read_book(_) returned book { book.contracts.is_empty() }
  }

  sources = options.files.map(file => read_source(file)) catch e {
    return complain(:bad_input, "foresight: {e}")
  }

  book = read_book(sources.map(source => source.text[..])) catch Mistake(e) {
    return complain(:bad_input, e.describe(sources))
  }

  // Otherwise a script that forgot a file would pass.
  if book.contracts.is_empty() {
    return complain(:bad_input, "foresight: there's no contract to check")
  }

  var rejected = 0
  io.with_stdout(add => rejected = print_report(book, sources, options, add)) catch e {
    return complain(:output_lost, "foresight: the report is incomplete: {e}")
  }

  if rejected == 0 { :accepted } else { :rejected }
}

fn main() -> u8 {
  options = cli.read<Options>("foresight") catch e { return cli.report(e) }
  run(options).exit_code
}

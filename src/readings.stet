// What declarations mean. Like meanings.stet, none of this runs.
import ./contexts { Context, Named }
import ./evaluator { most_open_calls }
import ./meanings { Meaning }
import ./parser { parse }
import ./plans { Plan, block_plans }
import ./syntax { Adjustment, Declaration, Name, Template, TimingClause }
import ./timings { Timing }
import ./values { Declared, Market, Rule }

pub spec data PlannedContract { name: Text, plan: Plan }

// All that the declarations so far have said.
pub spec data Reading { globals: List<Named> = [], contracts: List<PlannedContract> = [] }

pub spec fn reading_of(files: [Str]) -> Reading {
  last = files.last() else return Reading {}
  reading_of(files[..files.size - 1]).after_all(parse(last, files.size - 1) catch _ { [] })
}

pub spec fn Reading.after_all(self, declarations: [Declaration]) -> Reading {
  last = declarations.last() else return self
  @after_all(declarations[..declarations.size - 1]).after(last)
}

pub spec fn Reading.after(self, declaration: Declaration) -> Reading {
  globals = @globals + @declared(declaration)
  :contract(name, body) = declaration else return Reading { ..self, globals }
  plan: Plan = :sequence(block_plans(@context(), body))
  Reading { globals, contracts: @contracts + [PlannedContract { name: name.text, plan }] }
}

// Where the next declaration is written.
pub spec fn Reading.context(self) -> Context {
  Context {
    globals: @globals,
    locals: [],
    earlier_names: @globals.size,
    calls_left: most_open_calls,
  }
}

pub spec fn Reading.declared(self, declaration: Declaration) -> List<Named> {
  earlier_names = Size.of(@globals.size) else return []
  match declaration {
    :calendar(name, calendar) => [named(name, :fixed(:calendar(Frozen.of(calendar))))]
    :parties(names) => names.map(name => named(name, :fixed(:party(name.text))))
    :currencies(names, adjustment, cutoff) => names.map(
      name => named(name, :fixed(:currency(Market {
        name: name.text,
        rule: @rule(adjustment),
        timing: @timing(cutoff),
      })))
    )
    :observables(names, adjustment, published) => names.map(
      name => named(name, :fixed(:observable(Market {
        name: name.text,
        rule: @rule(adjustment),
        timing: @timing(published),
      })))
    )
    :bind(binding) => [named(binding.name, @context().meaning(binding.value))]
    :function(name, function) => [
      named(name, :fixed(:function(Declared { definition: Frozen.of(function), earlier_names }))),
    ]
    :template(name, template) => [
      named(name, :fixed(:template(Declared { definition: Frozen.of(template), earlier_names }))),
    ]
    :contract(name, body) => {
      definition = Frozen.of(Template { parameters: [], body })
      [named(name, :fixed(:template(Declared { definition, earlier_names })))]
    }
  }
}

spec fn named(name: Name, meaning: Meaning) -> Named { Named { name: name.text, meaning } }

pub spec fn Reading.rule(self, adjustment: Adjustment?) -> Rule? {
  written = adjustment else return none
  :fixed(:calendar(calendar)) = @context().meaning(written.calendar) else return none
  Rule { convention: written.convention, calendar }
}

pub spec fn Reading.timing(self, clause: TimingClause?) -> Frozen<Timing>? {
  written = clause else return none
  expression = written.length else return Frozen.of(Timing { time: written.time })
  :fixed(:tenor(length)) = @context().meaning(expression) else return none
  Frozen.of(Timing { length, time: written.time })
}

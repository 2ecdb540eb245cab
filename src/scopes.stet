// The names that are in scope. A local name may hide a global one, and that's all the hiding there
// is.
import ./contexts { Named, meaning_in, paired }
import ./formulas { Formulas }
import ./sources { Mistake }
import ./syntax { Name }
import ./values { Operand, Value, meanings_of }

// The map has the names in the order that they were defined.
pub type Scope { values: Map<Text, Value> }

pub spec fn Scope.entries(self) -> List<MapEntry<Text, Value>> { @values.entry_list() }

pub spec fn Scope.meanings(self, all: Formulas) -> List<Named> {
  @entries().map(entry => Named { name: entry.key, meaning: entry.value.meaning(all) })
}

// Whether these are the earlier names, and perhaps more.
pub spec fn Scope.extends(self, earlier: Scope) -> Bool {
  earlier.size() <= @size() and identical(@entries()[..earlier.size()], earlier.entries())
}

pub fn Scope.new() -> Scope {
  claim result.entries().is_empty()

  Scope { values: Map() }
}

pub fn Scope.get(self, name: Str) -> Value? {
  claim every all: Formulas {
    identical(
      meaning_in(@meanings(all), name),
      if result is some(value) { some(value.meaning(all)) } else { none },
    )
  }

  @values.get(name)
}

pub fn Scope.has_among_first(self, count: Size, name: Str) -> Bool {
  claim result == any at, entry in @entries() { at < count and entry.key == name }

  @values.position(name) is some(position) and position < count
}

pub fn Scope.define(edit self, name: Name, take value: Value) {
  claim if succeeds {
    identical(@entries(), (old self).entries() + [MapEntry { key: name.text, value }])
  }

  if @values.has(name.text) {
    fail Mistake { place: name.place, message: "`{name.text}` is already defined" }
  }

  @values[name.text] = value
}

pub fn Scope.define_each(edit self, names: [Name], operands: [Operand]) {
  claim if succeeds { @extends(old self) }
  claim every all: Formulas {
    if succeeds {
      identical(
        @meanings(all),
        (old self).meanings(all) + paired(names, meanings_of(operands, all)),
      )
    }
  }

  for at, name in names {
    invariant every all: Formulas {
      identical(
        @meanings(all),
        (old self).meanings(all) + paired(names, meanings_of(operands, all))[..at],
      )
    }

    @define(name, operands[at].value)
  }
}

pub fn Scope.size(self) -> Size { @values.size }

// Forgets the names that were defined since the scope had this size.
pub fn Scope.shrink_to(edit self, size: Size) {
  claim identical(@entries(), (old self).entries().first_items(size))

  while @values.size > size { @values.swap_remove(@values.key_at(@values.size - 1)) }
}

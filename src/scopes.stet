// The names that are in scope. A local name may hide a global one, and that's all the hiding there
// is.
import ./sources { Mistake }
import ./syntax { Name }
import ./values { Value }

// The map has the names in the order that they were defined.
pub type Scope { values: Map<Text, Value> }

pub fn Scope.new() -> Scope { Scope { values: Map() } }

pub fn Scope.get(self, name: Str) -> Value? { @values.get(name) }

pub fn Scope.has_among_first(self, count: Size, name: Str) -> Bool {
  @values.position(name) is some(position) and position < count
}

pub fn Scope.define(edit self, name: Name, take value: Value) {
  if @values.has(name.text) {
    fail Mistake { place: name.place, message: "`{name.text}` is already defined" }
  }

  @values[name.text] = value
}

pub fn Scope.size(self) -> Size { @values.size }

// Forgets the names that were defined since the scope had this size.
pub fn Scope.shrink_to(edit self, size: Size) {
  while @values.size > size { @values.swap_remove(@values.key_at(@values.size - 1)) }
}

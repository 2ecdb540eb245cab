// The names that are in scope. A local name may hide a global one, and that's all the hiding there
// is.
import ./sources { Mistake }
import ./syntax { Name }
import ./values { Value }

pub type Scope { values: Map<Text, Value>, order: List<Text> }

pub fn Scope.new() -> Scope { Scope { values: Map(), order: [] } }

pub fn Scope.get(self, name: Str) -> Value? { @values.get(name) }

pub fn Scope.define(edit self, name: Name, take value: Value) {
  if @values.has(name.text) {
    fail Mistake { place: name.place, message: "`{name.text}` is already defined" }
  }

  @values[name.text] = value
  @order.push(name.text)
}

pub fn Scope.size(self) -> Size { @order.size }

// Forgets the names that were defined since the scope had this size.
pub fn Scope.shrink_to(edit self, size: Size) {
  for name in @order.split_off(size) { _ = @values.swap_remove(name) }
}

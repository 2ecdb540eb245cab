import ./samples { compute, observe }

test "a constant is known from the start" {
  var formulas = Formulas()
  constant = compute(edit formulas, [])
  sum = compute(edit formulas, [constant, constant])
  expect formulas.nodes[sum].known is none
  expect formulas.facts_behind([sum]).is_empty()
}

test "an average is known on the last of its days, in whatever order they come" (days: List<Day>) {
  var formulas = Formulas()
  fixings = days.map(day => observe(edit formulas, day))
  average = compute(edit formulas, fixings)
  expect formulas.nodes[average].known
    == days.max().map(day => Stamp { day, instant: Instant { day } })
  expect formulas.facts_behind([average]).sorted() == fixings
}

test "a formula that's shared is visited once" {
  var formulas = Formulas()
  _ = observe(edit formulas, 9)
  price = observe(edit formulas, 5)
  var doubled = price
  for _ in 0..200 { doubled = compute(edit formulas, [doubled, doubled]) }
  expect formulas.nodes[doubled].known == Stamp { day: 5, instant: Instant { day: 5 } }
  expect formulas.facts_behind([doubled, price, doubled]) == [price]
}

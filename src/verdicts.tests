import ./instants { Instant }
import ./samples { compute, observe, pay }

const nothing: Term = :sequence([])

test "a payment may fall on the day of its observation, but not before" {
  var formulas = Formulas()
  price = observe(edit formulas, 10)
  amount = compute(edit formulas, [price, observe(edit formulas, 3)])
  expect judge(formulas, pay(amount, each(10, 11))).is_accepted()

  early = judge(formulas, pay(amount, 9))
  expect not early.is_accepted()
  expect early.findings[0].late == [Dependency { fact: price, source: amount }]
}

test "a fixed amount can't be paid under a later condition, on either side of it" {
  var formulas = Formulas()
  price = observe(edit formulas, 10)
  condition = compute(edit formulas, [price])
  payment = pay(compute(edit formulas, []), 9)
  term: Term = each(
    :branch(condition, [payment, nothing]),
    :branch(condition, [nothing, payment]),
    :sequence([:branch(condition, [:stop, nothing]), payment]),
  )

  finding = judge(formulas, term).findings[0]
  expect finding.late == [Dependency { fact: price, source: condition }]
  expect needs(formulas, finding.event) == Needs { for_amount: [], for_guards: [price] }
}

test "a later observation that a payment doesn't use is no obstacle" {
  var formulas = Formulas()
  price = observe(edit formulas, 10)
  term: Term =
    :sequence([:branch(price, [pay(price, 10), nothing]), pay(compute(edit formulas, []), 1)])
  expect judge(formulas, term).is_accepted()
  expect judge(formulas, nothing).is_accepted()
}

test "a need with a later date is late, even if it arrives in time and before the others" {
  var formulas = Formulas()
  early = observe(edit formulas, 10, Instant { day: 9, time: 23 * 60 })
  other = observe(edit formulas, 9)
  amount = compute(edit formulas, each([early, other], [other, early]))
  expect judge(formulas, pay(amount, 10)).is_accepted()
  expect judge(formulas, pay(amount, 9)).findings[0].late
    == [Dependency { fact: early, source: amount }]
}

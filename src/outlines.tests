import ./samples { pay }

const nothing: Term = :sequence([])

// The guards of each event from the outermost in, as a test's number and its arm.
fn guards_in(terms: [Term]) -> List<Text> {
  outline_of(:sequence(terms)).events
    .map(event => event.guards.list().reversed().map(guard => shown(guard)).join(" "))
}

fn shown(guard: Guard) -> Text {
  if guard.arm is some(arm) { "{guard.test}:{arm}" } else { "{guard.test}" }
}

test "an action is under the branches around it, and no others" {
  inner: Term = :branch(2, [nothing, pay(0, 0)])
  expect guards_in([:branch(1, [inner, pay(0, 0)]), pay(0, 0)]) == ["1:0 2:1", "1:1", ""]
}

test "an action is under whatever decides an earlier stop" {
  exit: Term = :branch(1, [:stop, nothing])
  expect guards_in([pay(0, 0), exit, pay(0, 0)]) == ["", "1:1"]
  expect guards_in([:branch(2, [exit, pay(0, 0)]), pay(0, 0)]) == ["2:1", "2 1:1"]
}

test "a test whose arms all stop has no say in what follows" {
  settle: Term = :branch(2, [:stop, :stop])
  expect guards_in([:branch(1, [settle, nothing]), pay(0, 0)]) == ["1:1"]
}

test "a stop ends only the contract that it's in" {
  inner: Term = :sequence([:branch(1, [:stop, nothing]), pay(0, 0)])
  expect guards_in([:included(inner), pay(0, 0)]) == ["1:1", ""]
}

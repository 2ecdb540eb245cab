import ./samples { london, on }

fn adjusted(date: Str, convention: Convention) -> Text {
  "{date_of(london().adjust(on(date), convention))}"
}

test "weekdays and months are those of the Gregorian calendar" {
  expect weekday_of(on("2027-01-07")) == :thursday
  expect weekday_of(on("1969-12-28")) == :sunday
  expect month_start(on("2028-02-29")) == on("2028-02-01")
  expect month_end(on("2028-02-01")) == on("2028-02-29")
  expect month_end(on("2100-02-10")) == on("2100-02-28")
  expect month_end(on("9999-12-31")) == on("9999-12-31")
}

test "a date moves over a whole run of holidays and weekends" {
  expect adjusted("2027-03-26", each(:following, :modified_following)) == "2027-03-30"
  expect adjusted("2027-03-29", each(:preceding, :modified_preceding)) == "2027-03-25"
  expect adjusted("2027-03-25", each(Convention.all)) == "2027-03-25"
}

test "a modified convention stays in the month" {
  expect adjusted("2027-05-29", :following) == "2027-06-01"
  expect adjusted("2027-05-29", :modified_following) == "2027-05-28"
  expect adjusted("2027-05-03", :preceding) == "2027-04-30"
  expect adjusted("2027-05-03", :modified_preceding) == "2027-05-04"
}

test "a calendar doesn't guess about days that it doesn't cover" {
  expect adjusted("2028-06-01", each(Convention.all)) fails Uncovered { .. }
  expect adjusted("2027-12-31", :following) fails Uncovered { .. }
  expect adjusted("2027-01-01", :preceding) fails Uncovered { .. }
  expect adjusted("2027-12-31", :modified_following) == "2027-12-30"
  expect adjusted("2027-01-01", :modified_preceding) == "2027-01-04"
}

test "a calendar that never opens has nothing to adjust to" {
  closed = Calendar { ..london(), weekend: Set.of(Weekday.all) }
  expect closed.adjust(on("2027-06-15"), each(Convention.all)) fails Uncovered { .. }
}

test "a joint calendar is closed when either one is" {
  riyadh = Calendar { ..london(), weekend: Set.of([:friday, :saturday]), holidays: Set() }
  expect london().join(riyadh).adjust(on("2027-05-28"), :following) == on("2027-06-01")
}

test "a contract's date remembers only the adjustments that moved it" {
  moved = ContractDate { day: on("2027-03-26") }.adjusted(:following, london())
  expect moved.day == on("2027-03-30")
  expect moved.moves
    == [Move { from: on("2027-03-26"), convention: :following, calendar: "London" }]
  expect moved.adjusted(:preceding, london()) == moved
}

test "a joint calendar names each member once" {
  both = london().join(Calendar { ..london(), name: "Leeds" })
  expect both.join(both).name == "London & Leeds"
}

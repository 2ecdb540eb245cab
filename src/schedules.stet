// Lengths of time, such as 3 months or 2 business days, and the schedules that repeat them.
import ./calendars { Calendar, Day, date_of }

// Even in days, a larger count would lead from any date to one outside the years 0 to 9999.
pub type Count = Int where 0 <= it <= 3_652_424

pub type Unit = days | weeks | months | years | business_days(Frozen<Calendar>)
pub data Tenor { count: Count, unit: Unit }

// The date would be outside the years 0 to 9999.
pub data OutOfRange {}

// Steps over `count` business days, backward if that's negative. No steps at all lead to the
// following business day.
fn add_business_days(day: Day, count: Int, calendar: Calendar) -> Day {
  claim if succeeds { calendar.is_open(result) }

  if count == 0 { return calendar.adjust(day, :following) }
  var found: Int = day, left = count.abs()
  loop {
    found += count.sign()
    if calendar.is_business_day(found) {
      left -= 1
      if left == 0 { return found }
    }
  }
}

// A month that's too short for the day gives its last day.
fn add_months(day: Day, count: Int) -> Day {
  (date_of(day).plus_months(count) else fail OutOfRange {}).day_number()
}

fn add_days(day: Day, count: Int) -> Day { Day.of(day + count) else fail OutOfRange {} }

// The day that's `times` of this tenor after `day`, or before it if that's negative.
pub fn Tenor.shift(self, day: Day, times: Int) -> Day {
  count = @count * times
  match @unit {
    :days => add_days(day, count)
    :weeks => add_days(day, 7 * count)
    :months => add_months(day, count)
    :years => add_months(day, 12 * count)
    :business_days(calendar) => add_business_days(day, count, calendar)
  }
}

// The dates from `start` to `end` that are a step apart.
pub fn schedule(step: Tenor, start: Day, end: Day) -> List<Day> {
  require step.count > 0 and start <= end

  if step.unit is :business_days(calendar) {
    every_business_day(step.count, calendar, start, end)
  } else {
    every_period(step, start, end)
  }
}

// Each date is counted from `start`, so that a short month doesn't pull the later ones back. The
// last is always `end`, even if that makes the last period short.
fn every_period(step: Tenor, start: Day, end: Day) -> List<Day> {
  var days = List<Day>()
  loop {
    day = step.shift(start, days.size) catch OutOfRange {} { break }
    if day >= end { break }
    days.push(day)
  }

  days + [end]
}

// The first business day in the range, and every `count`th after it. There may be none.
fn every_business_day(count: Count, calendar: Calendar, start: Day, end: Day) -> List<Day> {
  var days = List<Day>(), seen = 0
  for day in start..=end {
    if not calendar.is_business_day(day) { continue }
    if seen % count == 0 { days.push(day) }
    seen += 1
  }

  days
}

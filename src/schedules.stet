// Lengths of time, such as 3 months or 2 business days, and the schedules that repeat them.
import time
import ./calendars { Calendar, Day, date_of, month_of }

// Even in days, a larger count would lead from any date to one outside the years 0 to 9999.
pub type Count = Int where 0 <= it <= 3_652_424

pub type Unit = days | weeks | months | years | business_days(Frozen<Calendar>)
pub data Tenor { count: Count, unit: Unit }

// The date would be outside the years 0 to 9999.
pub data OutOfRange {}

// The business days from `from` to `to`, in order.
spec fn open_days(calendar: Calendar, from: Int, to: Int) -> List<Day> {
  claim every day: Day {
    result.has(day) == (from <= day <= to and calendar.is_open(day))
  }

  decreases to - from + 1

  if to < from { return [] }
  earlier = open_days(calendar, from, to - 1)
  if Day.of(to) is some(day) and calendar.is_open(day) { earlier + [day] } else { earlier }
}

// The `count`th business day after `day`, or before it, if the calendar covers the whole way there.
spec fn business_days_later(day: Day, count: Int, calendar: Calendar) -> Day? {
  if not calendar.covers(day + count.sign()) { return none }
  if count == 0 { return open_days(calendar, day, calendar.last).get(0) }
  if count > 0 {
    return open_days(calendar, day + 1, calendar.last).get(count - 1)
  }

  earlier = open_days(calendar, calendar.first, day - 1)
  earlier.get(earlier.size + count)
}

// The same day of another month, or its last day if it's too short.
spec fn months_later(day: Day, count: Int) -> Day? {
  months = month_of(day) + count - 1
  if not 0 <= months < 12 * 10_000 { return none }
  (year, month) = (months / 12, months % 12 + 1)
  day_of_month = min(time.date_of_epoch_day(day).day, time.month_length(year, month))
  Day.of(time.epoch_day(time.Date { year, month, day: day_of_month }))
}

// Where a shift leads, or none if that's beyond its calendar or the range of dates.
pub spec fn Tenor.shifted_day(self, day: Day, times: Int) -> Day? {
  count = @count * times
  match @unit {
    :days => Day.of(day + count)
    :weeks => Day.of(day + 7 * count)
    :months => months_later(day, count)
    :years => months_later(day, 12 * count)
    :business_days(calendar) => business_days_later(day, count, calendar)
  }
}

// The dates of `every step from start to end`.
pub spec fn scheduled_days(step: Tenor, start: Day, end: Day) -> List<Day> {
  if step.unit is :business_days(calendar) {
    open_days(calendar, start, end)
      .filter(day => open_days(calendar, start, day - 1).size % max(step.count, 1) == 0)
  } else {
    periods_after(0, step, start, end)
  }
}

// What's left of a schedule after its first `done` dates. It has at most one for each day.
spec fn periods_after(done: Int, step: Tenor, start: Day, end: Day) -> List<Day> {
  decreases end - start - done

  if done < end - start and step.shifted_day(start, done) is some(day) and day < end {
    [day] + periods_after(done + 1, step, start, end)
  } else {
    [end]
  }
}

// Steps over `count` business days, backward if that's negative. No steps at all lead to the
// following business day.
fn add_business_days(day: Day, count: Int, calendar: Calendar) -> Day {
  claim if succeeds { calendar.is_open(result) }
  claim business_days_later(day, count, calendar) == if succeeds { some(result) } else { none }

  spec next = calendar.adjusted_day(day, :following)
  prove open_days(calendar, day, next - 1).first() is none
  proof if calendar.covers(day) { open_days_split(calendar, day, next, calendar.last) }
  if count == 0 { return calendar.adjust(day, :following) }
  var found: Int = day, left = count.abs()
  loop {
    invariant left > 0
      and (found == day or (calendar.covers(found) and calendar.covers(day + count.sign())))
    invariant if count > 0 {
      found >= day and left == count - open_days(calendar, day + 1, found).size
    } else {
      found <= day and left == -count - open_days(calendar, found, day - 1).size
    }

    found += count.sign()
    proof {
      open_days_split(calendar, day + 1, found, calendar.last)
      open_days_split(calendar, calendar.first, found, day - 1)
      open_days_split(calendar, found, found, day - 1)
    }

    if calendar.is_business_day(found) {
      left -= 1
      if left == 0 { return found }
    }
  }
}

// A month that's too short for the day gives its last day.
fn add_months(day: Day, count: Int) -> Day {
  claim months_later(day, count) == if succeeds { some(result) } else { none }

  (date_of(day).plus_months(count) else fail OutOfRange {}).day_number()
}

fn add_days(day: Day, count: Int) -> Day { Day.of(day + count) else fail OutOfRange {} }

// The day that's `times` of this tenor after `day`, or before it if that's negative.
pub fn Tenor.shift(self, day: Day, times: Int) -> Day {
  claim @shifted_day(day, times) == if succeeds { some(result) } else { none }

  count = @count * times
  match @unit {
    :days => add_days(day, count)
    :weeks => add_days(day, 7 * count)
    :months => add_months(day, count)
    :years => add_months(day, 12 * count)
    :business_days(calendar) => add_business_days(day, count, calendar)
  }
}

// The dates from `start` to `end` that are a step apart.
pub fn schedule(step: Tenor, start: Day, end: Day) -> List<Day> {
  require step.count > 0 and start <= end

  claim if succeeds { result == scheduled_days(step, start, end) }
  claim fails
    == (step.unit is :business_days(calendar)
      and not (calendar.covers(start) and calendar.covers(end)))

  // No date is outside the range, repeated or out of order.
  claim if succeeds { rises_within(result, start, end) }

  // Unless it counts business days, it has both ends.
  claim if succeeds and step.unit is not :business_days(_) {
    result.first() == start and result.last() == end
  }

  if step.unit is :business_days(calendar) {
    every_business_day(step.count, calendar, start, end)
  } else {
    every_period(step, start, end)
  }
}

spec fn rises_within(days: [Day], start: Int, end: Int) -> Bool {
  every at, day in days { start <= day <= end and (at == 0 or days[at - 1] < day) }
}

// Each date is counted from `start`, so that a short month doesn't pull the later ones back. The
// last is always `end`, even if that makes the last period short.
fn every_period(step: Tenor, start: Day, end: Day) -> List<Day> {
  proved require step.count > 0 and step.unit is not :business_days(_) and start <= end
  claim succeeds and result == periods_after(0, step, start, end)
  claim succeeds
    and rises_within(result, start, end)
    and result.first() == start
    and result.last() == end

  var days = List<Day>()
  loop {
    invariant days + periods_after(days.size, step, start, end)
      == periods_after(0, step, start, end)
    invariant rises_within(days, start, end - 1) and (days.first() else start) == start
    invariant if step.shifted_day(start, days.size) is some(next) {
      next >= start + days.size and next > (days.last() else start - 1)
    }

    proof shifts_rise(step, start, days.size)
    day = step.shift(start, days.size) catch OutOfRange {} { break }
    if day >= end { break }
    days.push(day)
  }

  days + [end]
}

// The first business day in the range, and every `count`th after it. There may be none.
fn every_business_day(count: Count, calendar: Calendar, start: Day, end: Day) -> List<Day> {
  proved require count > 0 and start <= end
  claim fails == not (calendar.covers(start) and calendar.covers(end))
  claim if succeeds {
    result == open_days(calendar, start, end)
      .filter(day => open_days(calendar, start, day - 1).size % max(count, 1) == 0)
  }

  claim if succeeds { rises_within(result, start, end) }

  var days = List<Day>(), seen = 0
  for day in start..=end {
    invariant seen == open_days(calendar, start, day - 1).size
    invariant day == start or calendar.covers(start)

    if not calendar.is_business_day(day) { continue }
    if seen % count == 0 { days.push(day) }
    seen += 1
  }

  days
}

proof fn open_days_split(calendar: Calendar, from: Int, middle: Int, to: Int) {
  decreases to - middle

  claim if from <= middle <= to {
    open_days(calendar, from, to)
      == open_days(calendar, from, middle - 1)
        + open_days(calendar, middle, middle)
        + open_days(calendar, middle + 1, to)
  }

  if middle < to { open_days_split(calendar, from, middle, to - 1) }
}

// Each step of a schedule leads to a later day, unless it leaves the range of dates.
proof fn shifts_rise(step: Tenor, start: Day, times: Int) {
  require step.count > 0, step.unit is not :business_days(_), times >= 0

  claim if step.shifted_day(start, times + 1) is some(next) {
    step.shifted_day(start, times) is some(day) and day < next
  }
}

// Business day calendars, and the conventions that move a date onto a business day.
import time

// Dates are day numbers everywhere but in the input and the output.
pub type Day = time.DayNumber

pub fn date_of(day: Day) -> time.Date { time.Date.from_day_number(day) }

pub type Weekday = monday | tuesday | wednesday | thursday | friday | saturday | sunday

fn weekday_of(day: Day) -> Weekday {
  // Day 0 was a Thursday.
  claim Int(result) == (Int(Weekday.thursday) + day).floor_mod(7)

  Weekday.all[date_of(day).weekday() - 1]
}

// A calendar speaks only for the days from `first` to `last`, since its holidays end somewhere.
pub data Calendar { name: Text, first: Day, last: Day, weekend: Set<Weekday>, holidays: Set<Day> }

// The answer depends on a day that this calendar doesn't cover.
pub data Uncovered { calendar: Text, day: Int }

pub type Convention = following | preceding | modified_following | modified_preceding

pub fn Calendar.covers(self, day: Int) -> Bool { @first <= day <= @last }

// Whether this is known to be a business day.
pub fn Calendar.is_open(self, day: Int) -> Bool {
  @covers(day) and not @weekend.has(weekday_of(day)) and not @holidays.has(day)
}

// Whether every day from `from` to `to` is known to be a weekend or a holiday.
spec fn Calendar.is_closed(self, from: Int, to: Int) -> Bool {
  every day in from..=to { @covers(day) and not @is_open(day) }
}

// The calendar whose business days are those of both.
pub fn Calendar.join(self, other: Calendar) -> Calendar {
  claim every day: Int { result.covers(day) == (@covers(day) and other.covers(day)) }
  claim every day: Int {
    result.is_open(day) == (@is_open(day) and other.is_open(day))
  }

  members = Set.of("{@name} & {other.name}".split_text(" & ").map(member => Text(member)))
  Calendar {
    name: members.keys().join(" & "),
    first: max(@first, other.first),
    last: min(@last, other.last),
    weekend: @weekend.union(other.weekend),
    holidays: @holidays.union(other.holidays),
  }
}

// Like `is_open`, but it refuses to guess about a day that isn't covered.
pub fn Calendar.is_business_day(self, day: Int) -> Bool {
  claim fails == not @covers(day)
  claim if succeeds { result == @is_open(day) }

  if not @covers(day) { fail Uncovered { calendar: @name, day } }
  @is_open(day)
}

spec fn Calendar.is_following(self, day: Int, adjusted: Int) -> Bool {
  day <= adjusted and @is_open(adjusted) and @is_closed(day, adjusted - 1)
}

spec fn Calendar.is_preceding(self, day: Int, adjusted: Int) -> Bool {
  adjusted <= day and @is_open(adjusted) and @is_closed(adjusted + 1, day)
}

// The first day from this one on that's a business day, or else isn't covered.
spec fn Calendar.roll_forward(self, day: Int) -> Int {
  claim day <= result and @is_closed(day, result - 1) and (@is_open(result) or not @covers(result))
  claim result == day or result <= @last + 1
  decreases max(@last + 1 - day, 0)

  if @covers(day) and not @is_open(day) { @roll_forward(day + 1) } else { day }
}

spec fn Calendar.roll_back(self, day: Int) -> Int {
  claim result <= day and @is_closed(result + 1, day) and (@is_open(result) or not @covers(result))
  claim result == day or result >= @first - 1
  decreases max(day + 1 - @first, 0)

  if @covers(day) and not @is_open(day) { @roll_back(day - 1) } else { day }
}

fn Calendar.following(self, day: Day) -> Day {
  claim if succeeds { @is_following(day, result) }
  claim if fails {
    every other: Day { not @is_following(day, other) }
  }

  var found: Int = day
  while not @is_business_day(found) { found += 1 }

  found
}

fn Calendar.preceding(self, day: Day) -> Day {
  claim if succeeds { @is_preceding(day, result) }
  claim if fails {
    every other: Day { not @is_preceding(day, other) }
  }

  var found: Int = day
  while not @is_business_day(found) { found -= 1 }

  found
}

// The months are numbered in order, across the years.
pub spec fn month_of(day: Int) -> Int {
  date = time.date_of_epoch_day(day)
  12 * date.year + date.month
}

fn month_start(day: Day) -> Day {
  claim every other: Day { (other < result) == (month_of(other) < month_of(day)) } by {
    time.epoch_day_is_monotonic(date_of(other), time.Date { ..date_of(day), day: 1 })
  }

  day - date_of(day).day + 1
}

fn month_end(day: Day) -> Day {
  claim every other: Day { (other > result) == (month_of(other) > month_of(day)) } by {
    date = date_of(day)
    time.epoch_day_is_monotonic(
      time.Date { ..date, day: time.month_length(date.year, date.month) },
      date_of(other),
    )
  }

  date = date_of(day)
  day + time.days_in_month(date.year, date.month) - date.day
}

fn Calendar.opens_later_in_month(self, day: Day) -> Bool {
  claim if succeeds { result == not @is_closed(day, month_end(day)) }
  claim if fails {
    @roll_forward(day) <= month_end(day) and not @covers(@roll_forward(day))
  }

  for other in day..=month_end(day) {
    if @is_business_day(other) { return true }
  }

  false
}

fn Calendar.opens_earlier_in_month(self, day: Day) -> Bool {
  claim if succeeds { result == not @is_closed(month_start(day), day) }
  claim if fails {
    @roll_back(day) >= month_start(day) and not @covers(@roll_back(day))
  }

  for other in reverse month_start(day)..day + 1 {
    if @is_business_day(other) { return true }
  }

  false
}

// The day that a convention names, or else the first uncovered day on the way to it.
pub spec fn Calendar.adjusted_day(self, day: Day, convention: Convention) -> Int {
  (next, previous) = (@roll_forward(day), @roll_back(day))
  match convention {
    :following => next
    :preceding => previous
    :modified_following => if next <= month_end(day) { next } else { previous }
    :modified_preceding => if previous >= month_start(day) { previous } else { next }
  }
}

// Moves a day to a business day. A modified convention turns back rather than leave the month. It
// doesn't look into the other month, so it works up to the very end of a calendar.
pub fn Calendar.adjust(self, day: Day, convention: Convention) -> Day {
  claim if succeeds {
    match convention {
      :following => @is_following(day, result)
      :preceding => @is_preceding(day, result)
      :modified_following => if @is_closed(day, month_end(day)) {
        @is_preceding(day, result)
      } else {
        @is_following(day, result) and result <= month_end(day)
      }
      :modified_preceding => if @is_closed(month_start(day), day) {
        @is_following(day, result)
      } else {
        @is_preceding(day, result) and result >= month_start(day)
      }
    }
  }

  // Nothing is ever moved onto a closed day, or off a business day.
  claim if succeeds { @is_open(result) }
  claim if @is_open(day) { succeeds and result == day }

  // The same by the weekend and the holidays themselves, so that a slip in `is_open` shows.
  claim (succeeds and result == day)
    == (@first <= day <= @last and not @holidays.has(day) and not @weekend.has(weekday_of(day)))

  // It's refused only if the answer lies beyond the calendar, and so never between business days.
  claim fails == not @covers(@adjusted_day(day, convention))
  claim if succeeds { result == @adjusted_day(day, convention) }
  claim every earlier: Day {
    every later: Day {
      if earlier <= day <= later and @is_open(earlier) and @is_open(later) { succeeds }
    }
  }

  goes_forward = match convention {
    :following => true
    :preceding => false
    :modified_following => @opens_later_in_month(day)
    :modified_preceding => not @opens_earlier_in_month(day)
  }

  if goes_forward { @following(day) } else { @preceding(day) }
}

// One adjustment that changed a date.
pub data Move { from: Day, convention: Convention, calendar: Text }

// A date in a contract. Only `day` is ever compared, and `moves` explains how it came about.
pub data ContractDate { day: Day, moves: List<Move> = [] }

pub fn ContractDate.adjusted(self, convention: Convention, calendar: Calendar) -> ContractDate {
  claim fails == not calendar.covers(calendar.adjusted_day(@day, convention))
  claim if succeeds { result.day == calendar.adjust(@day, convention) }

  day = calendar.adjust(@day, convention)
  if day == @day { return self }
  ContractDate { day, moves: @moves + [Move { from: @day, convention, calendar: calendar.name }] }
}

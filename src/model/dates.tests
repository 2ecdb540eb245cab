// The model's dates, which move a day at a time. They share no code with the checker's.

pub data Date { year: Int, month: Int, day: Int }

pub Date is Ordered

pub Date is Shown {
  fn text(self) -> Text { "{@year}-{@month.zero_pad(2)}-{@day.zero_pad(2)}" }
}

// The checker should refuse the input, with a message that has these words.
pub data Refused { words: Text }

fn month_length(year: Int, month: Int) -> Int {
  [31, if year % 4 == 0 { 29 } else { 28 }, 31, 30, 31, 30, 31, 31, 30, 31, 30, 31][month - 1]
}

fn Date.plus_months(self, count: Int) -> Date {
  months = 12 * @year + @month - 1 + count
  (year, month) = (months / 12, months % 12 + 1)
  Date { year, month, day: min(@day, month_length(year, month)) }
}

// The next day, or with -1 the one before.
fn Date.step(self, direction: Int) -> Date {
  day = @day + direction
  if 1 <= day <= month_length(@year, @month) { return Date { ..self, day } }
  Date { ..self, day: if day == 0 { 31 } else { 1 } }.plus_months(direction)
}

pub fn Date.plus_days(self, count: Int) -> Date {
  var date = self
  for _ in 0..count.abs() { date = date.step(count.sign()) }
  date
}

// The days since Monday, January 1, 2001. It holds until 2100.
pub fn Date.number(self) -> Int {
  var days = 365 * (@year - 2001) + (@year - 2001) / 4 + @day - 1
  for month in 1..@month { days += month_length(@year, month) }
  days
}

const weekdays = "monday tuesday wednesday thursday friday saturday sunday".words().list()

pub data Calendar { name: Text, first: Date, last: Date, weekend: List<Text>, holidays: List<Date> }

// Several calendars are a joint one.
fn is_open(date: Date, calendars: [Calendar]) -> Bool {
  if calendars.any(calendar => date < calendar.first or calendar.last < date) {
    fail Refused { words: "doesn't cover {date}" }
  }

  weekday = weekdays[date.number() % 7]
  not calendars.any(calendar => calendar.weekend.has(weekday) or calendar.holidays.has(date))
}

fn roll(date: Date, direction: Int, calendars: [Calendar]) -> Date {
  if is_open(date, calendars) { date } else { roll(date.step(direction), direction, calendars) }
}

pub data Rule { direction: Int, is_modified: Bool, calendars: List<Calendar> }

pub fn Date.adjusted(self, rule: Rule?) -> Date {
  Rule { direction, is_modified, calendars } = rule else return self
  var date = self
  while not is_open(date, calendars) {
    date = date.step(direction)
    if is_modified and date.month != @month { return roll(self, -direction, calendars) }
  }

  date
}

pub type Unit = days | weeks | months | years | business_days(List<Calendar>)

pub fn Date.shifted(self, count: Int, unit: Unit) -> Date {
  match unit {
    :days => @plus_days(count)
    :weeks => @plus_days(7 * count)
    :months => @plus_months(count)
    :years => @plus_months(12 * count)
    :business_days(calendars) => {
      var date = self
      for _ in 0..count.abs() {
        date = roll(date.step(count.sign()), count.sign(), calendars)
      }

      roll(date, 1, calendars)
    }
  }
}

pub fn schedule(count: Int, unit: Unit, start: Date, end: Date) -> List<Date> {
  if end < start { fail Refused { words: "ends before it starts" } }
  if unit is :business_days(calendars) {
    var open = List<Date>(), date = start
    while date <= end {
      if is_open(date, calendars) { open.push(date) }
      date = date.step(1)
    }

    if open.is_empty() { fail Refused { words: "has no business days" } }
    return open.chunks(count).map(chunk => chunk[0])
  }

  var dates = List<Date>()
  while start.shifted(count * dates.size, unit) < end {
    dates.push(start.shifted(count * dates.size, unit))
  }

  dates + [end]
}

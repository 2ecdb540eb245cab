// The moments at which facts arrive and deadlines fall. They're all in UTC.
import ./calendars { Day, date_of }

// A time of day, in minutes since midnight. It's narrow because every formula holds some.
pub type Time = i16 where 0 <= it < 24 * 60

// With no time, it's the end of the day.
pub data Instant { day: Day, time: Time? = none }

const end_of_day = 24 * 60

// Its place in its day, whose end comes after every time.
pub fn Instant.minute(self) -> Int { @time else end_of_day }

pub fn Instant.is_after(self, other: Instant) -> Bool {
  // Times matter only on the same date, whose end comes after every one of them.
  claim result
    == (@day > other.day
      or (@day == other.day and match (@time, other.time) {
        (some(own), some(others)) => own > others
        (none, some(_)) => true
        (_, none) => false
      }))

  if @day != other.day { return @day > other.day }
  @minute() > other.minute()
}

// The words that follow a date or a choice, if it has a time.
pub fn at_time(time: Time?) -> Text {
  minutes = time else return ""
  " at {(minutes / 60).zero_pad(2)}:{(minutes % 60).zero_pad(2)}"
}

pub Instant is Shown {
  fn text(self) -> Text { "{date_of(@day)}{at_time(@time)}" }
}

// An arrival or a deadline, with the own date of its observation, payment or choice. A need has to
// be in time by both, since a zone can put the two in different orders.
pub data Stamp { day: Day, instant: Instant }

// This is what "late" means everywhere: it arrives after the deadline, or has a later own date.
// So it may be late though it arrives first, and each of two stamps may be late for the other.
pub fn Stamp.is_late_for(self, due: Stamp) -> Bool {
  @day > due.day or @instant.is_after(due.instant)
}

// The later own date and the later instant. They may come from different stamps, and then the
// result is neither of the two.
pub fn Stamp.upper_bound(self, other: Stamp) -> Stamp {
  claim every due: Stamp {
    result.is_late_for(due) == (@is_late_for(due) or other.is_late_for(due))
  }

  Stamp {
    day: max(@day, other.day),
    instant: if @instant.is_after(other.instant) { @instant } else { other.instant },
  }
}

// The earlier own date and the earlier instant, which may likewise be neither of the two.
pub fn Stamp.lower_bound(self, other: Stamp) -> Stamp {
  claim every need: Stamp {
    need.is_late_for(result) == (need.is_late_for(self) or need.is_late_for(other))
  }

  Stamp {
    day: min(@day, other.day),
    instant: if @instant.is_after(other.instant) { other.instant } else { @instant },
  }
}

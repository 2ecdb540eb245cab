// When an observation is published, and when a payment has to be sent.
import ./calendars { Day }
import ./instants { Instant, Time }
import ./schedules { Tenor }

// What a `published` or a `cutoff` says. With no length written, it's 0 days.
pub data Timing { length: Tenor = Tenor { count: 0, unit: :days }, time: Time? }

// The day on which an observation arrives, or none if that's beyond the calendar or the range of
// dates.
pub spec fn Timing.day_later(self, day: Day) -> Day? { @length.shifted_day(day, 1) }

pub fn Timing.later(self, day: Day) -> Instant {
  claim @day_later(day) == if succeeds { some(result.day) } else { none }
  claim if succeeds { result.time == @time }

  // Nothing is published before the day that it's observed.
  claim if succeeds { result.day >= day }

  Instant { day: @length.shift(day, 1), time: @time }
}

// The day of a payment's deadline, or none if that's beyond the calendar or the range of dates.
pub spec fn Timing.day_earlier(self, day: Day) -> Day? {
  (0, :business_days(calendar)) =
    (@length.count, @length.unit) else return @length.shifted_day(day, -1)
  preceding = calendar.adjusted_day(day, :preceding)
  if calendar.covers(preceding) { Day.of(preceding) } else { none }
}

pub fn Timing.earlier(self, day: Day) -> Instant {
  claim @day_earlier(day) == if succeeds { some(result.day) } else { none }
  claim if succeeds { result.time == @time }

  // No cutoff gives a payment more time than it had.
  claim if succeeds { result.day <= day }

  // A shift by 0 business days would lead to the following one.
  if @length.count == 0 and @length.unit is :business_days(calendar) {
    return Instant { day: calendar.adjust(day, :preceding), time: @time }
  }

  Instant { day: @length.shift(day, -1), time: @time }
}

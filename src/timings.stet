// When an observation is published, and when a payment has to be sent.
import ./calendars { Day }
import ./instants { Instant }
import ./schedules { Tenor }
import ./zones { LocalTime, to_utc, utc_instant }

// What a `published` or a `cutoff` says. With no length written, it's 0 days.
pub data Timing { length: Tenor = Tenor { count: 0, unit: :days }, time: LocalTime? }

// The day on which an observation arrives in its own zone, or none if that's beyond the calendar or
// the range of dates.
pub spec fn Timing.day_later(self, day: Day) -> Day? { @length.shifted_day(day, 1) }

pub spec fn Timing.arrival(self, day: Day) -> Instant? { utc_instant(try @day_later(day), @time) }

pub fn Timing.later(self, day: Day) -> Instant {
  claim @arrival(day) == if succeeds { some(result) } else { none }

  // In its own zone, nothing is published before the day that it's observed.
  claim if succeeds { @day_later(day) is some(local) and local >= day }

  to_utc(@length.shift(day, 1), @time)
}

// The day of a payment's deadline in its own zone, or none if that's beyond the calendar or the
// range of dates.
pub spec fn Timing.day_earlier(self, day: Day) -> Day? {
  (0, :business_days(calendar)) =
    (@length.count, @length.unit) else return @length.shifted_day(day, -1)
  preceding = calendar.adjusted_day(day, :preceding)
  if calendar.covers(preceding) { Day.of(preceding) } else { none }
}

pub spec fn Timing.deadline(self, day: Day) -> Instant? {
  utc_instant(try @day_earlier(day), @time)
}

pub fn Timing.earlier(self, day: Day) -> Instant {
  claim @deadline(day) == if succeeds { some(result) } else { none }

  // In its own zone, no cutoff is after the day of its payment.
  claim if succeeds { @day_earlier(day) is some(local) and local <= day }

  // A shift by 0 business days would lead to the following one.
  if @length.count == 0 and @length.unit is :business_days(calendar) {
    return to_utc(calendar.adjust(day, :preceding), @time)
  }

  to_utc(@length.shift(day, -1), @time)
}

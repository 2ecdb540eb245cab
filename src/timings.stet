// When an observation is published, and when a payment has to be sent.
import ./calendars { Day }
import ./instants { Instant, Time }
import ./schedules { Tenor }

// What a `published` or a `cutoff` says. With no length written, it's 0 days.
pub data Timing { length: Tenor = Tenor { count: 0, unit: :days }, time: Time? }

// The day on which an observation arrives, or none if that's beyond the calendar or the range of
// dates.
pub spec fn Timing.day_later(self, day: Day) -> Day? { @length.shifted_day(day, 1) }

pub fn Timing.later(self, day: Day) -> Instant {
  claim @day_later(day) == if succeeds { some(result.day) } else { none }
  claim if succeeds { result.time == @time }

  // Nothing is published before the day that it's observed.
  claim if succeeds { result.day >= day }

  Instant { day: @length.shift(day, 1), time: @time }
}

// Times as a market states them, and their conversion to UTC.
import ./calendars { Day }
import ./instants { Instant, Time }
import ./schedules { OutOfRange }

// A fixed number of minutes ahead of UTC.
pub type Zone = Int where -12 * 60 <= it <= 14 * 60

pub data LocalTime { time: Time, zone: Zone }

const minutes_per_day = 24 * 60

// What UTC's clock shows at that date and time, or none if it's beyond the range of dates.
pub spec fn utc_instant(day: Day, local: LocalTime?) -> Instant? {
  LocalTime { time, zone } = local else return Instant { day }
  if time < zone {
    Instant { day: try Day.of(day - 1), time: Time(time - zone + 24 * 60) }
  } else if time - zone < 24 * 60 {
    Instant { day, time: Time(time - zone) }
  } else {
    Instant { day: try Day.of(day + 1), time: Time(time - zone - 24 * 60) }
  }
}

// With no time, it's the end of the day in UTC.
pub fn to_utc(day: Day, local: LocalTime?) -> Instant {
  claim utc_instant(day, local) == if succeeds { some(result) } else { none }

  // A time that's already in UTC stays as it's written.
  claim if local is some(written) and written.zone == 0 {
    succeeds and result == Instant { day, time: written.time }
  }

  LocalTime { time, zone } = local else return Instant { day }
  minutes = time - zone
  Instant {
    day: Day.of(day + minutes.floor_div(minutes_per_day)) else fail OutOfRange {},
    time: Time(minutes.floor_mod(minutes_per_day)),
  }
}

// Whatever their zones, one time counts as after another just if it really happens later.
pub proof fn zones_keep_the_real_order(a_day: Day, a: LocalTime, b_day: Day, b: LocalTime) {
  claim if to_utc(a_day, a) returns arrival and to_utc(b_day, b) returns deadline {
    arrival.is_after(deadline) == (24 * 60 * (a_day - b_day) + a.time - b.time > a.zone - b.zone)
  }
}

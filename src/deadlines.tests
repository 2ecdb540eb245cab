import ./instants { Instant }

// Few enough days for ties, and for own dates and instants to be in different orders.
type SmallDay = Int where 0 <= it <= 9

fn stamp_of(days: (SmallDay, SmallDay)) -> Stamp {
  Stamp { day: days.0, instant: Instant { day: days.1 } }
}

type Days = List<(SmallDay, SmallDay)> where it.size <= 40

test "a search finds what looking at every event would" (
  days: Days,
  arrival: (SmallDay, SmallDay),
) {
  (dues, stamp) = (days.map(pair => stamp_of(pair)), stamp_of(arrival))
  deadlines = Deadlines(dues)
  for first in 0..dues.size {
    var missed = List<Size>()
    for last in first..dues.size {
      if stamp.misses(dues[last]) { missed.push(last) }
      expect deadlines.missed_by(stamp, first, last + 1).sorted() == missed
      expect stamp.misses(deadlines.earliest(first, last + 1)) == not missed.is_empty()
    }
  }
}

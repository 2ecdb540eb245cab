import ./instants { Instant }

// Few enough days for ties, and for own dates and instants to be in different orders.
type SmallDay = Int where 0 <= it <= 9

fn stamp_of(days: (SmallDay, SmallDay)) -> Stamp {
  Stamp { day: days.0, instant: Instant { day: days.1 } }
}

type Days = List<(SmallDay, SmallDay)> where it.size <= 40

test "a search finds what looking at every event would" (
  days: Days,
  arrival: (SmallDay, SmallDay),
) {
  (dues, stamp) = (days.map(pair => stamp_of(pair)), stamp_of(arrival))
  deadlines = Deadlines(dues)
  for first in 0..dues.size {
    var expected = List<Size>()
    for last in first..dues.size {
      if stamp.is_late_for(dues[last]) { expected.push(last) }
      expect deadlines.late_for(stamp, first, last + 1).sorted() == expected
      expect stamp.is_late_for(deadlines.earliest(first, last + 1)) == not expected.is_empty()
    }
  }
}

// The deadlines of a contract's events, in the order written. One condition may govern thousands of
// events, so this finds those that it's late for without looking at the rest.
import ./instants { Stamp }

// An event's deadline, and the lower bound of the run of events from `start` to this one.
data Entry { due: Stamp, start: Size, earliest: Stamp }

pub type Deadlines { entries: List<Entry> }
  claim every last, entry in @entries {
    entry.start <= last
      and every at in entry.start..last + 1 { not entry.earliest.is_late_for(@entries[at].due) }
  }

pub spec fn Deadlines.dues(self) -> List<Stamp> { @entries.map(entry => entry.due) }

pub fn Deadlines.new(dues: [Stamp]) -> Deadlines {
  claim result.dues() == dues

  var deadlines = Deadlines { entries: [] }
  for due in dues { deadlines.push(due) }
  deadlines
}

// A run takes in the two before it if they're equally long, as in a skew binary number. So any n
// events in a row are made up of about log n runs.
fn Deadlines.push(edit self, due: Stamp) {
  claim @dues() == (old self).dues() + [due]

  var entry = Entry { due, start: @entries.size, earliest: due }
  if @entries.last() is some(near) and near.start > 0 {
    far = @entries[near.start - 1]
    if near.start - far.start == @entries.size - near.start {
      entry.start = far.start
      entry.earliest = due.lower_bound(near.earliest.lower_bound(far.earliest))
    }
  }

  @entries.push(entry)
}

// What's in time for this is in time for every event from `first` up to `end`.
pub fn Deadlines.earliest(self, first: Size, end: Size) -> Stamp {
  claim every at, due in @dues() {
    if first <= at < end { not result.is_late_for(due) }
  }

  var earliest = @entries[first].due, left = end
  while left > first {
    invariant every at, entry in @entries {
      if left <= at < end { not earliest.is_late_for(entry.due) }
    }

    entry = @entries[left - 1]
    if entry.start >= first {
      earliest = earliest.lower_bound(entry.earliest)
      left = entry.start
    } else {
      earliest = earliest.lower_bound(entry.due)
      left -= 1
    }
  }

  earliest
}

// Which of the events from `first` up to `end` a fact with this stamp is late for.
pub fn Deadlines.late_for(self, stamp: Stamp, first: Size, end: Size) -> List<Size> {
  claim every at: Size {
    result.has(at) == (first <= at < end and at < @dues().size and stamp.is_late_for(@dues()[at]))
  }

  var events = List<Size>(), left = end
  while left > first {
    entry = @entries[left - 1]
    if stamp.is_late_for(entry.due) { events.push(left - 1) }
    left = if stamp.is_late_for(entry.earliest) { left - 1 } else { entry.start }
  }

  events
}

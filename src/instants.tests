test "a day runs from 00:00 to 23:59, and then ends" {
  in_order = [
    Instant { day: -1 },
    Instant { day: 0, time: 0 },
    Instant { day: 0, time: 1 },
    Instant { day: 0, time: 23 * 60 + 59 },
    Instant { day: 0 },
    Instant { day: 1, time: 0 },
  ]
  (a, b) = (each(0..6), each(0..6))
  expect in_order[a].is_after(in_order[b]) == (a > b)
}

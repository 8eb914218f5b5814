// What being late costs. The server applies this, and the page warns of it.

pub const time_per_place = 5m

// How many places someone who was due at `back_at` moves back if they return `now`.
pub fn places_owed(back_at: Moment, now: Moment) -> Size {
  max(0, (now - back_at) / time_per_place)
}

// Whether a clerk may stop waiting for them, and mark a no-show.
pub fn is_long_overdue(back_at: Moment, now: Moment) -> Bool { now - back_at >= 30m }

test "each full five minutes costs a place" {
  due = Moment.epoch()
  delays = [-1h, 0s, 1s, 5m - 1ms, 5m, 10m - 1ms, 10m, 24h]
  expect delays.map(delay => places_owed(due, due + delay)) == [0, 0, 0, 0, 1, 1, 2, 288]
}

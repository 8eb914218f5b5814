// Estimates that are made from what anyone can see of the line.

pub data Place { key number: Int, is_here: Bool }

// How long it may be until someone with these places ahead of them is called.
pub fn wait_behind(ahead: [Place], time_per_call: Duration) -> Duration {
  time_per_call * (ahead.count(place => place.is_here) + 1)
}

test "only those who are here add to a wait" {
  ahead = [Place { number: 1, is_here: false }, Place { number: 2, is_here: true }]
  expect wait_behind(ahead, 4m) == 8m
  expect wait_behind([], 4m) == 4m
}

// Phrases that several screens use.

// Whole minutes, as in "12 min" or "1 h 5 min".
pub fn minutes(length: Duration) -> Text {
  count = max(0, length / 1m)
  if count < 60 {
    "{count} min"
  } else if count % 60 == 0 {
    "{count / 60} h"
  } else {
    "{count / 60} h {count % 60} min"
  }
}

// An estimate is rounded up, so that it's never "0 min".
pub fn estimate(length: Duration) -> Text { "About {minutes(max(1m, length.round_up(1m)))}" }

pub fn places(count: Int) -> Text { count.with_noun("place", "places") }

expect [-1m, 59s, 59m, 1h, 125m].map(minutes) == ["0 min", "0 min", "59 min", "1 h", "2 h 5 min"]
expect [0s, 61s].map(estimate) == ["About 1 min", "About 2 min"]

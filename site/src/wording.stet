// Phrases that several screens use.
import ../../share/forecast { Quote }

// Whole minutes, as in "12 min" or "1 h 5 min".
pub fn minutes(length: Duration) -> Text {
  count = max(0, length / 1m)
  if count < 60 {
    "{count} min"
  } else if count % 60 == 0 {
    "{count / 60} h"
  } else {
    "{count / 60} h {count % 60} min"
  }
}

pub fn estimate(wait: Quote) -> Text {
  if wait.low == wait.high {
    "About {minutes(wait.low)}"
  } else if wait.high < 1h {
    "About {wait.low / 1m}–{minutes(wait.high)}"
  } else {
    "About {minutes(wait.low)}–{minutes(wait.high)}"
  }
}

pub fn places(count: Int) -> Text { count.with_noun("place", "places") }

expect [-1m, 59s, 59m, 1h, 125m].map(minutes) == ["0 min", "0 min", "59 min", "1 h", "2 h 5 min"]
expect estimate(Quote { low: 1m, high: 1m }) == "About 1 min"
expect estimate(Quote { low: 65m, high: 65m }) == "About 1 h 5 min"
expect estimate(Quote { low: 58m, high: 59m }) == "About 58–59 min"
expect estimate(Quote { low: 59m, high: 1h }) == "About 59 min–1 h"
expect estimate(Quote { low: 1h, high: 125m }) == "About 1 h–2 h 5 min"

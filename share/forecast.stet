// Estimates that are made from what anyone can see of the line.
import time

pub data Place { key number: Int, is_here: Bool }

// How long it may be until someone with these places ahead of them is called.
pub fn wait_behind(ahead: [Place], time_per_call: Duration) -> Duration {
  time_per_call * (ahead.count(place => place.is_here) + 1)
}

// A wait as it's shown: `low` if none of those ahead who are out is back in time, and `high` if
// they all are.
pub data Quote { low: time.Milliseconds, high: time.Milliseconds }

pub fn quote(ahead: [Place], time_per_call: Duration) -> Quote {
  claim result.low == time_for(ahead.count(place => place.is_here), time_per_call)
  claim result.high == time_for(ahead.size, time_per_call)

  // Whatever the pace, nobody is quoted a range that runs backwards, or no wait at all.
  claim 1m <= result.low <= result.high

  Quote {
    low: whole_minutes(wait_behind(ahead, time_per_call)),
    high: whole_minutes(time_per_call * (ahead.size + 1)),
  }
}

// A turn for each of those ahead and one more, rounded up to a minute.
pub spec fn time_for(count_ahead: Size, time_per_call: Duration) -> Duration {
  max(1m, (time_per_call * (count_ahead + 1)).round_up(1m))
}

// An estimate is rounded up, so that it's never "0 min".
fn whole_minutes(length: Duration) -> Duration { max(1m, length.round_up(1m)) }

// Anyone who is behind you may be called while you're out. These are the same people, divided by
// whether their turn is likely to come in that time.
pub data Overtakers { likely: List<Place> = [], possible: List<Place> = [] }

pub fn overtakers(
  ahead: [Place],
  behind: [Place],
  time_per_call: Duration,
  time_out: Duration,
) -> Overtakers {
  // However wrong the estimate is, nobody who could go ahead is left out.
  claim is_permutation(result.likely + result.possible, behind)

  var found = Overtakers {}, next_turn = wait_behind(ahead, time_per_call)
  for place in behind {
    if place.is_here and next_turn < time_out {
      found.likely.push(place)
      next_turn += time_per_call
    } else {
      found.possible.push(place)
    }
  }

  found
}

test "those behind you take the turns that come before you're back, if they're here" {
  places = List.filled_by(6, i => Place { number: i + 1, is_here: i + 1 != 4 })
  (ahead, behind) = (places[..1], places[2..])
  expect overtakers(ahead, behind, 5m, 10m).likely == []
  expect overtakers(ahead, behind, 5m, 20m).likely.map(place => place.number) == [3, 5]
}

test "those who are out add only to the high end of a wait" {
  ahead = [Place { number: 1, is_here: false }, Place { number: 2, is_here: true }]
  expect wait_behind(ahead, 4m) == 8m
  expect wait_behind([], 4m) == 4m
  expect quote(ahead, 4m) == Quote { low: 8m, high: 12m }
  expect quote(ahead, 100s) == Quote { low: 4m, high: 5m }
}

expect [0s, 60s, 61s].map(whole_minutes) == [1m, 1m, 2m]

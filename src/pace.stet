// How fast the line is moving.
import ./state { State }

const recent = 1h
const usual_visit = 5m  // for when there's nothing to go by

// A clerk who has just ended a visit is probably about to call again.
const longest_pause = 10m

// A longer one was left open by mistake, and says nothing of the pace or of who is working.
const longest_visit = 2h

// The time between calls: the length of a recent visit, shared among the clerks who are working.
pub fn time_per_call(db: State, now: Moment) -> Duration {
  under_way = db.visits.all().values().filter(it => now - it.call.at <= longest_visit)
  var clerks = Set.of(under_way.map(it => copy it.call.clerk_id))
  var total = 0s, served = 0
  for entry in db.log.all_by(it => it.ended_at).from(now - recent).values() {
    call = entry.call else continue
    length = entry.ended_at - call.at
    if length > longest_visit { continue }
    if now - entry.ended_at <= longest_pause { clerks.add(call.clerk_id) }
    if entry.outcome is :served {
      total += length
      served += 1
    }
  }

  visit = if served == 0 { usual_visit } else { total / served }
  (visit / max(1, clerks.size)).round_down(1s)
}

import ./line { Ticket }
import ./state { Call, Entry, Outcome, Visit }

const noon = Moment.epoch() + 12h

fn log_visit(edit db: State, clerk_id: Str, outcome: Outcome, length: Duration, ago: Duration) {
  ticket = Ticket { id: db.log.size(), number: 1, customer_id: none, joined_at: noon - 5h }
  call = Call { clerk_id, desk: 1, at: noon - ago - length }
  db.log.insert(ticket.id, Entry { ticket, call, outcome, ended_at: noon - ago })
}

test "the pace comes from the last hour's finished visits, and the clerks who are still working" {
  var db = State {}
  log_visit(edit db, "kim", :served, 50m, 2h)
  expect time_per_call(db, noon) == 5m

  log_visit(edit db, "max", :served, 12m, 30m)
  log_visit(edit db, "kim", :served, 4m, 1m)
  expect time_per_call(db, noon) == 8m

  log_visit(edit db, "lee", :no_show, 1m, 1m)
  expect time_per_call(db, noon) == 4m
}

test "a visit that was left open overnight doesn't set the next morning's pace" {
  var db = State {}
  log_visit(edit db, "kim", :served, 16h, 1m)
  expect time_per_call(db, noon) == 5m
}

type ClerkNumber = Int where 1 <= it <= 3
type Minutes = Int where 0 <= it <= 120

data PastVisit { clerk: ClerkNumber, outcome: Outcome, length: Minutes, ago: Minutes }

test "a forgotten visit changes no estimate, whether it's still open or however it ended" (
  others: List<PastVisit>,
  forgotten: PastVisit,
  extra_seconds: u32,
  is_open: Bool,
) {
  var db = State {}
  for it in others {
    log_visit(edit db, "{it.clerk}", it.outcome, 1m * it.length, 1m * it.ago)
  }

  before = time_per_call(db, noon)

  length = 2h + 1ms + 1s * extra_seconds
  if is_open {
    ticket = Ticket { id: others.size, number: 1, customer_id: none, joined_at: noon - length }
    call = Call { clerk_id: "{forgotten.clerk}", desk: 1, at: noon - length }
    db.visits.insert(ticket.id, Visit { ticket, call })
  } else {
    log_visit(edit db, "{forgotten.clerk}", forgotten.outcome, length, 1m * forgotten.ago)
  }

  expect time_per_call(db, noon) == before
}

test "a visit of up to two hours does count" (length: Minutes) {
  var db = State {}
  log_visit(edit db, "kim", :served, 1m * length, 1m)
  expect time_per_call(db, noon) == 1m * length
}

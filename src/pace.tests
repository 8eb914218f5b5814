import ./line { Ticket }
import ./state { Call, Entry, Outcome }

const noon = Moment.epoch() + 12h

fn log_visit(edit db: State, clerk_id: Str, outcome: Outcome, length: Duration, ago: Duration) {
  ticket = Ticket { id: db.log.size(), number: 1, customer_id: none, joined_at: noon - 5h }
  call = Call { clerk_id, desk: 1, at: noon - ago - length }
  db.log.insert(ticket.id, Entry { ticket, call, outcome, ended_at: noon - ago })
}

test "the pace comes from the last hour's finished visits, and the clerks who are still working" {
  var db = State {}
  log_visit(edit db, "kim", :served, 50m, 2h)
  expect time_per_call(db, noon) == 5m

  log_visit(edit db, "max", :served, 12m, 30m)
  log_visit(edit db, "kim", :served, 4m, 1m)
  expect time_per_call(db, noon) == 8m

  log_visit(edit db, "lee", :no_show, 1m, 1m)
  expect time_per_call(db, noon) == 4m
}

test "a visit that was left open overnight doesn't set the next morning's pace" {
  var db = State {}
  log_visit(edit db, "kim", :served, 16h, 1m)
  expect time_per_call(db, noon) == 5m
}

// The tickets that have ended, for clerks to look back on.
import calls
import fields
import server/backend { Staff, User }
import ./account
import ./overview { Customer }
import ./standing { Outcome }
import ./state { State }

// `called_at` is none, and `clerk` is empty, if the ticket never reached a desk.
pub data Ended {
  customer: Customer,
  clerk: Text,
  called_at: Moment?,
  ended_at: Moment,
  outcome: Outcome,
}

pub Ended is fields.Fields

// A day is over 24 hours long when the clocks go back.
const longest_day = 26h

// The page says when the day begins and ends, since it knows the clerk's time zone.
export query of_day(clerk: Staff, db: State, start: Moment, end: Moment) -> List<Ended> {
  if end - start > longest_day { fail calls.invalid("Ask for one day at a time.") }
  user = User.of_staff(clerk)
  entries = db.log.all_by(it => it.ended_at).from(start).before(end).values()
  entries.map(entry => Ended {
    customer: overview.customer_of(db, user, entry.ticket),
    clerk: entry.call.map(call => account.name_of(db, call.clerk_id)) else "",
    called_at: entry.call?.at,
    ended_at: entry.ended_at,
    outcome: entry.outcome,
  })
}

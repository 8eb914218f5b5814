// The whole counter, as a clerk sees it.
import fields
import server/backend { Now, Staff, User }
import ../share/forecast { Quote }
import ../share/lateness
import ./access
import ./account
import ./board
import ./line { Ticket }
import ./pace
import ./state { State, Visit }

pub data Customer { ticket_id: Int, number: Int, name: Text, reason: Text, joined_at: Moment }
pub data Serving { customer: Customer, desk: Int, clerk: Text, called_at: Moment, is_mine: Bool }

// `back_at` is none for someone who is here.
pub data Queued { customer: Customer, back_at: Moment?, places_lost: Int, is_on_paper: Bool }

pub Queued is fields.Fields

// `wait` is a newcomer's, and `minute` is the server's time.
pub data Overview {
  serving: List<Serving>,
  line: List<Queued>,
  wait: Quote,
  minute: Moment,
  is_open: Bool,
}

export query current(clerk: Staff, db: State, now: Now) -> Overview {
  user = User.of_staff(clerk)
  visits = db.visits.all().values().sorted_by(visit => visit.call.desk)
  Overview {
    serving: visits.map(visit => serving(db, user, visit)),
    line: db.line.tickets.map(ticket => queued(db, user, ticket)),
    wait: newcomers_wait(db.line.tickets, pace.time_per_call(db, now), now),
    minute: now.round_down(1m),
    is_open: db.is_open,
  }
}

// Those who are long overdue seldom come back. Only a clerk's quote may leave them out, since the
// minute at which it falls gives away their return time.
fn newcomers_wait(tickets: [Ticket], time_per_call: Duration, now: Moment) -> Quote {
  spec here = tickets.count(ticket => ticket.errand is none)
  spec overdue = tickets.count(ticket => ticket.errand is some(it) and now - it.back_at >= 30m)
  claim result.low == forecast.time_for(here, time_per_call)
  claim result.high == forecast.time_for(tickets.size - overdue, time_per_call)
  claim result.low <= result.high

  expected = tickets.filter(ticket => {
    not (ticket.errand is some(errand) and lateness.is_long_overdue(errand.back_at, now))
  })

  forecast.quote(board.places_of(expected), time_per_call)
}

pub fn customer_of(db: State, user: User, ticket: Ticket) -> Customer {
  request = access.request(db, user, ticket.id)
  Customer {
    ticket_id: ticket.id,
    number: ticket.number,
    name: request.name,
    reason: request.reason,
    joined_at: ticket.joined_at,
  }
}

fn serving(db: State, user: User, visit: Visit) -> Serving {
  Serving {
    customer: customer_of(db, user, visit.ticket),
    desk: visit.call.desk,
    clerk: account.name_of(db, visit.call.clerk_id),
    called_at: visit.call.at,
    is_mine: visit.call.clerk_id == user.id,
  }
}

fn queued(db: State, user: User, ticket: Ticket) -> Queued {
  Queued {
    customer: customer_of(db, user, ticket),
    back_at: ticket.errand?.back_at,
    places_lost: ticket.places_lost,
    is_on_paper: ticket.customer_id is none,
  }
}

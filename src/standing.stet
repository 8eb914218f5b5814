// Where a customer stands: all that their own screen shows.
import time
import server/backend { Now, User }
import ../share/forecast { Place }
import ./access
import ./board { places_of }
import ./line { Ticket }
import ./pace
import ./state { Call, State }

pub type Outcome = state.Outcome

// `went_ahead` has the numbers of those who have passed them since they left.
pub data Away { back_at: Moment, went_ahead: List<Int> }

// `minute` is the server's time. Screens count down by it, since a phone's clock may be wrong.
pub data Waiting {
  ahead: List<Place>,
  behind: List<Place>,
  away: Away?,
  places_lost: Int,
  time_per_call: time.Milliseconds,
  minute: Moment,
  is_open: Bool,
}

pub type Stage = waiting(Waiting) | called(desk: Int) | ended(Outcome)

pub data OwnTicket { id: Int, number: Int, reason: Text, joined_at: Moment, stage: Stage }

// For this long, someone whose ticket has ended is told how.
const ending_shown_for = 4h

export query mine(user: User, db: State, now: Now) -> OwnTicket? {
  // A stand's account may have been a person's, whose last ticket isn't for passers-by.
  if access.is_stand(db, user) { return none }
  (ticket, stage) = try latest_ticket(db, user.id, now)
  own_ticket(ticket, access.request(db, user, ticket.id).reason, stage)
}

export query by_code(db: State, now: Now, code: Text) -> OwnTicket by anyone {
  (id, request) = access.request_by_code(db, code, now)
  (ticket, stage) = ticket_with_id(db, id, now)
  own_ticket(ticket, request.reason, stage)
}

fn own_ticket(ticket: Ticket, reason: Str, take stage: Stage) -> OwnTicket {
  OwnTicket { id: ticket.id, number: ticket.number, reason, joined_at: ticket.joined_at, stage }
}

fn ticket_with_id(db: State, id: Int, now: Moment) -> (Ticket, Stage) {
  if db.line.position_of(id) is some(position) {
    return (db.line.tickets[position], :waiting(waiting_at(db, position, now)))
  }

  if db.visits.get(id) is some(visit) { return (visit.ticket, :called(visit.call.desk)) }
  entry = db.log.get(id) else panic("no ticket vanishes")
  (entry.ticket, :ended(entry.outcome))
}

fn latest_ticket(db: State, customer_id: Str, now: Moment) -> (Ticket, Stage)? {
  if db.line.tickets.find_where(ticket => ticket.customer_id == customer_id) is some(position) {
    return (db.line.tickets[position], :waiting(waiting_at(db, position, now)))
  }

  if db.visit_where(it => it.ticket.customer_id == customer_id) is some(visit) {
    return (visit.ticket, :called(visit.call.desk))
  }

  entry = (try db.log.all_with_key(it => it.customer, customer_id).reversed().first()).value()
  if now - entry.ended_at > ending_shown_for { return none }
  (entry.ticket, :ended(entry.outcome))
}

fn waiting_at(db: State, position: Size, now: Moment) -> Waiting {
  tickets = db.line.tickets
  own = tickets[position]
  Waiting {
    ahead: places_of(tickets[..position]),
    behind: places_of(tickets[position + 1..]),
    away: own.errand.map(errand => Away {
      back_at: errand.back_at,
      went_ahead: went_ahead_of(db, own.id, errand.left_at),
    }),
    places_lost: own.places_lost,
    time_per_call: pace.time_per_call(db, now),
    minute: now.round_down(1m),
    is_open: db.is_open,
  }
}

fn went_ahead_of(db: State, id: Int, since: Moment) -> List<Int> {
  // An unlisted call doesn't say whom it passed. It may have been you if its ticket joined after
  // yours, or had lost places.
  guessed = unlisted_calls(db, since).filter(ticket => ticket.id > id or ticket.places_lost > 0)
  (db.went_ahead.all().under(id).values() + guessed.map(ticket => ticket.number)).sorted()
}

fn unlisted_calls(db: State, since: Moment) -> List<Ticket> {
  recent = db.log.all_by(it => it.ended_at).from(since).values()
  ended = recent.filter(entry => entry.call is some(call) and is_unlisted(call, since))
  at_desks = db.visits.all().values().filter(visit => is_unlisted(visit.call, since))
  ended.map(entry => copy entry.ticket) + at_desks.map(visit => copy visit.ticket)
}

fn is_unlisted(call: Call, since: Moment) -> Bool { not call.is_listed and call.at >= since }

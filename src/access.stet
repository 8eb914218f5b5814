// Who may see and do what. Queries and mutations get other people's rows from these functions, and
// don't test the user themselves.
import calls
import server/backend { User }
import server/private_rows
import ./codes
import ./line { Ticket }
import ./roles { Role }
import ./state { paper_owner, Request, State, Visit }

fn is_clerk(user: User) -> Bool { user.role >= Role.clerk.rank() }

pub fn is_stand(db: State, user: User) -> Bool { db.stands.has(user.id) }

// This and `request_by_code` are the only ways to read the reason for a visit, as main.stet claims.
pub fn request(db: State, user: User, id: Int) -> Request {
  // It answers a clerk and the customer, and nobody else.
  claim succeeds
    == (db.requests.row(id) is some(row)
      and (row.owner == user.id or user.role >= Role.clerk.rank()))

  stored = db.requests.get(id) else fail calls.not_found()
  reader = private_rows.read_as(if is_clerk(user) { stored.owner } else { user.id })
  stored.read(reader) else fail calls.not_found()
}

const code_outlasts_ticket_by = 4h

pub spec fn opens(db: State, code: Str, id: Int, now: Moment) -> Bool {
  db.codes.row(id) == codes.hash_of(code)
    and if db.log.row(id) is some(entry) { now - entry.ended_at <= 4h }
}

// Returns the id of the ticket that a code opens. Who is signed in makes no difference.
pub fn opened_by(db: State, code: Str, now: Moment) -> Int {
  claim if succeeds {
    opens(db, code, result, now)
  } else {
    every id: Int { not opens(db, code, id, now) }
  }

  (id, _) = db.codes.find(it => it.hash, codes.hash_of(code)) else fail unknown_code()
  if db.log.get(id) is some(entry) and now - entry.ended_at > code_outlasts_ticket_by {
    fail unknown_code()
  }

  id
}

// It's the same for a code that's wrong, replaced or expired.
fn unknown_code() -> calls.CallError {
  calls.not_found("We don't know that code.").with_code("unknown_code")
}

// Returns the id and the request of the ticket that a code opens.
pub fn request_by_code(db: State, code: Str, now: Moment) -> (Int, Request) {
  claim if succeeds {
    opens(db, code, result.0, now) and db.requests.row(result.0)?.owner == paper_owner
  }

  id = opened_by(db, code, now)
  stored = db.requests.get(id) else fail unknown_code()
  (id, stored.read(private_rows.read_as(paper_owner)) else fail unknown_code())
}

pub spec fn holds(user: User, ticket: Ticket) -> Bool {
  ticket.customer_id == user.id or (ticket.customer_id is none and user.role >= Role.clerk.rank())
}

// Returns a ticket's position in the line, if the user may step out, come back or leave with it.
// That's its holder, or a clerk if it's a paper ticket.
pub fn held_position(db: State, user: User, id: Int) -> Size {
  claim if succeeds {
    db.line.tickets.get(result) is some(held) and held.id == id and holds(user, held)
  }

  if db.line.position_of(id) is some(position) {
    holder = db.line.tickets[position].customer_id
    if holder == user.id or (holder is none and is_clerk(user)) { return position }
    if is_clerk(user) {
      fail calls.forbidden("Only the customer can do that with their ticket.")
    }
  }

  if db.visits.get(id) is some(visit) and visit.ticket.customer_id == user.id {
    fail just_called(visit)
  }

  fail no_longer_in_line()
}

pub spec fn holds_by_code(db: State, code: Str, ticket: Ticket, now: Moment) -> Bool {
  ticket.customer_id is none and opens(db, code, ticket.id, now)
}

// Like `held_position`, for whoever has a paper ticket's code.
pub fn position_by_code(edit db: State, code: Str, now: Moment) -> Size {
  claim if succeeds {
    db.line.tickets.get(result) is some(held) and holds_by_code(db, code, held, now)
  }

  id = opened_by(db, code, now)
  if db.line.position_of(id) is some(position) and db.line.tickets[position].customer_id is none {
    db.presented.add(code)
    return position
  }

  if db.visits.get(id) is some(visit) { fail just_called(visit) }
  fail no_longer_in_line()
}

fn just_called(visit: Visit) -> calls.CallError {
  calls.invalid("You've just been called to desk {visit.call.desk}.")
}

fn no_longer_in_line() -> calls.CallError {
  calls.not_found("That ticket is no longer in the line.")
}

pub spec fn has_ticket(db: State, customer_id: Str) -> Bool {
  (any ticket in db.line.tickets { ticket.customer_id == customer_id })
    or any id: Int { db.visits.row(id)?.ticket.customer_id == customer_id }
}

// Someone who is disabled can't come back from an errand, or see that they've been called.
pub fn check_may_disable(db: State, user: User, id: Str) {
  claim fails == (user.role < Role.admin.rank() and has_ticket(db, id))

  if user.role < Role.admin.rank() and db.open_ticket_of(id) is some(held) {
    fail calls.forbidden("They hold ticket {held.number}, so only an admin can disable them.")
  }
}

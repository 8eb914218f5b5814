// Taking a ticket, and giving it up.
import calls
import client/new_token
import server/backend { ShownOnce, Staff, Tx, User }
import server/private_rows { Private }
import ../share/slip { Slip }
import ./access
import ./account { UserName }
import ./codes
import ./line { Ticket }
import ./state { paper_owner, Request, State }

pub type Reason = state.Reason

const max_per_hour = 10

// The rest of the line is kept for a clerk's paper tickets, so that it can't be filled from afar or
// at a stand.
const max_size_without_clerk = 450

type Issuer = clerk | stand | account(id: Text)

// Returns the new ticket's number.
export mutation join(user: User, edit db: State, edit tx: Tx, reason: Reason) -> Int {
  if access.is_stand(db, user) {
    fail calls.forbidden("A stand can't hold a ticket of its own.")
  }

  if db.open_ticket_of(user.id) is some(held) {
    fail calls.invalid("You already have ticket {held.number}.")
  }

  if has_taken_too_many(db, user.id, tx.now) {
    fail calls.invalid("You've had a lot of tickets in the last hour. Please ask a clerk for one.")
  }

  name = db.names.get(user.id) else panic("every account has a name")
  issue(edit db, :account(user.id), Request { name, reason }, tx.now).number
}

// Otherwise one person could use up the day's numbers, and fill the log, by joining and leaving.
fn has_taken_too_many(db: State, customer_id: Str, now: Moment) -> Bool {
  latest =
    db.log.all_with_key(it => it.customer, customer_id).reversed().limit(max_per_hour).values()
  latest.count(entry => now - entry.ticket.joined_at < 1h) == max_per_hour
}

// For someone who has no phone or no account. They look after it by its code, or ask a clerk to.
// Returns the text of a Slip.
export mutation issue_on_paper(
  _clerk: Staff,
  edit db: State,
  edit tx: Tx,
  name: UserName,
  reason: Reason,
) -> ShownOnce {
  ticket = issue(edit db, :clerk, Request { name, reason }, tx.now)
  give_code(edit db, ticket)
}

// Returns the text of a Slip.
export mutation issue_at_stand(
  user: User,
  edit db: State,
  edit tx: Tx,
  name: UserName,
  reason: Reason,
) -> ShownOnce {
  // Only a stand may, however many it has issued.
  claim succeeds
    == ((old db).stands.has(user.id) and old db.is_open and old db.line.tickets.size < 450)

  if not access.is_stand(db, user) { fail calls.forbidden("Only a stand can do that.") }
  ticket = issue(edit db, :stand, Request { name, reason }, tx.now)
  give_code(edit db, ticket)
}

// For a code that's lost, or that someone else has seen. Returns the text of a Slip.
export mutation replace_code(_clerk: Staff, edit db: State, id: Int) -> ShownOnce {
  claim succeeds
    == any ticket in old db.line.tickets { ticket.id == id and ticket.customer_id is none }

  // Nothing else changes, about this ticket or any other.
  claim identical(db, State { ..old db, codes: db.codes })
    and db.codes.differs_only_at(old db.codes, id)

  ticket = db.line.tickets.first_where(it => it.id == id)
    else fail calls.invalid("That ticket is no longer in the line.")
  if ticket.customer_id is not none { fail calls.invalid("Only a paper ticket has a code.") }
  give_code(edit db, ticket)
}

fn give_code(edit db: State, ticket: Ticket) -> ShownOnce {
  slip = Slip { number: ticket.number, code: codes.draw() }
  hash = codes.hash_of(slip.code)
  db.codes.put(ticket.id, hash)

  // The library's own tokens are too long to type.
  backend.show_once(new_token.any_new(slip.to_text(), hash))
}

fn issue(edit db: State, issuer: Issuer, take request: Request, now: Moment) -> Ticket {
  spec room = if issuer is :clerk { 500 } else { 450 }
  claim succeeds == (old db.is_open and old db.line.tickets.size < room)

  if not db.is_open { fail calls.invalid("The line is closed to new tickets.") }
  if db.line.tickets.size >= line.max_size {
    fail calls.invalid("The line is full. Please try again in a while.")
  }

  if issuer is not :clerk and db.line.tickets.size >= max_size_without_clerk {
    fail calls.invalid("The line is nearly full. Please ask a clerk for a paper ticket.")
  }

  customer_id: Text? = if issuer is :account(id) { id } else { none }
  ticket = db.line.join(customer_id, now)
  db.requests.insert(ticket.id, Private(customer_id else paper_owner, request))
  ticket
}

export mutation leave(user: User, edit db: State, edit tx: Tx, id: Int) {
  db.end_in_line(access.held_position(db, user, id), :left, tx.now)
}

export mutation leave_by_code(edit db: State, edit tx: Tx, code: Text) by anyone {
  position = access.position_by_code(edit db, code, tx.now)
  db.end_in_line(position, :left, tx.now)
}

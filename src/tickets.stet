// What a customer does with their ticket.
import calls
import server/backend { Tx, User }
import server/private_rows { Private }
import ./access
import ./line
import ./state { Request, State }

pub type Reason = state.Reason

// Returns the new ticket's number.
export mutation join(user: User, edit db: State, edit tx: Tx, reason: Reason) -> Int {
  if db.open_ticket_of(user.id) is some(held) {
    fail calls.invalid("You already have ticket {held.number}.")
  }

  if db.line.tickets.size >= line.max_size {
    fail calls.invalid("The line is full. Please try again in a while.")
  }

  name = db.names.get(user.id) else panic("every account has a name")
  ticket = db.line.join(user.id, tx.now)
  db.requests.insert(ticket.id, Private(user.id, Request { name, reason }))
  ticket.number
}

export mutation leave(user: User, edit db: State, edit tx: Tx, id: Int) {
  db.end_in_line(access.held_position(db, user, id), :left, tx.now)
}

// Stepping out of the line, and coming back.
import calls
import server/backend { Tx, User }
import ./access
import ./line { Errand, Ticket }
import ./state { State }

const longest_errand = 2h

export mutation step_out(user: User, edit db: State, edit tx: Tx, id: Int, back_at: Moment) {
  spec was = old db.line.tickets

  // Its holder can step out whenever they're here, until any time in the next two hours.
  claim succeeds
    == (0s < back_at - tx.now <= 2h and any ticket in was {
      ticket.id == id and access.holds(user, ticket) and ticket.errand is none
    })

  // The time that's saved is the one that they gave, or the first whole minute after it. Nobody
  // moves, and nobody else's ticket changes.
  claim if succeeds {
    db.line.tickets.size == was.size and every i, ticket in db.line.tickets {
      if was[i].id == id {
        ticket.errand is some(errand)
          and ticket == Ticket { ..was[i], errand }
          and 0s <= errand.back_at - back_at < 1m
          and errand.back_at.ms() % 60_000 == 0
      } else {
        ticket == was[i]
      }
    }
  }

  position = access.held_position(db, user, id)

  // If a return time could be put off, nobody would ever be late.
  if not db.line.tickets[position].is_here() {
    fail calls.invalid("This ticket has already stepped out, and its return time can't be changed.")
  }

  if back_at <= tx.now { fail calls.invalid("That time has already passed.") }
  if back_at > tx.now + longest_errand {
    fail calls.invalid("Choose a time within the next two hours.")
  }

  // Screens show whole minutes, so nobody is due before the time that they're shown.
  db.line.step_out(position, Errand { left_at: tx.now, back_at: back_at.round_up(1m) })
}

// Returns how many places were lost, or none for someone who was already here.
export mutation come_back(user: User, edit db: State, edit tx: Tx, id: Int) -> Int? {
  spec was = old db.line.tickets

  // Its holder is never refused, and can then be called. They're told how far they really moved.
  claim succeeds == any ticket in was { ticket.id == id and access.holds(user, ticket) }
  claim if succeeds {
    every i in 0..was.size {
      if was[i].id == id {
        (result is none) == (was[i].errand is none)
          and db.line.tickets.get(i + (result else 0)) is some(ticket)
          and ticket.id == id
          and ticket.errand is none
      }
    }
  }

  position = access.held_position(db, user, id)
  if db.line.tickets[position].is_here() { return none }
  places_lost = db.line.come_back(position, tx.now)
  db.forget_who_went_ahead(id)
  places_lost
}

// Stepping out of the line, and coming back.
import calls
import server/backend { Tx, User }
import ./access
import ./line { Errand, Ticket }
import ./rules
import ./state { State }

const longest_errand = 2h

export mutation step_out(user: User, edit db: State, edit tx: Tx, id: Int, back_at: Moment) {
  spec was = old db.line.tickets

  // Its holder can step out whenever they're here, until any time in the next two hours.
  claim succeeds
    == (0s < back_at - tx.now <= 2h and any ticket in was {
      ticket.id == id and access.holds(user, ticket) and ticket.errand is none
    })

  // The time that's saved is the one that they gave, or the first whole minute after it. Nobody
  // moves, and nobody else's ticket changes.
  claim if succeeds {
    db.line.tickets.size == was.size and every i, ticket in db.line.tickets {
      if was[i].id == id { is_out_until(back_at, was[i], ticket) } else { ticket == was[i] }
    }
  }

  start_errand(edit db, access.held_position(db, user, id), back_at, tx.now)
}

export mutation step_out_by_code(
  edit db: State,
  edit tx: Tx,
  code: Text,
  back_at: Moment,
) by anyone {
  spec was = old db.line.tickets

  // The same holds as above.
  claim succeeds
    == (0s < back_at - tx.now <= 2h and any ticket in was {
      access.holds_by_code(old db, code, ticket, tx.now) and ticket.errand is none
    })

  claim if succeeds {
    db.line.tickets.size == was.size and every i, ticket in db.line.tickets {
      if access.holds_by_code(old db, code, was[i], tx.now) {
        is_out_until(back_at, was[i], ticket)
      } else {
        ticket == was[i]
      }
    }
  }

  position = access.position_by_code(edit db, code, tx.now)
  start_errand(edit db, position, back_at, tx.now)
}

spec fn is_out_until(back_at: Moment, was: Ticket, ticket: Ticket) -> Bool {
  ticket.errand is some(errand)
    and ticket == Ticket { ..was, errand }
    and 0s <= errand.back_at - back_at < 1m
    and errand.back_at.ms() % 60_000 == 0
}

fn start_errand(edit db: State, position: Size, back_at: Moment, now: Moment) {
  // If a return time could be put off, nobody would ever be late.
  if not db.line.tickets[position].is_here() {
    fail calls.invalid("This ticket has already stepped out, and its return time can't be changed.")
  }

  if back_at <= now { fail calls.invalid("That time has already passed.") }
  if back_at > now + longest_errand {
    fail calls.invalid("Choose a time within the next two hours.")
  }

  // Screens show whole minutes, so nobody is due before the time that they're shown.
  db.line.step_out(position, Errand { left_at: now, back_at: back_at.round_up(1m) })
}

// Returns how many places were lost, or none for someone who was already here.
export mutation come_back(user: User, edit db: State, edit tx: Tx, id: Int) -> Int? {
  spec was = old db.line.tickets

  // Its holder is never refused, and can then be called. They're told how far they really moved.
  claim succeeds == any ticket in was { ticket.id == id and access.holds(user, ticket) }
  claim if succeeds {
    every i in 0..was.size {
      if was[i].id == id { is_back(was[i], i, result, db) }
    }
  }

  end_errand(edit db, access.held_position(db, user, id), tx.now)
}

export mutation come_back_by_code(edit db: State, edit tx: Tx, code: Text) -> Int? by anyone {
  spec was = old db.line.tickets

  // The same holds as above.
  claim succeeds == any ticket in was { access.holds_by_code(old db, code, ticket, tx.now) }
  claim if succeeds {
    every i in 0..was.size {
      if access.holds_by_code(old db, code, was[i], tx.now) { is_back(was[i], i, result, db) }
    }
  }

  position = access.position_by_code(edit db, code, tx.now)
  end_errand(edit db, position, tx.now)
}

spec fn is_back(was: Ticket, from: Int, places_lost: Int?, db: State) -> Bool {
  (places_lost is none) == (was.errand is none)
    and db.line.tickets.get(from + (places_lost else 0)) is some(ticket)
    and ticket.id == was.id
    and ticket.errand is none
}

fn end_errand(edit db: State, position: Size, now: Moment) -> Int? {
  // These rules have the hardest proofs, so they're proved here once, for both ways of coming back.
  claim rules.lets_nobody_overtake(old db.line, db.line, now)
  claim rules.charges_in_full(old db.line, db.line, now)
  claim rules.keeps_lists_for_errands(old db, db)

  if db.line.tickets[position].is_here() { return none }
  id = db.line.tickets[position].id
  places_lost = db.line.come_back(position, now)
  db.forget_who_went_ahead(id)
  places_lost
}

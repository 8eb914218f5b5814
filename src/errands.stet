// Stepping out of the line, and coming back.
import calls
import server/backend { Tx, User }
import ./access
import ./line { Errand }
import ./state { State }

const longest_errand = 2h

export mutation step_out(user: User, edit db: State, edit tx: Tx, id: Int, back_at: Moment) {
  position = access.held_position(db, user, id)

  // If a return time could be put off, nobody would ever be late.
  if not db.line.tickets[position].is_here() {
    fail calls.invalid("This ticket has already stepped out, and its return time can't be changed.")
  }

  if back_at <= tx.now { fail calls.invalid("That time has already passed.") }
  if back_at > tx.now + longest_errand {
    fail calls.invalid("Choose a time within the next two hours.")
  }

  // Screens show whole minutes, so nobody is due before the time that they're shown.
  db.line.step_out(position, Errand { left_at: tx.now, back_at: back_at.round_up(1m) })
}

// Returns how many places were lost. For someone who is already here, it does nothing.
export mutation come_back(user: User, edit db: State, edit tx: Tx, id: Int) -> Int {
  db.line.come_back(access.held_position(db, user, id), tx.now)
}

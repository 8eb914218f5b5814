// Opening the line, closing it, and ending the day.
import calls { Seen }
import server/backend { Staff, Tx }
import ./state { State }

// Closing only stops new tickets. Those who have one are still served.
export mutation set_open(_clerk: Staff, edit db: State, is_open: Bool) { db.is_open = is_open }

// Turns away whoever is left, and starts the numbers again from 1. `seen` has the ids of the
// tickets that the clerk agreed to turn away.
export mutation end_day(_clerk: Staff, edit db: State, edit tx: Tx, seen: Seen<List<Int>>) {
  if db.is_open { fail calls.invalid("Close the line first.") }
  if db.visits.size() > 0 {
    fail calls.invalid("Finish the visits that are at the desks first.")
  }

  seen.check_unchanged(db.line.tickets.map(ticket => ticket.id))
  db.turn_everyone_away(tx.now)
}

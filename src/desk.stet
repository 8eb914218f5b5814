// What a clerk does at their desk. Every export here takes `Staff`, so customers are refused.
import calls
import server/backend { Staff, Tx }
import ../share/desks { Desk }
import ../share/lateness
import ./account
import ./state { Call, Entry, Outcome, State, Visit }

// The clerk doesn't name a ticket, since their screen may be behind. Changes are made one at a
// time, so of two clerks who call at once, the second gets whoever is next after the first's.
// Returns the ticket's id.
export mutation call_next(clerk: Staff, edit db: State, edit tx: Tx, desk: Desk) -> Int {
  spec is_free = every id: Int {
    if (old db).visits.row(id) is some(visit) {
      visit.call.clerk_id != clerk.id and visit.call.desk != desk
    }
  }

  // A free clerk at a free desk is never refused while someone is here, and gets them at that desk.
  claim succeeds == (is_free and any waiting in old db.line.tickets { waiting.errand is none })
  claim if succeeds {
    db.visits.row(result)?.call == Call { clerk_id: clerk.id, desk, at: tx.now, is_listed: true }
  }

  if db.visit_where(visit => visit.call.clerk_id == clerk.id) is some(own) {
    fail calls.invalid("Finish with ticket {own.ticket.number} first.")
  }

  if db.visit_where(visit => visit.call.desk == desk) is some(other) {
    colleague = account.name_of(db, other.call.clerk_id)
    fail calls.invalid("{colleague} is serving someone at desk {desk}. Choose another desk.")
  }

  passed = db.line.out_at_front()
  ticket = db.line.take_next() else fail calls.invalid("Nobody is here to call right now.")
  db.list_as_going_ahead(ticket, passed)
  call = Call { clerk_id: clerk.id, desk, at: tx.now, is_listed: true }
  db.visits.insert(ticket.id, Visit { ticket, call })
  ticket.id
}

export mutation finish(_clerk: Staff, edit db: State, edit tx: Tx, id: Int) {
  end_visit(edit db, id, :served, tx.now)
}

// For someone who didn't come when they were called.
export mutation mark_no_show(_clerk: Staff, edit db: State, edit tx: Tx, id: Int) {
  claim succeeds == (old db).visits.has(id)

  end_visit(edit db, id, :no_show, tx.now)
}

// For someone who never came back from their errand. They're a no-show too, but only if they're
// still out when the clerk's answer arrives.
export mutation stop_waiting_for(_clerk: Staff, edit db: State, edit tx: Tx, id: Int) {
  claim succeeds == any ticket in old db.line.tickets {
    ticket.id == id and ticket.errand is some(errand) and tx.now - errand.back_at >= 30m
  }

  position =
    db.line.position_of(id) else fail calls.invalid("That ticket is no longer in the line.")
  back_at = db.line.tickets[position].errand?.back_at
    else fail calls.invalid("That ticket is here, and isn't at a desk yet.")
  if not lateness.is_long_overdue(back_at, tx.now) {
    fail calls.invalid("Someone who is out isn't a no-show until they're half an hour late.")
  }

  db.end_in_line(position, :no_show, tx.now)
}

// Any clerk may end any visit, so that a colleague who has gone home doesn't block a desk.
fn end_visit(edit db: State, id: Int, outcome: Outcome, now: Moment) {
  visit = db.visits.get(id) else fail calls.invalid("That ticket isn't at a desk now.")
  db.visits.remove(id)
  db.log.insert(id, Entry { ticket: visit.ticket, call: visit.call, outcome, ended_at: now })
}

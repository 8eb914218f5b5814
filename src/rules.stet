// The conditions that state.stet holds every change to. The order of the line is in line.stet.
import server/saved_state { Tx }
import ./line { Line, Ticket }
import ./roles { Role }
import ./state { paper_owner, State }

fn is_clerk(tx: Tx) -> Bool { tx.role >= Role.clerk.rank() }

pub fn sets_own_name(before: State, after: State, tx: Tx) -> Bool {
  is_clerk(tx) or after.names.all_changes(before.names, (id, _, _) => id == tx.user_id)
}

// A request's owner decides who may read it.
pub fn requests_keep_owners(before: State, after: State) -> Bool {
  after.requests.all_changes(before.requests, (_, old_row, new_row) => {
    old_row is none or old_row?.owner == new_row?.owner
  })
}

// A request is only saved along with its new ticket, and belongs to whoever holds that.
pub fn saves_requests_for_holders(before: State, after: State) -> Bool {
  are_new = after.requests.all_changes(before.requests, (id, _, _) => {
    id > before.line.last_id and after.line.has(id)
  })

  are_new and after.line.tickets.all(ticket => {
    ticket.id <= before.line.last_id
      or after.requests.get(ticket.id)?.owner == (ticket.customer_id else paper_owner)
  })
}

// So tickets that are taken from afar can't shut out someone at the counter.
pub fn leaves_places_for_paper(before: State, after: State, tx: Tx) -> Bool {
  after.line.tickets.size <= 450
    or after.line.tickets.all(
      ticket => ticket.id <= before.line.last_id or (ticket.customer_id is none and is_clerk(tx))
    )
}

pub fn gives_codes(before: State, after: State) -> Bool {
  after.line.tickets.all(ticket => {
    ticket.id <= before.line.last_id or ticket.customer_id is not none or after.codes.has(ticket.id)
  })
}

// Whoever can set a ticket's code can do all that its holder can.
pub fn keeps_codes(before: State, after: State, tx: Tx) -> Bool {
  after.codes.all_changes(before.codes, (id, _, hash) => {
    hash is not none
      and (id > before.line.last_id or is_clerk(tx))
      and after.line.tickets.any(ticket => ticket.id == id and ticket.customer_id is none)
  })
}

pub fn keeps_stands(before: State, after: State, tx: Tx) -> Bool {
  tx.role >= Role.admin.rank() or after.stands.all_changes(before.stands, (_, _, _) => false)
}

// Anyone can walk up to a stand, and would then have its role.
pub fn gives_stands_no_role(before: State, after: State, tx: Tx) -> Bool {
  tx.members.new_roles().all(it => it.role < Role.clerk.rank() or not after.stands.has(it.id))
    and after.stands.all_changes(before.stands, (id, _, row) => {
      row is none or (tx.members.get(id)?.role else 0) < Role.clerk.rank()
    })
}

pub fn gives_stands_no_ticket(before: State, after: State) -> Bool {
  none_taken = after.line.last_id == before.line.last_id or after.line.tickets.all(ticket => {
    ticket.id <= before.line.last_id
      or not (ticket.customer_id is some(customer_id) and after.stands.has(customer_id))
  })

  none_taken and after.stands.all_changes(before.stands, (id, _, row) => {
    row is none or before.open_ticket_of(id) is none
  })
}

// Otherwise a clerk could make someone's ticket a paper one, and then do as they like with it.
pub fn tickets_keep_holders(before: State, after: State) -> Bool {
  was = before.line.tickets
  in_line = after.line.tickets.all(ticket => {
    ticket.id > before.line.last_id or was.any(it => is_same_ticket(it, ticket))
  })

  in_line and after.log.all_changes(before.log, (id, _, row) => {
    entry = row else return true
    (entry.ticket.id == id and was.has(entry.ticket))
      or before.visits.get(id)?.ticket == entry.ticket
  })
}

fn is_same_ticket(a: Ticket, b: Ticket) -> Bool {
  a.id == b.id
    and a.number == b.number
    and a.customer_id == b.customer_id
    and a.joined_at == b.joined_at
}

pub fn is_by_clerk(before: State, after: State, tx: Tx) -> Bool {
  is_clerk(tx) or after.visits.all_changes(before.visits, (_, _, _) => false)
}

pub fn keeps_hours(before: State, after: State, tx: Tx) -> Bool {
  is_clerk(tx) or after.is_open == before.is_open
}

// A paper ticket is held by the clerks and by whoever has its code. Clerks may also take anyone's
// out of the line.
pub fn is_by_holder(before: State, after: State, tx: Tx) -> Bool {
  (was, now) = (before.line.tickets, after.line.tickets)
  now.all(
    ticket => holds(before, after, tx, ticket)
      or was.has(ticket)
      or is_from_stand(before, tx, ticket)
  ) and (is_clerk(tx) or was.all(ticket => holds(before, after, tx, ticket) or now.has(ticket)))
}

fn holds(before: State, after: State, tx: Tx, ticket: Ticket) -> Bool {
  if ticket.customer_id is some(customer_id) { return customer_id == tx.user_id }
  is_clerk(tx) or presents_code(before, after, ticket.id)
}

// A stand only issues a ticket, and then needs its code as anyone does.
fn is_from_stand(before: State, tx: Tx, ticket: Ticket) -> Bool {
  before.stands.has(tx.user_id)
    and ticket.id > before.line.last_id
    and ticket.customer_id is none
    and ticket.errand is none
}

fn presents_code(before: State, after: State, id: Int) -> Bool {
  after.presented.count > before.presented.count
    and before.codes.get(id) is some(hash)
    and after.presented.latest == hash
}

// Until the day is ended, someone else can take your ticket out of the line only by calling you, or
// once you're half an hour late.
pub fn drops_nobody(before: State, after: State, tx: Tx) -> Bool {
  ends_day = not before.is_open and after.line.tickets.is_empty() and after.line.last_number == 0
  if ends_day { return true }
  before.line.tickets.all(ticket => {
    after.line.has(ticket.id)
      or after.visits.has(ticket.id)
      or holds(before, after, tx, ticket)
      or minutes_late(ticket, tx.now) >= 30
  })
}

// A Line keeps everyone whose `places_lost` is 0 ahead of all later arrivals. This adds that the
// count only goes up for five full minutes past the stated time, by the server's clock.
pub fn costs_only_lateness(before: State, after: State, tx: Tx) -> Bool {
  after.line.tickets.all(ticket => {
    ticket.places_lost == 0 or before.line.tickets.any(was => {
      was.id == ticket.id and ticket.places_lost - was.places_lost <= minutes_late(was, tx.now) / 5
    })
  })
}

// This is about the order itself, whatever `places_lost` says. Whoever is ahead of you now was
// ahead of you before, or else was in one of the places that you've just forfeited.
pub fn lets_nobody_overtake(before: Line, after: Line, now: Moment) -> Bool {
  moves = after.tickets.map(ticket => move_of(before, ticket, now))
  every behind in 0..moves.size {
    every ahead in 0..behind {
      moves[ahead].from - moves[behind].from <= moves[behind].forfeit
    }
  }
}

// Whoever has just come back has moved back by all that they owe, or else is last.
pub fn charges_in_full(before: Line, after: Line, now: Moment) -> Bool {
  every to in 0..after.tickets.size - 1 {
    move = move_of(before, after.tickets[to], now)
    move.forfeit == 0 or to - move.from >= move.forfeit
  }
}

// Where a ticket was before a change, and how many places it owes for coming back in that change.
data Move { from: Size, forfeit: Size }

// A newcomer comes from behind everyone.
fn move_of(before: Line, ticket: Ticket, now: Moment) -> Move {
  // Without this, each rule's proof has to rediscover that an id is in the line only once.
  claim every i, it in before.tickets { (it.id == ticket.id) == (i == result.from) }

  was = before.tickets
  from = was.find_where(it => it.id == ticket.id) else return Move { from: was.size, forfeit: 0 }
  Move { from, forfeit: if ticket.errand is none { minutes_late(was[from], now) / 5 } else { 0 } }
}

// If a return time could be put off, nobody would ever be late. Ending the errand to start another
// takes two changes, and the first is charged.
pub fn keeps_return_times(before: State, after: State) -> Bool {
  before.line.tickets.all(was => {
    was.errand is none or after.line.tickets.all(ticket => {
      ticket.id != was.id or ticket.errand is none or ticket.errand == was.errand
    })
  })
}

// Nobody is late the moment that they leave, or holds a place all day. The extra minute is for
// rounding up.
pub fn starts_errands_now(before: State, after: State, tx: Tx) -> Bool {
  after.line.tickets.all(ticket => {
    errand = ticket.errand else return true
    before.line.tickets.any(was => was.id == ticket.id and was.errand is not none)
      or (errand.left_at == tx.now and 0s < errand.back_at - tx.now < 2h + 1m)
  })
}

fn minutes_late(ticket: Ticket, now: Moment) -> Int {
  if ticket.errand is some(errand) and now > errand.back_at {
    (now - errand.back_at) / 1m
  } else {
    0
  }
}

pub fn calls_in_turn(before: State, after: State) -> Bool {
  next = before.line.tickets.first_where(ticket => ticket.errand is none)
  after.visits.all_changes(before.visits, (id, _, visit) => {
    visit is none or (visit?.ticket == next and next?.id == id)
  })
}

// A call takes its ticket out of the line, only new tickets enter that, and a visit can end but
// can't be handed on. So two clerks never have the same ticket.
pub fn calls_once(before: State, after: State) -> Bool {
  leaves_line = after.visits.all_changes(before.visits, (id, old_visit, new_visit) => {
    new_visit is none or (old_visit is none and before.line.has(id) and not after.line.has(id))
  })

  never_returns = after.line.last_id >= before.line.last_id
    and after.line.tickets.all(
      ticket => ticket.id > before.line.last_id or before.line.has(ticket.id)
    )

  leaves_line and never_returns
}

pub fn loses_no_ticket(before: State, after: State) -> Bool {
  before.line.tickets.all(ticket => is_somewhere(after, ticket.id))
    and after.visits.all_changes(before.visits, (id, _, _) => is_somewhere(after, id))
    and after.log.all_old_rows(before.log, _ => false)
}

fn is_somewhere(db: State, id: Int) -> Bool {
  db.line.has(id) or db.visits.has(id) or db.log.has(id)
}

// The log is never rewritten, so a ticket that was logged too soon could never end, and would block
// its desk for good.
pub fn logs_only_endings(before: State, after: State) -> Bool {
  after.log.all_changes(before.log, (id, _, entry) => {
    if before.visits.has(id) != after.visits.has(id) { return before.visits.has(id) }
    before.line.has(id) and not after.line.has(id) and entry?.outcome != :served
  })
}

// Together, these three say that your list has just those who were called from behind you during
// this errand.
pub fn lists_every_passing(before: State, after: State) -> Bool {
  after.visits.all_changes(before.visits, (id, _, row) => {
    visit = row else return true
    position = before.line.position_of(id) else return true
    visit.call.is_listed and before.line.tickets[..position].all(passed => {
      after.went_ahead.get((passed.id, id)) == visit.ticket.number
    })
  })
}

pub fn lists_only_passings(before: State, after: State) -> Bool {
  after.went_ahead.all_changes(before.went_ahead, ((id, called_id), _, number) => {
    if number is none { return true }
    position = before.line.position_of(called_id) else return false
    after.visits.get(called_id)?.ticket.number == number
      and before.line.tickets[..position].any(passed => passed.id == id)
      and is_out(after, id)
  })
}

pub fn keeps_lists_for_errands(before: State, after: State) -> Bool {
  are_kept = after.went_ahead.all_changes(before.went_ahead, ((id, _), _, number) => {
    number is not none or not is_out(after, id)
  })

  are_kept and before.line.tickets.all(was => {
    was.errand is none or is_out(after, was.id) or after.went_ahead.count_under(was.id) == 0
  })
}

fn is_out(db: State, id: Int) -> Bool {
  db.line.tickets.any(ticket => ticket.id == id and ticket.errand is not none)
}

pub fn has_one_ticket_each(db: State) -> Bool {
  open_tickets = db.line.tickets + db.visits.all().map(row => row.value().ticket)
  are_distinct(open_tickets.filter_map(ticket => copy ticket.customer_id))
}

pub fn has_one_visit_each(db: State) -> Bool {
  calls = db.visits.all().map(row => row.value().call)
  are_distinct(calls.map(call => copy call.clerk_id)) and are_distinct(calls.map(call => call.desk))
}

fn are_distinct<T: Key + Copy + Owned>(values: [T]) -> Bool { Set.of(values).size == values.size }

// ## The last two again, in the form that's proved

pub spec fn no_two_visits_clash(db: State) -> Bool {
  every id: Int {
    every other_id: Int {
      if id != other_id and db.visits.row(id) is some(a) and db.visits.row(other_id) is some(b) {
        a.call.clerk_id != b.call.clerk_id and a.call.desk != b.call.desk
      }
    }
  }
}

pub spec fn no_two_tickets_share_a_holder(db: State) -> Bool {
  waiting = db.line.tickets
  in_line = every i in 0..waiting.size {
    every j in 0..i { are_held_apart(waiting[i], waiting[j]) }
  }

  at_desks = every id: Int {
    if db.visits.row(id) is some(visit) {
      every ticket in waiting { are_held_apart(visit.ticket, ticket) } and every other_id: Int {
        if id != other_id and db.visits.row(other_id) is some(other) {
          are_held_apart(visit.ticket, other.ticket)
        }
      }
    }
  }

  in_line and at_desks
}

spec fn are_held_apart(a: Ticket, b: Ticket) -> Bool {
  a.customer_id is none or a.customer_id != b.customer_id
}

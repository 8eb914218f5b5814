// The line itself: who is waiting, and in what order. Only this file can change a Line, so its
// claims hold whatever the rest of the server does.
import server/store
import ../share/lateness

// The line is saved whole at each change, so it has to stay small.
pub const max_size = 500

pub data Errand { left_at: Moment, back_at: Moment }

// `id` counts arrivals and is never used again, so the lower of two ids joined earlier. `number` is
// what people see. `customer_id` is none on a paper ticket, whose holder has no account.
pub data Ticket {
  id: Int,
  number: Int,
  customer_id: Text?,
  joined_at: Moment,
  errand: Errand? = none,
  places_lost: Size = 0,
}

pub fn Ticket.is_here(self) -> Bool { @errand is none }

pub type Line {
  pub readonly tickets: List<Ticket> = [],  // from the front to the back
  pub readonly last_id: Int = 0,
  pub readonly last_number: Int = 0,
}
  claim every ticket in @tickets { ticket.id <= @last_id and ticket.number <= @last_number }
  // No two people in the line have the same ticket, or the same number.
  // allow(slow-guard): a line has at most `max_size` tickets
  claim every behind in 0..@tickets.size {
    every ahead in 0..behind {
      @tickets[ahead].id != @tickets[behind].id
        and @tickets[ahead].number != @tickets[behind].number
    }
  }
  // Unless you've lost places by being late, everyone ahead of you joined before you.
  // allow(slow-guard): a line has at most `max_size` tickets
  claim every behind in 0..@tickets.size {
    every ahead in 0..behind {
      @tickets[behind].places_lost > 0 or @tickets[ahead].id < @tickets[behind].id
    }
  }
  // No other method starts, ends or changes an errand.
  claim every method except [step_out, come_back] { keeps_errands(old self, self) }

spec fn keeps_errands(before: Line, after: Line) -> Bool {
  every ticket in after.tickets {
    (ticket.id > before.last_id and ticket.errand is none)
      or any was in before.tickets { was.id == ticket.id and was.errand == ticket.errand }
  }
}

pub Line is store.Row

pub fn Line.new() -> Line { Line {} }

pub fn Line.ticket_of(self, customer_id: Str) -> Ticket? {
  @tickets.first_where(ticket => ticket.customer_id == customer_id)
}

// The front of the line is position 0.
pub fn Line.position_of(self, id: Int) -> Size? { @tickets.find_where(ticket => ticket.id == id) }

pub fn Line.has(self, id: Int) -> Bool { @tickets.any(ticket => ticket.id == id) }

pub fn Line.join(edit self, take customer_id: Text?, now: Moment) -> Ticket {
  // A newcomer goes to the back, with an id that nobody has had.
  claim @tickets == old @tickets + [result]
  claim result.id > old @last_id and result.customer_id == old customer_id

  @last_id += 1
  @last_number += 1
  ticket = Ticket { id: @last_id, number: @last_number, customer_id, joined_at: now }
  @tickets.push(ticket)
  ticket
}

pub fn Line.step_out(edit self, position: Size, errand: Errand) {
  require position < @tickets.size

  // Stepping out moves nobody, and costs nothing.
  claim @tickets.size == old @tickets.size
  claim every i, was in old @tickets {
    @tickets[i] == if i == position { Ticket { ..was, errand } } else { was }
  }

  @tickets[position].errand = errand
}

// Returns how many places the ticket has moved back.
pub fn Line.come_back(edit self, position: Size, now: Moment) -> Size {
  require position < @tickets.size

  spec was = old @tickets
  spec overdue = if was[position].errand is some(errand) { now - errand.back_at } else { 0s }

  // It's one place for each full five minutes, or all that there are.
  claim result == min(max(0, overdue / 5m), was.size - 1 - position)
  claim @tickets.size == was.size
  claim @tickets[position + result].id == was[position].id
  claim @tickets[position + result].errand is none
  claim @tickets[position + result].places_lost == was[position].places_lost + result

  // Those who are passed move up by one, and everyone else stays where they were.
  claim every i, ticket in @tickets {
    if position <= i < position + result {
      ticket == was[i + 1]
    } else {
      i == position + result or ticket == was[i]
    }
  }

  var ticket = @tickets[position]
  back_at = ticket.errand?.back_at else return 0
  places = min(lateness.places_owed(back_at, now), @tickets.size - 1 - position)
  ticket.errand = none
  ticket.places_lost += places
  _ = @tickets.remove(position)
  @tickets.insert(position + places, ticket)
  places
}

// Those whom the next call would pass over.
pub fn Line.out_at_front(self) -> List<Ticket> {
  @tickets[..(@tickets.find_where(ticket => ticket.is_here()) else @tickets.size)]
}

// Removes and returns the person to call, or none if nobody is here.
pub fn Line.take_next(edit self) -> Ticket? {
  spec was = old @tickets
  claim (result is none) == every ticket in was { ticket.errand is not none }

  // It's the first in line who is here, and the rest keep their order.
  claim if result is some(called) {
    any i in 0..was.size {
      called == was[i]
        and called.errand is none
        and @tickets == was[..i] + was[i + 1..]
        and every ahead in 0..i { was[ahead].errand is not none }
    }
  } else {
    @tickets == was
  }

  // Nobody who is here and has lost no places is passed over for someone who joined later.
  claim if result is some(called) {
    every waiting in was {
      if waiting.errand is none and waiting.places_lost == 0 { called.id <= waiting.id }
    }
  }

  @remove(try @tickets.find_where(ticket => ticket.is_here()))
}

pub fn Line.remove(edit self, position: Size) -> Ticket {
  require position < @tickets.size

  spec was = old @tickets
  claim result == was[position] and @tickets == was[..position] + was[position + 1..]

  @tickets.remove(position)
}

// Empties the line and returns who was in it. The next number is then 1.
pub fn Line.start_over(edit self) -> List<Ticket> {
  @last_number = 0
  replace(edit @tickets, [])
}

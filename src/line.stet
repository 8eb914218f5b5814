// The line itself: who is waiting, and in what order. Only this file can change a Line, so its
// claims hold whatever the rest of the server does.
import server/store

// The line is saved whole at each change, so it has to stay small.
pub const max_size = 500

// `id` counts arrivals and is never used again, so the lower of two ids joined earlier. `number` is
// what people see. `customer_id` is none on a paper ticket, whose holder has no account.
pub data Ticket { id: Int, number: Int, customer_id: Text?, joined_at: Moment }

pub type Line {
  pub readonly tickets: List<Ticket> = [],  // from the front to the back
  pub readonly last_id: Int = 0,
  pub readonly last_number: Int = 0,
}
  claim every ticket in @tickets { ticket.id <= @last_id and ticket.number <= @last_number }
  // No two people in the line have the same ticket, or the same number.
  // allow(slow-guard): a line has at most `max_size` tickets
  claim every behind in 0..@tickets.size {
    every ahead in 0..behind {
      @tickets[ahead].id != @tickets[behind].id
        and @tickets[ahead].number != @tickets[behind].number
    }
  }

pub Line is store.Row

pub fn Line.new() -> Line { Line {} }

pub fn Line.ticket_of(self, customer_id: Str) -> Ticket? {
  @tickets.first_where(ticket => ticket.customer_id == customer_id)
}

pub fn Line.join(edit self, take customer_id: Text?, now: Moment) -> Ticket {
  // A newcomer goes to the back, with an id that nobody has had.
  claim @tickets == old @tickets + [result]
  claim result.id > old @last_id and result.customer_id == old customer_id

  @last_id += 1
  @last_number += 1
  ticket = Ticket { id: @last_id, number: @last_number, customer_id, joined_at: now }
  @tickets.push(ticket)
  ticket
}

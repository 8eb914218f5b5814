// Stepping out, coming back and leaving, which go by an account or by a code.
import ../../src/errands
import ../../src/tickets
import ./walk_in

// What gives this page the right to act for a ticket.
pub type Hold = account | code(Text)

pub fn step_out(hold: Hold, id: Int, back_at: Moment) {
  match hold {
    :account => await Server.errands.step_out(id, back_at)
    :code(code) => await walk_in.save(() => await Server.errands.step_out_by_code(code, back_at))
  }
}

pub fn come_back(hold: Hold, id: Int) -> Int? {
  match hold {
    :account => await Server.errands.come_back(id)
    :code(code) => await walk_in.save(() => await Server.errands.come_back_by_code(code))
  }
}

pub fn leave(hold: Hold, id: Int) {
  match hold {
    :account => await Server.tickets.leave(id)
    :code(code) => await walk_in.save(() => await Server.tickets.leave_by_code(code))
  }
}

// Proves that replies give nothing away. Each function does the same thing twice, changing only
// what's secret, and compares the answers, including any refusal. Nothing calls them.
import random { Rng }
import server/backend { Now, Staff, Tx, User }
import ./board
import ./codes
import ./errands
import ./line { Ticket }
import ./roles { Role }
import ./standing
import ./state { Reason, State, UserName }
import ./tickets

type Answer<T, E> = replied(T) | refused(E)

fn answer<T, E>(ask: fn() -> T fails E) -> Answer<T, E> {
  :replied(ask() catch refusal { return :refused(refusal) })
}

// ## The public screen

spec fn look_alike(a: Ticket, b: Ticket) -> Bool {
  a.number == b.number and (a.errand is none) == (b.errand is none)
}

// Names, reasons and the return times of those in line may all differ.
spec fn look_alike_in_public(a: State, b: State) -> Bool {
  a.is_open == b.is_open
    and identical(a.visits, b.visits)
    and a.line.last_number == b.line.last_number
    and a.line.tickets.size == b.line.tickets.size
    and every i, ticket in a.line.tickets { look_alike(ticket, b.line.tickets[i]) }
}

pub fn numbers_tell_nothing(a: State, b: State) -> ProofOnly<Bool> fails nothing {
  proved require look_alike_in_public(a, b)
  claim result

  (first, second) = (answer(() => board.numbers(a)), answer(() => board.numbers(b)))
  proof_only(identical(first, second))
}

// A proof can't compare walks of two different logs. So where a reply walks the log, the return
// time of a ticket that ended while it was out is left to privacy.tests.
pub fn pace_tells_nothing(a: State, b: State, now: Now) -> ProofOnly<Bool> fails nothing {
  proved require look_alike_in_public(a, b) and identical(a.log, b.log)
  claim result

  first = answer(() => board.time_per_call(a, now))
  second = answer(() => board.time_per_call(b, now))
  proof_only(identical(first, second))
}

// ## What a customer can ask or do

// They also know their own name, their own ticket and their own requests, and the public screen has
// shown them who went ahead of whom.
spec fn look_alike_to_customer(a: State, b: State, user: User) -> Bool {
  user.role < Role.clerk.rank()
    and look_alike_in_public(a, b)
    and identical(a.log, b.log)
    and identical(a.went_ahead, b.went_ahead)
    and a.names.row(user.id) == b.names.row(user.id)
    and a.stands.has(user.id) == b.stands.has(user.id)
    and every i, ticket in a.line.tickets {
      other = b.line.tickets[i]
      if ticket.customer_id == user.id or other.customer_id == user.id { ticket == other }
    }
    and every id: Int {
      (row, other) = (a.requests.row(id), b.requests.row(id))
      if row?.owner == user.id or other?.owner == user.id { identical(row, other) }
    }
}

pub fn own_screen_tells_nothing(a: State, b: State, user: User, now: Now) -> ProofOnly<Bool>
    fails nothing {
  proved require look_alike_to_customer(a, b, user)
  claim result

  first = answer(() => standing.mine(user, a, now))
  second = answer(() => standing.mine(user, b, now))
  proof_only(identical(first, second))
}

// Add a case for each new mutation that a customer may send.
pub type Action =
  | join(Reason)
  | leave(id: Int)
  | step_out(id: Int, back_at: Moment)
  | come_back(id: Int)

fn act(user: User, edit db: State, edit tx: Tx, action: Action) -> Int? {
  match action {
    :join(reason) => return tickets.join(user, edit db, edit tx, reason)
    :leave(id) => tickets.leave(user, edit db, edit tx, id)
    :step_out(id, back_at) => errands.step_out(user, edit db, edit tx, id, back_at)
    :come_back(id) => return errands.come_back(user, edit db, edit tx, id)
  }

  none
}

pub fn acting_tells_nothing(
  edit a: State,
  edit b: State,
  user: User,
  edit tx: Tx,
  action: Action,
) -> ProofOnly<Bool> fails nothing {
  proved require look_alike_to_customer(a, b, user)
  claim result

  first = answer(() => act(user, edit a, edit tx, action))
  second = answer(() => act(user, edit b, edit tx, action))
  proof_only(identical(first, second))
}

// ## What a code can ask or do

// Its holder also knows the ticket and the request that it opens. The codes are the same, since a
// guess that's right in just one of the two would tell them apart.
spec fn look_alike_to_code(a: State, b: State, code: Str) -> Bool {
  look_alike_in_public(a, b)
    and identical(a.log, b.log)
    and identical(a.went_ahead, b.went_ahead)
    and identical(a.codes, b.codes)
    and every i, ticket in a.line.tickets {
      other = b.line.tickets[i]
      if is_code_of(a, code, ticket.id) or is_code_of(a, code, other.id) { ticket == other }
    }
    and every id: Int {
      if is_code_of(a, code, id) { identical(a.requests.row(id), b.requests.row(id)) }
    }
}

spec fn is_code_of(db: State, code: Str, id: Int) -> Bool {
  db.codes.row(id) == codes.hash_of(code)
}

pub fn coded_screen_tells_nothing(a: State, b: State, code: Text, now: Now) -> ProofOnly<Bool>
    fails nothing {
  proved require look_alike_to_code(a, b, code)
  claim result

  first = answer(() => standing.by_code(a, now, code))
  second = answer(() => standing.by_code(b, now, code))
  proof_only(identical(first, second))
}

// Add a case for each new mutation that takes a code.
pub type CodedAction = leave | step_out(back_at: Moment) | come_back

fn act_by_code(edit db: State, edit tx: Tx, code: Text, action: CodedAction) -> Int? {
  match action {
    :leave => tickets.leave_by_code(edit db, edit tx, code)
    :step_out(back_at) => errands.step_out_by_code(edit db, edit tx, code, back_at)
    :come_back => return errands.come_back_by_code(edit db, edit tx, code)
  }

  none
}

pub fn acting_by_code_tells_nothing(
  edit a: State,
  edit b: State,
  edit tx: Tx,
  code: Text,
  action: CodedAction,
) -> ProofOnly<Bool> fails nothing {
  proved require look_alike_to_code(a, b, code)
  claim result

  first = answer(() => act_by_code(edit a, edit tx, code, action))
  second = answer(() => act_by_code(edit b, edit tx, code, action))
  proof_only(identical(first, second))
}

// ## Saving a reason
// The proofs above hide a request. These show that what's typed goes nowhere else: not into the
// reply, another table, or a job in the Tx.

spec fn differ_only_in_newest_request(a: State, b: State) -> Bool {
  identical(a, State { ..b, requests: a.requests })
    and a.requests.differs_only_at(b.requests, a.line.last_id)
}

pub fn joining_copies_nothing(
  edit a: State,
  edit b: State,
  user: User,
  edit tx: Tx,
  reasons: (Reason, Reason),
) -> ProofOnly<Bool> fails nothing {
  proved require identical(a, b)
  claim result

  first = answer(() => tickets.join(user, edit a, edit tx, reasons.0))
  second = answer(() => tickets.join(user, edit b, edit tx, reasons.1))
  proof_only(
    identical(first, second) and differ_only_in_newest_request(a, b) and identical(tx, old tx)
  )
}

// Gives both tries the same luck, so that they draw the same code.
type Luck { rng: Rng }

Luck is Random {
  fn below(edit self, n: Int) -> Int {
    if n < 1 { 0 } else { @rng.below(n) }
  }

  fn bytes(edit self, n: Int) -> List<u8> { @rng.bytes(n) }
}

pub fn issuing_on_paper_copies_nothing(
  edit a: State,
  edit b: State,
  clerk: Staff,
  edit tx: Tx,
  rng: Rng,
  names: (UserName, UserName),
  reasons: (Reason, Reason),
) -> ProofOnly<Bool> fails nothing {
  proved require identical(a, b)
  claim result

  first = with Random = Luck { rng } {
    answer(() => tickets.issue_on_paper(clerk, edit a, edit tx, names.0, reasons.0))
  }

  second = with Random = Luck { rng } {
    answer(() => tickets.issue_on_paper(clerk, edit b, edit tx, names.1, reasons.1))
  }

  proof_only(
    identical(first, second) and differ_only_in_newest_request(a, b) and identical(tx, old tx)
  )
}

pub fn issuing_at_stand_copies_nothing(
  edit a: State,
  edit b: State,
  user: User,
  edit tx: Tx,
  rng: Rng,
  names: (UserName, UserName),
  reasons: (Reason, Reason),
) -> ProofOnly<Bool> fails nothing {
  proved require identical(a, b)
  claim result

  first = with Random = Luck { rng } {
    answer(() => tickets.issue_at_stand(user, edit a, edit tx, names.0, reasons.0))
  }

  second = with Random = Luck { rng } {
    answer(() => tickets.issue_at_stand(user, edit b, edit tx, names.1, reasons.1))
  }

  proof_only(
    identical(first, second) and differ_only_in_newest_request(a, b) and identical(tx, old tx)
  )
}

// What the server saves, and the rules that it follows. Rows are held in memory, and each change is
// synced to a log on disk before the reply is sent.
import server/members
import server/private_rows { Private }
import server/saved_state
import server/store
import ../share/desks { Desk }
import ./codes { Hash, Presented }
import ./line { Line, Ticket }
import ./roles { Role }
import ./rules

// A form shows the message that follows each `where`.
pub type UserName = Text
  where not it.is_blank() and it.char_count() <= 100, "Enter a name of up to 100 characters."

pub type Reason = Text
  where not it.is_blank() and it.char_count() <= 140, "Say what you need, in up to 140 characters."

// Who has come, and why.
pub data Request { name: UserName, reason: Reason }

// No account has this id, so a paper ticket's request is only read by a clerk or by its code.
pub const paper_owner = "clerks"

// `is_listed` is false for a call that was saved before the State had `went_ahead`.
pub data Call { clerk_id: Text, desk: Desk, at: Moment, is_listed: Bool = false }

// A ticket that has been called, and isn't finished with.
pub data Visit { ticket: Ticket, call: Call }

pub type Outcome = served | no_show | left | turned_away

// A ticket that has ended. `call` is none if it never reached a desk.
pub data Entry { ticket: Ticket, call: Call?, outcome: Outcome, ended_at: Moment }

pub data EntryIndexes { customer: store.Index<Text>, ended_at: store.Index<Moment> }

pub EntryIndexes is store.Indexes<Int, Entry> {
  fn add_keys(edit self, _id: Int, entry: Entry) {
    if entry.ticket.customer_id is some(customer_id) { @customer.add(customer_id) }
    @ended_at.add(entry.ended_at)
  }
}

pub data CodeIndexes { hash: store.Index<Hash> }

pub CodeIndexes is store.Indexes<Int, Hash> {
  fn add_keys(edit self, _id: Int, hash: Hash) { @hash.add_unique(hash) }
}

// A ticket moves from `line` to `visits` to `log`. Each Int key is a ticket's id.
pub type State {
  pub names: store.Table<Text, UserName> = store.Table(),  // by user id
  pub is_open: Bool = true,
  pub line: Line = Line(),
  pub requests: store.Table<Int, Private<Request>> = store.Table(),
  pub visits: store.Table<Int, Visit> = store.Table(),
  pub log: store.Table<Int, Entry, store.InMemory, EntryIndexes> = store.Table(),

  // The number of each ticket that was called from behind one that's out, until that errand ends.
  // The key has the id of the one that's out, and then of the one that was called.
  pub went_ahead: store.Table<(Int, Int), Int> = store.Table(),

  // Each paper ticket's current code. One that an earlier release issued may have none.
  pub codes: store.Table<Int, Hash, store.InMemory, CodeIndexes> = store.Table(),
  pub presented: Presented = Presented(),

  // The accounts that are stands, by user id. Each has a customer's rank, since there's no other
  // below a clerk's.
  pub stands: store.Table<Text, ()> = store.Table(),
}

pub State is store.Tables

pub const database = saved_state.Database<State>.new()

// Users sign in with an email address that they've shown is theirs. Their session is in a cookie.
pub const store_options: saved_state.Options = saved_state.Options {
  members: members.Options {
    token_transport: :cookie,
    names: :confirmed_emails,
    // So that an admin who leaves can be removed by another.
    top_role: Role.admin.rank(),
  },
}

pub State is saved_state.Stored {
  keeps_members = true
  keeps_jobs = true
  staff_role = Role.clerk.rank()  // The lowest rank for an export that takes `Staff`.

  // This runs after every change, whichever mutation, job or sign-up made it. If a rule is broken,
  // nothing is saved.
  fn rules(before: State, after: State, edit tx: saved_state.Tx) {
    own_name = tx.keeps_rule(
      "only clerks can set someone else's name",
      rules.sets_own_name(before, after, tx),
    )
    proved require own_name

    owners_kept =
      tx.keeps_rule("a request keeps its owner", rules.requests_keep_owners(before, after))
    proved require owners_kept

    by_clerk =
      tx.keeps_rule("only a clerk calls or ends a visit", rules.is_by_clerk(before, after, tx))
    proved require by_clerk

    hours_kept =
      tx.keeps_rule("only a clerk opens or closes the line", rules.keeps_hours(before, after, tx))
    proved require hours_kept

    by_holder = tx.keeps_rule(
      "only its holder changes a waiting ticket",
      rules.is_by_holder(before, after, tx),
    )
    proved require by_holder

    for_lateness =
      tx.keeps_rule("only lateness costs a place", rules.costs_only_lateness(before, after, tx))
    proved require for_lateness

    in_order = tx.keeps_rule(
      "nothing else moves anyone back",
      rules.lets_nobody_overtake(before.line, after.line, tx.now),
    )
    proved require in_order

    in_full = tx.keeps_rule(
      "lateness is charged in full",
      rules.charges_in_full(before.line, after.line, tx.now),
    )
    proved require in_full

    times_kept =
      tx.keeps_rule("a return time can't be changed", rules.keeps_return_times(before, after))
    proved require times_kept

    due_soon = tx.keeps_rule(
      "a new errand ends in the next two hours",
      rules.starts_errands_now(before, after, tx),
    )
    proved require due_soon

    in_turn = tx.keeps_rule("whoever is called was next", rules.calls_in_turn(before, after))
    proved require in_turn

    once = tx.keeps_rule("no ticket is called twice", rules.calls_once(before, after))
    proved require once

    none_lost = tx.keeps_rule("no ticket vanishes", rules.loses_no_ticket(before, after))
    proved require none_lost

    not_dropped =
      tx.keeps_rule("nobody is dropped from the line", rules.drops_nobody(before, after, tx))
    proved require not_dropped

    holders_kept = tx.keeps_rule(
      "a ticket keeps its holder and its number",
      rules.tickets_keep_holders(before, after),
    )
    proved require holders_kept

    for_holders = tx.keeps_rule(
      "a request belongs to its ticket's holder",
      rules.saves_requests_for_holders(before, after),
    )
    proved require for_holders

    as_it_ends =
      tx.keeps_rule("a ticket is logged only as it ends", rules.logs_only_endings(before, after))
    proved require as_it_ends

    all_listed = tx.keeps_rule(
      "a call is listed for everyone that it passes",
      rules.lists_every_passing(before, after),
    )
    proved require all_listed

    truly_listed = tx.keeps_rule(
      "only a call from behind you is listed",
      rules.lists_only_passings(before, after),
    )
    proved require truly_listed

    for_errand = tx.keeps_rule(
      "a list lasts as long as its errand",
      rules.keeps_lists_for_errands(before, after),
    )
    proved require for_errand

    room_left = tx.keeps_rule(
      "the last places are kept for a clerk's paper tickets",
      rules.leaves_places_for_paper(before, after, tx),
    )
    proved require room_left

    codes_given =
      tx.keeps_rule("every new paper ticket has a code", rules.gives_codes(before, after))
    proved require codes_given

    codes_kept = tx.keeps_rule(
      "only a paper ticket has a code, and only a clerk replaces it",
      rules.keeps_codes(before, after, tx),
    )
    proved require codes_kept

    by_admin =
      tx.keeps_rule("only an admin makes or undoes a stand", rules.keeps_stands(before, after, tx))
    proved require by_admin

    // A proof can't tell which roles a change has set, so people.stet has claims for this.
    tx.guard_rule("a stand is never a clerk", rules.gives_stands_no_role(before, after, tx))

    no_ticket =
      tx.keeps_rule("a stand holds no ticket", rules.gives_stands_no_ticket(before, after))
    proved require no_ticket

    // No change can break the invariants below, so nobody gets a 500 from one.
    if not tx.skips_proof {
      proved require if rules.no_two_tickets_share_a_holder(before) {
        rules.no_two_tickets_share_a_holder(after)
      }

      proved require if rules.no_two_visits_clash(before) { rules.no_two_visits_clash(after) }
    }
  }

  fn invariants(_before: State, after: State, edit checks: saved_state.Checks) {
    checks.guard_rule("nobody holds two tickets", rules.has_one_ticket_each(after))
    checks.guard_rule("each clerk and desk has one customer", rules.has_one_visit_each(after))
  }
}

pub proof fn new_state_keeps_invariants() {
  claim rules.no_two_tickets_share_a_holder(State {}) and rules.no_two_visits_clash(State {})
}

// ## Finding and moving tickets

pub fn State.visit_where(self, is_wanted: fn(Visit) -> Bool) -> Visit? {
  @visits.all().values().first_where(visit => is_wanted(visit))
}

// The ticket that a customer has in the line or at a desk.
pub fn State.open_ticket_of(self, customer_id: Str) -> Ticket? {
  @line.ticket_of(customer_id)
    else @visit_where(visit => visit.ticket.customer_id == customer_id)?.ticket
}

pub fn State.list_as_going_ahead(edit self, called: Ticket, passed: [Ticket]) {
  for done, ticket in passed {
    invariant every i in 0..done { @went_ahead.row((passed[i].id, called.id)) == called.number }
    invariant every key: (Int, Int) {
      @went_ahead.row(key) == (old @went_ahead).row(key)
        or (key.1 == called.id and any i in 0..done { passed[i].id == key.0 })
    }

    @went_ahead.put((ticket.id, called.id), called.number)
  }
}

pub fn State.forget_who_went_ahead(edit self, id: Int) { _ = @went_ahead.remove_range(:under(id)) }

pub fn State.end_in_line(edit self, position: Size, outcome: Outcome, now: Moment) {
  ticket = @line.remove(position)
  @forget_who_went_ahead(ticket.id)
  @log.insert(ticket.id, Entry { ticket, call: none, outcome, ended_at: now })
}

pub fn State.turn_everyone_away(edit self, now: Moment) {
  claim every ticket in old @line.tickets { @log.has(ticket.id) }

  @went_ahead.clear()
  left_over = @line.start_over()
  for done, ticket in left_over {
    invariant every i in 0..done { @log.has(left_over[i].id) }
    invariant every id: Int {
      if (old @log).has(id) { identical(@log.row(id), (old @log).row(id)) }
    }

    invariant every id: Int {
      if @log.row(id) is some(entry) and not (old @log).has(id) {
        entry.ticket.id == id and left_over.has(entry.ticket) and entry.outcome is :turned_away
      }
    }

    @log.insert(ticket.id, Entry { ticket, call: none, outcome: :turned_away, ended_at: now })
  }
}

// These tests break each rule on purpose. The mutations never do, so nothing else would notice if a
// rule were weakened or removed.
import ./line { Errand, forge_ticket, move_ticket }

const noon = Moment.epoch() + 12h

// Ann's ticket, 1, is in the log. Kim has Bo's, 2, at desk 1. Cy, Di and Ed are in line, but Cy is
// out, and four minutes late.
fn sample() -> State {
  var db = State {}
  for customer in ["ann", "bo", "cy", "di", "ed"] { issue(edit db, customer, customer) }

  log_as(edit db, db.line.remove(0), :left)
  seat(edit db, db.line.remove(0), "kim", 1)
  db.line.step_out(0, Errand { left_at: noon - 1h, back_at: noon - 4m })
  db.stands.put("door", ())
  db
}

fn issue(edit db: State, customer_id: Text?, owner: Str) {
  id = db.line.join(customer_id, noon).id
  db.requests.insert(id, request_of(owner))
  if customer_id is none { db.codes.put(id, codes.hash_of("code {id}")) }
}

fn request_of(owner: Str) -> Private<Request> {
  Private(owner, Request { name: "Someone", reason: "Renew a permit" })
}

fn seat(edit db: State, take ticket: Ticket, clerk_id: Str, desk: Desk) {
  db.visits.put(ticket.id, Visit {
    ticket,
    call: Call { clerk_id, desk, at: noon, is_listed: true },
  })
}

// Calls Di, who passes Cy.
fn call_di(edit db: State, clerk_id: Str = "lee", desk: Desk = 2) {
  seat(edit db, db.line.remove(1), clerk_id, desk)
  db.went_ahead.put((3, 4), 4)
}

fn log_as(edit db: State, take ticket: Ticket, outcome: Outcome) {
  db.log.put(ticket.id, Entry { ticket, call: none, outcome, ended_at: noon })
}

// Returns the name of the rule that the edit breaks, if any. Lee is a clerk, and "door" is a stand.
fn broken_by(user_id: Str, make_edit: fn(edit State)) -> Text? {
  broken_from(sample(), noon, user_id, make_edit)
}

fn broken_from(before: State, now: Moment, user_id: Str, make_edit: fn(edit State)) -> Text? {
  role: Role = match user_id {
    "lee" => :clerk
    "admin" => :admin
    else => :customer
  }

  var after = copy before, tx = saved_state.fake_tx(user_id, now, role.rank())
  make_edit(edit after)
  saved_state.run_rules(before, after, edit tx)
  tx.broken_rule.map(rule => "{rule.text()}")
}

test "only clerks can set someone else's name" {
  expect broken_by(each("ann", "lee"), db => db.names.put("ann", "Ann")) is none
  expect broken_by("bo", db => db.names.put("ann", "Ann")) is not none
}

test "a request keeps its owner" {
  expect broken_by("cy", db => db.requests.put(4, request_of("cy"))) == "a request keeps its owner"
}

test "a request belongs to its ticket's holder" {
  rule = "a request belongs to its ticket's holder"
  expect broken_by("ann", db => issue(edit db, "ann", "ann")) is none
  expect broken_by("lee", db => issue(edit db, none, paper_owner)) is none
  expect broken_by("ann", db => issue(edit db, "ann", each("bo", paper_owner))) == rule
  expect broken_by("lee", db => issue(edit db, none, "lee")) == rule
  expect broken_by("ann", db => { _ = db.line.join("ann", noon) }) == rule
  expect broken_by("ann", db => db.requests.insert(6, request_of("ann"))) == rule
}

test "a ticket keeps its holder and its number" {
  rule = "a ticket keeps its holder and its number"
  expect broken_by("lee", db => forge_ticket(edit db.line, 1, it => it.customer_id = none)) == rule
  expect broken_by("di", db => forge_ticket(edit db.line, 1, it => it.number = 1)) == rule
  expect broken_by("di", db => forge_ticket(edit db.line, 1, it => it.joined_at -= 1h)) == rule
  logged_as_anns = broken_by("di", db => {
    log_as(edit db, Ticket { ..db.line.remove(1), customer_id: "ann" }, :left)
  })

  expect logged_as_anns == rule
}

test "only a clerk calls or ends a visit" {
  expect broken_by("lee", db => call_di(edit db)) is none
  expect broken_by("cy", db => call_di(edit db)) == "only a clerk calls or ends a visit"
}

test "only a clerk opens or closes the line" {
  expect broken_by("lee", db => db.is_open = false) is none
  expect broken_by("cy", db => db.is_open = false) == "only a clerk opens or closes the line"
}

test "only its holder changes a waiting ticket" {
  (errand, rule) =
    (Errand { left_at: noon, back_at: noon + 1h }, "only its holder changes a waiting ticket")
  expect broken_by("di", db => db.line.step_out(1, errand)) is none
  expect broken_by(each("di", "lee"), db => db.line.step_out(0, errand)) == rule
  expect broken_by("di", db => db.end_in_line(0, :left, noon)) == rule
  expect broken_by("di", db => { _ = db.line.join(none, noon) }) == rule
}

test "nobody is dropped from the line" {
  expect broken_by("cy", db => db.end_in_line(0, :left, noon)) is none
  expect broken_by("lee", db => db.end_in_line(0, :no_show, noon))
    == "nobody is dropped from the line"
}

test "closing the line lets nobody be dropped, except by ending the day" {
  closed = State { ..sample(), is_open: false }
  rule = "nobody is dropped from the line"
  expect broken_from(closed, noon, "lee", db => db.end_in_line(each(0, 1), :no_show, noon)) == rule
  expect broken_from(closed, noon, "lee", db => db.turn_everyone_away(noon)) is none
  expect broken_by("lee", db => db.turn_everyone_away(noon)) == rule
}

test "only lateness costs a place" {
  expect broken_by("cy", db => { _ = db.line.come_back(0, noon) }) is none
  expect broken_by("cy", db => { _ = db.line.come_back(0, noon + 1m) })
    == "only lateness costs a place"
}

test "nothing else moves anyone back, even if they've lost a place before" {
  var before = sample()
  expect before.line.come_back(0, noon + 1m) == 1  // The line is now Di, Cy, Ed.
  rule = "nothing else moves anyone back"
  expect broken_from(before, noon, each("cy", "ed", "lee"), db => move_ticket(edit db.line, 1, 2))
    == rule

  _ = before.line.remove(2)
  newcomer_ahead = broken_from(before, noon, "ann", db => {
    _ = db.line.join("ann", noon)
    move_ticket(edit db.line, 2, 1)
  })

  expect newcomer_ahead == rule
}

test "a late returner moves back no further than they owe" {
  now = noon + 6m - 1ms  // Cy is almost ten minutes late.
  expect broken_from(sample(), now, "cy", db => { _ = db.line.come_back(0, now) }) is none
  one_further = broken_from(sample(), now, "cy", db => {
    _ = db.line.come_back(0, now)
    move_ticket(edit db.line, 1, 2)
  })

  expect one_further == "nothing else moves anyone back"
}

test "lateness is charged in full" {
  now = noon + each(6m, 1_000_000h)
  expect broken_from(sample(), now, "cy", db => { _ = db.line.come_back(0, now) }) is none
  backdated = noon + each(0m, 1m)
  expect broken_from(sample(), now, "cy", db => { _ = db.line.come_back(0, backdated) })
    == "lateness is charged in full"
}

test "a return time can't be changed" {
  errand = Errand { left_at: each(noon - 1h, noon), back_at: each(noon - 5m, noon - 3m, noon + 1h) }
  expect broken_by("cy", db => db.line.step_out(0, errand)) == "a return time can't be changed"
}

fn broken_by_errand(left_at: Moment, back_at: Moment) -> Text? {
  broken_by("di", db => db.line.step_out(1, Errand { left_at, back_at }))
}

test "a new errand ends in the next two hours" {
  rule = "a new errand ends in the next two hours"
  for length in [1ms, 121m - 1ms] { expect broken_by_errand(noon, noon + length) is none }
  for length in [-5m, 0s, 121m] { expect broken_by_errand(noon, noon + length) == rule }
  expect broken_by_errand(noon - 1m, noon + 1h) == rule
}

test "whoever is called was next" {
  expect broken_by("lee", db => seat(edit db, db.line.remove(each(0, 2)), "lee", 2))
    == "whoever is called was next"
}

test "a ticket can't be called and stay in the line" {
  expect broken_by("lee", db => seat(edit db, db.line.tickets[1], "lee", 2))
    == "no ticket is called twice"
}

test "no ticket vanishes" {
  expect broken_by("lee", db => { _ = db.line.remove(0) }) == "no ticket vanishes"
  expect broken_by("lee", db => db.visits.remove(2)) == "no ticket vanishes"
  expect broken_by("lee", db => db.log.remove(1)) == "no ticket vanishes"
}

test "a ticket is logged only as it ends" {
  rule = "a ticket is logged only as it ends"
  expect broken_by("di", db => db.end_in_line(1, :left, noon)) is none
  expect broken_by("di", db => db.end_in_line(1, :served, noon)) == rule
  expect broken_by("ann", db => log_as(edit db, db.line.tickets[1], :left)) == rule

  at_desk = sample().visits.get(2)?.ticket else panic("Kim has Bo's ticket")
  expect broken_by("ann", db => log_as(edit db, at_desk, each(:served, :no_show))) == rule
}

test "a call is listed for everyone that it passes" {
  rule = "a call is listed for everyone that it passes"
  expect broken_by("lee", db => seat(edit db, db.line.remove(1), "lee", 2)) == rule
  marked_as_old = broken_by("lee", db => {
    call_di(edit db)
    _ = db.visits.update(4, visit => { visit.call.is_listed = false })
  })

  expect marked_as_old == rule
}

test "only a call from behind you is listed" {
  var before = sample()
  before.line.step_out(2, Errand { left_at: noon, back_at: noon + 1h })  // Ed, who is behind Di
  (id, called_id) = each((5, 4), (3, 2), (3, 5))
  listed_too = broken_from(before, noon, "lee", db => {
    call_di(edit db)
    db.went_ahead.put((id, called_id), called_id)
  })

  expect listed_too == "only a call from behind you is listed"
}

test "a list lasts as long as its errand" {
  var before = sample()
  call_di(edit before)
  rule = "a list lasts as long as its errand"
  expect broken_from(before, noon, "cy", db => db.end_in_line(0, :left, noon)) is none
  expect broken_from(before, noon, "cy", db => db.forget_who_went_ahead(3)) == rule
  expect broken_from(before, noon, "cy", db => { _ = db.line.come_back(0, noon) }) == rule
}

test "the last places are kept for a clerk's paper tickets" {
  var before = sample()
  while before.line.tickets.size < 449 { issue(edit before, none, paper_owner) }
  expect broken_from(before, noon, "ann", db => issue(edit db, "ann", "ann")) is none
  expect broken_from(before, noon, "door", db => issue(edit db, none, paper_owner)) is none

  issue(edit before, none, paper_owner)
  expect broken_from(before, noon, "lee", db => issue(edit db, none, paper_owner)) is none
  (holder, rule) = (each("ann", "lee"), "the last places are kept for a clerk's paper tickets")
  expect broken_from(before, noon, holder, db => issue(edit db, holder, holder)) == rule
  expect broken_from(before, noon, "door", db => issue(edit db, none, paper_owner)) == rule
}

// Ticket 6 is on paper, and is last in line.
fn with_paper() -> State {
  var db = sample()
  issue(edit db, none, paper_owner)
  db
}

test "every new paper ticket has a code" {
  without_code = broken_by("lee", db => {
    issue(edit db, none, paper_owner)
    db.codes.remove(6)
  })

  expect without_code == "every new paper ticket has a code"
}

test "only a paper ticket has a code, and only a clerk replaces it" {
  (rule, hash) =
    ("only a paper ticket has a code, and only a clerk replaces it", codes.hash_of("new"))
  expect broken_from(with_paper(), noon, "lee", db => db.codes.put(6, hash)) is none
  expect broken_from(with_paper(), noon, "di", db => db.codes.put(6, hash)) == rule
  expect broken_from(with_paper(), noon, "lee", db => db.codes.put(each(1, 2, 4, 7), hash)) == rule
  expect broken_from(with_paper(), noon, "lee", db => db.codes.remove(6)) == rule
}

test "only its own code, given in that very change, lets a stranger change a paper ticket" {
  (errand, rule) =
    (Errand { left_at: noon, back_at: noon + 1h }, "only its holder changes a waiting ticket")
  (user_id, is_leaving) = (each("", "ann"), each(false, true))
  var before = with_paper()
  issue(edit before, none, paper_owner)
  before.presented.add("code 6")

  // Ticket 6 is at position 3, between Ed's and ticket 7.
  (code, position, expected): (Text?, Size, Text?) =
    each(("code 6", 3, none), (none, 3, rule), ("code 7", 3, rule), ("code 6", 2, rule))
  broken = broken_from(before, noon, user_id, db => {
    if code is some(given) { db.presented.add(given) }
    if is_leaving {
      db.end_in_line(position, :left, noon)
    } else {
      db.line.step_out(position, errand)
    }
  })

  expect broken == expected
}

test "a stand issues paper tickets, and can do nothing more with them" {
  (errand, rule) =
    (Errand { left_at: noon, back_at: noon + 1h }, "only its holder changes a waiting ticket")
  expect broken_by("door", db => issue(edit db, none, paper_owner)) is none
  expect broken_by("door", db => issue(edit db, "ann", "ann")) == rule
  expect broken_from(with_paper(), noon, "door", db => db.line.step_out(3, errand)) == rule
  expect broken_from(with_paper(), noon, "door", db => db.end_in_line(3, :left, noon)) == rule
  expect broken_from(with_paper(), noon, "door", db => db.codes.put(6, codes.hash_of("new")))
    is not none
}

test "only an admin makes or undoes a stand" {
  (user_id, rule) = (each("lee", "ann", "door"), "only an admin makes or undoes a stand")
  expect broken_by("admin", db => db.stands.put("ann", ())) is none
  expect broken_by("admin", db => db.stands.remove("door")) is none
  expect broken_by(user_id, db => db.stands.put("ann", ())) == rule
  expect broken_by(user_id, db => db.stands.remove("door")) == rule
}

// The rule that's broken by giving an account this role, if any.
fn broken_by_role(role: Role, was_stand: Bool, is_stand: Bool) -> Text? {
  var before = State {}, after = State {}
  var tx = saved_state.fake_tx("admin", noon, Role.admin.rank())
  id = members.add_account(edit tx, "ann@example.com", members.no_password(), database).id
  members.set_role(edit tx, id, role.rank(), members.allowed_by_app(), database)
  if was_stand { before.stands.put(id, ()) }
  if is_stand { after.stands.put(id, ()) }
  saved_state.run_rules(before, after, edit tx)
  tx.broken_rule.map(rule => "{rule.text()}")
}

test "a stand is never a clerk" {
  (role, was_stand) = (each(Role.clerk, :admin), each(false, true))
  expect broken_by_role(:customer, was_stand, true) is none
  expect broken_by_role(role, was_stand, false) is none
  expect broken_by_role(role, was_stand, true) == "a stand is never a clerk"
}

test "a stand holds no ticket" {
  rule = "a stand holds no ticket"
  expect broken_by("door", db => issue(edit db, "door", "door")) == rule
  expect broken_by("admin", db => db.stands.put(each("bo", "cy"), ())) == rule
}

test "nobody holds two tickets" {
  expect broken_by("ann", db => issue(edit db, "ann", "ann")) is none
  holder = each("bo", "cy")
  expect broken_by(holder, db => issue(edit db, holder, holder)) == "nobody holds two tickets"
}

test "each clerk and desk has one customer" {
  (clerk_id, desk) = each(("kim", 2), ("lee", 1))
  expect broken_by("lee", db => call_di(edit db, clerk_id, desk))
    == "each clerk and desk has one customer"
}

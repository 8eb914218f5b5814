// These tests break each rule in `State.rules` on purpose. The mutations never do, so nothing else
// would notice if a rule were weakened or removed.

// Returns whether the rules let `user_id` make this edit, starting from a State in which Ann has
// a ticket.
fn is_allowed(user_id: Str, role: Int = 0, make_edit: fn(edit State)) -> Bool {
  var before = State {}
  before.requests.insert(1, request_of("ann"))
  var after = copy before, tx = saved_state.fake_tx(user_id, Moment.epoch(), role)
  make_edit(edit after)
  saved_state.run_rules(before, after, edit tx)
  tx.broken_rule is none  // It's an Error, whose text() is the rule's message, or else its name.
}

test "only staff can set someone else's name" {
  expect is_allowed("ann", current => current.names.put("ann", "Ann"))
  expect not is_allowed("bo", current => current.names.put("ann", "Ann"))
  expect is_allowed("bo", Role.clerk.rank(), current => current.names.put("ann", "Ann"))
}

fn request_of(owner: Str) -> Private<Request> {
  Private(owner, Request { name: "Someone", reason: "Renew a permit" })
}

test "a request is never handed to another customer" {
  expect is_allowed("bo", current => current.requests.put(2, request_of("bo")))
  expect not is_allowed("bo", current => current.requests.put(1, request_of("bo")))
}

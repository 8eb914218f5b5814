import calls { Seen }
import server/access_test { Customer }
import server/request_search
import server/scenarios { TestClient }
import ./account { joined, signed_in }
import ./main { at, play }
import ./people { at_stand, id_of, invited, stand }
import ./tickets { on_paper }
import ./errands
import ./desk
import ./hours
import ./overview
import ./standing

// This fails if a customer can see or change what's another's, or use what's only for clerks. It
// finds each export by itself.
test "each route keeps users apart" with scenarios {
  set_time_limit(5m)
  access_test.run(play, set_up_users, [
    :shared("/_calls/account/join"),
    :shared("/_calls/board/*"),
    :shared("/_calls/reset/*"),
    :shared("/_calls/tickets/join"),  // Everyone joins the same line.

    // A code works for whoever has it.
    :shared_input("POST /_calls/standing/by_code", "code"),
    :shared_input("POST /_calls/errands/step_out_by_code", "code"),
    :shared_input("POST /_calls/errands/come_back_by_code", "code"),
    :shared_input("POST /_calls/tickets/leave_by_code", "code"),
  ])
}

test "no request breaks a rule or gets a 500" (seed: request_search.Seed) with scenarios {
  set_time_limit(5m)
  request_search.run(play, seed, set_up_for_search, except: ["POST /_calls/hours/end_day"])
}

type FewSeeds = request_search.Seed where it < 16

// The search above never has the line closed with every desk free, so this one starts there. Each
// lists after `except` the writes that it leaves to the other.
test "no request breaks a rule or gets a 500 at closing time" (seed: FewSeeds) with scenarios {
  set_time_limit(5m)
  request_search.run(play, seed, set_up_closing_time, except: [
    "POST /_calls/desk/finish",
    "POST /_calls/desk/mark_no_show",
    "POST /_calls/errands/come_back_by_code",
    "POST /_calls/errands/step_out_by_code",
    "POST /_calls/people/set_disabled",
    "POST /_calls/people/set_role",
    "POST /_calls/people/set_stand",
    "POST /_calls/people/withdraw",
    "POST /_calls/tickets/issue_at_stand",
    "POST /_calls/tickets/leave_by_code",
    "POST /_calls/tickets/replace_code",
  ])
}

// List what a lower role may use after `except`, so that a route that's added later is refused too.
const only_for_admins = """
  /_calls/people/* except /_calls/people/list /_calls/people/invite /_calls/people/withdraw
  /_calls/people/set_disabled
  """

const not_for_stands = """
  /_calls/desk/* /_calls/errands/* /_calls/history/* /_calls/hours/* /_calls/overview/*
  /_calls/people/* /_calls/tickets/* except /_calls/tickets/issue_at_stand
  /_calls/errands/step_out_by_code /_calls/errands/come_back_by_code /_calls/tickets/leave_by_code
  """

// This is called for each of two users, on one server. If the test can't make an export work, it
// prints a line to add here, and a release waits for that.
fn set_up_users(name: Str) -> Customer {
  (user, signed_out, admin) = (joined(name), joined("old-{name}"), signed_in("admin"))
  expect signed_out.post("/_calls/sign_out", "").status() == 204
  ((colleague, _), (leaver, leaver_id)) =
    (invited("clerk-{name}", :clerk), invited("left-{name}", :clerk))
  (door, _) = stand("door-{name}")
  code = on_paper(colleague).code
  _ = user.send(Server.standing.by_code(code))
  user.send(Server.errands.step_out_by_code(code, at("10:30")))
  _ = user.send(Server.errands.come_back_by_code(code))
  user.send(Server.tickets.leave_by_code(code))
  _ = colleague.send(Server.tickets.replace_code(at_stand(door).number))
  id = user.send(Server.tickets.join("Permit for {name}"))
  user.send(Server.errands.step_out(id, at("10:30")))
  _ = desk.serve_next(colleague)
  admin.send(Server.people.set_role(leaver_id, :clerk))
  Customer {
    people: [user],
    // The first two may see every user's data. privacy.tests shows that a stand sees none.
    staff: [copy admin, copy colleague, copy door],
    staff_only: [
      "/_calls/desk/*", "/_calls/history/*",
      "/_calls/hours/*", "/_calls/overview/*", "/_calls/people/*",
      "/_calls/tickets/issue_on_paper", "/_calls/tickets/replace_code",
      "/_calls/tickets/issue_at_stand",
    ],
    refused: [
      (signed_out, "/_calls/account/my_name"),
      (colleague, only_for_admins),
      (door, not_for_stands),
    ],
    leavers: [(leaver, admin.new_call(Server.people.set_disabled(leaver_id, true)))],
  }
}

// A search starts from its set-up's requests, so this sends those that it can't make up.
fn set_up_for_search(name: Str) -> Customer {
  admin = signed_in("admin")
  inviting = Server.people.invite("New {name}", "new-{name}@example.com", :customer)
  admin.send(inviting)
  admin.send(Server.people.withdraw(id_of(admin, "new-{name}")))
  admin.send(inviting)
  admin.send(Server.people.set_role(id_of(admin, "new-{name}"), :clerk))
  set_up_users(name)
}

// The line is closed, with a customer still out. A search can't work out which tickets the clerk
// has to have seen, so the clerk tries to end the day too early, and the search can repeat that.
fn set_up_closing_time(name: Str) -> Customer {
  (user, admin) = (joined(name), signed_in("admin"))
  admin.send(Server.hours.set_open(true))
  id = user.send(Server.tickets.join("Permit for {name}"))
  user.send(Server.errands.step_out(id, at("10:30")))
  ids = admin.send(Server.overview.current()).line.map(queued => queued.customer.ticket_id)
  expect admin.send(Server.hours.end_day(Seen.of(ids))) fails e and e.kind is :invalid
  admin.send(Server.hours.set_open(false))
  Customer { people: [user], staff: [admin] }
}

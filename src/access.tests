import server/access_test { Customer }
import server/request_search
import server/scenarios
import ./account { joined, signed_in }
import ./main { at, play }
import ./people { invited }
import ./tickets
import ./errands
import ./desk

// This fails if a customer can see or change what's another's, or use what's only for clerks. It
// finds each export by itself.
test "each route keeps users apart" with scenarios {
  set_time_limit(5m)
  access_test.run(play, set_up_users, [
    :shared("/_calls/account/join"),
    :shared("/_calls/board/*"),
    :shared("/_calls/reset/*"),
    :shared("/_calls/tickets/join"),  // Everyone joins the same line.
  ])
}

test "no request breaks a rule or gets a 500" (seed: request_search.Seed) with scenarios {
  set_time_limit(5m)
  request_search.run(play, seed, set_up_users)
}

// List what a lower role may use after `except`, so that a route that's added later is refused too.
const only_for_admins = """
  /_calls/people/* except /_calls/people/list /_calls/people/invite /_calls/people/withdraw
  /_calls/people/set_disabled
  """

// This is called for each of two users, on one server. If the test can't make an export work, it
// prints a line to add here, and a release waits for that.
fn set_up_users(name: Str) -> Customer {
  (user, signed_out, admin) = (joined(name), joined("old-{name}"), signed_in("admin"))
  expect signed_out.post("/_calls/sign_out", "").status() == 204
  ((colleague, _), (leaver, leaver_id)) =
    (invited("clerk-{name}", :clerk), invited("left-{name}", :clerk))
  _ = colleague.send(Server.tickets.issue_on_paper("Mr Ito", "Bus pass"))
  id = user.send(Server.tickets.join("Permit for {name}"))
  user.send(Server.errands.step_out(id, at("10:30")))
  _ = desk.serve_next(colleague)
  Customer {
    people: [user],
    staff: [copy admin, copy colleague],  // They may see every user's data.
    staff_only: [
      "/_calls/desk/*", "/_calls/history/*",
      "/_calls/hours/*", "/_calls/overview/*", "/_calls/people/*",
      "/_calls/tickets/issue_on_paper",
    ],
    refused: [(signed_out, "/_calls/account/my_name"), (colleague, only_for_admins)],
    leavers: [(leaver, admin.new_call(Server.people.set_disabled(leaver_id, true)))],
  }
}

import tasks
import test_tabs { BrowserTab, css, open_tab }
import server/scenarios { TestClient, anonymous, checkpoint }
import ../share/slip { Slip }
import ./account { joined, mailed_code, signed_in }
import ./board
import ./desk
import ./errands
import ./history
import ./hours
import ./main { at, play, wait_until }
import ./overview { rows }
import ./people
import ./reset
import ./roles { Role }
import ./standing
import ./tickets { in_line, issue_on_paper_until, nearly_full }

// Returns someone whom the admin has invited, and their account's id.
pub fn invited(name: Str, role: Role = :customer) -> (TestClient, Text) {
  (admin, since) = (signed_in("admin"), checkpoint())
  admin.send(Server.people.invite(name, "{name}@example.com", role))
  anonymous().send(Server.reset.set_password(mailed_code(name, since), "a-password"))
  (signed_in(name), id_of(admin, name))
}

pub fn clerk(name: Str) -> TestClient { invited(name, :clerk).0 }

pub fn id_of(staff: TestClient, name: Str) -> Text {
  everyone = staff.send(Server.people.list())
  copy (everyone.first_where(it => it.email == "{name}@example.com") else panic("not listed")).id
}

test "an admin invites someone as a clerk, demotes them, and disables them"
    with scenarios, test_tabs {
  play(() => {
    (office, since) = (signed_in("admin").open_tab("/account"), checkpoint())
    office.click("People")
    office.type("Their name", "ann")
    office.type("Their email", "ann@example.com")
    office.type("Their role", "clerk")
    office.click("Invite")
    anonymous().send(Server.reset.set_password(mailed_code("ann", since), "a-password"))

    ann = signed_in("ann")
    expect ann.send(Server.people.list()).size == 2
    office.click("Actions for ann@example.com")
    office.click("Make customer")
    expect ann.send(Server.people.list()) fails e and e.kind is :forbidden
    office.click("Actions for ann@example.com")
    office.click("Disable")
    expect rows(office)
      == ["Admin admin@example.com admin", "ann ann@example.com customer, disabled"]
    expect ann.send(Server.people.list()) fails e and e.kind is :signed_out
  })
}

test "a clerk can't give a role, or change their equals or an admin" with scenarios {
  play(() => {
    ((ann, _), _) = (invited("ann", :clerk), invited("bo", :clerk))
    inviting = Server.people.invite("cy", "cy@example.com", :clerk)
    expect ann.send(inviting) fails e and e.kind is :forbidden
    for person in ann.send(Server.people.list()) {
      expect ann.send(Server.people.set_disabled(person.id, true)) fails e and e.kind is :forbidden
    }
  })
}

test "only an admin can disable someone who holds a ticket, in line or at a desk"
    with scenarios, test_tabs {
  play(() => {
    (admin, kim) = (signed_in("admin"), clerk("kim"))
    hours.begin_second_day(kim)
    (ann, bo) = (in_line("ann"), in_line("bo"))
    (ann_id, bo_id) = (id_of(kim, "ann"), id_of(kim, "bo"))
    ticket_id = ann.send(Server.standing.mine())?.id else panic("Ann is in line")
    ann.send(Server.errands.step_out(ticket_id, at("09:20")))

    (office, refusal) =
      (kim.open_tab("/people"), "They hold ticket 1, so only an admin can disable them.")
    office.click("Actions for ann@example.com")
    office.click("Disable")
    expect office.is_visible(refusal)
    office.close()

    wait_until("09:15")
    expect ann.send(Server.errands.come_back(ticket_id)) == 0
    expect kim.send(Server.desk.call_next(1)) == ticket_id
    expect kim.send(Server.people.set_disabled(ann_id, true)) fails e and e.message == refusal
    kim.send(Server.desk.finish(ticket_id))
    kim.send(Server.people.set_disabled(ann_id, true))
    expect ann.send(Server.standing.mine()) fails e and e.kind is :signed_out

    admin.send(Server.people.set_disabled(bo_id, true))
    expect bo.send(Server.standing.mine()) fails e and e.kind is :signed_out
    expect kim.send(Server.board.numbers()).places.map(place => place.number) == [2]
    kim.send(Server.people.set_disabled(bo_id, false))
    expect signed_in("bo").send(Server.standing.mine())?.number == 2
  })
}

test "someone who takes a ticket just as a clerk disables them is never left disabled with it"
    with scenarios {
  play(() => {
    (kim, (ann, ann_id)) = (clerk("kim"), invited("ann"))

    // If her request is slow, she has been signed in before she's disabled, and is saved after.
    sender = if each(false, true) { ann.with_slow_body(1s) } else { ann }
    simulate(only: [], () => {
      replies = tasks.map_index(2, i => if i == 0 {
        kim.post_call(Server.people.set_disabled(ann_id, true))
      } else {
        sender.post_call(Server.tickets.join("Pay a fine"))
      })

      expect replies.count(reply => reply.status() == 200) == 1
    })
  })
}

test "a clerk can't get rid of a ticket's holder by inviting them again and withdrawing that"
    with scenarios {
  play(() => {
    kim = clerk("kim")
    ann = if each(false, true) { invited("ann").0 } else { joined("ann") }
    _ = ann.send(Server.tickets.join("Pay a fine"))
    _ = kim.post_call(Server.people.invite("ann", "ann@example.com", :customer))
    expect kim.send(Server.people.withdraw(id_of(kim, "ann"))) fails e and e.code == "in_use"
    expect ann.send(Server.standing.mine())?.number == 1
  })
}

test "an admin can disable another, even the first, but not themselves" with scenarios {
  play(() => {
    ((ann, ann_id), first) = (invited("ann", :admin), signed_in("admin"))
    ann.send(Server.people.set_disabled(id_of(ann, "admin"), true))
    expect first.send(Server.people.list()) fails e and e.kind is :signed_out
    expect ann.send(Server.people.set_disabled(ann_id, true)) fails e and e.kind is :forbidden
  })
}

test "withdrawing an invitation ends its link, and frees its address without its role"
    with scenarios, test_tabs {
  play(() => {
    (admin, since) = (signed_in("admin"), checkpoint())
    admin.send(Server.people.invite("Ann Lee", "ann@example.com", :clerk))
    (code, office) = (mailed_code("ann", since), admin.open_tab("/people"))
    office.click("Actions for ann@example.com")
    office.click("Withdraw the invitation")
    expect rows(office) == ["Admin admin@example.com admin"]
    expect anonymous().send(Server.reset.set_password(code, "a-password")) fails e
      and e.kind is :invalid

    ann = joined("ann")
    expect ann.send(Server.account.my_name()) == "ann" and not ann.send(Server.account.is_staff())
  })
}

test "a clerk can withdraw a customer's invitation, but not a clerk's or one that was accepted"
    with scenarios {
  play(() => {
    (admin, kim, (ann, ann_id)) = (signed_in("admin"), clerk("kim"), invited("ann"))
    admin.send(Server.people.invite("bo", "bo@example.com", :customer))
    admin.send(Server.people.invite("lee", "lee@example.com", :clerk))
    (bo_id, lee_id) = (id_of(kim, "bo"), id_of(kim, "lee"))
    expect ann.send(Server.people.withdraw(bo_id)) fails e and e.kind is :forbidden
    expect kim.send(Server.people.withdraw(lee_id)) fails e and e.kind is :forbidden
    expect kim.send(Server.people.withdraw(ann_id)) fails e and e.code == "in_use"

    kim.send(Server.people.withdraw(bo_id))
    expect kim.send(Server.people.withdraw(bo_id)) fails e and e.kind is :not_found
    names = kim.send(Server.people.list()).map(person => copy person.name)
    expect names.sorted() == ["Admin", "ann", "kim", "lee"]
  })
}

// ## Stands

// Returns a new stand, and its account's id.
pub fn stand(name: Str = "door") -> (TestClient, Text) {
  (client, id) = invited(name)
  signed_in("admin").send(Server.people.set_stand(id, true))
  (client, id)
}

pub fn at_stand(door: TestClient) -> Slip {
  Slip.from_text(door.send(Server.tickets.issue_at_stand("Ms Roy", "Parking permit")))
}

test "an admin makes a stand, which only issues paper tickets, and then undoes it"
    with scenarios, test_tabs {
  play(() => {
    (kim, _, (door, door_id)) = (clerk("kim"), in_line("ann"), invited("door"))
    office = signed_in("admin").open_tab("/people")
    office.click("Actions for ann@example.com")
    office.click("Make stand")
    expect office.is_visible("They hold ticket 1, so they can't be a stand yet.")
    expect kim.send(Server.people.set_stand(door_id, true)) fails e and e.kind is :forbidden
    expect at_stand(door) fails e and e.kind is :forbidden
    office.click("Actions for door@example.com")
    office.click("Make stand")
    expect rows(office).has("door door@example.com stand")

    slips = List.filled_by(11, i => at_stand(door.with_header("idempotency-key", "key-{i}")))
    expect slips.map(slip => slip.number) == List.filled_by(11, i => i + 2)
    expect Set.of(slips.map(slip => copy slip.code)).size == 11
    expect kim.send(Server.overview.current()).line[1..].all(queued => queued.is_on_paper)
    for reply in [
      door.post_call(Server.overview.current()),
      door.post_call(Server.history.of_day(at("00:00"), at("23:59"))),
      door.post_call(Server.people.list()),
      door.post_call(Server.people.set_stand(door_id, false)),
      door.post_call(Server.desk.call_next(1)),
      door.post_call(Server.tickets.join("For myself")),
      door.post_call(Server.tickets.issue_on_paper("Ms Roy", "Parking permit")),
      door.post_call(Server.tickets.replace_code(2)),
      kim.post_call(Server.people.set_stand(door_id, false)),
    ] {
      expect reply.status() == 403
    }

    expect door.send(Server.errands.step_out(2, at("09:30"))) fails e and e.kind is :not_found
    expect door.send(Server.tickets.leave(2)) fails e and e.kind is :not_found

    office.click("Actions for door@example.com")
    expect not office.is_visible("Make clerk")
    office.click("Make customer")
    expect rows(office).has("door door@example.com customer")
    expect at_stand(door) fails e and e.kind is :forbidden
    repeating = Server.tickets.issue_at_stand("Ms Roy", "Parking permit")
    repeat = door.with_header("idempotency-key", "key-0").post_call(repeating)
    expect repeat.status() == 409 and not repeat.contains(slips[0].code)
    for slip in slips {
      expect anonymous().send(Server.standing.by_code(slip.code)).number == slip.number
    }
  })
}

test "a stand is never a clerk or an admin, even by way of an invitation" with scenarios {
  play(() => {
    (admin, (kim, kim_id), (_, door_id)) = (signed_in("admin"), invited("kim", :clerk), stand())
    admin.send(Server.people.invite("gate", "gate@example.com", :customer))
    gate_id = id_of(admin, "gate")
    admin.send(Server.people.set_stand(gate_id, true))
    for refused in [
      Server.people.set_stand(kim_id, true),
      Server.people.set_stand(id_of(admin, "admin"), true),
      Server.people.set_role(door_id, :clerk),
      Server.people.set_role(door_id, :admin),
      Server.people.invite("gate", "gate@example.com", :clerk),
    ] {
      expect admin.send(refused) fails e and e.kind is :invalid
    }

    // A clerk could otherwise undo a stand, by inviting its address afresh.
    expect kim.send(Server.people.withdraw(gate_id)) fails e and e.kind is :forbidden
    kim.send(Server.people.invite("gate", "gate@example.com", :customer))
    stands = admin.send(Server.people.list()).filter(person => person.is_stand)
    expect stands.map(person => person.role) == [:customer, :customer]
    admin.send(Server.people.withdraw(gate_id))
    expect admin.send(Server.people.set_stand(gate_id, true)) fails e and e.kind is :not_found
  })
}

test "someone at a desk can't be made a stand, and a stand isn't shown their last ticket"
    with scenarios {
  play(() => {
    (admin, ann) = (signed_in("admin"), in_line("ann"))
    making = Server.people.set_stand(id_of(admin, "ann"), true)
    id = admin.send(Server.desk.call_next(1))
    expect admin.send(making) fails e and e.message.contains("They hold ticket 1")
    admin.send(Server.desk.finish(id))
    expect ann.send(Server.standing.mine())?.reason == "Permit for ann"
    admin.send(making)
    expect ann.send(Server.standing.mine()) is none
  })
}

test "an account that's made a stand just as it gets a ticket or a role gets only one"
    with scenarios {
  play(() => {
    (admin, (ann, ann_id), is_joining) = (signed_in("admin"), invited("ann"), each(false, true))
    simulate(only: [], () => {
      replies = tasks.map_index(2, i => if i == 0 {
        admin.post_call(Server.people.set_stand(ann_id, true))
      } else if is_joining {
        ann.post_call(Server.tickets.join("Pay a fine"))
      } else {
        admin.post_call(Server.people.set_role(ann_id, :clerk))
      })

      expect replies.count(reply => reply.status() == 200) == 1
      expect replies.all(reply => reply.status() < 500)
    })
  })
}

test "one of several stands and accounts gets the 450th place, and a clerk the rest"
    with scenarios {
  set_time_limit(120s)
  play(() => {
    (kim, doors, ann) = (clerk("kim"), [stand("door").0, stand("gate").0], joined("ann"))
    issue_on_paper_until(kim, 449)
    replies = tasks.map_index(
      3,
      i => {
        if i < 2 { "{at_stand(doors[i]).number}" } else { "{ann.send(Server.tickets.join("Hmm"))}" }
      } catch e {
        e.message
      },
    )

    expect replies.sorted() == ["450", nearly_full, nearly_full]
    issue_on_paper_until(kim, 500)
    expect at_stand(doors[0]) fails e
      and e.message == "The line is full. Please try again in a while."
  })
}

// ## The Role filter

const filter_choice = "label:has([type=checkbox])"

fn roles_offered(tab: BrowserTab) -> List<Text> {
  tab.click("Filter by Role")
  offered = tab.texts(css(filter_choice))
  tab.press("escape")
  offered
}

// The names that are listed while just that role is chosen.
fn listed_under(tab: BrowserTab, role: Str) -> List<Text> {
  choice = css(filter_choice, showing: role)
  tab.click("Filter by Role")
  tab.click(choice)
  names = tab.texts(css("tbody .described strong"))
  tab.click(choice)
  tab.press("escape")
  names.sorted()
}

test "the Role filter counts and lists a stand apart from customers" with scenarios, test_tabs {
  play(() => {
    _ = (clerk("kim"), invited("ann"), stand())
    office = signed_in("admin").open_tab("/people")
    for change in ["Disable", "Enable"] {
      expect roles_offered(office) == ["Customer 1", "Stand 1", "Clerk 1", "Admin 1"]
      expect listed_under(office, "Customer") == ["ann"]
      expect listed_under(office, "Stand") == ["door"]
      office.click("Actions for door@example.com")
      office.click(change)
    }

    office.click("Actions for door@example.com")
    office.click("Make customer")
    expect roles_offered(office) == ["Customer 2", "Stand 0", "Clerk 1", "Admin 1"]
    expect listed_under(office, "Customer") == ["ann", "door"]
  })
}

test "every sort of account is counted and listed under just the word that its Role cell begins with"
    with scenarios, test_tabs {
  set_time_limit(120s)
  play(() => {
    admin = signed_in("admin")
    for word in ["customer", "stand", "clerk", "admin"] {
      role = Role.from_name(word) else :customer
      for state in ["joined", "invited", "disabled", "both"] {
        name = "{word}-{state}"
        if state is "invited" | "both" {
          admin.send(Server.people.invite(name, "{name}@example.com", role))
        } else {
          _ = invited(name, role)
        }

        id = id_of(admin, name)
        if word == "stand" { admin.send(Server.people.set_stand(id, true)) }
        if state is "disabled" | "both" { admin.send(Server.people.set_disabled(id, true)) }
      }
    }

    tab = signed_in(each("admin", "clerk-joined")).open_tab("/people")
    all_rows = rows(tab).map(row => row.words().list().map(it => Text(it)))
    var counted = 0
    for offer in roles_offered(tab) {
      (label, count) = offer.cut(' ')
      expected = all_rows.filter(it => it[2].replace(",", "") == label.lower_ascii())
      expect listed_under(tab, label) == expected.map(it => copy it[0]).sorted()
      expect count?.to_int() == expected.size
      counted += expected.size
    }

    expect counted == 17 and all_rows.size == 17
  })
}

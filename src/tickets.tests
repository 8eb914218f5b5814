import tasks
import test_server
import test_tabs { BrowserTab, css }
import server/scenarios { TestClient, anonymous, kill, start }
import ../share/slip { Slip }
import ./account { joined }
import ./codes { enter_code, numbers_in_line, slip_on, unknown }
import ./main { at, play, wait_until }
import ./overview { rows }
import ./people { at_stand, clerk, stand }
import ./desk
import ./errands
import ./hours
import ./standing { news }

with scenarios

// Returns a new customer who has taken a ticket. On a new server, ids and numbers both count
// from 1.
pub fn in_line(name: Str) -> TestClient {
  customer = joined(name)
  _ = customer.send(Server.tickets.join("Permit for {name}"))
  customer
}

pub fn on_paper(clerk: TestClient, name: Str = "Mr Ito", reason: Str = "Bus pass") -> Slip {
  Slip.from_text(clerk.send(Server.tickets.issue_on_paper(name, reason)))
}

test "tickets are numbered in order of arrival, and nobody gets a second" {
  play(() => {
    (ann, bo) = (joined("ann"), joined("bo"))
    expect ann.send(Server.tickets.join("Renew a permit")) == 1
    expect bo.send(Server.tickets.join("Pay a fine")) == 2
    expect ann.send(Server.tickets.join("Something else")) fails e
      and e.message == "You already have ticket 1."
    expect anonymous().send(Server.tickets.join("Just looking")) fails e and e.kind is :signed_out
  })
}

test "nobody takes more than ten tickets in an hour" {
  play(() => {
    ann = joined("ann")
    for _ in 0..10 {
      ann.send(Server.tickets.leave(ann.send(Server.tickets.join("Hmm"))))
    }

    expect ann.send(Server.tickets.join("Hmm")) fails e and e.message.contains("a lot of tickets")
    wait_until("10:01")
    expect ann.send(Server.tickets.join("Hmm")) == 11
  })
}

test "a ticket is issued once, even if it's asked for again after a restart" {
  play(() => {
    same_call = joined("ann").with_header("idempotency-key", "first")
    expect same_call.send(Server.tickets.join("Renew a permit")) == 1
    kill()
    start([])
    expect same_call.send(Server.tickets.join("Renew a permit")) == 1
    expect joined("bo").send(Server.tickets.join("Pay a fine")) == 2
  })
}

test "a clerk hands out a paper ticket, and steps out, comes back and leaves for it"
    with test_tabs {
  play(() => {
    kim = clerk("kim")
    hours.begin_second_day(kim)
    tab = kim.open_tab("/desk")
    tab.click("Paper ticket")
    tab.type("Their name", "Mr Ito")
    tab.type("What they need", "Bus pass")
    tab.click("Add to the line")
    expect tab.is_visible("Give them ticket 1")
    tab.click("Done")

    _ = in_line("bo")
    scenarios.wait(2s)
    tab.click("Actions for ticket 1")
    tab.click("Stepping out")
    tab.type("Return time", "09:01")
    tab.click("Step out until 9:01 AM")
    expect rows(tab)[0] == "1 (out) Mr Ito Bus pass 9:00 AM Back by 9:01 AM"
    expect not tab.is_visible("Actions for ticket 2")

    wait_until("09:07")
    tab.click("Actions for ticket 1")
    tab.click("They're back")
    expect rows(tab)[1] == "1 Mr Ito Bus pass 9:00 AM Here, lost 1 place"

    tab.click("Actions for ticket 1")
    tab.click("They've left")
    tab.click("Take it out")
    expect rows(tab) == ["2 bo Permit for bo 9:00 AM Here"]
  })
}

test "the second clerk to press They're back isn't told that a late ticket kept its place"
    with test_tabs {
  play(() => {
    (kim, lee) = (clerk("kim"), clerk("lee"))
    kim.send(Server.errands.step_out(on_paper(kim).number, at("09:01")))
    _ = in_line("bo")
    wait_until("09:07")
    tab = kim.open_tab("/desk")
    tab.click("Actions for ticket 1")
    tab.set_network(:late_request(1s))
    tab.click("They're back")
    expect lee.send(Server.errands.come_back(1)) == 1
    scenarios.wait(2s)
    expect not tab.has_text(css("body"), "kept its place")
    expect tab.is_visible("Ticket 1 was already back.")
  })
}

test "a customer can't issue a paper ticket, or act for one" {
  play(() => {
    (kim, ann) = (clerk("kim"), joined("ann"))
    issuing = Server.tickets.issue_on_paper("Mr Ito", "Bus pass")
    expect ann.send(issuing) fails e and e.kind is :forbidden
    expect on_paper(kim).number == 1
    expect ann.send(Server.errands.step_out(1, at("09:30"))) fails e and e.kind is :not_found
    expect ann.send(Server.tickets.leave(1)) fails e and e.kind is :not_found
  })
}

pub const nearly_full = "The line is nearly full. Please ask a clerk for a paper ticket."

pub fn issue_on_paper_until(kim: TestClient, last_number: Int) {
  while on_paper(kim).number < last_number {}
}

test "the last 50 places are for paper, and the public screen counts those that don't fit"
    with test_tabs {
  set_time_limit(120s)
  play(() => {
    (kim, ann, bo) = (clerk("kim"), joined("ann"), joined("bo"))
    (joining, issuing) =
      (Server.tickets.join("Pay a fine"), Server.tickets.issue_on_paper("Mr Ito", "Bus pass"))
    issue_on_paper_until(kim, 449)
    expect ann.send(joining) == 450
    phone = bo.open_tab("/")
    phone.type("What do you need?", "Pay a fine")
    phone.click("Take a ticket")
    expect phone.is_visible(nearly_full)
    phone.close()
    expect ann.send(joining) fails e and e.message == "You already have ticket 450."

    for number in 451..=500 { expect on_paper(kim).number == number }
    full = "The line is full. Please try again in a while."
    expect kim.send(issuing) fails e and e.message == full
    expect bo.send(joining) fails e and e.message == full
    screen = test_tabs.open_tab("/screen")
    expect screen.is_visible("+485 more")
    screen.close()

    for _ in 0..50 { _ = desk.serve_next(kim) }
    expect bo.send(joining) fails e and e.message == nearly_full
    _ = kim.send(Server.desk.call_next(1))
    expect bo.send(joining) == 501
  })
}

test "one of several gets the last place for an account, and other refusals come first" {
  set_time_limit(120s)
  play(() => {
    (kim, ann, joining) = (clerk("kim"), joined("ann"), Server.tickets.join("Pay a fine"))
    for _ in 0..10 { ann.send(Server.tickets.leave(ann.send(joining))) }
    issue_on_paper_until(kim, 10 + 449)

    rivals = [joined("bo"), joined("cy"), kim]
    replies = tasks.map_index(rivals.size, i => "{rivals[i].send(joining)}" catch e { e.message })
    expect replies.sorted() == ["460", nearly_full, nearly_full]

    expect ann.send(joining) fails e and e.message.contains("a lot of tickets")
    kim.send(Server.hours.set_open(false))
    expect joined("di").send(joining) fails e and e.message == "The line is closed to new tickets."
  })
}

// ## At the stand

pub fn fill_in(tab: BrowserTab, name: Str, reason: Str) {
  tab.click("Take a ticket")
  tab.type("Your name", name)
  tab.type("What do you need?", reason)
}

pub fn take_ticket(tab: BrowserTab, name: Str, reason: Str) {
  fill_in(tab, name, reason)
  tab.click("Take a ticket")
}

pub fn open_at_stand(tab: BrowserTab, code: Str) {
  tab.click("I have a ticket code")
  enter_code(tab, code)
}

fn shows_choices(tab: BrowserTab) -> Bool {
  tab.texts(css("main a, main button, nav, header")) == ["Take a ticket", "I have a ticket code"]
}

// What's on the screen, and on the device.
fn traces_on(tab: BrowserTab) -> List<Text> {
  var traces = [tab.screen(), tab.title(), tab.address()][..].map(it => copy it)
  for area in test_tabs.TabStorageArea.all {
    for key in tab.stored_keys(area) { traces.push("{key} {tab.stored(area, key) else ""}") }
  }

  traces
}

// Nothing that's on the screen, in either form or on the device has any of these.
fn expect_forgotten(tab: BrowserTab, secrets: [Text]) {
  expect shows_choices(tab)
  var traces = traces_on(tab)
  for (choice, fields) in [
    ("Take a ticket", "Your name,What do you need?"),
    ("I have a ticket code", "Ticket code"),
  ] {
    tab.click(choice)
    for field in fields.split(',') { expect tab.value(field) == "" }
    traces.push(tab.screen())
    tab.click("Cancel")
  }

  for secret in secrets { expect traces.filter(trace => trace.contains(secret)) == [] }
}

test "a stand shows just its two choices, at any address" with test_tabs {
  play(() => {
    tab = stand().0.open_tab(each("/", "/ticket", "/account", "/desk", "/code", "/nowhere"))
    expect shows_choices(tab) and not tab.has_text(css("body"), "Sign out")
  })
}

test "a stand shows the line and a likely wait, but only while the line is open" with test_tabs {
  play(() => {
    (kim, tab) = (clerk("kim"), stand().0.open_tab("/"))
    (figures, closed) = (css("dt, dd"), "The line is closed to new tickets.")
    expect tab.texts(figures) == ["In line now", "0", "Likely wait", "About 5 min"]
    kim.send(Server.hours.set_open(false))
    scenarios.wait(2s)
    expect tab.is_visible(closed) and tab.texts(figures) == [] and shows_choices(tab)
    kim.send(Server.hours.set_open(true))
    scenarios.wait(2s)
    expect tab.texts(figures) == ["In line now", "0", "Likely wait", "About 5 min"]
    expect not tab.is_visible(closed)

    take_ticket(tab, "Ms Roy", "Parking permit")
    tab.click("Done")
    expect tab.texts(css("dd")) == ["1", "About 10 min"]
  })
}

test "people take tickets at the stand, step out and come back, and leave nothing behind"
    with test_tabs {
  set_time_limit(120s)
  play(() => {
    tab = stand().0.open_tab("/screen")
    tab.click("Step Out of Line")
    take_ticket(tab, "Ms Roy", "Parking permit")
    first = slip_on(tab)
    tab.click("Print")
    secrets: List<Text> = ["Ms Roy", "Parking permit", first.code]
    scenarios.wait(59s)
    expect first.number == 1 and tab.is_visible(first.code)
    scenarios.wait(2s)
    expect_forgotten(tab, secrets)
    tab.back()
    tab.forward()
    expect_forgotten(tab, secrets)
    tab.reload()
    expect_forgotten(tab, secrets)

    // The page tries again by itself, and gives up if every reply is lost.
    fill_in(tab, "Mr Ito", "Bus pass")
    tab.set_network(:lost_reply(each(1, test_server.every_time)))
    tab.click("Take a ticket")
    scenarios.wait(45s)
    tab.set_network(:ok)
    if not tab.is_visible("Print") { tab.click("Take a ticket") }
    second = slip_on(tab)
    expect second.number == 2 and numbers_in_line() == [1, 2]
    expect anonymous().send(Server.standing.by_code(second.code)).reason == "Bus pass"
    tab.click("Done")

    open_at_stand(tab, first.code)
    expect tab.is_visible("Parking permit") and not tab.is_visible("Alert me")
    tab.type("Return time", "09:20")
    tab.click("Step out until 9:20 AM")
    tab.click("Done")
    expect_forgotten(tab, secrets)

    wait_until("09:24")
    open_at_stand(tab, first.code)
    tab.click("I'm back")
    expect news(tab)[0] == "You're next" and numbers_in_line() == [1, 2]
    tab.reload()
    expect_forgotten(tab, secrets)
  })
}

test "a touch or a key gives another 60 seconds, and other people's changes don't" with test_tabs {
  play(() => {
    (kim, (door, _)) = (clerk("kim"), stand())
    tab = door.open_tab("/")
    open_at_stand(tab, at_stand(door).code)
    for step in 0..4 {
      scenarios.wait(50s)
      match step {
        0 => tab.tap(css("h1"))
        1 => tab.press("shift")
        2 => tab.click("Leave the line")
        else => tab.press("shift")  // in the dialog
      }
    }

    scenarios.wait(50s)
    _ = on_paper(kim)
    expect tab.is_visible("Give it up")
    scenarios.wait(11s)
    expect_forgotten(tab, ["Parking permit", "ticket 1"])
  })
}

type Mishap = none_at_all | refused | offline | every_reply_lost | late_reply
type Exit = idle | cancel | back | reload

test "what someone typed at the stand is never shown again, however they left it" with test_tabs {
  set_time_limit(5m)
  (is_code, mishap, exit) = (each(false, true), Mishap.all[each(0..5)], Exit.all[each(0..4)])
  play(() => {
    (kim, tab) = (clerk("kim"), stand().0.open_tab("/screen"))
    tab.click("Step Out of Line")
    code = on_paper(kim, reason: "Parking permit").code
    secrets: List<Text> = ["Ms Roy", "Parking permit", code]
    if is_code {
      tab.click("I have a ticket code")
      tab.type("Ticket code", code)
    } else {
      fill_in(tab, "Ms Roy", "Parking permit")
    }

    match mishap {
      :none_at_all => {}
      :refused => {
        kim.send(Server.hours.set_open(false))
        _ = kim.send(Server.tickets.replace_code(1))
      }
      :offline => tab.set_network(:offline)
      :every_reply_lost => tab.set_network(:lost_reply(test_server.every_time), only: "/_calls/")
      :late_reply => tab.set_network(:late_reply(5s), only: "/_calls/")
    }

    if mishap is not :none_at_all {
      tab.click(if is_code { "Open my ticket" } else { "Take a ticket" })
    }

    match exit {
      :idle => scenarios.wait(61s)
      :cancel => {
        scenarios.wait(35s)
        tab.click(if tab.is_visible("Cancel") { "Cancel" } else { "Done" })
      }
      :back => {
        tab.back()
        scenarios.wait(45s)
        for secret in secrets { expect not tab.has_text(css("body"), secret) }
        tab.forward()
      }
      :reload => {
        if mishap is :offline | :every_reply_lost { tab.set_network(:ok) }
        tab.reload()
      }
    }

    for secret in secrets { expect not tab.has_text(css("body"), secret) }
    tab.set_network(:ok)
    scenarios.wait(20s)
    expect_forgotten(tab, secrets)
  })
}

test "nor is it shown if the stand is undone or disabled while they type" with test_tabs {
  play(() => {
    (admin, (door, door_id)) = (account.signed_in("admin"), stand())
    tab = door.open_tab("/")
    fill_in(tab, "Ms Roy", "Parking permit")
    admin.send(
      if each(false, true) {
        Server.people.set_disabled(door_id, true)
      } else {
        Server.people.set_stand(door_id, false)
      }
    )

    scenarios.wait(45s)
    expect not tab.is_visible("Your name")
    for secret in ["Ms Roy", "Parking permit"] { expect not tab.has_text(css("body"), secret) }
  })
}

test "a stand is refused near a full line and at a closed one, and still opens a code"
    with test_tabs {
  set_time_limit(120s)
  play(() => {
    (kim, (door, _)) = (clerk("kim"), stand())
    issue_on_paper_until(kim, 449)
    tab = door.open_tab("/")
    take_ticket(tab, "Ms Roy", "Parking permit")
    slip = slip_on(tab)
    tab.click("Done")
    take_ticket(tab, "Mr Ito", "Bus pass")
    expect slip.number == 450 and tab.is_visible(nearly_full)

    expect on_paper(kim).number == 451
    kim.send(Server.hours.set_open(false))
    scenarios.wait(2s)
    tab.click("Take a ticket")
    expect tab.is_visible("The line is closed to new tickets.") and numbers_in_line().size == 451
    tab.click("Cancel")
    expect tab.is_visible("The line is closed to new tickets.")
    open_at_stand(tab, slip.code)
    expect tab.texts(css("h1")) == ["Your ticket 450"]

    _ = kim.send(Server.tickets.replace_code(450))
    scenarios.wait(1s)
    expect tab.is_visible(unknown) and not tab.is_visible("Parking permit")
  })
}

// ## A stand whose session has ended

const signed_out = "This stand is signed out. Please ask a clerk."

fn expect_signed_out(tab: BrowserTab) {
  expect tab.is_visible(signed_out)
  expect tab.texts(css("a, label, main button, dialog button")) == ["Email", "Password", "Sign in"]
}

test "a stand that's signed out says so, and only offers signing in" with test_tabs {
  play(() => {
    (admin, (door, door_id)) = (account.signed_in("admin"), stand())
    (code, tab) = (on_paper(admin, reason: "Eviction notice").code, door.open_tab("/"))
    admin.send(Server.people.set_disabled(door_id, true))
    scenarios.wait(90s)
    expect_signed_out(tab)
    if each(false, true) {
      tab.reload()
      expect_signed_out(tab)
      for address in ["/code", "/forgot-password", "/nowhere"] {
        tab.visit(address)
        expect_signed_out(tab)
      }
    }

    expect codes.phone_with(code).is_visible("Eviction notice")
    admin.send(Server.people.set_disabled(door_id, false))
    account.sign_in_by_form(tab, "door", "a-password")
    expect shows_choices(tab)
  })
}

test "a tablet stops being a stand once someone else signs in on it" with test_tabs {
  play(() => {
    (_, (door, door_id)) = (clerk("kim"), stand())
    tab = door.open_tab("/")
    account.signed_in("admin").send(Server.people.set_disabled(door_id, true))
    scenarios.wait(90s)
    if each(false, true) { tab.reload() }
    expect_signed_out(tab)
    account.sign_in_by_form(tab, "kim", "a-password")
    tab.click("Sign out")
    expect tab.is_visible("Create an account") and not tab.is_visible(signed_out)
    tab.click("I have a ticket code")
    expect tab.is_visible("Ticket code")
  })
}

test "a customer whose session ends isn't told that it's a stand, even if it once was"
    with test_tabs {
  play(() => {
    (admin, was_stand) = (account.signed_in("admin"), each(false, true))
    (ann, ann_id) = if was_stand { stand("ann") } else { people.invited("ann") }
    tab = ann.open_tab("/")
    admin.send(Server.people.set_stand(ann_id, false))
    scenarios.wait(5s)
    admin.send(Server.people.set_disabled(ann_id, true))
    scenarios.wait(90s)
    expect not tab.is_visible(signed_out)
    tab.click("Continue as a visitor")
    expect tab.is_visible("I have a ticket code") and not tab.is_visible(signed_out)
  })
}

table Address | path: Str {
  start       | "/"
  code        | "/code"
  ticket      | "/ticket"
  screen      | "/screen"
  forgot      | "/forgot-password"
  nowhere     | "/nowhere"
}

type Happening = disable | expire | sign_in_again | visit(Address) | reload | back | new_tab

// Does all that the page lets a walk-in do towards opening their ticket.
fn try_to_open(tab: BrowserTab, code: Str) {
  for way_in in ["Continue as a visitor", "I have a ticket code"] {
    if tab.is_visible(way_in) { tab.click(way_in) }
  }

  if tab.is_visible("Ticket code") { enter_code(tab, code) }
}

test "a minute after a walk-in has gone, a stand's tablet has nothing of theirs, whatever happens" (
  first_opened: Address,
  happenings: [Happening; 4],
) with test_tabs {
  set_time_limit(5m)
  play(() => {
    (door, door_id) = stand()
    code = on_paper(clerk("kim"), reason: "Eviction notice").code
    var tab = door.open_tab(first_opened.path)
    for happening in happenings {
      try_to_open(tab, code)
      match happening {
        :disable => for is_disabled in [true, false] {
          account.signed_in("admin").send(Server.people.set_disabled(door_id, is_disabled))
        }
        :expire => scenarios.move_clock(24h * 31)
        :sign_in_again => if tab.is_visible("Sign in") {
          account.sign_in_by_form(tab, "door", "a-password")
        }
        :visit(address) => tab.visit(address.path)
        :reload => tab.reload()
        :back => {
          tab.visit(if tab.address() == "/screen" { "/" } else { "/screen" })
          tab.back()
        }
        :new_tab => {
          tab.close()
          tab = test_tabs.open_tab("/", browser: "door")
        }
      }

      scenarios.wait(3s)
    }

    try_to_open(tab, code)
    scenarios.wait(61s)
    expect traces_on(tab).filter(it => it.contains("Eviction notice") or it.contains(code)) == []
  })
}

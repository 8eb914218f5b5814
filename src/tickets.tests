import tasks
import test_tabs
import server/scenarios { TestClient, anonymous, kill, start }
import ../share/slip { Slip }
import ./account { joined }
import ./main { at, play, wait_until }
import ./overview { rows }
import ./people { clerk }
import ./desk
import ./errands
import ./hours

with scenarios

// Returns a new customer who has taken a ticket. On a new server, ids and numbers both count
// from 1.
pub fn in_line(name: Str) -> TestClient {
  customer = joined(name)
  _ = customer.send(Server.tickets.join("Permit for {name}"))
  customer
}

pub fn on_paper(clerk: TestClient, name: Str = "Mr Ito", reason: Str = "Bus pass") -> Slip {
  Slip.from_text(clerk.send(Server.tickets.issue_on_paper(name, reason)))
}

test "tickets are numbered in order of arrival, and nobody gets a second" {
  play(() => {
    (ann, bo) = (joined("ann"), joined("bo"))
    expect ann.send(Server.tickets.join("Renew a permit")) == 1
    expect bo.send(Server.tickets.join("Pay a fine")) == 2
    expect ann.send(Server.tickets.join("Something else")) fails e
      and e.message == "You already have ticket 1."
    expect anonymous().send(Server.tickets.join("Just looking")) fails e and e.kind is :signed_out
  })
}

test "nobody takes more than ten tickets in an hour" {
  play(() => {
    ann = joined("ann")
    for _ in 0..10 {
      ann.send(Server.tickets.leave(ann.send(Server.tickets.join("Hmm"))))
    }

    expect ann.send(Server.tickets.join("Hmm")) fails e and e.message.contains("a lot of tickets")
    wait_until("10:01")
    expect ann.send(Server.tickets.join("Hmm")) == 11
  })
}

test "a ticket is issued once, even if it's asked for again after a restart" {
  play(() => {
    same_call = joined("ann").with_header("idempotency-key", "first")
    expect same_call.send(Server.tickets.join("Renew a permit")) == 1
    kill()
    start([])
    expect same_call.send(Server.tickets.join("Renew a permit")) == 1
    expect joined("bo").send(Server.tickets.join("Pay a fine")) == 2
  })
}

test "a clerk hands out a paper ticket, and steps out, comes back and leaves for it"
    with test_tabs {
  play(() => {
    kim = clerk("kim")
    hours.begin_second_day(kim)
    tab = kim.open_tab("/desk")
    tab.click("Paper ticket")
    tab.type("Their name", "Mr Ito")
    tab.type("What they need", "Bus pass")
    tab.click("Add to the line")
    expect tab.is_visible("Give them ticket 1")
    tab.click("Done")

    _ = in_line("bo")
    scenarios.wait(2s)
    tab.click("Actions for ticket 1")
    tab.click("Stepping out")
    tab.type("Return time", "09:01")
    tab.click("Step out until 9:01 AM")
    expect rows(tab)[0] == "1 (out) Mr Ito Bus pass 9:00 AM Back by 9:01 AM"
    expect not tab.is_visible("Actions for ticket 2")

    wait_until("09:07")
    tab.click("Actions for ticket 1")
    tab.click("They're back")
    expect rows(tab)[1] == "1 Mr Ito Bus pass 9:00 AM Here, lost 1 place"

    tab.click("Actions for ticket 1")
    tab.click("They've left")
    tab.click("Take it out")
    expect rows(tab) == ["2 bo Permit for bo 9:00 AM Here"]
  })
}

test "the second clerk to press They're back isn't told that a late ticket kept its place"
    with test_tabs {
  play(() => {
    (kim, lee) = (clerk("kim"), clerk("lee"))
    kim.send(Server.errands.step_out(on_paper(kim).number, at("09:01")))
    _ = in_line("bo")
    wait_until("09:07")
    tab = kim.open_tab("/desk")
    tab.click("Actions for ticket 1")
    tab.set_network(:late_request(1s))
    tab.click("They're back")
    expect lee.send(Server.errands.come_back(1)) == 1
    scenarios.wait(2s)
    expect not tab.has_text(test_tabs.css("body"), "kept its place")
    expect tab.is_visible("Ticket 1 was already back.")
  })
}

test "a customer can't issue a paper ticket, or act for one" {
  play(() => {
    (kim, ann) = (clerk("kim"), joined("ann"))
    issuing = Server.tickets.issue_on_paper("Mr Ito", "Bus pass")
    expect ann.send(issuing) fails e and e.kind is :forbidden
    expect on_paper(kim).number == 1
    expect ann.send(Server.errands.step_out(1, at("09:30"))) fails e and e.kind is :not_found
    expect ann.send(Server.tickets.leave(1)) fails e and e.kind is :not_found
  })
}

pub const nearly_full = "The line is nearly full. Please ask a clerk for a paper ticket."

pub fn issue_on_paper_until(kim: TestClient, last_number: Int) {
  while on_paper(kim).number < last_number {}
}

test "the last 50 places are for paper, and the public screen counts those that don't fit"
    with test_tabs {
  set_time_limit(120s)
  play(() => {
    (kim, ann, bo) = (clerk("kim"), joined("ann"), joined("bo"))
    (joining, issuing) =
      (Server.tickets.join("Pay a fine"), Server.tickets.issue_on_paper("Mr Ito", "Bus pass"))
    issue_on_paper_until(kim, 449)
    expect ann.send(joining) == 450
    phone = bo.open_tab("/")
    phone.type("What do you need?", "Pay a fine")
    phone.click("Take a ticket")
    expect phone.is_visible(nearly_full)
    phone.close()
    expect ann.send(joining) fails e and e.message == "You already have ticket 450."

    for number in 451..=500 { expect on_paper(kim).number == number }
    full = "The line is full. Please try again in a while."
    expect kim.send(issuing) fails e and e.message == full
    expect bo.send(joining) fails e and e.message == full
    screen = test_tabs.open_tab("/screen")
    expect screen.is_visible("+485 more")
    screen.close()

    for _ in 0..50 { _ = desk.serve_next(kim) }
    expect bo.send(joining) fails e and e.message == nearly_full
    _ = kim.send(Server.desk.call_next(1))
    expect bo.send(joining) == 501
  })
}

test "one of several gets the last place for an account, and other refusals come first" {
  set_time_limit(120s)
  play(() => {
    (kim, ann, joining) = (clerk("kim"), joined("ann"), Server.tickets.join("Pay a fine"))
    for _ in 0..10 { ann.send(Server.tickets.leave(ann.send(joining))) }
    issue_on_paper_until(kim, 10 + 449)

    rivals = [joined("bo"), joined("cy"), kim]
    replies = tasks.map_index(rivals.size, i => "{rivals[i].send(joining)}" catch e { e.message })
    expect replies.sorted() == ["460", nearly_full, nearly_full]

    expect ann.send(joining) fails e and e.message.contains("a lot of tickets")
    kim.send(Server.hours.set_open(false))
    expect joined("di").send(joining) fails e and e.message == "The line is closed to new tickets."
  })
}

import test_tabs { BrowserTab, css, open_tab }
import server/scenarios { TestClient, wait }
import ./account { joined }
import ./board { stubs }
import ./desk
import ./errands
import ./main { at, play, wait_until }
import ./people { clerk }
import ./standing
import ./tickets { in_line, on_paper }

with scenarios

// After this, ids and numbers differ, so a scene notices if one is used for the other.
pub fn begin_second_day(clerk: TestClient) {
  for _ in 0..9 {
    clerk.send(Server.tickets.leave(on_paper(clerk, "Early", "Bird").number))
  }

  clerk.send(Server.hours.set_open(false))
  clerk.send(Server.hours.end_day(Seen.of(List<Int>())))
  clerk.send(Server.hours.set_open(true))
}

test "a closed line serves those who are in it, and takes nobody new" with test_tabs {
  play(() => {
    (kim, _, bo) = (clerk("kim"), in_line("ann"), joined("bo"))
    (tab, latecomer, screen) = (kim.open_tab("/desk"), bo.open_tab("/"), open_tab("/screen"))
    tab.click("Close the line")
    wait(2s)
    expect latecomer.is_visible("The line is closed") and not latecomer.is_visible("Take a ticket")
    expect screen.is_visible("The line is closed to new tickets.")
    expect kim.send(Server.tickets.join("Pay a fine")) fails e and e.message.contains("closed")
    expect on_paper(kim) fails e and e.message.contains("closed")

    expect desk.serve_next(kim) == 1
    wait(2s)
    tab.click("Open the line")
    expect bo.send(Server.tickets.join("Pay a fine")) == 2
  })
}

const warning = "The line has closed. If you're out when the desks finish, you may be turned away."

test "a closed line warns those who are waiting, who can still step out" with test_tabs {
  play(() => {
    (kim, phone) = (clerk("kim"), in_line("ann").open_tab("/"))
    expect not phone.is_visible(warning)
    kim.send(Server.hours.set_open(false))
    wait(2s)
    expect phone.is_visible(warning)
    phone.click("Step out until 9:20 AM")
    expect phone.is_visible("Be back by 9:20 AM") and phone.is_visible(warning)
    phone.click("I'm back")
    _ = kim.send(Server.desk.call_next(1))
    wait(2s)
    expect phone.is_visible("Go to desk 1") and not phone.is_visible(warning)
  })
}

fn question(tab: BrowserTab) -> List<Text> { tab.texts(css("dialog :is(h2, p)")) }

test "the clerk is told how many of those to be turned away are out and not yet due"
    with test_tabs {
  set_time_limit(120s)
  play(() => {
    (kim, customers) = (clerk("kim"), ["ann", "bo", "cy", "di"].map(name => in_line(name)))
    for i, due in ["09:10", "09:45", "09:20"] {
      customers[i].send(Server.errands.step_out(i + 1, at(due)))
    }

    wait_until("09:10")
    (tab, phones) = (kim.open_tab("/desk"), customers.map(customer => customer.open_tab("/")))
    tab.click("Close the line")
    wait(2s)
    expect phones.all(phone => phone.is_visible(warning))
    tab.click("End the day")
    expect question(tab)
      == ["Turn away 4 people still in line?", "2 are out and not yet due, the last until 9:45 AM."]
    tab.click("Cancel")
    tab.click("Open the line")
    wait(2s)
    expect not phones.any(phone => phone.is_visible(warning))
    for phone in phones { phone.close() }

    wait_until("09:45")
    tab.click("Close the line")
    tab.click("End the day")
    expect question(tab) == ["Turn away 4 people still in line?"]
    tab.click("Turn them away")
    for customer in customers {
      expect customer.send(Server.standing.mine())?.stage == :ended(:turned_away)
    }
  })
}

test "the question goes by the time now, even at a desk where nothing has happened" with test_tabs {
  play(() => {
    (kim, ann) = (clerk("kim"), in_line("ann"))
    ann.send(Server.errands.step_out(1, at("09:03")))
    tab = kim.open_tab("/desk")
    tab.click("Close the line")
    wait(at("09:03") - 5s - Clock.now())
    tab.click("End the day")
    expect question(tab)[1..] == ["1 is out and not yet due, until 9:03 AM."]
    tab.click("Cancel")
    wait(10s)
    tab.click("End the day")
    expect question(tab) == ["Turn away 1 person still in line?"]
  })
}

test "the clerk is asked again if someone steps out while the question is open" with test_tabs {
  play(() => {
    (kim, ann) = (clerk("kim"), in_line("ann"))
    tab = kim.open_tab("/desk")
    tab.click("Close the line")
    tab.click("End the day")
    ann.send(Server.errands.step_out(1, at("09:20")))
    tab.click("Turn them away")
    expect question(tab)
      == ["Turn away 1 person still in line?", "1 is out and not yet due, until 9:20 AM."]
    expect ann.send(Server.standing.mine())?.stage is some(:waiting(_))
    tab.click("Turn them away")
    expect ann.send(Server.standing.mine())?.stage == :ended(:turned_away)
  })
}

test "ending the day tells those who are left, and starts the numbers again" with test_tabs {
  play(() => {
    (kim, ann, bo) = (clerk("kim"), in_line("ann"), in_line("bo"))
    tab = kim.open_tab("/desk")
    tab.click("Close the line")
    tab.click("End the day")
    expect tab.is_visible("Turn away 2 people still in line?")
    tab.click("Turn them away")
    expect ann.open_tab("/").has_text(css(".alert"), "Ticket 1: We closed before your turn")

    // Bo's new ticket has Ann's old number, but not its id, so nothing of hers reaches it.
    tab.click("Open the line")
    expect bo.send(Server.tickets.join("Pay a fine")) == 1
    expect ann.send(Server.tickets.leave(1)) fails e and e.kind is :not_found
    (phone, screen) = (bo.open_tab("/"), open_tab("/screen"))
    phone.click("Step out until 9:20 AM")
    phone.click("I'm back")
    wait(2s)
    expect phone.texts(css("h1")) == ["Your ticket 1"] and screen.texts(css(".stub")) == ["1"]
    tab.click("Call next")
    wait(2s)
    expect tab.texts(css(".who")) == ["1 bo Pay a fine"] and screen.texts(css("li")) == ["1 Desk 1"]
    tab.click("Finish visit")
    expect tab.is_visible("Nobody is here to call.")
  })
}

test "on the second day, each button still acts on the ticket that it shows" with test_tabs {
  play(() => {
    (kim, lee) = (clerk("kim"), clerk("lee"))
    begin_second_day(kim)
    (phone, bo, cy) = (in_line("ann").open_tab("/"), in_line("bo"), in_line("cy"))
    phone.click("Step out until 9:20 AM")
    _ = lee.send(Server.desk.call_next(2))

    tab = kim.open_tab("/desk")
    tab.click("Call next")
    expect tab.texts(css("dd")) == ["0", "1", "About 3–5 min"]  // Two clerks share five minutes.
    tab.click("Actions for desk 2")
    tab.click("Finish their visit")
    wait(2s)
    expect stubs(phone, "Went ahead") == ["2", "3"]
    tab.click("No-show")
    tab.click("Mark no-show")
    expect bo.open_tab("/").has_text(css(".alert"), "Ticket 2: Your visit is finished")
    expect cy.open_tab("/").has_text(css(".alert"), "Ticket 3: We missed you")

    wait(2s)
    phone.click("Leave the line")
    phone.click("Give it up")
    expect phone.is_visible("Ticket 1: You've left the line.")
  })
}

test "the day can't end while the line is open, during a visit, or from a screen that's behind" {
  play(() => {
    (kim, _, _) = (clerk("kim"), in_line("ann"), in_line("bo"))
    ticket_ids: List<Int> = [1, 2]
    ending = Server.hours.end_day(Seen.of(ticket_ids))
    expect kim.send(ending) fails e and e.message == "Close the line first."
    kim.send(Server.hours.set_open(false))
    _ = kim.send(Server.desk.call_next(1))
    expect kim.send(ending) fails e and e.message.contains("Finish the visits")
    kim.send(Server.desk.finish(1))
    expect kim.send(ending) fails e and e.code == "changed_elsewhere"
  })
}

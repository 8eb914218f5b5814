import test_tabs { css, open_tab }
import server/scenarios { wait }
import ./account { joined }
import ./desk
import ./main { play }
import ./people { clerk }
import ./tickets { in_line }

with scenarios

test "a closed line serves those who are in it, and takes nobody new" with test_tabs {
  play(() => {
    (kim, _, bo) = (clerk("kim"), in_line("ann"), joined("bo"))
    (tab, latecomer, screen) = (kim.open_tab("/desk"), bo.open_tab("/"), open_tab("/screen"))
    tab.click("Close the line")
    wait(2s)
    expect latecomer.is_visible("The line is closed") and not latecomer.is_visible("Take a ticket")
    expect screen.is_visible("The line is closed to new tickets.")
    for issuing in [
      Server.tickets.join("Pay a fine"),
      Server.tickets.issue_on_paper("Mr Ito", "Bus pass"),
    ] {
      expect kim.send(issuing) fails e and e.message.contains("closed")
    }

    expect desk.serve_next(kim) == 1
    wait(2s)
    tab.click("Open the line")
    expect bo.send(Server.tickets.join("Pay a fine")) == 2
  })
}

test "ending the day tells those who are left, and starts the numbers again" with test_tabs {
  play(() => {
    (kim, ann, bo) = (clerk("kim"), in_line("ann"), in_line("bo"))
    tab = kim.open_tab("/desk")
    tab.click("Close the line")
    tab.click("End the day")
    expect tab.is_visible("Turn away 2 people still in line?")
    tab.click("Turn them away")
    expect ann.open_tab("/").has_text(css(".alert"), "Ticket 1: We closed before your turn")

    // Bo's new ticket has Ann's old number, but not its id, so nothing of hers reaches it.
    tab.click("Open the line")
    expect bo.send(Server.tickets.join("Pay a fine")) == 1
    expect ann.send(Server.tickets.leave(1)) fails e and e.kind is :not_found
    (phone, screen) = (bo.open_tab("/"), open_tab("/screen"))
    phone.click("Step out until 9:20 AM")
    phone.click("I'm back")
    wait(2s)
    expect phone.texts(css("h1")) == ["Your ticket 1"] and screen.texts(css(".stub")) == ["1"]
    tab.click("Call next")
    wait(2s)
    expect tab.texts(css(".who")) == ["1 bo Pay a fine"] and screen.texts(css("li")) == ["1 Desk 1"]
    tab.click("Finish visit")
    expect tab.is_visible("Nobody is here to call.")
  })
}

test "the day can't end while the line is open, during a visit, or from a screen that's behind" {
  play(() => {
    (kim, _, _) = (clerk("kim"), in_line("ann"), in_line("bo"))
    ticket_ids: List<Int> = [1, 2]
    ending = Server.hours.end_day(Seen.of(ticket_ids))
    expect kim.send(ending) fails e and e.message == "Close the line first."
    kim.send(Server.hours.set_open(false))
    _ = kim.send(Server.desk.call_next(1))
    expect kim.send(ending) fails e and e.message.contains("Finish the visits")
    kim.send(Server.desk.finish(1))
    expect kim.send(ending) fails e and e.code == "changed_elsewhere"
  })
}

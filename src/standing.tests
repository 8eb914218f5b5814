// The customer's screen.
import test_tabs { BrowserTab, css, open_tab }
import server/scenarios { wait }
import ./account { join_by_form, joined }
import ./board { stubs }
import ./desk
import ./errands
import ./main { at, play, wait_until }
import ./people { clerk }
import ./tickets { in_line, on_paper }
import ./codes

with scenarios

// What the bottom of their ticket says.
pub fn news(tab: BrowserTab) -> List<Text> { tab.texts(css(".news > *")) }

// Tickets 1 to 5 have joined, and 2 is out. The calls of 1, 3 and 4 are as they used to be saved.
test "calls that were saved without a list are still shown, along with newer ones" {
  (left_at, now) = (at("09:05"), at("09:10"))
  var db = State {}
  for _ in 0..5 { _ = db.line.join(none, at("09:00")) }
  db.line.step_out(1, line.Errand { left_at, back_at: at("09:30") })
  for desk_number in 1..=3 {
    ticket = db.line.take_next() else panic("someone is here")
    call = Call { clerk_id: "kim", desk: desk_number, at: now }
    if ticket.id == 4 {
      db.visits.insert(ticket.id, state.Visit { ticket, call })
    } else {
      db.log.insert(ticket.id, state.Entry { ticket, call, outcome: :served, ended_at: now })
    }
  }

  db.went_ahead.put((2, 5), 5)
  expect went_ahead_of(db, 2, left_at) == [3, 4, 5]
  expect went_ahead_of(db, 2, now + 1s) == [5]
}

test "a newcomer signs up, takes a ticket, moves up, is called and is thanked" with test_tabs {
  play(() => {
    (kim, ann, _, _) = (clerk("kim"), in_line("ann"), in_line("bo"), in_line("cy"))
    ann.send(Server.errands.step_out(1, at("10:00")))
    tab = open_tab("/")
    join_by_form(tab, "di")
    expect tab.texts(css("dd")) == ["3", "About 15–20 min"]
    tab.type("What do you need?", "Replace a lost card")
    tab.click("Take a ticket")
    expect tab.texts(css("h1")) == ["Your ticket 4"] and tab.is_visible("Replace a lost card")
    expect news(tab) == ["3 ahead of you", "About 15–20 min to go."]
    expect stubs(tab, "Ahead of you") == ["1 (out)", "2", "3"]

    _ = kim.send(Server.desk.call_next(6))
    wait(2m)
    kim.send(Server.desk.finish(2))
    wait(2s)
    expect news(tab) == ["2 ahead of you", "About 4–6 min to go."]
    _ = desk.serve_next(kim)
    wait(2s)
    expect news(tab) == ["You're next", "Unless someone ahead of you comes back first."]
    _ = kim.send(Server.desk.call_next(6))
    wait(2s)
    expect news(tab)[0] == "Go to desk 6" and tab.title() == "Go to desk 6 · Ticket 4"
    kim.send(Server.desk.finish(4))
    wait(2s)
    expect tab.is_visible("Ticket 4: Your visit is finished. Thank you for waiting.")
  })
}

test "a reason that's blank or too long is explained" with test_tabs {
  play(() => {
    tab = joined("ann").open_tab("/")
    tab.type("What do you need?", each(" ", "x".repeat(141)))
    tab.click("Take a ticket")
    expect tab.is_visible("Say what you need, in up to 140 characters.")
  })
}

test "one ticket is issued, whatever the network does" with test_tabs {
  play(() => {
    tab = joined("ann").open_tab("/")
    tab.type("What do you need?", "Pay a fine")
    tab.set_network(each(:lost_request(1), :lost_reply(1), :repeat(5s)))
    tab.click("Take a ticket")
    wait(45s)
    expect tab.texts(css("h1")) == ["Your ticket 1"]
      and not tab.has_text(css("body"), "already have")
  })
}

test "a customer is asked before they leave, and is told how their latest ticket ended"
    with test_tabs {
  play(() => {
    (kim, ann) = (clerk("kim"), in_line("ann"))
    tab = ann.open_tab("/")
    tab.click("Leave the line")
    tab.click("Keep it")
    expect tab.texts(css("h1")) == ["Your ticket 1"]
    tab.click("Leave the line")
    tab.click("Give it up")
    expect tab.is_visible("Ticket 1: You've left the line.")

    _ = ann.send(Server.tickets.join("Pay a fine"))
    kim.send(Server.desk.mark_no_show(kim.send(Server.desk.call_next(1))))
    wait(2s)
    expect tab.has_text(css(".alert"), "Ticket 2: We missed you")
    tab.close()
    wait(5h)
    expect ann.send(Server.standing.mine()) is none
  })
}

test "a customer who asks is alerted once before they're due, and once when called" with test_tabs {
  play(() => {
    (kim, ann) = (clerk("kim"), in_line("ann"))
    tab = ann.open_tab("/")
    tab.set_allowed(:notifications, true)
    tab.click("Alert me")
    ann.send(Server.errands.step_out(1, at("09:07")))
    tab.hide()
    wait(90s)
    expect tab.browser_messages() == []
    wait(2m)
    _ = ann.send(Server.errands.come_back(1))
    _ = kim.send(Server.desk.call_next(3))
    wait(30s)
    expect tab.browser_messages()
      == ["Time to head back. You're due at 9:07 AM.", "Ticket 1: go to desk 3"]
  })
}

test "a customer who has no signal on their errand is still told to head back" with test_tabs {
  play(() => {
    tab = in_line("ann").open_tab("/")
    tab.set_allowed(:notifications, true)
    tab.click("Alert me")
    tab.click("10 min")
    tab.click("Step out until 9:10 AM")
    tab.set_network(:offline)
    if each(false, true) { tab.hide() }
    wait(4m + 30s)
    expect tab.browser_messages() == []
    wait(2m)
    expect tab.browser_messages() == ["Time to head back. You're due at 9:10 AM."]
  })
}

test "My ticket leads a customer from their account to their ticket, or to joining" with test_tabs {
  play(() => {
    (ann, bo) = (in_line("ann"), joined("bo"))
    ann.send(Server.errands.step_out(1, at("09:20")))
    (out, newcomer) = (ann.open_tab("/"), bo.open_tab("/"))
    for tab in [out, newcomer] {
      tab.click("Account")
      tab.click("My ticket")
      expect tab.texts(css("nav [aria-current=page]")) == ["My ticket"]
    }

    expect news(out)[0] == "Be back by 9:20 AM" and out.is_visible("I'm back")
    expect newcomer.texts(css("h1")) == ["Join the line"]
  })
}

// ## Moving between screens without a signal

fn wait_until_second(time_of_day: Str, seconds: Duration) {
  wait(at(time_of_day) + seconds - Clock.now())
}

test "Back without a signal shows a countdown that has kept running" with test_tabs {
  set_time_limit(120s)
  play(() => {
    (ann, _, _) = (in_line("ann"), in_line("bo"), in_line("cy"))
    ann.send(Server.errands.step_out(1, at("09:20")))
    wait_until("09:13")
    tab = ann.open_tab("/")
    tab.set_allowed(:notifications, true)
    tab.click("Alert me")
    wait_until_second("09:14", 40s)
    tab.click("Screen")
    wait(10s)
    tab.set_network(:offline)
    wait_until_second("09:19", 20s)
    tab.back()
    expect news(tab) == ["Be back by 9:20 AM", "1 min left. We're holding your place."]
    expect tab.browser_messages() == ["Time to head back. You're due at 9:20 AM."]
    wait_until_second("09:25", 10s)
    expect news(tab)[0] == "You're 5 min late"
  })
}

// The phone of whoever has ticket 1, who has just stepped out.
fn phone_of_first(is_by_code: Bool, until: Str) -> BrowserTab {
  tab = if is_by_code {
    codes.phone_with(on_paper(clerk("kim")).code)
  } else {
    in_line("ann").open_tab("/")
  }

  tab.type("Return time", until)
  tab.press_in("Return time", "enter")
  tab
}

test "a link and then Back, after the signal has gone, still shows the countdown" with test_tabs {
  set_time_limit(120s)
  link = each("Screen", "Account", "Step Out of Line")
  play(() => {
    tab = phone_of_first(is_by_code: link == "Step Out of Line", until: "09:20")
    _ = in_line("bo")
    wait_until_second("09:10", 5s)
    tab.set_network(:offline)
    wait_until_second("09:10", 30s)
    tab.click(link)
    wait_until_second("09:11", 30s)
    tab.back()
    wait_until_second("09:12", 30s)
    expect news(tab) == ["Be back by 9:20 AM", "8 min left. We're holding your place."]
    tab.set_network(:ok)
    wait(each(0s, 15s))
    tab.click("I'm back")
    expect news(tab)[0] == "You're next" and tab.is_visible("Welcome back. You've kept your place.")
    expect codes.numbers_in_line() == [1, 2]
  })
}

type LinkNumber = Int where 0 <= it <= 3
type Wandering = follow(LinkNumber) | back | forward | toggle_signal | linger | linger_long

// What the countdown to 10:00 says at that time, on a screen that's up to date.
fn time_left_at(now: Moment) -> Text {
  "{(at("10:00") - now.round_down(1m)) / 1m} min left. We're holding your place."
}

test "wherever they've been, their ticket has a countdown that's at most a minute or so behind" (
  is_by_code: Bool,
  wanderings: [Wandering; 8],
) with test_tabs {
  set_time_limit(5m)
  play(() => {
    wait(90s)
    tab = phone_of_first(is_by_code, until: "10:00")
    own_address = tab.address()
    var steps_back = 0, steps_forward = 0, has_signal = true
    for wandering in wanderings {
      match wandering {
        :follow(number) => {
          (links, left) = (tab.texts(css("a:not([rel=external])")), tab.address())
          tab.click(links[number % links.size])
          wait(5s)
          if tab.address() != left { steps_back += 1 }
          steps_forward = 0
        }
        :back => if steps_back > 0 {
          tab.back()
          (steps_back, steps_forward) = (steps_back - 1, steps_forward + 1)
        }
        :forward => if steps_forward > 0 {
          tab.forward()
          (steps_back, steps_forward) = (steps_back + 1, steps_forward - 1)
        }
        :toggle_signal => {
          has_signal = not has_signal
          tab.set_network(if has_signal { :ok } else { :offline })
        }
        :linger => wait(100s)
        :linger_long => wait(5m)
      }

      wait(10s)
      if tab.address() == own_address {
        close_enough = [0s, 35s, 70s].map(lag => time_left_at(Clock.now() - lag))
        expect news(tab).first() == "Be back by 10:00 AM" and close_enough.has(news(tab)[1])
      }
    }
  })
}

test "a ticket that's shown from memory says so, and can be given up once the signal returns"
    with test_tabs {
  play(() => {
    is_by_code = each(false, true)
    tab = phone_of_first(is_by_code, until: "09:20")
    links: List<Text> = if is_by_code {
      ["Step Out of Line", "See which numbers are being served"]
    } else {
      [each("Screen", "Account")]
    }

    for link in links { tab.click(link) }
    tab.set_network(:offline)
    wait(6m)
    for _ in links {
      tab.back()
      wait(10s)
    }

    expect tab.is_visible("The server can't be reached, so this may be out of date.")
    tab.click("Leave the line")
    tab.set_network(:ok)
    tab.click("Give it up")
    expect tab.is_visible("Ticket 1: You've left the line.") and codes.numbers_in_line() == []
  })
}

test "a code that's forgotten without a signal isn't shown from memory" with test_tabs {
  play(() => {
    tab = phone_of_first(is_by_code: true, until: "09:20")
    tab.set_network(:offline)
    for is_forgotten in [false, true] {
      tab.click("Step Out of Line")
      wait(10s)
      tab.back()
      wait(10s)
      expect tab.is_visible("Bus pass") == not is_forgotten
      if not is_forgotten {
        tab.click("Forget this ticket")
        tab.click("Forget it")
      }
    }
  })
}

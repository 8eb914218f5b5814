// Who is shown which message at a stand.
import test_server
import test_tabs { BrowserTab, css }
import server/scenarios { TestClient, anonymous, wait }
import ./account { signed_in }
import ./board
import ./codes { numbers_in_line, slip_on }
import ./desk
import ./errands
import ./hours
import ./main { at, play, wait_until }
import ./people { clerk, stand }
import ./tickets { fill_in, on_paper, open_at_stand, take_ticket }

with scenarios, test_tabs

const called = "You've just been called to desk 3."
const unreachable = "The server can't be reached. Please try again."
const maybe_saved = "This may or may not have been saved. Please check."
const waiting = "Waiting for the server. Please keep this page open."
const checking = "The server isn't answering, so your change may not have been saved. This page will keep checking."
const out_of_date = "This page couldn't be brought up to date. It will keep trying."
const welcome_back = "Welcome back. You've kept your place."
const step_out = "Step out until 9:20 AM"

// Whatever is below the buttons of the two choices, a form, a slip or the form for signing in.
fn messages(tab: BrowserTab) -> List<Text> {
  screen = tab.screen()
  lines = screen.lines()
  last = lines.find_where(line => {
    ["[I have a ticket code]", "[Cancel]", "[Done]", "[Sign in]"].any(it => line.ends_with(it))
  }) else panic("this isn't one of those screens: {screen}")

  lines[last + 1..].map(line => Text(line.strip_suffix(" [Dismiss]") else line))
}

fn expect_clean_welcome(tab: BrowserTab) {
  screen = tab.screen()
  expect screen.lines()[1..]
    is ["Welcome", "In line now", _, "Likely wait", _, "[Take a ticket] [I have a ticket code]"]
}

// Returns a clerk, and a stand at which paper ticket 1 is open.
fn with_ticket_open() -> (TestClient, BrowserTab) {
  (kim, tab) = (clerk("kim"), stand().0.open_tab("/"))
  open_at_stand(tab, on_paper(kim).code)
  (kim, tab)
}

test "a refusal goes with its person's Done, and isn't beside the next one's slip" {
  play(() => {
    (kim, tab) = with_ticket_open()
    tab.set_network(:late_request(300ms))
    tab.click(step_out)
    _ = kim.send(Server.desk.call_next(3))
    wait(1s)
    expect tab.is_visible(called)
    tab.click("Done")
    expect_clean_welcome(tab)
    take_ticket(tab, "Ms Roy", "Parking")
    expect tab.is_visible("You have ticket 2") and messages(tab) == []
  })
}

test "a refusal stays until the stand gives up on its person" {
  play(() => {
    (kim, tab) = with_ticket_open()
    tab.click("Leave the line")
    tab.set_network(:late_request(300ms))
    tab.click("Give it up")
    _ = kim.send(Server.desk.call_next(3))
    wait(50s)
    expect tab.is_visible(called)
    wait(20s)
    expect_clean_welcome(tab)
  })
}

test "a stand that has no signal goes on saying just that, until it has one" {
  play(() => {
    (_, tab) = with_ticket_open()
    tab.set_network(:offline)
    tab.click(step_out)
    wait(40s)
    expect tab.is_visible(unreachable)
    wait(2m)
    expect tab.is_visible("Welcome") and messages(tab) == [out_of_date]
    tab.set_network(:ok)
    wait(90s)
    expect_clean_welcome(tab)
    expect anonymous().send(Server.board.numbers()).places.map(it => it.is_here) == [true]
  })
}

test "doubt about a ticket goes with its person, whether or not they press again" {
  play(() => {
    tab = stand().0.open_tab("/")
    fill_in(tab, "Mr Ito", "Bus pass")
    tab.set_network(:lost_reply(test_server.every_time))
    tab.click("Take a ticket")
    wait(45s)
    expect messages(tab) == [maybe_saved]
    tab.set_network(:ok)
    if each(false, true) {
      wait(2m)
      expect_clean_welcome(tab)
      take_ticket(tab, "Ms Roy", "Parking")
      expect slip_on(tab).number == 2 and messages(tab) == []
    } else {
      tab.click("Take a ticket")
      expect slip_on(tab).number == 1 and numbers_in_line() == [1]
      expect messages(tab)
        == ["That was the same as your earlier try, so it's been saved only once."]
      tab.click("Done")
      expect_clean_welcome(tab)
    }
  })
}

test "a welcome back goes at once on Done, and otherwise after five seconds" {
  play(() => {
    (kim, tab) = (clerk("kim"), stand().0.open_tab("/"))
    code = on_paper(kim).code
    kim.send(Server.errands.step_out(1, at("09:20")))
    wait_until("09:10")
    open_at_stand(tab, code)
    tab.click("I'm back")
    expect tab.is_visible(welcome_back) and tab.texts(css(".toast button")) == ["×"]
    if each(false, true) {
      wait(6s)
      expect not tab.is_visible(welcome_back)
    }

    tab.click("Done")
    expect_clean_welcome(tab)
  })
}

test "a refusal that arrives after its person has gone isn't shown to the next" {
  play(() => {
    (kim, tab) = with_ticket_open()
    tab.set_network(:late_request(5s))
    tab.click(step_out)
    tab.click("Done")
    _ = kim.send(Server.desk.call_next(3))
    tab.click("Take a ticket")
    for _ in 0..60 {
      expect tab.is_visible("Your name") and messages(tab) == []
      wait(500ms)
    }
  })
}

// ## Any press, any trouble, and any way of going

type Press = take_ticket | open_code | step_out | come_back | leave

type Trouble =
  | none_at_all
  | refused
  | slow
  | slow_and_refused
  | offline
  | replies_lost
  | cut_off_once_sent
  | cut_off_once_saved

table Stay    | time: Duration {
  none_at_all | 0s
  short       | 6s
  long        | 33s
  longest     | 48s
}

type Exit = button | idle | back | reload | signed_out

fn make_press(tab: BrowserTab, kim: TestClient, press: Press, trouble: Trouble) {
  slip = on_paper(kim)
  if press is :come_back { kim.send(Server.errands.step_out(1, at("09:20"))) }
  wait(2s)
  if press is :step_out | :come_back | :leave { open_at_stand(tab, slip.code) }
  button = match press {
    :take_ticket => {
      fill_in(tab, "Mr Ito", "Bus pass")
      "Take a ticket"
    }
    :open_code => {
      tab.click("I have a ticket code")
      tab.type("Ticket code", slip.code)
      "Open my ticket"
    }
    :step_out => step_out
    :come_back => "I'm back"
    :leave => {
      tab.click("Leave the line")
      "Give it up"
    }
  }

  only = if press is :open_code { "/_calls/standing/by_code" } else { "" }
  match trouble {
    :none_at_all => {}
    :refused => tab.set_network(:late_request(300ms), only: only)
    :slow | :slow_and_refused => tab.set_network(:lost_request(6), only: only)
    :offline => tab.set_network(:offline)
    :replies_lost | :cut_off_once_sent =>
      tab.set_network(:lost_reply(test_server.every_time), only: only)
    :cut_off_once_saved => tab.set_network(:late_reply(300ms), only: only)
  }

  tab.click(button)
  match trouble {
    :refused | :slow_and_refused => {
      kim.send(Server.hours.set_open(press is not :take_ticket))
      kim.send(Server.tickets.leave(1))
      if press is :open_code { scenarios.move_clock(5h) }
    }
    :cut_off_once_sent => tab.set_network(:offline)
    :cut_off_once_saved =>
      tab.set_network(:lost_request(test_server.every_time), only: "/_calls/", optional: true)
    else => {}
  }
}

// A form that's being sent may ignore its Cancel, and the stand then gives up on them by itself.
fn go(tab: BrowserTab, exit: Exit, door_id: Str) {
  match exit {
    :button => for button in ["Cancel", "Done"] {
      if tab.is_visible(button) { tab.click(button) }
    }
    :idle => {}
    :back => {
      tab.back()
      tab.forward()
    }
    :reload => tab.reload()
    :signed_out => signed_in("admin").send(Server.people.set_disabled(door_id, true))
  }

  expect test_tabs.becomes_true(65s, () => tab.is_visible("Welcome") or tab.is_visible("Sign in"))
}

fn expect_nothing_personal(tab: BrowserTab, seconds: Int) {
  for _ in 0..seconds {
    is_signed_out = tab.is_visible("Sign in")
    for message in messages(tab) {
      expect message == out_of_date or (is_signed_out and message == "Please sign in.")
    }

    wait(1s)
  }
}

test "whatever someone did at a stand, those who follow are only told if it has no connection" (
  press: Press,
  trouble: Trouble,
  stay: Stay,
  exit: Exit,
  is_next_at_form: Bool,
) {
  set_time_limit(5m)
  play(() => {
    (kim, (door, door_id)) = (clerk("kim"), stand())
    tab = door.open_tab("/screen")
    tab.click("Step Out of Line")
    make_press(tab, kim, press, trouble)
    wait(stay.time)

    // There'd be no page at all after a reload without a connection.
    var is_cut_off = trouble is :offline | :cut_off_once_sent | :cut_off_once_saved
    if is_cut_off and exit is :back | :reload | :signed_out {
      tab.set_network(:ok)
      is_cut_off = false
    }

    go(tab, exit, door_id)
    if is_next_at_form and tab.is_visible("Welcome") { tab.click("Take a ticket") }
    expect_nothing_personal(tab, 45)

    if is_cut_off { expect messages(tab) == [out_of_date] }
    tab.set_network(:ok)
    expect_nothing_personal(tab, 20)

    if exit is :signed_out {
      signed_in("admin").send(Server.people.set_disabled(door_id, false))
      account.sign_in_by_form(tab, "door", "a-password")
    }

    kim.send(Server.hours.set_open(true))
    wait(5s)
    expect_clean_welcome(tab)
    take_ticket(tab, "Ms Roy", "Parking")
    slip = slip_on(tab)
    expect slip.number == numbers_in_line().last() and messages(tab) == []
    tab.click("Done")
    open_at_stand(tab, slip.code)
    for button in [css("form .primary")[..], "I'm back", "Leave the line", "Give it up"] {
      tab.click(button)
      wait(6s)
      expect not tab.is_visible("Dismiss")
    }

    expect messages(tab) == ["Ticket {slip.number}: You've left the line."]
  })
}

test "a stand that's cut off after a press says so, without saying what became of the press" {
  play(() => {
    (kim, tab) = (clerk("kim"), stand().0.open_tab("/"))
    (press, trouble, told) = each(
      (Press.step_out, Trouble.cut_off_once_sent, checking),
      (Press.take_ticket, Trouble.cut_off_once_saved, "That was saved, but this page"),
    )

    make_press(tab, kim, press, trouble)
    wait(40s)
    expect tab.has_text(css("body"), told)
    tab.click("Done")
    wait(5m)
    expect messages(tab) == [out_of_date]
    take_ticket(tab, "Ms Roy", "Parking")
    wait(50s)
    expect not tab.has_text(css("body"), "That was saved")
    tab.set_network(:ok)
    wait(90s)
    expect_clean_welcome(tab)
  })
}

test "a mistake in a form is explained, until its person has gone" {
  play(() => {
    tab = stand().0.open_tab("/")
    take_ticket(tab, "Mr Ito", each("", "x".repeat(141)))
    wait(30s)
    expect tab.count(css(".field-error")) == 1
    tab.click("Cancel")
    expect_clean_welcome(tab)
  })
}

test "a stand that's signed out explains a wrong password, and a phone keeps its messages" {
  play(() => {
    (kim, (door, door_id)) = (clerk("kim"), stand())
    (tab, phone) = (door.open_tab("/"), codes.phone_with(on_paper(kim).code))
    signed_in("admin").send(Server.people.set_disabled(door_id, true))
    phone.set_network(:late_request(300ms))
    phone.click(step_out)
    _ = kim.send(Server.desk.call_next(3))
    wait(90s)
    account.sign_in_by_form(tab, "door", "a-wrong-password")
    wait(2m)
    expect tab.count(css(".form-error, .field-error")) == 1 and phone.is_visible(called)
  })
}

// ## Pressing while the last person's write is unanswered

test "someone whose press is behind the last person's is told of just their own" {
  set_time_limit(120s)
  play(() => {
    (kim, tab) = (clerk("kim"), stand().0.open_tab("/"))
    trouble = each(Trouble.slow_and_refused, :offline, :replies_lost, :cut_off_once_sent)
    make_press(tab, kim, :step_out, trouble)
    wait(5s)
    tab.click("Done")
    is_closed = trouble is :slow_and_refused and each(false, true)
    kim.send(Server.hours.set_open(not is_closed))
    take_ticket(tab, "Ms Roy", "Parking")
    expect messages(tab) == [waiting]
    wait(50s)
    match trouble {
      :slow_and_refused if is_closed =>
        expect messages(tab) == ["The line is closed to new tickets."]
      :slow_and_refused => expect slip_on(tab).number == 2 and messages(tab) == []
      :offline => expect messages(tab) == [unreachable, out_of_date]
      :replies_lost => expect messages(tab)
        == ["That wasn't saved, because the server can't be reached. Please try again."]
      else => {
        expect messages(tab) == [waiting, checking]
        tab.set_network(:ok)
        wait(1s)
        expect slip_on(tab).number == 2 and messages(tab) == []
      }
    }
  })
}

test "a message that was cleared for one person is still given to the next" {
  play(() => {
    (kim, tab) = (clerk("kim"), stand().0.open_tab("/"))
    make_press(tab, kim, :step_out, :replies_lost)
    wait(each(5s, 45s))
    tab.click("Done")
    wait(45s)
    take_ticket(tab, "Ms Roy", "Parking")
    wait(35s)
    expect messages(tab) == [waiting, checking]
    wait(10s)
    expect messages(tab) == [maybe_saved]
  })
}

test "a ticket whose doubt came after its person had gone isn't issued twice" {
  play(() => {
    (kim, tab) = (clerk("kim"), stand().0.open_tab("/"))
    make_press(tab, kim, :take_ticket, :replies_lost)
    wait(33s)
    tab.click("Cancel")
    wait(20s)
    expect_clean_welcome(tab)
    tab.set_network(:ok)
    take_ticket(tab, "Mr Ito", "Bus pass")
    expect slip_on(tab).number == 2 and numbers_in_line() == [1, 2]
  })
}

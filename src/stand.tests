// Who is shown which message at a stand.
import test_server
import test_tabs { BrowserTab, css }
import server/scenarios { TestClient, anonymous, wait }
import ./board
import ./codes { numbers_in_line, slip_on }
import ./desk
import ./errands
import ./main { at, play, wait_until }
import ./people { clerk, stand }
import ./tickets { fill_in, on_paper, open_at_stand, take_ticket }

with scenarios, test_tabs

const called = "You've just been called to desk 3."
const unreachable = "The server can't be reached. Please try again."
const maybe_saved = "This may or may not have been saved. Please check."
const out_of_date = "This page couldn't be brought up to date. It will keep trying."
const welcome_back = "Welcome back. You've kept your place."
const step_out = "Step out until 9:20 AM"

// Whatever is below the buttons of the two choices, a form, a slip or the form for signing in.
fn messages(tab: BrowserTab) -> List<Text> {
  screen = tab.screen()
  lines = screen.lines()
  last = lines.find_where(line => {
    ["[I have a ticket code]", "[Cancel]", "[Done]", "[Sign in]"].any(it => line.ends_with(it))
  }) else panic("this isn't one of those screens: {screen}")

  lines[last + 1..].map(line => Text(line.strip_suffix(" [Dismiss]") else line))
}

fn expect_clean_welcome(tab: BrowserTab) {
  screen = tab.screen()
  expect screen.lines()[1..]
    is ["Welcome", "In line now", _, "Likely wait", _, "[Take a ticket] [I have a ticket code]"]
}

// Returns a clerk, and a stand at which paper ticket 1 is open.
fn with_ticket_open() -> (TestClient, BrowserTab) {
  (kim, tab) = (clerk("kim"), stand().0.open_tab("/"))
  open_at_stand(tab, on_paper(kim).code)
  (kim, tab)
}

test "a refusal goes with its person's Done, and isn't beside the next one's slip" {
  play(() => {
    (kim, tab) = with_ticket_open()
    tab.set_network(:late_request(300ms))
    tab.click(step_out)
    _ = kim.send(Server.desk.call_next(3))
    wait(1s)
    expect tab.is_visible(called)
    tab.click("Done")
    expect_clean_welcome(tab)
    take_ticket(tab, "Ms Roy", "Parking")
    expect tab.is_visible("You have ticket 2") and messages(tab) == []
  })
}

test "a refusal stays until the stand gives up on its person" {
  play(() => {
    (kim, tab) = with_ticket_open()
    tab.click("Leave the line")
    tab.set_network(:late_request(300ms))
    tab.click("Give it up")
    _ = kim.send(Server.desk.call_next(3))
    wait(50s)
    expect tab.is_visible(called)
    wait(20s)
    expect_clean_welcome(tab)
  })
}

test "a stand that has no signal goes on saying just that, until it has one" {
  play(() => {
    (_, tab) = with_ticket_open()
    tab.set_network(:offline)
    tab.click(step_out)
    wait(40s)
    expect tab.is_visible(unreachable)
    wait(2m)
    expect tab.is_visible("Welcome") and messages(tab) == [out_of_date]
    tab.set_network(:ok)
    wait(90s)
    expect_clean_welcome(tab)
    expect anonymous().send(Server.board.numbers()).places.map(it => it.is_here) == [true]
  })
}

test "doubt about a ticket goes with its person, whether or not they press again" {
  play(() => {
    tab = stand().0.open_tab("/")
    fill_in(tab, "Mr Ito", "Bus pass")
    tab.set_network(:lost_reply(test_server.every_time))
    tab.click("Take a ticket")
    wait(45s)
    expect messages(tab) == [maybe_saved]
    tab.set_network(:ok)
    if each(false, true) {
      wait(2m)
      expect_clean_welcome(tab)
      take_ticket(tab, "Ms Roy", "Parking")
      expect slip_on(tab).number == 2 and messages(tab) == []
    } else {
      tab.click("Take a ticket")
      expect slip_on(tab).number == 1 and numbers_in_line() == [1]
      expect messages(tab)
        == ["That was the same as your earlier try, so it's been saved only once."]
      tab.click("Done")
      expect_clean_welcome(tab)
    }
  })
}

test "a welcome back goes at once on Done, and otherwise after five seconds" {
  play(() => {
    (kim, tab) = (clerk("kim"), stand().0.open_tab("/"))
    code = on_paper(kim).code
    kim.send(Server.errands.step_out(1, at("09:20")))
    wait_until("09:10")
    open_at_stand(tab, code)
    tab.click("I'm back")
    expect tab.is_visible(welcome_back) and tab.texts(css(".toast button")) == ["×"]
    if each(false, true) {
      wait(6s)
      expect not tab.is_visible(welcome_back)
    }

    tab.click("Done")
    expect_clean_welcome(tab)
  })
}

test "a refusal that arrives after its person has gone isn't shown to the next" {
  play(() => {
    (kim, tab) = with_ticket_open()
    tab.set_network(:late_request(5s))
    tab.click(step_out)
    tab.click("Done")
    _ = kim.send(Server.desk.call_next(3))
    tab.click("Take a ticket")
    for _ in 0..60 {
      expect tab.is_visible("Your name") and messages(tab) == []
      wait(500ms)
    }
  })
}

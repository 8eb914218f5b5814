// What a press does after an earlier one's replies were lost, for each write that the page makes.
import test_server
import test_tabs { BrowserTab, css }
import server/scenarios { anonymous, wait }
import ../share/slip { Slip }
import ./codes { expect_unknown, numbers_in_line, phone_with, slip_on }
import ./main { at, play, wait_until }
import ./people { clerk }
import ./standing { news }
import ./tickets { in_line, on_paper }

with scenarios, test_tabs

// For 45 seconds, every reply to a write is lost while queries still work. So the write is saved
// and the screen shows that, but the page gives up on hearing so.
fn in_trouble(tab: BrowserTab, press: fn()) {
  tab.set_network(:lost_reply(test_server.every_time))
  press()
  wait(45s)
  tab.set_network(:ok)
  if tab.is_visible("Dismiss") { tab.click("Dismiss") }
  wait(1s)
}

test "someone who is told that they're back is back, whatever became of an earlier return" {
  set_time_limit(120s)
  play(() => {
    kim = clerk("kim")
    tab = if each(false, true) {
      phone_with(on_paper(kim).code)
    } else {
      in_line("ann").open_tab("/")
    }

    for _ in 0..3 { _ = on_paper(kim) }
    wait(2s)
    tab.click("Step out until 9:20 AM")
    wait_until("09:02")
    in_trouble(tab, () => tab.click("I'm back"))
    wait(at("09:05") + 5s - Clock.now())
    tab.click("Step out until 9:25 AM")
    wait_until("09:24")
    tab.click("I'm back")
    expect news(tab) == ["You're next", "Stay close to the desks."]
    expect tab.is_visible("Welcome back. You've kept your place.")
    expect kim.send(Server.desk.call_next(1)) == 1 and numbers_in_line() == [2, 3, 4]
  })
}

fn click_each(tab: BrowserTab, buttons: [Str]) {
  for button in buttons { tab.click(button) }
}

test "Call next and New code take effect, whatever became of an earlier press" {
  play(() => {
    (kim, lee) = (clerk("kim"), clerk("lee"))
    for _ in 0..3 { _ = on_paper(kim) }
    tab = kim.open_tab("/desk")
    in_trouble(tab, () => tab.click("Call next"))
    expect tab.texts(css(".who .stub")) == ["1"] and numbers_in_line() == [2, 3]
    tab.click("Finish visit")
    wait(1s)
    tab.click("Call next")
    expect tab.is_visible("Finish visit") and tab.texts(css(".who .stub")) == ["2"]
    expect numbers_in_line() == [3]

    in_trouble(tab, () => click_each(tab, ["Actions for ticket 3", "New code"]))
    lees = Slip.from_text(lee.send(Server.tickets.replace_code(3)))
    click_each(tab, ["Actions for ticket 3", "New code"])
    expect anonymous().send(Server.standing.by_code(slip_on(tab).code)).number == 3
    expect_unknown(anonymous(), lees.code)
  })
}

// What a press does after an earlier one's replies were lost, for each write that the page makes.
import test_server
import test_tabs { BrowserTab, css }
import server/scenarios { TestClient, anonymous, wait }
import ../share/slip { Slip }
import ./codes { expect_unknown, numbers_in_line, phone_with, slip_on }
import ./main { at, play, wait_until }
import ./people { clerk }
import ./standing { news }
import ./tickets { in_line, on_paper }

with scenarios, test_tabs

// For 45 seconds, every reply to a write is lost while queries still work. So the write is saved
// and the screen shows that, but the page gives up on hearing so.
fn in_trouble(tab: BrowserTab, press: fn()) {
  tab.set_network(:lost_reply(test_server.every_time))
  press()
  wait(45s)
  tab.set_network(:ok)
  wait(1s)
}

test "someone who is told that they're back is back, whatever became of an earlier return" {
  set_time_limit(120s)
  play(() => {
    kim = clerk("kim")
    tab = if each(false, true) {
      phone_with(on_paper(kim).code)
    } else {
      in_line("ann").open_tab("/")
    }

    for _ in 0..3 { _ = on_paper(kim) }
    wait(2s)
    tab.click("Step out until 9:20 AM")
    wait_until("09:02")
    in_trouble(tab, () => tab.click("I'm back"))
    tab.click("Dismiss")
    wait(at("09:05") + 5s - Clock.now())
    tab.click("Step out until 9:25 AM")
    wait_until("09:24")
    tab.click("I'm back")
    expect news(tab) == ["You're next", "Stay close to the desks."]
    expect tab.is_visible("Welcome back. You've kept your place.")
    expect kim.send(Server.desk.call_next(1)) == 1 and numbers_in_line() == [2, 3, 4]
  })
}

fn click_each(tab: BrowserTab, buttons: [Str]) {
  for button in buttons { tab.click(button) }
}

test "Call next and New code take effect, whatever became of an earlier press" {
  play(() => {
    (kim, lee) = (clerk("kim"), clerk("lee"))
    for _ in 0..3 { _ = on_paper(kim) }
    tab = kim.open_tab("/desk")
    in_trouble(tab, () => tab.click("Call next"))
    tab.click("Dismiss")
    expect tab.texts(css(".who .stub")) == ["1"] and numbers_in_line() == [2, 3]
    tab.click("Finish visit")
    wait(1s)
    tab.click("Call next")
    expect tab.is_visible("Finish visit") and tab.texts(css(".who .stub")) == ["2"]
    expect numbers_in_line() == [3]

    in_trouble(tab, () => click_each(tab, ["Actions for ticket 3", "New code"]))
    tab.click("Dismiss")
    lees = Slip.from_text(lee.send(Server.tickets.replace_code(3)))
    click_each(tab, ["Actions for ticket 3", "New code"])
    expect anonymous().send(Server.standing.by_code(slip_on(tab).code)).number == 3
    expect_unknown(anonymous(), lees.code)
  })
}

// ## Every button that saves something
//
// Each line has the steps of one write, and what `summary` then says. Each write comes round again,
// either just the same or for someone else.

const errands_made = """
  Return time=09:30 > Step out until 9:30 AM => 1@09:30
  I'm back => 1
  Return time=09:30 > Step out until 9:30 AM => 1@09:30
  I'm back => 1
  Return time=09:40 > Step out until 9:40 AM => 1@09:40
  Leave the line > Give it up => empty
  """

const tickets_taken = """
  What do you need?=Pay a fine > Take a ticket => 1
  Leave the line > Give it up => empty
  What do you need?=Pay a fine > Take a ticket => 2
  Leave the line > Give it up => empty
  """

const calls_made = """
  Call next => 1@desk 2 3 4
  Finish visit => 2 3 4
  Call next => 2@desk 3 4
  No-show > Mark no-show => 3 4
  Call next => 3@desk 4
  Finish visit => 4
  Call next => 4@desk
  No-show > Mark no-show => empty
  """

const paper_handled = """
  Actions for ticket 1 > Stepping out > Return time=09:30 > Step out until 9:30 AM => 1@09:30 2
  Actions for ticket 1 > They're back => 1 2
  Actions for ticket 1 > Stepping out > Return time=09:30 > Step out until 9:30 AM => 1@09:30 2
  Actions for ticket 2 > Stepping out > Return time=09:40 > Step out until 9:40 AM => 1@09:30 2@09:40
  Actions for ticket 1 > They're back => 1 2@09:40
  Actions for ticket 2 > They're back => 1 2
  Actions for ticket 2 > New code => 1 2
  Actions for ticket 2 > New code => 1 2
  Actions for ticket 2 > New code => 1 2
  Actions for ticket 1 > New code => 1 2
  Actions for ticket 1 > They've left > Take it out => 2
  Actions for ticket 2 > They've left > Take it out => empty
  """

const days_ended = """
  Close the line => closed 1
  Open the line => 1
  Close the line => closed 1
  Open the line => 1
  Actions for ticket 1 > They've left > Take it out => empty
  Close the line => closed
  End the day => closed
  Open the line => empty
  Paper ticket > Their name=Al > What they need=Appeal > Add to the line => 1
  Actions for ticket 1 > They've left > Take it out => empty
  Close the line => closed
  End the day => closed
  Open the line => empty
  Paper ticket > Their name=Bo > What they need=Appeal > Add to the line => 1
  Close the line => closed 1
  End the day > Turn them away => closed
  """

const accounts_changed = """
  Actions for ann@example.com > Make clerk => clerk
  Actions for ann@example.com > Make customer => empty
  Actions for ann@example.com > Make clerk => clerk
  Actions for ann@example.com > Make customer => empty
  Actions for ann@example.com > Make stand => stand
  Actions for ann@example.com > Make customer => empty
  Actions for ann@example.com > Make stand => stand
  Actions for ann@example.com > Disable => stand disabled
  Actions for ann@example.com > Enable => stand
  Actions for ann@example.com > Disable => stand disabled
  Their name=Bo > Their email=bo@example.com > Invite => stand disabled invited
  Actions for bo@example.com > Withdraw the invitation => stand disabled
  Their name=Bo > Their email=bo@example.com > Invite => stand disabled invited
  Actions for bo@example.com > Withdraw the invitation => stand disabled
  """

const taken_at_stand = """
  Take a ticket > Your name=Al > What do you need?=Appeal > Take a ticket => 1 stand
  Take a ticket > Your name=Bo > What do you need?=Appeal > Take a ticket => 1 2 stand
  """

table Routine | address: Str | paper_tickets: Int | writes: Str {
  joining     | "/"          | 0                  | tickets_taken
  by_account  | "/"          | 0                  | errands_made
  by_code     | "/code"      | 1                  | errands_made
  calling     | "/desk"      | 4                  | calls_made
  paper       | "/desk"      | 2                  | paper_handled
  closing     | "/desk"      | 1                  | days_ended
  accounts    | "/people"    | 0                  | accounts_changed
  stand       | "/"          | 0                  | taken_at_stand
}

fn summary(admin: TestClient) -> Text {
  counter = admin.send(Server.overview.current())
  var words = counter.serving.map(visit => "{visit.customer.number}@desk")
  if not counter.is_open { words.push("closed") }
  for queued in counter.line {
    until = queued.back_at.map(back_at => "@" + "{back_at}"[11..16]) else ""
    words.push("{queued.customer.number}{until}")
  }

  for person in admin.send(Server.people.list()).sorted_by(person => copy person.email) {
    if person.role is :clerk { words.push("clerk") }
    if person.is_stand { words.push("stand") }
    if person.is_disabled { words.push("disabled") }
    if person.is_invited { words.push("invited") }
  }

  if words.is_empty() { "empty" } else { words.join(" ") }
}

type Manner = in_trouble(line: Int) | double_click | enter_twice

fn carry_out(tab: BrowserTab, write: Str, manner: Manner) {
  steps = write.split_text(" > ").list()
  for i, step in steps {
    if step.cut('=') is (field, some(typed)) {
      tab.type(field, typed)
    } else if i == steps.size - 1 and manner is :double_click {
      tab.double_click(step)
    } else if i == steps.size - 1 and manner is :enter_twice {
      tab.press_in(step, "enter")
      tab.press("enter")

      // The second press may have opened the same menu again, which saves nothing.
      if tab.is_visible(css("[role=menu]")) { tab.press("escape") }
    } else {
      tab.click(step)
    }
  }
}

fn go_through(routine: Routine, manner: Manner) {
  (admin, ann) = (account.signed_in("admin"), account.joined("ann"))
  slips = List.filled_by(routine.paper_tickets, _ => on_paper(admin))
  if routine is :by_account { _ = ann.send(Server.tickets.join("Pay a fine")) }
  client = match routine {
    :joining | :by_account => ann
    :by_code => anonymous()
    :calling | :paper | :closing | :accounts => admin
    :stand => people.stand().0
  }

  tabs = ["usual", "other"].map(browser => client.open_tab(routine.address, browser: browser))
  if routine is :by_code {
    for tab in tabs { codes.enter_code(tab, slips[0].code) }
  }

  for i, line in routine.writes.lines() {
    (write, some(expected)) = line.cut_text(" => ") else panic("a line has both parts")

    // The write that follows the trouble is made on another device, as a colleague's would be.
    tab = tabs[if manner == :in_trouble(i - 1) { 1 } else { 0 }]
    wait(2s)
    if manner == :in_trouble(i) {
      in_trouble(tab, () => carry_out(tab, write, manner))
      if tab.is_visible("Cancel") { tab.click("Cancel") }
    } else {
      carry_out(tab, write, manner)
      wait(1s)
      if write.contains("New code") or write.contains("Appeal") {
        expect anonymous().send(Server.standing.by_code(slip_on(tab).code)) succeeds
        tab.click("Done")
      }
    }

    expect "{write} => {summary(admin)}" == "{write} => {expected}"
  }
}

test "every press takes effect once, whichever one's replies were lost" {
  set_time_limit(120s)
  routine = Routine.all[each(0..Routine.all.size)]
  line = each(0..routine.writes.lines().size)
  play(() => go_through(routine, :in_trouble(line)))
}

test "a double press counts once" {
  set_time_limit(120s)
  routine = Routine.all[each(0..Routine.all.size)]
  manner = each(Manner.double_click, Manner.enter_twice)
  play(() => go_through(routine, manner))
}

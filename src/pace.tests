import test_tabs { BrowserTab, css }
import server/scenarios { wait }
import ./account { joined }
import ./board { stubs }
import ./codes { numbers_in_line, phone_with }
import ./desk
import ./errands
import ./line { Ticket }
import ./main { at, play, wait_until }
import ./people { clerk, stand }
import ./standing { news }
import ./state { Call, Entry, Outcome, Visit }
import ./tickets { in_line, issue_on_paper_until, on_paper }

const noon = Moment.epoch() + 12h

fn log_visit(edit db: State, clerk_id: Str, outcome: Outcome, length: Duration, ago: Duration) {
  ticket = Ticket { id: db.log.size(), number: 1, customer_id: none, joined_at: noon - 5h }
  call = Call { clerk_id, desk: 1, at: noon - ago - length }
  db.log.insert(ticket.id, Entry { ticket, call, outcome, ended_at: noon - ago })
}

test "the pace comes from the last hour's finished visits, and the clerks who are still working" {
  var db = State {}
  log_visit(edit db, "kim", :served, 50m, 2h)
  expect time_per_call(db, noon) == 5m

  log_visit(edit db, "max", :served, 12m, 30m)
  log_visit(edit db, "kim", :served, 4m, 1m)
  expect time_per_call(db, noon) == 8m

  log_visit(edit db, "lee", :no_show, 1m, 1m)
  expect time_per_call(db, noon) == 4m
}

test "a visit that was left open overnight doesn't set the next morning's pace" {
  var db = State {}
  log_visit(edit db, "kim", :served, 16h, 1m)
  expect time_per_call(db, noon) == 5m
}

type ClerkNumber = Int where 1 <= it <= 3
type Minutes = Int where 0 <= it <= 120

data PastVisit { clerk: ClerkNumber, outcome: Outcome, length: Minutes, ago: Minutes }

test "a forgotten visit changes no estimate, whether it's still open or however it ended" (
  others: List<PastVisit>,
  forgotten: PastVisit,
  extra_seconds: u32,
  is_open: Bool,
) {
  var db = State {}
  for it in others {
    log_visit(edit db, "{it.clerk}", it.outcome, 1m * it.length, 1m * it.ago)
  }

  before = time_per_call(db, noon)

  length = 2h + 1ms + 1s * extra_seconds
  if is_open {
    ticket = Ticket { id: others.size, number: 1, customer_id: none, joined_at: noon - length }
    call = Call { clerk_id: "{forgotten.clerk}", desk: 1, at: noon - length }
    db.visits.insert(ticket.id, Visit { ticket, call })
  } else {
    log_visit(edit db, "{forgotten.clerk}", forgotten.outcome, length, 1m * forgotten.ago)
  }

  expect time_per_call(db, noon) == before
}

test "a visit of up to two hours does count" (length: Minutes) {
  var db = State {}
  log_visit(edit db, "kim", :served, 1m * length, 1m)
  expect time_per_call(db, noon) == 1m * length
}

// ## The waits that screens quote

// The wait that each of these tabs quotes to a newcomer.
fn quotes(tabs: [BrowserTab]) -> List<Text> {
  tabs.map(tab => tab.texts(css(".stats dd")).last() else panic("there's no quote"))
}

test "a range allows for those who are out, and narrows as they come back"
    with scenarios, test_tabs {
  set_time_limit(120s)
  play(() => {
    (kim, ann, bo, cy) = (clerk("kim"), in_line("ann"), in_line("bo"), in_line("cy"))
    (third, fourth) = (cy.open_tab("/"), phone_with(on_paper(kim).code))
    newcomers = [joined("di").open_tab("/"), stand().0.open_tab("/"), kim.open_tab("/desk")]
    ann.send(Server.errands.step_out(1, at("09:20")))
    bo.send(Server.errands.step_out(2, at("09:15")))
    wait(2s)
    expect news(fourth) == ["3 ahead of you", "About 10–20 min to go."]
    expect news(third) == ["You're next", "Unless someone ahead of you comes back first."]
    expect quotes(newcomers) == List.filled(3, Text("About 15–25 min"))

    wait_until("09:10")
    _ = ann.send(Server.errands.come_back(1))
    wait(2s)
    expect news(fourth) == ["3 ahead of you", "About 15–20 min to go."]
    expect quotes(newcomers) == List.filled(3, Text("About 20–25 min"))

    _ = bo.send(Server.errands.come_back(2))
    wait(2s)
    expect news(fourth) == ["3 ahead of you", "About 20 min to go."]
    expect quotes(newcomers) == List.filled(3, Text("About 25 min"))
  })
}

test "both ends have their units once the high end reaches an hour" with scenarios, test_tabs {
  play(() => {
    kim = clerk("kim")
    issue_on_paper_until(kim, 10)
    (eleventh, twelfth, _) = (in_line("ann"), in_line("bo"), in_line("cy"))
    for id in 1..=4 { kim.send(Server.errands.step_out(id, at("09:30"))) }
    for newcomer in [joined("di"), stand().0] {
      expect newcomer.open_tab("/").texts(css("dd")) == ["13", "About 50 min–1 h 10 min"]
    }

    expect news(twelfth.open_tab("/"))[1] == "About 40 min–1 h to go."
    expect news(eleventh.open_tab("/"))[1] == "About 35–55 min to go."
  })
}

test "two clerks share the turns, and each end is rounded up" with scenarios, test_tabs {
  play(() => {
    (kim, lee) = (clerk("kim"), clerk("lee"))
    customers = ["ann", "bo", "cy", "di", "ed"].map(name => in_line(name))
    expect [kim.send(Server.desk.call_next(1)), lee.send(Server.desk.call_next(2))] == [1, 2]
    customers[2].send(Server.errands.step_out(3, at("09:20")))
    expect news(customers[4].open_tab("/"))[1] == "About 5–8 min to go."
    expect quotes([kim.open_tab("/desk")]) == ["About 8–10 min"]
  })
}

test "only the desk stops counting someone who is half an hour late, and they keep their place"
    with scenarios, test_tabs {
  set_time_limit(120s)
  play(() => {
    (kim, ann, _, cy) = (clerk("kim"), in_line("ann"), in_line("bo"), in_line("cy"))
    ann.send(Server.errands.step_out(1, at("09:10")))
    wait_until("09:39")
    tabs = [kim.open_tab("/desk"), joined("di").open_tab("/"), stand().0.open_tab("/")]
    third = cy.open_tab("/")
    wait(at("09:40") - 1s - Clock.now())
    expect quotes(tabs) == List.filled(3, Text("About 15–20 min"))

    wait(4s)
    expect quotes(tabs) == ["About 15 min", "About 15–20 min", "About 15–20 min"]
    expect numbers_in_line() == [1, 2, 3]
    expect news(third) == ["2 ahead of you", "About 10–15 min to go."]

    wait_until("09:41")
    _ = ann.send(Server.errands.come_back(1))
    wait(2s)
    expect quotes(tabs) == List.filled(3, Text("About 20 min")) and numbers_in_line() == [2, 3, 1]
  })
}

test "who is likely to go ahead doesn't allow for those who are out" with scenarios, test_tabs {
  play(() => {
    (kim, ann, bo) = (clerk("kim"), in_line("ann"), in_line("bo"))
    issue_on_paper_until(kim, 6)
    ann.send(Server.errands.step_out(1, at("09:30")))
    tab = bo.open_tab("/")
    tab.click("20 min")
    expect tab.is_visible("3 are likely to go ahead of you")
    expect stubs(tab, "Likely to go ahead") == ["3", "4", "5"]
  })
}

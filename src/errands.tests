import tasks
import test_tabs { css }
import time
import tzdata
import server/scenarios { TestClient, kill, start, wait }
import ./board { stubs }
import ./desk { serve_next }
import ./main { at, play, wait_until }
import ./people { clerk }
import ./standing { news }
import ./tickets { in_line }
import ./account
import ./overview

with scenarios

test "someone who is back on time is called before later arrivals, even after a restart" {
  play(() => {
    (kim, ann, _, _) = (clerk("kim"), in_line("ann"), in_line("bo"), in_line("cy"))
    ann.send(Server.errands.step_out(1, at("09:20")))
    expect serve_next(kim) == 2
    kill()
    start([])
    wait_until("09:20")
    expect ann.send(Server.errands.come_back(1)) == 0
    expect [serve_next(kim), serve_next(kim)] == [1, 3]
  })
}

test "twelve minutes late costs two places, however often you press the button" {
  play(() => {
    (kim, ann) = (clerk("kim"), in_line("ann"))
    for name in ["bo", "cy", "di"] { _ = in_line(name) }
    ann.send(Server.errands.step_out(1, at("09:20")))
    wait_until("09:32")
    expect ann.send(Server.errands.come_back(1)) == 2
    expect ann.send(Server.errands.come_back(1)) is none
    expect List.filled_by(4, _ => serve_next(kim)) == [2, 3, 1, 4]
  })
}

test "a second errand costs nothing, even after a late one" {
  play(() => {
    (kim, ann) = (clerk("kim"), in_line("ann"))
    for name in ["bo", "cy", "di"] { _ = in_line(name) }
    ann.send(Server.errands.step_out(1, at("09:20")))
    wait_until("09:25")
    expect ann.send(Server.errands.come_back(1)) == 1
    ann.send(Server.errands.step_out(1, at("09:40")))
    expect ann.send(Server.errands.come_back(1)) == 0
    expect List.filled_by(4, _ => serve_next(kim)) == [2, 1, 3, 4]
  })
}

test "a return time has to be in the next two hours, and can't be put off" {
  play(() => {
    ann = in_line("ann")
    for passed in [at("08:59"), Moment.epoch()] {
      expect ann.send(Server.errands.step_out(1, passed)) fails e
        and e.message.contains("has already passed")
    }

    for distant in [at("11:05"), at("09:00") + 1_000_000h] {
      expect ann.send(Server.errands.step_out(1, distant)) fails e
        and e.message.contains("two hours")
    }

    ann.send(Server.errands.step_out(1, at("11:00")))
    wait_until("10:59")
    expect ann.send(Server.errands.step_out(1, at("11:30"))) fails e
      and e.message.contains("can't be changed")
  })
}

test "nobody can step out, come back or leave for someone else, not even a clerk" {
  play(() => {
    (ann, bo, kim) = (in_line("ann"), in_line("bo"), clerk("kim"))
    for (other, kind) in [
      (bo, calls.CallErrorKind.not_found),
      (kim, calls.CallErrorKind.forbidden),
    ] {
      expect other.send(Server.errands.step_out(1, at("09:30"))) fails e and e.kind == kind
      expect other.send(Server.errands.come_back(1)) fails e and e.kind == kind
      expect other.send(Server.tickets.leave(1)) fails e and e.kind == kind
    }

    ann.send(Server.tickets.leave(1))
  })
}

test "a screen that shows an old ticket can't give up a new one" {
  play(() => {
    ann = in_line("ann")
    ann.send(Server.tickets.leave(1))
    expect ann.send(Server.tickets.join("One more thing")) == 2
    expect ann.send(Server.tickets.leave(1)) fails e and e.message.contains("no longer in the line")
  })
}

test "someone who steps out just as they're called is either out or called, and never both" {
  play(() => {
    (kim, ann) = (clerk("kim"), in_line("ann"))
    simulate(only: [], () => {
      replies = tasks.map_index(2, i => if i == 0 {
        ann.post_call(Server.errands.step_out(1, at("09:30")))
      } else {
        kim.post_call(Server.desk.call_next(4))
      })

      expect replies.count(reply => reply.status() == 200) == 1
      expect replies[0].status() == 200 or replies[0].contains("just been called to desk 4")
    })
  })
}

fn waiting_of(customer: TestClient) -> standing.Waiting {
  some(:waiting(waiting)) = customer.send(Server.standing.mine())?.stage else panic("not in line")
  waiting
}

fn went_ahead(customer: TestClient) -> List<Int> {
  waiting_of(customer).away?.went_ahead else panic("not out")
}

test "a late returner who is still ahead of you isn't listed as going ahead, even after a restart" {
  play(() => {
    (kim, ann, _, cy, _) =
      (clerk("kim"), in_line("ann"), in_line("bo"), in_line("cy"), in_line("di"))
    ann.send(Server.errands.step_out(1, at("09:05")))
    wait_until("09:10")
    expect ann.send(Server.errands.come_back(1)) == 1
    cy.send(Server.errands.step_out(3, at("09:40")))
    expect List.filled_by(3, _ => serve_next(kim)) == [2, 1, 4]
    expect went_ahead(cy) == [4]
    kill()
    start([])
    expect went_ahead(cy) == [4]
  })
}

test "someone that you lost a place to isn't listed as going ahead on your next errand" {
  play(() => {
    (kim, ann, _, _) = (clerk("kim"), in_line("ann"), in_line("bo"), in_line("cy"))
    ann.send(Server.errands.step_out(1, at("09:05")))
    wait_until("09:10")
    expect ann.send(Server.errands.come_back(1)) == 1
    ann.send(Server.errands.step_out(1, at("09:40")))
    expect [serve_next(kim), kim.send(Server.desk.call_next(1))] == [2, 3]
    expect went_ahead(ann) == [3]
  })
}

test "someone who falls behind you while you're out is listed, but only for that errand" {
  play(() => {
    (kim, ann, bo, _) = (clerk("kim"), in_line("ann"), in_line("bo"), in_line("cy"))
    ann.send(Server.errands.step_out(1, at("09:05")))
    bo.send(Server.errands.step_out(2, at("09:40")))
    wait_until("09:10")
    expect ann.send(Server.errands.come_back(1)) == 1
    expect kim.send(Server.desk.call_next(1)) == 1
    kim.send(Server.desk.mark_no_show(1))
    expect went_ahead(bo) == [1]
    _ = bo.send(Server.errands.come_back(2))
    wait(1m)
    bo.send(Server.errands.step_out(2, at("09:40")))
    expect went_ahead(bo) == []
  })
}

test "just those called from behind you are listed as going ahead, whoever was late before" {
  (late_id, places, own_id, is_finished) =
    (each(1..=3), each(1..=2), each(1..=3), each(false, true))
  play(() => {
    (kim, customers) = (clerk("kim"), ["ann", "bo", "cy"].map(name => in_line(name)))
    (late, own) = (customers[late_id - 1], customers[own_id - 1])
    late.send(Server.errands.step_out(late_id, at("09:01")))
    wait(1m + 5m * places)
    _ = late.send(Server.errands.come_back(late_id))

    own.send(Server.errands.step_out(own_id, at("10:00")))
    before = waiting_of(own)
    expect before.away?.went_ahead == []
    _ = serve_next(kim)
    last = kim.send(Server.desk.call_next(1))
    if is_finished { kim.send(Server.desk.finish(last)) }

    expect went_ahead(own) == before.behind.map(place => place.number).sorted()
  })
}

// ## Who went ahead, against what a watcher of the public screen would note down

type Who = Int where 0 <= it <= 4
type Move = go_or_return(Who) | return_late(Who) | leave(Who) | call | set_clock_back | restart

// Steps out for a minute, comes back, or takes a ticket, whichever they can.
fn go_or_return(customer: TestClient, kim: TestClient) {
  if customer.send(Server.standing.mine()) is some(own) and own.stage is :waiting(waiting) {
    if waiting.away is none {
      customer.send(Server.errands.step_out(own.id, waiting.minute + 2m))
    } else {
      _ = customer.send(Server.errands.come_back(own.id))
    }
  } else {
    finish_any_visit(kim)
    _ = customer.send(Server.tickets.join("One more thing")) catch e {
      if not e.message.contains("a lot of tickets") { fail e }
    }
  }
}

fn finish_any_visit(kim: TestClient) {
  for visit in kim.send(Server.overview.current()).serving {
    kim.send(Server.desk.finish(visit.customer.ticket_id))
  }
}

test "you're told of just those who were called from behind you during this errand" (
  moves: [Move; 24],
) {
  set_time_limit(120s)
  play(() => {
    (kim, customers) = (clerk("kim"), ["ann", "bo", "cy", "di", "ed"].map(name => in_line(name)))
    var noted = Map<Int, List<Int>>()  // by the number of each ticket that's out
    for move in moves {
      match move {
        :go_or_return(who) => go_or_return(customers[who], kim)
        :return_late(who) => {
          wait(8m)
          go_or_return(customers[who], kim)
        }
        :leave(who) => if customers[who].send(Server.standing.mine()) is some(own)
            and own.stage is :waiting(_) {
          customers[who].send(Server.tickets.leave(own.id))
        }
        :call => {
          finish_any_visit(kim)
          places = kim.send(Server.board.numbers()).places
          next = places.find_where(place => place.is_here) else continue
          _ = kim.send(Server.desk.call_next(1))
          for passed in places[..next] {
            noted.get_or_insert(passed.number, []).push(places[next].number)
          }
        }
        :set_clock_back => scenarios.move_clock(-3m)
        :restart => {
          kill()
          start([])
        }
      }

      for customer in customers {
        own = customer.send(Server.standing.mine()) else continue
        if own.stage is :waiting(waiting) and waiting.away is some(away) {
          expect away.went_ahead == (noted.get(own.number) else []).sorted()
        } else {
          _ = noted.swap_remove(own.number)
        }
      }
    }
  })
}

// ## Through the page

test "a customer sees who may go ahead, then who did, and returns to their place" with test_tabs {
  play(() => {
    (kim, _, bo) = (clerk("kim"), in_line("ann"), in_line("bo"))
    for name in ["cy", "di", "ed"] { _ = in_line(name) }
    tab = bo.open_tab("/")

    // At five minutes a call, 1 goes at 9:05, 3 at 9:10, 4 at 9:15 and 5 at 9:20.
    expect stubs(tab, "Likely to go ahead") == ["3", "4"] and stubs(tab, "Could go ahead") == ["5"]
    tab.click("10 min")
    expect stubs(tab, "Likely to go ahead") == [] and tab.value("Return time") == "09:10"
    tab.type("Return time", "09:12")
    tab.click("Step out until 9:12 AM")
    expect news(tab) == ["Be back by 9:12 AM", "12 min left. We're holding your place."]
    expect stubs(tab, "Likely to go ahead") == ["3"] and stubs(tab, "Could go ahead") == ["4", "5"]

    expect [serve_next(kim), serve_next(kim), kim.send(Server.desk.call_next(1))] == [1, 3, 4]
    wait(2s)
    expect stubs(tab, "Went ahead") == ["3", "4"]
    tab.click("I'm back")
    expect news(tab)[0] == "You're next" and tab.is_visible("Welcome back. You've kept your place.")

    wait(1s)
    tab.click("Step out until 9:20 AM")
    expect tab.is_visible("I'm back") and stubs(tab, "Went ahead") == []
  })
}

test "on a phone, one line lies between the return time and the button, and the stubs follow"
    with test_tabs {
  play(() => {
    tab = in_line("ann").open_tab("/")
    tickets.issue_on_paper_until(clerk("kim"), 61)
    tab.resize(390, 800)
    wait(2s)
    tab.click("20 min")
    expect tab.texts(css("form > *"))[1..3]
      == ["3 are likely to go ahead of you", "Step out until 9:20 AM"]
    (typed, button) = (tab.bounding_box("Return time"), tab.bounding_box("Step out until 9:20 AM"))
    count = tab.bounding_box(css("form > div", text: "3 are likely to go ahead of you"))
    expect typed.y < count.y < button.y and count.height < 25.0
    expect tab.bounding_box(css("[aria-label='Likely to go ahead']")).y > button.y + button.height
    expect stubs(tab, "Likely to go ahead") == ["2", "3", "4"]
    expect stubs(tab, "Could go ahead") == List.filled_by(24, i => "{i + 5}") + ["+33 more"]

    tab.click("10 min")
    expect tab.is_visible("1 is likely to go ahead of you")
    tab.type("Return time", "09:03")
    tab.press("tab")
    expect tab.is_visible("Nobody is likely to go ahead of you")
  })
}

test "a late returner who passes you while you're out is among those who went ahead"
    with test_tabs {
  play(() => {
    (kim, ann, bo, _) = (clerk("kim"), in_line("ann"), in_line("bo"), in_line("cy"))
    ann.send(Server.errands.step_out(1, at("09:10")))
    wait_until("09:16")
    _ = ann.send(Server.errands.come_back(1))
    bo.send(Server.errands.step_out(2, at("09:50")))
    tab = bo.open_tab("/")
    expect stubs(tab, "Likely to go ahead") == ["1", "3"]
    expect [serve_next(kim), serve_next(kim)] == [1, 3]
    wait(2s)
    expect stubs(tab, "Went ahead") == ["1", "3"]
  })
}

test "someone who is late is told what it will cost, and then what it did" with test_tabs {
  play(() => {
    (ann, _, _) = (in_line("ann"), in_line("bo"), in_line("cy"))
    ann.send(Server.errands.step_out(1, at("09:09") + 1s))
    warnings = [
      ("09:10", "You're due back now", "Come back before 9:15 AM to keep your place."),
      ("09:14", "You're 4 min late", "Come back before 9:15 AM to keep your place."),
      ("09:15", "You're 5 min late", "If you come back now, you'll move back 1 place."),
      ("09:40", "You're 30 min late", "If you come back now, you'll move back 2 places."),
    ]

    for (time_of_day, headline, detail) in warnings {
      wait_until(time_of_day)
      glance = ann.open_tab("/")
      expect news(glance) == [headline, detail]
      glance.close()
    }

    tab = ann.open_tab("/")
    tab.click("I'm back")
    expect tab.is_visible("You moved back 2 places for returning late.")
    expect stubs(tab, "Ahead of you") == ["2", "3"]
      and not tab.has_text(css("body"), "kept your place")
  })
}

test "a phone that's cut off shows what a connected one does, while only time passes"
    with test_tabs {
  set_time_limit(120s)
  play(() => {
    (ann, _, _) = (in_line("ann"), in_line("bo"), in_line("cy"))
    ann.send(Server.errands.step_out(1, at("09:07")))
    (cut_off, connected) = (ann.open_tab("/"), ann.open_tab("/", browser: "laptop"))
    (lost_at, found_at) = each((0, 99), (3, 9), (8, 99))
    for minute in 0..=13 {
      wait(at("09:00") + 1m * minute + 30s - Clock.now())
      expect cut_off.texts(css("main")) == connected.texts(css("main"))
      if minute == lost_at { cut_off.set_network(:offline) }
      if minute == found_at { cut_off.set_network(:ok) }
    }

    expect news(cut_off) == ["You're 6 min late", "If you come back now, you'll move back 1 place."]
  })
}

test "a typed time is on the customer's own clock, and may be after midnight" with test_tabs {
  play(() => {
    tab = test_tabs.open_blank_tab()
    tab.set_time_zone("Pacific/Honolulu")  // where it's 11 PM
    tab.visit("/")
    _ = in_line("ann")
    account.sign_in_by_form(tab, "ann", "a-password")
    tab.type("Return time", "22:50")
    tab.click("Step out until 10:50 PM")
    expect tab.is_visible("That time has already passed.")
    tab.type("Return time", "00:10")
    tab.click("Step out until 12:10 AM")
    expect news(tab) == ["Be back by 12:10 AM", "1 h 10 min left. We're holding your place."]
  })
}

fn utc(text: Str) -> Moment { time.parse("{text}:00Z") else panic("that isn't a time") }

// Returns the return time that's saved when someone in that zone types this and steps out.
fn saved_after_typing(zone: Str, now: Moment, typed: Str) -> Moment? {
  wait(now - Clock.now())
  (ann, tab) = (in_line("ann"), test_tabs.open_blank_tab())
  tab.set_time_zone(zone)
  tab.visit("/")
  account.sign_in_by_form(tab, "ann", "a-password")
  tab.type("Return time", typed)
  tab.press_in("Return time", "enter")
  waiting_of(ann).away?.back_at
}

test "a typed time may be just after the clocks go back" with test_tabs {
  play(() => {
    now = utc("2027-04-03T15:50")  // It's 2:50 in Sydney, and in ten minutes it will be 2:00.
    expect saved_after_typing("Australia/Sydney", now, "02:15") == now + 25m
  })
}

test "a typed time means the next moment at which the clock shows it" with test_tabs {
  set_time_limit(120s)
  (zone, change) = each(
    ("America/New_York", "2027-03-14T07:00"),     // forward an hour
    ("Australia/Sydney", "2027-04-03T16:00"),     // back an hour
    ("Australia/Lord_Howe", "2027-04-03T15:00"),  // back half an hour
    ("America/Santiago", "2027-04-04T03:00"),     // back from midnight
  )

  now = utc(change) + each(-10m, 5m)
  clock = tzdata.load(zone) else panic("no such zone")
  shown = List.filled_by(120, i => clock.format("%H:%M", now + 1m * (i + 1)))
  typed = shown[each(4, 19, 89)]
  minutes = 1 + (shown.find(typed) else panic("it came from this list"))
  play(() => {
    expect saved_after_typing(zone, now, typed) == now + 1m * minutes
  })
}

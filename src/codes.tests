import calls { Seen }
import tasks
import test_server
import test_tabs { BrowserTab, css, open_tab }
import server/scenarios { TestClient, anonymous, checkpoint, kill, start, wait }
import ../share/slip { Slip }
import ./account { signed_in }
import ./board { stubs }
import ./desk
import ./errands
import ./history
import ./hours
import ./main { at, play, wait_until }
import ./overview { rows }
import ./people { clerk, invited }
import ./standing { news }
import ./tickets { in_line, on_paper }

with scenarios

pub const unknown = "We don't know that code."

// The slip that a tab is showing.
pub fn slip_on(tab: BrowserTab) -> Slip {
  [number, code, "https://app.example"] = tab.texts(css(".slip p")) else panic("there's no slip")
  Slip.from_text("{number} {code}")
}

test "a code is two groups of five, drawn from all the symbols that can't be mistaken" {
  drawn = List.filled_by(500, _ => draw())
  expect Set.of(drawn).size == 500 and drawn.all(code => code.size == 11 and code[5] == '-')
  for place in [0, 1, 2, 3, 4, 6, 7, 8, 9, 10] {
    seen = Set.of(drawn.map(code => code[place]))
    for byte in u8(0)..128 {
      expect seen.has(byte) == (byte is '0'..='9' | 'A'..='Z' and not "0O1IL".has(byte))
    }
  }
}

test "case, spaces and hyphens don't matter, and everything else does" {
  for same in ["abcde fghjk", " AbCdEfGhJk\n", "a-b-c-d-e - f g h j k", "ABCDE\u{a0}–FGHJK"] {
    expect hash_of(same) == hash_of("ABCDE-FGHJK")
  }

  for other in ["", "ABCDE", "ABCDE-FGHJ", "ABCDE-FGHJKK", "ABCDE-FGHJM", "ABCDE.FGHJK"] {
    expect hash_of(other) != hash_of("ABCDE-FGHJK")
  }
}

test "a clerk is shown a new ticket's code once, and a slip has just three things" with test_tabs {
  play(() => {
    kim = clerk("kim")
    hours.begin_second_day(kim)
    tab = kim.open_tab("/desk")
    tab.click("Paper ticket")
    tab.type("Their name", "Mr Ito")
    tab.type("What they need", "Bus pass")
    tab.click("Add to the line")
    slip = slip_on(tab)
    expect slip.number == 1
    expect anonymous().send(Server.standing.by_code(slip.code)).reason == "Bus pass"

    tab.click("Print")
    tab.set_printing(true)
    expect tab.texts(css("body")) == ["1 {slip.code} https://app.example"]
    tab.set_printing(false)
    tab.click("Done")
    expect not tab.has_text(css("body"), slip.code)
  })
}

test "a repeat gets the same code, even after a restart, though it's never saved or logged" {
  play(() => {
    (same_call, since) = (clerk("kim").with_header("idempotency-key", "first"), checkpoint())
    slip = on_paper(same_call)
    kill()
    start([])
    expect on_paper(same_call) == slip
    expect anonymous().send(Server.standing.by_code(slip.code)).number == 1
    expect scenarios.count_files_containing("Bus pass") > 0
    for form in [slip.code, slip.code.replace("-", "")] {
      expect scenarios.count_files_containing(form) == 0 and not since.was_logged(form)
    }
  })
}

test "a code works for four hours after its ticket ends, and never for the next with its number" {
  play(() => {
    (kim, phone) = (clerk("kim"), anonymous())
    first = on_paper(kim, reason: "Renew a permit")
    id = kim.send(Server.desk.call_next(1))
    wait_until("09:10")
    kim.send(Server.desk.finish(id))
    kim.send(Server.hours.set_open(false))
    kim.send(Server.hours.end_day(Seen.of(List<Int>())))
    kim.send(Server.hours.set_open(true))
    second = on_paper(kim, reason: "Pay a fine")
    expect first.number == 1 and second.number == 1

    wait_until("13:09")
    ended = phone.send(Server.standing.by_code(first.code))
    expect ended.stage == :ended(:served) and ended.reason == "Renew a permit"
    wait_until("13:11")
    expect phone.send(Server.standing.by_code(first.code)) fails e and e.message == unknown
    expect phone.send(Server.standing.by_code(second.code)).reason == "Pay a fine"
  })
}

pub fn numbers_in_line() -> List<Int> {
  anonymous().send(Server.board.numbers()).places.map(place => place.number)
}

// Everything that can be done with a code is refused.
pub fn expect_unknown(client: TestClient, code: Str) {
  for reply in [
    client.post_call(Server.standing.by_code(code)),
    client.post_call(Server.errands.step_out_by_code(code, at("09:30"))),
    client.post_call(Server.errands.come_back_by_code(code)),
    client.post_call(Server.tickets.leave_by_code(code)),
  ] {
    expect reply.status() == 404 and reply.text_at("message") == unknown
  }
}

test "a code reads and changes its own ticket alone, whoever is signed in" {
  play(() => {
    (kim, phone) = (clerk("kim"), anonymous())
    (first, _, cy) = (on_paper(kim), on_paper(kim, "Ms Roy", "Appeal"), in_line("cy"))
    kim.send(Server.errands.step_out(2, at("10:47")))
    before = kim.send(Server.overview.current()).line[1..].map(queued => copy queued)
    for id in [2, 3] {
      for path in [
        "standing/mine", "standing/by_code", "overview/current", "errands/step_out",
        "errands/come_back", "errands/step_out_by_code", "errands/come_back_by_code",
        "tickets/leave",
      ] {
        (code, back_at) = ("\"code\":\"{first.code}\"", `"back_at":"2027-03-01T09:30:00Z"`)
        for fields in [code, "{code},{back_at}", "{code},\"id\":{id}", "\"id\":{id},{back_at}"] {
          reply = phone.post("/_calls/{path}", "\{{fields}}")
          expect not ["Ms Roy", "Appeal", "10:47", "for cy"].any(secret => reply.contains(secret))
        }
      }
    }

    cy.send(Server.tickets.leave_by_code(first.code))
    expect kim.send(Server.overview.current()).line == before and numbers_in_line() == [2, 3]
    logged = kim.send(Server.history.of_day(at("00:00"), at("23:59")))
    expect logged.map(it => (it.customer.number, it.outcome)) == [(1, :left)]
    expect phone.send(Server.tickets.leave_by_code(first.code)) fails e
      and e.message == "That ticket is no longer in the line."
  })
}

test "wrong codes do nothing, even for a clerk, and lock nobody out" {
  play(() => {
    (kim, phone) = (clerk("kim"), anonymous())
    slip = on_paper(kim)
    for _ in 0..100 { expect_unknown(phone, draw()) }
    for odd in ["", "1", slip.code[..5], slip.code.repeat(5_000)] { expect_unknown(kim, odd) }
    phone.send(Server.errands.step_out_by_code(slip.code, at("09:30")))
    expect phone.send(Server.standing.by_code(slip.code)).number == 1
  })
}

test "an errand by code has the same rules, and a clerk can still look after the ticket" {
  play(() => {
    (kim, phone) = (clerk("kim"), anonymous())
    (code, _, _) = (on_paper(kim).code, in_line("bo"), in_line("cy"))
    for (back_at, refusal) in [(at("08:59"), "already passed"), (at("11:05"), "two hours")] {
      expect phone.send(Server.errands.step_out_by_code(code, back_at)) fails e
        and e.message.contains(refusal)
    }

    kim.send(Server.errands.step_out(1, at("09:05")))
    expect phone.send(Server.errands.step_out_by_code(code, at("09:30"))) fails e
      and e.message.contains("can't be changed")
    wait_until("09:10")
    expect phone.send(Server.errands.come_back_by_code(code)) == 1
    phone.send(Server.errands.step_out_by_code(code, at("09:30")))
    expect kim.send(Server.errands.come_back(1)) == 0 and numbers_in_line() == [2, 1, 3]
  })
}

test "someone who steps out by code just as they're called is either out or called" {
  play(() => {
    kim = clerk("kim")
    code = on_paper(kim).code
    simulate(only: [], () => {
      replies = tasks.map_index(2, i => if i == 0 {
        anonymous().post_call(Server.errands.step_out_by_code(code, at("09:30")))
      } else {
        kim.post_call(Server.desk.call_next(4))
      })

      expect replies.count(reply => reply.status() == 200) == 1
      expect replies[0].status() == 200 or replies[0].contains("just been called to desk 4")
    })
  })
}

test "only a clerk replaces a code, and only for a paper ticket that's in the line" {
  play(() => {
    (kim, at_desk, waiting, cy) =
      (clerk("kim"), on_paper(signed_in("admin")), on_paper(signed_in("admin")), in_line("cy"))
    _ = kim.send(Server.desk.call_next(1))
    expect kim.send(Server.tickets.replace_code(3)) fails e
      and e.message == "Only a paper ticket has a code."
    for id in [1, 4] {
      expect kim.send(Server.tickets.replace_code(id)) fails e
        and e.message.contains("no longer in the line")
    }

    expect cy.send(Server.tickets.replace_code(2)) fails e and e.kind is :forbidden
    expect anonymous().send(Server.tickets.replace_code(2)) fails e and e.kind is :signed_out
    for slip in [at_desk, waiting] {
      expect anonymous().send(Server.standing.by_code(slip.code)).number == slip.number
    }
  })
}

test "a code that's used just as it's replaced acts before that, or not at all" {
  play(() => {
    kim = clerk("kim")
    code = on_paper(kim).code
    simulate(only: [], () => {
      replies = tasks.map_index(2, i => if i == 0 {
        anonymous().post_call(Server.tickets.leave_by_code(code))
      } else {
        kim.post_call(Server.tickets.replace_code(1))
      })

      expect replies.count(reply => reply.status() == 200) == 1
      expect numbers_in_line().is_empty() == (replies[0].status() == 200)
    })
  })
}

// ## Which codes work, against a plain list of those that were handed out

type Which = Int where 0 <= it <= 5

type Move =
  | issue
  | replace(Which)
  | go_or_return(Which)
  | leave(Which)
  | serve
  | pass_time
  | restart

data Handed { slip: Slip, is_replaced: Bool = false, ended_at: Moment? = none }

fn Handed.works(self) -> Bool {
  not @is_replaced and not (@ended_at is some(ended_at) and Clock.now() - ended_at > 4h)
}

fn Handed.is_in_line(self) -> Bool { not @is_replaced and @ended_at is none }

fn note_end(edit handed: List<Handed>, number: Int) {
  for edit it in handed {
    if it.slip.number == number { it.ended_at = Clock.now() }
  }
}

test "a code opens its own ticket until it's replaced or expires, whatever else happens" (
  moves: [Move; 16],
) {
  set_time_limit(120s)
  play(() => {
    (kim, phone) = (clerk("kim"), anonymous())
    var handed = List.filled_by(2, _ => Handed { slip: on_paper(kim) })
    for move in moves {
      match move {
        :issue => handed.push(Handed { slip: on_paper(kim) })
        :replace(which) => if edit handed.get(which) is some(it) and it.is_in_line() {
          it.is_replaced = true
          slip = Slip.from_text(kim.send(Server.tickets.replace_code(it.slip.number)))
          handed.push(Handed { slip })
        }
        :go_or_return(which) => if handed.get(which) is some(it) {
          leaving = phone.post_call(Server.errands.step_out_by_code(it.slip.code, Clock.now() + 5m))
          reply = if leaving.status() == 200 {
            leaving
          } else {
            phone.post_call(Server.errands.come_back_by_code(it.slip.code))
          }

          expect reply.status() == if it.is_in_line() { 200 } else { 404 }
        }
        :leave(which) => if handed.get(which) is some(it) {
          reply = phone.post_call(Server.tickets.leave_by_code(it.slip.code))
          expect reply.status() == if it.is_in_line() { 200 } else { 404 }
          if it.is_in_line() { note_end(edit handed, it.slip.number) }
        }
        :serve => if phone.send(Server.board.numbers()).places.any(place => place.is_here) {
          note_end(edit handed, desk.serve_next(kim))
        }
        :pass_time => wait(90m)
        :restart => {
          kill()
          start([])
        }
      }

      for it in handed {
        if it.works() {
          expect phone.send(Server.standing.by_code(it.slip.code)).number == it.slip.number
        } else {
          expect_unknown(phone, it.slip.code)
        }
      }
    }
  })
}

// ## Through the page

pub fn enter_code(tab: BrowserTab, code: Str) {
  tab.type("Ticket code", code)
  tab.click("Open my ticket")
}

pub fn phone_with(code: Str) -> BrowserTab {
  phone = open_tab("/code", browser: "phone")
  enter_code(phone, code)
  phone
}

test "a phone with no account follows a paper ticket, from its code to the desk" with test_tabs {
  set_time_limit(120s)
  play(() => {
    (kim, lee, since) = (clerk("kim"), clerk("lee"), checkpoint())
    (slip, _, _) = (on_paper(kim, reason: "Renew a permit"), in_line("bo"), in_line("cy"))
    phone = open_tab("/", browser: "phone")
    phone.click("I have a ticket code")
    expect phone.address() == "/code"
    enter_code(phone, draw())
    expect phone.is_visible(unknown)
    enter_code(phone, slip.code.lower_ascii().replace("-", " "))
    expect phone.texts(css("h1")) == ["Your ticket 1"] and phone.is_visible("Renew a permit")

    phone.click("10 min")
    phone.click("Step out until 9:10 AM")
    desk_tab = kim.open_tab("/desk")
    expect rows(desk_tab)[0] == "1 (out) Mr Ito Renew a permit 9:00 AM Back by 9:10 AM"
    expect desk.serve_next(kim) == 2
    wait(2s)
    expect stubs(phone, "Went ahead") == ["2"]

    shown = phone.texts(css("main"))
    kill()
    start([])
    phone.reload()
    expect phone.texts(css("main")) == shown

    for tab in [desk_tab, kim.open_tab("/log"), open_tab("/screen")] {
      expect not tab.received_text().replace("-", "").contains(slip.code.replace("-", ""))
      tab.close()
    }

    wait_until("09:15")
    phone.click("I'm back")
    expect numbers_in_line() == [3, 1]
    expect [kim.send(Server.desk.call_next(1)), lee.send(Server.desk.call_next(2))] == [3, 1]
    wait(2s)
    expect news(phone)[0] == "Go to desk 2"

    phone.click("Forget this ticket")
    phone.click("Forget it")
    phone.reload()
    expect phone.is_visible("Ticket code") and not phone.is_visible("Renew a permit")
    for half in slip.code.split('-') {
      expect not since.was_logged(half) and not since.was_logged(half.lower_ascii())
    }
  })
}

const needs_code = "You'll need its code to open it again."

fn question(tab: BrowserTab) -> List<Text> { tab.texts(css("dialog :is(h2, p, button)")) }

test "a phone asks before it forgets a ticket, unless that has ended" with test_tabs {
  play(() => {
    kim = clerk("kim")
    hours.begin_second_day(kim)
    code = on_paper(kim).code
    phone = phone_with(code)
    if each(false, true) { phone.click("Step out until 9:20 AM") }
    phone.click("Forget this ticket")
    expect question(phone)
      == ["Forget ticket 1?", "It stays in the line. {needs_code}", "Keep it", "Forget it"]
    phone.click("Keep it")
    phone.click("Forget this ticket")
    phone.press("escape")
    expect question(phone) == []
    phone.reload()
    expect phone.texts(css("h1")) == ["Your ticket 1"]

    phone.click("Forget this ticket")
    phone.click("Forget it")
    expect phone.is_visible("Ticket code") and numbers_in_line() == [1]
    enter_code(phone, code)
    expect phone.texts(css("h1")) == ["Your ticket 1"] and question(phone) == []

    _ = anonymous().send(Server.errands.come_back_by_code(code))
    id = kim.send(Server.desk.call_next(1))
    wait(2s)
    phone.click("Forget this ticket")
    expect question(phone) == ["Forget ticket 1?", needs_code, "Keep it", "Forget it"]
    phone.click("Keep it")

    kim.send(Server.desk.finish(id))
    wait(2s)
    phone.click("Forget this ticket")
    expect question(phone) == [] and phone.is_visible("Ticket code")
    phone.reload()
    expect phone.is_visible("Ticket code")
  })
}

test "the question follows a ticket that's called, and goes with a code that's replaced"
    with test_tabs {
  play(() => {
    kim = clerk("kim")
    phone = phone_with(on_paper(kim).code)
    phone.click("Forget this ticket")
    if each(false, true) {
      _ = kim.send(Server.desk.call_next(1))
      wait(2s)
      expect question(phone) == ["Forget ticket 1?", needs_code, "Keep it", "Forget it"]
      phone.click("Forget it")
    } else {
      _ = kim.send(Server.tickets.replace_code(1))
      wait(2s)
      expect phone.is_visible(unknown)
    }

    expect question(phone) == [] and phone.is_visible("Ticket code")
  })
}

test "a phone still asks if it can't load its ticket" with test_tabs {
  play(() => {
    phone = phone_with(on_paper(clerk("kim")).code)
    phone.set_network(:lost_request(test_server.every_time), only: "/_calls/standing/by_code")
    phone.reload()
    phone.click("Forget this ticket")
    expect question(phone) == ["Forget this ticket?", needs_code, "Keep it", "Forget it"]
    phone.click("Forget it")
    expect phone.is_visible("Ticket code")
  })
}

test "a phone is told how its ticket ended, and forgets the code once that has expired"
    with test_tabs {
  play(() => {
    phone = phone_with(on_paper(clerk("kim")).code)
    phone.click("Leave the line")
    phone.click("Give it up")
    expect phone.is_visible("Ticket 1: You've left the line.")
    phone.close()
    wait_until("12:59")
    later = open_tab("/code", browser: "phone")
    expect later.is_visible("Ticket 1: You've left the line.")
    wait_until("13:01")
    expect later.is_visible(unknown) and later.is_visible("Ticket code")
    later.reload()
    expect not later.is_visible(unknown) and later.is_visible("Ticket code")
  })
}

test "a phone that has no signal keeps its code, and is still told to head back" with test_tabs {
  play(() => {
    phone = phone_with(on_paper(clerk("kim")).code)
    phone.set_allowed(:notifications, true)
    phone.click("Alert me")
    phone.click("10 min")
    phone.click("Step out until 9:10 AM")
    phone.set_network(:offline)
    wait(6m + 30s)
    expect phone.browser_messages() == ["Time to head back. You're due at 9:10 AM."]
    phone.set_network(:ok)
    wait(10s)
    phone.click("I'm back")
    expect news(phone)[0] == "You're next"
  })
}

test "having a ticket of your own, or losing your session, makes no difference to a code"
    with test_tabs {
  play(() => {
    (slip, (ann, ann_id)) = (on_paper(clerk("kim")), invited("ann"))
    _ = ann.send(Server.tickets.join("Pay a fine"))
    tab = ann.open_tab("/code")
    enter_code(tab, slip.code)
    expect tab.texts(css("h1")) == ["Your ticket 1"]
    if each(false, true) {
      signed_in("admin").send(Server.people.set_disabled(ann_id, true))
      wait(each(0s, 40s))
    }

    tab.click("Leave the line")
    tab.click("Give it up")
    expect tab.is_visible("Ticket 1: You've left the line.") and numbers_in_line() == [2]
    tab.reload()
    expect tab.is_visible("Ticket 1: You've left the line.")
  })
}

test "a new code shuts an open screen at once, and changes nothing else" with test_tabs {
  play(() => {
    kim = clerk("kim")
    hours.begin_second_day(kim)
    (first, _) = (on_paper(kim), in_line("bo"))
    phone = phone_with(first.code)
    phone.click("Step out until 9:20 AM")
    wait_until("09:05")
    (tab, before) = (kim.open_tab("/desk"), kim.send(Server.overview.current()).line)
    tab.click("Actions for ticket 1")
    tab.click("New code")
    second = slip_on(tab)
    expect second.number == 1 and kim.send(Server.overview.current()).line == before

    wait(1s)
    expect phone.is_visible(unknown) and not phone.has_text(css("body"), "Bus pass")
    expect_unknown(kim, first.code)
    enter_code(phone, second.code)
    expect phone.texts(css("h1")) == ["Your ticket 1"] and news(phone)[0] == "Be back by 9:20 AM"
  })
}

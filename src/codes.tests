import calls { Seen }
import test_tabs { BrowserTab, css }
import server/scenarios { anonymous, checkpoint, kill, start }
import ../share/slip { Slip }
import ./desk
import ./hours
import ./main { play, wait_until }
import ./people { clerk }
import ./standing
import ./tickets { on_paper }

with scenarios

pub const unknown = "We don't know that code."

// The slip that a tab is showing.
pub fn slip_on(tab: BrowserTab) -> Slip {
  [number, code, "https://app.example"] = tab.texts(css(".slip p")) else panic("there's no slip")
  Slip.from_text("{number} {code}")
}

test "a code is two groups of five, drawn from all the symbols that can't be mistaken" {
  drawn = List.filled_by(500, _ => draw())
  expect Set.of(drawn).size == 500 and drawn.all(code => code.size == 11 and code[5] == '-')
  for place in [0, 1, 2, 3, 4, 6, 7, 8, 9, 10] {
    seen = Set.of(drawn.map(code => code[place]))
    for byte in u8(0)..128 {
      expect seen.has(byte) == (byte is '0'..='9' | 'A'..='Z' and not "0O1IL".has(byte))
    }
  }
}

test "case, spaces and hyphens don't matter, and everything else does" {
  for same in ["abcde fghjk", " AbCdEfGhJk\n", "a-b-c-d-e - f g h j k", "ABCDE\u{a0}–FGHJK"] {
    expect hash_of(same) == hash_of("ABCDE-FGHJK")
  }

  for other in ["", "ABCDE", "ABCDE-FGHJ", "ABCDE-FGHJKK", "ABCDE-FGHJM", "ABCDE.FGHJK"] {
    expect hash_of(other) != hash_of("ABCDE-FGHJK")
  }
}

test "a clerk is shown a new ticket's code once, and a slip has just three things" with test_tabs {
  play(() => {
    kim = clerk("kim")
    hours.begin_second_day(kim)
    tab = kim.open_tab("/desk")
    tab.click("Paper ticket")
    tab.type("Their name", "Mr Ito")
    tab.type("What they need", "Bus pass")
    tab.click("Add to the line")
    slip = slip_on(tab)
    expect slip.number == 1
    expect anonymous().send(Server.standing.by_code(slip.code)).reason == "Bus pass"

    tab.click("Print")
    tab.set_printing(true)
    expect tab.texts(css("body")) == ["1 {slip.code} https://app.example"]
    tab.set_printing(false)
    tab.click("Done")
    expect not tab.has_text(css("body"), slip.code)
  })
}

test "a repeat gets the same code, even after a restart, though it's never saved or logged" {
  play(() => {
    (same_call, since) = (clerk("kim").with_header("idempotency-key", "first"), checkpoint())
    slip = on_paper(same_call)
    kill()
    start([])
    expect on_paper(same_call) == slip
    expect anonymous().send(Server.standing.by_code(slip.code)).number == 1
    expect scenarios.count_files_containing("Bus pass") > 0
    for form in [slip.code, slip.code.replace("-", "")] {
      expect scenarios.count_files_containing(form) == 0 and not since.was_logged(form)
    }
  })
}

test "a code works for four hours after its ticket ends, and never for the next with its number" {
  play(() => {
    (kim, phone) = (clerk("kim"), anonymous())
    first = on_paper(kim, reason: "Renew a permit")
    id = kim.send(Server.desk.call_next(1))
    wait_until("09:10")
    kim.send(Server.desk.finish(id))
    kim.send(Server.hours.set_open(false))
    kim.send(Server.hours.end_day(Seen.of(List<Int>())))
    kim.send(Server.hours.set_open(true))
    second = on_paper(kim, reason: "Pay a fine")
    expect first.number == 1 and second.number == 1

    wait_until("13:09")
    ended = phone.send(Server.standing.by_code(first.code))
    expect ended.stage == :ended(:served) and ended.reason == "Renew a permit"
    wait_until("13:11")
    expect phone.send(Server.standing.by_code(first.code)) fails e and e.message == unknown
    expect phone.send(Server.standing.by_code(second.code)).reason == "Pay a fine"
  })
}

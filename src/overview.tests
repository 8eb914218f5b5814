// The clerk's screen.
import calls { Seen }
import test_tabs { BrowserTab, css }
import server/scenarios { TestClient, wait }
import ./errands
import ./main { at, play, wait_until }
import ./people { clerk }
import ./tickets { in_line, on_paper }
import ./standing
import ./desk
import ./hours

with scenarios

pub fn rows(tab: BrowserTab) -> List<Text> { tab.texts(css("tbody tr")) }

test "a clerk sees who is here, out and late, and works through them" with test_tabs {
  play(() => {
    (kim, ann, bo, cy, _) =
      (clerk("kim"), in_line("ann"), in_line("bo"), in_line("cy"), in_line("di"))
    _ = in_line("ed")
    ann.send(Server.errands.step_out(1, at("09:45")))
    bo.send(Server.errands.step_out(2, at("09:08")))
    cy.send(Server.errands.step_out(3, at("09:14")))
    wait_until("09:20")
    _ = cy.send(Server.errands.come_back(3))

    tab = kim.open_tab("/desk")
    expect tab.texts(css("dd")) == ["3", "2", "About 20–30 min"]
    expect rows(tab) == [
      "1 (out) ann Permit for ann 9:00 AM Back by 9:45 AM",
      "2 (out) bo Permit for bo 9:00 AM 12 min late",
      "4 di Permit for di 9:00 AM Here",
      "3 cy Permit for cy 9:00 AM Here, lost 1 place",
      "5 ed Permit for ed 9:00 AM Here",
    ]

    expect tab.texts(css(".who")) == ["4 di Permit for di"]
    tab.type("Desk number", "5")
    tab.click("Call next")
    expect tab.texts(css("h1")) == ["Desk 5"] and tab.texts(css(".who")) == ["4 di Permit for di"]
    expect tab.is_visible("Called at 9:20 AM, after waiting 19 min")
    tab.click("Finish visit")
    tab.reload()
    tab.click("Call next")
    expect tab.texts(css("h1")) == ["Desk 5"] and tab.texts(css(".who")) == ["3 cy Permit for cy"]
    tab.click("No-show")
    tab.click("Mark no-show")
    expect cy.send(Server.standing.mine())?.stage == :ended(:no_show)
  })
}

test "opening and closing come after the line on a phone, and beside it on a computer"
    with test_tabs {
  play(() => {
    (_, tab) = (in_line("ann"), clerk("kim").open_tab("/desk"))
    (beside, wide_line) = (tab.bounding_box("Close the line"), tab.bounding_box(css("table")))
    expect beside.x + beside.width < wide_line.x
    tab.resize(390, 800)
    (below, narrow_line) = (tab.bounding_box("Close the line"), tab.bounding_box(css("table")))
    expect below.y > narrow_line.y + narrow_line.height
  })
}

test "two clerks who both see Ann as next each get their own customer" with test_tabs {
  play(() => {
    (ann, _) = (in_line("ann"), in_line("bo"))
    (kim, lee) = (clerk("kim").open_tab("/desk"), clerk("lee").open_tab("/desk"))
    lee.type("Desk number", "2")
    kim.set_network(:late_request(2s))
    kim.click("Call next")
    lee.click("Call next")
    wait(5s)
    expect lee.texts(css(".who")) == ["1 ann Permit for ann"]
    expect kim.texts(css(".who")) == ["2 bo Permit for bo"]
    expect kim.texts(css(".list li")) == ["1 ann Desk 2, with lee"]

    kim.click("Actions for desk 2")
    kim.click("Mark as a no-show")
    kim.click("Mark no-show")
    expect ann.send(Server.standing.mine())?.stage == :ended(:no_show)
  })
}

test "a call whose reply is lost takes one customer" with test_tabs {
  play(() => {
    (_, _, tab) = (in_line("ann"), in_line("bo"), clerk("kim").open_tab("/desk"))
    tab.set_network(:lost_reply(1))
    tab.click("Call next")
    wait(30s)
    expect tab.texts(css(".who")) == ["1 ann Permit for ann"] and rows(tab).size == 1
  })
}

test "a customer can't open the desk, and nor can a clerk who is demoted" with test_tabs {
  play(() => {
    (ann, (kim, kim_id)) = (in_line("ann"), people.invited("kim", :clerk))
    expect not ann.open_tab("/").is_visible("Desk")
    expect ann.send(Server.overview.current()) fails e and e.kind is :forbidden

    tab = kim.open_tab("/desk")
    account.signed_in("admin").send(Server.people.set_role(kim_id, :customer))
    _ = in_line("bo")
    wait(1m)
    expect not tab.has_text(css("body"), "Permit for ann")
    expect not tab.received_text().contains("Permit for bo")
  })
}

test "a clerk starts at their desk, and can still reach a ticket of their own" with test_tabs {
  play(() => {
    tab = clerk("kim").open_tab("/")
    expect tab.address() == "/desk" and tab.is_disabled("Call next")
    tab.click("My ticket")
    expect tab.is_visible("Take a ticket")
  })
}

test "someone who is out can be marked a no-show once they're half an hour late" with test_tabs {
  play(() => {
    (kim, ann, bo) = (clerk("kim"), in_line("ann"), in_line("bo"))
    ann.send(Server.errands.step_out(1, at("09:10")))
    bo.send(Server.errands.step_out(2, at("09:10")))
    wait_until("09:39")
    tab = kim.open_tab("/desk")
    expect not tab.is_visible("Actions for ticket 1")
    expect kim.send(Server.desk.stop_waiting_for(1)) fails e and e.message.contains("half an hour")

    wait(65s)
    tab.click("Actions for ticket 1")
    tab.click("Mark as a no-show")
    tab.click("Mark no-show")
    expect ann.send(Server.standing.mine())?.stage == :ended(:no_show)

    // Bo comes back while Kim's request is on its way.
    tab.click("Actions for ticket 2")
    tab.click("Mark as a no-show")
    tab.set_network(:late_request(2s))
    tab.click("Mark no-show")
    _ = bo.send(Server.errands.come_back(2))
    wait(3s)
    expect tab.has_text(css("body"), "That ticket is here")
    expect rows(tab) == ["2 bo Permit for bo 9:00 AM Here"]
  })
}

test "giving up on someone who was out doesn't end the visit that they've since begun"
    with test_tabs {
  play(() => {
    (kim, lee, ann) = (clerk("kim"), clerk("lee"), in_line("ann"))
    ann.send(Server.errands.step_out(1, at("09:10")))
    wait_until("09:41")
    tab = kim.open_tab("/desk")
    tab.click("Actions for ticket 1")
    tab.click("Mark as a no-show")
    _ = ann.send(Server.errands.come_back(1))
    _ = lee.send(Server.desk.call_next(2))
    wait(5s)
    tab.click("Mark no-show")
    expect ann.send(Server.standing.mine())?.stage == :called(2)
    expect tab.has_text(css("body"), "That ticket is no longer in the line.")
  })
}

// ## Questions that are answered late

type Progress = overdue | back | called | served | rejoined

// Each is asked when Ann's ticket has got as far as `asked`, and stands until `last`.
table Question       | asked: Progress | last: Progress | accept: Str      | outcome: standing.Outcome {
  never_came_back    | :overdue        | :overdue       | "Mark no-show"   | :no_show
  not_at_my_desk     | :called         | :called        | "Mark no-show"   | :no_show
  not_at_their_desk  | :called         | :called        | "Mark no-show"   | :no_show
  give_up_while_out  | :overdue        | :overdue       | "Give it up"     | :left
  give_up_while_here | :back           | :back          | "Give it up"     | :left
  end_the_day        | :overdue        | :back          | "Turn them away" | :turned_away
}

fn after_clicking(person: TestClient, buttons: [Str]) -> BrowserTab {
  tab = person.open_tab("/")
  for button in buttons { tab.click(button) }
  tab
}

fn advance(to: Progress, ann: TestClient, lee: TestClient) {
  match to {
    :overdue => {
      ann.send(Server.errands.step_out(1, at("09:10")))
      wait_until("09:41")
    }
    :back => _ = ann.send(Server.errands.come_back(1))
    :called => _ = lee.send(Server.desk.call_next(2))
    :served => lee.send(Server.desk.finish(1))
    :rejoined => {
      lee.send(Server.hours.set_open(true))
      _ = ann.send(Server.tickets.join("One more thing"))
      lee.send(Server.hours.set_open(false))
    }
  }
}

test "an answer ends a ticket only if it's still where the question said" with test_tabs {
  set_time_limit(120s)
  question = Question.all[each(0..Question.all.size)]
  asked = Int(question.asked)
  answered = each(asked..Progress.all.size)
  play(() => {
    (kim, lee, ann) = (clerk("kim"), clerk("lee"), in_line("ann"))
    for step in Progress.all[..asked + 1] { advance(step, ann, lee) }
    tab = match question {
      :never_came_back => after_clicking(kim, ["Actions for ticket 1", "Mark as a no-show"])
      :not_at_my_desk => after_clicking(lee, ["No-show"])
      :not_at_their_desk => after_clicking(kim, ["Actions for desk 2", "Mark as a no-show"])
      :give_up_while_out | :give_up_while_here => after_clicking(ann, ["Leave the line"])
      :end_the_day => after_clicking(kim, ["Close the line", "End the day"])
    }

    for step in Progress.all[asked + 1..answered + 1] { advance(step, ann, lee) }
    wait(5s)
    before = ann.send(Server.standing.mine())?.stage

    // The page withdraws a question once the button that asked it has gone.
    if tab.is_visible(question.accept) { tab.click(question.accept) }
    after = ann.send(Server.standing.mine())?.stage
    if answered <= Int(question.last) {
      expect after == :ended(question.outcome)
    } else {
      expect after == before
    }
  })
}

// ## Searching

// The numbers of the tickets that a search lists, in order.
fn found_by(tab: BrowserTab, search: Str) -> List<Int> {
  tab.type("Search", search)
  wait(1s)
  tab.texts(css("tbody .stub")).filter_map(stub => stub.cut(' ').0.to_int()).sorted()
}

test "a search finds a ticket by its number, name or reason, and not by today's date"
    with test_tabs {
  set_time_limit(120s)
  play(() => {
    kim = clerk("kim")
    for number in 1..=30 {
      _ = on_paper(kim, if number == 28 { "Mara Novak" } else { "Mr Ito" })
    }

    address = each("/desk", "/log")
    if address == "/log" {
      for id in 1..=30 { kim.send(Server.tickets.leave(id)) }
    }

    tab = kim.open_tab(address)
    expect found_by(tab, "27") == [27] and found_by(tab, "7") == [7, 17, 27]
    expect found_by(tab, "Mar") == [28]
    expect found_by(tab, "bus").size == 25 and tab.is_visible("1–25 of 30")
  })
}

// Every kind of row that the three tables can have.
fn fill_the_tables(kim: TestClient) {
  for name in ["Mara Novak", "Mr Ito", "Ms Roy", "Jo", "Al", "Cy", "Di", "Ed"] {
    _ = on_paper(kim, name, "Permit for {name}")
  }

  kim.send(Server.hours.set_open(false))
  kim.send(Server.hours.end_day(Seen.of(List.filled_by(8, i => i + 1))))
  kim.send(Server.hours.set_open(true))
  for name in ["Mara Novak", "Mr Ito", "Ms Roy", "Jo", "Al", "Cy", "Di"] { _ = on_paper(kim, name) }
  _ = desk.serve_next(kim)
  kim.send(Server.desk.mark_no_show(kim.send(Server.desk.call_next(1))))
  kim.send(Server.tickets.leave(11))
  kim.send(Server.errands.step_out(12, at("09:01")))
  kim.send(Server.errands.step_out(13, at("10:47")))
  wait_until("09:03")

  admin = account.signed_in("admin")
  _ = people.stand()
  admin.send(Server.people.set_disabled(people.invited("ann").1, true))
  admin.send(Server.people.invite("Bo", "bo@example.com", :customer))
}

// What the rows hold or once held, whether or not they show it.
const things_to_search_for = """
  0 1 2 3 4 5 6 7 8 9 _ - , : / Mar March Monday 2027 2027-03-01 3/1/2027 9:00 10:47 AM UTC true false none
  served no_show No-show left turned_away Turned away kim Here late Back
  Novak Ito Permit pass admin clerk customer stand invited disabled ann example
  """

test "a search lists only rows that show its text, and all whose number, name or reason has it"
    with test_tabs {
  set_time_limit(5m)
  (address, always_searched) =
    each(("/desk", ".stub, .described"), ("/log", ".stub, .described"), ("/people", ".described"))
  play(() => {
    kim = clerk("kim")
    fill_the_tables(kim)
    tab = kim.open_tab(address)
    all_rows = rows(tab)
    parts = tab.texts(css("tbody :is({always_searched})"))
    per_row = parts.size / all_rows.size
    for search in things_to_search_for.words() {
      tab.type("Search", search)
      wait(1s)
      listed = tab.texts(css("tbody tr:has(.described)"))
      wanted = search.lower_ascii()

      // To Stet's table a comma may be a decimal point, so "1,5" also finds "1.5".
      spellings = [wanted, wanted.replace(",", ".")]
      strays = listed.filter(row => not spellings.any(it => row.lower_ascii().contains(it)))
      expect (search, strays) == (search, [])
      for i, row in all_rows {
        if parts[i * per_row..(i + 1) * per_row].join(" ").lower_ascii().contains(wanted) {
          expect listed.has(row)
        }
      }
    }
  })
}

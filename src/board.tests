import test_tabs { BrowserTab, css, open_tab }
import server/scenarios { wait }
import ./main { at, play, play_at }
import ./people { clerk, stand }
import ./tickets { in_line, issue_on_paper_until, on_paper }
import ./errands
import ./desk
import ./hours

with scenarios

// The ticket numbers in the list that has this label.
pub fn stubs(tab: BrowserTab, label: Str) -> List<Text> {
  tab.texts(css("[aria-label='{label}'] li"))
}

test "the public screen follows the line, by numbers alone" with test_tabs {
  play(() => {
    screen = open_tab("/screen")
    expect screen.is_visible("Nobody is waiting.")
      and screen.is_visible("Watch here for your number.")

    (kim, lee, annika) = (clerk("kim"), clerk("lee"), in_line("annika"))
    for name in ["bo", "cy", "di", "ed"] { _ = in_line(name) }
    annika.send(Server.errands.step_out(1, at("09:30")))
    _ = kim.send(Server.desk.call_next(7))
    wait(1s)
    _ = lee.send(Server.desk.call_next(6))
    wait(2s)
    expect screen.texts(css(".calls li")) == ["3 Desk 6", "2 Desk 7"]
    expect stubs(screen, "Next up") == ["4", "5"] and stubs(screen, "Stepped out") == ["1 (out)"]

    _ = annika.send(Server.errands.come_back(1))
    wait(2s)
    expect stubs(screen, "Next up") == ["1", "4", "5"] and stubs(screen, "Stepped out") == []

    kim.send(Server.desk.finish(2))
    _ = kim.send(Server.desk.call_next(7))
    wait(2s)
    expect screen.texts(css(".calls li")) == ["1 Desk 7", "3 Desk 6"]
    for secret in ["annika", "Permit for", "09:30"] {
      expect not screen.received_text().contains(secret)
    }
  })
}

test "the public screen says where to take a ticket, while the line is open" with test_tabs {
  play(() => {
    screen = open_tab("/screen")
    expect screen.is_visible("Take a ticket at https://app.example")
    clerk("kim").send(Server.hours.set_open(false))
    wait(2s)
    expect not screen.has_text(css("footer"), "Take a ticket")
  })
}

test "with no SITE_URL, that's the address that the screen was opened at" with test_tabs {
  scenarios.run(main.main, () => {
    [said] = open_tab("/screen").texts(css(".address")) else panic("there's one footer")
    expect said.starts_with("Take a ticket at http") and not said.contains("/screen")
  })
}

test "with more than four desks busy, each arrow has room before its desk" with test_tabs {
  play(() => {
    issue_on_paper_until(clerk("kim"), 12)
    for desk_number in 10..20 {
      _ = clerk("clerk{desk_number}").send(Server.desk.call_next(desk_number))
    }

    screen = open_tab("/screen")
    (width, height) = each((1280, 800), (1920, 1080), (390, 800))
    screen.resize(width, height)
    (arrows, desks) =
      (screen.bounding_boxes(css(".calls svg")), screen.bounding_boxes(css(".calls li > span")))
    expect arrows.size == 10 and not screen.overflows_horizontally(css("html"))
    for i, arrow in arrows {
      expect desks[i].x - (arrow.x + arrow.width) >= arrow.height / 4.0
    }
  })
}

// The screen has this many calls, and they and its footer fit a 16:9 display.
fn expect_fit(screen: BrowserTab, call_count: Int) {
  for (width, height) in [(1920, 1080), (1280, 720)] {
    screen.resize(width, height)
    (calls, footer) = (screen.bounding_boxes(css(".calls li")), screen.bounding_box(css("footer")))
    expect calls.size == call_count and calls.all(call => call.y + call.height <= footer.y)
    expect footer.y + footer.height <= F64(height)
    expect screen.bounding_box(css("html")).height <= F64(height)
    expect not screen.overflows_horizontally(css("html"))
  }
}

test "with all 20 desks busy, the calls and the footer fit, and a short range is one figure"
    with test_tabs {
  set_time_limit(120s)
  play(() => {
    clerks = List.filled_by(20, i => clerk("clerk{i}"))
    issue_on_paper_until(clerks[0], 22)
    for i, it in clerks { _ = it.send(Server.desk.call_next(i + 1)) }
    clerks[0].send(Server.errands.step_out(21, at("09:20")))
    expect stand().0.open_tab("/").texts(css("dd")) == ["2", "About 1 min"]
    expect clerks[0].open_tab("/desk").texts(css("dd")) == ["1", "1", "About 1 min"]
    expect_fit(open_tab("/screen"), 20)
  })
}

test "they still fit with numbers past 1000, full lists, and an address that needs a second line"
    with test_tabs {
  set_time_limit(5m)
  play_at("https://queue.customer-services.example-borough.example", () => {
    clerks = List.filled_by(20, i => clerk("clerk{i}"))
    while on_paper(clerks[0]).number < 1000 { _ = desk.serve_next(clerks[0]) }
    issue_on_paper_until(clerks[0], 1050)
    for i, it in clerks { _ = it.send(Server.desk.call_next(i + 1)) }
    for id in 1020..1030 { clerks[0].send(Server.errands.step_out(id, at("10:00"))) }
    expect_fit(open_tab("/screen"), 20)
  })
}

import test_tabs { BrowserTab, css, open_tab }
import server/scenarios { wait }
import ./main { at, play }
import ./people { clerk }
import ./tickets { in_line }
import ./errands
import ./desk

with scenarios

// The ticket numbers in the list that has this label.
pub fn stubs(tab: BrowserTab, label: Str) -> List<Text> {
  tab.texts(css("[aria-label='{label}'] li"))
}

test "the public screen follows the line, by numbers alone" with test_tabs {
  play(() => {
    screen = open_tab("/screen")
    expect screen.is_visible("Nobody is waiting.")
      and screen.is_visible("Watch here for your number.")

    (kim, lee, annika) = (clerk("kim"), clerk("lee"), in_line("annika"))
    for name in ["bo", "cy", "di", "ed"] { _ = in_line(name) }
    annika.send(Server.errands.step_out(1, at("09:30")))
    _ = kim.send(Server.desk.call_next(7))
    wait(1s)
    _ = lee.send(Server.desk.call_next(6))
    wait(2s)
    expect screen.texts(css(".calls li")) == ["3 Desk 6", "2 Desk 7"]
    expect stubs(screen, "Next up") == ["4", "5"] and stubs(screen, "Stepped out") == ["1 (out)"]

    _ = annika.send(Server.errands.come_back(1))
    wait(2s)
    expect stubs(screen, "Next up") == ["1", "4", "5"] and stubs(screen, "Stepped out") == []

    kim.send(Server.desk.finish(2))
    _ = kim.send(Server.desk.call_next(7))
    wait(2s)
    expect screen.texts(css(".calls li")) == ["1 Desk 7", "3 Desk 6"]
    for secret in ["annika", "Permit for", "09:30"] {
      expect not screen.received_text().contains(secret)
    }
  })
}

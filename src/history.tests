import test_tabs { css }
import server/scenarios
import ./desk
import ./main { at, play, wait_until }
import ./overview { rows }
import ./people { clerk }
import ./tickets { in_line }

with scenarios

test "the log lists a day's tickets, and averages only those who were served" with test_tabs {
  play(() => {
    (kim, _, _, _, di) = (clerk("kim"), in_line("ann"), in_line("bo"), in_line("cy"), in_line("di"))
    visits = [("09:03", "09:07", true), ("09:08", "09:09", false), ("09:20", "09:30", true)]
    for (called_at, ended_at, is_served) in visits {
      wait_until(called_at)
      id = kim.send(Server.desk.call_next(1))
      wait_until(ended_at)
      scenarios.wait(10s)
      kim.send(if is_served { Server.desk.finish(id) } else { Server.desk.mark_no_show(id) })
    }

    wait_until("09:31")
    di.send(Server.tickets.leave(4))
    tab = kim.open_tab("/log")
    expect tab.texts(css("dd")) == ["2", "1", "11 min", "7 min"]
    expect rows(tab) == [
      "4 di Permit for di 9:00 AM 9:31 AM Left",
      "3 cy Permit for cy 9:00 AM 9:30 AM kim Served",
      "2 bo Permit for bo 9:00 AM 9:09 AM kim No-show",
      "1 ann Permit for ann 9:00 AM 9:07 AM kim Served",
    ]

    for other_day in ["2027-02-28", "2027-03-02"] {
      tab.type("Day", other_day)
      expect tab.texts(css("dd")) == ["0", "0", "–", "–"]
      expect tab.is_visible("No tickets ended on this day.")
    }
  })
}

test "the log is for clerks, a day at a time" with test_tabs {
  play(() => {
    (kim, ann, start) = (clerk("kim"), in_line("ann"), at("00:00"))
    expect ann.send(Server.history.of_day(start, start + 24h)) fails e and e.kind is :forbidden
    expect ann.open_tab("/log").texts(css(".alert")) == ["You don't have permission to do that."]
    expect kim.send(Server.history.of_day(start, start + 48h)) fails e and e.kind is :invalid
    expect kim.send(Server.history.of_day(start, start - 1h)) == []
  })
}

import tasks
import server/scenarios { TestClient, kill, start, wait }
import ./desk { serve_next }
import ./main { at, play, wait_until }
import ./people { clerk }
import ./tickets { in_line }

with scenarios

test "someone who is back on time is called before later arrivals, even after a restart" {
  play(() => {
    (kim, ann, _, _) = (clerk("kim"), in_line("ann"), in_line("bo"), in_line("cy"))
    ann.send(Server.errands.step_out(1, at("09:20")))
    expect serve_next(kim) == 2
    kill()
    start([])
    wait_until("09:20")
    expect ann.send(Server.errands.come_back(1)) == 0
    expect [serve_next(kim), serve_next(kim)] == [1, 3]
  })
}

test "twelve minutes late costs two places, however often you press the button" {
  play(() => {
    (kim, ann) = (clerk("kim"), in_line("ann"))
    for name in ["bo", "cy", "di"] { _ = in_line(name) }
    ann.send(Server.errands.step_out(1, at("09:20")))
    wait_until("09:32")
    expect ann.send(Server.errands.come_back(1)) == 2
    expect ann.send(Server.errands.come_back(1)) == 0
    expect List.filled_by(4, _ => serve_next(kim)) == [2, 3, 1, 4]
  })
}

test "a return time has to be in the next two hours, and can't be put off" {
  play(() => {
    ann = in_line("ann")
    for passed in [at("08:59"), Moment.epoch()] {
      expect ann.send(Server.errands.step_out(1, passed)) fails e
        and e.message.contains("has already passed")
    }

    for distant in [at("11:05"), at("09:00") + 1_000_000h] {
      expect ann.send(Server.errands.step_out(1, distant)) fails e
        and e.message.contains("two hours")
    }

    ann.send(Server.errands.step_out(1, at("11:00")))
    wait_until("10:59")
    expect ann.send(Server.errands.step_out(1, at("11:30"))) fails e
      and e.message.contains("can't be changed")
  })
}

test "nobody can step out, come back or leave for someone else, not even a clerk" {
  play(() => {
    (ann, bo, kim) = (in_line("ann"), in_line("bo"), clerk("kim"))
    for (other, kind) in [
      (bo, calls.CallErrorKind.not_found),
      (kim, calls.CallErrorKind.forbidden),
    ] {
      expect other.send(Server.errands.step_out(1, at("09:30"))) fails e and e.kind == kind
      expect other.send(Server.errands.come_back(1)) fails e and e.kind == kind
      expect other.send(Server.tickets.leave(1)) fails e and e.kind == kind
    }

    ann.send(Server.tickets.leave(1))
  })
}

test "a screen that shows an old ticket can't give up a new one" {
  play(() => {
    ann = in_line("ann")
    ann.send(Server.tickets.leave(1))
    expect ann.send(Server.tickets.join("One more thing")) == 2
    expect ann.send(Server.tickets.leave(1)) fails e and e.message.contains("no longer in the line")
  })
}

test "someone who steps out just as they're called is either out or called, and never both" {
  play(() => {
    (kim, ann) = (clerk("kim"), in_line("ann"))
    simulate(only: [], () => {
      replies = tasks.map_index(2, i => if i == 0 {
        ann.post_call(Server.errands.step_out(1, at("09:30")))
      } else {
        kim.post_call(Server.desk.call_next(4))
      })

      expect replies.count(reply => reply.status() == 200) == 1
      expect replies[0].status() == 200 or replies[0].contains("just been called to desk 4")
    })
  })
}

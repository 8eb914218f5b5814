import tasks
import server/scenarios { TestClient }
import ./main { play }
import ./people { clerk }
import ./tickets { in_line }

with scenarios

// Calls the next person to desk 1, finishes their visit, and returns their ticket's id.
pub fn serve_next(clerk: TestClient) -> Int {
  id = clerk.send(Server.desk.call_next(1))
  clerk.send(Server.desk.finish(id))
  id
}

test "a clerk calls people in order, and has to end one visit before the next" {
  play(() => {
    (kim, ann, _) = (clerk("kim"), in_line("ann"), in_line("bo"))
    expect kim.send(Server.desk.call_next(1)) == 1
    expect kim.send(Server.desk.call_next(2)) fails e and e.message == "Finish with ticket 1 first."
    expect ann.send(Server.tickets.join("More")) fails e
      and e.message == "You already have ticket 1."

    kim.send(Server.desk.finish(1))
    expect kim.send(Server.desk.call_next(1)) == 2
    kim.send(Server.desk.mark_no_show(2))
    expect kim.send(Server.desk.call_next(1)) fails e and e.message.contains("Nobody is here")
    expect ann.send(Server.tickets.join("More")) == 3
  })
}

test "a desk has one customer at a time, and a colleague can free it" {
  play(() => {
    (kim, lee, _, _) = (clerk("kim"), clerk("lee"), in_line("ann"), in_line("bo"))
    _ = kim.send(Server.desk.call_next(1))
    expect lee.send(Server.desk.call_next(1)) fails e and e.message.contains("kim is serving")
    lee.send(Server.desk.finish(1))
    expect lee.send(Server.desk.call_next(1)) == 2
  })
}

test "a visit can't end before it's called, or twice" {
  play(() => {
    (kim, _) = (clerk("kim"), in_line("ann"))
    expect kim.send(Server.desk.mark_no_show(1)) fails e and e.message.contains("isn't at a desk")
    kim.send(Server.desk.finish(kim.send(Server.desk.call_next(1))))
    expect kim.send(Server.desk.mark_no_show(1)) fails e and e.message.contains("isn't at a desk")
  })
}

test "four clerks call three customers at once, and each customer gets one clerk" {
  play(() => {
    clerks = ["kim", "lee", "max", "noa"].map(name => clerk(name))
    for name in ["ann", "bo", "cy"] { _ = in_line(name) }
    simulate(only: [], () => {
      called = tasks.map_index(clerks.size, i => {
        "{clerks[i].send(Server.desk.call_next(i + 1))}" catch e { e.message }
      })

      expect called.sorted() == ["1", "2", "3", "Nobody is here to call right now."]
    })
  })
}

test "a call takes one customer, even if the server crashes or its disk fails" {
  play(() => {
    (kim, lee, _, _) = (clerk("kim"), clerk("lee"), in_line("ann"), in_line("bo"))
    same_call = kim.with_header("idempotency-key", "first")
    _ = simulate(() => same_call.post_call(Server.desk.call_next(1)))
    expect same_call.send(Server.desk.call_next(1)) == 1
    expect lee.send(Server.desk.call_next(2)) == 2
  })
}

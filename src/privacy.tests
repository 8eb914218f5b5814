// Each test plays a scene twice, changing only a secret, and fails if any route then sends an
// outsider something different. Unlike the proofs, they find a new export by themselves.
import calls { Seen }
import server/scenarios { TestClient, anonymous }
import server/two_worlds
import ./desk
import ./hours
import ./main { at, play, wait_until }
import ./people { clerk }
import ./tickets { in_line }

with scenarios

// two_worlds can't make up this call, so each outsider sends it in the scene.
fn try_to_end_day(outsiders: [TestClient], ids_in_line: List<Int>) {
  for outsider in outsiders {
    _ = outsider.post_call(Server.hours.end_day(Seen.of(ids_in_line)))
  }
}

// When the scene ends, the ticket is late in one world and not in the other.
test "only clerks and the customer can tell a return time" {
  set_time_limit(5m)
  (is_on_paper, has_left) = each((false, false), (true, false), (false, true))
  two_worlds.run(play, worlds => {
    (kim, bo) = (clerk("kim"), in_line("bo"))
    holder = if is_on_paper { copy kim } else { in_line("ann") }
    if is_on_paper {
      _ = kim.send(Server.tickets.issue_on_paper("Mr Ito", "Bus pass"))
    }

    _ = in_line("cy")
    bo.send(Server.errands.step_out(1, at("09:30")))
    _ = worlds.secretly_either(
      owner: holder,
      outsiders: [bo, anonymous()],
      () => holder.post_call(Server.errands.step_out(2, at("09:05"))),
      () => holder.post_call(Server.errands.step_out(2, at("10:47"))),
    )

    _ = kim.send(Server.desk.call_next(1))
    wait_until("09:11")
    try_to_end_day([bo, anonymous()], [1, 2])
    if has_left {
      _ = holder.send(Server.standing.mine())  // This is their last chance to see it.
      holder.send(Server.tickets.leave(2))
    }
  })
}

// Each test plays a scene twice, changing only a secret, and fails if any route then sends an
// outsider something different. Unlike the proofs, they find a new export by themselves.
import calls { Seen }
import server/scenarios { TestClient, anonymous }
import server/two_worlds
import ./account { joined, signed_in }
import ./desk
import ./history
import ./hours
import ./main { at, play, wait_until }
import ./people { at_stand, clerk, invited, stand }
import ./tickets { in_line }

with scenarios

// two_worlds can't always make up these calls, so each outsider sends them in the scene.
fn try_clerks_calls(outsiders: [TestClient], ids_in_line: List<Int>) {
  for outsider in outsiders {
    _ = outsider.post_call(Server.desk.call_next(1))
    _ = outsider.post_call(Server.desk.finish(2))
    _ = outsider.post_call(Server.desk.mark_no_show(2))
    _ = outsider.post_call(Server.desk.stop_waiting_for(2))
    _ = outsider.post_call(Server.tickets.replace_code(2))
    _ = outsider.post_call(Server.hours.end_day(Seen.of(ids_in_line)))
  }
}

// When the scene ends, the ticket is late in one world and not in the other.
test "only clerks and the customer can tell a return time" {
  set_time_limit(5m)
  (is_on_paper, has_left) = each((false, false), (true, false), (false, true))
  two_worlds.run(play, worlds => {
    (kim, bo) = (clerk("kim"), in_line("bo"))
    holder = if is_on_paper { copy kim } else { in_line("ann") }
    if is_on_paper {
      _ = kim.send(Server.tickets.issue_on_paper("Mr Ito", "Bus pass"))
    }

    _ = in_line("cy")
    bo.send(Server.errands.step_out(1, at("09:30")))
    _ = worlds.secretly_either(
      owner: holder,
      outsiders: [bo, anonymous()],
      () => holder.post_call(Server.errands.step_out(2, at("09:05"))),
      () => holder.post_call(Server.errands.step_out(2, at("10:47"))),
    )

    _ = kim.send(Server.desk.call_next(1))
    wait_until("09:11")
    try_clerks_calls([bo, anonymous()], [1, 2])
    if has_left {
      _ = holder.send(Server.standing.mine())  // This is their last chance to see it.
      holder.send(Server.tickets.leave(2))
    }
  })
}

// Bo is behind the ticket and Di has none, so both are quoted a wait that depends on it.
test "no quoted wait tells a customer, a code or a stand that someone is half an hour late" {
  set_time_limit(5m)
  two_worlds.run(play, worlds => {
    (ann, bo, di, (door, _), phone) =
      (in_line("ann"), in_line("bo"), joined("di"), stand(), anonymous())
    code = at_stand(door).code
    _ = worlds.secretly_either(
      owner: ann,
      outsiders: [bo, di, door, phone],
      () => ann.post_call(Server.errands.step_out(1, at("09:05"))),
      () => ann.post_call(Server.errands.step_out(1, at("10:47"))),
    )

    wait_until("09:40")
    _ = phone.post_call(Server.standing.by_code(code))
    try_clerks_calls([bo, di, door, phone], [1, 2, 3])
  })
}

test "only clerks and the customer can tell the reason for a visit" {
  set_time_limit(5m)
  (is_called, is_finished) = each((false, false), (true, false), (true, true))
  two_worlds.run(play, worlds => {
    (ann, kim) = (joined("ann"), clerk("kim"))
    bo = in_line("bo")
    bo.send(Server.errands.step_out(1, at("09:30")))
    _ = worlds.secretly_either(
      owner: ann,
      outsiders: [bo, anonymous()],
      () => ann.post_call(Server.tickets.join("Register a birth")),
      () => ann.post_call(Server.tickets.join("Appeal against an eviction")),
    )

    if is_called { _ = kim.send(Server.desk.call_next(1)) }
    if is_finished { kim.send(Server.desk.finish(2)) }
  })
}

test "only clerks can tell the name and the reason on a paper ticket" {
  set_time_limit(5m)
  (is_called, is_finished) = each((false, false), (true, false), (true, true))
  two_worlds.run(play, worlds => {
    (kim, bo) = (clerk("kim"), in_line("bo"))
    bo.send(Server.errands.step_out(1, at("09:30")))

    // The first is just what Bo's own request says, so a reply that compares the two would differ.
    _ = worlds.secretly_either(
      owner: kim,
      outsiders: [bo, anonymous()],
      () => kim.post_call(Server.tickets.issue_on_paper("bo", "Permit for bo")),
      () => kim.post_call(Server.tickets.issue_on_paper("Mr Ito", "Appeal against an eviction")),
    )

    if is_called { _ = kim.send(Server.desk.call_next(1)) }
    if is_finished {
      kim.send(Server.desk.finish(2))
      _ = kim.send(Server.history.of_day(at("00:00"), at("23:59")))
    }

    try_clerks_calls([bo, anonymous()], if is_called { [1] } else { [1, 2] })
  })
}

// The secret is ticket 2's, and both outsiders have the code of ticket 1.
test "neither a stand nor another ticket's code tells a name, a reason or a return time" {
  set_time_limit(5m)
  is_about_errand = each(false, true)
  two_worlds.run(play, worlds => {
    (kim, (door, _), phone) = (clerk("kim"), stand(), anonymous())
    code = at_stand(door).code
    phone.send(Server.errands.step_out_by_code(code, at("09:30")))
    if is_about_errand {
      _ = at_stand(door)
      _ = worlds.secretly_either(
        owner: kim,
        outsiders: [door, phone],
        () => kim.post_call(Server.errands.step_out(2, at("09:05"))),
        () => kim.post_call(Server.errands.step_out(2, at("10:47"))),
      )
    } else {
      _ = worlds.secretly_either(
        owner: kim,
        outsiders: [door, phone],
        () => kim.post_call(Server.tickets.issue_on_paper("Ms Roy", "Parking permit")),
        () => kim.post_call(Server.tickets.issue_on_paper("Mr Ito", "Appeal against an eviction")),
      )
    }

    wait_until("09:11")
    for outsider in [door, phone] {
      _ = outsider.post_call(Server.standing.by_code(code))
      _ = outsider.post_call(Server.errands.come_back_by_code(code))
      _ = outsider.post_call(Server.errands.step_out_by_code(code, at("09:40")))
      _ = outsider.post_call(Server.errands.step_out(2, at("09:40")))
      _ = outsider.post_call(Server.errands.come_back(2))
      _ = outsider.post_call(Server.tickets.leave(2))
    }

    try_clerks_calls([door, phone], [1, 2])
  })
}

test "only clerks can tell what a customer's email address is" {
  set_time_limit(5m)
  two_worlds.run(play, worlds => {
    (admin, (bo, _)) = (signed_in("admin"), invited("bo"))
    _ = worlds.secretly_either(
      owner: admin,
      outsiders: [bo, anonymous()],
      () => admin.post_call(Server.people.invite("Ann", "ann@example.com", :customer)),
      () => admin.post_call(Server.people.invite("Ann", "amy@example.com", :customer)),
    )

    try_clerks_calls([bo, anonymous()], [])
  })
}

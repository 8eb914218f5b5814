// Keeps a ticket's time running while the server can't be reached, as is common on an errand.
import ../../src/standing { OwnTicket, Waiting }

// `ticket` is the one that was last heard of, with its minute brought up to date.
pub helper ticket_clock(heard: OwnTicket?) {
  live waiting: Waiting? = if heard?.stage is some(:waiting(it)) { it } else { none }
  var counted_to = Moment.epoch()

  pub live ticket: OwnTicket? = if heard is some(own) and @waiting is some(it) {
    OwnTicket { ..own, stage: :waiting(Waiting { ..it, minute: max(it.minute, @counted_to) }) }
  } else {
    heard
  }

  // A phone's clock may be wrong, so it only says how long ago the server's minute came. Unlike the
  // monotonic clock, it goes on while the phone sleeps.
  task count {
    restart on @waiting?.minute

    minute = @waiting?.minute else return
    heard_at = Clock.now()
    loop {
      @counted_to = minute + (Clock.now() - heard_at).round_down(1m)
      await sleep(5s)
    }
  }
}

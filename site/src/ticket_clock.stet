// Keeps a ticket's time running while the server can't be reached, as is common on an errand.
import ../../src/standing { OwnTicket, Waiting }

data Reading { minute: Moment, heard_at: Moment }

// The server's time as it was last heard. This outlasts the screen that heard it.
var latest: Reading? = none

// `ticket` is the one that was last heard of, with its minute brought up to date.
pub helper ticket_clock(heard: OwnTicket?) {
  live waiting: Waiting? = if heard?.stage is some(:waiting(it)) { it } else { none }
  var counted_to = Moment.epoch()
  var has_begun = false

  pub live ticket: OwnTicket? = if heard is some(own) and @waiting is some(it) {
    OwnTicket { ..own, stage: :waiting(Waiting { ..it, minute: max(it.minute, @counted_to) }) }
  } else {
    heard
  }

  // A phone's clock may be wrong, so it only says how long ago the server's minute came. Unlike the
  // monotonic clock, it goes on while the phone sleeps.
  task count {
    restart on @waiting?.minute

    minute = @waiting?.minute else return

    // A screen may begin with a ticket that was heard of long ago, as after Back. Any minute that
    // follows is news, even an earlier one from a clock that has been put back.
    reading = if @latest is some(known) and minute <= known.minute and not @has_begun {
      copy known
    } else {
      Reading { minute, heard_at: Clock.now() }
    }

    @latest = reading
    @has_begun = true
    loop {
      @counted_to = reading.minute + (Clock.now() - reading.heard_at).round_down(1m)
      await sleep(5s)
    }
  }
}

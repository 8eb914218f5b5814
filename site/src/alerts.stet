// Gets the attention of a customer who isn't looking at their ticket.
import browser
import locale
import tab
import ../../src/standing { OwnTicket }
import ./chime

const reminder_ahead = 5m

var is_on = false

pub view AlertSwitch() {
  fn turn(on: Bool) {
    @is_on = on
    if not on { return }
    chime.ring()
    if window.supports("Notification") { _ = await Notification.request_permission() }
  }

  <label>
    <input
      type="checkbox"
      role="switch"
      aria-label="Alert me"
      checked={@is_on}
      on.change={await turn(checked)}
    />
    <span>"Alert me when I'm called or due back"</span>
    <small>"Keep this page open. A locked phone may stay silent."</small>
  </label>
}

// This draws nothing. It stays in place as the ticket goes from one stage to the next.
pub view Alerts(ticket: OwnTicket) {
  live message = message_for(ticket)

  // A hidden tab doesn't follow changes by itself.
  task keep_up {
    run while not tab.visible and ticket.stage is not :ended(_)

    loop {
      await sleep(10s)
      Server.refresh()
    }
  }

  task announce {
    run while @is_on
    restart on @message

    text = @message else return
    chime.ring()
    if window.supports("Notification") and Notification.permission is :granted {
      // Phones refuse a notification from a page, and then the chime has to do.
      _ = Notification(text) catch _ { return }
    }
  }
}

// A notification can show on a locked screen, so it never has the reason for the visit.
fn message_for(ticket: OwnTicket) -> Text? {
  match ticket.stage {
    :called(desk) => "Ticket {ticket.number}: go to desk {desk}"
    :waiting(waiting) => {
      back_at = try waiting.away?.back_at
      if back_at - waiting.minute > reminder_ahead { return none }
      "Time to head back. You're due at {locale.moment_time(back_at)}."
    }
    :ended(_) => none
  }
}

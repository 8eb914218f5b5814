// A ticket that's in the line or at a desk, as its holder sees it.
import ../../src/standing { OwnTicket }
import ./alerts { Alerts }
import ./away { WaitingAway }
import ./holding { Hold }
import ./ticket_card { TicketCard }
import ./ticket_clock { ticket_clock }
import ./waiting { WaitingHere }

// `is_old` says that the ticket was kept from earlier, and can't be loaded now.
pub view LiveTicket(heard: OwnTicket, hold: Hold, has_alerts: Bool = true, is_old: Bool = false) {
  live clock = ticket_clock(heard)

  ticket = @clock.ticket else return

  if is_old {
    <p class="alert warning" role="status">
      "The server can't be reached, so this may be out of date."
    </p>
  }
  if has_alerts { <Alerts ticket={ticket}/> }
  if ticket.stage is :waiting(waiting) {
    if waiting.away is some(away) {
      <WaitingAway
        ticket={ticket}
        hold={hold}
        waiting={waiting}
        away={away}
        has_alerts={has_alerts}
      />
    } else {
      <WaitingHere ticket={ticket} hold={hold} waiting={waiting} has_alerts={has_alerts}/>
    }
  } else if ticket.stage is :called(desk) {
    <TicketCard ticket={ticket} look={:called} headline="Go to desk {desk}">
      "It's your turn."
    </TicketCard>
  }
}

// The customer's screen, which follows their ticket from joining to the end of the visit.
import router
import ../../src/account
import ../../src/standing { OwnTicket }
import ./alerts { Alerts }
import ./away { WaitingAway }
import ./joining { Joining }
import ./layout { Shell }
import ./ticket_card { TicketCard }
import ./ticket_clock { ticket_clock }
import ./waiting { WaitingHere }

// A clerk who signs in is taken to their desk.
view Home() at "/" in Shell {
  live is_staff = await Server.account.is_staff()
  live mine = await Server.standing.mine()

  task go_to_desk {
    run while @is_staff

    router.replace("/desk")
  }

  if not @is_staff { <MyTicket mine={@mine}/> }
}

view TicketScreen() at "/ticket" in Shell {
  live mine = await Server.standing.mine()

  <MyTicket mine={@mine}/>
}

view MyTicket(mine: OwnTicket?) {
  live clock = ticket_clock(mine)

  if @clock.ticket is some(ticket) { <Alerts ticket={ticket}/> }
  <main class="flow customer">
    if @clock.ticket is some(ticket) and ticket.stage is :waiting(waiting) {
      if waiting.away is some(away) {
        <WaitingAway ticket={ticket} waiting={waiting} away={away}/>
      } else {
        <WaitingHere ticket={ticket} waiting={waiting}/>
      }
    } else if @clock.ticket is some(ticket) and ticket.stage is :called(desk) {
      <TicketCard ticket={ticket} look={:called} headline="Go to desk {desk}">
        "It's your turn."
      </TicketCard>
    } else {
      <Joining last={@clock.ticket}/>
    }
  </main>
}

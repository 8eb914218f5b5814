// The customer's screen, which follows their ticket from joining to the end of the visit.
import ../../src/standing
import ./away { WaitingAway }
import ./joining { Joining }
import ./layout { Shell }
import ./ticket_card { TicketCard }
import ./waiting { WaitingHere }

view TicketScreen() at "/" in Shell {
  live mine = await Server.standing.mine()

  <main class="flow customer">
    if @mine is some(ticket) and ticket.stage is :waiting(waiting) {
      if waiting.away is some(away) {
        <WaitingAway ticket={ticket} waiting={waiting} away={away}/>
      } else {
        <WaitingHere ticket={ticket} waiting={waiting}/>
      }
    } else if @mine is some(ticket) and ticket.stage is :called(desk) {
      <TicketCard ticket={ticket} look={:called} headline="Go to desk {desk}">
        "It's your turn."
      </TicketCard>
    } else {
      <Joining last={@mine}/>
    }
  </main>
}

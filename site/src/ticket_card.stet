// The customer's ticket, with the one thing that they most need to know torn across the bottom.
import locale
import ../../src/standing { OwnTicket }

pub type Look = here | out | late | called

pub view TicketCard(ticket: OwnTicket, look: Look, headline: Str, children: view()) {
  <title>"{headline} · Ticket {ticket.number}"</title>
  <article class="ticket {look.name}">
    <div>
      <h1><small>"Your ticket "</small>"{ticket.number}"</h1>
      <p class="reason">{ticket.reason}</p>
      <small>"Joined at {locale.moment_time(ticket.joined_at)}"</small>
    </div>
    <div class="news" role="status">
      <h2>{headline}</h2>
      <p>children()</p>
    </div>
  </article>
}
